// Lays out what the commands print.
import csv
import printf
import unicode
import ./census { Census }
import ./classes { Kilograms, SizeClass, Stock, short_text }
import ./curve { millimeters }
import ./estimate { Estimate, MinFish, Standards, Withheld }
import ./figure { Figure }
import ./forecast { Forecast, Refusal }
import ./history { History }
import ./measure { Rejection }
import ./population { Margins }
import ./survey { Fish, Survey }
import ./target { Arrival, Target }
import ./warning { Warning }

const most_giants_named = 10

pub fn lengths_csv(survey: Survey) -> Text {
  var sheet = csv.Writer.for_people(',', line_ending: :lf)
  sheet.write_row(["track", "length_cm", "frames"])
  for fish in survey.fish {
    sheet.write_row([
      printf.replace_control_chars(fish.track),
      centimeters(fish.length_m),
      "{fish.frames}",
    ])
  }

  sheet.take_text()
}

// Says what became of every sighting.
pub fn survey_summary(survey: Survey) -> Text {
  used = survey.fish.sum(fish => fish.frames)
  var text =
    line("Sightings", "{used.with_commas()} used, {survey.rejections.size.with_commas()} rejected")
  for reason in Rejection.all {
    count = survey.rejections.count(rejection => rejection == reason)
    if count > 0 {
      text += line("", "{reason.description}: {count.with_commas()}")
    }
  }

  text += line("Fish measured", survey.fish.size.with_commas())
  unchecked = survey.fish.count(fish => not fish.is_bend_checked)
  if unchecked > 0 {
    text += line("", "not checked for a bend (no mid-body point): {unchecked.with_commas()}")
  }

  text
}

pub fn curve_summary(census: Census) -> Text {
  curve = census.curve
  formula = "kg = {curve.mean_kg(1.0).to_fixed(3)} * meters^{curve.exponent.to_fixed(3)}"
  range = "{centimeters(curve.shortest_m)} to {centimeters(curve.longest_m)} cm"
  var text = line("Hand-weighed", "{curve.sample_count.with_commas()} fish, {range}")
    + line("", "measured fish outside that range: {census.outside.with_commas()}")
  giants = census.giants().size
  if giants > 0 {
    text += line("", "giants among them: {giants.with_commas()}")
  }

  if census.too_small > 0 {
    text += line("", "too small to be salmon, and left out: {census.too_small.with_commas()}")
  }

  text + line("Weight curve", "{formula}, with {percent(curve.scatter)} scatter")
}

pub fn survey_list(history: History) -> Text {
  used = history.used()
  var text = ""
  for at, one in history.surveys {
    verdict = match one.outcome {
      :withheld(_) => "withheld"
      :good(found) if used.any(other => other.date == one.date) => mean_weight(found.mean)
      :good(found) => "{mean_weight(found.mean)}, too old"
    }

    label = if at == 0 { "Surveys" } else { "" }
    text += line(label, "{one.date}: {one.salmon_count.with_commas()} fish, {verdict}")
  }

  text
}

pub fn figures(found: Estimate) -> Text {
  line("Mean weight", mean_weight(found.mean))
    + line(
      "",
      "{found.uncorrected_mean_kg.to_fixed(3)} kg before correcting for fish that didn't fit",
    )
    + biomass_lines(found.biomass, found.margins)
    + warning_lines(found.pen.warnings)
    + "\n"
    + class_table(found.classes, found.stock)
}

pub fn forecast_figures(found: Forecast) -> Text {
  line("Forecast", "{found.date}, from {found.survey_count} surveys")
    + line("Mean weight", mean_weight(found.mean))
    + biomass_lines(found.biomass, found.margins)
    + warning_lines(found.warnings)
    + "\n"
    + class_table(found.classes, found.stock)
}

pub fn target_line(target: Target, arrival: Arrival) -> Text {
  verdict = match arrival {
    :already_by(date) => "already by {date}"
    :on(date) => "on {date}"
    :not_by(date) => "not reached by {date}, the last date allowed"
  }

  line("Target", "{target} kg {verdict}")
}

fn biomass_lines(biomass: Figure, margins: Margins) -> Text {
  line("Biomass", with_interval(biomass, weight => weight.to_int(:half_up).with_commas()))
    + line("Uncertainty", sources(margins))
}

fn warning_lines(warnings: Set<Warning>) -> Text {
  Warning.all.filter(one => warnings.has(one)).map(one => line("Warning", one.message)).join("")
}

fn mean_weight(mean: Figure) -> Text { with_interval(mean, weight => weight.text()) }

fn with_interval(figure: Figure, show: fn(Kilograms) -> Text) -> Text {
  "{show(figure.best)} kg (95% interval {show(figure.low)} to {show(figure.high)})"
}

fn sources(margins: Margins) -> Text {
  calibration = if margins.calibration > 0.0 {
    percent(margins.calibration)
  } else {
    "not included"
  }

  "sampling {percent(margins.sampling)}, curve {percent(margins.curve)}, calibration {calibration}"
}

fn class_table(classes: [SizeClass], stock: Stock) -> Text {
  var heading: List<Text> = ["Size class", "Share", "Fish"]
  if classes.any(class => class.interval is not none) { heading.push("95% interval") }
  var rows = [heading] + classes.map(class => class_row(class, stock))
  rows.push(["Stock", "", stock.with_commas()])
  unicode.format_table(rows, [:left, :right, :right, :right])
}

fn class_row(class: SizeClass, stock: Stock) -> List<Text> {
  share = percent(F64(class.count) / F64(stock))
  var cells: List<Text> = [class_name(class), share, class.count.with_commas()]
  if class.interval is some(interval) {
    cells.push("{interval.fewest.with_commas()} to {interval.most.with_commas()}")
  }

  cells
}

fn class_name(class: SizeClass) -> Text {
  match (class.from, class.below) {
    (some(from), some(below)) => "{short_text(from)} to {short_text(below)} kg"
    (none, some(below)) => "under {short_text(below)} kg"
    (some(from), none) => "{short_text(from)} kg and over"
    (none, none) => "any weight"
  }
}

pub fn why_withheld(reason: Withheld, standards: Standards) -> Text {
  match reason {
    :too_few_fish(left_out) => too_few_fish(standards.min_fish, left_out)
    :too_many_outside => "over {standards.max_outside_percent}% of the fish are outside the hand-weighed range (--max-outside)"
    :too_much_extrapolated(share) =>
      "{rounded_up(share)}% of it would come from fish outside the hand-weighed range, "
        + "which is over {standards.max_extrapolated_percent}% (--max-extrapolated)"
    :too_much_from_giants(share, giants) => "{rounded_up(share)}% of it would come from giants, "
      + "which is over {standards.max_giants_percent}% (--max-giants), "
      + "so check the footage of: {giant_tracks(giants)}"
    :out_of_scale =>
      "the figures are too large to be real, so check the samples and the stock count"
  }
}

pub fn why_no_forecast(refusal: Refusal) -> Text {
  match refusal {
    :too_few_surveys => "fewer than two surveys can be used"
    :too_far_ahead(last_allowed) => "it would reach further ahead than the surveys reach back, so the last date allowed is {last_allowed}"
    :not_rising => "the line through the surveys' mean weights doesn't rise"
    :out_of_scale =>
      "the figures can't be real, so check the samples, the temperatures and the stock count"
  }
}

fn too_few_fish(min_fish: MinFish, left_out: Size) -> Text {
  reason = "fewer than {min_fish} fish were measured (--min-fish)"
  if left_out == 0 { return reason }
  "{reason}, after leaving out {left_out.with_commas()} as too small to be salmon"
}

fn giant_tracks(giants: [Fish]) -> Text {
  named = giants.first_items(most_giants_named)
  var parts = named.map(giant_track)
  more = giants.size - named.size
  if more > 0 { parts.push("and {more.with_commas()} more") }
  parts.join(", ")
}

fn giant_track(fish: Fish) -> Text {
  place = if fish.recording is some(name) { " in {name}" } else { "" }
  "{fish.track} ({centimeters(fish.length_m)} cm){place}"
}

// So that a share that's just over a limit doesn't look equal to it.
fn rounded_up(share: F64) -> Text { ((share * 10.0).ceil() / 10.0).to_fixed(1) }

fn percent(fraction: F64) -> Text { "{(fraction * 100.0).to_fixed(1)}%" }

fn line(label: Str, value: Str) -> Text { "{label.pad_end(15)}{value}\n" }

// This rounds as the hand-weighed range does, so that a length printed inside it is inside it.
fn centimeters(length_m: F64) -> Text { (millimeters(length_m) / 10.0).to_fixed(1) }
