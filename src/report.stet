// Lays out what the commands print.
import csv
import printf
import ./measure { Rejection }
import ./survey { Survey }

pub fn lengths_csv(survey: Survey) -> Text {
  var sheet = csv.Writer.for_people(',', line_ending: :lf)
  sheet.write_row(["track", "length_cm", "frames"])
  for fish in survey.fish {
    sheet.write_row([
      printf.replace_control_chars(fish.track),
      centimeters(fish.length_m),
      "{fish.frames}",
    ])
  }

  sheet.take_text()
}

// Says what became of every sighting.
pub fn survey_summary(survey: Survey) -> Text {
  used = survey.fish.sum(fish => fish.frames)
  var text =
    line("Sightings", "{used.with_commas()} used, {survey.rejections.size.with_commas()} rejected")
  for reason in Rejection.all {
    count = survey.rejections.count(rejection => rejection == reason)
    if count > 0 {
      text += line("", "{reason.description}: {count.with_commas()}")
    }
  }

  text += line("Fish measured", survey.fish.size.with_commas())
  unchecked = survey.fish.count(fish => not fish.is_bend_checked)
  if unchecked > 0 {
    text += line(
      "",
      "not checked for a bend (one frame, no mid-body point): {unchecked.with_commas()}",
    )
  }

  text
}

fn line(label: Str, value: Str) -> Text { "{label.pad_end(15)}{value}\n" }

fn centimeters(length_m: F64) -> Text { (length_m * 100.0).to_fixed(1) }
