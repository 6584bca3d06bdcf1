// The penweight command. Only this module prints, and only it and recordings.stet read files.
import cli
import io
import settings
import system
import time { Date }
import ./census { Census }
import ./classes { Boundaries, Stock }
import ./curve
import ./estimate { Estimate, MinFish, Standards }
import ./failure { Failure }
import ./forecast { Forecast }
import ./history { History, SurveysByDate }
import ./measure { Degrees, Percent, Tolerances }
import ./recordings { Recordings }
import ./report
import ./rig { Positive, Rig }
import ./sea { Sea }
import ./sightings { Sighting }
import ./survey { Survey }
import ./target { Target }

type Command =
  | estimate(sightings: cli.File, PenOptions)  // report the mean weight, size classes and biomass
  | lengths(sightings: cli.File)               // list each fish's length, as CSV
  // carry dated surveys forward to harvest day
  | forecast(surveys: cli.File, PenOptions, Harvest)

const usual = Tolerances {}
const usual_standards = Standards {}

// Estimates a salmon pen's weights from stereo camera sightings.
data Options {
  rig: cli.File,                             // the cameras' calibration, as JSON
  max_angle: Degrees = usual.angle_degrees,  // how far a fish may be turned from side-on
  max_bend: Percent = usual.bend_percent,    // how far its middle may bulge, against its length
  // how much shorter than its track a sighting may be
  max_shortfall: Percent = usual.shortfall_percent,
  max_mismatch: Positive = usual.mismatch_px,  // how far the cameras may disagree on a point
  command: Command,
}

Options is cli.Cli {
  max_angle as "--max-angle DEGREES"
  max_bend as "--max-bend PERCENT"
  max_shortfall as "--max-shortfall PERCENT"
  max_mismatch as "--max-mismatch PIXELS"
  command as "COMMAND"
}

data PenOptions {
  samples: cli.File,  // the hand-weighed fish, as CSV
  stock: Stock,       // how many fish the pen holds
  // the weights that divide the size classes
  classes: Boundaries = Boundaries { kg: [1, 2, 3, 4, 5, 6, 7, 8] },
  // how many fish have to be measured
  min_fish: MinFish = usual_standards.min_fish,
  // how many of them may be outside the hand-weighed range
  max_outside: Percent = usual_standards.max_outside_percent,
  // how much of the biomass may come from those
  max_extrapolated: Percent = usual_standards.max_extrapolated_percent,
  // how much of it may come from fish over a quarter longer than any hand-weighed one
  max_giants: Percent = usual_standards.max_giants_percent,
}

PenOptions is cli.Cli {
  classes as "--classes KG,KG"
  max_outside as "--max-outside PERCENT"
  max_extrapolated as "--max-extrapolated PERCENT"
  max_giants as "--max-giants PERCENT"
}

data Harvest {
  on: Date,         // the day to forecast, on which --stock is the count expected
  sea: Sea,         // the twelve monthly temperatures in °C, January first
  target: Target?,  // also say when the mean weight reaches this
}

Harvest is cli.Cli {
  on as "--on DATE", sea as "--sea TEMPERATURES", target as "--target KG"
}

// Every survey and every estimate is made by the figures on the command line.
claim before Survey.new(_, _, tolerances) {
  any cli.read<Options>(_, _, _, _, _) returned options {
    tolerances.mismatch_px == options.max_mismatch
      and tolerances.angle_degrees == options.max_angle
      and tolerances.bend_percent == options.max_bend
      and tolerances.shortfall_percent == options.max_shortfall
  }
}

claim before Estimate.new(_, _, stock, _, standards) {
  any cli.read<Options>(_, _, _, _, _) returned options {
    options.command is :estimate(_, pen) | :forecast(_, pen, _)
      and stock == pen.stock
      and standards.min_fish == pen.min_fish
      and standards.max_outside_percent == pen.max_outside
      and standards.max_extrapolated_percent == pen.max_extrapolated
      and standards.max_giants_percent == pen.max_giants
  }
}

// A forecast is made from the surveys that may be used, for the date and the stock in the options.
claim before Forecast.new(used, date, _, stock, _) {
  (any History.used(_) returned chosen { identical(used, chosen) })
    and any cli.read<Options>(_, _, _, _, _) returned options {
      options.command is :forecast(_, pen, harvest) and date == harvest.on and stock == pen.stock
    }
}

// A target is the one in the options, and is only sought in the forecast that was printed.
claim before Target.arrival(wanted, found) {
  report.forecast_figures(found) called and any cli.read<Options>(_, _, _, _, _) returned options {
    options.command is :forecast(_, _, harvest) and harvest.target == wanted
  }
}

fn load<T: Owned, E: Shown>(file: cli.File, parse: fn(Str) -> T fails E) -> T {
  text = io.read_text(file.path()) catch e { fail Failure.bad_input(e.unquoted()) }
  parse(text) catch e { fail Failure.bad_input("{file.text()}: {e}") }
}

fn print(text: Str) {
  io.with_stdout(add => add(text)) catch e {
    fail Failure.lost_output("the output is incomplete: {e}")
  }
}

fn Options.survey(self, cameras: Rig, seen: [Sighting]) -> Survey {
  tolerances = Tolerances {
    mismatch_px: @max_mismatch,
    angle_degrees: @max_angle,
    bend_percent: @max_bend,
    shortfall_percent: @max_shortfall,
  }

  Survey(cameras, seen, tolerances)
}

fn PenOptions.standards(self) -> Standards {
  Standards {
    min_fish: @min_fish,
    max_outside_percent: @max_outside,
    max_extrapolated_percent: @max_extrapolated,
    max_giants_percent: @max_giants,
  }
}

fn run(options: Options) {
  cameras = load(options.rig, rig.parse)
  match options.command {
    :estimate(file, pen) =>
      print_estimate(cameras, options.survey(cameras, load(file, sightings.parse)), pen)
    :lengths(file) => print_lengths(options.survey(cameras, load(file, sightings.parse)))
    :forecast(_, pen, harvest) => {
      measured = listed_recordings().measure_each(seen => options.survey(cameras, seen))
      print_forecast(cameras, measured, pen, harvest)
    }
  }
}

// The summary is printed even if the estimate is withheld, since it shows the crew what to mend.
fn print_estimate(cameras: Rig, measured: Survey, pen: PenOptions) {
  counted = Census(measured, load(pen.samples, curve.parse))
  print(report.survey_summary(measured) + report.curve_summary(counted))

  standards = pen.standards()
  found = Estimate(cameras, counted, pen.stock, pen.classes, standards) catch reason {
    fail Failure.withheld(report.why_withheld(reason, standards))
  }

  print("\n" + report.figures(found))
}

fn print_lengths(measured: Survey) {
  print(report.lengths_csv(measured))
  io.print_error(report.survey_summary(measured).trim_end())
}

fn listed_recordings() -> Recordings {
  settings.load(() => {
    // This closure can't capture anything, so it reads the command line again.
    options = cli.given<Options>() catch e { fail Failure.bad_input("{e}") }
    :forecast(list, _, _) = options.command else fail Failure.bad_input("the command has changed")
    recordings.locate(list)
  })
}

// The surveys are listed even if there's no forecast, but nothing is printed for bad input.
fn print_forecast(cameras: Rig, measured: SurveysByDate, pen: PenOptions, harvest: Harvest) {
  fitted = load(pen.samples, curve.parse)
  if measured.keys().max() is some(latest) and harvest.on < latest {
    fail Failure.bad_input("--on is before the latest survey, which is on {latest}")
  }

  standards = pen.standards()
  past = History(cameras, measured, fitted, pen.stock, pen.classes, standards)
  print(report.survey_list(past))
  for one in past.surveys {
    if one.outcome is :withheld(reason) {
      print_to_stderr("{one.date} is withheld: {report.why_withheld(reason, standards)}")
    }
  }

  found = Forecast(past.used(), harvest.on, harvest.sea, pen.stock, pen.classes) catch refusal {
    fail Failure.no_forecast(report.why_no_forecast(refusal))
  }

  print("\n" + report.forecast_figures(found))
  if harvest.target is some(wanted) {
    print("\n" + report.target_line(wanted, wanted.arrival(found)))
  }
}

fn main() -> u8 {
  options = cli.read<Options>("penweight") catch e { return cli.report(e) }
  run(options) catch failure {
    return match failure {
      :withheld(message) => report_error(1, "no biomass: {message}")
      :no_forecast(message) => report_error(1, "no forecast: {message}")
      :bad_input(message) => report_error(2, message)
      :lost_output(message) => report_error(3, message)
    }
  }

  0
}

fn print_to_stderr(message: Str) { Log.line("penweight: {system.unquoted_line(message)}") }

fn report_error(exit_code: u8, message: Str) -> u8 {
  io.report(exit_code, "penweight: {system.unquoted_line(message)}")
}
