// The penweight command. This is the only module that reads files or prints.
import cli
import io
import system
import ./measure { Degrees, Percent, Tolerances }
import ./report
import ./rig { Positive, Rig }
import ./sightings
import ./survey { Survey }

type Command =
  | lengths(sightings: cli.File)  // list each fish's length, as CSV

const usual = Tolerances {}

// Estimates a salmon pen's weights from stereo camera sightings.
data Options {
  rig: cli.File,                             // the cameras' calibration, as JSON
  max_angle: Degrees = usual.angle_degrees,  // how far a fish may be turned from side-on
  max_bend: Percent = usual.bend_percent,    // how far its middle may bulge, against its length
  // how much shorter than its track a sighting may be
  max_shortfall: Percent = usual.shortfall_percent,
  max_mismatch: Positive = usual.mismatch_px,  // how far the cameras may disagree on a point
  command: Command,
}

Options is cli.Cli {
  max_angle as "--max-angle DEGREES"
  max_bend as "--max-bend PERCENT"
  max_shortfall as "--max-shortfall PERCENT"
  max_mismatch as "--max-mismatch PIXELS"
  command as "COMMAND"
}

// The ways that a run can fail. Each one holds the message for the user.
type Failure = bad_input(Text) | lost_output(Text)

fn load<T: Owned, E: Shown>(file: cli.File, parse: fn(Str) -> T fails E) -> T {
  text = io.read_text(file.path()) catch e { fail Failure.bad_input(e.unquoted()) }
  parse(text) catch e { fail Failure.bad_input("{file.text()}: {e}") }
}

fn print(text: Str) {
  io.with_stdout(add => add(text)) catch e {
    fail Failure.lost_output("the output is incomplete: {e}")
  }
}

fn Options.survey(self, cameras: Rig, file: cli.File) -> Survey {
  tolerances = Tolerances {
    mismatch_px: @max_mismatch,
    angle_degrees: @max_angle,
    bend_percent: @max_bend,
    shortfall_percent: @max_shortfall,
  }

  Survey(cameras, load(file, sightings.parse), tolerances)
}

fn run(options: Options) {
  cameras = load(options.rig, rig.parse)
  match options.command {
    :lengths(file) => print_lengths(options.survey(cameras, file))
  }
}

fn print_lengths(measured: Survey) {
  print(report.lengths_csv(measured))
  io.print_error(report.survey_summary(measured).trim_end())
}

fn main() -> u8 {
  options = cli.read<Options>("penweight") catch e { return cli.report(e) }
  run(options) catch failure {
    return match failure {
      :bad_input(message) => report_error(2, message)
      :lost_output(message) => report_error(3, message)
    }
  }

  0
}

fn report_error(exit_code: u8, message: Str) -> u8 {
  io.report(exit_code, "penweight: {system.unquoted_line(message)}")
}
