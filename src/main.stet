// bands POT FOLDER
//
// Reads a pot's profile and stamps, prints a plan for its rings, and saves drawings of it.
import cli
import io
import system
import ./picture
import ./plans { Plan }
import ./pot_file
import ./pots { Symmetry }
import ./report
import ./search
import ./wheel

// Plans rings of stamps around a pot.
data Options {
  pot: cli.File,        // the pot's profile and stamps
  folder: cli.File,     // where to save pot.svg and wheel.svg
  symmetry: Symmetry?,  // use this symmetry in place of the file's
}

Options is cli.Cli {
  pot as "POT", folder as "FOLDER", symmetry as "-s --symmetry"
}

// The ways that a run can fail. Each one holds the message for the user.
type Failure = bad_pot(Text) | read_failed(Text) | write_failed(Text)

fn run(options: Options) {
  text = io.read_text(options.pot.path()) catch e { fail Failure.read_failed("{e}") }
  plan = plan_for(text, options.symmetry) catch e {
    fail Failure.bad_pot("{options.pot.text()}: {e.describe()}")
  }

  save_drawings(plan, options) catch io.Error(e) { fail Failure.write_failed("{e}") }
  io.with_stdout(add => add(report.text(plan))) catch e {
    fail Failure.write_failed("the output is incomplete: {e.text()}")
  }
}

fn plan_for(text: Str, symmetry: Symmetry?) -> Plan {
  var pot = pot_file.parse(text)
  if symmetry is some(chosen) { pot.spacing.symmetry = chosen }
  search.best_plan(pot)
}

fn save_drawings(plan: Plan, options: Options) {
  folder = options.folder.path()
  io.make_folders(folder)
  drawings: List<(Text, Text)> = [("pot.svg", picture.draw(plan)), ("wheel.svg", wheel.draw(plan))]
  for (name, _) in drawings {
    if io.is_same_file(options.pot.path(), "{folder}/{name}") {
      fail Failure.write_failed("{name} would replace the pot's own file")
    }
  }

  // The folder must never hold the picture of one plan and the wheel of another. So runs take
  // turns, and the old wheel is blanked before the new picture goes in.
  _lock = io.lock("{folder}/")
  io.save("{folder}/wheel.svg", "")
  for (name, drawing) in drawings { io.save("{folder}/{name}", drawing) }
}

// Prints the message on standard error, with any control characters escaped, and returns the code.
fn report_error(exit_code: u8, message: Str) -> u8 {
  io.report(exit_code, "bands: {system.unquoted_line(message)}")
}

fn main() -> u8 {
  options = cli.read<Options>("bands") catch e { return cli.report(e) }
  run(options) catch failure {
    return match failure {
      :bad_pot(message) => report_error(1, message)
      :read_failed(message) => report_error(2, message)
      :write_failed(message) => report_error(3, message)
    }
  }

  0
}
