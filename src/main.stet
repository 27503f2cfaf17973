// moonbow SCENE
import cli
import io
import system
import ./report
import ./scene
import ./timetable

// Predicts the moonbow in a waterfall's spray, and prints when each viewpoint sees the longest arc.
data Options {
  scene: cli.File,  // a JSON file of the moon, viewpoints, cliffs and spray
}

Options is cli.Cli { scene as "SCENE" }

type Failure = bad_input(Text) | write_failed(Text)

fn read_scene(path: Path) -> scene.Scene {
  source = io.read(path) catch e { fail Failure.bad_input("{e}") }
  scene.parse(source) catch e { fail Failure.bad_input(e.message) }
}

fn run(options: Options) {
  given = read_scene(options.scene.path())
  nights = timetable.plan(given, given.falls())
  io.with_stdout(add => add(report.text(nights))) catch e { fail Failure.write_failed("{e}") }
}

fn report_error(exit_code: u8, message: Str) -> u8 {
  io.report(exit_code, "moonbow: {system.unquoted_line(message)}")
}

fn main() -> u8 {
  options = cli.read<Options>("moonbow") catch e { return cli.report(e) }
  run(options) catch failure {
    return match failure {
      :bad_input(message) => report_error(2, message)
      :write_failed(message) => report_error(3, message)
    }
  }

  0
}
