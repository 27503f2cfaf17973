// moonbow SCENE [--out FOLDER] [--width N]
import cli
import io
import system
import ./camera { Camera }
import ./light { Falls, Stage }
import ./picture
import ./report
import ./scene
import ./timetable { Night }

// Predicts the moonbow in a waterfall's spray, and prints when each viewpoint sees the longest arc.
data Options {
  scene: cli.File,             // a JSON file of the moon, viewpoints, cliffs and spray
  out: cli.File?,              // save the timetable here, with a picture for each entry
  width: picture.Width = 900,  // the pictures' width in pixels
}

Options is cli.Cli {
  scene as "SCENE", out as "-o --out FOLDER", width as "-w --width"
}

type Failure = bad_input(Text) | write_failed(Text)

fn read_scene(path: Path) -> scene.Scene {
  source = io.read(path) catch e { fail Failure.bad_input("{e}") }
  scene.parse(source) catch e { fail Failure.bad_input(e.message) }
}

// These can all be made again, so none of them waits for the disk.
fn save(folder: Path, name: Str, contents: [u8], scene_path: Path) {
  path: Path = "{folder}/{name}"
  if io.is_same_file(path, scene_path) {
    fail Failure.bad_input("{name} would overwrite the scene")
  }

  io.save(path, contents, durable: false)
}

fn save_all(folder: Path, options: Options, falls: Falls, nights: [Night]) {
  io.make_folders(folder)
  save(folder, "timetable.txt", report.text(nights), options.scene.path())
  for at, night in nights {
    for entry in night.entries {
      view = Camera.aimed(night.viewpoint.eye(), entry.sighting, falls)
      file = picture.render(Stage(falls, entry.position.moon()), view, options.width)
      save(
        folder,
        report.picture_name(at, night.viewpoint.name, entry.position.time),
        file,
        options.scene.path(),
      )
    }
  }
}

fn run(options: Options) {
  // What's printed is the timetable of the scene that was read, and nothing else.
  claim if succeeds {
    any scene.parse(_) returned parsed {
      io.printed() == report.text(timetable.plan(parsed, parsed.falls())).bytes
    }
  }

  given = read_scene(options.scene.path())
  falls = given.falls()
  nights = timetable.plan(given, falls)
  {
    if options.out is some(folder) { save_all(folder.path(), options, falls, nights) }
    io.with_stdout(add => add(report.text(nights)))
  } catch io.Error(e) {
    fail Failure.write_failed("{e}")
  }
}

fn report_error(exit_code: u8, message: Str) -> u8 {
  io.report(exit_code, "moonbow: {system.unquoted_line(message)}")
}

fn main() -> u8 {
  options = cli.read<Options>("moonbow") catch e { return cli.report(e) }
  run(options) catch failure {
    return match failure {
      :bad_input(message) => report_error(2, message)
      :write_failed(message) => report_error(3, message)
    }
  }

  0
}
