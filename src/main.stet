// moonbow SCENE [--out FOLDER [--lens MM]] [--width N] [--plan [--walk N]]
import cli
import io
import system
import ./camera { Camera, Lens }
import ./light { Falls, Stage }
import ./picture
import ./plan
import ./report
import ./ring
import ./route
import ./scene
import ./timetable { Section, Timetable }

// The claims on these functions cover all that's saved, and all the light that's gathered.
claim never uses files except [files.read, io.make_folders, io.is_same_file, save]
claim never uses save except [save_all]
claim never uses Stage.gather except [ring.Ring.gather, picture.light_along]

// Predicts the moonbow in a waterfall's spray, and prints when each viewpoint sees the longest arc.
data Options {
  scene: cli.File,             // a JSON file of the moon, viewpoints, cliffs and spray
  out: cli.File?,              // save the timetable here, with a picture for each entry
  width: picture.Width = 900,  // the pictures' width in pixels
  lens: Lens?,                 // with --out, the pictures' focal length on a full-frame sensor
  plan: Bool,                  // work out every minute, and a route between the viewpoints
  walk: route.Walk?,           // with --plan, the minutes that a move takes, 10 by default
}
  where out is not none or lens is none, "--lens needs --out",
    plan or walk is none, "--walk needs --plan"

const usual_walk = 10

Options is cli.Cli {
  scene as "SCENE", out as "-o --out FOLDER", width as "-w --width", lens as "--lens MM"
}

type Failure = bad_input(Text) | write_failed(Text)

fn read_scene(path: Path) -> scene.Scene {
  source = io.read(path) catch e { fail Failure.bad_input("{e}") }
  scene.parse(source) catch e { fail Failure.bad_input(e.message) }
}

fn file_in(folder: Path, name: Str) -> Path { "{folder}/{name}" }

fn check_not_scene(folder: Path, name: Str, scene_path: Path) {
  if io.is_same_file(file_in(folder, name), scene_path) {
    fail Failure.bad_input("{name} would overwrite the scene")
  }
}

fn check_picture_names(folder: Path, sections: [Section], scene_path: Path) {
  claim if succeeds {
    every at, section in sections {
      every entry in section.entries {
        io.is_same_file(
          file_in(folder, report.picture_name(at, section.viewpoint.name, entry.position.time)),
          scene_path,
        ) returned false
      }
    }
  }

  for at, section in sections {
    for entry in section.entries {
      name = report.picture_name(at, section.viewpoint.name, entry.position.time)
      check_not_scene(folder, name, scene_path)
    }
  }
}

// These can all be made again, so none of them waits for the disk.
fn save(folder: Path, name: Str, contents: [u8], scene_path: Path) {
  claim if succeeds { io.save returned _ }
  claim before io.save(to, bytes, _) {
    to == file_in(folder, name)
      and bytes == contents
      and io.is_same_file(to, scene_path) returned false
  }

  check_not_scene(folder, name, scene_path)
  io.save(file_in(folder, name), contents, durable: false)
}

fn save_all(folder: Path, options: Options, falls: Falls, timetable: Timetable) {
  // Each file is the timetable, or the picture of the entry that it's named for.
  claim before save(_, name, contents, _) {
    (name == report.timetable_name and contents == report.text(timetable, options.lens).bytes)
      or any at, section in timetable.sections {
        any entry in section.entries {
          name == report.picture_name(at, section.viewpoint.name, entry.position.time)
            and contents == picture.render(
              Stage(falls, entry.position.moon()),
              Camera.aimed(section.eye, entry.sighting, falls, options.lens),
              options.width,
            )
        }
      }
  }

  // Nothing is saved until every picture's name is known not to be the scene's. The timetable comes
  // first, so its own check is in time.
  claim before save(_, name, _, _) {
    check_picture_names(folder, timetable.sections, options.scene.path()) returned _
      and (name == report.timetable_name or save(name: report.timetable_name) returned _)
  }

  // Neither the timetable nor any entry's picture is left out.
  claim if succeeds {
    any save(_, name, _, _) returned _ { name == report.timetable_name }
  }

  claim if succeeds {
    every at, section in timetable.sections {
      every entry in section.entries {
        any save(_, name, _, _) returned _ {
          name == report.picture_name(at, section.viewpoint.name, entry.position.time)
        }
      }
    }
  }

  io.make_folders(folder)

  // A run that's refused saves nothing, so it can't wait for each file's own check.
  check_picture_names(folder, timetable.sections, options.scene.path())
  save(folder, report.timetable_name, report.text(timetable, options.lens), options.scene.path())
  for at, section in timetable.sections {
    for entry in section.entries {
      view = Camera.aimed(section.eye, entry.sighting, falls, options.lens)
      file = picture.render(Stage(falls, entry.position.moon()), view, options.width)
      save(
        folder,
        report.picture_name(at, section.viewpoint.name, entry.position.time),
        file,
        options.scene.path(),
      )
    }
  }
}

fn timetable_for(options: Options, given: scene.Scene, falls: Falls) -> Timetable {
  // Only --plan and --walk have a say, so the lens changes no entry, star or route.
  claim if not options.plan {
    succeeds and identical(result, timetable.as_listed(given, falls))
  }

  claim if options.plan and succeeds {
    identical(result, plan.to_the_minute(given, falls, options.walk else 10))
  }

  if not options.plan { return timetable.as_listed(given, falls) }
  plan.to_the_minute(given, falls, options.walk else usual_walk) catch e {
    fail Failure.bad_input(e.message)
  }
}

fn run(options: Options) {
  // What's printed is the timetable of the scene that was read, and nothing else.
  claim if succeeds {
    any scene.parse(_) returned parsed {
      io.printed()
        == report.text(timetable_for(options, parsed, parsed.falls()), options.lens).bytes
    }
  }

  // With --out it's saved too, and is for that scene and that lens.
  claim if succeeds and options.out is not none { save_all returned _ }
  claim before save_all(_, chosen, _, _) { chosen.lens == options.lens }
  claim before save_all(_, _, falls, saved) {
    any scene.parse(_) returned parsed {
      identical(falls, parsed.falls()) and identical(saved, timetable_for(options, parsed, falls))
    }
  }

  given = read_scene(options.scene.path())
  falls = given.falls()
  timetable = timetable_for(options, given, falls)
  {
    if options.out is some(folder) { save_all(folder.path(), options, falls, timetable) }
    io.with_stdout(add => add(report.text(timetable, options.lens)))
  } catch io.Error(e) {
    fail Failure.write_failed("{e}")
  }
}

fn report_error(exit_code: u8, message: Str) -> u8 {
  io.report(exit_code, "moonbow: {system.unquoted_line(message)}")
}

fn main() -> u8 {
  options = cli.read<Options>("moonbow") catch e { return cli.report(e) }
  run(options) catch failure {
    return match failure {
      :bad_input(message) => report_error(2, message)
      :write_failed(message) => report_error(3, message)
    }
  }

  0
}
