// These tests compare a printed plan with the timetable that lists every one of its minutes.
import ./drawn
import ./geometry
import ./report

// A printed line's arc in tenths of a degree, or 0.
fn arc_on(line: Str) -> Size {
  if line.contains(" bow") { return 0 }
  line[9..].cut_text("°").0.trim().replace(".", "").to_int() else panic("it's a number")
}

fn words_on(line: Str) -> Str {
  if arc_on(line) > 0 { "" } else { line[9..] }
}

fn time_on(line: Str) -> Str { line[2..7] }

// `sections` has the lines of each viewpoint's section, with every minute listed.
fn expected_plan(given: Scene, sections: [List<Str>], walk: Walk) -> Text {
  arcs = sections.map(lines => lines[2..].map(line => arc_on(line)))
  stops = route.best(Arcs { minutes: arcs[0].size, lengths: arcs }, walk)
  var expected = ""
  for viewpoint, lines in sections {
    expected.add("{lines[0]}\n{lines[1]}\n")
    for minute, line in lines[2..] {
      if given.moon.any(position => "{position.time}" == time_on(line))
          or words_on(line) != words_on(lines[minute + 1])
          or line.starts_with("*")
          or stops.any(stop => (stop.viewpoint, stop.first) == (viewpoint, minute)) {
        expected.add("{line}\n")
      }
    }

    expected.add("\n")
  }

  if stops.is_empty() {
    return "{expected}No route: no viewpoint has a primary arc\n"
  }

  expected.add("Route, with {walk} min for each move\n")
  for stop in stops {
    lines = sections[stop.viewpoint][2..]
    longest = arcs[stop.viewpoint][stop.first..=stop.last].max() else panic("it has a minute")
    expected.add("  {time_on(lines[stop.first])}-{time_on(lines[stop.last])}  ")
    expected.add("{given.viewpoints[stop.viewpoint].name}, up to {longest / 10}.{longest % 10}°\n")
  }

  expected
}

test "a plan has the lines that matter, as they'd be if every minute were listed" {
  set_time_limit(120s)
  seed = each(0..24)
  given = drawn.short_night(seed)
  falls = given.falls()
  listed = Scene { ..given, moon: minutes.fill_in(given.moon) }
  timetable_text = report.text(timetable.as_listed(listed, falls))
  parts = timetable_text.split_text("\n\n").list()

  walk = seed % 3
  planned = to_the_minute(given, falls, walk)
  expect report.text(planned)
    == "{expected_plan(given, parts[..3].map(part => part.lines()), walk)}\n{parts[3]}"
}

test "the secondary bow's coming and going is a change, though the reason stays" {
  outline = sighting.Outline {
    center: geometry.Bearing { azimuth: 0.0, altitude: 0.0 },
    directions: [],
  }

  expect not are_alike(:no_bow(:hidden), :secondary_only(:hidden, outline))
  expect not are_alike(:secondary_only(:hidden, outline), :no_bow(:hidden))
}
