// The timetable as text: a section for each viewpoint, with a line for each time, and a plan's
// route.
import printf
import ./camera { Lens }
import ./geometry { Bearing }
import ./ring { points_per_degree }
import ./scene { ClockTime }
import ./sighting { Bow }
import ./timetable { Entry, PrintedRoute, PrintedStop, Section, Timetable }

const columns = "  Time      Arc  Middle of arc  Center of bow  Radius  Width  mcd/m²"

const legend = """
  Arc is the longest unbroken part of the bow, out of a full circle of 360°.
  Directions are azimuth and altitude. A moonlit sky is about 4 mcd/m².
  """

pub fn text(timetable: Timetable, lens: Lens? = none) -> Text {
  // Each viewpoint has one section, in order and under its own number. Any route comes next,
  // and any lens has the last line.
  claim result.bytes
    == range_list(0, timetable.sections.size)
        .flat_map(at => section_text(at + 1, timetable.sections[at]).bytes)
      + (if timetable.route is some(route) { route_text(route).bytes } else { [] })
      + "{legend}\n".bytes
      + (if lens is some(chosen) { lens_line(chosen).bytes } else { [] })

  var report = ""
  for at, section in timetable.sections { report.add(section_text(at + 1, section)) }
  prove report.bytes == range_list(0, timetable.sections.size)
    .flat_map(at => section_text(at + 1, timetable.sections[at]).bytes)
  if timetable.route is some(route) { report.add(route_text(route)) }
  report.add("{legend}\n")
  if lens is some(chosen) { report.add(lens_line(chosen)) }
  report
}

fn lens_line(lens: Lens) -> Text {
  (wide, high) = camera.angles_of(lens)
  "The pictures' lens is {lens} mm, and takes in {degrees(wide, 0)} by {degrees(high, 0)}.\n"
}

expect lens_line(50) == "The pictures' lens is 50 mm, and takes in 39.6° by 27.0°.\n"

fn section_text(number: Int, section: Section) -> Text {
  claim result.bytes
    == "{number}. {heading(section)}\n{columns}\n".bytes
      + entry_lines(section).flat_map(line => "{line}\n".bytes)
      + ['\n']

  "{number}. {heading(section)}\n{columns}\n{joined(entry_lines(section))}\n"
}

fn joined(lines: [Text]) -> Text {
  claim result.bytes == lines.flat_map(line => "{line}\n".bytes)

  var all = ""
  for line in lines { all.add("{line}\n") }
  all
}

fn heading(section: Section) -> Text {
  // It names the viewpoint and the best entry's time, and says "no bow" only if every entry does.
  spec shown = printf.replace_control_chars(section.viewpoint.name)
  claim if section.best() is some(best) {
    result == "{shown}: the longest arc is at {section.entries[best].position.time}"
  } else if every entry in section.entries { entry.sighting is :no_bow(_) } {
    result == "{shown}: no bow all night"
  } else {
    result == "{shown}: only the secondary bow shows"
  }

  name = printf.replace_control_chars(section.viewpoint.name)
  if section.best() is some(best) {
    "{name}: the longest arc is at {section.entries[best].position.time}"
  } else if section.entries.any(entry => entry.sighting is :secondary_only(_, _)) {
    "{name}: only the secondary bow shows"
  } else {
    "{name}: no bow all night"
  }
}

// After its mark, the line has this entry's time, and then its numbers or its reason.
spec fn is_line_for(line: [u8], entry: Entry, details: [u8]) -> Bool {
  line.size >= 9 and line[2..7] == scene.clock_digits(entry.position.time) and line[9..] == details
}

fn entry_lines(section: Section) -> List<Text> {
  claim result.size == section.entries.size
  claim every at, entry in section.entries {
    match entry.sighting {
      :bow(bow) => is_line_for(result[at].bytes, entry, bow_columns(bow).bytes)
      :secondary_only(reason, _) =>
        is_line_for(result[at].bytes, entry, "secondary bow only: {reason.message}".bytes)
      :no_bow(reason) => is_line_for(result[at].bytes, entry, "no bow: {reason.message}".bytes)
    }
  }

  // The best entry has a star, and no other does.
  claim every at, line in result { line.size > 0 and (line[0] == '*') == (section.best() == at) }

  best = section.best()
  List.filled_by(section.entries.size, at => entry_line(section.entries[at], best == at))
}

fn entry_line(entry: Entry, is_best: Bool) -> Text {
  details = match entry.sighting {
    :bow(bow) => bow_columns(bow)
    :secondary_only(reason, _) => "secondary bow only: {reason.message}"
    :no_bow(reason) => "no bow: {reason.message}"
  }

  "{if is_best { "*" } else { " " }} {entry.position.time}  {details}"
}

fn bow_columns(bow: Bow) -> Text {
  [
    arc_degrees(bow.length, 5),
    direction(Bearing.of(bow.middle())),
    direction(bow.center),
    degrees(bow.radius, 5),
    degrees(bow.width, 4),
    bow.brightness.to_fixed(1).pad_start(6),
  ].join("  ")
}

fn route_text(route: PrintedRoute) -> Text {
  claim result.bytes
    == if route.stops.is_empty() {
      "No route: no viewpoint has a primary arc\n\n".bytes
    } else {
      "Route, with {route.walk} min for each move\n".bytes
        + route.stops.map(stop => stop_line(stop)).flat_map(line => "{line}\n".bytes)
        + ['\n']
    }

  if route.stops.is_empty() { return "No route: no viewpoint has a primary arc\n\n" }
  lines = route.stops.map(stop => stop_line(stop))
  "Route, with {route.walk} min for each move\n{joined(lines)}\n"
}

fn stop_line(stop: PrintedStop) -> Text {
  claim result.size >= 13
    and result.bytes[2..7] == scene.clock_digits(stop.first)
    and result.bytes[8..13] == scene.clock_digits(stop.last)

  name = printf.replace_control_chars(stop.name)
  "  {stop.first}-{stop.last}  {name}, up to {arc_degrees(stop.longest, 0)}"
}

fn arc_degrees(length: Size, width: Size) -> Text {
  degrees(F64(length) / F64(points_per_degree), width)
}

// An azimuth that rounds up to 360 is written as 0.
fn direction(bearing: Bearing) -> Text {
  "{degrees(bearing.azimuth.round_to(1).floor_mod(360.0), 5)} {degrees(bearing.altitude, 5)}"
}

// Adding 0 keeps a small negative angle from being written as -0.0.
fn degrees(angle: F64, width: Size) -> Text {
  "{(angle.round_to(1) + 0.0).to_fixed(1).pad_start(width)}°"
}

expect direction(Bearing { azimuth: 359.99, altitude: -0.01 }) == "  0.0°   0.0°"

pub const timetable_name = "timetable.txt"

const max_name_bytes = 40

// The number is the viewpoint's in the timetable. It keeps apart names that come out the same here.
pub fn picture_name(viewpoint: Size, name: Str, time: ClockTime) -> Text {
  claim result.bytes.cut('-').0 == "{viewpoint + 1}".bytes
  claim result.size >= 8
    and result.bytes[result.size - 8..]
      == scene.clock_digits(time)[..2] + scene.clock_digits(time)[3..] + ".ppm".bytes

  var plain = ""
  for letter in name.lower_ascii().first_bytes(max_name_bytes).bytes {
    if letter is 'a'..='z' | '0'..='9' { plain.push(letter) } else { plain.push(' ') }
  }

  words = plain.words().map(word => "{word}-").join("")
  "{viewpoint + 1}-{words}{time.hour.zero_pad(2)}{time.minute.zero_pad(2)}.ppm"
}

// No picture replaces another or the timetable, whatever the viewpoints are called.
pub proof fn file_names_differ(
  one: Size,
  one_name: Str,
  one_time: ClockTime,
  other: Size,
  other_name: Str,
  other_time: ClockTime,
) {
  claim if picture_name(one, one_name, one_time) == picture_name(other, other_name, other_time) {
    one == other and one_time == other_time
  }

  claim picture_name(one, one_name, one_time) != timetable_name

  distinct_ints_print_differently(one + 1, other + 1)
}

expect picture_name(0, "../Old  Bridge", ClockTime { hour: 1, minute: 5 })
  == "1-old-bridge-0105.ppm"

expect picture_name(11, "滝", ClockTime { hour: 23, minute: 0 }) == "12-2300.ppm"
