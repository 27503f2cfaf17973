// These tests read the printed text back, as a photographer would, and compare it with the entries.
import ./geometry { angle_between }
import ./reasons { Reason }
import ./samples { made_up_bow, viewer }
import ./scene { MoonPosition, Viewpoint }
import ./sighting { ArcLength, Outline, Sighting }

type Tenths = Int where 0 <= it < 3600
type Share = Int where 0 <= it <= 1000

data Arc {
  start: Tenths,
  length: ArcLength,
  middle_radius: Share,
  radius: Share,
  width: Share,
  brightness: Share,
}

// Arcs that are `usual` tie with each other.
type Seen = arc(Arc) | usual | secondary(Reason) | nothing(Reason)

data Row { time: ClockTime, azimuth: Share, altitude: Share, seen: Seen }
data Listing { name: Text, rows: List<Row> }

fn scaled(share: Share, low: F64, high: F64) -> F64 { low + (high - low) * F64(share) / 1000.0 }

fn Row.entry(self) -> Entry {
  center = Bearing {
    azimuth: scaled(@azimuth, 0.0, 359.99),
    altitude: scaled(@altitude, -0.01, -90.0),
  }

  seen: Sighting = match @seen {
    :nothing(reason) => :no_bow(reason)
    :secondary(reason) => :secondary_only(reason, Outline { center, directions: [] })
    :usual => :bow(made_up_bow(center, 0, 3000))
    :arc(arc) => :bow(Bow {
      center,
      start: arc.start,
      length: arc.length,
      middle_radius: scaled(arc.middle_radius, 33.0, 42.5),
      radius: scaled(arc.radius, 33.0, 42.5),
      width: scaled(arc.width, 0.8, 17.0),
      brightness: scaled(arc.brightness, 1.0, 70.0),
    })
  }

  Entry { position: MoonPosition { time: @time, azimuth: 0.0, altitude: 0.0 }, sighting: seen }
}

fn Listing.section(self) -> Section {
  Section {
    viewpoint: Viewpoint { name: "Rim{@name}", at: [0.0, 0.0, 2.0] },
    eye: viewer,
    entries: @rows.map(row => row.entry()),
  }
}

fn numbers_in(line: Str) -> List<F64> {
  line[9..].replace("°", "").words().map(word => word.to_float() else panic("it's a number"))
}

// Half of the last place that's printed.
const rounding = 0.05001

fn check_numbers(line: Str, bow: Bow) {
  [arc, azimuth, altitude, center_azimuth, center_altitude, radius, width, brightness] =
    numbers_in(line) else panic("a bow has eight numbers")
  expect line.char_count() == columns.char_count()
  expect arc.is_near(F64(bow.length) / 10.0, 1e-9)
  expect radius.is_near(bow.radius, rounding) and width.is_near(bow.width, rounding)
  expect brightness.is_near(bow.brightness, rounding)
  expect 0.0 <= azimuth < 360.0 and 0.0 <= center_azimuth < 360.0
  expect center_altitude.is_near(bow.center.altitude, rounding)
  expect (center_azimuth - bow.center.azimuth + 180.0).floor_mod(360.0).is_near(180.0, rounding)

  turn = (F64(bow.start) + F64(bow.length - 1) / 2.0) / 10.0
  middle = geometry.Frame.facing(bow.center).on_circle(bow.middle_radius, turn)
  expect angle_between(Bearing { azimuth, altitude }.direction(), middle) < 1.5 * rounding
}

table words_for(reason: Reason) -> Str {
  :moon_down     => "below the horizon"
  :moon_too_high => "too high"
  :no_spray      => "no spray"
  :too_faint     => "too faint"
  :hidden        => "cliff hides"
  :in_shadow     => "shadow"
}

fn check_row(line: Str, entry: Entry) {
  expect ClockTime.read(line[2..7]) == entry.position.time
  match entry.sighting {
    :bow(bow) => check_numbers(line, bow)
    :secondary_only(reason, _) =>
      expect line[9..].starts_with("secondary bow only: ") and line.contains(words_for(reason))
    :no_bow(reason) => expect line[9..].starts_with("no bow: ") and line.contains(words_for(reason))
  }
}

// This goes by the printed arcs alone.
fn check_best(title: Str, rows: [Str]) {
  arcs = rows.map(row => if row.contains(" bow") { 0.0 } else { numbers_in(row)[0] })
  best = arcs.find_where(arc => arc > 0.0 and arcs.all(other => other <= arc))
  for at, row in rows {
    expect row[..2] == if best == at { "* " } else { "  " }
  }

  if best is some(at) {
    expect title.ends_with(": the longest arc is at {rows[at][2..7]}")
  } else if rows.any(row => row.contains("secondary")) {
    expect title.ends_with(": only the secondary bow shows")
  } else {
    expect title.ends_with(": no bow all night")
  }
}

test "the printed timetable reads back as its entries, whatever the names hold" (
  listings: List<Listing>,
) {
  sections = listings.map(one => one.section())
  printed = text(Timetable { sections, route: none })
  parts = printed.split_text("\n\n").list()
  expect parts.size == sections.size + 1 and parts.last() == "{legend}\n"
  for at, section in sections {
    lines = parts[at].lines()
    expect lines.size == section.entries.size + 2
    expect lines[0].starts_with("{at + 1}. Rim") and lines[1] == columns
    for row, entry in section.entries { check_row(lines[row + 2], entry) }
    check_best(lines[0], lines[2..])
  }
}

test "a name can't add a line of its own" {
  forged = Listing { name: "\n* 23:00  360.0°\r\u{1b}[2J", rows: [] }
  expect heading(forged.section())
    == "Rim\u{fffd}* 23:00  360.0°\u{fffd}\u{fffd}[2J: no bow all night"
}

test "a name can't add a stop to the route" {
  time = ClockTime { hour: 1, minute: 5 }
  forged = PrintedStop { name: "Rim\n  02:00-03:00  Camp", first: time, last: time, longest: 5 }
  expect stop_line(forged) == "  01:05-01:05  Rim\u{fffd}  02:00-03:00  Camp, up to 0.5°"
}
