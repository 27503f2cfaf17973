// Gathers the moonlight that spray sends back along a line of sight. The timetable and the pictures
// both get their bow from here.
import ./bow { Color, Profile }
import ./cliffs { Cliff, Solid, touching }
import ./geometry { Bearing, Ray, Vector }
import ./spans { Span }
import ./spray { Chord, Cloud }

// What stays the same all night. `profiles[i]` is the bow that the droplets of `clouds[i]` make.
pub data Falls { cliffs: List<Cliff>, clouds: List<Cloud>, profiles: List<Profile> }
  where clouds.size == profiles.size

// The stretches of a ray that are in this cloud and in the open air, whatever is in front of them.
// The cliffs are given a margin, so that the seam between two that touch isn't open.
pub fn Falls.open_spray(self, cloud: Cloud, ray: Ray) -> List<Span> {
  claim every distance: F64 {
    spans.covers(result, distance)
      == (cloud.chord(ray) is some(chord)
        and chord.span.has(distance)
        and distance < ray.distance_to_ground()
        and not @is_in_rock(ray, distance))
  }

  chord = cloud.chord(ray) else return []
  above = Span.between(chord.span.from, min(chord.span.to, ray.distance_to_ground())) else return []
  above.without(@cliffs.filter_map(cliff => cliff.rock.crossing(ray, touching)))
}

pub spec fn Falls.is_in_rock(self, ray: Ray, distance: F64) -> Bool {
  any cliff in @cliffs {
    cliff.rock.crossing(ray, touching) is some(span) and span.has(distance)
  }
}

// `brightness` is 1 for a full moon.
pub data Moon { bearing: Bearing, brightness: F64 }

pub fn Moon.is_up(self) -> Bool { @bearing.altitude > 0.0 }

pub fn Moon.bow_center(self) -> Bearing {
  azimuth = @bearing.azimuth + if @bearing.azimuth < 180.0 { 180.0 } else { -180.0 }
  Bearing { azimuth, altitude: -@bearing.altitude }
}

// In millilux, above the air. Luminances are in mcd/m², to match.
const full_moon = 300.0

// The moonlight that gets through clear air, whose mass is by Kasten and Young (1989).
pub fn Moon.illuminance(self) -> F64 {
  if not @is_up() { return 0.0 }
  altitude = @bearing.altitude
  air_mass = 1.0 / (altitude.to_radians().sin() + 0.50572 * (altitude + 6.07995).pow(-1.6364))
  full_moon * @brightness * (-0.18 * air_mass).exp()
}

// The falls under one position of the moon. Where light is let through the cliffs, to see what they
// cost, `lifted[i]` is the shadow that cliff i would have cast. Otherwise it's empty.
pub data Stage {
  falls: read Falls,
  to_moon: Vector,
  illuminance: F64,
  rocks: List<Solid>,
  shadows: List<Solid>,
  lifted: List<Solid> = [],
}

pub fn Stage.new(falls: Falls, moon: Moon) -> Stage {
  // Each of the scene's cliffs is there, with the shadow that it casts under this moon.
  claim identical(result.falls, falls)
  claim identical(result.to_moon, moon.bearing.direction())
  claim identical(result.illuminance, moon.illuminance())
  claim result.lifted.is_empty()
  claim result.rocks.size == falls.cliffs.size and result.shadows.size == falls.cliffs.size
  claim every at, cliff in falls.cliffs {
    identical(result.rocks[at], cliff.rock)
      and identical(result.shadows[at], cliff.shadow(moon.bearing.direction()))
  }

  to_moon = moon.bearing.direction()
  Stage {
    falls,
    to_moon,
    illuminance: moon.illuminance(),
    rocks: falls.cliffs.map(cliff => cliff.rock),
    shadows: falls.cliffs.map(cliff => cliff.shadow(to_moon)),
  }
}

// The same, if the moon shone through the cliffs.
pub fn Stage.unshaded(self) -> Stage {
  claim result.has_light_of(self)

  // Light is gathered from just what's in view, so from nothing that's in a cliff or behind one.
  claim every ray: Ray {
    every distance: F64 {
      not result.is_shaded(ray, distance)
        and result.is_in_view(ray, distance) == @is_in_view(ray, distance)
    }
  }

  Stage { ..self, shadows: [], lifted: @shadows }
}

// The same, if one could see through them too. The inside of the rock stays dark.
pub fn Stage.bare(self) -> Stage {
  claim result.has_light_of(self)

  // Light is gathered from just what's above the ground and inside no cliff.
  claim every ray: Ray {
    every distance: F64 {
      result.is_in_view(ray, distance) == (distance < ray.distance_to_ground())
        and result.is_shaded(ray, distance)
          == any rock in @rocks { rock.crossing(ray) is some(span) and span.has(distance) }
    }
  }

  Stage { ..self, rocks: [], shadows: @rocks, lifted: @shadows }
}

// Both have the same falls, under the same moon.
pub spec fn Stage.has_light_of(self, other: Stage) -> Bool {
  identical(@falls, other.falls)
    and identical(@to_moon, other.to_moon)
    and identical(@illuminance, other.illuminance)
}

// The point at this distance along the ray is in one of the shadows.
pub spec fn Stage.is_shaded(self, ray: Ray, distance: F64) -> Bool {
  any shadow in @shadows { shadow.crossing(ray) is some(span) and span.has(distance) }
}

// The ray gets this far without meeting the ground or a cliff.
pub spec fn Stage.is_in_view(self, ray: Ray, distance: F64) -> Bool {
  distance < ray.distance_to_ground() and is_short_of(@rocks, ray, distance)
}

spec fn is_short_of(rocks: [Solid], ray: Ray, distance: F64) -> Bool {
  every rock in rocks {
    if rock.crossing(ray) is some(span) { distance < span.from }
  }
}

// Every point of the span is in view and in the moonlight.
pub spec fn Stage.is_clear(self, ray: Ray, span: Span) -> Bool {
  every distance: F64 {
    if span.has(distance) { @is_in_view(ray, distance) and not @is_shaded(ray, distance) }
  }
}

// How far one can see along the ray before it meets a cliff or the ground.
pub fn Stage.view_distance(self, ray: Ray) -> F64 {
  claim every distance: F64 { (distance < result) == @is_in_view(ray, distance) }

  var distance = ray.distance_to_ground()
  for at, rock in @rocks {
    invariant every near: F64 {
      (near < distance)
        == (near < ray.distance_to_ground() and is_short_of(@rocks[..at], ray, near))
    }

    if rock.crossing(ray) is some(span) { distance = min(distance, span.from) }
  }

  distance
}

// What one ray passes through. `chords[i]` is its path through cloud i.
//
// Spray that's inside a cliff dims nothing, which only matters once light is let through. Then
// `lifted` has the number of each cliff whose shadow it would cross, and where, and `in_rock` has
// its paths through the cliffs themselves.
pub data Sightline {
  ray: Ray,
  end: F64,
  chords: List<Chord?>,
  shadows: List<Span>,
  lifted: List<(Size, Span)>,
  in_rock: List<Span>,
}

pub fn Stage.sightline(self, ray: Ray) -> Sightline {
  // It ends at the first cliff or the ground, and it has all of the shadows and no others.
  claim identical(result.ray, ray)
  claim every distance: F64 { (distance < result.end) == @is_in_view(ray, distance) }
  claim every distance: F64 {
    spans.covers(result.shadows, distance) == @is_shaded(ray, distance)
  }

  claim result.chords.size == @falls.clouds.size
  claim every at, cloud in @falls.clouds { identical(result.chords[at], cloud.chord(ray)) }

  var lifted = List<(Size, Span)>()
  for cliff, shadow in @lifted {
    if shadow.crossing(ray) is some(span) { lifted.push((cliff, span)) }
  }

  Sightline {
    ray,
    end: @view_distance(ray),
    chords: @falls.clouds.map(cloud => cloud.chord(ray)),
    shadows: @shadows.filter_map(shadow => shadow.crossing(ray)),
    in_rock: lifted.filter_map(((cliff, _)) => @falls.cliffs[cliff].rock.crossing(ray)),
    lifted,
  }
}

// The optical depth of all the spray between the eye and this distance.
pub fn Sightline.depth_to(self, distance: F64) -> F64 {
  @chords.sum(chord => chord?.depth_outside(@in_rock, distance) else 0.0)
}

// Returns the stretches of a chord that count toward the bow.
fn Sightline.moonlit_spans(self, chord: Chord) -> List<Span> {
  claim every distance: F64 {
    spans.covers(result, distance)
      == (chord.span.has(distance) and distance < @end and not spans.covers(@shadows, distance))
  }

  claim spans.in_order(result)

  in_view = Span.between(chord.span.from, min(chord.span.to, @end)) else return []
  in_view.without(@shadows)
}

// The moonlight that one cloud intercepts along a sightline, less what other spray dims on its way
// in and out. Multiply it by a profile's color to get the light that's seen.
pub fn Stage.gather(self, line: Sightline, cloud: Size) -> F64 {
  // No light is gathered from any point that's in a shadow, or behind a cliff.
  claim before Stage.gather_span(_, _, _, span) {
    every distance: F64 {
      if span.has(distance) {
        distance < line.end and not spans.covers(line.shadows, distance)
      }
    }
  }

  // Every other point of the cloud is gathered from.
  claim every distance: F64 {
    if line.chords[cloud] is some(chord)
        and chord.span.has(distance)
        and distance < line.end
        and not spans.covers(line.shadows, distance) {
      any Stage.gather_span(_, _, _, span) returned _ { span.has(distance) }
    }
  }

  chord = line.chords[cloud] else return 0.0
  var share = 0.0
  moonlit = line.moonlit_spans(chord)
  for at, span in moonlit {
    invariant every distance: F64 {
      if spans.covers(moonlit[..at], distance) {
        any Stage.gather_span(_, _, _, done) returned _ { done.has(distance) }
      }
    }

    share += @gather_span(line, chord, span)
  }

  share * @illuminance
}

// A point on a sightline. `passed` is one cloud's optical depth from the eye to there. `way_in`
// is all the spray's from the moon to there, and `way_out` is from there to the eye.
data Sample { distance: F64, passed: F64, way_in: F64, way_out: F64 }

fn Sample.dimming(self) -> F64 { @way_in + @way_out }

fn Stage.sample(self, line: Sightline, chord: Chord, distance: F64) -> Sample {
  moonbeam = Ray { origin: line.ray.at(distance), direction: @to_moon }
  in_rock = line.lifted.filter_map(((cliff, shadow)) => {
    if not (shadow.from <= distance <= shadow.to) { return none }
    @falls.cliffs[cliff].rock.crossing(moonbeam)
  })

  Sample {
    distance,
    passed: chord.depth_to(distance),
    way_in: spray.depth_along(@falls.clouds, moonbeam, in_rock),
    way_out: line.depth_to(distance),
  }
}

const steps_per_span = 12
const steps_per_shade = 8
const max_halvings = 32

// Where to sample a span, from near to far. A small cloud's shade could fall between two of the
// span's own steps, so it gets steps of its own.
fn Stage.stops(self, ray: Ray, span: Span) -> List<F64> {
  // Each is a distance, and how close to it an earlier stop has to be to stand in for it.
  var wanted = span.divided(steps_per_span).map(stop => (stop, 0.0))
  for cloud in @falls.clouds {
    shade = cloud.shade(ray, @to_moon) else continue
    step = shade.length() / F64(steps_per_shade)
    if step >= span.length() / F64(steps_per_span) { continue }
    for at, stop in shade.divided(steps_per_shade) {
      // An edge always gets its own, since there may be a bright strip between two shades.
      leeway = if 0 < at < steps_per_shade { step / 2.0 } else { 0.0 }
      if span.from < stop < span.to { wanted.push((stop, leeway)) }
    }
  }

  // Shades that overlap share their stops, since each stop takes a ray through all of the spray.
  wanted.sort_by(((stop, _)) => stop)
  var stops = List<F64>()
  for (stop, leeway) in wanted {
    if stops.last() is some(last) and stop - last < leeway { continue }
    stops.push(stop)
  }

  stops
}

fn Stage.gather_span(self, line: Sightline, chord: Chord, span: Span) -> F64 {
  var share = 0.0, near = @sample(line, chord, span.from)
  for stop in @stops(line.ray, span)[1..] {
    far = @sample(line, chord, stop)
    share += @gather_step(line, chord, near, far, max_halvings)
    near = far
  }

  share
}

// In thick spray the light dies away within a single step, so such a step is split until it
// doesn't, unless it's too dark to matter. The ways in and out are judged apart, since a step
// can be shaded at one end, hidden at the other and bright in between.
fn Stage.gather_step(
  self,
  line: Sightline,
  chord: Chord,
  near: Sample,
  far: Sample,
  halvings: Int,
) -> F64 {
  if halvings > 0
      and (far.way_in - near.way_in).abs() + (far.way_out - near.way_out) > 0.4
      and min(near.way_in, far.way_in) + near.way_out < 8.0 {
    middle = @sample(line, chord, (near.distance + far.distance) / 2.0)
    return @gather_step(line, chord, near, middle, halvings - 1)
      + @gather_step(line, chord, middle, far, halvings - 1)
  }

  max(far.passed - near.passed, 0.0) * (-(near.dimming() + far.dimming()) / 2.0).exp()
}

// `gathered[i]` is the light from cloud i, and `bows` is the color that they make together.
pub data SprayLight { gathered: List<F64>, bows: Color }

// A droplet's color depends only on its angle from the point opposite the moon, which is what
// centers the bow there.
pub fn Stage.spray_light(self, line: Sightline) -> SprayLight {
  angle = geometry.angle_between(line.ray.direction, -@to_moon)
  gathered = List.filled_by(@falls.clouds.size, cloud => @gather(line, cloud))
  var bows = bow.color(0.0, 0.0, 0.0)
  for cloud, profile in @falls.profiles { bows += profile.color_at(angle) * gathered[cloud] }
  SprayLight { gathered, bows }
}
