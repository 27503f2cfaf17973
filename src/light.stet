// Gathers the moonlight that spray sends back along a line of sight. The timetable and the pictures
// both get their bow from here.
import ./bow { Color, Profile }
import ./cliffs { Cliff, Solid, touching }
import ./geometry { Bearing, Ray, Vector }
import ./spans { Span }
import ./spray { Chord, Cloud }

// What stays the same all night. `profiles[i]` is the bow that the droplets of `clouds[i]` make.
pub data Falls { cliffs: List<Cliff>, clouds: List<Cloud>, profiles: List<Profile> }
  where clouds.size == profiles.size

// A cloud may overlap a cliff, but there's no spray inside rock. So wherever a ray may go through
// the cliffs, these stretches of it are cut out of the spray, and neither shine nor dim anything.
// Each cliff is first made larger by `margin`.
fn Falls.rock_along(self, ray: Ray, margin: F64) -> List<Span> {
  claim every distance: F64 {
    spans.covers(result, distance) == @is_in_rock(ray, distance, margin)
  }

  @cliffs.filter_map(cliff => cliff.rock.crossing(ray, margin))
}

pub spec fn Falls.is_in_rock(self, ray: Ray, distance: F64, margin: F64) -> Bool {
  any cliff in @cliffs {
    cliff.rock.crossing(ray, margin) is some(span) and span.has(distance)
  }
}

// The stretches of a ray that are in this cloud and in the open air, whatever is in front of them.
// The cliffs are given a margin, so that the seam between two that touch isn't open.
pub fn Falls.open_spray(self, cloud: Cloud, ray: Ray) -> List<Span> {
  claim every distance: F64 {
    spans.covers(result, distance)
      == (cloud.chord(ray) is some(chord)
        and chord.span.has(distance)
        and distance < ray.distance_to_ground()
        and not @is_in_rock(ray, distance, touching))
  }

  chord = cloud.chord(ray) else return []
  above = Span.between(chord.span.from, min(chord.span.to, ray.distance_to_ground())) else return []
  above.without(@rock_along(ray, touching))
}

// `brightness` is 1 for a full moon.
pub data Moon { bearing: Bearing, brightness: F64 }

pub fn Moon.is_up(self) -> Bool { @bearing.altitude > 0.0 }

pub fn Moon.bow_center(self) -> Bearing {
  azimuth = @bearing.azimuth + if @bearing.azimuth < 180.0 { 180.0 } else { -180.0 }
  Bearing { azimuth, altitude: -@bearing.altitude }
}

// In millilux, above the air. Luminances are in mcd/m², to match.
const full_moon = 300.0

// The moonlight that gets through clear air, whose mass is by Kasten and Young (1989).
pub fn Moon.illuminance(self) -> F64 {
  if not @is_up() { return 0.0 }
  altitude = @bearing.altitude
  air_mass = 1.0 / (altitude.to_radians().sin() + 0.50572 * (altitude + 6.07995).pow(-1.6364))
  full_moon * @brightness * (-0.18 * air_mass).exp()
}

// The falls under one position of the moon. `shadows[i]` is the space behind cliff i, as the moon
// sees it. Real cliffs shade that space and hide what's behind them, but either can be turned off,
// to find out what the cliffs cost.
pub type Stage {
  pub readonly falls: read Falls,
  pub readonly to_moon: Vector,
  pub readonly illuminance: F64,
  pub readonly rocks: List<Solid>,
  pub readonly shadows: List<Solid>,
  cliffs_shade: Bool = true,
  cliffs_hide: Bool = true,
}
  claim @rocks.size == @falls.cliffs.size and @shadows.size == @falls.cliffs.size

  // The rocks are the cliffs' own, copied side by side since every ray tries them all.
  claim every at, cliff in @falls.cliffs { identical(@rocks[at], cliff.rock) }

pub fn Stage.new(falls: Falls, moon: Moon) -> Stage {
  // Each of the scene's cliffs is there, with the shadow that it casts under this moon.
  claim identical(result.falls, falls)
  claim identical(result.to_moon, moon.bearing.direction())
  claim identical(result.illuminance, moon.illuminance())
  claim result.cliffs_shade and result.cliffs_hide
  claim every at, cliff in falls.cliffs {
    identical(result.shadows[at], cliff.shadow(moon.bearing.direction()))
  }

  to_moon = moon.bearing.direction()
  Stage {
    falls,
    to_moon,
    illuminance: moon.illuminance(),
    rocks: falls.cliffs.map(cliff => cliff.rock),
    shadows: falls.cliffs.map(cliff => cliff.shadow(to_moon)),
  }
}

// The same, if the moon shone through the cliffs.
pub fn Stage.unshaded(self) -> Stage {
  claim result.has_light_of(self)

  // Light is gathered from just what's in view, so from nothing that's in a cliff or behind one.
  claim every ray: Ray {
    every distance: F64 {
      not result.is_shaded(ray, distance)
        and result.is_in_view(ray, distance) == @is_in_view(ray, distance)
    }
  }

  @letting_light_through(cliffs_hide: @cliffs_hide)
}

// The same, if one could see through them too. There's still no spray inside them.
pub fn Stage.bare(self) -> Stage {
  claim result.has_light_of(self)

  // All that's above the ground is in view, and in the moonlight.
  claim every ray: Ray {
    every distance: F64 {
      not result.is_shaded(ray, distance)
        and result.is_in_view(ray, distance) == (distance < ray.distance_to_ground())
    }
  }

  @letting_light_through(cliffs_hide: false)
}

fn Stage.letting_light_through(self, cliffs_hide: Bool) -> Stage {
  // With no cliffs it's the very same stage, which is how `observe` proves that none is blamed.
  if @falls.cliffs.is_empty() { return self }
  Stage { ..self, cliffs_shade: false, cliffs_hide }
}

// Both have the same falls, under the same moon.
pub spec fn Stage.has_light_of(self, other: Stage) -> Bool {
  identical(@falls, other.falls)
    and identical(@to_moon, other.to_moon)
    and identical(@illuminance, other.illuminance)
}

// A cliff keeps the moon from the point at this distance along the ray.
pub spec fn Stage.is_shaded(self, ray: Ray, distance: F64) -> Bool {
  @cliffs_shade
    and any shadow in @shadows { shadow.crossing(ray) is some(span) and span.has(distance) }
}

// The ray gets this far without being stopped by the ground or a cliff.
pub spec fn Stage.is_in_view(self, ray: Ray, distance: F64) -> Bool {
  distance < ray.distance_to_ground() and if @cliffs_hide { is_short_of(@rocks, ray, distance) }
}

spec fn is_short_of(rocks: [Solid], ray: Ray, distance: F64) -> Bool {
  every rock in rocks {
    if rock.crossing(ray) is some(span) { distance < span.from }
  }
}

// Every point of the span is in view, outside the rock and in the moonlight.
pub spec fn Stage.is_clear(self, ray: Ray, span: Span) -> Bool {
  every distance: F64 {
    if span.has(distance) {
      @is_in_view(ray, distance)
        and not @falls.is_in_rock(ray, distance, margin: 0.0)
        and not @is_shaded(ray, distance)
    }
  }
}

// How far one can see along the ray before a cliff or the ground stops it.
pub fn Stage.view_distance(self, ray: Ray) -> F64 {
  claim every distance: F64 { (distance < result) == @is_in_view(ray, distance) }

  var distance = ray.distance_to_ground()
  if not @cliffs_hide { return distance }
  for at, rock in @rocks {
    invariant every near: F64 {
      (near < distance)
        == (near < ray.distance_to_ground() and is_short_of(@rocks[..at], ray, near))
    }

    if rock.crossing(ray) is some(span) { distance = min(distance, span.from) }
  }

  distance
}

// What one ray passes through, up to its `end`. `chords[i]` is its path through cloud i. Among real
// cliffs, `in_rock` and `lit_through` are empty.
pub data Sightline {
  ray: Ray,
  end: F64,
  chords: List<Chord?>,
  shadows: List<Span>,
  in_rock: List<Span>,
  lit_through: List<LitThrough>,
}

// A stretch of a sightline that the moon only reaches by shining through this cliff.
pub data LitThrough { cliff: Size, span: Span }

pub fn Stage.sightline(self, ray: Ray) -> Sightline {
  // It ends where the view does, and has all of the shadows and the rock that it crosses, and no
  // others.
  claim identical(result.ray, ray)
  claim every distance: F64 { (distance < result.end) == @is_in_view(ray, distance) }
  claim every distance: F64 {
    spans.covers(result.shadows, distance) == @is_shaded(ray, distance)
  }

  claim every distance: F64 {
    if distance < result.end {
      spans.covers(result.in_rock, distance) == @falls.is_in_rock(ray, distance, margin: 0.0)
    }
  }

  claim result.chords.size == @falls.clouds.size
  claim every at, cloud in @falls.clouds { identical(result.chords[at], cloud.chord(ray)) }

  Sightline {
    ray,
    end: @view_distance(ray),
    chords: @falls.clouds.map(cloud => cloud.chord(ray)),
    shadows: if @cliffs_shade { @shadows.filter_map(shadow => shadow.crossing(ray)) } else { [] },
    in_rock: if @cliffs_hide { [] } else { @falls.rock_along(ray, margin: 0.0) },
    lit_through: if @cliffs_shade { [] } else { @lit_through(ray) },
  }
}

// A moonbeam goes through a cliff just if it ends in that cliff's shadow. So one pass over the
// shadows says which of perhaps thousands of cliffs to try, for all of a sightline's moonbeams.
fn Stage.lit_through(self, ray: Ray) -> List<LitThrough> {
  var stretches = List<LitThrough>()
  for cliff, shadow in @shadows {
    if shadow.crossing(ray) is some(span) { stretches.push(LitThrough { cliff, span }) }
  }

  stretches
}

// What `Falls.rock_along` would give for the moonbeam that lights a sightline at this distance, but
// without trying every cliff.
fn Stage.rock_along_moonbeam(self, line: Sightline, distance: F64, moonbeam: Ray) -> List<Span> {
  line.lit_through.filter_map(stretch => {
    if not (stretch.span.from <= distance <= stretch.span.to) { return none }
    @rocks[stretch.cliff].crossing(moonbeam)
  })
}

// The optical depth of all the spray between the eye and this distance.
pub fn Sightline.depth_to(self, distance: F64) -> F64 {
  @chords.sum(chord => chord?.depth_outside(@in_rock, distance) else 0.0)
}

// Any spray that's at this distance can be seen, and is in the moonlight.
pub spec fn Sightline.is_clear_at(self, distance: F64) -> Bool {
  distance < @end and not spans.covers(@in_rock, distance) and not spans.covers(@shadows, distance)
}

// Returns the stretches of a chord that count toward the bow.
fn Sightline.moonlit_spans(self, chord: Chord) -> List<Span> {
  claim every distance: F64 {
    spans.covers(result, distance) == (chord.span.has(distance) and @is_clear_at(distance))
  }

  claim spans.in_order(result)

  in_view = Span.between(chord.span.from, min(chord.span.to, @end)) else return []
  spans.without(in_view.without(@in_rock), @shadows)
}

// The moonlight that one cloud intercepts along a sightline, less what other spray dims on its way
// in and out. Multiply it by a profile's color to get the light that's seen.
pub fn Stage.gather(self, line: Sightline, cloud: Size) -> F64 {
  // No light is gathered from any point that's in a shadow, or inside or behind a cliff.
  claim before Stage.gather_span(_, _, _, span) {
    every distance: F64 {
      if span.has(distance) { line.is_clear_at(distance) }
    }
  }

  // Every other point of the cloud is gathered from.
  claim every distance: F64 {
    if line.chords[cloud] is some(chord)
        and chord.span.has(distance)
        and line.is_clear_at(distance) {
      any Stage.gather_span(_, _, _, span) returned _ { span.has(distance) }
    }
  }

  chord = line.chords[cloud] else return 0.0
  var share = 0.0
  moonlit = line.moonlit_spans(chord)
  for at, span in moonlit {
    invariant every distance: F64 {
      if spans.covers(moonlit[..at], distance) {
        any Stage.gather_span(_, _, _, done) returned _ { done.has(distance) }
      }
    }

    share += @gather_span(line, chord, span)
  }

  share * @illuminance
}

// A point on a sightline. `passed` is one cloud's optical depth from the eye to there. `way_in`
// is all the spray's from the moon to there, and `way_out` is from there to the eye.
data Sample { distance: F64, passed: F64, way_in: F64, way_out: F64 }

fn Sample.dimming(self) -> F64 { @way_in + @way_out }

fn Stage.sample(self, line: Sightline, chord: Chord, distance: F64) -> Sample {
  moonbeam = Ray { origin: line.ray.at(distance), direction: @to_moon }
  in_rock = @rock_along_moonbeam(line, distance, moonbeam)
  Sample {
    distance,
    passed: chord.depth_to(distance),
    way_in: spray.depth_along(@falls.clouds, moonbeam, in_rock),
    way_out: line.depth_to(distance),
  }
}

const steps_per_span = 12
const steps_per_shade = 8
const max_halvings = 32

// Where to sample a span, from near to far. A small cloud's shade could fall between two of the
// span's own steps, so it gets steps of its own.
fn Stage.stops(self, ray: Ray, span: Span) -> List<F64> {
  // Each is a distance, and how close to it an earlier stop has to be to stand in for it.
  var wanted = span.divided(steps_per_span).map(stop => (stop, 0.0))
  for cloud in @falls.clouds {
    shade = cloud.shade(ray, @to_moon) else continue
    step = shade.length() / F64(steps_per_shade)
    if step >= span.length() / F64(steps_per_span) { continue }
    for at, stop in shade.divided(steps_per_shade) {
      // An edge always gets its own, since there may be a bright strip between two shades.
      leeway = if 0 < at < steps_per_shade { step / 2.0 } else { 0.0 }
      if span.from < stop < span.to { wanted.push((stop, leeway)) }
    }
  }

  // Shades that overlap share their stops, since each stop takes a ray through all of the spray.
  wanted.sort_by(((stop, _)) => stop)
  var stops = List<F64>()
  for (stop, leeway) in wanted {
    if stops.last() is some(last) and stop - last < leeway { continue }
    stops.push(stop)
  }

  stops
}

fn Stage.gather_span(self, line: Sightline, chord: Chord, span: Span) -> F64 {
  var share = 0.0, near = @sample(line, chord, span.from)
  for stop in @stops(line.ray, span)[1..] {
    far = @sample(line, chord, stop)
    share += @gather_step(line, chord, near, far, max_halvings)
    near = far
  }

  share
}

// In thick spray the light dies away within a single step, so such a step is split until it
// doesn't, unless it's too dark to matter. The ways in and out are judged apart, since a step
// can be shaded at one end, hidden at the other and bright in between.
fn Stage.gather_step(
  self,
  line: Sightline,
  chord: Chord,
  near: Sample,
  far: Sample,
  halvings: Int,
) -> F64 {
  if halvings > 0
      and (far.way_in - near.way_in).abs() + (far.way_out - near.way_out) > 0.4
      and min(near.way_in, far.way_in) + near.way_out < 8.0 {
    middle = @sample(line, chord, (near.distance + far.distance) / 2.0)
    return @gather_step(line, chord, near, middle, halvings - 1)
      + @gather_step(line, chord, middle, far, halvings - 1)
  }

  max(far.passed - near.passed, 0.0) * (-(near.dimming() + far.dimming()) / 2.0).exp()
}

// `gathered[i]` is the light from cloud i, and `bows` is the color that they make together.
pub data SprayLight { gathered: List<F64>, bows: Color }

// A droplet's color depends only on its angle from the point opposite the moon, which is what
// centers the bow there.
pub fn Stage.spray_light(self, line: Sightline) -> SprayLight {
  angle = geometry.angle_between(line.ray.direction, -@to_moon)
  gathered = List.filled_by(@falls.clouds.size, cloud => @gather(line, cloud))
  var bows = bow.color(0.0, 0.0, 0.0)
  for cloud, profile in @falls.profiles { bows += profile.color_at(angle) * gathered[cloud] }
  SprayLight { gathered, bows }
}
