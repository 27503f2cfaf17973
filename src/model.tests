// A slow, plain version of what a viewer sees, worked out from the scene as it's written. It shares
// only the droplets' profiles and the full moon's illuminance with the program, and has its own
// geometry. Keep it that way, or one slip would change both.
import ./bow { Color, Profile }
import ./geometry { Bearing, Vector, vector }
import ./light { Moon }
import ./scene { Block, Scene, Spray }

pub data Model {
  ground: F64,
  eye: Vector,
  to_moon: Vector,
  illuminance: F64,
  spray: List<Spray>,
  profiles: List<Profile>,
  radii: List<F64>,          // Of each cloud's circle, for the bow that's being measured.
  hiding: List<Block>,       // The cliffs that can block the view.
  shading: List<Block>,      // The cliffs that can block the moon.
  ghosts: List<Block> = [],  // Cliffs that light now gets through. There's no spray in them.
  steps: Size = 400,         // How many a ray takes through each cloud.
  shift: F64 = 0.0,          // Moves every point around the circle by this many tenths of a degree.
}

fn point_of(xyz: [F64]) -> Vector { vector(xyz[0], xyz[1], xyz[2]) }

pub fn toward(azimuth: F64, altitude: F64) -> Vector {
  level = altitude.to_radians().cos()
  up = altitude.to_radians().sin()
  vector(level * azimuth.to_radians().sin(), level * azimuth.to_radians().cos(), up)
}

// This is for the scene's first viewpoint and time.
pub fn Model.new(given: Scene) -> Model {
  moon = given.moon[0]
  full = Moon { bearing: Bearing { azimuth: 0.0, altitude: moon.altitude }, brightness: 1.0 }
  profiles = given.spray.map(cloud => Profile(cloud.droplet_mm))
  Model {
    ground: given.ground else 0.0,
    eye: point_of(given.viewpoints[0].at),
    to_moon: toward(moon.azimuth, moon.altitude),
    illuminance: full.illuminance() * moon.brightness,
    spray: given.spray,
    profiles,
    radii: profiles.map(profile => profile.primary.radius),
    hiding: given.cliffs,
    shading: given.cliffs,
  }
}

// Goes outward from the primary bow, down into the dark band and up to the next crest.
fn secondary_radius(profile: Profile) -> F64 {
  levels = List.filled_by(1800, step => bow.luminance(profile.color_at(F64(step) / 20.0)))
  var step = (profile.primary.radius * 20.0).round().to_int() else panic("a radius is a number")
  while levels[step + 1] <= levels[step] { step += 1 }
  while levels[step + 1] >= levels[step] { step += 1 }
  F64(step) / 20.0
}

// The same viewer, looking at the secondary bow.
pub fn Model.secondary(self) -> Model {
  Model { ..self, radii: @profiles.map(profile => secondary_radius(profile)) }
}

// The same, if the moon shone through the cliffs.
pub fn Model.unshaded(self) -> Model { Model { ..self, shading: [], ghosts: @hiding } }

// The same, if the viewer could see through them too.
pub fn Model.bare(self) -> Model { Model { ..@unshaded(), hiding: [] } }

// Undoes a clockwise turn.
fn unturned(v: Vector, degrees: F64) -> Vector {
  cosine = degrees.to_radians().cos()
  sine = degrees.to_radians().sin()
  vector(v.x * cosine - v.y * sine, v.x * sine + v.y * cosine, v.z)
}

// The distances at which a ray enters and leaves a block, if it ever does.
fn path_in(block: Block, origin: Vector, direction: Vector) -> (F64, F64)? {
  half = (point_of(block.to) - point_of(block.from)).abs() * 0.5
  start = unturned(origin - (point_of(block.to) + point_of(block.from)) * 0.5, block.turn)
  way = unturned(direction, block.turn)
  one = (-half - start).over(way)
  other = (half - start).over(way)
  enter = max(max(min(one.x, other.x), min(one.y, other.y)), max(min(one.z, other.z), 0.0))
  leave = min(min(max(one.x, other.x), max(one.y, other.y)), max(one.z, other.z))
  if enter < leave { (enter, leave) } else { none }
}

fn distance_to(block: Block, origin: Vector, direction: Vector) -> F64? {
  path_in(block, origin, direction)?.0
}

// The pieces of a path that are in none of the ghosts.
fn Model.open_parts(self, origin: Vector, direction: Vector, path: (F64, F64)) -> List<(F64, F64)> {
  var pieces = List<(F64, F64)>(), from = path.0
  inside = @ghosts.filter_map(block => path_in(block, origin, direction))
  for (enter, leave) in inside.sorted_by(((enter, _)) => enter) {
    if from < min(enter, path.1) { pieces.push((from, min(enter, path.1))) }
    from = max(from, leave)
  }

  if from < path.1 { pieces.push((from, path.1)) }
  pieces
}

// The distances at which a ray enters and leaves a cloud, if it does before `end`.
fn path_through(cloud: Spray, origin: Vector, direction: Vector, end: F64) -> (F64, F64)? {
  start = (origin - point_of(cloud.center)).over(point_of(cloud.radii))
  way = direction.over(point_of(cloud.radii))
  (a, b, c) = (way.dot(way), start.dot(way), start.dot(start) - 1.0)
  if b * b <= a * c { return none }
  root = (b * b - a * c).sqrt()
  (enter, leave) = (max((-b - root) / a, 0.0), min((-b + root) / a, end))
  if enter < leave { (enter, leave) } else { none }
}

fn extinction_at(cloud: Spray, point: Vector) -> F64 {
  offset = (point - point_of(cloud.center)).over(point_of(cloud.radii))
  thickness = max(1.0 - offset.dot(offset), 0.0)
  3.0 / cloud.visibility * thickness * thickness
}

// Gauss's rule for three points, which is exact for a cloud's density.
const gauss_points = [(0.1127016654, 5.0 / 18.0), (0.5, 8.0 / 18.0), (0.8872983346, 5.0 / 18.0)]

fn depth_of(cloud: Spray, origin: Vector, direction: Vector, path: (F64, F64)) -> F64 {
  (enter, leave) = path
  gauss_points.sum(((share, weight)) => {
    point = origin + direction * (enter + share * (leave - enter))
    extinction_at(cloud, point) * weight * (leave - enter)
  })
}

fn Model.depth(self, origin: Vector, direction: Vector, end: F64) -> F64 {
  var depth = 0.0
  for cloud in @spray {
    path = path_through(cloud, origin, direction, end) else continue
    depth += if @ghosts.is_empty() {
      depth_of(cloud, origin, direction, path)
    } else {
      @open_parts(origin, direction, path).sum(piece => depth_of(cloud, origin, direction, piece))
    }
  }

  depth
}

// The part of a cloud that's above the ground and not behind a cliff.
fn Model.path_in_view(self, cloud: Size, direction: Vector) -> (F64, F64)? {
  var end = if direction.z < 0.0 { (@ground - @eye.z) / direction.z } else { F64.infinity() }
  for block in @hiding { end = min(end, distance_to(block, @eye, direction) else end) }
  path_through(@spray[cloud], @eye, direction, end)
}

// Walks through one cloud in small steps, and asks at each one whether a cliff hides the moon.
fn Model.gather(self, cloud: Size, direction: Vector) -> F64 {
  (enter, leave) = @path_in_view(cloud, direction) else return 0.0
  stride = (leave - enter) / F64(@steps)
  var share = 0.0
  for step in 0..@steps {
    distance = enter + (F64(step) + 0.5) * stride
    point = @eye + direction * distance
    if @shading.any(block => distance_to(block, point, @to_moon) is not none) { continue }
    if @ghosts.any(block => distance_to(block, point, @to_moon) == 0.0) { continue }
    dimming = @depth(@eye, direction, distance) + @depth(point, @to_moon, F64.infinity())
    share += extinction_at(@spray[cloud], point) * stride * (-dimming).exp()
  }

  share * @illuminance
}

// The color of all the bows in one direction.
pub fn Model.bows(self, direction: Vector) -> Color {
  angle = (-direction.dot(@to_moon)).clamp(-1.0, 1.0).acos().to_degrees()
  var sum = bow.color(0.0, 0.0, 0.0)
  for cloud, profile in @profiles { sum += profile.color_at(angle) * @gather(cloud, direction) }
  sum
}

// The direction that's `radius` degrees from the point opposite the moon, and `tenths` of a degree
// clockwise from the top.
pub fn Model.on_circle(self, radius: F64, tenths: Int) -> Vector {
  up = (vector(0.0, 0.0, 1.0) - @to_moon * @to_moon.z).normalize_or_zero()
  turn = ((F64(tenths) + @shift) / 10.0).to_radians()
  outward = up * turn.cos() + up.cross(@to_moon) * turn.sin()
  outward * radius.to_radians().sin() - @to_moon * radius.to_radians().cos()
}

fn Model.luminance(self, cloud: Size, radius: F64, tenths: Int) -> F64 {
  @gather(cloud, @on_circle(radius, tenths)) * bow.luminance(@profiles[cloud].color_at(radius))
}

// For each cloud whose bow is lit at a point, its circle's radius and every cloud's luminance
// there, by the rule for mixed sizes in NOTES.md.
pub fn Model.circles(self, tenths: Int) -> List<(F64, List<F64>)> {
  own = List.filled_by(@spray.size, cloud => @luminance(cloud, @radii[cloud], tenths))
  var circles = List<(F64, List<F64>)>()
  for at, radius in @radii {
    if own[at] == 0.0 { continue }
    levels = List.filled_by(@spray.size, cloud => {
      if cloud == at { own[at] } else { min(own[cloud], @luminance(cloud, radius, tenths)) }
    })

    circles.push((radius, levels))
  }

  circles
}

// Each cloud's luminance on the brightest of those.
pub fn Model.levels(self, tenths: Int) -> List<F64> {
  var best = List.filled(@spray.size, 0.0)
  for (_, levels) in @circles(tenths) {
    if levels.sum() > best.sum() { best = levels }
  }

  best
}

pub fn Model.level(self, tenths: Int) -> F64 { @levels(tenths).sum() }

// The width of the band around this radius that's at least half as bright as its peak, with each
// cloud as thick and as well lit all across it as it is on the radius.
pub fn Model.width(self, radius: F64, tenths: Int) -> F64 {
  var across = List.filled(9000, 0.0)
  for cloud, profile in @profiles {
    light = @gather(cloud, @on_circle(radius, tenths))
    for step, edit level in across {
      level += light * bow.luminance(profile.color_at(F64(step) / 100.0))
    }
  }

  start = (radius * 100.0).round().to_int() else panic("a radius is a number")
  half = min((across.max() else panic("there are steps")) / 2.0, across[start])
  var inner = start, outer = start
  while across[inner] >= half { inner -= 1 }
  while across[outer] >= half { outer += 1 }
  F64(outer - inner - 1) / 100.0
}

// Whether any spray that's in the open air lies on the circle, whatever cliffs are in the way.
pub fn Model.meets_spray(self) -> Bool {
  open = @bare()
  for cloud, radius in @radii {
    for tenths in 0..3600 {
      direction = @on_circle(radius, tenths)
      path = open.path_in_view(cloud, direction) else continue
      if not open.open_parts(@eye, direction, path).is_empty() { return true }
    }
  }

  false
}
