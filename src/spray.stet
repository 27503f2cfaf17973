// Clouds of spray. Each is an ellipsoid that's thickest at its center and fades to nothing at its
// edge: at r of the way out, the density is (1 - r²)² of the center's.
import ./geometry { Ray, Vector }
import ./spans { Span }

// `extinction` is the share of light that the spray at the center intercepts per meter.
pub type Cloud { pub readonly center: Vector, pub readonly radii: Vector, extinction: F64 }

// By Koschmieder's rule, a thing is lost to sight behind an optical depth of 3.
pub fn Cloud.new(center: Vector, radii: Vector, visibility: F64) -> Cloud {
  Cloud { center, radii, extinction: 3.0 / visibility }
}

// The optical depth through the middle, the shortest way across.
pub fn Cloud.thickness(self) -> F64 {
  @extinction * min(@radii.x, min(@radii.y, @radii.z)) * 16.0 / 15.0
}

// A ray's path through a cloud. The whole line's is `middle - reach` to `middle + reach`, and
// `span` is the part of that ahead of the ray's origin.
pub type Chord { pub readonly span: Span, middle: F64, reach: F64, scale: F64 }

pub fn Cloud.chord(self, ray: Ray) -> Chord? {
  // In these coordinates the cloud is a ball of radius 1.
  origin = (ray.origin - @center).over(@radii)
  direction = ray.direction.over(@radii)
  middle = -origin.dot(direction) / direction.length_squared()
  inside = 1.0 - (origin + direction * middle).length_squared()
  if inside <= 0.0 { return none }

  reach = (inside / direction.length_squared()).sqrt()
  span = try Span.between(max(middle - reach, 0.0), middle + reach)
  Chord { span, middle, reach, scale: @extinction * inside * inside * reach }
}

// The part of the ray's line that's in line with this cloud and the moon. Only there can the cloud
// dim the moon. It's none for a ray along the moonbeams, which never enters or leaves that shade.
pub fn Cloud.shade(self, ray: Ray, to_moon: Vector) -> Span? {
  // In these coordinates, the moon sees the cloud as a disc of radius 1.
  axis = to_moon.over(@radii).normalize_or_zero()
  origin = (ray.origin - @center).over(@radii).cross(axis)
  direction = ray.direction.over(@radii).cross(axis)
  middle = -origin.dot(direction) / direction.length_squared()
  inside = 1.0 - (origin + direction * middle).length_squared()
  if not (inside > 0.0) { return none }

  reach = (inside / direction.length_squared()).sqrt()
  Span.between(middle - reach, middle + reach)
}

// The optical depth of the cloud between the ray's origin and this distance, which may be infinite.
pub fn Chord.depth_to(self, distance: F64) -> F64 {
  if distance <= @span.from { return 0.0 }
  max(@integral(min(distance, @span.to)) - @integral(@span.from), 0.0)
}

fn Chord.integral(self, distance: F64) -> F64 {
  u = (distance - @middle) / @reach
  @scale * u * (1.0 - u * u * (2.0 / 3.0 - u * u / 5.0))
}

// The same, leaving out the stretches of the ray that are in rock. This is in the innermost loop,
// and the timetable takes up to a fifth longer unless it's inline.
pub inline fn Chord.depth_outside(self, in_rock: [Span], distance: F64) -> F64 {
  if in_rock.all(rock => rock.to <= @span.from or rock.from >= min(@span.to, distance)) {
    return @depth_to(distance)
  }

  @span.without(in_rock).sum(piece => {
    max(@depth_to(min(piece.to, distance)) - @depth_to(piece.from), 0.0)
  })
}

// The optical depth of all the clouds along a whole ray, but for its stretches in rock.
pub fn depth_along(clouds: [Cloud], ray: Ray, in_rock: [Span] = []) -> F64 {
  clouds.sum(cloud => if cloud.chord(ray) is some(chord) {
    chord.depth_outside(in_rock, chord.span.to)
  } else {
    0.0
  })
}
