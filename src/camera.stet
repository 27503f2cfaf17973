// A level camera with an ordinary lens, for pictures that are 3:2.
import ./geometry { Bearing, Frame, Ray, Vector }
import ./light { Falls }
import ./sighting { Outline, Sighting }
import ./spray { Cloud }

const aspect = 1.5

// A focal length in mm, for a full-frame sensor.
pub type Lens = Int where 8 <= it <= 600

const sensor_width_mm = 36.0

fn half_width_of(lens: Lens) -> F64 { sensor_width_mm / 2.0 / F64(lens) }

// The degrees that a lens takes in from side to side, and from top to bottom.
pub fn angles_of(lens: Lens) -> (F64, F64) {
  half_width = half_width_of(lens)
  (2.0 * half_width.atan().to_degrees(), 2.0 * (half_width / aspect).atan().to_degrees())
}

// `half_width` is the tangent of half the angle that the picture takes in from side to side.
pub data Camera { eye: Vector, frame: Frame, half_width: F64 }

// That of a 24 mm lens.
const usual_half_width = 0.75
const margin = 1.2
const tight_margin = 1.05  // This covers what's lost in rounding a picture's height down.
const headroom = 8.0       // In degrees.

// No lens can take in what's at a right angle to it, so it takes in no more than this many degrees.
const max_off_axis = 65.0

// Faces the primary arc, or else the secondary one. With no bow, it faces the spray. It zooms to
// hold the arc, unless it's given a lens.
pub fn Camera.aimed(eye: Vector, seen: Sighting, falls: Falls, lens: Lens? = none) -> Camera {
  claim identical(result.eye, eye)

  // With a lens it never zooms, whatever there is to see. Half of the sensor is 18 mm.
  claim if lens is some(mm) { identical(result.half_width, 18.0 / F64(mm)) }

  zoomed = Camera.zoomed(eye, seen, falls)
  view = if lens is some(mm) { Camera { ..zoomed, half_width: half_width_of(mm) } } else { zoomed }
  frame = match seen {
    :bow(_) | :secondary_only(_, _) if lens is none => view.frame
    :bow(bow) => view.frame_for(bow.middle(), bow.outline().directions)
    :secondary_only(_, arc) =>
      view.frame_for(arc.directions[arc.directions.size / 2], arc.directions)
    :no_bow(_) => {
      // The usual aim can fall between the clouds, or under the ground.
      nearest = falls.clouds
        .map(cloud => (middle_above_ground(cloud) - eye).normalize_or_zero())
        .max_by(way => way.dot(view.frame.forward))
      if nearest is some(middle) { view.frame_for(middle, []) } else { view.frame }
    }
  }

  Camera { ..view, frame }
}

// Chooses its own lens.
fn Camera.zoomed(eye: Vector, seen: Sighting, falls: Falls) -> Camera {
  match seen {
    :bow(bow) => Camera.holding(eye, bow.outline()).widened_for(bow.middle())
    :secondary_only(_, arc) => Camera.holding(eye, arc)
    :no_bow(_) => {
      toward_spray = falls.clouds.map(cloud => (cloud.center - eye).normalize_or_zero())
      Camera { eye, frame: facing_middle_of(toward_spray), half_width: usual_half_width }
    }
  }
}

// Faces the arc, with a lens that's wide enough to hold all of it.
fn Camera.holding(eye: Vector, arc: Outline) -> Camera {
  var frame = facing_middle_of(arc.directions)

  // A long secondary arc can curl around behind a camera that faces it.
  if arc.directions.any(way => geometry.angle_between(way, frame.forward) > max_off_axis) {
    frame = Frame.facing(arc.center)
  }

  var view = Camera { eye, frame, half_width: usual_half_width }
  for direction in arc.directions { view = view.widened_for(direction) }
  view
}

fn Camera.widened_for(self, direction: Vector) -> Camera {
  needed = margin * @off_center(direction) / direction.dot(@frame.forward)
  Camera { ..self, half_width: max(@half_width, needed) }
}

fn Camera.off_center(self, direction: Vector) -> F64 {
  max(direction.dot(@frame.right).abs(), aspect * direction.dot(@frame.up).abs())
}

fn Camera.holds(self, directions: [Vector], spare: F64) -> Bool {
  directions.all(way => spare * @off_center(way) <= @half_width * way.dot(@frame.forward))
}

// A camera that can't zoom has to turn. It may cut off an arc's ends, but never its middle.
fn Camera.frame_for(self, middle: Vector, arc: [Vector]) -> Frame {
  whole = [middle] + arc
  if @holds(whole, margin) { return @frame }
  centered = Camera { ..self, frame: centered_on(whole, @frame) }
  if centered.holds(whole, tight_margin) {
    centered.frame
  } else {
    Frame.facing(Bearing.of(middle))
  }
}

// Turns to leave as much room on the left as on the right, and above as below. A turn shifts the
// directions unevenly, so it takes a few.
fn centered_on(directions: [Vector], start: Frame) -> Frame {
  var frame = start
  for _ in 0..4 {
    across = halfway_across(directions, frame.forward, frame.right)
    upward = halfway_across(directions, frame.forward, frame.up)
    frame = Frame.facing(Bearing.of(frame.forward + across + upward))
  }

  frame
}

// The step along `side` that turns `forward` to halfway between the outermost directions.
fn halfway_across(directions: [Vector], forward: Vector, side: Vector) -> Vector {
  angles = directions.map(way => way.dot(side).atan2(way.dot(forward))).sorted()
  side * ((angles[0] + angles[angles.size - 1]) / 2.0).tan()
}

// A cloud's own center may be underground.
fn middle_above_ground(cloud: Cloud) -> Vector {
  bottom = max(cloud.center.z - cloud.radii.z, 0.0)
  geometry.vector(cloud.center.x, cloud.center.y, (bottom + cloud.center.z + cloud.radii.z) / 2.0)
}

// This looks a little above them, since the sky and the falls are better to look at than the
// ground.
fn facing_middle_of(directions: [Vector]) -> Frame {
  var sum = geometry.vector(0.0, 0.0, 0.0)
  for direction in directions { sum += direction }
  middle = Bearing.of(sum)
  Frame.facing(Bearing { ..middle, altitude: middle.altitude + headroom })
}

pub fn height_for(width: Size) -> Size { width * 2 / 3 }

// The ray through a place in the picture, in pixels from its top left corner.
pub fn Camera.ray(self, x: F64, y: F64, width: Size) -> Ray {
  pixel = @pixel_size(width)
  direction = @frame.forward
    + @frame.right * ((x - F64(width) / 2.0) * pixel)
    + @frame.up * ((F64(height_for(width)) / 2.0 - y) * pixel)
  Ray { origin: @eye, direction: direction * (1.0 / direction.length()) }
}

// In radians, at the middle of the picture.
pub fn Camera.pixel_size(self, width: Size) -> F64 { 2.0 * @half_width / F64(width) }
