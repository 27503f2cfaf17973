// A level camera with an ordinary lens, for pictures that are 3:2.
import ./geometry { Bearing, Frame, Ray, Vector }
import ./light { Falls }
import ./sighting { Outline, Sighting }
import ./spray { Cloud }

const aspect = 1.5

// A focal length in mm, for a full-frame sensor.
pub type Lens = Int where 8 <= it <= 600

const sensor_width_mm = 36.0

fn half_width_of(lens: Lens) -> F64 { sensor_width_mm / 2.0 / F64(lens) }

// The degrees that a lens takes in from side to side, and from top to bottom.
pub fn angles_of(lens: Lens) -> (F64, F64) {
  half_width = half_width_of(lens)
  (2.0 * half_width.atan().to_degrees(), 2.0 * (half_width / aspect).atan().to_degrees())
}

// `half_width` is the tangent of half the angle that the picture takes in from side to side.
pub data Camera { eye: Vector, frame: Frame, half_width: F64 }

fn Camera.new(eye: Vector, frame: Frame, lens: Lens) -> Camera {
  Camera { eye, frame, half_width: half_width_of(lens) }
}

// A camera that's given no lens starts with this one, and zooms out from there if it has to.
const usual_lens = 24

const margin = 1.2
const tight_margin = 1.05  // This covers what's lost in rounding a picture's height down.
const headroom = 8.0       // In degrees.

// No lens can take in what's at a right angle to it, so it takes in no more than this many degrees.
const max_off_axis = 65.0

// Faces the primary arc, or else the secondary one. With no bow, it faces the spray. It zooms to
// hold the arc, unless it's given a lens.
pub fn Camera.aimed(eye: Vector, seen: Sighting, falls: Falls, lens: Lens? = none) -> Camera {
  claim identical(result.eye, eye)

  // With a lens it never zooms, whatever there is to see. Half of the sensor is 18 mm.
  claim if lens is some(mm) { identical(result.half_width, 18.0 / F64(mm)) }

  match seen {
    :bow(bow) => Camera.facing_arc(eye, bow.outline(), bow.middle(), lens)
    :secondary_only(_, arc) =>
      Camera.facing_arc(eye, arc, arc.directions[arc.directions.size / 2], lens)
    :no_bow(_) => Camera.facing_spray(eye, falls.clouds, lens else usual_lens)
  }
}

// Without a lens it zooms out to hold the arc. With one, it turns from that aim if it has to.
fn Camera.facing_arc(eye: Vector, arc: Outline, middle: Vector, lens: Lens?) -> Camera {
  view = Camera(eye, usual_aim_at(arc), lens else usual_lens)
  if lens is none {
    view.zoomed_to_hold(arc.directions + [middle])
  } else {
    view.turned_to_hold(middle, arc.directions)
  }
}

fn Camera.facing_spray(eye: Vector, clouds: [Cloud], lens: Lens) -> Camera {
  centers = clouds.map(cloud => (cloud.center - eye).normalize_or_zero())
  view = Camera(eye, facing_middle_of(centers), lens)

  // That aim can fall between the clouds, or under the ground.
  nearest = clouds
    .map(cloud => (middle_above_ground(cloud) - eye).normalize_or_zero())
    .max_by(way => way.dot(view.frame.forward))
  if nearest is some(middle) { view.turned_to_hold(middle, []) } else { view }
}

fn usual_aim_at(arc: Outline) -> Frame {
  frame = facing_middle_of(arc.directions)

  // A long secondary arc can curl around behind a camera that faces it.
  if arc.directions.any(way => geometry.angle_between(way, frame.forward) > max_off_axis) {
    return Frame.facing(arc.center)
  }

  frame
}

fn Camera.zoomed_to_hold(self, directions: [Vector]) -> Camera {
  var half_width = @half_width
  for way in directions {
    half_width = max(half_width, margin * @off_center(way) / way.dot(@frame.forward))
  }

  Camera { ..self, half_width }
}

fn Camera.off_center(self, direction: Vector) -> F64 {
  max(direction.dot(@frame.right).abs(), aspect * direction.dot(@frame.up).abs())
}

fn Camera.holds(self, directions: [Vector], spare: F64) -> Bool {
  directions.all(way => spare * @off_center(way) <= @half_width * way.dot(@frame.forward))
}

// A camera that can't zoom has to turn. It may cut off an arc's ends, but never its middle.
fn Camera.turned_to_hold(self, middle: Vector, arc: [Vector]) -> Camera {
  whole = [middle] + arc
  if @holds(whole, margin) { return self }
  centered = Camera { ..self, frame: centered_on(whole, @frame) }
  if centered.holds(whole, tight_margin) {
    centered
  } else {
    Camera { ..self, frame: Frame.facing(Bearing.of(middle)) }
  }
}

// Turns to leave as much room on the left as on the right, and above as below. A turn shifts the
// directions unevenly, so it takes a few.
fn centered_on(directions: [Vector], start: Frame) -> Frame {
  var frame = start
  for _ in 0..4 {
    across = halfway_across(directions, frame.forward, frame.right)
    upward = halfway_across(directions, frame.forward, frame.up)
    frame = Frame.facing(Bearing.of(frame.forward + across + upward))
  }

  frame
}

// The step along `side` that turns `forward` to halfway between the outermost directions.
fn halfway_across(directions: [Vector], forward: Vector, side: Vector) -> Vector {
  angles = directions.map(way => way.dot(side).atan2(way.dot(forward))).sorted()
  side * ((angles[0] + angles[angles.size - 1]) / 2.0).tan()
}

// A cloud's own center may be underground.
fn middle_above_ground(cloud: Cloud) -> Vector {
  bottom = max(cloud.center.z - cloud.radii.z, 0.0)
  geometry.vector(cloud.center.x, cloud.center.y, (bottom + cloud.center.z + cloud.radii.z) / 2.0)
}

// This looks a little above them, since the sky and the falls are better to look at than the
// ground.
fn facing_middle_of(directions: [Vector]) -> Frame {
  var sum = geometry.vector(0.0, 0.0, 0.0)
  for direction in directions { sum += direction }
  middle = Bearing.of(sum)
  Frame.facing(Bearing { ..middle, altitude: middle.altitude + headroom })
}

pub fn height_for(width: Size) -> Size { width * 2 / 3 }

// The ray through a place in the picture, in pixels from its top left corner.
pub fn Camera.ray(self, x: F64, y: F64, width: Size) -> Ray {
  pixel = @pixel_size(width)
  direction = @frame.forward
    + @frame.right * ((x - F64(width) / 2.0) * pixel)
    + @frame.up * ((F64(height_for(width)) / 2.0 - y) * pixel)
  Ray { origin: @eye, direction: direction * (1.0 / direction.length()) }
}

// In radians, at the middle of the picture.
pub fn Camera.pixel_size(self, width: Size) -> F64 { 2.0 * @half_width / F64(width) }
