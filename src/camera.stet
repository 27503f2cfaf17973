// A level camera with an ordinary lens, for pictures that are 3:2.
import ./geometry { Bearing, Frame, Ray, Vector }
import ./light { Falls }
import ./sighting { Outline, Sighting }

const aspect = 1.5

// `half_width` is the tangent of half the angle that the picture takes in from side to side.
pub data Camera { eye: Vector, frame: Frame, half_width: F64 }

// That of a 24 mm lens.
const usual_half_width = 0.75
const margin = 1.2
const headroom = 8.0  // In degrees.

// No lens can take in what's at a right angle to it, so it takes in no more than this many degrees.
const max_off_axis = 65.0

// Faces the primary arc, or else the secondary one. With no bow, it faces the spray.
pub fn Camera.aimed(eye: Vector, seen: Sighting, falls: Falls) -> Camera {
  claim identical(result.eye, eye)

  match seen {
    :bow(bow) => Camera.holding(eye, bow.outline()).widened_for(bow.middle())
    :secondary_only(_, arc) => Camera.holding(eye, arc)
    :no_bow(_) => {
      toward_spray = falls.clouds.map(cloud => (cloud.center - eye).normalize_or_zero())
      Camera { eye, frame: facing_middle_of(toward_spray), half_width: usual_half_width }
    }
  }
}

// Faces the arc, with a lens that's wide enough to hold all of it.
fn Camera.holding(eye: Vector, arc: Outline) -> Camera {
  var frame = facing_middle_of(arc.directions)

  // A long secondary arc can curl around behind a camera that faces it.
  if arc.directions.any(way => geometry.angle_between(way, frame.forward) > max_off_axis) {
    frame = Frame.facing(arc.center)
  }

  var view = Camera { eye, frame, half_width: usual_half_width }
  for direction in arc.directions { view = view.widened_for(direction) }
  view
}

fn Camera.widened_for(self, direction: Vector) -> Camera {
  off_center = max(direction.dot(@frame.right).abs(), aspect * direction.dot(@frame.up).abs())
  needed = margin * off_center / direction.dot(@frame.forward)
  Camera { ..self, half_width: max(@half_width, needed) }
}

// This looks a little above them, since the sky and the falls are better to look at than the
// ground.
fn facing_middle_of(directions: [Vector]) -> Frame {
  var sum = geometry.vector(0.0, 0.0, 0.0)
  for direction in directions { sum += direction }
  middle = Bearing.of(sum)
  Frame.facing(Bearing { ..middle, altitude: middle.altitude + headroom })
}

pub fn height_for(width: Size) -> Size { width * 2 / 3 }

// The ray through a place in the picture, in pixels from its top left corner.
pub fn Camera.ray(self, x: F64, y: F64, width: Size) -> Ray {
  pixel = @pixel_size(width)
  direction = @frame.forward
    + @frame.right * ((x - F64(width) / 2.0) * pixel)
    + @frame.up * ((F64(height_for(width)) / 2.0 - y) * pixel)
  Ray { origin: @eye, direction: direction * (1.0 / direction.length()) }
}

// In radians, at the middle of the picture.
pub fn Camera.pixel_size(self, width: Size) -> F64 { 2.0 * @half_width / F64(width) }
