// Measures how bright a bow is, at each point around its circle.
part gaps

import ./airy { Order }
import ./arcs
import ./bow { mixed_width }
import ./cliffs { Wedge }
import ./geometry { Frame, Ray, Vector }
import ./light { Moon, Stage }
import ./mixing { Reading }

// The bow's circle is tried at every tenth of a degree.
pub const points_per_degree = 10
pub const ring_size = 360 * points_per_degree

pub fn turn_at(point: F64) -> F64 { point / F64(points_per_degree) }

// In mcd/m². A moonlit sky is about 4.
const faintest_visible = 1.0

fn is_visible(level: F64) -> Bool { level >= faintest_visible }

// The claims write out the 1 mcd/m² of README.md, so that they don't follow a slip in the code's.
pub spec fn reaches_visible(levels: [F64]) -> Bool {
  any level in levels { level >= 1.0 }
}

// One bow's circle, as one viewer sees it. The frame faces its center.
pub data Ring { eye: Vector, frame: Frame, order: Order }

pub fn Ring.new(eye: Vector, moon: Moon, order: Order) -> Ring {
  // The claims on `observe` measure this ring, so they rely on its being the right one.
  claim identical(result.eye, eye) and identical(result.frame, Frame.facing(moon.bow_center()))
  claim result.order == order

  Ring { eye, frame: Frame.facing(moon.bow_center()), order }
}

// Each cloud's bow has a radius of its own, so each is measured along its own ray.
pub fn Ring.ray(self, radius: F64, point: Int) -> Ray {
  Ray { origin: @eye, direction: @frame.on_circle(radius, turn_at(F64(point))) }
}

// The bow that all the clouds make at a point. It's none if no cloud shines there. Spray that's
// further away than `reach` is left out.
pub fn Ring.reading(self, stage: Stage, point: Int, reach: F64 = F64.infinity()) -> Reading? {
  // An arc gets no moonlight from spray that's in a shadow, behind a cliff or under the ground.
  claim before Stage.gather_span(_, line, _, span) {
    identical(line.ray.origin, @eye) and stage.is_clear(line.ray, span)
  }

  // Its light is gathered on this ring, with just this reach.
  claim before Ring.gather(ring, _, _, _, _, limit) {
    identical(ring, self) and identical(limit, reach)
  }

  mixing.brightest(stage.falls.profiles, @order, (cloud, radius) => {
    @gather(stage, cloud, radius, point, reach)
  })
}

// Each cloud is taken to be as thick and as well lit across the bow as it is on this radius.
pub fn Ring.width(self, stage: Stage, radius: F64, point: Int) -> F64 {
  amounts = List.filled_by(stage.falls.clouds.size, cloud => @gather(stage, cloud, radius, point))
  mixed_width(stage.falls.profiles, amounts, radius)
}

// One cloud's moonlight, at a point of the circle that has this radius.
fn Ring.gather(
  self,
  stage: Stage,
  cloud: Size,
  radius: F64,
  point: Int,
  reach: F64 = F64.infinity(),
) -> F64 {
  claim before Stage.gather_span(_, line, _, span) {
    identical(line.ray.origin, @eye) and stage.is_clear(line.ray, span)
  }

  // No spray that's in view is left out, unless it's beyond the reach.
  claim before Stage.gather(_, line, _) {
    every distance: F64 {
      if distance < reach and stage.is_in_view(line.ray, distance) { distance < line.end }
    }
  }

  ray = @ray(radius, point)

  // Most rays miss the cloud, and this spares them the cost of a sightline.
  if stage.falls.clouds[cloud].chord(ray) is none { return 0.0 }
  var line = stage.sightline(ray)
  line.end = min(line.end, reach)
  stage.gather(line, cloud)
}

// One bow, as it was measured at each point of its ring.
pub data Survey { ring: Ring, stage: read Stage, readings: List<Reading?> }

pub fn Survey.new(ring: Ring, stage: Stage) -> Survey {
  // Every point is measured on this ring and this stage, however far away its spray is.
  claim identical(result.ring, ring) and identical(result.stage, stage)
  claim result.readings.size == ring_size
  claim every point, reading in result.readings { identical(reading, ring.reading(stage, point)) }

  Survey { ring, stage, readings: List.filled_by(ring_size, point => ring.reading(stage, point)) }
}

// The bow's luminance at each point.
pub fn Survey.levels(self) -> List<F64> { @readings.map(reading => reading?.level else 0.0) }

pub fn Survey.shows_bow(self) -> Bool { @levels().any(level => is_visible(level)) }

pub fn Survey.longest_arc(self) -> arcs.Arc? {
  arcs.longest(@levels().map(level => is_visible(level)), @gaps())
}

// The radius that a point of a visible arc was measured at.
pub fn Survey.radius_at(self, point: Size) -> F64 {
  @readings[point]?.radius else panic("every point of an arc is lit")
}
