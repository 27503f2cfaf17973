import random
import ./bow { Profile }
import ./cliffs { Cliff }
import ./drawn
import ./geometry { vector }
import ./light { Falls }
import ./model { Model }
import ./samples { curtain, full_moon_at, raindrops, viewer }
import ./scene { Block }
import ./sighting { Bow, bow_in, check_bow, first_sighting, look, observe, slack }
import ./spray { Cloud }

// A block that's centered here, and reaches this far each way before it's turned.
fn block_around(middle: Vector, reach: Vector, turn: F64) -> Block {
  (from, to) = (middle - reach, middle + reach)
  Block { from: [from.x, from.y, from.z], to: [to.x, to.y, to.z], turn }
}

// Whether the arc runs from this point on to the next.
fn Bow.passes(self, point: Int) -> Bool {
  @length == 3600 or (point - @start).floor_mod(3600) < @length - 1
}

test "a scrap of wire between two points breaks the arc just when a plain model finds it dark" {
  set_time_limit(120s)
  var broken = 0, whole = 0
  for seed in 0..300 {
    var given = drawn.gorge(seed, has_one_size: true), rng = random.new(seed)
    :bow(before) = first_sighting(given) else continue
    if before.length < 10 { continue }
    point = before.start + 1 + rng.below(before.length - 3)
    shift = 0.1 + 0.8 * rng.float()
    open = Model { ..Model(given), shift }
    distance = 0.5 + 120.0 * rng.float()
    thickness = distance * 1e-5 * 1e-5.pow(rng.float())
    var reach = [thickness, thickness, thickness]
    reach[rng.below(3)] = distance * 5e-5
    given.cliffs.push(
      block_around(
        open.eye + open.on_circle(before.radius, point) * distance,
        vector(reach[0], reach[1], reach[2]),
        360.0 * rng.float(),
      )
    )

    level = Model { ..Model(given), shift }.level(point)
    after = bow_in(first_sighting(given))
    if level < 1.0 - slack {
      broken += 1
      expect not after.passes(point)
    } else if level > 1.0 + slack {
      whole += 1
      expect after == before
    }
  }

  expect broken >= 20 and whole >= 20
}

// Each size has a circle of its own, and the pole crosses each at a different point.
test "where sizes are mixed, no arc has its ends on both sides of a pole, however thin" {
  set_time_limit(120s)
  seed = each(0..60)
  var given = drawn.overlapping(seed), rng = random.new(seed)
  before = bow_in(first_sighting(given))
  toward_pole = before.direction_at(0.15 + 0.7 * rng.float(), before.radius)
  thickness = 0.05 * 1e-4.pow(rng.float())
  given.cliffs.push(
    block_around(viewer + toward_pole * 9.0, vector(thickness, thickness, 99.0), 0.0)
  )

  after = bow_in(first_sighting(given))
  expect Model(given).radii.any(radius => {
    sides = [0.0, 1.0].map(share => after.direction_at(share, radius).cross(toward_pole).z > 0.0)
    sides[0] == sides[1]
  })
}

test "a block that crosses only one of two bows leaves the arc whole" {
  moon = full_moon_at(180.0, 20.0)
  mist = Profile(0.02)
  clouds = [curtain, Cloud(curtain.center, curtain.radii, each(60.0, 200.0))]
  open = Falls { cliffs: [], clouds, profiles: [mist, raindrops] }
  whole = bow_in(observe(open, moon, viewer))

  // An upright block that ends between the two circles, and goes inward or outward from there.
  turn = each(-30.03, 0.04, 20.0)
  tip = viewer + Frame.facing(whole.center).on_circle(40.0, turn) * 9.0
  width = each(1e-4, 0.01, 0.2)
  block = Cliff(tip, tip + vector(width, width, each(-2.0, 2.0)), 0.0)
  expect bow_in(observe(Falls { ..open, cliffs: [block] }, moon, viewer)).length == whole.length
}

test "an arc that steps over a block's corner, onto a fainter circle, isn't cut there" {
  set_time_limit(480s)
  var given = scene.parse(`
    {
      "moon": [{"time": "1:00", "azimuth": 169.5, "altitude": 11.6}],
      "viewpoints": [{"name": "A", "at": [0, 0, 2]}],
      "cliffs": [{"from": [-27.1, 38.87, 0], "to": [-18.16, 51.16, 21.71]}],
      "spray": [
        {"center": [3.8, 74.6, 7.4], "radii": [41.4, 29.8, 26.7], "droplet_mm": 0.0102},
        {"center": [-5.1, 45.5, 2.5], "radii": [69.9, 20.3, 31.4], "droplet_mm": 0.0175},
        {"center": [2.8, 50.8, 0.7], "radii": [64.8, 21.3, 30.3], "droplet_mm": 0.066,
          "visibility": 30},
        {"center": [5.5, 52.6, 9.6], "radii": [61.7, 27.4, 40.7], "droplet_mm": 0.0108},
        {"center": [22.4, 69.6, 7.5], "radii": [57.9, 24.7, 28.8], "droplet_mm": 0.276,
          "visibility": 200}
      ]
    }
    `)

  // In a mirror, the arc steps off that circle instead.
  if each(false, true) {
    given.moon[0].azimuth = 360.0 - given.moon[0].azimuth
    given.cliffs[0] = Block { from: [27.1, 38.87, 0.0], to: [18.16, 51.16, 21.71] }
    for edit cloud in given.spray { cloud.center[0] = -cloud.center[0] }
  }

  bow = bow_in(first_sighting(given))
  expect bow.length == 1582
  check_bow(Model(given), bow)
}

test "the glow inside a bow is no way around a wire that hangs across it" {
  wisp = Cloud(curtain.center, curtain.radii, 5000.0)
  open = Falls { cliffs: [], clouds: [wisp, curtain], profiles: [Profile(0.05), raindrops] }
  whole = bow_in(observe(open, full_moon_at(180.0, 20.0), viewer))

  // The wire lands on the top point, or falls just past it.
  (turn, top_points) = each((0.0, 0), (0.04, 1))
  tip = viewer + Frame.facing(whole.center).on_circle(41.0, turn) * 9.0
  wire = Cliff(tip - vector(1e-4, 1e-4, 0.0), tip + vector(1e-4, 1e-4, 2.0), 0.0)
  split = bow_in(observe(Falls { ..open, cliffs: [wire] }, full_moon_at(180.0, 20.0), viewer))
  expect split.length == whole.length / 2 + top_points
}

test "a wire that has no thickness to speak of opens a full circle" {
  pool = Cloud(vector(0.0, 0.0, 10.0), vector(200.0, 200.0, 20.0), 60.0)
  wire = Cliff(vector(0.0, 1.0, 60.0), vector(50.0, 1.0 + 1e-14, 60.0 + 1e-14), 0.0)
  bow = bow_in(look(full_moon_at(180.0, 90.0), [wire], [pool], vector(0.0, 0.0, 80.0)))
  expect bow.length == 3599
}

test "the edges of the ledge that I stand on break nothing" {
  eye = vector(0.0, 0.0, 30.0)
  ledge = Cliff(vector(each(-9.0, 0.0), -9.0, 0.0), vector(9.0, 0.0, 30.0), 0.0)
  moon = full_moon_at(each(170.0, 180.0), 30.0)
  expect bow_in(look(moon, [ledge], eye: eye)).length == bow_in(look(moon, eye: eye)).length
}

test "a thin pole breaks the secondary bow's arc too" {
  pole = Cliff(vector(0.7, 9.0, 0.0), vector(0.7001, 9.0001, 9.0), 0.0)
  :secondary_only(_, arc) = look(full_moon_at(180.0, 47.0), [pole]) else panic("it's the only one")
  expect arc.directions.all(way => way.x / way.y < 0.7 / 9.0)
}
