import ./drawn
import ./model { Model }
import ./scene { Scene }

// Tries every third degree of the bow's upper half.
fn check_levels(given: Scene, plain: Model, order: Order = :primary) {
  falls = given.falls()
  stage = Stage(falls, given.moon[0].moon())
  ring = Ring(plain.eye, given.moon[0].moon(), order)
  for point in -900..900 by 30 {
    expected = plain.level(point)
    level = ring.reading(stage, point)?.level else 0.0
    expect level.is_near(expected, 0.05 + 0.02 * expected)
  }
}

test "among clouds of very different sizes, each point is as bright as a plain model finds" {
  set_time_limit(120s)
  given = drawn.falls_in_bank(each(0..100))
  check_levels(given, Model { ..Model(given), steps: 1500 })
}

test "among many sizes of droplet, each point is as bright as a model that tries every circle" {
  set_time_limit(120s)
  given = drawn.many_sizes(each(0..40))
  check_levels(given, Model(given))
}

test "among many sizes of droplet, the secondary bow is as bright as that model finds too" {
  set_time_limit(120s)
  given = drawn.many_sizes(each(0..40))
  check_levels(given, Model(given).secondary(), :secondary)
}
