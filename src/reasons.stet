// Chooses the reason that an entry gives when it has no primary arc.
import ./cliffs { touching }
import ./geometry { Bearing, Ray, Vector, vector }
import ./light { Falls, Moon, Stage }
import ./ring { Ring, Survey, reaches_visible, ring_size, turn_at }
import ./spray { Cloud }

pub table Reason | message: Str {
  moon_down      | "the moon is below the horizon"
  moon_too_high  | "the moon is too high, so the bow falls below the spray"
  no_spray       | "no spray lies where the bow would be"
  too_faint      | "too faint: the spray sends back too little moonlight"
  hidden         | "a cliff hides the spray"
  in_shadow      | "the spray is in a cliff's shadow"
}

// A cliff is only blamed if the bow would show without it. So the shadows are taken away first, and
// then the view is cleared too. Neither sets free the spray that's inside the rock.
pub fn why_unseen(stage: Stage, ring: Ring, moon: Moon) -> Reason {
  spec is_on_circle = meets_spray(ring, stage.falls)
  spec shows_unshaded = reaches_visible(Survey(ring, stage.unshaded()).levels())
  spec shows_bare = reaches_visible(Survey(ring, stage.bare()).levels())
  claim match result {
    :moon_down => false
    :moon_too_high => not is_on_circle and is_below_all_spray(stage.falls, ring.eye, moon)
    :no_spray => not is_on_circle and not is_below_all_spray(stage.falls, ring.eye, moon)
    :in_shadow => is_on_circle and shows_unshaded
    :hidden => is_on_circle and not shows_unshaded and shows_bare
    :too_faint => is_on_circle and not shows_unshaded and not shows_bare
  }

  if not meets_spray(ring, stage.falls) {
    return if is_below_all_spray(stage.falls, ring.eye, moon) { :moon_too_high } else { :no_spray }
  }

  if Survey(ring, stage.unshaded()).shows_bow() { return :in_shadow }
  if Survey(ring, stage.bare()).shows_bow() { return :hidden }
  :too_faint
}

// Whether any spray in the open air lies on the circle, however thin it is.
fn meets_spray(ring: Ring, falls: Falls) -> Bool {
  claim result == any at, cloud in falls.clouds {
    any point in 0..ring_size {
      meets(falls, ring.ray(falls.profiles[at].crest(ring.order).radius, point), cloud)
    }
  }

  for at, cloud in falls.clouds {
    for point in 0..ring_size {
      if meets(falls, ring.ray(falls.profiles[at].crest(ring.order).radius, point), cloud) {
        return true
      }
    }
  }

  false
}

// Whether even the top of the bow passes under all the spray that's in the open air, whatever the
// moon's azimuth. From above the spray, a high moon can still give a bow.
fn is_below_all_spray(falls: Falls, eye: Vector, moon: Moon) -> Bool {
  // A moon is never called too high while any of a bow is above the horizon.
  claim if result {
    every profile in falls.profiles { profile.primary.radius - moon.bearing.altitude < 0.0 }
  }

  var has_spray = false
  for at, cloud in falls.clouds {
    top = falls.profiles[at].primary.radius - moon.bearing.altitude
    if not (top < 0.0) { return false }
    for point in 0..ring_size {
      direction = Bearing { azimuth: turn_at(F64(point)), altitude: top }.direction()
      if meets(falls, Ray { origin: eye, direction }, cloud) { return false }
    }

    // None of the cloud is on that line, but rock can cut a piece of it off below.
    ends = column_ends(falls, cloud)
    if ends.is_empty() { continue }
    if ends.all(end => end.z < eye.z - touching) { return false }
    if ends.any(end => Bearing.of(end - eye).altitude < top) { return false }
    has_spray = true
  }

  has_spray
}

const columns_each_way = 20

// The tops and bottoms of a cloud's spray that's in the open air, on a grid of upright lines.
fn column_ends(falls: Falls, cloud: Cloud) -> List<Vector> {
  var ends = List<Vector>()
  for east in -columns_each_way..=columns_each_way {
    for north in -columns_each_way..=columns_each_way {
      step = vector(F64(east), F64(north), F64(columns_each_way)) * (1.0 / F64(columns_each_way))
      down = Ray { origin: cloud.center + cloud.radii.times(step), direction: -geometry.zenith }
      for span in falls.open_spray(cloud, down) {
        ends.extend([down.at(span.from), down.at(span.to)])
      }
    }
  }

  ends
}

fn meets(falls: Falls, ray: Ray, cloud: Cloud) -> Bool {
  not falls.open_spray(cloud, ray).is_empty()
}
