// Things that the tests of several modules are set among.
import random
import ./bow { Profile }
import ./cliffs { Cliff }
import ./geometry { Bearing, Vector, vector }
import ./light { Falls, Moon }
import ./sighting { ArcLength, Bow }
import ./spray { Cloud }

pub const raindrops: Profile = Profile(1.0)

// The curtain is to the north of the viewer, so a moon to the south makes a bow in it.
pub const viewer: Vector = vector(0.0, 0.0, 2.0)
pub const curtain: Cloud = Cloud(vector(0.0, 60.0, 10.0), vector(200.0, 20.0, 120.0), 60.0)

// Every cloud has the same droplets.
pub fn falls_of(clouds: [Cloud], cliffs: [Cliff] = [], droplets: Profile = raindrops) -> Falls {
  Falls { cliffs, clouds, profiles: clouds.map(_ => droplets) }
}

pub fn full_moon_at(azimuth: F64, altitude: F64) -> Moon {
  Moon { bearing: Bearing { azimuth, altitude }, brightness: 1.0 }
}

// An arc with ordinary numbers, which no scene was measured for.
pub fn made_up_bow(center: Bearing, start: Size, length: ArcLength) -> Bow {
  Bow { center, start, length, middle_radius: 42.0, radius: 42.0, width: 1.0, brightness: 5.0 }
}

pub fn random_vector(edit rng: random.Rng, low: F64, high: F64) -> Vector {
  vector(rng.float(), rng.float(), rng.float()).map(share => low + share * (high - low))
}
