// Positions in the water, in metres from where the ship starts.
import ./ranging { Micros }

pub data Place { east: F64, north: F64, depth: F64 }

// Sound goes in a straight line, at one speed.
pub fn travel_time(from: Place, to: Place) -> Micros {
  east = to.east - from.east
  north = to.north - from.north
  down = to.depth - from.depth
  time_to_cover((east * east + north * north + down * down).sqrt())
}

pub fn time_to_cover(metres: F64) -> Micros {
  (metres * F64(ranging.second) / F64(ranging.sound_speed)).round().to_int()
    else panic("every distance is on Earth")
}

expect travel_time(
  Place { east: 0.0, north: 0.0, depth: 0.0 },
  Place { east: -1000.0, north: 2000.0, depth: 2000.0 },
) == 2_000_000
