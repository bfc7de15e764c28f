// What the ship is told before a collection.
import ./download { TailSize }
import ./modem
import ./ranging { Micros }
import ./windows { Conditions }

pub type FrameCount = u8 where 1 <= it <= 64
pub type Tries = Int where it >= 1
pub type Pacing = interleaved | one_at_a_time

pub data Settings {
  pacing: Pacing,
  conditions: Conditions,
  bit_rate: modem.BitRate,
  reach: Micros,
  frames: FrameCount,  // The most in one reply.
  tries: Tries,
  ship_time: Micros,
  tail: TailSize,
}
