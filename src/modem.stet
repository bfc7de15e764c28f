// The modem that the ship and the instruments all use.
import ./ranging { Micros, millisecond, second }

// Each packet begins with a chirp that the receiver locks on to.
const preamble = 40 * millisecond

// The least time that an instrument needs between hearing a request and replying.
pub const turnaround = 20 * millisecond

pub type BitRate = Int where 10 <= it <= 1_000_000

// Returns how long a packet of this many bytes takes to transmit.
pub fn air_time(size: Int, bit_rate: BitRate) -> Micros {
  require size >= 0
  claim result > 0

  preamble + (8 * size * second).ceil_div(bit_rate)
}

expect air_time(600, 4800) == 1_040_000
expect air_time(1, 3000) == 42_667
