// The command line, and what it tells the planner and the simulated sea.
import cli
import ./download { TailSize }
import ./modem
import ./places
import ./ranging
import ./sea { Water }
import ./settings { FrameCount, Settings, Tries }
import ./windows { Conditions }
import ./wire

type ShipTime = Duration where it > 0s, "has to be more than 0s"
type Speed = F64 where 0.0 <= it <= 15.0, "has to be from 0 to 15 metres a second"
type Echo = Duration where 0s <= it <= 60s, "has to be from 0s to 60s"
type Reach = Int where 1 <= it <= 100_000
type Percent = F64 where 0.0 <= it <= 100.0, "has to be from 0 to 100"
type PerMillion = Int where 0 <= it <= 500_000

// Collects the logs of seabed instruments through a simulated sea, with many packets in the water
// at once. SITE is a folder with instruments.csv (name,east,north,depth in metres from the ship),
// and a NAME.log for each instrument.
pub data Options {
  site: cli.File,
  out: cli.File?,                  // a new or empty folder for the collected logs
  resume: cli.File?,               // an earlier visit's --out folder, to go on from
  tail: TailSize?,                 // fetch only the last BYTES bytes of each log
  ship_time: ShipTime = 4h,        // how long the ship can stay
  drift: Speed = 0.5,              // the fastest drift to plan for, in metres a second
  actual_drift: Speed?,            // how fast the ship really drifts, if not at --drift
  echo: Echo = 50ms,               // how long each arrival rings on
  reach: Reach = 8000,             // how far a modem can be heard, in metres
  bit_rate: modem.BitRate = 4800,  // bits a second
  frames: FrameCount = 8,          // the most 64-byte frames in one reply
  tries: Tries = 10,               // calls in a row before an instrument is given up
  loss: Percent = 5.0,             // the percentage of packets that are missed
  bit_errors: PerMillion = 50,     // bits flipped in each million
  seed: Int = 1,                   // chooses the ship's course and the losses
}

pub Options is cli.Cli {
  site as "SITE", out as "-o --out DIR", resume as "--resume DIR", tail as "--tail BYTES"
}

pub fn Options.settings(self) -> Settings {
  Settings {
    pacing: :interleaved,
    conditions: Conditions { drift: drift_at(@drift), echo: @echo.micros() },
    bit_rate: @bit_rate,
    reach: places.time_to_cover(F64(@reach)),
    frames: @frames,
    tries: @tries,
    ship_time: @ship_time.micros(),
    tail: @tail else wire.max_log_size,
  }
}

pub fn Options.water(self) -> Water {
  Water {
    ship_speed: @actual_drift else @drift,
    echo: @echo.micros(),
    reach: places.time_to_cover(F64(@reach)),
    packet_loss: @loss / 100.0,
    bit_error_rate: F64(@bit_errors) / 1e6,
    seed: @seed,
  }
}

// Within the stated drift there should be no collisions, so the collection needn't wait to hear.
pub fn Options.watch(self) -> sea.Watch {
  if (@actual_drift else @drift) <= @drift { :later } else { :at_once }
}

// This rounds up, so that no margin is too narrow.
fn drift_at(speed: Speed) -> ranging.Drift {
  (speed * F64(ranging.second) / F64(ranging.sound_speed)).ceil().to_int()
    else panic("a speed is finite")
}

expect drift_at(0.0) == 0 and drift_at(0.5) == 334 and drift_at(15.0) == 10_000
