import random
import ./ranging { millisecond, second }
import ./timetable { Conditions }

const usual = Settings {
  conditions: Conditions { drift: 1000, echo: 50 * millisecond },
  bit_rate: 4800,
  reach: 5 * second,
  frames: 8,
  tries: 10,
  ship_time: 36_000 * second,
}

const clear_water = Water {
  ship_speed: 1.5,
  echo: 50 * millisecond,
  reach: 5 * second,
  packet_loss: 0.0,
  bit_error_rate: 0.0,
  seed: 1,
}

const noisy_water = Water { ..clear_water, packet_loss: 0.1, bit_error_rate: 0.0002 }

fn moored(east: Int, north: Int, depth: Int, log_size: Size) -> Instrument {
  var rng = random.new(east + north + depth)
  place = Place { east: F64(east), north: F64(north), depth: F64(depth) }
  Instrument { name: "", place, log: rng.bytes(log_size) }
}

fn three_instruments(log_size: Size) -> List<Instrument> {
  [
    moored(3000, 0, 1000, log_size),
    moored(-2000, 4000, 1500, log_size),
    moored(0, -900, 800, log_size),
  ]
}

fn Outcome.has_log(self, index: Int, original: [u8]) -> Bool {
  @contacts[index].download is some(download)
    and download.is_complete()
    and download.bytes == original
}

fn Outcome.has_all(self, instruments: [Instrument]) -> Bool {
  for index, instrument in instruments {
    if not @has_log(index, instrument.log) { return false }
  }

  true
}

// Each byte has to be the original's, or else be listed as missing.
fn expect_honest(outcome: Outcome, instruments: [Instrument]) {
  var collected = 0
  for index, contact in outcome.contacts {
    download = contact.download else continue
    var expected = copy instruments[index].log
    for span in download.missing.items { expected[span.start..span.end].fill(0) }
    expect download.bytes == expected
    collected += download.collected_size()
  }

  expect outcome.collected_size == collected
}

test "one exchange measures an instrument, and the next fetches its log" {
  instruments = [moored(3000, 0, 0, 104)]
  settings = Settings { ..usual, conditions: Conditions { drift: 0, echo: 50 * millisecond } }
  outcome = collect(instruments, settings, Water { ..clear_water, ship_speed: 0.0 })

  expect outcome.has_all(instruments) and outcome.tally.packets == 4
  expect outcome.contacts[0].fix?.travel
    == ranging.Travel { shortest: 1_999_999, longest: 2_000_001 }
}

test "logs of every awkward size come whole" {
  instruments = three_instruments(each(0, 1, 63, 64, 65, 512, 513))
  expect collect(instruments, usual, clear_water).has_all(instruments)
}

test "lost packets and damaged frames are asked for again" {
  instruments = three_instruments(10_000)
  outcome = collect(instruments, usual, noisy_water)
  expect outcome.has_all(instruments) and outcome.tally.collisions == 0
  expect outcome.tally.packets > collect(instruments, usual, clear_water).tally.packets
}

test "an instrument out of reach is given up after its tries, and the others are collected" {
  instruments = [moored(9000, 0, 0, 100), moored(1000, 0, 0, 100)]
  outcome = collect(instruments, usual, clear_water)
  expect outcome.contacts[0].is_given_up and outcome.contacts[0].download is none
  expect outcome.has_log(1, instruments[1].log) and outcome.tally.packets == 10 + 4
}

test "when time runs out, the instruments have shared it and the rest is listed as missing" {
  instruments = three_instruments(100_000)
  outcome = collect(instruments, Settings { ..usual, ship_time: 120 * second }, noisy_water)
  expect 105 * second < outcome.time <= 120 * second
  expect outcome.contacts.all(contact => (contact.download?.collected_size() else 0) > 0)
  expect_honest(outcome, instruments)
}

test "with no instruments, or no time, nothing is sent" {
  expect collect([], usual, clear_water).tally.packets == 0
  expect collect(
    three_instruments(1),
    Settings { ..usual, ship_time: 0 },
    clear_water,
  ).tally.packets == 0
}
