import random
import ./earlier { SavedLog }
import ./ledger { Record }
import ./originals { Original }
import ./places { Place }
import ./plain/plain_spans
import ./plain/plain_voyage
import ./plain/plain_wire { encode_reply, flips_between }
import ./ranging { millisecond, second }
import ./settings { FrameCount, Pacing }
import ./windows { Conditions }

const usual = Settings {
  pacing: :interleaved,
  conditions: Conditions { drift: 1000, echo: 50 * millisecond },
  bit_rate: 4800,
  reach: 5 * second,
  frames: 8,
  tries: 10,
  ship_time: 36_000 * second,
  tail: wire.max_log_size,
}

const clear_water = Water {
  ship_speed: 1.5,
  echo: 50 * millisecond,
  reach: 5 * second,
  packet_loss: 0.0,
  bit_error_rate: 0.0,
  seed: 1,
}

const noisy_water = Water { ..clear_water, packet_loss: 0.1, bit_error_rate: 0.0002 }

// A voyage only looks at a file's size.
fn file_of(size: Size) -> Original { :in_memory(List.filled(size, u8(0))) }

fn moored(east: Int, north: Int, depth: Int, log_size: Size) -> Instrument {
  place = Place { east: F64(east), north: F64(north), depth: F64(depth) }
  Instrument { name: "", place, log: file_of(log_size) }
}

fn three_instruments(log_size: Size) -> List<Instrument> {
  [
    moored(3000, 0, 1000, log_size),
    moored(-2000, 4000, 1500, log_size),
    moored(0, -900, 800, log_size),
  ]
}

// The legs are short, so that even a small test has several.
fn collect_with_history(
  instruments: [Instrument],
  settings: Settings,
  water: Water,
) -> (Outcome, List<Record>) {
  var voyage = Voyage(instruments, settings, water), history = List<Record>(), complete_until = 0
  loop {
    has_more = voyage.sail_leg(size: 20)
    records = voyage.leg_records()
    expect records.items.all(record => record.slot.request.start >= complete_until)
    complete_until = max(complete_until, records.complete_until)
    history.extend(records.items)
    if not has_more { break }
  }

  expect history.all(record => record.slot.request.start <= complete_until)
  (voyage.outcome(), history)
}

fn collect(instruments: [Instrument], settings: Settings, water: Water) -> Outcome {
  collect_with_history(instruments, settings, water).0
}

// The goal is raised in stages, as it is when the two collections run side by side.
fn baseline(instruments: [Instrument], settings: Settings, water: Water, size: Int) -> Progress {
  var voyage = Voyage.baseline(instruments, settings, water)
  for goal in [0, size / 2, size / 2, size] { voyage.sail_until(goal) }
  voyage.ship.progress
}

fn Outcome.has_log(self, index: Int, size: u32) -> Bool {
  @contacts[index].download is some(download)
    and download.is_complete()
    and download.size == size
    and not download.has_unasked()
    and @false_copy is none
}

fn Outcome.has_bytes_from(self, index: Int, offset: Int) -> Bool {
  @contacts[index].download is some(download)
    and download.skipped_or_unasked().items.all(hole => hole.end <= offset)
}

fn Outcome.has_all(self, instruments: [Instrument]) -> Bool {
  for index, instrument in instruments {
    if not @has_log(index, instrument.log.size()) { return false }
  }

  true
}

// Each byte has to be the original's, or else be listed as missing.
fn expect_honest(outcome: Outcome, instruments: [Instrument]) {
  var collected = 0
  for index, contact in outcome.contacts {
    download = contact.download else continue
    expect download.size == instruments[index].log.size()
    expect download.collected_size + download.skipped_or_unasked().items.sum(hole => hole.size())
      == download.size
    collected += download.collected_size - contact.held.count()
  }

  expect outcome.progress.size == collected and outcome.false_copy is none
}

fn Instrument.with_log(self, take log: List<u8>) -> plain_voyage.Instrument {
  held = @held()
  var earlier = List<u8?>()
  for byte in log.first_items(held.size) {
    earlier.push(if @log_status().has_changed { ~byte } else { byte })
  }

  earlier.grow_to(held.size, 0)
  for hole in held.holes.items { earlier[hole.start..hole.end].fill(none) }
  plain_voyage.Instrument { name: @name, place: @place, log, earlier }
}

// The plain version has to have every exchange at the same microsecond, and with the same result.
fn expect_same_as_plain(instruments: [Instrument], settings: Settings, water: Water) {
  var rng = random.new(water.seed)
  originals = instruments.map(it => it.with_log(rng.bytes(it.log.size())))
  plain = plain_voyage.collect(originals, settings, water)
  (outcome, history) = collect_with_history(instruments, settings, water)
  expect history == plain.history
  expect outcome.false_copy == plain_voyage.find_false_copy(originals, plain)
  expect (outcome.time, outcome.progress, outcome.tally)
    == (plain.time, plain.progress, plain.tally)
  for index, contact in outcome.contacts {
    expected = plain.contacts[index]
    expect contact.fix == expected.fix and contact.is_given_up == expected.is_given_up
    expect contact.is_restarted == expected.is_restarted
    expect contact.download?.skipped_or_unasked() == expected.download?.missing
    expect contact.download?.collected_size == expected.download?.collected_size()
  }

  expect baseline(instruments, settings, water, plain.progress.size)
    == plain_voyage.baseline(originals, settings, water, plain.progress.size)

  // A watch that's kept later finds a collision just when there's one, and otherwise changes
  // nothing.
  var unwatched = Voyage(instruments, settings, water, :later), has_more = true
  var watcher = Sea(water, instruments.map(instrument => instrument.place))
  while has_more and watcher.tally.collisions == 0 {
    has_more = unwatched.sail_leg(size: 20)
    watcher.check(unwatched.take_recording(sea.Recording()))
  }

  expect (watcher.tally.collisions == 0) == (plain.tally.collisions == 0)
  if plain.tally.collisions == 0 {
    expect unwatched.outcome().progress == plain.progress and watcher.tally == plain.tally
  }
}

test "one exchange measures an instrument, and the next fetches its log" {
  instruments = [moored(3000, 0, 0, 104)]
  settings = Settings { ..usual, conditions: Conditions { drift: 0, echo: 50 * millisecond } }
  outcome = collect(instruments, settings, Water { ..clear_water, ship_speed: 0.0 })

  expect outcome.has_all(instruments) and outcome.tally.packets == 4
  expect outcome.contacts[0].fix?.travel
    == ranging.Travel { shortest: 1_999_999, longest: 2_000_001 }
}

test "logs of every awkward size come whole" {
  instruments = three_instruments(each(0, 1, 63, 64, 65, 512, 513))
  expect collect(instruments, usual, clear_water).has_all(instruments)
}

// Sends the next request of a voyage, and returns the reply to it as the ship would get it, in good
// time. The sea is bypassed, so that a test can choose the damage.
fn Voyage.next_reply(edit self) -> Arrival {
  order = @ship.plan(@now) else panic("there's more to ask for")
  @now = order.slot.reply.end
  Arrival { to: :ship, time: order.slot.reply, packet: Packet { label: order.exchange, size: 0 } }
}

fn one_instrument(log: [u8]) -> Voyage {
  Voyage([moored(3000, 0, 0, log.size)], usual, clear_water)
}

test "a copy that differs from its original is found, by its size or by a byte" {
  log = List.filled(100, u8(7))
  (damaged_exchange, forged_log) = each((0, copy log[..99]), (1, log[..99] + [u8(8)]))
  var voyage = one_instrument(log)
  for exchange in 0..=damaged_exchange {
    expect voyage.false_copy is none
    reply = voyage.next_reply()
    request = voyage.ship.request_of(exchange)
    heard = encode_reply(request, if exchange == damaged_exchange { forged_log } else { log })
    voyage.flips = flips_between(encode_reply(request, log), heard)
    voyage.hear(reply)
  }

  expect voyage.false_copy == 0
}

test "if a request is misheard, the frames that it left out are asked for again" {
  var voyage = one_instrument(List.filled(200, u8(7)))
  voyage.hear(voyage.next_reply())
  reply = voyage.next_reply()
  request = voyage.ship.request_of(1)
  shorter = Request { ..request, pieces: [wire.Piece { offset: 0, size: 100 }] }
  voyage.flips = flips_between(wire.encode_request(request), wire.encode_request(shorter))
  voyage.answer(0, 1)
  voyage.flips.clear()
  voyage.hear(reply)

  download = voyage.ship.contacts[0].download else panic("it was heard")
  expect download.skipped_or_unasked().items == [Span { start: 64, end: 200 }]
  expect download.collected_size == 64 and voyage.false_copy is none
}

test "lost packets and damaged frames are asked for again" {
  instruments = three_instruments(10_000)
  outcome = collect(instruments, usual, noisy_water)
  expect outcome.has_all(instruments) and outcome.tally.collisions == 0
  expect outcome.tally.packets > collect(instruments, usual, clear_water).tally.packets
}

test "an instrument out of reach is given up after its tries, and the others are collected" {
  instruments = [moored(9000, 0, 0, 100), moored(1000, 0, 0, 100)]
  outcome = collect(instruments, usual, clear_water)
  expect outcome.contacts[0].is_given_up and outcome.contacts[0].download is none
  expect outcome.has_log(1, instruments[1].log.size()) and outcome.tally.packets == 10 + 4
}

test "a silent instrument doesn't use up the time that the others need" {
  instruments = [moored(9000, 0, 0, 100), moored(1000, 0, 0, 5000)]
  outcome = collect(instruments, Settings { ..usual, ship_time: 60 * second }, clear_water)
  expect outcome.has_log(1, instruments[1].log.size())
}

test "when time runs out, the instruments have shared it and the rest is listed as missing" {
  instruments = three_instruments(100_000)
  outcome = collect(instruments, Settings { ..usual, ship_time: 120 * second }, noisy_water)
  expect 105 * second < outcome.time <= 120 * second
  expect outcome.contacts.all(contact => (contact.download?.collected_size else 0) > 0)
  expect_honest(outcome, instruments)
}

test "with no instruments, or no time, nothing is sent" {
  expect collect([], usual, clear_water).tally.packets == 0
  expect collect(
    three_instruments(1),
    Settings { ..usual, ship_time: 0 },
    clear_water,
  ).tally.packets == 0
}

test "interleaving takes under half the time, and one at a time really is" {
  instruments = three_instruments(20_000)
  interleaved = collect(instruments, usual, noisy_water)
  single = collect(instruments, Settings { ..usual, pacing: :one_at_a_time }, noisy_water)
  expect interleaved.has_all(instruments) and single.has_all(instruments)
  expect 2 * interleaved.time < single.time
  expect interleaved.tally.most_in_water >= 4 and single.tally.most_in_water == 1
}

test "the baseline outstays the ship time, and stops at the first reply that reaches its goal" {
  instruments = [moored(3000, 0, 0, 100_000)]
  still = Water { ..clear_water, ship_speed: 0.0 }
  settings = Settings { ..usual, conditions: Conditions { drift: 0, echo: 50_000 }, ship_time: 1 }
  ten = baseline(instruments, settings, still, 5120)
  eleven = baseline(instruments, settings, still, 5121)
  expect ten.size == 5120 and eleven.size == 5632

  // A request, the round trip, the hold, a reply and its echo.
  expect eleven.time - ten.time == 70_000 + 4 * second + 50_000 + 966_667 + 50_002
}

test "where margins would cost more than round trips, the timetable keeps up with one at a time" {
  instruments = three_instruments(10_000)
  conditions = Conditions { drift: 10_000, echo: 50 * millisecond }
  slow = Settings { ..usual, conditions, bit_rate: 80 }
  water = Water { ..clear_water, ship_speed: 15.0 }
  expect collect(instruments, slow, water).progress.time
    <= baseline(instruments, slow, water, 30_000).time
}

test "instruments beyond the first group are collected, though their fixes have grown old" {
  instruments = List.filled_by(20, i => moored(300 * i - 3000, 2000, 100 * i, 10_000))
  outcome = collect(instruments, usual, noisy_water)
  expect outcome.has_all(instruments) and outcome.tally.collisions == 0
}

test "a reply's margin is at least four times the drift since its range was measured" {
  (_, history) = collect_with_history(three_instruments(50_000), usual, noisy_water)
  for record in history {
    age = record.fix_age else continue
    expect record.margin >= 4 * age / 1000
  }
}

test "a ship that drifts faster than stated has collisions, but still gets true logs" {
  instruments = three_instruments(50_000)
  settings = Settings { ..usual, conditions: Conditions { drift: 0, echo: 50 * millisecond } }
  outcome = collect(instruments, settings, Water { ..clear_water, ship_speed: 3.0 })
  expect outcome.tally.collisions > 0 and outcome.has_all(instruments)
}

test "an instrument that the ship drifts away from keeps what it had sent" {
  // Wherever the ship turns, it leaves one of these out of reach.
  instruments = [
    moored(7400, 0, 0, 200_000),
    moored(-7400, 0, 0, 200_000),
    moored(0, 7400, 0, 200_000),
    moored(0, -7400, 0, 200_000),
  ]

  outcome = collect(instruments, usual, clear_water)
  expect outcome.tally.collisions == 0
  expect outcome.contacts.any(
    contact => contact.is_given_up and (contact.download?.collected_size else 0) > 0
  )
  expect_honest(outcome, instruments)
}

// The earlier file has runs of these sizes, which are held and missing by turns.
fn Instrument.resumed(self, runs: [u8], has_changed: Bool = false) -> Instrument {
  var is_held = List<Bool>()
  for i, size in runs { is_held.grow_by(size, i % 2 == 0) }
  saved = SavedLog {
    file: file_of(is_held.size),
    held: plain_spans.held_where(is_held),
    is_outdated: has_changed and is_held.has(true),
  }

  Instrument { ..self, saved }
}

test "only what isn't held is fetched, unless the log has changed or is shorter" {
  instruments = [
    moored(1000, 0, 0, 500).resumed([100, 7, 200]),
    moored(2000, 0, 0, 200).resumed([200]),
    moored(3000, 0, 0, 500).resumed([100, 7, 200], has_changed: true),
    moored(4000, 0, 0, 106).resumed([100, 7]),
  ]

  (outcome, history) = collect_with_history(instruments, usual, clear_water)
  expect outcome.has_all(instruments)
  expect outcome.contacts.map(contact => contact.is_restarted) == [false, false, true, true]
  expect history.map(record => record.asked_size) == [0, 0, 0, 0, 200, 500, 106]
  expect baseline(instruments, usual, clear_water, 10_000).size == 806
}

test "an instrument that isn't heard keeps its held bytes, though its log has changed" {
  instruments = [moored(9000, 0, 0, 100).resumed([100], has_changed: each(false, true))]
  contact = collect(instruments, usual, clear_water).contacts[0]
  expect contact.held.count() == 100 and not contact.is_restarted and not contact.is_complete()
}

test "holes of one byte, whose requests outlast their replies, are fetched without collisions" {
  instruments = three_instruments(700).map(it => it.resumed(List.filled(600, u8(1))))
  settings = Settings { ..usual, frames: each(1, 8, 64) }
  outcome = collect(instruments, settings, noisy_water)
  expect outcome.has_all(instruments) and outcome.tally.collisions == 0
  expect_same_as_plain(instruments, settings, noisy_water)
}

test "just the tails are fetched, by one at a time too, and a restart fetches the new log's" {
  instruments = [
    moored(1000, 0, 0, 500),
    moored(1500, 0, 0, 99),
    moored(2000, 0, 0, 300).resumed([100, 107, 50]),
    moored(2500, 0, 0, 300).resumed([0, 200, 100]),
    moored(3000, 0, 0, 200).resumed([200], has_changed: true),
  ]

  settings = Settings { ..usual, tail: 100 }
  (outcome, history) = collect_with_history(instruments, settings, clear_water)
  expect history.map(record => record.asked_size) == [0, 0, 0, 0, 0, 100, 99, 50, 100]
  expect outcome.contacts.filter_map(contact => contact.download?.collected_size)
    == [100, 99, 200, 100, 100]
  expect baseline(instruments, settings, clear_water, 10_000).size == 349
}

test "whatever is lost, no request names a byte before the tail" (seed: u8) {
  settings = Settings { ..usual, tail: 1001, pacing: each(Pacing.all) }
  rough = Water { ..clear_water, packet_loss: 0.3, bit_error_rate: 0.001, seed }
  var voyage = Voyage(three_instruments(3000), settings, rough), checked = 0, lowest = 3000
  while not voyage.is_over {
    _ = voyage.sail_leg(size: 20)
    for exchange in checked..voyage.ship.exchange_count() {
      for piece in voyage.ship.request_of(exchange).pieces { lowest = min(lowest, piece.offset) }
    }

    checked = voyage.ship.exchange_count()
  }

  expect lowest == 1999
}

// A fourth or later call waits until every heard instrument is done. It then goes to the silent one
// that has had the fewest, or the first listed on a tie.
fn expect_turns_taken(outcome: Outcome, history: [Record], tries: Int) {
  var calls = List.filled(outcome.contacts.size, 0), heard = Set<Size>()
  for done, record in history {
    called = record.instrument
    if heard.has(called) { continue }
    if calls[called] >= 3 {
      expect not history[done..].any(later => heard.has(later.instrument))
      for other, count in calls {
        expect heard.has(other) or (calls[called], called) <= (count, other)
      }
    }

    calls[called] += 1
    if record.heard is not none { heard.add(called) }
  }

  for index, contact in outcome.contacts {
    expect calls[index] <= tries
    expect heard.has(index) or contact.is_given_up == (calls[index] == tries)
  }
}

// Eight are served at a time. When one is done, the first that's waiting is sent one of the next
// 100 requests. Those that missed their first three calls are left to `expect_turns_taken`.
fn expect_places_filled(outcome: Outcome, history: [Record]) {
  var starts = List<Micros>(), ends = List<Micros>()
  for index, contact in outcome.contacts {
    download = contact.download else continue
    own = history.filter(record => record.instrument == index)
    fetches = own.filter(record => record.asked_size > 0)
    if own.size - fetches.size > 3 or (fetches.is_empty() and not download.has_unasked()) {
      continue
    }

    starts.push(fetches.map(record => record.slot.request.start).min() else Int.max_value())
    if contact.is_given_up or not download.has_unasked() {
      replies = own.map(record => record.heard else record.slot.reply.end)
      ends.push(replies.max() else panic("it was heard"))
    }
  }

  for place, freed in ends.sorted() {
    filled = starts.get(8 + place) else break
    expect freed <= filled
    expect history.count(record => freed <= record.slot.request.start < filled) < 100
  }
}

type Step = Int where -10 <= it <= 10
type Scale = Int where 0 <= it <= 3
type ShortTail = Int where 1 <= it <= 6000

data Mooring {
  east: Step,
  north: Step,
  depth: Step,
  log_size: u16,
  earlier_runs: List<u8> = [],
  has_changed: Bool = false,
}

data Trip {
  moorings: List<Mooring>,
  scale: Scale,
  speed: Scale,
  echo: Scale,
  bit_rate: Scale,
  noise: Scale,
  ship_time: Scale,
  frames: FrameCount,
  tail: ShortTail?,
  pacing: Pacing,
  seed: u8,
}

// The rules are tried at just the stated drift, and the plain version is compared at another too.
// Instruments may share a place, or be out of reach.
fn expect_rules_hold(trip: Trip) {
  metres = [1, 30, 300, 700][trip.scale]
  instruments = trip.moorings.first_items(12).map(
    at => moored(
      at.east * metres,
      at.north * metres,
      at.depth.abs() * metres / 2,
      at.log_size % 6000,
    ).resumed(at.earlier_runs, at.has_changed)
  )
  drift = [0, 200, 2000, 10_000][trip.speed]
  echo = [0, 1500, 50_000, 2_000_000][trip.echo]
  settings = Settings {
    ..usual,
    pacing: trip.pacing,
    conditions: Conditions { drift, echo },
    bit_rate: [4800, 80, 1200, 1_000_000][trip.bit_rate],
    frames: trip.frames,
    ship_time: [10_000_000, 1000, 100, 20][trip.ship_time] * second,
    tail: trip.tail else wire.max_log_size,
  }

  water = Water {
    ..clear_water,
    ship_speed: F64(drift) * 0.0015,
    echo,
    packet_loss: [0.0, 0.05, 0.3, 0.0][trip.noise],
    bit_error_rate: [0.0, 0.0001, 0.0, 0.003][trip.noise],
    seed: trip.seed,
  }

  expect_same_as_plain(instruments, settings, water)
  expect_same_as_plain(instruments, settings, Water { ..water, ship_speed: F64(trip.seed % 16) })

  (outcome, history) = collect_with_history(instruments, settings, water)
  expect outcome.tally.collisions == 0
  expect outcome.time <= settings.ship_time
  for record in history {
    expect record.slot.reply.end <= settings.ship_time
    if record.heard is some(start) {
      expect record.slot.reply.start <= start < record.slot.reply.end
    }
  }

  expect history.sum(record => record.received_size) == outcome.progress.size
  expect_honest(outcome, instruments)
  expect_turns_taken(outcome, history, settings.tries)
  expect_places_filled(outcome, history)
  if trip.ship_time == 0 {
    for index, contact in outcome.contacts {
      size = instruments[index].log.size()
      expect contact.is_given_up
        or if size <= settings.tail {
          outcome.has_log(index, size)
        } else {
          outcome.has_bytes_from(index, size - settings.tail)
        }

      if trip.noise == 0 and trip.scale < 3 { expect not contact.is_given_up }
    }
  }
}

test "the rules hold on any trip" (trip: Trip) {
  expect_rules_hold(Trip { ..trip, tail: none })
  if trip.tail is not none { expect_rules_hold(trip) }
}

// Generated trips tend to be small, so these have many instruments, with long logs.
test "the rules hold on busy trips" {
  set_time_limit(120s)
  (most_runs, has_tail) = each((0, false), (20, false), (20, true))
  var rng = random.new(1), earlier = random.new(2)
  for seed in 0..256 {
    moorings = List.filled_by(1 + rng.below(12), _ => Mooring {
      east: rng.between(-10, 10),
      north: rng.between(-10, 10),
      depth: rng.between(0, 10),
      log_size: u16(rng.below(6000)),
      earlier_runs: earlier.bytes(earlier.below(most_runs + 1)),
      has_changed: earlier.chance(0.2),
    })

    expect_rules_hold(Trip {
      moorings,
      scale: seed % 4,
      speed: seed / 4 % 4,
      echo: seed / 16 % 4,
      bit_rate: seed / 64,
      noise: rng.below(4),
      ship_time: rng.below(2),
      frames: u8(1 + rng.below(8)),
      tail: if has_tail { rng.between(1, 6000) } else { none },
      pacing: :interleaved,
      seed: u8(seed),
    })
  }
}

// Logs of very different sizes, at very different ranges.
test "no instrument is starved at any crowded site" (seed: Int) {
  set_time_limit(120s)
  var rng = random.new(seed)
  instruments = List.filled_by(rng.between(9, 24), _ => {
    metres = [30, 3000, 60_000][rng.below(3)]
    log_size = [0, 1, 1, 1, 200, 200, 2000, 20_000][rng.below(8)]
    moored(rng.between(-metres, metres), rng.between(-metres, metres), 30, log_size)
  })

  drift = [0, 334, 2000][rng.below(3)]
  echo = [0, 50_000][rng.below(2)]
  reach = 50 * second
  settings = Settings {
    ..usual,
    conditions: Conditions { drift, echo },
    bit_rate: [4800, 1_000_000][rng.below(2)],
    reach,
    frames: 1,
    tries: [1, 10][rng.below(2)],
    ship_time: [3000, 1_000_000][rng.below(2)] * second,
    tail: [10_000, wire.max_log_size][rng.below(2)],
  }

  packet_loss = [0.0, 0.05, 0.3][rng.below(3)]
  water = Water { ..clear_water, ship_speed: F64(drift) * 0.0015, echo, reach, packet_loss, seed }
  (outcome, history) = collect_with_history(instruments, settings, water)
  expect_places_filled(outcome, history)
  expect_turns_taken(outcome, history, settings.tries)
  expect outcome.tally.collisions == 0
  expect_same_as_plain(instruments, settings, water)
}

// A request to one of the cluster has to wait for its neighbours' long replies, and one to the
// first instrument doesn't.
test "a place is filled in time, though later requests are sent before the newcomer's" {
  var instruments = List.filled(17, moored(5000, 0, 30, 4096))
  instruments[0] = moored(each(-1000, -5000), 0, 10, 1_000_000)
  conditions = Conditions { drift: 334, echo: 50 * millisecond }
  settings = Settings { ..usual, conditions, frames: 64, bit_rate: each(4800, 9600) }
  water = Water { ..clear_water, ship_speed: 0.5 }
  (outcome, history) = collect_with_history(instruments, settings, water)
  expect_places_filled(outcome, history)
  expect_same_as_plain(instruments, settings, water)
}

test "replies that outlast the round trip still save time" {
  instruments = [moored(4000, 0, 1000, 200_000)]
  long = Settings { ..usual, frames: 64 }
  time = collect(instruments, long, clear_water).progress.time
  expect 100 * time < 80 * baseline(instruments, long, clear_water, 200_000).time
}

test "a deep-water site is collected just as the plain version does it" {
  set_time_limit(120s)
  var rng = random.new(7)
  instruments = List.filled_by(
    20,
    _ => moored(
      rng.between(-5000, 5000),
      rng.between(-5000, 5000),
      rng.between(500, 4000),
      rng.between(10_000, 100_000),
    ),
  )

  settings = Settings { ..usual, conditions: Conditions { drift: 334, echo: 50 * millisecond } }
  expect_same_as_plain(instruments, settings, Water { ..noisy_water, ship_speed: each(0.5, 6.0) })
}
