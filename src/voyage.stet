// Runs a collection: the ship's collector and the instruments, with the simulated sea between them.
// A packet is labelled with its exchange's number, and what it holds is looked up by that, so no
// log's bytes are moved here (see wire.stet).
import ./collector { Collector, Progress, Reply }
import ./contact { Contact, LogStatus }
import ./instrument { Instrument }
import ./ledger { Record, Records }
import ./modem
import ./ranging { Micros }
import ./sea { Arrival, Packet, Sea, Tally, Water }
import ./settings { Settings }
import ./spans { Span }
import ./wire { ReplyHead, Request }

// A voyage goes in legs of about this many exchanges, and remembers little more than the latest.
const leg_size = 512

pub type Outcome {
  pub time: Micros,
  pub progress: Progress,
  pub readonly contacts: List<Contact>,
  pub tally: Tally,

  // The first instrument with damage to its log that passed a check, as about one in four billion
  // does.
  pub false_copy: Size?,
}
  claim every contact in @contacts { contact.is_settled() }

pub type Voyage {
  pub readonly ship: Collector,
  ocean: Sea,
  logs: List<LogStatus>,
  bit_rate: modem.BitRate,
  now: Micros = 0,
  pub readonly is_over: Bool = false,
  misheard: Map<Size, Request> = Map(),  // Damaged requests that passed their checks, by exchange.
  false_copy: Size? = none,
  flips: List<Size> = [],                // Those of the latest arrival.
  damage: wire.Damage = wire.Damage {},  // That of the latest reply.
}
  claim if @is_over { @ship.traffic.is_idle() }

pub fn Voyage.new(
  instruments: [Instrument],
  settings: Settings,
  water: Water,
  watch: sea.Watch = :at_once,
) -> Voyage {
  moorings = instruments.map(instrument => instrument.place)
  Voyage {
    ship: Collector(settings, moorings, instruments.map(instrument => instrument.held())),
    ocean: Sea(water, moorings, watch),
    logs: instruments.map(instrument => instrument.log_status()),
    bit_rate: settings.bit_rate,
  }
}

// Collects one exchange at a time, in the same water, and stays as long as that takes.
pub fn Voyage.baseline(instruments: [Instrument], settings: Settings, water: Water) -> Voyage {
  patient = Settings { ..settings, pacing: :one_at_a_time, ship_time: Int.max_value() }
  Voyage(instruments, patient, water)
}

// Goes on until `goal` bytes have been collected in all, or the collection is over.
pub fn Voyage.sail_until(edit self, goal: Int) {
  while @sail_leg(goal) {}
}

// Returns false if the leg was cut short by the goal, or by the end of the collection.
pub fn Voyage.sail_leg(edit self, goal: Int = Int.max_value(), size: Size = leg_size) -> Bool {
  @ship.forget_before(@first_unfinished())
  last = @ship.exchange_count() + size
  while not @is_over and @ship.progress.size < goal {
    if @ship.exchange_count() >= last { return true }
    @is_over = not @step()
  }

  false
}

// Returns the records that the latest leg has finished with, in the memory of `spare`.
pub fn Voyage.leg_records(self, take spare: List<Record> = []) -> Records {
  @ship.ledger.records_before(@first_unfinished(), @now, spare)
}

pub fn Voyage.take_recording(edit self, take spare: sea.Recording) -> sea.Recording {
  @ocean.take_recording(spare)
}

// A late packet can still be in the water when the ship has given up on it.
fn Voyage.first_unfinished(self) -> Size {
  first = @ship.first_under_way()
  if @is_over { first } else { min(first, @ocean.first_label() else first) }
}

pub fn Voyage.outcome(self) -> Outcome {
  proved require @is_over

  proof collector.idle_collector_is_settled(@ship)
  Outcome {
    time: @now,
    progress: @ship.progress,
    contacts: @ship.contacts,
    tally: @ocean.tally,
    false_copy: @false_copy,
  }
}

// Sends what there is to send, and handles the next event. Returns false if the collection is over.
fn Voyage.step(edit self) -> Bool {
  proved require not @is_over
  claim result or @ship.traffic.is_idle()

  while @ship.room_from <= @now and @send_request() {}

  wake = @ship.next_wake(@now) else return false
  while @ocean.is_due(wake) {
    arrival = @ocean.deliver(edit @flips) else continue
    @now = arrival.time.end
    :instrument(index) = arrival.to else {
      @hear(arrival)
      return true
    }

    @answer(index, arrival.packet.label)
    if @ship.room_from <= @now { return true }
  }

  @now = wake
  @ship.expire(wake)
  true
}

// Returns false if the ship has none to send.
fn Voyage.send_request(edit self) -> Bool {
  proved require not @is_over

  order = @ship.plan(@now) else return false
  @ocean.send_request(order.instrument, order.slot.request, Packet {
    label: order.exchange,
    size: order.size,
  })

  true
}

// This is all that an instrument does.
fn Voyage.answer(edit self, instrument: Size, exchange: Size) {
  reply = if @flips.is_empty() {
    @ship.reply_of(exchange)
  } else {
    @reply_to_damaged(instrument, exchange) else return
  }

  sending = Span { start: 0, end: reply.air_time }.later(@now + reply.hold)
  @ocean.send_reply(instrument, sending, Packet { label: exchange, size: reply.size })
}

// An instrument ignores a request that fails its check, or that it can't fill.
fn Voyage.reply_to_damaged(edit self, instrument: Size, exchange: Size) -> Reply? {
  request = try @ship.request_of(exchange).as_heard(@flips)
  if request.address != instrument { return none }
  if request.pieces.any(piece => piece.span().end > @logs[instrument].size) { return none }

  @misheard[exchange] = request
  size = wire.reply_size(request.pieces)
  Reply {
    hold: Int(request.hold_ms) * ranging.millisecond,
    size,
    air_time: modem.air_time(size, @bit_rate),
  }
}

// Tells the ship what its modem would make of a reply.
fn Voyage.hear(edit self, reply: Arrival) {
  answered = reply.packet.label
  sender = @ship.ledger.record_of(answered).instrument
  var head = ReplyHead {
    address: u8(sender),
    tag: collector.tag_of(answered),
    log_size: @logs[sender].size,
  }

  is_misheard = not @misheard.is_empty() and @misheard.has(answered)
  if is_misheard and @misheard.get(answered) is some(request) { head.tag = request.tag }
  head = head.as_heard(@flips) else return
  matched = @ship.match_reply(head, reply.time) else return
  exchange = matched.exchange

  if is_misheard or exchange != answered {
    sent = @pieces_sent(answered, is_own: head.address == sender)
    @damage.find_in_wrong_reply(@ship.ledger.pieces_of(exchange), sent, @flips)
  } else {
    @damage.find(@ship.ledger.pieces_of(exchange), @flips)
  }

  has_false_size =
    head.log_size != @logs[head.address].size and @ship.contacts[head.address].download is none
  if has_false_size or not @damage.unnoticed.is_empty() { @note_false_copy(exchange) }

  // A reply is taken to reveal a changed log, though no byte of the packet says so.
  log = LogStatus { size: head.log_size, has_changed: @logs[head.address].has_changed }
  @ship.hear(matched, reply.time, log, @damage.noticed)
}

// A frame's check covers its sender's address, so none of another instrument's passes.
fn Voyage.pieces_sent(self, answered: Size, is_own: Bool) -> List<wire.Piece> {
  if not is_own { return [] }
  @misheard.get(answered)?.pieces else copy @ship.ledger.pieces_of(answered)
}

fn Voyage.note_false_copy(edit self, exchange: Size) {
  instrument = @ship.ledger.record_of(exchange).instrument
  @false_copy = min(instrument, @false_copy else instrument)
}
