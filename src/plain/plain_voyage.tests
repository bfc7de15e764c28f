// The plain version of a collection, which the tests compare the fast one with. It sends every byte
// through the water, and takes no shortcut. To change what a collection does, change both.
import ./plain_collector { Collector, Contact }
import /src/collector { Progress }
import /src/ledger { Record }
import /src/modem
import /src/places { Place }
import /src/ranging { Micros }
import ./plain_sea { Arrival, Sea }
import /src/sea { Tally, Water }
import /src/settings { Settings }
import /src/spans { Span }
import ./plain_wire

// `earlier` is an earlier visit's file, with none for each byte that it missed.
pub data Instrument { name: Text, place: Place, log: List<u8>, earlier: List<u8?> }

fn Instrument.has_changed(self) -> Bool {
  if @log.size < @earlier.size { return true }
  for offset, held in @earlier {
    if held is some(byte) and byte != @log[offset] { return true }
  }

  false
}

pub data Outcome {
  time: Micros,
  progress: Progress,
  contacts: List<Contact>,
  history: List<Record>,
  tally: Tally,
}

pub fn collect(instruments: [Instrument], settings: Settings, water: Water) -> Outcome {
  sail(instruments, settings, water, none)
}

// Collects `size` bytes one exchange at a time, in the same water, and stays as long as that takes.
// It ends with fewer only if it gives an instrument up.
pub fn baseline(
  instruments: [Instrument],
  settings: Settings,
  water: Water,
  size: Int,
) -> Progress {
  patient = Settings { ..settings, pacing: :one_at_a_time, ship_time: Int.max_value() }
  sail(instruments, patient, water, size).progress
}

// Damage passes a frame's check about once in four billion times, and this would catch that.
pub fn find_false_copy(instruments: [Instrument], outcome: Outcome) -> Size? {
  require instruments.size == outcome.contacts.size

  for index, contact in outcome.contacts {
    if contact.download is some(download) and not download.matches(instruments[index].log) {
      return index
    }
  }

  none
}

fn sail(instruments: [Instrument], settings: Settings, water: Water, goal: Int?) -> Outcome {
  moorings = instruments.map(instrument => instrument.place)
  has_changed = instruments.map(instrument => instrument.has_changed())
  var ship = Collector(settings, moorings, instruments.map(instrument => instrument.earlier))
  var ocean = Sea(water, moorings), now = 0
  loop {
    if goal is some(size) and ship.progress.size >= size { break }
    while ship.plan(now) is some(order) {
      ocean.transmit(:ship, :instrument(order.instrument), order.slot.request, order.packet)
    }

    wake = ship.next_wake(now) else break
    if ocean.next_arrival(wake) is some(arrival) {
      now = arrival.time.end
      match arrival.to {
        :ship => ship.hear(arrival.time, arrival.bytes, has_changed)
        :instrument(index) =>
          answer(index, instruments[index].log, arrival, settings.bit_rate, edit ocean)
      }
    } else {
      now = wake
      ship.expire(now)
    }
  }

  Outcome {
    time: now,
    progress: ship.progress,
    contacts: ship.contacts,
    history: ship.history,
    tally: ocean.tally,
  }
}

// This is all that an instrument does. It ignores a request that's damaged, or that it can't fill.
fn answer(index: Size, log: [u8], arrival: Arrival, bit_rate: modem.BitRate, edit ocean: Sea) {
  request = plain_wire.decode_request(arrival.bytes) else return
  if request.address != index or request.pieces.any(piece => piece.span().end > log.size) { return }

  reply = plain_wire.encode_reply(request, log)
  start = arrival.time.end + Int(request.hold_ms) * ranging.millisecond
  sending = Span { start, end: start + modem.air_time(reply.size, bit_rate) }
  ocean.transmit(:instrument(index), :ship, sending, reply)
}
