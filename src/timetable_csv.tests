import random
import ./spans { Span }
import ./windows { Slot }
import ./places

fn plain_csv(instruments: [Instrument], history: [Record]) -> Text {
  var text = "instrument,send,hold,window_start,window_end,heard,range_age,margin,asked,received\n"
  for record in history.sorted_by(each => each.slot.request.start) {
    slot = record.slot
    text.add(instruments[record.instrument].name)
    times: [Micros?; 7] = [
      slot.request.start,
      slot.hold,
      slot.reply.start,
      slot.reply.end,
      record.heard,
      record.fix_age,
      record.margin,
    ]
    for time in times {
      text.push(',')
      if time is some(micros) {
        text.add("{micros / second}.{(micros % second).zero_pad(6)}")
      }
    }

    text.add(",{record.asked_size},{record.received_size}\n")
  }

  text
}

test "rows that come in batches are written as if all were sorted at once" (seed: Int) {
  var rng = random.new(seed)
  place = places.Place { east: 0.0, north: 0.0, depth: 0.0 }
  instruments =
    ["a", "long-".repeat(40)].map(name => Instrument { name, place, log: :in_memory([]) })
  var history = List<Record>(), batches = Deque<Records>()
  for now in 0..30 {
    items = List.filled_by(rng.below(30), _ => {
      times = List.filled_by(8, _ => rng.below(Int(10).pow(rng.below(19))))
      request = Span { start: now + rng.below(5), end: 100 }
      Record {
        instrument: rng.below(2),
        slot: Slot { request, hold: times[0], reply: Span { start: times[1], end: times[2] } },
        fix_age: if rng.chance(0.8) { times[3] } else { none },
        heard: if rng.chance(0.8) { times[4] } else { none },
        margin: times[5],
        asked_size: times[6] % 4097,
        received_size: times[7] % 4097,
      }
    })

    history.extend(items)
    batches.push_back(Records {
      items,
      complete_until: if now < 29 { now + 1 } else { Int.max_value() },
    })
  }

  var text = List<u8>()
  write(
    instruments,
    (edit records) => {
      records = batches.pop_front() else return false
      true
    },
    rows => text.extend(rows),
  )
  expect text == plain_csv(instruments, history).bytes
}
