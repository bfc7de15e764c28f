// Writes every exchange as CSV, in order of sending, with times in seconds. Names need no quotes.
import ./collector { Record, Records }
import ./ranging { Micros, second }
import ./sorted_queue { SortedQueue }
import ./voyage { Instrument }

const header =
  "instrument,send,hold,window_start,window_end,heard,range_age,margin,asked,received\n"

const chunk_size = 64 * 1024

// The digits of each number from 000 to 999, with the first in the lowest byte.
const three_digits: List<u32> = List.filled_by(1000, n => "{n.zero_pad(3)}\0".bytes.load_le32(0))

// Takes records from `next` until it returns none, and passes their rows to `add`.
pub fn write<E>(instruments: [Instrument], next: fn() -> Records?, add: fn([u8]) fails E) {
  var text = copy header.bytes, waiting = SortedQueue<Record>()
  while next() is some(records) {
    for record in records.items { waiting.add(record.slot.request.start, record) }
    for entry in waiting.entries() {
      if entry.key > records.complete_until { break }
      add_row(edit text, instruments[entry.value.instrument].name, entry.value)
      if text.size >= chunk_size {
        add(text[..chunk_size])
        text.remove_range(0, chunk_size)
      }
    }

    waiting.remove_until(records.complete_until)
  }

  add(text)
}

fn add_row(edit text: List<u8>, name: Str, record: Record) {
  text.extend(name)
  text.push(',')
  add_time(edit text, record.slot.request.start)
  add_time(edit text, record.slot.hold)
  add_time(edit text, record.slot.reply.start)
  add_time(edit text, record.slot.reply.end)
  add_time(edit text, record.heard)
  add_time(edit text, record.fix_age)
  add_time(edit text, record.margin)
  text.extend_number(record.asked_size, 10)
  text.push(',')
  text.extend_number(record.received_size, 10)
  text.push('\n')
}

// Adds a cell and its comma.
inline fn add_time(edit text: List<u8>, time: Micros?) {
  micros = time else return text.push(',')
  text.extend_number(micros / second, 10)
  fraction = u32(micros % second)
  digits = u64(three_digits[fraction / 1000]) | (u64(three_digits[fraction % 1000]) << 24)
  text.put_le64(u64('.') | (digits << 8) | (u64(',') << 56))
}
