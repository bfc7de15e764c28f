// Writes every exchange as CSV, in order of sending, with times in seconds. Names need no quotes.
import ./instrument { Instrument }
import ./ledger { Record, Records }
import ./ranging { Micros, second }
import ./sorted_queue { SortedQueue }

const header =
  "instrument,send,hold,window_start,window_end,heard,range_age,margin,asked,received\n"

const chunk_size = 64 * 1024

// A row has nine cells after its name, and none is longer than the largest time with its comma.
const most_cells_size = 9 * "9223372036854.775807,".size

// The digits of each number from 000 to 999, with the first in the lowest byte.
const three_digits: List<u32> = List.filled_by(1000, n => "{n.zero_pad(3)}\0".bytes.load_le32(0))

// Takes records from `next` until it returns false, and passes their rows to `add`.
pub fn write<E>(instruments: [Instrument], next: fn(edit Records) -> Bool, add: fn([u8]) fails E) {
  longest_name = instruments.map(instrument => instrument.name.size).max() else 0
  var text = List.filled(chunk_size + longest_name + most_cells_size, u8(0))
  var end = put_text(edit text, 0, header), waiting = SortedQueue<Record>()
  var records = Records { items: [], complete_until: 0 }
  while next(edit records) {
    for record in records.items { waiting.add(record.slot.request.start, record) }
    for entry in waiting.entries() {
      if entry.key > records.complete_until { break }
      end = put_row(edit text, end, instruments[entry.value.instrument].name, entry.value)
      if end >= chunk_size {
        add(text[..chunk_size])
        end -= chunk_size
        text.copy_items(chunk_size, 0, end)
      }
    }

    waiting.remove_until(records.complete_until)
  }

  add(text[..end])
}

// Each of these writes at `at`, and returns where it ended.
fn put_row(edit text: [u8], at: Size, name: Str, record: Record) -> Size {
  var end = put_text(edit text, at, name)
  text[end] = ','
  end = put_time(edit text, end + 1, record.slot.request.start)
  end = put_time(edit text, end, record.slot.hold)
  end = put_time(edit text, end, record.slot.reply.start)
  end = put_time(edit text, end, record.slot.reply.end)
  end = put_time(edit text, end, record.heard)
  end = put_time(edit text, end, record.fix_age)
  end = put_time(edit text, end, record.margin)
  end = put_number(edit text, end, record.asked_size)
  text[end] = ','
  end = put_number(edit text, end + 1, record.received_size)
  text[end] = '\n'
  end + 1
}

// This writes the cell's comma too.
inline fn put_time(edit text: [u8], at: Size, time: Micros?) -> Size {
  micros = time else return put_text(edit text, at, ",")
  point = put_number(edit text, at, micros / second)
  text.store_le64(point, u64('.') | (six_digits(u32(micros % second)) << 8) | (u64(',') << 56))
  point + 8
}

// This may write a few bytes past the end.
inline fn put_number(edit text: [u8], at: Size, number: Int) -> Size {
  if number < 1_000_000 {
    put_small_number(edit text, at, number)
  } else {
    put_large_number(edit text, at, number)
  }
}

inline fn put_small_number(edit text: [u8], at: Size, number: Int) -> Size {
  digits = six_digits(u32(number))
  leading_zeros = min((digits ^ six_digits(0)).trailing_zeros() / 8, 5)
  text.store_le64(at, digits >> (8 * leading_zeros))
  at + 6 - leading_zeros
}

fn put_large_number(edit text: [u8], at: Size, number: Int) -> Size {
  millions = number / 1_000_000
  end = if millions < 1_000_000 {
    put_small_number(edit text, at, millions)
  } else {
    put_large_number(edit text, at, millions)
  }

  text.store_le64(end, six_digits(u32(number % 1_000_000)))
  end + 6
}

inline fn six_digits(number: u32) -> u64 {
  u64(three_digits[number / 1000]) | (u64(three_digits[number % 1000]) << 24)
}

fn put_text(edit text: [u8], at: Size, piece: Str) -> Size {
  text[at..at + piece.size].copy_from(piece)
  at + piece.size
}
