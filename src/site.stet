// The list of a site's instruments, and where each was laid.
import csv
import ./places { Place }
import ./saved_folder { max_name_size }
import ./wire

const name_letters = ascii_set_where(c => c is 'a'..='z' | 'A'..='Z' | '0'..='9' | '-' | '_')

// A name becomes part of a file's name. A `where`'s message can't quote a constant, so site.tests
// checks that this one gives the limit.
type Name = Text
  where it.char_count() <= max_name_size, "may have at most 247 characters",
    not it.is_empty() and it.bytes.all(c => name_letters.has(c)),
    "may only have letters, digits, - and _"

type Metres = F64 where -2e7 <= it <= 2e7, "has to be a distance on Earth, in metres"
type Depth = F64 where 0.0 <= it <= 12_000.0, "has to be from 0 to 12000 metres"

pub data Entry { name: Name, east: Metres, north: Metres, depth: Depth }

Entry is csv.Csv

pub type Invalid = unreadable(Text) | no_instruments | too_many | repeated_name(Text)

pub fn Invalid.message(self) -> Text {
  match self {
    :unreadable(reason) => reason
    :no_instruments => "no instruments are listed"
    :too_many => "a modem can address at most {wire.max_instruments} instruments"
    :repeated_name(name) => "{name} is listed twice"
  }
}

pub fn Entry.place(self) -> Place { Place { east: @east, north: @north, depth: @depth } }

pub fn parse(text: Str) -> List<Entry> {
  entries = csv.decode<Entry>(text, ',', csv.RecordOptions { trim_cells: true }) catch e {
    fail Invalid.unreadable("{e}")
  }

  if entries.is_empty() { fail Invalid.no_instruments }
  if entries.size > wire.max_instruments { fail Invalid.too_many }

  // Some disks take names that differ only in case for the same file.
  var seen = Set<Text>()
  for entry in entries {
    if not seen.add(entry.name.lower_ascii()) { fail Invalid.repeated_name(entry.name) }
  }

  entries
}
