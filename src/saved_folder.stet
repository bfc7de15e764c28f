// The format of the folder that results.stet saves, and earlier.stet reads on a later visit.
//
// A whole log is NAME.log. One with holes is NAME.partial, with zeros in them, and NAME.missing
// lists them (missing.stet). timetable.csv has every exchange (timetable_csv.stet).

pub table FileKind | ending: Str {
  whole            | ".log"
  partial          | ".partial"
  missing          | ".missing"
}

// No kind of file can pass for another.
claim every kind: FileKind, other: FileKind { kind == other or kind.ending != other.ending }

const timetable_name = "timetable.csv"

// Most disks allow a file's name 255 bytes, and an instrument's has to leave room for any ending.
pub const max_name_size = 255 - longest_ending()

fn longest_ending() -> Size {
  FileKind.all.map(kind => kind.ending.size).max() else panic("the table has rows")
}

pub fn file_name(name: Str, kind: FileKind) -> Text { "{name}{kind.ending}" }

pub fn log_file(folder: Path, name: Str, kind: FileKind) -> Path {
  "{folder}/{file_name(name, kind)}"
}

pub fn timetable_file(folder: Path) -> Path { "{folder}/{timetable_name}" }

// Files are moved into the folder in stages. A crash mustn't leave a partial log without its list,
// or the timetable without all the logs.
pub fn stage_of(file: Str) -> Int {
  if file == timetable_name { 2 } else if file.ends_with(FileKind.partial.ending) { 1 } else { 0 }
}
