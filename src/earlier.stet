// Reads the folder that an earlier visit saved (see saved_folder.stet).
import io
import ./held { Held }
import ./missing
import ./originals { Original }
import ./saved_folder { FileKind, log_file }
import ./spans { Spans }
import ./text_file

pub type Visit { folder: Path, file_names: List<Text> }

// An instrument's NAME.log or NAME.partial, and which of its bytes were collected. It's outdated if
// the instrument's log is no longer the one that those bytes are from.
pub data SavedLog { file: Original, held: Held, is_outdated: Bool }

pub data Invalid { message: Text }

fn invalid(path: Path, reason: Str) -> Invalid { Invalid { message: "{path.display()}: {reason}" } }

pub fn Visit.open(folder: Path) -> Visit {
  file_names = io.list_names(folder)
  timetable = saved_folder.timetable_file(folder)
  if io.stat(timetable)?.kind != :file {
    fail invalid(timetable, "no such file, so this isn't a finished visit")
  }

  Visit { folder, file_names }
}

// Returns none if the instrument has never been heard.
pub fn Visit.log_of(self, name: Str, present: Original) -> SavedLog? {
  (file, held) = try @read_files(name)
  is_outdated = not present.continues(file, held.holes)
  SavedLog { file, held, is_outdated }
}

fn Visit.read_files(self, name: Str) -> (Original, Held)? {
  has_partial = @has(name, :partial)
  has_list = @has(name, :missing)
  whole = log_file(@folder, name, :whole)
  partial = log_file(@folder, name, :partial)
  list = log_file(@folder, name, :missing)

  if @has(name, :whole) {
    if has_partial { fail invalid(whole, "can't be beside {partial.display()}") }
    if has_list { fail invalid(whole, "can't be beside {list.display()}") }
    file = Original.open(whole)
    held = Held(file.size(), Spans())
    return (file, held)
  }

  if has_partial {
    if not has_list { fail invalid(partial, "needs {list.display()} beside it") }
    return read_partial(partial, list)
  }

  if has_list and not missing.is_all_of_a_log(text_file.read(list)) {
    fail invalid(
      list,
      "has to be just {missing.all_of_a_log}, since there's no {partial.display()}",
    )
  }

  none
}

fn Visit.has(self, name: Str, kind: FileKind) -> Bool {
  @file_names.has(saved_folder.file_name(name, kind))
}

fn read_partial(partial: Path, list: Path) -> (Original, Held) {
  file = Original.open(partial)
  text = text_file.read(list)
  held = missing.held_outside(missing.parse(text), file.size()) catch e {
    fail invalid(list, e.message)
  }

  (file, held)
}
