// Reads the folder that an earlier visit saved (see results.stet).
import io
import ./held { Held }
import ./missing
import ./originals { Original }
import ./results
import ./spans { Spans }
import ./text_file

pub type Visit { folder: Path, file_names: List<Text> }

// An instrument's NAME.log or NAME.partial, and which of its bytes were collected.
pub data SavedLog { file: Original, held: Held }

pub data Invalid { message: Text }

fn invalid(path: Path, reason: Str) -> Invalid { Invalid { message: "{path.display()}: {reason}" } }

pub fn Visit.open(folder: Path) -> Visit {
  file_names = io.list_names(folder)
  timetable: Path = "{folder}/{results.timetable_name}"
  if io.stat(timetable)?.kind != :file {
    fail invalid(timetable, "no such file, so this isn't a finished visit")
  }

  Visit { folder, file_names }
}

// Returns none if the instrument has never been heard.
pub fn Visit.log_of(self, name: Str) -> SavedLog? {
  has_partial = @file_names.has("{name}.partial")
  has_list = @file_names.has("{name}.missing")
  whole = results.log_file(@folder, name, "log")
  partial = results.log_file(@folder, name, "partial")
  list = results.log_file(@folder, name, "missing")

  if @file_names.has("{name}.log") {
    if has_partial { fail invalid(whole, "can't be beside {partial.display()}") }
    if has_list { fail invalid(whole, "can't be beside {list.display()}") }
    file = Original.open(whole)
    return SavedLog { held: Held(file.size(), Spans()), file }
  }

  if has_partial {
    if not has_list { fail invalid(partial, "needs {list.display()} beside it") }
    return read_partial(partial, list)
  }

  if has_list and text_file.read(list).lines() != ["0-"] {
    fail invalid(list, "has to be just 0-, since there's no {partial.display()}")
  }

  none
}

fn read_partial(partial: Path, list: Path) -> SavedLog {
  file = Original.open(partial)
  text = text_file.read(list)
  held = missing.held_outside(missing.parse(text), file.size()) catch e {
    fail invalid(list, e.message)
  }

  SavedLog { file, held }
}
