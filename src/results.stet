// Saves a collection. A whole log is NAME.log. One with holes is NAME.partial, with zeros in them,
// and NAME.missing lists them. timetable.csv, which is saved last, has every exchange.
import io
import ./collector { Contact, Records }
import ./report
import ./voyage { Instrument, Outcome }
import ./timetable_csv

pub data NotEmpty {}

// The folder has to be empty, so that no file of another collection can pass for part of this one.
pub fn save(
  folder: Path,
  instruments: [Instrument],
  logs: [List<u8>],
  outcome: Outcome,
  take history: Deque<Records>,
) {
  // It only ever adds files.
  claim never uses files except [io.make_folders, io.lock, io.list_names, io.save_new]

  io.make_folders(folder)
  _lock = io.lock("{folder}/")
  if not io.list_names(folder).is_empty() { fail NotEmpty {} }

  for index, contact in outcome.contacts {
    save_log(folder, instruments[index].name, logs[index], contact)
  }

  var text = List<u8>()
  timetable_csv.write(instruments, () => history.pop_front(), rows => text.extend(rows))
  io.save_new("{folder}/timetable.csv", text)
}

fn save_log(folder: Path, name: Str, take log: List<u8>, contact: Contact) {
  // The list comes first, so that a crash can't leave a partial log without it.
  if not contact.is_complete() {
    io.save_new("{folder}/{name}.missing", "{report.missing_ranges(contact).join("\n")}\n")
  }

  download = contact.download else return
  extension = if download.is_complete() { "log" } else { "partial" }
  for hole in download.unasked().items { log[hole.start..hole.end].fill(0) }
  io.save_new("{folder}/{name}.{extension}", log)
}
