// Saves a collection, in the format of saved_folder.stet. Each file is drafted in a subfolder while
// the collection runs, and moved into place after it.
import io
import ./contact { Contact }
import ./instrument { Instrument }
import ./ledger { Records }
import ./missing
import ./originals { Original }
import ./saved_folder { FileKind, log_file, stage_of, timetable_file }
import ./spans { Spans }
import ./timetable_csv
import ./voyage { Outcome }

// The folder isn't empty, or a file is in its way.
pub data Occupied {}

// Calls `collect` with a folder for drafts, and saves them unless it fails. `folder` has to be
// empty, so that no file of another collection can pass for part of this one.
pub fn save<T: Owned, E>(folder: Path, collect: fn(Path) -> T fails E | io.Error | Occupied) -> T {
  // It never replaces a file.
  claim never uses files except [
    io.make_folders,
    io.lock,
    io.list_names,
    io.rename_new,
    io.sync,
    io.remove_tree,
    collect,
  ]

  // All that it removes is the folder of drafts. It has made that itself, after locking the folder
  // above and finding it empty.
  claim before io.remove_tree(path, _) {
    path == drafts_in(folder) and io.make_folders(path) returned _
  }

  claim before io.make_folders(path, _) {
    path == folder
      or any io.list_names(listed) returned names { listed == folder and names.is_empty() }
  }

  claim before io.remove_tree(_, _) {
    any io.list_names(listed) returned names { listed == folder and names.is_empty() }
  }

  claim before io.list_names(_) { io.lock(lock_of(folder)) returned _ }

  io.make_folders(folder) catch io.Error { reason: :not_folder, .. } { fail Occupied {} }
  _lock = io.lock(lock_of(folder))
  if not io.list_names(folder).is_empty() { fail Occupied {} }

  io.make_folders(drafts_in(folder))
  collected = {
    drafted = collect(drafts_in(folder))
    publish(folder)
    drafted
  } catch e {
    discard(folder) catch _ {}  // The first failure is the one to report.
    fail e
  }

  discard(folder)
  collected
}

fn lock_of(folder: Path) -> Path { "{folder}/" }

fn drafts_in(folder: Path) -> Path { "{folder}/unfinished" }

fn discard(folder: Path) { io.remove_tree(drafts_in(folder)) }

fn publish(folder: Path) {
  drafts = drafts_in(folder)
  names = io.list_names(drafts).sorted_by(name => stage_of(name))
  for together in names.chunks_by(name => stage_of(name)) {
    for name in together {
      io.rename_new("{drafts}/{name}", "{folder}/{name}", durable: false)
    }

    io.sync(folder)
  }
}

pub fn draft_log(drafts: Path, instrument: Instrument, contact: Contact) {
  proved require contact.is_settled()

  // Only a log that has every byte is named as a whole one.
  claim before draft(path, _) {
    path == log_file(drafts, instrument.name, :missing)
      or path == log_file(drafts, instrument.name, :partial)
      or contact.has_every_byte()
  }

  // Whatever was collected gets its file, and so does the list of what wasn't.
  claim if succeeds {
    if contact.has_every_byte() {
      has_drafted(log_file(drafts, instrument.name, :whole))
    } else {
      has_drafted(log_file(drafts, instrument.name, :missing))
        and ((contact.download is none and instrument.saved is none)
          or has_drafted(log_file(drafts, instrument.name, :partial)))
    }
  }

  // Just the bytes that never came are left out of the copy. If the instrument was heard, even its
  // held bytes are copied from its present log, so two logs can't be mixed.
  claim before Original.read(source, holes, _) {
    if contact.download is some(download) {
      identical(source, instrument.log)
        and every offset in 0..Int(download.size) { holes.has(offset) != download.has_byte(offset) }
    }
  }

  // If it wasn't, the copy is of the earlier file, with the same holes.
  claim before draft_copy(_, source, holes) {
    if contact.download is none {
      instrument.saved is some(saved)
        and identical(saved.file, source)
        and holes == contact.held.holes
    }
  }

  if not contact.is_complete() {
    list = missing.format(missing.ranges_of(contact))
    draft(log_file(drafts, instrument.name, :missing), add => add(list))
  }

  if contact.download is some(download) {
    kind: FileKind = if download.is_complete() { :whole } else { :partial }
    draft_copy(log_file(drafts, instrument.name, kind), instrument.log, download.missing())
  } else {
    instrument.log.check()
    if instrument.saved is some(saved) {
      draft_copy(log_file(drafts, instrument.name, :partial), saved.file, contact.held.holes)
    }
  }
}

fn draft_copy(path: Path, source: Original, holes: Spans) {
  claim before Original.read(copied, blanked, _) { identical(copied, source) and blanked == holes }

  draft(path, add => source.read(holes, add))
}

spec fn has_drafted(file: Path) -> Bool {
  any draft(path, _) returned _ { path == file }
}

pub fn draft_timetable(drafts: Path, instruments: [Instrument], next: fn(edit Records) -> Bool) {
  draft(timetable_file(drafts), add => timetable_csv.write(instruments, next, add))
}

pub fn draft<E>(path: Path, fill: fn(fn([u8]) fails io.Error) fails E | io.Error) {
  // It only writes to a file that it has just made.
  claim never uses files except [io.create_new, io.File.write_at, io.File.sync, fill]

  file = io.create_new(path, replacing: none)
  var size = 0
  fill(bytes => {
    file.write_at(size, bytes)
    size += bytes.size
  })

  file.sync()
}
