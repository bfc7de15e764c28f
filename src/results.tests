import sim
import system { FakeDisk }

with Fs, Disk, FileInfo, FileControl = FakeDisk.new()

const names: List<Text> = ["a.partial", "timetable.csv", "z.log", "a.missing"]

data Stopped {}

// Each file holds its own name.
fn draft_all(drafts: Path) {
  for name in names { draft("{drafts}/{name}", add => add(name)) }
}

fn is_saved(name: Str) -> Bool { Fs.files.has("got/{name}") }

fn is_in_order() -> Bool {
  names.all(name => not is_saved(name) or Fs.files.get("got/{name}") == name.bytes)
    and (not is_saved("a.partial") or is_saved("a.missing"))
    and (not is_saved("timetable.csv") or names.all(name => is_saved(name)))
}

test "the drafts are saved, and nothing else is left" {
  save("got", draft_all)
  expect io.list_names("got") == names.sorted()
}

test "a collection that fails saves nothing" {
  expect save("got", drafts => {
    draft_all(drafts)
    if not names.is_empty() { fail Stopped {} }
  }) fails Stopped {}

  expect io.list_names("got").is_empty()
}

test "a folder of drafts that was there before is refused, and left as it is" {
  io.make_folders("got/unfinished")
  io.save("got/unfinished/a.log", "earlier")
  expect save("got", draft_all) fails Occupied {}
  expect io.list_names("got") == ["unfinished"] and io.list_names("got/unfinished") == ["a.log"]
  expect io.read_text("got/unfinished/a.log") == "earlier"
}

test "whatever fails, a file is whole, a partial log has its list, and the timetable is last" {
  always(is_in_order, () => {
    simulate(() => sim.with_crashes(() => {
      save("got", draft_all) catch _ { return }
      Disk.restart(Sim.below(9))
      expect is_saved("timetable.csv")
    }))

    Disk.restart(Sim.below(9))
  })
}
