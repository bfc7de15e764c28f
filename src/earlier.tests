import file_details
import system { FakeDisk }
import ./spans { Span }

with Fs, Disk, FileInfo, FileControl = FakeDisk.new()

fn save_visit(files: [(Str, Str)]) {
  io.remove_tree("v1")
  io.make_folders("v1")
  io.save("v1/timetable.csv", "")
  for (name, contents) in files { io.save("v1/{name}", contents) }
}

fn held_in(files: [(Str, Str)]) -> Held? {
  save_visit(files)
  Visit.open("v1").log_of("a", :in_memory([]))?.held
}

fn refusal(files: [(Str, Str)]) -> Text {
  _ = held_in(files) catch Invalid(fault) { return fault.message }
  "accepted"
}

test "all of a whole log is held, and what isn't listed of a partial one" {
  expect held_in([("a.log", "abcde")]) == Held(5, Spans())

  held = held_in([("a.partial", "a\0\0d\0"), ("a.missing", "1-2\n4-\n")])
  expect held?.size == 5
  expect held?.holes.items == [Span { start: 1, end: 3 }, Span { start: 4, end: 5 }]
}

test "nothing is held of an instrument that was never heard, and other files are ignored" {
  expect held_in([("a.missing", "0-\n")]) is none
  expect held_in([("b.partial", "x"), ("a.txt", "x")]) is none
}

test "files that no visit saves together are refused by name" {
  whole = ("a.log", "ab")
  partial = ("a.partial", "ab")
  list = ("a.missing", "0-\n")
  expect refusal([whole, partial]) == "v1/a.log: can't be beside v1/a.partial"
  expect refusal([whole, list]) == "v1/a.log: can't be beside v1/a.missing"
  expect refusal([partial]) == "v1/a.partial: needs v1/a.missing beside it"
  expect refusal([partial, ("a.missing", "1-2\n")])
    == "v1/a.missing: a range is past the end of the partial log"
  for text in ["", "1-\n", "0-0\n", "0-\n0-\n"] {
    expect refusal([("a.missing", text)])
      == "v1/a.missing: has to be just 0-, since there's no v1/a.partial"
  }
}

test "a folder without a timetable is refused" {
  expect Visit.open("v1") fails io.Error { path: "v1", .. }

  io.make_folders("v1/{each("unfinished", "timetable.csv")}")
  expect Visit.open("v1") fails Invalid {
    message: "v1/timetable.csv: no such file, so this isn't a finished visit",
  }
}

test "a file that's there, but can't be read, isn't taken to be absent" {
  name = each("a.log", "a.partial", "a.missing")
  save_visit(if name == "a.log" { [] } else { [("a.partial", "ab"), ("a.missing", "1-\n")] })
  path: Path = "v1/{name}"
  io.remove(path)
  match each(0..3) {
    0 => io.make_folders(path)
    1 => file_details.make_symlink("nowhere", path)
    else => {
      io.save(path, "1-\n")
      Fs.denied = [path.display()]
    }
  }

  _ = Visit.open("v1").log_of("a", :in_memory([])) catch io.Error(error) {
    expect error.path == path.display()
    return
  }

  expect false
}
