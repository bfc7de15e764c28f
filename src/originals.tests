import file_details
import system { FakeDisk, FileTime }
import ./spans { Span }

with Fs, Disk, FileInfo, FileControl = FakeDisk.new()

fn log_of(size: Size) -> List<u8> { List.filled_by(size, i => u8(1 + i % 251)) }

fn Original.contents(self, holes: [Span]) -> List<u8> {
  var contents = List<u8>(), missing = Spans()
  for hole in holes { missing.add(hole) }
  @read(missing, chunk => contents.extend(chunk))
  contents
}

test "a log is read with zeros in its holes, wherever its chunks end" {
  size = each(10, chunk_size, chunk_size + 1, 2 * chunk_size, 3 * chunk_size + 5)
  edges: List<Int> =
    each([], [0, size], [1, size - 1], [0, 2, size / 2, size / 2 + 1, size - 2, size])
  holes = edges.chunks(2).map(pair => Span { start: pair[0], end: pair[1] })
  var expected = log_of(size)
  io.save("a.log", expected)
  for hole in holes { expected[hole.start..hole.end].fill(0) }

  original = Original.open("a.log")
  expect original.size() == size and original.contents(holes) == expected
}

test "a log that's added to during a run is collected as it was at the start" {
  log = log_of(each(10, 2 * chunk_size + 1))
  io.save("a.log", log)
  original = Original.open("a.log")
  io.open_to_write("a.log").add("more")
  expect original.contents([]) == log
}

fn touch(path: Path) {
  file_details.set_times(path, FileTime.from_seconds(1), FileTime.from_seconds(1))
}

// An append looks like this too, between setting the file's time and setting its size.
test "a log that's touched during a run is still collected" {
  log = log_of(each(10, 2 * chunk_size + 1))
  original = opened("a.log", log)
  touch("a.log")
  expect original.contents([]) == log
}

test "a large log that's cut, replaced or removed during a run is refused" {
  io.save("a.log", log_of(2 * chunk_size))
  original = Original.open("a.log")
  match each(0..3) {
    0 => io.open_to_write("a.log").resize(chunk_size)
    1 => io.save("a.log", log_of(3 * chunk_size))
    else => io.remove("a.log")
  }

  expect original.check() fails Unreadable { .. }
}

test "a large log that's rewritten with a longer one while it's copied is refused" {
  io.save("a.log", "old!".repeat(chunk_size))
  original = Original.open("a.log")
  expect original.read(Spans(), _ => {
    io.open_to_write("a.log").write_at(0, "newer".repeat(chunk_size))
  }) fails Unreadable { .. }
}

test "a large log that's replaced while it's copied is refused, though by the same bytes" {
  log = log_of(2 * chunk_size)
  original = opened("a.log", log)
  expect original.read(Spans(), _ => io.save("a.log", log)) fails Unreadable { .. }
}

// One byte is written, before the copy or between its chunks, and the log may then change its size.
test "a large log is refused just if it's cut or altered, and is otherwise copied as it was" {
  size = 2 * chunk_size + 5
  changed_at = each(0, chunk_size - 1, chunk_size, size - 1, size)
  new_size = each(size - 1, size, size + 1, 2 * size)
  copied_by_then = each(0, chunk_size, 2 * chunk_size, size)
  is_intact = changed_at == size and new_size >= size

  log = log_of(size)
  io.save("a.log", log)
  original = Original.open("a.log")
  var copied = List<u8>()
  if copied_by_then == 0 { tamper(changed_at, new_size) }
  original.read(Spans(), chunk => {
    copied.extend(chunk)
    if copied.size == copied_by_then { tamper(changed_at, new_size) }
  }) catch Unreadable(_) {
    expect not is_intact
    return
  }

  expect is_intact and copied == log
}

fn tamper(changed_at: Size, new_size: Size) {
  file = io.open_to_write("a.log")
  file.write_at(changed_at, "\0")
  file.resize(new_size)
  touch("a.log")
}

fn opened(path: Path, contents: [u8]) -> Original {
  io.save(path, contents)
  Original.open(path)
}

test "a log continues a copy unless it's shorter, or differs outside the copy's holes" {
  size = each(10, chunk_size, chunk_size + 1, 2 * chunk_size + 5)
  log_size = each(size - 1, size, size + chunk_size)
  hole = Span { start: size - 8, end: size - 3 }
  changed_at = each(0, hole.start - 1, hole.start, hole.end - 1, hole.end, size - 1, size)
  var log = log_of(log_size), holes = Spans()
  if changed_at < log_size { log[changed_at] = 0 }
  holes.add(hole)

  expect opened("a.log", log).continues(opened("a.partial", log_of(size)), holes)
    == (log_size >= size and (hole.start <= changed_at < hole.end or changed_at == size))
}
