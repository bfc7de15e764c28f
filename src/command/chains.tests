// Generated chains of visits, each of which goes on from the last.
import random
import server/scenarios { read_file, run_command, write_file }
import ./scenes { far, near, near_and_far, parse_holes, with_site, write_site }

// Returns the saved log's bytes, with none for each that's listed as missing.
fn saved_bytes(folder: Str, name: Str) -> List<u8?> {
  file = read_file("{folder}/{name}.log") else read_file("{folder}/{name}.partial") else ""
  var bytes = file.bytes.map(byte => some(byte))
  for (first, last) in parse_holes(read_file("{folder}/{name}.missing") else "") {
    bytes[first..(last else file.size - 1) + 1].fill(none)
  }

  bytes
}

fn files_in(folder: Str) -> List<Text?> {
  var files: List<Text?> = [read_file("{folder}/timetable.csv")]
  for name in ["near", "far"] {
    for kind in ["log", "partial", "missing"] { files.push(read_file("{folder}/{name}.{kind}")) }
  }

  files
}

fn is_part_of(part: [u8?], whole: [u8?]) -> Bool {
  if part.size > whole.size { return false }
  for offset, byte in part {
    if byte is not none and byte != whole[offset] { return false }
  }

  true
}

fn count_held(bytes: [u8?]) -> Int { bytes.count(byte => byte is not none) }

// Checks what a visit saved and reported of one log, and returns whether it's whole.
fn expect_resumed(visit: Int, name: Str, log: [u8], tail: Int?, report_text: Str) -> Bool {
  before = saved_bytes("v{visit - 1}", name)
  after = saved_bytes("v{visit}", name)
  present = log.map(byte => some(byte))
  timetable = read_file("v{visit}/timetable.csv") else panic("the visit was saved")
  rows = timetable.lines().map(line => line.split(',').list()).filter(cells => cells[0] == name)
  received = rows.sum(cells => cells[9].to_int() else panic("a row ends with a count"))
  is_heard = rows.any(cells => cells[5] != "")

  is_restarted = is_heard and not is_part_of(before, present)
  kept = if is_restarted { before[..0] } else { before[..] }
  expect report_text.contains("Restarted {name}:") == is_restarted
  expect is_part_of(kept, after) and count_held(after) == count_held(kept) + received
  expect if is_heard {
    after.size == log.size and is_part_of(after, present)
  } else {
    after == before
  }

  tail_start = max(log.size - (tail else log.size), 0)
  expect count_held(after.first_items(tail_start)) == count_held(kept.first_items(tail_start))

  row = report_text.lines().first_where(line => line.starts_with(name)) else panic("it's listed")
  expect row.words().list()[2..4].join(" ")
    == "{count_held(after).with_commas()} {received.with_commas()}"

  is_whole = is_heard and after == present
  has_tail = is_heard and after[tail_start..] == present[tail_start..]
  expect row.ends_with("tail only") == (has_tail and not is_whole)
  expect (read_file("v{visit}/{name}.log") is not none) == is_whole
  expect (read_file("v{visit}/{name}.missing") else "").ends_with("-\n") != is_heard
  is_whole
}

test "over a chain of visits, held bytes are kept and not fetched again, or else restarted" (
  seed: Int,
) with scenarios {
  var rng = random.new(seed), logs = [List<u8>(), List<u8>()]
  has_tails = each(false, true)
  with_site(near_and_far, () => {
    write_file("v0/timetable.csv", "")
    for visit in 1..=5 {
      for edit log in logs {
        match rng.below(8) {
          0 => log.truncate(rng.below(log.size + 1))
          1 if log.size > 0 => {
            at = rng.below(log.size)
            log[at] ^= 1
          }
          2 => {}
          else => log.extend(rng.bytes(rng.below(2000)).map(byte => byte / 2))
        }
      }

      write_site([near(logs[0]), far(logs[1])])
      earlier_files = files_in("v{visit - 1}")
      tail = if has_tails and rng.chance(0.8) { some(rng.between(1, 2000)) } else { none }
      tail_option = if tail is some(size) { " --tail {size}" } else { "" }
      result = run_command(
        [
          "site --resume v{visit - 1} --out v{visit} --seed {rng.below(1000)}{tail_option}",
          "--reach {rng.between(1000, 9000)} --ship-time {rng.between(1, 90)}s",
          "--frames {rng.between(1, 8)} --loss {rng.below(30)} --bit-errors {rng.below(1000)}",
        ].join(" ")
      )

      are_whole = [
        expect_resumed(visit, "near", logs[0], tail, result.stdout),
        expect_resumed(visit, "far", logs[1], tail, result.stdout),
      ]

      expect result.exit_code == if are_whole.has(false) { 1 } else { 0 }
      expect result.stdout.contains(" 0 lost to collisions")
      expect files_in("v{visit - 1}") == earlier_files
    }
  })
}
