// These tests run the real main on a simulated machine.
import random
import server/scenarios {
  CommandResult, check_concurrent, read_file, read_file_bytes, remove_file, run_command,
  start_command, write_file,
}

const near_log: Text = "near\n".repeat(400)
const far_log: Text = "far!\n".repeat(1000)

// With no drift and no noise, nothing depends on the seed.
const calm = "--drift 0 --loss 0 --bit-errors 0"

// An instrument's row in the list, and its log.
data Mooring { name: Text, place: Text, log: List<u8> }

fn moored(name: Str, place: Str, log: [u8]) -> Mooring { Mooring { name, place, log } }

// These two are 1 and 3 seconds from the ship.
fn near(log: [u8]) -> Mooring { moored("near", "1200,0,900", log) }

fn far(log: [u8]) -> Mooring { moored("far", "0,-3600,2700", log) }

fn ridge(log: [u8]) -> Mooring { moored("ridge", "0,0,3000", log) }

fn vent(log: [u8]) -> Mooring { moored("vent", "4000,0,3000", log) }

fn shelf(log: [u8]) -> Mooring { moored("shelf", "0,0,1500", log) }

const near_and_far: List<Mooring> = [near(near_log), far(far_log)]

fn write_site(moorings: [Mooring]) {
  rows = moorings.map(mooring => "{mooring.name},{mooring.place}\n")
  write_file("site/instruments.csv", "name,east,north,depth\n{rows.join("")}")
  for mooring in moorings { write_file("site/{mooring.name}.log", mooring.log) }
}

fn with_site(moorings: [Mooring], scene: fn()) {
  scenarios.run(main, autostart: false, files: [], () => {
    write_site(moorings)
    scene()
  })
}

// The folder v1 is a finished visit, which has no logs until the scene writes them.
fn with_earlier_visit(moorings: [Mooring], scene: fn()) {
  with_site(moorings, () => {
    write_file("v1/timetable.csv", "")
    scene()
  })
}

fn refusal(message: Str) -> CommandResult {
  CommandResult { exit_code: 2, stderr: "timetable: {message}\n" }
}

test "a whole collection" with scenarios {
  with_site(near_and_far, () => {
    expect run_command("site {calm}") == CommandResult {
      stdout: """
        instrument  range (m)  collected  log size  state
        near            1,500      2,000     2,000  complete
        far             4,500      5,000     5,000  complete

        32 packets, up to 5 in the water at once, 0 lost to collisions
        Ship time used: 0:00:32

        Time to collect 7,000 bytes
          by the timetable  0:00:32
          one at a time     0:01:32
          time saved        0:01:00 (65%)

        """,
    }
  })
}

test "what time or reach leaves out is listed, and the exit code is 1" with scenarios {
  with_site(near_and_far, () => {
    expect run_command("site {calm} --reach 4000 --tries 1 --ship-time 14s") == CommandResult {
      exit_code: 1,
      stdout: """
        instrument  range (m)  collected  log size  state
        near            1,500      1,536     2,000  out of time
        far                 ?          0         ?  given up

        Missing from near: bytes 1536-1999
        Missing from far: bytes 0-

        9 packets, up to 2 in the water at once, 0 lost to collisions
        Ship time used: 0:00:14

        Time to collect 1,536 bytes
          by the timetable  0:00:14
          one at a time     0:00:17
          time saved        0:00:03 (19%)

        """,
    }
  })
}

test "calls that nobody hears are still counted as in the water" with scenarios {
  with_site(near_and_far, () => {
    expect run_command("site --reach 100").stdout.contains("20 packets, up to 1 in the water")
  })
}

test "a timetable that loses less than a second doesn't call that a saving" with scenarios {
  with_site([moored("near", "0,0,30", near_log)], () => {
    expect run_command("site {calm} --frames 64").stdout
      .ends_with("  time lost         0:00:00 (8%)\n")
  })
}

test "each option changes the collection, and the same ones repeat it" with scenarios {
  with_site(near_and_far, () => {
    usual = run_command("site")
    expect usual.exit_code == 0 and run_command("site") == usual
    for option in [
      "--drift 5", "--actual-drift 5", "--echo 1s", "--bit-rate 300", "--frames 1", "--loss 30",
      "--bit-errors 900", "--seed 2",
    ] {
      changed = run_command("site {option}")
      expect changed.exit_code == 0 and changed.stdout != usual.stdout
    }
  })
}

test "the planner allows for the stated drift, and isn't told the actual one" with scenarios {
  with_site(near_and_far, () => {
    expect run_command("site --frames 1 --drift 15").stdout.contains(" 0 lost to collisions")
    expect not run_command("site --frames 1 --drift 0 --actual-drift 15").stdout
      .contains(" 0 lost to collisions")
  })
}

fn main_that_prints_echoes() -> u8 {
  options = cli.read<Options>("timetable") catch _ { return 2 }
  job = read_job(options) catch _ { return 2 }
  Console.print("{job.settings.conditions.echo} {job.water.echo}")
  0
}

test "the planner and the sea both have the stated echo" with scenarios {
  scenarios.run(main_that_prints_echoes, autostart: false, files: [], () => {
    write_site(near_and_far)
    expect run_command("site --echo 500ms") == CommandResult { stdout: "500000 500000\n" }
  })
}

test "a number out of range is refused" with scenarios {
  with_site(near_and_far, () => {
    expect run_command("site --drift 16")
      == refusal("--drift: has to be from 0 to 15 metres a second (see --help)")
    for option in [
      "--drift NaN",
      "--actual-drift=-1",
      "--ship-time 0s",
      "--echo 61s",
      "--reach 0",
      "--bit-rate 0",
      "--frames 65",
      "--tries 0",
      "--loss 101",
      "--bit-errors 500001",
    ] {
      result = run_command("site {option}")
      expect result.exit_code == 2 and result.stdout == ""
    }
  })
}

test "a site that can't be used is refused" with scenarios {
  with_site(near_and_far, () => {
    expect run_command("nowhere") == refusal("nowhere/instruments.csv: no such file or folder")

    remove_file("site/far.log")
    expect run_command("site") == refusal("site/far.log: no such file or folder")

    write_site([moored("near", "0,0,-5", near_log)])
    expect run_command("site")
      == refusal("instruments.csv: depth: has to be from 0 to 12000 metres, on line 2")
  })
}

test "whole logs are saved under their own names" with scenarios {
  with_site(near_and_far, () => {
    expect run_command("site --out got").exit_code == 0
    expect read_file("got/near.log") == near_log and read_file("got/far.log") == far_log
    expect read_file("got/near.missing") is none and read_file("got/near.partial") is none
  })
}

test "a log with holes is saved under another name, with a list of them" with scenarios {
  with_site(near_and_far, () => {
    expect run_command("site {calm} --reach 4000 --tries 1 --ship-time 14s -o got").exit_code == 1
    expect read_file("got/near.partial") == near_log[..1536] + "\0".repeat(464)
    expect read_file("got/near.missing") == "1536-1999\n" and read_file("got/far.missing") == "0-\n"
    for name in ["near.log", "far.log", "far.partial"] { expect read_file("got/{name}") is none }
  })
}

// Checks one log's files against its original, and returns whether it was saved as whole.
fn expect_saved(name: Str, log: Str) -> Bool {
  whole = read_file("got/{name}.log")
  partial = read_file("got/{name}.partial")
  match read_file("got/{name}.missing") {
    none => expect whole == log and partial is none
    some("0-\n") => expect whole is none and partial is none
    some(holes) => expect whole is none and partial == with_holes(log, holes)
  }

  whole is not none
}

// Returns each hole's first and last offsets. The tests read a list for themselves, so that they
// don't share a mistake with src/missing.stet.
fn parse_holes(list: Str) -> List<(Int, Int?)> {
  list.lines().map(hole => {
    ends = hole.split('-').map(offset => offset.to_int())
    (ends[0] else panic("a hole has a start"), ends[1])
  })
}

fn with_holes(log: Str, holes: Str) -> Text {
  var bytes = copy log.bytes
  for (first, last) in parse_holes(holes) {
    bytes[first..(last else panic("a hole has two offsets")) + 1].fill(0)
  }

  bytes.into_text() else panic("the logs are ASCII")
}

test "whatever the options, nothing collides, and the files and the exit code are true" (seed: Int)
    with scenarios {
  var rng = random.new(seed)
  logs = List.filled_by(2, i => "{i}-record".repeat([0, 1, 500, 10_000][rng.below(4)]))
  options = [
    "--seed {rng.below(1000)} --drift {rng.below(16)} --echo {rng.below(500)}ms",
    "--reach {rng.between(3000, 9000)} --ship-time {rng.between(1, 900)}s",
    "--loss {rng.below(30)} --bit-errors {rng.below(1000)}",
  ].join(" ")

  with_site([near(logs[0]), far(logs[1])], () => {
    result = run_command("site --out got {options}")
    are_whole = [expect_saved("near", logs[0]), expect_saved("far", logs[1])]
    expect result.exit_code == if are_whole.has(false) { 1 } else { 0 }
    expect result.stdout.contains(" 0 lost to collisions")
  })
}

test "the timetable has each exchange, with its window and what came of it" with scenarios {
  with_site(near_and_far, () => {
    expect run_command("site {calm} --reach 4000 --tries 1 --ship-time 11s -o got").exit_code == 1
    expect read_file("got/timetable.csv") == """
      instrument,send,hold,window_start,window_end,heard,range_age,margin,asked,received
      near,0.000000,0.050000,0.110000,5.503336,2.110000,,5.333336,0,0
      far,2.220002,0.050000,2.330002,7.723338,,,5.333336,0,0
      near,7.773340,0.020000,9.863338,10.830009,9.863340,6.688340,0.000004,512,512

      """
  })
}

test "neither the originals nor an earlier collection is overwritten" with scenarios {
  with_site(near_and_far, () => {
    expect run_command("site --out got").exit_code == 0
    for folder in ["site", "got"] {
      expect run_command("site --ship-time 20s --out {folder}")
        == refusal("--out has to be a new or empty folder")
      expect read_file("{folder}/far.log") == far_log and read_file("{folder}/far.missing") is none
    }
  })
}

test "a file at, above or below --out gets it refused as a bad option, and is kept" with scenarios {
  in_the_way = each("a", "a/b", "a/b/c", "a/b/c/d", "a/b/c/d/e")
  out = each("a/b/c", "a/b/c/")
  with_site(near_and_far, () => {
    write_file(in_the_way, "mine")
    expect run_command("site --out {out}") == refusal("--out has to be a new or empty folder")
    expect read_file(in_the_way) == "mine"
  })
}

test "two collections into one folder aren't mixed" with scenarios {
  with_site(
    near_and_far,
    () => check_concurrent("site --out got", "site --out got --ship-time 20s"),
  )
}

test "a full disk is reported, and leaves no log that looks whole" with scenarios {
  with_site(near_and_far, () => {
    scenarios.set_disk_fault(:full)
    result = run_command("site --out got")
    expect result.exit_code == 3 and result.stderr.starts_with("timetable: got")
    expect read_file("got/near.log") is none
  })
}

test "a reader that goes away ends the tool with 141" with scenarios {
  with_site(near_and_far, () => {
    process = start_command("site")
    process.close_output()
    expect process.wait_for_exit(1m) == 141
  })
}

test "a collection of many legs is saved whole, while the baseline keeps pace" with scenarios {
  with_site(near_and_far, () => {
    long_log = "0123456789\n".repeat(20_000)
    write_file("site/far.log", long_log)
    result = run_command("site --frames 1 --out got")
    expect result == run_command("site --frames 1")
    expect result.stdout.ends_with("  time saved        6:42:17 (94%)\n")
    expect read_file("got/near.log") == near_log and read_file("got/far.log") == long_log
    expect read_file("got/timetable.csv")?.count("\n") == 3982
  })
}

// No known site has a collision within its stated drift, so this stands in for one.
fn main_with_both_watches() -> u8 {
  options = cli.read<Options>("timetable") catch _ { return 2 }
  job = read_job(options) catch _ { return 2 }
  (first, first_baseline) = collect_and_save(job, :at_once, "at_once") catch _ { return 3 }
  (second, second_baseline) = collect_and_save(job, :later, "later") catch _ { return 3 }
  is_same = first.tally == second.tally and first_baseline == second_baseline
  if is_same and first.tally.collisions > 0 { 0 } else { 1 }
}

test "a collision that's found late starts the collection again" with scenarios {
  scenarios.run(main_with_both_watches, autostart: false, files: [], () => {
    write_site(near_and_far)
    expect run_command("site --frames 1 --drift 0 --actual-drift 15") == CommandResult {}
    expect read_file("later/timetable.csv") == read_file("at_once/timetable.csv")
    expect read_file("later/far.log") == far_log
  })
}

fn numbered(size: Size) -> Text {
  List.filled_by(100, n => "{n.zero_pad(3)}\n").join("")[..size]
}

test "a second visit fetches a log's growth, and the logs that the first didn't" with scenarios {
  with_earlier_visit([ridge(numbered(16)), vent("ok\n"), shelf("12.5\n")], () => {
    write_file("v1/ridge.log", numbered(12))
    write_file("v1/vent.missing", "0-\n")
    write_file("v1/gone.partial", "ignored\n")
    expect run_command("site --resume v1 {calm}") == CommandResult {
      stdout: """
        instrument  range (m)  collected  new  log size  state
        ridge           3,000         16    4        16  complete
        vent            5,000          3    3         3  complete
        shelf           1,500          5    5         5  complete

        12 packets, up to 3 in the water at once, 0 lost to collisions
        Ship time used: 0:00:20

        Time to collect 12 bytes
          by the timetable  0:00:20
          one at a time     0:00:27
          time saved        0:00:07 (24%)

        """,
    }
  })
}

test "a second visit fills holes at any offsets" with scenarios {
  holes = "10-73\n130-193\n"
  with_earlier_visit([ridge(numbered(278))], () => {
    write_file("v1/ridge.partial", with_holes(numbered(256), holes))
    write_file("v1/ridge.missing", holes)
    expect run_command("site --resume v1 {calm} --frames 1") == CommandResult {
      stdout: """
        instrument  range (m)  collected  new  log size  state
        ridge           3,000        278  150       278  complete

        8 packets, up to 3 in the water at once, 0 lost to collisions
        Ship time used: 0:00:09

        Time to collect 150 bytes
          by the timetable  0:00:09
          one at a time     0:00:17
          time saved        0:00:08 (47%)

        """,
    }
  })
}

test "an instrument whose whole log is held is only called" with scenarios {
  with_earlier_visit([ridge(numbered(12))], () => {
    write_file("v1/ridge.log", numbered(12))
    expect run_command("site --resume v1 {calm}") == CommandResult {
      stdout: """
        instrument  range (m)  collected  new  log size  state
        ridge           3,000         12    0        12  complete

        2 packets, up to 1 in the water at once, 0 lost to collisions
        Ship time used: 0:00:04

        No bytes were collected, so there's no time saved.

        """,
    }
  })
}

test "a log that differs in a held byte is restarted" with scenarios {
  with_earlier_visit([ridge("000\n901\n002\n003\n")], () => {
    write_file("v1/ridge.log", numbered(12))
    expect run_command("site --resume v1 {calm}") == CommandResult {
      stdout: """
        instrument  range (m)  collected  new  log size  state
        ridge           3,000         16   16        16  complete

        Restarted ridge: its log has changed since the earlier visit

        4 packets, up to 1 in the water at once, 0 lost to collisions
        Ship time used: 0:00:08

        Time to collect 16 bytes
          by the timetable  0:00:08
          one at a time     0:00:08
          time saved        0:00:00 (0%)

        """,
    }
  })
}

test "a log that's shorter than its earlier file is restarted" with scenarios {
  with_earlier_visit([ridge(numbered(12))], () => {
    write_file("v1/ridge.partial", with_holes(numbered(20), "8-19"))
    write_file("v1/ridge.missing", "8-19\n")
    expect run_command("site --resume v1 {calm} --ship-time 6s --reach 3500") == CommandResult {
      exit_code: 1,
      stdout: """
        instrument  range (m)  collected  new  log size  state
        ridge           3,000          0    0        12  out of time

        Restarted ridge: its log has changed since the earlier visit
        Missing from ridge: bytes 0-11

        2 packets, up to 1 in the water at once, 0 lost to collisions
        Ship time used: 0:00:04

        No bytes were collected, so there's no time saved.

        """,
    }
  })
}

test "unheard instruments pass their held bytes on to a third visit" with scenarios {
  with_earlier_visit([ridge(numbered(24)), vent("abcdefghi\n"), shelf("replaced\n")], () => {
    write_file("v1/ridge.log", numbered(12))
    write_file("v1/vent.partial", "abcdefg\0\0\0")
    write_file("v1/vent.missing", "7-9\n")
    write_file("v1/shelf.partial", "ab\0\0efghi\n")
    write_file("v1/shelf.missing", "2-3\n")
    expect run_command("site --resume v1 {calm} --reach 100 --tries 1 --out v2") == CommandResult {
      exit_code: 1,
      stdout: """
        instrument  range (m)  collected  new  log size  state
        ridge               ?         12    0         ?  given up
        vent                ?          7    0         ?  given up
        shelf               ?          8    0         ?  given up

        Missing from ridge: bytes 12-
        Missing from vent: bytes 7-
        Missing from shelf: bytes 2-3, 10-

        3 packets, up to 1 in the water at once, 0 lost to collisions
        Ship time used: 0:00:01

        No bytes were collected, so there's no time saved.

        """,
    }

    expect read_file("v2/shelf.partial") == "ab\0\0efghi\n"
    write_site([ridge(numbered(24)), vent("abcdefghi\n")])
    expect run_command("site --resume v2 {calm}") == CommandResult {
      stdout: """
        instrument  range (m)  collected  new  log size  state
        ridge           3,000         24   12        24  complete
        vent            5,000         10    3        10  complete

        8 packets, up to 2 in the water at once, 0 lost to collisions
        Ship time used: 0:00:18

        Time to collect 15 bytes
          by the timetable  0:00:18
          one at a time     0:00:22
          time saved        0:00:04 (19%)

        """,
    }
  })
}

test "an earlier visit that can't be used is refused, and nothing is saved" with scenarios {
  with_earlier_visit([ridge(numbered(24))], () => {
    write_file("v1/ridge.partial", with_holes(numbered(12), "8-11"))
    write_file("v1/ridge.missing", "8-12\n")
    expect run_command("site --resume v1 --out v2")
      == refusal("v1/ridge.missing: a range is past the end of the partial log")
    expect run_command("site --resume v0 --out v2") == refusal("v0: no such file or folder")
    expect run_command("site --resume site --out v2")
      == refusal("site/timetable.csv: no such file, so this isn't a finished visit")
    expect run_command("site --resume v2") == refusal("v2: no such file or folder")
  })
}

test "nothing is saved inside the earlier visit's folder" with scenarios {
  with_earlier_visit([ridge(numbered(24))], () => {
    for out in ["v1", "v1/ridge.log", "./v1/a/b"] {
      expect run_command("site --resume v1 --out {out}")
        == refusal("--out has to be a new or empty folder outside v1")
    }

    expect run_command("site --resume v1 --out v10").exit_code == 0
  })
}

test "a tail is saved with a hole before it, which a longer tail and then none fill"
    with scenarios {
  instruments = [ridge(numbered(16)), vent("ok\n"), shelf("12.5\n")]
  with_site(instruments, () => {
    expect run_command("site --tail 5 --out v1 {calm}") == CommandResult {
      exit_code: 1,
      stdout: """
        instrument  range (m)  collected  log size  state
        ridge           3,000          5        16  tail only
        vent            5,000          3         3  complete
        shelf           1,500          5         5  complete

        Missing from ridge: bytes 0-10

        12 packets, up to 3 in the water at once, 0 lost to collisions
        Ship time used: 0:00:20

        Time to collect 13 bytes
          by the timetable  0:00:20
          one at a time     0:00:27
          time saved        0:00:07 (24%)

        """,
    }

    expect read_file("v1/ridge.partial") == "\0".repeat(11) + "\n003\n"
    expect read_file("v1/ridge.missing") == "0-10\n" and read_file("v1/ridge.log") is none
    expect read_file("v1/vent.log") == "ok\n" and read_file("v1/shelf.log") == "12.5\n"
    expect run_command("site --resume v1 --tail 15 --out v2 {calm}") == CommandResult {
      exit_code: 1,
      stdout: """
        instrument  range (m)  collected  new  log size  state
        ridge           3,000         15   10        16  tail only
        vent            5,000          3    0         3  complete
        shelf           1,500          5    0         5  complete

        Missing from ridge: bytes 0-0

        8 packets, up to 1 in the water at once, 0 lost to collisions
        Ship time used: 0:00:18

        Time to collect 10 bytes
          by the timetable  0:00:18
          one at a time     0:00:18
          time saved        0:00:00 (0%)

        """,
    }

    expect run_command("site --resume v2 {calm}") == CommandResult {
      stdout: """
        instrument  range (m)  collected  new  log size  state
        ridge           3,000         16    1        16  complete
        vent            5,000          3    0         3  complete
        shelf           1,500          5    0         5  complete

        8 packets, up to 1 in the water at once, 0 lost to collisions
        Ship time used: 0:00:17

        Time to collect 1 byte
          by the timetable  0:00:17
          one at a time     0:00:18
          time saved        0:00:01 (0%)

        """,
    }
  })
}

test "a tail's frames are counted from its own first byte" with scenarios {
  with_site([ridge(numbered(300))], () => {
    expect run_command("site --tail 128 --frames 1 {calm}") == CommandResult {
      exit_code: 1,
      stdout: """
        instrument  range (m)  collected  log size  state
        ridge           3,000        128       300  tail only

        Missing from ridge: bytes 0-171

        6 packets, up to 2 in the water at once, 0 lost to collisions
        Ship time used: 0:00:09

        Time to collect 128 bytes
          by the timetable  0:00:09
          one at a time     0:00:13
          time saved        0:00:04 (32%)

        """,
    }
  })
}

test "a tail that time cuts short is out of time, and holes that touch are joined" with scenarios {
  instruments = [shelf(numbered(300)), vent(numbered(250))]
  with_site(instruments, () => {
    expect run_command("site --tail 200 --frames 1 --ship-time 14s {calm}") == CommandResult {
      exit_code: 1,
      stdout: """
        instrument  range (m)  collected  log size  state
        shelf           1,500         64       300  out of time
        vent            5,000          0       250  out of time

        Missing from shelf: bytes 0-99, 164-299
        Missing from vent: bytes 0-249

        6 packets, up to 1 in the water at once, 0 lost to collisions
        Ship time used: 0:00:11

        Time to collect 64 bytes
          by the timetable  0:00:11
          one at a time     0:00:11
          time saved        0:00:00 (0%)

        """,
    }
  })
}

test "a tail changes nothing for an unheard instrument or an empty log" with scenarios {
  instruments = [ridge(numbered(16)), moored("far", "9000,0,3000", numbered(16)), shelf("")]
  with_site(instruments, () => {
    expect run_command("site --tail 4 {calm}") == CommandResult {
      exit_code: 1,
      stdout: """
        instrument  range (m)  collected  log size  state
        ridge           3,000          4        16  tail only
        far                 ?          0         ?  given up
        shelf           1,500          0         0  complete

        Missing from ridge: bytes 0-11
        Missing from far: bytes 0-

        16 packets, up to 1 in the water at once, 0 lost to collisions
        Ship time used: 0:01:59

        Time to collect 4 bytes
          by the timetable  0:00:43
          one at a time     0:00:43
          time saved        0:00:00 (0%)

        """,
    }
  })
}

test "the longest tail is the whole log" with scenarios {
  with_site([ridge(numbered(16))], () => {
    expect run_command("site --tail 4294967295 {calm}") == CommandResult {
      stdout: """
        instrument  range (m)  collected  log size  state
        ridge           3,000         16        16  complete

        4 packets, up to 1 in the water at once, 0 lost to collisions
        Ship time used: 0:00:08

        Time to collect 16 bytes
          by the timetable  0:00:08
          one at a time     0:00:08
          time saved        0:00:00 (0%)

        """,
    }
  })
}

test "a tail that isn't a whole number from 1 to 4294967295 is refused by name" with scenarios {
  with_site(near_and_far, () => {
    for bytes in ["0", "-1", "4294967296"] {
      expect run_command("site --tail {bytes}")
        == refusal("--tail must be 1 to 4294967295 (see --help)")
    }

    for bytes in ["1.5", "10k", "1,000", "1e3", "0x10", "99999999999999999999", ""] {
      result = run_command("site --tail={bytes}")
      expect result.exit_code == 2 and result.stdout == "" and result.stderr.contains("--tail")
    }
  })
}

test "held bytes before a tail are kept, and can make the log whole" with scenarios {
  with_earlier_visit([ridge(numbered(24))], () => {
    write_file("v1/ridge.log", numbered(12))
    expect run_command("site --resume v1 --tail 4 --out v2 {calm}").stdout
      .contains("16    4        24  tail only\n\nMissing from ridge: bytes 12-19\n")
    expect read_file("v2/ridge.partial") == with_holes(numbered(24), "12-19")
    expect run_command("site --resume v2 --tail 1 {calm}").stdout
      .contains("16    0        24  tail only\n")

    expect run_command("site --resume v2 --tail 12 --out v3 {calm}").exit_code == 0
    expect read_file("v3/ridge.log") == numbered(24)
  })
}

// Returns the saved log's bytes, with none for each that's listed as missing.
fn saved_bytes(folder: Str, name: Str) -> List<u8?> {
  file = read_file("{folder}/{name}.log") else read_file("{folder}/{name}.partial") else ""
  var bytes = file.bytes.map(byte => some(byte))
  for (first, last) in parse_holes(read_file("{folder}/{name}.missing") else "") {
    bytes[first..(last else file.size - 1) + 1].fill(none)
  }

  bytes
}

fn files_in(folder: Str) -> List<Text?> {
  var files: List<Text?> = [read_file("{folder}/timetable.csv")]
  for name in ["near", "far"] {
    for kind in ["log", "partial", "missing"] { files.push(read_file("{folder}/{name}.{kind}")) }
  }

  files
}

fn is_part_of(part: [u8?], whole: [u8?]) -> Bool {
  if part.size > whole.size { return false }
  for offset, byte in part {
    if byte is not none and byte != whole[offset] { return false }
  }

  true
}

fn count_held(bytes: [u8?]) -> Int { bytes.count(byte => byte is not none) }

// Checks what a visit saved and reported of one log, and returns whether it's whole.
fn expect_resumed(visit: Int, name: Str, log: [u8], tail: Int?, report_text: Str) -> Bool {
  before = saved_bytes("v{visit - 1}", name)
  after = saved_bytes("v{visit}", name)
  present = log.map(byte => some(byte))
  timetable = read_file("v{visit}/timetable.csv") else panic("the visit was saved")
  rows = timetable.lines().map(line => line.split(',').list()).filter(cells => cells[0] == name)
  received = rows.sum(cells => cells[9].to_int() else panic("a row ends with a count"))
  is_heard = rows.any(cells => cells[5] != "")

  is_restarted = is_heard and not is_part_of(before, present)
  kept = if is_restarted { before[..0] } else { before[..] }
  expect report_text.contains("Restarted {name}:") == is_restarted
  expect is_part_of(kept, after) and count_held(after) == count_held(kept) + received
  expect if is_heard {
    after.size == log.size and is_part_of(after, present)
  } else {
    after == before
  }

  tail_start = max(log.size - (tail else log.size), 0)
  expect count_held(after.first_items(tail_start)) == count_held(kept.first_items(tail_start))

  row = report_text.lines().first_where(line => line.starts_with(name)) else panic("it's listed")
  expect row.words().list()[2..4].join(" ")
    == "{count_held(after).with_commas()} {received.with_commas()}"

  is_whole = is_heard and after == present
  has_tail = is_heard and after[tail_start..] == present[tail_start..]
  expect row.ends_with("tail only") == (has_tail and not is_whole)
  expect (read_file("v{visit}/{name}.log") is not none) == is_whole
  expect (read_file("v{visit}/{name}.missing") else "").ends_with("-\n") != is_heard
  is_whole
}

test "over a chain of visits, held bytes are kept and not fetched again, or else restarted" (
  seed: Int,
) with scenarios {
  var rng = random.new(seed), logs = [List<u8>(), List<u8>()]
  has_tails = each(false, true)
  with_site(near_and_far, () => {
    write_file("v0/timetable.csv", "")
    for visit in 1..=5 {
      for edit log in logs {
        match rng.below(8) {
          0 => log.truncate(rng.below(log.size + 1))
          1 if log.size > 0 => {
            at = rng.below(log.size)
            log[at] ^= 1
          }
          2 => {}
          else => log.extend(rng.bytes(rng.below(2000)).map(byte => byte / 2))
        }
      }

      write_site([near(logs[0]), far(logs[1])])
      earlier_files = files_in("v{visit - 1}")
      tail = if has_tails and rng.chance(0.8) { some(rng.between(1, 2000)) } else { none }
      tail_option = if tail is some(size) { " --tail {size}" } else { "" }
      result = run_command(
        [
          "site --resume v{visit - 1} --out v{visit} --seed {rng.below(1000)}{tail_option}",
          "--reach {rng.between(1000, 9000)} --ship-time {rng.between(1, 90)}s",
          "--frames {rng.between(1, 8)} --loss {rng.below(30)} --bit-errors {rng.below(1000)}",
        ].join(" ")
      )

      are_whole = [
        expect_resumed(visit, "near", logs[0], tail, result.stdout),
        expect_resumed(visit, "far", logs[1], tail, result.stdout),
      ]

      expect result.exit_code == if are_whole.has(false) { 1 } else { 0 }
      expect result.stdout.contains(" 0 lost to collisions")
      expect files_in("v{visit - 1}") == earlier_files
    }
  })
}

test "a name of 248 letters is refused at the start, with or without --out" with scenarios {
  out = each("", " --out v1")
  instruments = [ridge(numbered(16)), moored("a".repeat(248), "9000,0,3000", numbered(16))]
  first = each(0, 1)
  with_site(instruments[first..], () => {
    expect run_command("site --tries 1 {calm}{out}")
      == refusal("instruments.csv: name: may have at most 247 characters, on line {3 - first}")
    expect not has_folder("v1")
  })
}

fn has_folder(path: Str) -> Bool {
  scenarios.main_host().edit_disk(disk => disk.is_folder(path))
}

test "a name of 247 letters is reported and saved, though its log is unfinished" with scenarios {
  name = "b".repeat(247)
  with_site([ridge(numbered(16)), moored(name, "9000,0,3000", numbered(16))], () => {
    expect run_command("site --tries 1 --out v1 {calm}") == CommandResult {
      exit_code: 1,
      stdout: """
        {"instrument".pad_end(247)}  range (m)  collected  log size  state
        {"ridge".pad_end(247)}      3,000         16        16  complete
        {name}          ?          0         ?  given up

        Missing from {name}: bytes 0-

        5 packets, up to 1 in the water at once, 0 lost to collisions
        Ship time used: 0:00:19

        Time to collect 16 bytes
          by the timetable  0:00:19
          one at a time     0:00:19
          time saved        0:00:00 (0%)

        """,
    }

    expect read_file("v1/{name}.missing") == "0-\n" and read_file("v1/ridge.log") == numbered(16)
  })
}

// The log is whole, has a hole, or is never heard, so every kind of file is saved.
test "a name of any length is either refused at the start, or saved and resumed" with scenarios {
  name = "n".repeat(each(1, each(240..=260)))
  (option, exit_code) = each(("--tail 16", 0), ("--tail 1", 1), ("--reach 100", 1))
  with_site([moored(name, "0,0,3000", numbered(16))], () => {
    result = run_command("site --out v1 {calm} {option}")
    if result.stderr.starts_with("timetable: instruments.csv: name:") {
      expect result.exit_code == 2 and not has_folder("v1")
    } else {
      expect result.exit_code == exit_code and result.stderr == ""
      expect run_command("site --resume v1 --out v2 {calm}").exit_code == 0
      expect read_file("v2/{name}.log") == numbered(16)
    }
  })
}

test "silent instruments take turns, until the time or their tries run out" with scenarios {
  instruments = [
    moored("far", "9000,0,3000", numbered(16)),
    ridge(numbered(16)),
    moored("lost", "20000,0,1000", numbered(16)),
  ]
  (option, state, packets, time) =
    each((" --ship-time 100s", "out of time", 12, "0:01:35"), ("", "given up", 14, "0:01:57"))
  with_site(instruments, () => {
    expect run_command("site --tries 5 {calm}{option}") == CommandResult {
      exit_code: 1,
      stdout: """
        instrument  range (m)  collected  log size  state
        far                 ?          0         ?  {state}
        ridge           3,000         16        16  complete
        lost                ?          0         ?  {state}

        Missing from far: bytes 0-
        Missing from lost: bytes 0-

        {packets} packets, up to 1 in the water at once, 0 lost to collisions
        Ship time used: {time}

        Time to collect 16 bytes
          by the timetable  0:01:14
          one at a time     0:01:14
          time saved        0:00:00 (0%)

        """,
    }
  })
}

test "of silent instruments with as many calls, the first listed is called next" with scenarios {
  instruments = [
    moored("lost", "20000,0,1000", numbered(16)),
    moored("far", "9000,0,3000", numbered(16)),
    moored("gone", "0,9000,3000", numbered(16)),
  ]
  with_site(instruments, () => {
    expect run_command("site --tries 6 --ship-time 175s {calm}") == CommandResult {
      exit_code: 1,
      stdout: """
        instrument  range (m)  collected  log size  state
        lost                ?          0         ?  given up
        far                 ?          0         ?  out of time
        gone                ?          0         ?  out of time

        Missing from lost: bytes 0-
        Missing from far: bytes 0-
        Missing from gone: bytes 0-

        16 packets, up to 1 in the water at once, 0 lost to collisions
        Ship time used: 0:02:54

        No bytes were collected, so there's no time saved.

        """,
    }
  })
}

// These have the places and the sizes of example/.
const example: List<Mooring> = [
  moored("ridge", "2600,1400,1150", "r".repeat(7702)),
  moored("canyon", "-3100,2200,2300", "c".repeat(6166)),
  moored("vent", "400,-4300,1800", "v".repeat(9238)),
  moored("shelf", "-900,-600,350", "s".repeat(4486)),
]

test "a dead instrument doesn't use up the time of one that missed three calls" with scenarios {
  var instruments = copy example
  instruments.insert(0, moored("lost", "20000,0,1000", ""))
  with_site(instruments, () => {
    expect run_command("site --seed 92 --tries 2000 --out got").exit_code == 1
    expect read_file_bytes("got/canyon.log") == example[1].log
  })
}

test "a ship that drifts far faster than stated doesn't send two requests at once" with scenarios {
  with_site(example, () => {
    expect run_command("site --actual-drift 15 --seed 22 --out got").exit_code == 0
    timetable = read_file("got/timetable.csv") else panic("the visit was saved")
    sends = timetable.lines()[1..]
      .map(row => row.split(',').list()[1].to_float() else panic("each row has a send time"))

    // Even the shortest request takes 60 ms.
    for i in 1..sends.size { expect sends[i] - sends[i - 1] > 0.06 }
  })
}
