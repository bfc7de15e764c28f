// What --out saves, and where it refuses to.
import random
import server/scenarios { check_concurrent, read_file, run_command, write_file }
import ./scenes {
  calm, far, far_log, near, near_and_far, near_log, numbered, refusal, ridge, with_holes, with_site,
}

test "whole logs are saved under their own names" with scenarios {
  with_site(near_and_far, () => {
    expect run_command("site --out got").exit_code == 0
    expect read_file("got/near.log") == near_log and read_file("got/far.log") == far_log
    expect read_file("got/near.missing") is none and read_file("got/near.partial") is none
  })
}

test "a log with holes is saved under another name, with a list of them" with scenarios {
  with_site(near_and_far, () => {
    expect run_command("site {calm} --reach 4000 --tries 1 --ship-time 14s -o got").exit_code == 1
    expect read_file("got/near.partial") == near_log[..1536] + "\0".repeat(464)
    expect read_file("got/near.missing") == "1536-1999\n" and read_file("got/far.missing") == "0-\n"
    for name in ["near.log", "far.log", "far.partial"] { expect read_file("got/{name}") is none }
  })
}

test "the timetable has each exchange, with its window and what came of it" with scenarios {
  with_site(near_and_far, () => {
    expect run_command("site {calm} --reach 4000 --tries 1 --ship-time 11s -o got").exit_code == 1
    expect read_file("got/timetable.csv") == """
      instrument,send,hold,window_start,window_end,heard,range_age,margin,asked,received
      near,0.000000,0.050000,0.110000,5.503336,2.110000,,5.333336,0,0
      far,2.220002,0.050000,2.330002,7.723338,,,5.333336,0,0
      near,7.773340,0.020000,9.863338,10.830009,9.863340,6.688340,0.000004,512,512

      """
  })
}

test "a collection of many legs is saved whole, while the baseline keeps pace" with scenarios {
  with_site(near_and_far, () => {
    long_log = "0123456789\n".repeat(20_000)
    write_file("site/far.log", long_log)
    result = run_command("site --frames 1 --out got")
    expect result == run_command("site --frames 1")
    expect result.stdout.ends_with("  time saved        6:42:17 (94%)\n")
    expect read_file("got/near.log") == near_log and read_file("got/far.log") == long_log
    expect read_file("got/timetable.csv")?.count("\n") == 3982
  })
}

// Checks one log's files against its original, and returns whether it was saved as whole.
fn expect_saved(name: Str, log: Str) -> Bool {
  whole = read_file("got/{name}.log")
  partial = read_file("got/{name}.partial")
  match read_file("got/{name}.missing") {
    none => expect whole == log and partial is none
    some("0-\n") => expect whole is none and partial is none
    some(holes) => expect whole is none and partial == with_holes(log, holes)
  }

  whole is not none
}

test "whatever the options, nothing collides, and the files and the exit code are true" (seed: Int)
    with scenarios {
  var rng = random.new(seed)
  logs = List.filled_by(2, i => "{i}-record".repeat([0, 1, 500, 10_000][rng.below(4)]))
  options = [
    "--seed {rng.below(1000)} --drift {rng.below(16)} --echo {rng.below(500)}ms",
    "--reach {rng.between(3000, 9000)} --ship-time {rng.between(1, 900)}s",
    "--loss {rng.below(30)} --bit-errors {rng.below(1000)}",
  ].join(" ")

  with_site([near(logs[0]), far(logs[1])], () => {
    result = run_command("site --out got {options}")
    are_whole = [expect_saved("near", logs[0]), expect_saved("far", logs[1])]
    expect result.exit_code == if are_whole.has(false) { 1 } else { 0 }
    expect result.stdout.contains(" 0 lost to collisions")
  })
}

test "neither the originals nor an earlier collection is overwritten" with scenarios {
  with_site(near_and_far, () => {
    expect run_command("site --out got").exit_code == 0
    for folder in ["site", "got"] {
      expect run_command("site --ship-time 20s --out {folder}")
        == refusal("--out has to be a new or empty folder")
      expect read_file("{folder}/far.log") == far_log and read_file("{folder}/far.missing") is none
    }
  })
}

test "a folder with any other file in it is refused" with scenarios {
  with_site([ridge(numbered(16))], () => {
    write_file("got/notes.txt", "mine\n")
    expect run_command("site --out got") == refusal("--out has to be a new or empty folder")
  })
}

test "a file at, above or below --out gets it refused as a bad option, and is kept" with scenarios {
  in_the_way = each("a", "a/b", "a/b/c", "a/b/c/d", "a/b/c/d/e")
  out = each("a/b/c", "a/b/c/")
  with_site(near_and_far, () => {
    write_file(in_the_way, "mine")
    expect run_command("site --out {out}") == refusal("--out has to be a new or empty folder")
    expect read_file(in_the_way) == "mine"
  })
}

test "two collections into one folder aren't mixed" with scenarios {
  with_site(
    near_and_far,
    () => check_concurrent("site --out got", "site --out got --ship-time 20s"),
  )
}

test "a full disk is reported, and leaves no log that looks whole" with scenarios {
  with_site(near_and_far, () => {
    scenarios.set_disk_fault(:full)
    result = run_command("site --out got")
    expect result.exit_code == 3 and result.stderr.starts_with("timetable: got")
    expect read_file("got/near.log") is none
  })
}
