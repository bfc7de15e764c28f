// Going on from an earlier visit, with --resume.
import server/scenarios { CommandResult, read_file, run_command, write_file }
import ./scenes {
  calm, numbered, refusal, ridge, shelf, vent, with_earlier_visit, with_holes, write_site,
}

test "a second visit fetches a log's growth, and the logs that the first didn't" with scenarios {
  with_earlier_visit([ridge(numbered(16)), vent("ok\n"), shelf("12.5\n")], () => {
    write_file("v1/ridge.log", numbered(12))
    write_file("v1/vent.missing", "0-\n")
    write_file("v1/gone.partial", "ignored\n")
    expect run_command("site --resume v1 {calm}") == CommandResult {
      stdout: """
        instrument  range (m)  collected  new  log size  state
        ridge           3,000         16    4        16  complete
        vent            5,000          3    3         3  complete
        shelf           1,500          5    5         5  complete

        12 packets, up to 3 in the water at once, 0 lost to collisions
        Ship time used: 0:00:20

        Time to collect 12 bytes
          by the timetable  0:00:20
          one at a time     0:00:27
          time saved        0:00:07 (24%)

        """,
    }
  })
}

test "a second visit fills holes at any offsets" with scenarios {
  holes = "10-73\n130-193\n"
  with_earlier_visit([ridge(numbered(278))], () => {
    write_file("v1/ridge.partial", with_holes(numbered(256), holes))
    write_file("v1/ridge.missing", holes)
    expect run_command("site --resume v1 {calm} --frames 1") == CommandResult {
      stdout: """
        instrument  range (m)  collected  new  log size  state
        ridge           3,000        278  150       278  complete

        8 packets, up to 3 in the water at once, 0 lost to collisions
        Ship time used: 0:00:09

        Time to collect 150 bytes
          by the timetable  0:00:09
          one at a time     0:00:17
          time saved        0:00:08 (47%)

        """,
    }
  })
}

test "ranges that touch are one hole, and what a partial log has there is ignored" with scenarios {
  with_earlier_visit([ridge(numbered(16))], () => {
    write_file("v1/ridge.partial", "000\nXXXXXXXX003\n")
    write_file("v1/ridge.missing", "4-7\r\n8-11")
    expect run_command("site --resume v1 --frames 1 {calm}") == CommandResult {
      stdout: """
        instrument  range (m)  collected  new  log size  state
        ridge           3,000         16    8        16  complete

        4 packets, up to 1 in the water at once, 0 lost to collisions
        Ship time used: 0:00:08

        Time to collect 8 bytes
          by the timetable  0:00:08
          one at a time     0:00:08
          time saved        0:00:00 (0%)

        """,
    }
  })
}

test "an instrument whose whole log is held is only called" with scenarios {
  with_earlier_visit([ridge(numbered(12))], () => {
    write_file("v1/ridge.log", numbered(12))
    expect run_command("site --resume v1 {calm}") == CommandResult {
      stdout: """
        instrument  range (m)  collected  new  log size  state
        ridge           3,000         12    0        12  complete

        2 packets, up to 1 in the water at once, 0 lost to collisions
        Ship time used: 0:00:04

        No bytes were collected, so there's no time saved.

        """,
    }
  })
}

test "a log that differs in a held byte is restarted" with scenarios {
  with_earlier_visit([ridge("000\n901\n002\n003\n")], () => {
    write_file("v1/ridge.log", numbered(12))
    expect run_command("site --resume v1 {calm}") == CommandResult {
      stdout: """
        instrument  range (m)  collected  new  log size  state
        ridge           3,000         16   16        16  complete

        Restarted ridge: its log has changed since the earlier visit

        4 packets, up to 1 in the water at once, 0 lost to collisions
        Ship time used: 0:00:08

        Time to collect 16 bytes
          by the timetable  0:00:08
          one at a time     0:00:08
          time saved        0:00:00 (0%)

        """,
    }
  })
}

test "a log that's shorter than its earlier file is restarted" with scenarios {
  with_earlier_visit([ridge(numbered(12))], () => {
    write_file("v1/ridge.partial", with_holes(numbered(20), "8-19"))
    write_file("v1/ridge.missing", "8-19\n")
    expect run_command("site --resume v1 {calm} --ship-time 6s --reach 3500") == CommandResult {
      exit_code: 1,
      stdout: """
        instrument  range (m)  collected  new  log size  state
        ridge           3,000          0    0        12  out of time

        Restarted ridge: its log has changed since the earlier visit
        Missing from ridge: bytes 0-11

        2 packets, up to 1 in the water at once, 0 lost to collisions
        Ship time used: 0:00:04

        No bytes were collected, so there's no time saved.

        """,
    }
  })
}

test "unheard instruments pass their held bytes on to a third visit" with scenarios {
  with_earlier_visit([ridge(numbered(24)), vent("abcdefghi\n"), shelf("replaced\n")], () => {
    write_file("v1/ridge.log", numbered(12))
    write_file("v1/vent.partial", "abcdefg\0\0\0")
    write_file("v1/vent.missing", "7-9\n")
    write_file("v1/shelf.partial", "ab\0\0efghi\n")
    write_file("v1/shelf.missing", "2-3\n")
    expect run_command("site --resume v1 {calm} --reach 100 --tries 1 --out v2") == CommandResult {
      exit_code: 1,
      stdout: """
        instrument  range (m)  collected  new  log size  state
        ridge               ?         12    0         ?  given up
        vent                ?          7    0         ?  given up
        shelf               ?          8    0         ?  given up

        Missing from ridge: bytes 12-
        Missing from vent: bytes 7-
        Missing from shelf: bytes 2-3, 10-

        3 packets, up to 1 in the water at once, 0 lost to collisions
        Ship time used: 0:00:01

        No bytes were collected, so there's no time saved.

        """,
    }

    expect read_file("v2/shelf.partial") == "ab\0\0efghi\n"
    write_site([ridge(numbered(24)), vent("abcdefghi\n")])
    expect run_command("site --resume v2 {calm}") == CommandResult {
      stdout: """
        instrument  range (m)  collected  new  log size  state
        ridge           3,000         24   12        24  complete
        vent            5,000         10    3        10  complete

        8 packets, up to 2 in the water at once, 0 lost to collisions
        Ship time used: 0:00:18

        Time to collect 15 bytes
          by the timetable  0:00:18
          one at a time     0:00:22
          time saved        0:00:04 (19%)

        """,
    }
  })
}

test "an earlier visit that can't be used is refused, and nothing is saved" with scenarios {
  with_earlier_visit([ridge(numbered(24))], () => {
    write_file("v1/ridge.partial", with_holes(numbered(12), "8-11"))
    write_file("v1/ridge.missing", "8-12\n")
    expect run_command("site --resume v1 --out v2")
      == refusal("v1/ridge.missing: a range is past the end of the partial log")
    expect run_command("site --resume v0 --out v2") == refusal("v0: no such file or folder")
    expect run_command("site --resume site --out v2")
      == refusal("site/timetable.csv: no such file, so this isn't a finished visit")
    expect run_command("site --resume v2") == refusal("v2: no such file or folder")
  })
}

test "nothing is saved inside the earlier visit's folder" with scenarios {
  with_earlier_visit([ridge(numbered(24))], () => {
    for out in ["v1", "v1/next", "v1/ridge.log", "./v1/a/b"] {
      expect run_command("site --resume v1 --out {out}")
        == refusal("--out has to be a new or empty folder outside v1")
    }

    expect run_command("site --resume v1 --out v10").exit_code == 0
  })
}
