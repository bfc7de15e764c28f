// Fetching just the end of each log, with --tail.
import server/scenarios { CommandResult, read_file, run_command, write_file }
import ./scenes {
  calm, moored, near_and_far, numbered, refusal, ridge, shelf, vent, with_earlier_visit, with_holes,
  with_site,
}

test "a tail is saved with a hole before it, which a longer tail and then none fill"
    with scenarios {
  instruments = [ridge(numbered(16)), vent("ok\n"), shelf("12.5\n")]
  with_site(instruments, () => {
    expect run_command("site --tail 5 --out v1 {calm}") == CommandResult {
      exit_code: 1,
      stdout: """
        instrument  range (m)  collected  log size  state
        ridge           3,000          5        16  tail only
        vent            5,000          3         3  complete
        shelf           1,500          5         5  complete

        Missing from ridge: bytes 0-10

        12 packets, up to 3 in the water at once, 0 lost to collisions
        Ship time used: 0:00:20

        Time to collect 13 bytes
          by the timetable  0:00:20
          one at a time     0:00:27
          time saved        0:00:07 (24%)

        """,
    }

    expect read_file("v1/ridge.partial") == "\0".repeat(11) + "\n003\n"
    expect read_file("v1/ridge.missing") == "0-10\n" and read_file("v1/ridge.log") is none
    expect read_file("v1/vent.log") == "ok\n" and read_file("v1/shelf.log") == "12.5\n"
    expect run_command("site --resume v1 --tail 15 --out v2 {calm}") == CommandResult {
      exit_code: 1,
      stdout: """
        instrument  range (m)  collected  new  log size  state
        ridge           3,000         15   10        16  tail only
        vent            5,000          3    0         3  complete
        shelf           1,500          5    0         5  complete

        Missing from ridge: bytes 0-0

        8 packets, up to 1 in the water at once, 0 lost to collisions
        Ship time used: 0:00:18

        Time to collect 10 bytes
          by the timetable  0:00:18
          one at a time     0:00:18
          time saved        0:00:00 (0%)

        """,
    }

    expect run_command("site --resume v2 {calm}") == CommandResult {
      stdout: """
        instrument  range (m)  collected  new  log size  state
        ridge           3,000         16    1        16  complete
        vent            5,000          3    0         3  complete
        shelf           1,500          5    0         5  complete

        8 packets, up to 1 in the water at once, 0 lost to collisions
        Ship time used: 0:00:17

        Time to collect 1 byte
          by the timetable  0:00:17
          one at a time     0:00:18
          time saved        0:00:01 (0%)

        """,
    }
  })
}

test "a tail's frames are counted from its own first byte" with scenarios {
  with_site([ridge(numbered(300))], () => {
    expect run_command("site --tail 128 --frames 1 {calm}") == CommandResult {
      exit_code: 1,
      stdout: """
        instrument  range (m)  collected  log size  state
        ridge           3,000        128       300  tail only

        Missing from ridge: bytes 0-171

        6 packets, up to 2 in the water at once, 0 lost to collisions
        Ship time used: 0:00:09

        Time to collect 128 bytes
          by the timetable  0:00:09
          one at a time     0:00:13
          time saved        0:00:04 (32%)

        """,
    }
  })
}

test "a tail that time cuts short is out of time, and holes that touch are joined" with scenarios {
  instruments = [shelf(numbered(300)), vent(numbered(250))]
  with_site(instruments, () => {
    expect run_command("site --tail 200 --frames 1 --ship-time 14s {calm}") == CommandResult {
      exit_code: 1,
      stdout: """
        instrument  range (m)  collected  log size  state
        shelf           1,500         64       300  out of time
        vent            5,000          0       250  out of time

        Missing from shelf: bytes 0-99, 164-299
        Missing from vent: bytes 0-249

        6 packets, up to 1 in the water at once, 0 lost to collisions
        Ship time used: 0:00:11

        Time to collect 64 bytes
          by the timetable  0:00:11
          one at a time     0:00:11
          time saved        0:00:00 (0%)

        """,
    }
  })
}

test "a tail changes nothing for an unheard instrument or an empty log" with scenarios {
  instruments = [ridge(numbered(16)), moored("far", "9000,0,3000", numbered(16)), shelf("")]
  with_site(instruments, () => {
    expect run_command("site --tail 4 {calm}") == CommandResult {
      exit_code: 1,
      stdout: """
        instrument  range (m)  collected  log size  state
        ridge           3,000          4        16  tail only
        far                 ?          0         ?  given up
        shelf           1,500          0         0  complete

        Missing from ridge: bytes 0-11
        Missing from far: bytes 0-

        16 packets, up to 1 in the water at once, 0 lost to collisions
        Ship time used: 0:01:59

        Time to collect 4 bytes
          by the timetable  0:00:43
          one at a time     0:00:43
          time saved        0:00:00 (0%)

        """,
    }
  })
}

test "the longest tail is the whole log" with scenarios {
  with_site([ridge(numbered(16))], () => {
    expect run_command("site --tail 4294967295 {calm}") == CommandResult {
      stdout: """
        instrument  range (m)  collected  log size  state
        ridge           3,000         16        16  complete

        4 packets, up to 1 in the water at once, 0 lost to collisions
        Ship time used: 0:00:08

        Time to collect 16 bytes
          by the timetable  0:00:08
          one at a time     0:00:08
          time saved        0:00:00 (0%)

        """,
    }
  })
}

test "a tail that isn't a whole number from 1 to 4294967295 is refused by name" with scenarios {
  with_site(near_and_far, () => {
    for bytes in ["0", "-1", "4294967296"] {
      expect run_command("site --tail {bytes}")
        == refusal("--tail must be 1 to 4294967295 (see --help)")
    }

    for bytes in ["1.5", "10k", "1,000", "1e3", "0x10", "99999999999999999999", ""] {
      result = run_command("site --tail={bytes}")
      expect result.exit_code == 2 and result.stdout == "" and result.stderr.contains("--tail")
    }
  })
}

test "growth between the held bytes and the tail is left as a hole" with scenarios {
  with_earlier_visit([ridge(numbered(24))], () => {
    write_file("v1/ridge.log", numbered(12))
    expect run_command("site --resume v1 --tail 4 {calm}") == CommandResult {
      exit_code: 1,
      stdout: """
        instrument  range (m)  collected  new  log size  state
        ridge           3,000         16    4        24  tail only

        Missing from ridge: bytes 12-19

        4 packets, up to 1 in the water at once, 0 lost to collisions
        Ship time used: 0:00:08

        Time to collect 4 bytes
          by the timetable  0:00:08
          one at a time     0:00:08
          time saved        0:00:00 (0%)

        """,
    }
  })
}

test "a restarted log drops all its held bytes, though just its tail is fetched" with scenarios {
  with_earlier_visit([ridge(numbered(16))], () => {
    write_file("v1/ridge.log", "000\n901\n002\n")
    expect run_command("site --resume v1 --tail 4 {calm}") == CommandResult {
      exit_code: 1,
      stdout: """
        instrument  range (m)  collected  new  log size  state
        ridge           3,000          4    4        16  tail only

        Restarted ridge: its log has changed since the earlier visit
        Missing from ridge: bytes 0-11

        4 packets, up to 1 in the water at once, 0 lost to collisions
        Ship time used: 0:00:08

        Time to collect 4 bytes
          by the timetable  0:00:08
          one at a time     0:00:08
          time saved        0:00:00 (0%)

        """,
    }
  })
}

test "held bytes before a tail are kept, and can make the log whole" with scenarios {
  with_earlier_visit([ridge(numbered(24))], () => {
    write_file("v1/ridge.log", numbered(12))
    expect run_command("site --resume v1 --tail 4 --out v2 {calm}").stdout
      .contains("16    4        24  tail only\n\nMissing from ridge: bytes 12-19\n")
    expect read_file("v2/ridge.partial") == with_holes(numbered(24), "12-19")
    expect run_command("site --resume v2 --tail 1 {calm}").stdout
      .contains("16    0        24  tail only\n")

    expect run_command("site --resume v2 --tail 12 --out v3 {calm}").exit_code == 0
    expect read_file("v3/ridge.log") == numbered(24)
  })
}
