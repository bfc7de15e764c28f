// What the command prints about a collection.
import server/scenarios { CommandResult, run_command, start_command }
import ./scenes { calm, moored, near_and_far, near_log, numbered, ridge, with_site }

test "a whole collection" with scenarios {
  with_site(near_and_far, () => {
    expect run_command("site {calm}") == CommandResult {
      stdout: """
        instrument  range (m)  collected  log size  state
        near            1,500      2,000     2,000  complete
        far             4,500      5,000     5,000  complete

        32 packets, up to 5 in the water at once, 0 lost to collisions
        Ship time used: 0:00:32

        Time to collect 7,000 bytes
          by the timetable  0:00:32
          one at a time     0:01:32
          time saved        0:01:00 (65%)

        """,
    }
  })
}

test "what time or reach leaves out is listed, and the exit code is 1" with scenarios {
  with_site(near_and_far, () => {
    expect run_command("site {calm} --reach 4000 --tries 1 --ship-time 14s") == CommandResult {
      exit_code: 1,
      stdout: """
        instrument  range (m)  collected  log size  state
        near            1,500      1,536     2,000  out of time
        far                 ?          0         ?  given up

        Missing from near: bytes 1536-1999
        Missing from far: bytes 0-

        9 packets, up to 2 in the water at once, 0 lost to collisions
        Ship time used: 0:00:14

        Time to collect 1,536 bytes
          by the timetable  0:00:14
          one at a time     0:00:17
          time saved        0:00:03 (19%)

        """,
    }
  })
}

test "calls that nobody hears are still counted as in the water" with scenarios {
  with_site(near_and_far, () => {
    expect run_command("site --reach 100").stdout.contains("20 packets, up to 1 in the water")
  })
}

test "a slow modem with a long echo loses time, and the report says so" with scenarios {
  with_site([ridge(numbered(16))], () => {
    expect run_command("site --echo 1s --bit-rate 80 {calm}") == CommandResult {
      stdout: """
        instrument  range (m)  collected  log size  state
        ridge           3,000         16        16  complete

        4 packets, up to 1 in the water at once, 0 lost to collisions
        Ship time used: 0:00:26

        Time to collect 16 bytes
          by the timetable  0:00:26
          one at a time     0:00:19
          time lost         0:00:07 (41%)

        """,
    }
  })
}

test "a timetable that loses less than a second doesn't call that a saving" with scenarios {
  with_site([moored("near", "0,0,30", near_log)], () => {
    expect run_command("site {calm} --frames 64").stdout
      .ends_with("  time lost         0:00:00 (8%)\n")
  })
}

test "a reader that goes away ends the tool with 141" with scenarios {
  with_site(near_and_far, () => {
    process = start_command("site")
    process.close_output()
    expect process.wait_for_exit(1m) == 141
  })
}
