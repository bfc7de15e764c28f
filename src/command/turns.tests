// Whom the ship asks, and when.
import server/scenarios { CommandResult, read_file, read_file_bytes, run_command }
import ./scenes { Mooring, calm, moored, numbered, ridge, with_site }

test "the ninth instrument waits for a place, so it's the one that goes short" with scenarios {
  with_site(List.filled_by(9, i => moored("n{i + 1}", "0,0,3000", numbered(16))), () => {
    expect run_command("site --ship-time 46s {calm}") == CommandResult {
      exit_code: 1,
      stdout: """
        instrument  range (m)  collected  log size  state
        n1              3,000         16        16  complete
        n2              3,000         16        16  complete
        n3              3,000         16        16  complete
        n4              3,000         16        16  complete
        n5              3,000         16        16  complete
        n6              3,000         16        16  complete
        n7              3,000         16        16  complete
        n8              3,000         16        16  complete
        n9              3,000          0        16  out of time

        Missing from n9: bytes 0-15

        34 packets, up to 8 in the water at once, 0 lost to collisions
        Ship time used: 0:00:44

        Time to collect 128 bytes
          by the timetable  0:00:44
          one at a time     0:01:12
          time saved        0:00:28 (39%)

        """,
    }
  })
}

test "silent instruments take turns, until the time or their tries run out" with scenarios {
  instruments = [
    moored("far", "9000,0,3000", numbered(16)),
    ridge(numbered(16)),
    moored("lost", "20000,0,1000", numbered(16)),
  ]
  (option, state, packets, time) =
    each((" --ship-time 100s", "out of time", 12, "0:01:35"), ("", "given up", 14, "0:01:57"))
  with_site(instruments, () => {
    expect run_command("site --tries 5 {calm}{option}") == CommandResult {
      exit_code: 1,
      stdout: """
        instrument  range (m)  collected  log size  state
        far                 ?          0         ?  {state}
        ridge           3,000         16        16  complete
        lost                ?          0         ?  {state}

        Missing from far: bytes 0-
        Missing from lost: bytes 0-

        {packets} packets, up to 1 in the water at once, 0 lost to collisions
        Ship time used: {time}

        Time to collect 16 bytes
          by the timetable  0:01:14
          one at a time     0:01:14
          time saved        0:00:00 (0%)

        """,
    }
  })
}

test "of silent instruments with as many calls, the first listed is called next" with scenarios {
  instruments = [
    moored("lost", "20000,0,1000", numbered(16)),
    moored("far", "9000,0,3000", numbered(16)),
    moored("gone", "0,9000,3000", numbered(16)),
  ]
  with_site(instruments, () => {
    expect run_command("site --tries 6 --ship-time 175s {calm}") == CommandResult {
      exit_code: 1,
      stdout: """
        instrument  range (m)  collected  log size  state
        lost                ?          0         ?  given up
        far                 ?          0         ?  out of time
        gone                ?          0         ?  out of time

        Missing from lost: bytes 0-
        Missing from far: bytes 0-
        Missing from gone: bytes 0-

        16 packets, up to 1 in the water at once, 0 lost to collisions
        Ship time used: 0:02:54

        No bytes were collected, so there's no time saved.

        """,
    }
  })
}

// These have the places and the sizes of example/.
const example: List<Mooring> = [
  moored("ridge", "2600,1400,1150", "r".repeat(7702)),
  moored("canyon", "-3100,2200,2300", "c".repeat(6166)),
  moored("vent", "400,-4300,1800", "v".repeat(9238)),
  moored("shelf", "-900,-600,350", "s".repeat(4486)),
]

test "a dead instrument doesn't use up the time of one that missed three calls" with scenarios {
  var instruments = copy example
  instruments.insert(0, moored("lost", "20000,0,1000", ""))
  with_site(instruments, () => {
    expect run_command("site --seed 92 --tries 2000 --out got").exit_code == 1
    expect read_file_bytes("got/canyon.log") == example[1].log
  })
}

test "a ship that drifts far faster than stated doesn't send two requests at once" with scenarios {
  with_site(example, () => {
    expect run_command("site --actual-drift 15 --seed 22 --out got").exit_code == 0
    timetable = read_file("got/timetable.csv") else panic("the visit was saved")
    sends = timetable.lines()[1..]
      .map(row => row.split(',').list()[1].to_float() else panic("each row has a send time"))

    // Even the shortest request takes 60 ms.
    for i in 1..sends.size { expect sends[i] - sends[i - 1] > 0.06 }
  })
}
