// What the options do, and which options and sites are refused.
import server/scenarios { CommandResult, read_file, remove_file, run_command }
import ./scenes {
  calm, moored, near_and_far, near_log, numbered, refusal, ridge, with_site, write_site,
}

test "each option changes the collection, and the same ones repeat it" with scenarios {
  with_site(near_and_far, () => {
    usual = run_command("site")
    expect usual.exit_code == 0 and run_command("site") == usual
    for option in [
      "--drift 5", "--actual-drift 5", "--echo 1s", "--bit-rate 300", "--frames 1", "--loss 30",
      "--bit-errors 900", "--seed 2",
    ] {
      changed = run_command("site {option}")
      expect changed.exit_code == 0 and changed.stdout != usual.stdout
    }
  })
}

test "the planner allows for the stated drift, and isn't told the actual one" with scenarios {
  with_site(near_and_far, () => {
    expect run_command("site --frames 1 --drift 15").stdout.contains(" 0 lost to collisions")
    expect not run_command("site --frames 1 --drift 0 --actual-drift 15").stdout
      .contains(" 0 lost to collisions")
  })
}

test "a number out of range is refused" with scenarios {
  with_site(near_and_far, () => {
    expect run_command("site --drift 16")
      == refusal("--drift: has to be from 0 to 15 metres a second (see --help)")
    for option in [
      "--drift NaN",
      "--actual-drift=-1",
      "--ship-time 0s",
      "--echo 61s",
      "--reach 0",
      "--bit-rate 0",
      "--frames 65",
      "--tries 0",
      "--loss 101",
      "--bit-errors 500001",
    ] {
      result = run_command("site {option}")
      expect result.exit_code == 2 and result.stdout == ""
    }
  })
}

test "a site that can't be used is refused" with scenarios {
  with_site(near_and_far, () => {
    expect run_command("nowhere") == refusal("nowhere/instruments.csv: no such file or folder")

    remove_file("site/far.log")
    expect run_command("site") == refusal("site/far.log: no such file or folder")

    write_site([moored("near", "0,0,-5", near_log)])
    expect run_command("site")
      == refusal("instruments.csv: depth: has to be from 0 to 12000 metres, on line 2")
  })
}

test "names that differ just in case are refused" with scenarios {
  with_site([ridge(numbered(16)), moored("Ridge", "4000,0,3000", "")], () => {
    remove_file("site/Ridge.log")
    expect run_command("site") == refusal("instruments.csv: Ridge is listed twice")
  })
}

fn has_folder(path: Str) -> Bool {
  scenarios.main_host().edit_disk(disk => disk.is_folder(path))
}

test "a name of 248 letters is refused at the start, with or without --out" with scenarios {
  out = each("", " --out v1")
  instruments = [ridge(numbered(16)), moored("a".repeat(248), "9000,0,3000", numbered(16))]
  first = each(0, 1)
  with_site(instruments[first..], () => {
    expect run_command("site --tries 1 {calm}{out}")
      == refusal("instruments.csv: name: may have at most 247 characters, on line {3 - first}")
    expect not has_folder("v1")
  })
}

test "a name of 247 letters is reported and saved, though its log is unfinished" with scenarios {
  name = "b".repeat(247)
  with_site([ridge(numbered(16)), moored(name, "9000,0,3000", numbered(16))], () => {
    expect run_command("site --tries 1 --out v1 {calm}") == CommandResult {
      exit_code: 1,
      stdout: """
        {"instrument".pad_end(247)}  range (m)  collected  log size  state
        {"ridge".pad_end(247)}      3,000         16        16  complete
        {name}          ?          0         ?  given up

        Missing from {name}: bytes 0-

        5 packets, up to 1 in the water at once, 0 lost to collisions
        Ship time used: 0:00:19

        Time to collect 16 bytes
          by the timetable  0:00:19
          one at a time     0:00:19
          time saved        0:00:00 (0%)

        """,
    }

    expect read_file("v1/{name}.missing") == "0-\n" and read_file("v1/ridge.log") == numbered(16)
  })
}

// The log is whole, has a hole, or is never heard, so every kind of file is saved.
test "a name of any length is either refused at the start, or saved and resumed" with scenarios {
  name = "n".repeat(each(1, each(240..=260)))
  (option, exit_code) = each(("--tail 16", 0), ("--tail 1", 1), ("--reach 100", 1))
  with_site([moored(name, "0,0,3000", numbered(16))], () => {
    result = run_command("site --out v1 {calm} {option}")
    if result.stderr.starts_with("timetable: instruments.csv: name:") {
      expect result.exit_code == 2 and not has_folder("v1")
    } else {
      expect result.exit_code == exit_code and result.stderr == ""
      expect run_command("site --resume v1 --out v2 {calm}").exit_code == 0
      expect read_file("v2/{name}.log") == numbered(16)
    }
  })
}
