// These tests look inside main. Those of the whole command are in command/.
import server/scenarios { CommandResult, read_file, run_command }
import ./command/scenes { far_log, near_and_far, write_site }

fn main_that_prints_echoes() -> u8 {
  options = cli.read<Options>("timetable") catch _ { return 2 }
  job = read_job(options) catch _ { return 2 }
  Console.print("{job.settings.conditions.echo} {job.water.echo}")
  0
}

test "the planner and the sea both have the stated echo" with scenarios {
  scenarios.run(main_that_prints_echoes, autostart: false, files: [], () => {
    write_site(near_and_far)
    expect run_command("site --echo 500ms") == CommandResult { stdout: "500000 500000\n" }
  })
}

// No known site has a collision within its stated drift, so this stands in for one.
fn main_with_both_watches() -> u8 {
  options = cli.read<Options>("timetable") catch _ { return 2 }
  job = read_job(options) catch _ { return 2 }
  (first, first_baseline) = collect_and_save(job, :at_once, "at_once") catch _ { return 3 }
  (second, second_baseline) = collect_and_save(job, :later, "later") catch _ { return 3 }
  is_same = first.tally == second.tally and first_baseline == second_baseline
  if is_same and first.tally.collisions > 0 { 0 } else { 1 }
}

test "a collision that's found late starts the collection again" with scenarios {
  scenarios.run(main_with_both_watches, autostart: false, files: [], () => {
    write_site(near_and_far)
    expect run_command("site --frames 1 --drift 0 --actual-drift 15") == CommandResult {}
    expect read_file("later/timetable.csv") == read_file("at_once/timetable.csv")
    expect read_file("later/far.log") == far_log
  })
}
