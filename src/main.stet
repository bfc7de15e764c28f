// timetable SITE [OPTIONS]
//
// Exits with 0 if every log was collected, 1 if bytes are missing, 2 if the options or the site
// can't be used, and 3 if the results couldn't be written.
import cli
import io
import system
import ./collector { Records }
import ./options { Options }
import ./report
import ./results
import ./site
import ./voyage { Instrument, Outcome, Voyage }
import ./wire

// Each case holds the message for the user.
type Failure = bad_input(Text) | not_written(Text)

fn read_site(folder: Path) -> (List<Instrument>, List<List<u8>>) {
  entries = site.parse(io.read_text("{folder}/instruments.csv"))
  logs = entries.map(entry => io.read("{folder}/{entry.name}.log", max_bytes: wire.max_log_size))
  instruments = List.filled_by(entries.size, i => Instrument {
    name: entries[i].name,
    place: entries[i].place(),
    log_size: u32(logs[i].size),
  })

  (instruments, logs)
}

fn save(
  folder: Path,
  instruments: [Instrument],
  logs: [List<u8>],
  outcome: Outcome,
  take history: Deque<Records>,
) {
  results.save(folder, instruments, logs, outcome, history) catch e {
    fail match e {
      results.NotEmpty(_) => Failure.bad_input("--out has to be a new or empty folder")
      io.Error(error) => Failure.not_written(error.unquoted().text())
    }
  }
}

// Returns whether every log was collected.
fn run(options: Options) -> Bool {
  (instruments, logs) = read_site(options.site.path()) catch e {
    fail Failure.bad_input(match e {
      site.Invalid(invalid) => "instruments.csv: {invalid.message()}"
      io.Error(error) => error.unquoted().text()
    })
  }

  var trip = Voyage(instruments, options.settings(), options.water()), history = Deque<Records>()
  loop {
    has_more = trip.sail_leg()
    if options.out is not none { history.push_back(trip.leg_records()) }
    if not has_more { break }
  }

  outcome = trip.outcome()
  if outcome.false_copy is some(index) {
    fail Failure.not_written("damage to {instruments[index].name}'s log got past its checksums")
  }

  if options.out is some(out) { save(out.path(), instruments, logs, outcome, history) }
  var patient = Voyage.baseline(instruments, options.settings(), options.water())
  patient.sail_until(outcome.progress.size)
  baseline = patient.ship.progress
  text = "{report.summary(instruments, outcome)}\n{report.comparison(outcome.progress, baseline)}"
  io.with_stdout(print => print(text)) catch e {
    fail Failure.not_written("the report is incomplete: {e.text()}")
  }

  outcome.contacts.all(contact => contact.is_complete())
}

fn report_error(exit_code: u8, message: Str) -> u8 {
  io.report(exit_code, "timetable: {system.unquoted_line(message)}")
}

fn main() -> u8 {
  options = cli.read<Options>("timetable") catch e { return cli.report(e) }
  is_complete = run(options) catch failure {
    return match failure {
      :bad_input(message) => report_error(2, message)
      :not_written(message) => report_error(3, message)
    }
  }

  if is_complete { 0 } else { 1 }
}
