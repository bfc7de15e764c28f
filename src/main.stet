// timetable SITE [OPTIONS]
//
// Exits with 0 if every log was collected, 1 if bytes are missing, 2 if the options, the site or
// the earlier visit can't be used, and 3 if the results couldn't be written.
import cli
import cores
import io
import system
import ./collector { Progress }
import ./crew { Job }
import ./earlier { Visit }
import ./instrument { Instrument }
import ./options { Options }
import ./originals { Original }
import ./report
import ./results
import ./sea { Watch }
import ./site
import ./text_file
import ./voyage { Outcome }

// Nothing else writes or removes a file.
claim never uses files except [files.read, results.save, results.draft]

// Each case holds the message for the user.
type Failure = bad_input(Text) | not_written(Text)

fn read_job(options: Options) -> Job {
  // These two take a file that keeps being touched to have changed.
  claim io.read never called, io.read_text never called

  folder = options.site.path()
  entries = site.parse(text_file.read("{folder}/instruments.csv"))
  var instruments = cores.map(entries, entry => Instrument {
    name: entry.name,
    place: entry.place(),
    log: Original.open("{folder}/{entry.name}.log"),
  })

  if options.resume is some(visit) { resume(edit instruments, visit.path(), options.out?.path()) }
  Job { instruments, settings: options.settings(), water: options.water() }
}

// Gives each instrument what the visit in `folder` saved of its log.
fn resume(edit instruments: [Instrument], folder: Path, out: Path?) {
  claim never uses files except [files.read]

  visit = Visit.open(folder)
  if out is some(path) and io.is_within(path, folder) {
    fail earlier.Invalid {
      message: "--out has to be a new or empty folder outside {folder.display()}",
    }
  }

  found = cores.map(instruments, instrument => visit.log_of(instrument.name, instrument.log))
  for index, saved in take found { instruments[index].saved = saved }
}

fn collect(job: Job, watch: Watch, drafts: Path?) -> (Outcome, Progress) {
  claim if succeeds { result.0.false_copy is none }

  (outcome, baseline) = job.run(watch, drafts)
  if outcome.false_copy is some(index) {
    fail Failure.not_written("damage to {job.instruments[index].name}'s log got past its checksums")
  }

  (outcome, baseline)
}

fn attempt(job: Job, watch: Watch, out: Path?) -> (Outcome, Progress) {
  folder = out else return collect(job, watch, none)
  results.save(folder, drafts => collect(job, watch, drafts))
}

fn collect_and_save(job: Job, watch: Watch, out: Path?) -> (Outcome, Progress) {
  attempt(job, watch, out) catch crew.Collided(_) { collect_and_save(job, :at_once, out) }
}

// Returns whether every log was collected.
fn run(options: Options) -> Bool {
  job = read_job(options) catch e {
    fail Failure.bad_input(match e {
      site.Invalid(invalid) => "instruments.csv: {invalid.message()}"
      earlier.Invalid(invalid) => invalid.message
      io.Error(error) => error.unquoted().text()
    })
  }

  (outcome, baseline) = collect_and_save(job, options.watch(), options.out?.path()) catch e {
    fail match e {
      Failure(failure) => failure
      results.Occupied(_) => Failure.bad_input("--out has to be a new or empty folder")
      originals.Unreadable(log) => Failure.bad_input(log.error.unquoted().text())
      io.Error(error) => Failure.not_written(error.unquoted().text())
    }
  }

  summary = report.summary(job.instruments, outcome, is_resumed: options.resume is not none)
  text = "{summary}\n{report.comparison(outcome.progress, baseline)}"
  io.with_stdout(print => print(text)) catch e {
    fail Failure.not_written("the report is incomplete: {e.text()}")
  }

  outcome.contacts.all(contact => contact.is_complete())
}

fn report_error(exit_code: u8, message: Str) -> u8 {
  io.report(exit_code, "timetable: {system.unquoted_line(message)}")
}

pub fn main() -> u8 {
  options = cli.read<Options>("timetable") catch e { return cli.report(e) }
  is_complete = run(options) catch failure {
    return match failure {
      :bad_input(message) => report_error(2, message)
      :not_written(message) => report_error(3, message)
    }
  }

  if is_complete { 0 } else { 1 }
}
