// Runs a collection on one thread, and all that can go on beside it on others: the baseline, the
// timetable's file, and reading and copying the logs.
import cores
import queue { Queue }
import ./collector { Contact, Progress, Records, Settings }
import ./originals { Original }
import ./results
import ./sea { Water }
import ./voyage { Instrument, Outcome, Voyage }
import ./wire

pub data Job {
  instruments: List<Instrument>,
  logs: List<Original>,
  settings: Settings,
  water: Water,
}

type Role = collection | baseline | timetable | logs

// With two threads for the logs, one copies while the other waits for the disk.
const saving_roles: List<Role> = [:collection, :baseline, :timetable, :logs, :logs]
const unsaved_roles: List<Role> = [:collection, :baseline, :logs, :logs]

// An instrument from which nothing more will come.
data Finished { index: Size, contact: Contact }

type Findings { outcome: Outcome? = none, baseline: Progress = Progress {} }

fn Findings.set_outcome(edit self, take outcome: Outcome) { @outcome = outcome }

fn Findings.set_baseline(edit self, progress: Progress) { @baseline = progress }

fn Findings.both(self) -> (Outcome, Progress) {
  (@outcome else panic("the collection has ended"), @baseline)
}

locked port Found = Findings { set_outcome, set_baseline, both }
locked port Goals = Queue<Int> { handle }
locked port Legs = Queue<Records> { handle }
locked port Logs = Queue<Finished> { handle }

fn goals(take request: queue.Request<Int>) -> queue.Response<Int> { Goals.handle(request) }

fn legs(take request: queue.Request<Records>) -> queue.Response<Records> { Legs.handle(request) }

fn logs(take request: queue.Request<Finished>) -> queue.Response<Finished> { Logs.handle(request) }

// Returns the collection's outcome, and how long one at a time took to collect as many bytes.
pub fn Job.run(self, drafts: Path?) -> (Outcome, Progress) {
  roles = if drafts is none { unsaved_roles[..] } else { saving_roles[..] }
  with Found = Findings {},
      Goals = Queue<Int>.new(1024),
      Legs = Queue<Records>.new(16),
      Logs = Queue<Finished>.new(wire.max_instruments) {
    cores.each(roles.size, core => match roles[core] {
      :collection => @collect(is_saving: drafts is not none)
      :baseline => @follow_with_baseline()
      :timetable => if drafts is some(folder) {
        results.draft_timetable(folder, @instruments, next_leg)
      }
      :logs => @read_logs(drafts)
    })

    Found.both()
  }
}

// A queue only refuses an item if another thread has failed, and then there's no use in going on.
fn Job.collect(self, is_saving: Bool) {
  var trip = Voyage(@instruments, @settings, @water), has_more = true
  var unfinished = List.filled_by(@instruments.size, index => Size(index))
  while has_more {
    has_more = trip.sail_leg()
    if not queue.put(goals, trip.ship.progress.size) { return }
    if is_saving and not queue.put(legs, trip.leg_records()) { return }

    // A log that won't be saved is only checked, which needn't wait.
    unfinished.retain(index => {
      contact = trip.ship.contacts[index]
      is_ready = contact.is_complete() or not has_more or not is_saving
      not (is_ready and queue.put(logs, Finished { index, contact }))
    })
  }

  queue.close(goals)
  queue.close(legs)
  queue.close(logs)
  Found.set_outcome(trip.outcome())
}

// The baseline never gets ahead of the collection, so it stops at the same number of bytes. It ends
// with fewer only if it gives an instrument up.
fn Job.follow_with_baseline(self) {
  var trip = Voyage.baseline(@instruments, @settings, @water)
  while queue.pop(goals) is :ok(goal) { trip.sail_until(goal) }
  Found.set_baseline(trip.ship.progress)
}

fn next_leg() -> Records? {
  if queue.pop(legs) is :ok(records) { records } else { none }
}

fn Job.read_logs(self, drafts: Path?) {
  while queue.pop(logs) is :ok(Finished { index, contact }) {
    if drafts is some(folder) {
      results.draft_log(folder, @instruments[index].name, @logs[index], contact)
    } else {
      @logs[index].check()
    }
  }
}
