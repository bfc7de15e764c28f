// Runs a collection on one thread, and all that can go on beside it on others: the baseline, the
// watch for collisions, the timetable's file, and reading and copying the logs.
import cores
import queue { Queue }
import ./collector { Progress }
import ./contact { Contact }
import ./instrument { Instrument }
import ./ledger { Record, Records }
import ./results
import ./sea { Recording, Sea, Tally, Watch, Water }
import ./settings { Settings }
import ./voyage { Outcome, Voyage }
import ./wire

pub data Job { instruments: List<Instrument>, settings: Settings, water: Water }

// How far the collection may get ahead of the other threads.
const legs_ahead = 8

type Role = collection | follower | timetable | logs

// With two threads for the logs, one copies while the other waits for the disk.
const saving_roles: List<Role> = [:collection, :follower, :timetable, :logs, :logs]
const unsaved_roles: List<Role> = [:collection, :follower, :logs, :logs]

// The watch was kept later, and found a collision. The job has to be run again with it at once.
pub data Collided {}

// How many bytes the collection has after a leg, and that leg's sounds.
data Milestone { size: Int, recording: Recording }

// An instrument from which nothing more will come.
type Finished { index: Size, contact: Contact }
  claim @contact.is_settled()

// A log that won't be saved is only checked.
type LogTask = check(index: Size) | draft(drafts: Path, Finished)

type Findings { outcome: Outcome? = none, baseline: Progress = Progress {}, tally: Tally? = none }

fn Findings.set_outcome(edit self, take outcome: Outcome) { @outcome = outcome }

fn Findings.set_baseline(edit self, progress: Progress) { @baseline = progress }

fn Findings.set_tally(edit self, tally: Tally) { @tally = tally }

fn Findings.both(self) -> (Outcome, Progress) {
  var outcome = @outcome else panic("the collection has ended")
  if @tally is some(tally) { outcome.tally = tally }
  (outcome, @baseline)
}

// Lists go back to the collection once they've been read, since memory that another thread frees is
// slow to be used again.
type SpareLists { recordings: List<Recording> = [], records: List<List<Record>> = [] }

fn SpareLists.take_recording(edit self) -> Recording { @recordings.pop() else Recording() }

fn SpareLists.put_recording(edit self, take spare: Recording) { @recordings.push(spare) }

fn SpareLists.take_records(edit self) -> List<Record> { @records.pop() else [] }

fn SpareLists.put_records(edit self, take spare: List<Record>) { @records.push(spare) }

locked port Spares = SpareLists { take_recording, put_recording, take_records, put_records }
locked port Found = Findings { set_outcome, set_baseline, set_tally, both }
locked port Milestones = Queue<Milestone> { handle }
locked port Legs = Queue<Records> { handle }
locked port Logs = Queue<LogTask> { handle }

fn milestones(take request: queue.Request<Milestone>) -> queue.Response<Milestone> {
  Milestones.handle(request)
}

fn legs(take request: queue.Request<Records>) -> queue.Response<Records> { Legs.handle(request) }

fn logs(take request: queue.Request<LogTask>) -> queue.Response<LogTask> { Logs.handle(request) }

// Returns the collection's outcome, and how long one at a time took to collect as many bytes.
pub fn Job.run(self, watch: Watch, drafts: Path?) -> (Outcome, Progress) {
  claim never uses files except [files.read, results.draft]

  roles = if drafts is none { unsaved_roles[..] } else { saving_roles[..] }
  with Found = Findings {},
      Spares = SpareLists {},
      Milestones = Queue<Milestone>.new(legs_ahead),
      Legs = Queue<Records>.new(legs_ahead),
      Logs = Queue<LogTask>.new(wire.max_instruments) {
    cores.each(roles.size, core => match roles[core] {
      :collection => @collect(watch, drafts)
      :follower => @follow(watch)
      :timetable => if drafts is some(folder) {
        results.draft_timetable(folder, @instruments, next_leg)
      }
      :logs => @read_logs()
    })

    Found.both()
  }
}

// A queue only refuses an item if another thread has failed, and then there's no use in going on.
fn Job.collect(self, watch: Watch, drafts: Path?) {
  // A check needn't wait for the collection.
  if drafts is none {
    for index in 0..@instruments.size {
      if not queue.put(logs, :check(index)) { return }
    }
  }

  var trip = Voyage(@instruments, @settings, @water, watch)
  var is_finished = List.filled(@instruments.size, false)
  while not trip.is_over {
    _ = trip.sail_leg()
    milestone = Milestone {
      size: trip.ship.progress.size,
      recording: trip.take_recording(Spares.take_recording()),
    }

    if not queue.put(milestones, milestone) { return }

    folder = drafts else continue
    if not queue.put(legs, trip.leg_records(Spares.take_records())) { return }
    for finished in take newly_finished(trip, edit is_finished) {
      if not queue.put(logs, :draft(folder, finished)) { return }
    }
  }

  queue.close(milestones)
  queue.close(legs)
  queue.close(logs)
  Found.set_outcome(trip.outcome())
}

// Returns each instrument just once: when its log is whole, or else when the collection is over.
fn newly_finished(trip: Voyage, edit is_finished: [Bool]) -> List<Finished> {
  proof if trip.is_over { collector.idle_collector_is_settled(trip.ship) }
  var finished = List<Finished>()
  for index, contact in trip.ship.contacts {
    if is_finished[index] { continue }
    if contact.is_complete() or trip.is_over {
      finished.push(Finished { index, contact })
      is_finished[index] = true
    }
  }

  finished
}

// The baseline never gets ahead of the collection, so it stops at the same number of bytes. It ends
// with fewer only if it gives an instrument up.
fn Job.follow(self, watch: Watch) {
  var trip = Voyage.baseline(@instruments, @settings, @water)
  var watcher = Sea(@water, @instruments.map(instrument => instrument.place))
  while queue.pop(milestones) is :ok(milestone) {
    watcher.check(milestone.recording)
    if watcher.tally.collisions > 0 { fail Collided {} }
    trip.sail_until(milestone.size)
    Spares.put_recording(milestone.recording)
  }

  if watch is :later { Found.set_tally(watcher.tally) }
  Found.set_baseline(trip.ship.progress)
}

fn next_leg(edit records: Records) -> Bool {
  :ok(next) = queue.pop(legs) else return false
  Spares.put_records(replace(edit records, next).items)
  true
}

fn Job.read_logs(self) {
  while queue.pop(logs) is :ok(task) {
    match task {
      :check(index) => @instruments[index].log.check()
      :draft(drafts, Finished { index, contact }) =>
        results.draft_log(drafts, @instruments[index], contact)
    }
  }
}
