// When packets, and their echoes, may be heard at each member of a group. They're kept once for all
// the members, sorted by when they end at the ship, which is nearly the order everywhere.
import ./calendar
import ./ranging { Micros }
import ./sorted_queue { SortedQueue }
import ./spans { Span }
import ./timetable { max_members }

// Sounds that have died away are only dropped once this many have passed.
const most_passed = 32

// When one packet may be heard at each member.
pub data Footprint {
  starts: [Micros; max_members] = [0; max_members],
  ends: [Micros; max_members] = [0; max_members],
}

data Sound { footprint: Footprint, last_heard: Micros }

pub type Overheard {
  pub readonly echo: Micros,
  sounds: SortedQueue<Sound> = SortedQueue(),
  // No sound starts anywhere longer than this before it ends at the ship.
  longest_lead: Micros = 0,

  // The first sounds have passed the ship, and a request seldom catches up with those. So they're
  // only searched if it could arrive before the last of them has ended.
  passed: Size = 0,
  passed_ends: [Micros; max_members] = [Int.min_value(); max_members],

  // A footprint's times beyond the group's size mean nothing.
  pub readonly members: ProofOnly<Size>,
  pub readonly added: ProofOnly<List<Footprint>> = proof_only([]),
  pub readonly now: ProofOnly<Micros> = proof_only(0),
}
  claim @echo >= 0 and @members <= max_members and @passed <= @sounds.size()

  // Nothing that was added is forgotten until it has died away.
  claim every heard in @added {
    (any sound in @sounds.entries() { sound.value.footprint == heard })
      or every member in 0..@members { heard.ends[member] + @echo <= @now }
  }

  claim every sound in @sounds.entries() {
    every member in 0..@members {
      sound.key - @longest_lead <= sound.value.footprint.starts[member]
        and sound.value.footprint.ends[member] <= sound.value.last_heard
    }
  }

  claim every i in 0..@passed {
    sound = @sounds.entries()[i]
    sound.key < @now
      and every member in 0..@members { sound.value.footprint.ends[member] <= @passed_ends[member] }
  }

pub fn Overheard.new(echo: Micros, members: Size) -> Overheard {
  require echo >= 0, members <= max_members
  claim result.echo == echo and result.members == members
  claim result.added.is_empty() and result.now == 0

  Overheard { echo, members: proof_only(members) }
}

pub inline fn Overheard.add(edit self, end_at_ship: Micros, footprint: Footprint, anywhere: Span) {
  proved require end_at_ship >= @now
  proved require every member in 0..@members {
    anywhere.covers(footprint.starts[member], footprint.ends[member])
  }

  claim @added == old @added + [footprint]

  @added = proof_only(@added + [footprint])
  @longest_lead = max(@longest_lead, end_at_ship - anywhere.start)
  @sounds.add(end_at_ship, Sound { footprint, last_heard: anywhere.end })
}

// Nothing that's added or searched for later may start before `now`.
pub inline fn Overheard.advance_to(edit self, now: Micros, passed_by: Micros) {
  require passed_by <= now
  proved require now >= @now
  claim @now == now

  @now = proof_only(now)
  while @sounds.entries().get(@passed) is some(sound) and sound.key < passed_by {
    for i in 0..max_members {
      @passed_ends[i] = max(@passed_ends[i], sound.value.footprint.ends[i])
    }

    @passed += 1
  }

  if @passed > most_passed { @drop_past(now) }
}

fn Overheard.drop_past(edit self, now: Micros) {
  proved require now <= @now

  while @passed > 0 and @sounds.entries()[0].value.last_heard <= now - @echo {
    @sounds.remove(0)
    @passed -= 1
  }
}

// Returns a wait that an arrival at this member needs at the least, or 0 if it's clear.
pub inline fn Overheard.wait_needed(self, member: Size, arrival: Span) -> Micros {
  require member < max_members
  proved require member < @members, @now <= arrival.start <= arrival.end
  claim result >= 0
  claim if result == 0 {
    every heard in @added {
      not arrival.overlaps(heard.starts[member], heard.ends[member] + @echo)
    }
  }

  exposed = arrival.widened(before: @echo)
  length = exposed.size()
  first = if exposed.start < @passed_ends[member] { 0 } else { @passed }

  // This looks a little further than it has to, so that one search can pass a run of requests.
  too_late = exposed.end + @longest_lead + 4 * length
  var start = exposed.start
  for done, sound in @sounds.entries()[first..] {
    invariant start >= exposed.start
    invariant start > exposed.start or every i in 0..first + done {
      missed = @sounds.entries()[i].value.footprint
      not exposed.overlaps(missed.starts[member], missed.ends[member])
    }

    if sound.key >= too_late { break }
    heard = sound.value.footprint
    start = calendar.clear_of(
      Span { start: heard.starts[member], end: heard.ends[member] },
      start,
      length,
    )
  }

  start - exposed.start
}
