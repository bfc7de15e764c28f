// Tells the sea which arrivals are plainly clear, so that it need only search every sound for the
// rest. It works from true times, and may raise a false alarm, but never misses a collision.
import ./places { Place, travel_time }
import ./ranging { Micros }
import ./sea { Water }
import ./sorted_queue { Entry, SortedQueue }
import ./spans { Span }

pub data Reply { sender: Size, sending: Span, reaches_ship: Micros }

pub type Lookout {
  echo: Micros,
  reach: Micros,
  // Requests that are sent this far apart miss each other's echoes everywhere.
  request_gap: Micros,
  spacing: List<List<u32>>,  // Between moorings. Any that's out of reach is given as just that.
  widest_spacing: Micros,
  requests: SortedQueue<Micros> = SortedQueue(),  // The start of each one's sending, by its end.
  replies: SortedQueue<Reply> = SortedQueue(),  // By when each ends at the ship.
  longest_request: Micros = 0,  // As it arrives.
  longest_flight: Micros = 0,  // From a reply's start at its sender to its end at the ship.
  crowded_until: Micros = 0,  // An arrival that starts sooner is in doubt.

  // The queues have dropped nothing that ends later than these.
  requests_dropped: Micros = Int.min_value(),
  replies_dropped: Micros = Int.min_value(),
  all_requests: ProofOnly<List<Entry<Micros>>> = proof_only([]),
  all_replies: ProofOnly<List<Entry<Reply>>> = proof_only([]),
} where 0 <= echo <= request_gap, reach >= 0
  claim every request in @all_requests {
    request.key <= @requests_dropped or @requests.entries().has(request)
  }
  claim every reply in @all_replies {
    reply.value.sending.end <= reply.key
      and reply.key - reply.value.sending.start <= @longest_flight
      and (reply.key <= @replies_dropped or @replies.entries().has(reply))
  }

  claim every request in @requests.entries() { request.value < request.key }
  claim every reply in @replies.entries() { reply.value.reaches_ship < reply.key }
  claim every row in @spacing {
    every travel in row { travel <= @widest_spacing }
  }

  // Any two requests that are sent too close together have raised the alarm, and so have any two
  // replies that meet at the ship.
  claim requests_are_watched(@all_requests, @request_gap, @alarm())
  claim requests_are_watched(@requests.entries(), @request_gap, @alarm())
  claim replies_are_watched(@all_replies, @echo, @alarm())
  claim replies_are_watched(@replies.entries(), @echo, @alarm())

// No arrival is called clear until all that was sent by this time has died away everywhere.
spec fn Lookout.alarm(self) -> Micros { @crowded_until - @reach - @echo }

spec fn requests_are_watched(requests: [Entry<Micros>], gap: Micros, alarm: Micros) -> Bool {
  every j, b in requests {
    every i, a in requests {
      i == j or is_watched(a.value, a.key, b.value, b.key, gap, alarm)
    }
  }
}

spec fn replies_are_watched(replies: [Entry<Reply>], echo: Micros, alarm: Micros) -> Bool {
  every j, b in replies {
    every i, a in replies {
      i == j or is_watched(a.value.reaches_ship, a.key, b.value.reaches_ship, b.key, echo, alarm)
    }
  }
}

spec fn is_watched(
  start: Micros,
  end: Micros,
  other_start: Micros,
  other_end: Micros,
  gap: Micros,
  alarm: Micros,
) -> Bool {
  end + gap <= other_start or other_end + gap <= start or max(end, other_end) <= alarm
}

pub fn Lookout.new(water: Water, moorings: [Place]) -> Lookout {
  spacing =
    moorings.map(from => moorings.map(to => u32(min(travel_time(from, to), water.reach + 1))))

  // The ship may be moving toward the receiver, and times are rounded.
  squeeze = 1.0 - water.ship_speed / F64(ranging.sound_speed)
  request_gap = (F64(water.echo + 1) / squeeze).ceil().to_int() else panic("sound outruns the ship")
  widest_spacing = spacing.map(row => row.max() else 0).max() else 0
  Lookout { echo: water.echo, reach: water.reach, request_gap, spacing, widest_spacing }
}

// A queue is in order of ends, so a sound that overlaps any other overlaps a neighbour, or else is
// covered by an earlier alarm.
pub inline fn Lookout.note_request(edit self, sending: Span, arrival: Span) {
  require sending.start < sending.end
  claim @all_requests == old @all_requests + [Entry { key: sending.end, value: sending.start }]

  @longest_request = max(@longest_request, arrival.size())
  at = @requests.add(sending.end, sending.start)
  requests = @requests.entries()
  if sending.start < @requests_dropped + @request_gap
      or (requests.get(at - 1) is some(previous) and sending.start < previous.key + @request_gap)
      or (requests.get(at + 1) is some(next) and next.value < sending.end + @request_gap) {
    last = max(requests[requests.size - 1].key, @requests_dropped)
    @crowded_until = max(@crowded_until, last + @reach + @echo)
  }

  @all_requests = proof_only(@all_requests + [requests[at]])
}

pub inline fn Lookout.note_reply(edit self, sender: Size, sending: Span, arrival: Span) {
  require arrival.start < arrival.end, sending.end <= arrival.end
  claim @all_replies
    == old @all_replies
      + [Entry { key: arrival.end, value: Reply { sender, sending, reaches_ship: arrival.start } }]

  @longest_flight = max(@longest_flight, arrival.end - sending.start)
  at = @replies.add(arrival.end, Reply { sender, sending, reaches_ship: arrival.start })
  replies = @replies.entries()
  if arrival.start < @replies_dropped + @echo
      or (replies.get(at - 1) is some(previous) and arrival.start < previous.key + @echo)
      or (replies.get(at + 1) is some(next) and next.value.reaches_ship < arrival.end + @echo) {
    last = max(replies[replies.size - 1].key, @replies_dropped)
    @crowded_until = max(@crowded_until, last + @reach + @echo)
  }

  @all_replies = proof_only(@all_replies + [replies[at]])
}

// Puts every arrival in doubt until what's sent by this time has died away everywhere.
pub fn Lookout.raise_alarm(edit self, time: Micros) {
  @crowded_until = max(@crowded_until, time + @reach + @echo)
}

// Arrivals should be asked about in order of their ends, or more of them will be in doubt.
pub inline fn Lookout.is_clear_at_ship(edit self, arrival: Span) -> Bool {
  claim if result {
    every request in @all_requests { not arrival.overlaps(request.value, request.key + @echo) }
  }

  claim every j, wanted in @all_replies {
    if result and wanted.value.reaches_ship == arrival.start and wanted.key == arrival.end {
      every i, other in @all_replies {
        i == j or not arrival.overlaps(other.value.reaches_ship, other.key + @echo)
      }
    }
  }

  passed = arrival.start - @request_gap
  @requests.remove_until(passed)
  @requests_dropped = max(@requests_dropped, passed)
  arrival.start >= @crowded_until
    and passed == @requests_dropped
    and not (@requests.entries().first() is some(next) and next.value < arrival.end)
}

pub inline fn Lookout.is_clear_at_mooring(edit self, index: Size, arrival: Span) -> Bool {
  claim if result {
    every reply in @all_replies {
      not reply.value.is_heard_during(arrival, @spacing[index], @reach, @echo)
    }
  }

  // Any request that this arrival could be was sent well apart from all the others.
  claim every j, wanted in @all_requests {
    if result and arrival.start < wanted.key + @reach {
      every i, other in @all_requests {
        i == j
          or other.key + @request_gap <= wanted.value
          or wanted.key + @request_gap <= other.value
      }
    }
  }

  passed = arrival.end - @longest_request - @widest_spacing - @echo
  @replies.remove_until(passed)
  @replies_dropped = max(@replies_dropped, passed)
  spacing = @spacing[index]
  exposed = arrival.widened(before: @echo)
  too_late = arrival.end + @longest_flight
  for reply in @replies.entries() {
    if reply.key >= too_late { break }
    travel = Int(spacing[reply.value.sender])
    noise = reply.value.sending.later(travel)
    if (noise.start < exposed.end) & (exposed.start < noise.end) & (travel <= @reach) {
      return false
    }
  }

  arrival.start >= @crowded_until and exposed.start >= @replies_dropped + @widest_spacing
}

// `spacing` has the travel time to the listener from each mooring.
spec fn Reply.is_heard_during(
  self,
  arrival: Span,
  spacing: [u32],
  reach: Micros,
  echo: Micros,
) -> Bool {
  spacing.get(@sender) is some(travel)
    and travel <= reach
    and arrival.overlaps(@sending.start + travel, @sending.end + travel + echo)
}
