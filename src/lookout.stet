// Tells the sea which arrivals are plainly clear, so that it need only search every sound for the
// rest. It works from true times, and may raise a false alarm, but never misses a collision.
import ./places { Place, travel_time }
import ./ranging { Micros }
import ./sea { Water }
import ./sorted_queue { SortedQueue }
import ./spans { Span }

data Reply { sender: Size, sending: Span, reaches_ship: Micros }

pub type Lookout {
  echo: Micros,
  reach: Micros,
  // Requests that are sent this far apart miss each other's echoes everywhere.
  request_gap: Micros,
  spacing: List<List<u32>>,  // Between moorings. Any that's out of reach is given as just that.
  widest_spacing: Micros,
  requests: SortedQueue<Micros> = SortedQueue(),  // The start of each one's sending, by its end.
  replies: SortedQueue<Reply> = SortedQueue(),  // By when each ends at the ship.
  longest_request: Micros = 0,  // As it arrives.
  longest_flight: Micros = 0,  // From a reply's start at its sender to its end at the ship.
  crowded_until: Micros = 0,  // An arrival that starts sooner is in doubt.
}

pub fn Lookout.new(water: Water, moorings: [Place]) -> Lookout {
  spacing =
    moorings.map(from => moorings.map(to => u32(min(travel_time(from, to), water.reach + 1))))

  // The ship may be moving toward the receiver, and times are rounded.
  squeeze = 1.0 - water.ship_speed / F64(ranging.sound_speed)
  request_gap = (F64(water.echo + 1) / squeeze).ceil().to_int() else panic("sound outruns the ship")
  widest_spacing = spacing.map(row => row.max() else 0).max() else 0
  Lookout { echo: water.echo, reach: water.reach, request_gap, spacing, widest_spacing }
}

// A queue is in order of ends, so a sound that overlaps any other overlaps a neighbour, or else is
// covered by an earlier alarm.
pub inline fn Lookout.note_request(edit self, sending: Span, arrival: Span) {
  @longest_request = max(@longest_request, arrival.size())
  at = @requests.add(sending.end, sending.start)
  requests = @requests.entries()
  if (requests.get(at - 1) is some(previous) and sending.start < previous.key + @request_gap)
      or (requests.get(at + 1) is some(next) and next.value < sending.end + @request_gap) {
    @raise_alarm(requests[requests.size - 1].key)
  }
}

pub inline fn Lookout.note_reply(edit self, sender: Size, sending: Span, arrival: Span) {
  @longest_flight = max(@longest_flight, arrival.end - sending.start)
  at = @replies.add(arrival.end, Reply { sender, sending, reaches_ship: arrival.start })
  replies = @replies.entries()
  if (replies.get(at - 1) is some(previous) and arrival.start < previous.key + @echo)
      or (replies.get(at + 1) is some(next) and next.value.reaches_ship < arrival.end + @echo) {
    @raise_alarm(replies[replies.size - 1].key)
  }
}

// Puts every arrival in doubt until what's sent by this time has died away everywhere.
pub fn Lookout.raise_alarm(edit self, time: Micros) {
  @crowded_until = max(@crowded_until, time + @reach + @echo)
}

// Arrivals have to be asked about in order of their ends.
pub inline fn Lookout.is_clear_at_ship(edit self, arrival: Span) -> Bool {
  @requests.remove_until(arrival.start - @request_gap)
  arrival.start >= @crowded_until
    and not (@requests.entries().first() is some(next) and next.value < arrival.end)
}

pub inline fn Lookout.is_clear_at_mooring(edit self, index: Size, arrival: Span) -> Bool {
  @replies.remove_until(arrival.end - @longest_request - @widest_spacing - @echo)
  spacing = @spacing[index]
  exposed = arrival.widened(before: @echo)
  too_late = arrival.end + @longest_flight
  for reply in @replies.entries() {
    if reply.key >= too_late { break }
    travel = Int(spacing[reply.value.sender])
    noise = reply.value.sending.later(travel)
    if (noise.start < exposed.end) & (exposed.start < noise.end) & (travel <= @reach) {
      return false
    }
  }

  arrival.start >= @crowded_until
}
