// For proofs only: every exchange of a whole collection, how it was planned, and each reply that
// was heard. From those it follows that no packet is really lost under another.
import ./places { Place }
import ./ranging { Fix, Micros }
import ./spans { Span }
import ./timetable { Booking, Timetable, max_members }
import ./truth { Sound, Truth, spacing }
import ./windows { Conditions, Slot }

// `fix` is the one that its window goes by. It has no share if it had the water to itself.
pub spec data Plan {
  group: List<Size>,
  member: Size,
  slot: Slot,
  air_time: Micros,
  fix: Fix,
  share: Share?,
} where member < group.size

// What an exchange booked in its group's timetable, and what that was made from.
pub spec data Share { fixes: List<Fix>, spacing: List<Micros>, request: Booking, reply: Booking }

pub spec data Hearing { exchange: Size, reply: Sound }

pub spec fn Plan.instrument(self) -> Size { @group[@member] }

pub spec fn Plan.sound(self, is_reply: Bool, at_ship: Span) -> Sound {
  Sound { instrument: @instrument(), slot: @slot, air_time: @air_time, is_reply, at_ship }
}

pub spec fn Plan.is_booked_around(self, other: Plan, echo: Micros) -> Bool {
  @group == other.group
    and @share is some(ours)
    and other.share is some(theirs)
    and ours.request.misses(theirs.request, echo)
    and ours.request.misses(theirs.reply, echo)
    and ours.reply.misses(theirs.request, echo)
    and ours.reply.misses(theirs.reply, echo)
}

pub spec fn Plan.is_in(self, current: Timetable, group: [Size]) -> Bool {
  @group == group
    and @share is some(share)
    and current.booked.has(share.request)
    and current.booked.has(share.reply)
}

pub spec data Logbook {
  conditions: Conditions,
  reach: Micros,
  moorings: List<Place>,
  plans: List<Plan> = [],  // By exchange.
  heard: List<Hearing> = [],
}

// This is what the ship sees to, and it says nothing of where the ship really is.
pub spec fn Logbook.is_orderly(self) -> Bool {
  opaque

  (every plan in @plans { @is_careful(plan) })
    and (every later, plan in @plans {
      every sooner in 0..later { @is_out_of_the_way(sooner, plan) }
    })
    and every hearing in @heard {
      time = hearing.reply.at_ship
      time.start < time.end
        and hearing.exchange < @plans.size
        and hearing.reply == @plans[hearing.exchange].sound(true, time)
    }
}

// Whether the plan's windows have their margins, by fixes that had really been measured.
pub spec fn Logbook.is_careful(self, plan: Plan) -> Bool {
  Conditions { drift, echo } = @conditions
  sent = plan.slot.request.start
  plan.slot.has_margins(plan.air_time, plan.fix, drift)
    and if plan.share is some(share) {
      share.fixes.size == plan.group.size
        and share.fixes[plan.member] == plan.fix
        and share.request.member == plan.member
        and share.request.misses(share.reply, echo)
        and share.request.is_request_of(plan.slot.request, share.fixes, drift)
        and share.reply.is_reply_of(plan.slot, plan.air_time, plan.fix, drift, share.spacing)
        and every member, instrument in plan.group {
          is_measured(@heard, instrument, share.fixes[member], sent)
            and share.spacing[member] == spacing(@moorings, plan.instrument(), instrument)
        }
    } else {
      plan.slot.hold >= echo
        and (plan.fix.is_within_reach(sent, @reach)
          or is_measured(@heard, plan.instrument(), plan.fix, sent))
    }
}

pub spec fn is_measured(heard: [Hearing], instrument: Int, fix: Fix, by: Micros) -> Bool {
  any hearing in heard { hearing.measures(instrument, fix, by) }
}

spec fn Hearing.measures(self, instrument: Int, fix: Fix, by: Micros) -> Bool {
  @reply.instrument == instrument
    and @reply.at_ship.start < by
    and fix.is_from_round_trip(@reply.slot.request.end, @reply.slot.hold, @reply.at_ship.start)
}

// Either the water has been quiet since this exchange, or the two are in one timetable.
pub spec fn Logbook.is_out_of_the_way(self, exchange: Int, next: Plan) -> Bool {
  require 0 <= exchange < @plans.size

  @is_over_by(exchange, next.slot.request.start - @conditions.settling_time())
    or @plans[exchange].is_booked_around(next, @conditions.echo)
}

pub spec fn Logbook.is_over_by(self, exchange: Int, time: Micros) -> Bool {
  require 0 <= exchange < @plans.size

  @plans[exchange].slot.reply.end <= time or any hearing in @heard {
    hearing.exchange == exchange and hearing.reply.at_ship.end <= time
  }
}

pub spec fn Logbook.with_plan(self, plan: Plan) -> Logbook {
  spec has_room = every exchange in 0..@plans.size { @is_out_of_the_way(exchange, plan) }
  claim if @is_orderly() and @is_careful(plan) and has_room { result.is_orderly() }

  Logbook { ..self, plans: @plans + [plan] }
}

pub spec fn Logbook.with_reply(self, exchange: Size, time: Span) -> Logbook {
  require exchange < @plans.size
  claim if @is_orderly() and time.start < time.end { result.is_orderly() }

  Logbook {
    ..self,
    heard: @heard + [Hearing { exchange, reply: @plans[exchange].sound(true, time) }],
  }
}

// Whether this could be what really happened. `replies` has when each exchange's reply reached the
// ship, if it was sent at all. Any of them may have been missed, but none was taken for another.
pub spec fn Logbook.agrees_with(self, actual: Truth, replies: [Span?]) -> Bool {
  actual.is_as_stated()
    and actual.conditions == @conditions
    and actual.reach == @reach
    and identical(actual.moorings, @moorings)
    and replies.size == @plans.size
    and (every exchange, plan in @plans {
      plan.instrument() < @moorings.size
        and if replies[exchange] is some(time) { actual.carries(plan.sound(true, time)) }
    })
    and every hearing in @heard {
      hearing.exchange < replies.size and replies[hearing.exchange] == hearing.reply.at_ship
    }
}

// Whether the sound is this exchange's request, or the reply that it really got.
pub spec fn Logbook.has_sound(self, replies: [Span?], exchange: Size, sound: Sound) -> Bool {
  exchange < @plans.size
    and exchange < replies.size
    and sound == @plans[exchange].sound(sound.is_reply, sound.at_ship)
    and if sound.is_reply {
      replies[exchange] == sound.at_ship
    } else {
      sound.at_ship == sound.slot.request
    }
}

// Within the stated drift, no packet reaches its receiver during another arrival, an echo, or the
// receiver's own transmission.
pub proof fn no_packet_is_drowned(
  log: Logbook,
  actual: Truth,
  replies: [Span?],
  noisy_exchange: Size,
  noise: Sound,
  exchange: Size,
  wanted: Sound,
) {
  require log.is_orderly(), log.agrees_with(actual, replies)
  require log.has_sound(replies, noisy_exchange, noise), log.has_sound(replies, exchange, wanted)
  require noisy_exchange != exchange or noise.is_reply != wanted.is_reply
  claim not actual.drowns(noise, wanted)

  if noisy_exchange < exchange or (noisy_exchange == exchange and wanted.is_reply) {
    sounds_miss(log, actual, replies, noisy_exchange, noise, exchange, wanted)
  } else {
    sounds_miss(log, actual, replies, exchange, wanted, noisy_exchange, noise)
  }
}

// Within the stated drift, every reply that's sent reaches the ship inside its window.
pub proof fn no_reply_misses_its_window(
  log: Logbook,
  actual: Truth,
  replies: [Span?],
  exchange: Size,
  reply: Sound,
) {
  require log.is_orderly(), log.agrees_with(actual, replies)
  require log.has_sound(replies, exchange, reply), reply.is_reply
  claim reply.slot.reply.covers(reply.at_ship.start, reply.at_ship.end)

  plan = log.plans[exchange]
  if is_measured(log.heard, reply.instrument, plan.fix, plan.slot.request.start) {
    fix_holds(log, actual, replies, reply.instrument, plan.fix, plan.slot.request.start)
  } else {
    truth.reach_fix_holds(actual, reply, plan.fix)
  }

  truth.reply_keeps_to_its_window(actual, reply, plan.fix)
}

proof fn fix_holds(
  log: Logbook,
  actual: Truth,
  replies: [Span?],
  instrument: Size,
  fix: Fix,
  from: Micros,
) {
  require log.is_orderly(),
    log.agrees_with(actual, replies),
    is_measured(log.heard, instrument, fix, from)
  claim actual.bears_out(instrument, fix, from)

  if log.heard.first_where(each => each.measures(instrument, fix, from)) is some(hearing) {
    truth.measured_fix_holds(actual, hearing.reply, fix)
  }
}

// The first sound was planned before the second.
proof fn sounds_miss(
  log: Logbook,
  actual: Truth,
  replies: [Span?],
  sooner: Size,
  first: Sound,
  later: Size,
  second: Sound,
) {
  require log.is_orderly(), log.agrees_with(actual, replies)
  require log.has_sound(replies, sooner, first), log.has_sound(replies, later, second)
  require sooner < later or (sooner == later and not first.is_reply and second.is_reply)
  claim not actual.drowns(first, second), not actual.drowns(second, first)

  (plan, next) = (log.plans[sooner], log.plans[later])
  prove log.is_careful(plan), log.is_careful(next), actual.carries(first), actual.carries(second)
  if sooner == later and plan.share is none {
    truth.follows_its_request(actual, second)
  } else if sooner == later or plan.is_booked_around(next, log.conditions.echo) {
    booking_covers_its_sound(log, actual, replies, sooner, first, plan.member)
    booking_covers_its_sound(log, actual, replies, sooner, first, next.member)
    booking_covers_its_sound(log, actual, replies, later, second, plan.member)
    booking_covers_its_sound(log, actual, replies, later, second, next.member)
  } else {
    prove log.is_out_of_the_way(sooner, next)
    if first.is_reply {
      no_reply_misses_its_window(log, actual, replies, sooner, first)
    }

    truth.quiet_water_is_clear(actual, first, second)
  }
}

proof fn booking_covers_its_sound(
  log: Logbook,
  actual: Truth,
  replies: [Span?],
  exchange: Size,
  sound: Sound,
  member: Size,
) {
  require log.is_orderly(),
    log.agrees_with(actual, replies),
    log.has_sound(replies, exchange, sound)
  require member < log.plans[exchange].group.size

  spec plan = log.plans[exchange]
  spec listener = plan.group[member]
  claim if plan.share is some(share) {
    booking = if sound.is_reply { share.reply } else { share.request }
    member < max_members
      and booking.at_ship.covers(sound.at_ship.start, sound.at_ship.end)
      and booking.at_members.starts[member] <= actual.start_at(listener, sound)
      and actual.end_at(listener, sound) <= booking.at_members.ends[member]
  }

  if plan.share is some(share) {
    request = plan.slot.request
    prove log.is_careful(plan)
    if sound.is_reply {
      no_reply_misses_its_window(log, actual, replies, exchange, sound)
      fix_holds(log, actual, replies, sound.instrument, plan.fix, request.start)
    } else {
      fix_holds(log, actual, replies, listener, share.fixes[member], request.start)
    }
  }
}
