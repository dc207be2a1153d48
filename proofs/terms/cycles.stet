// Terms for what a cycle owes, when the next one starts, and how long an idle master waits.
part of master

// Whether this cycle has yet to send a reset, a read that's due, a check or a usual probe.
spec fn Master.owes_poll(self) -> Bool {
  any peer in @peers {
    if peer.presence is :offline {
      not peer.was_asked_this_cycle and @probes.sent_this_cycle < @options.probes_per_cycle
    } else if peer.recovery.needs_reset {
      not peer.recovery.was_reset_this_cycle
    } else {
      not peer.was_asked_this_cycle
        or not (peer.recovery.are_reads_held or peer.schedule.due.is_empty())
    }
  }
}

// A requested probe is a poll of the cycle too, though the cycle doesn't owe it.
spec fn Master.has_cycle_poll(self) -> Bool {
  @owes_poll() or @first_sendable_request() is not none
}

// Whether `turn` is the first requested probe, or if there's none, a poll that the cycle owes.
spec fn Master.is_turn_of_cycle(self, turn: Turn) -> Bool {
  if @first_sendable_request() is some(place) { return @probes.requested.get(place) == turn.index }
  @peers.get(turn.index) is some(peer) and peer.is_owed(turn.job)
}

// Once the link is free, a cycle starts exactly when it's time and the last one owes no poll.
spec fn starts_on_time(before: Master, after: Master, action: Action, now: MonotonicTime) -> Bool {
  is_link_free = started_turn(before, after, action) is not none
    or (action is :wait(_) and after.exchange is none)

  (after.cycle != before.cycle)
    == (is_link_free and now >= before.next_cycle_at and not before.owes_poll())
}

// No cycle starts until every device that isn't offline has been sent a request in the last one,
// and an offline device is only probed if this cycle has sent it nothing, or the user has asked.
spec fn leaves_nobody_out(before: Master, after: Master, action: Action) -> Bool {
  is_new_cycle = after.cycle != before.cycle
  every index, was in before.peers {
    was_asked = was.was_asked_this_cycle and not is_new_cycle
    is_asked_now = started_turn(before, after, action)?.index == index
    after.peers.get(index)?.was_asked_this_cycle == (was_asked or is_asked_now)
      and if was.presence is :offline {
        not (was_asked and is_asked_now) or before.probes.requested.has(index)
      } else {
        was.was_asked_this_cycle or not is_new_cycle
      }
  }
}

// Whether the next cycle, a timed poll or an urgent reset falls due at `time`, and none does
// before.
spec fn Master.is_next_due_at(self, time: MonotonicTime) -> Bool {
  (time == @next_cycle_at or (time < @next_cycle_at and @owes_timed_poll_or_reset(time)))
    and every earlier: MonotonicTime { earlier >= time or not @owes_timed_poll_or_reset(earlier) }
}

spec fn Master.owes_timed_poll_or_reset(self, now: MonotonicTime) -> Bool {
  any peer in @peers {
    peer.is_timed_due(now) or (peer.has_restarted() and now >= peer.recovery.next_reset_at)
  }
}
