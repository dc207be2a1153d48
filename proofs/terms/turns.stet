// Terms for how urgent work, timed polls and the cycle's polls share the link.
part of master

// Whether the turn is what its reason says, is first in its line, and has nothing of higher rank
// that should go ahead of it.
spec fn Master.has_true_reason(self, turn: Turn, now: MonotonicTime) -> Bool {
  peer = @peers.get(turn.index) else return false
  is_burst_over = @urgent.in_a_row >= @options.urgent_burst
  may_poll = is_burst_over or not @has_urgent_work(now)
  is_timed_next = @is_turn_of_timed(@has_cycle_poll(), now)
  is_cycle_poll = may_poll and not is_timed_next and @is_turn_of_cycle(turn)
  match turn.reason {
    :urgent => peer.urgent_job(now) == turn.job
      and not (is_burst_over and (@has_cycle_poll() or @owes_timed_poll(now)))
      and @is_first_in_line(turn.index, @urgent.start, other => other.urgent_job(now) is not none)
    :timed => may_poll
      and is_timed_next
      and peer.is_next_timed(turn.job, now)
      and @is_first_in_line(turn.index, @timed.start, other => other.is_timed_due(now))
    :requested_probe => is_cycle_poll and @has_free_request(turn.index)
    :owed => is_cycle_poll and peer.presence is not :offline
    :usual_probe => is_cycle_poll
      and peer.presence is :offline
      and not @has_free_request(turn.index)
      and @is_first_in_round(turn.index, @probes.next_usual)
  }
}

// Lines that go round the list

// How many peers come before the one at `index`, going round the list from `start`.
spec fn Master.place_in_line(self, index: Int, start: Int) -> Int {
  if index >= start { index - start } else { index - start + @peers.size }
}

// Whether no waiting peer comes before `first`, going round the list from `start`.
spec fn Master.is_first_in_line(
  self,
  first: Int,
  start: Int,
  is_waiting: fn(Peer) -> Bool,
) -> Bool {
  every index, peer in @peers {
    if is_waiting(peer) { @place_in_line(first, start) <= @place_in_line(index, start) }
  }
}

// Whether every waiting peer, other than the one that was served, is nearer the front of its line.
spec fn Master.moves_up(
  self,
  from: Line,
  to: Line,
  served: Int,
  is_waiting: fn(Peer) -> Bool,
) -> Bool {
  every index, peer in @peers {
    index == served
      or not is_waiting(peer)
      or @place_in_line(index, to.start) < @place_in_line(index, from.start)
  }
}

// Urgent work

spec fn Master.has_urgent_work(self, now: MonotonicTime) -> Bool {
  any peer in @peers { peer.urgent_job(now) is not none }
}

// Whether the turn that has just started was urgent. A reset is, unless it ended the burst.
spec fn Master.was_urgent(self, turn: Turn) -> Bool {
  turn.job is :collect | :command(_) or (turn.job is :reset and @urgent.in_a_row > 0)
}

// Until the burst is used up, no device's urgent work waits for a poll, whatever state the others
// are in.
spec fn puts_urgent_work_first(
  before: Master,
  after: Master,
  action: Action,
  now: MonotonicTime,
) -> Bool {
  is_poll = started_turn(before, after, action) is some(turn) and not after.was_urgent(turn)
  if is_poll and before.urgent.in_a_row < before.options.urgent_burst {
    every was in before.peers {
      was.urgent_job(now) is none and not (was.has_restarted() and after.cycle != before.cycle)
    }
  }
}

// Each urgent turn adds to the burst, which overruns only while no poll is owed, timed or not. A
// burst ends only with a poll, or when no urgent work is left.
spec fn keeps_to_urgent_burst(
  before: Master,
  after: Master,
  action: Action,
  now: MonotonicTime,
) -> Bool {
  match started_turn(before, after, action) {
    some(turn) if after.was_urgent(turn) => after.urgent.in_a_row == before.urgent.in_a_row + 1
      and (after.urgent.in_a_row <= after.options.urgent_burst
        or not (after.has_cycle_poll() or before.owes_timed_poll(now)))
    some(_) => after.urgent.in_a_row == 0
    none => after.urgent.in_a_row == before.urgent.in_a_row
      or every peer in after.peers { peer.urgent_job(now) is none }
  }
}

// A device with urgent work never loses its place in the line, and moves up whenever another gets
// an urgent turn. So it waits for fewer such turns than there are devices.
spec fn keeps_urgent_line(
  before: Master,
  after: Master,
  action: Action,
  now: MonotonicTime,
) -> Bool {
  if started_turn(before, after, action) is some(turn) and after.was_urgent(turn) {
    after.moves_up(
      before.urgent,
      after.urgent,
      turn.index,
      peer => peer.urgent_job(now) is not none,
    )
  } else {
    after.urgent.start == before.urgent.start
  }
}

// Timed polls

spec fn Master.owes_timed_poll(self, now: MonotonicTime) -> Bool {
  any peer in @peers { peer.is_timed_due(now) }
}

spec fn Master.is_turn_of_timed(self, is_poll_owed: Bool, now: MonotonicTime) -> Bool {
  @owes_timed_poll(now) and (@timed.in_a_row < @options.timed_burst or not is_poll_owed)
}

// A poll is a timed one exactly when one is due, unless `timed_burst` of them have gone and the
// cycle owes a poll. The count starts again only at a poll of the cycle or an idle wait.
spec fn keeps_to_timed_burst(
  before: Master,
  after: Master,
  action: Action,
  now: MonotonicTime,
) -> Bool {
  is_new_cycle = after.cycle != before.cycle
  match started_turn(before, after, action) {
    some(turn) if not after.was_urgent(turn) => before.peers.get(turn.index) is some(was)
      and if before.is_turn_of_timed(before.has_cycle_poll() or is_new_cycle, now) {
        was.is_next_timed(turn.job, now) and after.timed.in_a_row == before.timed.in_a_row + 1
      } else {
        (is_new_cycle or before.is_turn_of_cycle(turn)) and after.timed.in_a_row == 0
      }
    else => after.timed.in_a_row
      == if action is :wait(_) and after.exchange is none { 0 } else { before.timed.in_a_row }
  }
}

// A device that's due a timed poll never loses its place in the line, and moves up whenever another
// gets one. So it waits for fewer timed polls than there are devices.
spec fn keeps_timed_line(before: Master, after: Master, now: MonotonicTime) -> Bool {
  if after.timed.in_a_row <= before.timed.in_a_row {
    return after.timed.start == before.timed.start
  }

  after.exchange is some(open)
    and before.moves_up(before.timed, after.timed, open.turn.index, peer => peer.is_timed_due(now))
}
