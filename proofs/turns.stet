// What it means for `Master.next` to give out turns fairly.
part of master

// Whether this cycle has yet to send a reset, a read that's due, a check or a usual probe.
spec fn Master.owes_poll(self) -> Bool {
  any peer in @peers {
    if peer.presence is :offline {
      not peer.was_asked_this_cycle and @probes.sent_this_cycle < @options.probes_per_cycle
    } else if peer.recovery.needs_reset {
      not peer.recovery.was_reset_this_cycle
    } else {
      not peer.was_asked_this_cycle
        or not (peer.recovery.are_reads_held or peer.schedule.due.is_empty())
    }
  }
}

// A request is free unless it's waiting for a usual probe to go.
spec fn Master.has_free_request(self, index: Size) -> Bool {
  @probes.requested.has(index) and not @probes.gone_ahead.has(index)
}

spec fn Master.first_free_request(self) -> Int? {
  @probes.requested.find_where(index => not @probes.gone_ahead.has(index))
}

// Returns the place in line of the first free request that this cycle's allotment has room for.
spec fn Master.first_request(self) -> Int? {
  if @probes.sent_this_cycle >= @options.probes_per_cycle { return none }
  @probes.requested.find_where(
    index => not @probes.gone_ahead.has(index) and @peers.get(index)?.was_probed_this_cycle == false
  )
}

spec fn Master.has_cycle_poll(self) -> Bool { @owes_poll() or @first_request() is not none }

// Whether `turn` is the first requested probe, or if there's none, a poll that the cycle owes.
spec fn Master.is_turn_of_cycle(self, turn: Turn) -> Bool {
  if @first_request() is some(place) { return @probes.requested.get(place) == turn.index }
  @peers.get(turn.index) is some(peer) and peer.is_owed(turn.job)
}

spec fn Master.owes_timed_poll(self, now: MonotonicTime) -> Bool {
  any peer in @peers { peer.is_timed_due(now) }
}

spec fn Master.owes_timed_poll_or_reset(self, now: MonotonicTime) -> Bool {
  any peer in @peers {
    peer.is_timed_due(now) or (peer.has_restarted() and now >= peer.recovery.next_reset_at)
  }
}

// Whether the next cycle, a timed poll or an urgent reset falls due at `time`, and none does
// before.
spec fn Master.is_next_due_at(self, time: MonotonicTime) -> Bool {
  (time == @next_cycle_at or (time < @next_cycle_at and @owes_timed_poll_or_reset(time)))
    and every earlier: MonotonicTime { earlier >= time or not @owes_timed_poll_or_reset(earlier) }
}

spec fn Master.may_start(self, turn: Turn) -> Bool {
  peer = @peers.get(turn.index) else return false
  peer.allows(turn.job)
    and turn.job is not :follow_up(_)
    and (if turn.job is :command(id) { peer.commands.first()?.id == id })
    and if peer.presence is :offline {
      not peer.was_probed_this_cycle
        and @probes.sent_this_cycle < @options.probes_per_cycle
        and (not peer.was_asked_this_cycle or @probes.requested.has(turn.index))
    }
}

spec fn Master.has_urgent_work(self, now: MonotonicTime) -> Bool {
  any peer in @peers { peer.urgent_job(now) is not none }
}

// Whether the turn is what its reason says, is first in its line, and has nothing of higher rank
// that should go ahead of it.
spec fn Master.has_true_reason(self, turn: Turn, now: MonotonicTime) -> Bool {
  peer = @peers.get(turn.index) else return false
  is_burst_over = @urgent.in_a_row >= @options.urgent_burst
  may_poll = is_burst_over or not @has_urgent_work(now)
  is_timed_next = @is_turn_of_timed(@has_cycle_poll(), now)
  is_cycle_poll = may_poll and not is_timed_next and @is_turn_of_cycle(turn)
  match turn.reason {
    :urgent => peer.urgent_job(now) == turn.job
      and not (is_burst_over and (@has_cycle_poll() or @owes_timed_poll(now)))
      and @is_first_in_line(turn.index, @urgent.start, other => other.urgent_job(now) is not none)
    :timed => may_poll
      and is_timed_next
      and peer.is_next_timed(turn.job, now)
      and @is_first_in_line(turn.index, @timed.start, other => other.is_timed_due(now))
    :requested_probe => is_cycle_poll and @has_free_request(turn.index)
    :owed => is_cycle_poll and peer.presence is not :offline
    :usual_probe => is_cycle_poll
      and peer.presence is :offline
      and not @has_free_request(turn.index)
      and @is_first_in_round(turn.index, @probes.next_usual)
  }
}

// Until the burst is used up, no device's urgent work waits for a poll, whatever state the others
// are in.
spec fn puts_urgent_work_first(
  before: Master,
  after: Master,
  action: Action,
  now: MonotonicTime,
) -> Bool {
  is_poll = started_turn(before, after, action) is some(turn) and not after.was_urgent(turn)
  if is_poll and before.urgent.in_a_row < before.options.urgent_burst {
    every was in before.peers {
      was.urgent_job(now) is none and not (was.has_restarted() and after.cycle != before.cycle)
    }
  }
}

// Each urgent turn adds to the burst, which overruns only while no poll is owed, timed or not. A
// burst ends only with a poll, or when no urgent work is left.
spec fn keeps_to_burst(before: Master, after: Master, action: Action, now: MonotonicTime) -> Bool {
  match started_turn(before, after, action) {
    some(turn) if after.was_urgent(turn) => after.urgent.in_a_row == before.urgent.in_a_row + 1
      and (after.urgent.in_a_row <= after.options.urgent_burst
        or not (after.has_cycle_poll() or before.owes_timed_poll(now)))
    some(_) => after.urgent.in_a_row == 0
    none => after.urgent.in_a_row == before.urgent.in_a_row
      or every peer in after.peers { peer.urgent_job(now) is none }
  }
}

// A device with urgent work never loses its place in the line, and moves up whenever another gets
// an urgent turn. So it waits for fewer such turns than there are devices.
spec fn keeps_urgent_line(
  before: Master,
  after: Master,
  action: Action,
  now: MonotonicTime,
) -> Bool {
  if started_turn(before, after, action) is some(turn) and after.was_urgent(turn) {
    after.moves_up(
      before.urgent,
      after.urgent,
      turn.index,
      peer => peer.urgent_job(now) is not none,
    )
  } else {
    after.urgent.start == before.urgent.start
  }
}

// Whether every waiting peer, other than the one that was served, is nearer the front of its line.
spec fn Master.moves_up(
  self,
  from: Line,
  to: Line,
  served: Int,
  is_waiting: fn(Peer) -> Bool,
) -> Bool {
  every index, peer in @peers {
    index == served
      or not is_waiting(peer)
      or @place_in_line(index, to.start) < @place_in_line(index, from.start)
  }
}

// A cycle that has sent an online device a reset sends it no other until `next_reset_at`.
spec fn spaces_resets(before: Master, after: Master, action: Action, now: MonotonicTime) -> Bool {
  if started_turn(before, after, action) is some(Turn { index, job: :reset, .. })
      and before.peers.get(index) is some(was)
      and was.presence is :online
      and was.recovery.was_reset_this_cycle {
    after.cycle != before.cycle or now >= was.recovery.next_reset_at
  }
}

// A poll is a timed one exactly when one is due, unless `timed_burst` of them have gone and the
// cycle owes a poll. The count starts again only at a poll of the cycle or an idle wait.
spec fn keeps_to_timed_burst(
  before: Master,
  after: Master,
  action: Action,
  now: MonotonicTime,
) -> Bool {
  is_new_cycle = after.cycle != before.cycle
  match started_turn(before, after, action) {
    some(turn) if not after.was_urgent(turn) => before.peers.get(turn.index) is some(was)
      and if before.is_turn_of_timed(before.has_cycle_poll() or is_new_cycle, now) {
        was.is_next_timed(turn.job, now) and after.timed.in_a_row == before.timed.in_a_row + 1
      } else {
        (is_new_cycle or before.is_turn_of_cycle(turn)) and after.timed.in_a_row == 0
      }
    else => after.timed.in_a_row
      == if action is :wait(_) and after.exchange is none { 0 } else { before.timed.in_a_row }
  }
}

spec fn Master.is_turn_of_timed(self, is_poll_owed: Bool, now: MonotonicTime) -> Bool {
  @owes_timed_poll(now) and (@timed.in_a_row < @options.timed_burst or not is_poll_owed)
}

// A device that's due a timed poll never loses its place in the line, and moves up whenever another
// gets one. So it waits for fewer timed polls than there are devices.
spec fn keeps_timed_line(before: Master, after: Master, now: MonotonicTime) -> Bool {
  if after.timed.in_a_row <= before.timed.in_a_row {
    return after.timed.start == before.timed.start
  }

  after.exchange is some(open)
    and before.moves_up(before.timed, after.timed, open.turn.index, peer => peer.is_timed_due(now))
}

// Each poll of the cycle is the first requested probe that may go, if there is one. A request
// leaves the line exactly when its device is probed.
spec fn keeps_request_line(before: Master, after: Master, action: Action) -> Bool {
  turn = started_turn(before, after, action)
    else return after.probes.requested == before.probes.requested
  first = if after.cycle != before.cycle {
    before.first_free_request()
  } else {
    before.first_request()
  }

  leaves_request_line(before, after, turn.index)
    and if not after.was_urgent(turn) and after.timed.in_a_row == 0 and first is some(place) {
      before.probes.requested.get(place) == turn.index
    }
}

spec fn leaves_request_line(before: Master, after: Master, asked: Size) -> Bool {
  (before.probes.requested.has(asked) or after.probes.requested == before.probes.requested)
    and every place, index in before.probes.requested {
      index != asked
        or after.probes.requested
          == before.probes.requested[..place] + before.probes.requested[place + 1..]
    }
}

// Only a probe moves the round of usual probes. A usual one passes over no offline device, unless
// this cycle has sent it a request.
spec fn keeps_probe_round(before: Master, after: Master, action: Action) -> Bool {
  if started_turn(before, after, action) is some(turn) and after.is_probing() {
    moves_probe_round(before, after, turn.index)
      and (before.has_free_request(turn.index)
        or after.is_first_in_round(turn.index, before.probes.next_usual))
  } else {
    after.probes.next_usual == before.probes.next_usual
      and identical(after.probes.gone_ahead, before.probes.gone_ahead)
  }
}

// Whether no waiting peer comes before `first`, going round the list from `start`.
spec fn Master.is_first_in_line(
  self,
  first: Int,
  start: Int,
  is_waiting: fn(Peer) -> Bool,
) -> Bool {
  every index, peer in @peers {
    if is_waiting(peer) { @place_in_line(first, start) <= @place_in_line(index, start) }
  }
}

spec fn Master.is_first_in_round(self, probed: Int, start: Int) -> Bool {
  @is_first_in_line(
    probed,
    start,
    peer => peer.presence is :offline and not peer.was_asked_this_cycle,
  )
}

// A usual probe moves the round on, and frees every request. A requested one does neither, and has
// gone ahead if another device is offline.
spec fn moves_probe_round(before: Master, after: Master, probed: Size) -> Bool {
  if not before.has_free_request(probed) {
    return after.probes.next_usual == probed + 1 and after.probes.gone_ahead.is_empty()
  }

  is_alone = every index, was in before.peers { index == probed or was.presence is not :offline }
  after.probes.next_usual == before.probes.next_usual
    and if is_alone {
      identical(after.probes.gone_ahead, before.probes.gone_ahead)
    } else {
      after.probes.gone_ahead.size == before.probes.gone_ahead.size + 1 and every index: Size {
        after.probes.gone_ahead.has(index)
          == (index == probed or before.probes.gone_ahead.has(index))
      }
    }
}

// A cycle that began with a device offline doesn't end without a probe while that device stays so,
// and its first probe is for the oldest request that isn't waiting for a usual one.
spec fn probes_in_every_cycle(before: Master, after: Master, action: Action) -> Bool {
  is_new_cycle = after.cycle != before.cycle
  owes_first_probe = before.probes.sent_this_cycle == 0
    and any was in before.peers { was.presence is :offline and not was.was_asked_this_cycle }

  not (is_new_cycle and owes_first_probe)
    and if is_first_probe(before, after) and before.first_free_request() is some(place) {
      started_turn(before, after, action)?.index == before.probes.requested.get(place)
    }
}

// The most probes that can go, up to and including the next usual one, while several devices are
// offline.
internal spec fn Master.probes_until_usual(self) -> Int {
  claim result >= 1 by {
    pigeonhole_in_range(@probes.gone_ahead.keys(), index => index, 0, @peers.size)
  }

  @peers.size - @probes.gone_ahead.size + 1
}

internal spec fn Master.probes_until_free(self, index: Size) -> Int {
  if @probes.gone_ahead.has(index) { @probes_until_usual() } else { 0 }
}

// The most probes that can go, up to and including the next one to the offline peer at `index`.
internal spec fn Master.probes_until_probed(self, index: Size) -> Int {
  claim if index < @peers.size { 1 <= result <= @peers.size * (@peers.size + 1) }

  @place_in_line(index, @probes.next_usual) * (@peers.size + 1) + @probes_until_usual()
}

// No request that's still waiting has more probes ahead of it, and after a cycle's first probe each
// has fewer.
spec fn brings_requests_nearer(before: Master, after: Master) -> Bool {
  gain = if is_first_probe(before, after) { 1 } else { 0 }
  every place, index in after.probes.requested {
    every old_place, old_index in before.probes.requested {
      old_index != index
        or place + after.probes_until_free(index)
          <= old_place + before.probes_until_free(index) - gain
    }
  }
}

spec fn is_first_probe(before: Master, after: Master) -> Bool {
  after.probes.sent_this_cycle > 0
    and (after.cycle != before.cycle or before.probes.sent_this_cycle == 0)
}

// No cycle starts until every device that isn't offline has been sent a request in the last one,
// and an offline device is only probed if this cycle has sent it nothing, or the user has asked.
spec fn leaves_nobody_out(before: Master, after: Master, action: Action) -> Bool {
  is_new_cycle = after.cycle != before.cycle
  every index, was in before.peers {
    was_asked = was.was_asked_this_cycle and not is_new_cycle
    is_asked_now = started_turn(before, after, action)?.index == index
    after.peers.get(index)?.was_asked_this_cycle == (was_asked or is_asked_now)
      and if was.presence is :offline {
        not (was_asked and is_asked_now) or before.probes.requested.has(index)
      } else {
        was.was_asked_this_cycle or not is_new_cycle
      }
  }
}

// Once the link is free, a cycle starts exactly when it's time and the last one owes no poll.
spec fn starts_on_time(before: Master, after: Master, action: Action, now: MonotonicTime) -> Bool {
  is_link_free = started_turn(before, after, action) is not none
    or (action is :wait(_) and after.exchange is none)

  (after.cycle != before.cycle)
    == (is_link_free and now >= before.next_cycle_at and not before.owes_poll())
}

// Returns the turn whose first try `action` sends. A read's follow-up is part of the read's turn.
spec fn started_turn(before: Master, after: Master, action: Action) -> Turn? {
  is_same_turn =
    before.exchange is some(open) and (open.retries_left > 0 or open.turn.job is :read(_))
  if action is :send(_) and not is_same_turn { after.exchange?.turn } else { none }
}

// Whether the turn that has just started was urgent. A reset is, unless it ended the burst.
spec fn Master.was_urgent(self, turn: Turn) -> Bool {
  turn.job is :collect | :command(_) or (turn.job is :reset and @urgent.in_a_row > 0)
}

// How many peers come before the one at `index`, going round the list from `start`.
spec fn Master.place_in_line(self, index: Int, start: Int) -> Int {
  if index >= start { index - start } else { index - start + @peers.size }
}

// What the first try of a turn changes in the peers, of all that decides later turns.
spec fn opens(before: Master, after: Master, turn: Turn, now: MonotonicTime) -> Bool {
  after.peers.size == before.peers.size and every index, was in before.peers {
    peer = after.peers[index]
    if index == turn.index {
      peer.was_asked_this_cycle
        and peer.was_probed_this_cycle == (was.was_probed_this_cycle or was.presence is :offline)
        and (
          peer.recovery.was_reset_this_cycle,
          peer.recovery.next_reset_at,
          peer.recovery.newest_at_reset,
        )
          == if turn.job is :reset {
            (true, now + before.options.timeout * 10, was.commands.last()?.id)
          } else {
            (
              was.recovery.was_reset_this_cycle,
              was.recovery.next_reset_at,
              was.recovery.newest_at_reset,
            )
          }
    } else {
      identical(peer, was)
    }
  }
}
