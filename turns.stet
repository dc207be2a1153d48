// Whose turn it is when the link is free, and when a cycle starts.
part of master

// A job for the peer at an index.
internal data Turn { index: Size, job: Job, reason: Reason }

// Why a turn was chosen. The last three are the polls of the cycle.
internal type Reason =
  | urgent           // A command, an event collection, or the reset after a restart.
  | timed            // A timed read, or a watched device's check.
  | requested_probe  // The user asked for it.
  | owed             // A reset, read or check that the cycle owes a device that isn't offline.
  | usual_probe      // It's this device's turn among those that are offline.

// How the peers take turns at urgent work, or at timed polls.
type Line {
  // The search for a peer starts at this index, so that each gets its turn.
  start: Size = 0,
  // The length of the current burst.
  in_a_row: Size = 0,
}

fn Line.serve(edit self, index: Size) {
  @start = index + 1
  @in_a_row += 1
}

// Uses the free link for the next turn, starting a cycle first if it's time.
fn Master.start_turn(edit self, now: MonotonicTime) -> Action {
  proved require @exchange is none and @notices.is_empty()

  // The claims of `next`, its only caller, say what this has to do. The hardest are repeated
  // here, since the prover is slow or reaches its limit if it has to work them out from there.
  claim learns_nothing(old self, self) and loses_nothing(old self, self, result)
  claim keeps_urgent_line(old self, self, result, now)
  claim keeps_timed_line(old self, self, now)
  claim counts_probes(old self, self, result)
  claim keeps_request_line(old self, self, result)
  claim keeps_probe_round(old self, self, result)
  claim probes_in_every_cycle(old self, self, result)
  claim brings_requests_nearer(old self, self)

  if now >= @next_cycle_at and @owed_turn() is none { @start_cycle(now) }

  // A new cycle doesn't change which timed polls are due.
  prove every index, was in old @peers {
    @peers[index].has_same_timers(was) and @peers[index].is_timed_due(now) == was.is_timed_due(now)
  }

  prove @owes_timed_poll(now) == (old self).owes_timed_poll(now)
  prove if @owes_timed_poll(now) {
    @owes_poll() == ((old self).owes_poll() or @cycle != old @cycle)
  }

  // In a new cycle, any free request may be sent.
  prove @first_sendable_request()
    == if @cycle == old @cycle {
      (old self).first_sendable_request()
    } else {
      (old self).first_free_request()
    }

  turn = @choose_turn(now) else {
    @end_bursts()
    return :wait(@idle_until())
  }

  @count_turn(turn)
  :send(@open(turn, now).encode())
}

fn Master.start_cycle(edit self, now: MonotonicTime) {
  proved require @exchange is none
  claim learns_nothing(old self, self)
  claim every peer in @peers { not peer.was_asked_this_cycle }
  claim every index, was in old @peers { @peers[index].has_same_timers(was) }
  claim every index, was in old @peers {
    peer = @peers[index]
    (peer.recovery.was_reset_this_cycle, peer.recovery.next_reset_at)
        == (false, MonotonicTime.distant_past())
      and (peer.recovery.newest_at_reset, peer.has_events)
        == (was.recovery.newest_at_reset, was.has_events)
      and identical(peer.commands, was.commands)
  }

  @cycle += 1
  @next_cycle_at = now + @options.cycle_time
  @probes.start_cycle()
  for edit peer in @peers { peer.start_cycle(now) }
}

// Urgent work goes ahead of polls. But a poll follows each burst, so that every cycle ends.
fn Master.choose_turn(self, now: MonotonicTime) -> Turn? {
  claim match result {
    some(turn) => @may_start(turn) and @has_true_reason(turn, now)
    none => not (@has_cycle_poll() or @owes_timed_poll(now) or @has_urgent_work(now))
  }

  if @urgent.in_a_row < @options.urgent_burst {
    @urgent_turn(now) else @choose_poll(now)
  } else {
    @choose_poll(now) else @urgent_turn(now)
  }
}

// Timed polls go ahead of the cycle's in the same way.
fn Master.choose_poll(self, now: MonotonicTime) -> Turn? {
  if @timed.in_a_row < @options.timed_burst {
    @timed_turn(now) else @cycle_turn()
  } else {
    @cycle_turn() else @timed_turn(now)
  }
}

fn Master.urgent_turn(self, now: MonotonicTime) -> Turn? {
  @find_turn(:urgent, @urgent.start, peer => peer.urgent_job(now))
}

fn Master.timed_turn(self, now: MonotonicTime) -> Turn? {
  claim (result is not none) == @owes_timed_poll(now)

  if not @has_timed_polls { return none }
  @find_turn(:timed, @timed.start, peer => peer.timed_job(now))
}

// Returns the next poll of the cycle.
fn Master.cycle_turn(self) -> Turn? { @requested_turn() else @owed_turn() }

// Returns the first requested probe that may go now.
fn Master.requested_turn(self) -> Turn? {
  claim match @first_sendable_request() {
    some(place) =>
      result is some(turn) and turn.index == @probes.requested[place] and @may_start(turn)
    none => result is none
  }

  if not @has_room_for_probe() { return none }
  for index in @probes.requested {
    if not @probes.gone_ahead.has(index) and @peers[index].requested_probe_job() is some(job) {
      return Turn { index, job, reason: :requested_probe }
    }
  }

  none
}

// Returns the next poll that this cycle has to send before it's over, which a requested probe
// isn't. Usual probes come last, since each is likely to hold the link for a whole timeout.
fn Master.owed_turn(self) -> Turn? {
  if @has_timed_polls and @find_turn(:owed, 0, peer => peer.early_reset_job()) is some(turn) {
    return turn
  }

  if @find_turn(:owed, 0, peer => peer.owed_job()) is some(turn) { return turn }
  if not @has_room_for_probe() { return none }
  @find_turn(:usual_probe, @probes.next_usual, peer => peer.usual_probe_job())
}

fn Master.has_room_for_probe(self) -> Bool { @probes.sent_this_cycle < @options.probes_per_cycle }

// Finds the first peer that has a job, going round the list from `start`.
fn Master.find_turn(self, reason: Reason, start: Size, job_of: fn(Peer) -> Job?) -> Turn? {
  proved require start <= @peers.size
  claim if result is some(turn) {
    turn.index < @peers.size and job_of(@peers[turn.index]) == turn.job
  }

  claim every index in 0..@peers.size {
    if job_of(@peers[index]) is not none {
      result is some(turn) and @place_in_line(turn.index, start) <= @place_in_line(index, start)
    }
  }

  for offset in 0..@peers.size {
    invariant every index in 0..@peers.size {
      @place_in_line(index, start) >= offset or job_of(@peers[index]) is none
    }

    // A `%` here makes a long list of devices much slower.
    at = start + offset
    index = if at < @peers.size { at } else { at - @peers.size }
    if job_of(@peers[index]) is some(job) { return Turn { index, job, reason } }
  }

  none
}

// Counts a turn in the bursts, and moves on the line that it was chosen from.
fn Master.count_turn(edit self, turn: Turn) {
  proved require turn.index < @peers.size
  proved require if turn.reason is :usual_probe | :requested_probe { @has_room_for_probe() }

  match turn.reason {
    :urgent => @urgent.serve(turn.index)
    :timed => {
      @urgent.in_a_row = 0
      @timed.serve(turn.index)
    }
    :requested_probe => {
      @end_bursts()
      @probes.count_requested(turn.index, @is_another_offline(turn.index))
    }
    :owed => @end_bursts()
    :usual_probe => {
      @end_bursts()
      @probes.count_usual(turn.index)
    }
  }
}

fn Master.end_bursts(edit self) {
  @urgent.in_a_row = 0
  @timed.in_a_row = 0
}

fn Master.is_another_offline(self, index: Size) -> Bool {
  address = @peers[index].address
  @peers.any(peer => peer.presence is :offline and peer.address != address)
}

// Returns when the next cycle, timed poll or urgent reset falls due, whichever is soonest.
fn Master.idle_until(self) -> MonotonicTime {
  claim @is_next_due_at(result)

  var until = @next_cycle_at
  for peer in @peers {
    if peer.has_restarted() { until = min(until, peer.recovery.next_reset_at) }
    if @has_timed_polls and peer.next_timed_at() is some(due_at) { until = min(until, due_at) }
  }

  until
}
