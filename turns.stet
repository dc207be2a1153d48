// Whose turn it is when the link is free, and when a cycle starts.
part of master

// A job for the peer at an index.
internal data Turn { index: Size, job: Job }

// Uses the free link for the next turn, starting a cycle first if it's time.
fn Master.start_turn(edit self, now: MonotonicTime) -> Action {
  proved require @exchange is none and @notices.is_empty()
  claim counts_probes(old self, self, result)
  claim probes_each_once(old self, self, result)
  claim remembers_resets(old self, self, result, now)
  claim spaces_resets(old self, self, result, now)
  claim puts_urgent_work_first(old self, self, result, now)
  claim keeps_to_burst(old self, self, result, now)
  claim keeps_urgent_line(old self, self, result, now)
  claim leaves_nobody_out(old self, self, result)
  claim keeps_to_timed_burst(old self, self, result, now)
  claim keeps_request_line(old self, self, result)
  claim keeps_probe_round(old self, self, result)
  claim probes_in_every_cycle(old self, self, result)
  claim brings_requests_nearer(old self, self)
  claim learns_nothing(old self, self) and loses_nothing(old self, self, result)

  if now >= @next_cycle_at and @routine_turn() is none { @start_cycle(now) }

  // A new cycle doesn't change which timed polls are due.
  prove every index, was in old @peers {
    @peers[index].has_same_timers(was) and @peers[index].is_timed_due(now) == was.is_timed_due(now)
  }

  prove @owes_timed_poll(now) == (old self).owes_timed_poll(now)
  prove if @owes_timed_poll(now) {
    @owes_poll() == ((old self).owes_poll() or @cycle != old @cycle)
  }

  turn = @choose_turn(now) else return :wait(@idle_until())
  :send(@open(turn, now).encode())
}

fn Master.start_cycle(edit self, now: MonotonicTime) {
  proved require @exchange is none
  claim learns_nothing(old self, self)
  claim every peer in @peers { not peer.was_asked_this_cycle }
  claim every index, was in old @peers { @peers[index].has_same_timers(was) }
  claim every index, was in old @peers {
    peer = @peers[index]
    (peer.recovery.was_reset_this_cycle, peer.recovery.next_reset_at)
        == (false, MonotonicTime.distant_past())
      and (peer.recovery.newest_at_reset, peer.has_events)
        == (was.recovery.newest_at_reset, was.has_events)
      and identical(peer.commands, was.commands)
  }

  @cycle += 1
  @next_cycle_at = now + @options.cycle_time
  @probes_this_cycle = 0
  for edit peer in @peers { peer.start_cycle(now) }
}

// Urgent jobs go first, then timed ones, and then the cycle's, starting with requested probes. Each
// burst is followed by a job of lower rank, so that every cycle ends.
fn Master.choose_turn(edit self, now: MonotonicTime) -> Turn? {
  claim identical(self, Master {
    ..old self,
    urgent_in_a_row: @urgent_in_a_row,
    timed_in_a_row: @timed_in_a_row,
    next_urgent: @next_urgent,
    next_timed: @next_timed,
  })

  claim match result {
    some(turn) => @may_start(turn)
    none => not @has_poll_to_send()
      and not @owes_timed_poll(now)
      and every peer in @peers { peer.urgent_job(now) is none }
  }

  claim match result {
    some(turn) if @was_urgent(turn) =>
      @timed_in_a_row == old @timed_in_a_row and @next_timed == old @next_timed
    some(turn) if (old self).is_turn_of_timed(@has_poll_to_send(), now) =>
      @peers[turn.index].is_next_timed(turn.job, now)
        and @timed_in_a_row == old @timed_in_a_row + 1
        and moves_up_timed_line(old self, @next_timed, turn.index, now)
    else => @timed_in_a_row == 0
      and @next_timed == old @next_timed
      and if result is some(turn) { @is_turn_of_cycle(turn) }
  }

  claim match result {
    some(turn) if @was_urgent(turn) => @peers[turn.index].urgent_job(now) == turn.job
      and @urgent_in_a_row == old @urgent_in_a_row + 1
      and (@urgent_in_a_row <= @options.urgent_burst
        or not (@has_poll_to_send() or @owes_timed_poll(now)))
      and @has_moved_up_urgent_line(old @next_urgent, turn.index, now)
    else => @urgent_in_a_row == 0
      and @next_urgent == old @next_urgent
      and (old @urgent_in_a_row >= @options.urgent_burst
        or every peer in @peers { peer.urgent_job(now) is none })
  }

  claim if result is some(turn) and @peers[turn.index].presence is :offline {
    @has_free_request(turn.index) or @is_first_in_round(turn.index, @next_to_probe)
  }

  routine = @requested_turn() else @routine_turn()
  timed = @timed_turn(now)
  may_be_urgent = (routine is none and timed is none) or @urgent_in_a_row < @options.urgent_burst
  if may_be_urgent and @find_turn(@next_urgent, peer => peer.urgent_job(now)) is some(urgent) {
    @urgent_in_a_row += 1
    @next_urgent = urgent.index + 1
    return urgent
  }

  @urgent_in_a_row = 0
  if timed is some(turn) and (routine is none or @timed_in_a_row < @options.timed_burst) {
    @timed_in_a_row += 1
    @next_timed = turn.index + 1
    return turn
  }

  @timed_in_a_row = 0
  routine
}

fn Master.timed_turn(self, now: MonotonicTime) -> Turn? {
  claim (result is not none) == @owes_timed_poll(now)

  if @has_timed_polls { @find_turn(@next_timed, peer => peer.timed_job(now)) } else { none }
}

// Returns the first requested probe that may go now.
fn Master.requested_turn(self) -> Turn? {
  claim match @first_request() {
    some(place) => result is some(turn) and turn.index == @requested[place] and @may_start(turn)
    none => result is none
  }

  if @probes_this_cycle >= @options.probes_per_cycle { return none }
  for index in @requested {
    if not @gone_ahead.has(index) and @peers[index].requested_probe_job() is some(job) {
      return Turn { index, job }
    }
  }

  none
}

// Returns the next turn of this cycle, or none if the cycle is over. Probes come last, since each
// is likely to hold the link for a whole timeout.
fn Master.routine_turn(self) -> Turn? {
  if @has_timed_polls and @find_turn(0, peer => peer.early_reset_job()) is some(turn) {
    return turn
  }

  if @find_turn(0, peer => peer.owed_job()) is some(turn) { return turn }
  if @probes_this_cycle >= @options.probes_per_cycle { return none }
  @find_turn(@next_to_probe, peer => peer.usual_probe_job())
}

// Finds the first peer that has a job, going round the list from `start`.
fn Master.find_turn(self, start: Size, job_of: fn(Peer) -> Job?) -> Turn? {
  proved require start <= @peers.size
  claim if result is some(turn) {
    turn.index < @peers.size and job_of(@peers[turn.index]) == turn.job
  }

  claim every index in 0..@peers.size {
    if job_of(@peers[index]) is not none {
      result is some(turn) and @place_in_line(turn.index, start) <= @place_in_line(index, start)
    }
  }

  for offset in 0..@peers.size {
    invariant every index in 0..@peers.size {
      @place_in_line(index, start) >= offset or job_of(@peers[index]) is none
    }

    index = (start + offset) % @peers.size
    if job_of(@peers[index]) is some(job) { return Turn { index, job } }
  }

  none
}

// Notes a probe, which is a usual one unless its device's request was free to go. Either kind
// ends that request.
fn Master.move_probe_lines(edit self, probed: Size) {
  address = @peers[probed].address
  if not @requested.has(probed) or @gone_ahead.has(probed) {
    @next_to_probe = probed + 1
    @gone_ahead.clear()
  } else if @peers.any(peer => peer.presence is :offline and peer.address != address) {
    @gone_ahead.add(probed)
  }

  if @requested.find(probed) is some(place) { _ = @requested.remove(place) }
}

// Returns when the next cycle, timed poll or urgent reset falls due, whichever is soonest.
fn Master.idle_until(self) -> MonotonicTime {
  claim @is_next_due_at(result)

  var until = @next_cycle_at
  for peer in @peers {
    if peer.has_restarted() { until = min(until, peer.recovery.next_reset_at) }
    if @has_timed_polls and peer.next_timed_at() is some(due_at) { until = min(until, due_at) }
  }

  until
}
