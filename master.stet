// The master's end of the link, which decides whose turn it is and keeps one exchange open.
part proofs/steps, proofs/turns

import ./frame { Address, Point, Reply, Request }
import ./notice { CommandId, Notice }
import ./peer { Command, Job, Peer }
import ./schedule { Status }
import ./setup { Listing, Options, SetupError }

// What the user should do next.
pub type Action =
  | send(List<u8>)  // Put this frame on the link.
  | report(Notice)
  | wait(MonotonicTime)  // Listen for a frame until this time.

pub type Master {
  options: Options,
  internal readonly peers: List<Peer>,
  // Whether any peer has timed polls. If none has, each turn is spared the searches for them.
  has_timed_polls: Bool,
  internal readonly exchange: Exchange? = none,
  internal readonly notices: Deque<Notice> = Deque(),
  // The number of cycles that have started.
  pub readonly cycle: Size = 0,
  next_cycle_at: MonotonicTime = MonotonicTime.distant_past(),
  internal readonly probes_this_cycle: Size = 0,
  // The indexes of the peers that are waiting for a requested probe, in the order of asking.
  internal readonly requested: List<Size> = [],
  // The peers that have had a requested probe since the last usual one, while another was offline.
  // They get no other until a usual one has gone, so that requests can't shut those out.
  internal readonly gone_ahead: Set<Size> = Set(),
  urgent_in_a_row: Size = 0,
  timed_in_a_row: Size = 0,
  // The searches for a peer start at these indexes, so that each gets its turn.
  next_to_probe: Size = 0,
  next_urgent: Size = 0,
  next_timed: Size = 0,
  internal readonly commands_accepted: Size = 0,
}
  claim @probes_this_cycle <= @options.probes_per_cycle
  claim @next_to_probe <= @peers.size and @next_urgent <= @peers.size and @next_timed <= @peers.size

  claim every later in 0..@peers.size {
    every earlier in 0..later { @peers[earlier].address != @peers[later].address }
  }

  claim every peer in @peers { peer.presence is not :offline or peer.commands.is_empty() }
  claim every peer in @peers { peer.presence is not :unknown or peer.recovery.needs_reset }
  claim every peer in @peers {
    peer.was_asked_this_cycle or not peer.recovery.was_reset_this_cycle
  }
  claim every peer in @peers { peer.was_asked_this_cycle or not peer.was_probed_this_cycle }
  claim every peer in @peers { @probes_this_cycle > 0 or not peer.was_probed_this_cycle }
  claim every peer in @peers { peer.presence is :offline or peer.probed_at is none }
  claim every peer in @peers { @has_timed_polls or peer.has_only_ordinary_polls() }

  // A device waits for at most one requested probe, and only while it's offline.
  claim every index in @requested { @peers.get(index)?.presence == :offline }
  claim every later in 0..@requested.size {
    every earlier in 0..later { @requested[earlier] != @requested[later] }
  }

  claim every index in @gone_ahead { index < @peers.size }

  // The open request is the one for its job, and isn't retried if it's a follow-up or a probe.
  claim if @exchange is some(open) {
    open.turn.index < @peers.size
      and @peers[open.turn.index].is_asking(open.turn.job, open.request)
      and @peers[open.turn.index].was_asked_this_cycle
      and (open.turn.job is not :follow_up(_) or open.retries_left == 0)
      and if @peers[open.turn.index].presence is :offline {
        open.retries_left == 0 and @peers[open.turn.index].probed_at is not none
      }
  }

  claim every pub method { @options == old @options }
  claim every pub method except [next] {
    @cycle == old @cycle
      and @next_cycle_at == old @next_cycle_at
      and @probes_this_cycle == old @probes_this_cycle
      and @next_to_probe == old @next_to_probe
      and identical(@gone_ahead, old @gone_ahead)
      and @urgent_in_a_row == old @urgent_in_a_row
      and @next_urgent == old @next_urgent
      and @timed_in_a_row == old @timed_in_a_row
      and @next_timed == old @next_timed
      and every index, was in old @peers {
        @peers.get(index)?.was_asked_this_cycle == was.was_asked_this_cycle
          and @peers.get(index)?.recovery.was_reset_this_cycle == was.recovery.was_reset_this_cycle
          and @peers[index].recovery.next_reset_at == was.recovery.next_reset_at
          and @peers[index].recovery.newest_at_reset == was.recovery.newest_at_reset
          and @peers.get(index)?.was_probed_this_cycle == was.was_probed_this_cycle
      }
  }

pub type SubmitError = unlisted(Address) | offline(Address)

SubmitError is Shown {
  fn text(self) -> Text {
    match self {
      :unlisted(address) => "device {address} isn't listed"
      :offline(address) => "device {address} is offline"
    }
  }
}

pub type ProbeError = unlisted(Address) | not_offline(Address)

ProbeError is Shown {
  fn text(self) -> Text {
    match self {
      :unlisted(address) => "device {address} isn't listed"
      :not_offline(address) => "device {address} isn't offline"
    }
  }
}

// A job for the peer at an index.
internal data Turn { index: Size, job: Job }

internal data Exchange {
  turn: Turn,
  request: Request,
  asked_at: MonotonicTime,
  deadline: MonotonicTime,
  retries_left: Size,
}

pub fn Master.new(listings: [Listing], options: Options = Options {}) -> Master fails SetupError {
  claim succeeds == setup.is_valid(listings, options)
  claim if succeeds { result.options == options }

  setup.validate(listings, options)
  peers = listings.map(listing => Peer.new(listing))
  has_timed_polls = peers.any(peer => peer.has_timed_polls)
  Master { options, peers, has_timed_polls }
}

// Returns the next thing to do. Call it again when you've done that.
pub fn Master.next(edit self, now: MonotonicTime) -> Action {
  // Each frame that's sent is the open request, and nothing more is sent until it has timed out.
  claim if result is :send(frame) {
    @exchange is some(open)
      and frame == open.request.encode()
      and open.deadline == now + @options.timeout
  }

  claim if old @exchange is some(open) and now < open.deadline {
    result is not :send(_) and @exchange == old @exchange
  }

  // Nothing is sent while a report waits.
  claim if result is :send(_) { @notices.is_empty() }

  // While it has retries left, the open request stays the same, and is sent again when it's due.
  claim if old @exchange is some(open) and open.retries_left > 0 {
    @exchange is some(still_open)
      and (still_open.turn, still_open.request, still_open.asked_at)
        == (open.turn, open.request, open.asked_at)
      and (result is :send(_)) == (now >= open.deadline and (old @notices).is_empty())
  }

  // A new request is dated by its first try, and only a frame that's sent opens an exchange.
  claim if started_turn(old self, self, result) is not none { @exchange?.asked_at == now }
  claim result is :send(_) or @exchange is none or @exchange == old @exchange

  // Every frame to an offline device counts against its cycle's allotment.
  claim counts_probes(old self, self, result)
  claim probes_each_once(old self, self, result)

  claim remembers_probes(old self, self, result)
  claim remembers_resets(old self, self, result, now)
  claim spaces_resets(old self, self, result, now)

  claim if @cycle == old @cycle {
    @next_cycle_at == old @next_cycle_at
  } else {
    @cycle == old @cycle + 1
      and now >= old @next_cycle_at
      and @next_cycle_at == now + @options.cycle_time
  }

  claim starts_on_time(old self, self, result, now)

  // It waits only for a reply, the next cycle, a timed poll or a reset, and no longer than it has
  // to.
  claim if result is :wait(until) {
    match @exchange {
      some(open) => until == open.deadline
      none => not @has_poll_to_send() and not @owes_timed_poll(now) and @is_next_due_at(until)
    }
  }

  claim puts_urgent_work_first(old self, self, result, now)

  // Urgent work can't shut out polls or another device's urgent work, even across cycles.
  claim keeps_to_burst(old self, self, result, now)
  claim keeps_urgent_line(old self, self, result, now)
  claim leaves_nobody_out(old self, self, result)

  // Timed polls go ahead of the cycle's, and can't shut out those or another device's timed polls.
  claim keeps_to_timed_burst(old self, self, result, now)
  claim keeps_timed_line(old self, self, now)

  // Requested probes go ahead of the cycle's other polls, in order, and none is forgotten.
  claim keeps_request_line(old self, self, result)
  claim keeps_probe_round(old self, self, result)
  claim probes_in_every_cycle(old self, self, result)
  claim brings_requests_nearer(old self, self)

  // What the master knows of a device changes only if a request to it goes unanswered.
  claim match (old self).failed_turn(now) {
    some(Turn { index, job: :read(entry) }) =>
      follows_up(old self, self, result, index, entry) and loses_nothing(old self, self, result)
    some(turn) => gives_up(old self, self, result, turn)
    none => learns_nothing(old self, self) and loses_nothing(old self, self, result)
  }

  // No read takes a device offline, or costs it a command.
  claim if old @exchange is some(open) and open.request.body is :task(:read(_)) {
    every index, was in old @peers {
      @peers.get(index) is some(peer)
        and peer.presence == was.presence
        and identical(peer.commands, was.commands)
    }
  }

  // The link isn't left idle while a device has urgent work.
  claim if result is :wait(_) and @exchange is none {
    every peer in @peers { peer.urgent_job(now) is none }
  }

  // Earlier reports go first, so that a device is reported as offline as soon as it counts as such.
  if @notices.is_empty() { @close_if_unanswered(now) }

  // Reports come first, so the user has an event before the request that confirms it goes out.
  if @notices.pop_front() is some(notice) { return :report(notice) }

  if edit @exchange is some(open) {
    if now < open.deadline { return :wait(open.deadline) }
    if open.retries_left == 0 and open.turn.job is :read(entry) {
      return :send(@open(Turn { index: open.turn.index, job: :follow_up(entry) }, now).encode())
    }

    open.retries_left -= 1
    open.deadline = now + @options.timeout
    return :send(open.request.encode())
  }

  @start_turn(now)
}

// Uses the free link for the next turn, starting a cycle first if it's time.
fn Master.start_turn(edit self, now: MonotonicTime) -> Action {
  proved require @exchange is none and @notices.is_empty()
  claim counts_probes(old self, self, result)
  claim probes_each_once(old self, self, result)
  claim remembers_resets(old self, self, result, now)
  claim spaces_resets(old self, self, result, now)
  claim puts_urgent_work_first(old self, self, result, now)
  claim keeps_to_burst(old self, self, result, now)
  claim keeps_urgent_line(old self, self, result, now)
  claim leaves_nobody_out(old self, self, result)
  claim keeps_to_timed_burst(old self, self, result, now)
  claim keeps_request_line(old self, self, result)
  claim keeps_probe_round(old self, self, result)
  claim probes_in_every_cycle(old self, self, result)
  claim brings_requests_nearer(old self, self)
  claim learns_nothing(old self, self) and loses_nothing(old self, self, result)

  if now >= @next_cycle_at and @routine_turn() is none { @start_cycle(now) }

  // A new cycle doesn't change which timed polls are due.
  prove every index, was in old @peers {
    @peers[index].has_same_timers(was) and @peers[index].is_timed_due(now) == was.is_timed_due(now)
  }

  prove @owes_timed_poll(now) == (old self).owes_timed_poll(now)
  prove if @owes_timed_poll(now) {
    @owes_poll() == ((old self).owes_poll() or @cycle != old @cycle)
  }

  turn = @choose_turn(now) else return :wait(@idle_until())
  :send(@open(turn, now).encode())
}

// Handles a frame from the link, and returns whether it was accepted: as the reply to the open
// request, or to an offline device's probe, however late. Any other frame, such as noise, an echo
// or a repeat, changes nothing.
pub fn Master.receive(edit self, frame: [u8]) -> ignorable Bool {
  claim result or identical(self, old self)
  claim result
    == (Reply.decode(frame) is some(reply)
      and any index in 0..old @peers.size { (old self).answered_by(reply, index) is not none })

  claim every index in 0..old @peers.size {
    if Reply.decode(frame) is some(reply) and (old self).answered_by(reply, index) is some(job) {
      accepts(old self, self, index, job, reply)
    }
  }

  // A request for a probe lapses exactly when its device comes back, and no other loses its place.
  claim @requested == (old @requested).filter(index => @peers.get(index)?.presence == :offline)
  claim every place, index in @requested { (old @requested)[place..].has(index) }

  reply = Reply.decode(frame) else return false
  index = @index_of(reply.address) else return false
  if @exchange is some(open) and open.turn.index == index {
    if not @peers[index].is_awaiting(open.turn.job, reply) { return false }
    @peers[index].finish(open.turn.job, open.asked_at, reply, edit @notices)
    @exchange = none
  } else if not @peers[index].receive_late(reply, edit @notices) {
    return false
  }

  // The device is online, so any request for a probe lapses.
  @requested.retain(waiting => waiting != index)
  true
}

// Queues a command, which ends with one `:outcome` notice. It's urgent, so call `next` again even
// if you were told to wait.
pub fn Master.submit(edit self, address: Address, take command: List<u8>) -> CommandId
    fails SubmitError {
  claim succeeds
    == any peer in old @peers { peer.address == address and peer.presence is not :offline }
  claim @exchange == old @exchange and @requested == old @requested

  edit peer = @peers[@index_of(address) else fail :unlisted(address)]
  if peer.presence is :offline { fail :offline(address) }

  id = CommandId(@commands_accepted)
  @commands_accepted += 1
  peer.commands.push_back(Command { id, bytes: command })
  id
}

// Asks for an offline device to be probed ahead of the cycle's other polls, so call `next` again
// even if you were told to wait. The probe waits for the next cycle if this one has used up
// `probes_per_cycle`, or has already probed the device. If the device's last requested probe went
// while another was offline, this one also waits until a usual probe has gone since then.
pub fn Master.request_probe(edit self, address: Address) fails ProbeError {
  claim succeeds == any peer in old @peers { peer.address == address and peer.presence is :offline }
  claim identical(self, Master { ..old self, requested: @requested })
  claim if fails { @requested == old @requested }
  claim every index, peer in @peers {
    if succeeds and peer.address == address {
      @requested
        == if (old @requested).has(index) { old @requested } else { old @requested + [index] }
    }
  }

  index = @index_of(address) else fail :unlisted(address)
  if @peers[index].presence is not :offline { fail :not_offline(address) }
  @requested.push_unique(index)
}

// Returns how far a device's values can be trusted, or none if it isn't listed.
pub fn Master.status(self, address: Address, now: MonotonicTime) -> Status? {
  @peers[try @index_of(address)].status(now)
}

fn Master.index_of(self, address: Address) -> Size? {
  @peers.find_where(peer => peer.address == address)
}

// An unanswered read is left open, for `next` to follow up with a check.
fn Master.close_if_unanswered(edit self, now: MonotonicTime) {
  claim not @notices.is_empty() or identical(@peers, old @peers)

  open = @exchange else return
  if now < open.deadline or open.retries_left > 0 or open.turn.job is :read(_) { return }
  @peers[open.turn.index].give_up(open.turn.job, edit @notices)
  @exchange = none
}

fn Master.start_cycle(edit self, now: MonotonicTime) {
  proved require @exchange is none
  claim learns_nothing(old self, self)
  claim every peer in @peers { not peer.was_asked_this_cycle }
  claim every index, was in old @peers { @peers[index].has_same_timers(was) }
  claim every index, was in old @peers {
    peer = @peers[index]
    (peer.recovery.was_reset_this_cycle, peer.recovery.next_reset_at)
        == (false, MonotonicTime.distant_past())
      and (peer.recovery.newest_at_reset, peer.has_events)
        == (was.recovery.newest_at_reset, was.has_events)
      and identical(peer.commands, was.commands)
  }

  @cycle += 1
  @next_cycle_at = now + @options.cycle_time
  @probes_this_cycle = 0
  for edit peer in @peers { peer.start_cycle(now) }
}

// Urgent jobs go first, then timed ones, and then the cycle's, starting with requested probes. Each
// burst is followed by a job of lower rank, so that every cycle ends.
fn Master.choose_turn(edit self, now: MonotonicTime) -> Turn? {
  claim identical(self, Master {
    ..old self,
    urgent_in_a_row: @urgent_in_a_row,
    timed_in_a_row: @timed_in_a_row,
    next_urgent: @next_urgent,
    next_timed: @next_timed,
  })

  claim match result {
    some(turn) => @may_start(turn)
    none => not @has_poll_to_send()
      and not @owes_timed_poll(now)
      and every peer in @peers { peer.urgent_job(now) is none }
  }

  claim match result {
    some(turn) if @was_urgent(turn) =>
      @timed_in_a_row == old @timed_in_a_row and @next_timed == old @next_timed
    some(turn) if (old self).is_turn_of_timed(@has_poll_to_send(), now) =>
      @peers[turn.index].is_next_timed(turn.job, now)
        and @timed_in_a_row == old @timed_in_a_row + 1
        and moves_up_timed_line(old self, @next_timed, turn.index, now)
    else => @timed_in_a_row == 0
      and @next_timed == old @next_timed
      and if result is some(turn) { @is_turn_of_cycle(turn) }
  }

  claim match result {
    some(turn) if @was_urgent(turn) => @peers[turn.index].urgent_job(now) == turn.job
      and @urgent_in_a_row == old @urgent_in_a_row + 1
      and (@urgent_in_a_row <= @options.urgent_burst
        or not (@has_poll_to_send() or @owes_timed_poll(now)))
      and @has_moved_up_urgent_line(old @next_urgent, turn.index, now)
    else => @urgent_in_a_row == 0
      and @next_urgent == old @next_urgent
      and (old @urgent_in_a_row >= @options.urgent_burst
        or every peer in @peers { peer.urgent_job(now) is none })
  }

  claim if result is some(turn) and @peers[turn.index].presence is :offline {
    @has_free_request(turn.index) or @is_first_in_round(turn.index, @next_to_probe)
  }

  routine = @requested_turn() else @routine_turn()
  timed = @timed_turn(now)
  may_be_urgent = (routine is none and timed is none) or @urgent_in_a_row < @options.urgent_burst
  if may_be_urgent and @find_turn(@next_urgent, peer => peer.urgent_job(now)) is some(urgent) {
    @urgent_in_a_row += 1
    @next_urgent = urgent.index + 1
    return urgent
  }

  @urgent_in_a_row = 0
  if timed is some(turn) and (routine is none or @timed_in_a_row < @options.timed_burst) {
    @timed_in_a_row += 1
    @next_timed = turn.index + 1
    return turn
  }

  @timed_in_a_row = 0
  routine
}

fn Master.timed_turn(self, now: MonotonicTime) -> Turn? {
  claim (result is not none) == @owes_timed_poll(now)

  if @has_timed_polls { @find_turn(@next_timed, peer => peer.timed_job(now)) } else { none }
}

// Returns when the next cycle, timed poll or urgent reset falls due, whichever is soonest.
fn Master.idle_until(self) -> MonotonicTime {
  claim @is_next_due_at(result)

  var until = @next_cycle_at
  for peer in @peers {
    if peer.has_restarted() { until = min(until, peer.recovery.next_reset_at) }
    if @has_timed_polls and peer.next_timed_at() is some(due_at) { until = min(until, due_at) }
  }

  until
}

// Returns the first requested probe that may go now.
fn Master.requested_turn(self) -> Turn? {
  claim match @first_request() {
    some(place) => result is some(turn) and turn.index == @requested[place] and @may_start(turn)
    none => result is none
  }

  if @probes_this_cycle >= @options.probes_per_cycle { return none }
  for index in @requested {
    if not @gone_ahead.has(index) and @peers[index].requested_probe_job() is some(job) {
      return Turn { index, job }
    }
  }

  none
}

// Returns the next turn of this cycle, or none if the cycle is over. Probes come last, since each
// is likely to hold the link for a whole timeout.
fn Master.routine_turn(self) -> Turn? {
  if @has_timed_polls and @find_turn(0, peer => peer.early_reset_job()) is some(turn) {
    return turn
  }

  if @find_turn(0, peer => peer.owed_job()) is some(turn) { return turn }
  if @probes_this_cycle >= @options.probes_per_cycle { return none }
  @find_turn(@next_to_probe, peer => peer.usual_probe_job())
}

// Finds the first peer that has a job, going round the list from `start`.
fn Master.find_turn(self, start: Size, job_of: fn(Peer) -> Job?) -> Turn? {
  proved require start <= @peers.size
  claim if result is some(turn) {
    turn.index < @peers.size and job_of(@peers[turn.index]) == turn.job
  }

  claim every index in 0..@peers.size {
    if job_of(@peers[index]) is not none {
      result is some(turn) and @place_in_line(turn.index, start) <= @place_in_line(index, start)
    }
  }

  for offset in 0..@peers.size {
    invariant every index in 0..@peers.size {
      @place_in_line(index, start) >= offset or job_of(@peers[index]) is none
    }

    index = (start + offset) % @peers.size
    if job_of(@peers[index]) is some(job) { return Turn { index, job } }
  }

  none
}

fn Master.open(edit self, turn: Turn, now: MonotonicTime) -> Request {
  proved require turn.index < @peers.size and @peers[turn.index].allows(turn.job)
  proved require @notices.is_empty()
  proved require if @peers[turn.index].presence is :offline {
    @probes_this_cycle < @options.probes_per_cycle
  }

  claim turn.job is :follow_up(_) or learns_nothing(old self, self)
  claim @notices.is_empty()
  claim opens(old self, self, turn, now)
  claim if old @exchange is none and (old self).may_start(turn) {
    every index in 0..@peers.size { @unfinished(index) == (old self).unfinished(index) }
  }

  is_probe = @peers[turn.index].presence is :offline
  if is_probe {
    @move_probe_lines(turn.index)
    @probes_this_cycle += 1
  }

  request = @peers[turn.index].begin(turn.job, now, @options.timeout)
  @exchange = Exchange {
    turn,
    request,
    asked_at: now,
    deadline: now + @options.timeout,
    retries_left: if is_probe or turn.job is :follow_up(_) { 0 } else { @options.retries },
  }

  request
}

// Notes a probe, which is a usual one unless its device's request was free to go. Either kind
// ends that request.
fn Master.move_probe_lines(edit self, probed: Size) {
  address = @peers[probed].address
  if not @requested.has(probed) or @gone_ahead.has(probed) {
    @next_to_probe = probed + 1
    @gone_ahead.clear()
  } else if @peers.any(peer => peer.presence is :offline and peer.address != address) {
    @gone_ahead.add(probed)
  }

  if @requested.find(probed) is some(place) { _ = @requested.remove(place) }
}

spec fn Master.is_probing(self) -> Bool {
  @exchange is some(open) and @peers.get(open.turn.index)?.presence == :offline
}
