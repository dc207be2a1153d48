// The master's end of the link, which takes the user's calls and keeps one exchange open.
part turns
part proofs/terms/cycles, proofs/terms/exchanges, proofs/terms/probes, proofs/terms/resets
part proofs/terms/turns

import ./frame { Address, Point, Reply, Request }
import ./notice { CommandId, Notice }
import ./peer { Command, Job, Peer }
import ./probes { ProbeLines }
import ./schedule { Status }
import ./setup { Listing, Options, SetupError }

// What the user should do next.
pub type Action =
  | send(List<u8>)  // Put this frame on the link.
  | report(Notice)
  | wait(MonotonicTime)  // Listen for a frame until this time.

pub type Master {
  options: Options,
  internal readonly peers: List<Peer>,
  // Whether any peer has timed polls. If none has, each turn is spared the searches for them.
  has_timed_polls: Bool,
  internal readonly exchange: Exchange? = none,
  internal readonly notices: Deque<Notice> = Deque(),
  // The number of cycles that have started.
  pub readonly cycle: Size = 0,
  next_cycle_at: MonotonicTime = MonotonicTime.distant_past(),
  internal readonly probes: ProbeLines = ProbeLines.new(),
  urgent: Line = Line {},
  timed: Line = Line {},
  internal readonly commands_accepted: Size = 0,
}
  claim @probes.sent_this_cycle <= @options.probes_per_cycle
  claim @probes.next_usual <= @peers.size
    and @urgent.start <= @peers.size
    and @timed.start <= @peers.size

  claim every later in 0..@peers.size {
    every earlier in 0..later { @peers[earlier].address != @peers[later].address }
  }

  claim every peer in @peers { peer.presence is not :offline or peer.commands.is_empty() }
  claim every peer in @peers { peer.presence is not :unknown or peer.recovery.needs_reset }
  claim every peer in @peers {
    peer.was_asked_this_cycle or not peer.recovery.was_reset_this_cycle
  }
  claim every peer in @peers { peer.was_asked_this_cycle or not peer.was_probed_this_cycle }
  claim every peer in @peers {
    @probes.sent_this_cycle > 0 or not peer.was_probed_this_cycle
  }
  claim every peer in @peers { peer.presence is :offline or peer.probed_at is none }
  claim every peer in @peers { @has_timed_polls or peer.has_only_ordinary_polls() }

  // A device waits for a requested probe only while it's offline.
  claim every index in @probes.requested { @peers.get(index)?.presence == :offline }
  claim every index in @probes.gone_ahead { index < @peers.size }

  // The open request is the one for its job, and isn't retried if it's a follow-up or a probe.
  claim if @exchange is some(open) {
    open.turn.index < @peers.size
      and @peers[open.turn.index].is_asking(open.turn.job, open.request)
      and @peers[open.turn.index].was_asked_this_cycle
      and (open.turn.job is not :follow_up(_) or open.retries_left == 0)
      and if @peers[open.turn.index].presence is :offline {
        open.retries_left == 0 and @peers[open.turn.index].probed_at is not none
      }
  }

  claim every pub method { @options == old @options }
  claim every pub method except [next] {
    @cycle == old @cycle
      and @next_cycle_at == old @next_cycle_at
      and @probes.sent_this_cycle == old @probes.sent_this_cycle
      and @probes.next_usual == old @probes.next_usual
      and identical(@probes.gone_ahead, old @probes.gone_ahead)
      and @urgent == old @urgent
      and @timed == old @timed
      and every index, was in old @peers {
        @peers.get(index)?.was_asked_this_cycle == was.was_asked_this_cycle
          and @peers.get(index)?.recovery.was_reset_this_cycle == was.recovery.was_reset_this_cycle
          and @peers[index].recovery.next_reset_at == was.recovery.next_reset_at
          and @peers[index].recovery.newest_at_reset == was.recovery.newest_at_reset
          and @peers.get(index)?.was_probed_this_cycle == was.was_probed_this_cycle
      }
  }

pub type SubmitError = unlisted(Address) | offline(Address)

SubmitError is Shown {
  fn text(self) -> Text {
    match self {
      :unlisted(address) => "device {address} isn't listed"
      :offline(address) => "device {address} is offline"
    }
  }
}

pub type ProbeError = unlisted(Address) | not_offline(Address)

ProbeError is Shown {
  fn text(self) -> Text {
    match self {
      :unlisted(address) => "device {address} isn't listed"
      :not_offline(address) => "device {address} isn't offline"
    }
  }
}

internal data Exchange {
  turn: Turn,
  request: Request,
  asked_at: MonotonicTime,
  deadline: MonotonicTime,
  retries_left: Size,
}

pub fn Master.new(listings: [Listing], options: Options = Options {}) -> Master fails SetupError {
  claim succeeds == setup.is_valid(listings, options)
  claim if succeeds { result.options == options }

  setup.validate(listings, options)
  peers = listings.map(listing => Peer.new(listing))
  has_timed_polls = peers.any(peer => peer.has_timed_polls)
  Master { options, peers, has_timed_polls }
}

// Returns the next thing to do. Call it again when you've done that.
pub fn Master.next(edit self, now: MonotonicTime) -> Action {
  // Each frame that's sent is the open request, and nothing more is sent until it has timed out.
  claim if result is :send(frame) {
    @exchange is some(open)
      and frame == open.request.encode()
      and open.deadline == now + @options.timeout
  }

  claim if old @exchange is some(open) and now < open.deadline {
    result is not :send(_) and @exchange == old @exchange
  }

  // Nothing is sent while a report waits.
  claim if result is :send(_) { @notices.is_empty() }

  // While it has retries left, the open request stays the same, and is sent again when it's due.
  claim if old @exchange is some(open) and open.retries_left > 0 {
    @exchange is some(still_open)
      and (still_open.turn, still_open.request, still_open.asked_at)
        == (open.turn, open.request, open.asked_at)
      and (result is :send(_)) == (now >= open.deadline and (old @notices).is_empty())
  }

  // A new request is dated by its first try, and only a frame that's sent opens an exchange.
  claim if started_turn(old self, self, result) is not none { @exchange?.asked_at == now }
  claim result is :send(_) or @exchange is none or @exchange == old @exchange

  // What the master knows of a device changes only if a request to it goes unanswered.
  claim match (old self).failed_turn(now) {
    some(Turn { index, job: :read(entry), .. }) =>
      follows_up(old self, self, result, index, entry) and loses_nothing(old self, self, result)
    some(turn) => gives_up(old self, self, result, turn)
    none => learns_nothing(old self, self) and loses_nothing(old self, self, result)
  }

  // No read takes a device offline, or costs it a command.
  claim if old @exchange is some(open) and open.request.body is :task(:read(_)) {
    every index, was in old @peers {
      @peers.get(index) is some(peer)
        and peer.presence == was.presence
        and identical(peer.commands, was.commands)
    }
  }

  // A cycle starts on time, once the last one has polled every device that isn't offline.
  claim if @cycle == old @cycle {
    @next_cycle_at == old @next_cycle_at
  } else {
    @cycle == old @cycle + 1
      and now >= old @next_cycle_at
      and @next_cycle_at == now + @options.cycle_time
  }

  claim starts_on_time(old self, self, result, now)
  claim leaves_nobody_out(old self, self, result)

  // It waits only for a reply, the next cycle, a timed poll or a reset, and no longer than it has
  // to.
  claim if result is :wait(until) {
    match @exchange {
      some(open) => until == open.deadline
      none => not @has_cycle_poll() and not @owes_timed_poll(now) and @is_next_due_at(until)
    }
  }

  // The link isn't left idle while a device has urgent work.
  claim if result is :wait(_) and @exchange is none {
    every peer in @peers { peer.urgent_job(now) is none }
  }

  // Urgent work goes first, and can't shut out polls or another device's, even across cycles.
  claim puts_urgent_work_first(old self, self, result, now)
  claim keeps_to_urgent_burst(old self, self, result, now)
  claim keeps_urgent_line(old self, self, result, now)

  // Timed polls go ahead of the cycle's, and can't shut out those or another device's timed polls.
  claim keeps_to_timed_burst(old self, self, result, now)
  claim keeps_timed_line(old self, self, now)

  // Within a cycle, an online device's resets are ten timeouts apart.
  claim remembers_resets(old self, self, result, now)
  claim spaces_resets(old self, self, result, now)

  // Every frame to an offline device is a probe, and counts against its cycle's allotment.
  claim counts_probes(old self, self, result)
  claim probes_each_once(old self, self, result)
  claim remembers_probes(old self, self, result)

  // Requested probes go ahead of the cycle's other polls, in order, and none is forgotten.
  claim keeps_request_line(old self, self, result)
  claim keeps_probe_round(old self, self, result)
  claim probes_in_every_cycle(old self, self, result)
  claim brings_requests_nearer(old self, self)

  // Earlier reports go first, so that a device is reported as offline as soon as it counts as such.
  if @notices.is_empty() { @close_if_unanswered(now) }

  // Reports come first, so the user has an event before the request that confirms it goes out.
  if @notices.pop_front() is some(notice) { return :report(notice) }

  if edit @exchange is some(open) {
    if now < open.deadline { return :wait(open.deadline) }
    if open.retries_left == 0 and open.turn.job is :read(entry) {
      return :send(@open(Turn { ..open.turn, job: :follow_up(entry) }, now).encode())
    }

    open.retries_left -= 1
    open.deadline = now + @options.timeout
    return :send(open.request.encode())
  }

  @start_turn(now)
}

// Handles a frame from the link, and returns whether it was accepted: as the reply to the open
// request, or to an offline device's probe, however late. Any other frame, such as noise, an echo
// or a repeat, changes nothing.
pub fn Master.receive(edit self, frame: [u8]) -> ignorable Bool {
  claim result or identical(self, old self)
  claim result
    == (Reply.decode(frame) is some(reply)
      and any index in 0..old @peers.size { (old self).answered_by(reply, index) is not none })

  claim every index in 0..old @peers.size {
    if Reply.decode(frame) is some(reply) and (old self).answered_by(reply, index) is some(job) {
      accepts(old self, self, index, job, reply)
    }
  }

  // A request for a probe lapses exactly when its device comes back, and no other loses its place.
  claim @probes.requested
    == (old @probes.requested).filter(index => @peers.get(index)?.presence == :offline)
  claim every place, index in @probes.requested { (old @probes.requested)[place..].has(index) }

  reply = Reply.decode(frame) else return false
  index = @index_of(reply.address) else return false
  if @exchange is some(open) and open.turn.index == index {
    if not @peers[index].is_awaiting(open.turn.job, reply) { return false }
    @peers[index].finish(open.turn.job, open.asked_at, reply, edit @notices)
    @exchange = none
  } else if not @peers[index].receive_late(reply, edit @notices) {
    return false
  }

  // The device is online, so any request for a probe lapses.
  @probes.end_request(index)
  true
}

// Queues a command, which ends with one `:outcome` notice. It's urgent, so call `next` again even
// if you were told to wait.
pub fn Master.submit(edit self, address: Address, take command: List<u8>) -> CommandId
    fails SubmitError {
  claim succeeds
    == any peer in old @peers { peer.address == address and peer.presence is not :offline }
  claim @exchange == old @exchange and @probes.requested == old @probes.requested

  edit peer = @peers[@index_of(address) else fail :unlisted(address)]
  if peer.presence is :offline { fail :offline(address) }

  id = CommandId(@commands_accepted)
  @commands_accepted += 1
  peer.commands.push_back(Command { id, bytes: command })
  id
}

// Asks for an offline device to be probed ahead of the cycle's other polls, so call `next` again
// even if you were told to wait. The probe waits for the next cycle if this one has used up
// `probes_per_cycle`, or has already probed the device. If the device's last requested probe went
// while another was offline, this one also waits until a usual probe has gone since then.
pub fn Master.request_probe(edit self, address: Address) fails ProbeError {
  spec waiting = old @probes.requested

  claim succeeds == any peer in old @peers { peer.address == address and peer.presence is :offline }
  claim identical(self, Master { ..old self, probes: @probes })
  claim if fails { @probes.requested == waiting }
  claim every index, peer in @peers {
    if succeeds and peer.address == address {
      @probes.requested == if waiting.has(index) { waiting } else { waiting + [index] }
    }
  }

  index = @index_of(address) else fail :unlisted(address)
  if @peers[index].presence is not :offline { fail :not_offline(address) }
  @probes.add_request(index)
}

// Returns how far a device's values can be trusted, or none if it isn't listed.
pub fn Master.status(self, address: Address, now: MonotonicTime) -> Status? {
  @peers[try @index_of(address)].status(now)
}

fn Master.index_of(self, address: Address) -> Size? {
  @peers.find_where(peer => peer.address == address)
}

// An unanswered read is left open, for `next` to follow up with a check.
fn Master.close_if_unanswered(edit self, now: MonotonicTime) {
  claim not @notices.is_empty() or identical(@peers, old @peers)

  open = @exchange else return
  if now < open.deadline or open.retries_left > 0 or open.turn.job is :read(_) { return }
  @peers[open.turn.index].give_up(open.turn.job, edit @notices)
  @exchange = none
}

// Opens an exchange, and returns the request for its first try.
fn Master.open(edit self, turn: Turn, now: MonotonicTime) -> Request {
  proved require turn.index < @peers.size and @peers[turn.index].allows(turn.job)
  proved require @notices.is_empty()
  proved require if @peers[turn.index].presence is :offline { @probes.sent_this_cycle > 0 }

  claim turn.job is :follow_up(_) or learns_nothing(old self, self)
  claim @notices.is_empty()
  claim opens(old self, self, turn, now)
  claim if old @exchange is none and (old self).may_start(turn) {
    every index in 0..@peers.size { @unfinished(index) == (old self).unfinished(index) }
  }

  is_probe = @peers[turn.index].presence is :offline
  request = @peers[turn.index].begin(turn.job, now, @options.timeout)
  @exchange = Exchange {
    turn,
    request,
    asked_at: now,
    deadline: now + @options.timeout,
    retries_left: if is_probe or turn.job is :follow_up(_) { 0 } else { @options.retries },
  }

  request
}
