// Laws about several calls. This file is only here for its proofs, and users can't import it.
part proofs/freshness, proofs/link, proofs/outcomes

import ./device { Device }
import ./frame { Address, Answer, Point, Reply, Request, RequestBody, Task }
import ./master { Action, Master }
import ./notice { CommandId, Notice, events_in }
import ./peer { Job, Peer }
import ./schedule { LastRead, Status }
import ./setup { Listing, Options, Read }

// What can happen to a device while the master waits for one reply.
pub type Mishap = request_arrives | event_raised(List<u8>) | restart

// However often a command arrives, and even if the device restarts between tries, it runs at most
// once. Returns how often it ran.
pub fn runs_of_retried_command(
  edit device: Device,
  bit: Bool,
  command: List<u8>,
  answer: Answer,
  mishaps: [Mishap],
) -> Int {
  claim result <= 1

  sent = Request { address: device.address, bit, body: :task(:command(command)) }.encode()
  var runs = 0
  for mishap in mishaps {
    invariant runs == 0 or (runs == 1 and (device.saved is none or device.saved?.bit == bit))

    match mishap {
      :request_arrives => _ = device.receive(sent, _ => {
        runs += 1
        answer
      })
      :event_raised(event) => device.raise(event) catch _ {}
      :restart => device = Device.new(device.address, device.event_capacity)
    }
  }

  runs
}

// A new command does run, and both its first try and its retry get that run's answer.
pub fn retry_gets_saved_reply(
  edit device: Device,
  command: List<u8>,
  answer: Answer,
  other_answer: Answer,
) -> Bool {
  claim result

  saved = device.saved else return true
  request = Request { address: device.address, bit: not saved.bit, body: :task(:command(command)) }
  first = device.receive(request.encode(), task => if task == :command(command) {
    answer
  } else {
    other_answer
  }) else return false

  second = device.receive(request.encode(), _ => other_answer)
  Reply.decode(first) is some(reply) and reply.body == :answer(answer) and second == first
}

// A device and the master's record of it, on a link that loses frames. Its methods are what can
// happen to them, in any order, so its claims hold in every such run.
pub type Pair {
  device: Device,
  peer: Peer,
  open: (Job, Request)? = none,
  raised: ProofOnly<List<List<u8>>> = proof_only([]),
  reported: ProofOnly<List<List<u8>>> = proof_only([]),
}
  // The events that the master reports are the ones that were raised, in order, with none left out
  // and none repeated, even if the device goes offline. The device still holds all the others.
  claim @raised == @reported + unreported(@device, @peer)

  // These two say that a device is never reset once it may have sent an event.
  claim if @device.saved is some(saved) {
    saved.body is :ready or not @peer.needs_reset
  } else {
    @peer.needs_reset
  }
  claim if @open is some((_, request)) {
    request.bit == @peer.bit and (request.body is :reset) == @peer.needs_reset
  }

// The events that the device holds, less one that the master has received but not yet confirmed.
spec fn unreported(device: Device, peer: Peer) -> [List<u8>] {
  held = device.events.into_list()
  is_first_reported =
    device.saved is some(saved) and saved.body is :event(_) and saved.bit != peer.bit
  if is_first_reported and held.size > 0 { held[1..] } else { held }
}

pub fn Pair.new(listing: Listing, event_capacity: Size) -> Pair {
  Pair { device: Device.new(listing.address, event_capacity), peer: Peer.new(listing) }
}

pub fn Pair.raise(edit self, event: List<u8>) {
  @device.raise(event)
  @raised = proof_only(@raised + [event])
}

pub fn Pair.start_cycle(edit self, now: MonotonicTime) { @peer.start_cycle(now) }

pub type JobKind = urgent | routine | probe

pub fn Pair.start_job(edit self, kind: JobKind) {
  if @open is not none { return }
  offered = match kind {
    :urgent => @peer.urgent_job()
    :routine => @peer.routine_job()
    :probe => @peer.probe_job()
  }

  job = offered else return
  @open = (job, @peer.begin(job))
}

// A try of the open request reaches the device. One that's lost on the way changes nothing.
pub fn Pair.try_request(edit self, answer: Answer, is_reply_lost: Bool, asked_at: MonotonicTime) {
  (job, request) = @open else return
  reply = @device.respond(request, _ => answer)
  if is_reply_lost or not @peer.is_awaiting(job, reply) { return }

  var notices = Deque<Notice>()
  @peer.finish(job, asked_at, reply, edit notices)
  @reported = proof_only(@reported + events_in(notices))
  @open = none
}

pub fn Pair.give_up(edit self) {
  (job, _) = @open else return
  var notices = Deque<Notice>()
  @peer.give_up(job, edit notices)
  @reported = proof_only(@reported + events_in(notices))
  @open = none
}
