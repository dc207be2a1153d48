// A master with any devices, one of those devices, and the link between the two. The link loses,
// damages, repeats and delays frames, but doesn't reorder them, and the device may restart.
part of proved

// Its methods are what can happen, in any order, so its claims hold in every run. They use only the
// public calls of Master and Device.
pub type Link {
  master: Master,
  index: Size,
  device: Device,
  // The device's frames that are on their way, oldest first. The first of each may arrive any
  // number of times before it leaves the link, or never.
  requests: List<Request> = [],
  replies: List<Reply> = [],
  // A round is the time for which the master keeps one bit. It ends when a reply is accepted.
  bit: Bool = false,
  was_heard_this_round: Bool = false,
  performed_this_round: (Task, Answer)? = none,
}
  claim @index < @master.peers.size
    and @master.peers[@index].address == @device.address
    and @master.peers[@index].bit == @bit

  // The link only holds frames of the last round, followed by frames of this one. That's why one
  // bit is enough to tell them apart.
  claim every later in 0..@requests.size {
    every earlier in 0..later {
      @requests[earlier].bit != @bit or @requests[later].bit == @bit
    }
  }
  claim every later in 0..@replies.size {
    every earlier in 0..later { @replies[earlier].bit != @bit or @replies[later].bit == @bit }
  }

  claim every request in @requests { @may_carry_request(request) }
  claim every reply in @replies { @may_carry_reply(reply) }
  claim @has_round_begun() or not @was_heard_this_round
  claim @was_heard_this_round or @performed_this_round is none
  claim if @device.saved is some(saved) {
    @may_carry_reply(saved)
      and (saved.bit == @bit) == @was_heard_this_round
      and (saved.body is :ready or not @needs_reset())
  }

spec fn Link.needs_reset(self) -> Bool { @master.peers.get(@index)?.recovery.needs_reset == true }

spec fn Link.open_body(self) -> RequestBody? {
  if @master.exchange is some(open) and open.turn.index == @index {
    open.request.body
  } else {
    none
  }
}

spec fn Link.has_round_begun(self) -> Bool {
  @open_body() is not none or @master.peers.get(@index)?.presence == :offline
}

spec fn Link.may_carry_request(self, request: Request) -> Bool {
  if request.address != @device.address { return false }
  if request.bit == @bit {
    @has_round_begun()
      and (request.body is :reset) == @needs_reset()
      and (@open_body() is not some(:task(_)) or @open_body() == request.body)
  } else {
    // A late reset can't make the device forget that it has sent an event.
    not @was_heard_this_round
      and (request.body is not :reset or @device.saved?.body is not some(:event(_)))
  }
}

spec fn Link.may_carry_reply(self, reply: Reply) -> Bool {
  if reply.address != @device.address { return false }
  if reply.bit != @bit { return true }
  if not @was_heard_this_round { return false }
  if @needs_reset() { return reply.body is :ready }
  match (reply.body, @open_body()) {
    (:restarted, _) => @device.saved is none
    (:answer(answer), some(:task(task))) => @performed_this_round == (task, answer)
    else => true
  }
}

pub fn Link.new(listings: [Listing], options: Options, index: Size, event_capacity: Size) -> Link {
  require index < listings.size

  device = Device.new(listings[index].address, event_capacity)
  Link { master: Master.new(listings, options), index, device }
}

pub fn Link.next(edit self, now: MonotonicTime) -> Action {
  action = @master.next(now)
  if action is :send(sent)
      and Request.decode(sent) is some(request)
      and request.address == @device.address {
    @requests.push(request)
  }

  action
}

pub fn Link.submit(edit self, address: Address, command: List<u8>) -> CommandId {
  @master.submit(address, command)
}

pub fn Link.request_probe(edit self, address: Address) { @master.request_probe(address) }

// Returns the task that the device performed, if any. It ends with `answer`.
pub fn Link.deliver_request(edit self, answer: Answer) -> Task? {
  // The device performs at most one task in a round, and never one that's left from an earlier
  // round.
  claim if result is some(task) {
    old @performed_this_round is none
      and @requests.first() == Request { address: @device.address, bit: @bit, body: :task(task) }
  }

  request = @requests.first() else return none
  (sent, performed) = hear(edit @device, request, answer)
  if sent is some(reply) { @replies.push(reply) }
  if request.bit == @bit { @was_heard_this_round = true }
  if performed is some(task) { @performed_this_round = (task, answer) }
  performed
}

// Passes a request's frame to the device. Returns its reply, and the task that it performed.
fn hear(edit device: Device, request: Request, answer: Answer) -> (Reply?, Task?) {
  proved require request.address == device.address
  spec is_new =
    request.body is :reset or (old device.saved is some(last) and last.bit != request.bit)

  claim result.1 == if is_new and request.body is :task(task) { task } else { none }
  claim result.0 is some(reply) and reply.bit == request.bit
  claim if is_new { result.0 == device.saved } else { identical(device, old device) }
  claim if is_new and result.0 is some(reply) {
    reply.answers(request) and (request.body is not :task(_) or reply.body == :answer(answer))
  }

  claim if not is_new and result.0 is some(reply) {
    match device.saved {
      some(saved) => reply == saved
        or (saved.body is :answer(_) | :ready and reply == Reply { ..saved, body: :idle })
      none => reply.address == request.address and reply.body is :restarted
    }
  }

  proof frame.request_reads_back(request)
  var performed: Task? = none, calls = 0
  sent = device.receive(request.encode(), task => {
    performed = task
    calls += 1
    answer
  })

  // So no task goes uncounted.
  prove calls <= 1
  bytes = sent else return (none, performed)
  (Reply.decode(bytes), performed)
}

// Returns the reply if the master accepted it.
pub fn Link.deliver_reply(edit self) -> Reply? {
  // An answer that's accepted is what the device said to that very read or command, in this round.
  claim if result?.body is some(:answer(answer)) {
    (old self).open_body() is some(:task(task)) and old @performed_this_round == (task, answer)
  }

  reply = @replies.first() else return none
  if not @master.receive(reply.encode()) { return none }
  @bit = not @bit
  @was_heard_this_round = false
  @performed_this_round = none
  reply
}

// `other_frame` may be noise, a damaged frame or an echo, or have another device's address.
pub type Traffic = request_leaves | reply_leaves | other_frame(List<u8>)

// Returns whether the device performed a task.
pub fn Link.carry(edit self, traffic: Traffic) -> ignorable Bool {
  claim not result

  var has_performed = false
  match traffic {
    :request_leaves => if not @requests.is_empty() { @requests.remove(0) }
    :reply_leaves => if not @replies.is_empty() { @replies.remove(0) }
    :other_frame(bytes) => {
      // This assumes that neither damage nor another sender forges a frame with the device's
      // address.
      if Reply.decode(bytes)?.address != @device.address { @master.receive(bytes) }
      if Request.decode(bytes)?.address != @device.address {
        _ = @device.receive(bytes, _ => {
          has_performed = true
          :done([])
        })
      }
    }
  }

  has_performed
}

pub fn Link.raise(edit self, event: List<u8>) { @device.raise(event) }

pub fn Link.restart(edit self) {
  @device = Device.new(@device.address, @device.event_capacity)
}
