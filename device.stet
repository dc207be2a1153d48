// The device's end of the link. It speaks only when spoken to.
import ./frame { Address, Answer, Reply, ReplyBody, Request, Task, reply_reads_back }

pub type Device {
  pub readonly address: Address,
  pub readonly event_capacity: Size,
  // The events that the master hasn't confirmed, oldest first.
  pub readonly events: Deque<List<u8>>,
  // The reply to the last request. It's none until the master has reset the device.
  internal readonly saved: Reply?,
}
  claim if @saved is some(reply) { reply.address == @address and reply.body is not :restarted }

  // An event that has been sent is still held.
  claim if @saved is some(reply) and reply.body is :event(event) { @events.first() == event }

// The device already holds `event_capacity` events.
pub data EventsFull { event_capacity: Size }

EventsFull is Shown {
  fn text(self) -> Text {
    "the device already holds its event_capacity of {@event_capacity}"
  }
}

// Returns a device that has just started. It keeps up to `event_capacity` events for the master.
pub fn Device.new(address: Address, event_capacity: Size) -> Device {
  Device { address, event_capacity, events: Deque(), saved: none }
}

// Queues an event, which the next new reply announces. No older event is dropped to make room.
pub fn Device.raise(edit self, take event: List<u8>) fails EventsFull {
  claim fails == (old @events.size >= @event_capacity)
  claim @events.into_list() == (old @events).into_list() + if succeeds { [old event] } else { [] }
  claim @saved == old @saved

  if @events.size >= @event_capacity { fail EventsFull { event_capacity: @event_capacity } }
  @events.push_back(event)
}

// Handles a frame from the link, and returns the frame to send back. It returns none if the frame
// is damaged or is for someone else. `perform` is called for each new read or command. It can't
// fail, since a command with no reply to save would run again on the retry.
pub fn Device.receive(edit self, frame: [u8], perform: fn(Task) -> Answer) -> List<u8>? {
  spec heard = Request.decode(frame)
  spec is_mine = heard?.address == old @address
  spec is_reset = is_mine and heard?.body == :reset
  spec is_repeat = is_mine and not is_reset and old @saved is some(last) and heard?.bit == last.bit
  spec is_new = is_mine and not is_reset and old @saved is some(last) and heard?.bit != last.bit

  claim (result is not none) == is_mine
  claim if not is_new and not is_reset { identical(self, old self) }
  claim if is_new or is_reset { @saved?.bit == heard?.bit }
  claim if is_new or is_reset or (is_repeat and heard?.body != :check) {
    @saved is some(reply) and result == reply.encode()
  }

  // What's sent is the saved reply, though a probe isn't sent an answer or `:ready`.
  claim if result is some(bytes) {
    Reply.decode(bytes) is some(sent) and match @saved {
      some(last) if last.body is :answer(_) | :ready and heard?.body == :check => sent
        == Reply { ..last, body: :idle }
      some(last) => sent == last
      none => sent.address == @address and heard?.bit == sent.bit and sent.body is :restarted
    }
  }

  // Whatever state the device is in, a probe gets a reply that the master accepts.
  claim if result is some(bytes) and heard is some(probe) and probe.body is :reset | :check {
    Reply.decode(bytes) is some(sent) and sent.answers(probe)
  }

  // A new reply flags any event that it doesn't carry, and a collection gets one if there's any.
  claim if (is_new or is_reset) and @saved is some(reply) {
    (reply.body is :event(_)) == (heard?.body == :collect and not @events.is_empty())
      and reply.has_events == (@events.size > if reply.body is :event(_) { 1 } else { 0 })
  }

  // An event is dropped exactly when a new request follows the reply that carried it.
  claim if is_new and old @saved is some(last) and last.body is :event(_) {
    @events.into_list() == (old @events).into_list()[1..]
  } else {
    @events == old @events
  }

  request = try Request.decode(frame)
  if request.address != @address { return none }
  reply = @respond(request, perform)
  proof reply_reads_back(reply)
  reply.encode()
}

fn Device.respond(edit self, request: Request, perform: fn(Task) -> Answer) -> Reply {
  proved require request.address == @address

  // A reset may come from a new master, so its bit neither marks a repeat nor confirms an event.
  if request.body is not :reset {
    // This could be the retry of a command that ran before the restart, so nothing is run.
    saved = @saved else return reply_to(request, :restarted, @events.size)
    if request.bit == saved.bit { return repeat(saved, request) }
    if saved.body is :event(_) { @events.pop_front() }
  }

  body: ReplyBody = match request.body {
    :reset => :ready
    :check => :idle
    :collect => if @events.first() is some(event) { :event(event) } else { :idle }
    :task(task) => :answer(perform(task))
  }

  reply = reply_to(request, body, @events.size)
  @saved = reply
  reply
}

fn reply_to(request: Request, take body: ReplyBody, events_held: Size) -> Reply {
  carried = if body is :event(_) { 1 } else { 0 }
  Reply { address: request.address, bit: request.bit, has_events: events_held > carried, body }
}

// A check that repeats another request's bit is a probe. Its master would ignore a saved answer or
// `:ready`, and the device would then stay offline.
fn repeat(saved: Reply, request: Request) -> Reply {
  if request.body is :check and saved.body is :answer(_) | :ready {
    Reply { ..saved, body: :idle }
  } else {
    saved
  }
}
