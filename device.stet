// The device's end of the link. It speaks only when spoken to.
import ./frame { Address, Answer, Reply, ReplyBody, Request, Task }

pub type Device {
  pub readonly address: Address,
  pub readonly event_capacity: Size,
  // The events that the master hasn't confirmed, oldest first.
  pub readonly events: Deque<List<u8>>,
  // The reply to the last request. It's none until the master has reset the device.
  internal saved: Reply?,
}

// The device already holds `event_capacity` events.
pub data EventsFull { event_capacity: Size }

EventsFull is Shown {
  fn text(self) -> Text {
    "the device already holds its event_capacity of {@event_capacity}"
  }
}

// Returns a device that has just started. It keeps up to `event_capacity` events for the master.
pub fn Device.new(address: Address, event_capacity: Size) -> Device {
  Device { address, event_capacity, events: Deque(), saved: none }
}

// Queues an event, which the next new reply announces. No older event is dropped to make room.
pub fn Device.raise(edit self, take event: List<u8>) fails EventsFull {
  if @events.size >= @event_capacity { fail EventsFull { event_capacity: @event_capacity } }
  @events.push_back(event)
}

// Handles a frame from the link, and returns the frame to send back. It returns none if the frame
// is damaged or is for someone else. `perform` is called for each new read or command. It can't
// fail, since a command with no reply to save would run again on the retry.
pub fn Device.receive(edit self, frame: [u8], perform: fn(Task) -> Answer) -> List<u8>? {
  request = try Request.decode(frame)
  if request.address != @address { return none }
  @respond(request, perform).encode()
}

internal fn Device.respond(edit self, request: Request, perform: fn(Task) -> Answer) -> Reply {
  // A reset may come from a new master, so its bit neither marks a repeat nor confirms an event.
  if request.body is not :reset {
    // This could be the retry of a command that ran before the restart, so nothing is run.
    saved = @saved else return @reply_to(request, :restarted)
    if request.bit == saved.bit { return repeat(saved, request) }
    if saved.body is :event(_) { @events.pop_front() }
  }

  body: ReplyBody = match request.body {
    :reset => :ready
    :check => :idle
    :collect => if @events.first() is some(event) { :event(event) } else { :idle }
    :task(task) => :answer(perform(task))
  }

  reply = @reply_to(request, body)
  @saved = reply
  reply
}

fn Device.reply_to(self, request: Request, take body: ReplyBody) -> Reply {
  carried = if body is :event(_) { 1 } else { 0 }
  Reply { address: @address, bit: request.bit, has_events: @events.size > carried, body }
}

// A check that repeats a task's bit is a probe, from a master that has given up on that task. It
// isn't sent the answer, which could keep the device offline if it's too long to get through.
fn repeat(saved: Reply, request: Request) -> Reply {
  if request.body is :check and saved.body is :answer(_) {
    Reply { ..saved, body: :idle }
  } else {
    saved
  }
}
