// What a master tells its user.
import ./frame { Address, Answer, Point }

// A master numbers its commands from 0, in the order that it accepts them.
pub type CommandId = distinct Int

pub type Outcome =
  | done(List<u8>)
  | refused(List<u8>)
  // The device went offline or restarted before it answered, so the command may have run.
  | unknown
  | not_sent  // The device went offline while the command was queued, so it never runs.

pub type Notice =
  | outcome(Address, CommandId, Outcome)
  | event(Address, List<u8>)  // The device keeps it until the master's next request.
  | reading(Address, Point, Answer)
  | online(Address)  // The device answered for the first time, or after being offline.
  | offline(Address)
  | restarted(Address)  // The device lost its memory, and with it any events that were waiting.

internal spec fn events_in(notices: Deque<Notice>) -> [List<u8>] {
  notices.into_list().flat_map(notice => if notice is :event(_, event) { [event] } else { [] })
}
