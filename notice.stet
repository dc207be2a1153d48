// What a master tells its user.
import codec
import ./frame { Address, Answer, Point }

// A master numbers its commands from 0, in the order that it accepts them.
pub type CommandId = distinct Int

pub CommandId is Shown {
  fn text(self) -> Text { "command {Int(self)}" }
}

pub type Outcome =
  | done(List<u8>)
  | refused(List<u8>)
  // The device went offline or restarted before it answered, so the command may have run.
  | unknown
  // It never runs. While it was queued, the device went offline, or was found to have restarted,
  // either in a cycle that had already sent it a reset or with a command queued since before one.
  | not_sent

pub type Notice =
  | outcome(Address, CommandId, Outcome)
  | event(Address, List<u8>)  // The device keeps it until the master's next request.
  | reading(Address, Point, Answer)
  | no_answer(Address, Point)  // The device didn't answer this read, but did answer a check.
  | online(Address)            // The device answered for the first time, or after being offline.
  | offline(Address)
  | restarted(Address)  // The device lost its memory, and with it any events that were waiting.

pub Notice is Shown {
  fn text(self) -> Text {
    match self {
      :outcome(address, id, outcome) => "device {address}, {id}: {describe(outcome)}"
      :event(address, event) => "device {address}, event: {in_hex(event)}"
      :reading(address, point, :done(value)) => "device {address}, point {point}: {in_hex(value)}"
      :reading(address, point, :refused(reason)) =>
        "device {address}, point {point}: refused {in_hex(reason)}"
      :no_answer(address, point) => "device {address}, point {point}: no answer"
      :online(address) => "device {address} is online"
      :offline(address) => "device {address} is offline"
      :restarted(address) => "device {address} has restarted"
    }
  }
}

fn describe(outcome: Outcome) -> Text {
  match outcome {
    :done(bytes) => "done {in_hex(bytes)}"
    :refused(reason) => "refused {in_hex(reason)}"
    :unknown => "may have run"
    :not_sent => "not sent"
  }
}

fn in_hex(bytes: [u8]) -> Text { "[{codec.hex(bytes)}]" }
