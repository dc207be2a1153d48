// Laws about several calls. This file is only here for its proofs, and users can't import it.
part proofs/commands, proofs/events, proofs/freshness, proofs/link, proofs/outcomes, proofs/probes
part proofs/requests

import ./device { Device }
import ./frame { Address, Answer, Point, Reply, Request, RequestBody, Task }
import ./master { Action, Master }
import ./notice { CommandId, Notice, Outcome }
import ./peer { Command, Peer }
import ./schedule { LastRead, Status }
import ./setup { Listing, Options, Read }

// What can happen to a device while the master waits for one reply.
pub type Mishap = request_arrives | event_raised(List<u8>) | restart

// However often a command arrives, and even if the device restarts between tries, it runs at most
// once. Returns how often it ran.
pub fn runs_of_retried_command(
  edit device: Device,
  bit: Bool,
  command: List<u8>,
  answer: Answer,
  mishaps: [Mishap],
) -> Int {
  claim result <= 1

  sent = Request { address: device.address, bit, body: :task(:command(command)) }.encode()
  var runs = 0
  for mishap in mishaps {
    invariant runs == 0 or (runs == 1 and (device.saved is none or device.saved?.bit == bit))

    match mishap {
      :request_arrives => _ = device.receive(sent, _ => {
        runs += 1
        answer
      })
      :event_raised(event) => device.raise(event) catch _ {}
      :restart => device = Device.new(device.address, device.event_capacity)
    }
  }

  runs
}

// A new command does run, and both its first try and its retry get that run's answer.
pub fn retry_gets_saved_reply(
  edit device: Device,
  command: List<u8>,
  answer: Answer,
  other_answer: Answer,
) -> Bool {
  claim result

  saved = device.saved else return true
  request = Request { address: device.address, bit: not saved.bit, body: :task(:command(command)) }
  first = device.receive(request.encode(), task => if task == :command(command) {
    answer
  } else {
    other_answer
  }) else return false

  second = device.receive(request.encode(), _ => other_answer)
  Reply.decode(first) is some(reply) and reply.body == :answer(answer) and second == first
}
