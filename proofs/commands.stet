// Rules 2 and 6: a command never runs twice, and its outcome is true.
part of proved

// A Link, and the truth about one command for its device. That command is known by its bytes, so
// the device's other commands have different ones.
pub type CommandRun {
  link: Link,
  command: List<u8>,
  id: CommandId? = none,
  progress: Progress = :unsent,
  // What the device answered each time that it ran the command.
  runs: List<Answer> = [],
  outcome: Outcome? = none,
}
  claim @runs.size <= 1

  // The outcome that the user was given is true, and stays true whatever is still on the link.
  claim if @outcome is some(outcome) { @is_true(outcome) }
  claim every pending in @link.master.notices {
    if pending is :outcome(from, id, outcome) and from == @link.device.address {
      @link.has_given(id) and (id != @id or @is_true(outcome))
    }
  }

  // The id stays with the bytes, and with no other command.
  claim if @id is some(id) {
    @link.has_given(id)
  } else {
    @progress is :unsent and @outcome is none
  }
  claim every held in @link.unfinished() {
    @link.has_given(held.id) and (held.id == @id) == (held.bytes == @command)
  }
  claim every later in 0..@link.unfinished().size {
    every earlier in 0..later {
      @link.unfinished()[earlier].id != @link.unfinished()[later].id
    }
  }

  // The command is only sent in one round, and a device performs one task in a round.
  claim @progress is :unsent or not @is_queued()
  claim @progress is :in_this_round or @link.open_body() != :task(:command(@command))
  claim @progress is :in_this_round or every request in @link.requests {
    request.bit != @link.bit or request.body != :task(:command(@command))
  }
  claim @runs.is_empty()
    or @progress is :in_past_round
    or (@progress is :in_this_round and @link.performed_this_round is not none)

  claim if @link.performed_this_round is some((task, answer)) and task == :command(@command) {
    @runs == [answer]
  }

type Progress = unsent | in_this_round | in_past_round

spec fn CommandRun.is_true(self, outcome: Outcome) -> Bool {
  match outcome {
    :done(bytes) => @runs == [:done(bytes)]
    :refused(reason) => @runs == [:refused(reason)]
    :not_sent => @progress is :unsent and @runs.is_empty() and not @is_queued()
    :unknown => @progress is not :unsent
  }
}

spec fn CommandRun.is_queued(self) -> Bool {
  @link.master.peers.get(@link.index) is some(peer)
    and any held in peer.commands.into_list() { held.id == @id }
}

spec fn Link.has_given(self, id: CommandId) -> Bool { Int(id) < @master.commands_accepted }

spec fn Link.unfinished(self) -> [Command] { @master.unfinished(@index) }

pub fn CommandRun.new(
  listings: [Listing],
  options: Options,
  index: Size,
  event_capacity: Size,
  command: List<u8>,
) -> CommandRun {
  CommandRun { link: Link.new(listings, options, index, event_capacity), command }
}

pub fn CommandRun.submit(edit self, address: Address, command: List<u8>) {
  if address != @link.device.address or command != @command {
    _ = @link.submit(address, command)
  } else if @id is none {
    @id = @link.submit(address, command)
  }
}

pub fn CommandRun.request_probe(edit self, address: Address) { @link.request_probe(address) }

pub fn CommandRun.next(edit self, now: MonotonicTime) {
  address = @link.device.address
  match @link.next(now) {
    :send(sent) => {
      request = Request.decode(sent) else return
      if request.address == address and request.body == :task(:command(@command)) {
        @progress = :in_this_round
      }
    }
    :report(:outcome(from, id, outcome)) if from == address and id == @id => @outcome = outcome
    else => {}
  }
}

pub fn CommandRun.deliver_request(edit self, answer: Answer) {
  if @link.deliver_request(answer) == :command(@command) { @runs.push(answer) }
}

pub fn CommandRun.deliver_reply(edit self) {
  if @link.deliver_reply() is not none and @progress is :in_this_round {
    @progress = :in_past_round
  }
}

pub fn CommandRun.carry(edit self, traffic: Traffic) { @link.carry(traffic) }

pub fn CommandRun.raise(edit self, event: List<u8>) { @link.raise(event) }

pub fn CommandRun.restart(edit self) { @link.restart() }
