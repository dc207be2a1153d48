// Rule 3: no event is lost, repeated or reordered while both ends keep running.
part of proved

// A Link, and a record of its device's events.
pub type EventRun {
  link: Link,
  reported: ProofOnly<List<List<u8>>> = proof_only([]),
  // The events that were raised since the device last started.
  raised: ProofOnly<List<List<u8>>> = proof_only([]),
  // The events from before that which reached the master.
  earlier: ProofOnly<List<List<u8>>> = proof_only([]),
  // The oldest event that a restart wiped. It may already have been on its way, and so still
  // arrive.
  in_doubt: ProofOnly<List<List<u8>>> = proof_only([]),
}
  // The events that the user is told of are the ones that were raised, in order, with none left out
  // and none repeated. The master or the device still holds all the others.
  claim @earlier + @raised == @reported + @link.events_in_master() + @link.events_in_device()

  // A device sends no events until it's reset.
  claim @link.device.saved is not none or @raised == @link.events_in_device()

  // This round's replies carry the event that the device has saved, if it has saved one.
  claim every reply in @link.replies {
    if reply.bit == @link.bit {
      match @link.device.saved {
        some(saved) => events_of(reply) == events_of(saved)
        none => events_of(reply) == [] or events_of(reply) == @in_doubt
      }
    }
  }

spec fn events_of(reply: Reply) -> [List<u8>] {
  if reply.body is :event(event) { [event] } else { [] }
}

spec fn Link.events_in_master(self) -> [List<u8>] {
  events_in(@master.notices.into_list(), @device.address)
}

// The events that the device holds, less one that the master has received but not yet confirmed.
spec fn Link.events_in_device(self) -> [List<u8>] {
  held = @device.events.into_list()
  is_first_received = @device.saved is some(saved) and saved.body is :event(_) and saved.bit != @bit
  if is_first_received and held.size > 0 { held[1..] } else { held }
}

spec fn events_in(notices: [Notice], address: Address) -> [List<u8>] {
  notices.flat_map(each => if each is :event(from, event) and from == address {
    [event]
  } else {
    []
  })
}

pub fn EventRun.new(
  listings: [Listing],
  options: Options,
  index: Size,
  event_capacity: Size,
) -> EventRun {
  EventRun { link: Link.new(listings, options, index, event_capacity) }
}

pub fn EventRun.raise(edit self, event: List<u8>) {
  @link.raise(event)
  @raised = proof_only(@raised + [event])
}

pub fn EventRun.next(edit self, now: MonotonicTime) {
  if @link.next(now) is :report(told) {
    @reported = proof_only(@reported + events_in([told], @link.device.address))
  }
}

pub fn EventRun.restart(edit self) {
  if @link.device.saved is not none {
    @in_doubt = proof_only(@link.events_in_device().first_items(1))
  }

  @earlier = proof_only(@reported + @link.events_in_master())
  @raised = proof_only([])
  @link.restart()
}

pub fn EventRun.deliver_reply(edit self) {
  spec before = @link
  reply = @link.deliver_reply() else return

  // The reply's event passes from the device to the master.
  spec waiting = before.master.notices.into_list()
  spec added = @link.master.notices.into_list()[waiting.size..]
  prove @link.master.notices.into_list() == waiting + added
  prove events_in(added, @link.device.address) == events_of(reply)
  prove @link.events_in_master() == before.events_in_master() + events_of(reply)
  prove if @link.device.saved is none { @link.events_in_device() == before.events_in_device() }
  prove if @link.device.saved is not none {
    before.events_in_device() == events_of(reply) + @link.events_in_device()
  }

  if reply.body is :event(_) and @link.device.saved is none {
    @earlier = proof_only(@earlier + @in_doubt)
  }

  @in_doubt = proof_only([])
}

pub fn EventRun.deliver_request(edit self, answer: Answer) { _ = @link.deliver_request(answer) }

pub fn EventRun.submit(edit self, address: Address, command: List<u8>) {
  _ = @link.submit(address, command)
}

pub fn EventRun.request_probe(edit self, address: Address) { @link.request_probe(address) }

pub fn EventRun.carry(edit self, traffic: Traffic) {
  spec waiting = @link.master.notices.into_list()
  @link.carry(traffic)

  // Another device's reply brings none of this one's events.
  spec added = @link.master.notices.into_list()[waiting.size..]
  prove @link.master.notices.into_list() == waiting + added
  prove every each in added { each is not :event(from, _) or from != @link.device.address }
  prove events_in(added, @link.device.address) == []
}
