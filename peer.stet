// What the master knows about one device, and what it has yet to ask it.
import ./frame { Address, Reply, ReplyBody, Request, RequestBody }
import ./notice { Notice }
import ./setup { Listing }

internal type Presence = unknown | online | offline

// The purpose of an exchange.
internal type Job = reset | check

internal data Peer {
  address: Address,
  presence: Presence = :unknown,
  // The bit of the open request, or else of the next. It flips only when a reply is accepted, since
  // the device takes a flipped bit to mean that its reply arrived.
  bit: Bool = false,
  needs_reset: Bool = true,
  // These start as true so that nothing is owed before the first cycle.
  was_asked_this_cycle: Bool = true,
  was_reset_this_cycle: Bool = true,
}

internal fn Peer.new(listing: Listing) -> Peer { Peer { address: listing.address } }

internal fn Peer.start_cycle(edit self) {
  @was_asked_this_cycle = false
  @was_reset_this_cycle = false
}

// Returns the next job that this cycle owes the device.
internal fn Peer.routine_job(self) -> Job? {
  if @presence is :offline { return none }

  // A cycle has one reset for each device, so that it ends even if one keeps restarting.
  if @needs_reset {
    return if @was_reset_this_cycle { none } else { :reset }
  }

  if @was_asked_this_cycle { none } else { :check }
}

// Returns the job that probes an offline device, unless it has been asked in this cycle. A device
// that may still hold an event isn't reset, since it would then send that event a second time.
internal fn Peer.probe_job(self) -> Job? {
  if @presence is not :offline or @was_asked_this_cycle { return none }
  if @needs_reset { :reset } else { :check }
}

// Returns the request that starts a job.
internal fn Peer.begin(edit self, job: Job) -> Request {
  @was_asked_this_cycle = true
  body: RequestBody = match job {
    :reset => {
      @was_reset_this_cycle = true
      :reset
    }
    :check => :check
  }

  Request { address: @address, bit: @bit, body }
}

// Whether this is the reply to the open request, and not a late one to an earlier request.
internal fn Peer.is_awaiting(self, job: Job, reply: Reply) -> Bool {
  reply.address == @address and reply.bit == @bit and can_end(job, reply.body)
}

table can_end(job: Job, body: ReplyBody) -> Bool {
  :reset | :ready              => true
  :check | :idle or :restarted => true
  _      | _                   => false
}

// Ends a job with the reply that it was awaiting.
internal fn Peer.finish(edit self, reply: Reply, edit notices: Deque<Notice>) {
  @bit = not @bit
  if @presence is not :online {
    @presence = :online
    notices.push_back(:online(@address))
  }

  @needs_reset = reply.body is :restarted
  if @needs_reset { notices.push_back(:restarted(@address)) }
}

// Ends a job whose every try went unanswered.
internal fn Peer.give_up(edit self, edit notices: Deque<Notice>) {
  if @presence is not :offline {
    @presence = :offline
    notices.push_back(:offline(@address))
  }
}
