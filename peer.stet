// What the master knows about one device, and what it has yet to ask it.
import ./frame { Address, Answer, Reply, ReplyBody, Request, RequestBody }
import ./notice { CommandId, Notice, Outcome }
import ./restarts { Recovery }
import ./schedule { Schedule, Status }
import ./setup { Listing }

internal type Presence = unknown | online | offline

// The purpose of an exchange. A read has the index of its entry in the schedule. So does a
// follow-up, which is the check that tells a silent point from a silent device.
internal type Job = reset | check | collect | read(Size) | follow_up(Size) | command(CommandId)

internal data Command { id: CommandId, bytes: List<u8> }

internal data Peer {
  address: Address,
  schedule: Schedule,
  recovery: Recovery = Recovery.new(),
  watch: Duration?,
  // Whether it's listed with a watch or a timed read.
  has_timed_polls: Bool,
  // The first try of the latest request that the device has answered since it last went offline.
  // Probes and follow-ups don't count, since they may get a saved reply with an old flag.
  heard_at: MonotonicTime? = none,
  presence: Presence = :unknown,
  // When the device was last probed, if it's offline and has been probed since it went offline.
  probed_at: MonotonicTime? = none,
  was_probed_this_cycle: Bool = false,
  // The bit of the open request, or else of the next. It flips only when a reply is accepted, since
  // the device takes a flipped bit to mean that its reply arrived.
  bit: Bool = false,
  has_events: Bool = false,
  // The commands that haven't been sent, oldest first.
  commands: Deque<Command> = Deque(),
  // When both wait, commands and events alternate, so that neither can shut the other out.
  is_turn_of_events: Bool = false,
  // This starts as true so that nothing is owed before the first cycle.
  was_asked_this_cycle: Bool = true,
}

internal fn Peer.new(listing: Listing) -> Peer {
  claim result.address == listing.address

  Peer {
    address: listing.address,
    schedule: Schedule.new(listing.reads),
    watch: listing.watch,
    has_timed_polls: listing.has_timed_polls(),
  }
}

internal fn Peer.status(self, now: MonotonicTime) -> Status {
  if @presence is :offline { return :offline }
  if @recovery.needs_reset { return :initializing }

  of_reads = @schedule.status(now)
  watch = @watch else return of_reads
  heard_at = @heard_at else return :initializing
  if of_reads is :fresh and now - heard_at > watch * 3 { :stale } else { of_reads }
}

internal fn Peer.start_cycle(edit self, now: MonotonicTime) {
  @schedule.start_cycle(now)
  @recovery.start_cycle()
  @was_asked_this_cycle = false
  @was_probed_this_cycle = false
}

fn Peer.is_ready(self) -> Bool { @presence is :online and not @recovery.needs_reset }

// Whether the device is online, and hasn't been reset since it was found to have restarted.
internal fn Peer.has_restarted(self) -> Bool { @presence is :online and @recovery.needs_reset }

// Returns a job that shouldn't wait for the device's turn in the cycle.
internal fn Peer.urgent_job(self, now: MonotonicTime) -> Job? {
  spec has_work = if @recovery.needs_reset {
    now >= @recovery.next_reset_at
  } else {
    @has_events or not @commands.is_empty()
  }

  claim (result is not none) == (@presence is :online and has_work)

  if @has_restarted() and now >= @recovery.next_reset_at { return :reset }
  if not @is_ready() { return none }
  if @has_events and (@is_turn_of_events or @commands.is_empty()) { return :collect }
  :command((try @commands.first()).id)
}

// Returns the timed poll that's due, if any. A read goes first, since it gets the flag too.
internal fn Peer.timed_job(self, now: MonotonicTime) -> Job? {
  claim match result {
    some(job) => @is_next_timed(job, now)
    none => not @is_timed_due(now)
  }

  if now < (try @next_timed_at()) { return none }
  if @schedule.next_timed() is some((due_at, index)) and now >= due_at {
    :read(index)
  } else {
    :check
  }
}

// Returns when the device's next timed poll falls due, which may be in the past.
internal fn Peer.next_timed_at(self) -> MonotonicTime? {
  claim every time: MonotonicTime {
    @is_timed_due(time) == (result is some(due_at) and time >= due_at)
  }

  if not @is_ready() { return none }
  (read_at, _) = @schedule.next_timed() else return @next_check_at()
  min(read_at, @next_check_at() else read_at)
}

fn Peer.next_check_at(self) -> MonotonicTime? {
  watch = try @watch
  if @heard_at is some(time) { time + watch } else { MonotonicTime.distant_past() }
}

// Returns the next reset, read or check that this cycle owes the device.
internal fn Peer.owed_job(self) -> Job? {
  if @presence is :offline { return none }
  if @recovery.needs_reset {
    return if @recovery.is_reset_owed() { :reset } else { none }
  }

  if not @recovery.are_reads_held and @schedule.due.first() is some(index) { return :read(index) }
  if @was_asked_this_cycle { none } else { :check }
}

// Returns the reset that this cycle owes the device, if its timed polls are waiting for that.
internal fn Peer.early_reset_job(self) -> Job? {
  if @has_timed_polls and @owed_job() == :reset { :reset } else { none }
}

// A usual probe goes only to a device that this cycle has sent nothing.
internal fn Peer.usual_probe_job(self) -> Job? {
  if @presence is :offline and not @was_asked_this_cycle { @kind_of_probe() } else { none }
}

// A requested probe may also go in the cycle that took its device offline.
internal fn Peer.requested_probe_job(self) -> Job? {
  if @presence is :offline and not @was_probed_this_cycle { @kind_of_probe() } else { none }
}

// A device that may still hold an event isn't reset, since it would then send it a second time.
fn Peer.kind_of_probe(self) -> Job {
  if @recovery.needs_reset { :reset } else { :check }
}

// Records the first try of a job, and returns its request.
internal fn Peer.begin(edit self, job: Job, now: MonotonicTime, timeout: Duration) -> Request {
  @was_asked_this_cycle = true
  if @presence is :offline {
    @probed_at = now
    @was_probed_this_cycle = true
  }

  body: RequestBody = match job {
    :reset => {
      @recovery.begin_reset(@commands.last()?.id, now, timeout)
      :reset
    }
    :check => :check
    :collect => {
      @is_turn_of_events = false
      :collect
    }
    :command(_) => {
      @is_turn_of_events = true
      command = @commands.pop_front() else panic("a command's job comes from the queue")
      :task(:command(command.bytes))
    }
    :read(index) => {
      @schedule.begin_read(index, now)
      :task(:read(@schedule.entries[index].point))
    }
    :follow_up(index) => {
      // The read has already gone unanswered, so the device isn't fresh while the check is open.
      @schedule.lose_value(index)
      :check
    }
  }

  Request { address: @address, bit: @bit, body }
}

// Whether this is the reply to `job`, and not a repeat of the one to an earlier request.
internal fn Peer.is_awaiting(self, job: Job, reply: Reply) -> Bool {
  reply.address == @address and reply.bit == @bit and can_end(job, reply.body)
}

// A probe is a check, and gets the saved reply if that holds an event.
table can_end(job: Job, body: ReplyBody) -> Bool {
  :reset                              | :ready                           => true
  :check or :follow_up(_) or :collect | :idle or :event(_) or :restarted => true
  :read(_) or :command(_)             | :answer(_) or :restarted         => true
  _                                   | _                                => false
}

// Handles a reply that comes while this device has no request open, and returns whether it answers
// a probe. Every probe of an offline device is the same frame, so it doesn't matter which.
internal fn Peer.receive_late(edit self, reply: Reply, edit notices: Deque<Notice>) -> Bool {
  probed_at = @probed_at else return false
  probe = @kind_of_probe()
  if not @is_awaiting(probe, reply) { return false }

  @finish(probe, probed_at, reply, edit notices)
  true
}

// Ends a job with the reply that it was awaiting. `asked_at` is the time of its first try.
internal fn Peer.finish(
  edit self,
  job: Job,
  asked_at: MonotonicTime,
  reply: Reply,
  edit notices: Deque<Notice>,
) {
  spec drops_queue = reply.body is :restarted
    and (old @recovery.was_reset_this_cycle or (old self).has_command_from_before_reset())

  claim if drops_queue { @commands.is_empty() } else { identical(@commands, old @commands) }

  @bit = not @bit
  @has_events = reply.has_events
  if @presence is not :offline and job is not :follow_up(_) { @heard_at = asked_at }
  if @presence is not :online {
    @presence = :online
    @probed_at = none
    notices.push_back(:online(@address))
  }

  if job is :follow_up(index) and reply.body is not :restarted {
    @schedule.record_silence(index)
    notices.push_back(:no_answer(@address, @schedule.entries[index].point))
  }

  match reply.body {
    :ready => @recovery.finish_reset()
    :restarted => @handle_restart(job, edit notices)
    :idle => {}
    :event(event) => notices.push_back(:event(@address, event))
    :answer(answer) => if job is :read(index) {
      @schedule.record(index, answer, asked_at)
      notices.push_back(:reading(@address, @schedule.entries[index].point, answer))
    } else if job is :command(id) {
      notices.push_back(:outcome(@address, id, outcome_of(answer)))
    }
  }
}

// Ends a job that found the device restarted.
fn Peer.handle_restart(edit self, job: Job, edit notices: Deque<Notice>) {
  @recovery.note_restart()
  @schedule.start_full_read()
  notices.push_back(:restarted(@address))

  // An earlier try may have run before the restart, so the command isn't sent again.
  if job is :command(id) { notices.push_back(:outcome(@address, id, :unknown)) }
  if @commands.first()?.id is some(oldest) and @recovery.should_end_queue(oldest) {
    @drop_commands(edit notices)
  }
}

fn outcome_of(answer: Answer) -> Outcome {
  match answer {
    :done(bytes) => :done(bytes)
    :refused(reason) => :refused(reason)
  }
}

// Ends a job whose every try went unanswered.
internal fn Peer.give_up(edit self, job: Job, edit notices: Deque<Notice>) {
  claim @bit == old @bit
  claim notices.into_list()
    == (old notices).into_list()
      + (if old @presence is :offline { [] } else { [Notice.offline(@address)] })
      + (old self).last_outcomes(job)

  if @presence is not :offline {
    @presence = :offline
    @heard_at = none
    @schedule.start_full_read()
    notices.push_back(:offline(@address))
  }

  // Commands aren't kept for the device's return, since by then they may no longer be wanted.
  if job is :command(id) { notices.push_back(:outcome(@address, id, :unknown)) }
  @drop_commands(edit notices)
}

// Ends the queued commands as `:not_sent`, in order.
fn Peer.drop_commands(edit self, edit notices: Deque<Notice>) {
  claim notices.into_list() == (old notices).into_list() + (old self).queued_outcomes()
  claim if (old @commands).is_empty() { identical(self, old self) }
  claim @commands.is_empty()

  if @commands.is_empty() { return }
  for command in @commands { notices.push_back(:outcome(@address, command.id, :not_sent)) }

  @commands.clear()
}

// Terms for claims

// A device is reset exactly when it needs to be, and an offline one is only probed.
internal spec fn Peer.allows(self, job: Job) -> Bool {
  (job is :reset) == @recovery.needs_reset and (@presence is not :offline or job is :reset | :check)
}

// Whether `request` is the one for `job`, and has this device's address and bit.
internal spec fn Peer.is_asking(self, job: Job, request: Request) -> Bool {
  is_right_body = match job {
    :reset => request.body is :reset
    :check | :follow_up(_) => request.body is :check
    :collect => request.body is :collect
    :read(index) =>
      request.body is :task(:read(point)) and @schedule.entries.get(index)?.point == point
    :command(_) => request.body is :task(:command(_))
  }

  request.address == @address and request.bit == @bit and is_right_body and @allows(job)
}

// Returns the probe that the device has been sent since it went offline, if any.
internal spec fn Peer.unanswered_probe(self) -> Request? {
  if @probed_at is none { return none }
  Request {
    address: @address,
    bit: @bit,
    body: if @recovery.needs_reset { :reset } else { :check },
  }
}

// Whether `job` is one of the polls that this cycle has yet to send the device.
internal spec fn Peer.is_owed(self, job: Job) -> Bool {
  match job {
    :reset => not @recovery.was_reset_this_cycle
    :read(index) => not @recovery.are_reads_held and @schedule.due.first() == index
    :check => not @was_asked_this_cycle
    else => false
  }
}

// Whether the device is owed a timed read, or the check that its watch calls for.
internal spec fn Peer.is_timed_due(self, now: MonotonicTime) -> Bool {
  is_check_due = @watch is some(watch) and match @heard_at {
    some(heard_at) => now >= heard_at + watch
    none => now >= MonotonicTime.distant_past()
  }

  @presence is :online
    and not @recovery.needs_reset
    and (is_check_due or @schedule.is_timed_due(now))
}

// Whether `job` is the timed read that fell due first, or else a check that's due.
internal spec fn Peer.is_next_timed(self, job: Job, now: MonotonicTime) -> Bool {
  @is_timed_due(now) and match job {
    :read(index) => @schedule.is_first_due(index, now)
    :check => not @schedule.is_timed_due(now)
    else => false
  }
}

// Whether the two are due the same timed polls at the same times.
internal spec fn Peer.has_same_timers(self, other: Peer) -> Bool {
  (@presence, @recovery.needs_reset, @watch, @heard_at)
      == (other.presence, other.recovery.needs_reset, other.watch, other.heard_at)
    and @schedule.entries.size == other.schedule.entries.size
    and every index, entry in @schedule.entries {
      was = other.schedule.entries[index]
      entry.timing == was.timing and entry.timer() == was.timer()
    }
}

internal spec fn Peer.has_only_ordinary_polls(self) -> Bool {
  @watch is none and every entry in @schedule.entries { entry.timing is :ordinary }
}

internal spec fn Peer.has_command_from_before_reset(self) -> Bool {
  @commands.first() is some(oldest)
    and @recovery.newest_at_reset is some(id)
    and Int(oldest.id) <= Int(id)
}

// Returns how the device's commands end if `job` goes unanswered.
internal spec fn Peer.last_outcomes(self, job: Job) -> [Notice] {
  (if job is :command(id) { [Notice.outcome(@address, id, :unknown)] } else { [] })
    + @queued_outcomes()
}

// Returns how the queued commands end if they're dropped.
internal spec fn Peer.queued_outcomes(self) -> [Notice] {
  not_sent(@address, @commands.into_list())
}

spec fn not_sent(address: Address, commands: [Command]) -> [Notice] {
  commands.map(command => Notice.outcome(address, command.id, :not_sent))
}
