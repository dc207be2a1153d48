// Terms for what opening, answering or giving up on a request changes.
part of master

// Opening a request

// Returns the turn whose first try `action` sends. A read's follow-up is part of the read's turn.
spec fn started_turn(before: Master, after: Master, action: Action) -> Turn? {
  is_same_turn =
    before.exchange is some(open) and (open.retries_left > 0 or open.turn.job is :read(_))
  if action is :send(_) and not is_same_turn { after.exchange?.turn } else { none }
}

spec fn Master.may_start(self, turn: Turn) -> Bool {
  peer = @peers.get(turn.index) else return false
  peer.allows(turn.job)
    and turn.job is not :follow_up(_)
    and (if turn.job is :command(id) { peer.commands.first()?.id == id })
    and if peer.presence is :offline {
      not peer.was_probed_this_cycle
        and @probes.sent_this_cycle < @options.probes_per_cycle
        and (not peer.was_asked_this_cycle or @probes.requested.has(turn.index))
    }
}

// What the first try of a turn changes in the peers, of all that decides later turns.
spec fn opens(before: Master, after: Master, turn: Turn, now: MonotonicTime) -> Bool {
  after.peers.size == before.peers.size and every index, was in before.peers {
    peer = after.peers[index]
    if index == turn.index {
      peer.was_asked_this_cycle
        and peer.was_probed_this_cycle == (was.was_probed_this_cycle or was.presence is :offline)
        and (
          peer.recovery.was_reset_this_cycle,
          peer.recovery.next_reset_at,
          peer.recovery.newest_at_reset,
        )
          == if turn.job is :reset {
            (true, now + before.options.timeout * 10, was.commands.last()?.id)
          } else {
            (
              was.recovery.was_reset_this_cycle,
              was.recovery.next_reset_at,
              was.recovery.newest_at_reset,
            )
          }
    } else {
      identical(peer, was)
    }
  }
}

// Timing out

// Returns the turn whose last try has timed out, unless it's a probe or a report has to go first.
internal spec fn Master.failed_turn(self, now: MonotonicTime) -> Turn? {
  open = try @exchange
  if now >= open.deadline and open.retries_left == 0 and not @is_probing() and @notices.is_empty() {
    open.turn
  } else {
    none
  }
}

// The read's device is sent one check with the same bit, and loses only that read's value.
spec fn follows_up(
  before: Master,
  after: Master,
  action: Action,
  asked: Size,
  entry: Size,
) -> Bool {
  action is :send(_)
    and after.exchange is some(open)
    and (open.turn.index, open.turn.job) == (asked, :follow_up(entry))
    and open.retries_left == 0
    and after.peers.size == before.peers.size
    and every index, was in before.peers {
      peer = after.peers[index]
      if index == asked {
        peer.presence == was.presence
          and has_same_sequence(peer, was)
          and has_same_watch(peer, was)
          and peer.schedule.has_lost_value(was.schedule, entry)
      } else {
        identical(peer, was)
      }
    }
}

// The turn's device is marked as offline and reported at once, and the others are left alone.
spec fn gives_up(before: Master, after: Master, action: Action, turn: Turn) -> Bool {
  after.exchange is none
    and after.peers.size == before.peers.size
    and every index, was in before.peers {
      peer = after.peers[index]
      if index == turn.index {
        action == :report(:offline(was.address))
          and after.notices.into_list() == was.last_outcomes(turn.job)
          and peer.presence is :offline
          and has_same_sequence(peer, was)
          and peer.watch == was.watch
          and peer.heard_at is none
          and peer.schedule.has_forgotten(was.schedule)
      } else {
        identical(peer, was)
      }
    }
}

// Accepting a reply

// Returns the job of a peer's that this reply answers: its open request, or else its probe.
spec fn Master.answered_by(self, reply: Reply, index: Int) -> Job? {
  if @exchange is some(open) and open.turn.index == index {
    return if reply.answers(open.request) { open.turn.job } else { none }
  }

  probe = try (try @peers.get(index)).unanswered_probe()
  if not reply.answers(probe) { return none }
  if probe.body is :reset { :reset } else { :check }
}

// The reply is reported and its device's bit flips. The other devices are left alone, and so is an
// open request to one of them. A device loses its queue only by a restart, after this cycle's reset
// or with a command that has waited through a reset.
spec fn accepts(before: Master, after: Master, asked: Int, job: Job, reply: Reply) -> Bool {
  after.exchange == (if before.exchange?.turn.index == asked { none } else { before.exchange })
    and after.peers.size == before.peers.size
    and every index, was in before.peers {
      peer = after.peers[index]
      if index == asked {
        greeting = if was.presence is :online { [] } else { [Notice.online(was.address)] }
        drops_queue = reply.body is :restarted
          and (was.recovery.was_reset_this_cycle or was.has_command_from_before_reset())
        dropped = if drops_queue { was.queued_outcomes() } else { [] }
        after.notices.into_list()
            == before.notices.into_list() + greeting + notices_of(was, job, reply) + dropped
          and peer.address == was.address
          and peer.presence is :online
          and peer.bit != was.bit
          and peer.recovery.needs_reset == (reply.body is :restarted)
          and peer.has_events == reply.has_events
          and if drops_queue {
            peer.commands.is_empty()
          } else {
            identical(peer.commands, was.commands)
          }
      } else {
        identical(peer, was)
      }
    }
}

spec fn notices_of(peer: Peer, job: Job, reply: Reply) -> [Notice] {
  from = reply.address
  match (job, point_of(peer, job), reply.body) {
    (:command(id), _, :answer(:done(bytes))) => [:outcome(from, id, :done(bytes))]
    (:command(id), _, :answer(:refused(reason))) => [:outcome(from, id, :refused(reason))]
    (:command(id), _, :restarted) => [:restarted(from), :outcome(from, id, :unknown)]
    (_, _, :restarted) => [:restarted(from)]
    (:read(_), some(point), :answer(answer)) => [:reading(from, point, answer)]
    (:follow_up(_), some(point), :idle) => [:no_answer(from, point)]
    (:follow_up(_), some(point), :event(event)) => [:no_answer(from, point), :event(from, event)]
    (_, _, :event(event)) => [:event(from, event)]
    else => []
  }
}

spec fn point_of(peer: Peer, job: Job) -> Point? {
  (:read(index) | :follow_up(index)) = job else return none
  peer.schedule.entries.get(index)?.point
}

// What's left alone

spec fn learns_nothing(before: Master, after: Master) -> Bool {
  after.peers.size == before.peers.size and every index, was in before.peers {
    peer = after.peers[index]
    peer.presence == was.presence
      and has_same_sequence(peer, was)
      and has_same_watch(peer, was)
      and peer.schedule.has_same_values(was.schedule)
  }
}

spec fn has_same_sequence(peer: Peer, was: Peer) -> Bool {
  peer.address == was.address
    and peer.bit == was.bit
    and peer.recovery.needs_reset == was.recovery.needs_reset
}

spec fn has_same_watch(peer: Peer, was: Peer) -> Bool {
  peer.watch == was.watch and peer.heard_at == was.heard_at
}

// No notice or command is lost, made up or moved, and the oldest notice is reported first.
spec fn loses_nothing(before: Master, after: Master, action: Action) -> Bool {
  are_notices_kept = if action is :report(oldest) {
    before.notices.into_list() == [oldest] + after.notices.into_list()
  } else {
    before.notices.is_empty() and after.notices.is_empty()
  }

  are_notices_kept
    and every index in 0..before.peers.size { after.unfinished(index) == before.unfinished(index) }
}

// Returns a peer's commands that have no outcome yet, oldest first.
internal spec fn Master.unfinished(self, index: Int) -> [Command] {
  peer = @peers.get(index) else return []
  queued = peer.commands.into_list()
  if @open_command(index) is some(open) { [open] + queued } else { queued }
}

internal spec fn Master.open_command(self, index: Int) -> Command? {
  open = try @exchange
  :command(id) = open.turn.job else return none
  :task(:command(bytes)) = open.request.body else return none
  if open.turn.index == index { Command { id, bytes } } else { none }
}
