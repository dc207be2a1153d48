// Terms for how a device's resets are recorded and spaced.
part of master

// A device counts as reset in this cycle from when it's sent a reset until the next cycle starts.
// That reset's first try marks the end of its queue, and starts the ten timeouts before another.
spec fn remembers_resets(
  before: Master,
  after: Master,
  action: Action,
  now: MonotonicTime,
) -> Bool {
  every index, was in before.peers {
    is_reset_now = started_turn(before, after, action) is some(turn)
      and turn.index == index
      and turn.job is :reset
    expected = if is_reset_now {
      (true, now + before.options.timeout * 10, was.commands.last()?.id)
    } else if after.cycle != before.cycle {
      (false, MonotonicTime.distant_past(), was.recovery.newest_at_reset)
    } else {
      (was.recovery.was_reset_this_cycle, was.recovery.next_reset_at, was.recovery.newest_at_reset)
    }

    after.peers.get(index) is some(peer)
      and (
        peer.recovery.was_reset_this_cycle,
        peer.recovery.next_reset_at,
        peer.recovery.newest_at_reset,
      ) == expected
  }
}

// A cycle that has sent an online device a reset sends it no other until `next_reset_at`.
spec fn spaces_resets(before: Master, after: Master, action: Action, now: MonotonicTime) -> Bool {
  if started_turn(before, after, action) is some(Turn { index, job: :reset, .. })
      and before.peers.get(index) is some(was)
      and was.presence is :online
      and was.recovery.was_reset_this_cycle {
    after.cycle != before.cycle or now >= was.recovery.next_reset_at
  }
}
