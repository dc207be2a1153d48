// What the master has to remember to get a device going again after a restart.
//
// 1. A reply says that the device has restarted (`note_restart`). That may end its queued commands
//    (`should_end_queue`), and leave its ordinary reads to the next cycle (`are_reads_held`).
// 2. It's sent a reset (`begin_reset`), once any pause after the last one is over.
// 3. It answers (`finish_reset`), and can be sent other requests again.
import ./notice { CommandId }

// Within a cycle, a device's resets are this far apart, so that they can't fill the link.
const timeouts_between_resets = 10

internal type Recovery {
  // A new master resets every device, since it doesn't know which bit each expects.
  internal readonly needs_reset: Bool = true,
  // This starts as true so that no reset is owed before the first cycle.
  internal readonly was_reset_this_cycle: Bool = true,
  // The earliest that this cycle may send another reset, unless it's a probe.
  internal readonly next_reset_at: MonotonicTime = MonotonicTime.distant_past(),
  // The newest command that was queued at the first try of the latest reset.
  internal readonly newest_at_reset: CommandId? = none,
  // After a restart that follows this cycle's reset, ordinary reads wait, so that the cycle ends.
  internal readonly are_reads_held: Bool = false,
}

internal fn Recovery.new() -> Recovery { Recovery {} }

internal fn Recovery.note_restart(edit self) {
  @needs_reset = true
  @are_reads_held = @was_reset_this_cycle
}

// Whether a restart that's found now ends a queue whose first command is `oldest`. A device that
// kept restarting could otherwise keep its queue waiting for ever.
internal fn Recovery.should_end_queue(self, oldest: CommandId) -> Bool {
  @was_reset_this_cycle or (@newest_at_reset is some(newest) and Int(oldest) <= Int(newest))
}

// A cycle owes each device only one reset, so that it ends even if one keeps restarting.
internal fn Recovery.is_reset_owed(self) -> Bool { @needs_reset and not @was_reset_this_cycle }

// Notes the first try of a reset.
internal fn Recovery.begin_reset(
  edit self,
  newest_queued: CommandId?,
  now: MonotonicTime,
  timeout: Duration,
) {
  @was_reset_this_cycle = true
  @next_reset_at = now + timeout * timeouts_between_resets
  @newest_at_reset = newest_queued
}

internal fn Recovery.finish_reset(edit self) { @needs_reset = false }

internal fn Recovery.start_cycle(edit self) {
  @was_reset_this_cycle = false
  @next_reset_at = MonotonicTime.distant_past()
  @are_reads_held = false
}
