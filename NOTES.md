# Notes

## Rules that must always hold
1. Only one exchange is open on the link at a time.
2. A command never runs twice. A retry carries the same bit and gets the saved reply.
3. No event is lost, repeated or reordered while both ends keep running. A device drops an event
   only after the next request confirms it.
4. Offline devices never take more than their allotted polls in a cycle.
5. A device is never called fresh on old values, or on values from before it was found to have
   restarted or gone offline, or while a point's latest read went unanswered.
6. Every command that's accepted ends with exactly one outcome, and that outcome is true.
7. No device, however busy or broken, keeps the others from being polled.
8. A device that answers its checks within `timeout` is never reported offline because of a read.

Rules 2, 3 and 6 hold however late a reply comes. They need a link that doesn't reorder frames, and a
new master has to wait until the old one's frames have gone.

## Other rules that a user would notice
- The allotment of polls is for all offline devices together, and each gets at most one in a cycle.
- A probe keeps the bit of the request that went unanswered, since a flipped bit would confirm an
  event that the master may never have received.
- A full read is every read that the user listed for the device.
- The frames are this package's own. They have no session number and no counter.
- A device's unconfirmed events are lost if it restarts. It can save `device.events` and raise them
  again, and then the master may get the oldest one twice.
- A new master gets any event that the old one received but hadn't yet confirmed.
- A request that finds its device restarted isn't sent again. If it's a command, its outcome is
  `:unknown`, even on the first try.
- If a device is found to have restarted in a cycle that has already sent it a reset, its queued
  commands end as `:not_sent`, in order, after `:restarted` and any open command's `:unknown`. New
  commands are still accepted. After any other restart, the queue goes out after the reset, and
  doesn't wait for the full read.
- If a command has waited through one reset and its device is owed another, no urgent work goes
  ahead of that one. Otherwise the command could miss its turn in every cycle.
- When a device goes offline, its queued commands end as `:not_sent`.
- A device's commands go out in order, and alternate with the collection of its events.
- A probe has one try. It gets a saved event, but not the saved reply to a read, a command or a reset.
- A late reply to a probe leaves another device's open request its deadline and retries. Until its
  first probe, an offline device's frames are ignored.
- An event may be of any size. If it takes longer than all its tries, its device goes offline, and it
  arrives as the reply to a probe.
- A device is reset at most once in a cycle. If it restarts again, it waits for the next.
- A read happens in the first cycle that starts once its period has passed, unless an unanswered read
  puts it off. Missed cycles aren't made up. A period that's shorter than `cycle_time` is refused, as
  is an address or a device's point that's listed twice.
- A read counts as unanswered from when its last try times out, so its device isn't fresh while the
  check that follows is open. That check isn't a probe, and no other kind of request gets one.
- That check has one try, so a device that's slower than `timeout` does go offline at a silent point.
- A restart's full read takes place even if an unanswered read had ended that cycle's reads.
- A value's age counts from the first try of its request.
- A device with no reads is fresh from its reset until it goes offline or is found to have restarted.
