# Notes

## Open questions
None.

## Rules that must always hold
1. Only one exchange is open on the link at a time. Nothing interrupts a request, its retries or the
   check after a read.
2. A command never runs twice. A retry carries the same bit and gets the saved reply.
3. No event is lost, repeated or reordered while both ends keep running. A device drops an event
   only after the next request confirms it.
4. A cycle sends offline devices at most `probes_per_cycle` polls in all, and at most one each.
   Within that, every offline device is probed in the end, whatever the user asks for, and one that
   the user asks for gets its probe unless it comes back first.
5. A device is never called fresh on old values, on values from before it was found to have restarted
   or gone offline, or while a point's latest read went unanswered. Nor is a watched device that was
   last heard more than three `watch` periods ago.
6. However busy or broken the devices are, however often they restart, and however many timed polls
   are asked for, every cycle ends, and every accepted command ends with exactly one outcome, which is
   true. No device shuts out another's polls, timed or not, and one that's waiting for a reset takes
   only its own turn from others' commands and events.
7. A device that answers its checks within `timeout` is never reported offline because of a read.
8. While a timed poll is due, the link is never left idle, and no poll of the cycle starts unless
   `timed_burst` timed polls have gone since the last one.

Rules 2, 3 and 6 hold however late a reply comes. They need a link that doesn't reorder frames, and a
new master has to wait until the old one's frames have gone.

## Other rules that a user would notice
- The allotment of polls is for all offline devices together, and each gets at most one in a cycle.
- A probe keeps the bit of the request that went unanswered, since a flipped bit would confirm an
  event that the master may never have received.
- A full read is every read that the user listed for the device.
- The frames are this package's own. They have no session number and no counter.
- A device's unconfirmed events are lost if it restarts. It can save `device.events` and raise them
  again, and then the master may get the oldest one twice.
- A new master gets any event that the old one received but hadn't yet confirmed.
- A request that finds its device restarted isn't sent again. If it's a command, its outcome is
  `:unknown`, even on the first try.
- A restart ends a device's whole queue as `:not_sent` if it's found in a cycle that has already sent
  the device a reset, or if any command in the queue was there at the first try of its latest reset.
  Those outcomes come in order, after `:restarted` and any open command's `:unknown`. New commands
  are still accepted. After any other restart, the queue goes out after the reset, and doesn't wait
  for the full read.
- When a device goes offline, its queued commands end as `:not_sent`.
- A device's commands go out in order, and alternate with the collection of its events.
- A probe has one try. It gets a saved event, but not the saved reply to a read, a command or a reset.
- A late reply to a probe leaves another device's open request its deadline and retries. Until its
  first probe, an offline device's frames are ignored.
- An event may be of any size. If it takes longer than all its tries, its device goes offline, and it
  arrives as the reply to a probe.
- A device's first reset isn't urgent, and nor is one that's sent as a probe. Both count as that
  cycle's reset. A requested probe may repeat an unanswered reset without waiting ten `timeout`s.
- A reset that's waiting out its ten `timeout`s doesn't hold back the start of a cycle.
- Ordinary reads that a restart has left to the next cycle wait for it even if their device goes
  offline and comes back meanwhile.
- An ordinary read happens in the first cycle that starts once its period has passed, unless an
  unanswered ordinary read puts it off. Missed cycles aren't made up. Its period is refused if it's
  shorter than `cycle_time`, as is an address or a device's point that's listed twice.
- A read counts as unanswered from when its last try times out, so its device isn't fresh while the
  check that follows is open. That check isn't a probe, and no other kind of request gets one.
- That check has one try, so a device that's slower than `timeout` does go offline at a silent point.
- An unanswered read that ended a cycle's reads doesn't put off the full read after a restart.
- A value's age counts from the first try of its request.
- A device with no reads and no `watch` is fresh from its reset until it goes offline or is found to
  have restarted.

## Timed polls
- A timed read falls due one period after the first try of its latest read, and at once when its
  device is reset or comes back. Missed ones aren't made up.
- An unanswered timed read puts off no other read. Its point is then an ordinary read until it gives
  a value or a refusal, or its device restarts or goes offline.
- That point doesn't go last among the ordinary reads. So if it's still silent at its first ordinary
  read, it may put off the reads after it, once.
- While it's an ordinary read, it counts as one for where reads start after a restart or going offline.
- That first ordinary read is in the first cycle that starts a period or more after the unanswered
  read's first try.
- A device was last heard at the first try of the latest request that it answered, other than a probe
  or the check after a read. A reset that's sent as a probe doesn't count either.
- A watched device is due a check one `watch` after it was last heard. If it hasn't been heard since
  going offline, the check is due at once, and it's `:initializing`.
- Only a device that's online and has been reset gets timed polls. They never interrupt an open
  request, and they stand in for the cycle's short check.
- Urgent work goes first, for up to `urgent_burst` turns ahead of each timed poll or poll of the cycle.
- After `timed_burst` timed polls, one poll of the cycle goes, if any is owed. The count starts again
  at each poll of the cycle and when the link falls idle, but not when a cycle starts.
- Devices take turns at timed polls. Within a device, the read that fell due earliest goes first, with
  ties in list order, and the check goes only if no timed read is due.
- Among the cycle's polls, resets of devices that are listed with a watch or a timed read go first, in
  list order. A reset that's sent as a usual probe stays last. One that goes because the urgent burst
  is used up is a poll of the cycle, for both bursts.

## Requested probes
- A requested probe is a poll of the cycle, for both bursts and for rule 8, and goes ahead of the
  cycle's other polls. It doesn't hold back the start of a cycle, and then counts against the new one.
- It may go in the cycle in which its device went offline, though a usual probe may not.
- It doesn't change whose turn is next at the usual probes. But any that go later in that cycle pass
  over its device, which has had its one probe.
- A device that has to wait for a usual probe still does if it comes back and goes offline again.
- A request that has lapsed stays so, even if its device goes offline again.
