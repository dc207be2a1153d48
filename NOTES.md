# Notes

## Open questions
None.

## Rules that must always hold
1. Only one exchange is open on the link at a time. Nothing interrupts a request, its retries or the
   check after a read.
2. A command never runs twice. A retry carries the same bit and gets the saved reply.
3. No event is lost, repeated or reordered while both ends keep running. A device drops an event
   only after the next request confirms it.
4. A cycle sends offline devices at most `probes_per_cycle` polls in all, and at most one each.
   Within that, every offline device is probed in the end, whatever the user asks for, and one that
   the user asks for gets its probe unless it comes back first.
5. A device is never called fresh on old values, on values from before it was found to have
   restarted or gone offline, or while a point's latest read went unanswered. Nor is a watched
   device that was last heard more than three `watch` periods ago.
6. However busy or broken the devices are, however often they restart, and however many timed polls
   are asked for, every cycle ends, and every accepted command ends with exactly one outcome, which
   is true. No device shuts out another's polls, timed or not, and one that's waiting for a reset
   takes only its own turn from others' commands and events.
7. A device that answers its checks within `timeout` is never reported offline because of a read.
8. While a timed poll is due, the link is never left idle, and no poll of the cycle starts unless
   `timed_burst` timed polls have gone since the last one.

Rules 2, 3 and 6 hold however late a reply comes, on a link that keeps to README.md's first warning.

## Other rules that a user would notice
### Commands and events
- A device's commands go out in order, and alternate with the collection of its events.
- When a device goes offline, its queued commands end as `:not_sent`.
- An event that takes longer than all its tries takes its device offline, and arrives as the reply
  to a probe if frames don't collide.
- A device's unconfirmed events are lost if it restarts. It can save `device.events` and raise them
  again, and then the master may get the oldest one twice.
- A new master gets any event that the old one received but hadn't yet confirmed.

### Ordinary reads, which are those that aren't timed
- A read happens in the first cycle that starts once its period has passed. Missed ones aren't made
  up.
- If a device answers the check after a read, and hasn't restarted, the read gives `:no_answer` and
  waits for its next period. The device's remaining reads are put off to the next cycle.
- That check has the read's bit. It isn't a probe, and no other kind of request gets one.
- Each cycle goes round a device's list from the same place. An unanswered read moves that to the
  point after it. A restart or going offline moves it to the point after the latest ordinary read
  that was sent, answered or not.

### Status
- A value's age counts from the first try of its request.
- A read counts as unanswered from when its last try times out, so its device isn't fresh while the
  check that follows is open.
- A device was last heard at the first try of the latest request that it answered, other than a
  probe or the check after a read. Going offline makes it unheard.

### Restarts
- A request that finds its device restarted isn't sent again. If it's a command, its outcome is
  `:unknown`, even on the first try.
- The reset takes its device's turn at urgent work. The device's commands, events and timed polls
  wait only for that, and not for the full read.
- If this cycle has already sent the device a reset, the new one waits until ten `timeout`s after
  the latest one's first try, or for the next cycle if that's sooner. It doesn't hold that cycle
  back.
- After such a restart, the device's ordinary reads wait for the next cycle, even if it goes offline
  and comes back meanwhile. After any other they don't, even if an unanswered read had put them off.
- A restart ends a device's whole queue as `:not_sent` exactly when it's found in a cycle that has
  already sent the device a reset, or a command in the queue was there at the first try of its
  latest reset. Those outcomes follow `:restarted` and any open command's `:unknown`.
- A device's first reset isn't urgent, and nor is one that's sent as a probe. Both count as that
  cycle's reset. A requested probe may repeat an unanswered reset without waiting ten `timeout`s.
- Among the cycle's polls, resets of devices that are listed with a watch or a timed read go first
  after any requested probes, in list order. A reset that's sent as a usual probe stays last. One
  that goes because the urgent burst is used up is a poll of the cycle, for both bursts.

### Timed polls
- Only a device that's online and has been reset gets timed polls. They go during and between
  cycles, and stand in for the cycle's check.
- A timed read falls due one period after the first try of its latest read, and at once when its
  device is reset or comes back. Missed ones aren't made up.
- A watched device that's unheard is due its check at once.
- A device's timed reads that fell due together go in list order, and its check goes only if none is
  due.
- An unanswered timed read puts off no other read. Its point is then an ordinary read until it gives
  a value or a refusal, or its device restarts or goes offline.
- Its first ordinary read is in the first cycle that starts a period or more after the unanswered
  read's first try. It doesn't go last there, so if it's still silent it may put off the reads after
  it, once. Its ordinary reads count for where reads start after a restart or going offline.
- The count for `timed_burst` starts again at each poll of the cycle and when the link falls idle,
  but not when a cycle starts.

### Probes
- A probe is a check, or a reset if the device needs one. It keeps the bit of the request that went
  unanswered, since a flipped bit would confirm an event that the master may never have received.
- A probe gets a saved event, but not the saved reply to a read, a command or a reset. An unanswered
  one brings no notice.
- Until its first probe, an offline device's frames are ignored. A late reply to a probe leaves
  another device's open request its deadline and retries.
- Usual probes pass over a device that this cycle has sent any request. A requested probe may go in
  the cycle in which its device went offline.
- A requested probe is a poll of the cycle, for both bursts and for rule 8. It doesn't change whose
  turn is next at the usual probes. Nor does it hold back the start of a cycle, and it then counts
  against the new one.
- A request that's waiting for a usual probe, or whose device has had this cycle's probe, holds up
  no other. A device that has to wait for a usual probe still does if it comes back and goes offline
  again.
- Asking for a device that's already waiting changes nothing. A request made while the device's
  probe is open waits like any other.
- A request is over once its device is sent a probe of either kind, answered or not, or comes back.
  Going offline again doesn't renew it.
