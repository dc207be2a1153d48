# Reviews
Each review describes the program as it was then. The bug and gaps 2, 3, 4, 6, 9 and 10 have since
been dealt with, within the limits that README.md gives. The owner has settled the other gaps as the
program behaves.

## 2027-01-08, after requested probes
One bug was found, and none in requested probes themselves.

### What was tried
All of it went through the public calls, from a separate program that added the package.
- The README's example, the text of each error, no devices, addresses 0 and 255, and the largest
  periods and options.
- 20,000 random runs (31 million requests) with lost, repeated and late frames, pulled cables, silent
  points, restarts, timed polls and requested probes. No command ran twice, no outcome was false, no
  event was repeated or, without a restart, lost. Probes kept to their order and allotment, timed reads
  were never early or slept through, and every device was fresh once the link was mended.
- Size: a cycle of 256 devices with 65,536 points each took 15 s, and a million queued commands and
  events took 0.2 s. Frames of 10 MB were no trouble.
- The gaps that README.md and NOTES.md name, which are below.

In the cases below, times are in ms, each reply takes 10 ms, and options are the defaults unless
given. A *long list* is 2,300 ordinary points with periods of 1 s, so a cycle takes about 23 s.

### Bug: one device's second restart holds up everyone's commands and alarms for a whole cycle
**Input.** List device 1 with a long list, device 3 with no points and a `watch` of 200 ms, and device
2 with no points, in that order.
1. At 30000 device 2 restarts and raises an event, and two commands are submitted for it.
2. It's sent its reset at 48460, and replies. At 48465 it restarts again, which is reported at 48480.
3. At 49000 a command is submitted for device 1, and device 3 raises an event.

**Right answer.** The command should go at about 49000, and the event be reported within a `watch`.
Without the second restart, those happen at 49000 and 49030. README.md says that commands and event
collections go first, then timed polls, and then the cycle's polls. NOTES.md lets device 2's one reset
go ahead of urgent work, but an owner wouldn't take that to mean all of another device's ordinary reads.

**What it did.** It sent the command at 72700 and reported the event at 72720, 23.7 s late, after some
2,250 ordinary reads of device 1. Device 3 answered its check every 200 ms meanwhile, with its flag
set, and was `:fresh` when asked at 60000. Nothing warned of the delay. The timing is narrow, since the
second restart has to be found in a later cycle than the reset, with a command still queued.

### For the owner to decide
README.md or NOTES.md allows each of these, but each could hurt a user.
1. **A requested probe can still take as long as the wait that the ticket set out to end,** since it
   counts against `probes_per_cycle`.
   - Beside a long list, three devices that were plugged in and asked for at 25000 came online at 25010,
     46930 and 69950.
   - Asking for one at 24000, just before plugging it in, and again at 25000, brought it back at 46420.
   - With a `cycle_time` of 60 s, a request at 61000 waited until 120000, on an idle link.
2. **Asking during a usual probe succeeds and does nothing.** With 32 devices offline, device 1 was
   probed at 9600, and was plugged in and asked for at 9650. Its next probe was at 41600.
3. **Asking for a dead device once a cycle shuts out the other offline devices.** One that had been
   plugged back in got no probe in 10 minutes.
4. **A slow device with one silent point never gives its later points.** With replies of 120 ms and
   point 2 of 5 silent, it went offline 60 times in a minute, and point 3 was never read. So did a
   quick device whose point 2 takes 450 ms to answer.
5. **Silent points slow a device's good ones.** With 20 silent points and one good one, all with
   periods of 1 s, the good one was read every 20 s.
6. **A restarted device can wait most of a cycle for its reset, with its commands and events.**
   - Listed after a long list, a device that had lost power answered its requested probe at 48010, but
     wasn't reset until 69440. A command from 48100 went at 69450.
   - A watched device that restarted and raised an event at 500, in the cycle of its first reset, had
     the event reported at 23070.

A link that reorders frames did make a command run twice, as README.md warns. The owner has already
settled that.

## 2027-01-08, a second look
No new bug was found. The code hasn't changed, so the bug and the six gaps above still stand.

### What was tried
All of it went through the public calls, from a separate program, where the review above didn't look.
- The tickets' promises that nothing else changes. In 5,000 random runs each, the master ran in step
  with the versions from before timed polls and before requested probes. With the newer features
  unused, every frame, notice and wait was the same.
- Those runs and 5,000 more (30 million requests) had a bad link, an echo of each request, a driver that
  stalls, clock jumps of days, and devices that raise their saved events again after a restart. The
  last 5,000 also had requested probes, and 13,000 takeovers by a new master. No command ran twice, no
  outcome or reading was false, and no event was lost. Retries were counted right, and in the runs
  without requests the usual probes kept to their round.
- Devices and wires that the tests' rig doesn't have: a read that crashes its device, a device that
  handles one frame at a time, and a wire on which frames collide. The results are below.
- 65,536 timed reads that all tie, with a restart in each of 600 cycles, took 0.3 s. Asking for the
  status after each of 65,536 reads took 2 s in all. The order of the list hardly changed any device's
  share of timed polls.
- The demo, and `stet release` of a program made of the README's example, which needed no grant.

### For the owner to decide
README.md, NOTES.md or a ticket allows each of these, but each could hurt a user. Times, replies and
options are as above, and periods are 1 s unless given.

7. **One busy device and one watch can slow every cycle ninefold,** since the two bursts multiply: up
   to 72 urgent turns go ahead of each poll of the cycle. Each reply takes 30 ms, device 1 always has
   an event, device 2 has 50 points with periods of 10 s, and device 3 has no points.
   - With no watch, each point was read every 14 s, and device 2 stayed fresh.
   - With a `watch` of 200 ms on device 3, each was read every 122 s, and device 2 was never fresh in
     the five minutes that were sampled. With the watch and no events, it was every 11 s.
8. **On a wire where frames collide, one long event can keep its device offline for good.** NOTES.md
   says that an event may be of any size, but README.md says that `timeout` has to cover it. Device 1
   has one point and, at 500, an event that takes 450 ms to send. Device 2 has a `watch` of 200 ms. A
   request that's sent during a reply destroys both.
   - Device 2's checks ran into every reply to a probe. In 10 minutes the event never came, device 1
     stayed offline, and the healthy device 2 went offline 299 times.
   - Without the watch, or without collisions, the event came at 2460. But even without collisions, 100
     such events in a row left device 1 unread for 100 s.
9. **A device that fails partway through its list never gives its later points,** since each full read
   starts from the first.
   - One that crashes and restarts when point 2 of 5 is read was crashed 60 times in a minute. Point 3
     was never read, and no notice named point 2.
   - One with 2,300 points, whose cable drops out for 500 ms every 20 s, gave point 1 thirty times in
     10 minutes, and points 2,000 and 2,300 never.
   - One with 3 points that takes 120 ms over each frame in turn, including retries, fell further behind
     at each request. It went offline 60 times in a minute, and gave only point 1.
10. **A long `cycle_time` makes gap 6 as long, even on an idle link.** With one of 1 h, a lone watched
    device restarted and raised an event at 5000. The event was reported at 3600030, and a command
    that was accepted at 6000 ran at 3600010, when it might no longer be wanted.
11. **One refusal costs a whole period.** A device that refused a point for its first 500 ms, as if
    warming up, was stale for the point's whole period of 1 h. No call asks for a read sooner.
12. **A slow command takes its device offline, though it succeeds.** One that took 350 ms, sent at 500,
    ended as `:unknown` at 800, and the next in the queue as `:not_sent`. Its answer came at 850, and
    was ignored. `timeout` and `retries` can only be raised for the whole link.
