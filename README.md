# polling

Both ends of a link on which devices speak only when spoken to, such as an RS-485 bus. A `Master`
reads its devices periodically, sends commands, collects their events, and brings back those that
go silent or restart. A `Device` recognizes retries, and holds each event until it's confirmed.

The package does no input or output. You pass in frames and clock readings, and it says what to
send. Add it to a program with `stet add PATH/TO/THIS/FOLDER plant/polling`.

```stet
import plant/polling { Device, Listing, Master, Read }
import tasks

fn main() {
  var master = Master.new([Listing { address: 7, reads: [Read { point: 1, period: 5s }] }])
  _ = master.submit(7, copy "open valve".bytes)

  // This would be at the other end of the wire.
  var device = Device.new(7, event_capacity: 16)
  device.raise(copy "door open".bytes)

  while master.cycle < 2 {
    match master.next(Clock.monotonic()) {
      // On a real link, write the frame to it.
      :send(frame) => {
        reply = device.receive(frame, task => match task {
          :read(_) => :done([21])
          :command(_) => :done([])
        })

        if reply is some(bytes) { master.receive(bytes) }
      }
      :report(notice) => Console.print("{notice}")
      // On a real link, wait for a frame until then, and pass it to `master.receive`.
      :wait(until) => if tasks.sleep(until - Clock.monotonic()) is not :woke { return }
    }
  }

  Console.print("fresh: {master.status(7, Clock.monotonic()) == :fresh}")
}
```

demo/main.stet is a longer story, with a lost reply, a pulled cable and a restart.

## The calls
| Call | What it does |
|-|-|
| `Master.new(listings, options)` | Lists the devices, with their periodic reads and any watches. |
| `master.next(now)` | Returns `:send(frame)`, `:report(notice)` or `:wait(until)`. Call it again after each, and after `receive`, `submit` or `request_probe`. |
| `master.receive(frame)` | Takes a frame from the link. It ignores all but the reply to the open request or to a probe, and returns whether it accepted it. |
| `master.submit(address, bytes)` | Queues a command and returns its id. It fails if the device is offline or isn't listed. |
| `master.request_probe(address)` | Asks for an offline device to be probed out of turn. It fails if the device isn't offline or isn't listed. |
| `master.status(address, now)` | Returns `:initializing`, `:fresh`, `:stale` or `:offline`. It counts readings that `next` has yet to report, so take those first. |
| `Device.new(address, event_capacity)` | Makes a device that has just started. |
| `device.receive(frame, perform)` | Returns the frame to send back, if any. It calls `perform` for each new read or command. |
| `device.raise(bytes)` | Queues an event. It fails if the queue is full. |

A notice is a `:reading`, a read's `:no_answer`, an `:event`, a command's `:outcome`, `:online`,
`:offline` or `:restarted`. A command ends as `:done`, `:refused`, `:not_sent` or `:unknown`. The last
means that the device went offline or restarted before it answered, so the command may have run.

| Option | Default | Meaning |
|-|-|-|
| `timeout` | 100ms | How long to wait for a reply. It has to cover sending the longest request and its reply. |
| `retries` | 2 | How often an unanswered request is sent again. |
| `cycle_time` | 1s | The least time between the starts of two cycles. |
| `probes_per_cycle` | 1 | The polls that a cycle allots to all offline devices together, including requested probes. |
| `urgent_burst` | 8 | How many commands, event collections and resets after a restart may go ahead of each timed poll or poll of the cycle. |
| `timed_burst` | 8 | How many timed polls may go ahead of each poll of the cycle. |

In each cycle, every device that isn't offline gets its reads that are due, or else a short check,
and then offline devices are probed. Every reply has a flag that says whether events are waiting.
A device that restarts or comes back gets all its reads again before it's `:fresh`. It's `:stale`
while a point's latest read was refused or unanswered, or a value is older than its `max_age`, which
is three periods by default.

A device goes offline when a request's last try times out, unless that's a read. Then it's at once
sent one check with the same bit, and goes offline only if that times out too. If it replies, and
hasn't restarted, the read is reported as `:no_answer` and waits for its next period. The device's
remaining reads are put off to the next cycle. From then on its reads go round its list, starting
after its latest unanswered point.

After a device restarts or goes offline, its ordinary reads start after the latest one that it was
sent, answered or not, so one that fails partway still gives its later points. Later cycles start at
the same place, until an unanswered read, a restart or going offline moves it. The master can't know
which read did the harm, so **a timed read that crashes its device can still shut out its other reads,
and a crash just after an answer can cost the following point.**

A probe holds the link for one `timeout` at most, but its reply brings the device back however late
it arrives. So pass in every frame, even while no request is open.

## Restarts
When a device is found to have restarted, its reset is *urgent work*, like commands and event
collections, and takes that device's turn among them. Its commands, events and timed polls wait only
for the reset.

If this cycle has already sent the device a reset, the new one waits until ten `timeout`s after the
latest one's first try, or for the next cycle if that's sooner. The device's ordinary reads wait for
the next cycle, so if it has any, it's `:initializing` until then.

Such a restart ends the device's queued commands as `:not_sent`. So does any restart, if one of them
was already queued at the first try of the device's latest reset.

## Requested probes
When you plug a device back in, call `master.request_probe(address)`. Its probe then waits for neither
its turn among the offline devices nor the cycle's resets, reads and checks. Urgent work and
timed polls still go first, within their bursts. If there's no reply, nothing is
reported, and the request is over.

**A requested probe counts against `probes_per_cycle`.** If this cycle has used those up, or has
already probed that device, it waits for the start of a later cycle. With the default of 1, that's so
once the cycle's usual probe has gone.

**After a requested probe, its device gets no other until a usual probe has gone** to any device,
unless it was the only one offline. So the usual probes keep going round: if you keep asking for three
dead devices, at least every fourth probe is a usual one.

Requests go in the order that you made them, though one that's waiting for a usual probe, or whose
device has had this cycle's probe, holds up no other. Asking for a device that's already waiting
changes nothing. A request made while the device's probe is open waits like any other. A request
lapses if its device comes back first, and is over if the device's usual probe comes first.

## Timed polls
A cycle's polls wait for one another, so a device with many points holds up the rest. Timed polls keep
their own time, during and between cycles, and their periods may be shorter than `cycle_time`.

```stet
const meter = Listing { address: 2, reads: [Read { point: 1, period: 250ms, is_timed: true }] }
const alarm = Listing { address: 3, watch: 200ms }
```

**A timed read** falls due one period after the first try of its latest read, and at once when its
device is reset or comes back. If it goes unanswered, it puts off no other read, but its point is an
ordinary read until it gives a value or a refusal, or its device restarts or goes offline.

**A watched device** is due a check one `watch` after it was last heard, and is `:stale` after more
than three. It was last heard at the first try of the latest request that it answered, other than a
probe or the check after a read. Until it has been heard since going offline, it's `:initializing`.

Urgent work goes first, then timed polls, and then the cycle's polls, within the
limits of `urgent_burst` and `timed_burst`. Devices take turns at timed polls, and get them only when
they're online and have been reset, so their resets go first in a cycle. A timed poll stands in for
that cycle's short check. It never interrupts an open request, so another device's retries delay it.

## The link
It may lose, damage, repeat or delay frames. Your driver finds where each frame ends, for example by
a silence on the line, and passes in whole frames.

**The link must not reorder frames, and a new master must wait until the old one's frames have gone.**
Otherwise a command may run twice, or be reported as `:done` without having run.

A frame is the address, a control byte, a payload, and the little-endian CRC-32 of those three. In
the control byte, 0x80 is the alternating bit, 0x40 is a reply's flag, and the rest is the kind.

| Request | Payload | Replies |
|-|-|-|
| 0x01 reset | | 0x11 ready |
| 0x02 check, 0x03 collect | | 0x13 idle, or 0x14 and an event |
| 0x04 read | The point, as two little-endian bytes | 0x15 and the value, or 0x16 and why it's refused |
| 0x05 command | The command | 0x15 and the result, or 0x16 and why it's refused |

Until it has been reset, a device answers every other request with 0x12, restarted.

## What's proved
The proofs are about the public calls, for any options and any list of devices. `Master.new` refuses a
list exactly when it repeats an address or a device's point, or has a read that isn't timed and has a
period below `cycle_time`.

No proof says how long a cycle takes, or that it ends. The limits on waiting below count turns or
cycles, and a cycle with many reads can take far longer than `cycle_time`.

**Of the master, whatever frames and clock readings it's given:**

*Requests and replies*
- It sends nothing while a request is unanswered and its timeout hasn't passed. A retry is the same
  frame.
- It accepts a reply exactly when that fits the open request, or a probe that its device has been sent
  since it last went offline. To fit, it needs that request's address and bit, and a kind that's given
  above for it.
- An offline device comes back exactly when such a reply to a probe arrives, however late
  (proofs/probes.stet). Another device's open request keeps its deadline and retries.
- An unanswered read doesn't itself take a device offline, but is followed by one check with the same
  bit. If the device answers that in time, and hasn't restarted, the read gives `:no_answer` and the
  device stays online with its queued commands. The check has one try, so a device that's slower than
  `timeout` does go offline at a silent point.

*Status* (proofs/freshness.stet)
- A device is `:offline` from its `:offline` notice until it comes back.
- Otherwise it's `:initializing` until it has been reset and each of its points has been read. If it's
  found to have restarted, it needs both again, and if it goes offline, it needs the reads again. A
  watched device also has to have been heard since it last went offline.
- After that, it's `:fresh` exactly when each point's latest finished read gave a value that's within
  its `max_age` and, if it's watched, it was heard within the last three `watch` periods.

*Commands and restarts*
- A command is accepted exactly when its device is listed and isn't offline. It's then held until its
  one outcome is reported, and a device's outcomes come in order (proofs/outcomes.stet).
- The link isn't left idle while a command waits, unless its device is waiting for a reset.
- A restarted device's reset is urgent work at once, unless this cycle has already sent it one. Then
  it's urgent from ten `timeout`s after that one's first try, or from the next cycle, and isn't sent
  sooner.
- A restart ends a device's queued commands as `:not_sent` exactly when it's found in a cycle that has
  already sent that device a reset, or one of them was already queued at its latest reset. Telling
  which were queued then is only tested.
- Urgent work goes ahead of every poll until it has had `urgent_burst` turns in a row, and gets no
  more while there's a poll to send. Devices take turns at those, so one that's ready waits for
  fewer of the others' turns than there are devices (proofs/turns.stet).

*Probes*
- The frames sent to offline devices in a cycle never exceed `probes_per_cycle`, and none of those
  devices gets two. That includes requested probes.
- `request_probe` succeeds exactly when its device is listed and offline. It changes nothing if it
  fails, or if that device is already waiting.
- Otherwise the device is sent a new probe, unless it comes back first. That's by the next cycle, plus
  one cycle for each request that was ahead of it. Waiting for a usual probe adds at most one cycle
  for each listed device (proofs/requests.stet).
- While the cycle's allotment has room, requested probes go ahead of its other polls, oldest first,
  and the link isn't left idle. One that's waiting for a usual probe, or whose device has had this
  cycle's probe, is passed over.
- A requested probe never interrupts an open request, its retries or the check after a read.
- Nor does it move the master's place in the round of usual probes. Those go round the list, and pass
  over an offline device only if this cycle has sent it a request.
- Whatever you ask for, an offline device is probed within n × (n + 1) cycles of the last frame that
  it was sent, where n is the number of listed devices (proofs/probes.stet).

*Cycles and timed polls*
- A cycle starts as soon as `cycle_time` has passed since the last one started, the link is free, and
  the last one has no polls left, apart from requested probes. It never starts sooner, or before every
  device that isn't offline has been sent a request in the last one.
- A `:wait` lasts until the open request's timeout. With no request open, the master waits only if it
  has no poll to send, and then until the next cycle, timed poll or reset, whichever is soonest.
- While a timed poll is due, the link isn't left idle, and no poll of the cycle starts unless
  `timed_burst` timed polls have gone since the last one. After that many with no idle time between,
  the next poll is the cycle's, if it has one waiting.
- Devices take turns at timed polls, so one that's due waits for fewer of the others' turns than
  there are devices. It's then sent its timed read that fell due earliest, or its check if no read is
  due. The times at which timed reads fall due are only tested.

**Of a device:**
- It runs a command at most once however often it's retried, even if it restarts between tries. If it
  doesn't restart, a retry gets the same reply as the first try.
- Once it's reset, each new reply's flag says whether it holds events besides any in that reply. A new
  collection gets the oldest one.
- Unless it restarts, it drops an event only when a request with a new bit follows the reply that
  carried it.
- Whatever it has heard before, it answers a probe with a reply that the master accepts.

**Of the two together,** on a link that loses, damages, repeats and delays frames, while the device
restarts and goes offline, and whatever the other devices say (proofs/link.stet):
- A submitted command runs at most once. If it ends as `:done` or `:refused`, it ran and gave that
  answer. If it's `:not_sent`, it never runs, and if it's `:unknown`, it was sent
  (proofs/commands.stet). This proof knows a command by its bytes, so it leaves out one that has the
  same bytes as another for that device.
- A reading is what the device answered to that very request.
- The events reported are the ones raised, in order, with none skipped or repeated. A restart loses
  only those that hadn't reached the master (proofs/events.stet).

Those three start with a new master and a new device. They assume that frames aren't reordered, that
the checksum catches all damage, and that nothing else sends frames with the device's address.

**Of frames:** each request and reply reads back as it was written, and no bytes can crash the
decoders.

## What's only tested
- That things happen in the end: every cycle ends, and once a link is mended, every event and outcome
  arrives and every device is fresh again (tests/bad_link.tests). A device also comes back after
  either end has heard stray frames. Slow devices come back without holding up the others, and a
  command ends even while its device keeps restarting and the others are busy.
- That cycles and commands end however often devices restart (restarts.tests).
- Which reads a cycle owes a device, their order, and that each of them is sent or put off. That
  includes where they start after a restart or going offline, and when they wait for the next cycle.
- When a timed read falls due, when its point becomes an ordinary read and a timed one again, and that
  resets of devices with timed polls go first. Also that cycles and commands end even if timed polls
  fill the link (timed.tests). model.tests checks the order of all requests against a plain model.
- That cycles and commands end however often you ask for probes (requested.tests).
- How many retries a request gets, and the flag of a device that isn't yet reset.
- That a device's commands and events alternate.
- That commands with the same bytes each run once, unless they end as `:unknown` or `:not_sent`.
- That a new master can take over devices that are already running.
- The frames' exact bytes, that damaged ones are refused, and the text of notices and errors.

Indexes and counters in the master are checked at run time, as is the range of each option. A check
that failed would panic, and only the decoders are proved never to.
