# polling

This package runs both ends of a link on which devices speak only when spoken to, such as an RS-485
bus. A `Master` reads its devices' values, sends them commands, collects their events, and brings
back those that go silent or restart. A `Device` recognizes a retry, so that no command runs twice,
and holds each event until the master has confirmed it.

The package does no input or output. You pass in frames and clock readings, and it says what to
send.

## A first program
Make a program with `stet new pump tool empty`. In its folder, run
`stet add PATH/TO/THIS/FOLDER plant/polling`, and put this in src/main.stet:

```stet
import plant/polling { Device, Listing, Master, Read }
import tasks

fn main() {
  var master = Master.new([Listing { address: 7, reads: [Read { point: 1, period: 5s }] }])
  _ = master.submit(7, copy "open valve".bytes)

  // This would be at the other end of the wire.
  var device = Device.new(7, event_capacity: 16)
  device.raise(copy "door open".bytes)

  while master.cycle < 2 {
    match master.next(Clock.monotonic()) {
      // On a real link, write the frame to it.
      :send(frame) => {
        reply = device.receive(frame, task => match task {
          :read(_) => :done([0x15])
          :command(_) => :done([])
        })

        if reply is some(bytes) { master.receive(bytes) }
      }
      :report(notice) => Console.print("{notice}")
      // On a real link, wait for a frame until then, and pass it to `master.receive`.
      :wait(until) => if tasks.sleep(until - Clock.monotonic()) is not :woke { return }
    }
  }

  Console.print("fresh: {master.status(7, Clock.monotonic()) == :fresh}")
}
```

`stet run` prints the master's notices, with their bytes in hex:

```text
device 7 is online
device 7, command 0: done []
device 7, event: [646f6f72206f70656e]
device 7, point 1: [15]
fresh: true
```

demo/main.stet is a longer story, with a lost reply, a pulled cable and a restart.

## How it works
The master has one request open at a time, and retries it if no reply comes. A *read* asks for the
value of a *point*, such as a temperature. Every reply has a flag that says whether events are
waiting, and a *check* is a short request that asks only for that flag.

The master works in rounds called *cycles*. In each, every device that isn't offline gets its reads
that are due, or else a check.

A device goes offline when a request's last try times out. After a read, it first gets one check,
and if it answers that, only the read is lost. A *probe* is a single try at reaching an offline
device, and its reply brings the device back, however late it comes. Offline devices take turns at
the *usual* probes, which end each cycle. When you plug one back in, you can *request* a probe for
it, which goes ahead of the cycle's other polls.

A device that has just started does nothing until the master sends it a *reset*. After a restart, or
after being offline, all its points are read again.

*Timed polls* keep their own time, so they needn't wait behind a device with many points. They are
the reads that you mark `is_timed`, and the checks of a device that hasn't been heard for its
`watch`:

```stet
const meter = Listing { address: 2, reads: [Read { point: 1, period: 250ms, is_timed: true }] }
const alarm = Listing { address: 3, watch: 200ms }
```

Commands, event collections and resets after a restart are *urgent work*. That goes first, then
timed polls, and then the cycle's polls. Each of the first two gives way after a *burst* of turns.

NOTES.md has the finer rules.

## Calls and options
| Call | What it does |
|-|-|
| `Master.new(listings, options)` | Lists the devices. It fails if an address or a device's point is repeated, or a read that isn't timed has a period below `cycle_time`. |
| `master.next(now)` | Returns `:send(frame)`, `:report(notice)` or `:wait(until)`. Call it again after each, and after `receive`, `submit` or `request_probe`. |
| `master.receive(frame)` | Takes a frame from the link. It ignores all but the reply to the open request or to a probe, and returns whether it accepted it. |
| `master.submit(address, bytes)` | Queues a command and returns its id. It fails if the device is offline or isn't listed. |
| `master.request_probe(address)` | Requests a probe. It fails if the device isn't offline or isn't listed. |
| `master.status(address, now)` | Returns how far the device's values can be trusted. |
| `Device.new(address, event_capacity)` | Makes a device that has just started. |
| `device.receive(frame, perform)` | Returns the frame to send back, if any. It calls `perform` for each new read or command. |
| `device.raise(bytes)` | Queues an event. It fails if the queue is full. |

A notice is a `:reading`, a read's `:no_answer`, an `:event`, a command's `:outcome`, `:online`,
`:offline` or `:restarted`. A command ends as `:done`, `:refused`, `:not_sent` or `:unknown`. The
last means that the device went offline or restarted before it answered, so the command may have
run.

A device's status is the first of these that applies.

| Status | Meaning |
|-|-|
| `:offline` | It has been reported offline, and hasn't come back. |
| `:initializing` | It's waiting for a reset, for all its points to be read or, if it's watched, to be heard. |
| `:fresh` | Each point's latest read gave a value that's within its `max_age`, which is three periods by default. If it's watched, it was heard within three `watch` periods. |
| `:stale` | A value is missing or too old, or a watched device has gone unheard for too long. |

| Option | Default | Meaning |
|-|-|-|
| `timeout` | 100ms | How long to wait for a reply. It has to cover sending the longest request and its reply. |
| `retries` | 2 | How often an unanswered request is sent again. |
| `cycle_time` | 1s | The least time between the starts of two cycles. |
| `probes_per_cycle` | 1 | The probes that a cycle allots to all offline devices together. |
| `urgent_burst` | 8 | How many urgent turns may go ahead of each timed poll or poll of the cycle. |
| `timed_burst` | 8 | How many timed polls may go ahead of each poll of the cycle. |

## Frames
The link may lose, damage, repeat or delay frames. Your driver finds where each one ends, for
example by a silence on the line, and passes in whole frames.

A frame is the address, a control byte, a payload, and the little-endian CRC-32 of those three. In
the control byte, 0x80 is a bit that alternates to tell a new request from a retry, 0x40 is a
reply's flag, and the rest is the kind.

| Request | Payload | Replies |
|-|-|-|
| 0x01 reset | | 0x11 ready |
| 0x02 check, 0x03 collect | | 0x13 idle, or 0x14 and an event |
| 0x04 read | The point, as two little-endian bytes | 0x15 and the value, or 0x16 and why it's refused |
| 0x05 command | The command | 0x15 and the result, or 0x16 and why it's refused |

Until it has been reset, a device answers every other request with 0x12, restarted.

## Warnings and limits
**Your link and driver**
- **The link must not reorder frames, and a new master must wait until the old one's frames have
  gone.** Otherwise a command may run twice, or be reported as `:done` without having run.
- Pass in every frame, even while no request is open, since it may answer a probe.
- Take the notices before you ask for a status, which counts readings that `next` has yet to report.
- An event may be of any size only where frames don't collide. Where they do, one that outlasts
  `timeout` may never arrive, and can take a neighbour offline.

**A busy link**
- A cycle with many reads can take far longer than `cycle_time`.
- Nothing interrupts a request's retries, so devices that go silent together hold up the rest. With
  16 of 32 cut off, a healthy timed 1 s read had a gap of 7.5 s.
- Watches that fill the link stretch the cycle, and the two bursts multiply. One busy device and one
  watch slowed a 10 s read to every 122 s.

**Requested probes**
- They count against `probes_per_cycle`. One that misses the allotment waits out the cycle, however
  long that is. By default, that's so once the cycle's usual probe has gone.
- After one, its device gets no other until a usual probe has gone to any device, unless it was the
  only one offline.
- They slow the usual probes. Asking constantly for 31 dead devices kept a plugged-in neighbour
  offline for over 16 minutes.

**Slow or faulty devices**
- A silent point ends its device's reads for that cycle. Twenty of them slow their device's good 1 s
  read to every 20 s.
- The check after a read has one try, so a device that's slower than `timeout` goes offline at a
  silent point.
- A refused read waits its whole period.
- A command that's slower than all its tries takes its device offline, though it ran.
- A timed read that crashes its device can shut out its other reads, and a crash just after an
  answer can cost the following point.

## What's proved
The proofs cover any options and any list of devices. They count turns and cycles, and none says how
long a cycle takes, or that it ends.

**The master** keeps these rules, whatever frames and clock readings it's given:
- `Master.new`, `submit` and `request_probe` fail exactly when the table of calls says, and a
  device's status is exactly as its table says (proofs/freshness.stet).
- It sends nothing until the open request is answered or times out, and a retry is the same frame.
  It accepts exactly the replies that have the address, bit and kind that the request or a probe
  calls for. An offline device comes back exactly when it answers a probe.
- An unanswered read doesn't itself take a device offline or cost it a command. One check follows
  it, and the device stays online if it answers that in time.
- Each accepted command is held until its one outcome is reported, and a device's outcomes come in
  order (proofs/outcomes.stet).
- Urgent work, timed polls, requested probes and the cycle's other polls go in that order, within
  the bursts and the limits on probes. At urgent work or timed polls, a device waits for fewer such
  turns than there are devices, and its timed read that fell due earliest goes first.
- A cycle starts as soon as the link is free, `cycle_time` has passed and the last one owes no poll.
  By then, every device that isn't offline has been sent a request.
- A `:wait` lasts until the open request's timeout. With none open, the master waits only if it has
  nothing to send, and then until the next cycle, timed poll or reset.
- A restart ends queued commands, and resets are spaced, as NOTES.md says.
- A cycle's probes never exceed `probes_per_cycle`, and no device gets two. Usual ones go round the
  list, and requested ones that may go do so oldest first.
- With n devices listed, an offline one is probed within n × (n + 1) cycles of the last frame that
  it was sent, whatever you request (proofs/probes.stet).
- A requested probe goes by the next cycle, plus one for each request ahead of it, unless its device
  comes back first. Waiting for a usual probe adds at most n more (proofs/requests.stet).

**A device** runs a command at most once however often it's retried, even if it restarts between
tries. Unless it restarts, a retry gets the same reply, and an event is dropped only when a new
request confirms it. Once it's reset, each new reply flags any events that it doesn't carry. It
answers any probe with a reply that the master accepts.

**The two together** keep these rules on a bad link, while the device restarts and goes offline
(proofs/link.stet). The proofs start with a new master and a new device. They assume that frames
aren't reordered, that the checksum catches all damage, and that nothing else uses the device's
address.
- A command runs at most once. If it ends as `:done` or `:refused`, it ran and gave that answer. If
  it's `:not_sent`, it never runs, and if it's `:unknown`, it was sent (proofs/commands.stet). This
  leaves out a command that has the same bytes as another for its device.
- A reading is what the device answered to that very request.
- The events reported are the ones raised, in order, with none skipped or repeated. A restart loses
  only those that hadn't reached the master (proofs/events.stet).

**Each frame** reads back as it was written, and no bytes can crash the decoders.

## What's only tested
- Every cycle and every command ends, however many timed polls, requested probes and restarts there
  are. Once a link is mended, every event arrives and every device is fresh again. Slow devices come
  back, and so do those that have heard stray frames.
- Reads fall due, take their order and are put off as NOTES.md says, whether they're timed or not.
  model.tests compares the order of all requests with a plain model.
- A request gets the right number of retries, a device's commands and events alternate, and devices
  with timed polls are reset first.
- The master can tell which commands were already queued at a device's latest reset.
- Commands with the same bytes each run once, unless they end as `:unknown` or `:not_sent`.
- A new master can take over devices that are already running.
- Frames have the bytes given above, damaged ones are refused, and a device that isn't yet reset
  sets its flag. Notices and errors have the right text.

The master's indexes, counters and lists of due reads are checked at run time, as is the range of
each option. A failure there would panic, and only the decoders are proved never to.
