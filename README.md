# polling

Both ends of a link on which devices speak only when spoken to, such as an RS-485 bus. A `Master`
reads its devices periodically, sends commands, collects their events, and brings back those that
go silent or restart. A `Device` recognizes retries, and holds each event until it's confirmed.

The package does no input or output. You pass in frames and clock readings, and it says what to
send. Add it to a program with `stet add PATH/TO/THIS/FOLDER plant/polling`.

```stet
import plant/polling { Device, Listing, Master, Read }
import tasks

fn main() {
  var master = Master.new([Listing { address: 7, reads: [Read { point: 1, period: 5s }] }])
  _ = master.submit(7, copy "open valve".bytes)

  // This would be at the other end of the wire.
  var device = Device.new(7, event_capacity: 16)
  device.raise(copy "door open".bytes)

  while master.cycle < 2 {
    match master.next(Clock.monotonic()) {
      // On a real link, write the frame to it.
      :send(frame) => {
        reply = device.receive(frame, task => match task {
          :read(_) => :done([21])
          :command(_) => :done([])
        })

        if reply is some(bytes) { master.receive(bytes) }
      }
      :report(notice) => Console.print("{notice}")
      // On a real link, wait for a frame until then, and pass it to `master.receive`.
      :wait(until) => if tasks.sleep(until - Clock.monotonic()) is not :woke { return }
    }
  }

  Console.print("fresh: {master.status(7, Clock.monotonic()) == :fresh}")
}
```

demo/main.stet is a longer story, with a lost reply, a pulled cable and a restart.

## The calls
| Call | What it does |
|-|-|
| `Master.new(listings, options)` | Lists the devices and their periodic reads. |
| `master.next(now)` | Returns `:send(frame)`, `:report(notice)` or `:wait(until)`. Call it again after each, and after `receive` or `submit`. |
| `master.receive(frame)` | Takes a frame from the link. It ignores all but the awaited reply. |
| `master.submit(address, bytes)` | Queues a command and returns its id. It fails if the device is offline or isn't listed. |
| `master.status(address, now)` | Returns `:initializing`, `:fresh`, `:stale` or `:offline`. It counts readings that `next` has yet to report, so take those first. |
| `Device.new(address, event_capacity)` | Makes a device that has just started. |
| `device.receive(frame, perform)` | Returns the frame to send back, if any. It calls `perform` for each new read or command. |
| `device.raise(bytes)` | Queues an event. It fails if the queue is full. |

A notice is a `:reading`, an `:event`, a command's `:outcome`, `:online`, `:offline` or
`:restarted`. A command ends as `:done`, `:refused`, `:not_sent` or `:unknown`. The last means that
the device went offline or restarted before it answered, so the command may have run.

| Option | Default | Meaning |
|-|-|-|
| `timeout` | 100ms | How long to wait for a reply. It has to cover sending the longest request and its reply. |
| `retries` | 2 | How often a request is sent again before its device is offline. |
| `cycle_time` | 1s | The least time between the starts of two cycles. |
| `probes_per_cycle` | 1 | The polls that a cycle allots to all offline devices together. |
| `urgent_burst` | 8 | How many commands and event collections may go ahead of each routine poll. |

In each cycle, every device that isn't offline gets its reads that are due, or else a short check,
and then offline devices are probed. Every reply has a flag that says whether events are waiting.
A device that restarts or comes back gets all its reads again before it's `:fresh`. It's `:stale`
while a read is refused, or a value is older than its `max_age`, which is three periods by default.

## The link
It may lose, damage, repeat or delay frames, but it must not reorder them. Your driver finds where
each frame ends, for example by a silence on the line, and passes in whole frames.

A frame is the address, a control byte, a payload, and the little-endian CRC-32 of those three. In
the control byte, 0x80 is the alternating bit, 0x40 is a reply's flag, and the rest is the kind.

| Request | Payload | Replies |
|-|-|-|
| 0x01 reset | | 0x11 ready |
| 0x02 check, 0x03 collect | | 0x13 idle, or 0x14 and an event |
| 0x04 read | The point, as two little-endian bytes | 0x15 and the value, or 0x16 and why it's refused |
| 0x05 command | The command | 0x15 and the result, or 0x16 and why it's refused |

Until it has been reset, a device answers every other request with 0x12, restarted.

## What's proved
- The master sends nothing while a request is unanswered and its timeout hasn't passed. Only a reply
  with that request's address and bit is accepted, and a retry is the same frame.
- A device runs a command at most once however often it's retried, even if it restarts between
  tries. If it doesn't restart, a retry gets the same reply as the first try.
- A device drops an event only when a request with a new bit follows the reply that carried it.
- For one device and the master's record of it, the events reported are the ones raised, in order,
  with none skipped or repeated, whatever frames are lost and however often the device goes offline.
  This proof leaves out delayed frames, restarts, and the master's queue of notices.
- The frames sent to offline devices in a cycle never exceed `probes_per_cycle`, and cycles start
  at least `cycle_time` apart.
- Each request and reply reads back as it was written, and no bytes can crash the decoders.

## What's only tested
- The few lines of `device.receive` that pass a decoded request to the proved code, and encode its
  reply.
- The rules on a link that also damages, repeats and delays frames while devices restart
  (tests/bad_link.tests), and that every event and outcome does arrive once the link is mended.
- That the master never sends a command as a new request twice, and that its outcome is true.
- Freshness, the timing of reads, and the full read after a restart or an outage.
- That devices take fair turns, and that each offline device gets at most one probe in a cycle.

Indexes and counters in the master are checked at run time, as is the range of each option.
