import ./frame { RequestBody }

// A device whose every task answers with the number of tasks that it has performed.
type Bench { device: Device = Device.new(7, 2), runs: u8 = 0 }

const command: RequestBody = :task(:command([1]))

fn Bench.ask(edit self, bit: Bool, take body: RequestBody) -> Reply {
  var runs = @runs
  frame = @device.receive(Request { address: 7, bit, body }.encode(), _ => {
    runs += 1
    :done([runs])
  })

  @runs = runs
  Reply.decode(frame else panic("no reply")) else panic("not a reply")
}

// The next new request has the bit true.
fn after_reset() -> Bench {
  var bench = Bench {}
  _ = bench.ask(false, :reset)
  bench
}

test "a device that has just started does nothing until it's reset" {
  var bench = Bench {}
  expect bench.ask(each(false, true), command).body == :restarted
  expect bench.runs == 0
  expect bench.ask(false, :reset).body == :ready
  expect bench.ask(true, command).body == :answer(:done([1]))
}

test "a retry gets the saved reply, and the same command with a new bit runs again" {
  var bench = after_reset()
  first = bench.ask(true, command)
  bench.device.raise([9])
  expect bench.ask(true, command) == first
  expect bench.runs == 1
  expect bench.ask(false, command).body == :answer(:done([2]))
}

test "an event is dropped only when the next request confirms it" {
  var bench = after_reset()
  bench.device.raise([1])
  bench.device.raise([2])
  expect bench.ask(true, :check).has_events

  first = bench.ask(false, :collect)
  expect first.body == :event([1]) and first.has_events
  expect bench.ask(false, :collect) == first
  expect bench.device.events.size == 2

  second = bench.ask(true, :collect)
  expect second.body == :event([2]) and not second.has_events
  expect bench.device.events.size == 1

  expect not bench.ask(false, each(RequestBody.check, :collect, command)).has_events
  expect bench.device.events.is_empty()
}

test "a reset confirms nothing, whatever its bit" {
  var bench = after_reset()
  bench.device.raise([1])
  _ = bench.ask(true, :collect)

  bit = each(false, true)
  expect bench.ask(bit, :reset).has_events
  expect bench.ask(not bit, :collect).body == :event([1])
}

test "a probe gets a saved event, but not a saved answer" {
  var bench = after_reset()
  bench.device.raise([1])
  _ = bench.ask(true, :collect)
  expect bench.ask(true, :check).body == :event([1])

  _ = bench.ask(false, command)
  expect bench.ask(false, :check).body == :idle
}

test "the flag is also on a reply that tells of a restart, and on one that leaves out an answer" {
  var bench = Bench {}
  bench.device.raise([1])
  expect bench.ask(false, :check) is Reply { body: :restarted, has_events: true, .. }

  _ = bench.ask(false, :reset)
  _ = bench.ask(true, command)
  expect bench.ask(true, :check) is Reply { body: :idle, has_events: true, .. }
}

test "a full device refuses a new event, and keeps the old ones" {
  var device = Device.new(7, 2)
  device.raise([1])
  device.raise([2])
  expect device.raise([3]) fails EventsFull { event_capacity: 2 }
  expect device.events == Deque.of([[1], [2]])
  expect "{EventsFull { event_capacity: 2 }}" == "the device already holds its event_capacity of 2"
}

test "a device ignores noise, replies and requests to others" {
  var bench = after_reset()
  before = copy bench.device
  frame = each(
    [7, 0x85, 1, 0, 0, 0, 0],
    Reply { address: 7, bit: true, has_events: false, body: :idle }.encode(),
    Request { address: 8, bit: true, body: command }.encode(),
  )

  expect bench.device.receive(frame, _ => panic("nothing should run")) is none
  expect bench.device == before
}
