import ./rig { Rig, plain_listings }

test "flagged events are collected ahead of the cycle's polls, and confirmed by the next request" {
  var rig = Rig.new(plain_listings(2))
  rig.run_for(1s)
  rig.devices[0].raise([1])
  rig.devices[0].raise([2])
  rig.clear_and_run(1s)
  expect rig.asked() == "0 check, 0 collect, 0 collect, 1 check"
  expect rig.notices == [:event(0, [1]), :event(0, [2])]
  expect rig.devices[0].events.size == 1

  rig.clear_and_run(1s)
  expect rig.notices.is_empty() and rig.devices[0].events.is_empty()
}

test "an event is reported before the request that confirms it is sent" {
  var rig = Rig.new(plain_listings(1))
  rig.devices[0].raise([1])
  rig.devices[0].raise([2])
  while not rig.notices.has(:event(0, [1])) { rig.step(rig.now) }
  expect rig.devices[0].events.size == 2
}

// Runs until the master knows that device 0 has events.
fn flagged(events: [u8]) -> Rig {
  var rig = Rig.new(plain_listings(1))
  for event in events { rig.devices[0].raise([event]) }
  while rig.notices.is_empty() { rig.step(rig.now) }
  rig
}

test "an event whose every reply was lost arrives once when its device comes back" {
  var rig = flagged([1])
  rig.muted.add(0)
  rig.clear_and_run(2s)
  expect rig.notices == [:offline(0)]

  rig.muted.clear()
  rig.clear_and_run(3s)
  expect rig.notices == [:online(0), :event(0, [1])]
  expect rig.devices[0].events.is_empty()
}

test "an event whose confirmation was lost isn't repeated when its device comes back" {
  var rig = flagged([1])
  rig.clear_and_run(1s)
  expect rig.notices == [:event(0, [1])]
  rig.unplugged.add(0)
  rig.clear_and_run(2s)
  expect rig.devices[0].events.size == 1

  rig.unplugged.clear()
  rig.clear_and_run(3s)
  expect rig.notices == [:online(0)]
  expect rig.devices[0].events.is_empty()
}

test "a new master gets the event that the old one didn't confirm" {
  var rig = flagged([1])
  rig.clear_and_run(1s)
  rig.master = Rig.new(plain_listings(1)).master
  rig.clear_and_run(1s)
  expect rig.notices == [:online(0), :event(0, [1])]
}

test "commands go out in order, without waiting for the next cycle" {
  var rig = Rig.between_cycles()
  first = rig.master.submit(0, [1])
  second = rig.master.submit(0, [13])
  rig.clear_and_run(1ms)
  expect first != second
  expect rig.notices == [:outcome(0, first, :done([1])), :outcome(0, second, :refused([13]))]
}

test "a command whose reply was lost is retried, and runs once" {
  var rig = Rig.between_cycles()
  id = rig.master.submit(0, [1])
  rig.muted.add(0)
  rig.clear_and_run(150ms)
  expect rig.asked() == "0 command, 0 command"
  expect rig.tasks == [:command([1])]

  rig.muted.clear()
  rig.clear_and_run(100ms)
  expect rig.tasks.is_empty()
  expect rig.notices == [:outcome(0, id, :done([1]))]
}

test "commands end when their device goes offline, and don't run when it comes back" {
  var rig = Rig.between_cycles()
  sent = rig.master.submit(0, [1])
  queued = rig.master.submit(0, [2])
  if each(false, true) { rig.muted.add(0) } else { rig.unplugged.add(0) }
  rig.clear_and_run(500ms)
  expect rig.notices == [:offline(0), :outcome(0, sent, :unknown), :outcome(0, queued, :not_sent)]
  expect rig.master.submit(0, [3]) fails :offline(0)

  rig.muted.clear()
  rig.unplugged.clear()
  rig.clear_and_run(1s)
  expect rig.tasks.is_empty() and rig.notices == [:online(0)]

  later = rig.master.submit(0, [4])
  rig.clear_and_run(1s)
  expect rig.notices == [:outcome(0, later, :done([4]))]
}

test "a command that's slower than all its tries runs once, and takes its device offline" {
  var rig = Rig.paced([Listing { address: 1 }])
  rig.command_delay = 340ms
  rig.run_for(500ms)
  for command in 0..2 { _ = rig.master.submit(1, [u8(command)]) }
  rig.clear_and_run(1s)
  expect rig.timeline() == [
    "500: 1 command",
    "600: 1 command",
    "700: 1 command",
    "800: device 1 is offline",
    "800: device 1, command 0: may have run",
    "800: device 1, command 1: not sent",
    "1000: 1 check",
    "1050: device 1 is online",
  ]
  expect rig.tasks == [:command([0])]
}

type Trouble = calm | muted | unplugged | restart

test "commands with the same bytes each run once, unless their outcome says otherwise" (
  troubles: List<Trouble>,
) {
  var rig = Rig.between_cycles(), accepted = 0
  for trouble in troubles {
    for _ in 0..2 {
      _ = rig.master.submit(0, [1]) catch :offline(_) { break }
      accepted += 1
    }

    match trouble {
      :calm => {}
      :muted => rig.muted.add(0)
      :unplugged => rig.unplugged.add(0)
      :restart => rig.restart(0)
    }

    rig.run_for(150ms)
    rig.muted.clear()
    rig.unplugged.clear()
  }

  rig.run_for(2s)
  outcomes = rig.outcomes()
  done = outcomes.count(how => how is :done(_))
  expect outcomes.size == accepted
  expect done <= rig.tasks.size <= done + outcomes.count(how => how is :unknown)
  if troubles.all(trouble => trouble is :calm) { expect done == accepted }
}

test "a command waits for the first reset, and is refused for a device that isn't listed" {
  var rig = Rig.new(plain_listings(1))
  expect rig.master.submit(1, [1]) fails :unlisted(1)
  _ = rig.master.submit(0, [1])
  rig.run_for(1s)
  expect rig.asked() == "0 reset, 0 command"
}

test "a device's commands and events alternate" {
  var rig = flagged([1, 2, 3])
  for n in 0..2 { _ = rig.master.submit(0, [u8(n)]) }
  rig.clear_and_run(1s)
  expect rig.asked() == "0 command, 0 collect, 0 command, 0 collect, 0 collect"
}

test "a device's commands and events go on alternating when a new cycle starts" {
  var rig = flagged([1, 2])
  for n in 0..2 { _ = rig.master.submit(0, [u8(n)]) }
  rig.clear_records()
  sent_in_first_cycle = each(1..4)
  while rig.requests.size < sent_in_first_cycle { rig.step(rig.now) }

  rig.now += 1s
  end = rig.now + 1s
  while rig.now < end { rig.step(end) }
  expect rig.asked() == "0 command, 0 collect, 0 command, 0 collect"
}
