// What a restart costs its device and the others, as a user sees it. Each reply takes 10 ms.
import random
import ./polling { Listing, Options }
import ./rig { Rig, listing_of }

test "one device's second restart holds up no other's command or alarm" {
  var rig =
    Rig.paced([listing_of(1, 2300), Listing { address: 3, watch: 200ms }, Listing { address: 2 }])

  rig.run_for(30s)
  rig.restart(2)
  rig.devices[2].raise([2])
  for command in 0..2 { _ = rig.master.submit(2, [u8(command)]) }
  rig.clear_and_run(18465ms)
  expect rig.timeline_of(2) == [
    "30000: 2 command",
    "30010: device 2 has restarted",
    "30010: device 2, command 0: may have run",
    "30010: 2 reset",
    "30020: 2 collect",
    "30030: device 2, event: [02]",
    "30030: 2 command",
    "30040: device 2, command 1: done [01]",
  ]

  rig.restart(2)
  rig.run_until(49s)

  _ = rig.master.submit(1, [1])
  rig.devices[3].raise([3])
  rig.clear_and_run(220ms)
  expect rig.times_of("1 command") == [49_000]
  expect rig.times_of("device 3, event: [03]") == [49_060]
}

test "a restart ends a command that has already waited through a reset" {
  var rig = Rig.paced([Listing { address: 1 }])
  rig.run_for(1985ms)
  rig.restart(1)
  rig.devices[1].raise([7])
  for command in 0..2 { _ = rig.master.submit(1, [u8(command)]) }
  rig.clear_and_run(15ms)
  rig.restart(1)
  rig.run_until(3s)
  expect rig.timeline() == [
    "1985: 1 command",
    "1995: device 1 has restarted",
    "1995: device 1, command 0: may have run",
    "1995: 1 reset",
    "2005: 1 collect",
    "2015: device 1 has restarted",
    "2015: device 1, command 1: not sent",
    "2015: 1 reset",
  ]
  expect rig.tasks.is_empty()
}

test "a restart ends the whole queue if any of it waited through the reset, and otherwise none" {
  var rig = Rig.paced([Listing { address: 1 }])
  rig.run_for(1975ms)
  rig.restart(1)
  early = each(3, 4)
  for command in 0..early { _ = rig.master.submit(1, [u8(command)]) }

  // Command 0 finds the restart, and command 1 is done as the cycle ends.
  rig.clear_and_run(25ms)
  expect rig.asked() == "1 command, 1 reset, 1 command"
  for command in early..5 { _ = rig.master.submit(1, [u8(command)]) }
  rig.restart(1)
  rig.clear_and_run(1s)
  expect rig.times_of("device 1, command 2: may have run") == [2015]
  if early == 4 {
    expect rig.timeline_where(what => what is :reported(:outcome(_, _, :not_sent)))
      == ["2015: device 1, command 3: not sent", "2015: device 1, command 4: not sent"]
    expect rig.tasks.is_empty()
  } else {
    expect rig.tasks == [:command([3]), :command([4])]
  }
}

test "a restarted device's alarm waits ten timeouts from its last reset, and not for a long cycle" {
  var rig = Rig.paced([listing_of(1, 2300), Listing { address: 2, watch: 200ms }])
  rig.run_for(500ms)
  rig.restart(2)
  rig.devices[2].raise([7])
  rig.run_until(1500ms)
  expect rig.times_of("device 2 has restarted") == [610]
  expect rig.times_of("2 reset") == [0, 1000]
  expect rig.times_of("device 2, event: [07]") == [1020]
}

test "after a second reset in a cycle, only the device's ordinary reads wait for the next" {
  var rig =
    Rig.paced([Listing { ..listing_of(1, 1, 1h), watch: 200ms }], Options { cycle_time: 1h })
  rig.run_for(5s)
  rig.restart(1)
  rig.devices[1].raise([7])
  rig.run_until(6s)
  _ = rig.master.submit(1, [1])
  rig.run_until(7s)
  expect rig.times_of("1 reset") == [0, 5020]
  expect rig.times_of("device 1, event: [07]") == [5040]
  expect rig.times_of("1 command") == [6000]
  expect rig.times_of("1 check").has(5230)
  expect rig.status(1) == :initializing

  rig.run_until(1h + 100ms)
  expect rig.times_of("1 read 1") == [10, 3_600_010]
  expect rig.status(1) == :fresh
}

test "however long a cycle is, a restarted device's alarm and command don't wait for it" (
  seed: u32,
) {
  var rng = random.new(seed)
  options = Options {
    timeout: 10ms * (2 + rng.below(9)),
    cycle_time: each<Duration>(100ms, 3s, 1h),
    urgent_burst: 1 + rng.below(3),
  }

  var listings: List<Listing> = [
    listing_of(0, rng.below(400), options.cycle_time),
    listing_of(1, rng.below(400), options.cycle_time),
  ]

  address = u8(rng.below(2))
  if rng.below(2) == 0 { listings[address].watch = 200ms }
  var rig = Rig.paced(listings, options)
  while not rig.notices.has(:online(address)) { rig.run_for(100ms) }

  for round in 0..4 {
    rig.run_for(10ms * rng.below(150))
    rig.restart(address)
    rig.devices[address].raise([u8(round)])

    // If nothing else finds the restart, this command does.
    _ = rig.master.submit(address, [0])
    rig.notices.clear()
    while not rig.notices.has(:restarted(address)) { rig.step(rig.now + 1h) }
    id = rig.master.submit(address, [1])

    // The reset, the collection and the command may each wait for one poll.
    reset_at = rig.start + 1ms * (rig.times_of("{address} reset").last() else panic("it's online"))
    rig.run_for(max(reset_at + options.timeout * 10 - rig.now, 0s) + 61ms)
    expect rig.notices.has(:event(address, [u8(round)]))
    expect rig.notices.has(:outcome(address, id, :done([1])))
  }
}

test "an urgent reset takes its device's turn among the commands, within the burst" {
  var rig = Rig.paced([listing_of(1, 50), Listing { address: 2 }, Listing { address: 3 }], Options {
    urgent_burst: 3,
  })

  rig.run_for(1100ms)
  rig.restart(3)
  for _ in 0..3 {
    for address in 2..=3 { _ = rig.master.submit(u8(address), [1]) }
  }

  rig.clear_and_run(90ms)
  expect rig.asked()
    == "2 command, 3 command, 2 command, 1 read 11, 3 reset, 2 command, 3 command, 1 read 12, "
      + "3 command"
}

test "an idle master wakes for a second reset, or for the next cycle if that's sooner" {
  (cycle_time, due_at) = each<(Duration, Duration)>((1h, 1s), (700ms, 700ms))
  var rig = Rig.paced([Listing { address: 1 }], Options { cycle_time })
  rig.muted.add(1)
  rig.run_for(150ms)
  rig.muted.clear()
  rig.run_until(300ms)
  rig.restart(1)
  _ = rig.master.submit(1, [1])
  rig.run_until(400ms)
  expect rig.master.next(rig.now) == :wait(rig.start + due_at)

  rig.run_until(1100ms)
  expect rig.times_of("1 reset") == [0, 100, 200, due_at.ms()]
}

test "however often devices restart, cycles and commands end, and another is polled" (seed: u32) {
  var rng = random.new(seed)
  var listings: List<Listing> = [listing_of(0, 30)]
  for address in 1..=(1 + rng.below(12)) {
    listings.push(Listing { ..listing_of(u8(address), rng.below(3)), watch: 20ms })
  }

  var rig = Rig.paced(listings, Options {
    timeout: 11ms,
    urgent_burst: 1 + rng.below(2),
    timed_burst: 1 + rng.below(2),
  })

  rig.busy.add(0)
  chance = rng.float()
  for step in 0..1000 {
    for listing in listings[1..] {
      if rng.float() < chance { rig.restart(listing.address) }
    }

    if step < 200 and step % 10 == 0 { _ = rig.master.submit(u8(rng.below(listings.size)), [1]) }
    rig.run_for(10ms)
  }

  expect rig.outcomes().size == 20
  expect rig.times_of("0 read 30").size >= 2
}

test "reads that a restart left to the next cycle wait even if their device goes and comes back" {
  var rig = Rig.paced([listing_of(1, 1, 1m)], Options { cycle_time: 1m })
  rig.run_for(2s)
  rig.restart(1)
  _ = rig.master.submit(1, [1])
  rig.run_until(3s)
  rig.unplugged.add(1)
  _ = rig.master.submit(1, [2])
  rig.run_until(4s)
  rig.unplugged.clear()
  rig.master.request_probe(1)
  rig.run_until(61s)
  expect rig.times_of("1 reset") == [0, 2010]
  expect rig.times_of("device 1 is online") == [10, 4010]
  expect rig.times_of("1 read 1") == [10, 60_000]
}

test "a restart that a probe finds gets an urgent reset, and then its full read" {
  var rig = Rig.paced([listing_of(1, 50), listing_of(2, 1)])
  rig.run_for(1s)
  rig.unplugged.add(2)
  rig.run_until(2100ms)
  rig.restart(2)
  rig.unplugged.clear()
  rig.master.request_probe(2)
  rig.clear_and_run(900ms)
  expect rig.timeline_where(what => what is :sent(request) and request.address == 2)
    == ["2100: 2 check", "2110: 2 reset", "2520: 2 read 1"]
}
