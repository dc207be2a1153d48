// What a restart costs its device and the others, as a user sees it.
import random
import ./polling { Listing, Options, Point, Read, Status, Task }
import ./rig { Rig, listing_of, plain_listings, timed_listing_of }

// Finding a restart, and sending the reset

test "a device that has restarted is reset at once" {
  var rig = Rig.new(plain_listings(2))
  rig.run_for(1s)
  rig.restart(0)
  rig.clear_and_run(1s)
  expect rig.asked() == "0 check, 0 reset, 1 check"
  expect rig.notices == [:restarted(0)]
}

test "a probe finds that a device restarted while it was offline" {
  var rig = Rig.new(plain_listings(1))
  rig.run_for(1s)
  rig.unplugged.add(0)
  rig.clear_and_run(1s)
  rig.restart(0)
  rig.unplugged.clear()
  rig.clear_and_run(1s)
  expect rig.asked() == "0 check, 0 reset"
  expect rig.notices == [:online(0), :restarted(0)]
}

test "a restart that a probe finds gets an urgent reset, and then its full read" {
  var rig = Rig.paced([listing_of(1, 50), listing_of(2, 1)])
  rig.run_for(1s)
  rig.unplugged.add(2)
  rig.run_until(2100ms)
  rig.restart(2)
  rig.unplugged.clear()
  rig.master.request_probe(2)
  rig.clear_and_run(900ms)
  expect rig.timeline_where(what => what is :sent(request) and request.address == 2)
    == ["2100: 2 check", "2110: 2 reset", "2520: 2 read 1"]
}

test "a restart that's found by the check after a read is an ordinary restart" {
  var rig = Rig.new([listing_of(0, 2, 3s)])
  rig.run_for(3s)
  rig.muted.add(0)
  rig.clear_and_run(250ms)
  rig.muted.clear()
  rig.restart(0)
  rig.clear_and_run(1s)
  expect rig.asked() == "0 check, 0 reset, 0 read 2, 0 read 1, 0 check"
  expect rig.notices == [:restarted(0), :reading(0, 2, :done([2])), :reading(0, 1, :done([1]))]
}

test "an urgent reset takes its device's turn among the commands, within the burst" {
  var rig = Rig.paced([listing_of(1, 50), Listing { address: 2 }, Listing { address: 3 }], Options {
    urgent_burst: 3,
  })

  rig.run_for(1100ms)
  rig.restart(3)
  for _ in 0..3 {
    for address in 2..=3 { _ = rig.master.submit(u8(address), [1]) }
  }

  rig.clear_and_run(90ms)
  expect rig.asked()
    == "2 command, 3 command, 2 command, 1 read 11, 3 reset, 2 command, 3 command, 1 read 12, "
      + "3 command"
}

test "an idle master wakes for a second reset, or for the next cycle if that's sooner" {
  (cycle_time, due_at) = each<(Duration, Duration)>((1h, 1s), (700ms, 700ms))
  var rig = Rig.paced([Listing { address: 1 }], Options { cycle_time })
  rig.muted.add(1)
  rig.run_for(150ms)
  rig.muted.clear()
  rig.run_until(300ms)
  rig.restart(1)
  _ = rig.master.submit(1, [1])
  rig.run_until(400ms)
  expect rig.master.next(rig.now) == :wait(rig.start + due_at)

  rig.run_until(1100ms)
  expect rig.times_of("1 reset") == [0, 100, 200, due_at.ms()]
}

test "a restarted device's alarm waits ten timeouts from its last reset, and not for a long cycle" {
  var rig = Rig.paced([listing_of(1, 2300), Listing { address: 2, watch: 200ms }])
  rig.run_for(500ms)
  rig.restart(2)
  rig.devices[2].raise([7])
  rig.run_until(1500ms)
  expect rig.times_of("device 2 has restarted") == [610]
  expect rig.times_of("2 reset") == [0, 1000]
  expect rig.times_of("device 2, event: [07]") == [1020]
}

test "however long a cycle is, a restarted device's alarm and command don't wait for it" (
  seed: u32,
) {
  var rng = random.new(seed)
  options = Options {
    timeout: 10ms * (2 + rng.below(9)),
    cycle_time: each<Duration>(100ms, 3s, 1h),
    urgent_burst: 1 + rng.below(3),
  }

  var listings: List<Listing> = [
    listing_of(0, rng.below(400), options.cycle_time),
    listing_of(1, rng.below(400), options.cycle_time),
  ]

  address = u8(rng.below(2))
  if rng.below(2) == 0 { listings[address].watch = 200ms }
  var rig = Rig.paced(listings, options)
  while not rig.notices.has(:online(address)) { rig.run_for(100ms) }

  for round in 0..4 {
    rig.run_for(10ms * rng.below(150))
    rig.restart(address)
    rig.devices[address].raise([u8(round)])

    // If nothing else finds the restart, this command does.
    _ = rig.master.submit(address, [0])
    rig.notices.clear()
    while not rig.notices.has(:restarted(address)) { rig.step(rig.now + 1h) }
    id = rig.master.submit(address, [1])

    // The reset, the collection and the command may each wait for one poll.
    reset_at = rig.start + 1ms * (rig.times_of("{address} reset").last() else panic("it's online"))
    rig.run_for(max(reset_at + options.timeout * 10 - rig.now, 0s) + 61ms)
    expect rig.notices.has(:event(address, [u8(round)]))
    expect rig.notices.has(:outcome(address, id, :done([1])))
  }
}

test "a device with many points doesn't hold up another's reset and alarm" {
  var rig = Rig.paced([listing_of(1, 300, 60s), Listing { address: 2, watch: 200ms }])
  rig.run_for(61s)
  rig.restart(2)
  rig.devices[2].raise([7])
  rig.clear_and_run(220ms)
  expect rig.timeline_of(2) == [
    "61180: 2 check",
    "61190: device 2 has restarted",
    "61190: 2 reset",
    "61200: 2 collect",
    "61210: device 2, event: [07]",
  ]
  expect rig.requests.last()?.address == 1
}

// The device's commands and events

test "a command isn't run again by a device that restarts before the retry" {
  var rig = Rig.between_cycles()
  rig.clear_and_run(1s)
  sent = rig.master.submit(0, [1])
  queued = rig.master.submit(0, [2])
  rig.muted.add(0)
  rig.clear_and_run(50ms)
  expect rig.tasks == [:command([1])]

  rig.restart(0)
  rig.muted.clear()
  rig.clear_and_run(2s)
  expect rig.tasks == [:command([2])]
  expect rig.notices
    == [:restarted(0), :outcome(0, sent, :unknown), :outcome(0, queued, :done([2]))]
}

test "a restart keeps commands queued since the last reset, if that was in an earlier cycle" {
  var rig = Rig.new([listing_of(1, 1)])
  rig.run_for(1500ms)
  rig.restart(1)
  sent = rig.master.submit(1, [1])
  queued = rig.master.submit(1, [2])
  rig.clear_and_run(1ms)
  expect rig.asked() == "1 command, 1 reset, 1 command, 1 read 1"
  expect rig.notices == [
    :restarted(1),
    :outcome(1, sent, :unknown),
    :outcome(1, queued, :done([2])),
    :reading(1, 1, :done([1])),
  ]
}

test "a restart after its cycle's reset ends the queued commands, and new ones are accepted" {
  var rig = Rig.between_cycles()
  ids = List.filled_by(3, command => rig.master.submit(0, [u8(command)]))
  rig.muted.add(0)
  rig.clear_and_run(50ms)
  expect rig.tasks == [:command([0])]

  rig.restart(0)
  rig.muted.clear()
  rig.clear_and_run(500ms)
  later = rig.master.submit(0, [3])
  rig.run_for(2s)
  expect rig.tasks == [:command([3])]
  expect rig.notices == [
    :restarted(0),
    :outcome(0, ids[0], :unknown),
    :outcome(0, ids[1], :not_sent),
    :outcome(0, ids[2], :not_sent),
    :outcome(0, later, :done([3])),
  ]
}

test "a restart ends a command that has already waited through a reset" {
  var rig = Rig.paced([Listing { address: 1 }])
  rig.run_for(1985ms)
  rig.restart(1)
  rig.devices[1].raise([7])
  for command in 0..2 { _ = rig.master.submit(1, [u8(command)]) }
  rig.clear_and_run(15ms)
  rig.restart(1)
  rig.run_until(3s)
  expect rig.timeline() == [
    "1985: 1 command",
    "1995: device 1 has restarted",
    "1995: device 1, command 0: may have run",
    "1995: 1 reset",
    "2005: 1 collect",
    "2015: device 1 has restarted",
    "2015: device 1, command 1: not sent",
    "2015: 1 reset",
  ]
  expect rig.tasks.is_empty()
}

test "a restart ends the whole queue if any of it waited through the reset, and otherwise none" {
  var rig = Rig.paced([Listing { address: 1 }])
  rig.run_for(1975ms)
  rig.restart(1)
  early = each(3, 4)
  for command in 0..early { _ = rig.master.submit(1, [u8(command)]) }

  // Command 0 finds the restart, and command 1 is done as the cycle ends.
  rig.clear_and_run(25ms)
  expect rig.asked() == "1 command, 1 reset, 1 command"
  for command in early..5 { _ = rig.master.submit(1, [u8(command)]) }
  rig.restart(1)
  rig.clear_and_run(1s)
  expect rig.times_of("device 1, command 2: may have run") == [2015]
  if early == 4 {
    expect rig.timeline_where(what => what is :reported(:outcome(_, _, :not_sent)))
      == ["2015: device 1, command 3: not sent", "2015: device 1, command 4: not sent"]
    expect rig.tasks.is_empty()
  } else {
    expect rig.tasks == [:command([3]), :command([4])]
  }
}

test "a restarted device that misses its reset loses its queue, and is probed with a reset" {
  var rig = Rig.paced([Listing { address: 1 }])
  rig.run_for(1500ms)
  rig.restart(1)
  for command in 0..2 { _ = rig.master.submit(1, [u8(command)]) }
  rig.clear_and_run(5ms)
  rig.unplugged.add(1)
  rig.run_until(1900ms)
  rig.unplugged.clear()
  rig.run_until(3s)
  expect rig.timeline() == [
    "1500: 1 command",
    "1510: device 1 has restarted",
    "1510: device 1, command 0: may have run",
    "1510: 1 reset",
    "1610: 1 reset",
    "1710: 1 reset",
    "1810: device 1 is offline",
    "1810: device 1, command 1: not sent",
    "2000: 1 reset",
    "2010: device 1 is online",
  ]
  expect rig.tasks.is_empty()
}

test "a command ends even if its device restarts at every read while others are busy" {
  listings = List.filled_by(5, index => listing_of(u8(index + 1), if index == 0 { 1 } else { 0 }))
  var rig = Rig.paced(listings, Options { urgent_burst: 1 })
  rig.restarts[1] = [true]
  rig.busy.extend([2, 3, 4, 5])
  rig.run_for(500ms)

  _ = rig.master.submit(1, [1])
  rig.clear_and_run(60s)
  expect not rig.requests.any(request => request.body is :task(:command(_)))
  expect rig.timeline_where(what => what is :reported(:outcome(_, _, _)))
    == ["1030: device 1, command 0: not sent"]
  expect rig.tasks.is_empty()
}

test "a command is done even if its turn always falls between a restart and the reset" {
  var listings = plain_listings(4)
  listings[0] = listing_of(0, 1, 20ms)
  var rig = Rig.paced(listings, Options { cycle_time: 20ms, urgent_burst: 1 })
  rig.busy.extend([1, 2, 3])
  rig.run_for(300ms)
  rig.restarts[0] = [true, false]
  rig.clear_and_run(200ms)

  id = rig.master.submit(0, [1])
  rig.clear_and_run(60s)
  expect rig.notices.filter(notice => notice is :outcome(_, _, _)) == [:outcome(0, id, :done([1]))]
}

test "every command ends, whenever its device restarts and however many others are busy" {
  set_time_limit(120s)
  cycle_time = each<Duration>(10ms, 300ms)
  var listings = plain_listings(u8(each(1..8)))
  listings[0] = listing_of(0, each(1, 2), cycle_time)
  var rig = Rig.paced(listings, Options { cycle_time, urgent_burst: each(1, 2) })
  for listing in listings[1..] { rig.busy.add(listing.address) }
  rig.run_for(each(0..4) * 100ms)
  rig.restarts[0] = [true]
  for _ in 0..each(0..3) { rig.restarts[0].push(each(false, true)) }
  rig.clear_and_run(500ms)

  for command in 0..3 { _ = rig.master.submit(0, [u8(command)]) }
  rig.clear_and_run(3s)
  outcomes = rig.outcomes()
  expect outcomes.size == 3
  for command, outcome in outcomes {
    runs = rig.tasks.count(task => task == :command([u8(command)]))
    expect (runs, outcome) == (1, :done([u8(command)])) or (runs, outcome) == (0, :not_sent)
  }
}

test "an unconfirmed event that's saved and raised again after a restart arrives twice" {
  var rig = Rig.paced([Listing { address: 1 }])
  rig.run_for(500ms)
  rig.devices[1].raise([7])
  rig.clear_and_run(1s)
  saved = rig.devices[1].events
  rig.restart(1)
  for event in saved { rig.devices[1].raise(event) }
  rig.run_until(10s)
  expect rig.timeline_where(what => what is :reported(_)) == [
    "1020: device 1, event: [07]",
    "2010: device 1 has restarted",
    "2030: device 1, event: [07]",
  ]
}

// Its status and its polls

test "a device with no reads is fresh only from its reset until it's found to have restarted" {
  var rig = Rig.new([Listing { address: 0 }])
  expect rig.status(0) == :initializing
  rig.muted.add(0)
  rig.run_for(150ms)
  expect rig.status(0) == :initializing

  rig.muted.clear()
  rig.clear_and_run(850ms)
  expect rig.status(0) == :fresh

  rig.restart(0)
  while not rig.notices.has(:restarted(0)) { rig.step(rig.now) }
  expect rig.status(0) == :initializing
  rig.clear_and_run(1s)
  expect rig.status(0) == :fresh

  rig.unplugged.add(0)
  rig.clear_and_run(1s)
  expect rig.status(0) == :offline
}

test "a device that has restarted is read in full before it's fresh again" {
  var rig = Rig.with_two_reads()
  rig.run_for(1s)
  rig.restart(0)
  rig.clear_records()
  while rig.requests.size < 4 {
    rig.step(rig.now)
    expect rig.status(0) == if rig.requests.size < 4 { Status.initializing } else { :fresh }
  }

  expect rig.asked() == "0 read 1, 0 reset, 0 read 2, 0 read 1"
}

test "timed reads are due at once after a restart or going offline, and count for status" {
  var rig = Rig.paced([timed_listing_of(1, 2, 1h)])
  rig.run_for(500ms)
  expect rig.master.status(1, rig.start + 3h + 10ms) == :fresh
  expect rig.master.status(1, rig.start + 3h + 11ms) == :stale

  if each(false, true) { rig.restart(1) } else { rig.unplugged.add(1) }
  rig.clear_and_run(900ms)
  rig.unplugged.clear()
  rig.run_for(1s)
  expect rig.times_of("1 read 1") == if rig.notices.has(:restarted(1)) { [1020] } else { [2010] }
  expect rig.times_of("1 read 2").size == 1
  expect rig.status(1) == :fresh
}

test "a device that restarts after its cycle's reset gets no timed polls until it has another" {
  var rig = Rig.paced([Listing { address: 1, watch: 200ms }])
  rig.run_for(100ms)
  rig.restart(1)
  rig.clear_and_run(1200ms)
  expect rig.timeline()
    == ["200: 1 check", "210: device 1 has restarted", "1000: 1 reset", "1200: 1 check"]
}

test "after a second reset in a cycle, only the device's ordinary reads wait for the next" {
  var rig =
    Rig.paced([Listing { ..listing_of(1, 1, 1h), watch: 200ms }], Options { cycle_time: 1h })
  rig.run_for(5s)
  rig.restart(1)
  rig.devices[1].raise([7])
  rig.run_until(6s)
  _ = rig.master.submit(1, [1])
  rig.run_until(7s)
  expect rig.times_of("1 reset") == [0, 5020]
  expect rig.times_of("device 1, event: [07]") == [5040]
  expect rig.times_of("1 command") == [6000]
  expect rig.times_of("1 check").has(5230)
  expect rig.status(1) == :initializing

  rig.run_until(1h + 100ms)
  expect rig.times_of("1 read 1") == [10, 3_600_010]
  expect rig.status(1) == :fresh
}

test "reads that a restart left to the next cycle wait even if their device goes and comes back" {
  var rig = Rig.paced([listing_of(1, 1, 1m)], Options { cycle_time: 1m })
  rig.run_for(2s)
  rig.restart(1)
  _ = rig.master.submit(1, [1])
  rig.run_until(3s)
  rig.unplugged.add(1)
  _ = rig.master.submit(1, [2])
  rig.run_until(4s)
  rig.unplugged.clear()
  rig.master.request_probe(1)
  rig.run_until(61s)
  expect rig.times_of("1 reset") == [0, 2010]
  expect rig.times_of("device 1 is online") == [10, 4010]
  expect rig.times_of("1 read 1") == [10, 60_000]
}

// Where its full read starts, which is the same after going offline

test "a full read starts after the latest read even if that was answered, or else at the first" {
  (answered, expected) = each<(Int, List<Task>)>(
    (0, [:read(1), :read(2), :read(3)]),
    (2, [:read(3), :read(1), :read(2)]),
    (3, [:read(1), :read(2), :read(3)]),
  )

  var rig = Rig.paced([listing_of(1, 3)])
  rig.run_for(10ms + 10ms * answered)
  if each(false, true) { rig.restart(1) } else { rig.unplugged.add(1) }
  _ = rig.master.submit(1, [1])
  rig.run_until(1s)
  rig.unplugged.clear()
  rig.clear_and_run(1s)
  expect rig.tasks == expected
}

test "after a restart or going offline, each cycle starts after the read that found it" {
  var rig = Rig.new([listing_of(0, 3)])
  rig.silent.add((0, 1))
  rig.run_for(1s)
  rig.silent.clear()
  if each(false, true) {
    rig.restart(0)
  } else {
    rig.unplugged.add(0)
    rig.clear_and_run(1s)
    rig.unplugged.clear()
  }

  for _ in 0..2 {
    rig.clear_and_run(1s)
    expect rig.tasks == [:read(3), :read(1), :read(2)]
  }
}

// Returns the points that have given a reading.
fn Rig.points_read(self) -> Set<Point> {
  Set.of(@notices.filter_map(notice => if notice is :reading(_, point, _) { point } else { none }))
}

test "a device that restarts at one read gives its later points" {
  var rig = Rig.paced([listing_of(1, 5)])
  rig.crashing.add((1, 2))
  rig.run_for(60s)
  expect rig.times_of("device 1 has restarted").first() == 30
  expect rig.times_of("1 reset") == List.filled_by(60, cycle => 1000 * cycle)
  for place, point in [3, 4, 5, 1, 2] {
    expect rig.times_of("1 read {point}").last_items(59)
      == List.filled_by(59, cycle => 1010 + 1000 * cycle + 10 * place)
  }

  expect rig.times_of("device 1, point 3: [03]").size == 59
  expect rig.status(1) == :initializing
}

test "a slow device that goes offline at a silent point gives its later points" {
  var rig = Rig.new([listing_of(1, 5)])
  rig.silent.add((1, 2))
  rig.delays[1] = 120ms
  rig.run_for(1650ms)
  expect rig.times_of("device 1 is offline") == [640]
  expect rig.times_of("device 1 is online") == [120, 1120]
  for place, point in [3, 4, 5, 1, 2] {
    expect rig.times_of("1 read {point}").first_where(time => time > 640) == 1120 + 120 * place
  }
}

test "a long list on a flaky cable is finished" {
  var rig = Rig.paced([listing_of(1, 2300)])
  for _ in 0..3 {
    rig.run_for(19500ms)
    rig.unplugged.add(1)
    rig.run_for(500ms)
    rig.unplugged.clear()
  }

  expect rig.times_of("1 read 1950")[..3] == [19_500, 19_600, 19_700]
  expect rig.asked().contains("1 read 1950, 1 check, 1 check, 1 check, 1 read 1951")
  expect rig.points_read().size == 2300
}

test "whichever reads crash a device or take it offline, it keeps giving the others" (seed: u32) {
  var rng = random.new(seed)
  listing = listing_of(1, 1 + rng.below(8))
  var rig = Rig.paced([listing], Options { timeout: each<Duration>(20ms, 100ms) })

  // If it's this slow, a silent point takes it offline.
  if rng.below(2) == 0 { rig.delays[1] = 25ms }
  var sound = Set<Point>()
  for listed in listing.reads {
    match rng.below(4) {
      0 => rig.crashing.add((1, listed.point))
      1 => rig.silent.add((1, listed.point))
      else => sound.add(listed.point)
    }
  }

  // Each cycle gets at least one point further round the list.
  for _ in 0..3 {
    rig.clear_and_run(1s * listing.reads.size)
    expect rig.points_read() == sound
  }
}

test "a device that restarts just after one answer loses the following point" {
  var rig = Rig.paced([listing_of(1, 5)])
  rig.crashing_after.add((1, 2))
  rig.run_for(60s)
  expect rig.times_of("device 1 has restarted").first() == 40
  expect rig.times_of("1 reset")[..2] == [0, 1000]
  for place, point in [4, 5, 1, 2, 3] {
    expect rig.times_of("1 read {point}").first_where(time => time > 40) == 1010 + 10 * place
  }

  readings = [1, 2, 3, 4, 5].map(
    point => rig.notices.count(notice => notice is :reading(_, given, _) and given == point)
  )
  expect readings == [60, 60, 0, 59, 59]
}

// Device 1 has points 1 to 3, of which point 2 is timed.
fn with_timed_point() -> Rig {
  var listing = listing_of(1, 3)
  listing.reads[1] = Read { point: 2, period: 200ms, is_timed: true }
  Rig.paced([listing])
}

test "a timed read that crashes its device shuts out its other reads" {
  var rig = with_timed_point()
  rig.crashing.add((1, 2))
  rig.run_for(60s)
  expect rig.requests.size == 120
  expect rig.times_of("1 reset") == List.filled_by(60, cycle => 1000 * cycle)
  expect rig.times_of("1 read 2") == List.filled_by(60, cycle => 1000 * cycle + 10)
  expect rig.status(1) == :initializing
}

test "an unanswered timed point counts as an ordinary read for where the full read starts" {
  var rig = with_timed_point()
  rig.silent.add((1, 2))
  rig.run_for(1005ms)
  expect rig.times_of("device 1, point 2: no answer") == [320]

  rig.restart(1)
  rig.silent.clear()
  rig.clear_and_run(1010ms)
  expect rig.times_of("device 1 has restarted") == [1020]
  expect rig.times_of("1 reset") == [1020]
  expect rig.times_of("1 read 2")[..3] == [1010, 1030, 1230]
  expect rig.times_of("1 read 3") == [1040, 2000]
  expect rig.times_of("1 read 1") == [1050, 2010]
}

// The other devices

test "a device that keeps restarting doesn't hold up the cycle" {
  reads: List<Read> = [Read { point: 1, period: 1s }]
  var rig = Rig.new([Listing { address: 0, reads }, Listing { address: 1, reads }])
  end = rig.now + 2s
  while rig.now < end {
    rig.restart(0)
    rig.step(end)
  }

  expect rig.asked() == "0 reset, 0 read 1, 1 reset, 1 read 1, 0 reset, 0 read 1, 1 read 1"
}

test "one device's second restart holds up no other's command or alarm" {
  var rig =
    Rig.paced([listing_of(1, 2300), Listing { address: 3, watch: 200ms }, Listing { address: 2 }])

  rig.run_for(30s)
  rig.restart(2)
  rig.devices[2].raise([2])
  for command in 0..2 { _ = rig.master.submit(2, [u8(command)]) }
  rig.clear_and_run(18465ms)
  expect rig.timeline_of(2) == [
    "30000: 2 command",
    "30010: device 2 has restarted",
    "30010: device 2, command 0: may have run",
    "30010: 2 reset",
    "30020: 2 collect",
    "30030: device 2, event: [02]",
    "30030: 2 command",
    "30040: device 2, command 1: done [01]",
  ]

  rig.restart(2)
  rig.run_until(49s)

  _ = rig.master.submit(1, [1])
  rig.devices[3].raise([3])
  rig.clear_and_run(220ms)
  expect rig.times_of("1 command") == [49_000]
  expect rig.times_of("device 3, event: [03]") == [49_060]
}

test "however often devices restart, cycles and commands end, and another is polled" (seed: u32) {
  var rng = random.new(seed)
  var listings: List<Listing> = [listing_of(0, 30)]
  for address in 1..=(1 + rng.below(12)) {
    listings.push(Listing { ..listing_of(u8(address), rng.below(3)), watch: 20ms })
  }

  var rig = Rig.paced(listings, Options {
    timeout: 11ms,
    urgent_burst: 1 + rng.below(2),
    timed_burst: 1 + rng.below(2),
  })

  rig.busy.add(0)
  chance = rng.float()
  for step in 0..1000 {
    for listing in listings[1..] {
      if rng.float() < chance { rig.restart(listing.address) }
    }

    if step < 200 and step % 10 == 0 { _ = rig.master.submit(u8(rng.below(listings.size)), [1]) }
    rig.run_for(10ms)
  }

  expect rig.outcomes().size == 20
  expect rig.times_of("0 read 30").size >= 2
}
