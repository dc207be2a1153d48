import random
import ./frame { Task }
import ./rig { Rig, listing_of }
import ./setup { Listing, Options, Period }

test "a device is fresh once its last point has been read" {
  var rig = Rig.with_two_reads()
  while rig.requests.size < 3 {
    expect rig.status(0) == :initializing
    rig.step(rig.now)
  }

  expect rig.asked() == "0 reset, 0 read 1, 0 read 2"
  expect rig.status(0) == :fresh
  expect rig.status(9) is none
}

test "each point is read at its own period" {
  var rig = Rig.with_two_reads()
  rig.run_for(1s)
  expect rig.notices == [:online(0), :reading(0, 1, :done([1])), :reading(0, 2, :done([2]))]
  rig.clear_and_run(3s)
  expect rig.asked() == "0 read 1, 0 read 1, 0 read 1, 0 read 2"
}

test "a point is read in the first cycle that starts once its period has passed" (seed: u32) {
  var rng = random.new(seed)
  unit = each<Duration>(1us, 1ms, 1h)
  cycle_time = unit * (1 + rng.below(10))
  reads = List.filled_by(4, index => Read {
    point: u16(index),
    period: cycle_time + unit * rng.below(30),
  })

  var rig = Rig.new([Listing { address: 0, reads }], Options { cycle_time })
  var read_at = Map<Point, MonotonicTime>()
  for _ in 0..40 {
    due = reads.filter(
      listed => read_at.get(listed.point) is not some(time) or rig.now - time >= listed.period
    )
    for listed in due { read_at[listed.point] = rig.now }

    rig.clear_and_run(cycle_time)
    expect rig.tasks == due.map(listed => Task.read(listed.point))

    // The next cycle may start late.
    rig.now += unit * rng.below(3)
  }
}

test "a read that's late in its cycle isn't skipped in the next" {
  var rig = Rig.new([
    Listing { address: 0 },
    Listing { address: 1, reads: [Read { point: 1, period: 1s }] },
  ])

  rig.unplugged.add(0)
  rig.run_for(1s)
  rig.clear_and_run(1s)
  expect rig.asked() == "1 read 1, 0 reset"
}

test "reads that were missed aren't made up" {
  var rig = Rig.with_two_reads()
  rig.run_for(1s)
  rig.now += 24h
  rig.clear_and_run(3s)
  expect rig.asked() == "0 read 1, 0 read 2, 0 read 1, 0 read 1"
}

test "a value is stale after three periods, unless it has its own max_age" {
  (max_age, limit) = each<(Period?, Duration)>((none, 3s), (1500ms, 1500ms))
  var rig = Rig.new([Listing { address: 0, reads: [Read { point: 1, period: 1s, max_age }] }])
  start = rig.now
  rig.run_for(1s)
  expect rig.master.status(0, start + limit) == :fresh
  expect rig.master.status(0, start + limit + 1us) == :stale
  expect rig.master.status(0, MonotonicTime.distant_future()) == :stale
}

test "a value that came by a retry is as old as the first try" {
  var rig = Rig.with_two_reads()
  rig.run_for(1s)
  first_try = rig.now
  rig.muted.add(0)
  rig.clear_and_run(150ms)
  rig.muted.clear()
  rig.clear_and_run(100ms)
  expect rig.notices == [:reading(0, 1, :done([1]))]
  expect rig.master.status(0, first_try + 3s) == :fresh
  expect rig.master.status(0, first_try + 3s + 1us) == :stale
}

test "a refused read makes a device stale, and waits for its next period" {
  var rig = Rig.new([Listing { address: 0, reads: [Read { point: 13, period: 2s }] }])
  rig.run_for(3s)
  expect rig.asked() == "0 reset, 0 read 13, 0 check, 0 read 13"
  expect rig.notices.last() == :reading(0, 13, :refused([13]))
  expect rig.status(0) == :stale
}

test "a device is stale while a read is refused, even if its last value is still young" {
  var rig = Rig.with_two_reads()
  rig.run_for(1s)
  expect rig.status(0) == :fresh

  rig.refusing.add(0)
  rig.clear_and_run(1s)
  expect rig.notices == [:reading(0, 1, :refused([]))]
  expect rig.status(0) == :stale

  rig.refusing.clear()
  rig.clear_and_run(1s)
  expect rig.status(0) == :fresh
}

test "a device that comes back is read in full before it's fresh again" {
  var rig = Rig.with_two_reads()
  rig.run_for(1s)
  rig.muted.add(0)
  rig.clear_and_run(1s)
  expect rig.status(0) == :offline

  rig.muted.clear()
  rig.clear_records()
  while rig.requests.size < 3 {
    rig.step(rig.now)
    expect rig.status(0) == if rig.requests.size < 3 { Status.initializing } else { :fresh }
  }

  expect rig.asked() == "0 check, 0 read 2, 0 read 1"
}

// Device 1 has points 1 to 5, and never answers a read of point 2.
fn silent_point(period: Duration = 1s) -> Rig {
  var rig = Rig.new([listing_of(1, 5, period)])
  rig.silent.add((1, 2))
  rig
}

test "a device loses only the point that it doesn't answer" {
  var rig = silent_point()
  rig.run_for(1s)
  expect rig.timeline() == [
    "0: 1 reset",
    "0: device 1 is online",
    "0: 1 read 1",
    "0: device 1, point 1: [01]",
    "0: 1 read 2",
    "100: 1 read 2",
    "200: 1 read 2",
    "300: 1 check",
    "300: device 1, point 2: no answer",
  ]
  expect rig.requests.map(request => request.bit) == [false, true, false, false, false, false]
  expect rig.status(1) == :initializing

  for _ in 1..60 {
    rig.clear_and_run(1s)
    expect rig.asked()
      == "1 read 3, 1 read 4, 1 read 5, 1 read 1, 1 read 2, 1 read 2, 1 read 2, 1 check"
    expect not rig.notices.has(:offline(1))
    expect rig.status(1) == :stale
  }

  rig.silent.clear()
  for _ in 0..2 {
    rig.clear_and_run(1s)
    expect rig.asked() == "1 read 3, 1 read 4, 1 read 5, 1 read 1, 1 read 2"
    expect rig.status(1) == :fresh
  }
}

test "reads that were put off are due in the next cycle, and the unanswered one waits its period" {
  var rig = silent_point(60s)
  rig.run_for(1s)
  rig.clear_and_run(1ms)
  expect rig.asked() == "1 read 3, 1 read 4, 1 read 5"
  rig.clear_and_run(59s - 1ms)
  expect rig.tasks.is_empty()
  rig.clear_and_run(1ms)
  expect rig.asked() == "1 read 1, 1 read 2"
}

test "a device that answers no reads takes the time of only one in each cycle" {
  var rig = Rig.new([listing_of(1, 50), listing_of(2, 1)])
  for point in 1..=50 { rig.silent.add((1, u16(point))) }

  rig.run_for(60s)
  expect rig.timeline_where(what => what is :reported(:no_answer(_, _)))
    == List.filled_by(60, n => "{1000 * n + 300}: device 1, point {n % 50 + 1}: no answer")
  expect rig.notices.count(notice => notice is :reading(2, _, _)) == 60
}

test "a device that answers neither a read nor the check after it goes offline" {
  var rig = Rig.new([listing_of(1, 1)])
  rig.run_for(500ms)
  rig.unplugged.add(1)
  rig.clear_and_run(2s)
  expect rig.timeline() == [
    "1000: 1 read 1",
    "1100: 1 read 1",
    "1200: 1 read 1",
    "1300: 1 check",
    "1400: device 1 is offline",
    "2000: 1 check",
  ]
}

test "a device stops being fresh as soon as a read's last try times out" {
  var rig = Rig.with_two_reads()
  rig.run_for(1s)
  rig.muted.add(0)
  rig.clear_and_run(300ms)
  expect rig.status(0) == :fresh
  rig.clear_and_run(1ms)
  expect rig.asked() == "0 check"
  expect rig.status(0) == :stale
}

test "whichever points are silent, the others are read and every command is done" (seed: u32) {
  var rng = random.new(seed)
  listings = List.filled_by(2, index => listing_of(u8(index), 1 + rng.below(4)))
  var rig = Rig.new(listings, Options { retries: rng.below(4), urgent_burst: 1 + rng.below(3) })
  for _ in 0..rng.below(8) { rig.silent.add((u8(rng.below(2)), u16(1 + rng.below(4)))) }

  for _ in 0..20 {
    _ = rig.master.submit(u8(rng.below(2)), [1])
    rig.run_for(rng.below(300) * 1ms)
    expect not rig.notices.any(notice => notice is :offline(_))
  }

  rig.run_for(1s)
  expect rig.notices.count(notice => notice is :outcome(_, _, :done(_))) == 20

  // Each cycle gets at least one point further round a device's list.
  rig.clear_and_run(5s)
  for listing in listings {
    for listed in listing.reads {
      is_silent = rig.silent.has((listing.address, listed.point))
      told = if is_silent { "no answer" } else { "[0{listed.point}]" }
      line = "device {listing.address}, point {listed.point}: {told}"
      expect rig.notices.any(notice => "{notice}" == line)
      if is_silent { expect rig.status(listing.address) == :stale }
    }
  }
}

test "a cycle's reads go round from the latest unanswered point, and stop at the next" (seed: u32) {
  var rng = random.new(seed)
  reads = List.filled_by(5, index => Read { point: u16(index), period: 1s * (1 + rng.below(4)) })
  var rig = Rig.new([Listing { address: 0, reads }])
  var asked_at = Map<Point, MonotonicTime>(), first = 0
  for _ in 0..40 {
    rig.silent.clear()
    for _ in 0..rng.below(3) { rig.silent.add((0, u16(rng.below(5)))) }

    var expected = List<Task>()
    for listed in reads[first..] + reads[..first] {
      if asked_at.get(listed.point) is some(time) and rig.now - time < listed.period { continue }
      asked_at[listed.point] = rig.now
      expected.push(:read(listed.point))
      if rig.silent.has((0, listed.point)) {
        first = listed.point + 1
        break
      }
    }

    rig.clear_and_run(1s)
    expect rig.tasks == expected
  }
}
