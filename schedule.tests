import random
import ./frame { Task }
import ./master { Master }
import ./rig { Rig }
import ./setup { Listing, Options, Period }

// Device 0 has point 1, which is read every second, and point 2, which is read every third.
fn two_reads() -> Rig {
  reads: List<Read> = [Read { point: 1, period: 1s }, Read { point: 2, period: 3s }]
  Rig.new([Listing { address: 0, reads }])
}

fn Rig.status(self) -> Status? { @master.status(0, @now) }

test "a device is fresh once its last point has been read" {
  var rig = two_reads()
  while rig.requests.size < 3 {
    expect rig.status() == :initializing
    rig.step(rig.now)
  }

  expect rig.asked() == "0 reset, 0 read 1, 0 read 2"
  expect rig.status() == :fresh
  expect rig.master.status(9, rig.now) is none
}

test "each point is read at its own period" {
  var rig = two_reads()
  rig.run(1s)
  expect rig.notices == [:online(0), :reading(0, 1, :done([1])), :reading(0, 2, :done([2]))]
  rig.run(3s)
  expect rig.asked() == "0 read 1, 0 read 1, 0 read 1, 0 read 2"
}

test "a point is read in the first cycle that starts once its period has passed" (seed: u32) {
  var rng = random.new(seed)
  unit = each<Duration>(1us, 1ms, 1h)
  cycle_time = unit * (1 + rng.below(10))
  reads = List.filled_by(4, index => Read {
    point: u16(index),
    period: cycle_time + unit * rng.below(30),
  })

  var rig = Rig.new([Listing { address: 0, reads }], Options { cycle_time })
  var read_at = Map<Point, MonotonicTime>()
  for _ in 0..40 {
    due = reads.filter(
      listed => read_at.get(listed.point) is not some(time) or rig.now - time >= listed.period
    )
    for listed in due { read_at[listed.point] = rig.now }

    rig.run(cycle_time)
    expect rig.tasks == due.map(listed => Task.read(listed.point))

    // The next cycle may start late.
    rig.now += unit * rng.below(3)
  }
}

test "a read that's late in its cycle isn't skipped in the next" {
  var rig = Rig.new([
    Listing { address: 0 },
    Listing { address: 1, reads: [Read { point: 1, period: 1s }] },
  ])

  rig.unplugged.add(0)
  rig.run(1s)
  rig.run(1s)
  expect rig.asked() == "1 read 1, 0 reset"
}

test "reads that were missed aren't made up" {
  var rig = two_reads()
  rig.run(1s)
  rig.now += 24h
  rig.run(3s)
  expect rig.asked() == "0 read 1, 0 read 2, 0 read 1, 0 read 1"
}

test "a value is stale after three periods, unless it has its own max_age" {
  (max_age, limit) = each<(Period?, Duration)>((none, 3s), (1500ms, 1500ms))
  var rig = Rig.new([Listing { address: 0, reads: [Read { point: 1, period: 1s, max_age }] }])
  start = rig.now
  rig.run(1s)
  expect rig.master.status(0, start + limit) == :fresh
  expect rig.master.status(0, start + limit + 1us) == :stale
  expect rig.master.status(0, MonotonicTime.distant_future()) == :stale
}

test "a value that came by a retry is as old as the first try" {
  var rig = two_reads()
  rig.run(1s)
  first_try = rig.now
  rig.muted.add(0)
  rig.run(150ms)
  rig.muted.clear()
  rig.run(100ms)
  expect rig.notices == [:reading(0, 1, :done([1]))]
  expect rig.master.status(0, first_try + 3s) == :fresh
  expect rig.master.status(0, first_try + 3s + 1us) == :stale
}

test "a refused read makes a device stale, and waits for its next period" {
  var rig = Rig.new([Listing { address: 0, reads: [Read { point: 13, period: 2s }] }])
  rig.run(3s)
  expect rig.asked() == "0 reset, 0 read 13, 0 check, 0 read 13"
  expect rig.notices.last() == :reading(0, 13, :refused([13]))
  expect rig.status() == :stale
}

test "a device is stale while a read is refused, even if its last value is still young" {
  var rig = two_reads()
  rig.run(1s)
  expect rig.status() == :fresh

  rig.refusing.add(0)
  rig.run(1s)
  expect rig.notices == [:reading(0, 1, :refused([]))]
  expect rig.status() == :stale

  rig.refusing.clear()
  rig.run(1s)
  expect rig.status() == :fresh
}

test "a device with no reads is fresh only from its reset until it's found to have restarted" {
  var rig = Rig.new([Listing { address: 0 }])
  expect rig.status() == :initializing
  rig.muted.add(0)
  rig.run(150ms)
  expect rig.status() == :initializing

  rig.muted.clear()
  rig.run(850ms)
  expect rig.status() == :fresh

  rig.restart(0)
  while not rig.notices.has(:restarted(0)) { rig.step(rig.now) }
  expect rig.status() == :initializing
  rig.run(1s)
  expect rig.status() == :fresh

  rig.unplugged.add(0)
  rig.run(1s)
  expect rig.status() == :offline
}

test "a device that has restarted is read in full before it's fresh again" {
  var rig = two_reads()
  rig.run(1s)
  rig.restart(0)
  rig.clear_records()
  while rig.requests.size < 4 {
    rig.step(rig.now)
    expect rig.status() == if rig.requests.size < 4 { Status.initializing } else { :fresh }
  }

  expect rig.asked() == "0 read 1, 0 reset, 0 read 1, 0 read 2"
}

test "a device that comes back is read in full before it's fresh again" {
  var rig = two_reads()
  rig.run(1s)
  rig.muted.add(0)
  rig.run(1s)
  expect rig.status() == :offline

  rig.muted.clear()
  rig.clear_records()
  while rig.requests.size < 3 {
    rig.step(rig.now)
    expect rig.status() == if rig.requests.size < 3 { Status.initializing } else { :fresh }
  }

  expect rig.asked() == "0 check, 0 read 1, 0 read 2"
}

test "reads that can't be kept to are refused" {
  each_second = Read { point: 1, period: 1s }
  expect Master.new([
    Listing { address: 4, reads: [each_second, each_second] },
  ]) fails :duplicate_point(4, 1)
  expect Master.new([Listing { address: 4, reads: [each_second] }], Options {
    cycle_time: each(1s + 1us, 2s),
  }) fails :period_too_short(4, 1)
}
