// Timed polls, as a user sees them. Each reply takes 10 ms.
import random
import ./polling { Listing, Master, Options, Read }
import ./rig { Rig, listing_of, timed_listing_of }

test "a watched device is checked one watch after it was last heard" {
  var rig = Rig.paced([Listing { address: 1, watch: 200ms }])
  rig.run_until(450ms)
  rig.devices[1].raise([7])
  rig.run_until(1300ms)
  expect rig.timeline() == [
    "0: 1 reset",
    "10: device 1 is online",
    "200: 1 check",
    "400: 1 check",
    "600: 1 check",
    "610: 1 collect",
    "620: device 1, event: [07]",
    "810: 1 check",
    "1000: 1 check",
    "1200: 1 check",
  ]
}

test "watched devices take turns, and a poll of the cycle follows each burst" {
  var rig = Rig.paced(
    [Listing { address: 1, watch: 10ms }, Listing { address: 2, watch: 10ms }, listing_of(3, 2)],
    Options { timed_burst: 3 },
  )

  rig.run_for(170ms)
  expect rig.asked()
    == "1 reset, 1 check, 1 check, 1 check, 2 reset, 2 check, 1 check, 2 check, 3 reset, "
      + "1 check, 2 check, 1 check, 3 read 1, 2 check, 1 check, 2 check, 3 read 2"
}

test "a timed check stands in for the cycle's" {
  var rig = Rig.paced([Listing { address: 1, watch: 500ms }])
  rig.run_for(2100ms)
  expect rig.times_of("1 check") == [500, 1000, 1500, 2000]
}

test "a probe doesn't count as hearing from a device, even if it's a reset" {
  var rig = Rig.paced([Listing { address: 1, watch: 200ms }])
  rig.unplugged.add(1)
  rig.run_for(500ms)
  rig.unplugged.clear()
  rig.clear_and_run(800ms)
  expect rig.timeline()
    == ["1000: 1 reset", "1010: device 1 is online", "1010: 1 check", "1210: 1 check"]
}

test "the check after a read doesn't count as hearing from a device" {
  var rig = Rig.paced([Listing { ..listing_of(1, 1), watch: 200ms }])
  rig.silent.add((1, 1))
  rig.run_for(600ms)
  expect rig.times_of("1 read 1") == [10, 110, 210]
  expect rig.times_of("1 check") == [310, 320, 520]
}

test "a watched device that comes back is initializing until it's heard" {
  var rig = Rig.paced([Listing { address: 1, watch: 200ms }])
  rig.run_for(300ms)
  rig.unplugged.add(1)
  rig.clear_and_run(200ms)
  rig.devices[1].raise([7])
  rig.run_until(1500ms)
  expect rig.status(1) == :offline

  rig.unplugged.clear()
  rig.run_until(2010ms)
  expect rig.status(1) == :initializing
  rig.run_until(2020ms)
  expect rig.status(1) == :fresh

  rig.run_until(2300ms)
  expect rig.timeline() == [
    "400: 1 check",
    "500: 1 check",
    "600: 1 check",
    "700: device 1 is offline",
    "1000: 1 check",
    "2000: 1 check",
    "2010: device 1 is online",
    "2010: 1 collect",
    "2020: device 1, event: [07]",
    "2210: 1 check",
  ]
}

test "a watched device is stale while another's retries hold the link for three watches" {
  var rig = Rig.paced([Listing { address: 1, watch: 50ms }, Listing { address: 2 }])
  rig.unplugged.add(2)
  rig.run_until(150ms)
  expect rig.status(1) == :fresh
  rig.run_until(151ms)
  expect rig.status(1) == :stale
  rig.run_until(319ms)
  expect rig.status(1) == :stale
  rig.run_until(320ms)
  expect rig.status(1) == :fresh

  expect rig.times_of("1 reset") == [0]
  expect rig.times_of("2 reset") == [10, 110, 210]
  expect rig.times_of("1 check") == [310]
}

test "a device that answers a retry was heard at the first try" {
  var rig = Rig.paced([Listing { address: 1, watch: 200ms }])
  rig.run_for(100ms)
  rig.muted.add(1)
  rig.clear_and_run(150ms)
  rig.muted.clear()
  rig.run_for(100ms)
  expect rig.times_of("1 check") == [200, 300]
  expect rig.master.status(1, rig.start + 800ms) == :fresh
  expect rig.master.status(1, rig.start + 800ms + 1us) == :stale
}

test "a watched device with a point still to read is initializing, however long ago it was heard" {
  var rig = Rig.paced([Listing { ..listing_of(1, 2), watch: 200ms }])
  rig.run_for(20ms)
  expect rig.master.status(1, rig.now + 1h) == :initializing
}

test "devices take turns at timed reads, and each sends the one that fell due earliest" {
  var rig = Rig.paced(
    [timed_listing_of(1, 2, 10ms), timed_listing_of(2, 1, 10ms), listing_of(3, 2)],
    Options { timed_burst: 2 },
  )

  rig.run_for(170ms)
  expect rig.asked()
    == "1 reset, 1 read 1, 1 read 2, 2 reset, 2 read 1, 1 read 1, 3 reset, 2 read 1, 1 read 2, "
      + "3 read 1, 2 read 1, 1 read 1, 3 read 2, 2 read 1, 1 read 2, 2 read 1, 1 read 1"
}

test "a timed read follows each burst of commands" {
  var rig =
    Rig.paced([Listing { address: 1 }, timed_listing_of(2, 1, 10ms)], Options { urgent_burst: 2 })
  rig.run_for(490ms)
  rig.clear_and_run(5ms)
  for _ in 0..5 { _ = rig.master.submit(1, [1]) }
  rig.run_until(580ms)
  expect rig.times_of("1 command") == [500, 510, 530, 540, 560]
  expect rig.times_of("2 read 1") == [490, 520, 550, 570]
}

test "the two bursts multiply" {
  var rig = Rig.paced(
    [Listing { address: 1 }, Listing { address: 2, watch: 10ms }, listing_of(3, 2)],
    Options { urgent_burst: 2, timed_burst: 2 },
  )

  for _ in 0..20 { _ = rig.master.submit(1, [1]) }
  rig.run_for(120ms)
  expect rig.timeline_of(3).is_empty()

  rig.clear_and_run(190ms)
  commands = "1 command, 1 command"
  gap = "{commands}, 2 check, {commands}, 2 check, {commands}"
  expect rig.asked() == "3 reset, {gap}, 3 read 1, {gap}, 3 read 2"
  expect rig.timeline_where(what => what is :sent(request) and request.address == 3)
    == ["120: 3 reset", "210: 3 read 1", "300: 3 read 2"]
}

test "a timed read keeps its own time, and those that were missed aren't made up" {
  var rig = Rig.paced([timed_listing_of(1, 1, 1500ms)])
  rig.run_for(3100ms)
  expect rig.times_of("1 read 1") == [10, 1510, 3010]
  expect rig.times_of("1 check") == [1000, 2000, 3000]

  rig.now = rig.start + 60s
  rig.clear_and_run(2s)
  expect rig.times_of("1 read 1") == [60_000, 61_500]
}

test "a watched device is checked only if no timed read is due" {
  var rig = Rig.paced([Listing { ..timed_listing_of(1, 1, 100ms), watch: 50ms }])
  rig.run_for(220ms)
  expect rig.times_of("1 read 1") == [10, 110, 210]
  expect rig.times_of("1 check") == [60, 160]
}

test "an unanswered timed read is an ordinary one until it gives a value" {
  var rig = Rig.paced([timed_listing_of(1, 2, 200ms)])
  rig.silent.add((1, 1))
  rig.run_until(1500ms)
  expect rig.status(1) == :stale

  rig.silent.clear()
  rig.run_until(2500ms)
  expect rig.status(1) == :fresh
  expect rig.times_of("1 read 1") == [10, 110, 210, 1000, 1100, 1200, 2000, 2200, 2400]
  expect rig.times_of("1 check") == [310, 1300]
  expect rig.times_of("device 1, point 1: no answer") == [320, 1310]
  expect rig.times_of("1 read 2") == [320, 520, 720, 920, 1310, 1510, 1710, 1910, 2110, 2310]
}

test "a refusal, a restart or going offline also makes it a timed read again" {
  var rig = Rig.paced([timed_listing_of(1, 1, 200ms)])
  rig.silent.add((1, 1))
  rig.run_for(1500ms)
  rig.silent.clear()
  match each("refusal", "restart", "offline") {
    "refusal" => rig.refusing.add(1)
    "restart" => rig.restart(1)
    else => rig.unplugged.add(1)
  }

  _ = rig.master.submit(1, [1])
  rig.clear_and_run(400ms)
  rig.unplugged.clear()
  rig.run_until(2450ms)
  expected = if rig.notices.has(:restarted(1)) {
    [1520, 1720, 1920, 2120, 2320]
  } else if rig.notices.has(:offline(1)) {
    [2010, 2210, 2410]
  } else {
    [2000, 2200, 2400]
  }

  expect rig.times_of("1 read 1") == expected
}

test "an unanswered timed read puts off no other, and then waits for its period" {
  var listing = listing_of(1, 3)
  listing.reads[1] = Read { point: 2, period: 2s, is_timed: true }
  var rig = Rig.paced([listing])
  rig.silent.add((1, 2))
  rig.run_for(4500ms)
  expect rig.times_of("1 read 2") == [10, 110, 210, 3010, 3110, 3210]
  expect rig.times_of("1 read 1") == [320, 1000, 2000, 3000, 4010]
  expect rig.times_of("1 read 3") == [330, 1010, 2010, 4000]
}

test "an unanswered ordinary read doesn't put off a timed one" {
  var listing = listing_of(1, 2)
  listing.reads[1] = Read { point: 2, period: 200ms, is_timed: true }
  var rig = Rig.paced([listing])
  rig.silent.add((1, 1))
  rig.run_for(1s)
  expect rig.times_of("device 1, point 1: no answer") == [330]
  expect rig.times_of("1 read 2") == [10, 330, 530, 730, 930]
}

test "a device with many points doesn't hold up another's timed read" {
  var rig = Rig.paced([listing_of(1, 300, 60s), timed_listing_of(2, 1, 250ms)])
  rig.run_for(20ms)
  while rig.now < rig.start + 4s {
    expect rig.status(2) == :fresh
    rig.step(rig.start + 4s)
  }

  expect rig.times_of("2 reset") == [0]
  expect rig.times_of("1 reset") == [20]
  expect rig.times_of("2 read 1") == List.filled_by(16, n => 10 + 250 * n)
  expect rig.times_of("1 read 300") == [3140]
  expect Master.new([listing_of(1, 300, 60s), listing_of(2, 1, 250ms)]) fails :period_too_short(
    2,
    1,
  )
}

test "devices with timed polls are reset first, in list order, but probes stay last" {
  var rig =
    Rig.paced([listing_of(1, 1), timed_listing_of(3, 1, 1h), Listing { address: 2, watch: 1h }])
  rig.unplugged.add(2)
  rig.run_for(1s)
  expect rig.asked() == "3 reset, 3 read 1, 2 reset, 2 reset, 2 reset, 1 reset, 1 read 1"
  rig.clear_and_run(1s)
  expect rig.asked() == "1 read 1, 3 check, 2 reset"
}

test "however many timed polls are due, cycles and commands end and every device has its turns" (
  seed: u32,
) {
  var rng = random.new(seed)
  cycle_time = each<Duration>(10ms, 300ms)
  var listings: List<Listing> = [
    listing_of(1, 1, cycle_time),
    timed_listing_of(2, 1, 1us),
    timed_listing_of(3, 20, 1us),
  ]
  for address in 4..(4 + rng.below(4)) {
    listings.push(Listing { address: u8(address), watch: 1us })
  }

  options = Options { cycle_time, urgent_burst: 1 + rng.below(2), timed_burst: 1 + rng.below(3) }
  var rig = Rig.paced(listings, options)
  for listing in listings[2..] { rig.busy.add(listing.address) }
  rig.run_for(1s + 10ms * rng.below(50))

  // Devices 1 and 2 restart at some of their reads, of which one is ordinary and one timed.
  for address in 1..=2 {
    rig.restarts[u8(address)] = List.filled_by(1 + rng.below(5), _ => rng.below(2) == 0)
  }

  rig.clear_and_run(10ms * rng.below(50))
  for listing in listings { _ = rig.master.submit(listing.address, [1]) }
  cycle = rig.master.cycle
  rig.clear_and_run(8s)
  expect rig.outcomes().size == listings.size
  expect rig.master.cycle > cycle + 1
  for point in 1..=20 { expect not rig.times_of("3 read {point}").is_empty() }
  for listing in listings[3..] { expect rig.times_of("{listing.address} check").size >= 20 }
}
