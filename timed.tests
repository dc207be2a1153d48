// Timed polls, as a user sees them. Each reply takes 10 ms.
import ./polling { Listing, Options, Status }
import ./rig { Rig, listing_of }

fn Rig.status(self, address: u8) -> Status? { @master.status(address, @now) }

test "a watched device is checked one watch after it was last heard" {
  var rig = Rig.paced([Listing { address: 1, watch: 200ms }])
  rig.run_until(450ms)
  rig.devices[0].raise([7])
  rig.run_until(1300ms)
  expect rig.timeline == [
    "0: 1 reset",
    "10: device 1 is online",
    "200: 1 check",
    "400: 1 check",
    "600: 1 check",
    "610: 1 collect",
    "620: device 1, event: [07]",
    "810: 1 check",
    "1000: 1 check",
    "1200: 1 check",
  ]
}

test "watched devices take turns, and a poll of the cycle follows each burst" {
  var rig = Rig.paced(
    [Listing { address: 1, watch: 10ms }, Listing { address: 2, watch: 10ms }, listing_of(3, 2)],
    Options { timed_burst: 3 },
  )

  rig.run(170ms)
  expect rig.asked()
    == "1 reset, 1 check, 1 check, 1 check, 2 reset, 2 check, 1 check, 2 check, 3 reset, "
      + "1 check, 2 check, 1 check, 3 read 1, 2 check, 1 check, 2 check, 3 read 2"
}

test "a timed check stands in for the cycle's" {
  var rig = Rig.paced([Listing { address: 1, watch: 500ms }])
  rig.run(2100ms)
  expect rig.times_of("1 check") == [500, 1000, 1500, 2000]
}

test "a probe doesn't count as hearing from a device, even if it's a reset" {
  var rig = Rig.paced([Listing { address: 1, watch: 200ms }])
  rig.unplugged.add(1)
  rig.run(500ms)
  rig.unplugged.clear()
  rig.run(800ms)
  expect rig.timeline
    == ["1000: 1 reset", "1010: device 1 is online", "1010: 1 check", "1210: 1 check"]
}

test "the check after a read doesn't count as hearing from a device" {
  var rig = Rig.paced([Listing { ..listing_of(1, 1), watch: 200ms }])
  rig.silent.add((1, 1))
  rig.run(600ms)
  expect rig.times_of("1 read 1") == [10, 110, 210]
  expect rig.times_of("1 check") == [310, 320, 520]
}
