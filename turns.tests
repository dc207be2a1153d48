// When cycles start, and how urgent work shares the link with their polls.
import ./polling { Master, Options }
import ./rig { Rig, plain_listings }

test "each device is reset, and then checked once in each cycle with a new bit" {
  var rig = Rig.new(plain_listings(2))
  rig.run_for(3s)
  expect rig.asked() == "0 reset, 1 reset, 0 check, 1 check, 0 check, 1 check"
  expect rig.requests.map(request => request.bit) == [false, false, true, true, false, false]
  expect rig.notices == [:online(0), :online(1)]
  expect rig.master.cycle == 3
}

test "a late clock reading starts one cycle, and not all that were missed" {
  var rig = Rig.new(plain_listings(1))
  rig.run_for(1s)
  rig.now += 24h
  rig.clear_and_run(1s)
  expect rig.asked() == "0 check"
}

test "a master with no devices just waits" {
  var master = Master.new([])
  start = Clock.monotonic()
  expect master.next(start) == :wait(start + 1s)
}

test "busy devices take turns, and a poll of the cycle follows each burst" {
  var rig = Rig.new(plain_listings(4), Options { urgent_burst: 2 })
  rig.run_for(1s)
  for address in 0..2 {
    for n in 0..4 { rig.devices[u8(address)].raise([u8(n)]) }
  }

  rig.clear_and_run(1s)
  expect rig.asked()
    == "0 check, 0 collect, 0 collect, 1 check, 1 collect, 0 collect, 2 check, "
      + "1 collect, 0 collect, 3 check, 1 collect, 1 collect"
}

test "a flood of commands doesn't put off a probe, or the cycles that wait for it" {
  var rig = Rig.new(plain_listings(3), Options { urgent_burst: 2 })
  rig.unplugged.add(2)
  rig.run_for(1s)
  for _ in 0..100 { _ = rig.master.submit(0, [1]) }

  rig.clear_records()
  while rig.requests.size < 9 { rig.step(rig.now + 1s) }
  expect rig.asked()
    == "0 command, 0 command, 1 check, 0 command, 0 command, 2 reset, 0 command, 0 command, "
      + "0 command"

  rig.now += 1s
  rig.clear_records()
  while rig.requests.is_empty() { rig.step(rig.now) }
  expect rig.asked() == "0 check"
}

test "bursts and turns carry on from one cycle into the next" {
  var rig = Rig.new(plain_listings(3), Options { urgent_burst: 2 })
  rig.run_for(999ms)
  for address in 0..3 {
    for _ in 0..2 { _ = rig.master.submit(u8(address), [1]) }
  }

  rig.clear_records()
  while rig.requests.size < 2 { rig.step(rig.now) }
  expect rig.asked() == "0 command, 1 command"

  rig.now += 1ms
  rig.clear_and_run(1s)
  expect rig.asked() == "0 check, 2 command, 0 command, 1 check, 1 command, 2 command"
}

test "a burst ends when the link goes idle" {
  var rig = Rig.new(plain_listings(2), Options { urgent_burst: 1 })
  rig.run_for(500ms)
  _ = rig.master.submit(1, [1])
  rig.clear_and_run(500ms)
  _ = rig.master.submit(1, [2])
  rig.clear_and_run(1s)
  expect rig.asked() == "1 command, 0 check"
}
