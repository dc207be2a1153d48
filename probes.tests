// How offline devices are probed and come back, as a user sees it.
import random
import ./polling { Address, Listing, Notice, Options, ProbeError }
import ./rig { Rig, listing_of, plain_listings, reply_frame }

// Usual probes

test "offline devices take turns at the allotted probes, which aren't retried" {
  var rig = Rig.new(plain_listings(4), Options { probes_per_cycle: 2 })
  rig.run_for(1s)
  rig.unplugged.extend([0, 1, 2])
  rig.clear_and_run(1s)
  expect rig.notices == [:offline(0), :offline(1), :offline(2)]

  for probes in ["0 check, 1 check", "2 check, 0 check", "1 check, 2 check"] {
    rig.clear_and_run(1s)
    expect rig.asked() == "3 check, {probes}"
    expect rig.notices.is_empty()
  }
}

test "an offline device gets one probe in a cycle, however many are allotted" {
  var rig = Rig.new(plain_listings(1), Options { probes_per_cycle: 5 })
  rig.unplugged.add(0)
  rig.run_for(1s)
  rig.clear_and_run(2s)
  expect rig.asked() == "0 reset, 0 reset"

  rig.unplugged.clear()
  rig.clear_and_run(2s)
  expect rig.asked() == "0 reset, 0 check"
  expect rig.notices == [:online(0)]
}

test "an offline device is still probed when every cycle overruns" {
  var rig = Rig.new(plain_listings(2))
  rig.unplugged.add(1)
  rig.run_for(1s)
  rig.clear_records()
  for _ in 0..4 {
    rig.step(rig.now)
    rig.now += 1s
  }

  expect rig.asked() == "0 check, 1 reset, 0 check, 1 reset"
}

test "a probe keeps the bit of the request that went unanswered" {
  var rig = Rig.new(plain_listings(1))
  rig.run_for(1s)
  rig.muted.add(0)
  rig.clear_and_run(3s)
  expect rig.requests.map(request => request.bit) == [true, true, true, true, true]

  rig.muted.clear()
  rig.clear_and_run(2s)
  expect rig.requests.map(request => request.bit) == [true, false]
  expect rig.notices == [:online(0)]
}

// Late replies

test "a probe's late reply brings its device back, while another's probe stays open" {
  var rig = Rig.new([listing_of(1, 1), listing_of(2, 1)], Options { probes_per_cycle: 2 })
  rig.run_for(500ms)
  rig.unplugged.extend([1, 2])
  rig.clear_and_run(1400ms)
  expect rig.timeline_where(what => what is :reported(_))
    == ["1400: device 1 is offline", "1800: device 2 is offline"]

  rig.unplugged = Set.of([2])
  rig.delays[1] = 120ms
  rig.clear_and_run(200ms)
  reply = rig.arrivals[0].frame
  rig.run_for(30ms)
  expect not rig.master.receive(reply)
  rig.run_for(500ms)
  expect rig.timeline() == [
    "2000: 1 check",
    "2100: 2 check",
    "2120: device 1 is online",
    "2200: 1 read 1",
    "2300: 1 read 1",
    "2320: device 1, point 1: [01]",
  ]
}

test "an event that takes longer than all its tries arrives once, and its device comes back" {
  var rig = Rig.new([listing_of(1, 1)])
  rig.event_delay = 450ms
  rig.run_for(500ms)
  rig.devices[1].raise([7])
  rig.clear_and_run(2s)
  expect rig.timeline() == [
    "1000: 1 read 1",
    "1000: device 1, point 1: [01]",
    "1000: 1 collect",
    "1100: 1 collect",
    "1200: 1 collect",
    "1300: device 1 is offline",
    "2000: 1 check",
    "2450: device 1 is online",
    "2450: device 1, event: [07]",
    "2450: 1 read 1",
    "2450: device 1, point 1: [01]",
  ]
  expect rig.status(1) == :fresh

  rig.clear_and_run(60s)
  expect rig.notices.all(notice => notice is :reading(_, _, _))
}

// Device 1 went offline before its first reset, and has since missed one probe.
fn probed() -> Rig {
  var rig = Rig.new(plain_listings(2))
  rig.unplugged.add(1)
  rig.run_for(2s)
  rig
}

test "a late reply counts only if it fits a probe since its device last went offline" {
  var rig = probed()
  expect not rig.master.receive(reply_frame(1, true, :ready))
  expect not rig.master.receive(reply_frame(1, false, :idle))
  expect not rig.master.receive(reply_frame(2, false, :ready))
  expect rig.master.receive(reply_frame(1, false, :ready))

  rig.clear_and_run(1s)
  expect rig.notices == [:online(1), :offline(1)]
  expect not rig.master.receive(reply_frame(1, true, :idle))

  rig.clear_and_run(1s)
  expect not rig.master.receive(reply_frame(1, true, :answer(:done([1]))))
  expect rig.master.receive(reply_frame(1, true, :idle))
}

test "a late reply leaves another device's request its deadline and retries" {
  var rig = probed()
  rig.unplugged.add(0)
  rig.clear_and_run(each<Duration>(50ms, 100ms, 300ms))
  expect rig.master.receive(reply_frame(1, false, :ready))
  rig.run_for(500ms)
  expect rig.notices[..2] == [:online(1), :offline(0)]
  expect rig.timeline_of(0)
    == ["2000: 0 check", "2100: 0 check", "2200: 0 check", "2300: device 0 is offline"]
}

test "slow devices come back with each event once, and don't hold up another" (seed: u32) {
  var rng = random.new(seed)
  options = Options { retries: rng.below(3), probes_per_cycle: 1 + rng.below(2) }
  var rig = Rig.new(List.filled_by(3, index => listing_of(u8(index), 1)), options)
  for slow in 0..2 {
    rig.delays[u8(slow)] = rng.below(100 * (options.retries + 1)) * 1ms
  }

  rig.event_delay = rng.below(2500) * 1ms

  for event in 0..3 {
    for slow in 0..2 { rig.devices[u8(slow)].raise([u8(event)]) }
    rig.unplugged.add(u8(rng.below(2)))
    rig.run_for(rng.below(2000) * 1ms)
    rig.unplugged.clear()
    rig.run_for(rng.below(2000) * 1ms)
  }

  for _ in 0..60 {
    rig.run_for(2s)
    expect rig.status(2) == :fresh
  }

  for slow in 0..2 {
    expect rig.status(u8(slow)) == :fresh
    expect rig.notices.filter(notice => notice is :event(from, _) and from == slow)
      == List.filled_by(3, event => Notice.event(u8(slow), [u8(event)]))
  }
}

// Requested probes

// Device 1 has 50 points. The others have none, and are unplugged from the start.
fn with_unplugged(addresses: [Address], probes_per_cycle: Int = 1) -> Rig {
  listings = [listing_of(1, 50)] + addresses.map(address => Listing { address })
  var rig = Rig.paced(listings, Options { retries: 0, probes_per_cycle })
  rig.unplugged.extend(addresses)
  rig
}

fn Rig.ask_for(edit self, addresses: [Address]) {
  for address in addresses { @master.request_probe(address) }
}

fn Rig.timeline_without_readings(self) -> List<Text> {
  @timeline_where(what => what is not :reported(:reading(_, _, _)))
}

// A device that has never answered is probed with resets.
fn Rig.timeline_of_resets(self) -> List<Text> {
  @timeline_where(what => what is :sent(request) and request.body is :reset)
}

test "a requested probe waits for neither its turn nor the cycle's reads" {
  var rig = with_unplugged([2, 3, 4])
  rig.run_for(1105ms)
  rig.unplugged.clear()
  rig.ask_for([4])
  rig.clear_and_run(20ms)
  expect rig.timeline_without_readings()
    == ["1110: 4 reset", "1120: device 4 is online", "1120: 1 read 12"]
}

test "asking again changes nothing until the probe is sent, and silence brings no notice" {
  var rig = with_unplugged([2])
  rig.run_for(1105ms)
  rig.ask_for([2, 2])
  rig.clear_and_run(45ms)
  asks_during_probe = each(false, true)
  if asks_during_probe { rig.ask_for([2, 2]) }
  rig.run_until(1225ms)
  expect rig.timeline_without_readings() == ["1110: 2 reset", "1210: 1 read 12", "1220: 1 read 13"]
  expect rig.status(2) == :offline

  rig.run_until(4s)
  expect rig.times_of("2 reset") == [1110, if asks_during_probe { 2000 } else { 2500 }, 3500]
}

test "requested probes go in the order that they were asked for" {
  var rig = with_unplugged([2, 3], probes_per_cycle: 2)
  rig.run_for(1105ms)
  rig.unplugged.clear()
  rig.ask_for([3, 2, 3])
  rig.clear_and_run(30ms)
  expect rig.timeline_without_readings() == [
    "1110: 3 reset",
    "1120: device 3 is online",
    "1120: 2 reset",
    "1130: device 2 is online",
    "1130: 1 read 12",
  ]
}

test "a requested probe doesn't change whose turn is next at the usual ones" {
  var rig = with_unplugged([2, 3, 4], probes_per_cycle: 3)
  rig.run_for(1105ms)
  rig.unplugged = Set.of([2, 4])
  rig.ask_for([3])
  rig.clear_and_run(800ms)
  expect rig.timeline_without_readings()[..2] == ["1110: 3 reset", "1120: device 3 is online"]
  expect rig.timeline_without_readings().last_items(3)
    == ["1500: 1 read 50", "1510: 2 reset", "1610: 4 reset"]
}

test "a command and a timed poll go ahead of a requested probe" {
  var rig = Rig.paced(
    [listing_of(1, 50), Listing { address: 2 }, Listing { address: 3, watch: 370ms }],
    Options { retries: 0 },
  )

  rig.unplugged.add(2)
  rig.run_for(1105ms)
  rig.unplugged.clear()
  rig.ask_for([2])
  _ = rig.master.submit(1, [1])
  rig.clear_and_run(40ms)
  expect rig.timeline_where(what => what is :sent(_))
    == ["1110: 1 command", "1120: 3 check", "1130: 2 reset", "1140: 1 read 12"]
}

test "a request lapses if its device comes back first" {
  var rig = with_unplugged([2])
  rig.run_for(1400ms)
  rig.unplugged.clear()
  rig.delays[2] = 605ms
  rig.run_until(2103ms)
  rig.delays[2] = 10ms
  rig.ask_for([2])
  rig.run_until(3s)
  expect rig.times_of("2 reset") == [510, 1500]
  expect rig.times_of("device 2 is online") == [2105]
  expect rig.times_of("1 read 12").last() == 2110
  expect rig.times_of("1 read 13").last() == 2120
  expect rig.times_of("2 check") == [2500]
}

test "asking fails, and changes nothing, unless the device is listed and offline" {
  var rig = with_unplugged([2])
  expect rig.master.request_probe(2) fails :not_offline(2)
  rig.run_for(1s)
  expect rig.times_of("2 reset") == [510]

  rig.clear_and_run(105ms)
  expect rig.master.request_probe(1) fails :not_offline(1)
  expect rig.master.request_probe(9) fails :unlisted(9)
  rig.run_until(2s)
  expect rig.times_of("2 reset") == [1500]

  expect "{ProbeError.not_offline(1)}" == "device 1 isn't offline"
  expect "{ProbeError.unlisted(9)}" == "device 9 isn't listed"
}

test "requests beyond the allotment go first in the cycles that follow" {
  var rig = with_unplugged([2, 3, 4])
  rig.run_for(1105ms)
  rig.ask_for([4, 3])
  rig.clear_and_run(2800ms)
  expect rig.timeline_of_resets() == ["1110: 4 reset", "2000: 3 reset", "3500: 2 reset"]
}

test "a request waits for the next cycle if a usual probe has used up the allotment" {
  var rig = with_unplugged([2, 3, 4])
  rig.run_for(1700ms)
  rig.ask_for([4])
  rig.clear_and_run(405ms)
  expect rig.timeline_without_readings() == ["2000: 4 reset", "2100: 1 read 1"]
}

test "a device that has had this cycle's probe keeps its place, and holds up no other" {
  var rig = with_unplugged([2, 3, 4], probes_per_cycle: 2)
  rig.run_for(1s)
  rig.clear_and_run(550ms)
  rig.ask_for([2, 4, 3])
  rig.run_until(3s)
  expect rig.timeline_of_resets()
    == ["1500: 2 reset", "1600: 4 reset", "2000: 2 reset", "2100: 3 reset"]
}

test "a device's second request waits for one usual probe, and not for its own" {
  var rig = with_unplugged([2, 3, 4])
  rig.run_for(1105ms)
  rig.ask_for([4])
  rig.clear_and_run(45ms)
  rig.ask_for([4])
  rig.run_until(5s)
  expect rig.timeline_of_resets()
    == ["1110: 4 reset", "2500: 2 reset", "3000: 4 reset", "4500: 3 reset"]
}

test "a request that waits for a usual probe holds up no other, and is over if that's its own" {
  var rig = with_unplugged([2, 3, 4], probes_per_cycle: 2)
  rig.run_for(1105ms)
  rig.ask_for([3])
  rig.clear_and_run(200ms)
  rig.ask_for([3, 4, 2])
  rig.run_until(3550ms)
  expect rig.timeline_of_resets()
    == ["1110: 3 reset", "1310: 4 reset", "2000: 2 reset", "2600: 3 reset", "3500: 4 reset"]
}

test "a second request waits for a usual probe only if another device was offline at the first" {
  var rig = Rig.paced([Listing { address: 1 }, Listing { address: 2 }, listing_of(3, 50)], Options {
    retries: 0,
    probes_per_cycle: 2,
  })

  rig.unplugged.extend([1, 2])
  rig.run_for(1105ms)
  rig.unplugged = Set.of([1])
  rig.ask_for([1, 2])
  rig.clear_and_run(195ms)
  expect rig.timeline_of_resets() == ["1110: 1 reset", "1210: 2 reset"]
  expect rig.times_of("device 2 is online") == [1220]

  rig.clear_records()
  for time in [1300ms, 2700ms, 3300ms] {
    rig.run_until(time)
    rig.ask_for([1])
  }

  rig.run_until(6s)
  expect rig.times_of("1 reset") == [2510, 3000, 4000, 5510]
}

test "a request made while a usual probe is open waits like any other" {
  var rig = with_unplugged([2])
  rig.run_for(1400ms)
  rig.clear_and_run(150ms)
  rig.ask_for([2])
  rig.run_until(3s)
  expect rig.times_of("2 reset") == [1500, 2000]
}

test "a request made while a probe is open lapses if that probe is answered" {
  var rig = with_unplugged([2])
  rig.run_for(1400ms)
  rig.unplugged.clear()
  rig.clear_and_run(105ms)
  rig.ask_for([2])
  rig.run_until(3s)
  expect rig.times_of("2 reset") == [1500]
  expect rig.times_of("2 check") == [2500]
}

test "a device can be probed in the cycle in which it went offline" {
  var rig = with_unplugged([2])
  rig.run_for(700ms)
  rig.unplugged.clear()
  rig.ask_for([2])
  rig.clear_and_run(305ms)
  expect rig.timeline_without_readings()
    == ["700: 2 reset", "710: device 2 is online", "1000: 1 read 1"]
}

test "a requested probe doesn't hold back the start of a cycle" {
  var rig = with_unplugged([2])
  rig.run_for(1s)
  rig.ask_for([2])
  rig.clear_and_run(2s)
  expect rig.times_of("2 reset") == [1000, 2500]
  expect rig.times_of("1 read 1") == [1100, 2000]
}

test "a requested probe waits for a read's retries and its check, and has one try" {
  var rig = Rig.paced([listing_of(1, 1), Listing { address: 2 }, Listing { address: 3 }])
  rig.unplugged.add(2)
  rig.run_for(1s)
  rig.silent.add((1, 1))
  rig.clear_and_run(each<Duration>(5ms, 100ms, 300ms, 305ms))
  rig.ask_for([2])
  rig.run_until(2s)
  expect rig.asked() == "1 read 1, 1 read 1, 1 read 1, 1 check, 2 reset, 3 check"
  expect rig.times_of("2 reset") == [1310]
}

test "a requested probe ends a burst of commands" {
  var rig = with_unplugged([2])
  rig.run_for(1105ms)
  rig.ask_for([2])
  for _ in 0..17 { _ = rig.master.submit(1, [1]) }
  rig.clear_and_run(280ms)
  burst = "1 command, ".repeat(8)
  expect rig.asked() == "{burst}2 reset, {burst}1 read 12, 1 command"
}

test "a late reply to a requested probe brings its device back" {
  var rig = with_unplugged([2, 3])
  rig.run_for(1105ms)
  rig.unplugged = Set.of([2])
  rig.delays[3] = 1700ms
  rig.ask_for([3])
  rig.clear_and_run(1710ms)
  expect rig.times_of("3 reset") == [1110]
  expect rig.times_of("device 3 is online") == [2810]
}

test "a request that has lapsed stays so when its device goes offline again" {
  var rig = with_unplugged([2])
  rig.run_for(1400ms)
  rig.unplugged.clear()
  rig.delays[2] = 300ms
  rig.clear_and_run(300ms)
  rig.unplugged.add(2)
  rig.ask_for([2])
  rig.clear_and_run(100ms)
  _ = rig.master.submit(2, [1])
  rig.run_until(3s)
  expect rig.times_of("device 2 is offline") == [1900]
  expect rig.times_of("2 check") == [2500]
}

test "on a full link, however often the user asks, probes go and cycles and commands end" (
  seed: u32,
) {
  var rng = random.new(seed)
  var listings: List<Listing> = [listing_of(1, 1, 10ms), Listing { address: 2, watch: 1us }]
  for address in 3..=5 { listings.push(Listing { address: u8(address) }) }
  var rig = Rig.paced(listings, Options {
    retries: 0,
    cycle_time: 10ms,
    probes_per_cycle: 1 + rng.below(4),
    urgent_burst: 1 + rng.below(2),
    timed_burst: 1 + rng.below(3),
  })

  rig.busy.add(2)
  rig.unplugged.extend([3, 4, 5])
  rig.restarts[1] = List.filled_by(1 + rng.below(5), _ => rng.below(2) == 0)
  rig.run_for(2s + 10ms * rng.below(50))

  rig.clear_records()
  for address in 1..=2 { _ = rig.master.submit(u8(address), [1]) }
  cycle = rig.master.cycle
  for _ in 0..500 {
    rig.ask_for([5, 4, 3])
    rig.run_for(10ms)
  }

  expect rig.outcomes().size == 2
  expect rig.master.cycle > cycle + 2
  for address in 3..=5 { expect rig.times_of("{address} reset").size >= 2 }
}

test "every address can be asked for at once" {
  var addresses = List.filled_by(256, index => u8(index))
  listings = addresses.map(address => Listing { address })
  var rig = Rig.paced(listings, Options { retries: 0, cycle_time: 1h, probes_per_cycle: 256 })
  rig.unplugged.extend(addresses)
  rig.run_for(1m)

  addresses.reverse()
  rig.ask_for(addresses + addresses)
  rig.clear_and_run(1m)
  expect rig.requests.map(request => request.address) == addresses
}

test "asking just after a device's probe was sent gets it another in the next cycle" {
  addresses = List.filled_by(32, index => u8(index + 1))
  var rig = Rig.paced(addresses.map(address => Listing { address }))
  rig.unplugged.extend(addresses)
  rig.run_for(9600ms)
  rig.clear_and_run(50ms)
  rig.unplugged = Set.of(addresses[1..])
  rig.ask_for([1])
  rig.run_until(11s)
  expect rig.times_of("1 reset") == [9600, 10_600]
  expect rig.times_of("device 1 is online") == [10_610]
}

test "asking for dead devices every second doesn't shut out one that's plugged in" {
  (count, limit) = each<(u8, Duration)>((2, 10s), (4, 30s))
  addresses = List.filled_by(count, index => u8(index + 1))
  var rig = Rig.paced(addresses.map(address => Listing { address }))
  rig.unplugged.extend(addresses)
  rig.run_for(1700ms)

  dead = addresses[..count - 1]
  rig.unplugged = Set.of(dead)
  while rig.now + 1s <= rig.start + limit {
    rig.ask_for(dead)
    rig.run_for(1s)
  }

  expect rig.status(count) == :fresh
}

test "whatever the user asks for, every offline device is probed in the end" (seed: u32) {
  var rng = random.new(seed)
  count = 2 + rng.below(4)
  listings = List.filled_by(count, index => listing_of(u8(index), 1))
  var rig = Rig.paced(listings, Options { retries: 0, probes_per_cycle: 1 + rng.below(3) })

  // Some devices answer each probe late, and then go offline again at their read.
  for listing in listings {
    rig.delays[listing.address] = 250ms
    if rng.below(3) > 0 { rig.unplugged.add(listing.address) }
  }

  chances = List.filled_by(count, _ => [0.0, 0.05, 1.0][rng.below(3)])
  var last_sent_in = List.filled(count, 0)
  for _ in 0..500 {
    for listing in listings {
      if rng.float() >= chances[listing.address] { continue }
      rig.master.request_probe(listing.address) catch :not_offline(_) {}
    }

    rig.clear_and_run(100ms)
    for request in rig.requests { last_sent_in[request.address] = rig.master.cycle }
    for cycle in last_sent_in { expect rig.master.cycle - cycle <= count * count }
  }
}

test "a device that keeps coming back and going offline doesn't shut out the others either" {
  var rig = Rig.paced([listing_of(1, 1), Listing { address: 2 }], Options { retries: 0 })
  rig.delays[1] = 250ms
  rig.unplugged.add(2)
  rig.run_for(900ms)
  rig.unplugged.clear()
  for _ in 0..4 {
    rig.ask_for([1])
    rig.run_for(1s)
  }

  expect rig.times_of("device 1 is online") == [1150, 2250, 4250]
  expect rig.times_of("device 2 is online") == [3010]
}
