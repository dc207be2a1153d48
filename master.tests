import ./device { Device }
import ./frame { ReplyBody, RequestBody }
import ./rig { Rig, plain_listings, reply_frame }
import ./setup { Read }

test "nothing is sent while an exchange is open, and then the same frame is sent again" {
  var master = Master.new(plain_listings(2))
  start = Clock.monotonic()
  first = master.next(start)
  expect first is :send(_)
  expect master.next(start + 99ms) == :wait(start + 100ms)
  expect master.next(start + 100ms) == first
  expect master.next(start + 100ms) == :wait(start + 200ms)
}

test "each wait ends at the timeout or at the next cycle, whatever those are" {
  timeout = each<Duration>(1us, 30ms, 10m)
  cycle_time = each<Duration>(1us, 50ms, 1h)
  var master = Master.new(plain_listings(1), Options { timeout, cycle_time })
  start = Clock.monotonic()
  expect master.next(start) is :send(_)
  expect master.next(start) == :wait(start + timeout)

  expect master.receive(reply_frame(0, false, :ready))
  expect master.next(start) == :report(:online(0))
  expect master.next(start) == :wait(start + cycle_time)
  expect master.next(start + cycle_time - 1us) == :wait(start + cycle_time)
  expect master.next(start + cycle_time) is :send(_)
}

test "a device is offline once its retries have run out" {
  retries = each(0, 1, 4)
  var rig = Rig.new(plain_listings(2), Options { retries })
  rig.unplugged.add(0)
  rig.run_for(1s)
  expect rig.asked() == "0 reset, ".repeat(retries + 1) + "1 reset"
  expect rig.notices == [:offline(0), :online(1)]
}

test "only the awaited reply closes an exchange" {
  var master = Master.new(plain_listings(2))
  awaited = reply_frame(0, false, :ready)
  expect not master.receive(awaited)

  :send(request) = master.next(Clock.monotonic()) else panic("nothing was sent")
  before = copy master
  expect not master.receive(request)
  expect not master.receive(awaited[1..])
  expect not master.receive(reply_frame(1, false, :ready))
  expect not master.receive(reply_frame(0, true, :ready))
  expect not master.receive(reply_frame(0, false, each(ReplyBody.idle, :restarted, :event([1]))))
  expect master == before

  expect master.receive(awaited)
  expect not master.receive(awaited)
}

// Returns a master that has just sent `body` to its device, and that request's bit.
fn awaiting(body: RequestBody) -> (Master, Bool) {
  var rig = Rig.new([Listing { address: 0, reads: [Read { point: 1, period: 5s }] }])
  rig.devices[0].raise([1])
  _ = rig.master.submit(0, [1])
  end = rig.now + 2s
  while rig.now < end {
    var master = copy rig.master
    if master.next(rig.now) is :send(frame) and Request.decode(frame) is some(request) {
      if request.body == body { return (master, request.bit) }
    }

    rig.step(end)
  }

  panic("that request was never sent")
}

test "each kind of request is ended only by the replies that README.md lists for it" {
  (request, listed) = each<(RequestBody, List<ReplyBody>)>(
    (:reset, [:ready]),
    (:check, [:idle, :event([1]), :restarted]),
    (:collect, [:idle, :event([1]), :restarted]),
    (:task(:read(1)), [:answer(:done([1])), :answer(:refused([1])), :restarted]),
    (:task(:command([1])), [:answer(:done([1])), :answer(:refused([1])), :restarted]),
  )

  reply = each<ReplyBody>(
    :ready,
    :restarted,
    :idle,
    :event([1]),
    :answer(:done([1])),
    :answer(:refused([1])),
  )
  (before, bit) = awaiting(request)
  var master = copy before
  expect master.receive(reply_frame(0, bit, reply)) == listed.has(reply)
  expect (master == before) == not listed.has(reply)
}

test "a device comes back after a reset that its master wasn't waiting for" {
  var rig = Rig.new(plain_listings(1))
  rig.run_for(2s)

  // The master's next request has the same bit as its first.
  late_reset = rig.requests[0].encode()
  _ = rig.devices[0].receive(late_reset, _ => panic("a reset isn't a task"))
  rig.clear_and_run(3s)
  expect rig.status(0) == :fresh
}

// What can put the two ends out of step, on a link that keeps none of its promises.
type Upset =
  | turns(Turns)
  | stray_request(Bool, RequestBody)
  | stray_reply(Bool, ReplyBody)
  | toggle_mute
  | raise
  | submit
  | restart
  | new_master

type Turns = Int where 1 <= it <= 8

test "a device comes back on a sound link, whatever either end has heard" (
  has_read: Bool,
  upsets: List<Upset>,
) {
  reads: List<Read> = if has_read { [Read { point: 1, period: 2s }] } else { [] }
  listings = [Listing { address: 0, reads }]
  var rig = Rig.new(listings)
  for upset in upsets {
    match upset {
      :turns(count) => for _ in 0..count { rig.step(rig.now + 1s) }
      :stray_request(bit, body) =>
        _ = rig.devices[0].receive(Request { address: 0, bit, body }.encode(), _ => :done([]))
      :stray_reply(bit, body) => rig.master.receive(reply_frame(0, bit, body))
      :toggle_mute => if rig.muted.has(0) { rig.muted.clear() } else { rig.muted.add(0) }
      :raise => rig.devices[0].raise([1])
      :submit => _ = rig.master.submit(0, [1]) catch :offline(_) { continue }
      :restart => rig.restart(0)
      :new_master => rig.master = Master.new(listings)
    }
  }

  rig.muted.clear()
  rig.clear_and_run(5s)
  expect rig.status(0) == :fresh
  expect rig.devices[0].events.is_empty()

  id = rig.master.submit(0, [2])
  rig.clear_and_run(1s)
  expect rig.notices.has(:outcome(0, id, :done([2])))
}

// Runs a master until it first waits. It doesn't use the rig, where every device hears every frame.
fn expect_full_read(listings: [Listing], point_count: Size) {
  var master = Master.new(listings), readings = 0
  var devices = List.filled_by(256, index => Device.new(u8(index), 0))
  now = Clock.monotonic()
  loop {
    match master.next(now) {
      :send(frame) => master.receive(devices[frame[0]].receive(frame, _ => :done([])) else [])
      :report(notice) => if notice is :reading(_, _, _) { readings += 1 }
      :wait(_) => break
    }
  }

  expect readings == point_count
  expect listings.all(listing => master.status(listing.address, now) == :fresh)
}

test "every address and every point can be used at once" {
  set_time_limit(120s)
  var listings = List.filled_by(256, index => Listing { address: u8(index) })
  listings[255].reads = List.filled_by(65536, index => Read { point: u16(index), period: 1s })
  listings.reverse()
  expect_full_read(listings, point_count: 65536)
}

test "every address and every point can be timed at once" {
  set_time_limit(120s)
  var listings = List.filled_by(256, index => Listing { address: u8(index), watch: 1s })
  listings[255].reads =
    List.filled_by(65536, index => Read { point: u16(index), period: 1s, is_timed: true })
  expect_full_read(listings, point_count: 65536)
}

test "errors name the device and the point" {
  expect "{SetupError.duplicate_address(4)}" == "device 4 is listed twice"
  expect "{SetupError.duplicate_point(4, 9)}" == "point 9 of device 4 is listed twice"
  expect "{SetupError.period_too_short(4, 9)}"
    == "point 9 of device 4 has a period that's shorter than the cycle_time"
  expect "{SubmitError.unlisted(4)}" == "device 4 isn't listed"
  expect "{SubmitError.offline(4)}" == "device 4 is offline"
}
