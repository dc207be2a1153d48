// A slow, plain model of whose turn it is, written from NOTES.md and README.md. The master has to
// send the same requests at the same times, and give the same statuses, whatever its devices do.
import random
import ./frame { Reply, ReplyBody, Request, RequestBody }
import ./polling { Action, Listing, Master, Options, Read, Status }

// The model's times are counted from the start.
const at_once = 0s - 1h

type ModelPoint {
  listed: Read,
  is_demoted: Bool = false,
  due_at: Duration = at_once,
  // Whether this cycle has yet to read it.
  is_owed: Bool = false,
  was_read: Bool = false,
  value_at: Duration? = none,
}

fn ModelPoint.is_timed(self) -> Bool { @listed.is_timed and not @is_demoted }

type ModelDevice {
  listing: Listing,
  points: List<ModelPoint>,
  first_point: Int = 0,
  latest_ordinary_read: Int = -1,
  is_offline: Bool = false,
  is_reset: Bool = false,
  has_answered: Bool = false,
  heard_at: Duration? = none,
  has_events: Bool = false,
  is_turn_of_events: Bool = false,
  // For each queued command, whether it was already queued at the latest reset.
  commands: List<Bool> = [],
  was_asked: Bool = true,
  was_sent_reset: Bool = true,
  // Ten timeouts after the first try of its latest reset.
  reset_pause_ends: Duration = at_once,
  has_restarted_after_reset: Bool = false,
  was_probed: Bool = false,
  awaits_usual_probe: Bool = false,
}

fn ModelDevice.is_ready(self) -> Bool { @is_reset and not @is_offline }
fn ModelDevice.is_owed_reset(self) -> Bool { not (@is_offline or @is_reset or @was_sent_reset) }

fn ModelDevice.probe(self) -> RequestBody {
  if @is_reset { :check } else { :reset }
}

fn ModelDevice.urgent(self, now: Duration) -> RequestBody? {
  if @is_offline or not @has_answered { return none }
  if not @is_reset {
    return if @was_sent_reset and now < @reset_pause_ends { none } else { :reset }
  }

  if @has_events and (@is_turn_of_events or @commands.is_empty()) { return :collect }
  if @commands.is_empty() { none } else { :task(:command([])) }
}

fn ModelDevice.timed(self, now: Duration) -> RequestBody? {
  if not @is_ready() { return none }
  due = @points.filter(point => point.is_timed() and point.due_at <= now)
  if due.sorted_by(point => point.due_at).first() is some(point) {
    return :task(:read(point.listed.point))
  }

  if (@heard_at else at_once) + (try @listing.watch) <= now { :check } else { none }
}

fn ModelDevice.owed(self) -> RequestBody? {
  if @is_owed_reset() { return :reset }
  if not @is_ready() or @has_restarted_after_reset { return none }
  for point in @points[@first_point..] + @points[..@first_point] {
    if point.is_owed { return :task(:read(point.listed.point)) }
  }

  if @was_asked { none } else { :check }
}

// A full read doesn't move the periods of ordinary reads.
fn ModelDevice.forget_values(edit self) {
  @first_point = @latest_ordinary_read + 1
  for edit point in @points {
    due_at = if point.listed.is_timed { at_once } else { point.due_at }
    point = ModelPoint { listed: point.listed, due_at, is_owed: not point.listed.is_timed }
  }
}

fn ModelDevice.status(self, now: Duration) -> Status {
  if @is_offline { return :offline }
  if not @is_reset or @points.any(point => not point.was_read) { return :initializing }
  if @listing.watch is some(watch) {
    heard_at = @heard_at else return :initializing
    if now - heard_at > watch * 3 { return :stale }
  }

  are_young = @points.all(point => now - (point.value_at else at_once) <= point.listed.period * 3)
  if are_young { :fresh } else { :stale }
}

// Each device's address is its index, and so is each point's number.
type Model {
  options: Options,
  devices: List<ModelDevice>,
  next_cycle_at: Duration = at_once,
  probes: Int = 0,
  asked_for: List<Int> = [],
  urgent_count: Int = 0,
  timed_count: Int = 0,
  last_probed: Int = -1,
  last_urgent: Int = -1,
  last_timed: Int = -1,
}

type Poll { address: Int, body: RequestBody, is_requested: Bool = false }

fn Model.first_after(self, last: Int, wanted: fn(ModelDevice) -> RequestBody?) -> Poll? {
  for offset in 1..=@devices.size {
    address = (last + offset) % @devices.size
    if wanted(@devices[address]) is some(body) { return Poll { address, body } }
  }

  none
}

fn Model.owed(self) -> Poll? {
  for address, device in @devices {
    is_early = device.listing.watch is not none or device.listing.reads.any(each => each.is_timed)
    if is_early and device.is_owed_reset() { return Poll { address, body: :reset } }
  }

  if @first_after(-1, device => device.owed()) is some(poll) { return poll }
  if @probes == @options.probes_per_cycle { return none }
  @first_after(@last_probed, device => {
    if device.was_asked or not device.is_offline { return none }
    device.probe()
  })
}

fn Model.requested(self) -> Poll? {
  if @probes == @options.probes_per_cycle { return none }
  address = try @asked_for.first_where(
    each => not (@devices[each].was_probed or @devices[each].awaits_usual_probe)
  )
  Poll { address, body: @devices[address].probe(), is_requested: true }
}

fn Model.start_cycle(edit self, now: Duration) {
  @next_cycle_at = now + @options.cycle_time
  @probes = 0
  for edit device in @devices {
    device.was_asked = false
    device.was_sent_reset = false
    device.has_restarted_after_reset = false
    device.was_probed = false
    for edit point in device.points {
      point.is_owed = not point.is_timed() and (point.due_at <= now or not point.was_read)
      if point.is_owed { point.due_at = now + point.listed.period }
    }
  }
}

fn Model.choose(edit self, now: Duration) -> Poll? {
  if now >= @next_cycle_at and @owed() is none { @start_cycle(now) }
  owed = @requested() else @owed()
  timed = @first_after(@last_timed, device => device.timed(now))
  is_held = @urgent_count >= @options.urgent_burst and (owed else timed) is not none
  if not is_held and @first_after(@last_urgent, device => device.urgent(now)) is some(poll) {
    @urgent_count += 1
    @last_urgent = poll.address
    return poll
  }

  @urgent_count = 0
  if timed is none or (owed is not none and @timed_count >= @options.timed_burst) {
    @timed_count = 0
    return owed
  }

  @timed_count += 1
  @last_timed = (try timed).address
  timed
}

// Notes a request's first try.
fn Model.send(edit self, poll: Poll, now: Duration) {
  if @devices[poll.address].is_offline {
    @probes += 1
    @devices[poll.address].was_probed = true
    @asked_for.retain(address => address != poll.address)
    if poll.is_requested {
      @devices[poll.address].awaits_usual_probe = @devices.count(each => each.is_offline) > 1
    } else {
      @last_probed = poll.address
      for edit each in @devices { each.awaits_usual_probe = false }
    }
  }

  edit device = @devices[poll.address]
  device.was_asked = true
  match poll.body {
    :reset => {
      device.was_sent_reset = true
      device.reset_pause_ends = now + @options.timeout * 10
      device.commands = device.commands.map(_ => true)
    }
    :check => {}
    :collect => device.is_turn_of_events = false
    :task(:command(_)) => {
      device.is_turn_of_events = true
      _ = device.commands.remove(0)
    }
    :task(:read(number)) => {
      edit point = device.points[number]
      point.is_owed = false
      if point.is_timed() {
        point.due_at = now + point.listed.period
      } else {
        device.latest_ordinary_read = number
      }
    }
  }
}

// `is_follow_up` says that the reply is to the check after `asked`, which is a read.
fn ModelDevice.hear(
  edit self,
  asked: RequestBody,
  asked_at: Duration,
  reply: Reply,
  is_follow_up: Bool,
) {
  if not @is_offline and not is_follow_up { @heard_at = asked_at }
  @is_offline = false
  @has_answered = true
  @has_events = reply.has_events
  @is_reset = reply.body is not :restarted
  if not @is_reset {
    @forget_values()
    if @was_sent_reset { @has_restarted_after_reset = true }
    if @was_sent_reset or @commands.has(true) { @commands.clear() }
    return
  }

  :task(:read(number)) = asked else return
  edit point = @points[number]
  point.was_read = true
  point.value_at = if reply.body is :answer(:done(_)) { asked_at } else { none }
  if not is_follow_up {
    point.is_demoted = false
    if point.is_timed() { point.due_at = asked_at + point.listed.period }
  } else if point.is_timed() {
    point.is_demoted = true
  } else {
    @first_point = number + 1
    for edit other in @points {
      if replace(edit other.is_owed, false) { other.due_at = at_once }
    }
  }
}

// A master and its model, with devices that reply at random. All times are multiples of `tick`.
type Pair {
  master: Master,
  model: Model,
  rng: random.Rng,
  start: MonotonicTime,
  now: Duration = 0s,
  // How likely the user is to ask for a probe, before each turn and during each try.
  impatience: F64,
}

const tick = 10ms

fn Pair.next(edit self) -> Action {
  loop {
    action = @master.next(@start + @now)
    if action is not :report(_) { return action }
  }
}

fn Pair.expect_request(edit self, poll: Poll) -> Request {
  :send(frame) = @next() else panic("{poll.address} wasn't sent a request at {@now}")
  request = Request.decode(frame) else panic("the master sent a bad frame")
  expect request.address == poll.address and request.body == poll.body
  request
}

fn Pair.maybe_ask(edit self) {
  if @rng.float() >= @impatience { return }
  address = @rng.below(@model.devices.size)
  if not @model.devices[address].is_offline {
    expect @master.request_probe(u8(address)) fails :not_offline(_)
    return
  }

  @master.request_probe(u8(address))
  if not @model.asked_for.has(address) { @model.asked_for.push(address) }
}

// Lets each try of a request time out or be answered, and returns the reply.
fn Pair.exchange(edit self, poll: Poll, tries: Int, loss: F64) -> Reply? {
  for _ in 0..tries {
    request = @expect_request(poll)
    @maybe_ask()
    if @rng.float() < loss {
      @now += @model.options.timeout
      continue
    }

    body: ReplyBody = match request.body {
      :reset => :ready
      _ if @rng.float() < loss / 8.0 => :restarted
      :check | :collect => :idle
      :task(_) => :answer(if @rng.below(10) == 0 { :refused([]) } else { :done([]) })
    }

    reply = Reply {
      address: request.address,
      bit: request.bit,
      has_events: @rng.below(6) == 0,
      body,
    }

    @now += tick * @rng.below(3)
    expect @master.receive(reply.encode())
    return reply
  }

  none
}

fn Pair.take_turn(edit self, loss: F64) {
  poll = @model.choose(@now) else {
    var until = @now
    while until < @model.next_cycle_at
        and @model.devices.all(each => (each.timed(until) else each.urgent(until)) is none) {
      until += tick
    }

    expect @next() == :wait(@start + until)
    @now = until + tick * (@rng.below(3) - 1)
    return
  }

  asked_at = @now
  tries = if @model.devices[poll.address].is_offline { 1 } else { @model.options.retries + 1 }
  @model.send(poll, @now)
  var reply = @exchange(poll, tries, loss)
  is_follow_up = reply is none and poll.body is :task(:read(_))
  if is_follow_up {
    reply = @exchange(Poll { ..poll, body: :check }, 1, loss / 2.0)
  }

  if reply is not none { @model.asked_for.retain(address => address != poll.address) }
  edit device = @model.devices[poll.address]
  if reply is some(heard) { return device.hear(poll.body, asked_at, heard, is_follow_up) }
  if device.is_offline { return }

  expect @master.next(@start + @now) == :report(:offline(device.listing.address))
  device.is_offline = true
  device.heard_at = none
  device.forget_values()
  device.commands.clear()
}

fn any_listing(address: Int, cycle_time: Duration, edit rng: random.Rng) -> Listing {
  var listing = Listing { address: u8(address) }
  if rng.below(2) == 0 { listing.watch = tick * (1 + rng.below(30)) }
  for point in 0..rng.below(5) {
    is_timed = rng.below(2) == 0
    period = (if is_timed { tick } else { cycle_time }) + tick * rng.below(40)
    listing.reads.push(Read { point: u16(point), period, is_timed })
  }

  listing
}

test "the master takes the same turns as the model, and gives the same statuses" (seed: u32) {
  var rng = random.new(seed)
  options = Options {
    timeout: tick * 3,
    retries: rng.below(2),
    cycle_time: tick * (1 + rng.below(each(40, 200))),
    probes_per_cycle: 1 + rng.below(2),
    urgent_burst: 1 + rng.below(3),
    timed_burst: 1 + rng.below(4),
  }

  var listings = List<Listing>()
  for address in 0..=rng.below(4) {
    listings.push(any_listing(address, options.cycle_time, edit rng))
  }

  devices = listings.map(listing => ModelDevice {
    listing,
    points: listing.reads.map(listed => ModelPoint { listed }),
  })

  loss = rng.float() * 0.4
  var pair = Pair {
    master: Master.new(listings, options),
    model: Model { options, devices },
    rng,
    start: Clock.monotonic(),
    impatience: each(0.0, 0.1, 0.8),
  }

  for _ in 0..500 {
    edit target = pair.model.devices[pair.rng.below(listings.size)]
    if pair.rng.below(5) == 0 and not target.is_offline {
      _ = pair.master.submit(target.listing.address, [])
      target.commands.push(false)
    }

    pair.maybe_ask()
    pair.take_turn(loss)
    for device in pair.model.devices {
      expect pair.master.status(device.listing.address, pair.start + pair.now)
        == device.status(pair.now)
    }
  }
}
