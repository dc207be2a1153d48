// Runs a master and its devices over a link that loses, damages, repeats and delays frames, while
// devices restart and are unplugged. It uses only what a user can, and checks the rules in NOTES.md
// against its own record of what happened.
import polling { Address, Answer, CommandId, Device, Listing, Master, Notice, Options, Outcome }
import polling { Point, Read, Status, Task }
import random

// Their addresses aren't their positions, and their reads differ in number, period and `max_age`.
const untimed_listings: List<Listing> = [
  Listing {
    address: 9,
    reads: [Read { point: 2, period: 1s }, Read { point: 1, period: 3s, max_age: 4500ms }],
  },
  Listing { address: 0 },
  Listing { address: 255, reads: [Read { point: 1, period: 1s, max_age: 1500ms }] },
  Listing {
    address: 1,
    reads: [
      Read { point: 7, period: 2s },
      Read { point: 0, period: 1s },
      Read { point: 2, period: 1s },
    ],
  },
]

// A watch alone, timed reads among ordinary ones, both together, and neither.
const timed_listings: List<Listing> = [
  Listing { address: 0, watch: 150ms },
  Listing {
    address: 9,
    reads: [Read { point: 2, period: 1s }, Read { point: 1, period: 100ms, is_timed: true }],
  },
  Listing {
    address: 255,
    reads: [
      Read { point: 1, period: 2s, is_timed: true },
      Read { point: 0, period: 200ms, max_age: 450ms, is_timed: true },
    ],
    watch: 80ms,
  },
  Listing { address: 1, reads: [Read { point: 7, period: 2s }] },
]

// The kinds of frame, which are in the low bits of its second byte.
const kind_mask: u8 = 0x3f
const reset_kind: u8 = 0x01
const check_kind: u8 = 0x02
const collect_kind: u8 = 0x03
const read_kind: u8 = 0x04
const command_kind: u8 = 0x05
const restarted_kind: u8 = 0x12

// How a read ended, with the time of its first try.
type Sample { asked_at: Duration, has_value: Bool }

// A device, and the truth about it. Its events are numbered from 0.
type Station {
  device: Device,
  reads: List<Read>,
  watch: Duration?,
  // When it was last heard, since it went offline.
  heard_at: Duration? = none,
  is_unplugged: Bool = false,
  is_refusing: Bool = false,
  events_raised: Int = 0,
  events_reported: List<Int> = [],
  events_wiped: Set<Int> = Set(),
  is_reported_offline: Bool = false,
  // The latest probe since it went offline, until a reply is accepted.
  probe: List<u8>? = none,
  // The last cycle in which its requested probe may go, until that's sent or the device comes back.
  probe_due_in: Int? = none,
  // Whether it has been probed on request since the last probe that nobody asked for.
  has_had_request: Bool = false,
  // Whether the master has had a reply to a reset since it last reported a restart.
  is_reset: Bool = false,
  // The reads that have ended since it restarted or went offline.
  samples: Map<Point, Sample> = Map(),
  // The point that's owed a `:no_answer` notice.
  unanswered: Point? = none,
  polls_this_cycle: Int = 0,
  cycle_polls_sent: Int = 0,
  probes_this_cycle: Int = 0,
  was_reset_this_cycle: Bool = false,
  // The first try of its latest reset, and how many commands had been submitted for any device.
  reset_at: Duration = 0s,
  submitted_at_reset: Size = 0,
  // Whether its latest restart should have ended its queue.
  has_lost_queue: Bool = false,
}

// A command's bytes are its index among these. `answer` is what the device said when it ran.
type Submitted {
  address: Address,
  id: CommandId,
  was_sent: Bool = false,
  answer: Answer? = none,
  outcome: Outcome? = none,
}

fn Submitted.is_queued_for(self, address: Address) -> Bool {
  @address == address and not @was_sent and @outcome is none
}

// The request that the master has neither had a reply to nor given up on. If it's the check that
// follows a read, `unanswered` is that read's point.
type OpenRequest { frame: List<u8>, tries: Int, unanswered: Point? = none }

type World {
  options: Options,
  master: Master,
  stations: Map<Address, Station>,
  start: MonotonicTime,
  elapsed: Duration = 0s,
  requests: Deque<List<u8>> = Deque(),
  replies: Deque<List<u8>> = Deque(),
  commands: List<Submitted> = [],
  open: OpenRequest? = none,
  first_try_at: Duration = 0s,
  busy_until: Duration = 0s,
  cycle_started_at: Duration? = none,
}

fn Station.new(listing: Listing) -> Station {
  Station { device: Device.new(listing.address, 5), reads: listing.reads, watch: listing.watch }
}

fn World.new(listings: [Listing], options: Options) -> World {
  World {
    options,
    master: Master.new(listings, options) catch e { panic("{e}") },
    stations: Map.of(listings, listing => (listing.address, Station.new(listing))),
    start: Clock.monotonic(),
  }
}

fn to_bytes(number: Int) -> List<u8> { "{number}".into_bytes() }
fn to_number(bytes: [u8]) -> Int { bytes.to_int() else panic("these bytes were never sent") }

fn kind_of(frame: [u8]) -> u8 { frame[1] & kind_mask }

fn World.now(self) -> MonotonicTime { @start + @elapsed }

// Takes the master's reports, and then its frame if it has one.
fn World.run_master(edit self) {
  loop {
    cycle = @master.cycle
    action = @master.next(@now())
    if @master.cycle != cycle { @check_new_cycle() }

    match action {
      :report(notice) => @check_notice(notice)
      :send(frame) => {
        @check_send(frame)
        @requests.push_back(frame)
        break
      }
      :wait(until) => {
        expect until > @now()
        break
      }
    }
  }

  expect @stations.all((_, station) => station.unanswered is none)
  @check_statuses()
}

fn World.check_new_cycle(edit self) {
  if @cycle_started_at is some(previous) {
    expect @elapsed - previous >= @options.cycle_time
    expect @stations.all(
      (_, station) => station.polls_this_cycle > 0 or station.is_reported_offline
    )
  }

  @cycle_started_at = @elapsed
  for _, edit station in @stations {
    if station.probe_due_in is some(cycle) { expect @master.cycle <= cycle }
    station.polls_this_cycle = 0
    station.cycle_polls_sent = 0
    station.probes_this_cycle = 0
    station.was_reset_this_cycle = false
  }
}

fn World.check_send(edit self, frame: [u8]) {
  expect @elapsed >= @busy_until
  @busy_until = @elapsed + @options.timeout

  // A read's last try is followed by a check with the same address and bit.
  if @open is some(open) and kind_of(open.frame) == read_kind and open.tries > @options.retries {
    expect frame[..2] == [open.frame[0], open.frame[1] - read_kind + check_kind]
    point = open.frame.le16(2) else panic("a read has a point")
    @stations[frame[0]].samples[point] = Sample { asked_at: @first_try_at, has_value: false }
    @open = OpenRequest { frame, tries: 1, unanswered: point }
    return
  }

  // A probe has only one try, and ends with no notice.
  if edit @open is some(open) and not @stations[open.frame[0]].is_reported_offline {
    expect frame == open.frame and open.tries <= @options.retries and open.unanswered is none
    open.tries += 1
    return
  }

  @open = OpenRequest { frame, tries: 1 }
  @first_try_at = @elapsed
  @check_new_request(frame)
}

fn World.check_new_request(edit self, frame: [u8]) {
  if @stations[frame[0]].is_reported_offline and @stations[frame[0]].probe_due_in is none {
    for _, edit station in @stations { station.has_had_request = false }
  }

  edit target = @stations[frame[0]]
  target.polls_this_cycle += 1

  // A requested probe can bring a device back for a full read in the cycle that took it offline.
  if target.probe_due_in.take() is not none {
    target.cycle_polls_sent = 0
    target.has_had_request = true
  }

  kind = kind_of(frame)
  is_extra_reset =
    kind == reset_kind and target.was_reset_this_cycle and not target.is_reported_offline
  if is_extra_reset { expect @elapsed - target.reset_at >= @options.timeout * 10 }
  if kind == reset_kind {
    target.was_reset_this_cycle = true
    target.reset_at = @elapsed
    target.submitted_at_reset = @commands.size
  }

  if kind == command_kind {
    edit command = @commands[to_number(frame[2..frame.size - 4])]
    expect not command.was_sent and command.outcome is none
    command.was_sent = true
  } else if kind != collect_kind and not is_extra_reset and not target.may_be_timed(frame) {
    // At worst, a cycle has a probe, a full read, a reset and another full read.
    target.cycle_polls_sent += 1
    expect target.cycle_polls_sent <= 2 + 2 * target.reads.size
  }

  if target.is_reported_offline {
    target.probes_this_cycle += 1
    target.probe = copy frame
  }

  expect target.probes_this_cycle <= 1
  expect @stations.values().sum(station => station.probes_this_cycle) <= @options.probes_per_cycle
}

fn Station.may_be_timed(self, frame: [u8]) -> Bool {
  if kind_of(frame) == check_kind { return @watch is not none }
  kind_of(frame) == read_kind
    and @reads.any(listed => listed.is_timed and frame.le16(2) == listed.point)
}

fn World.check_notice(edit self, notice: Notice) {
  match notice {
    :event(address, event) => {
      edit reported = @stations[address].events_reported
      if reported.last() is some(previous) { expect to_number(event) > previous }
      reported.push(to_number(event))
    }
    :outcome(address, id, outcome) => @check_outcome(address, id, outcome)
    :reading(address, point, answer) => {
      (:done(value) | :refused(value)) = answer
      expect value[0] == address and value[1] == point
      is_refused = answer is :refused(_)
      expect is_refused == (value[2] == 1)
      taken_at = to_number(value[3..]) * 1us
      expect taken_at >= @first_try_at
      @stations[address].samples[point] = Sample {
        asked_at: @first_try_at,
        has_value: not is_refused,
      }
    }
    :no_answer(address, point) => expect @stations[address].unanswered.take() == point
    :online(address) => @stations[address].is_reported_offline = false
    :offline(address) => {
      expect @open.take() is some(open)
        and open.frame[0] == address
        and kind_of(open.frame) != read_kind
        and open.tries == if open.unanswered is none { @options.retries + 1 } else { 1 }
      expect not @stations[address].is_reported_offline
      @stations[address].is_reported_offline = true
      @stations[address].heard_at = none
      @stations[address].samples.clear()
    }
    :restarted(address) => {
      edit station = @stations[address]
      station.is_reset = false
      station.samples.clear()
      station.has_lost_queue = station.was_reset_this_cycle
        or @commands[..station.submitted_at_reset].any(command => command.is_queued_for(address))
    }
  }
}

fn World.check_outcome(edit self, address: Address, id: CommandId, outcome: Outcome) {
  edit command = @commands[Int(id)]
  expect command.id == id and command.address == address and command.outcome is none
  command.outcome = outcome

  station = @stations[address]
  match outcome {
    :done(bytes) => expect command.answer == :done(bytes)
    :refused(reason) => expect command.answer == :refused(reason)
    :not_sent => expect not command.was_sent
      and (station.is_reported_offline or (station.has_lost_queue and not station.is_reset))
    :unknown => expect command.was_sent and (station.is_reported_offline or not station.is_reset)
  }
}

fn World.check_statuses(self) {
  for address, station in @stations {
    expect @master.status(address, @now()) == station.expected_status(@elapsed)
  }
}

fn Station.expected_status(self, elapsed: Duration) -> Status {
  if @is_reported_offline { return :offline }
  if not @is_reset or @samples.size < @reads.size { return :initializing }
  if @watch is some(watch) {
    heard_at = @heard_at else return :initializing
    if elapsed - heard_at > watch * 3 { return :stale }
  }

  for listed in @reads {
    sample = @samples[listed.point]
    max_age = listed.max_age else (listed.period * 3)
    if not sample.has_value or elapsed - sample.asked_at > max_age { return :stale }
  }

  :fresh
}

fn World.deliver_request(edit self) {
  frame = @requests.pop_front() else return
  for address, edit station in @stations {
    if station.is_unplugged { continue }
    is_refusing = station.is_refusing
    reply = station.device.receive(
      frame,
      task => perform(edit @commands, address, is_refusing, @elapsed, task),
    )
    if reply is some(bytes) { @replies.push_back(bytes) }

    // An event leaves its device only once it has been reported.
    dropped = station.events_raised - station.device.events.size - 1
    expect dropped < 0 or station.events_reported.has(dropped) or station.events_wiped.has(dropped)
  }
}

fn perform(
  edit commands: List<Submitted>,
  address: Address,
  is_refusing: Bool,
  elapsed: Duration,
  task: Task,
) -> Answer {
  bytes = match task {
    :read(point) =>
      concat([[address, u8(point), if is_refusing { 1 } else { 0 }], to_bytes(elapsed.micros())])
    :command(command) => command
  }

  answer: Answer = if is_refusing { :refused(bytes) } else { :done(bytes) }
  if task is :command(_) {
    edit command = commands[to_number(bytes)]
    expect command.answer is none and command.address == address
    command.answer = answer
  }

  answer
}

fn World.deliver_reply(edit self) {
  frame = @replies.pop_front() else return
  if not @master.receive(frame) { return }

  edit station = @stations[frame[0]]
  station.probe_due_in = none
  probe = station.probe.take()
  request = if @open?.frame[0] == frame[0] and @open.take() is some(open) {
    if kind_of(frame) != restarted_kind { station.unanswered = open.unanswered }
    if probe is none and open.unanswered is none { station.heard_at = @first_try_at }
    @busy_until = @elapsed
    open.frame
  } else {
    probe else panic("a reply was accepted with no request open and no probe sent")
  }

  if kind_of(request) == reset_kind { station.is_reset = true }
}

fn World.raise(edit self, address: Address) {
  edit station = @stations[address]
  station.device.raise(to_bytes(station.events_raised)) catch _ { return }
  station.events_raised += 1
}

fn World.submit(edit self, address: Address) {
  id = @master.submit(address, to_bytes(@commands.size)) catch :offline(_) { return }
  @commands.push(Submitted { address, id })
}

fn World.request_probe(edit self, address: Address) {
  // After this, any device that has come back has been reported.
  @run_master()

  device_count = @stations.size
  edit station = @stations[address]
  if not station.is_reported_offline {
    expect @master.request_probe(address) fails :not_offline(_)
    return
  }

  @master.request_probe(address)
  rounds = if station.has_had_request { 2 } else { 1 }
  if station.probe_due_in is none { station.probe_due_in = @master.cycle + rounds * device_count }
}

fn World.restart(edit self, address: Address) {
  edit station = @stations[address]
  for event in station.device.events { station.events_wiped.add(to_number(event)) }
  station.device = Device.new(address, 5)
}

// Loses, repeats or damages the frame that's next to arrive.
fn disturb(edit frames: Deque<List<u8>>, edit rng: random.Rng) {
  var frame = frames.pop_front() else return
  match rng.below(3) {
    0 => {}
    1 => for _ in 0..2 { frames.push_front(frame) }
    else => {
      frame[rng.below(frame.size)] ^= u8(1 + rng.below(255))
      frames.push_front(frame)
    }
  }
}

// One exchange's worth of a healthy link.
fn World.run_cleanly(edit self) {
  @run_master()
  while not @requests.is_empty() { @deliver_request() }
  while not @replies.is_empty() { @deliver_reply() }
  @elapsed += 10ms
}

// Mends the link and the devices, and checks that everything is then settled.
fn World.check_recovery(edit self) {
  for _, edit station in @stations {
    station.is_unplugged = false
    station.is_refusing = false
  }

  for _ in 0..(800 + 2 * @commands.size) { @run_cleanly() }

  for address, station in @stations {
    expect @master.status(address, @now()) == :fresh
    expect station.device.events.is_empty()
    for event in 0..station.events_raised {
      expect station.events_reported.has(event) or station.events_wiped.has(event)
    }
  }

  expect @commands.all(command => command.outcome is not none)
}

type Step =
  | run_master
  | deliver_request
  | deliver_reply
  | tick
  | raise
  | submit
  | disturb_request
  | disturb_reply
  | restart
  | toggle_plug
  | toggle_refusing
  | request_probe

fn World.take_step(edit self, step: Step, edit rng: random.Rng) {
  address = @stations.keys()[rng.below(@stations.size)]
  match step {
    :run_master => @run_master()
    :deliver_request => @deliver_request()
    :deliver_reply => @deliver_reply()
    :tick => @elapsed += rng.below(150) * 1ms
    :raise => @raise(address)
    :submit => @submit(address)
    :request_probe => @request_probe(address)
    :disturb_request => disturb(edit @requests, edit rng)
    :disturb_reply => disturb(edit @replies, edit rng)
    :restart => @restart(address)
    :toggle_plug => @stations[address].is_unplugged = not @stations[address].is_unplugged
    :toggle_refusing => @stations[address].is_refusing = not @stations[address].is_refusing
  }
}

test "the rules hold on a bad link, and everything settles once it's mended" (seed: u32) {
  var rng = random.new(seed)
  var world = World.new(each(untimed_listings, timed_listings), Options {
    retries: rng.below(4),
    probes_per_cycle: 1 + rng.below(3),
    urgent_burst: 1 + rng.below(4),
    timed_burst: 1 + rng.below(4),
  })

  // Each run has its own mix of steps, so that some are calm, some slow and some full of faults.
  greatest_weights = [20.0, 20.0, 20.0, 6.0, 2.0, 2.0, 3.0, 3.0, 0.3, 0.3, 0.5, each(0.0, 6.0)]
  weights = greatest_weights.map(weight => weight * (0.05 + rng.float()))
  for _ in 0..3000 {
    step = Step.all[rng.weighted(weights) else panic("the weights are positive")]
    world.take_step(step, edit rng)
  }

  world.check_recovery()
}

test "a flood of events and commands for one device leaves every device fresh" {
  var world = World.new(untimed_listings, Options {})
  for round in 0..2000 {
    world.raise(9)
    world.submit(9)
    world.run_cleanly()
    if round < 100 { continue }
    for listing in untimed_listings {
      expect world.master.status(listing.address, world.now()) == :fresh
    }
  }

  expect world.stations[9].events_reported.size > 900
  expect world.commands.count(command => command.outcome is some(:done(_))) > 900
}
