// Runs a master and its devices over a link that loses, damages, repeats and delays frames, while
// devices restart and are unplugged. It uses only what a user can, and checks the rules in NOTES.md
// against its own record of what happened.
import polling { Address, Answer, CommandId, Device, Listing, Master, Notice, Options, Outcome }
import polling { Point, Read, Task }
import random

const device_count = 3
const points: List<Point> = [1, 2]
const max_age = 3s

// A device, and the truth about it. Its events are numbered from 0.
type Station {
  device: Device,
  is_unplugged: Bool = false,
  events_raised: Int = 0,
  events_reported: List<Int> = [],
  events_wiped: Set<Int> = Set(),
  is_reported_offline: Bool = false,
  // When the device really took each value that was reported since it restarted or went offline.
  sampled_at: Map<Point, Duration> = Map(),
  polls_this_cycle: Int = 0,
  probes_this_cycle: Int = 0,
}

// A command's bytes are its index among these.
type Submitted { address: Address, id: CommandId, runs: Int = 0, outcome: Outcome? = none }

type World {
  options: Options,
  master: Master,
  stations: List<Station>,
  start: MonotonicTime,
  elapsed: Duration = 0s,
  requests: Deque<List<u8>> = Deque(),
  replies: Deque<List<u8>> = Deque(),
  commands: List<Submitted> = [],
  busy_until: Duration = 0s,
  cycle_started_at: Duration? = none,
}

fn World.new(options: Options) -> World {
  reads = points.map(point => Read { point, period: 1s, max_age })
  listings = List.filled_by(device_count, index => Listing { address: u8(index), reads })
  World {
    options,
    master: Master.new(listings, options) catch e { panic("{e}") },
    stations: listings.map(listing => Station { device: Device.new(listing.address, 5) }),
    start: Clock.monotonic(),
  }
}

fn to_bytes(number: Int) -> List<u8> { "{number}".into_bytes() }
fn to_number(bytes: [u8]) -> Int { bytes.to_int() else panic("these bytes were never sent") }

fn World.now(self) -> MonotonicTime { @start + @elapsed }

// Takes the master's reports, and then its frame if it has one.
fn World.run_master(edit self) {
  loop {
    cycle = @master.cycle
    action = @master.next(@now())
    if @master.cycle != cycle { @check_new_cycle() }

    match action {
      :report(notice) => @check_notice(notice)
      :send(frame) => {
        @check_send(frame[0])
        @requests.push_back(frame)
        break
      }
      :wait(until) => {
        expect until > @now()
        break
      }
    }
  }

  @check_statuses()
}

fn World.check_new_cycle(edit self) {
  if @cycle_started_at is some(previous) {
    expect @elapsed - previous >= @options.cycle_time
    expect @stations.all(station => station.polls_this_cycle > 0 or station.is_reported_offline)
  }

  @cycle_started_at = @elapsed
  for edit station in @stations {
    station.polls_this_cycle = 0
    station.probes_this_cycle = 0
  }
}

fn World.check_send(edit self, address: Address) {
  expect @elapsed >= @busy_until
  @busy_until = @elapsed + @options.timeout

  edit target = @stations[address]
  target.polls_this_cycle += 1
  if target.is_reported_offline { target.probes_this_cycle += 1 }
  expect target.probes_this_cycle <= 1
  expect @stations.sum(station => station.probes_this_cycle) <= @options.probes_per_cycle
}

fn World.check_notice(edit self, notice: Notice) {
  match notice {
    :event(address, event) => {
      edit reported = @stations[address].events_reported
      if reported.last() is some(previous) { expect to_number(event) > previous }
      reported.push(to_number(event))
    }
    :outcome(address, id, outcome) => {
      edit command = @commands[Int(id)]
      expect command.id == id and command.address == address and command.outcome is none
      command.outcome = outcome
    }
    :reading(address, point, answer) => {
      :done(value) = answer else panic("no read is refused")
      expect value[0] == address and value[1] == point
      @stations[address].sampled_at[point] = to_number(value[2..]) * 1us
    }
    :online(address) => @stations[address].is_reported_offline = false
    :offline(address) => {
      expect not @stations[address].is_reported_offline
      @stations[address].is_reported_offline = true
      @stations[address].sampled_at.clear()
    }
    :restarted(address) => @stations[address].sampled_at.clear()
  }
}

fn World.check_statuses(self) {
  for station in @stations {
    status = @master.status(station.device.address, @now())
    expect (status == :offline) == station.is_reported_offline
    if status == :fresh {
      expect points.all(
        point => station.sampled_at.get(point) is some(at) and @elapsed - at <= max_age
      )
    }
  }
}

fn World.deliver_request(edit self) {
  frame = @requests.pop_front() else return
  for edit station in @stations {
    if station.is_unplugged { continue }
    address = station.device.address
    reply = station.device.receive(frame, task => perform(edit @commands, address, @elapsed, task))
    if reply is some(bytes) { @replies.push_back(bytes) }

    // An event leaves its device only once it has been reported.
    dropped = station.events_raised - station.device.events.size - 1
    expect dropped < 0 or station.events_reported.has(dropped) or station.events_wiped.has(dropped)
  }
}

fn perform(
  edit commands: List<Submitted>,
  address: Address,
  elapsed: Duration,
  task: Task,
) -> Answer {
  match task {
    :read(point) => :done(concat([[address, u8(point)], to_bytes(elapsed.micros())]))
    :command(bytes) => {
      edit command = commands[to_number(bytes)]
      command.runs += 1
      expect command.runs == 1 and command.address == address
      :done(bytes)
    }
  }
}

fn World.deliver_reply(edit self) {
  frame = @replies.pop_front() else return
  if @master.receive(frame) { @busy_until = @elapsed }
}

fn World.raise(edit self, address: Address) {
  edit station = @stations[address]
  station.device.raise(to_bytes(station.events_raised)) catch _ { return }
  station.events_raised += 1
}

fn World.submit(edit self, address: Address) {
  id = @master.submit(address, to_bytes(@commands.size)) catch :offline(_) { return }
  @commands.push(Submitted { address, id })
}

fn World.restart(edit self, address: Address) {
  edit station = @stations[address]
  for event in station.device.events { station.events_wiped.add(to_number(event)) }
  station.device = Device.new(address, 5)
}

// Loses, repeats or damages the frame that's next to arrive.
fn disturb(edit frames: Deque<List<u8>>, edit rng: random.Rng) {
  var frame = frames.pop_front() else return
  match rng.below(3) {
    0 => {}
    1 => for _ in 0..2 { frames.push_front(frame) }
    else => {
      frame[rng.below(frame.size)] ^= u8(1 + rng.below(255))
      frames.push_front(frame)
    }
  }
}

// One exchange's worth of a healthy link.
fn World.run_cleanly(edit self) {
  @run_master()
  while not @requests.is_empty() { @deliver_request() }
  while not @replies.is_empty() { @deliver_reply() }
  @elapsed += 10ms
}

// Mends the link, and checks that everything is then settled, and settled truthfully.
fn World.check_recovery(edit self) {
  for edit station in @stations { station.is_unplugged = false }
  for _ in 0..(800 + 2 * @commands.size) { @run_cleanly() }

  for station in @stations {
    expect @master.status(station.device.address, @now()) == :fresh
    expect station.device.events.is_empty()
    for event in 0..station.events_raised {
      expect station.events_reported.has(event) or station.events_wiped.has(event)
    }
  }

  for index, command in @commands {
    match command.outcome else panic("a command never ended") {
      :done(bytes) => expect command.runs == 1 and bytes == to_bytes(index)
      :not_sent => expect command.runs == 0
      :unknown => {}
      :refused(_) => panic("no command is refused")
    }
  }
}

type Step =
  | run_master
  | deliver_request
  | deliver_reply
  | tick
  | raise
  | submit
  | disturb_request
  | disturb_reply
  | restart
  | toggle_plug

fn World.take_step(edit self, step: Step, edit rng: random.Rng) {
  address = u8(rng.below(device_count))
  match step {
    :run_master => @run_master()
    :deliver_request => @deliver_request()
    :deliver_reply => @deliver_reply()
    :tick => @elapsed += rng.below(150) * 1ms
    :raise => @raise(address)
    :submit => @submit(address)
    :disturb_request => disturb(edit @requests, edit rng)
    :disturb_reply => disturb(edit @replies, edit rng)
    :restart => @restart(address)
    :toggle_plug => @stations[address].is_unplugged = not @stations[address].is_unplugged
  }
}

test "the rules hold on a bad link, and everything settles once it's mended" (seed: u32) {
  var rng = random.new(seed)
  var world = World.new(Options {
    retries: rng.below(4),
    probes_per_cycle: 1 + rng.below(3),
    urgent_burst: 1 + rng.below(4),
  })

  // Each run has its own mix of steps, so that some are calm, some slow and some full of faults.
  greatest_weights = [20.0, 20.0, 20.0, 6.0, 2.0, 2.0, 3.0, 3.0, 0.3, 0.3]
  weights = greatest_weights.map(weight => weight * (0.05 + rng.float()))
  for _ in 0..3000 {
    step = Step.all[rng.weighted(weights) else panic("the weights are positive")]
    world.take_step(step, edit rng)
  }

  world.check_recovery()
}

test "a flood of events and commands for one device leaves every device fresh" {
  var world = World.new(Options {})
  for round in 0..2000 {
    world.raise(0)
    world.submit(0)
    world.run_cleanly()
    if round < 100 { continue }
    for address in 0..device_count {
      expect world.master.status(u8(address), world.now()) == :fresh
    }
  }

  expect world.stations[0].events_reported.size > 900
  expect world.commands.count(command => command.outcome is some(:done(_))) > 900
}
