// Ten seconds in a pump house, on a simulated link and clock. A tank raises an alarm, a pump's
// reply is lost, the tank's cable is pulled out and put back, and the pump restarts.
import polling { Address, Answer, Device, Listing, Master, Notice, Outcome, Point, Read, Task }

const tank: Address = 1
const pump: Address = 2
const level: Point = 10
const starts: Point = 20

type PumpHouse {
  master: Master,
  tank_device: Device,
  pump_device: Device,
  pump_starts: Int = 0,
  is_tank_unplugged: Bool = false,
  will_lose_reply: Bool = false,
  opened_at: MonotonicTime,
  now: MonotonicTime,
}

fn main() {
  now = Clock.monotonic()
  var house = PumpHouse {
    master: Master.new([
      Listing { address: tank, reads: [Read { point: level, period: 5s }] },
      Listing { address: pump, reads: [Read { point: starts, period: 5s }] },
    ]),
    tank_device: Device.new(tank, event_capacity: 16),
    pump_device: Device.new(pump, event_capacity: 16),
    opened_at: now,
    now,
  }

  house.run_until(1500ms)
  house.say("* The tank raises an alarm.")
  house.tank_device.raise(copy "level high".bytes)

  house.run_until(2500ms)
  house.say("* We start the pump, and its first reply is lost.")
  house.will_lose_reply = true
  _ = house.master.submit(pump, copy "start".bytes)

  house.run_until(3500ms)
  house.say("* The tank's cable is pulled out, and it raises another alarm.")
  house.is_tank_unplugged = true
  house.tank_device.raise(copy "lid open".bytes)

  house.run_until(6500ms)
  house.say("* The cable is put back.")
  house.is_tank_unplugged = false

  house.run_until(7500ms)
  house.say("* The pump's controller restarts.")
  house.pump_device = Device.new(pump, event_capacity: 16)

  house.run_until(9s)
}

// This is the loop that a real master runs too, with a port in place of `carry`.
fn PumpHouse.run_until(edit self, elapsed: Duration) {
  end = @opened_at + elapsed
  while @now < end {
    match @master.next(@now) {
      :send(frame) => if @carry(frame) is some(reply) { @master.receive(reply) }
      :report(notice) => @say(describe(notice))
      :wait(until) => @now = min(until, end)
    }
  }

  statuses = [tank, pump].map(address => {
    status = @master.status(address, @now) else panic("both devices are listed")
    "{name(address)} {status.name}"
  })

  @say("({statuses.join(", ")})")
}

// Lets every device hear a frame, and returns the reply if it gets through.
fn PumpHouse.carry(edit self, frame: [u8]) -> List<u8>? {
  from_tank = if @is_tank_unplugged { none } else { @tank_device.receive(frame, perform_in_tank) }
  from_pump = @pump_device.receive(frame, task => perform_in_pump(edit @pump_starts, task))
  if replace(edit @will_lose_reply, false) { none } else { from_tank else from_pump }
}

fn perform_in_tank(task: Task) -> Answer {
  if task == :read(level) { :done(copy "level 82%".bytes) } else { :refused([]) }
}

fn perform_in_pump(edit pump_starts: Int, task: Task) -> Answer {
  match task {
    :read(point) if point == starts => :done("starts {pump_starts}".into_bytes())
    :command(command) if command == "start".bytes => {
      pump_starts += 1
      :done(copy "running".bytes)
    }
    else => :refused([])
  }
}

fn PumpHouse.say(self, line: Str) {
  Console.print("{(@now - @opened_at).float_seconds().to_fixed(1)}s  {line}")
}

fn name(address: Address) -> Str {
  if address == tank { "tank" } else { "pump" }
}

fn describe(notice: Notice) -> Text {
  match notice {
    :reading(address, _, :done(value)) => "{name(address)} reads: {value.utf8_lossy()}"
    :reading(address, point, :refused(_)) => "{name(address)} refused to read point {point}"
    :no_answer(address, point) => "{name(address)} didn't answer a read of point {point}"
    :event(address, event) => "{name(address)} event: {event.utf8_lossy()}"
    :outcome(address, _, outcome) => "{name(address)} command {describe_outcome(outcome)}"
    :online(address) => "{name(address)} is online"
    :offline(address) => "{name(address)} is offline"
    :restarted(address) => "{name(address)} has restarted"
  }
}

fn describe_outcome(outcome: Outcome) -> Text {
  match outcome {
    :done(reply) => "done: {reply.utf8_lossy()}"
    :refused(_) => "refused"
    :unknown => "may or may not have run"
    :not_sent => "wasn't sent"
  }
}
