// A master and its devices on a link that delays and loses only what a test asks it to.
import ./frame { Reply, ReplyBody, Request, RequestBody }
import ./polling { Address, Answer, Device, Listing, Master, Notice, Options, Point, Read }
import ./polling { Outcome, Status, Task }

pub data Rig {
  master: Master,
  devices: Map<Address, Device>,
  start: MonotonicTime,
  now: MonotonicTime,
  // These devices hear nothing.
  unplugged: Set<Address> = Set(),
  // These devices hear requests and act on them, but their replies are lost.
  muted: Set<Address> = Set(),
  // These devices refuse every read and command.
  refusing: Set<Address> = Set(),
  // These devices raise an event just before each request to them.
  busy: Set<Address> = Set(),
  // Whether these devices restart just before each of their reads. Each pattern repeats.
  restarts: Map<Address, List<Bool>> = Map(),
  // A device restarts just before it hears a read of one of these points.
  crashing: Set<(Address, Point)> = Set(),
  // A device restarts just after it answers a read of one of these points.
  crashing_after: Set<(Address, Point)> = Set(),
  // The answer to a read of one of these points is lost.
  silent: Set<(Address, Point)> = Set(),
  // How long these devices' replies take.
  delays: Map<Address, Duration> = Map(),
  // How much longer any reply takes if it has an event, or is to a command.
  event_delay: Duration = 0s,
  command_delay: Duration = 0s,
  // The replies that are on their way, soonest first.
  arrivals: List<Arrival> = [],
  // The records, which hold what has happened since they were last cleared.
  requests: List<Request> = [],
  notices: List<Notice> = [],
  tasks: List<Task> = [],
  // The requests and notices together, with their times.
  history: List<Entry> = [],
}

pub data Arrival { at: MonotonicTime, frame: List<u8> }

pub type Happening = sent(Request) | reported(Notice)
pub data Entry { ms: Int, what: Happening }

pub fn Rig.new(listings: [Listing], options: Options = Options {}) -> Rig {
  start = Clock.monotonic()
  Rig {
    master: Master.new(listings, options) catch e { panic("{e}") },
    devices: Map.of(listings, listing => (listing.address, new_device(listing.address))),
    start,
    now: start,
  }
}

// Returns a rig on which each reply takes 10 ms.
pub fn Rig.paced(listings: [Listing], options: Options = Options {}) -> Rig {
  var rig = Rig.new(listings, options)
  for listing in listings { rig.delays[listing.address] = 10ms }
  rig
}

// Returns a rig with only device 0, which has been reset, in the pause between two cycles.
pub fn Rig.between_cycles() -> Rig {
  var rig = Rig.new(plain_listings(1))
  rig.run_for(100ms)
  rig
}

// Device 0 has point 1, which is read every second, and point 2, which is read every third.
pub fn Rig.with_two_reads() -> Rig {
  reads: List<Read> = [Read { point: 1, period: 1s }, Read { point: 2, period: 3s }]
  Rig.new([Listing { address: 0, reads }])
}

// Lists devices 0, 1 and so on, which have no points.
pub fn plain_listings(count: u8) -> List<Listing> {
  List.filled_by(count, index => Listing { address: u8(index) })
}

// Lists a device that has points 1 to `count`.
pub fn listing_of(address: Address, count: Size, period: Duration = 1s) -> Listing {
  Listing { address, reads: List.filled_by(count, index => Read { point: u16(index + 1), period }) }
}

// Lists a device that has timed points 1 to `count`.
pub fn timed_listing_of(address: Address, count: Size, period: Duration) -> Listing {
  reads = listing_of(address, count, period).reads.map(listed => Read { ..listed, is_timed: true })
  Listing { address, reads }
}

pub fn reply_frame(address: u8, bit: Bool, take body: ReplyBody) -> List<u8> {
  Reply { address, bit, has_events: false, body }.encode()
}

fn new_device(address: Address) -> Device { Device.new(address, event_capacity: 1000) }

pub fn Rig.restart(edit self, address: Address) { @devices[address] = new_device(address) }

pub fn Rig.status(self, address: Address) -> Status? { @master.status(address, @now) }

pub fn Rig.clear_records(edit self) {
  @requests.clear()
  @notices.clear()
  @tasks.clear()
  @history.clear()
}

// Does what's due from now until just before `duration` has passed.
pub fn Rig.run_for(edit self, duration: Duration) {
  end = @now + duration
  while @now < end { @step(end) }
}

// Runs until just before `elapsed` has passed since the start.
pub fn Rig.run_until(edit self, elapsed: Duration) { @run_for(@start + elapsed - @now) }

// Runs for `duration`, after which the records hold only what happened in that time.
pub fn Rig.clear_and_run(edit self, duration: Duration) {
  @clear_records()
  @run_for(duration)
}

// Takes one action, without letting the clock pass `end`.
pub fn Rig.step(edit self, end: MonotonicTime) {
  match @master.next(@now) {
    :send(frame) => @carry(frame)
    :report(notice) => {
      @note(:reported(notice))
      @notices.push(notice)
    }
    :wait(until) => @now = min(min(until, end), @arrivals.first()?.at else end)
  }

  while @arrivals.first() is some(arrival) and arrival.at <= @now {
    @master.receive(@arrivals.remove(0).frame)
  }
}

fn Rig.note(edit self, take what: Happening) {
  @history.push(Entry { ms: (@now - @start).ms(), what })
}

fn Rig.carry(edit self, frame: [u8]) {
  request = Request.decode(frame) else panic("the master sent a bad frame")
  @note(:sent(request))
  @requests.push(request)
  for address, edit device in @devices {
    if @unplugged.has(address) { continue }
    if request.address == address {
      if @busy.has(address) {
        device.raise([0]) catch e { panic("{e}") }
      }

      if request.body is :task(:read(_)) and edit @restarts.get(address) is some(pattern) {
        if pattern[0] { device = new_device(address) }
        pattern.push(pattern.remove(0))
      }

      if request.body is :task(:read(point)) and @crashing.has((address, point)) {
        device = new_device(address)
      }
    }

    reply = device.receive(frame, task => {
      @tasks.push(task)
      if @refusing.has(address) { :refused([]) } else { answer(task) }
    }) else continue

    if request.body is :task(:read(point)) {
      if @crashing_after.has((address, point)) { device = new_device(address) }
      if @silent.has((address, point)) { continue }
    }

    if @muted.has(address) { continue }

    var at = @now + (@delays.get(address) else 0s)
    if Reply.decode(reply)?.body is some(:event(_)) { at += @event_delay }
    if request.body is :task(:command(_)) { at += @command_delay }

    // A device's replies stay in order.
    if @arrivals.last_where(other => other.frame[0] == address) is some(ahead) {
      at = max(at, ahead.at)
    }

    @arrivals.push(Arrival { at, frame: reply })
    @arrivals.sort_by(arrival => arrival.at)
  }
}

// A point's value is its number, a command is echoed, and the number 13 is refused.
fn answer(task: Task) -> Answer {
  bytes: List<u8> = match task {
    :read(point) => [u8.wrap(point)]
    :command(command) => command
  }

  if bytes == [13] { :refused(bytes) } else { :done(bytes) }
}

// Describes the requests, as in "0 reset, 1 read 5".
pub fn Rig.asked(self) -> Text {
  @requests.map(request => describe(:sent(request))).join(", ")
}

// Returns how the commands ended, in the order that they were reported.
pub fn Rig.outcomes(self) -> List<Outcome> {
  @notices.filter_map(notice => if notice is :outcome(_, _, outcome) { outcome } else { none })
}

// Describes the requests and notices with their times in milliseconds, as in "10: 1 read 5" and
// "20: device 1, point 5: [05]".
pub fn Rig.timeline(self) -> List<Text> { @timeline_where(_ => true) }

pub fn Rig.timeline_of(self, address: Address) -> List<Text> {
  @timeline_where(what => address_of(what) == address)
}

pub fn Rig.timeline_where(self, is_wanted: fn(Happening) -> Bool) -> List<Text> {
  @history.filter(entry => is_wanted(entry.what)).map(entry => "{entry.ms}: {describe(entry.what)}")
}

// Returns the times at which the timeline says exactly this.
pub fn Rig.times_of(self, description: Str) -> List<Int> {
  @history.filter_map(entry => if describe(entry.what) == description { entry.ms } else { none })
}

fn address_of(what: Happening) -> Address {
  match what {
    :sent(request) => request.address
    :reported(:online(address) | :offline(address) | :restarted(address)) => address
    :reported(:event(address, _) | :no_answer(address, _)) => address
    :reported(:outcome(address, _, _) | :reading(address, _, _)) => address
  }
}

fn describe(what: Happening) -> Text {
  match what {
    :sent(request) => "{request.address} {describe_body(request.body)}"
    :reported(notice) => "{notice}"
  }
}

fn describe_body(body: RequestBody) -> Text {
  match body {
    :reset => "reset"
    :check => "check"
    :collect => "collect"
    :task(:read(point)) => "read {point}"
    :task(:command(_)) => "command"
  }
}
