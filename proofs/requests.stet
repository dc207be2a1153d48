// Rule 4: a device that the user asks for gets its probe, unless it comes back first.
part of proved

// A master with any devices, and its user's record of asking for one of them. The calls may come in
// any order, and with any frames and clock readings.
pub type Requester { master: Master, index: Size, address: Address, waiting: Waiting? = none }
  claim @master.peers.get(@index)?.address == @address

  // The master holds the request until it sends the device a frame or accepts a reply from it.
  claim @master.probes.requested.has(@index) == (@waiting is not none)

  // Each later cycle has a probe, and its first brings this request nearer.
  claim if @waiting is some(waiting) {
    every place, index in @master.probes.requested {
      index != @index or @has_moved_up(waiting, place)
    }
  }

// The cycle in which the user asked, and how many cycles' first probes could then go to others.
type Waiting { cycle: Size, ahead: Size }

spec fn Requester.has_moved_up(self, waiting: Waiting, place: Int) -> Bool {
  ahead = place + @master.probes_until_free(@index)
  later_cycles = @master.cycle - waiting.cycle
  if later_cycles == 0 { return ahead <= waiting.ahead }
  first_probes = if @master.probes.sent_this_cycle == 0 { later_cycles - 1 } else { later_cycles }
  later_cycles > 0
    and ahead <= waiting.ahead - first_probes
    and @master.peers.get(@index)?.was_asked_this_cycle == false
}

pub fn Requester.new(listings: [Listing], options: Options, index: Size) -> Requester {
  require index < listings.size

  Requester { master: Master.new(listings, options), index, address: listings[index].address }
}

pub fn Requester.request_probe(edit self, address: Address) {
  ahead = @master.probes.requested.size
    + if @master.probes.gone_ahead.has(@index) { @master.peers.size } else { 0 }
  @master.request_probe(address)
  if address == @address and @waiting is none { @waiting = Waiting { cycle: @master.cycle, ahead } }
}

pub fn Requester.next(edit self, now: MonotonicTime) {
  // The probe goes in the next cycle at the latest, or one later for each request that was ahead.
  // Waiting for a usual probe adds at most one for each device.
  claim if old @waiting is some(waiting) { @master.cycle <= waiting.cycle + 1 + waiting.ahead }

  :send(sent) = @master.next(now) else return
  proof if @master.exchange is some(open) { frame.request_reads_back(open.request) }
  if Request.decode(sent)?.address == @address { @waiting = none }
}

pub fn Requester.receive(edit self, bytes: [u8]) {
  if @master.receive(bytes) and Reply.decode(bytes)?.address == @address { @waiting = none }
}

pub fn Requester.submit(edit self, address: Address, command: List<u8>) {
  _ = @master.submit(address, command)
}
