// An offline device comes back exactly when it answers a probe, however long that takes. Rule 4:
// whatever the user asks for, every offline device is probed.
part of proved

// A master with any devices, and the probe that one of them has yet to answer. The calls may come
// in any order, and with any frames and clock readings.
pub type Lookout { master: Master, index: Size, address: Address, probe: Request? = none }
  claim @master.peers.get(@index) is some(peer)
    and peer.address == @address
    and peer.unanswered_probe() == @probe

pub fn Lookout.new(listings: [Listing], options: Options, index: Size) -> Lookout {
  require index < listings.size

  Lookout { master: Master.new(listings, options), index, address: listings[index].address }
}

pub fn Lookout.next(edit self, now: MonotonicTime) {
  :send(sent) = @master.next(now) else return
  request = Request.decode(sent) else return
  if request.address == @address and is_offline(@master, @index) { @probe = request }
}

pub fn Lookout.receive(edit self, bytes: [u8]) {
  claim if is_offline(old @master, @index) {
    is_offline(@master, @index)
      != (old @probe is some(probe) and Reply.decode(bytes) is some(reply) and reply.answers(probe))
  }

  @master.receive(bytes)
  if not is_offline(@master, @index) { @probe = none }
}

pub fn Lookout.submit(edit self, address: Address, command: List<u8>) {
  _ = @master.submit(address, command)
}

pub fn Lookout.request_probe(edit self, address: Address) { @master.request_probe(address) }

// A master with any devices, and the last cycle in which one of them was sent a frame or wasn't
// offline. The calls may come in any order, and with any frames and clock readings.
pub type Bystander { master: Master, index: Size, address: Address, since: Size = 0 }
  claim @master.peers.get(@index)?.address == @address

  // Each later cycle has a probe, and its first brings the device's own nearer.
  claim @since == @master.cycle or (@since < @master.cycle and @has_moved_up())

spec fn Bystander.has_moved_up(self) -> Bool {
  first_probes = @master.cycle - @since - if @master.probes.sent_this_cycle == 0 { 1 } else { 0 }
  @master.peers.get(@index) is some(peer)
    and peer.presence is :offline
    and not peer.was_asked_this_cycle
    and @master.probes_until_probed(@index) <= @longest_wait() - first_probes
}

spec fn Bystander.longest_wait(self) -> Int { @master.peers.size * (@master.peers.size + 1) }

pub fn Bystander.new(listings: [Listing], options: Options, index: Size) -> Bystander {
  require index < listings.size

  Bystander { master: Master.new(listings, options), index, address: listings[index].address }
}

pub fn Bystander.next(edit self, now: MonotonicTime) {
  claim @master.cycle <= old @since + @longest_wait()

  was_offline = is_offline(@master, @index)
  action = @master.next(now)
  proof if @master.exchange is some(open) { frame.request_reads_back(open.request) }
  if not was_offline or (action is :send(sent) and Request.decode(sent)?.address == @address) {
    @since = @master.cycle
  }
}

pub fn Bystander.receive(edit self, bytes: [u8]) {
  @master.receive(bytes)
  if not is_offline(@master, @index) { @since = @master.cycle }
}

pub fn Bystander.submit(edit self, address: Address, command: List<u8>) {
  _ = @master.submit(address, command)
}

pub fn Bystander.request_probe(edit self, address: Address) { @master.request_probe(address) }

fn is_offline(polled: Master, index: Size) -> Bool { polled.peers.get(index)?.presence == :offline }
