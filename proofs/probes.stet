// An offline device comes back exactly when it answers a probe, however long that takes.
part of proved

// A master with any devices, and the probe that one of them has yet to answer. The calls may come
// in any order, and with any frames and clock readings.
pub type Lookout { master: Master, index: Size, address: Address, probe: Request? = none }
  claim @master.peers.get(@index) is some(peer)
    and peer.address == @address
    and peer.unanswered_probe() == @probe

pub fn Lookout.new(listings: [Listing], options: Options, index: Size) -> Lookout {
  require index < listings.size

  Lookout { master: Master.new(listings, options), index, address: listings[index].address }
}

pub fn Lookout.next(edit self, now: MonotonicTime) {
  :send(sent) = @master.next(now) else return
  request = Request.decode(sent) else return
  if request.address == @address and is_offline(@master, @index) { @probe = request }
}

pub fn Lookout.receive(edit self, bytes: [u8]) {
  claim if is_offline(old @master, @index) {
    is_offline(@master, @index)
      != (old @probe is some(probe) and Reply.decode(bytes) is some(reply) and reply.answers(probe))
  }

  @master.receive(bytes)
  if not is_offline(@master, @index) { @probe = none }
}

pub fn Lookout.submit(edit self, address: Address, command: List<u8>) {
  _ = @master.submit(address, command)
}

pub fn Lookout.request_probe(edit self, address: Address) { @master.request_probe(address) }

fn is_offline(polled: Master, index: Size) -> Bool { polled.peers.get(index)?.presence == :offline }
