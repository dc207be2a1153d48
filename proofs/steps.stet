// What one call of `Master.next` does to the peers. The proofs about whole runs build on this.
part of master

// Returns the turn whose last try has timed out, unless it's a probe.
internal spec fn Master.failed_turn(self, now: MonotonicTime) -> Turn? {
  open = try @exchange
  if now >= open.deadline and open.retries_left == 0 and not @is_probing() {
    open.turn
  } else {
    none
  }
}

// The turn's device is marked as offline and reported at once, and the others are left alone.
spec fn gives_up(before: Master, after: Master, action: Action, turn: Turn) -> Bool {
  after.exchange is none
    and after.peers.size == before.peers.size
    and every index, was in before.peers {
      peer = after.peers[index]
      if index == turn.index {
        action == :report(:offline(was.address))
          and peer.presence is :offline
          and has_same_sequence(peer, was)
          and peer.schedule.has_forgotten(was.schedule)
      } else {
        identical(peer, was)
      }
    }
}

spec fn learns_nothing(before: Master, after: Master) -> Bool {
  after.peers.size == before.peers.size and every index, was in before.peers {
    peer = after.peers[index]
    peer.presence == was.presence
      and has_same_sequence(peer, was)
      and peer.schedule.has_same_values(was.schedule)
  }
}

spec fn has_same_sequence(peer: Peer, was: Peer) -> Bool {
  peer.address == was.address and peer.bit == was.bit and peer.needs_reset == was.needs_reset
}
