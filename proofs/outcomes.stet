// Rule 6: every command that's accepted ends with exactly one outcome.
part of proved

// A master with any devices, and its user's record of the commands for one of them. The calls may
// come in any order, and with any frames and clock readings.
pub type Ledger {
  master: Master,
  index: Size,
  address: Address,
  accepted: ProofOnly<List<CommandId>> = proof_only([]),
  ended: ProofOnly<List<CommandId>> = proof_only([]),
}
  claim @master.peers.get(@index)?.address == @address

  // Outcomes come in the order of their commands, with none left out, repeated or made up. The
  // master still holds every command that the user hasn't seen end.
  claim @accepted
    == @ended
      + ended_in(@master.notices.into_list(), @address)
      + @master.unfinished(@index).map(command => command.id)

  // No two commands have the same id.
  claim every id in @accepted { Int(id) < @master.commands_accepted }
  claim every at in 1..@accepted.size { Int(@accepted[at - 1]) < Int(@accepted[at]) }

pub fn Ledger.new(listings: [Listing], options: Options, index: Size) -> Ledger {
  require index < listings.size

  Ledger { master: Master.new(listings, options), index, address: listings[index].address }
}

pub fn Ledger.submit(edit self, address: Address, command: List<u8>) {
  id = @master.submit(address, command)
  if address == @address { @accepted = proof_only(@accepted + [id]) }
}

pub fn Ledger.request_probe(edit self, address: Address) { @master.request_probe(address) }

pub fn Ledger.next(edit self, now: MonotonicTime) -> Action {
  // The link is never left idle while a command has yet to end, unless its device awaits a reset.
  claim if result is :wait(_)
      and @master.exchange is none
      and not @master.peers[@index].recovery.needs_reset {
    @ended == @accepted
  }

  action = @master.next(now)
  if action is :report(reported) { @ended = proof_only(@ended + ended_in([reported], @address)) }
  action
}

pub fn Ledger.receive(edit self, bytes: [u8]) {
  spec before = @master
  @master.receive(bytes)

  // The new notices end exactly the commands that the master no longer holds.
  spec added = @master.notices.into_list()[before.notices.size..]
  prove @master.notices.into_list() == before.notices.into_list() + added
  prove every peer in before.peers {
    ended_in(peer.queued_outcomes(), @address)
      == if peer.address == @address {
        peer.commands.into_list().map(command => command.id)
      } else {
        []
      }
  }

  prove before.unfinished(@index).map(command => command.id)
      == ended_in(added, @address) + @master.unfinished(@index).map(command => command.id) by {
    cases before.exchange?.turn.index == @index
    cases Reply.decode(bytes)?.address == @address
  }
}

spec fn ended_in(notices: [Notice], address: Address) -> [CommandId] {
  notices.flat_map(each => if each is :outcome(from, id, _) and from == address {
    [id]
  } else {
    []
  })
}
