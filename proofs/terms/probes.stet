// Terms for how offline devices are probed.
part of master

// Probes of either kind

spec fn Master.is_probing(self) -> Bool {
  @exchange is some(open) and @peers.get(open.turn.index)?.presence == :offline
}

spec fn is_first_probe(before: Master, after: Master) -> Bool {
  after.probes.sent_this_cycle > 0
    and (after.cycle != before.cycle or before.probes.sent_this_cycle == 0)
}

spec fn counts_probes(before: Master, after: Master, action: Action) -> Bool {
  after.probes.sent_this_cycle
    == (if after.cycle == before.cycle { before.probes.sent_this_cycle } else { 0 })
      + (if action is :send(_) and after.is_probing() { 1 } else { 0 })
}

// No device is sent two frames in a cycle while it's offline.
spec fn probes_each_once(before: Master, after: Master, action: Action) -> Bool {
  every index, was in before.peers {
    was_probed = was.was_probed_this_cycle and after.cycle == before.cycle
    is_probed_now =
      action is :send(_) and after.exchange?.turn.index == index and was.presence is :offline
    after.peers.get(index)?.was_probed_this_cycle == (was_probed or is_probed_now)
      and not (was_probed and is_probed_now)
  }
}

// A device counts as probed from when it's sent a probe, and no timeout or new cycle undoes that.
spec fn remembers_probes(before: Master, after: Master, action: Action) -> Bool {
  every index, was in before.peers {
    is_probed_now =
      action is :send(_) and after.exchange?.turn.index == index and was.presence is :offline
    after.peers.get(index) is some(peer)
      and (peer.probed_at is not none) == (was.probed_at is not none or is_probed_now)
  }
}

// A cycle that began with a device offline doesn't end without a probe while that device stays so,
// and its first probe is for the oldest request that isn't waiting for a usual one.
spec fn probes_in_every_cycle(before: Master, after: Master, action: Action) -> Bool {
  is_new_cycle = after.cycle != before.cycle
  owes_first_probe = before.probes.sent_this_cycle == 0
    and any was in before.peers { was.presence is :offline and not was.was_asked_this_cycle }

  not (is_new_cycle and owes_first_probe)
    and if is_first_probe(before, after) and before.first_free_request() is some(place) {
      started_turn(before, after, action)?.index == before.probes.requested.get(place)
    }
}

// The round of usual probes

// Only a probe moves the round of usual probes. A usual one passes over no offline device, unless
// this cycle has sent it a request.
spec fn keeps_probe_round(before: Master, after: Master, action: Action) -> Bool {
  if started_turn(before, after, action) is some(turn) and after.is_probing() {
    moves_probe_round(before, after, turn.index)
      and (before.has_free_request(turn.index)
        or after.is_first_in_round(turn.index, before.probes.next_usual))
  } else {
    after.probes.next_usual == before.probes.next_usual
      and identical(after.probes.gone_ahead, before.probes.gone_ahead)
  }
}

// A usual probe moves the round on, and frees every request. A requested one does neither, and has
// gone ahead if another device is offline.
spec fn moves_probe_round(before: Master, after: Master, probed: Size) -> Bool {
  if not before.has_free_request(probed) {
    return after.probes.next_usual == probed + 1 and after.probes.gone_ahead.is_empty()
  }

  is_alone = every index, was in before.peers { index == probed or was.presence is not :offline }
  after.probes.next_usual == before.probes.next_usual
    and if is_alone {
      identical(after.probes.gone_ahead, before.probes.gone_ahead)
    } else {
      after.probes.gone_ahead.size == before.probes.gone_ahead.size + 1 and every index: Size {
        after.probes.gone_ahead.has(index)
          == (index == probed or before.probes.gone_ahead.has(index))
      }
    }
}

spec fn Master.is_first_in_round(self, probed: Int, start: Int) -> Bool {
  @is_first_in_line(
    probed,
    start,
    peer => peer.presence is :offline and not peer.was_asked_this_cycle,
  )
}

// The line of requested probes

// A request is free unless it's waiting for a usual probe to go.
spec fn Master.has_free_request(self, index: Size) -> Bool {
  @probes.requested.has(index) and not @probes.gone_ahead.has(index)
}

// Returns the place in line of the first free request, which a new cycle could always send.
spec fn Master.first_free_request(self) -> Int? {
  @probes.requested.find_where(index => not @probes.gone_ahead.has(index))
}

// Returns the place in line of the first free request that this cycle may still send. That takes
// room in the allotment, and a device that hasn't had this cycle's probe.
spec fn Master.first_sendable_request(self) -> Int? {
  if @probes.sent_this_cycle >= @options.probes_per_cycle { return none }
  @probes.requested.find_where(
    index => not @probes.gone_ahead.has(index) and @peers.get(index)?.was_probed_this_cycle == false
  )
}

// Each poll of the cycle is the first requested probe that may go, if there is one. A request
// leaves the line exactly when its device is probed.
spec fn keeps_request_line(before: Master, after: Master, action: Action) -> Bool {
  turn = started_turn(before, after, action)
    else return after.probes.requested == before.probes.requested
  first = if after.cycle != before.cycle {
    before.first_free_request()
  } else {
    before.first_sendable_request()
  }

  leaves_request_line(before, after, turn.index)
    and if not after.was_urgent(turn) and after.timed.in_a_row == 0 and first is some(place) {
      before.probes.requested.get(place) == turn.index
    }
}

spec fn leaves_request_line(before: Master, after: Master, asked: Size) -> Bool {
  (before.probes.requested.has(asked) or after.probes.requested == before.probes.requested)
    and every place, index in before.probes.requested {
      index != asked
        or after.probes.requested
          == before.probes.requested[..place] + before.probes.requested[place + 1..]
    }
}

// How long a device waits

// The most probes that can go, up to and including the next usual one, while several devices are
// offline.
internal spec fn Master.probes_until_usual(self) -> Int {
  claim result >= 1 by {
    pigeonhole_in_range(@probes.gone_ahead.keys(), index => index, 0, @peers.size)
  }

  @peers.size - @probes.gone_ahead.size + 1
}

internal spec fn Master.probes_until_free(self, index: Size) -> Int {
  if @probes.gone_ahead.has(index) { @probes_until_usual() } else { 0 }
}

// The most probes that can go, up to and including the next one to the offline peer at `index`.
internal spec fn Master.probes_until_probed(self, index: Size) -> Int {
  claim if index < @peers.size { 1 <= result <= @peers.size * (@peers.size + 1) }

  @place_in_line(index, @probes.next_usual) * (@peers.size + 1) + @probes_until_usual()
}

// No request that's still waiting has more probes ahead of it, and after a cycle's first probe each
// has fewer.
spec fn brings_requests_nearer(before: Master, after: Master) -> Bool {
  gain = if is_first_probe(before, after) { 1 } else { 0 }
  every place, index in after.probes.requested {
    every old_place, old_index in before.probes.requested {
      old_index != index
        or place + after.probes_until_free(index)
          <= old_place + before.probes_until_free(index) - gain
    }
  }
}
