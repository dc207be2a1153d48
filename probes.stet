// The two lines in which offline devices wait to be probed. Usual probes go round the list, and
// requested ones go in the order of asking. A device is known here by its index in the list.

internal type ProbeLines {
  // Probes of both kinds count against `probes_per_cycle`.
  internal readonly sent_this_cycle: Size = 0,
  // The search for a usual probe starts at this index.
  internal readonly next_usual: Size = 0,
  // The devices that are waiting for a requested probe, oldest first.
  internal readonly requested: List<Size> = [],
  // The devices that have had a requested probe since the last usual one, while another was
  // offline. They get no other until a usual one has gone, so that requests can't shut those out.
  internal readonly gone_ahead: Set<Size> = Set(),
}
  // A device waits for at most one requested probe.
  claim every later in 0..@requested.size {
    every earlier in 0..later { @requested[earlier] != @requested[later] }
  }

internal fn ProbeLines.new() -> ProbeLines { ProbeLines {} }

internal fn ProbeLines.start_cycle(edit self) { @sent_this_cycle = 0 }

internal fn ProbeLines.add_request(edit self, index: Size) { @requested.push_unique(index) }

// A request ends when its device is sent a probe of either kind, or comes back.
internal fn ProbeLines.end_request(edit self, index: Size) {
  if @requested.find(index) is some(place) { _ = @requested.remove(place) }
}

internal fn ProbeLines.count_usual(edit self, index: Size) {
  @end_request(index)
  @sent_this_cycle += 1
  @next_usual = index + 1
  @gone_ahead.clear()
}

internal fn ProbeLines.count_requested(edit self, index: Size, is_another_offline: Bool) {
  @end_request(index)
  @sent_this_cycle += 1
  if is_another_offline { @gone_ahead.add(index) }
}
