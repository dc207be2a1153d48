// Rule 5: a device is never called fresh on old values, or on values from before it was found to
// have restarted or gone offline, or while a point's latest read went unanswered. Nor is it if
// it's watched, and was last heard more than three `watch` periods ago.
part of proved

// A master with any devices, and a diary that an onlooker keeps about one of them. The onlooker
// sees only what goes into the master's public calls and what comes out. Those may come in any
// order, and with any frames and clock readings.
pub type Onlooker { master: Master, index: Size, listing: Listing, diary: Diary = Diary {} }
  claim @index < @master.peers.size and @diary.agrees_with(@master.peers[@index], @listing)
  claim @listing.has_distinct_points()
  claim every pending in @master.notices { pending is not :offline(_) }
  claim if @master.exchange is some(open)
      and open.turn.index == @index
      and open.request.body is :task(:read(point)) {
        @diary.open_read == (point, open.asked_at)
      } else {
        @diary.open_read is none
      }
  claim if @master.exchange is some(open)
      and open.turn.index == @index
      and open.turn.job is not :follow_up(_)
      and not @diary.is_offline {
        @diary.first_try == open.asked_at
      } else {
        @diary.first_try is none
      }

type Diary {
  is_offline: Bool = false,
  is_reset: Bool = false,
  // The point that's being read, and the time of its first try.
  open_read: (Point, MonotonicTime)? = none,
  // How each point's latest read ended, since the device restarted or went offline.
  samples: Map<Point, Sample> = Map(),
  // The first try of the open request, unless that's a probe or the check after a read.
  first_try: MonotonicTime? = none,
  // The first try of the latest such request to be answered, since the device went offline.
  heard_at: MonotonicTime? = none,
}

type Sample { asked_at: MonotonicTime, has_value: Bool }

// The master always gives the status that the diary calls for.
pub proof fn status_is_true(onlooker: Onlooker, now: MonotonicTime) {
  claim onlooker.master.status(onlooker.listing.address, now)
    == onlooker.diary.status(onlooker.listing, now)
}

// Nobody is told that all is well with a watched device that has long been silent.
pub proof fn silence_is_noticed(onlooker: Onlooker, now: MonotonicTime) {
  claim if onlooker.listing.watch is some(watch)
      and onlooker.master.status(onlooker.listing.address, now) == :fresh {
    onlooker.diary.heard_at is some(heard_at) and now - heard_at <= watch * 3
  }
}

spec fn Diary.status(self, listing: Listing, now: MonotonicTime) -> Status {
  reads = listing.reads
  if @is_offline { return :offline }
  if listing.watch is not none and @heard_at is none { return :initializing }
  if not @is_reset or any listed in reads { not @samples.has(listed.point) } {
    return :initializing
  }

  are_all_good = every listed in reads {
    @samples.get(listed.point) is some(sample)
      and sample.has_value
      and now - sample.asked_at <= max_age_of(listed)
  }

  is_silent =
    listing.watch is some(watch) and @heard_at is some(heard_at) and now - heard_at > watch * 3

  if are_all_good and not is_silent { :fresh } else { :stale }
}

spec fn max_age_of(listed: Read) -> Duration { listed.max_age else (listed.period * 3) }

pub fn Onlooker.new(listings: [Listing], options: Options, index: Size) -> Onlooker {
  require index < listings.size

  Onlooker { master: Master.new(listings, options), index, listing: listings[index] }
}

pub fn Onlooker.next(edit self, now: MonotonicTime) {
  match @master.next(now) {
    :send(sent) => {
      proof if @master.exchange is some(open) { frame.request_reads_back(open.request) }

      request = Request.decode(sent) else return
      if request.address != @listing.address { return }
      if @diary.first_try is none and not @diary.is_offline { @diary.first_try = now }
      if request.body is :task(:read(point)) {
        if @diary.open_read is none { @diary.open_read = (point, now) }
      } else if @diary.open_read.take() is some((point, asked_at)) {
        // The master has moved on, so the read went unanswered.
        @diary.samples[point] = Sample { asked_at, has_value: false }
        @diary.first_try = none
      }
    }
    :report(:offline(address)) if address == @listing.address => @diary = Diary {
      is_offline: true,
      is_reset: @diary.is_reset,
    }
    else => {}
  }
}

pub fn Onlooker.receive(edit self, bytes: [u8]) {
  if not @master.receive(bytes) { return }
  reply = Reply.decode(bytes) else return
  if reply.address != @listing.address { return }

  @diary.is_offline = false
  @diary.heard_at = @diary.first_try.take() else @diary.heard_at
  open_read = @diary.open_read.take()
  match reply.body {
    :ready => @diary.is_reset = true
    :restarted => @diary = Diary { heard_at: @diary.heard_at }
    :answer(answer) => if open_read is some((point, asked_at)) {
      @diary.samples[point] = Sample { asked_at, has_value: answer is :done(_) }
    }
    :idle | :event(_) => {}
  }
}

pub fn Onlooker.submit(edit self, address: Address, command: List<u8>) {
  _ = @master.submit(address, command)
}

pub fn Onlooker.request_probe(edit self, address: Address) { @master.request_probe(address) }

spec fn Diary.agrees_with(self, peer: Peer, listing: Listing) -> Bool {
  entries = peer.schedule.entries
  peer.address == listing.address
    and (peer.presence is :offline) == @is_offline
    and peer.recovery.needs_reset != @is_reset
    and peer.watch == listing.watch
    and peer.heard_at == @heard_at
    and (not @is_offline or (@samples.is_empty() and @heard_at is none))
    and entries.size == listing.reads.size
    and every at, listed in listing.reads {
      entries[at].point == listed.point
        and entries[at].max_age == max_age_of(listed)
        and entries[at].last == @last_read(listed.point)
    }
}

spec fn Diary.last_read(self, point: Point) -> LastRead {
  sample = @samples.get(point) else return :unread
  if sample.has_value { :asked_at(sample.asked_at) } else { :no_value }
}
