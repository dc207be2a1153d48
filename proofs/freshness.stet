// Rule 5: a device is never called fresh on old values, or on values from before it was found to
// have restarted or gone offline, or while a point's latest read went unanswered.
part of proved

// A master with any devices, and a diary that an onlooker keeps about one of them. The onlooker
// sees only what goes into the master's public calls and what comes out. Those may come in any
// order, and with any frames and clock readings.
pub type Onlooker { master: Master, index: Size, listing: Listing, diary: Diary = Diary {} }
  claim @index < @master.peers.size and @diary.agrees_with(@master.peers[@index], @listing)
  claim @listing.has_distinct_points()
  claim every pending in @master.notices { pending is not :offline(_) }
  claim if @master.exchange is some(open)
      and open.turn.index == @index
      and open.request.body is :task(:read(point)) {
        @diary.open_read == (point, open.asked_at)
      } else {
        @diary.open_read is none
      }

type Diary {
  is_offline: Bool = false,
  is_reset: Bool = false,
  // The point that's being read, and the time of its first try.
  open_read: (Point, MonotonicTime)? = none,
  // How each point's latest read ended, since the device restarted or went offline.
  samples: Map<Point, Sample> = Map(),
}

type Sample { asked_at: MonotonicTime, has_value: Bool }

// The master always gives the status that the diary calls for.
pub proof fn status_is_true(onlooker: Onlooker, now: MonotonicTime) {
  claim onlooker.master.status(onlooker.listing.address, now)
    == onlooker.diary.status(onlooker.listing.reads, now)
}

spec fn Diary.status(self, reads: [Read], now: MonotonicTime) -> Status {
  if @is_offline { return :offline }
  if not @is_reset or any listed in reads { not @samples.has(listed.point) } {
    return :initializing
  }

  are_all_good = every listed in reads {
    @samples.get(listed.point) is some(sample)
      and sample.has_value
      and now - sample.asked_at <= max_age_of(listed)
  }

  if are_all_good { :fresh } else { :stale }
}

spec fn max_age_of(listed: Read) -> Duration { listed.max_age else (listed.period * 3) }

pub fn Onlooker.new(listings: [Listing], options: Options, index: Size) -> Onlooker {
  require index < listings.size

  Onlooker { master: Master.new(listings, options), index, listing: listings[index] }
}

pub fn Onlooker.next(edit self, now: MonotonicTime) {
  match @master.next(now) {
    :send(sent) => {
      request = Request.decode(sent) else return
      if request.address != @listing.address { return }
      if request.body is :task(:read(point)) {
        if @diary.open_read is none { @diary.open_read = (point, now) }
      } else if @diary.open_read.take() is some((point, asked_at)) {
        // The master has moved on, so the read went unanswered.
        @diary.samples[point] = Sample { asked_at, has_value: false }
      }
    }
    :report(:offline(address)) if address == @listing.address => @diary = Diary {
      is_offline: true,
      is_reset: @diary.is_reset,
    }
    else => {}
  }
}

pub fn Onlooker.receive(edit self, bytes: [u8]) {
  if not @master.receive(bytes) { return }
  reply = Reply.decode(bytes) else return
  if reply.address != @listing.address { return }

  @diary.is_offline = false
  open_read = @diary.open_read.take()
  match reply.body {
    :ready => @diary.is_reset = true
    :restarted => @diary = Diary {}
    :answer(answer) => if open_read is some((point, asked_at)) {
      @diary.samples[point] = Sample { asked_at, has_value: answer is :done(_) }
    }
    :idle | :event(_) => {}
  }
}

pub fn Onlooker.submit(edit self, address: Address, command: List<u8>) {
  _ = @master.submit(address, command)
}

spec fn Diary.agrees_with(self, peer: Peer, listing: Listing) -> Bool {
  entries = peer.schedule.entries
  peer.address == listing.address
    and (peer.presence is :offline) == @is_offline
    and peer.needs_reset != @is_reset
    and (not @is_offline or @samples.is_empty())
    and entries.size == listing.reads.size
    and every at, listed in listing.reads {
      entries[at].point == listed.point
        and entries[at].max_age == max_age_of(listed)
        and entries[at].last == @last_read(listed.point)
    }
}

spec fn Diary.last_read(self, point: Point) -> LastRead {
  sample = @samples.get(point) else return :unread
  if sample.has_value { :asked_at(sample.asked_at) } else { :no_value }
}
