// What the user tells a master about the link and its devices.
import ./frame { Address, Point }

pub type Period = Duration where it > 0s
pub type Count = Int where it >= 1

pub data Options {
  // How long to wait for a reply. It has to cover sending the longest request and its reply.
  timeout: Period = 100ms,
  // How many times an unanswered request is sent again. Its device then counts as offline, though
  // after a read it first gets one check.
  retries: Size = 2,
  // The least time from the start of one cycle to the start of the next.
  cycle_time: Period = 1s,
  // The polls that a cycle allots to all offline devices together, including requested probes. They
  // take turns, and none gets more than one in a cycle.
  probes_per_cycle: Count = 1,
  // How many urgent exchanges may go ahead of each timed poll or poll of the cycle. Those are
  // commands, event collections and the resets of devices that have restarted.
  urgent_burst: Count = 8,
  // How many timed polls may go ahead of each poll of the cycle.
  timed_burst: Count = 8,
}

// A point to read in the first cycle that starts after each period has passed. Its value is stale
// once it's older than `max_age`, which is three periods unless you say otherwise.
pub data Read {
  point: Point,
  period: Period,
  max_age: Period? = none,
  // A timed read doesn't wait for a cycle, so its period may be shorter than `cycle_time`.
  is_timed: Bool = false,
}

// A device to poll. Its full read is all of its `reads`. If it has a `watch`, it's checked for
// events whenever it hasn't been heard for that long.
pub data Listing { address: Address, reads: List<Read> = [], watch: Period? = none }

internal fn Listing.has_timed_polls(self) -> Bool {
  @watch is not none or @reads.any(listed => listed.is_timed)
}

pub type SetupError =
  | duplicate_address(Address)
  | duplicate_point(Address, Point)
  | period_too_short(Address, Point)  // A cycle reads a point at most once.

SetupError is Shown {
  fn text(self) -> Text {
    match self {
      :duplicate_address(address) => "device {address} is listed twice"
      :duplicate_point(address, point) => "point {point} of device {address} is listed twice"
      :period_too_short(address, point) =>
        "point {point} of device {address} has a period that's shorter than the cycle_time"
    }
  }
}

internal fn validate(listings: [Listing], options: Options) fails SetupError {
  claim succeeds == is_valid(listings, options)

  var addresses = Set<Address>()
  for at, listing in listings {
    invariant every address: Address {
      addresses.has(address) == any earlier in 0..at { listings[earlier].address == address }
    }

    address = listing.address
    if addresses.has(address) { fail :duplicate_address(address) }
    addresses.add(address)

    var points = Set<Point>()
    for index, listed in listing.reads {
      invariant every point: Point {
        points.has(point) == any earlier in 0..index { listing.reads[earlier].point == point }
      }

      if points.has(listed.point) { fail :duplicate_point(address, listed.point) }
      if not listed.is_timed and listed.period < options.cycle_time {
        fail :period_too_short(address, listed.point)
      }

      points.add(listed.point)
    }
  }
}

internal spec fn is_valid(listings: [Listing], options: Options) -> Bool {
  every later, listing in listings {
    listing.has_distinct_points()
      and (every listed in listing.reads { listed.is_timed or listed.period >= options.cycle_time })
      and every earlier in 0..later { listings[earlier].address != listing.address }
  }
}

internal spec fn Listing.has_distinct_points(self) -> Bool {
  every later in 0..@reads.size {
    every earlier in 0..later { @reads[earlier].point != @reads[later].point }
  }
}
