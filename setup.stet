// What the user tells a master about the link and its devices.
import ./frame { Address }

pub type Period = Duration where it > 0s
pub type Count = Int where it >= 1

pub data Options {
  // How long to wait for a reply. It has to cover sending the longest request and its reply.
  timeout: Period = 100ms,
  // How many times an unanswered request is sent again before its device counts as offline.
  retries: Size = 2,
  // The least time from the start of one cycle to the start of the next.
  cycle_time: Period = 1s,
  // The polls that a cycle allots to all offline devices together. They take turns, and none gets
  // more than one in a cycle.
  probes_per_cycle: Count = 1,
}

// A device to poll.
pub data Listing { address: Address }

pub type SetupError = duplicate_address(Address)

SetupError is Shown {
  fn text(self) -> Text {
    match self {
      :duplicate_address(address) => "device {address} is listed twice"
    }
  }
}

internal fn validate(listings: [Listing]) fails SetupError {
  var addresses = Set<Address>()
  for listing in listings {
    if addresses.has(listing.address) { fail :duplicate_address(listing.address) }
    addresses.add(listing.address)
  }
}
