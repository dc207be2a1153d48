// One device's periodic reads: which are due, and how old their values are.
import ./frame { Answer, Point }
import ./setup { Read }

// How far a device's values can be trusted.
pub type Status =
  | initializing  // It hasn't yet been reset and read in full, since it started or came back.
  | fresh         // Every read has a value that's within its `max_age`.
  | stale         // Some value is too old, or the device refused to give it.
  | offline

// A value is dated by the first try of its request, since a retry may get a saved reply.
internal type LastRead = unread | refused | asked_at(MonotonicTime)

internal data Entry {
  point: Point,
  period: Duration,
  max_age: Duration,
  due_at: MonotonicTime = MonotonicTime.distant_past(),
  last: LastRead = :unread,
}

// `due` has the indexes of the entries that this cycle has yet to read.
internal data Schedule { entries: List<Entry>, due: Deque<Size> = Deque() }

internal fn Schedule.new(reads: [Read]) -> Schedule {
  Schedule {
    entries: reads.map(listed => Entry {
      point: listed.point,
      period: listed.period,
      max_age: listed.max_age else (listed.period * 3),
    }),
  }
}

// Periods are counted from the starts of cycles. If they were counted from the reads, one that was
// a little late in its cycle wouldn't be due in the next.
internal fn Schedule.start_cycle(edit self, now: MonotonicTime) {
  claim @has_same_values(old self)

  @due.clear()
  for index, edit entry in @entries {
    if entry.last is :unread or now >= entry.due_at {
      entry.due_at = now + entry.period
      @due.push_back(index)
    }
  }
}

// Stops trusting every value, and makes every read due.
internal fn Schedule.start_full_read(edit self) {
  claim @has_forgotten(old self)

  @due.clear()
  for index, edit entry in @entries {
    entry.last = :unread
    @due.push_back(index)
  }
}

internal fn Schedule.record(edit self, index: Size, answer: Answer, asked_at: MonotonicTime) {
  @entries[index].last = match answer {
    :done(_) => :asked_at(asked_at)
    :refused(_) => :refused
  }
}

internal fn Schedule.status(self, now: MonotonicTime) -> Status {
  if @entries.any(entry => entry.last is :unread) { return :initializing }
  if @entries.all(entry => entry.is_fresh(now)) { :fresh } else { :stale }
}

fn Entry.is_fresh(self, now: MonotonicTime) -> Bool {
  @last is :asked_at(time) and now - time <= @max_age
}

// Whether the two differ at most in when their reads are due.
internal spec fn Schedule.has_same_values(self, other: Schedule) -> Bool {
  @entries.size == other.entries.size and every index, entry in @entries {
    entry == Entry { ..other.entries[index], due_at: entry.due_at }
  }
}

// Whether this has the reads of `other`, and none of their values.
internal spec fn Schedule.has_forgotten(self, other: Schedule) -> Bool {
  @entries.size == other.entries.size
    and every index, entry in @entries { entry == Entry { ..other.entries[index], last: :unread } }
}
