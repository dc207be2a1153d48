// One device's periodic reads: which are due, and how old their values are.
import sorted
import ./frame { Answer, Point }
import ./setup { Read }

// How far a device's values can be trusted.
pub type Status =
  // It hasn't yet been reset, read in full and, if it's watched, heard, since it started or came
  // back.
  | initializing
  // Every read has a value that's within its `max_age`, and any watch has been kept.
  | fresh
  // Some value is too old, or its latest read was refused or went unanswered, or the device was
  // last heard more than three `watch` periods ago.
  | stale
  | offline

// A value is dated by the first try of its request, since a retry may get a saved reply.
internal type LastRead = unread | no_value | asked_at(MonotonicTime)

internal type Timing =
  | ordinary  // It's read in the first cycle that starts once it's due.
  | timed     // It's read as soon as it's due.
  | demoted   // It's listed as timed, but counts as ordinary since its latest read went unanswered.

internal data Entry {
  point: Point,
  period: Duration,
  max_age: Duration,
  timing: Timing,
  due_at: MonotonicTime = MonotonicTime.distant_past(),
  last: LastRead = :unread,
}

// The `due_at` and the index of each timed entry, in order. A device may have too many to search.
type Timers = sorted.SortedMap<(MonotonicTime, Size), ()>

internal type Schedule {
  internal readonly entries: List<Entry>,
  timers: Timers,
  // The indexes of the entries that this cycle has yet to read. None of them is timed.
  internal readonly due: Deque<Size> = Deque(),
  // Each cycle goes round the entries from this index.
  first_to_read: Size = 0,
  // The index after that of the latest ordinary read to be sent.
  after_latest_read: Size = 0,
}
  claim @timers.is_valid()
  claim every index, entry in @entries {
    if entry.timer() is some(due_at) { @timers.has((due_at, index)) }
  }
  claim every timer in @timers.entries() { @entries.get(timer.key.1)?.timer() == timer.key.0 }

internal fn Schedule.new(reads: [Read]) -> Schedule {
  entries = reads.map(listed => Entry {
    point: listed.point,
    period: listed.period,
    max_age: listed.max_age else (listed.period * 3),
    timing: if listed.is_timed { :timed } else { :ordinary },
  })

  var timers = Timers.new()
  for index, entry in entries {
    if entry.timing is :timed { _ = timers.put((entry.due_at, index), ()) }
  }

  Schedule { entries, timers }
}

// Periods are counted from the starts of cycles. If they were counted from the reads, one that was
// a little late in its cycle wouldn't be due in the next.
internal fn Schedule.start_cycle(edit self, now: MonotonicTime) {
  claim @has_same_values(old self)

  @line_up(entry => entry.last is :unread or now >= entry.due_at)
  for index in @due { @entries[index].due_at = now + @entries[index].period }
}

// Stops trusting every value, and makes every read due. The latest one goes last, since it may be
// what made the device fail.
internal fn Schedule.start_full_read(edit self) {
  claim @has_forgotten(old self)

  @timers.clear()
  for index, edit entry in @entries {
    entry.last = :unread
    if entry.timing is not :ordinary {
      entry.timing = :timed
      entry.due_at = MonotonicTime.distant_past()
      _ = @timers.put((entry.due_at, index), ())
    }
  }

  @first_to_read = @after_latest_read
  @line_up(_ => true)
}

// Chooses this cycle's reads from those that aren't timed, going once round the list.
fn Schedule.line_up(edit self, is_due: fn(Entry) -> Bool) {
  claim every index in @due { @entries.get(index)?.timing != :timed }

  @due.clear()
  for at in @first_to_read..(@first_to_read + @entries.size) {
    index = if at < @entries.size { at } else { at - @entries.size }
    entry = @entries[index]
    if entry.timing is not :timed and is_due(entry) { @due.push_back(index) }
  }
}

// Returns when the next timed read falls due, and its index. Ties go in list order.
internal fn Schedule.next_timed(self) -> (MonotonicTime, Size)? {
  claim if result is some((due_at, index)) { @entries.get(index)?.timer() == due_at }
  claim every index, entry in @entries {
    if entry.timer() is some(due_at) { result is some(first) and first <= (due_at, index) }
  }

  (try @timers.first()).key
}

// Notes the first try of a read, which is a timed one or else the cycle's next.
internal fn Schedule.begin_read(edit self, index: Size, now: MonotonicTime) {
  if @entries[index].timing is :timed { return @set_timer(index, now) }
  @due.pop_front()
  @after_latest_read = index + 1
}

// Makes an entry a timed one that falls due a period after `asked_at`.
fn Schedule.set_timer(edit self, index: Size, asked_at: MonotonicTime) {
  edit entry = @entries[index]
  if entry.timing is :timed { _ = @timers.remove((entry.due_at, index)) }
  entry.timing = :timed
  entry.due_at = asked_at + entry.period
  _ = @timers.put((entry.due_at, index), ())
}

internal fn Schedule.record(edit self, index: Size, answer: Answer, asked_at: MonotonicTime) {
  @entries[index].last = match answer {
    :done(_) => :asked_at(asked_at)
    :refused(_) => :no_value
  }

  if @entries[index].timing is :demoted { @set_timer(index, asked_at) }
}

internal fn Schedule.lose_value(edit self, index: Size) { @entries[index].last = :no_value }

// Notes that a point is silent, though its device isn't. A timed one is left to the cycles, since
// its timeouts could otherwise fill the link.
internal fn Schedule.record_silence(edit self, index: Size) {
  edit entry = @entries[index]
  if entry.timing is :timed {
    entry.timing = :demoted
    _ = @timers.remove((entry.due_at, index))
  } else {
    @put_off_after(index)
  }
}

// Ends this cycle's reads at an unanswered one, so that silent points cost a cycle only one read's
// timeouts. That one goes last from now on, so that it can't shut the others out.
fn Schedule.put_off_after(edit self, unanswered: Size) {
  require @due.all(index => @entries[index].timing is not :timed)
  claim @has_same_values(old self)

  for index in @due { @entries[index].due_at = MonotonicTime.distant_past() }
  @due.clear()
  @first_to_read = unanswered + 1
}

internal fn Schedule.status(self, now: MonotonicTime) -> Status {
  if @entries.any(entry => entry.last is :unread) { return :initializing }
  if @entries.all(entry => entry.is_fresh(now)) { :fresh } else { :stale }
}

fn Entry.is_fresh(self, now: MonotonicTime) -> Bool {
  @last is :asked_at(time) and now - time <= @max_age
}

// Terms for claims

// Returns when the entry falls due, if it's timed.
internal spec fn Entry.timer(self) -> MonotonicTime? {
  if @timing is :timed { @due_at } else { none }
}

internal spec fn Schedule.is_timed_due(self, now: MonotonicTime) -> Bool {
  any entry in @entries { entry.timer() is some(due_at) and now >= due_at }
}

// Whether a timed read is due, and none fell due before it. Ties go in list order.
internal spec fn Schedule.is_first_due(self, first: Size, now: MonotonicTime) -> Bool {
  @entries.get(first)?.timer() is some(first_at)
    and now >= first_at
    and every index, entry in @entries {
      if entry.timer() is some(due_at) { (first_at, first) <= (due_at, index) }
    }
}

// Whether the two differ at most in when their reads are due.
internal spec fn Schedule.has_same_values(self, other: Schedule) -> Bool {
  @entries.size == other.entries.size and every index, entry in @entries {
    entry == Entry { ..other.entries[index], due_at: entry.due_at }
  }
}

// Whether this has the reads of `other`, and all of their values but one.
internal spec fn Schedule.has_lost_value(self, other: Schedule, lost: Int) -> Bool {
  @entries.size == other.entries.size and every index, was in other.entries {
    @entries[index] == if index == lost { Entry { ..was, last: :no_value } } else { was }
  }
}

// Whether this has the reads of `other`, and none of their values.
internal spec fn Schedule.has_forgotten(self, other: Schedule) -> Bool {
  @entries.size == other.entries.size
    and every index, was in other.entries { @entries[index] == was.forgotten() }
}

spec fn Entry.forgotten(self) -> Entry {
  if @timing is :ordinary { return Entry { ..self, last: :unread } }
  Entry { ..self, last: :unread, timing: :timed, due_at: MonotonicTime.distant_past() }
}
