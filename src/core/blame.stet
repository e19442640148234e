// Decides which cause an unused retirement slot is charged to.
//
// The oldest instruction is what blocks retirement, but by then it's usually just executing, and
// the reason that it's late lies in the past. So each instruction carries the last thing that held
// it up, and passes that on to those that wait for its result. A holdup can only be charged as many
// slots as it cost, or one early delay would take the blame for a whole long chain.
part of core

// This is README.md's rule, for a cause's share of the slots that are left once all that can retire
// has.
spec fn Core.share<n>(self, cause: Cause, unused: Int) -> Int {
  if not @is_running() { return all_to(:finished, cause, unused) }
  if @retired == @renamed { return all_to(@rename_holdup.cause(), cause, unused) }
  oldest = @entry(@retired)
  if oldest.done_at <= @now() { return all_to(:miss_slots, cause, unused) }
  if oldest.state is :blocked { return all_to(@last_obstacle(@retired), cause, unused) }
  holdup = if oldest.state is :waiting { @inherited_holdup(oldest) } else { oldest.holdup }
  oldest.share(cause, unused, holdup, @now(), @ledger.charged_to(holdup.cause()))
}

// For an instruction that's on its way, when `charged` slots have gone to its holdup's cause.
spec fn Entry.share<n>(
  self,
  cause: Cause,
  unused: Int,
  holdup: Holdup,
  now: Int,
  charged: Int,
) -> Int {
  for_delay = min(max(holdup.limit() - charged, 0), unused)
  own: Cause = if now + load_latency <= @done_at { @miss_cause } else { :dependency }
  all_to(holdup.cause(), cause, for_delay) + all_to(own, cause, unused - for_delay)
}

spec fn all_to(blamed: Cause, cause: Cause, slots: Int) -> Int {
  if cause == blamed { slots } else { 0 }
}

// A cause and a limit, in one word so that it's cheap to pass on. It's used up once the ledger has
// charged `limit` slots to its cause. The cause is in the low bits, and the limit is above them.
type Holdup { word: Int }

const cause_bits = 4
const cause_codes = 1 << cause_bits  // The low bits have this many values.
const one_slot = 1 << cause_bits     // Adding this to a word raises its limit by one.

// With a row for every value of the bits, a lookup needs no guard.
const causes = padded_causes()

fn padded_causes() -> [Cause; cause_codes] {
  var rows = [Cause.finished; cause_codes]
  for index, cause in Cause.all { rows[index] = cause }
  rows
}

expect Cause.all.size <= cause_codes

inline fn Holdup.new(cause: Cause, limit: Size) -> Holdup {
  claim result.cause() == cause and result.limit() == limit

  Holdup { word: limit * one_slot + Int(cause) }
}

inline fn Holdup.cause(self) -> Cause { causes[@word & (cause_codes - 1)] }

inline fn Holdup.limit(self) -> Int { @word >> cause_bits }

const no_holdup = Holdup.new(:dependency, 0)

// Records a delay. It adds to an earlier one with the same cause, and replaces any other.
inline fn Holdup.plus(self, cause: Cause, lost_slots: Int, ledger: Ledger) -> Holdup {
  claim result.cause() == cause

  // The cause can be charged what this delay cost, and what's left of its own earlier delays.
  claim result.limit()
    <= lost_slots + max(ledger.charged_to(cause), if @cause() == cause { @limit() } else { 0 })
  claim result.limit() >= lost_slots + ledger.charged_to(cause)

  // Two words with the same cause compare as their limits do, and no word is less than 0. So this
  // starts from the higher limit without unpacking either.
  afresh = Holdup.new(cause, ledger.charged_to(cause))
  earlier = if @word & (cause_codes - 1) == Int(cause) { @word } else { 0 }
  Holdup { word: max(earlier, afresh.word) }.extended(lost_slots)
}

inline fn Holdup.extended(self, lost_slots: Int) -> Holdup {
  Holdup { word: @word + lost_slots * one_slot }
}

// The source that comes last decides when an instruction can issue, and so what held it up. This is
// for the cycle in which it first could.
inline fn Core.inherited_holdup<n>(self, entry: Entry<n>) -> Holdup {
  left = @registers[entry.left]
  right = @registers[entry.right]
  if min(left.ready_at, right.ready_at) == @now() { return @holdup_after_tie(entry) }
  of_last = if left.ready_at > right.ready_at { left.holdup } else { right.holdup }
  if @now() > entry.since { of_last } else { entry.holdup }
}

// Of two sources that come together, the one that it learned of first counts. It learns of them as
// their producers issue, or from left to right as it's renamed.
inline fn Core.holdup_after_tie<n>(self, entry: Entry<n>) -> Holdup {
  if @now() == entry.since { return entry.holdup }
  left = @registers[entry.left]
  right = @registers[entry.right]
  left_issued_at = @entries[@place(left.producer)].since
  right_issued_at = @entries[@place(right.producer)].since
  is_left_first = left_issued_at < entry.since
    or (left_issued_at, left.producer) < (right_issued_at, right.producer)
  if is_left_first { left.holdup } else { right.holdup }
}

// Notes that an instruction with all its sources can't issue. The cost is added when that ends.
// `inherited` is only used if it wasn't blocked already.
inline fn Core.block<n>(edit self, sequence: Int, inherited: Holdup, cause: Cause) {
  @has_lacked[Int(cause)] = true
  edit entry = @entries[@place(sequence)]
  if entry.state is :blocked and entry.holdup.cause() == cause { return }
  earlier = if entry.state is :blocked { no_holdup } else { inherited }
  entry.holdup = earlier.plus(cause, 0, @ledger)
  entry.since = @ledger.cycles
  entry.state = :blocked
}

inline fn Entry.holdup_if_unblocked<n>(self, ledger: Ledger) -> Holdup {
  @holdup.extended((ledger.cycles - @since) * ledger.width)
}

// A load that had to wait for a miss slot would be further on if it hadn't, so that stays first.
inline fn Core.delay_by_miss<n>(
  edit self,
  sequence: Int,
  holdup: Holdup,
  access: Access,
) -> Holdup {
  cause: Cause = if access.hits_if_doubled { :cache_size } else { :memory_latency }
  @entries[@place(sequence)].miss_cause = cause
  if holdup.cause() is :miss_slots { return holdup }
  holdup.plus(cause, access.wait * @ledger.width, @ledger)
}

// Says why the oldest instruction hasn't finished.
inline fn Core.blame_for_stall<n>(self) -> Blame {
  oldest = @entries[@place(@retired)]
  if oldest.state is :blocked { return Blame.all_on(@last_obstacle(@retired)) }

  // Its producers have all retired, so if it hasn't been tried yet, it will be in this cycle.
  holdup = if oldest.state is :waiting { @inherited_holdup(oldest) } else { oldest.holdup }
  oldest.blame(holdup, @ledger)
}

// For an instruction that's on its way.
inline fn Entry.blame<n>(self, holdup: Holdup, ledger: Ledger) -> Blame {
  // However many slots go unused, a delay is charged no more than is left of its cost. Its cause
  // only gets more if the fourth rule names it too.
  claim every unused: Size {
    cause = holdup.cause()
    left = max(holdup.limit() - ledger.charged_to(cause), 0)
    cause == @miss_cause or cause is :dependency or result.share(cause, unused) <= left
  }

  Blame {
    first: holdup.cause(),
    most: max(holdup.limit() - ledger.charged_to(holdup.cause()), 0),
    rest: if ledger.cycles <= @done_at - load_latency { @miss_cause } else { :dependency },
  }
}
