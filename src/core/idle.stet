// Passes over the cycles in which the whole core waits, as it does for most of a cache miss.
part of core

// After a cycle in which nothing moved, nothing will until a result comes, a unit or a miss slot
// comes free, or an instruction arrives from the front end. This charges the cycles before that.
fn Core.pass_idle_cycles<n>(edit self) {
  claim @ledger.width == old @ledger.width and @ledger.useful == old @ledger.useful
  claim @ledger.cycles >= old @ledger.cycles and @retired == old @retired

  start = @now()
  is_arriving = @rename_holdup.cause() is :fetch | :misprediction and @fetched > @renamed
  if is_arriving or @retired == @renamed or start <= @settled_at { return }

  var end = min(@alarm_at, @dividers.first_end)
  if @cache.slot_free_at() >= start { end = min(end, @cache.slot_free_at()) }
  if end <= start or end == not_yet { return }

  @rename_holdup =
    @rename_holdup.plus(@rename_holdup.cause(), (end - start) * @ledger.width, @ledger)
  for cycle in start..min(end, start + fetch_latency) {
    @fetched_by[cycle & (fetch_latency - 1)] = @fetched
  }

  while @now() < end {
    (cause, cycles) = @lasting_stall()
    @ledger.record_idle(min(cycles, end - @now()), cause)
  }
}

// Says why the oldest instruction doesn't retire, and for how many idle cycles that will be the
// cause.
inline fn Core.lasting_stall<n>(self) -> (Cause, Int) {
  oldest = @entries[@slot(@retired)]
  if oldest.done_at <= @now() { return (:miss_slots, not_yet) }
  if oldest.done_at == not_yet { return (oldest.holdup.cause(), not_yet) }

  slots_left = oldest.holdup.limit() - @ledger.charged_to(oldest.holdup.cause())
  if slots_left > 0 {
    return (oldest.holdup.cause(), slots_left.ceil_div(@ledger.width))
  }

  miss_cycles_left = oldest.done_at - load_latency + 1 - @now()
  if miss_cycles_left > 0 { (oldest.miss_cause, miss_cycles_left) } else { (:dependency, not_yet) }
}
