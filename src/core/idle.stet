// Passes over the cycles in which the whole core waits, as it does for most of a cache miss.
part of core

// After a cycle in which nothing moved, nothing will until a result comes, a unit or a miss slot
// comes free, or an instruction arrives from the front end. This charges the cycles before that.
fn Core.pass_idle_cycles<n>(edit self) {
  claim @ledger.width == old @ledger.width and @ledger.useful == old @ledger.useful
  claim @ledger.cycles >= old @ledger.cycles and @retired == old @retired

  // Each cycle is charged as it would be by itself, unless the oldest finishes meanwhile.
  spec done_at = (old self).entry(old @retired).done_at
  claim if done_at <= (old self).now() or @now() <= done_at {
    every cause: Cause {
      @ledger.charged_to(cause) == (old self).charged_after(@now() - (old self).now(), cause)
    }
  }

  start = @now()
  is_arriving = @rename_holdup.cause() is :fetch | :misprediction and @fetched > @renamed
  if is_arriving or @retired == @renamed or start <= @settled_at { return }

  var end = min(@alarm_at, @dividers.first_end)
  if @cache.slot_free_at() >= start { end = min(end, @cache.slot_free_at()) }
  if end <= start or end == not_yet { return }

  @rename_holdup =
    @rename_holdup.plus(@rename_holdup.cause(), (end - start) * @ledger.width, @ledger)
  for cycle in start..min(end, start + fetch_latency) {
    @fetched_by[cycle & (fetch_latency - 1)] = @fetched
  }

  while @now() < end {
    invariant start <= @now() <= end and @ledger.width == old @ledger.width
    invariant if done_at <= start or end <= done_at {
      every cause: Cause {
        @ledger.charged_to(cause) == (old self).charged_after(@now() - start, cause)
      }
    }

    (cause, cycles) = @lasting_stall()
    proof if done_at <= start or end <= done_at {
      stall_lasts(old self, @now() - start, min(cycles, end - @now()), cause)
    }

    @ledger.record_idle(min(cycles, end - @now()), cause)
  }
}

// Says why the oldest instruction doesn't retire, and for how many idle cycles that will be the
// cause.
inline fn Core.lasting_stall<n>(self) -> (Cause, Int) {
  claim result.1 >= 1

  oldest = @entries[@slot(@retired)]
  if oldest.done_at <= @now() { return (:miss_slots, not_yet) }
  if oldest.done_at == not_yet { return (oldest.holdup.cause(), not_yet) }

  slots_left = oldest.holdup.limit() - @ledger.charged_to(oldest.holdup.cause())
  if slots_left > 0 {
    return (oldest.holdup.cause(), slots_left.ceil_div(@ledger.width))
  }

  miss_cycles_left = oldest.done_at - load_latency + 1 - @now()
  if miss_cycles_left > 0 { (oldest.miss_cause, miss_cycles_left) } else { (:dependency, not_yet) }
}

// What a cause would have been charged in all, after this many idle cycles taken one at a time.
spec fn Core.charged_after<n>(self, cycles: Int, cause: Cause) -> Int {
  decreases cycles

  if cycles <= 0 { return @ledger.charged_to(cause) }
  oldest = @entry(@retired)
  blamed = oldest.idle_blame(@now() + cycles - 1, @charged_after(cycles - 1, oldest.holdup.cause()))
  @charged_after(cycles - 1, cause) + if blamed == cause { @ledger.width } else { 0 }
}

// In an idle cycle nothing is tried or takes a port, so one that hasn't issued keeps its cause.
spec fn Entry.idle_blame<n>(self, now: Int, charged: Int) -> Cause {
  if @done_at <= now { return :miss_slots }
  if @done_at == not_yet { @holdup.cause() } else { @blame(@holdup, now, charged) }
}

proof fn stall_lasts<n>(core: Core<n>, passed: Int, cycles: Int, stall: Cause) {
  spec oldest = core.entry(core.retired)
  spec charged = core.charged_after(passed, oldest.holdup.cause())
  spec per_cycle = if stall == oldest.holdup.cause() { core.ledger.width } else { 0 }

  require passed >= 0, cycles >= 0
  require every cycle in 0..cycles {
    oldest.idle_blame(core.now() + passed + cycle, charged + cycle * per_cycle) == stall
  }

  decreases cycles

  claim every cause: Cause {
    core.charged_after(passed + cycles, cause)
      == core.charged_after(passed, cause)
        + if cause == stall { cycles * core.ledger.width } else { 0 }
  }

  if cycles > 0 { stall_lasts(core, passed, cycles - 1, stall) }
}
