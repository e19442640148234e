// Passes over the cycles in which the whole core waits, as it does for most of a cache miss.
part of core

// After a cycle in which nothing moved, nothing will until a result comes, a unit or a miss slot
// comes free, or an instruction arrives from the front end. This charges the cycles before that.
fn Core.pass_idle_cycles<n>(edit self) {
  claim @ledger.width == old @ledger.width and @ledger.useful == old @ledger.useful
  claim @ledger.cycles >= old @ledger.cycles and @retired == old @retired

  // Each cycle is charged as it would be by itself, unless the oldest finishes meanwhile.
  spec done_at = (old self).entry(old @retired).done_at
  claim if done_at <= (old self).now() or @now() <= done_at {
    every cause: Cause {
      @ledger.charged_to(cause) == (old self).charged_after(@now() - (old self).now(), cause)
    }
  }

  start = @now()
  is_arriving = @rename_holdup.cause() is :fetch | :misprediction and @fetched > @renamed
  if is_arriving or @retired == @renamed or start <= @settled_at { return }

  var end = min(@alarm_at, @dividers.first_end)
  if @cache.slot_free_at() >= start { end = min(end, @cache.slot_free_at()) }
  if end <= start or end == not_yet { return }

  @rename_holdup =
    @rename_holdup.plus(@rename_holdup.cause(), (end - start) * @ledger.width, @ledger)
  for cycle in start..min(end, start + fetch_latency) {
    @fetched_by[cycle & (fetch_latency - 1)] = @fetched
  }

  while @now() < end {
    invariant start <= @now() <= end and @ledger.width == old @ledger.width
    invariant if done_at <= start or end <= done_at {
      every cause: Cause {
        @ledger.charged_to(cause) == (old self).charged_after(@now() - start, cause)
      }
    }

    (blame, cycles) = @lasting_stall()
    proof if done_at <= start or end <= done_at {
      stall_lasts(old self, @now() - start, min(cycles, end - @now()), blame)
    }

    @ledger.record_idle(min(cycles, end - @now()), blame)
  }
}

// Says why the oldest instruction doesn't retire, and for how many idle cycles that will hold.
inline fn Core.lasting_stall<n>(self) -> (Blame, Int) {
  claim result.1 >= 1

  oldest = @entries[@place(@retired)]
  if oldest.done_at <= @now() { return (Blame.all_on(:miss_slots), not_yet) }
  if oldest.done_at == not_yet { return (Blame.all_on(oldest.holdup.cause()), not_yet) }

  miss_cycles_left = oldest.done_at - load_latency + 1 - @now()
  cycles = if miss_cycles_left > 0 { miss_cycles_left } else { not_yet }
  (oldest.blame(oldest.holdup, @ledger), cycles)
}

// What a cause would have been charged in all, after this many idle cycles taken one at a time.
spec fn Core.charged_after<n>(self, cycles: Int, cause: Cause) -> Int {
  decreases cycles

  if cycles <= 0 { return @ledger.charged_to(cause) }
  oldest = @entry(@retired)
  charged = @charged_after(cycles - 1, oldest.holdup.cause())
  @charged_after(cycles - 1, cause)
    + oldest.idle_share(cause, @ledger.width, @now() + cycles - 1, charged)
}

// In an idle cycle nothing is tried or takes a port, so one that hasn't issued keeps its cause.
spec fn Entry.idle_share<n>(self, cause: Cause, unused: Int, now: Int, charged: Int) -> Int {
  if @done_at <= now { return all_to(:miss_slots, cause, unused) }
  if @done_at == not_yet { return all_to(@holdup.cause(), cause, unused) }
  @share(cause, unused, @holdup, now, charged)
}

proof fn stall_lasts<n>(core: Core<n>, passed: Int, cycles: Int, blame: Blame) {
  spec oldest = core.entry(core.retired)
  spec charged = core.charged_after(passed, oldest.holdup.cause())

  require passed >= 0, cycles >= 0
  require every cycle in 0..cycles {
    every cause: Cause {
      spent = cycle * core.ledger.width
      so_far = charged + blame.share(oldest.holdup.cause(), spent)
      oldest.idle_share(cause, core.ledger.width, core.now() + passed + cycle, so_far)
        == blame.share(cause, spent + core.ledger.width) - blame.share(cause, spent)
    }
  }

  decreases cycles

  claim every cause: Cause {
    core.charged_after(passed + cycles, cause)
      == core.charged_after(passed, cause) + blame.share(cause, cycles * core.ledger.width)
  }

  if cycles > 0 { stall_lasts(core, passed, cycles - 1, blame) }
}
