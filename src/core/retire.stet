// Retires finished instructions in order. Only here does anything become permanent.
part of core

// One store has left the queue for each that came before `end` in the reorder buffer, and memory
// has their writes and no others.
spec fn Core.has_written_retired_stores<n>(self, earlier: Core<n>, end: Int) -> Bool {
  count = range_list(earlier.retired, end).count(sequence => earlier.entry(sequence).kind is :store)
  @stores.oldest == earlier.stores.oldest + count
    and @memory == earlier.memory_after(@stores.oldest)
}

// This is memory once the stores with numbers less than `end` have written it, oldest first.
spec fn Core.memory_after<n>(self, end: Int) -> [Int] {
  decreases end - @stores.oldest

  if end <= @stores.oldest { return @memory }
  memory = @memory_after(end - 1)
  store = @stores.store(end - 1)
  at = store.address - @read_only.size
  if 0 <= at < memory.size {
    memory.with_item_at(at, @registers[store.source].value)
  } else {
    memory
  }
}

// Returns the blame for any slots that are left over.
inline fn Core.retire<n>(edit self) -> Blame {
  proved require @is_sound()
  claim @follows(old self)
  claim @retired >= old @retired and @renamed == old @renamed and @buffer_size == old @buffer_size
  claim @has_written_retired_stores(old self, @retired)

  claim if (old self).is_running() and @retired < old @retired + @width {
    unused = old @retired + @width - @retired
    every cause: Cause { result.share(cause, unused) == @share(cause, unused) }
  }

  // It only leaves a finished instruction for want of a miss slot, which is then noted as lacking.
  claim if @is_running() and @retired < min(old @retired + @width, @renamed) {
    @entry(@retired).done_at > @now()
      or @cache.slot_free_at() > @now() and @has_lacked[Int(Cause.miss_slots)]
  }

  first = @retired
  if first == @renamed { return Blame.all_on(@rename_holdup.cause()) }
  if @entries[@place(first)].done_at > @now() { return @blame_for_stall() }

  full_width = min(first + @width, @retire_limit)
  end = min(full_width, @renamed)
  var sequence = first, results = 0, stall: Cause? = none
  while sequence < end {
    invariant first <= sequence <= @renamed
      and @has_window_of(old self)
      and @entries == old @entries
    invariant results == results_of(@targets(), first, sequence).size
    invariant @has_written_retired_stores(old self, sequence)
    invariant @registers == old @registers and @read_only.size == old @read_only.size
    invariant @stores.end == old @stores.end
      and @stores.keeps(old @stores, @stores.oldest, @stores.end)
    invariant @follows(old self) and sequence <= max(end, first)
    invariant every done in first..sequence { @entry(done).state is :gone }

    entry = @entries[@place(sequence)]
    if entry.done_at > @now() { break }
    if entry.kind is :store {
      if not @try_write_store() {
        stall = :miss_slots
        break
      }
    } else if not entry.kind.is_branch_or_end() {
      results += Int(entry.target != 0)
    } else if entry.kind is :branch {
      guess = @guesses[@place(sequence)]
      @predictor.train(guess.counter, guess.is_taken)
      if @playback is some(playback) and entry.row == playback.end_branch { @end_ping(playback) }
    } else {
      sequence += Int(entry.kind is :halt)
      @ending = entry.ending()
      @retire_limit = sequence
      stall = :finished
      break
    }

    sequence += 1
  }

  proof results_split(@targets(), first, sequence, @renamed)
  @retired = sequence
  @renamer.retire_oldest(results)
  if sequence > first { @active_at = @now() }
  if stall is some(cause) { return Blame.all_on(cause) }
  if sequence == full_width { return Blame.all_on(:finished) }
  if sequence == @renamed { Blame.all_on(@rename_holdup.cause()) } else { @blame_for_stall() }
}

// A vehicle never hears the same ping twice, so one that will be played again has to miss then.
fn Core.end_ping<n>(edit self, playback: Playback) {
  if @pings_ended < playback.pings - playback.recorded_pings {
    ping_words = @read_only.size / playback.recorded_pings
    first = @pings_ended % playback.recorded_pings * ping_words
    @cache.make_stale(first, first + ping_words)
  }

  @pings_ended += 1
}

fn Entry.ending<n>(self) -> Ending {
  match @kind {
    :outside_code => :faulted(:bad_code_address, @constant)
    :bad_access => :faulted(:bad_data_address, @row)
    :bad_division => :faulted(:division_by_zero, @row)
    else => :halted
  }
}

// The register still holds the value, since only a younger instruction can free it. A store that
// misses takes a slot to bring its line in, but doesn't wait for the line.
inline fn Core.try_write_store<n>(edit self) -> Bool {
  claim @stores.oldest == old @stores.oldest + Int(result)
  claim @memory == (old self).memory_after(@stores.oldest)
  claim result or @cache.slot_free_at() > @now() and @has_lacked[Int(Cause.miss_slots)]

  store = @stores.oldest_store()
  if not @cache.is_plain_hit(store.address, @now()) and not @try_access(store.address) {
    return false
  }

  @memory[store.address - @read_only.size] = @registers[store.source].value
  @stores.remove_oldest()
  true
}

// Makes the access, or else returns false and notes that it lacked a miss slot.
fn Core.try_access<n>(edit self, address: Size) -> Bool {
  if @cache.access(address, @now()) is not none { return true }
  @has_lacked[Int(Cause.miss_slots)] = true
  false
}
