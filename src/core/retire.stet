// Retires finished instructions in order. Only here does anything become permanent.
part of core

// Returns the cause to charge for any slots that are left over.
inline fn Core.retire<n>(edit self) -> Cause {
  now = @now()
  full_width = min(@retired + @machine.size(:width), @max_instructions)
  end = min(full_width, @renamed)
  var sequence = @retired, results = 0, stall: Cause? = none
  while sequence < end {
    entry = @entries[@slot(sequence)]
    if entry.done_at > now { break }
    if entry.op.kind is :branch {
      guess = @guesses[@slot(sequence)]
      @predictor.train(guess.counter, guess.is_taken)
    } else if entry.op.kind is :store {
      if not @try_write_store() {
        stall = :miss_slots
        break
      }
    } else if entry.op.kind is :halt | :outside_code | :bad_access | :bad_division {
      @ending = entry.op.ending()
      sequence += Int(entry.op.kind is :halt)
      stall = :finished
      break
    } else {
      results += Int(entry.target != 0)
    }

    sequence += 1
  }

  @retired = sequence
  @renamer.retire_oldest(results)
  @retired_results += results
  if stall is some(cause) { return cause }
  if sequence == full_width { :finished } else { @cause_of_stall() }
}

// The register still holds the value, since only a younger instruction can free it. A store that
// misses takes a slot to bring its line in, but doesn't wait for the line.
inline fn Core.try_write_store<n>(edit self) -> Bool {
  store = @stores.oldest_store()
  if @cache.access(store.address, @now()) is none { return false }
  @memory[store.address] = @registers[store.source].value
  @stores.remove_oldest()
  true
}
