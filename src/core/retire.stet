// Retires finished instructions in order. Only here does anything become permanent.
part of core

// Returns the cause to charge for any slots that are left over.
fn Core.retire(edit self) -> Cause {
  for _ in 0..@machine.size(:width) {
    if not @is_running() { break }
    if @try_retire() is some(cause) { return cause }
  }

  :finished
}

// Retires the oldest instruction, or else returns why it can't.
fn Core.try_retire(edit self) -> Cause? {
  entry = @entries[@slot(@retired)]
  if @retired == @renamed or entry.done_at > @now() { return @cause_of_stall() }
  if entry.fault is some(fault) {
    @ending = :faulted(fault, entry.op.fault_address())
    return :finished
  }

  match entry.op.kind {
    :store => {
      // Its sources still hold their values, since only a younger instruction can free them. A
      // store that misses takes a slot to bring its line in, but doesn't wait for the line.
      address = @data_address(entry)
      if @cache.access(address, @now()) is none { return :miss_slots }
      @memory[address] = @source_value(entry, 1)
      @stores.remove_oldest()
    }
    :branch => {
      guess = @guesses[@slot(@retired)]
      @predictor.train(guess.counter, guess.is_taken)
    }
    :halt => @ending = :halted
    else => {}
  }

  if entry.op.target != isa.zero { @renamer.retire_oldest() }
  @retired += 1
  none
}
