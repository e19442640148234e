// Retires finished instructions in order. Only here does anything become permanent.
part of core

// Returns the cause to charge for any slots that are left over.
fn Core.retire(edit self) -> Cause {
  for _ in 0..@machine.size(:width) {
    if not @is_running() { break }
    if @try_retire() is some(cause) { return cause }
  }

  :finished
}

// Retires the oldest instruction, or else returns why it can't.
fn Core.try_retire(edit self) -> Cause? {
  entry = @entries[@slot(@retired)]
  if @retired == @renamed or entry.done_at > @now() { return @cause_of_stall() }
  if entry.fault is some(fault) {
    @ending = :faulted(fault, entry.address)
    return :finished
  }

  match entry.op.kind {
    :store => {
      // Its sources still hold their values, since only a younger instruction can free them. A
      // store that misses takes a slot to bring its line in, but doesn't wait for the line.
      address = @data_address(entry)
      if @cache.access(address, @now()) is none { return :miss_slots }
      @memory[address] = @source_value(entry, 1)
      @stores.remove_oldest()
    }
    :branch(_) => @predictor.train(entry.counter, entry.is_taken)
    :halt => @ending = :halted
    :compute(_) | :load | :jump | :call | :return_to | :outside_code => {}
  }

  if entry.op.target != isa.zero { @renamer.retire_oldest() }
  @retired += 1
  none
}
