// Retires finished instructions in order. Only here does anything become permanent.
part of core

// Returns the cause to charge for any slots that are left over.
fn Core.retire(edit self) -> Cause {
  for _ in 0..@machine.size(:width) {
    if not @is_running() { break }
    if @try_retire() is some(cause) { return cause }
  }

  :finished
}

// Retires the oldest instruction, or else returns why it can't.
fn Core.try_retire(edit self) -> Cause? {
  if @retired == @renamed { return @front_end_cause() }
  entry = @entries[@slot(@retired)]
  if entry.done_at > @now() { return :dependency }
  if entry.fault is some(fault) {
    @ending = :faulted(fault, entry.address)
    return :finished
  }

  match entry.op.kind {
    :branch(_) => @predictor.train(entry.address, entry.checkpoint, entry.is_taken)
    :halt => @ending = :halted
    :compute(_) | :jump | :call | :return_to | :outside_code => {}
  }

  if entry.op.target != isa.zero { @renamer.retire_oldest() }
  @retired += 1
  none
}
