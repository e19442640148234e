// The front end, which fetches along the guessed path, and starts again after a wrong guess.
part of core

// This is enough to keep rename busy, with one cycle's worth to spare.
fn front_end_capacity(machine: Machine) -> Int { machine.size(:width) * (fetch_latency + 1) }

fn Core.fetch(edit self) {
  room = front_end_capacity(@machine) - (@fetched - @renamed)
  for _ in 0..min(@machine.size(:width), room) {
    address = @fetch_address else return
    op = @code.get(address) else MicroOp { kind: :outside_code }
    checkpoint = @predictor.checkpoint
    counter = if op.kind is :branch(_) {
      @predictor.counter_for(u32(address))
    } else {
      CounterIndex(0)
    }

    guessed_next = @guess_next(op, address, counter)
    ready_at = @now() + fetch_latency
    @entries[@slot(@fetched)] = Entry { op, address, guessed_next, checkpoint, counter, ready_at }
    @fetched += 1
    @fetch_address = guessed_next

    // One cycle's instructions have to be consecutive.
    if guessed_next is none or guessed_next != address + 1 { return }
  }
}

fn Core.guess_next(edit self, op: MicroOp, address: Int, counter: CounterIndex) -> Int? {
  match op.kind {
    :compute(_) | :load | :store => address + 1
    :branch(_) => {
      is_taken = @predictor.guesses_taken(counter)
      @predictor.follow_branch(is_taken)
      if is_taken { op.constant } else { address + 1 }
    }
    :jump => op.constant
    :call => {
      @predictor.follow_call(address + 1)
      op.constant
    }
    :return_to => @predictor.follow_return()
    :halt | :outside_code => none
  }
}

// Discards all that came after a branch or a return that was guessed wrong, and fetches from
// `next`.
fn Core.recover(edit self, sequence: Size, next: Int) {
  @speculation.recoveries += 1
  discarded = @renamed - (sequence + 1)
  @speculation.discarded += discarded
  @rename_holdup.add(:misprediction, discarded, @ledger)
  @discard_from(sequence + 1)
  @fetch_address = next
  @is_refilling = true

  entry = @entries[@slot(sequence)]
  @predictor.rewind(entry.checkpoint)
  if entry.op.kind is :return_to {
    _ = @predictor.follow_return()
  } else {
    @predictor.follow_branch(entry.is_taken)
  }
}

// Says why the front end has nothing to rename.
fn Core.front_end_cause(self) -> Cause {
  if @is_refilling { :misprediction } else { :fetch }
}
