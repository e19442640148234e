// The front end, which fetches along the guessed path, and starts again after a wrong guess.
//
// Fetch only counts the instructions that go straight on, and notes its guess at each of the
// others. Rename then follows those guesses through the code.
part of core

// What fetch chose at a branch, a jump, a call or a return.
type Guess {
  next: Row = 0,
  other: Row = 0,                             // For a branch, this is the way that fetch didn't go.
  checkpoint: Checkpoint = Checkpoint.new(),  // This is from just before it was fetched.
  counter: CounterIndex = 0,
  is_taken: Bool = false,  // This is put right when the branch issues.
}

// This is enough to keep rename busy, with one cycle's worth to spare.
fn front_end_capacity(machine: Machine) -> Int { machine.size(:width) * (fetch_latency + 1) }

inline fn Core.fetch<n>(edit self) {
  if @is_fetching { @fetch_group() }
  @fetched_by[@now() & (fetch_latency - 1)] = @fetched
}

// One cycle's instructions have to be consecutive.
inline fn Core.fetch_group<n>(edit self) {
  end = min(@fetched + @width, @renamed + @front_end_capacity)
  if @fetched >= end { return }
  @active_at = @now()
  loop {
    op = @code[@fetch_row]
    sequence = @fetched + op.straight_count
    if sequence >= end {
      @fetch_row = Row(@fetch_row + end - @fetched)
      @fetched = end
      return
    }

    address = @fetch_row + op.straight_count
    @fetched = sequence + 1
    next = if op.next_kind is :branch {
      @guess_branch(sequence, address, op.next_destination)
    } else {
      @guess_other(sequence, address, op.next_kind, op.next_destination) else return
    }

    @fetch_row = next
    if next != address + 1 { return }
  }
}

inline fn Core.guess_branch<n>(edit self, sequence: Int, address: Row, destination: Row) -> Row {
  checkpoint = @predictor.checkpoint
  counter = @predictor.counter_for(address)
  after = address + 1
  is_taken = @predictor.guesses_taken(counter)
  @predictor.follow_branch(is_taken)
  next = if is_taken { destination } else { after }
  other = if is_taken { after } else { destination }
  @guesses[@place(sequence)] = Guess { next, other, checkpoint, counter, is_taken }
  next
}

// Returns none, and stops fetch, at the end of its path.
fn Core.guess_other<n>(
  edit self,
  sequence: Int,
  address: Row,
  kind: Kind,
  destination: Row,
) -> Row? {
  if kind.ends_program() {
    @is_fetching = false
    return none
  }

  checkpoint = @predictor.checkpoint
  if kind is :call { @predictor.follow_call(address + 1) }
  next = if kind is :return_to { Row(@predictor.follow_return()) } else { destination }
  @guesses[@place(sequence)] = Guess { next, checkpoint }
  next
}

// Finds the row for the address that a return goes to. Only one can be on its way to rename.
fn Core.row_for<n>(edit self, address: Int) -> Row {
  if 0 <= address <= @instruction_count { return Row(address) }
  spare = @code.size - 1
  @code[spare] = micro_op.outside_code(address)
  Row(spare)
}

// The instructions before this one have been through the front end, and can be renamed.
inline fn Core.arrived<n>(self) -> Int { @fetched_by[@now() & (fetch_latency - 1)] }

// Discards all that came after a branch or a return that was guessed wrong, and fetches from
// `next`.
fn Core.recover<n>(edit self, sequence: Int, next: Row) {
  proved require @is_sound() and @retired <= sequence < @renamed
  claim @is_sound() and @renamed == sequence + 1

  @speculation.recoveries += 1
  discarded = @renamed - (sequence + 1)
  @speculation.discarded += discarded
  @rename_holdup = @rename_holdup.plus(:misprediction, discarded, @ledger)
  @discard_after(sequence)
  @fetched_by = [@fetched; fetch_latency]
  @fetch_row = next
  @rename_row = next
  @is_fetching = true
  @front_end_cause = :misprediction

  guess = @guesses[@place(sequence)]
  @predictor.rewind(guess.checkpoint)
  if @entries[@place(sequence)].kind is :return_to {
    _ = @predictor.follow_return()
  } else {
    @predictor.follow_branch(guess.is_taken)
  }
}
