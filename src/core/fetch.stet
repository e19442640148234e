// The front end, which fetches along the guessed path, and starts again after a wrong guess.
//
// Fetch only counts the instructions that go straight on, and notes its guess at each of the
// others. Rename then follows those guesses through the code.
part of core

// What fetch chose at a branch, a jump, a call or a return.
type Guess {
  next: Int = 0,
  older_results: Int = 0,  // Rename notes how many results it had renamed by then.
  checkpoint: Checkpoint = Checkpoint.new(),  // This is from just before it was fetched.
  counter: CounterIndex = 0,
  is_taken: Bool = false,  // This is put right when the branch issues.
}

// This is enough to keep rename busy, with one cycle's worth to spare.
fn front_end_capacity(machine: Machine) -> Int { machine.size(:width) * (fetch_latency + 1) }

inline fn Core.fetch<n>(edit self) {
  if @is_fetching { @fetch_group() }
  @fetched_by[@now() & (fetch_latency - 1)] = @fetched
}

// One cycle's instructions have to be consecutive.
inline fn Core.fetch_group<n>(edit self) {
  end = min(@fetched + @machine.size(:width), @renamed + front_end_capacity(@machine))
  while @fetched < end {
    decoded = @code.get(@fetch_address) else {
      @fetched += 1
      @is_fetching = false
      return
    }

    if @fetched + decoded.straight_count >= end {
      @fetch_address += end - @fetched
      @fetched = end
      return
    }

    address = @fetch_address + decoded.straight_count
    sequence = @fetched + decoded.straight_count
    @fetched = sequence + 1
    edit guess = @guesses[@slot(sequence)]
    guess.checkpoint = @predictor.checkpoint
    if decoded.next_kind is :branch {
      guess.counter = @predictor.counter_for(u32(address))
      guess.is_taken = @predictor.guesses_taken(guess.counter)
      @predictor.follow_branch(guess.is_taken)
      guess.next = if guess.is_taken { decoded.next_destination } else { address + 1 }
    } else if decoded.next_kind is :return_to {
      guess.next = @predictor.follow_return()
    } else if decoded.next_kind is :jump | :call {
      if decoded.next_kind is :call { @predictor.follow_call(address + 1) }
      guess.next = decoded.next_destination
    } else {
      @is_fetching = false
      return
    }

    @fetch_address = guess.next
    if guess.next != address + 1 { return }
  }
}

// The instructions before this one have been through the front end, and can be renamed.
inline fn Core.arrived<n>(self) -> Int { @fetched_by[@now() & (fetch_latency - 1)] }

// Discards all that came after a branch or a return that was guessed wrong, and fetches from
// `next`.
inline fn Core.recover<n>(edit self, sequence: Int, next: Int) {
  @speculation.recoveries += 1
  discarded = @renamed - (sequence + 1)
  @speculation.discarded += discarded
  @rename_holdup = @rename_holdup.plus(:misprediction, discarded, @ledger)
  @discard_after(sequence)
  @fetched_by = [@fetched; fetch_latency]
  @fetch_address = next
  @rename_address = next
  @is_fetching = true
  @is_refilling = true

  guess = @guesses[@slot(sequence)]
  @predictor.rewind(guess.checkpoint)
  if @entries[@slot(sequence)].op.kind is :return_to {
    _ = @predictor.follow_return()
  } else {
    @predictor.follow_branch(guess.is_taken)
  }
}

// Says why the front end has nothing to rename.
fn Core.front_end_cause<n>(self) -> Cause {
  if @is_refilling { :misprediction } else { :fetch }
}
