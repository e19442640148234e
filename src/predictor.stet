// Guesses where branches and returns go. A branch's address and the latest branches' directions
// choose a two-bit counter, and returns come from a small stack of recent calls.

const return_stack_size = 32

type Counter = u8 where it <= 3
const weakly_taken: Counter = 2

// The state that follows guesses, and so has to be rewound after a wrong one.
pub type Checkpoint { history: Size, return_top: Size }

pub fn Checkpoint.new() -> Checkpoint { Checkpoint { history: 0, return_top: 0 } }

pub type Predictor {
  counters: List<Counter>,
  history_bits: Size,
  returns: [Int; return_stack_size],
  pub readonly checkpoint: Checkpoint,
}

pub fn Predictor.new(counter_count: Size) -> Predictor {
  require counter_count >= 1

  Predictor {
    counters: List.filled(counter_count, weakly_taken),
    history_bits: counter_count.bit_width() / 2,  // The other half of an index is the address.
    returns: [0; return_stack_size],
    checkpoint: Checkpoint.new(),
  }
}

pub fn Predictor.guesses_taken(self, address: Size) -> Bool {
  @counters[@index(address, @checkpoint)] >= weakly_taken
}

// Adds a branch to the history, as soon as fetch follows it one way or the other.
pub fn Predictor.follow_branch(edit self, taken: Bool) {
  @checkpoint.history = (2 * @checkpoint.history + Int(taken)) & ((1 << @history_bits) - 1)
}

// The stack wraps around, so deep calls overwrite its oldest addresses.
pub fn Predictor.follow_call(edit self, return_address: Int) {
  @checkpoint.return_top = (@checkpoint.return_top + 1) % return_stack_size
  @returns[@checkpoint.return_top] = return_address
}

// Returns the address that it guesses.
pub fn Predictor.follow_return(edit self) -> Int {
  guess = @returns[@checkpoint.return_top]
  @checkpoint.return_top = (@checkpoint.return_top - 1).floor_mod(return_stack_size)
  guess
}

// As in real hardware, this doesn't bring back a return address that a wrong path overwrote.
pub fn Predictor.rewind(edit self, checkpoint: Checkpoint) { @checkpoint = checkpoint }

// Learns from a branch that has retired. `checkpoint` is from just before it was fetched.
pub fn Predictor.train(edit self, address: Size, checkpoint: Checkpoint, taken: Bool) {
  edit counter = @counters[@index(address, checkpoint)]
  if taken and counter < 3 { counter += 1 }
  if not taken and counter > 0 { counter -= 1 }
}

fn Predictor.index(self, address: Size, checkpoint: Checkpoint) -> Int {
  ((address << @history_bits) + checkpoint.history) % @counters.size
}
