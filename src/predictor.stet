// Guesses where branches and returns go. A branch's address and the latest branches' directions
// choose a two-bit counter, and returns come from a small stack of recent calls.
import ./remainder { remainder }

const return_stack_size = 32

type Counter = u8 where it <= 3
const weakly_taken: Counter = 2

// A counter's position in the predictor.
pub type CounterIndex = distinct u32

type HistoryBits = u8 where it <= 16
type ReturnTop = u8 where it < return_stack_size

// The state that follows guesses, and so has to be rewound after a wrong one.
pub type Checkpoint { history: u16, return_top: ReturnTop }

pub fn Checkpoint.new() -> Checkpoint { Checkpoint { history: 0, return_top: 0 } }

pub type Predictor {
  counters: List<Counter>,
  history_bits: HistoryBits,
  returns: [Int; return_stack_size],
  pub readonly checkpoint: Checkpoint,
}

pub fn Predictor.new(counter_count: Size) -> Predictor {
  require counter_count >= 1

  Predictor {
    counters: List.filled(counter_count, weakly_taken),
    // The rest of an index is the address.
    history_bits: HistoryBits(counter_count.bit_width() / 2),
    returns: [0; return_stack_size],
    checkpoint: Checkpoint.new(),
  }
}

// Chooses the counter for a branch that's about to be followed.
pub inline fn Predictor.counter_for(self, address: u32) -> CounterIndex {
  CounterIndex(remainder((Int(address) << @history_bits) + @checkpoint.history, @counters.size))
}

pub fn Predictor.guesses_taken(self, counter: CounterIndex) -> Bool {
  @counters[Int(counter)] >= weakly_taken
}

// Adds a branch to the history, as soon as fetch follows it one way or the other.
pub fn Predictor.follow_branch(edit self, taken: Bool) {
  @checkpoint.history =
    u16((2 * Int(@checkpoint.history) + Int(taken)) & ((1 << @history_bits) - 1))
}

// The stack wraps around, so deep calls overwrite its oldest addresses.
pub fn Predictor.follow_call(edit self, return_address: Int) {
  @checkpoint.return_top = (@checkpoint.return_top + 1) % return_stack_size
  @returns[@checkpoint.return_top] = return_address
}

// Returns the address that it guesses.
pub fn Predictor.follow_return(edit self) -> Int {
  guess = @returns[@checkpoint.return_top]
  @checkpoint.return_top = (@checkpoint.return_top + return_stack_size - 1) % return_stack_size
  guess
}

// As in real hardware, this doesn't bring back a return address that a wrong path overwrote.
pub fn Predictor.rewind(edit self, checkpoint: Checkpoint) { @checkpoint = checkpoint }

// A counter's next value, after a branch that wasn't taken and after one that was.
const trained: [[Counter; 2]; 4] = [[0, 1], [0, 2], [1, 3], [2, 3]]

// Learns from a branch that has retired.
pub fn Predictor.train(edit self, counter: CounterIndex, taken: Bool) {
  edit value = @counters[Int(counter)]
  value = trained[value][Int(taken)]
}
