// The instruction set of the invented machine, and what a run of a program leaves behind.
//
// Registers and memory words hold 64-bit signed numbers. A data address counts words, and a code
// address counts instructions. Code is apart from data, so a program can't change itself.

pub const register_count = 32

pub type Register = distinct u8 where it < 32

// This register always reads as 0, and what's written to it is dropped.
pub const zero: Register = 0

// Arithmetic wraps around, and a shift uses the low six bits of its count. `shift_right` keeps the
// sign, `divide` rounds toward 0, and `less_than` gives 1 or 0.
pub type Operation =
  | add
  | subtract
  | bit_and
  | bit_or
  | bit_xor
  | shift_left
  | shift_right
  | less_than
  | multiply
  | divide

pub type Operand = register(Register) | constant(Int)

pub type Condition = equal | not_equal | less | at_least

pub type Instruction =
  | compute(operation: Operation, target: Register, left: Register, right: Operand)
  | load(target: Register, base: Register, offset: Int)
  | store(source: Register, base: Register, offset: Int)
  | branch(condition: Condition, left: Register, right: Register, to: Int)
  | jump(to: Int)
  | call(link: Register, to: Int)  // This puts the next instruction's address in link.
  | return_to(link: Register)
  | halt

// A program's read-only words are a recording of `recorded_pings` pings, all of one size. It plays
// them in order, and round again, until it has played `pings`. Each ends with the branch at
// `end_branch`. This matters to the cache's timing, and not to what the program computes.
pub data Playback { recorded_pings: Size, pings: Int, end_branch: Size }

// A program starts at its first instruction, with this memory, and with 0 in every register. It
// promises never to store to the first `read_only_words`, so that many runs can share them.
pub data Program {
  code: List<Instruction>,
  memory: List<Int>,
  read_only_words: Size = 0,
  playback: Playback? = none,
}

pub type Fault = bad_data_address | bad_code_address | division_by_zero

// An instruction that faults changes nothing, and isn't counted. `at` is its address.
pub type Ending = halted | faulted(fault: Fault, at: Int) | reached_limit

pub data Outcome {
  ending: Ending,
  instructions: Int,
  registers: [Int; register_count],
  memory: List<Int>,
}
