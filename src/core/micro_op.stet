// Instructions in the one shape that the pipeline handles, and the arithmetic of its units.
import ../isa { Condition, Ending, Instruction, Operation, Register }

// `outside_code` is what fetch finds at an address that has no instruction. An instruction that
// faults as it issues becomes a `bad_access` or a `bad_division`.
pub type Kind =
  | add
  | load
  | store
  | branch
  | multiply
  | divide
  | subtract
  | bit_and
  | bit_or
  | bit_xor
  | shift_left
  | shift_right
  | less_than
  | jump
  | call
  | return_to
  | halt
  | outside_code
  | bad_access
  | bad_division

// A register that the instruction doesn't use is register 0. An operation's second operand is the
// sum of `right` and `constant`. A branch's `constant` has a bit for each order of its operands in
// which it's taken, and that of `outside_code` is its address, which can be any number.
pub data MicroOp {
  constant: Int = 0,
  address: u32 = 0,
  kind: Kind,
  target: Register = isa.zero,
  left: Register = isa.zero,
  right: Register = isa.zero,
}

// What the front end knows about an address. Fetch can pass over `straight_count` instructions from
// here on, and then comes to one of `next_kind`, which it has to look at.
pub data Decoded {
  op: MicroOp,
  straight_count: u32 = 0,
  next_kind: Kind,
  next_destination: Int = 0,
}

pub fn outside_code(address: Int) -> MicroOp { MicroOp { kind: :outside_code, constant: address } }

// Says how the program ends if this comes to retire.
pub fn MicroOp.ending(self) -> Ending? {
  match @kind {
    :halt => :halted
    :outside_code => :faulted(:bad_code_address, @constant)
    :bad_access => :faulted(:bad_data_address, @address)
    :bad_division => :faulted(:division_by_zero, @address)
    else => none
  }
}

// Says whether fetch has to choose what comes after it.
pub inline fn Kind.steers_fetch(self) -> Bool {
  self is :branch | :jump | :call | :return_to | :halt | :outside_code
}

pub fn decode(code: [Instruction]) -> List<Decoded> {
  var later = Decoded { op: outside_code(code.size), next_kind: :outside_code }
  var decoded = List.filled(code.size, later)
  for address, instruction in reverse code {
    op = MicroOp { ..decode_one(instruction), address: u32(address) }
    later = if op.kind.steers_fetch() {
      Decoded { op, next_kind: op.kind, next_destination: destination(instruction) }
    } else {
      Decoded { ..later, op, straight_count: later.straight_count + 1 }
    }

    decoded[address] = later
  }

  decoded
}

fn decode_one(instruction: Instruction) -> MicroOp {
  match instruction {
    :compute(operation, target, left, :register(right)) => {
      MicroOp { kind: kind_of(operation), target, left, right }
    }
    :compute(operation, target, left, :constant(constant)) => {
      MicroOp { kind: kind_of(operation), target, left, constant }
    }
    :load(target, base, offset) => MicroOp { kind: :load, target, left: base, constant: offset }
    :store(source, base, offset) => {
      MicroOp { kind: :store, left: base, right: source, constant: offset }
    }
    :branch(condition, left, right, _) => {
      MicroOp { kind: :branch, left, right, constant: orders_taken(condition) }
    }
    :jump(_) => MicroOp { kind: :jump }
    :call(link, _) => MicroOp { kind: :call, target: link }
    :return_to(link) => MicroOp { kind: :return_to, left: link }
    :halt => MicroOp { kind: :halt }
  }
}

fn destination(instruction: Instruction) -> Int {
  if instruction is :branch(_, _, _, to) | :jump(to) | :call(_, to) { to } else { 0 }
}

table kind_of(operation: Operation) -> Kind {
  :add         => :add
  :subtract    => :subtract
  :bit_and     => :bit_and
  :bit_or      => :bit_or
  :bit_xor     => :bit_xor
  :shift_left  => :shift_left
  :shift_right => :shift_right
  :less_than   => :less_than
  :multiply    => :multiply
  :divide      => :divide
}

// From the lowest bit up, the left operand is less than, equal to or greater than the right.
table orders_taken(condition: Condition) -> Int {
  :equal     => 0b010
  :not_equal => 0b101
  :less      => 0b001
  :at_least  => 0b110
}

// The host can't guess a comparison of noisy data either, so this takes no branch.
pub inline fn MicroOp.is_taken(self, left: Int, right: Int) -> Bool {
  (@constant >> (Int(left >= right) + Int(left > right))) & 1 != 0
}

pub inline fn alu_result(kind: Kind, left: Int, right: Int) -> Int {
  match kind {
    :add => left +% right
    :subtract => left -% right
    :bit_and => left & right
    :bit_or => left | right
    :bit_xor => left ^ right
    :shift_left => left <<% (right & 63)
    :shift_right => left >> (right & 63)
    :less_than => Int(left < right)
    else => panic("an ALU doesn't compute that")
  }
}

// Returns none for a division by zero.
pub inline fn quotient(left: Int, right: Int) -> Int? {
  if right == -1 { 0 -% left } else { left.checked_div(right) }
}
