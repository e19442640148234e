// Instructions in the one shape that the pipeline handles, and the arithmetic of its units.
import ../isa { Condition, Instruction, Operation, Register }

// The first four only need their left register in order to issue. `outside_code` is what fetch
// finds at an address that has no instruction. An instruction that faults as it issues becomes a
// `bad_access` or a `bad_division`.
pub type Kind =
  | store
  | load
  | add_constant
  | multiply_constant
  | add
  | multiply
  | divide
  | subtract
  | bit_and
  | bit_or
  | bit_xor
  | shift_left
  | shift_right
  | less_than
  | jump
  | call
  | return_to
  | branch
  | halt
  | outside_code
  | bad_access
  | bad_division

pub inline fn Kind.has_one_source(self) -> Bool { Int(self) <= Int(Kind.multiply_constant) }

// Says whether fetch has to choose what comes after it.
pub inline fn Kind.steers_fetch(self) -> Bool { Int(self) >= Int(Kind.jump) }

pub inline fn Kind.ends_program(self) -> Bool { Int(self) >= Int(Kind.halt) }

// A row of the decoded code. An instruction's is its address, and so is that of the address just
// after the last. Later rows stand for addresses that are further outside the code.
pub type Row = u32

// A register that the instruction doesn't use is register 0. An operation's second operand is the
// sum of `right` and `constant`. A branch's `constant` has a bit for each order of its operands in
// which it's taken, a call's is its return address, and that of `outside_code` is its own address.
pub data MicroOp {
  constant: Int = 0,
  kind: Kind,
  target: Register = isa.zero,
  left: Register = isa.zero,
  right: Register = isa.zero,
  is_unary: Bool = false,  // It has one source and a result, which is rename's commonest case.

  // Fetch can pass over this many instructions from here on, and then has to look at the next.
  straight_count: u32 = 0,
  next_kind: Kind = :outside_code,
  next_destination: Row = 0,
}

// The last row is spare, for a return to an address outside the code.
pub fn decode(code: [Instruction]) -> List<MicroOp> {
  var ops = code.map(decode_one)
  ops.push(outside_code(code.size))
  for address, instruction in reverse code {
    var op = ops[address]
    op.is_unary = op.kind.has_one_source() and op.target != isa.zero
    if op.kind is :call { op.constant = address + 1 }
    if op.kind.steers_fetch() {
      to = destination(instruction)
      is_outside = not 0 <= to <= code.size
      op.next_kind = op.kind
      op.next_destination = Row(if is_outside { ops.size } else { to })
      if is_outside { ops.push(outside_code(to)) }
    } else {
      later = ops[address + 1]
      op.straight_count = later.straight_count + 1
      op.next_kind = later.next_kind
      op.next_destination = later.next_destination
    }

    ops[address] = op
  }

  ops.push(outside_code(-1))
  ops
}

fn outside_code(address: Int) -> MicroOp { MicroOp { kind: :outside_code, constant: address } }

fn decode_one(instruction: Instruction) -> MicroOp {
  match instruction {
    :compute(operation, target, left, :register(right)) => {
      MicroOp { kind: kind_of(operation), target, left, right }
    }
    :compute(:add, target, left, :constant(constant)) => {
      MicroOp { kind: :add_constant, target, left, constant }
    }
    :compute(:multiply, target, left, :constant(constant)) => {
      MicroOp { kind: :multiply_constant, target, left, constant }
    }
    :compute(operation, target, left, :constant(constant)) => {
      MicroOp { kind: kind_of(operation), target, left, constant }
    }
    :load(target, base, offset) => MicroOp { kind: :load, target, left: base, constant: offset }
    :store(source, base, offset) => {
      MicroOp { kind: :store, left: base, right: source, constant: offset }
    }
    :branch(condition, left, right, _) => {
      MicroOp { kind: :branch, left, right, constant: orders_taken(condition) }
    }
    :jump(_) => MicroOp { kind: :jump }
    :call(link, _) => MicroOp { kind: :call, target: link }
    :return_to(link) => MicroOp { kind: :return_to, left: link }
    :halt => MicroOp { kind: :halt }
  }
}

fn destination(instruction: Instruction) -> Int {
  if instruction is :branch(_, _, _, to) | :jump(to) | :call(_, to) { to } else { 0 }
}

table kind_of(operation: Operation) -> Kind {
  :add         => :add
  :subtract    => :subtract
  :bit_and     => :bit_and
  :bit_or      => :bit_or
  :bit_xor     => :bit_xor
  :shift_left  => :shift_left
  :shift_right => :shift_right
  :less_than   => :less_than
  :multiply    => :multiply
  :divide      => :divide
}

// From the lowest bit up, the left operand is less than, equal to or greater than the right.
table orders_taken(condition: Condition) -> Int {
  :equal     => 0b010
  :not_equal => 0b101
  :less      => 0b001
  :at_least  => 0b110
}

// The host can't guess a comparison of noisy data either, so this takes no branch.
pub inline fn is_taken(orders: Int, left: Int, right: Int) -> Bool {
  (orders >> (Int(left >= right) + Int(left > right))) & 1 != 0
}

pub inline fn alu_result(kind: Kind, left: Int, right: Int) -> Int {
  match kind {
    :add | :add_constant => left +% right
    :subtract => left -% right
    :bit_and => left & right
    :bit_or => left | right
    :bit_xor => left ^ right
    :shift_left => left <<% (right & 63)
    :shift_right => left >> (right & 63)
    :less_than => Int(left < right)
    else => panic("an ALU doesn't compute that")
  }
}

// Returns none for a division by zero.
pub inline fn quotient(left: Int, right: Int) -> Int? {
  if right == -1 { 0 -% left } else { left.checked_div(right) }
}
