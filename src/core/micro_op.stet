// Instructions in the one shape that the pipeline handles, and the arithmetic of its units.
import ../interpreter
import ../isa { Condition, Instruction, Operation, Register }

// `outside_code` is what fetch finds at an address that has no instruction. An instruction that
// faults as it issues becomes a `bad_access` or a `bad_division`.
//
// The order matters. The stages ask the four questions below of nearly every instruction, so the
// kinds are arranged to let one comparison answer each. The claims say where a new kind can go.
pub type Kind =
  | store
  | load
  | add_constant
  | multiply_constant
  | add
  | multiply
  | divide
  | subtract
  | bit_and
  | bit_or
  | bit_xor
  | shift_left
  | shift_right
  | less_than
  | jump
  | call
  | return_to
  | branch
  | halt
  | outside_code
  | bad_access
  | bad_division

// Says that it only needs its left register in order to issue.
pub inline fn Kind.has_one_source(self) -> Bool { Int(self) <= Int(Kind.multiply_constant) }

// Says whether fetch has to choose what comes after it.
pub inline fn Kind.steers_fetch(self) -> Bool { Int(self) >= Int(Kind.jump) }

// Says that retiring it trains the predictor or stops the run.
pub inline fn Kind.is_branch_or_end(self) -> Bool { Int(self) >= Int(Kind.branch) }

pub inline fn Kind.ends_program(self) -> Bool { Int(self) >= Int(Kind.halt) }

// Each comparison picks out just these kinds.
claim every kind: Kind {
  is_end = kind is :halt | :outside_code | :bad_access | :bad_division
  kind.has_one_source() == (kind is :store | :load | :add_constant | :multiply_constant)
    and kind.steers_fetch() == (is_end or kind is :jump | :call | :return_to | :branch)
    and kind.is_branch_or_end() == (is_end or kind is :branch)
    and kind.ends_program() == is_end
}

// What an instruction of this kind computes, if it's arithmetic.
pub spec fn Kind.operation(self) -> Operation? {
  match self {
    :add | :add_constant => :add
    :multiply | :multiply_constant => :multiply
    :divide => :divide
    :subtract => :subtract
    :bit_and => :bit_and
    :bit_or => :bit_or
    :bit_xor => :bit_xor
    :shift_left => :shift_left
    :shift_right => :shift_right
    :less_than => :less_than
    else => none
  }
}

// A row of the decoded code. An instruction's is its address, and so is that of the address just
// after the last. Later rows stand for addresses that are further outside the code.
pub type Row = u32

// A register that the instruction doesn't use is register 0. An operation's second operand is the
// sum of `right` and `constant`. A branch's `constant` has a bit for each order of its operands in
// which it's taken, a call's is its return address, and that of `outside_code` is its own address.
pub type MicroOp {
  pub readonly constant: Int = 0,
  pub readonly kind: Kind,
  pub readonly target: Register = isa.zero,
  pub readonly left: Register = isa.zero,
  pub readonly right: Register = isa.zero,

  // It has one source and a result, which is rename's commonest case.
  pub readonly is_unary: Bool = false,

  // Fetch can pass over this many instructions from here on, and then has to look at the next.
  pub readonly straight_count: u32 = 0,
  pub readonly next_kind: Kind = :outside_code,
  pub readonly next_destination: Row = 0,
}
  // The short cuts in rename and issue rely on these.
  claim if @is_unary { @kind.has_one_source() and @target != isa.zero }
  claim if @kind.has_one_source() and @kind is not :store { @right == isa.zero }
  claim if @kind is :add { @constant == 0 }
  claim if @kind is :store | :branch | :return_to | :jump | :halt | :outside_code {
    @target == isa.zero
  }

// It has the instruction's operation and operands. Where it leads is left out.
spec fn MicroOp.stands_for(self, instruction: Instruction) -> Bool {
  registers = (@target, @left, @right)
  match instruction {
    :compute(operation, target, left, :register(right)) => {
      @kind.operation() == operation
        and registers == (target, left, right)
        and @constant == 0
        and not @kind.has_one_source()
    }
    :compute(operation, target, left, :constant(constant)) => {
      @kind.operation() == operation
        and registers == (target, left, isa.zero)
        and @constant == constant
    }
    :load(target, base, offset) =>
      @kind is :load and registers == (target, base, isa.zero) and @constant == offset
    :store(source, base, offset) =>
      @kind is :store and registers == (isa.zero, base, source) and @constant == offset
    :branch(condition, left, right, _) => {
      @kind is :branch
        and registers == (isa.zero, left, right)
        and @constant == orders_taken(condition)
    }
    :jump(_) => @kind is :jump
    :call(link, _) => @kind is :call and registers == (link, isa.zero, isa.zero)
    :return_to(link) => @kind is :return_to and @left == link
    :halt => @kind is :halt
  }
}

// The last row is spare, for a return to an address outside the code.
pub fn decode(code: [Instruction]) -> List<MicroOp> {
  claim result.size > code.size
  claim every address, instruction in code { result[address].stands_for(instruction) }

  var ops = code.map(decode_one)
  ops.push(outside_code(code.size))
  for address, instruction in reverse code {
    var op = ops[address]
    op.is_unary = op.kind.has_one_source() and op.target != isa.zero
    if op.kind is :call { op.constant = address + 1 }
    if op.kind.steers_fetch() {
      to = destination(instruction)
      is_outside = not 0 <= to <= code.size
      op.next_kind = op.kind
      op.next_destination = Row(if is_outside { ops.size } else { to })
      if is_outside { ops.push(outside_code(to)) }
    } else {
      later = ops[address + 1]
      op.straight_count = later.straight_count + 1
      op.next_kind = later.next_kind
      op.next_destination = later.next_destination
    }

    ops[address] = op
  }

  ops.push(outside_code(-1))
  ops
}

pub fn outside_code(address: Int) -> MicroOp { MicroOp { kind: :outside_code, constant: address } }

fn decode_one(instruction: Instruction) -> MicroOp {
  claim result.stands_for(instruction)

  match instruction {
    :compute(operation, target, left, :register(right)) => {
      MicroOp { kind: kind_of(operation), target, left, right }
    }
    :compute(:add, target, left, :constant(constant)) => {
      MicroOp { kind: :add_constant, target, left, constant }
    }
    :compute(:multiply, target, left, :constant(constant)) => {
      MicroOp { kind: :multiply_constant, target, left, constant }
    }
    :compute(operation, target, left, :constant(constant)) => {
      MicroOp { kind: kind_of(operation), target, left, constant }
    }
    :load(target, base, offset) => MicroOp { kind: :load, target, left: base, constant: offset }
    :store(source, base, offset) => {
      MicroOp { kind: :store, left: base, right: source, constant: offset }
    }
    :branch(condition, left, right, _) => {
      MicroOp { kind: :branch, left, right, constant: orders_taken(condition) }
    }
    :jump(_) => MicroOp { kind: :jump }
    :call(link, _) => MicroOp { kind: :call, target: link }
    :return_to(link) => MicroOp { kind: :return_to, left: link }
    :halt => MicroOp { kind: :halt }
  }
}

fn destination(instruction: Instruction) -> Int {
  if instruction is :branch(_, _, _, to) | :jump(to) | :call(_, to) { to } else { 0 }
}

table kind_of(operation: Operation) -> Kind {
  :add         => :add
  :subtract    => :subtract
  :bit_and     => :bit_and
  :bit_or      => :bit_or
  :bit_xor     => :bit_xor
  :shift_left  => :shift_left
  :shift_right => :shift_right
  :less_than   => :less_than
  :multiply    => :multiply
  :divide      => :divide
}

// From the lowest bit up, the left operand is less than, equal to or greater than the right.
table orders_taken(condition: Condition) -> Int {
  :equal     => 0b010
  :not_equal => 0b101
  :less      => 0b001
  :at_least  => 0b110
}

// The host can't guess a comparison of noisy data either, so this takes no branch.
pub inline fn is_taken(orders: Int, left: Int, right: Int) -> Bool {
  claim every condition: Condition {
    if orders == orders_taken(condition) { result == interpreter.holds(condition, left, right) }
  }

  (orders >> (Int(left >= right) + Int(left > right))) & 1 != 0
}

pub inline fn alu_result(kind: Kind, left: Int, right: Int) -> Int {
  claim kind.operation() is some(operation) and result == interpreter.apply(operation, left, right)

  match kind {
    :add | :add_constant => left +% right
    :subtract => left -% right
    :bit_and => left & right
    :bit_or => left | right
    :bit_xor => left ^ right
    :shift_left => left <<% (right & 63)
    :shift_right => left >> (right & 63)
    :less_than => Int(left < right)
    else => panic("an ALU doesn't compute that")
  }
}

// Returns none for a division by zero.
pub inline fn quotient(left: Int, right: Int) -> Int? {
  claim (result is none) == (interpreter.apply(:divide, left, right) fails)
  claim if result is some(value) { value == interpreter.apply(:divide, left, right) }

  if right == -1 { 0 -% left } else { left.checked_div(right) }
}
