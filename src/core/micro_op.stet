// Instructions in the one shape that the pipeline handles, and the arithmetic of its units.
import ../isa { Condition, Instruction, Operation, Register }

// `outside_code` is what fetch finds at an address that has no instruction.
pub type Kind =
  | compute(Operation)
  | load
  | store
  | branch(Condition)
  | jump
  | call
  | return_to
  | halt
  | outside_code

// A register that the instruction doesn't use is register 0. An operation's second operand is the
// sum of `right` and `constant`. In a branch, a jump or a call, `constant` is the destination.
pub data MicroOp {
  kind: Kind,
  target: Register = isa.zero,
  left: Register = isa.zero,
  right: Register = isa.zero,
  constant: Int = 0,
}

// Counts the sources that it needs in order to issue. A store only works out its address then, so
// that younger loads don't have to wait for its value.
pub fn MicroOp.issue_source_count(self) -> Int {
  if @kind is :store { 1 } else { 2 }
}

pub fn decode(instruction: Instruction) -> MicroOp {
  match instruction {
    :compute(operation, target, left, :register(right)) => {
      MicroOp { kind: :compute(operation), target, left, right }
    }
    :compute(operation, target, left, :constant(constant)) => {
      MicroOp { kind: :compute(operation), target, left, constant }
    }
    :load(target, base, offset) => MicroOp { kind: :load, target, left: base, constant: offset }
    :store(source, base, offset) => {
      MicroOp { kind: :store, left: base, right: source, constant: offset }
    }
    :branch(condition, left, right, to) => {
      MicroOp { kind: :branch(condition), left, right, constant: to }
    }
    :jump(to) => MicroOp { kind: :jump, constant: to }
    :call(link, to) => MicroOp { kind: :call, target: link, constant: to }
    :return_to(link) => MicroOp { kind: :return_to, left: link }
    :halt => MicroOp { kind: :halt }
  }
}

// Returns none for a division by zero.
pub inline fn compute(operation: Operation, left: Int, right: Int) -> Int? {
  match operation {
    :add => left +% right
    :subtract => left -% right
    :bit_and => left & right
    :bit_or => left | right
    :bit_xor => left ^ right
    :shift_left => left <<% (right & 63)
    :shift_right => left >> (right & 63)
    :less_than => Int(left < right)
    :multiply => left *% right
    :divide => if right == -1 { 0 -% left } else { left.checked_div(right) }
  }
}

pub fn is_taken(condition: Condition, left: Int, right: Int) -> Bool {
  match condition {
    :equal => left == right
    :not_equal => left != right
    :less => left < right
    :at_least => left >= right
  }
}
