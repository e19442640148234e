// Instructions in the one shape that the pipeline handles, and the arithmetic of its units.
import ../isa { Instruction, Operation, Register }

// `outside_code` is what fetch finds at an address that has no instruction.
pub type Kind = compute(Operation) | halt | outside_code

// A register that the instruction doesn't use is register 0. An operation's second operand is the
// sum of `right` and `constant`.
pub data MicroOp {
  kind: Kind,
  target: Register = isa.zero,
  left: Register = isa.zero,
  right: Register = isa.zero,
  constant: Int = 0,
}

pub fn decode(instruction: Instruction) -> MicroOp {
  match instruction {
    :compute(operation, target, left, :register(right)) => {
      MicroOp { kind: :compute(operation), target, left, right }
    }
    :compute(operation, target, left, :constant(constant)) => {
      MicroOp { kind: :compute(operation), target, left, constant }
    }
    :halt => MicroOp { kind: :halt }
    else => panic("the core only does arithmetic so far")
  }
}

// Returns none for a division by zero.
pub inline fn compute(operation: Operation, left: Int, right: Int) -> Int? {
  match operation {
    :add => left +% right
    :subtract => left -% right
    :bit_and => left & right
    :bit_or => left | right
    :bit_xor => left ^ right
    :shift_left => left <<% (right & 63)
    :shift_right => left >> (right & 63)
    :less_than => Int(left < right)
    :multiply => left *% right
    :divide => if right == -1 { 0 -% left } else { left.checked_div(right) }
  }
}
