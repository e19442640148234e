// The plain interpreter, which runs one instruction at a time and defines what a program means.
//
// The out-of-order core is judged against this, so the two must not share any arithmetic. Only the
// core's claims may call `apply` and `holds`.
import ./isa { Condition, Ending, Fault, Instruction, Operation, Outcome, Program, Register }

type State { next: Int, registers: [Int; isa.register_count], memory: List<Int> }

// Runs a program until it halts, faults or has carried out `max_instructions`.
pub fn run(program: Program, max_instructions: Int = Int.max_value()) -> Outcome {
  var state = State { next: 0, registers: [0; isa.register_count], memory: program.memory }
  var instructions = 0, ending = Ending.reached_limit
  while ending is :reached_limit and instructions < max_instructions {
    at = state.next
    instruction = program.code.get(at) else {
      ending = :faulted(:bad_code_address, at)
      break
    }

    state.execute(instruction) catch fault {
      ending = :faulted(fault, at)
      break
    }

    instructions += 1
    if instruction is :halt { ending = :halted }
  }

  Outcome { ending, instructions, registers: state.registers, memory: take state.memory }
}

fn State.execute(edit self, instruction: Instruction) {
  @next += 1
  match instruction {
    :compute(operation, target, left, right) => {
      operand = match right {
        :register(register) => @get(register)
        :constant(constant) => constant
      }

      @set(target, apply(operation, @get(left), operand))
    }
    :load(target, base, offset) => @set(target, @memory[@address(base, offset)])
    :store(source, base, offset) => @memory[@address(base, offset)] = @get(source)
    :branch(condition, left, right, to) => if holds(condition, @get(left), @get(right)) {
      @next = to
    }
    :jump(to) => @next = to
    :call(link, to) => {
      @set(link, @next)
      @next = to
    }
    :return_to(link) => @next = @get(link)
    :halt => {}
  }
}

fn State.get(self, register: Register) -> Int { @registers[Int(register)] }

fn State.set(edit self, register: Register, value: Int) {
  if register != isa.zero { @registers[Int(register)] = value }
}

fn State.address(self, base: Register, offset: Int) -> Int {
  address = @get(base) +% offset
  if not 0 <= address < @memory.size { fail Fault.bad_data_address }
  address
}

pub fn apply(operation: Operation, left: Int, right: Int) -> Int {
  match operation {
    :add => left +% right
    :subtract => left -% right
    :bit_and => left & right
    :bit_or => left | right
    :bit_xor => left ^ right
    :shift_left => left <<% right.floor_mod(64)
    :shift_right => left >> right.floor_mod(64)
    :less_than => if left < right { 1 } else { 0 }
    :multiply => left *% right
    :divide if right == 0 => fail Fault.division_by_zero
    :divide => Int.wrap(i128(left) / i128(right))
  }
}

pub fn holds(condition: Condition, left: Int, right: Int) -> Bool {
  match condition {
    :equal => left == right
    :not_equal => left != right
    :less => left < right
    :at_least => left >= right
  }
}
