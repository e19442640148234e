// Builds a program by calls, one for each instruction, with labels in place of code addresses.
import ./isa { Condition, Instruction, Operation, Playback, Program, Register }

// `call` leaves the return address here, so a subroutine that makes calls has to save it.
pub const link: Register = 31

pub type Label { index: Int }

pub type Builder {
  // Until `finish`, a destination in this list is a label's index, and not an address.
  code: List<Instruction> = [],
  label_addresses: List<Int?> = [],
  memory: List<Int> = [],
  read_only_words: Size = 0,
  playback: Playback? = none,
}

pub fn Builder.new() -> Builder { Builder {} }

// Adds these words to the program's memory, and returns the address of the first.
pub fn Builder.words(edit self, values: [Int]) -> Int {
  address = @memory.size
  @memory.extend(values)
  address
}

// Starts the program's memory with words that it never stores to, and returns their address.
pub fn Builder.read_only(edit self, take values: List<Int>) -> Int {
  require @memory.is_empty()

  @read_only_words = values.size
  @memory = values
  0
}

pub fn Builder.zeros(edit self, count: Size) -> Int {
  address = @memory.size
  @memory.grow_by(count, 0)
  address
}

// Makes a label that can be jumped to now, and has to be placed later.
pub fn Builder.label(edit self) -> Label {
  @label_addresses.push(none)
  Label { index: @label_addresses.size - 1 }
}

// Makes the label stand for the next instruction.
pub fn Builder.place(edit self, label: Label) {
  if @label_addresses[label.index] is not none { panic("a label was placed twice") }
  @label_addresses[label.index] = @code.size
}

// Makes a label for the next instruction.
pub fn Builder.here(edit self) -> Label {
  label = @label()
  @place(label)
  label
}

pub fn Builder.compute(
  edit self,
  operation: Operation,
  target: Register,
  left: Register,
  right: Register,
) {
  @code.push(:compute(operation, target, left, :register(right)))
}

pub fn Builder.compute_constant(
  edit self,
  operation: Operation,
  target: Register,
  left: Register,
  constant: Int,
) {
  @code.push(:compute(operation, target, left, :constant(constant)))
}

pub fn Builder.set(edit self, target: Register, value: Int) {
  @compute_constant(:add, target, isa.zero, value)
}

pub fn Builder.move(edit self, target: Register, source: Register) {
  @compute_constant(:add, target, source, 0)
}

pub fn Builder.increase(edit self, target: Register, amount: Int) {
  @compute_constant(:add, target, target, amount)
}

pub fn Builder.load(edit self, target: Register, base: Register, offset: Int) {
  @code.push(:load(target, base, offset))
}

pub fn Builder.store(edit self, source: Register, base: Register, offset: Int) {
  @code.push(:store(source, base, offset))
}

pub fn Builder.branch(edit self, condition: Condition, left: Register, right: Register, to: Label) {
  @code.push(:branch(condition, left, right, to.index))
}

pub fn Builder.jump(edit self, to: Label) { @code.push(:jump(to.index)) }

pub fn Builder.call(edit self, to: Label) { @code.push(:call(link, to.index)) }

pub fn Builder.return_to_caller(edit self) { @code.push(:return_to(link)) }

pub fn Builder.halt(edit self) { @code.push(:halt) }

// Says that the read-only words are a recording, and that the next instruction is the branch that
// ends each of the run's pings.
pub fn Builder.mark_end_of_ping(edit self, recorded_pings: Size, pings: Int) {
  require @playback is none, @read_only_words % recorded_pings == 0

  @playback = Playback { recorded_pings, pings, end_branch: @code.size }
}

pub fn Builder.finish(take self) -> Program {
  code = @code.map(instruction => @resolved(instruction))
  Program { code, memory: take @memory, read_only_words: @read_only_words, playback: @playback }
}

fn Builder.resolved(self, instruction: Instruction) -> Instruction {
  match instruction {
    :branch(condition, left, right, label) => :branch(condition, left, right, @address_of(label))
    :jump(label) => :jump(@address_of(label))
    :call(register, label) => :call(register, @address_of(label))
    :compute(_, _, _, _) | :load(_, _, _) | :store(_, _, _) | :return_to(_) | :halt => instruction
  }
}

fn Builder.address_of(self, label_index: Int) -> Int {
  @label_addresses[label_index] else panic("a label was used, but never placed")
}
