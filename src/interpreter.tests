fn set(target: Register, value: Int) -> Instruction {
  :compute(:add, target, isa.zero, :constant(value))
}

fn outcome_of(code: List<Instruction>) -> Outcome { run(Program { code, memory: [10, 20, 30] }) }

fn result_of(operation: Operation, left: Int, right: Int) -> Int {
  code: List<Instruction> = [set(1, left), set(2, right), :compute(operation, 3, 1, :register(2))]
  outcome_of(code).registers[3]
}

test "each operation gives its answer" {
  expect Operation.all.map(operation => result_of(operation, -29, 3))
    == [-26, -32, 3, -29, -32, -232, -4, 1, -87, -9]
  expect result_of(:less_than, 3, 3) == 0
}

test "arithmetic wraps, and so does a shift's count" {
  expect result_of(:add, Int.max_value(), 1) == Int.min_value()
  expect result_of(:multiply, 1 << 62, 4) == 0
  expect result_of(:divide, Int.min_value(), -1) == Int.min_value()
  expect result_of(:shift_left, 1, 65) == 2
  expect result_of(:shift_left, 1, -1) == Int.min_value()
}

test "register 0 stays 0" { expect outcome_of([set(0, 5), :halt]).registers[0] == 0 }

test "a load and a store add their offset to a register" {
  outcome = outcome_of([set(1, 1), :load(2, 1, 1), :store(2, 1, -1), :halt])
  expect outcome.memory == [30, 20, 30] and outcome.ending == :halted and outcome.instructions == 4
}

test "a branch is taken when its condition holds" {
  for (left, expected) in [
    (-1, "not_equal less"),
    (0, "equal at_least"),
    (1, "not_equal at_least"),
  ] {
    taken = Condition.all.filter(condition => {
      outcome_of([set(1, left), :branch(condition, 1, 0, 3), :halt]).ending != :halted
    })

    expect taken.map(condition => condition.name).join(" ") == expected
  }
}

test "a call comes back to the instruction after it" {
  outcome = outcome_of([:call(9, 2), :jump(4), set(1, 7), :return_to(9), :halt])
  expect outcome.registers[1] == 7 and outcome.registers[9] == 1 and outcome.instructions == 5
}

test "a fault stops the program, and changes nothing" {
  outcome = outcome_of([set(1, 7), :compute(:divide, 1, 1, :constant(0))])
  expect outcome.ending == :faulted(:division_by_zero, 1)
  expect outcome.registers[1] == 7 and outcome.instructions == 1
  expect outcome_of([:load(1, 0, 3)]).ending == :faulted(:bad_data_address, 0)
  expect outcome_of([:store(1, 0, -1)]).ending == :faulted(:bad_data_address, 0)
  expect outcome_of([:jump(-4)]).ending == :faulted(:bad_code_address, -4)
  expect outcome_of([]).ending == :faulted(:bad_code_address, 0)
}

test "a limit stops an endless loop" {
  outcome = run(Program { code: [:jump(0)], memory: [] }, max_instructions: 9)
  expect outcome.ending == :reached_limit and outcome.instructions == 9
}
