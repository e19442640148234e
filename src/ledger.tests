test "a cycle's unused slots go to its cause" {
  var ledger = Ledger.new(4)
  ledger.record_cycle(0, Blame.all_on(:fetch))
  ledger.record_cycle(4, Blame.all_on(:dependency))
  ledger.record_cycle(1, Blame.all_on(:alus))
  ledger.record_cycle(3, Blame.all_on(:alus))
  expect ledger.slots() == 16 and ledger.useful == 8
  expect ledger.charged_to(:fetch) == 4 and ledger.charged_to(:alus) == 4
  expect ledger.charged_to(:dependency) == 0
}

test "a cause takes no more than its most, nor more than went unused" {
  var ledger = Ledger.new(4)
  ledger.record_cycle(1, Blame { first: :fetch, most: 2, rest: :dependency })
  ledger.record_cycle(1, Blame { first: :alus, most: 9, rest: :dependency })
  expect [Cause.fetch, :alus, :dependency].map(cause => Int(ledger.charged_to(cause))) == [2, 3, 1]
}

test "the most blamed part passes over causes that no part would cure" {
  var ledger = Ledger.new(4)
  ledger.record_cycle(0, Blame.all_on(:dependency))
  expect ledger.most_blamed_part() is none
  ledger.record_cycle(3, Blame.all_on(:alus))
  ledger.record_cycle(2, Blame.all_on(:cache_size))
  expect ledger.most_blamed_part() == :cache_kb
}

test "the width is blamed from two thirds up, even if no other part was charged" {
  var ledger = Ledger.new(3)
  expect ledger.most_blamed_part() is none
  ledger.record_cycle(3, Blame.all_on(:finished))
  expect ledger.most_blamed_part() == :width
  ledger.record_cycle(1, Blame.all_on(:dependency))
  expect ledger.most_blamed_part() == :width
  ledger.record_cycle(1, Blame.all_on(:dependency))
  expect ledger.most_blamed_part() is none
}

test "idle cycles are charged as they would be one by one" (
  cycles: u8,
  first: Cause,
  most: u8,
  rest: Cause,
) {
  var at_once = Ledger.new(3), one_by_one = Ledger.new(3)
  at_once.record_idle(cycles, Blame { first, most, rest })
  for cycle in 0..Int(cycles) {
    one_by_one.record_cycle(0, Blame { first, most: max(most - 3 * cycle, 0), rest })
  }

  expect at_once == one_by_one
}
