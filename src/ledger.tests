test "a cycle's unused slots go to its cause" {
  var ledger = Ledger.new(4)
  ledger.record_cycle(0, :fetch)
  ledger.record_cycle(4, :dependency)
  ledger.record_cycle(1, :alus)
  ledger.record_cycle(3, :alus)
  expect ledger.slots() == 16 and ledger.useful == 8
  expect ledger.charged_to(:fetch) == 4 and ledger.charged_to(:alus) == 4
  expect ledger.charged_to(:dependency) == 0
}

test "the most blamed part passes over causes that no part would cure" {
  var ledger = Ledger.new(4)
  ledger.record_cycle(0, :dependency)
  expect ledger.most_blamed_part() is none
  ledger.record_cycle(3, :alus)
  ledger.record_cycle(2, :cache_size)
  expect ledger.most_blamed_part() == :cache_kb
}

test "the width is blamed from two thirds up, even if no other part was charged" {
  var ledger = Ledger.new(3)
  expect ledger.most_blamed_part() is none
  ledger.record_cycle(3, :finished)
  expect ledger.most_blamed_part() == :width
  ledger.record_cycle(1, :dependency)
  expect ledger.most_blamed_part() == :width
  ledger.record_cycle(1, :dependency)
  expect ledger.most_blamed_part() is none
}

test "idle cycles are charged as they would be one by one" (cycles: u8, cause: Cause) {
  var at_once = Ledger.new(3), one_by_one = Ledger.new(3)
  at_once.record_idle(cycles, cause)
  for _ in 0..cycles { one_by_one.record_cycle(0, cause) }
  expect at_once == one_by_one
}
