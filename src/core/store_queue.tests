test "a load gets the last older store to its address, once that's certain" {
  var queue = StoreQueue.new(3)
  for source in [40, 41, 42] { queue.push(source - 30, source) }
  queue.set_address(0, 7)
  queue.set_address(2, 7)
  expect queue.is_full()
  expect queue.origin_of(7, before: 0) == :memory
  expect queue.origin_of(7, before: 1) == :register(40)
  expect queue.origin_of(7, before: 2) == :not_known_yet(11)
  expect queue.origin_of(7, before: 3) == :register(42)

  queue.set_address(1, 8)
  expect queue.origin_of(7, before: 2) == :register(40)
  queue.remove_oldest()
  expect queue.origin_of(7, before: 2) == :memory
}

test "a discarded store's address is forgotten" {
  var queue = StoreQueue.new(1)
  queue.push(10, 40)
  queue.set_address(0, 7)
  queue.remove_from(0)
  queue.push(11, 41)
  expect queue.origin_of(7, before: 1) == :not_known_yet(11)
}
