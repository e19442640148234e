test "a load gets the last older store to its address, once that's certain" {
  var queue = StoreQueue<64>.new(3)
  for source in [40, 41, 42] { queue.push(source - 30, u16(source)) }
  queue.set_address(0, 7)
  queue.set_address(2, 7)
  expect queue.is_full()
  expect queue.origin_of(7, before: 0) == :memory
  expect queue.origin_of(7, before: 1) == :register(40)
  expect queue.origin_of(7, before: 2) == :not_known_yet(11)
  expect queue.origin_of(7, before: 3) == :register(42)

  queue.set_address(1, 8)
  expect queue.origin_of(7, before: 2) == :register(40)
  queue.remove_oldest()
  expect queue.origin_of(7, before: 2) == :memory
}

test "a discarded store's address is forgotten" {
  var queue = StoreQueue<64>.new(1)
  queue.push(10, 40)
  queue.set_address(0, 7)
  queue.remove_from(0)
  queue.push(11, 41)
  expect queue.origin_of(7, before: 1) == :not_known_yet(11)
}

// These addresses share two buckets.
type Address = Int where 0 <= it < 4
type Step = push | give_address(age: u8, Address) | retire | discard_from(age: u8)

fn spread(address: Address) -> Int { address / 2 * 8 + address % 2 }

test "its shortcuts find what a search of every store would" (steps: List<Step>) {
  var queue = StoreQueue<8>.new(6), addresses = List<Int?>(), oldest = 0
  for step in [Step.push, :push, :push] + steps {
    match step {
      :push => if not queue.is_full() {
        queue.push(addresses.size, u16(addresses.size % 8))
        addresses.push(none)
      }
      :give_address(age, address) => if queue.size() > 0 {
        number = oldest + age % queue.size()
        if addresses[number] is none {
          addresses[number] = spread(address)
          queue.set_address(number, spread(address))
        }
      }
      :retire => if queue.size() > 0 and addresses[oldest] is not none {
        queue.remove_oldest()
        oldest += 1
      }
      :discard_from(age) => {
        addresses.truncate(oldest + age % (queue.size() + 1))
        queue.remove_from(addresses.size)
      }
    }

    for before in oldest..=addresses.size {
      for wanted in [spread(0), spread(1), spread(2)] {
        var expected: Origin<8> = :memory
        for number in oldest..before {
          if addresses[number] is none { expected = :not_known_yet(number) }
          if addresses[number] == wanted { expected = :register(u16(number % 8)) }
        }

        expect expected == :memory or not queue.is_plainly_clear(wanted, before)
        var searched = queue
        expect searched.origin_of(wanted, before) == expected
        if before == oldest + 2 { queue = searched }
      }
    }
  }
}
