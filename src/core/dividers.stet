// The divisions that are tying up multipliers. They all take as long, so they end in order.
import ../machine { Part }

const capacity = 256

expect capacity >= Part.multipliers.most

pub type Dividers {
  ends: [Int; capacity] = [0; capacity],  // This is a ring.
  oldest: Size = 0,
  count: u16 = 0,
  pub readonly first_end: Int = Int.max_value(),
}

pub fn Dividers.new() -> Dividers { Dividers {} }

pub inline fn Dividers.start(edit self, end: Int) {
  require @count < capacity

  @ends[(@oldest + @count) % capacity] = end
  @count += 1
  @first_end = min(@first_end, end)
}

// Returns how many multipliers have come free by this cycle.
pub inline fn Dividers.finish(edit self, now: Int) -> u16 {
  count_before = @count
  while @count > 0 and @ends[@oldest % capacity] <= now {
    @oldest += 1
    @count -= 1
  }

  @first_end = if @count > 0 { @ends[@oldest % capacity] } else { Int.max_value() }
  count_before - @count
}

test "divisions end in the order they started" {
  var dividers = Dividers.new()
  for end in [12, 12, 15] { dividers.start(end) }
  expect dividers.finish(11) == 0 and dividers.first_end == 12
  expect dividers.finish(12) == 2 and dividers.first_end == 15
  expect dividers.finish(15) == 1 and dividers.first_end == Int.max_value()
}
