// Picks a table's row for a number. A table can have any size, but it's usually a power of two,
// which needs no division.
pub inline fn remainder(number: Size, size: Size) -> Size {
  require size > 0
  claim result == number % size

  if size.is_power_of_two() { number & (size - 1) } else { number % size }
}

expect remainder(21, 8) == 5 and remainder(21, 6) == 3 and remainder(21, 1) == 0
