import ./machine { DescriptionError, Preset }

test "a machine costs each part's size times its price" {
  usual = Prices.parse([])
  expect Preset.all.map(preset => usual.cost(Machine.of(preset)))
    == [240_928, 386_624, 899_592, 1_980_768]
  expect usual.cost(Machine.parse("small,memory_latency=1")) == 386_624
}

test "a price replaces the usual one, and the later of two wins" {
  prices = Prices.parse(["width=7", "cache_kb=0", "width=1000000"])
  expect prices.cost(Machine.of(:small)) == 2_226_624
}

test "a bad price is refused, even if a later one replaces it" {
  for price in ["", "=", "=two", "=1.5", "=-1", "=1000001", "=99999999999999999999", "=1,width=2"] {
    expect Prices.parse(["alus{price}", "alus=1"]) fails PriceError.bad_price(:alus)
  }

  expect Prices.parse(["fins=2"]) fails DescriptionError.unknown_part("fins")
  expect Prices.parse(["memory_latency={each(0, 5)}"]) fails PriceError.has_no_price(_)
}

test "the largest machine has a cost at the highest prices" {
  priced = Part.all.filter(part => part is not :memory_latency)
  largest = Machine.parse("tiny," + priced.map(part => "{part.name}={part.most}").join(","))
  expect Prices.parse(priced.map(part => "{part.name}=1000000")).cost(largest) == 1_442_816_000_000
}
