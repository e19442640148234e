test "a description is a preset, and then any changes" {
  expect Machine.parse("small") == Machine.of(:small)
  changed = Machine.parse("medium,alus=4,cache_kb=3,alus=5")
  expect changed.size(:alus) == 5 and changed.size(:cache_kb) == 3 and changed.size(:width) == 4
}

test "a bad description is refused" {
  expect Machine.parse("") fails :unknown_preset("")
  expect Machine.parse("alus=4") fails :unknown_preset("alus=4")
  expect Machine.parse("small,") fails :unknown_part("")
  expect Machine.parse("small,fins=2") fails :unknown_part("fins")
  for size in ["", "=", "=two", "=1.5", "=99999999999999999999"] {
    expect Machine.parse("small,alus{size}") fails :bad_size(:alus)
  }
}

test "each part can be any size within its limits, and no other" {
  part = each(Part.all)
  for size in [part.least, part.most] {
    expect Machine.parse("tiny,{part.name}={size}").size(part) == size
  }

  for size in [part.least - 1, part.most + 1] {
    expect Machine.parse("tiny,{part.name}={size}") fails :bad_size(_)
  }
}

test "an upgrade doubles one part, or halves the memory's latency, within the limits" {
  machine = Machine.parse("tiny,width=256,alus=200")
  upgrades = machine.upgrades()
  expect upgrades.map(upgrade => upgrade.to) == [16, 8, 80, 4, 256, 2, 2, 8, 2, 128, 30]
  for upgrade in upgrades {
    expect upgrade.machine == machine.resized(upgrade.part, upgrade.to)
  }
}

test "halving rounds up, and spares the 32 registers that are always in use" {
  for (from, to) in [("alus=5", "alus=3"), ("alus=2", "alus=1"), ("alus=1", "alus=1")] {
    expect Machine.parse("large,{from}").halved(:alus) == Machine.parse("large,{to}")
  }

  for (from, to) in [(256, 144), (37, 35), (34, 33), (33, 33)] {
    expect Machine.parse("large,registers={from}").halved(:registers).size(:registers) == to
  }
}

test "a machine's description names just the parts that differ from its preset, in their order" {
  machine = Machine.parse("small,memory_latency=9,alus=2,predictor=4096,width=1")
  expect machine.description(:small) == "small,width=1,predictor=4096,memory_latency=9"
  expect Machine.of(:large).description(:large) == "large"
  expect Machine.parse(machine.description(each(Preset.all))) == machine
}
