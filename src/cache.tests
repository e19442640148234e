test "a miss brings in a whole line, and others on that line wait for the rest of it" {
  var cache = Cache.new(kilobytes: 1, miss_slots: 1, memory_latency: 60)
  expect cache.access(8, now: 100) == 60
  expect cache.access(15, now: 110) == 50
  expect cache.access(9, now: 500) == 0
  expect cache.access(16, now: 500) == 60
}

test "a miss needs a free slot" {
  var cache = Cache.new(kilobytes: 1, miss_slots: 2, memory_latency: 60)
  expect cache.access(0, now: 0) == 60 and cache.access(8, now: 5) == 60
  expect cache.access(16, now: 59) is none
  expect cache.access(16, now: 60) == 60
  expect cache.access(24, now: 64) is none
  expect cache.access(0, now: 64) == 0
}

test "it evicts the line of a set that was used longest ago" (lines: List<u8>) {
  // One kilobyte has four sets.
  var cache = Cache.new(kilobytes: 1, miss_slots: 1, memory_latency: 5), recent = List<Int>()
  for step, byte in lines {
    line = Int(byte) % 6 * 4 + Int(byte) / 128
    is_hit = recent.filter(other => other % 4 == line % 4).last_items(4).has(line)
    expect cache.access(8 * line, now: 10 * step) == if is_hit { 0 } else { 5 }
    recent.retain(other => other != line)
    recent.push(line)
  }
}
