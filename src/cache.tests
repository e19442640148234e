import random

test "a miss brings in a whole line, and others on that line wait for the rest of it" {
  var cache = Cache.new(kilobytes: 1, miss_slots: 1, memory_latency: 60)
  expect cache.access(8, now: 100)?.wait == 60
  expect cache.access(15, now: 110)?.wait == 50
  expect cache.access(9, now: 500)?.wait == 0
  expect cache.access(16, now: 500)?.wait == 60
}

test "a miss needs a free slot" {
  var cache = Cache.new(kilobytes: 1, miss_slots: 2, memory_latency: 60)
  expect cache.access(0, now: 0)?.wait == 60 and cache.access(8, now: 5)?.wait == 60
  expect cache.access(16, now: 59) is none
  expect cache.access(16, now: 60)?.wait == 60
  expect cache.access(24, now: 64) is none
  expect cache.access(0, now: 64)?.wait == 0
}

test "it evicts the line of a set that was used longest ago" (lines: List<u8>) {
  // One kilobyte has four sets.
  var cache = Cache.new(kilobytes: 1, miss_slots: 1, memory_latency: 5), recent = List<Int>()
  for step, byte in lines {
    line = Int(byte) % 6 * 4 + Int(byte) / 128
    is_hit = recent.filter(other => other % 4 == line % 4).last_items(4).has(line)
    expect cache.access(8 * line, now: 10 * step)?.wait == if is_hit { 0 } else { 5 }
    recent.retain(other => other != line)
    recent.push(line)
  }
}

test "it tells a miss that twice the cache would avoid from one that it wouldn't" {
  // One kilobyte has 16 lines, and each loop goes over its lines twice.
  for (line_count, is_avoidable) in [(32, true), (64, false)] {
    var cache = Cache.new(kilobytes: 1, miss_slots: 1, memory_latency: 5)
    for step in 0..2 * line_count {
      expect cache.access(8 * (step % line_count), now: 10 * step)
        == Access { wait: 5, hits_if_doubled: is_avoidable and step >= line_count }
    }
  }
}

test "an access is said to hit in twice the cache just when it does" (seed: u64) {
  var rng = random.new(seed)
  kilobytes = rng.between(1, 3)
  memory_latency = rng.between(1, 100)
  var cache = Cache.new(kilobytes, miss_slots: rng.between(1, 100), memory_latency)
  var doubled = Cache.new(2 * kilobytes, miss_slots: 300, memory_latency), now = 0
  for _ in 0..300 {
    // Misses overlap, and there are a few more lines than the doubled cache holds.
    now += rng.below(3)
    address = rng.below(kilobytes * 40 * words_per_line)
    access = cache.access(address, now) else continue
    expect access.hits_if_doubled == (doubled.access(address, now)?.wait == 0)
  }
}

test "a cache that's said to hold some words never misses one twice" {
  words = each(1, 127, 128, 129, 1000)
  var cache = Cache.new(kilobytes_to_hold(words), miss_slots: 1, memory_latency: 5)
  for address in 0..words { _ = cache.access(address, now: 10 * address) }
  for address in 0..words { expect cache.access(address, now: 10 * words)?.wait == 0 }
}

test "a stale line misses again, even if it was still on its way, and twice the cache is no help" {
  now = each(10, 100)
  var cache = Cache.new(kilobytes: 1, miss_slots: 8, memory_latency: 60)
  for address in [7, 8, 23, 24] { _ = cache.access(address, now: 0) }
  cache.make_stale(8, 24)
  for address in [7, 24] { expect cache.access(address, now)?.wait == max(60 - now, 0) }
  for address in [8, 23] {
    expect not cache.is_plain_hit(address, now)
    expect cache.access(address, now) == Access { wait: 60, hits_if_doubled: false }
  }

  expect cache.access(8, now + 60) == Access { wait: 0, hits_if_doubled: true }
}

test "a line that goes stale on its way keeps its miss slot" {
  var cache = Cache.new(kilobytes: 1, miss_slots: 1, memory_latency: 60)
  _ = cache.access(0, now: 0)
  cache.make_stale(0, 8)
  expect cache.access(0, now: 59) is none
  expect cache.access(0, now: 60)?.wait == 60
}

test "a stale line keeps its way, so an older line is evicted before it" {
  // These lines share a set.
  var cache = Cache.new(kilobytes: 1, miss_slots: 8, memory_latency: 5)
  for address in [0, 32, 64, 96] { _ = cache.access(address, now: 0) }
  cache.make_stale(32, 40)
  _ = cache.access(128, now: 10)
  expect cache.access(0, now: 20)?.wait == 5
  expect [0, 64, 96, 128].all(address => cache.access(address, now: 30)?.wait == 0)
}
