// The timing of the data cache. It holds no data, so it can't change what a program computes.
//
// It's four-way set associative, with lines of eight words, and evicts the line that was used
// longest ago. A miss takes one of a few slots until its line arrives.

const ways = 4
const words_per_line = 8
const bytes_per_word = 8

// A way that was never filled has no line's number.
type Line { number: Int = -1, arrives_at: Int = 0 }

pub type Cache {
  sets: List<[Line; ways]>,  // In each set, the line that was used last comes first.
  memory_latency: Int,

  // Every miss takes as long as any other, so the slots come free in the order they were taken.
  slots_free_at: List<Int>,
  next_slot: Size,
}

pub fn Cache.new(kilobytes: Size, miss_slots: Size, memory_latency: Int) -> Cache {
  require kilobytes >= 1, miss_slots >= 1

  set_count = kilobytes * 1024 / (ways * words_per_line * bytes_per_word)
  Cache {
    sets: List.filled(set_count, [Line {}; ways]),
    memory_latency,
    slots_free_at: List.filled(miss_slots, 0),
    next_slot: 0,
  }
}

// Returns how many cycles it will be until this word is in the cache, which is 0 for a hit. Returns
// none, and changes nothing, if it would be a new miss and no slot is free.
pub fn Cache.access(edit self, address: Size, now: Int) -> Int? {
  number = address / words_per_line
  edit set = @sets[number % @sets.size]
  way = set.find_where(line => line.number == number) else {
    if @slots_free_at[@next_slot] > now { return none }
    arrives_at = now + @memory_latency
    @slots_free_at[@next_slot] = arrives_at
    @next_slot = (@next_slot + 1) % @slots_free_at.size
    set[ways - 1] = Line { number, arrives_at }
    ways - 1
  }

  for later in reverse 1..way + 1 { set.swap(later - 1, later) }
  max(set[0].arrives_at - now, 0)
}
