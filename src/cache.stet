// The timing of the data cache. It holds no data, so it can't change what a program computes.
//
// It's four-way set associative, with lines of eight words, and evicts the line that was used
// longest ago. A miss takes one of a few slots until its line arrives.

const ways = 4
const words_per_line = 8
const bytes_per_word = 8

// A way that was never filled has no line's number.
type Line { number: Int = -1, arrives_at: Int = 0, hits_if_doubled: Bool = false }

// In a set, the line that was used last comes first.
type Ways = [Line; ways]

pub type Cache {
  sets: List<Ways>,
  doubled_sets: List<Ways>,  // This follows what a cache of twice the size would hold.
  memory_latency: Int,

  // Every miss takes as long as any other, so the slots come free in the order they were taken.
  slots_free_at: List<Int>,
  next_slot: Size,
}

// `wait` is how many cycles it will be until the word is in the cache, which is 0 for a hit.
// `hits_if_doubled` says whether a cache of twice the size already had the line that it waits for.
pub data Access { wait: Int, hits_if_doubled: Bool }

pub fn Cache.new(kilobytes: Size, miss_slots: Size, memory_latency: Int) -> Cache {
  require kilobytes >= 1, miss_slots >= 1

  set_count = kilobytes * 1024 / (ways * words_per_line * bytes_per_word)
  Cache {
    sets: List.filled(set_count, [Line {}; ways]),
    doubled_sets: List.filled(2 * set_count, [Line {}; ways]),
    memory_latency,
    slots_free_at: List.filled(miss_slots, 0),
    next_slot: 0,
  }
}

// Returns the first cycle in which a new miss can start.
pub fn Cache.slot_free_at(self) -> Int { @slots_free_at[@next_slot] }

// Returns none, and changes nothing, if it would be a new miss and no slot is free.
pub fn Cache.access(edit self, address: Size, now: Int) -> Access? {
  number = address / words_per_line
  has_free_slot = @slot_free_at() <= now
  edit set = @sets[number % @sets.size]
  is_hit = set.any(line => line.number == number)
  if not is_hit and not has_free_slot { return none }

  hits_if_doubled = move_to_front(edit @doubled_sets[number % @doubled_sets.size], number)
  if not move_to_front(edit set, number) {
    set[0] = Line { number, arrives_at: now + @memory_latency, hits_if_doubled }
    @slots_free_at[@next_slot] = set[0].arrives_at
    @next_slot = (@next_slot + 1) % @slots_free_at.size
  }

  Access { wait: max(set[0].arrives_at - now, 0), hits_if_doubled: set[0].hits_if_doubled }
}

// Makes this line the set's first, evicting its last if need be, and says if it was already there.
fn move_to_front(edit set: Ways, number: Int) -> Bool {
  found = set.find_where(line => line.number == number)
  if found is none { set[ways - 1] = Line { number } }
  for later in reverse 1..(found else ways - 1) + 1 { set.swap(later - 1, later) }
  found is not none
}
