// The timing of the data cache. It holds no data, so it can't change what a program computes.
//
// It's four-way set associative, with lines of eight words, and evicts the line that was used
// longest ago. A miss takes one of a few slots until its line arrives. A line that has gone stale
// serves no access, but keeps its way until it's evicted in its turn.
import ./remainder { remainder }

const ways = 4
const words_per_line = 8
const bytes_per_word = 8

// No address has this number. It's for a way that was never filled, or whose line is stale.
const no_line = -1

type Line { number: Int = no_line, arrives_at: Int = 0 }

// In a set, the line that was used last comes first.
type Ways = [Line; ways]

pub type Cache {
  sets: List<Ways>,
  doubled_sets: List<Ways>,  // This follows what a cache of twice the size would hold.
  memory_latency: Int,

  // Every miss takes as long as any other, so the slots come free in the order they were taken.
  slots_free_at: List<Int>,
  next_slot: Size,
}

// `wait` is how many cycles it will be until the word is in the cache, which is 0 for a hit.
// `hits_if_doubled` says whether it would be 0 in a cache of twice the size.
pub data Access { wait: Int, hits_if_doubled: Bool }

pub fn Cache.new(kilobytes: Size, miss_slots: Size, memory_latency: Int) -> Cache {
  require kilobytes >= 1, miss_slots >= 1

  set_count = kilobytes * 1024 / (ways * words_per_line * bytes_per_word)
  Cache {
    sets: List.filled(set_count, [Line {}; ways]),
    doubled_sets: List.filled(2 * set_count, [Line {}; ways]),
    memory_latency,
    slots_free_at: List.filled(miss_slots, 0),
    next_slot: 0,
  }
}

// A cache of this size has a set for each line of these words, so a larger one has just the same
// timing. A way for each wouldn't do, since one line's stale copies could evict another line.
pub fn kilobytes_to_hold(words: Size) -> Size {
  1 << (ways * words * bytes_per_word / 1024).bit_width()
}

// Returns the first cycle in which a new miss can start.
pub fn Cache.slot_free_at(self) -> Int { @slots_free_at[@next_slot] }

// Says that an access would find the word there and change nothing, in most cases when it would. A
// line is only ever in its own set, so it does no harm that the mask picks another for some sizes.
pub inline fn Cache.is_plain_hit(self, address: Size, now: Int) -> Bool {
  number = address / words_per_line
  line = @sets[number & (@sets.size - 1)][0]
  line.number == number and line.arrives_at <= now
}

// The word has no line that could serve it, here or in the doubled cache.
spec fn Cache.lacks(self, address: Int) -> Bool {
  number = address / words_per_line
  lacks_line(@sets, number) and lacks_line(@doubled_sets, number)
}

spec fn lacks_line(sets: [Ways], number: Int) -> Bool {
  sets.is_empty() or every line in sets[number.floor_mod(sets.size)] { line.number != number }
}

// Returns none, and changes nothing, if it would be a new miss and no slot is free.
pub inline fn Cache.access(edit self, address: Size, now: Int) -> Access? {
  claim if result is none { @slot_free_at() > now }

  // Without a line it's a whole miss, and never one that twice the cache would have saved.
  claim if (old self).lacks(address) and @memory_latency > 0 and result is some(access) {
    access.wait == @memory_latency and not access.hits_if_doubled
  }

  number = address / words_per_line
  index = remainder(number, @sets.size)

  // The line that's first in its set is first in the doubled cache's too, so nothing has to move.
  if @sets[index][0].number != number and not @bring_to_front(index, number, now) { return none }
  Access {
    wait: max(@sets[index][0].arrives_at - now, 0),
    hits_if_doubled: @doubled_sets[remainder(number, @doubled_sets.size)][0].arrives_at <= now,
  }
}

// Makes the lines of the words in `first..end` stale, here and in the doubled cache. One that's
// still on its way keeps its miss slot.
pub fn Cache.make_stale(edit self, first: Size, end: Size) {
  require first % words_per_line == 0, end % words_per_line == 0
  claim every address in first..end { @lacks(address) }
  claim only_loses(@sets, old @sets, first / words_per_line, end / words_per_line)
  claim only_loses(@doubled_sets, old @doubled_sets, first / words_per_line, end / words_per_line)

  for number in first / words_per_line..end / words_per_line {
    invariant every done in first / words_per_line..number {
      lacks_line(@sets, done) and lacks_line(@doubled_sets, done)
    }

    make_line_stale(edit @sets, number)
    make_line_stale(edit @doubled_sets, number)
  }
}

// Every way is as it was, except that those with lines in `first..end` may have gone stale.
spec fn only_loses(sets: [Ways], earlier: [Ways], first: Int, end: Int) -> Bool {
  sets.size == earlier.size and every index, set in earlier {
    every way, line in set {
      sets[index][way] == line or first <= line.number < end and sets[index][way].number == no_line
    }
  }
}

fn make_line_stale(edit sets: [Ways], number: Size) {
  for edit line in sets[remainder(number, sets.size)] {
    if line.number == number { line.number = no_line }
  }
}

// Makes this line its set's first, evicting the last if need be. Returns false if it can't.
fn Cache.bring_to_front(edit self, index: Size, number: Size, now: Int) -> Bool {
  has_free_slot = @slot_free_at() <= now
  edit set = @sets[index]
  found = set.find_where(line => line.number == number)
  if found is none and not has_free_slot { return false }

  fetched = Line { number, arrives_at: now + @memory_latency }
  edit doubled_set = @doubled_sets[remainder(number, @doubled_sets.size)]
  put_first(edit doubled_set, doubled_set.find_where(line => line.number == number), fetched)
  put_first(edit set, found, fetched)
  if found is not none { return true }

  @slots_free_at[@next_slot] = fetched.arrives_at
  @next_slot = if @next_slot + 1 == @slots_free_at.size { 0 } else { @next_slot + 1 }
  true
}

// Moves the way that was found to the front, or else puts `fetched` there and drops the last.
inline fn put_first(edit set: Ways, found: Int?, fetched: Line) {
  (dropped, first) = if found is some(way) { (way, set[way]) } else { (ways - 1, fetched) }
  for way in reverse 1..ways {
    if way <= dropped { set[way] = set[way - 1] }
  }

  set[0] = first
}
