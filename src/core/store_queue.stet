// The stores that have been renamed and haven't retired, in program order. Memory isn't written
// until a store retires, so a load has to look here first.
import ../renamer { Physical }

// No load asks for a negative address, so these two never match one.
const unknown_address = -1
const bad_address = -2

// `source` is the register that has the value to store, or will have.
pub data Store<n> { address: Int = unknown_address, sequence: Int = 0, source: Physical<n> = 0 }

// Stores are numbered in order, and those from `oldest` to `end` are in the queue. It can't hold
// more than `n`, which is a power of two.
pub type StoreQueue<n> {
  ring: [Store<n>; n],
  pub readonly oldest: Int = 0,
  pub readonly end: Int = 0,
  full_end: Int,  // It's full when `end` comes to this.

  // These two spare most loads the search. Every store before `known_end` has its address, and no
  // store from a bucket's end on has an address with the bucket's low bits.
  known_end: Int = 0,
  bucket_ends: [Int; n] = [0; n],
}
  claim 0 <= @oldest <= @end <= @full_end <= @oldest + n and @known_end <= @end
  claim every number in @oldest..@end {
    address = @store(number).address
    if address == unknown_address {
      number >= @known_end
    } else {
      number < @bucket_ends[address & (n - 1)]
    }
  }

pub spec fn StoreQueue.store<n>(self, number: Int) -> Store<n> { @ring[number & (n - 1)] }

// None of these stores is to this address, or may yet turn out to be.
pub spec fn StoreQueue.is_clear<n>(self, address: Int, from: Int, to: Int) -> Bool {
  every number in from..to {
    @store(number).address != address and @store(number).address != unknown_address
  }
}

// Of the stores whose numbers are less than `before`, the last to this address is from `source`.
pub spec fn StoreQueue.forwards<n>(self, source: Int, address: Int, before: Int) -> Bool {
  any number in @oldest..before {
    @store(number).address == address
      and @store(number).source == source
      and @is_clear(address, number + 1, before)
  }
}

// The stores that it had with these numbers are as they were.
pub spec fn StoreQueue.keeps<n>(self, earlier: StoreQueue<n>, from: Int, to: Int) -> Bool {
  every number in from..to { @store(number) == earlier.store(number) }
}

// Where a load's value has to come from.
pub type Origin<n> = memory | register(Physical<n>) | not_known_yet(store_sequence: Int)

pub inline fn StoreQueue.new<n>(capacity: Size) -> StoreQueue<n> {
  StoreQueue { ring: [Store<n> {}; n], full_end: min(capacity, n) }
}

pub inline fn StoreQueue.size<n>(self) -> Int { @end - @oldest }

pub inline fn StoreQueue.is_full<n>(self) -> Bool { @end >= @full_end }

pub inline fn StoreQueue.push<n>(edit self, sequence: Int, source: Physical<n>) {
  require not @is_full()
  claim @oldest == old @oldest and @end == old @end + 1 and @keeps(old self, @oldest, old @end)
  claim @store(old @end) == Store { address: unknown_address, sequence, source }

  @ring[@end & (n - 1)] = Store { sequence, source }
  @end += 1
}

// The address is none if it's outside memory.
pub inline fn StoreQueue.set_address<n>(edit self, number: Int, address: Size?) {
  require @oldest <= number < @end
  claim @oldest == old @oldest and @end == old @end
  claim @keeps(old self, @oldest, number) and @keeps(old self, number + 1, @end)
  claim @store(number) == Store { ..(old self).store(number), address: address else bad_address }

  known: Int = address else bad_address
  @ring[number & (n - 1)].address = known
  edit bucket_end = @bucket_ends[known & (n - 1)]
  bucket_end = max(bucket_end, number + 1)
  @known_end = if number == @known_end { number + 1 } else { @known_end }
}

pub inline fn StoreQueue.oldest_store<n>(self) -> Store<n> { @ring[@oldest & (n - 1)] }

pub inline fn StoreQueue.remove_oldest<n>(edit self) {
  require @oldest < @end
  claim @oldest == old @oldest + 1 and @end == old @end and @keeps(old self, @oldest, @end)

  @oldest += 1
  @full_end += 1
}

// Discards the store with this number, if there is one, and all that are younger.
pub inline fn StoreQueue.remove_from<n>(edit self, number: Int) {
  require @oldest <= number <= @end
  claim @oldest == old @oldest and @end == number and @keeps(old self, @oldest, @end)

  @end = number
  @known_end = min(@known_end, number)
}

// Says that a load's origin is memory, in most cases when it is.
pub inline fn StoreQueue.is_plainly_clear<n>(self, address: Int, before: Int) -> Bool {
  claim if result { @is_clear(address, @oldest, before) }

  before <= @known_end and @bucket_ends[address & (n - 1)] <= @oldest
}

// Looks for the last store to this address, among those whose numbers are less than `before`. A
// load never guesses, so a store whose address isn't known yet stops the search.
pub inline fn StoreQueue.origin_of<n>(edit self, address: Int, before: Int) -> Origin<n> {
  require address >= 0, before <= @end
  claim @oldest == old @oldest and @end == old @end and @ring == old @ring

  // The answer is the last store that's to this address or may be, and memory only if there's none.
  claim match result {
    :memory => @is_clear(address, @oldest, before)
    :register(source) => @forwards(source, address, before)
    :not_known_yet(sequence) => any number in @oldest..before {
      @store(number).address == unknown_address
        and @store(number).sequence == sequence
        and @is_clear(address, number + 1, before)
    }
  }

  var known_end = max(@known_end, @oldest)
  while known_end < before and @ring[known_end & (n - 1)].address != unknown_address {
    known_end += 1
  }

  @known_end = known_end

  bucket_end = @bucket_ends[address & (n - 1)]
  end = if before <= known_end { min(before, bucket_end) } else { before }
  for number in reverse @oldest..end {
    store = @ring[number & (n - 1)]
    if store.address == unknown_address { return :not_known_yet(store.sequence) }
    if store.address == address { return :register(store.source) }
  }

  :memory
}
