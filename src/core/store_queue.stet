// The stores that have been renamed and haven't retired, in program order. Memory isn't written
// until a store retires, so a load has to look here first.
import ../renamer { Physical }

// `source` is the register that has the value to store, or will have.
type Store { address: Int? = none, source: Physical = 0, sequence: Size = 0 }

// Stores are numbered in order, and those from `oldest` to `end` are in the queue.
pub type StoreQueue {
  capacity: Size,
  ring: List<Store>,
  oldest: Size = 0,
  pub readonly end: Size = 0,
}

// Where a load's value has to come from.
pub type Origin = memory | register(Physical) | not_known_yet(store_sequence: Size)

pub fn StoreQueue.new(capacity: Size) -> StoreQueue {
  StoreQueue { capacity, ring: List.filled(1 << capacity.bit_width(), Store {}) }
}

pub fn StoreQueue.size(self) -> Size { @end - @oldest }

pub fn StoreQueue.is_full(self) -> Bool { @size() == @capacity }

pub fn StoreQueue.push(edit self, sequence: Size, source: Physical) {
  require not @is_full()

  @ring[@slot(@end)] = Store { source, sequence }
  @end += 1
}

pub fn StoreQueue.set_address(edit self, number: Size, address: Int) {
  require @oldest <= number < @end

  @ring[@slot(number)].address = address
}

pub fn StoreQueue.remove_oldest(edit self) {
  require @size() > 0

  @oldest += 1
}

// Discards the store with this number, if there is one, and all that are younger.
pub fn StoreQueue.remove_from(edit self, number: Size) {
  require @oldest <= number <= @end

  @end = number
}

// Returns the oldest store's address, and the register that has its value.
pub inline fn StoreQueue.oldest_write(self) -> (Int, Physical) {
  store = @ring[@slot(@oldest)]
  (store.address else panic("a store retired before it issued"), store.source)
}

// Looks for the last store to this address, among those whose numbers are less than `before`. A
// load never guesses, so a store whose address isn't known yet stops the search.
pub fn StoreQueue.origin_of(self, address: Int, before: Size) -> Origin {
  for number in reverse @oldest..before {
    store = @ring[@slot(number)]
    if store.address is none { return :not_known_yet(store.sequence) }
    if store.address == address { return :register(store.source) }
  }

  :memory
}

fn StoreQueue.slot(self, number: Size) -> Int { number & (@ring.size - 1) }
