// A set of instructions in flight, by sequence number, that can be searched oldest first. It's a
// ring of bits, so its members have to be less than `capacity` apart.

pub type ReadySet { words: List<u64> }

pub fn ReadySet.new(capacity: Size) -> ReadySet {
  require capacity >= 64, capacity.is_power_of_two()

  ReadySet { words: List.filled(capacity / 64, u64(0)) }
}

pub fn ReadySet.add(edit self, sequence: Size) { @words[@word_index(sequence)] |= bit(sequence) }

pub fn ReadySet.remove(edit self, sequence: Size) {
  @words[@word_index(sequence)] &= ~bit(sequence)
}

// Returns the first member that's at least `from`, and less than `end`.
pub fn ReadySet.first_in(self, from: Size, end: Size) -> Size? {
  var at = from
  while at < end {
    rest_of_word = @words[@word_index(at)] >> (at % 64)
    if rest_of_word != 0 {
      found = at + rest_of_word.trailing_zeros()
      return if found < end { found } else { none }
    }

    at += 64 - at % 64
  }

  none
}

fn ReadySet.word_index(self, sequence: Size) -> Int { (sequence / 64) & (@words.size - 1) }

fn bit(sequence: Size) -> u64 { u64(1) << (sequence % 64) }
