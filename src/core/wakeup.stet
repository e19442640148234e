// Tells the issue stage which instructions to look at in each cycle.
//
// Sets of instructions are masks, with a bit for each place in a block. An instruction waits for
// one thing at a time, and issue checks its sources when it's woken. So waking one too often does
// no harm, and a recovery needn't take discarded instructions out of the masks that wake them.
part of core

const block_bits = 6
const block_size = 1 << block_bits

// A wake-up can be booked for less than this many cycles ahead.
const horizon = 16

// While a register's cycle isn't known, its `ready_at` is this plus its producer's sequence number.
// So the larger of two is that of the source that's likelier to come last.
const unannounced = 1 << 62

// Some instructions in a block, and some in the one after it.
type Dependents = [u64; 2]

// The instructions in a block that wait for something other than a nearby source.
type Block {
  // These have everything but a unit. If `has_queue` is false, there are none.
  has_queue: Bool = false,
  need_alu: u64 = 0,
  need_multiplier: u64 = 0,
  need_port: u64 = 0,

  // These are too far from their producers to be among their dependents.
  distant: u64 = 0,

  // These loads wait for an older store or for a miss slot, and these for the second.
  parked: u64 = 0,
  need_miss_slot: u64 = 0,

  // These loads have missed, and none of them finishes before `first_late_at`.
  late: u64 = 0,
  first_late_at: Int = not_yet,
}

inline fn block_start(sequence: Int) -> Int { sequence & ~(block_size - 1) }

inline fn bit_of(sequence: Int) -> u64 { u64(1) << (sequence & (block_size - 1)) }

inline fn Core.block_index<n>(self, sequence: Int) -> Int { @place(sequence) / block_size }

// Each block has a ring of masks, by cycle, in `wake_ups` and in `wake_ups_ahead`.
inline fn Core.booking<n>(self, sequence: Int, cycle: Int) -> Int {
  ((sequence & (n - block_size)) / (block_size / horizon)) + (cycle & (horizon - 1))
}

// Has the instruction woken when a register with this `ready_at` can be read.
inline fn Core.wait_for<n>(edit self, sequence: Int, ready_at: Int) {
  if ready_at < unannounced {
    @wake_ups[@booking(sequence, ready_at)] |= bit_of(sequence)
    return
  }

  producer = ready_at - unannounced
  blocks_apart = (sequence >> block_bits) - (producer >> block_bits)
  if blocks_apart & ~1 == 0 {
    @entries[@place(producer)].dependents[blocks_apart & 1] |= bit_of(sequence)
  } else {
    @wait_at_distance(sequence, producer)
  }
}

// The producer becomes its own dependent, so that it's woken in time to pass that on.
fn Core.wait_at_distance<n>(edit self, sequence: Int, producer: Int) {
  @blocks[@block_index(sequence)].distant |= bit_of(sequence)
  edit entry = @entries[@place(producer)]
  earlier_reach = if entry.dependents[0] & bit_of(producer) != 0 { entry.reach } else { 0 }
  entry.reach = max(earlier_reach, u16((sequence >> block_bits) - (producer >> block_bits)))
  entry.dependents[0] |= bit_of(producer)
}

// Wakes all that wait at a distance, in the blocks where this instruction has any such dependents.
fn Core.wake_distant<n>(edit self, producer: Int) {
  entry = @entries[@place(producer)]
  if entry.dependents[0] & bit_of(producer) == 0 { return }

  // It may have been discarded, so its reach can go past the youngest instruction.
  start = block_start(producer)
  end = min(start + (Int(entry.reach) + 1) * block_size, @renamed)
  for first in start + 2 * block_size..end by block_size {
    woken = replace(edit @blocks[@block_index(first)].distant, 0)
    @wake_ups[@booking(first, @now())] |= woken
  }
}

inline fn Core.wake_dependents<n>(edit self, sequence: Int, cycle: Int) {
  [near, next] = @entries[@place(sequence)].dependents
  booking = @booking(sequence, cycle)
  @wake_ups[booking] |= near
  @wake_ups_ahead[booking] |= next
}

// Returns those in a block's queues that are worth trying with the units that are left.
inline fn Core.queued_in<n>(edit self, first: Int) -> u64 {
  edit block = @blocks[@block_index(first)]
  var queued: u64 = 0
  block.has_queue = block.need_alu | block.need_multiplier | block.need_port != 0
  if @free.alus > 0 { queued |= block.need_alu }
  if @free.multipliers > 0 { queued |= block.need_multiplier }
  if @free.memory_ports > 0 { queued |= block.need_port }
  queued
}

// Puts off announcing a load's result until the cycle in which it comes.
inline fn Core.announce_later<n>(edit self, sequence: Int, done_at: Int) {
  edit block = @blocks[@block_index(sequence)]
  block.late |= bit_of(sequence)
  block.first_late_at = min(block.first_late_at, done_at)
  @alarm_at = min(@alarm_at, done_at)
}

// Wakes what was waiting for memory, and sets the next alarm. It comes first in its cycle.
fn Core.answer_alarm<n>(edit self) {
  now = @now()
  slot_free_at = @cache.slot_free_at()
  var alarm_at = not_yet
  for first in block_start(@retired)..@renamed by block_size {
    if @blocks[@block_index(first)].first_late_at <= now { @announce_late_loads(first) }
    edit block = @blocks[@block_index(first)]
    alarm_at = min(alarm_at, block.first_late_at)
    if block.need_miss_slot == 0 { continue }
    if slot_free_at <= now {
      woken = replace(edit block.need_miss_slot, 0)
      @wake_ups[@booking(first, now)] |= woken
    } else {
      alarm_at = min(alarm_at, slot_free_at)
    }
  }

  @alarm_at = alarm_at
}

// Announces those that finish now, in the block that starts with `first`.
inline fn Core.announce_late_loads<n>(edit self, first: Int) {
  now = @now()
  index = @block_index(first)
  var rest = @blocks[index].late, first_late_at = not_yet
  while rest != 0 {
    sequence = first + rest.trailing_zeros()
    rest &= rest - 1
    entry = @entries[@place(sequence)]
    if entry.done_at > now {
      first_late_at = min(first_late_at, entry.done_at)
    } else {
      if entry.target != 0 { @registers[entry.target].ready_at = now }
      @wake_dependents(sequence, now)
      @blocks[index].late ^= bit_of(sequence)
    }
  }

  @blocks[index].first_late_at = first_late_at
}

// Takes out this instruction and all that are younger.
inline fn Core.clear_queues_from<n>(edit self, first: Int) {
  @youngest_parked = min(@youngest_parked, first)
  var kept = bit_of(first) - 1
  for start in block_start(first)..@renamed by block_size {
    edit block = @blocks[@block_index(start)]
    block.need_alu &= kept
    block.need_multiplier &= kept
    block.need_port &= kept
    block.parked &= kept
    block.need_miss_slot &= kept
    block.late &= kept
    if block.late == 0 { block.first_late_at = not_yet }
    kept = 0
  }
}
