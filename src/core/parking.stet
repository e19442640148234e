// Leaves a load alone while it waits for an older store or for a miss slot.
//
// The rules try it in every cycle, and that matters to blame: in a cycle when older instructions
// take the last memory port, it's the ports that are in its way. So those cycles go in a short log,
// and a load catches up with the log when it's woken.
part of core

const shortage_log_size = 64

// A cycle in which the memory ports ran out for all that are younger than `last_served`. It has the
// slots charged to the ports as it began, and to a parked load's own causes as it ended.
type PortShortage {
  cycle: Int = 0,
  last_served: Int = 0,
  memory_ports: Size = 0,
  store_order: Size = 0,
  miss_slots: Size = 0,
}

// The store's address or its value will be there when a register with this `ready_at` would be.
inline fn Core.park_behind_store<n>(edit self, sequence: Int, holdup: Holdup, ready_at: Int) {
  @park(sequence, holdup, :store_order)
  @wait_for(sequence, ready_at)
}

// Nor can another access bring its line in before a slot is free.
inline fn Core.park_for_miss_slot<n>(edit self, sequence: Int, holdup: Holdup) {
  @park(sequence, holdup, :miss_slots)
  @blocks[@block_index(sequence)].need_miss_slot |= bit_of(sequence)
  @alarm_at = min(@alarm_at, @cache.slot_free_at())
}

inline fn Core.park<n>(edit self, sequence: Int, holdup: Holdup, cause: Cause) {
  @block(sequence, holdup, cause)
  @blocks[@block_index(sequence)].parked |= bit_of(sequence)
  @youngest_parked = max(@youngest_parked, sequence)
}

// Logs the cycle that has just ended, given what the ports had been charged as it began.
fn Core.log_port_shortage<n>(edit self, last_served: Int, charged_to_ports: Size) {
  @has_lacked[Int(Cause.memory_ports)] = true
  @shortages[@shortage_count] = PortShortage {
    cycle: @now() - 1,
    last_served,
    memory_ports: charged_to_ports,
    store_order: @ledger.charged_to(:store_order),
    miss_slots: @ledger.charged_to(:miss_slots),
  }

  @shortage_count += 1
  if @shortage_count == shortage_log_size { @empty_shortage_log() }
}

fn Core.empty_shortage_log<n>(edit self) {
  for first in block_start(@retired)..@renamed by block_size {
    var rest = @blocks[@block_index(first)].parked
    while rest != 0 {
      sequence = first + rest.trailing_zeros()
      rest &= rest - 1
      @catch_up(sequence)
      if @entries[@place(sequence)].holdup.cause() is :memory_ports { @wait_for(sequence, @now()) }
    }
  }

  @shortage_count = 0
}

// Gives a parked load the holdup that it would have if it had been tried in every cycle before this
// one. A change of cause starts a holdup afresh, so only the last change matters.
inline fn Core.catch_up<n>(edit self, sequence: Int) {
  now = @now()
  edit entry = @entries[@place(sequence)]
  var index = @shortage_count - 1
  while index >= 0
      and @shortages[index].cycle >= entry.since
      and @shortages[index].last_served > sequence {
    index -= 1
  }

  if index < 0 or @shortages[index].cycle < entry.since { return }
  latest = @shortages[index]
  if latest.cycle + 1 < now {
    cause = entry.holdup.cause()
    entry.holdup =
      Holdup.new(cause, if cause is :store_order { latest.store_order } else { latest.miss_slots })
    entry.since = latest.cycle + 1
    return
  }

  while index > 0 and @shortages[index - 1].is_for(sequence, @shortages[index].cycle - 1) {
    index -= 1
  }

  entry.holdup = Holdup.new(:memory_ports, @shortages[index].memory_ports)
  entry.since = @shortages[index].cycle
}

inline fn PortShortage.is_for(self, sequence: Int, cycle: Int) -> Bool {
  @cycle == cycle and @last_served < sequence
}

// Says what was in a blocked instruction's way in the last cycle.
inline fn Core.last_obstacle<n>(self, sequence: Int) -> Cause {
  is_parked = @blocks[@block_index(sequence)].parked & bit_of(sequence) != 0
  if is_parked
      and @shortage_count > 0
      and @shortages[@shortage_count - 1].is_for(sequence, @now() - 1) {
    return :memory_ports
  }

  @entries[@place(sequence)].holdup.cause()
}
