// Issues instructions from the reservation stations to the units, oldest first.
//
// An instruction's result and its latency are both known when it issues, so its dependents are
// booked then for the cycle in which they can read it.
part of core

// What's left of the units that are all free again each cycle, and the last to take a memory port.
type FreeUnits { alus: Int, memory_ports: Int, last_served: Int = 0 }

// If the memory ports ran out, this returns the instruction that took the last, and else `not_yet`.
inline fn Core.issue<n>(edit self) -> Int {
  now = @now()
  @free_multipliers += replace(edit @multipliers_freed[now & (horizon - 1)], 0)
  var free = FreeUnits { alus: @machine.size(:alus), memory_ports: @machine.size(:memory_ports) }
  var first = block_start(@retired)
  while first < @renamed {
    edit block = @blocks[@block_index(first)]
    var woken = replace(edit block.wake_ups[now & (horizon - 1)], 0)
    if block.polled | block.need_alu | block.need_multiplier | block.need_port != 0 {
      woken |= replace(edit block.polled, 0)
      if free.alus > 0 { woken |= block.need_alu }
      if @free_multipliers > 0 { woken |= block.need_multiplier }
      if free.memory_ports > 0 { woken |= block.need_port }
    }

    woken &= block.unissued
    while woken != 0 {
      sequence = first + woken.trailing_zeros()
      woken &= woken - 1
      if @try_issue(sequence, edit free, edit woken) is some(next) {
        @recover(sequence, next)
        break
      }
    }

    first += block_size
  }

  if free.memory_ports == 0 { free.last_served } else { not_yet }
}

// Issues an instruction if it can, or else leaves it to be woken again. `woken` has the younger
// ones in its block that are still to be tried. If it was guessed wrong, this returns where it
// goes.
inline fn Core.try_issue<n>(
  edit self,
  sequence: Int,
  edit free: FreeUnits,
  edit woken: u64,
) -> Int? {
  entry = @entries[@slot(sequence)]
  ready_at = max(@registers[entry.left].ready_at, @registers[entry.right].ready_at)
  if ready_at > @now() {
    @wait_for(sequence, ready_at)
    return none
  }

  kind = entry.op.kind
  left = @registers[entry.left].value
  right = @registers[entry.right].value
  constant = entry.op.constant
  holdup = if entry.is_blocked { @retry(sequence) } else { @inherited_holdup(entry) }
  if kind is :add {
    if @take_alu(sequence, holdup, edit free, edit woken) {
      @complete(sequence, holdup, left +% right +% constant, alu_latency)
    }
  } else if kind is :branch {
    if @take_alu(sequence, holdup, edit free, edit woken) {
      return @issue_branch(sequence, holdup, left, right)
    }
  } else if kind is :load | :store {
    if free.memory_ports == 0 {
      edit block = @blocks[@block_index(sequence)]
      block.need_port |= bit_of(sequence)
      woken &= ~block.need_port
      @block(sequence, holdup, :memory_ports)
    } else if kind is :store {
      @issue_store(sequence, holdup, left +% constant, edit woken)
      free.memory_ports -= 1
      free.last_served = sequence
    } else if @try_issue_load(sequence, holdup, left +% constant) {
      free.memory_ports -= 1
      free.last_served = sequence
    }
  } else if kind is :multiply {
    if @take_multiplier(sequence, holdup, 1, edit woken) {
      @complete(sequence, holdup, left *% (right +% constant), multiply_latency)
    }
  } else if kind is :divide {
    if @take_multiplier(sequence, holdup, divide_latency, edit woken) {
      match micro_op.quotient(left, right +% constant) {
        some(value) => @complete(sequence, holdup, value, divide_latency)
        none => @complete_with_fault(sequence, holdup, :bad_division)
      }
    }
  } else if kind is :call | :jump | :halt | :outside_code {
    // The front end has already done all that these need, so they take no unit.
    @complete(sequence, holdup, Int(@entries[@slot(sequence)].op.address) + 1, alu_latency)
  } else if @take_alu(sequence, holdup, edit free, edit woken) {
    if kind is :return_to {
      @leave_station(sequence, holdup, alu_latency)
      if left != @guesses[@slot(sequence)].next { return left }
    } else {
      @complete(sequence, holdup, micro_op.alu_result(kind, left, right +% constant), alu_latency)
    }
  }

  none
}

// Takes a blocked instruction out of its queue, and returns its holdup if it were to issue now.
inline fn Core.retry<n>(edit self, sequence: Int) -> Holdup {
  if @blocks[@block_index(sequence)].parked & bit_of(sequence) != 0 { @catch_up(sequence) }
  edit block = @blocks[@block_index(sequence)]
  block.parked &= ~bit_of(sequence)
  block.need_alu &= ~bit_of(sequence)
  block.need_multiplier &= ~bit_of(sequence)
  block.need_port &= ~bit_of(sequence)
  @entries[@slot(sequence)].holdup_if_unblocked(@ledger)
}

// Once the units have run out, those that were already waiting for one needn't be tried.
inline fn Core.take_alu<n>(
  edit self,
  sequence: Int,
  holdup: Holdup,
  edit free: FreeUnits,
  edit woken: u64,
) -> Bool {
  if free.alus > 0 {
    free.alus -= 1
    return true
  }

  edit block = @blocks[@block_index(sequence)]
  block.need_alu |= bit_of(sequence)
  woken &= ~block.need_alu
  @block(sequence, holdup, :alus)
  false
}

inline fn Core.take_multiplier<n>(
  edit self,
  sequence: Int,
  holdup: Holdup,
  cycles: Int,
  edit woken: u64,
) -> Bool {
  if @free_multipliers > 0 {
    @free_multipliers -= 1
    @multipliers_freed[(@now() + cycles) & (horizon - 1)] += 1
    if cycles > 1 { @events_due |= u64(1) << cycles }
    return true
  }

  edit block = @blocks[@block_index(sequence)]
  block.need_multiplier |= bit_of(sequence)
  woken &= ~block.need_multiplier
  @block(sequence, holdup, :multipliers)
  false
}

// Returns where it goes, if that isn't where fetch went.
inline fn Core.issue_branch<n>(
  edit self,
  sequence: Int,
  holdup: Holdup,
  left: Int,
  right: Int,
) -> Int? {
  @leave_station(sequence, holdup, alu_latency)
  op = @entries[@slot(sequence)].op
  is_taken = op.is_taken(left, right)
  edit guess = @guesses[@slot(sequence)]
  if is_taken == guess.is_taken { return none }

  guess.is_taken = is_taken
  next = if is_taken { @code[op.address].next_destination } else { Int(op.address) + 1 }
  if next == guess.next { none } else { next }
}

inline fn Core.try_issue_load<n>(edit self, sequence: Int, holdup: Holdup, address: Int) -> Bool {
  if not 0 <= address < @memory.size {
    @complete_with_fault(sequence, holdup, :bad_access)
    return true
  }

  before = @entries[@slot(sequence)].older_stores
  origin: Origin<n> = if @stores.is_plainly_clear(address, before) {
    :memory
  } else {
    @stores.origin_of(address, before)
  }

  match origin {
    :not_known_yet(store) => @park_behind_store(sequence, holdup, unannounced + store)
    :register(source) if @registers[source].ready_at > @now() =>
      @park_behind_store(sequence, holdup, @registers[source].ready_at)
    :register(source) => {
      @complete(sequence, holdup, @registers[source].value, load_latency)
      return true
    }
    :memory => if @cache.access(address, @now()) is some(access) {
      if access.wait == 0 {
        @complete(sequence, holdup, @memory[address], load_latency)
      } else {
        @complete_miss(sequence, holdup, @memory[address], access)
      }

      return true
    } else {
      @park_for_miss_slot(sequence, holdup)
    }
  }

  false
}

inline fn Core.complete_miss<n>(
  edit self,
  sequence: Int,
  holdup: Holdup,
  value: Int,
  access: Access,
) {
  delayed = @delay_by_miss(sequence, holdup, access)
  latency = load_latency + access.wait
  target = @entries[@slot(sequence)].target
  if latency < horizon {
    @complete(sequence, delayed, value, latency)
  } else {
    @leave_station(sequence, delayed, latency)
    if target != 0 {
      edit register = @registers[target]
      register = PhysicalRegister { ..register, value, holdup: delayed, producer: sequence }
    }

    @announce_later(sequence, @now() + latency)
  }
}

inline fn Core.issue_store<n>(
  edit self,
  sequence: Int,
  holdup: Holdup,
  address: Int,
  edit woken: u64,
) {
  is_in_memory = 0 <= address < @memory.size
  @stores.set_address(
    @entries[@slot(sequence)].older_stores,
    if is_in_memory { address } else { none },
  )
  if not is_in_memory { @entries[@slot(sequence)].op.kind = :bad_access }
  @leave_station(sequence, holdup, alu_latency)

  // The loads that were waiting for its address can issue in the same cycle.
  if @entries[@slot(sequence)].dependents != 0 {
    now = @now()
    @wake_dependents(sequence, now)
    edit block = @blocks[@block_index(sequence)]
    woken |= replace(edit block.wake_ups[now & (horizon - 1)], 0) & block.unissued
  }
}

// A fault only counts if its instruction comes to retire. Either way its dependents are discarded,
// but until then they run on a value of 0.
fn Core.complete_with_fault<n>(edit self, sequence: Int, holdup: Holdup, kind: Kind) {
  hint.no_inline()
  @entries[@slot(sequence)].op.kind = kind
  @complete(sequence, holdup, 0, alu_latency)
}

// Issues an instruction, writes its result, and books those that wait for it.
inline fn Core.complete<n>(edit self, sequence: Int, holdup: Holdup, value: Int, latency: Int) {
  ready_at = @now() + latency
  @leave_station(sequence, holdup, latency)
  target = @entries[@slot(sequence)].target
  if target == 0 { return }

  @registers[target] = PhysicalRegister { value, ready_at, holdup, producer: sequence }
  @wake_dependents(sequence, ready_at)
}

inline fn Core.leave_station<n>(edit self, sequence: Int, holdup: Holdup, latency: Int) {
  now = @now()
  @blocks[@block_index(sequence)].unissued &= ~bit_of(sequence)
  @stations_used -= 1
  edit entry = @entries[@slot(sequence)]
  entry.holdup = holdup
  entry.since = now
  entry.done_at = now + latency
  if 1 < latency < horizon { @events_due |= u64(1) << latency }
}
