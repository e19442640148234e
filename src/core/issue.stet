// Issues instructions from the reservation stations to the units, oldest first.
//
// An instruction's result and its latency are both known when it issues, so its dependents are
// told then which cycle to wait for, and nothing has to happen when it completes.
part of core

// What's left of the units that are all free again each cycle.
type FreeUnits { alus: Int, memory_ports: Int }

// The obstacle lasts at least until the cycle `until`, unless an older instruction issues.
type Obstacle { cause: Cause, until: Int }

// An instruction only ever clears the way for younger ones, which the same pass comes to later. So
// a pass learns when the next could be of use, and a long miss isn't spent searching a full window.
fn Core.issue(edit self) {
  if @now() < @next_issue_at { return }
  @next_issue_at = not_yet
  var free = FreeUnits { alus: @machine.size(:alus), memory_ports: @machine.size(:memory_ports) }
  var from = @retired
  while @ready.first_in(from, @renamed) is some(sequence) {
    from = sequence + 1
    slot = @slot(sequence)
    if @entries[slot].ready_at > @now() {
      @next_issue_at = min(@next_issue_at, @entries[slot].ready_at)
    } else if @try_issue(sequence, edit free) is some(obstacle) {
      @entries[slot].block(obstacle.cause, @ledger)
      @next_issue_at = min(@next_issue_at, obstacle.until)
    }
  }
}

fn Core.busy(self, units: Cause) -> Obstacle { Obstacle { cause: units, until: @now() + 1 } }

// Issues an instruction whose sources are ready, or else returns what's in its way.
fn Core.try_issue(edit self, sequence: Size, edit free: FreeUnits) -> Obstacle? {
  op = @entries[@slot(sequence)].op
  left = @source_value(@entries[@slot(sequence)], 0)
  right = @source_value(@entries[@slot(sequence)], 1) +% op.constant
  match op.kind {
    :multiply => {
      if not @take_multiplier(1) { return @busy(:multipliers) }
      @complete(sequence, left *% right, multiply_latency)
    }
    :divide => {
      if not @take_multiplier(divide_latency) { return @busy(:multipliers) }
      match micro_op.quotient(left, right) {
        some(value) => @complete(sequence, value, divide_latency)
        none => @complete_with_fault(sequence, :division_by_zero)
      }
    }
    :add | :subtract | :bit_and | :bit_or | :bit_xor | :shift_left | :shift_right | :less_than => {
      if not free.take_alu() { return @busy(:alus) }
      @complete(sequence, micro_op.alu_result(op.kind, left, right), alu_latency)
    }
    :load => {
      if free.memory_ports == 0 { return @busy(:memory_ports) }
      if @try_issue_load(sequence) is some(obstacle) { return obstacle }
      free.memory_ports -= 1
    }
    :store => {
      if free.memory_ports == 0 { return @busy(:memory_ports) }
      @issue_store(sequence)
      free.memory_ports -= 1
    }
    :branch => {
      if not free.take_alu() { return @busy(:alus) }
      @issue_branch(sequence)
    }
    :return_to => {
      if not free.take_alu() { return @busy(:alus) }
      @resolve(sequence, left)
    }

    // The front end has already done all that these need, so they take no unit.
    :call => @complete(sequence, Int(op.address) + 1, alu_latency)
    :jump | :halt => @complete(sequence, 0, alu_latency)
    :outside_code => @complete_with_fault(sequence, :bad_code_address)
  }

  none
}

fn FreeUnits.take_alu(edit self) -> Bool {
  if @alus == 0 { return false }
  @alus -= 1
  true
}

fn Core.take_multiplier(edit self, cycles: Int) -> Bool {
  now = @now()
  unit = @multipliers_free_at.find_where(free_at => free_at <= now) else return false
  @multipliers_free_at[unit] = now + cycles
  true
}

fn Core.try_issue_load(edit self, sequence: Size) -> Obstacle? {
  entry = @entries[@slot(sequence)]
  address = @data_address(entry)
  if not 0 <= address < @memory.size {
    @complete_with_fault(sequence, :bad_data_address)
    return none
  }

  origin = if entry.is_clear_of_stores {
    Origin.memory
  } else {
    @stores.origin_of(address, before: entry.older_stores)
  }

  match origin {
    :not_known_yet => return Obstacle { cause: :store_order, until: not_yet }
    :register(source) => {
      until = @registers[source].ready_at
      if until > @now() { return Obstacle { cause: :store_order, until } }
      @complete(sequence, @registers[source].value, load_latency)
    }
    :memory => {
      access = @cache.access(address, @now()) else {
        @entries[@slot(sequence)].is_clear_of_stores = true
        return Obstacle { cause: :miss_slots, until: @cache.slot_free_at() }
      }

      if access.wait > 0 { @delay_by_miss(sequence, access) }
      @complete(sequence, @memory[address], load_latency + access.wait)
    }
  }

  none
}

fn Core.issue_store(edit self, sequence: Size) {
  entry = @entries[@slot(sequence)]
  address = @data_address(entry)
  @stores.set_address(entry.older_stores, address)
  if 0 <= address < @memory.size {
    @complete(sequence, 0, alu_latency)
  } else {
    @complete_with_fault(sequence, :bad_data_address)
  }
}

fn Core.data_address(self, entry: Entry) -> Int { @source_value(entry, 0) +% entry.op.constant }

fn Core.issue_branch(edit self, sequence: Size) {
  entry = @entries[@slot(sequence)]
  is_taken = entry.op.is_taken(@source_value(entry, 0), @source_value(entry, 1))
  next = if is_taken { @code[entry.op.address].next_destination } else { Int(entry.op.address) + 1 }
  @guesses[@slot(sequence)].is_taken = is_taken
  @resolve(sequence, next)
}

// Completes a branch or a return, now that the next instruction's address is known.
fn Core.resolve(edit self, sequence: Size, next: Int) {
  @complete(sequence, 0, alu_latency)
  if @guesses[@slot(sequence)].next != next { @recover(sequence, next) }
}

fn Core.source_value(self, entry: Entry, source: Int) -> Int {
  @registers[entry.sources[source]].value
}

// A fault only counts if its instruction comes to retire. Either way its dependents are discarded,
// so it doesn't matter what value they get.
fn Core.complete_with_fault(edit self, sequence: Size, fault: Fault) {
  @entries[@slot(sequence)].fault = fault
  @complete(sequence, 0, alu_latency)
}

// Frees an instruction's station, writes its result, and tells those that wait for it.
fn Core.complete(edit self, sequence: Size, value: Int, latency: Int) {
  done_at = @now() + latency
  @ready.remove(sequence)
  @stations_used -= 1
  edit entry = @entries[@slot(sequence)]
  entry.done_at = done_at
  entry.unblock(@ledger)
  if entry.op.target == isa.zero { return }

  written = PhysicalRegister { value, ready_at: done_at, holdup: entry.holdup }
  var next = replace(edit @registers[entry.target], written).first_waiter
  while next is some(waiter) {
    edit dependent = @entries[@slot(waiter.sequence)]
    dependent.wait_for(written)
    dependent.unknown_sources -= 1
    if dependent.unknown_sources == 0 { @ready.add(waiter.sequence) }
    next = dependent.next_waiters[waiter.source]
  }
}
