// Moves instructions, in order, from the front end into the reorder buffer and the reservation
// stations, and takes them out again if they're discarded.
part of core

fn Core.rename(edit self) {
  width = @machine.size(:width)
  for count in 0..width {
    op = @code.get(@rename_address)?.op else micro_op.outside_code(@rename_address)
    if @rename_obstacle(op) is some(cause) {
      @rename_holdup.add(cause, width - count, @ledger)
      return
    }

    @rename_next(op)
  }
}

// Says why the next instruction can't be renamed in this cycle, if it can't.
fn Core.rename_obstacle(self, op: MicroOp) -> Cause? {
  if @renamed == @arrived() { return @front_end_cause() }
  if @renamed - @retired == @machine.size(:reorder_buffer) { return :reorder_buffer }
  if @stations_used == @machine.size(:stations) { return :stations }
  if op.target != isa.zero and not @renamer.has_free() { return :registers }
  if op.kind is :store and @stores.is_full() { return :store_queue }
  none
}

fn Core.rename_next(edit self, op: MicroOp) {
  sequence = @renamed
  next_cycle = @now() + 1
  edit entry = @entries[@slot(sequence)]
  entry = Entry { op, ready_at: next_cycle, holdup: @rename_holdup }
  entry.sources = [@renamer.lookup(entry.op.left), @renamer.lookup(entry.op.right)]
  for source in 0..issue_source_count(entry.op) {
    edit register = @registers[entry.sources[source]]
    if register.ready_at == not_yet {
      entry.next_waiters[source] = register.first_waiter
      register.first_waiter = Waiter { sequence, source: u8(source) }
      entry.unknown_sources += 1
    } else {
      entry.wait_for(register)
    }
  }

  if entry.op.target != isa.zero {
    entry.target = @renamer.rename(entry.op.target)
    @registers[entry.target].ready_at = not_yet
  }

  entry.older_stores = @stores.end
  if entry.op.kind is :store { @stores.push(entry.sources[1]) }
  if entry.unknown_sources == 0 {
    @ready.add(sequence)
    @next_issue_at = min(@next_issue_at, entry.ready_at)
  }

  @rename_address = if op.kind.steers_fetch() {
    @guesses[@slot(sequence)].next
  } else {
    @rename_address + 1
  }

  @stations_used += 1
  @renamed += 1
  @is_refilling = false
}

// A store only works out its address when it issues, so that younger loads don't have to wait for
// its value.
fn issue_source_count(op: MicroOp) -> Int {
  if op.kind is :store { 1 } else { 2 }
}

// The source that comes last decides when an instruction can issue, and so what held it up.
fn Entry.wait_for(edit self, register: PhysicalRegister) {
  if register.ready_at > @ready_at {
    @ready_at = register.ready_at
    @holdup = register.holdup
  }
}

// Discards this instruction and all that are younger.
fn Core.discard_from(edit self, first: Size) {
  while @renamed > first { @undo_rename() }
  @fetched = first
}

// The youngest instruction is at the head of each list that it waits in, so it's easy to take out.
fn Core.undo_rename(edit self) {
  @renamed -= 1
  entry = @entries[@slot(@renamed)]
  if entry.op.target != isa.zero { @renamer.undo_newest() }
  if entry.op.kind is :store { @stores.remove_newest() }
  if entry.done_at != not_yet { return }

  @stations_used -= 1
  @ready.remove(@renamed)
  for source in reverse 0..issue_source_count(entry.op) {
    edit register = @registers[entry.sources[source]]
    if register.ready_at == not_yet { register.first_waiter = entry.next_waiters[source] }
  }
}
