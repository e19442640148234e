// Moves instructions, in order, from the front end into the reorder buffer and the reservation
// stations, and takes them out again if they're discarded.
part of core

inline fn Core.rename<n>(edit self) {
  proved require @is_sound()
  claim @follows(old self)

  // If it leaves any that have arrived, a part is used up, which is blamed and noted as lacking.
  claim if @renamed < min(old @renamed + @width, @arrived()) {
    cause = @rename_holdup.cause()
    @is_used_up(cause) and @has_lacked[Int(cause)]
  }

  first = @renamed
  full_width = first + @width
  arrived = @arrived()
  if first == arrived {
    @hold_up_rename(@front_end_cause, @width)
    return
  }

  buffer_end = @retired + @buffer_size
  end = min(min(full_width, arrived), min(buffer_end, @stations_end))
  var sequence = first, row = @rename_row, shortage: Cause? = none
  while sequence < end {
    // `renamed` only catches up with `sequence` after the loop.
    invariant @is_sound_up_to(sequence)

    shortage = @try_rename(sequence, edit row)
    if shortage is not none { break }
    sequence += 1
  }

  if sequence > first {
    @rename_row = row
    @renamed = sequence
    @front_end_cause = :fetch
    @active_at = @now()
  }

  if sequence == full_width { return }
  if sequence == arrived {
    @hold_up_rename(:fetch, full_width - sequence)
  } else {
    cause: Cause = shortage else if sequence == buffer_end { :reorder_buffer } else { :stations }
    @has_lacked[Int(cause)] = true
    @hold_up_rename(cause, full_width - sequence)
  }
}

spec fn Core.is_used_up<n>(self, cause: Cause) -> Bool {
  match cause {
    :reorder_buffer => @renamed - @retired >= @buffer_size
    :stations => @renamed >= @stations_end
    :registers => not @renamer.has_free()
    :store_queue => @stores.is_full()
    else => false
  }
}

inline fn Core.hold_up_rename<n>(edit self, cause: Cause, lost_slots: Int) {
  @rename_holdup = @rename_holdup.plus(cause, lost_slots, @ledger)
}

// Renames the instruction in `row` and moves on to the next, or else says what it lacks.
inline fn Core.try_rename<n>(edit self, sequence: Int, edit row: Row) -> Cause? {
  proved require sequence < @retired + @buffer_size and @is_sound_up_to(sequence)
  claim @is_sound_up_to(if result is none { sequence + 1 } else { sequence }) by {
    results_agree(@targets(), (old self).targets(), @retired, sequence)
  }

  claim if result is some(cause) { cause is :registers | :store_queue and @is_used_up(cause) }

  // It gets the row's operation, and the physical registers that the row's are mapped to.
  claim if result is none {
    op = @code[old row]
    entry = @entry(sequence)
    right = if op.kind is :store { @stores.store(entry.older_stores).source } else { entry.right }
    (entry.kind, entry.constant) == (op.kind, op.constant)
      and entry.left == (old @renamer).lookup(op.left)
      and right == (old @renamer).lookup(op.right)
      and entry.target == @renamer.lookup(op.target)
  }

  if @code[row].is_unary {
    if not @renamer.has_free() { return :registers }
    left = @renamer.lookup(@code[row].left)
    @enter(sequence, row, left, 0, @rename_target(sequence, row))
    @wait_for(sequence, max(@now() + 1, @registers[left].ready_at))
    row += 1
  } else if @code[row].kind is :store {
    if @stores.is_full() { return :store_queue }

    // It only works out its address when it issues, so younger loads needn't wait for its value.
    left = @renamer.lookup(@code[row].left)
    @enter(sequence, row, left, 0, 0)
    @stores.push(sequence, @renamer.lookup(@code[row].right))
    @wait_for(sequence, max(@now() + 1, @registers[left].ready_at))
    row += 1
  } else {
    left = @renamer.lookup(@code[row].left)
    right = @renamer.lookup(@code[row].right)
    var target: Physical<n> = 0
    if @code[row].target != isa.zero {
      if not @renamer.has_free() { return :registers }
      target = @rename_target(sequence, row)
    }

    @enter(sequence, row, left, right, target)
    @wait_for(sequence, max(@now() + 1, max(@registers[left].ready_at, @registers[right].ready_at)))
    row = if @code[row].kind.steers_fetch() { @guesses[@place(sequence)].next } else { row + 1 }
  }

  none
}

inline fn Core.rename_target<n>(edit self, sequence: Int, row: Row) -> Physical<n> {
  target = @renamer.rename(@code[row].target)
  @registers[target].ready_at = unannounced + sequence
  target
}

inline fn Core.enter<n>(
  edit self,
  sequence: Int,
  row: Row,
  left: Physical<n>,
  right: Physical<n>,
  target: Physical<n>,
) {
  @entries[@place(sequence)] = Entry {
    constant: @code[row].constant,
    kind: @code[row].kind,
    row,
    holdup: @rename_holdup,
    since: @now() + 1,
    older_stores: @stores.end,
    left,
    right,
    target,
    state: :waiting,
  }
}

// Discards all that's younger than a branch or a return.
inline fn Core.discard_after<n>(edit self, sequence: Int) {
  proved require @is_sound() and @retired <= sequence < @renamed
  claim @is_sound() and @renamed == sequence + 1

  var results = 0, issued = 0
  for younger in sequence + 1..@renamed {
    invariant @has_window_of(old self) and @is_in_order(@renamed)
    invariant results == results_of(@targets(), sequence + 1, younger).size
    invariant every discarded in sequence + 1..younger { @entry(discarded).state is :gone }

    edit entry = @entries[@place(younger)]
    results += Int(entry.target != 0)
    issued += Int(entry.state is :gone)
    entry.state = :gone
  }

  proof results_split(@targets(), @retired, sequence + 1, @renamed)
  for undone in 0..results {
    invariant @renamer.renames + (old @renamer.renames).last_items(undone) == old @renamer.renames

    @renamer.undo_newest()
  }

  @stations_end -= issued
  @stores.remove_from(@entries[@place(sequence)].older_stores)
  @clear_queues_from(sequence + 1)
  @renamed = sequence + 1
  @fetched = sequence + 1
}
