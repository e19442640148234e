// Moves instructions, in order, from the front end into the reorder buffer and the reservation
// stations, and takes them out again if they're discarded.
part of core

inline fn Core.rename<n>(edit self) {
  first = @renamed
  full_width = first + @machine.size(:width)
  arrived = @arrived()
  buffer_end = @retired + @machine.size(:reorder_buffer)
  stations_end = first + @machine.size(:stations) - @stations_used
  end = min(min(full_width, arrived), min(buffer_end, stations_end))

  var cause: Cause = if end == arrived {
    @front_end_cause()
  } else if end == buffer_end {
    :reorder_buffer
  } else {
    :stations
  }

  var sequence = first, address = @rename_address
  while sequence < end {
    if @try_rename(sequence, edit address) is some(shortage) {
      cause = shortage
      break
    }

    sequence += 1
  }

  @rename_address = address
  @renamed = sequence
  @stations_used += sequence - first
  if sequence > first {
    @is_refilling = false
    if cause is :misprediction { cause = :fetch }
  }

  if sequence < full_width {
    @rename_holdup = @rename_holdup.plus(cause, full_width - sequence, @ledger)
  }
}

// Renames the instruction at `address` and moves on to the next, or else says what it lacks.
inline fn Core.try_rename<n>(edit self, sequence: Int, edit address: Int) -> Cause? {
  op = @code.get(address)?.op else micro_op.outside_code(address)
  left = @renamer.lookup(op.left)
  var right = @renamer.lookup(op.right), target: Physical<n> = 0
  older_stores = @stores.end
  if op.target != isa.zero {
    if not @renamer.has_free() { return :registers }
    target = @renamer.rename(op.target)
    @registers[target].ready_at = unannounced + sequence
  } else if op.kind is :store {
    if @stores.is_full() { return :store_queue }

    // It only works out its address when it issues, so younger loads needn't wait for its value.
    @stores.push(sequence, right)
    right = 0
  }

  if op.kind.steers_fetch() {
    edit guess = @guesses[@slot(sequence)]
    guess.older_results = @retired_results + @renamer.in_flight
    address = guess.next
  } else {
    address += 1
  }

  since = @now() + 1
  @entries[@slot(sequence)] = Entry {
    op,
    holdup: @rename_holdup,
    since,
    older_stores,
    left,
    right,
    target,
  }

  @blocks[@block_index(sequence)].unissued |= bit_of(sequence)
  @wait_for(sequence, max(since, max(@registers[left].ready_at, @registers[right].ready_at)))
  none
}

// Discards all that's younger than a branch or a return.
inline fn Core.discard_after<n>(edit self, sequence: Int) {
  kept_results = @guesses[@slot(sequence)].older_results - @retired_results
  while @renamer.in_flight > kept_results { @renamer.undo_newest() }
  @stores.remove_from(@entries[@slot(sequence)].older_stores)
  @clear_stations_from(sequence + 1)
  @renamed = sequence + 1
  @fetched = sequence + 1
}
