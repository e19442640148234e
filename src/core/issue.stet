// Issues instructions from the reservation stations to the units, oldest first.
//
// An instruction's result and its latency are both known when it issues, so its dependents are
// booked then for the cycle in which they can read it.
part of core

// The units that can start an instruction in each cycle.
type Units { alus: u16, multipliers: u16, memory_ports: u16 }

// The instruction has written its result, or still lacks a source, or else was really held up by
// the cause that it's blocked on, and that shortage is noted.
spec fn Core.has_tried<n>(self, earlier: Core<n>, sequence: Int) -> Bool {
  entry = earlier.entry(sequence)
  cause = @entry(sequence).holdup.cause()
  match @entry(sequence).state {
    :gone => entry.target == 0 or earlier.is_result(entry, @registers[entry.target].value)
    :waiting => max(@registers[entry.left].ready_at, @registers[entry.right].ready_at) > @now()
    :blocked => @is_held_up(entry, cause) and @has_lacked[Int(cause)]
  }
}

spec fn Core.is_held_up<n>(self, entry: Entry<n>, cause: Cause) -> Bool {
  address = @registers[entry.left].value +% entry.constant
  match (entry.kind, cause) {
    (:load, :store_order) => not @stores.is_clear(address, @stores.oldest, entry.older_stores)
    (:load, :miss_slots) => @cache.slot_free_at() > @now()
    (:load | :store, _) => cause is :memory_ports and @free.memory_ports == 0
    (:multiply | :multiply_constant | :divide, _) =>
      cause is :multipliers and @free.multipliers == 0
    else => cause is :alus and @free.alus == 0
  }
}

// Arithmetic is the interpreter's. This says nothing of an instruction that faults.
spec fn Core.is_result<n>(self, entry: Entry<n>, value: Int) -> Bool {
  left = @registers[entry.left].value
  right = @registers[entry.right].value +% entry.constant
  if entry.kind is :load { return @is_loaded(entry, left +% right, value) }
  operation = entry.kind.operation() else return true
  value == (interpreter.apply(operation, left, right) catch _ { return true })
}

// A load gets the last older store to its address, once that's ready, or memory if there's none.
spec fn Core.is_loaded<n>(self, load: Entry<n>, address: Int, value: Int) -> Bool {
  word = (@read_only + @memory).get(address) else return true
  if @stores.is_clear(address, @stores.oldest, load.older_stores) { return value == word }
  any source, register in @registers {
    @stores.forwards(source, address, load.older_stores)
      and register.ready_at <= @now()
      and register.value == value
  }
}

// A producer that has just retired can still have dependents to wake, so the search starts from the
// oldest instruction that there was as the cycle began.
inline fn Core.issue<n>(edit self, oldest: Int) {
  proved require @is_sound() and 0 <= oldest <= @retired and @renamed <= oldest + @buffer_size
  claim @follows(old self) and @stores.oldest == old @stores.oldest

  if @now() >= @dividers.first_end { @units.multipliers += @dividers.finish(@now()) }
  @free = @units
  var first = block_start(oldest), carried: u64 = 0
  while first < @renamed {
    invariant @follows(old self) and @renamed <= old @renamed
    invariant first > oldest - block_size and first % block_size == 0

    booking = @booking(first, @now())
    var woken = carried | replace(edit @wake_ups[booking], 0)
    if @blocks[@block_index(first)].has_queue { woken |= @queued_in(first) }
    while woken != 0 {
      sequence = first | woken.trailing_zeros()
      woken = @try_issue(sequence, woken & (woken - 1))
    }

    carried = replace(edit @wake_ups_ahead[booking], 0)
    first += block_size
  }
}

// Issues an instruction if it can, or else leaves it to be woken again.
//
// Here and below, `woken` has the younger ones in its block that are still to be tried, and the
// result is what becomes of that set. The commonest kinds take short cuts round `issue_any`.
inline fn Core.try_issue<n>(edit self, sequence: Int, woken: u64) -> u64 {
  proved require @is_sound() and @renamed - n <= sequence < @retired + n
  claim @follows(old self) and @renamed <= old @renamed
  claim if (old self).is_in_station(sequence) { @has_tried(old self, sequence) }

  entry = @entries[@place(sequence)]
  prove entry.state is :gone or @is_in_station(sequence) by {
    prove @entry(sequence + n) == entry and @entry(sequence) == entry
  }

  if entry.state is not :waiting {
    if entry.state is :blocked { return @retry(sequence, woken) }
    @wake_distant(sequence)
    return woken
  }

  left = @registers[entry.left]
  if entry.kind.has_one_source() {
    if left.ready_at > @now() { return @wait_again(sequence, woken) }
    holdup = if @now() > entry.since { left.holdup } else { entry.holdup }
    if entry.kind is :multiply_constant {
      return @issue_multiply(sequence, woken, holdup, left.value *% entry.constant)
    }

    sum = left.value +% entry.constant
    if entry.kind is :add_constant { return @issue_simple(sequence, woken, holdup, sum) }
    if entry.kind is :load { return @issue_load(sequence, woken, holdup, sum) }
    return @issue_store(sequence, woken, holdup, sum)
  }

  right = @registers[entry.right]
  if max(left.ready_at, right.ready_at) > @now() { return @wait_again(sequence, woken) }
  holdup = @inherited_holdup(entry)
  if entry.kind is :branch {
    return @issue_branch(sequence, woken, holdup, left.value, right.value)
  }

  if entry.kind is :add {
    return @issue_simple(sequence, woken, holdup, left.value +% right.value)
  }

  @issue_out_of_line(sequence, woken, holdup)
}

inline fn Core.wait_again<n>(edit self, sequence: Int, woken: u64) -> u64 {
  entry = @entries[@place(sequence)]
  @wait_for(sequence, max(@registers[entry.left].ready_at, @registers[entry.right].ready_at))
  woken
}

// Takes a blocked instruction out of its queue, and tries it again.
fn Core.retry<n>(edit self, sequence: Int, woken: u64) -> u64 {
  proved require @is_sound() and @is_in_station(sequence)
  claim @follows(old self) and @renamed <= old @renamed
  claim @has_tried(old self, sequence)

  if @blocks[@block_index(sequence)].parked & bit_of(sequence) != 0 { @catch_up(sequence) }
  edit block = @blocks[@block_index(sequence)]
  block.parked &= ~bit_of(sequence)
  block.need_alu &= ~bit_of(sequence)
  block.need_multiplier &= ~bit_of(sequence)
  block.need_port &= ~bit_of(sequence)
  @issue_any(sequence, woken, @entries[@place(sequence)].holdup_if_unblocked(@ledger))
}

// `issue_any` is inlined where it's called. This keeps its bulk out of the issue loop, which seldom
// needs it.
fn Core.issue_out_of_line<n>(edit self, sequence: Int, woken: u64, holdup: Holdup) -> u64 {
  proved require @is_sound() and @is_in_station(sequence)
  claim @follows(old self) and @renamed <= old @renamed
  claim @has_tried(old self, sequence)

  @issue_any(sequence, woken, holdup)
}

// The instruction has its sources, and will have this holdup if it issues now.
inline fn Core.issue_any<n>(edit self, sequence: Int, woken: u64, holdup: Holdup) -> u64 {
  proved require @is_sound() and @is_in_station(sequence)
  claim @follows(old self) and @renamed <= old @renamed
  claim @has_tried(old self, sequence)

  entry = @entries[@place(sequence)]
  left = @registers[entry.left].value
  right = @registers[entry.right].value
  operand = right +% entry.constant
  match entry.kind {
    :load => @issue_load(sequence, woken, holdup, left +% operand)
    :store => @issue_store(sequence, woken, holdup, left +% operand)
    :branch => @issue_branch(sequence, woken, holdup, left, right)
    :return_to => @issue_return(sequence, woken, holdup, left)
    :multiply | :multiply_constant => @issue_multiply(sequence, woken, holdup, left *% operand)
    :divide => @issue_divide(sequence, woken, holdup, left, operand)

    // The front end has already done all that these need, so they take no unit.
    :call | :jump | :halt | :outside_code => {
      @complete(sequence, holdup, operand, alu_latency)
      woken
    }
    else => @issue_simple(sequence, woken, holdup, micro_op.alu_result(entry.kind, left, operand))
  }
}

// Once the units have run out, those that were already waiting for one needn't be tried.
fn Core.wait_for_unit<n>(
  edit self,
  sequence: Int,
  woken: u64,
  holdup: Holdup,
  units: Cause,
) -> u64 {
  proved require @is_sound() and @is_in_station(sequence)
  claim @follows(old self) and @renamed <= old @renamed
  claim @entry(sequence).state is :blocked and @entry(sequence).holdup.cause() == units
  claim @has_lacked[Int(units)]

  @block(sequence, holdup, units)
  edit block = @blocks[@block_index(sequence)]
  block.has_queue = true
  edit queue = match units {
    :alus => block.need_alu
    :multipliers => block.need_multiplier
    else => block.need_port
  }

  queue |= bit_of(sequence)
  woken & ~queue
}

inline fn Core.issue_simple<n>(
  edit self,
  sequence: Int,
  woken: u64,
  holdup: Holdup,
  value: Int,
) -> u64 {
  if @free.alus == 0 { return @wait_for_unit(sequence, woken, holdup, :alus) }
  @free.alus -= 1
  @complete(sequence, holdup, value, alu_latency)
  woken
}

inline fn Core.issue_multiply<n>(
  edit self,
  sequence: Int,
  woken: u64,
  holdup: Holdup,
  product: Int,
) -> u64 {
  if @free.multipliers == 0 { return @wait_for_unit(sequence, woken, holdup, :multipliers) }
  @free.multipliers -= 1
  @settled_at = @now() + multiply_latency
  @complete(sequence, holdup, product, multiply_latency)
  woken
}

inline fn Core.issue_divide<n>(
  edit self,
  sequence: Int,
  woken: u64,
  holdup: Holdup,
  left: Int,
  right: Int,
) -> u64 {
  if @free.multipliers == 0 { return @wait_for_unit(sequence, woken, holdup, :multipliers) }
  @free.multipliers -= 1
  @units.multipliers -= 1
  @dividers.start(@now() + divide_latency)
  match micro_op.quotient(left, right) {
    some(value) => @complete(sequence, holdup, value, divide_latency)
    none => @complete_with_fault(sequence, holdup, :bad_division)
  }

  woken
}

inline fn Core.issue_branch<n>(
  edit self,
  sequence: Int,
  woken: u64,
  holdup: Holdup,
  left: Int,
  right: Int,
) -> u64 {
  if @free.alus == 0 { return @wait_for_unit(sequence, woken, holdup, :alus) }
  @free.alus -= 1
  @leave_station(sequence, holdup, alu_latency)
  is_taken = micro_op.is_taken(@entries[@place(sequence)].constant, left, right)
  edit guess = @guesses[@place(sequence)]
  if is_taken == guess.is_taken { return woken }

  guess.is_taken = is_taken
  next = guess.other
  if next == guess.next { return woken }
  @recover(sequence, next)
  0
}

inline fn Core.issue_return<n>(
  edit self,
  sequence: Int,
  woken: u64,
  holdup: Holdup,
  address: Int,
) -> u64 {
  if @free.alus == 0 { return @wait_for_unit(sequence, woken, holdup, :alus) }
  @free.alus -= 1
  @leave_station(sequence, holdup, alu_latency)
  if address == @guesses[@place(sequence)].next { return woken }
  next = @row_for(address)
  @recover(sequence, next)
  0
}

inline fn Core.issue_store<n>(
  edit self,
  sequence: Int,
  woken: u64,
  holdup: Holdup,
  address: Int,
) -> u64 {
  if @free.memory_ports == 0 {
    return @wait_for_unit(sequence, woken, holdup, :memory_ports)
  }

  @take_port(sequence)
  @leave_station(sequence, holdup, alu_latency)
  if 0 <= address < @memory_size {
    @stores.set_address(@entries[@place(sequence)].older_stores, address)
  } else {
    @stores.set_address(@entries[@place(sequence)].older_stores, none)
    @entries[@place(sequence)].kind = :bad_access
  }

  // The loads that were waiting for its address can issue in the same cycle.
  [near, next] = @entries[@place(sequence)].dependents
  @wake_ups_ahead[@booking(sequence, @now())] |= next
  woken | near
}

inline fn Core.take_port<n>(edit self, sequence: Int) {
  @free.memory_ports -= 1
  @last_served = sequence
}

// Most loads are clear of the stores, and want a line that has just been used.
inline fn Core.issue_load<n>(
  edit self,
  sequence: Int,
  woken: u64,
  holdup: Holdup,
  address: Int,
) -> u64 {
  if @free.memory_ports == 0 {
    return @wait_for_unit(sequence, woken, holdup, :memory_ports)
  }

  if @word_at(address) is some(word)
      and @stores.is_plainly_clear(address, @entries[@place(sequence)].older_stores)
      and @cache.is_plain_hit(address, @now()) {
    @complete_load(sequence, holdup, word)
  } else {
    @try_any_load(sequence, holdup, address)
  }

  woken
}

fn Core.try_any_load<n>(edit self, sequence: Int, holdup: Holdup, address: Int) {
  proved require @is_sound() and @is_in_station(sequence) and @entry(sequence).kind is :load
  proved require address == @registers[@entry(sequence).left].value +% @entry(sequence).constant
  claim @follows(old self) and @renamed <= old @renamed
  claim @has_tried(old self, sequence)

  word = @word_at(address) else {
    @take_port(sequence)
    @complete_with_fault(sequence, holdup, :bad_access)
    return
  }

  match @stores.origin_of(address, before: @entries[@place(sequence)].older_stores) {
    :not_known_yet(store) => @park_behind_store(sequence, holdup, unannounced + store)
    :register(source) if @registers[source].ready_at > @now() => {
      @park_behind_store(sequence, holdup, @registers[source].ready_at)
    }
    :register(source) => @complete_load(sequence, holdup, @registers[source].value)
    :memory => match @cache.access(address, @now()) {
      none => @park_for_miss_slot(sequence, holdup)
      some(access) if access.wait == 0 => @complete_load(sequence, holdup, word)
      some(access) => @complete_miss(sequence, holdup, word, access)
    }
  }
}

// Returns none if the address is outside memory.
inline fn Core.word_at<n>(self, address: Int) -> Int? {
  if address >= @read_only.size {
    @memory.get(address - @read_only.size)
  } else {
    @read_only.get(address)
  }
}

inline fn Core.complete_load<n>(edit self, sequence: Int, holdup: Holdup, value: Int) {
  @take_port(sequence)
  @settled_at = @now() + load_latency
  @complete(sequence, holdup, value, load_latency)
}

// Its register stays unannounced until the cycle in which the value comes.
inline fn Core.complete_miss<n>(
  edit self,
  sequence: Int,
  holdup: Holdup,
  value: Int,
  access: Access,
) {
  delayed = @delay_by_miss(sequence, holdup, access)
  latency = load_latency + access.wait
  @take_port(sequence)
  @leave_station(sequence, delayed, latency)
  @announce_later(sequence, @now() + latency)
  target = @entries[@place(sequence)].target
  if target == 0 { return }

  edit register = @registers[target]
  register = PhysicalRegister { ..register, value, holdup: delayed, producer: sequence }
}

// A fault only counts if its instruction comes to retire. Either way its dependents are discarded,
// but until then they run on a value of 0.
fn Core.complete_with_fault<n>(edit self, sequence: Int, holdup: Holdup, kind: Kind) {
  @entries[@place(sequence)].kind = kind
  @complete(sequence, holdup, 0, alu_latency)
}

// Issues an instruction, writes its result, and books those that wait for it.
inline fn Core.complete<n>(edit self, sequence: Int, holdup: Holdup, value: Int, latency: Int) {
  ready_at = @now() + latency
  @leave_station(sequence, holdup, latency)
  target = @entries[@place(sequence)].target
  if target == 0 { return }

  @registers[target] = PhysicalRegister { value, ready_at, holdup, producer: sequence }
  @wake_dependents(sequence, ready_at)
}

inline fn Core.leave_station<n>(edit self, sequence: Int, holdup: Holdup, latency: Int) {
  now = @now()
  @stations_end += 1
  @active_at = now
  edit entry = @entries[@place(sequence)]
  entry.state = :gone
  entry.holdup = holdup
  entry.since = now
  entry.done_at = now + latency
}
