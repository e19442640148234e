// The plain core, which the tests hold the tuned one to, cycle for cycle and slot for slot. It's a
// slow, direct model of all the machine's rules, including stale lines, the end of a ping and how a
// cycle's blame is split. A change to those rules goes here first.
//
// It has its own decoder, renamer, cache and predictor. Keep them apart from the tuned core's,
// however alike they look, or one slip would change both.
import ../isa {
  Condition, Ending, Fault, Instruction, Operation, Outcome, Playback, Program, Register,
}
import ../ledger { Blame, Cause, Ledger }
import ../machine { Machine }
import ./core { Simulation, Speculation }

// The out-of-order core.
//
// Instructions get consecutive sequence numbers as they're fetched, and stay in one place in a ring
// until they retire. Those from `retired` to `renamed` are the reorder buffer, and those from there
// to `fetched` are still in the front end.

// These are in cycles. A multiplier can start a product every cycle, but a division ties it up.
const fetch_latency = 4
const alu_latency = 1
const multiply_latency = 3
const divide_latency = 12
const load_latency = 3

// This stands for a cycle that isn't known yet.
const not_yet = Int.max_value()

type Entry {
  op: MicroOp,
  address: Int,
  guessed_next: Int? = none,                  // Fetch went on from this address.
  checkpoint: Checkpoint = Checkpoint.new(),  // This is from just before it was fetched.
  is_taken: Bool = false,

  // The first cycle in which it could be renamed, and after that, in which it could issue.
  ready_at: Int,
  done_at: Int = not_yet,
  fault: Fault? = none,

  sources: [Physical; 2] = [0, 0],
  target: Physical = 0,
  unknown_sources: Int = 0,  // This counts the sources whose producers haven't issued.
  next_waiters: [Waiter?; 2] = [none, none],

  older_stores: Size = 0,            // For a store, this is also its own number in the store queue.
  is_clear_of_stores: Bool = false,  // For a load, no older store in the queue has its address.

  holdup: Holdup = no_holdup,
  blocked_since: Int? = none,  // From this cycle on, its holdup's cause has kept it from issuing.
  miss: Miss? = none,
}

// A source of an instruction in a reservation station. Those that wait for one physical register
// are in a linked list, youngest first.
type Waiter { sequence: Size, source: u8 }

// A value is written when its producer issues, and can be read from `ready_at` on.
type PhysicalRegister {
  value: Int = 0,
  ready_at: Int = 0,
  holdup: Holdup = no_holdup,
  first_waiter: Waiter? = none,
}

type Core {
  machine: Machine,
  code: List<MicroOp>,
  memory: List<Int>,
  max_instructions: Int,
  ledger: Ledger,
  ending: Ending? = none,

  entries: List<Entry>,
  retired: Size = 0,
  renamed: Size = 0,
  fetched: Size = 0,

  fetch_address: Int? = 0,  // It's none once fetch has come to the end of its path.
  predictor: Predictor,
  is_refilling: Bool = false,  // Nothing has been renamed since the last recovery.
  speculation: Speculation = Speculation {},

  renamer: Renamer,
  rename_holdup: Holdup = Holdup { cause: :fetch, limit: 0 },  // Why rename last fell short.
  registers: List<PhysicalRegister>,
  stations_used: Size = 0,
  ready: ReadySet,         // This has the stations' instructions that have no unknown sources.
  next_issue_at: Int = 0,  // Nothing can issue before this cycle, so there's no need to look.
  multipliers_free_at: List<Int>,
  stores: StoreQueue,
  cache: Cache,

  playback: Playback?,
  recording_words: Size,
  ping: Size = 0,  // The run's ping that the oldest instruction belongs to.
}

// Runs a program until it halts, faults or has retired `max_instructions`.
pub fn run(
  machine: Machine,
  program: Program,
  max_instructions: Int = Int.max_value(),
) -> Simulation {
  var core = Core.new(machine, program, max_instructions)
  while core.is_running() { core.step() }
  core.finish()
}

// Runs a whole survey, and returns each ping's cycles.
pub fn ping_cycles(machine: Machine, program: Program) -> List<Int> {
  pings = program.playback?.pings else panic("that program isn't a survey")
  var core = Core.new(machine, program, Int.max_value()), cycles = List.filled(pings, 0)
  while core.is_running() {
    // A cycle belongs to the first ping that hadn't ended before it, or else to the last ping.
    cycles[min(core.ping, pings - 1)] += 1
    core.step()
  }

  cycles
}

// Runs a whole survey, and returns how many instructions each ping has. The first also has those
// that come before the loop.
pub fn ping_lengths(program: Program) -> List<Int> {
  if program.playback is none { panic("that program isn't a survey") }

  // At a width of one, nothing retires after a ping's last instruction in the same cycle.
  var core = Core.new(Machine.parse("tiny,memory_latency=1"), program, Int.max_value())
  var lengths = List<Int>(), start = 0
  while core.is_running() {
    core.step()
    if core.ping > lengths.size {
      lengths.push(core.retired - start)
      start = core.retired
    }
  }

  lengths
}

fn Core.new(machine: Machine, program: Program, max_instructions: Int) -> Core {
  most_in_flight = machine.size(:reorder_buffer) + front_end_capacity(machine)
  place_count = max(1 << (most_in_flight - 1).bit_width(), 64)
  Core {
    machine,
    code: program.code.map(decode),
    memory: program.memory,
    max_instructions,
    ledger: Ledger.new(machine.size(:width)),
    entries: List.filled(place_count, Entry {
      op: MicroOp { kind: :halt },
      address: 0,
      ready_at: 0,
    }),
    predictor: Predictor.new(machine.size(:predictor)),
    renamer: Renamer.new(machine.size(:registers)),
    registers: List.filled(machine.size(:registers), PhysicalRegister {}),
    ready: ReadySet.new(place_count),
    multipliers_free_at: List.filled(machine.size(:multipliers), 0),
    stores: StoreQueue.new(machine.size(:store_queue)),
    cache: Cache.new(
      machine.size(:cache_kb),
      machine.size(:miss_slots),
      machine.size(:memory_latency),
    ),
    playback: program.playback,
    recording_words: program.read_only_words,
  }
}

fn Core.is_running(self) -> Bool { @ending is none and @retired < @max_instructions }

// Simulates one cycle. The stages go last to first, so an instruction moves on by one at most.
fn Core.step(edit self) {
  retired_before = @retired
  blame = @retire()
  retired_now = @retired - retired_before
  allowance = @allowance()
  if @is_running() {
    @issue()
    @rename()
    @fetch()
  }

  @ledger.record_cycle(retired_now, blame)
  if allowance is some(delay) { expect @ledger.charged_to(delay.cause) <= delay.limit }
}

// What's left of the oldest instruction's delay is all that its cause can be charged in this cycle,
// unless another rule of blame has a claim on that cause.
fn Core.allowance(self) -> Holdup? {
  oldest = @entries[@place(@retired)]
  cause = oldest.holdup.cause
  is_on_its_way = @retired < @renamed and oldest.done_at > @now() and oldest.blocked_since is none
  is_missing = oldest.miss is some(miss) and miss.cause == cause and @now() <= miss.last_cycle
  if not @is_running() or not is_on_its_way or is_missing or cause is :dependency { return none }
  Holdup { cause, limit: max(oldest.holdup.limit, @ledger.charged_to(cause)) }
}

fn Core.finish(take self) -> Simulation {
  @discard_from(@retired)
  if @renamer.in_flight != 0 { panic("a physical register was never given back") }

  var registers = [0; isa.register_count]
  for index, edit value in registers { value = @registers[@renamer.lookup(Register(index))].value }
  ending = @ending else :reached_limit
  Simulation {
    outcome: Outcome { ending, instructions: @retired, registers, memory: take @memory },
    ledger: @ledger,
    speculation: @speculation,
  }
}

// The ledger is the only clock, so no cycle can pass without being accounted for.
fn Core.now(self) -> Size { @ledger.cycles }

fn Core.place(self, sequence: Size) -> Int { sequence & (@entries.size - 1) }

// The front end, which fetches along the guessed path, and starts again after a wrong guess.

// This is enough to keep rename busy, with one cycle's worth to spare.
fn front_end_capacity(machine: Machine) -> Int { machine.size(:width) * (fetch_latency + 1) }

fn Core.fetch(edit self) {
  room = front_end_capacity(@machine) - (@fetched - @renamed)
  for _ in 0..min(@machine.size(:width), room) {
    address = @fetch_address else return
    op = @code.get(address) else MicroOp { kind: :outside_code }
    checkpoint = @predictor.checkpoint
    guessed_next = @guess_next(op, address)
    ready_at = @now() + fetch_latency
    @entries[@place(@fetched)] = Entry { op, address, guessed_next, checkpoint, ready_at }
    @fetched += 1
    @fetch_address = guessed_next

    // One cycle's instructions have to be consecutive.
    if guessed_next is none or guessed_next != address + 1 { return }
  }
}

fn Core.guess_next(edit self, op: MicroOp, address: Int) -> Int? {
  match op.kind {
    :compute(_) | :load | :store => address + 1
    :branch(_) => {
      is_taken = @predictor.guesses_taken(address)
      @predictor.follow_branch(is_taken)
      if is_taken { op.constant } else { address + 1 }
    }
    :jump => op.constant
    :call => {
      @predictor.follow_call(address + 1)
      op.constant
    }
    :return_to => @predictor.follow_return()
    :halt | :outside_code => none
  }
}

// Discards all that came after a branch or a return that was guessed wrong, and fetches from
// `next`.
fn Core.recover(edit self, sequence: Size, next: Int) {
  @speculation.recoveries += 1
  discarded = @renamed - (sequence + 1)
  @speculation.discarded += discarded
  @rename_holdup.add(:misprediction, discarded, @ledger)
  @discard_from(sequence + 1)
  @fetch_address = next
  @is_refilling = true

  entry = @entries[@place(sequence)]
  @predictor.rewind(entry.checkpoint)
  if entry.op.kind is :return_to {
    _ = @predictor.follow_return()
  } else {
    @predictor.follow_branch(entry.is_taken)
  }
}

// Says why the front end has nothing to rename.
fn Core.front_end_cause(self) -> Cause {
  if @is_refilling { :misprediction } else { :fetch }
}

// Moves instructions, in order, from the front end into the reorder buffer and the reservation
// stations, and takes them out again if they're discarded.

fn Core.rename(edit self) {
  width = @machine.size(:width)
  for count in 0..width {
    if @rename_obstacle() is some(cause) {
      @rename_holdup.add(cause, width - count, @ledger)
      return
    }

    @rename_next()
  }
}

// Says why the next instruction can't be renamed in this cycle, if it can't.
fn Core.rename_obstacle(self) -> Cause? {
  entry = @entries[@place(@renamed)]
  if @renamed == @fetched or entry.ready_at > @now() { return @front_end_cause() }
  if @renamed - @retired == @machine.size(:reorder_buffer) { return :reorder_buffer }
  if @stations_used == @machine.size(:stations) { return :stations }
  if entry.op.target != isa.zero and not @renamer.has_free() { return :registers }
  if entry.op.kind is :store and @stores.is_full() { return :store_queue }
  none
}

fn Core.rename_next(edit self) {
  sequence = @renamed
  next_cycle = @now() + 1
  edit entry = @entries[@place(sequence)]
  entry.ready_at = next_cycle
  entry.holdup = @rename_holdup
  entry.sources = [@renamer.lookup(entry.op.left), @renamer.lookup(entry.op.right)]
  for source in 0..entry.op.issue_source_count() {
    edit register = @registers[entry.sources[source]]
    if register.ready_at == not_yet {
      entry.next_waiters[source] = register.first_waiter
      register.first_waiter = Waiter { sequence, source: u8(source) }
      entry.unknown_sources += 1
    } else {
      entry.wait_for(register)
    }
  }

  if entry.op.target != isa.zero {
    entry.target = @renamer.rename(entry.op.target)
    @registers[entry.target].ready_at = not_yet
  }

  entry.older_stores = @stores.end
  if entry.op.kind is :store { @stores.push(entry.sources[1]) }
  if entry.unknown_sources == 0 {
    @ready.add(sequence)
    @next_issue_at = min(@next_issue_at, entry.ready_at)
  }

  @stations_used += 1
  @renamed += 1
  @is_refilling = false
}

// The source that comes last decides when an instruction can issue, and so what held it up.
fn Entry.wait_for(edit self, register: PhysicalRegister) {
  if register.ready_at > @ready_at {
    @ready_at = register.ready_at
    @holdup = register.holdup
  }
}

// Discards this instruction and all that are younger.
fn Core.discard_from(edit self, first: Size) {
  while @renamed > first { @undo_rename() }
  @fetched = first
}

// The youngest instruction is at the head of each list that it waits in, so it's easy to take out.
fn Core.undo_rename(edit self) {
  @renamed -= 1
  entry = @entries[@place(@renamed)]
  if entry.op.target != isa.zero { @renamer.undo_newest() }
  if entry.op.kind is :store { @stores.remove_newest() }
  if entry.done_at != not_yet { return }

  @stations_used -= 1
  @ready.remove(@renamed)
  for source in reverse 0..entry.op.issue_source_count() {
    edit register = @registers[entry.sources[source]]
    if register.ready_at == not_yet { register.first_waiter = entry.next_waiters[source] }
  }
}

// Issues instructions from the reservation stations to the units, oldest first.
//
// An instruction's result and its latency are both known when it issues, so its dependents are
// told then which cycle to wait for, and nothing has to happen when it completes.

// What's left of the units that are all free again each cycle.
type FreeUnits { alus: Int, memory_ports: Int }

// The obstacle lasts at least until the cycle `until`, unless an older instruction issues.
type Obstacle { cause: Cause, until: Int }

// An instruction only ever clears the way for younger ones, which the same pass comes to later. So
// a pass learns when the next could be of use, and a long miss isn't spent searching a full window.
fn Core.issue(edit self) {
  if @now() < @next_issue_at { return }
  @next_issue_at = not_yet
  var free = FreeUnits { alus: @machine.size(:alus), memory_ports: @machine.size(:memory_ports) }
  var from = @retired
  while @ready.first_in(from, @renamed) is some(sequence) {
    from = sequence + 1
    place = @place(sequence)
    if @entries[place].ready_at > @now() {
      @next_issue_at = min(@next_issue_at, @entries[place].ready_at)
    } else if @try_issue(sequence, edit free) is some(obstacle) {
      @entries[place].block(obstacle.cause, @ledger)
      @next_issue_at = min(@next_issue_at, obstacle.until)
    }
  }
}

fn Core.busy(self, units: Cause) -> Obstacle { Obstacle { cause: units, until: @now() + 1 } }

// Issues an instruction whose sources are ready, or else returns what's in its way.
fn Core.try_issue(edit self, sequence: Size, edit free: FreeUnits) -> Obstacle? {
  match @entries[@place(sequence)].op.kind {
    :compute(:multiply) => {
      if not @take_multiplier(1) { return @busy(:multipliers) }
      @issue_compute(sequence, :multiply, multiply_latency)
    }
    :compute(:divide) => {
      if not @take_multiplier(divide_latency) { return @busy(:multipliers) }
      @issue_compute(sequence, :divide, divide_latency)
    }
    :compute(operation) => {
      if not free.take_alu() { return @busy(:alus) }
      @issue_compute(sequence, operation, alu_latency)
    }
    :load => {
      if free.memory_ports == 0 { return @busy(:memory_ports) }
      if @try_issue_load(sequence) is some(obstacle) { return obstacle }
      free.memory_ports -= 1
    }
    :store => {
      if free.memory_ports == 0 { return @busy(:memory_ports) }
      @issue_store(sequence)
      free.memory_ports -= 1
    }
    :branch(condition) => {
      if not free.take_alu() { return @busy(:alus) }
      @issue_branch(sequence, condition)
    }
    :return_to => {
      if not free.take_alu() { return @busy(:alus) }
      @resolve(sequence, @source_value(@entries[@place(sequence)], 0))
    }

    // The front end has already done all that these need, so they take no unit.
    :call => @complete(sequence, @entries[@place(sequence)].address + 1, alu_latency)
    :jump | :halt => @complete(sequence, 0, alu_latency)
    :outside_code => @complete_with_fault(sequence, :bad_code_address)
  }

  none
}

fn FreeUnits.take_alu(edit self) -> Bool {
  if @alus == 0 { return false }
  @alus -= 1
  true
}

fn Core.take_multiplier(edit self, cycles: Int) -> Bool {
  now = @now()
  unit = @multipliers_free_at.find_where(free_at => free_at <= now) else return false
  @multipliers_free_at[unit] = now + cycles
  true
}

fn Core.issue_compute(edit self, sequence: Size, operation: Operation, latency: Int) {
  entry = @entries[@place(sequence)]
  right = @source_value(entry, 1) +% entry.op.constant
  match compute(operation, @source_value(entry, 0), right) {
    some(value) => @complete(sequence, value, latency)
    none => @complete_with_fault(sequence, :division_by_zero)
  }
}

fn Core.try_issue_load(edit self, sequence: Size) -> Obstacle? {
  entry = @entries[@place(sequence)]
  address = @data_address(entry)
  if not 0 <= address < @memory.size {
    @complete_with_fault(sequence, :bad_data_address)
    return none
  }

  origin = if entry.is_clear_of_stores {
    Origin.memory
  } else {
    @stores.origin_of(address, before: entry.older_stores)
  }

  match origin {
    :not_known_yet => return Obstacle { cause: :store_order, until: not_yet }
    :register(source) => {
      until = @registers[source].ready_at
      if until > @now() { return Obstacle { cause: :store_order, until } }
      @complete(sequence, @registers[source].value, load_latency)
    }
    :memory => {
      access = @cache.access(address, @now()) else {
        @entries[@place(sequence)].is_clear_of_stores = true
        return Obstacle { cause: :miss_slots, until: @cache.slot_free_at() }
      }

      if access.wait > 0 { @delay_by_miss(sequence, access) }
      @complete(sequence, @memory[address], load_latency + access.wait)
    }
  }

  none
}

fn Core.issue_store(edit self, sequence: Size) {
  entry = @entries[@place(sequence)]
  address = @data_address(entry)
  @stores.set_address(entry.older_stores, address)
  if 0 <= address < @memory.size {
    @complete(sequence, 0, alu_latency)
  } else {
    @complete_with_fault(sequence, :bad_data_address)
  }
}

fn Core.data_address(self, entry: Entry) -> Int { @source_value(entry, 0) +% entry.op.constant }

fn Core.issue_branch(edit self, sequence: Size, condition: Condition) {
  entry = @entries[@place(sequence)]
  is_taken = is_taken(condition, @source_value(entry, 0), @source_value(entry, 1))
  next = if is_taken { entry.op.constant } else { entry.address + 1 }
  @entries[@place(sequence)].is_taken = is_taken
  @resolve(sequence, next)
}

// Completes a branch or a return, now that the next instruction's address is known.
fn Core.resolve(edit self, sequence: Size, next: Int) {
  @complete(sequence, 0, alu_latency)
  if @entries[@place(sequence)].guessed_next != next { @recover(sequence, next) }
}

fn Core.source_value(self, entry: Entry, source: Int) -> Int {
  @registers[entry.sources[source]].value
}

// A fault only counts if its instruction comes to retire. Either way its dependents are discarded,
// so it doesn't matter what value they get.
fn Core.complete_with_fault(edit self, sequence: Size, fault: Fault) {
  @entries[@place(sequence)].fault = fault
  @complete(sequence, 0, alu_latency)
}

// Frees an instruction's station, writes its result, and tells those that wait for it.
fn Core.complete(edit self, sequence: Size, value: Int, latency: Int) {
  done_at = @now() + latency
  @ready.remove(sequence)
  @stations_used -= 1
  edit entry = @entries[@place(sequence)]
  entry.done_at = done_at
  entry.unblock(@ledger)
  if entry.op.target == isa.zero { return }

  written = PhysicalRegister { value, ready_at: done_at, holdup: entry.holdup }
  var next = replace(edit @registers[entry.target], written).first_waiter
  while next is some(waiter) {
    edit dependent = @entries[@place(waiter.sequence)]
    dependent.wait_for(written)
    dependent.unknown_sources -= 1
    if dependent.unknown_sources == 0 { @ready.add(waiter.sequence) }
    next = dependent.next_waiters[waiter.source]
  }
}

// Retires finished instructions in order. Only here does anything become permanent.

// Returns the blame for any slots that are left over.
fn Core.retire(edit self) -> Blame {
  for _ in 0..@machine.size(:width) {
    if not @is_running() { break }
    if @try_retire() is some(blame) { return blame }
  }

  Blame.all_on(:finished)
}

// Retires the oldest instruction, or else returns why it can't.
fn Core.try_retire(edit self) -> Blame? {
  entry = @entries[@place(@retired)]
  if @retired == @renamed or entry.done_at > @now() { return @blame_for_stall() }
  if entry.fault is some(fault) {
    @ending = :faulted(fault, entry.address)
    return Blame.all_on(:finished)
  }

  match entry.op.kind {
    :store => {
      // Its sources still hold their values, since only a younger instruction can free them. A
      // store that misses takes a slot to bring its line in, but doesn't wait for the line.
      address = @data_address(entry)
      if @cache.access(address, @now()) is none { return Blame.all_on(:miss_slots) }
      @memory[address] = @source_value(entry, 1)
      @stores.remove_oldest()
    }
    :branch(_) => @predictor.train(entry.address, entry.checkpoint, entry.is_taken)
    :halt => @ending = :halted
    :compute(_) | :load | :jump | :call | :return_to | :outside_code => {}
  }

  if @playback is some(playback) and entry.address == playback.end_branch { @end_ping(playback) }
  if entry.op.target != isa.zero { @renamer.retire_oldest() }
  @retired += 1
  none
}

// If the run will play this ping again, its words of the recording go stale.
fn Core.end_ping(edit self, playback: Playback) {
  next_playing = @ping + playback.recorded_pings
  if next_playing < playback.pings {
    position = @ping % playback.recorded_pings
    words = @recording_words / playback.recorded_pings
    for address in position * words..(position + 1) * words { @cache.make_stale(address) }
  }

  @ping += 1
}

// Decides which cause an unused retirement slot is charged to.
//
// The oldest instruction is what blocks retirement, but by then it's usually just executing, and
// the reason that it's late lies in the past. So each instruction carries the last thing that held
// it up, and passes that on to those that wait for its result. A holdup can only be charged as many
// slots as it cost, or one early delay would take the blame for a whole long chain.

// It's used up once the ledger has charged `limit` slots to its cause.
type Holdup { cause: Cause, limit: Int }

type Miss { cause: Cause, last_cycle: Int }

const no_holdup = Holdup { cause: :dependency, limit: 0 }

fn Holdup.is_used_up(self, ledger: Ledger) -> Bool { ledger.charged_to(@cause) >= @limit }

// Records a delay. It adds to an earlier one with the same cause, and replaces any other.
fn Holdup.add(edit self, cause: Cause, lost_slots: Int, ledger: Ledger) {
  is_continued = cause == @cause and not @is_used_up(ledger)
  @limit = lost_slots + if is_continued { @limit } else { ledger.charged_to(cause) }
  @cause = cause
}

// Notes that an instruction with all its sources can't issue. The cost is added when that ends.
fn Entry.block(edit self, cause: Cause, ledger: Ledger) {
  if @blocked_since is not none and @holdup.cause == cause { return }
  @holdup.add(cause, 0, ledger)
  @blocked_since = ledger.cycles
}

fn Entry.unblock(edit self, ledger: Ledger) {
  if @blocked_since.take() is some(since) {
    @holdup.limit += (ledger.cycles - since) * ledger.width
  }
}

// A load that had to wait for a miss slot would be further on if it hadn't, so that stays first.
fn Core.delay_by_miss(edit self, sequence: Size, access: Access) {
  cause: Cause = if access.hits_if_doubled { :cache_size } else { :memory_latency }
  miss = Miss { cause, last_cycle: @now() + access.wait }
  edit entry = @entries[@place(sequence)]
  entry.miss = miss
  entry.unblock(@ledger)
  if entry.holdup.cause != :miss_slots {
    entry.holdup.add(cause, access.wait * @ledger.width, @ledger)
  }
}

// Says why the oldest instruction hasn't finished, or why there's none.
fn Core.blame_for_stall(self) -> Blame {
  if @retired == @renamed { return Blame.all_on(@rename_holdup.cause) }
  oldest = @entries[@place(@retired)]
  if oldest.blocked_since is not none { return Blame.all_on(oldest.holdup.cause) }

  var rest = Cause.dependency
  if oldest.miss is some(miss) and @now() <= miss.last_cycle { rest = miss.cause }
  if oldest.holdup.is_used_up(@ledger) { return Blame.all_on(rest) }
  cost_left = oldest.holdup.limit - @ledger.charged_to(oldest.holdup.cause)
  Blame { first: oldest.holdup.cause, most: cost_left, rest }
}

// Instructions in the one shape that the pipeline handles, and the arithmetic of its units.

// `outside_code` is what fetch finds at an address that has no instruction.
type Kind =
  | compute(Operation)
  | load
  | store
  | branch(Condition)
  | jump
  | call
  | return_to
  | halt
  | outside_code

// A register that the instruction doesn't use is register 0. An operation's second operand is the
// sum of `right` and `constant`. In a branch, a jump or a call, `constant` is the destination.
data MicroOp {
  kind: Kind,
  target: Register = isa.zero,
  left: Register = isa.zero,
  right: Register = isa.zero,
  constant: Int = 0,
}

// Counts the sources that it needs in order to issue. A store only works out its address then, so
// that younger loads don't have to wait for its value.
fn MicroOp.issue_source_count(self) -> Int {
  if @kind is :store { 1 } else { 2 }
}

fn decode(instruction: Instruction) -> MicroOp {
  match instruction {
    :compute(operation, target, left, :register(right)) => {
      MicroOp { kind: :compute(operation), target, left, right }
    }
    :compute(operation, target, left, :constant(constant)) => {
      MicroOp { kind: :compute(operation), target, left, constant }
    }
    :load(target, base, offset) => MicroOp { kind: :load, target, left: base, constant: offset }
    :store(source, base, offset) => {
      MicroOp { kind: :store, left: base, right: source, constant: offset }
    }
    :branch(condition, left, right, to) => {
      MicroOp { kind: :branch(condition), left, right, constant: to }
    }
    :jump(to) => MicroOp { kind: :jump, constant: to }
    :call(link, to) => MicroOp { kind: :call, target: link, constant: to }
    :return_to(link) => MicroOp { kind: :return_to, left: link }
    :halt => MicroOp { kind: :halt }
  }
}

// Returns none for a division by zero.
fn compute(operation: Operation, left: Int, right: Int) -> Int? {
  match operation {
    :add => left +% right
    :subtract => left -% right
    :bit_and => left & right
    :bit_or => left | right
    :bit_xor => left ^ right
    :shift_left => left <<% (right & 63)
    :shift_right => left >> (right & 63)
    :less_than => Int(left < right)
    :multiply => left *% right
    :divide => if right == -1 { 0 -% left } else { left.checked_div(right) }
  }
}

fn is_taken(condition: Condition, left: Int, right: Int) -> Bool {
  match condition {
    :equal => left == right
    :not_equal => left != right
    :less => left < right
    :at_least => left >= right
  }
}

// A set of instructions in flight, by sequence number, that can be searched oldest first. It's a
// ring of bits, so its members have to be less than `capacity` apart.

type ReadySet { words: List<u64> }

fn ReadySet.new(capacity: Size) -> ReadySet {
  require capacity >= 64, capacity.is_power_of_two()

  ReadySet { words: List.filled(capacity / 64, u64(0)) }
}

fn ReadySet.add(edit self, sequence: Size) { @words[@word_index(sequence)] |= bit(sequence) }

fn ReadySet.remove(edit self, sequence: Size) { @words[@word_index(sequence)] &= ~bit(sequence) }

// Returns the first member that's at least `from`, and less than `end`.
fn ReadySet.first_in(self, from: Size, end: Size) -> Size? {
  var at = from
  while at < end {
    rest_of_word = @words[@word_index(at)] >> (at % 64)
    if rest_of_word != 0 {
      found = at + rest_of_word.trailing_zeros()
      return if found < end { found } else { none }
    }

    at += 64 - at % 64
  }

  none
}

fn ReadySet.word_index(self, sequence: Size) -> Int { (sequence / 64) & (@words.size - 1) }

fn bit(sequence: Size) -> u64 { u64(1) << (sequence % 64) }

// The stores that have been renamed and haven't retired, in program order. Memory isn't written
// until a store retires, so a load has to look here first.

// `source` is the register that has the value to store, or will have.
type Store { address: Int? = none, source: Physical = 0 }

// Stores are numbered in order, and those from `oldest` to `end` are in the queue.
type StoreQueue { capacity: Size, ring: List<Store>, oldest: Size = 0, end: Size = 0 }

// Where a load's value has to come from.
type Origin = memory | register(Physical) | not_known_yet

fn StoreQueue.new(capacity: Size) -> StoreQueue {
  StoreQueue { capacity, ring: List.filled(1 << capacity.bit_width(), Store {}) }
}

fn StoreQueue.size(self) -> Size { @end - @oldest }

fn StoreQueue.is_full(self) -> Bool { @size() == @capacity }

fn StoreQueue.push(edit self, source: Physical) {
  require not @is_full()

  @ring[@place(@end)] = Store { source }
  @end += 1
}

fn StoreQueue.set_address(edit self, number: Size, address: Int) {
  require @oldest <= number < @end

  @ring[@place(number)].address = address
}

fn StoreQueue.remove_oldest(edit self) {
  require @size() > 0

  @oldest += 1
}

fn StoreQueue.remove_newest(edit self) {
  require @size() > 0

  @end -= 1
}

// Looks for the last store to this address, among those whose numbers are less than `before`. A
// load never guesses, so a store whose address isn't known yet stops the search.
fn StoreQueue.origin_of(self, address: Int, before: Size) -> Origin {
  for number in reverse @oldest..before {
    store = @ring[@place(number)]
    if store.address is none { return :not_known_yet }
    if store.address == address { return :register(store.source) }
  }

  :memory
}

fn StoreQueue.place(self, number: Size) -> Int { number & (@ring.size - 1) }

type Physical = Int where 0 <= it < 1 << 16

type Renamer {
  places: List<Physical>,   // The map comes first, and the rest is the ring.
  targets: List<Register>,  // This says which register each held one was displaced from.

  // The ring holds `in_flight` registers from `oldest` on, and the rest of it is free.
  oldest: Size,
  in_flight: Size,
}

// At first, each register is mapped to the physical one with the same number.
fn Renamer.new(physical_count: Int) -> Renamer {
  require isa.register_count < physical_count <= 1 << 16

  Renamer {
    places: List.filled_by(physical_count, index => Physical(index)),
    targets: List.filled(physical_count - isa.register_count, isa.zero),
    oldest: 0,
    in_flight: 0,
  }
}

fn Renamer.lookup(self, register: Register) -> Physical { @places[Int(register)] }

fn Renamer.has_free(self) -> Bool { @in_flight < @targets.size }

// Gives the target a free physical register, and holds on to its old one.
fn Renamer.rename(edit self, target: Register) -> Physical {
  require @has_free()

  slot = @slot(@in_flight)
  @places.swap(Int(target), isa.register_count + slot)
  @targets[slot] = target
  @in_flight += 1
  @lookup(target)
}

// Frees the registers that the oldest renames displaced.
fn Renamer.retire_oldest(edit self, count: Size = 1) {
  require count <= @in_flight

  @oldest = @slot(count)
  @in_flight -= count
}

// Takes back the newest rename, and frees the register that it handed out.
fn Renamer.undo_newest(edit self) {
  require @in_flight > 0

  slot = @slot(@in_flight - 1)
  @places.swap(Int(@targets[slot]), isa.register_count + slot)
  @in_flight -= 1
}

fn Renamer.slot(self, age: Size) -> Size {
  ahead = @oldest + age
  if ahead < @targets.size { ahead } else { ahead - @targets.size }
}

// The timing of the data cache. It holds no data, so it can't change what a program computes.
//
// It's four-way set associative, with lines of eight words, and evicts the line that was used
// longest ago. A miss takes one of a few slots until its line arrives.

const ways = 4
const words_per_line = 8
const bytes_per_word = 8

// A way that was never filled has no line's number.
type Line { number: Int = -1, arrives_at: Int = 0, is_stale: Bool = false }

fn Line.serves(self, number: Int) -> Bool { @number == number and not @is_stale }

// In a set, the line that was used last comes first.
type Ways = [Line; ways]

type Cache {
  sets: List<Ways>,
  doubled_sets: List<Ways>,  // This follows what a cache of twice the size would hold.
  memory_latency: Int,

  // Every miss takes as long as any other, so the slots come free in the order they were taken.
  slots_free_at: List<Int>,
  next_slot: Size,
}

// `wait` is how many cycles it will be until the word is in the cache, which is 0 for a hit.
// `hits_if_doubled` says whether it would be 0 in a cache of twice the size.
data Access { wait: Int, hits_if_doubled: Bool }

fn Cache.new(kilobytes: Size, miss_slots: Size, memory_latency: Int) -> Cache {
  require kilobytes >= 1, miss_slots >= 1

  set_count = kilobytes * 1024 / (ways * words_per_line * bytes_per_word)
  Cache {
    sets: List.filled(set_count, [Line {}; ways]),
    doubled_sets: List.filled(2 * set_count, [Line {}; ways]),
    memory_latency,
    slots_free_at: List.filled(miss_slots, 0),
    next_slot: 0,
  }
}

// Returns the first cycle in which a new miss can start.
fn Cache.slot_free_at(self) -> Int { @slots_free_at[@next_slot] }

// Returns none, and changes nothing, if it would be a new miss and no slot is free.
fn Cache.access(edit self, address: Size, now: Int) -> Access? {
  number = address / words_per_line
  has_free_slot = @slot_free_at() <= now
  edit set = @sets[number % @sets.size]
  is_hit = set.any(line => line.serves(number))
  if not is_hit and not has_free_slot { return none }

  edit doubled = @doubled_sets[number % @doubled_sets.size]
  if not move_to_front(edit doubled, number) { doubled[0].arrives_at = now + @memory_latency }
  if not move_to_front(edit set, number) {
    set[0].arrives_at = now + @memory_latency
    @slots_free_at[@next_slot] = set[0].arrives_at
    @next_slot = (@next_slot + 1) % @slots_free_at.size
  }

  Access { wait: max(set[0].arrives_at - now, 0), hits_if_doubled: doubled[0].arrives_at <= now }
}

// The word's line stays where it is, in both caches, whether or not it has arrived.
fn Cache.make_stale(edit self, address: Size) {
  number = address / words_per_line
  for edit line in @sets[number % @sets.size] {
    if line.number == number { line.is_stale = true }
  }

  for edit line in @doubled_sets[number % @doubled_sets.size] {
    if line.number == number { line.is_stale = true }
  }
}

// Makes this line the set's first, evicting its last if need be, and says if it was already there.
fn move_to_front(edit set: Ways, number: Int) -> Bool {
  found = set.find_where(line => line.serves(number))
  if found is none { set[ways - 1] = Line { number } }
  for later in reverse 1..(found else ways - 1) + 1 { set.swap(later - 1, later) }
  found is not none
}

// Guesses where branches and returns go. A branch's address and the latest branches' directions
// choose a two-bit counter, and returns come from a small stack of recent calls.

const return_stack_size = 32

type Counter = u8 where it <= 3
const weakly_taken: Counter = 2

// The state that follows guesses, and so has to be rewound after a wrong one.
type Checkpoint { history: Size, return_top: Size }

fn Checkpoint.new() -> Checkpoint { Checkpoint { history: 0, return_top: 0 } }

type Predictor {
  counters: List<Counter>,
  history_bits: Size,
  returns: [Int; return_stack_size],
  checkpoint: Checkpoint,
}

fn Predictor.new(counter_count: Size) -> Predictor {
  require counter_count >= 1

  Predictor {
    counters: List.filled(counter_count, weakly_taken),
    history_bits: counter_count.bit_width() / 2,  // The other half of an index is the address.
    returns: [0; return_stack_size],
    checkpoint: Checkpoint.new(),
  }
}

fn Predictor.guesses_taken(self, address: Size) -> Bool {
  @counters[@index(address, @checkpoint)] >= weakly_taken
}

// Adds a branch to the history, as soon as fetch follows it one way or the other.
fn Predictor.follow_branch(edit self, taken: Bool) {
  @checkpoint.history = (2 * @checkpoint.history + Int(taken)) & ((1 << @history_bits) - 1)
}

// The stack wraps around, so deep calls overwrite its oldest addresses.
fn Predictor.follow_call(edit self, return_address: Int) {
  @checkpoint.return_top = (@checkpoint.return_top + 1) % return_stack_size
  @returns[@checkpoint.return_top] = return_address
}

// Returns the address that it guesses.
fn Predictor.follow_return(edit self) -> Int {
  guess = @returns[@checkpoint.return_top]
  @checkpoint.return_top = (@checkpoint.return_top - 1).floor_mod(return_stack_size)
  guess
}

// As in real hardware, this doesn't bring back a return address that a wrong path overwrote.
fn Predictor.rewind(edit self, checkpoint: Checkpoint) { @checkpoint = checkpoint }

// Learns from a branch that has retired. `checkpoint` is from just before it was fetched.
fn Predictor.train(edit self, address: Size, checkpoint: Checkpoint, taken: Bool) {
  edit counter = @counters[@index(address, checkpoint)]
  if taken and counter < 3 { counter += 1 }
  if not taken and counter > 0 { counter -= 1 }
}

fn Predictor.index(self, address: Size, checkpoint: Checkpoint) -> Int {
  ((address << @history_bits) + checkpoint.history) % @counters.size
}

// The plainest way to issue: look at every ready instruction, and every older store, in every
// cycle.
pub fn run_without_shortcuts(
  machine: Machine,
  program: Program,
  max_instructions: Int,
) -> Simulation {
  var core = Core.new(machine, program, max_instructions)
  while core.is_running() {
    core.next_issue_at = 0
    for sequence in core.retired..core.renamed {
      core.entries[core.place(sequence)].is_clear_of_stores = false
    }

    core.step()
  }

  core.finish()
}

type Offset = Int where 0 <= it < 128

test "the ready set finds its oldest member, wherever the ring wraps" (
  start: u16,
  added: List<Offset>,
  removed: List<Offset>,
  from: Offset,
  end: Offset,
) {
  var set = ReadySet.new(128)
  for offset in added { set.add(start + offset) }
  for offset in removed { set.remove(start + offset) }
  oldest = added.filter(offset => from <= offset < end and not removed.has(offset)).min()
  expect set.first_in(start + from, start + end) == oldest.map(offset => start + offset)
}
