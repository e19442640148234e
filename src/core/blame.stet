// Decides which cause an unused retirement slot is charged to.
//
// The oldest instruction is what blocks retirement, but by then it's usually just executing, and
// the reason that it's late lies in the past. So each instruction carries the last thing that held
// it up, and passes that on to those that wait for its result. A holdup can only be charged as many
// slots as it cost, or one early delay would take the blame for a whole long chain.
part of core

// It's used up once the ledger has charged `limit` slots to its cause.
type Holdup { cause: Cause, limit: Int }

type Miss { cause: Cause, last_cycle: Int }

const no_holdup = Holdup { cause: :dependency, limit: 0 }

fn Holdup.is_used_up(self, ledger: Ledger) -> Bool { ledger.charged_to(@cause) >= @limit }

// Records a delay. It adds to an earlier one with the same cause, and replaces any other.
fn Holdup.add(edit self, cause: Cause, lost_slots: Int, ledger: Ledger) {
  is_continued = cause == @cause and not @is_used_up(ledger)
  @limit = lost_slots + if is_continued { @limit } else { ledger.charged_to(cause) }
  @cause = cause
}

// Notes that an instruction with all its sources can't issue. The cost is added when that ends.
fn Entry.block(edit self, cause: Cause, ledger: Ledger) {
  if @blocked_since is not none and @holdup.cause == cause { return }
  @holdup.add(cause, 0, ledger)
  @blocked_since = ledger.cycles
}

fn Entry.unblock(edit self, ledger: Ledger) {
  if @blocked_since.take() is some(since) {
    @holdup.limit += (ledger.cycles - since) * ledger.width
  }
}

// A load that had to wait for a miss slot would be further on if it hadn't, so that stays first.
fn Core.delay_by_miss(edit self, sequence: Size, access: Access) {
  cause: Cause = if access.hits_if_doubled { :cache_size } else { :memory_latency }
  miss = Miss { cause, last_cycle: @now() + access.wait }
  edit entry = @entries[@slot(sequence)]
  entry.miss = miss
  entry.unblock(@ledger)
  if entry.holdup.cause != :miss_slots {
    entry.holdup.add(cause, access.wait * @ledger.width, @ledger)
  }
}

// Says why the oldest instruction hasn't finished, or why there's none.
fn Core.cause_of_stall(self) -> Cause {
  if @retired == @renamed { return @rename_holdup.cause }
  oldest = @entries[@slot(@retired)]
  if oldest.blocked_since is not none or not oldest.holdup.is_used_up(@ledger) {
    return oldest.holdup.cause
  }

  if oldest.miss is some(miss) and @now() <= miss.last_cycle { miss.cause } else { :dependency }
}
