// The front end, which fetches instructions and holds them until they can be renamed.
part of core

// This is enough to keep rename busy, with one cycle's worth to spare.
fn front_end_capacity(machine: Machine) -> Int { machine.size(:width) * (fetch_latency + 1) }

fn Core.fetch(edit self) {
  room = front_end_capacity(@machine) - (@fetched - @renamed)
  for _ in 0..min(@machine.size(:width), room) {
    address = @fetch_address else return
    op = @code.get(address) else MicroOp { kind: :outside_code }
    @fetch_address = if op.kind is :compute(_) { address + 1 } else { none }
    @entries[@slot(@fetched)] = Entry { op, address, ready_at: @now() + fetch_latency }
    @fetched += 1
  }
}
