// Chooses the size of the ring that holds a core's instructions.
//
// The size is fixed when the program is built, so that finding an instruction's place takes one
// constant mask, and no guard or pointer. That means a copy of the core's code for each size.
part of core

// A machine that fits a ring of `n` places.
type Fitted<n> { machine: Machine }
  claim places_needed(@machine) <= n

// Something to do on a core, whatever the size of its ring. It's a trait because a closure can't be
// generic in `n`. Keep clauses off its member, since the prover would then try the core at sizes
// that aren't powers of two. `Fitted` has the precondition, and each task has its own claims.
trait Task {
  type Result: Owned
  on_ring<n>(self, fitted: Fitted<n>) -> Self.Result
}

// A larger ring would give the same numbers, but takes longer to set up and fills more of the
// host's cache. So the sizes are close together where most machines are, and far apart after that:
// - 256 holds `tiny`, `small` and `medium`, 512 holds `large`, and 1,024 holds its upgrades.
// - 8,192 holds a window of a few thousand.
// - 131,072 is the least power of two that holds the largest machine that's allowed.
inline fn on_smallest_ring<T: Task>(machine: Machine, task: T) -> T.Result {
  match places_needed(machine) {
    ..=256 => task.on_ring(Fitted<256> { machine })
    ..=512 => task.on_ring(Fitted<512> { machine })
    ..=1024 => task.on_ring(Fitted<1024> { machine })
    ..=8192 => task.on_ring(Fitted<8192> { machine })
    else => task.on_ring(Fitted<131_072> { machine })
  }
}

// The oldest and the youngest in the reorder buffer mustn't come round to share a block.
fn places_needed(machine: Machine) -> Int {
  machine.size(:reorder_buffer) + max(front_end_capacity(machine), block_size)
}
