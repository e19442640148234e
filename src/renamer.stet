// Maps the instruction set's registers to physical ones, and keeps track of the spare ones.
//
// The spares are in a ring. A rename swaps the next free one with the map's entry, so the ring
// then holds the displaced register, which older instructions may still read. Retiring frees that
// register where it lies, and undoing swaps it back. Nothing but swaps ever moves a register.
import ./isa { Register, register_count }

pub type Physical = Int where 0 <= it < 1 << 16

pub type Renamer {
  places: List<Physical>,   // The map comes first, and the rest is the ring.
  targets: List<Register>,  // This says which register each held one was displaced from.

  // The ring holds `in_flight` registers from `oldest` on, and the rest of it is free.
  oldest: Size,
  pub readonly in_flight: Size,
}
  claim @places.size == register_count + @targets.size and @places.size <= 1 << 16
  claim @oldest < @targets.size and @in_flight <= @targets.size

  // No physical register is lost, and none is in two places.
  claim is_permutation(@places, range_list(0, @places.size))

// At first, each register is mapped to the physical one with the same number.
pub fn Renamer.new(physical_count: Int) -> Renamer {
  require register_count < physical_count <= 1 << 16
  claim result.in_flight == 0 and result.places.size == physical_count

  Renamer {
    places: List.filled_by(physical_count, index => Physical(index)),
    targets: List.filled(physical_count - register_count, isa.zero),
    oldest: 0,
    in_flight: 0,
  }
}

pub fn Renamer.lookup(self, register: Register) -> Physical { @places[Int(register)] }

pub fn Renamer.has_free(self) -> Bool {
  claim result == (register_count + @in_flight < @places.size)

  @in_flight < @targets.size
}

// Gives the target a free physical register, and holds on to its old one.
pub fn Renamer.rename(edit self, target: Register) -> Physical {
  require @has_free()

  // The register that's handed out wasn't in use.
  claim every register: Register { (old self).lookup(register) != result }
  claim every age in 0..old @in_flight { (old self).held(age).physical != result }

  claim every register: Register {
    @lookup(register) == if register == target { result } else { (old self).lookup(register) }
  }

  claim @in_flight == old @in_flight + 1 and @places.size == old @places.size
  claim @held(old @in_flight) == Held { target, physical: (old self).lookup(target) }
  claim every age in 0..old @in_flight { @held(age) == (old self).held(age) }

  slot = @slot(@in_flight)
  @places.swap(Int(target), register_count + slot)
  @targets[slot] = target
  @in_flight += 1
  @lookup(target)
}

// Frees the registers that the oldest renames displaced.
pub fn Renamer.retire_oldest(edit self, count: Size = 1) {
  require count <= @in_flight
  claim @places == old @places
  claim @in_flight == old @in_flight - count and @places.size == old @places.size
  claim every age in 0..@in_flight { @held(age) == (old self).held(age + count) }

  @oldest = @slot(count)
  @in_flight -= count
}

// Takes back the newest rename, and frees the register that it handed out.
pub fn Renamer.undo_newest(edit self) {
  require @in_flight > 0
  claim every register: Register {
    newest = (old self).held(@in_flight)
    @lookup(register)
      == if register == newest.target { newest.physical } else { (old self).lookup(register) }
  }

  claim @in_flight == old @in_flight - 1 and @places.size == old @places.size
  claim every age in 0..@in_flight { @held(age) == (old self).held(age) }

  slot = @slot(@in_flight - 1)
  @places.swap(Int(@targets[slot]), register_count + slot)
  @in_flight -= 1
}

fn Renamer.slot(self, age: Size) -> Size {
  ahead = @oldest + age
  if ahead < @targets.size { ahead } else { ahead - @targets.size }
}

spec data Held { target: Register, physical: Int }

// What a rename in flight displaced, where the oldest has age 0.
spec fn Renamer.held(self, age: Int) -> Held {
  slot = (@oldest + age) % @targets.size
  Held { target: @targets[slot], physical: @places[register_count + slot] }
}
