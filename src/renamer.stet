// Maps the instruction set's registers to physical ones, and keeps track of the spare ones.
//
// The spares are in a ring. A rename swaps the next free one with the map's entry, so the ring
// then holds the displaced register, which older instructions may still read. Retiring frees that
// register where it lies, and undoing swaps it back. Nothing but swaps ever moves a register.
import ./isa { Register, register_count }

pub type Physical<n> = u16 where it < n

pub spec data Rename { target: Register, physical: Int, displaced: Int }

// It has room for `n` physical registers, of which it uses those up to `last`.
pub type Renamer<n> {
  places: [Physical<n>; n],  // The map comes first, and the ring is the rest, up to `last`.
  targets: [Register; n],    // This says which register each held one was displaced from.
  last: Physical<n>,
  spare_count: u16,

  // The ring holds the `in_flight` registers before `next`, and the rest of it is free.
  next: Physical<n>,
  pub readonly in_flight: u16,
  pub readonly renames: ProofOnly<List<Rename>>,  // These are the ones in flight, oldest first.
}
  claim @last + 1 == register_count + @spare_count
  claim register_count <= @next <= @last and @in_flight <= @spare_count

  // No physical register is lost, and none is in two places.
  claim every physical in 0..=@last { @places[..=@last].count(each => each == physical) == 1 }
  claim every place in 0..=@last {
    @places[place] <= @last and every other in 0..place { @places[other] != @places[place] }
  }

  // The ring holds what the renames in flight displaced.
  claim @renames.size == @in_flight
  claim every age, rename in @renames {
    @held(age).target == rename.target and @held(age).physical == rename.displaced
  }

  // Register 0 is never renamed.
  claim @places[0] == 0 and every rename in @renames { rename.target != isa.zero }

  // What a rename gave stays mapped until the next rename of that register, which displaces it.
  claim every age, rename in @renames {
    if is_untouched(@renames, rename.target, age + 1, @renames.size) {
      @places[Int(rename.target)] == rename.physical
    }
  }
  claim every age, rename in @renames {
    every next in age + 1..@renames.size {
      if @renames[next].target == rename.target
          and is_untouched(@renames, rename.target, age + 1, next) {
        @renames[next].displaced == rename.physical
      }
    }
  }

  // So no two renames in flight gave the same physical register.
  claim every age, rename in @renames {
    every older in 0..age { @renames[older].physical != rename.physical }
  }

// At first, each register is mapped to the physical one with the same number.
pub inline fn Renamer.new<n>(physical_count: Int) -> Renamer<n> {
  require register_count < physical_count <= min(n, 1 << 16)
  claim result.in_flight == 0 and result.size() == physical_count

  var places: [Physical<n>; n] = [0; n]
  for index in 0..physical_count { places[index] = Physical<n>(index) }
  Renamer {
    places,
    targets: [isa.zero; n],
    last: Physical<n>(physical_count - 1),
    spare_count: u16(physical_count - register_count),
    next: register_count,
    in_flight: 0,
    renames: proof_only([]),
  }
}

pub inline fn Renamer.lookup<n>(self, register: Register) -> Physical<n> { @places[Int(register)] }

pub inline fn Renamer.has_free<n>(self) -> Bool {
  claim result == (register_count + @in_flight < @size())

  @in_flight < @spare_count
}

// Gives the target a free physical register, and holds on to its old one.
pub inline fn Renamer.rename<n>(edit self, target: Register) -> Physical<n> {
  require @has_free()
  proved require target != isa.zero

  // The register that's handed out wasn't in use.
  claim every register: Register { (old self).lookup(register) != result }
  claim every age in 0..old @in_flight { (old self).held(age).physical != result }
  claim @renames
    == old @renames + [Rename { target, physical: result, displaced: (old self).lookup(target) }]

  claim every register: Register {
    @lookup(register) == if register == target { result } else { (old self).lookup(register) }
  }

  claim @in_flight == old @in_flight + 1 and @size() == (old self).size()
  claim @held(old @in_flight) == Held { target, physical: (old self).lookup(target) }
  claim every age in 0..old @in_flight { @held(age) == (old self).held(age) }

  place = @next
  physical = @places[place]
  prove every age, rename in @renames { rename.physical != physical } by {
    stays_in_use(@renames, age, @renames.size)
  }

  @renames = proof_only(@renames + [Rename { target, physical, displaced: @places[Int(target)] }])
  @in_flight += 1
  @next = if place < @last { place + 1 } else { register_count }
  @places.swap(Int(target), place)
  @targets[place] = target
  physical
}

// Frees the registers that the oldest renames displaced.
pub inline fn Renamer.retire_oldest<n>(edit self, count: Int = 1) {
  require 0 <= count <= @in_flight
  claim @places == old @places and @renames == (old @renames)[count..]
  claim @in_flight == old @in_flight - count and @size() == (old self).size()
  claim every age in 0..@in_flight { @held(age) == (old self).held(age + count) }

  @in_flight = u16(@in_flight - count)
  @renames = proof_only(@renames[count..])
}

// Takes back the newest rename, and frees the register that it handed out.
pub inline fn Renamer.undo_newest<n>(edit self) {
  require @in_flight > 0
  claim @renames == (old @renames)[..@in_flight]
  claim every register: Register {
    newest = (old self).held(@in_flight)
    @lookup(register)
      == if register == newest.target { newest.physical } else { (old self).lookup(register) }
  }

  claim @in_flight == old @in_flight - 1 and @size() == (old self).size()
  claim every age in 0..@in_flight { @held(age) == (old self).held(age) }

  place = if @next > register_count { @next - 1 } else { @last }
  @in_flight -= 1
  @next = place
  @places.swap(Int(@targets[place]), place)
  @renames = proof_only(@renames[..@in_flight])
}

spec fn Renamer.size<n>(self) -> Int { @last + 1 }

spec data Held { target: Register, physical: Int }

// What a rename in flight displaced, where the oldest has age 0.
spec fn Renamer.held<n>(self, age: Int) -> Held {
  behind = @next - @in_flight + age
  place = if behind < register_count { behind + @spare_count } else { behind }
  Held { target: @targets[place], physical: @places[place] }
}

// None of the renames with these ages was of this register.
spec fn is_untouched(renames: [Rename], register: Register, from: Int, to: Int) -> Bool {
  every age in from..to { renames.get(age)?.target != register }
}

// If a register is renamed again, there's a first time that it is.
proof fn stays_in_use(renames: [Rename], age: Int, to: Int) {
  require 0 <= age < to <= renames.size
  claim is_untouched(renames, renames[age].target, age + 1, to) or any next in age + 1..to {
    renames[next].target == renames[age].target
      and is_untouched(renames, renames[age].target, age + 1, next)
  }

  if to > age + 1 { stays_in_use(renames, age, to - 1) }
}
