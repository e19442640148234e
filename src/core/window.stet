// What's proved of the reorder buffer between one stage and the next. None of this is compiled.
part of core

// Each stage can rely on this, and has to keep it true.
spec fn Core.is_sound<n>(self) -> Bool { @is_sound_up_to(@renamed) }

// The reorder buffer ends at `end`, which is ahead of `renamed` while rename is at work.
spec fn Core.is_sound_up_to<n>(self, end: Int) -> Bool {
  @is_in_order(end) and @holds_its_renames(end) and @registers[0].value == 0
}

// Only an instruction that's in the reorder buffer can issue, and it can't retire until it has.
spec fn Core.is_in_order<n>(self, end: Int) -> Bool {
  0 <= @retired <= end <= @retired + @buffer_size
    and @buffer_size + block_size <= n
    and every entry in @entries { entry.is_well_formed() }
    and every unused in end..@retired + n { @entry(unused).state is :gone }
}

// The last three are what lets retire and issue skip a field that its kind doesn't use.
spec fn Entry.is_well_formed<n>(self) -> Bool {
  (@state is :gone or @done_at == not_yet)
    and (@kind is not :store | :branch | :halt or @target == 0)
    and (not @kind.has_one_source() or @right == 0)
    and (@kind is not :add or @constant == 0)
}

spec fn Core.entry<n>(self, sequence: Int) -> Entry<n> { @entries[sequence.floor_mod(n)] }

// The renames in flight are just those of the instructions in the reorder buffer, in their order.
// So each is retired or undone once, as its instruction leaves.
spec fn Core.holds_its_renames<n>(self, end: Int) -> Bool {
  @renamer.renames.map(rename => rename.physical) == results_of(@targets(), @retired, end)
}

// A stage has left it sound, and has forgotten no shortage.
spec fn Core.follows<n>(self, earlier: Core<n>) -> Bool {
  @is_sound()
    and every cause, was_lacking in earlier.has_lacked { @has_lacked[cause] or not was_lacking }
}

spec fn Core.is_in_station<n>(self, sequence: Int) -> Bool {
  @retired <= sequence < @renamed and @entry(sequence).state is not :gone
}

// It has the same instructions in its reorder buffer, with the same registers.
spec fn Core.has_window_of<n>(self, earlier: Core<n>) -> Bool {
  @retired == earlier.retired
    and @renamed == earlier.renamed
    and @buffer_size == earlier.buffer_size
    and identical(@renamer, earlier.renamer)
    and @targets() == earlier.targets()
}

spec fn Core.targets<n>(self) -> [Int] { @entries.map(entry => Int(entry.target)) }

// The physical registers that these instructions were given. `targets` is a ring.
spec fn results_of(targets: [Int], from: Int, to: Int) -> [Int] {
  decreases to - from

  if to <= from or targets.is_empty() { return [] }
  target = targets[(to - 1).floor_mod(targets.size)]
  results_of(targets, from, to - 1) + if target == 0 { [] } else { [target] }
}

proof fn results_split(targets: [Int], from: Int, middle: Int, to: Int) {
  require from <= middle <= to
  decreases to - middle
  claim results_of(targets, from, to)
    == results_of(targets, from, middle) + results_of(targets, middle, to)

  if middle < to { results_split(targets, from, middle, to - 1) }
}

proof fn results_agree(targets: [Int], others: [Int], from: Int, to: Int) {
  require targets.size == others.size, targets.size > 0
  require every sequence in from..to {
    targets[sequence.floor_mod(targets.size)] == others[sequence.floor_mod(targets.size)]
  }

  decreases to - from
  claim results_of(targets, from, to) == results_of(others, from, to)

  if from < to { results_agree(targets, others, from, to - 1) }
}

proof fn results_differ(renames: [Rename], targets: [Int], from: Int, to: Int) {
  require targets.size > 0, renames.map(rename => rename.physical) == results_of(targets, from, to)
  require every age, rename in renames {
    every older in 0..age { renames[older].physical != rename.physical }
  }

  claim every younger in from..to {
    every older in from..younger {
      target = targets[older.floor_mod(targets.size)]
      target == 0 or target != targets[younger.floor_mod(targets.size)]
    }
  } by {
    results_split(targets, from, older + 1, younger)
    results_split(targets, from, younger + 1, to)
  }
}
