// Depth sorting: sorts each ping's depths by a recursive quicksort, and keeps the median, which a
// few false echoes can't move far. Its branches depend on the data, so they're hard to guess.
import random
import ../builder { Builder, Label }
import ../isa { Program, Register }
import ./survey { Pings, beams }

// The quicksort's arguments are the addresses of its first depth, and of the word after its last.
const first: Register = 1
const end: Register = 2
const last: Register = 3
const scan: Register = 4
const split: Register = 5
const pivot: Register = 6
const depth: Register = 7
const other: Register = 8
const stack: Register = 30

const frame_words = 3

// Its memory has the recording, the latest ping's sorted depths, each ping's median, and a stack.
pub fn program(pings: Pings) -> Program {
  var code = Builder.new()
  recording_at = code.read_only(recording())
  sorted_at = code.zeros(beams)
  medians_at = code.zeros(survey.recorded_pings)
  stack_at = code.zeros(frame_words * beams)  // Each level of calls sorts at least one depth fewer.
  quicksort = code.label()

  code.set(stack, stack_at)
  survey.each_ping(edit code, pings, (edit body) => {
    body.compute_constant(:multiply, other, survey.ping, beams)
    body.set(scan, sorted_at)
    body.set(end, sorted_at + beams)
    copy_next = body.here()
    body.load(depth, other, recording_at)
    body.store(depth, scan, 0)
    body.increase(other, 1)
    body.increase(scan, 1)
    body.branch(:less, scan, end, copy_next)

    body.set(first, sorted_at)
    body.call(quicksort)
    body.load(depth, isa.zero, sorted_at + beams / 2)
    body.store(depth, survey.ping, medians_at)
  })

  add_quicksort(edit code, quicksort)
  code.finish()
}

fn add_quicksort(edit code: Builder, quicksort: Label) {
  done = code.label()
  code.place(quicksort)
  code.compute_constant(:subtract, last, end, 1)
  code.branch(:at_least, first, last, done)
  add_partition(edit code)

  code.store(builder.link, stack, 0)
  code.store(split, stack, 1)
  code.store(end, stack, 2)
  code.increase(stack, frame_words)
  code.move(end, split)
  code.call(quicksort)

  code.load(first, stack, 1 - frame_words)
  code.increase(first, 1)
  code.load(end, stack, 2 - frame_words)
  code.call(quicksort)

  code.increase(stack, -frame_words)
  code.load(builder.link, stack, 0)
  code.place(done)
  code.return_to_caller()
}

// Moves the last depth to `split`, with the shallower ones before it and the rest after it.
fn add_partition(edit code: Builder) {
  code.load(pivot, last, 0)
  code.move(split, first)
  code.move(scan, first)

  next_depth = code.here()
  stays = code.label()
  code.load(depth, scan, 0)
  code.branch(:at_least, depth, pivot, stays)
  code.load(other, split, 0)
  code.store(depth, split, 0)
  code.store(other, scan, 0)
  code.increase(split, 1)
  code.place(stays)
  code.increase(scan, 1)
  code.branch(:less, scan, last, next_depth)

  code.load(other, split, 0)
  code.store(pivot, split, 0)
  code.store(other, last, 0)
}

// About one beam in twenty hits a fish, and reads far too shallow.
fn recording() -> List<Int> {
  var rng = random.new(2), words = List<Int>()
  for ping in 0..survey.recorded_pings {
    for beam in 0..beams {
      bottom = survey.depth_at(25 * beam, 40 * ping) + rng.between(-150, 150)
      words.push(if rng.below(20) == 0 { rng.between(100, bottom) } else { bottom })
    }
  }

  words
}
