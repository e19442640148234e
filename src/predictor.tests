// Plays a branch's pattern 50 times, and counts the wrong guesses in the last round.
fn wrong_guesses(counter_count: Size, pattern: [Bool]) -> Int {
  var predictor = Predictor.new(counter_count), wrong = 0
  for _ in 0..50 {
    wrong = 0
    for taken in pattern {
      counter = predictor.counter_for(7)
      wrong += Int(predictor.guesses_taken(counter) != taken)
      predictor.train(counter, taken)
      predictor.follow_branch(taken)
    }
  }

  wrong
}

test "one counter learns a branch's usual direction" {
  expect wrong_guesses(1, [false]) == 0
  expect wrong_guesses(1, [true, true, true, false]) == 1
}

test "more counters learn a pattern" { expect wrong_guesses(64, [true, true, true, false]) == 0 }

test "returns are guessed from the calls, even after a wrong path has returned" {
  var predictor = Predictor.new(64)
  predictor.follow_call(10)
  predictor.follow_call(20)
  before = predictor.checkpoint
  expect predictor.follow_return() == 20
  predictor.follow_branch(true)
  predictor.rewind(before)
  expect predictor.checkpoint == before
  expect predictor.follow_return() == 20 and predictor.follow_return() == 10
}
