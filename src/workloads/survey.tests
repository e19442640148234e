import ../interpreter

test "a long run goes around the recording again" {
  var code = Builder.new()
  visits = code.zeros(recorded_pings)
  each_ping(edit code, recorded_pings + 2, (edit body) => {
    body.load(1, ping, visits)
    body.increase(1, 1)
    body.store(1, ping, visits)
  })

  outcome = interpreter.run(code.finish())
  expect outcome.ending == :halted
  expect outcome.memory == List.filled_by(recorded_pings, at => if at < 2 { 2 } else { 1 })
}
