import ../interpreter

test "it filters each ping, and finds the echo that's hidden in the noise" {
  outcome = interpreter.run(program(3))
  heard = recording()
  third_ping = heard[2 * samples_per_ping..3 * samples_per_ping]
  filtered = List.filled_by(outputs_per_ping, at => {
    List.filled_by(pulse.size, tap => third_ping[at + tap] * pulse[tap]).sum()
  })

  echoes =
    List.filled_by(survey.recorded_pings, ping => if ping < 3 { echo_position(ping) } else { 0 })
  expect outcome.ending == :halted
  expect outcome.memory == heard + filtered + echoes
}
