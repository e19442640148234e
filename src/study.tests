import ./builder { Builder }
import ./core/plain
import ./workloads/survey { least_ping_length, recorded_pings }

// Says what's wrong, if one of the program's pings is too short.
fn short_ping_complaint(program: Program) -> Text? {
  lengths = plain.ping_lengths(program)
  at = try lengths.find_where(length => length < least_ping_length)
  "ping {at + 1} has {lengths[at]} instructions, and needs at least {least_ping_length}, or a deep "
    + "window could start its next playing early and serve that from this one's cache lines"
}

// A program may do less in its second lap, as the grid does once its map is filled.
test "every listed program's pings are too long to be served by their earlier playing" {
  set_time_limit(120s)
  workload = each(Workload.all)
  if short_ping_complaint(workload.program(2 * recorded_pings)) is some(complaint) {
    panic("{workload.name}: {complaint}")
  }
}

// Its pings have the least length, apart from the third, which has `length` instructions.
fn with_third_ping_of(length: Int) -> Program {
  var code = Builder.new()
  survey.each_ping(edit code, 4, (edit body) => {
    done = body.label()
    body.set(1, 2)
    for _ in 5..length { body.set(2, 0) }
    body.branch(:equal, survey.ping, 1, done)
    for _ in length..least_ping_length { body.set(2, 0) }
    body.place(done)
  })

  code.finish()
}

test "one short ping is enough for a complaint, which says why" {
  expect short_ping_complaint(with_third_ping_of(517)) is none
  length = each(15, 516)
  complaint = short_ping_complaint(with_third_ping_of(length)) else panic("it wasn't noticed")
  expect complaint.starts_with(
    "ping 3 has {length} instructions, and needs at least 517, or a deep"
  )
}
