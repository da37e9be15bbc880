import ./helpers { at, now_at, test_options }

fn Pace.read(edit self, checkpoint: Size, time: Int, arrives: Int) {
  @hear(checkpoint, at(time), now_at(arrives))
  @start_wait(at(time), now_at(arrives))
}

fn Pace.allows(edit self, time: Int, now: Int) -> Bool { at(time) <= @horizon(now_at(now)) }

fn two_checkpoints() -> Pace {
  Pace.new(test_options.wait, test_options.max_lag, 2, now_at(0))
}

test "a reading goes as soon as the other checkpoint has passed it" {
  var pace = two_checkpoints()
  pace.read(0, time: 5, arrives: 5)
  pace.read(1, time: 4, arrives: 5)
  expect pace.allows(4, now: 5) and not pace.allows(5, now: 5)
  pace.read(1, time: 6, arrives: 6)
  expect pace.allows(5, now: 6)
}

test "a quiet checkpoint holds a reading for one wait" {
  var pace = two_checkpoints()
  pace.read(0, time: 100, arrives: 100)
  expect not pace.allows(100, now: 109) and pace.allows(100, now: 110)
}

test "a backlog's wait starts when it arrives" {
  var pace = two_checkpoints()
  for time in [1, 2] { pace.read(0, time, arrives: 100) }
  expect not pace.allows(1, now: 109) and pace.allows(2, now: 110)
}

test "a fast clock's wait starts when its time comes" {
  var pace = two_checkpoints()
  pace.read(0, time: 115, arrives: 100)
  expect not pace.allows(115, now: 124) and pace.allows(115, now: 125)
}

test "a checkpoint that's sending but behind holds a reading longer, and not forever" {
  var pace = two_checkpoints()
  pace.read(0, time: 100, arrives: 100)
  for now in 100..=130 {
    pace.read(1, time: now - 1000, arrives: now)
    expect pace.allows(100, now) == (now == 130)
  }
}

test "setting the date forward doesn't shorten a wait" {
  var pace = two_checkpoints()
  pace.read(0, time: 100, arrives: 100)
  expect pace.horizon(Now { ..now_at(101), wall: at(5000) }) < at(100)
}
