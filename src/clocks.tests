import ./helpers { at, correction, test_options }

test "a clock is wrong only beyond the limits" {
  expect test_options.tolerance().clock_fault(at(15), at(0)) is none
  expect test_options.tolerance().clock_fault(at(15) + 1us, at(0)) == :clock_ahead
  expect test_options.tolerance().clock_fault(at(-3600), at(0)) is none
  expect test_options.tolerance().clock_fault(at(-3600) - 1us, at(0)) == :clock_behind
}

fn clocks_with(corrections: [Correction]) -> Clocks {
  var clocks = Clocks.new()
  clocks.add_checkpoints(["start", "finish"])
  clocks.add_checkpoints(["start"])
  for given in corrections { clocks.correct(given) }
  clocks
}

// What the finish's readings #3 and #4 are corrected to, if both were stamped at the gun.
fn third_and_fourth(corrections: [Correction]) -> List<Moment> {
  [3, 4].map(number => clocks_with(corrections).corrected("finish", number, at(0)))
}

test "only the latest correction that covers a reading applies" {
  fast = correction("finish", 8s)
  slow = correction("finish", -1h, from: 4)
  expect third_and_fourth([slow]) == [at(0), at(3600)]
  expect third_and_fourth([fast, slow]) == [at(-8), at(3600)]
  expect third_and_fourth([slow, fast]) == [at(-8), at(-8)]
  expect third_and_fourth([fast, slow, correction("finish", 0s)]) == [at(0), at(0)]
  expect third_and_fourth([fast, correction("start", 1h)]) == [at(-8), at(-8)]
}

test "a correction that's delivered twice counts once, and one that's given twice counts twice" {
  given = correction("finish", 8s)
  again = correction("finish", 8s, id: 1)
  expect clocks_with([given, given, again]).corrections == [given, again]
}

test "a correction needs a checkpoint that some run has named, and a number up to the next" {
  clocks = clocks_with([])
  expect clocks.refusal(correction("finish", 8s, from: 5), count: 4) is none
  expect clocks.refusal(correction("finish", 8s, from: 6), count: 4) == :beyond_next_number(5)
  expect clocks.refusal(correction("half", 8s), count: 4) == :unknown_checkpoint("half")
}
