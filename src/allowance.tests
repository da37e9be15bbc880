import ./helpers { at, now_at }
import ./lines { Reading, Scrap }

// Charges for the message until the allowance is spent, and returns how many times that was.
fn Allowance.spend(edit self, message: Message, second: Int) -> Int {
  now = now_at(second).steady
  var count = 0
  while not @is_spent(now) {
    @charge(message, now)
    count += 1
  }

  count
}

test "a checkpoint gets a burst and then a steady rate, and can't save up more than a burst" {
  reading: Message = :reading(Reading { time: at(0), bib: 1 })
  var allowance = Allowance.new(now_at(0).steady)
  expect allowance.spend(reading, second: 5000) == 500_001
  expect allowance.spend(reading, second: 5001) == 2000
}

test "a long scrap counts as several lines" {
  scrap: Message = :scrap(Scrap { reason: :unreadable, bytes: List.filled(320, u8('x')) })
  var allowance = Allowance.new(now_at(0).steady)
  expect allowance.spend(scrap, second: 0) == burst_lines / 11 + 1
}

test "heartbeats are free" {
  now = now_at(0).steady
  var allowance = Allowance.new(now)
  allowance.charge(:heartbeat(at(0)), now)
  expect allowance == Allowance.new(now)
}
