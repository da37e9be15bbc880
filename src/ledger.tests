import ./helpers { at }

fn arrival(second: Int) -> Arrival {
  Arrival { checkpoint: "10k", reading: Reading { time: at(second), bib: 7 }, received: at(0) }
}

fn numbers(feed: [Entry]) -> List<Int> { feed.map(entry => entry.number) }

test "readings come out in time order, and ties in the order that they arrived" {
  var ledger = Ledger.new()
  for second in [5, 3, 5, 9, 3] { expect ledger.admit(arrival(second), none) is none }
  expect numbers(ledger.publish(at(2))) == []
  expect numbers(ledger.publish(at(5))) == [2, 5, 1, 3]
  expect numbers(ledger.publish(at(9))) == [4]
}

test "a reading is only too late if it's before the feed's last one" {
  var ledger = Ledger.new()
  _ = ledger.admit(arrival(5), none)
  _ = ledger.publish(at(100))
  expect ledger.admit(arrival(4), none) is some(Late { reason: :too_late, .. })
  expect ledger.admit(arrival(5), none) is none
  expect ledger.admit(arrival(6), :clock_ahead) is some(Late { reason: :clock_ahead, .. })
  expect numbers(ledger.publish(at(100))) == [3]
}

type Second = Int where 0 <= it <= 9
type Step = admit(Second, LateReason?) | publish(Second)

test "every reading comes out once, and the feed is in order" (steps: List<Step>) {
  var ledger = Ledger.new(), feed = List<Entry>(), late = List<Entry>()
  for step in steps {
    match step {
      :admit(second, refusal) => if ledger.admit(arrival(second), refusal) is some(refused) {
        late.push(refused.entry)
      }
      :publish(second) => feed.append(ledger.publish(at(second)))
    }
  }

  feed.append(ledger.publish(at(9)))
  admitted = steps.count(step => step is :admit(_, _))
  expect numbers(feed + late).sorted() == List.filled_by(admitted, i => i + 1)
  expect feed.map(entry => (entry.time(), entry.number)).is_sorted()
}
