import ./helpers { at }
import ./spans { Span }

fn arrival(second: Int) -> Arrival {
  Arrival { checkpoint: "10k", reading: Reading { time: at(second), bib: 7 }, received: at(0) }
}

fn numbers(feed: [Entry]) -> List<Int> { feed.map(entry => entry.number) }

test "readings come out in time order, and ties in the order that they arrived" {
  var ledger = Ledger.new()
  for second in [5, 3, 5, 9, 3] { expect ledger.admit(arrival(second), none) is none }
  expect numbers(ledger.publish(at(2)).feed) == []
  expect numbers(ledger.publish(at(5)).feed) == [2, 5, 1, 3]
  expect numbers(ledger.publish(at(9)).feed) == [4]
}

test "a reading is only too late if it's before the feed's last one" {
  var ledger = Ledger.new()
  _ = ledger.admit(arrival(5), none)
  _ = ledger.publish(at(100))
  expect ledger.admit(arrival(4), none) is some(Late { reason: :too_late, .. })
  expect ledger.admit(arrival(5), none) is none
  expect ledger.admit(arrival(6), :clock_ahead) is some(Late { reason: :clock_ahead, .. })
  expect numbers(ledger.publish(at(100)).feed) == [3]
}

type Second = Int where 0 <= it <= 9
type Step = admit(Second, LateReason?) | publish(Second)

test "every reading comes out once, and the feed is in order" (steps: List<Step>) {
  var ledger = Ledger.new(), feed = List<Entry>(), late = List<Entry>()
  for step in steps {
    match step {
      :admit(second, fault) => if ledger.admit(arrival(second), fault) is some(turned_away) {
        late.push(turned_away.entry)
      }
      :publish(second) => feed.append(ledger.publish(at(second)).feed)
    }
  }

  feed.append(ledger.publish(at(9)).feed)
  admitted = steps.count(step => step is :admit(_, _))
  expect numbers(feed + late).sorted() == List.filled_by(admitted, i => i + 1)
  expect feed.map(entry => (entry.time(), entry.number)).is_sorted()
}

fn crossing(checkpoint: Str, bib: Int, after: Duration) -> Arrival {
  Arrival { checkpoint, reading: Reading { time: at(0) + after, bib }, received: at(0) }
}

// Returns the numbers of those that are announced, and of the repeats.
fn Ledger.give_turns(edit self, arrivals: [Arrival]) -> (List<Int>, List<Int>) {
  for arrived in arrivals { expect @admit(arrived, none) is none }
  turns = @publish(at(100_000))
  expect turns.repeats.all(late => late.reason is :repeat)
  (numbers(turns.feed), turns.repeats.map(late => late.entry.number))
}

fn once_within(span: Span?) -> Ledger { Ledger { once_within: span } }

test "a span counts from the announced line, and includes its end" {
  stay = [0s, 0s, 3s, 5s, 5s + 1us, 10s, 11s].map(after => crossing("10k", 7, after))
  for (span, expected) in [
    (some(5s), "([1, 5, 7], [2, 3, 4, 6])"),
    (some(0s), "([1, 3, 4, 5, 6, 7], [2])"),
    (none, "([1, 2, 3, 4, 5, 6, 7], [])"),
  ] {
    var ledger = once_within(span)
    expect "{ledger.give_turns(stay)}" == expected
  }
}

test "only the same bib at the same checkpoint is a repeat, and the earliest is announced" {
  var ledger = once_within(5s)
  expect ledger.give_turns([
    crossing("start", 7, 3s),
    crossing("start", 8, 1s),
    crossing("finish", 7, 2s),
    crossing("start", 7, 0s),
  ]) == ([4, 2, 3], [1])
}

test "a line counts whatever the span was when it was announced" {
  var ledger = once_within(each(none, some(0s)))
  expect ledger.give_turns([crossing("10k", 7, 0s), crossing("10k", 8, 1h)]) == ([1, 2], [])
  ledger.set_once_within(2h)
  expect ledger.give_turns([crossing("10k", 7, 2h)]) == ([], [3])
}

test "a repeat makes no reading too late, and a late reading makes none a repeat" {
  var ledger = once_within(5s)
  expect ledger.give_turns([crossing("10k", 7, 1s), crossing("10k", 7, 4s)]) == ([1], [2])
  expect ledger.admit(crossing("10k", 8, 0s), none) is some(Late { reason: :too_late, .. })
  expect ledger.give_turns([crossing("10k", 8, 2s)]) == ([4], [])
}
