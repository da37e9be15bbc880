// Events for the journal, and the output that may be written once they're in it. A running merger,
// `finish` and a replay all get their output from here, so these claims cover every line.
import ./events { Event, Output, continues_feed, copies }
import ./ledger { Arrival, Entry, Ledger }

// `before` and `after` are the ledger on each side of the events.
pub type Batch {
  pub readonly events: List<Event> = [],
  pub readonly output: Output = Output {},
  pub readonly before: ProofOnly<Ledger>,
  pub readonly after: ProofOnly<Ledger>,
}
  // Each reading that was held or has arrived is now in the feed, late or held, once.
  claim @after.count == @before.count + arrivals(@events).size
  claim every entry: Entry {
    copies(entry, @after, @output)
      == @before.held.items().count_of(entry)
        + if is_among(entry, arrivals(@events), @before.count) { 1 } else { 0 }
  }

  // Time doesn't run backward.
  claim continues_feed(@before.published, @output.feed, @after.published)

  // Repeats are judged by just the lines that the feed has been given.
  claim @after.announced.lines == @before.announced.lines + @output.feed

  // The output depends on nothing that a replay wouldn't have.
  claim replayed(@before, @events) is some(outcome)
    and identical(outcome.ledger, @after)
    and identical(outcome.output, @output)

pub fn Batch.new(ledger: Ledger) -> Batch {
  Batch { before: proof_only(ledger), after: proof_only(ledger) }
}

pub fn Batch.record(edit self, take event: Event, edit ledger: Ledger) {
  proved require identical(ledger, @after)
  claim identical(ledger, @after) and identical(@before, old @before)
  claim identical(@events, old @events + [old event])

  event.apply(edit ledger, edit @output)
  @events.push(event)
  @after = proof_only(ledger)
}

// Records each of these events, which may be new or may have been read back from the journal.
pub fn Batch.of(take history: List<Event>, edit ledger: Ledger) -> Batch {
  claim identical(result.events, old history)
  claim identical(result.before, old ledger) and identical(result.after, ledger)

  var batch = Batch.new(ledger)
  for event in take history { batch.record(event, edit ledger) }
  batch
}

// A replay gives the lines that the run gave, and leaves the same readings held for the next batch.
pub proof fn replay_gives_the_same(run: Batch, replay: Batch) {
  require identical(replay.before, run.before) and identical(replay.events, run.events)
  claim identical(replay.output, run.output) and identical(replay.after, run.after)
}

spec fn arrivals(history: [Event]) -> [Arrival] {
  last = history.last() else return []
  arrivals(history[..history.size - 1]) + if last is :reading(arrival, _) { [arrival] } else { [] }
}

// The entry is one of these arrivals, with its own number. Their numbers follow `count`.
spec fn is_among(entry: Entry, arrived: [Arrival], count: Int) -> Bool {
  count < entry.number <= count + arrived.size
    and arrived[entry.number - count - 1] == entry.arrival
}

data Outcome { ledger: Ledger, output: Output }

spec fn replayed(start: Ledger, history: [Event]) -> Outcome? {
  last = history.last() else return Outcome { ledger: start, output: Output {} }
  applied(try replayed(start, history[..history.size - 1]), last)
}

// This is only for claims, which can't call a function that edits. To them it's none if it panics.
fn applied(outcome: Outcome, event: Event) -> Outcome? {
  var next = copy outcome
  event.apply(edit next.ledger, edit next.output)
  next
}
