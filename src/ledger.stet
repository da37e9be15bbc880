// Numbers the readings, holds them, and gives each one out once: to the feed, in time order, or as
// late. It doesn't decide when to publish, so its claims hold whatever the clocks do.
import ./announced { Announced, is_repeat_of }
import ./clocks { Clocks, Correction, Tolerance }
import ./lines { Reading }
import ./spans { Span }

pub data Arrival {
  checkpoint: Text,
  reading: Reading,
  received: Moment,
  stamp: Moment? = none,  // the time that was sent, if a correction changed it on arrival
}

pub fn Arrival.time_sent(self) -> Moment { @stamp else @reading.time }

// The readings of a race are numbered from 1, in the order that they arrived.
pub data Entry { number: Int, arrival: Arrival }

pub fn Entry.time(self) -> Moment { @arrival.reading.time }

pub type LateReason =
  | too_late
  | clock_ahead
  | clock_behind
  | still_ahead  // Its time was believed, but hadn't come yet when the race was finished.
  | repeat       // Its turn came, but the feed already had that crossing.

pub data Late { entry: Entry, reason: LateReason }

// The readings whose turn has come. A reading's turn is when it stops being held, to be announced
// or judged a repeat.
pub data Turns { feed: List<Entry> = [], repeats: List<Late> = [] }

pub type Ledger {
  pub readonly count: Int = 0,
  pub readonly published: Moment? = none,  // the time of the feed's last reading
  pub readonly held: Heap<Entry> = Heap(),
  pub readonly clocks: Clocks = Clocks.new(),  // kept here so that a replay restores them too
  pub readonly once_within: Span? = none,      // the latest run's
  pub readonly announced: Announced = Announced.new(),
}
  claim is_heap(@held.items(), comes_before)
  claim every entry in @held.items() { not @has_moved_past(entry.time()) }
  claim every line in @announced.lines { @published is some(last) and line.time() <= last }

pub fn Ledger.new() -> Ledger { Ledger {} }

pub fn Ledger.add_checkpoints(edit self, names: [Text]) { @clocks.add_checkpoints(names) }
pub fn Ledger.correct(edit self, take correction: Correction) { @clocks.correct(correction) }
pub fn Ledger.set_once_within(edit self, span: Span?) { @once_within = span }

pub fn Ledger.set_tolerance(edit self, tolerance: Tolerance) {
  @clocks.set_tolerance(tolerance, from: @count + 1)
}

// Readings with the same time stay in the order that they arrived.
fn comes_before(a: Entry, b: Entry) -> Bool {
  a.time() < b.time() or (a.time() == b.time() and a.number < b.number)
}

pub fn Ledger.has_moved_past(self, time: Moment) -> Bool {
  @published is some(last) and time < last
}

// Holds the reading for the feed, or else returns it as late.
pub fn Ledger.admit(edit self, take arrival: Arrival, clock_fault: LateReason?) -> Late? {
  claim @count == old @count + 1 and @published == old @published
  claim (result is not none)
    == (clock_fault is not none or (@published is some(last) and (old arrival).reading.time < last))
  claim if result is some(late) {
    late.entry == Entry { number: @count, arrival: old arrival }
      and late.reason == (clock_fault else :too_late)
      and identical(@held, old @held)
  } else {
    is_permutation(
      @held.items(),
      (old @held).items() + [Entry { number: @count, arrival: old arrival }],
    )
  }

  @count += 1
  entry = Entry { number: @count, arrival }
  if clock_fault is some(reason) { return Late { entry, reason } }
  if @has_moved_past(entry.time()) { return Late { entry, reason: :too_late } }
  @held.push(entry, comes_before)
  none
}

// Gives every held reading up to and including that time its turn. A repeat doesn't move the feed.
pub fn Ledger.publish(edit self, through: Moment) -> Turns {
  // No reading is lost or repeated.
  claim @count == old @count
  claim is_permutation(
    result.feed + result.repeats.map(late => late.entry) + @held.items(),
    (old @held).items(),
  )

  claim every entry in result.feed { entry.time() <= through }
  claim every late in result.repeats { late.entry.time() <= through }
  claim every entry in @held.items() { entry.time() > through }

  // Time doesn't run backward, within this part or from the last one.
  claim every i in 1..result.feed.size { result.feed[i - 1].time() <= result.feed[i].time() }
  claim if old @published is some(last) {
    every entry in result.feed { last <= entry.time() }
  }

  claim @published == if result.feed.last() is some(last) { last.time() } else { old @published }

  // With a span, no new line repeats any line before it, from this run or an earlier one.
  claim @announced.lines == old @announced.lines + result.feed and @once_within == old @once_within
  claim if @once_within is some(span) {
    every i in (old @announced).lines.size..@announced.lines.size {
      every j in 0..i {
        not is_repeat_of(@announced.lines[i], @announced.lines[j], span)
      }
    }
  }

  // A reading is only kept from the announcer if there's a span, and the feed has its crossing.
  claim every late in result.repeats {
    late.reason is :repeat
      and @once_within is some(span)
      and any line in @announced.lines { is_repeat_of(late.entry, line, span) }
  }

  var turns = Turns {}
  while @held.peek() is some(first) and first.time() <= through {
    entry = @held.pop(comes_before) else panic("the heap has a first entry")
    if @once_within is some(span) and @announced.has_within(span, entry) {
      turns.repeats.push(Late { entry, reason: :repeat })
    } else {
      @published = entry.time()
      @announced.add(entry)
      turns.feed.push(entry)
    }
  }

  turns
}

// Returns every held reading as late, without moving the feed.
pub fn Ledger.give_up(edit self) -> List<Late> {
  claim is_permutation(result.map(late => late.entry), (old @held).items()) and @held.size == 0
  claim @count == old @count and @published == old @published

  var entries = replace(edit @held, Heap()).into_list()
  entries.sort_with(comes_before)
  entries.map(entry => Late { entry, reason: :still_ahead })
}
