// What a race knows about its checkpoints' clocks: the timekeeper's corrections, and how wrong each
// run let a clock be.
import bytes { Bytes }
import ./ledger { LateReason }
import ./spans { Span, span_text }

// How far a reading's time may be ahead of the merger's clock, and how far behind.
pub data Tolerance { max_ahead: Span, max_age: Span }

// An old reading may be from a backlog, so the limit on age is much wider than the other.
pub fn Tolerance.clock_fault(self, time: Moment, now: Moment) -> LateReason? {
  if time - now > @max_ahead { return :clock_ahead }
  if now - time > @max_age { return :clock_behind }
  none
}

// An early version didn't journal a run's options. These were its defaults.
const unrecorded_tolerance = Tolerance { max_ahead: 1m, max_age: 24h }

// `from` is the number that the run's first reading would get.
data RunTolerance { from: Int, tolerance: Tolerance }

pub type Direction = fast | slow
pub type ReadingNumber = Int where 1 <= it

// The checkpoint's clock is that much fast or slow, in its readings numbered `from` or later.
pub data Correction {
  id: Int,  // This tells a correction that's given again from one that's only delivered again.
  checkpoint: Text,
  direction: Direction,
  span: Span,
  from: ReadingNumber,
}

pub fn Correction.covers(self, checkpoint: Str, number: Int) -> Bool {
  claim result == (checkpoint == @checkpoint and number >= @from)

  @from <= number and @checkpoint == checkpoint
}

pub fn Correction.line(self) -> Text {
  "{@checkpoint} {@direction.name} {span_text(@span)} from #{@from}"
}

pub type Refusal = unknown_checkpoint(Text) | beyond_next_number(Int)

pub Refusal is Bytes

pub Refusal is Shown {
  fn text(self) -> LogLine {
    match self {
      :unknown_checkpoint(name) => "no run has named a checkpoint {name}"
      :beyond_next_number(next) => "--from is beyond the race's next number, {next}"
    }
  }
}

pub type Clocks {
  pub readonly corrections: List<Correction> = [],  // in the order that they were given
  checkpoints: List<Text> = [],                     // those that any run has named
  runs: List<RunTolerance> = [],
}

pub fn Clocks.new() -> Clocks { Clocks {} }

pub fn Clocks.add_checkpoints(edit self, names: [Text]) {
  for name in names { @checkpoints.push_unique(name) }
}

pub fn Clocks.set_tolerance(edit self, tolerance: Tolerance, from: Int) {
  @runs.push(RunTolerance { from, tolerance })
}

// Returns that of the run that received the reading with this number.
pub fn Clocks.tolerance(self, number: Int) -> Tolerance {
  @runs.last_where(run => run.from <= number)?.tolerance else unrecorded_tolerance
}

// `count` is how many readings the race has.
pub fn Clocks.refusal(self, correction: Correction, count: Int) -> Refusal? {
  if not @checkpoints.has(correction.checkpoint) {
    return :unknown_checkpoint(correction.checkpoint)
  }

  if correction.from > count + 1 { :beyond_next_number(count + 1) } else { none }
}

pub fn Clocks.correct(edit self, take correction: Correction) {
  @corrections.push_unique(correction)
}

// Returns the true time of the reading with that number, which was sent with the time `stamp`.
pub fn Clocks.corrected(self, checkpoint: Str, number: Int, stamp: Moment) -> Moment {
  // Only the latest correction that covers a reading applies, so they never add up.
  claim every i, given in @corrections {
    if given.covers(checkpoint, number)
        and every later in @corrections[i + 1..] { not later.covers(checkpoint, number) } {
      result == if given.direction is :fast { stamp - given.span } else { stamp + given.span }
    }
  }

  // A mistake can't move another checkpoint's reading, or one from before its number.
  claim if result != stamp {
    any given in @corrections { given.checkpoint == checkpoint and given.from <= number }
  }

  latest = @corrections.last_where(given => given.covers(checkpoint, number)) else return stamp
  match latest.direction {
    :fast => stamp - latest.span
    :slow => stamp + latest.span
  }
}
