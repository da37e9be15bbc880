// What a race knows about its checkpoints' clocks, and the timekeeper's corrections to them.
import ./pace { Span }

pub type Direction = fast | slow
pub type ErrorSpan = Span where it % 1ms == 0s, "has to be a whole number of milliseconds"
pub type ReadingNumber = Int where 1 <= it

// The checkpoint's clock is that much fast or slow, in its readings numbered `from` or later.
pub data Correction {
  id: Int,  // This tells a correction that's given again from one that's only delivered again.
  checkpoint: Text,
  direction: Direction,
  span: ErrorSpan,
  from: ReadingNumber,
}

pub fn Correction.covers(self, checkpoint: Str, number: Int) -> Bool {
  @from <= number and @checkpoint == checkpoint
}

pub type Refusal = unknown_checkpoint(Text) | beyond_next_number(Int)

pub type Clocks {
  pub readonly corrections: List<Correction> = [],  // in the order that they were given
  checkpoints: List<Text> = [],                     // those that any run has named
}

pub fn Clocks.new() -> Clocks { Clocks {} }

pub fn Clocks.add_checkpoints(edit self, names: [Text]) {
  for name in names { @checkpoints.push_unique(name) }
}

// `count` is how many readings the race has.
pub fn Clocks.refusal(self, correction: Correction, count: Int) -> Refusal? {
  if not @checkpoints.has(correction.checkpoint) {
    return :unknown_checkpoint(correction.checkpoint)
  }

  if correction.from > count + 1 { :beyond_next_number(count + 1) } else { none }
}

pub fn Clocks.correct(edit self, take correction: Correction) {
  @corrections.push_unique(correction)
}

// Returns the true time of the reading with that number, which was sent with the time `stamp`.
pub fn Clocks.corrected(self, checkpoint: Str, number: Int, stamp: Moment) -> Moment {
  latest = @corrections.last_where(given => given.covers(checkpoint, number)) else return stamp
  match latest.direction {
    :fast => stamp - latest.span
    :slow => stamp + latest.span
  }
}
