// Judges a reading for the results: whether its clock is believed, and at what time it counts.
import /src/clocks { Clocks, Tolerance }
import /src/ledger { LateReason }
import /src/lines { Bib }

// A reading as the feed or the late file has it.
pub data Line {
  checkpoint: Text,
  number: Int,
  time: Moment,
  sent: Moment,
  received: Moment,
  late: LateReason?,
}

// A runner seen at a checkpoint. If its clock was wrong, `time` is an estimate: when the reading
// was received, which is never before the runner really passed.
pub data Sighting {
  time: Moment,
  corrected: Moment,  // what the clock said, with the correction that covers the reading now
  received: Moment,
  late: LateReason?,
  is_corrected: Bool,
}

// What's known of the race once it's over.
pub data Judge { clocks: Clocks, gun: Moment? }

// Applies the correction that covers the reading now, which may not be the one that it arrived
// under.
pub fn Judge.sighting(self, line: Line) -> Sighting {
  claim result.corrected == @clocks.corrected(line.checkpoint, line.number, line.sent)
  claim result.time == if result.is_estimate() { line.received } else { result.corrected }

  // However old it is, a time from the gun on is believed, unless it was ahead of its arrival.
  claim if @gun is some(fired)
      and fired <= result.corrected <= line.received
      and line.was_judged_by(@clocks.tolerance(line.number)) {
    not result.is_estimate()
  }

  Line { number, sent, received, .. } = line
  corrected = @clocks.corrected(line.checkpoint, number, sent)
  var late = if corrected == line.time {
    line.late
  } else {
    @clocks.tolerance(number).clock_fault(corrected, received)
  }

  // Only the gun can tell an old backlog from a slow clock.
  if late == :clock_behind and @gun is some(fired) and corrected >= fired { late = :too_late }

  is_corrected = corrected != sent or corrected != line.time
  var sighting = Sighting { time: corrected, corrected, received, late, is_corrected }
  if sighting.is_estimate() { sighting.time = received }
  sighting
}

// Its run put it down to a bad clock just if its time was beyond that run's tolerance.
spec fn Line.was_judged_by(self, tolerance: Tolerance) -> Bool {
  (@late == :clock_ahead) == (@time - @received > tolerance.max_ahead)
    and (@late == :clock_behind) == (@received - @time > tolerance.max_age)
}

// A reading gives the same time and rank whatever correction it arrived under, and whichever file
// that put it in.
pub proof fn earlier_corrections_leave_no_trace(line: Line, other: Line, judge: Judge) {
  require other == Line { ..line, time: other.time, late: other.late }
  require line.was_judged_by(judge.clocks.tolerance(line.number))
  require other.was_judged_by(judge.clocks.tolerance(line.number))
  claim judge.sighting(line).rank() == judge.sighting(other).rank()
}

pub fn Sighting.is_estimate(self) -> Bool { @late is some(:clock_ahead | :clock_behind) }

pub fn Sighting.is_believed_at(self, time: Moment) -> Bool { @time == time and not @is_estimate() }

pub fn Sighting.note(self) -> Str? {
  if @is_corrected and not @is_estimate() { "corrected" } else { @late?.name }
}

// Finishers are placed by this. A bad clock's backlog is received all at once, but that clock's
// times still show who came first.
pub data Rank {
  time: Moment = Moment.epoch(),
  is_estimate: Bool = false,
  corrected: Moment = Moment.epoch(),
}

pub Rank is Ordered

pub fn Sighting.rank(self) -> Rank {
  Rank { time: @time, is_estimate: @is_estimate(), corrected: @corrected }
}

// `position` is the checkpoint's, in the course.
pub data Pass { position: Size, sighting: Sighting }

// A runner whose readings have been judged.
pub data Runner { bib: Bib, passes: List<Pass> }
