// A line may have been sent several times, and only one of its copies counts in the results. A copy
// has the same checkpoint, bib and time as sent.
import ./sightings { Judge, Line, Pass, Sighting }

// Judges one runner's lines, and returns a pass for each that counts.
pub fn counted_passes(take lines: List<Line>, course: [Text], judge: Judge) -> List<Pass> {
  lines.sort_by(line => (line.sent, line.checkpoint[..], line.number))
  lines.chunks_by(line => (line.sent, line.checkpoint[..])).filter_map(copies => {
    // A checkpoint is off the course if only a failed start has named it.
    position = try course.find(copies[0].checkpoint)
    Pass { position, sighting: sighting_that_counts(copies, judge) }
  })
}

// The copies are in the order that they came. The first counts, unless it broke a limit and a later
// one was believed because that limit had been raised.
fn sighting_that_counts(copies: [Line], judge: Judge) -> Sighting {
  first = judge.sighting(copies[0])
  if not first.is_estimate() { return first }

  // Under a limit that has been tried, only waiting or a correction can have made the difference.
  var widest: Size = 0
  for index in 1..copies.size {
    line = copies[index]
    limits = judge.clocks.tolerance(line.number)
    tried = judge.clocks.tolerance(copies[widest].number)
    is_raised = if first.late == :clock_ahead {
      limits.max_ahead > tried.max_ahead
    } else {
      limits.max_age > tried.max_age or had_larger_unrecorded_max_age(line, copies[widest])
    }

    if not is_raised { continue }
    sighting = judge.sighting(line)
    if not sighting.is_estimate() { return sighting }
    widest = index
  }

  first
}

// This is for journals from before corrections, which don't have their runs' options. One still
// shows that --max-age was raised, if it let a line in at an age at which it had turned one away.
fn had_larger_unrecorded_max_age(line: Line, earlier: Line) -> Bool {
  earlier.late == :clock_behind
    and line.late != :clock_behind
    and line.received - line.time >= earlier.received - earlier.time
}
