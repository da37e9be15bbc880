// The final results, from the feed and the late readings together.
import ./clocks { Clocks, Tolerance, span_text }
import ./events { Output }
import ./ledger { Entry, LateReason }
import ./lines { Bib }
import ./results/course { Course }
import ./results/order

// A reading as the feed or the late file has it.
data Line {
  checkpoint: Text,
  number: Int,
  time: Moment,
  sent: Moment,
  received: Moment,
  late: LateReason?,
}

// A runner seen at a checkpoint. If its clock was wrong, `time` is when the reading was received,
// which is never before the runner really passed. `stamp` is what the clock said, as corrected.
data Sighting { time: Moment, stamp: Moment, late: LateReason?, is_corrected: Bool }

// Applies the correction that covers the reading now, which may not be the one that it arrived
// under.
fn Line.sighting(self, clocks: Clocks, gun: Moment?) -> Sighting {
  claim result.stamp == clocks.corrected(@checkpoint, @number, @sent)
  claim result.time == if result.is_estimate() { @received } else { result.stamp }

  // However old it is, a time from the gun on is believed, unless it was ahead of its arrival.
  claim if gun is some(fired)
      and fired <= result.stamp <= @received
      and @was_judged_by(clocks.tolerance(@number)) {
    not result.is_estimate()
  }

  stamp = clocks.corrected(@checkpoint, @number, @sent)
  var late = if stamp == @time {
    @late
  } else {
    clocks.tolerance(@number).clock_fault(stamp, @received)
  }

  // Only the gun can tell an old backlog from a slow clock.
  if late == :clock_behind and gun is some(fired) and stamp >= fired { late = :too_late }

  is_corrected = stamp != @sent or stamp != @time
  var sighting = Sighting { time: stamp, stamp, late, is_corrected }
  if sighting.is_estimate() { sighting.time = @received }
  sighting
}

// Its run put it down to a bad clock just if its time was beyond that run's tolerance.
spec fn Line.was_judged_by(self, tolerance: Tolerance) -> Bool {
  (@late == :clock_ahead) == (@time - @received > tolerance.max_ahead)
    and (@late == :clock_behind) == (@received - @time > tolerance.max_age)
}

// A reading gives the same time and rank whatever correction it arrived under, and whichever file
// that put it in.
pub proof fn earlier_corrections_leave_no_trace(
  line: Line,
  other: Line,
  clocks: Clocks,
  gun: Moment?,
) {
  require other == Line { ..line, time: other.time, late: other.late }
  require line.was_judged_by(clocks.tolerance(line.number))
  require other.was_judged_by(clocks.tolerance(line.number))
  claim line.sighting(clocks, gun).rank() == other.sighting(clocks, gun).rank()
}

fn Sighting.is_estimate(self) -> Bool { @late is some(:clock_ahead | :clock_behind) }

fn Sighting.is_believed_at(self, time: Moment) -> Bool { @time == time and not @is_estimate() }

fn Sighting.note(self) -> Str? {
  if @is_corrected and not @is_estimate() { "corrected" } else { @late?.name }
}

// Returns the one that counts among the copies of a line, which are in the order that they came.
// That's the first, unless it broke a limit and a copy was believed because that had been raised.
fn copy_that_counts(copies: [Line], clocks: Clocks, gun: Moment?) -> Line {
  first = copies[0]
  if copies.size == 1 { return first }
  sighting = first.sighting(clocks, gun)
  if not sighting.is_estimate() { return first }

  // Under a limit that has been tried, only waiting or a correction can have made the difference.
  var widest: Size = 0
  for index, line in copies {
    is_raised = if sighting.late == :clock_ahead {
      line.had_larger_max_ahead(copies[widest], clocks)
    } else {
      line.had_larger_max_age(copies[widest], clocks)
    }

    if not is_raised { continue }
    if not line.sighting(clocks, gun).is_estimate() { return line }
    widest = index
  }

  first
}

fn Line.had_larger_max_ahead(self, other: Line, clocks: Clocks) -> Bool {
  clocks.tolerance(@number).max_ahead > clocks.tolerance(other.number).max_ahead
}

fn Line.had_larger_max_age(self, other: Line, clocks: Clocks) -> Bool {
  if clocks.tolerance(@number).max_age > clocks.tolerance(other.number).max_age { return true }

  // An early version didn't journal the options, but it shows that a line was let in at an age at
  // which the other wasn't.
  other.late == :clock_behind
    and @late != :clock_behind
    and @received - @time >= other.received - other.time
}

// Finishers are placed by this. A bad clock's backlog is received all at once, but its stamps still
// show who came first.
data Rank {
  time: Moment = Moment.epoch(),
  is_estimate: Bool = false,
  stamp: Moment = Moment.epoch(),
}

Rank is Ordered

fn Sighting.rank(self) -> Rank {
  Rank { time: @time, is_estimate: @is_estimate(), stamp: @stamp }
}

// A reading that was believed, though its time was later than its arrival.
data Lead { received: Moment, time: Moment }

// The older part of a fast clock's backlog is believed, and the rest mustn't be placed before that.
// So a bad clock's reading can't count as earlier than one that its checkpoint had already sent.
type Floor { steps: List<Lead> }  // in order by both fields

fn Floor.of(leads: [Lead]) -> Floor {
  var steps = leads.sorted_by(lead => lead.received)
  for i in 1..steps.size { steps[i].time = max(steps[i].time, steps[i - 1].time) }
  Floor { steps }
}

fn Floor.raise(self, received: Moment) -> Moment {
  count = @steps.partition_point(step => step.received <= received)
  if count == 0 { received } else { max(received, @steps[count - 1].time) }
}

pub type Results { course: Course = Course.new(), runners: Map<Bib, List<Line>> = Map() }

pub fn Results.new() -> Results { Results {} }

pub fn Results.add(edit self, output: Output) {
  // No runner is left out, however late their readings were.
  claim every entry in output.feed { @runners.has(entry.arrival.reading.bib) }
  claim every late in output.late { @runners.has(late.entry.arrival.reading.bib) }
  claim every bib, _ in old @runners { @runners.has(bib) }

  for names in output.courses { @course.add_run(names) }
  for entry in output.feed { @add_entry(entry, none) }

  // A repeat came in time, and counts as it would have in the feed.
  for late in output.late {
    @add_entry(late.entry, if late.reason is :repeat { none } else { late.reason })
  }
}

fn Results.add_entry(edit self, entry: Entry, late: LateReason?) {
  Entry { number, arrival } = entry
  @course.add_reading(arrival.checkpoint)
  @runners.get_or_insert(arrival.reading.bib, []).push(Line {
    checkpoint: arrival.checkpoint,
    number,
    time: entry.time(),
    sent: arrival.time_sent(),
    received: arrival.received,
    late,
  })
}

// A copy has the same checkpoint, bib and time as sent.
fn Results.drop_copies(edit self, clocks: Clocks, gun: Moment?) {
  claim every bib, _ in old @runners { @runners.has(bib) }

  for _, edit lines in @runners {
    lines.sort_by(line => (line.sent, line.checkpoint[..], line.number))
    groups = lines.chunks_by(line => (line.sent, line.checkpoint[..]))
    lines = groups.map(copies => copy_that_counts(copies, clocks, gun))
  }
}

// Returns one for each checkpoint of the course.
fn Results.floors(self, course: [Text], clocks: Clocks, gun: Moment?) -> List<Floor> {
  var leads = Map<Text, List<Lead>>()
  for _, lines in @runners {
    for line in lines {
      time = line.sighting(clocks, gun).time
      if time > line.received {
        leads.get_or_insert(line.checkpoint, []).push(Lead { received: line.received, time })
      }
    }
  }

  course.map(name => Floor.of(leads.get(name) else []))
}

// `times` has one item for each checkpoint of the course.
data Row {
  bib: Bib,
  times: List<Moment?> = [],
  rank: Rank? = none,  // at the finish
  notes: List<Text> = [],
}

// None of its times comes from before `start`, and nor does its place.
spec fn Row.is_timed_from(self, start: Moment) -> Bool {
  (every time in @times {
    if time is some(moment) { moment >= start }
  }) and if @rank is some(rank) { rank.time >= start }
}

// Returns one runner's sightings at each checkpoint of the course.
fn sightings_along(
  course: [Text],
  lines: [Line],
  floors: [Floor],
  clocks: Clocks,
  gun: Moment?,
) -> List<List<Sighting>> {
  var sightings = List.filled(course.size, List<Sighting>())
  for line in lines {
    position = course.find(line.checkpoint) else continue  // Only a failed start has named it.
    var sighting = line.sighting(clocks, gun)
    if sighting.is_estimate() { sighting.time = floors[position].raise(sighting.time) }
    sightings[position].push(sighting)
  }

  sightings
}

fn believed_times(here: [Sighting]) -> List<Moment> {
  claim every time in result {
    any sighting in here { sighting.is_believed_at(time) }
  }

  here.filter_map(sighting => if sighting.is_estimate() { none } else { sighting.time })
}

// `kept` is the believed time that the runner keeps here. A bad clock's reading only counts if
// there's none, and not if it's before `earliest`.
fn sighting_for_cell(here: [Sighting], kept: Moment?, earliest: Moment?) -> Sighting? {
  claim if kept is some(time) {
    if any sighting in here { sighting.is_believed_at(time) } { result?.time == time }
  } else {
    if result is some(chosen) { order.is_from(chosen.time, earliest) }
  }

  usable = here.filter(sighting => match kept {
    some(time) => sighting.is_believed_at(time)
    none => sighting.is_estimate() and order.is_from(sighting.time, earliest)
  })

  // A bad clock's warm-up can't be told from the real thing, so the last in a backlog counts.
  usable.min_by(sighting => (sighting.time, -sighting.stamp.micros(), sighting.note() is not none))
}

fn Row.of(bib: Bib, course: [Text], sightings: [List<Sighting>], gun: Moment?) -> Row {
  require sightings.size == course.size
  claim result.bib == bib and result.times.size == course.size
  claim if gun is some(fired) { result.is_timed_from(fired) }

  // The row has the believed times at as many checkpoints as can be in order.
  claim every position, cell in order.keep_most(sightings.map(here => believed_times(here)), gun) {
    cell is none or result.times[position] == cell
  }

  kept = order.keep_most(sightings.map(here => believed_times(here)), gun)
  var row = Row { bib }, earliest = gun
  for position, name in course {
    invariant every done in 0..position { kept[done] is none or row.times[done] == kept[done] }
    invariant if gun is some(fired) {
      row.is_timed_from(fired) and earliest is some(time) and time >= fired
    }

    here = sightings[position]
    best = sighting_for_cell(here, kept[position], earliest)
    row.times.push(best?.time)
    row.rank = best?.rank()
    if best is some(chosen) {
      if not chosen.is_estimate() { earliest = chosen.time }
      if chosen.note() is some(note) { row.notes.push("{name} {note}") }
    } else if here.max_by(sighting => sighting.time) is some(last) {
      reason = if gun is some(fired) and last.time < fired { "before_gun" } else { "out_of_order" }
      row.notes.push("{name} {reason} {last.time}")
    }
  }

  row
}

// Returns a row for each runner: the finishers in the order that they finished, and then the rest.
fn Results.rows(self, course: [Text], clocks: Clocks, gun: Moment?) -> List<Row> {
  claim result.size == @runners.size
  claim every bib, _ in @runners {
    any row in result { row.bib == bib }
  }

  claim if gun is some(fired) {
    every row in result { row.is_timed_from(fired) }
  }

  floors = @floors(course, clocks, gun)
  var rows = @runners.map((bib, lines) => {
    Row.of(bib, course, sightings_along(course, lines, floors, clocks, gun), gun)
  })

  rows.sort_by(row => (row.rank is none, row.rank else Rank {}, row.bib))
  rows
}

pub fn Results.csv(take self, clocks: Clocks, gun: Moment?) -> Text {
  @drop_copies(clocks, gun)
  course = @course.checkpoints()
  rows = @rows(course, clocks, gun)
  header: List<Text> = ["place", "bib", "elapsed"]
  var csv = "{(header + course).join(",")},notes\n", place = 1
  for index, row in rows {
    if index > 0 and row.rank != rows[index - 1].rank { place = index + 1 }
    shown_place = if row.rank is none { "" } else { "{place}" }
    times = row.times.map(time => time.map(moment => "{moment},") else ",")
    csv.add("{shown_place},{row.bib},{row.elapsed()},{times.join("")}{row.notes.join("; ")}\n")
  }

  csv
}

// The time from the first checkpoint to the last, or nothing if either is missing.
fn Row.elapsed(self) -> Text {
  [some(start), .., some(finish)] = @times else return ""
  if finish < start { return "" }  // Only an estimated start can be this late.
  span_text(finish - start)
}
