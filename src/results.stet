// The final results, from the feed and the late readings together.
import ./clocks { Clocks, span_text }
import ./events { Output }
import ./ledger { Entry, LateReason }
import ./lines { Bib }
import ./results/copies
import ./results/course { Course }
import ./results/floors
import ./results/order
import ./results/sightings { Judge, Line, Rank, Runner, Sighting }

pub type Results { course: Course = Course.new(), runners: Map<Bib, List<Line>> = Map() }

pub fn Results.new() -> Results { Results {} }

pub fn Results.add(edit self, output: Output) {
  // No runner is left out, however late their readings were.
  claim every entry in output.feed { @runners.has(entry.arrival.reading.bib) }
  claim every late in output.late { @runners.has(late.entry.arrival.reading.bib) }
  claim every bib, _ in old @runners { @runners.has(bib) }

  for names in output.courses { @course.add_run(names) }
  for entry in output.feed { @add_entry(entry, none) }

  // A repeat came in time, and counts as it would have in the feed.
  for late in output.late {
    @add_entry(late.entry, if late.reason is :repeat { none } else { late.reason })
  }
}

fn Results.add_entry(edit self, entry: Entry, late: LateReason?) {
  Entry { number, arrival } = entry
  @course.add_reading(arrival.checkpoint)
  @runners.get_or_insert(arrival.reading.bib, []).push(Line {
    checkpoint: arrival.checkpoint,
    number,
    time: entry.time(),
    sent: arrival.time_sent(),
    received: arrival.received,
    late,
  })
}

// `times` has one item for each checkpoint of the course.
data Row {
  bib: Bib,
  times: List<Moment?> = [],
  rank: Rank? = none,  // at the finish
  notes: List<Text> = [],
}

// None of its times comes from before `start`, and nor does its place.
spec fn Row.is_timed_from(self, start: Moment) -> Bool {
  (every time in @times {
    if time is some(moment) { moment >= start }
  }) and if @rank is some(rank) { rank.time >= start }
}

// Returns one runner's sightings at each checkpoint of the course.
fn sightings_along(course: [Text], runner: Runner) -> List<List<Sighting>> {
  var along = List.filled(course.size, List<Sighting>())
  for pass in runner.passes { along[pass.position].push(pass.sighting) }
  along
}

fn believed_times(here: [Sighting]) -> List<Moment> {
  claim every time in result {
    any sighting in here { sighting.is_believed_at(time) }
  }

  here.filter_map(sighting => if sighting.is_estimate() { none } else { sighting.time })
}

// `kept` is the believed time that the runner keeps here. A bad clock's reading only counts if
// there's none, and not if it's before `earliest`.
fn sighting_for_cell(here: [Sighting], kept: Moment?, earliest: Moment?) -> Sighting? {
  claim if kept is some(time) {
    if any sighting in here { sighting.is_believed_at(time) } { result?.time == time }
  } else {
    if result is some(chosen) { order.is_from(chosen.time, earliest) }
  }

  usable = here.filter(sighting => match kept {
    some(time) => sighting.is_believed_at(time)
    none => sighting.is_estimate() and order.is_from(sighting.time, earliest)
  })

  // A bad clock's warm-up can't be told from the real thing, so the last in a backlog counts.
  usable.min_by(
    sighting => (sighting.time, -sighting.corrected.micros(), sighting.note() is not none)
  )
}

fn Row.of(bib: Bib, course: [Text], sightings: [List<Sighting>], gun: Moment?) -> Row {
  require sightings.size == course.size
  claim result.bib == bib and result.times.size == course.size
  claim if gun is some(fired) { result.is_timed_from(fired) }

  // The row has the believed times at as many checkpoints as can be in order.
  claim every position, cell in order.keep_most(sightings.map(here => believed_times(here)), gun) {
    cell is none or result.times[position] == cell
  }

  kept = order.keep_most(sightings.map(here => believed_times(here)), gun)
  var row = Row { bib }, earliest = gun
  for position, name in course {
    invariant every done in 0..position { kept[done] is none or row.times[done] == kept[done] }
    invariant if gun is some(fired) {
      row.is_timed_from(fired) and earliest is some(time) and time >= fired
    }

    here = sightings[position]
    best = sighting_for_cell(here, kept[position], earliest)
    row.times.push(best?.time)
    row.rank = best?.rank()
    if best is some(chosen) {
      if not chosen.is_estimate() { earliest = chosen.time }
      if chosen.note() is some(note) { row.notes.push("{name} {note}") }
    } else if here.max_by(sighting => sighting.time) is some(last) {
      reason = if gun is some(fired) and last.time < fired { "before_gun" } else { "out_of_order" }
      row.notes.push("{name} {reason} {last.time}")
    }
  }

  row
}

// Returns a row for each runner: the finishers in the order that they finished, and then the rest.
fn Results.rows(take self, course: [Text], judge: Judge) -> List<Row> {
  claim result.size == (old @runners).size
  claim every bib, _ in old @runners {
    any row in result { row.bib == bib }
  }

  claim if judge.gun is some(fired) {
    every row in result { row.is_timed_from(fired) }
  }

  var runners = List<Runner>()
  for bib, lines in take @runners {
    runners.push(Runner { bib, passes: copies.counted_passes(lines, course, judge) })
  }

  floors.raise_estimates(edit runners, course.size)
  var rows = runners.map(runner => {
    Row.of(runner.bib, course, sightings_along(course, runner), judge.gun)
  })

  rows.sort_by(row => (row.rank is none, row.rank else Rank {}, row.bib))
  rows
}

pub fn Results.csv(take self, clocks: Clocks, gun: Moment?) -> Text {
  course = @course.checkpoints()
  rows = @rows(course, Judge { clocks, gun })
  header: List<Text> = ["place", "bib", "elapsed"]
  var csv = "{(header + course).join(",")},notes\n", place = 1
  for index, row in rows {
    if index > 0 and row.rank != rows[index - 1].rank { place = index + 1 }
    shown_place = if row.rank is none { "" } else { "{place}" }
    times = row.times.map(time => time.map(moment => "{moment},") else ",")
    csv.add("{shown_place},{row.bib},{row.elapsed()},{times.join("")}{row.notes.join("; ")}\n")
  }

  csv
}

// The time from the first checkpoint to the last, or nothing if either is missing.
fn Row.elapsed(self) -> Text {
  [some(start), .., some(finish)] = @times else return ""
  if finish < start { return "" }  // Only an estimated start can be this late.
  span_text(finish - start)
}
