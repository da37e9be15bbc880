// Gives each runner a row: a time at each checkpoint, notes on them, and a place.
import /src/lines { Bib }
import ./order
import ./sightings { Rank, Runner, Sighting }

// `times` has one item for each checkpoint of the course.
pub data Row {
  bib: Bib,
  times: List<Moment?> = [],
  rank: Rank? = none,  // at the finish
  notes: List<Text> = [],
}

// None of its times comes from before `start`, and nor does its place.
pub spec fn Row.is_timed_from(self, start: Moment) -> Bool {
  (every time in @times {
    if time is some(moment) { moment >= start }
  }) and if @rank is some(rank) { rank.time >= start }
}

// Returns the finishers in the order that they finished, and then the rest.
pub fn in_order(runners: [Runner], course: [Text], gun: Moment?) -> List<Row> {
  claim result.size == runners.size
  claim every runner in runners {
    any row in result { row.bib == runner.bib }
  }

  claim if gun is some(fired) {
    every row in result { row.is_timed_from(fired) }
  }

  var rows = runners.map(runner => Row.of(runner.bib, course, sightings_along(course, runner), gun))
  rows.sort_by(row => (row.rank is none, row.rank else Rank {}, row.bib))
  rows
}

// Returns a place for each of these rows, which are in order. A tie shares one.
pub fn places(rows: [Row]) -> List<Int?> {
  var given = List<Int?>(), place = 1
  for index, row in rows {
    if index > 0 and row.rank != rows[index - 1].rank { place = index + 1 }
    given.push(if row.rank is none { none } else { place })
  }

  given
}

// The time from the first checkpoint to the last, or none if either is missing.
pub fn Row.elapsed(self) -> Duration? {
  [some(start), .., some(finish)] = @times else return none
  if finish < start { return none }  // Only an estimated start can be this late.
  finish - start
}

// Returns one runner's sightings at each checkpoint of the course.
fn sightings_along(course: [Text], runner: Runner) -> List<List<Sighting>> {
  var along = List.filled(course.size, List<Sighting>())
  for pass in runner.passes { along[pass.position].push(pass.sighting) }
  along
}

fn believed_times(here: [Sighting]) -> List<Moment> {
  claim every time in result {
    any sighting in here { sighting.is_believed_at(time) }
  }

  here.filter_map(sighting => if sighting.is_estimate() { none } else { sighting.time })
}

// `kept` is the believed time that the runner keeps here. A bad clock's reading only counts if
// there's none, and not if it's before `earliest`.
fn sighting_for_cell(here: [Sighting], kept: Moment?, earliest: Moment?) -> Sighting? {
  claim if kept is some(time) {
    if any sighting in here { sighting.is_believed_at(time) } { result?.time == time }
  } else {
    if result is some(chosen) { order.is_from(chosen.time, earliest) }
  }

  usable = here.filter(sighting => match kept {
    some(time) => sighting.is_believed_at(time)
    none => sighting.is_estimate() and order.is_from(sighting.time, earliest)
  })

  // A bad clock's warm-up can't be told from the real thing, so the last in a backlog counts.
  usable.min_by(
    sighting => (sighting.time, -sighting.corrected.micros(), sighting.note() is not none)
  )
}

fn Row.of(bib: Bib, course: [Text], sightings: [List<Sighting>], gun: Moment?) -> Row {
  require sightings.size == course.size
  claim result.bib == bib and result.times.size == course.size
  claim if gun is some(fired) { result.is_timed_from(fired) }

  // The row has the believed times at as many checkpoints as can be in order.
  claim every position, cell in order.keep_most(sightings.map(here => believed_times(here)), gun) {
    cell is none or result.times[position] == cell
  }

  kept = order.keep_most(sightings.map(here => believed_times(here)), gun)
  var row = Row { bib }, earliest = gun
  for position, name in course {
    invariant every done in 0..position { kept[done] is none or row.times[done] == kept[done] }
    invariant if gun is some(fired) {
      row.is_timed_from(fired) and earliest is some(time) and time >= fired
    }

    here = sightings[position]
    best = sighting_for_cell(here, kept[position], earliest)
    row.times.push(best?.time)
    if position == course.size - 1 { row.rank = best?.rank() }  // Only the finish gives a place.
    if best is some(chosen) {
      if not chosen.is_estimate() { earliest = chosen.time }
      if chosen.note() is some(note) { row.notes.push("{name} {note}") }
    } else if here.max_by(sighting => sighting.time) is some(last) {
      reason = if gun is some(fired) and last.time < fired { "before_gun" } else { "out_of_order" }
      row.notes.push("{name} {reason} {last.time}")
    }
  }

  row
}
