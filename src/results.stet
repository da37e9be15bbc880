// The final results, from the feed and the late readings together. This collects the readings, and
// takes them through the steps in results/.
import ./clocks { Clocks }
import ./events { Output }
import ./ledger { Entry, LateReason }
import ./lines { Bib }
import ./results/copies
import ./results/course { Course }
import ./results/csv
import ./results/floors
import ./results/rows { Row }
import ./results/sightings { Judge, Line, Runner }

pub type Results { course: Course = Course.new(), runners: Map<Bib, List<Line>> = Map() }

pub fn Results.new() -> Results { Results {} }

pub fn Results.add(edit self, output: Output) {
  // No runner is left out, however late their readings were.
  claim every entry in output.feed { @runners.has(entry.arrival.reading.bib) }
  claim every late in output.late { @runners.has(late.entry.arrival.reading.bib) }
  claim every bib, _ in old @runners { @runners.has(bib) }

  for names in output.courses { @course.add_run(names) }
  for entry in output.feed { @add_entry(entry, none) }

  // A repeat came in time, and counts as it would have in the feed.
  for late in output.late {
    @add_entry(late.entry, if late.reason is :repeat { none } else { late.reason })
  }
}

fn Results.add_entry(edit self, entry: Entry, late: LateReason?) {
  Entry { number, arrival } = entry
  @course.add_reading(arrival.checkpoint)
  @runners.get_or_insert(arrival.reading.bib, []).push(Line {
    checkpoint: arrival.checkpoint,
    number,
    time: entry.time(),
    sent: arrival.time_sent(),
    received: arrival.received,
    late,
  })
}

// Returns a row for each runner: the finishers in the order that they finished, and then the rest.
fn Results.rows(take self, course: [Text], judge: Judge) -> List<Row> {
  claim result.size == (old @runners).size
  claim every bib, _ in old @runners {
    any row in result { row.bib == bib }
  }

  claim if judge.gun is some(fired) {
    every row in result { row.is_timed_from(fired) }
  }

  var runners = List<Runner>()
  for bib, lines in take @runners {
    runners.push(Runner { bib, passes: copies.counted_passes(lines, course, judge) })
  }

  floors.raise_estimates(edit runners, course.size)
  rows.in_order(runners, course, judge.gun)
}

pub fn Results.csv(take self, clocks: Clocks, gun: Moment?) -> Text {
  course = @course.checkpoints()
  csv.text(course, @rows(course, Judge { clocks, gun }))
}
