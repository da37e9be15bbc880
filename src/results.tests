import ./clocks { Tolerance }
import ./events { Event }
import ./helpers { Mat, at, correction, now_at, reading_event }
import ./ledger { Arrival, Ledger }
import ./lines { Reading }
import ./merger { Merger }
import ./options { Options }

// Returns the rows of the results, without the header, and with just the hours and minutes of each
// time of day.
fn rows_after(
  history: [Event],
  gun: Moment? = none,
  course: List<Text> = ["start", "half", "finish"],
) -> List<Text> {
  var ledger = Ledger.new(), output = Output { courses: [course] }
  for event in history + [:publish(at(100_000))] { event.apply(edit ledger, edit output) }
  var results = Results.new()
  results.add(output)
  lines = results.csv(ledger.clocks, gun)
    .replace("2027-03-01T", "")
    .replace(":00.000Z", "")
    .lines()
    .map(line => copy line)
  expect lines[0] == "place,bib,elapsed,{course.join(",")},notes"
  copy lines[1..]
}

fn without_notes(row: Str) -> Text { row.cut_last(',').0 }

fn notes_with(word: Str, row: Str) -> List<Text> {
  notes = row.cut_last(',').1 else ""
  notes.split(';').filter(note => note.contains(word)).map(note => copy note.trim())
}

fn seen(checkpoint: Str, bib: Bib, minute: Int) -> Event {
  reading_event(checkpoint, bib, second: minute * 60)
}

fn seen_by_bad_clock(checkpoint: Str, bib: Bib, minute: Int) -> Event {
  reading = Reading { time: Moment.epoch(), bib }
  :reading(Arrival { checkpoint, reading, received: at(minute * 60) }, :clock_behind)
}

test "finishers are placed in order, ties share a place, and the rest come last" {
  expect rows_after([
    seen("start", 9, minute: 0),
    seen("half", 5, minute: 60),
    seen("finish", 3, minute: 131),
    seen("finish", 9, minute: 130),
    seen("finish", 8, minute: 130),
  ])
    == [
      "1,8,,,,11:10,",
      "1,9,2:10:00.000,09:00,,11:10,",
      "3,3,,,,11:11,",
      ",5,,,10:00,,",
    ]
}

test "a late reading counts at its own time, and one that's sent again changes nothing" {
  expect rows_after([
    seen("finish", 1, minute: 131),
    seen("finish", 3, minute: 132),
    :publish(at(132 * 60)),
    seen("finish", 2, minute: 130),
    seen("finish", 1, minute: 131),
  ]) == ["1,2,,,,11:10,finish too_late", "2,1,,,,11:11,", "3,3,,,,11:12,"]
}

test "a bad clock's reading counts from when it was received, and only if there's no other" {
  expect rows_after([
    seen("finish", 1, minute: 130),
    seen_by_bad_clock("finish", 1, minute: 129),
    seen_by_bad_clock("finish", 2, minute: 140),
    seen_by_bad_clock("half", 1, minute: 200),
  ]) == ["1,1,,,12:20,11:10,half clock_behind", "2,2,,,,11:20,finish clock_behind"]
}

fn seen_by_fast_clock(checkpoint: Str, bib: Bib, minute: Int, received: Int) -> Event {
  reading = Reading { time: at((minute + 60) * 60), bib }
  :reading(Arrival { checkpoint, reading, received: at(received * 60) }, :clock_ahead)
}

test "finishers in one backlog from a bad clock are placed in the order that they finished" {
  expect rows_after([
    seen_by_fast_clock("finish", 1, minute: -10, received: 141),  // a warm-up
    seen_by_fast_clock("finish", 2, minute: 135, received: 141),
    seen_by_fast_clock("finish", 3, minute: 130, received: 141),
    seen_by_fast_clock("finish", 1, minute: 140, received: 141),
    seen_by_fast_clock("finish", 4, minute: 140, received: 141),
  ])
    == [
      "1,3,,,,11:21,finish clock_ahead",
      "2,2,,,,11:21,finish clock_ahead",
      "3,1,,,,11:21,finish clock_ahead",
      "3,4,,,,11:21,finish clock_ahead",
    ]
}

test "a fast clock's backlog is placed in order, even if its older part was believed" {
  believed = Arrival {
    checkpoint: "finish",
    reading: Reading { time: at(141 * 60), bib: 2 },
    received: at(140 * 60),
  }

  expect rows_after([
    :reading(believed, none),
    seen_by_fast_clock("finish", 1, minute: 139, received: 140),
    seen_by_fast_clock("half", 3, minute: 139, received: 140),
  ]) == ["1,2,,,,11:21,", "2,1,,,,11:21,finish clock_ahead", ",3,,,11:20,,half clock_ahead"]
}

// Each finisher comes `gap` minutes after the last. The reader then sends all that it has, or
// waits.
data Finisher { gap: Small, has_bad_clock: Bool, is_sent_at_once: Bool }

test "a bad clock never puts a runner level with or ahead of one who finished earlier" (
  finishers: List<Finisher>,
  is_fast: Bool,
) {
  minutes = List.filled_by(finishers.size, i => 130 + finishers[..i + 1].sum(each => each.gap))
  var history = List<Event>(), received = 10_000
  for i, finisher in reverse finishers {
    if finisher.is_sent_at_once { received = minutes[i] }
    bib = Bib(finishers.size - i)  // So that sorting by bib can't give the right order.
    error = if is_fast { 2000h } else { -2000h }
    reading = Reading { time: at(minutes[i] * 60) + error, bib }
    arrival = Arrival { checkpoint: "finish", reading, received: at(received * 60) }
    history.insert(
      0,
      if finisher.has_bad_clock {
        :reading(arrival, if is_fast { :clock_ahead } else { :clock_behind })
      } else {
        seen("finish", bib, minutes[i])
      },
    )
  }

  var places = List.filled(finishers.size, 0)
  for row in rows_after(history) {
    cells = row.split(',').map(cell => cell.to_int() else 0)
    places[finishers.size - cells[1]] = cells[0]
  }

  for i, finisher in finishers {
    for earlier in 0..i {
      if finisher.has_bad_clock and minutes[earlier] < minutes[i] {
        expect places[earlier] < places[i]
      }
    }
  }
}

type ErrorChoice = Int where 0 <= it <= 7
const clock_errors = [0s, 30s, 61s, 90s, 3m, 10m, 1h, -25h]

// The merger decides which readings to believe here, so one backlog can have both kinds.
test "whatever its steady error, a clock's finishers are placed in the order that they finished" (
  finishers: List<(Small, Bool)>,
  error: ErrorChoice,
) {
  var merger = Merger.new(["start", "half", "finish"], Options {}, Ledger.new(), now_at(0))
  var second = 0, backlog = ""
  for i, (gap, is_sent_at_once) in finishers {
    second += 1 + gap * 10
    backlog.add("{at(second) + clock_errors[error]} {finishers.size - i}\n")
    if is_sent_at_once or i == finishers.size - 1 {
      merger.receive(2, replace(edit backlog, ""), now_at(second))
      merger.advance(now_at(second))
    }
  }

  rows = rows_after(merger.batch.events)
  expect rows.size == finishers.size
  for i, row in rows { expect row.starts_with("{i + 1},{finishers.size - i},") }
}

test "crossing the finish before the start isn't a finish" {
  expect rows_after([
    seen("finish", 1, minute: -10),
    seen("finish", 2, minute: -10),
    seen("start", 1, minute: 0),
    seen("start", 2, minute: 0),
    seen("finish", 1, minute: 130),
    seen("finish", 1, minute: 135),
  ]) == ["1,1,2:10:00.000,09:00,,11:10,", ",2,,09:00,,,finish out_of_order 08:50"]
}

test "the elapsed time is exact, and is never negative" {
  reading = Reading { time: at(3 * 3600 + 59 * 60 + 7) + 891ms, bib: 1 }
  expect rows_after([
    seen("start", 1, minute: 0),
    :reading(Arrival { checkpoint: "finish", reading, received: reading.time }, none),
    seen("start", 2, minute: 250),
    seen("finish", 2, minute: 250),
    seen_by_bad_clock("start", 3, minute: 300),
    seen("finish", 3, minute: 260),
  ])
    == [
      "1,1,3:59:07.891,09:00,,12:59:07.891Z,",
      "2,2,0:00:00.000,13:10,,13:10,",
      "3,3,,14:00,,13:20,start clock_behind",
    ]
}

type Small = Int where 0 <= it <= 4

test "lateness changes nobody's times or place" (passes: List<(Mat, Small, Small)>) {
  prompt = passes.map(((mat, bib, minute)) => seen(mat.name, bib, minute))
  hurried = prompt.flat_map(event => [event, :publish(at(100_000))])
  prompt_rows = rows_after(prompt)
  expect prompt_rows.size == Set.of(passes.map(pass => pass.1)).size
  expect rows_after(hurried).map(row => without_notes(row))
    == prompt_rows.map(row => without_notes(row))
}

// A reading that counts at `minute`. A bad clock's stamp may be on either side of the gun.
data Pass { mat: Mat, bib: Small, minute: Small, bad_stamp: Small?, moves_feed: Bool }

fn Pass.events(self) -> List<Event> {
  reading = Reading { time: at((@bad_stamp else @minute) * 60), bib: @bib }
  arrival = Arrival { checkpoint: @mat.name, reading, received: at(@minute * 60) }
  event: Event = :reading(arrival, if @bad_stamp is none { none } else { :clock_ahead })
  if @moves_feed { [event, :publish(at(100_000))] } else { [event] }
}

fn without_copies(passes: [Pass]) -> List<Pass> {
  passes
    .group_by(pass => (pass.mat, pass.bib, pass.bad_stamp else pass.minute))
    .map((_, copies) => copies[0])
}

fn row_of(bib: Bib, rows: [Text]) -> Text? {
  rows.first_where(row => row.split(',').get(1) == "{bib}")
}

test "with a gun time, the results are as if nobody had warmed up, but for rows and notes" (
  passes: List<Pass>,
  gun: Small,
) {
  rows = rows_after(passes.flat_map(pass => pass.events()), gun: at(gun * 60))
  firsts = without_copies(passes)
  raced = firsts.filter(pass => pass.minute >= gun)
  raced_rows = rows_after(raced.flat_map(pass => pass.events()))
  bibs = Set.of(passes.map(pass => pass.bib))
  expect rows.size == bibs.size
  for bib in bibs {
    row = row_of(bib, rows) else panic("bib {bib} has no row")
    raced_row = row_of(bib, raced_rows) else ",{bib},,,,,"
    expect without_notes(row) == without_notes(raced_row)
    expect notes_with("out_of_order", row) == notes_with("out_of_order", raced_row)
    expect notes_with("before_gun", row) == Mat.all.filter_map(mat => {
      here = firsts.filter(pass => pass.bib == bib and pass.mat == mat)
      latest = try here.map(pass => pass.minute).max()
      if latest < gun { "{mat.name} before_gun 09:0{latest}" } else { none }
    })
  }
}

test "a bad clock's reading that's raised to the gun counts, though it was received before" {
  believed = Arrival {
    checkpoint: "start",
    reading: Reading { time: at(0), bib: 1 },
    received: at(-60),
  }

  history: List<Event> = [
    seen_by_fast_clock("start", 2, minute: -2, received: -2),
    :reading(believed, none),
    seen_by_fast_clock("start", 3, minute: -1, received: -1),
    seen("finish", 2, minute: 130),
  ]

  expect rows_after(history, gun: at(0))
    == ["1,2,,,,11:10,start before_gun 08:58", ",1,,09:00,,,", ",3,,09:00,,,start clock_ahead"]
}

fn corrected(checkpoint: Str, error: Duration) -> Event {
  :correction(correction(checkpoint, error))
}

test "a corrected reading is judged again, and is noted as corrected only if it's believed" {
  history: List<Event> = [
    seen("finish", 1, minute: 130),
    :publish(at(130 * 60)),
    seen("finish", 2, minute: 129),
    seen_by_fast_clock("finish", 3, minute: 131, received: 132),
  ]

  expect rows_after(history + [corrected("finish", 1h)]) == [
    "1,2,,,,10:09,finish corrected",
    "2,1,,,,10:10,finish corrected",
    "3,3,,,,11:11,finish corrected",
  ]

  for (error, reason) in [(-1h, "clock_ahead"), (48h, "clock_behind")] {
    expect rows_after(history + [corrected("finish", error)]) == [
      "1,2,,,,11:09:01.000Z,finish {reason}",
      "2,1,,,,11:10:01.000Z,finish {reason}",
      "3,3,,,,11:12,finish {reason}",
    ]
  }

  expect rows_after(history + [corrected("finish", 1h), corrected("finish", 0s)])
    == rows_after(history)
}

test "a reading that was corrected on arrival is noted, even once that's undone" {
  reading = Reading { time: at(130 * 60), bib: 1 }
  arrival = Arrival { checkpoint: "finish", reading, received: reading.time, stamp: at(70 * 60) }
  history: List<Event> = [corrected("finish", -1h), :reading(arrival, none)]
  expect rows_after(history) == ["1,1,,,,11:10,finish corrected"]
  expect rows_after(history + [corrected("finish", 0s)]) == ["1,1,,,,10:10,finish corrected"]
}

test "the gun and the order of the course go by corrected times" {
  history: List<Event> = [
    seen("start", 1, minute: 1),
    seen("start", 2, minute: 2),
    seen("finish", 2, minute: -10),
    corrected("start", 2m),
    corrected("finish", -1m),
    seen("half", 2, minute: 1),
  ]

  expect rows_after(history, gun: at(0)) == [
    ",1,,,,,start before_gun 08:59",
    ",2,,09:00,09:01,,start corrected; finish before_gun 08:51",
  ]
}

// After a pause, the readers may send the race's last `lines_back` lines again. A correction covers
// `reaches_back` of the race's latest readings, and all that follow.
type Happening =
  | pass(Mat, bib: Small, error: ErrorChoice)
  | pause(Small, lines_back: Small)
  | correct(Mat, error: ErrorChoice, reaches_back: Small)
  | restart(is_strict: Bool)

// A line that's sent off the course only uses up a number.
type Resending = not_at_all | to_own_pipe | off_course

// Returns the events of a race in which the pass at each index has its stamp moved by `shift`.
fn history_of(
  happenings: [Happening],
  usual: Options,
  resending: Resending,
  shift: fn(Mat, Int) -> Duration,
) -> List<Event> {
  var names: List<Text> = ["start", "half", "finish"]
  if resending is not :not_at_all { names.push("nowhere") }
  var merger = Merger.new(names, usual, Ledger.new(), now_at(0))
  var history = List<Event>(), lines = List<(Mat, Text)>(), second = 0
  for id, happening in happenings {
    match happening {
      :pass(mat, bib, error) => {
        line = "{at(second) + clock_errors[error] + shift(mat, id)} {bib}\n"
        merger.receive(Int(mat), line, now_at(second))
        lines.push((mat, line))
      }
      :pause(length, lines_back) => {
        second += 20 * length
        merger.advance(now_at(second))
        for (mat, line) in lines.last_items(lines_back) {
          match resending {
            :not_at_all => {}
            :to_own_pipe => merger.receive(Int(mat), line, now_at(second))
            :off_course => merger.receive(names.size - 1, line, now_at(second))
          }
        }
      }
      :correct(mat, error, reaches_back) => {
        from = max(merger.ledger.count + 1 - reaches_back, 1)
        merger.correct(correction(mat.name, clock_errors[error], from, id))
      }
      :restart(is_strict) => {
        history.extend(merger.batch.events)
        options = if is_strict { Options { ..usual, max_ahead: 0s, max_age: 2m } } else { usual }
        merger = Merger.new(names, options, merger.ledger, now_at(second))
      }
    }

    merger.advance(now_at(second))
  }

  (history + merger.batch.events).filter(event => event is not :course(_))
}

fn no_shift(_mat: Mat, _index: Int) -> Duration { 0s }

// How fast the last correction that covers the pass at that index says that its clock is.
fn final_error(happenings: [Happening], mat: Mat, index: Size) -> Duration {
  for i, happening in reverse happenings {
    if happening is :correct(corrected_mat, error, reaches_back) and corrected_mat == mat {
      if i < index or happenings[index..i].count(other => other is :pass(_, _, _)) <= reaches_back {
        return clock_errors[error]
      }
    }
  }

  0s
}

// Moves a runner's later passes at one mat by microseconds, so that no line is a copy of another,
// whether or not the clocks are set.
fn nudge(happenings: [Happening], index: Size) -> Duration {
  :pass(mat, bib, _) = happenings[index] else panic("that isn't a pass")
  -1us * happenings[..index].count(
    earlier => earlier is :pass(where_seen, who, _) and (where_seen, who) == (mat, bib)
  )
}

test "whenever corrections are given, times and places are as if the clocks had been set" (
  happenings: List<Happening>,
  gun: Small?,
) {
  fired = gun.map(minute => at(minute * 60))
  history = history_of(happenings, Options {}, :not_at_all, (_, index) => nudge(happenings, index))
  uncorrected = happenings.map(one => if one is :correct(_, _, _) { :pause(0, 0) } else { one })
  set_history = history_of(uncorrected, Options {}, :not_at_all, (mat, index) => {
    nudge(happenings, index) - final_error(happenings, mat, index)
  })

  rows = rows_after(history, fired)
  set_rows = rows_after(set_history, fired)
  expect rows.size == set_rows.size
  for i, row in rows {
    expect without_notes(row) == without_notes(set_rows[i])
    for word in ["clock_", "before_gun", "out_of_order"] {
      expect notes_with(word, row) == notes_with(word, set_rows[i])
    }
  }
}

test "a repeat gives a runner's time if the announced reading can't, and gets no note" {
  history: List<Event> = [
    :once_within(5m),
    seen("start", 1, minute: -1),  // standing on the mat before the gun
    seen("start", 1, minute: 1),
    seen("finish", 2, minute: 128),
    seen("half", 2, minute: 129),
    seen("finish", 2, minute: 130),
    seen("finish", 1, minute: 131),
    seen("finish", 1, minute: 132),
  ]

  expect rows_after(history, gun: at(0)) == ["1,2,,,11:09,11:10,", "2,1,2:10:00.000,09:01,,11:11,"]
}

test "leaving repeats out of the feed changes nobody's times or place" (
  happenings: List<Happening>,
  gun: Small?,
  span: Small,
) {
  fired = gun.map(minute => at(minute * 60))
  options = Options { once_within: 40s * span }
  rows = rows_after(history_of(happenings, options, :not_at_all, no_shift), fired)
  plain_rows = rows_after(history_of(happenings, Options {}, :not_at_all, no_shift), fired)

  // The notes may differ in `too_late`, since a repeat doesn't move the feed.
  expect rows.size == plain_rows.size
  for i, row in rows {
    expect without_notes(row) == without_notes(plain_rows[i]) and not row.contains("repeat")
    for word in ["clock_", "before_gun", "out_of_order", "corrected"] {
      expect notes_with(word, row) == notes_with(word, plain_rows[i])
    }
  }
}

// One runner's reading, which counts at `minute`.
data Crossing { position: Small, minute: Small, has_bad_clock: Bool }

// Tries every way of giving five checkpoints these times in order, the most preferred first.
fn best_way(believed: [Crossing]) -> List<Small?> {
  var ways: List<List<Small?>> = [[]]
  for position in 0..5 {
    var cells = List<Small?>()
    for minute in 0..5 {
      if believed.any(one => one.position == position and one.minute == minute) {
        cells.push(minute)
      }
    }

    cells.push(none)
    ways = ways.flat_map(way => cells.map(cell => way + [cell]))
    ways.retain(way => way.filter_map(cell => cell).is_sorted())
  }

  ways.sorted_by(way => way.count(cell => cell is none))[0]
}

test "a runner keeps as many believed times as can be in order, and bad clocks fill the gaps" (
  crossings: List<Crossing>,
  gun: Small?,
) {
  if crossings.is_empty() { return }
  course: List<Text> = ["start", "10k", "half", "30k", "finish"]
  history = crossings.map(one => {
    name = course[one.position]
    if one.has_bad_clock {
      seen_by_fast_clock(name, 1, one.minute, received: one.minute)
    } else {
      seen(name, 1, one.minute)
    }
  })

  row = rows_after(history, gun.map(minute => at(minute * 60)), course)[0]
  var earliest = gun else 0
  raced = crossings.filter(one => one.minute >= earliest)
  for position, kept in best_way(raced.filter(one => not one.has_bad_clock)) {
    earliest = kept else earliest
    here = raced.filter(one => one.position == position)
    fillers = here.filter(one => one.has_bad_clock and one.minute >= earliest)
    cell = kept else fillers.map(one => one.minute).min()
    expect row.split(',').get(3 + position) == (cell.map(minute => "09:0{minute}") else "")
    expect row.contains("{course[position]} out_of_order") == (cell is none and here.size > 0)
  }
}

test "sending lines again under the same options changes nobody's times or place" (
  happenings: List<Happening>,
  gun: Small?,
) {
  fired = gun.map(minute => at(minute * 60))
  options = Options { max_age: 2m }
  same_options = happenings.map(one => if one is :restart(_) { :restart(false) } else { one })
  rows = rows_after(history_of(same_options, options, :to_own_pipe, no_shift), fired)
  plain_rows = rows_after(history_of(same_options, options, :off_course, no_shift), fired)
  expect rows.map(row => without_notes(row)) == plain_rows.map(row => without_notes(row))
}

// A run whose limits are that many minutes, and which gets the line `pause` after the last did.
data Delivery { pause: Small, max_ahead: Small, max_age: Small }

test "a line that's sent again is only mended by a larger limit of the kind that it broke" (
  minute: Small,
  first: Delivery,
  later: List<Delivery>,
) {
  reading = Reading { time: at(minute * 60), bib: 1 }
  var history = List<Event>(), now = 0, limits = List<Int>(), is_believed = false
  for run in [first] + later {
    now += run.pause
    tolerance = Tolerance { max_ahead: 1m * run.max_ahead, max_age: 1m * run.max_age }
    arrival = Arrival { checkpoint: "finish", reading, received: at(now * 60) }
    history.push(:tolerance(tolerance))
    history.push(:reading(arrival, tolerance.clock_fault(reading.time, arrival.received)))

    limit = if minute > first.pause { run.max_ahead } else { run.max_age }
    if limits.all(earlier => earlier < limit) and -run.max_age <= minute - now <= run.max_ahead {
      is_believed = true
    }

    limits.push(limit)
  }

  fault = if minute > first.pause { "clock_ahead" } else { "clock_behind" }
  cells = if is_believed { "09:0{minute}," } else { "09:0{first.pause},finish {fault}" }
  expect rows_after(history) == ["1,1,,,,{cells}"]
}

test "a warm-up that's mended is no finish, even in a journal that doesn't have the options" {
  arrival = Arrival {
    checkpoint: "finish",
    reading: Reading { time: at(-60), bib: 1 },
    received: at(7200),
  }

  history: List<Event> = [:reading(arrival, :clock_behind), :reading(arrival, none)]
  expect rows_after(history, gun: at(0)) == [",1,,,,,finish before_gun 08:59"]
}

// A reading that's taken `minute` after the gun, and is sent `delay` times twelve hours later.
data Upload { mat: Mat, bib: Small, minute: Small, delay: Small }

// Every clock is `error` fast, and is corrected afterward.
fn rows_of_uploads(uploads: [Upload], error: Duration) -> List<Text> {
  tolerance = Tolerance { max_ahead: 1m, max_age: 24h }
  var history: List<Event> = [:tolerance(tolerance)]
  for upload in uploads {
    taken = at(upload.minute * 60)
    reading = Reading { time: taken + error, bib: upload.bib }
    arrival = Arrival { checkpoint: upload.mat.name, reading, received: taken + 12h * upload.delay }
    history.push(:reading(arrival, tolerance.clock_fault(reading.time, arrival.received)))
  }

  rows_after(history + Mat.all.map(mat => corrected(mat.name, error)), gun: at(0))
}

test "with a gun time, no delay in sending the race's readings changes a time or a place" (
  uploads: List<Upload>,
  error: ErrorChoice,
) {
  rows = rows_of_uploads(uploads, clock_errors[error])
  prompt_rows = rows_of_uploads(uploads.map(one => Upload { ..one, delay: 0 }), clock_errors[error])
  expect rows.size == prompt_rows.size
  for i, row in rows {
    expect without_notes(row) == without_notes(prompt_rows[i]) and not row.contains("clock_")
    expect notes_with("corrected", row) == notes_with("corrected", prompt_rows[i])
  }
}
