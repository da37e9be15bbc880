import ./events { Event }
import ./helpers { at, reading_event }
import ./ledger { Arrival, Ledger }
import ./lines { Reading }

// Returns the rows of the results, without the header, and with just the hours and minutes of each
// time of day.
fn rows_after(history: [Event]) -> List<Text> {
  var ledger = Ledger.new(), output = Output { courses: [["start", "half", "finish"]] }
  for event in history + [:publish(at(100_000))] { event.apply(edit ledger, edit output) }
  var results = Results.new()
  results.add(output)
  lines =
    results.csv().replace("2027-03-01T", "").replace(":00.000Z", "").lines().map(line => copy line)
  expect lines[0] == "place,bib,elapsed,start,half,finish,notes"
  copy lines[1..]
}

fn seen(checkpoint: Str, bib: Bib, minute: Int) -> Event {
  reading_event(checkpoint, bib, second: minute * 60)
}

fn seen_by_bad_clock(checkpoint: Str, bib: Bib, minute: Int) -> Event {
  reading = Reading { time: Moment.epoch(), bib }
  :reading(Arrival { checkpoint, reading, received: at(minute * 60) }, :clock_behind)
}

test "finishers are placed in order, ties share a place, and the rest come last" {
  expect rows_after([
    seen("start", 9, minute: 0),
    seen("half", 5, minute: 60),
    seen("finish", 3, minute: 131),
    seen("finish", 9, minute: 130),
    seen("finish", 8, minute: 130),
  ])
    == [
      "1,8,,,,11:10,",
      "1,9,2:10:00.000,09:00,,11:10,",
      "3,3,,,,11:11,",
      ",5,,,10:00,,",
    ]
}

test "a late reading counts at its own time, and one that's sent again changes nothing" {
  expect rows_after([
    seen("finish", 1, minute: 131),
    seen("finish", 3, minute: 132),
    :publish(at(132 * 60)),
    seen("finish", 2, minute: 130),
    seen("finish", 1, minute: 131),
  ]) == ["1,2,,,,11:10,finish too_late", "2,1,,,,11:11,", "3,3,,,,11:12,"]
}

test "a bad clock can't win the race, and its reading is used only if there's no other" {
  expect rows_after([
    seen("finish", 1, minute: 130),
    seen_by_bad_clock("finish", 1, minute: 129),
    seen_by_bad_clock("finish", 2, minute: 140),
    seen_by_bad_clock("half", 1, minute: 200),
  ]) == ["1,1,,,12:20,11:10,half clock_behind", "2,2,,,,11:20,finish clock_behind"]
}

test "crossing the finish before the start isn't a finish" {
  expect rows_after([
    seen("finish", 1, minute: -10),
    seen("finish", 2, minute: -10),
    seen("start", 1, minute: 0),
    seen("start", 2, minute: 0),
    seen("finish", 1, minute: 130),
    seen("finish", 1, minute: 135),
  ]) == ["1,1,2:10:00.000,09:00,,11:10,", ",2,,09:00,,,finish out_of_order 08:50"]
}

test "the latest run gives the order, and keeps the checkpoints that it left out" {
  expect merge_courses(["start", "finish"], ["start", "half", "finish"])
    == ["start", "half", "finish"]
  expect merge_courses(["start", "half", "finish"], ["half"]) == ["start", "half", "finish"]
  expect merge_courses(["start", "finsh"], ["start", "finish"]) == ["start", "finsh", "finish"]
  expect merge_courses(["finish", "start"], ["start", "finish"]) == ["start", "finish"]
}

type Mat = start | half | finish
type Small = Int where 0 <= it <= 4

test "lateness changes nobody's times or place" (passes: List<(Mat, Small, Small)>) {
  prompt = passes.map(((mat, bib, minute)) => seen(mat.name, bib, minute))
  hurried = prompt.flat_map(event => [event, :publish(at(100_000))])
  prompt_rows = rows_after(prompt)
  expect prompt_rows.size == Set.of(passes.map(pass => pass.1)).size
  expect rows_after(hurried).map(row => copy row.cut_last(',').0)
    == prompt_rows.map(row => copy row.cut_last(',').0)
}
