import /src/events { Output }
import /src/helpers { Mat, at, reading_event }
import /src/ledger { Ledger }
import /src/results { Results }

test "the latest run gives the order, and keeps the checkpoints that it left out" {
  expect merge_courses(["start", "finish"], ["start", "half", "finish"])
    == ["start", "half", "finish"]
  expect merge_courses(["start", "half", "finish"], ["half"]) == ["start", "half", "finish"]
  expect merge_courses(["start", "finsh"], ["start", "finish"]) == ["start", "finsh", "finish"]
  expect merge_courses(["finish", "start"], ["start", "finish"]) == ["start", "finish"]
}

// Returns the results of one runner, who was seen at these checkpoints an hour apart.
fn csv_after_runs(runs: List<List<Text>>, seen_at: List<Text>) -> Text {
  var ledger = Ledger.new(), output = Output { courses: runs }
  for hour, name in seen_at {
    reading_event(name, bib: 1, second: hour * 3600).apply(edit ledger, edit output)
  }

  output.feed = ledger.publish(at(100_000)).feed
  var results = Results.new()
  results.add(output)
  results.csv(ledger.clocks, gun: none)
}

test "a reading that a failed start kept has a row, and no column until a run names its checkpoint" {
  expect csv_after_runs([], seen_at: ["start"]) == "place,bib,elapsed,notes\n,1,,\n"
}

test "a pipe's name that was mistyped at a restart doesn't become the finish" {
  runs: List<List<Text>> = [["start", "finish"], ["start", "finsh"], ["start", "finish"]]
  expect csv_after_runs(runs, seen_at: ["start", "finish"])
    == "place,bib,elapsed,start,finish,notes\n1,1,1:00:00.000,{at(0)},{at(3600)},\n"
}

// A run reads some of the pipes. If a name is mistyped, it's started again with the right one.
// Only runs of the same size make the same mistake.
data Restart { left_out: List<Mat>, mistyped: Mat? }

test "restarts that leave out or mistype pipes don't change the results" (
  mistyped_at_first: Mat?,
  restarts: List<Restart>,
) {
  var runs = List<List<Text>>()
  for restart in [Restart { left_out: [], mistyped: mistyped_at_first }] + restarts {
    mats = Mat.all.filter(mat => not restart.left_out.has(mat))
    runs.push(mats.map(mat => if restart.mistyped == mat {
      "{mat.name}{mats.size}"
    } else {
      "{mat.name}"
    }))

    runs.push(mats.map(mat => "{mat.name}"))
  }

  course: List<Text> = ["start", "half", "finish"]
  expect csv_after_runs(runs, seen_at: course) == csv_after_runs([course], seen_at: course)
}

test "a name that's mistyped again in a smaller run stays until the next full one" {
  course: List<Text> = ["start", "finish"]
  runs: List<List<Text>> = [["strat", "finish"], course, ["strat"], ["start"]]
  expect csv_after_runs(runs, seen_at: course).starts_with("place,bib,elapsed,strat,start,finish,")
  expect csv_after_runs(runs + [course], seen_at: course)
    == csv_after_runs([course], seen_at: course)
}

test "whichever checkpoints are dead, runs that leave out pipes don't change the results" (
  dead: List<Mat>,
  left_out: List<(Mat, Mat)>,
) {
  course: List<Text> = ["start", "half", "finish"]
  seen_at = course.filter(name => dead.all(mat => mat.name != name))
  runs =
    left_out.map(((one, other)) => course.filter(name => name != one.name and name != other.name))
  expect csv_after_runs([course] + runs, seen_at) == csv_after_runs([course], seen_at)
}

test "a dead checkpoint stays in the course if a smaller run leaves it out" {
  runs: List<List<Text>> = [["start", "half", "finish"], ["half", "finish"], ["half"]]
  expect csv_after_runs(runs, seen_at: ["half"])
    == "place,bib,elapsed,start,half,finish,notes\n,1,,,{at(0)},,\n"
}

test "a checkpoint with readings stays in the course if another takes its pipe's place" {
  expect csv_after_runs([["start", "half"], ["half", "finish"]], seen_at: ["start", "finish"])
    == "place,bib,elapsed,start,half,finish,notes\n1,1,1:00:00.000,{at(0)},,{at(3600)},\n"
}
