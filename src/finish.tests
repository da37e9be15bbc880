import server/scenarios { read_file, run_command }
import ./helpers { at, reading_event }

// Leaves a race with one reading in the feed, one late and one held.
fn run_race() {
  var (race, ledger) = Race.open("race")
  history: List<Event> = [
    :course(["finish"]),
    reading_event("finish", bib: 1, second: 5),
    :publish(at(5)),
    reading_event("finish", bib: 2, second: 4),
    reading_event("finish", bib: 3, second: 6),
  ]
  var output = Output {}
  for event in history { event.apply(edit ledger, edit output) }
  race.commit(Batch { events: history, output })
}

fn scripted_main() -> u8 {
  {
    if Env.args()[0] == "run" { run_race() } else { Console.print("{finish("race")}") }
    0
  } catch _ {
    1
  }
}

test "finishing again after any failure gives the same feed and results" with scenarios {
  scenarios.run(scripted_main, autostart: false, () => {
    expect run_command("run").exit_code == 0
    _ = simulate(() => run_command("finish"))
    expect run_command("finish").stdout == "{Summary { in_feed: 2, late: 1 }}\n"
    expect read_file("race/feed") == """
      2027-03-01T09:00:05.000Z finish 1 #1
      2027-03-01T09:00:06.000Z finish 3 #3

      """
    expect read_file("race/results.csv") == """
      place,bib,elapsed,finish,notes
      1,2,,2027-03-01T09:00:04.000Z,finish too_late
      2,1,,2027-03-01T09:00:05.000Z,
      3,3,,2027-03-01T09:00:06.000Z,

      """
  })
}
