import server/scenarios { read_file, run_command, wait }
import ./events { Event }
import ./helpers { at, reading_event, record }

// One reading is in the feed, one is late and one is held.
fn morning() -> List<Event> {
  [
    :course(["finish"]),
    reading_event("finish", bib: 1, second: 5),
    :publish(at(5)),
    reading_event("finish", bib: 2, second: 4),
    reading_event("finish", bib: 3, second: 6),
  ]
}

fn scripted_main() -> u8 {
  {
    match Env.args()[0].text() {
      "run" => record(morning())
      "fast" => record([
        reading_event("finish", bib: 4, second: 60),
        reading_event("finish", bib: 6, second: 12),
      ])
      "prompt" => record([reading_event("finish", bib: 5, second: 11)])
      else => Console.print("{finish("race", gun: none)}")
    }

    0
  } catch _ {
    1
  }
}

test "finishing again after any failure gives the same feed and results" with scenarios {
  scenarios.run(scripted_main, autostart: false, () => {
    expect run_command("run").exit_code == 0
    wait(10s)
    _ = simulate(() => run_command("finish"))
    expect run_command("finish").stdout == "{Summary { in_feed: 2, late: 1 }}\n"
    expect read_file("race/feed") == """
      2027-03-01T09:00:05.000Z finish 1 #1
      2027-03-01T09:00:06.000Z finish 3 #3

      """
    expect read_file("race/results.csv") == """
      place,bib,elapsed,finish,notes
      1,2,,2027-03-01T09:00:04.000Z,finish too_late
      2,1,,2027-03-01T09:00:05.000Z,
      3,3,,2027-03-01T09:00:06.000Z,

      """
  })
}

test "finishing with a fast clock's reading doesn't make the next run's late" with scenarios {
  scenarios.run(scripted_main, autostart: false, () => {
    expect run_command("run").exit_code == 0 and run_command("fast").exit_code == 0
    wait(10s)
    expect run_command("finish").stdout == "{Summary { in_feed: 2, late: 3 }}\n"
    expect read_file("race/late") == """
      2027-03-01T09:00:04.000Z finish 2 #2 too_late received=2027-03-01T09:00:05.000Z
      2027-03-01T09:00:12.000Z finish 6 #5 still_ahead received=2027-03-01T09:00:13.000Z
      2027-03-01T09:01:00.000Z finish 4 #4 still_ahead received=2027-03-01T09:01:01.000Z

      """

    expect run_command("prompt").exit_code == 0
    wait(2m)
    expect run_command("finish").stdout == "{Summary { in_feed: 3, late: 3 }}\n"
    expect read_file("race/results.csv") == """
      place,bib,elapsed,finish,notes
      1,2,,2027-03-01T09:00:04.000Z,finish too_late
      2,1,,2027-03-01T09:00:05.000Z,
      3,3,,2027-03-01T09:00:06.000Z,
      4,5,,2027-03-01T09:00:11.000Z,
      5,6,,2027-03-01T09:00:12.000Z,finish still_ahead
      6,4,,2027-03-01T09:01:00.000Z,finish still_ahead

      """
  })
}
