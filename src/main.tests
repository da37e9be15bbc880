// These tests run the real main on a simulated machine. The scripts in test/ use real pipes.
import time
import server/scenarios { CommandResult, main_host, read_file, run_command, write_file }
import ./batch { Batch }
import ./events { Event }
import ./ledger { Arrival }
import ./lines { Bib, Reading }

fn with_tool(scene: fn()) {
  scenarios.run(main, autostart: false, files: [("notes", "")], scene)
}

fn is_refused(arguments: Str, exit_code: Int, message: Str) -> Bool {
  outcome = run_command(arguments)
  outcome.exit_code == exit_code and outcome.stderr.contains(message)
}

test "a bad command line is refused" with scenarios {
  with_tool(() => {
    expect is_refused("run race", 2, "PIPE")
    expect is_refused("run race a/start b/start", 2, "two checkpoints are named start")
    expect is_refused("run race 21,1k", 2, "may only have letters")
    expect is_refused("run race start --wait=-1s", 2, "--wait")
  })
}

expect Run {} == Run { wait: 10s, max_lag: 1m, max_ahead: 1m, max_age: 24h }  // As README.md says.

test "a race that was never run can't be finished" with scenarios {
  with_tool(() => { expect is_refused("finish race", 1, "no such file") })
}

test "an ordinary file isn't taken for a pipe" with scenarios {
  with_tool(() => {
    expect is_refused("run race notes", 1, `"notes" isn't a named pipe`)
  })
}

fn seen(checkpoint: Str, bib: Bib, time_of_day: Str) -> Event {
  moment = time.parse("2026-10-04T{time_of_day}Z") else panic("that isn't a time")
  :reading(Arrival { checkpoint, reading: Reading { time: moment, bib }, received: moment }, none)
}

// Bib 9 warms up across both mats, before the gun at 08:00. Every reading is still held.
fn journal_warm_up() {
  main_host().run_function(() => {
    {
      var (race, ledger) = Race.open("race")
      history: List<Event> = [
        :course(["start", "finish"]),
        seen("start", 9, "07:40:00"),
        seen("finish", 9, "07:41:40"),
        seen("start", 1, "08:00:00"),
        seen("start", 9, "08:00:10"),
        seen("finish", 1, "10:20:00"),
        seen("finish", 9, "10:30:00"),
      ]

      race.commit(Batch.replay(history, edit ledger))
    } catch e {
      panic("{e}")
    }
  })
}

test "a warm-up before the gun doesn't win the race" with scenarios {
  with_tool(() => {
    journal_warm_up()
    expect run_command("finish race --gun 2026-10-04T08:00:00Z").exit_code == 0
    expect read_file("race/results.csv") == """
      place,bib,elapsed,start,finish,notes
      1,1,2:20:00.000,2026-10-04T08:00:00.000Z,2026-10-04T10:20:00.000Z,
      2,9,2:29:50.000,2026-10-04T08:00:10.000Z,2026-10-04T10:30:00.000Z,

      """
  })
}

test "a gun time may be any RFC 3339 time up to now, and only a race can be given one"
    with scenarios {
  with_tool(() => {
    write_file("race/journal", "")
    for option in [
      "--gun 2026-10-04T08:00:00Z",
      "",
      "--gun 2026-10-04T10:00:00.250+02:00",
      "--gun '2026-10-04 08:00:00z'",
      "--gun {Clock.now()}",
    ] {
      expect run_command("finish race {option}")
        == CommandResult { stdout: "in the feed: 0, late: 0, scraps: 0\n" }
    }

    expect is_refused("finish nowhere --gun 2026-10-04T08:00:00Z", 1, "journal")
  })
}

test "a gun time that can't be read, or hasn't come, changes nothing" with scenarios {
  with_tool(() => {
    journal_warm_up()
    before = main_host().edit_disk(disk => copy disk.files)
    for gun in ["08:00", "2026-10-04T08:00:00", "2099-01-01T08:00:00Z", "{Clock.now() + 1s}"] {
      expect is_refused("finish race --gun {gun}", 2, "--gun")
      expect main_host().edit_disk(disk => copy disk.files) == before
    }
  })
}
