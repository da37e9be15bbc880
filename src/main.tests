// These tests run the real main on a simulated machine. The scripts in test/ use real pipes.
import codec
import time
import server/scenarios { CommandResult, main_host, read_file, run_command, write_file }
import ./lines { Bib }
import ./merger { Merger }
import ./pace { Now }

fn with_tool(scene: fn()) {
  scenarios.run(main, autostart: false, files: [("notes", "")], scene)
}

fn is_refused(arguments: Str, exit_code: Int, message: Str) -> Bool {
  outcome = run_command(arguments)
  outcome.exit_code == exit_code and outcome.stderr.contains(message)
}

// Runs a command that has to succeed.
fn output_of(arguments: Str) -> Text {
  outcome = run_command(arguments)
  expect outcome == CommandResult { stdout: outcome.stdout }
  outcome.stdout
}

// Finishes the race, and returns results.csv.
fn results(options: Str = "") -> Text {
  _ = output_of("finish race {options}")
  read_file("race/results.csv") else panic("finish saves the results")
}

test "a bad command line is refused" with scenarios {
  with_tool(() => {
    expect is_refused("run race", 2, "PIPE")
    expect is_refused("run race a/start b/start", 2, "two checkpoints are named start")
    expect is_refused("run race 21,1k", 2, "may only have letters")
    expect is_refused("run race start 21,1k", 2, "21,1k")
    expect is_refused("corrections race", 1, "journal")
    expect is_refused("run race start --wait=-1s", 2, "--wait")
  })
}

// As README.md says.
expect Options {} == Options { wait: 10s, max_lag: 1m, max_ahead: 1m, max_age: 24h }
expect Options {}.once_within is none

test "a span for repeats that's missing, negative or unreadable changes nothing" with scenarios {
  with_tool(() => {
    before = main_host().edit_disk(disk => copy disk.files)
    for span in [" soon", " -5s", "=-1us", "", "=", " 5", " --wait 1s"] {
      expect is_refused("run race start finish --once-within{span}", 2, "--once-within")
    }

    expect is_refused("run race half half --once-within 0s", 2, "half")
    expect is_refused("finish race", 1, "journal")
    expect main_host().edit_disk(disk => copy disk.files) == before

    write_file("race/journal", "")
    expect is_refused("finish race --once-within 5s", 2, "--once-within")
  })
}

test "a race that was never run can't be finished" with scenarios {
  with_tool(() => { expect is_refused("finish race", 1, "no such file") })
}

test "a journal's torn end is set aside, with a warning that names its file" with scenarios {
  with_tool(() => {
    write_file("race/journal", "torn")
    outcome = run_command("finish race")
    expect outcome.exit_code == 0 and outcome.stdout == "in the feed: 0, late: 0, scraps: 0\n"
    unread = outcome.stderr.trim().cut_last(' ').1 else ""
    expect unread.starts_with("race/journal.unread-0-")
    expect read_file(unread) == "torn" and read_file("race/journal") == ""
  })
}

test "a feed that the journal doesn't account for is refused, and left as it is" with scenarios {
  with_tool(() => {
    feed = "2026-10-04T10:10:00.000Z finish 1 #1\n"
    write_file("race/journal", "")
    write_file("race/feed", feed)
    expect is_refused("finish race", 1, "race/feed") and read_file("race/feed") == feed
    expect output_of("corrections race") == "" and read_file("race/feed") == feed
  })
}

test "an ordinary file isn't taken for a pipe" with scenarios {
  with_tool(() => {
    expect is_refused("run race notes", 1, `"notes" isn't a named pipe`)
  })
}

test "a start that's refused for a pipe's name isn't a run" with scenarios {
  with_tool(() => {
    write_file("race/journal", "")
    write_file("backlog", "2026-10-04T10:10:00Z 1\n")
    name = each("typo/finish", "backlog")
    expect is_refused("run race start half {name}", 1, name)
    expect read_file("race/journal") == ""
    expect is_refused("correct race start --fast 8s", 2, "start")
    expect output_of("finish race --gun 2026-10-04T08:00:00Z")
      == "in the feed: 0, late: 0, scraps: 0\n"
  })
}

fn on_race_day(time_of_day: Str) -> Moment {
  time.parse("2026-10-04T{time_of_day}Z") else panic("that isn't a time")
}

data Sent { checkpoint: Text, bib: Bib, time: Moment, delay: Duration }

fn sent(checkpoint: Str, bib: Bib, time_of_day: Str, delay: Duration = 0s) -> Sent {
  Sent { checkpoint, bib, time: on_race_day(time_of_day), delay }
}

// Journals a run that has the default options, and receives each line `delay` after its time.
fn journal_run(lines: [Sent], names: List<Text> = ["start", "half", "finish"]) {
  main_host().run_function(() => {
    {
      var (race, ledger) = Race.open("race")
      var running = Merger.new(names, Options {}, ledger, session.now())
      for line in lines {
        pipe = names.find(line.checkpoint) else panic("the run has no such pipe")
        now = Now { wall: line.time + line.delay, steady: Clock.monotonic() }
        running.receive(pipe, "{line.time} {line.bib}\n", now)
      }

      race.commit(running.take_batch())
    } catch e {
      panic("{e}")
    }
  })
}

// Bib 9 warms up across both mats, before the gun at 08:00. Every reading is still held.
fn journal_warm_up() {
  lines = [
    sent("start", 9, "07:40:00"),
    sent("finish", 9, "07:41:40"),
    sent("start", 1, "08:00:00"),
    sent("start", 9, "08:00:10"),
    sent("finish", 1, "10:20:00"),
    sent("finish", 9, "10:30:00"),
  ]

  journal_run(lines, names: ["start", "finish"])
}

test "a warm-up before the gun doesn't win the race" with scenarios {
  with_tool(() => {
    journal_warm_up()
    expect run_command("finish race --gun 2026-10-04T08:00:00Z").exit_code == 0
    expect read_file("race/results.csv") == """
      place,bib,elapsed,start,finish,notes
      1,1,2:20:00.000,2026-10-04T08:00:00.000Z,2026-10-04T10:20:00.000Z,
      2,9,2:29:50.000,2026-10-04T08:00:10.000Z,2026-10-04T10:30:00.000Z,

      """
  })
}

test "a gun time may be any RFC 3339 time up to now, and only a race can be given one"
    with scenarios {
  with_tool(() => {
    write_file("race/journal", "")
    for option in [
      "--gun 2026-10-04T08:00:00Z",
      "",
      "--gun 2026-10-04T10:00:00.250+02:00",
      "--gun '2026-10-04 08:00:00z'",
      "--gun {Clock.now()}",
    ] {
      expect run_command("finish race {option}")
        == CommandResult { stdout: "in the feed: 0, late: 0, scraps: 0\n" }
    }

    expect is_refused("finish nowhere --gun 2026-10-04T08:00:00Z", 1, "journal")
  })
}

test "a gun time that can't be read, or hasn't come, changes nothing" with scenarios {
  with_tool(() => {
    journal_warm_up()
    before = main_host().edit_disk(disk => copy disk.files)
    for gun in ["08:00", "2026-10-04T08:00:00", "2099-01-01T08:00:00Z", "{Clock.now() + 1s}"] {
      expect is_refused("finish race --gun {gun}", 2, "--gun")
      expect main_host().edit_disk(disk => copy disk.files) == before
    }
  })
}

// Both readers send all their lines at 11:00.
fn journal_backlogs(first_finish: Str) {
  lines = [
    sent("start", 1, "08:00:00"),
    sent("start", 2, "08:00:10"),
    sent("finish", 1, first_finish),
    sent("finish", 2, "09:30:00"),
  ]

  delayed = lines.map(line => Sent { ..line, delay: on_race_day("11:00:00") - line.time })
  journal_run(delayed, names: ["start", "finish"])
}

fn finish_times() -> List<Moment> {
  results().lines()[1..].filter_map(row => time.parse(try row.split(',').get(4)))
}

test "a slow finish is corrected after the race, and that can be undone" with scenarios {
  with_tool(() => {
    journal_backlogs(first_finish: "09:20:00")
    uncorrected = results()
    feed = read_file("race/feed")
    expect output_of("correct race finish --slow 1h") == "finish slow 1:00:00.000 from #1\n"
    expect results() == """
      place,bib,elapsed,start,finish,notes
      1,1,2:20:00.000,2026-10-04T08:00:00.000Z,2026-10-04T10:20:00.000Z,finish corrected
      2,2,2:29:50.000,2026-10-04T08:00:10.000Z,2026-10-04T10:30:00.000Z,finish corrected

      """

    _ = output_of("correct race finish --fast 0s")
    expect results() == uncorrected and read_file("race/feed") == feed
    expect output_of("corrections race")
      == "finish slow 1:00:00.000 from #1\nfinish fast 0:00:00.000 from #1\n"
  })
}

test "a correction covers the readings from its number, and the latest one applies" with scenarios {
  with_tool(() => {
    journal_backlogs(first_finish: "10:20:08")
    _ = output_of("correct race finish --fast 8s")
    expect output_of("correct race finish --slow 1h --from 4")
      == "finish slow 1:00:00.000 from #4\n"
    expect finish_times() == [on_race_day("10:20:00"), on_race_day("10:30:00")]
    _ = output_of("correct race finish --fast 8s")
    expect finish_times() == [on_race_day("09:29:52"), on_race_day("10:20:00")]
    expect output_of("correct race finish --slow 497000h1ms --from 5")
      == "finish slow 497000:00:00.001 from #5\n"
    expect is_refused("correct race finish --slow 1h --from 6", 2, "--from")
    expect output_of("corrections race").lines().size == 4
  })
}

test "a correction that's refused changes nothing, and nor does a listing" with scenarios {
  with_tool(() => {
    write_file("race/journal", "")
    before = main_host().edit_disk(disk => copy disk.files)
    for (options, named) in [
      ("--fast 8s --slow 1h", "--fast"),
      ("--fast 1h --fast 8s", "--fast"),
      ("", "--slow"),
      ("--fast 8s --from 0", "--from"),
      ("--fast 1500us", "--fast"),
      ("--slow 1ns", "--slow"),
      ("--slow=-1s", "--slow"),
    ] {
      expect is_refused("correct race half {options}", 2, named)
      expect is_refused("correct nowhere half {options}", 2, named)
    }

    expect is_refused("correct race half --fast 1500us", 2, "milliseconds")
    expect is_refused("correct race half --slow 1h", 2, "half")
    expect is_refused("correct nowhere half --fast 8s", 1, "journal")
    expect is_refused("corrections nowhere", 1, "journal")
    expect output_of("corrections race") == ""
    expect main_host().edit_disk(disk => copy disk.files) == before
  })
}

test "whatever fails, a correction is made whole or not at all" with scenarios {
  with_tool(() => {
    journal_warm_up()
    scenarios.check_all_or_nothing("correct race finish --slow 1h", reads: ["corrections race"])
  })
}

test "a correction waits for another, and for a command that opens the race" with scenarios {
  set_time_limit(120s)
  with_tool(() => {
    journal_warm_up()
    other = each("correct race start --fast 8s", "finish race")

    // The first is paused for more than ten seconds, so the other may rightly give up.
    scenarios.check_concurrent(
      "correct race finish --slow 1h",
      other,
      reads: ["corrections race"],
      busy: ["another merger", "didn't answer"],
    )
  })
}

// The last version without corrections wrote this, in a run with --max-age 1m.
const old_journal = [
  "TVJHMQAAABUWu335gVzxYcGgxGJFc3RhcnRGZmluaXNoTVJHMQAAAC4v2LlwgVzxYcLFeYMeNptSxXkeUBaydmVkBkZm",
  "aW5pc2iCuITYxgEegJkcoGRkBsDI+k1SRzEAAAAr/HlTtIFc8WHCxXmDHjabUsV5Hrq3tnZlZAZFc3RhcnSCuITYxgEe",
  "AHrmdGVkBuBNUkcxAAAADyTmm9WBXPFhwcgXHgB65nRlZAY=",
]

test "a journal from before corrections gives the same lines, and can be corrected" with scenarios {
  with_tool(() => {
    write_file("race/journal", codec.from_base64(old_journal.join("")) else panic("it's base64"))
    _ = output_of("correct race finish --slow 1h")
    _ = output_of("correct race start --fast 2h")  // This is within the default --max-age.
    expect results() == """
      place,bib,elapsed,start,finish,notes
      1,1,2:00:30.000,2027-01-06T09:59:36.000Z,2027-01-06T12:00:06.000Z,start corrected; finish corrected

      """

    expect read_file("race/feed") == "2027-01-06T11:59:36.000Z start 1 #2\n"
    expect read_file("race/late")
      == "2027-01-06T11:00:06.000Z finish 1 #1 clock_behind received=2027-01-06T12:00:06.121040Z\n"
  })
}

test "a finisher whom the start missed keeps their place after walking across it" with scenarios {
  with_tool(() => {
    journal_run([
      sent("finish", 3, "07:50:00"),
      sent("start", 2, "08:00:00"),
      sent("start", 3, "08:00:00"),
      sent("half", 1, "09:05:00"),
      sent("half", 2, "09:10:00"),
      sent("finish", 1, "10:10:00"),
      sent("start", 1, "10:20:00"),
      sent("finish", 2, "10:25:00"),
    ])

    expect results() == """
      place,bib,elapsed,start,half,finish,notes
      1,1,,,2026-10-04T09:05:00.000Z,2026-10-04T10:10:00.000Z,start out_of_order 2026-10-04T10:20:00.000Z
      2,2,2:25:00.000,2026-10-04T08:00:00.000Z,2026-10-04T09:10:00.000Z,2026-10-04T10:25:00.000Z,
      ,3,,2026-10-04T08:00:00.000Z,,,finish out_of_order 2026-10-04T07:50:00.000Z

      """
  })
}

test "a fast clock's lines that are sent again don't change the winner" with scenarios {
  with_tool(() => {
    journal_run([
      sent("finish", 1, "10:11:10", delay: -70s),
      sent("finish", 2, "10:11:18", delay: -70s),
      sent("finish", 1, "10:11:10", delay: -58s),
      sent("finish", 2, "10:11:18", delay: -66s),
    ])

    expect results() == """
      place,bib,elapsed,start,half,finish,notes
      1,1,,,,2026-10-04T10:10:00.000Z,finish clock_ahead
      2,2,,,,2026-10-04T10:10:08.000Z,finish clock_ahead

      """
  })
}

test "a correction doesn't reach a good line that's sent again" with scenarios {
  with_tool(() => {
    journal_run([sent("start", 1, "08:00:00"), sent("finish", 1, "10:10:00")])
    _ = output_of("correct race finish --fast 8s --from 3")
    journal_run([sent("finish", 1, "10:10:00", delay: 1m)])
    expect results() == """
      place,bib,elapsed,start,half,finish,notes
      1,1,2:10:00.000,2026-10-04T08:00:00.000Z,,2026-10-04T10:10:00.000Z,

      """
    expect ["feed", "late"].sum(file => (read_file("race/{file}") else "").count(" #3 ")) == 1
  })
}

test "a dead finish stays in the course after two runs of one pipe each" with scenarios {
  with_tool(() => {
    journal_run([sent("start", 1, "08:00:00"), sent("half", 1, "09:05:00")])
    journal_run([], names: ["finish"])
    journal_run([], names: ["half"])
    expect results() == """
      place,bib,elapsed,start,half,finish,notes
      ,1,,2026-10-04T08:00:00.000Z,2026-10-04T09:05:00.000Z,,

      """
  })
}

test "with a gun time, a backlog that's sent the next day counts at its own times" with scenarios {
  with_tool(() => {
    journal_run([
      sent("start", 1, "08:00:00"),
      sent("start", 2, "08:00:00"),
      sent("finish", 1, "10:10:00", delay: 24h + 50m),
      sent("finish", 2, "12:00:00", delay: 23h),
    ])

    expect results("--gun 2026-10-04T08:00:00Z") == """
      place,bib,elapsed,start,half,finish,notes
      1,1,2:10:00.000,2026-10-04T08:00:00.000Z,,2026-10-04T10:10:00.000Z,finish too_late
      2,2,4:00:00.000,2026-10-04T08:00:00.000Z,,2026-10-04T12:00:00.000Z,

      """

    expect read_file("race/late")
      == "2026-10-04T10:10:00.000Z finish 1 #3 clock_behind received=2026-10-05T11:00:00.000Z\n"

    // Without it, the backlog can't be told from a slow clock.
    expect results().lines()[2]
      == "2,1,27:00:00.000,2026-10-04T08:00:00.000Z,,2026-10-05T11:00:00.000Z,finish clock_behind"
  })
}
