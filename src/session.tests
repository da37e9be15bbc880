// These tests run the real loop and files on a simulated machine, with scripted pipes.
import file_details
import io
import system { FakeDisk, FakeLog }
import server/scenarios { read_file, run_command, start_command, wait }
import ./batch { Batch }
import ./corrections
import ./events { OutputFile }
import ./finish
import ./helpers { correction, test_options }
import ./journal
import ./ledger { Ledger }
import ./options { Options }
import ./requests { Request }
import ./spans { Span }

// Each pipe gives its inputs in order, one for each read. A flood repeats them forever.
data ScriptedPipe {
  inputs: List<Input>,
  is_flood: Bool = false,
  is_empty_until: Moment = Moment.epoch(),
  stalled_read: Size? = none,  // The whole machine stalls during this one.
  stall: Duration = 1s,
  reads: Size = 0,
}

data ScriptedPipes { pipes: List<ScriptedPipe> }

ScriptedPipes is Inputs {
  fn count(self) -> Size { @pipes.size }
  fn wait(edit self, _checkpoints: [Size], limit: Duration) { _ = tasks.sleep(limit) }

  fn read(edit self, checkpoint: Size, max_bytes: Size) -> Input {
    edit pipe = @pipes[checkpoint]
    if Clock.now() < pipe.is_empty_until { return :nothing }
    if pipe.stalled_read == pipe.reads { _ = tasks.sleep(pipe.stall) }
    next = if pipe.is_flood { pipe.reads % pipe.inputs.size } else { pipe.reads }
    if edit pipe.inputs.get(next) is some(:bytes(bytes)) and bytes.size > max_bytes {
      rest = bytes.split_off(max_bytes)
      pipe.inputs.insert(next + 1, :bytes(rest))
    }

    pipe.reads += 1
    pipe.inputs.get(next) else :nothing
  }

  fn close(edit self, checkpoint: Size) { @pipes[checkpoint] = ScriptedPipe { inputs: [] } }
}

fn text(text: Str) -> Input { :bytes(text.bytes) }
fn reading(bib: Int, age: Duration) -> Input { text("{Clock.now() - age} {bib}\n") }

// The largest pipe that Linux gives a user, filled with blank lines and then one reading.
fn full_pipe(bib: Int) -> Input {
  blanks = "{" ".repeat(1023)}\n".repeat(1024)
  text("{blanks}{Clock.now()} {bib}\n".last_bytes(1 << 20))
}

// Runs a merger for that long, and returns its exit code.
fn merge(
  take start: ScriptedPipe,
  take finish: ScriptedPipe,
  lasts: Duration,
  once_within: Span? = none,
) -> u8 {
  {
    (race, ledger) = Race.open("race")
    options = Options { ..test_options, wait: 200ms, once_within }
    var pipes = ScriptedPipes { pipes: [start, finish] }
    var session = Session.begin(race, ledger, ["start", "finish"], options)
    tasks.limit_waits(lasts, () => session.run(edit pipes))
    0
  } catch _ {
    1
  }
}

// Its span would make a repeat of the second reading, and its wait would publish them both.
fn fail_to_start() -> u8 {
  {
    (race, ledger) = Race.open("race")
    options = Options { ..test_options, wait: 0s, max_age: 2h, once_within: 5s }
    inputs = [reading(1, 90m), reading(1, 90m), reading(2, 3h), text("2027")]
    var pipes = ScriptedPipes {
      pipes: [ScriptedPipe { inputs, is_empty_until: Clock.now() + 50ms }],
    }

    salvage(race, ledger, ["start", "stray"], options, edit pipes)
    0
  } catch _ {
    1
  }
}

// Prints the ids of the race's corrections.
fn ask(request: Request) -> u8 {
  given = corrections.ask("race", request) catch e { return io.report(1, "{e}") }
  for one in given { Console.print("{one.id}") }
  0
}

fn id_argument() -> Int { Env.args()[1].to_int() else panic("that isn't an id") }

fn scripted_main() -> u8 {
  silent = ScriptedPipe { inputs: [] }
  match Env.args()[0].text() {
    "busy" => merge(
      ScriptedPipe { inputs: [reading(1, 3s), reading(2, 1s), text("2027"), :hung_up] },
      ScriptedPipe { inputs: [reading(3, 2s), :nothing, reading(4, 9s), reading(5, -1h)] },
      lasts: 700ms,
    )
    "flood" => merge(
      ScriptedPipe { inputs: [reading(1, 0s)], is_flood: true },
      ScriptedPipe { inputs: [reading(2, 0s)] },
      lasts: 1s,
    )
    "stop" => merge(
      ScriptedPipe { inputs: [reading(1, 0s), reading(2, 0s), reading(3, 0s), text("2027")] },
      silent,
      lasts: 1ms,
    )
    "backlog" => merge(
      ScriptedPipe { inputs: [full_pipe(1)] },
      ScriptedPipe { inputs: [:nothing, :nothing, reading(2, 0s)] },
      lasts: 3s,
    )
    "full" => merge(
      ScriptedPipe { inputs: [full_pipe(1)] },
      ScriptedPipe { inputs: [text("\n"), :hung_up, reading(2, 0s)] },
      lasts: 1ms,
    )
    "never_dry" => merge(
      ScriptedPipe { inputs: List.filled_by(100, bib => reading(bib, 0s)) },
      silent,
      lasts: 1ms,
    )
    "stall" => merge(
      ScriptedPipe { inputs: [reading(1, 10ms)], is_empty_until: Clock.now() + 290ms },
      ScriptedPipe { inputs: [reading(2, 0s)], stalled_read: 1 },
      lasts: 2s,
    )
    "slow_read" => merge(
      ScriptedPipe { inputs: [reading(1, 10ms)], is_empty_until: Clock.now() + 1250ms },
      ScriptedPipe { inputs: [reading(2, 0s)], stalled_read: 0 },
      lasts: 2s,
    )
    "fast_finish" => merge(
      silent,
      ScriptedPipe { inputs: [reading(1, -1h)], is_empty_until: Clock.now() + 500ms },
      lasts: 1s,
    )
    "on_the_mat" => merge(
      ScriptedPipe { inputs: [reading(1, 20ms), reading(1, 10ms), reading(2, 0s), reading(1, 0s)] },
      ScriptedPipe { inputs: [reading(1, 0s)] },
      lasts: 1s,
      once_within: 1000h,
    )
    "long_stall" =>
      merge(ScriptedPipe { inputs: [], stalled_read: 0, stall: 15s }, silent, lasts: 20s)
    "failed_start" => fail_to_start()
    "finish" => {
      _ = finish.finish("race", gun: none) catch _ { return 1 }
      0
    }
    "correct" => ask(:correct(correction("finish", 1h, id: id_argument())))
    "correct_half" => ask(:correct(correction("half", 1h)))
    "list" => ask(:list(id_argument()))
    else => merge(silent, silent, lasts: 1s)
  }
}

fn with_machine(scene: fn()) { scenarios.run(scripted_main, autostart: false, scene) }

// Returns one word from each line of one of the race's files.
fn column(file: Str, index: Int) -> List<Text> {
  contents = read_file("race/{file}") else ""
  contents.lines().map(line => copy (line.words().get(index) else panic("the line is short")))
}

test "readings go from the pipes to the files" with scenarios {
  with_machine(() => {
    expect run_command("busy").exit_code == 0
    expect column("feed", 2) == ["1", "3", "2"]
    expect column("late", 4) == ["too_late", "clock_ahead"]
    expect column("scraps", 2) == ["cut_off"]
  })
}

test "a flood doesn't keep the others from being read, or the merger from stopping" with scenarios {
  with_machine(() => {
    expect run_command("flood").exit_code == 0
    expect column("feed", 2)[..2] == ["1", "2"]
  })
}

test "a stop empties the pipes, and the next run publishes what was held" with scenarios {
  with_machine(() => {
    expect run_command("stop").exit_code == 0
    expect column("feed", 2) == [] and column("scraps", 2) == ["cut_off"]
    expect run_command("idle").exit_code == 0
    expect column("feed", 2) == ["1", "2", "3"]
  })
}

test "a failed start keeps what was sent, and changes neither the course nor the span"
    with scenarios {
  with_machine(() => {
    expect run_command("idle").exit_code == 0 and run_command("failed_start").exit_code == 0
    expect column("feed", 2) == [] and column("scraps", 2) == ["cut_off"]
    expect run_command("finish").exit_code == 0
    expect column("feed", 2) == ["1", "1"] and column("late", 4) == ["clock_behind"]
    expect column("results.csv", 0)[0] == "place,bib,elapsed,start,finish,notes"
  })
}

test "a long backlog is read a share at a time" with scenarios {
  with_machine(() => {
    expect run_command("backlog").exit_code == 0
    expect column("feed", 2) == ["2", "1"] and column("scraps", 2) == []
  })
}

test "a stop empties the largest pipe, and one whose writer has just changed" with scenarios {
  with_machine(() => {
    expect run_command("full").exit_code == 0
    expect run_command("idle").exit_code == 0
    expect column("feed", 2) == ["1", "2"] and column("scraps", 2) == []
  })
}

// The last round takes one reading, and each of the stop's reads takes another.
test "a stop that gives up on a busy pipe still journals all that it read there" with scenarios {
  with_machine(() => {
    expect run_command("never_dry").exit_code == 0
    expect run_command("idle").exit_code == 0
    expect column("feed", 2) == List.filled_by(1 + max_closing_reads, bib => "{bib}")
  })
}

// Bib 2's wait runs out during the stall. Bib 1 came in time, just after its pipe had been read.
test "a stall in the middle of a round doesn't make a prompt reading late" with scenarios {
  with_machine(() => {
    expect run_command("stall").exit_code == 0
    expect column("feed", 2) == ["1", "2"] and column("late", 2) == []
  })
}

test "a reading's wait starts when it's read, and not when its round began" with scenarios {
  with_machine(() => {
    expect run_command("slow_read").exit_code == 0
    expect column("feed", 2) == ["1", "2"] and column("late", 2) == []
  })
}

test "whatever fails, no reading is repeated or skipped, and no line is taken back" with scenarios {
  with_machine(() => {
    _ = simulate(() => run_command("busy"))
    shown = read_file("race/feed") else ""

    // The last of these readings has the highest number, so none before it can go unnoticed.
    expect run_command("stop").exit_code == 0
    expect run_command("idle").exit_code == 0
    expect column("feed", 2).last_items(3) == ["1", "2", "3"]
    numbers = (column("feed", 3) + column("late", 3)).sorted()
    expect numbers == List.filled_by(numbers.size, i => "#{i + 1}")
    expect column("feed", 0).is_sorted()
    expect (read_file("race/feed") else "").starts_with(shown.cut('\0').0)
  })
}

test "whatever fails, a crossing is announced once, and each repeat is kept" with scenarios {
  set_time_limit(120s)
  with_machine(() => {
    _ = simulate(() => run_command("on_the_mat"))
    expect run_command("on_the_mat").exit_code == 0
    expect column("feed", 1).sorted() == ["finish", "start", "start"]
    expect column("feed", 2).sorted() == ["1", "1", "2"]
    numbers = column("feed", 3) + column("late", 3)
    expect numbers.size >= 5
    expect numbers.sorted() == List.filled_by(numbers.size, i => "#{i + 1}").sorted()
  })
}

test "a running merger takes corrections from several commands at once, each once" with scenarios {
  with_machine(() => {
    merger = start_command("fast_finish")
    wait(50ms)
    commands = [1, 2, 3].map(id => start_command("correct {id}"))
    for command in commands { expect command.wait_for_exit(1s) == 0 }
    expect run_command("correct_half").stderr.contains("half")
    expect run_command("list 4").stdout.lines().sorted() == ["1", "2", "3"]
    expect merger.exit_code() is none and merger.wait_for_exit(1s) == 0
    expect column("feed", 2) == ["1"] and merger.stderr() == ""
    expect read_file("race/.request") is none and read_file("race/.answer") is none
  })
}

test "a command that gives up or is killed while the merger is stalled has no effect"
    with scenarios {
  with_machine(() => {
    merger = start_command("long_stall")
    wait(1s)
    command = start_command(each("correct 1", "list 1"))
    expect command.wait_for_exit(9900ms) is none
    if each(false, true) { command.signal(:kill) } else { expect command.wait_for_exit(200ms) == 1 }
    wait(each(1s, 5s))
    listed = run_command("list 2")
    expect listed.exit_code == 0 and listed.stdout == "" and merger.wait_for_exit(10s) == 0
  })
}

test "whatever fails, a confirmed correction stays in force, and none counts twice" with scenarios {
  set_time_limit(120s)
  with_machine(() => {
    expect run_command("idle").exit_code == 0
    exit_code = simulate(() => {
      merger = start_command("idle")
      wait(50ms)
      outcome = run_command("correct 1")
      _ = merger.wait_for_exit(1m)
      outcome.exit_code
    })

    expect run_command("fast_finish").exit_code == 0
    listed = run_command("list 2").stdout
    expect listed == "1\n" or (listed == "" and exit_code != 0)
    expect column(if listed == "" { "late" } else { "feed" }, 2) == ["1"]
  })
}

// What the journal says that a file has.
fn own_lines(file: OutputFile) -> Text {
  var ledger = Ledger.new(), lines = ""
  _ = journal.replay(io.open("race/journal"), history => {
    lines.add(Batch.of(history, edit ledger).output.text(file))
  })

  lines
}

fn has_own_lines(file: OutputFile) -> Bool {
  path: Path = "race/{file.name}"
  io.stat_no_follow(path)?.kind == :file and io.read(path) == own_lines(file).bytes
}

type Edit =
  | remove
  | move_away
  | save_copy(lost_bytes: u8)
  | cut(lost_bytes: u8)
  | add_line
  | link_to_journal
  | make_folder

// Returns false if that left the file as it was.
fn Edit.apply(self, file: OutputFile) -> Bool {
  path: Path = "race/{file.name}"
  lines = io.read(path)
  match self {
    :remove => io.remove(path)
    :move_away => io.rename(path, "moved")
    :save_copy(lost) => io.save(path, lines[..max(lines.size - Int(lost), 0)])
    :cut(lost) => {
      io.open_to_write(path).resize(max(lines.size - Int(lost), 0))
      return lost > 0 and lines.size > 0
    }
    :add_line => io.open_to_write(path).add("Lunch is at one\n")
    :link_to_journal => {
      file_details.make_symlink("journal", at: "race/link")
      io.rename("race/link", path)
    }
    :make_folder => {
      io.remove(path)
      io.make_folders(path)
    }
  }

  true
}

type Edits = List<(OutputFile, Edit)> where it.size <= 4
type Rounds = Int where 0 <= it <= 30

// Each file gets a line in each of the first `busy_rounds`, and then nothing arrives.
test "however and whenever a file is spoiled, it soon has its own lines, and a warning" (
  edits: Edits,
  edit_at_stop: (OutputFile, Edit),
  busy_rounds: Rounds,
) with Fs, Disk, FileInfo, FileControl = FakeDisk.new(), Log = FakeLog.new() {
  inputs = List.filled_by(busy_rounds, bib => {
    text("{Clock.now() - 1m} {bib}\n{Clock.now() + 1h} {bib}\nnoise {bib}\n")
  })

  (race, ledger) = Race.open("race")
  var session = Session.begin(race, ledger, ["start"], test_options)
  var pipes = ScriptedPipes { pipes: [ScriptedPipe { inputs }] }
  tasks.cancel_when(
    () => session.run(edit pipes),
    () => {
      {
        _ = tasks.sleep(250ms)
        for (file, change) in edits {
          Log.lines.clear()
          is_spoiled = change.apply(file)
          _ = tasks.sleep(2s)
          expect OutputFile.all.all(has_own_lines)
          expect Log.lines.count(line => line.contains("race/")) == if is_spoiled { 1 } else { 0 }
        }

        _ = edit_at_stop.1.apply(edit_at_stop.0)
      } catch e {
        panic("{e}")
      }
    },
  )

  Disk.restart(0)
  expect OutputFile.all.all(has_own_lines)
  expect own_lines(:late).lines().size == busy_rounds
}
