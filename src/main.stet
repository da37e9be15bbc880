// marathon run RACE PIPE... [--once-within SPAN]
// marathon finish RACE [--gun TIME]
// marathon correct RACE CHECKPOINT (--fast SPAN | --slow SPAN) [--from N]
// marathon corrections RACE
//
// Merges the readings from the checkpoints' named pipes into one feed, in the folder RACE.
import cli
import exec { Exec }
import io
import sockets
import time
import ./clocks { Correction, Direction, ReadingNumber, Refusal }
import ./corrections
import ./finish
import ./options { Options }
import ./outbox { Outbox, Unsent }
import ./pipes { Pipes }
import ./race { Race }
import ./session { Session }
import ./spans { Span }
import ./start

// Merges the readings from a race's checkpoints into one feed, in time order.
type Command =
  | run(race: cli.File, pipes: Files, Options)  // read the pipes, in course order, until stopped
  | finish(race: cli.File, Finish)  // publish what's still held, and save RACE/results.csv
  | correct(race: cli.File, checkpoint: Text, Correct)  // say how wrong a checkpoint's clock is
  | corrections(race: cli.File)  // list the corrections, in the order that they were given

Command is cli.Cli

data Finish {
  gun: time.Timestamp?,  // when the race began, in RFC 3339. Earlier readings give no time or place
}

Finish is cli.Cli { gun as "--gun TIME" }

type ErrorSpan = Span where it % 1ms == 0s, "has to be a whole number of milliseconds"

data Correct {
  fast: List<ErrorSpan>,    // how far ahead the clock is
  slow: List<ErrorSpan>,    // how far behind it is
  from: ReadingNumber = 1,  // only correct the readings numbered N or later
}

Correct is cli.Cli {
  fast as "--fast SPAN", slow as "--slow SPAN", from as "--from N"
}

type Files = List<cli.File> where it.size > 0

// The time that a stop gets to empty the pipes and sync.
const stop_grace = 30s

// A name goes into the output unquoted.
const name_characters =
  ascii_set_where(c => c is 'a'..='z' | 'A'..='Z' | '0'..='9' | '-' | '_' | '.')

// A checkpoint has its pipe's file name.
fn checkpoint_names(paths: [Path]) -> List<Text> {
  var names = List<Text>()
  for path in paths {
    file = path.name() else fail cli.invalid("marathon", "{path} doesn't name a pipe")
    name = file.bytes.utf8_lossy()
    if not name.bytes.all(byte => name_characters.has(byte)) {
      fail cli.invalid("marathon", "{name} may only have letters, digits, '-', '_' and '.'")
    }

    if names.has(name) {
      fail cli.invalid("marathon", "two checkpoints are named {name}")
    }

    names.push(name)
  }

  names
}

fn merge(folder: Path, paths: [Path], names: [Text], options: Options) {
  // A start that's refused for a name has opened no pipe, so writers that were waiting still are.
  claim before Exec.open_stream(_, _) { pipes.find_all returned _ }

  // No pipe is left open and unread while a stop waits for the disk, since it would take readings
  // that nobody will journal.
  claim before Pipes.close(_, closed) {
    after Race.commit(_, _) returned _ { Pipes.read(checkpoint: closed) called }
  }

  claim before Race.sync_files(_) {
    every Session.empty_and_close(_, _, emptied) returned _ {
      Pipes.close(checkpoint: emptied) called
    }
  }

  var (running, inputs) = start.begin_run(folder, paths, names, options)
  run_until_stopped(edit running, edit inputs)
}

fn run_until_stopped(edit running: Session, edit inputs: Pipes) {
  proved require running.is_in_step()

  // `merge`'s claim needs this, and Session can't state it, since it doesn't know of real pipes.
  claim before Pipes.close(_, closed) {
    Pipes.read(checkpoint: closed) called
      and after Race.commit(_, _) returned _ { Pipes.read(checkpoint: closed) called }
  }

  Log.line("marathon: started. Readings journaled so far: {running.merger.ledger.count}")
  running.run(edit inputs)
  held = running.merger.ledger.held.size
  Log.line("marathon: stopped. Readings held for the next run or finish: {held}")
}

fn run(folder: Path, paths: [Path], options: Options) -> u8 {
  names = checkpoint_names(paths) catch e { return cli.report(e) }
  (exit_code, _) = sockets.until_signal([:int, :term, :hup], stop_grace, () => {
    // No reading waits for a warning to be read.
    with Log, Unsent = Outbox.new() {
      outbox.keep_sending(() => merge(folder, paths, names, options))
    } catch e {
      return io.report(1, "marathon: {e}")
    }

    0
  })

  exit_code
}

fn finish_race(folder: Path, options: Finish) -> u8 {
  gun = options.gun?.moment()
  now = Clock.now()
  if gun is some(fired) and fired > now {
    return cli.report(cli.invalid("marathon", "--gun is later than this machine's clock, {now}"))
  }

  summary = finish.finish(folder, gun) catch e { return io.report(1, "marathon: {e}") }
  Console.print("in the feed: {summary.in_feed}, late: {summary.late}, scraps: {summary.scraps}")
  0
}

fn new_id() -> Int { Random.below(Int.max_value()) }

fn correct(folder: Path, checkpoint: Str, options: Correct) -> u8 {
  (direction, span) = match (options.fast, options.slow) {
    ([fast], []) => (Direction.fast, fast)
    ([], [slow]) => (Direction.slow, slow)
    else => return cli.report(cli.invalid("marathon", "exactly one of --fast and --slow is needed"))
  }

  correction = Correction { id: new_id(), checkpoint, direction, span, from: options.from }
  _ = corrections.ask(folder, :correct(correction)) catch e {
    return io.report(if e is Refusal(_) { 2 } else { 1 }, "marathon: {e}")
  }

  Console.print(correction.line())
  0
}

fn list_corrections(folder: Path) -> u8 {
  given = corrections.ask(folder, :list(new_id())) catch e { return io.report(1, "marathon: {e}") }
  for correction in given { Console.print(correction.line()) }
  0
}

fn main() -> u8 {
  command = cli.read<Command>("marathon") catch e { return cli.report(e) }
  match command {
    :run(race, files, options) => run(race.path(), files.map(file => file.path()), options)
    :finish(race, options) => finish_race(race.path(), options)
    :correct(race, checkpoint, options) => correct(race.path(), checkpoint, options)
    :corrections(race) => list_corrections(race.path())
  }
}
