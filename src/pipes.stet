// The checkpoints' named pipes. They're opened and read without blocking, so a checkpoint with no
// writer holds nothing up.
import exec { Exec }
import file_details
import io
import net
import tasks
import ./session { Input, Inputs }

// How often to look for a pipe that has been removed or replaced.
const check_interval = 1s

pub type Pipes { pipes: List<Pipe>, next_check: MonotonicTime }

type Pipe {
  path: Path,
  reader: Reader?,
  has_lost_name: Bool = false,  // The last check found that it was removed or replaced.
  has_warned: Bool = false,     // The timekeeper has been told that it can't be opened.
}

type Reader { stream: net.Conn, stat: io.Stat }

pub type OpenError = not_a_pipe(Text) | named_twice(Text)

pub OpenError is Shown {
  fn text(self) -> LogLine {
    match self {
      :not_a_pipe(path) => "{path} isn't a named pipe"
      :named_twice(path) => "{path} is the same pipe as another checkpoint's"
    }
  }
}

pub fn Pipes.open(paths: [Path]) -> Pipes {
  var pipes = List<Pipe>()
  for path in paths {
    reader = Reader.open(path)
    if pipes.any(pipe => pipe.is_reading(reader.stat)) {
      fail OpenError.named_twice(path.display())
    }

    pipes.push(Pipe { path, reader })
  }

  Pipes { pipes, next_check: Clock.monotonic() + check_interval }
}

pub Pipes is Inputs {
  fn count(self) -> Size { @pipes.size }

  fn wait(edit self, checkpoints: [Size], limit: Duration) {
    if Clock.monotonic() >= @next_check {
      @next_check = Clock.monotonic() + check_interval
      for edit pipe in @pipes { pipe.check_name() }
    }

    streams = checkpoints.filter_map(checkpoint => @pipes[checkpoint].reader?.stream.id())
    if streams.is_empty() {
      _ = tasks.sleep(limit)
    } else {
      _ = tasks.limit_waits(limit, () => Net.wait_for_any(streams, []))
    }
  }

  fn read(edit self, checkpoint: Size, max_bytes: Size) -> Input {
    @pipes[checkpoint].read(max_bytes)
  }

  fn close(edit self, checkpoint: Size) { @pipes[checkpoint].reader = none }
}

// Creates the pipe if it's missing.
fn Reader.open(path: Path) -> Reader {
  if io.stat(path) is none {
    file_details.make_pipe(path, 0o666) catch io.Error { reason: :exists, .. } {}
  }

  stat = io.stat(path) else fail io.error(path, :missing)
  if stat.kind is not :pipe { fail OpenError.not_a_pipe(path.display()) }
  match Exec.open_stream(path, :reads) {
    :ok(stream) => Reader { stream, stat }
    :failed(reason) => fail io.error(path, reason)
  }
}

fn Pipe.is_reading(self, stat: io.Stat) -> Bool {
  @reader is some(reader) and reader.stat.is_same_file(stat)
}

fn Pipe.read(edit self, max_bytes: Size) -> Input {
  reader = @reader else return @follow_name()
  var bytes = List<u8>()
  bytes.reserve(max_bytes)
  match Net.read_some(reader.stream, edit bytes, max_bytes) {
    :ok(_) => if bytes.is_empty() { @follow_name() } else { :bytes(bytes) }
    :closed | :broken => {
      // A pipe whose writers have left stays ready to read until it's opened anew.
      @reader = @reopen()
      :hung_up
    }
  }
}

fn Pipe.check_name(edit self) {
  stat = io.stat(@path) catch _ { none }  // Reopening reports the cause.
  @has_lost_name = not (stat is some(found) and @is_reading(found))
}

// Moves to the pipe that has the name now. Whatever is in the old one is lost, so call this only
// right after finding it empty. Until there's a new pipe the old one stays open, since a writer may
// still have it.
fn Pipe.follow_name(edit self) -> Input {
  if not @has_lost_name { return :nothing }
  @reader = @reopen() else return :nothing
  :hung_up
}

// The old reader is still open during this, so the pipe keeps its contents, and a writer never
// finds it without a reader. One broken checkpoint mustn't stop the race, so it only warns.
fn Pipe.reopen(edit self) -> Reader? {
  @has_lost_name = false  // If this fails, the next check asks for another try.
  reader = Reader.open(@path) catch e {
    if not @has_warned {
      Log.line("marathon: {e}. It will be tried again every second")
    }

    @has_warned = true
    return none
  }

  @has_warned = false
  reader
}
