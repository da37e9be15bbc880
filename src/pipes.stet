// The checkpoints' named pipes. They're opened and read without blocking, so a checkpoint with no
// writer holds nothing up.
import exec { Exec }
import file_details
import io
import net
import tasks
import ./session { Input, Inputs }

// How often to look for a pipe that has been removed or replaced.
const check_interval = 1s

pub type Pipes { pipes: List<Pipe>, next_check: MonotonicTime }

type Pipe {
  path: Path,
  reader: Reader?,
  is_idle: Bool = true,      // The last read found nothing.
  has_warned: Bool = false,  // The timekeeper has been told that it can't be opened.
}

type Reader { stream: net.Conn, stat: io.Stat }

pub type OpenError = not_a_pipe(Text) | named_twice(Text)

pub OpenError is Shown {
  fn text(self) -> LogLine {
    match self {
      :not_a_pipe(path) => "{path} isn't a named pipe"
      :named_twice(path) => "{path} is the same pipe as another checkpoint's"
    }
  }
}

pub fn Pipes.open(paths: [Path]) -> Pipes {
  var pipes = List<Pipe>()
  for path in paths {
    reader = Reader.open(path)
    if pipes.any(pipe => pipe.is_reading(reader.stat)) {
      fail OpenError.named_twice(path.display())
    }

    pipes.push(Pipe { path, reader })
  }

  Pipes { pipes, next_check: Clock.monotonic() + check_interval }
}

pub Pipes is Inputs {
  fn count(self) -> Size { @pipes.size }

  fn wait(edit self, checkpoints: [Size], limit: Duration) {
    if Clock.monotonic() >= @next_check {
      @next_check = Clock.monotonic() + check_interval
      for edit pipe in @pipes { pipe.follow_name() }
    }

    streams = checkpoints.filter_map(checkpoint => @pipes[checkpoint].reader?.stream.id())
    if streams.is_empty() {
      _ = tasks.sleep(limit)
    } else {
      _ = tasks.limit_waits(limit, () => Net.wait_for_any(streams, []))
    }
  }

  fn read(edit self, checkpoint: Size, max_bytes: Size) -> Input {
    @pipes[checkpoint].read(max_bytes)
  }
}

// Creates the pipe if it's missing.
fn Reader.open(path: Path) -> Reader {
  if io.stat(path) is none {
    file_details.make_pipe(path, 0o666) catch io.Error { reason: :exists, .. } {}
  }

  stat = io.stat(path) else fail io.error(path, :missing)
  if stat.kind is not :pipe { fail OpenError.not_a_pipe(path.display()) }
  match Exec.open_stream(path, :reads) {
    :ok(stream) => Reader { stream, stat }
    :failed(reason) => fail io.error(path, reason)
  }
}

fn Pipe.is_reading(self, stat: io.Stat) -> Bool {
  @reader is some(reader) and reader.stat.is_same_file(stat)
}

fn Pipe.read(edit self, max_bytes: Size) -> Input {
  reader = @reader else return :nothing
  var bytes = List<u8>()
  bytes.reserve(max_bytes)
  outcome = Net.read_some(reader.stream, edit bytes, max_bytes)
  @is_idle = bytes.is_empty()
  match outcome {
    :ok(_) => if bytes.is_empty() { :nothing } else { :bytes(bytes) }
    :closed | :broken => {
      // A pipe whose writers have left stays ready to read until it's opened anew.
      @reader = @reopen()
      :hung_up
    }
  }
}

// Moves to the pipe that has the name now, once the old one is empty. Until there is one, the old
// pipe stays open, since a writer may still have it.
fn Pipe.follow_name(edit self) {
  stat = io.stat(@path) catch _ { none }  // Reopening reports the cause.
  if not @is_idle or (stat is some(found) and @is_reading(found)) { return }
  if @reopen() is some(reader) { @reader = reader }
}

// The old reader is still open during this, so the pipe keeps its contents, and a writer never
// finds it without a reader. One broken checkpoint mustn't stop the race, so it only warns.
fn Pipe.reopen(edit self) -> Reader? {
  reader = Reader.open(@path) catch e {
    if not @has_warned {
      Log.line("marathon: {e}. It will be tried again every second")
    }

    @has_warned = true
    return none
  }

  @has_warned = false
  reader
}
