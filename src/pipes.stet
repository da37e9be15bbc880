// The checkpoints' named pipes. They're opened and read without blocking, so a checkpoint with no
// writer holds nothing up.
import exec { Exec }
import file_details
import io
import net
import tasks
import ./session { Input, Inputs }

// How often to look for a pipe that has been removed or replaced.
const check_interval = 1s

pub type Pipes {
  pipes: List<Pipe>,
  next_check: MonotonicTime,
  is_abandoned: Bool = false,  // The start has failed, so they're only read until they're closed.
}

type Pipe {
  path: Path,
  reader: Reader?,
  has_lost_name: Bool = false,  // The last check found that it was removed or replaced.
  has_warned: Bool = false,     // The timekeeper has been told that it can't be opened.
}

type Reader { stream: net.Conn, stat: io.Stat }

pub type OpenError = not_a_pipe(Text) | named_twice(Text)

pub OpenError is Shown {
  fn text(self) -> LogLine {
    match self {
      :not_a_pipe(path) => "{path} isn't a named pipe"
      :named_twice(path) => "{path} is the same pipe as another checkpoint's"
    }
  }
}

// A pipe whose name has been checked.
pub type Found { path: Path, stat: io.Stat }

// Creates the pipes that are missing, and opens none.
pub fn find_all(paths: [Path]) -> List<Found> {
  var all = List<Found>()
  for path in paths {
    found = find(path)
    if all.any(other => other.stat.is_same_file(found.stat)) {
      fail OpenError.named_twice(path.display())
    }

    all.push(found)
  }

  all
}

fn find(path: Path) -> Found {
  if io.stat(path) is none {
    file_details.make_pipe(path, 0o666) catch io.Error { reason: :exists, .. } {}
  }

  stat = io.stat(path) else fail io.error(path, :missing)
  if stat.kind is not :pipe { fail OpenError.not_a_pipe(path.display()) }
  Found { path, stat }
}

pub fn Pipes.new() -> Pipes {
  Pipes { pipes: [], next_check: Clock.monotonic() + check_interval }
}

// After a failure, the pipes that were opened are still open, and have to be emptied.
pub fn Pipes.open(edit self, all: [Found]) {
  // Opening a pipe lets its waiting writer in, so no name is left to be checked here.
  claim io.stat never called

  for found in all {
    @pipes.push(Pipe { path: found.path, reader: Reader.open(found) })
  }
}

pub fn Pipes.abandon(edit self) { @is_abandoned = true }

pub Pipes is Inputs {
  fn count(self) -> Size { @pipes.size }

  fn wait(edit self, checkpoints: [Size], limit: Duration) {
    if Clock.monotonic() >= @next_check {
      @next_check = Clock.monotonic() + check_interval
      for edit pipe in @pipes { pipe.has_lost_name = not pipe.has_name() }
    }

    streams = checkpoints.filter_map(checkpoint => @pipes[checkpoint].reader?.stream.id())
    if streams.is_empty() {
      _ = tasks.sleep(limit)
    } else {
      _ = tasks.limit_waits(limit, () => Net.wait_for_any(streams, []))
    }
  }

  fn read(edit self, checkpoint: Size, max_bytes: Size) -> Input {
    reader = @pipes[checkpoint].reader else return @follow_name(checkpoint)
    var bytes = List<u8>()
    bytes.reserve(max_bytes)
    match Net.read_some(reader.stream, edit bytes, max_bytes) {
      :ok(_) => if bytes.is_empty() { @follow_name(checkpoint) } else { :bytes(bytes) }
      :closed | :broken => {
        // A pipe whose writers have left stays ready to read until it's opened anew.
        reopened = @reopen(checkpoint)
        @pipes[checkpoint].reader = reopened
        :hung_up
      }
    }
  }

  fn close(edit self, checkpoint: Size) {
    claim @pipes[checkpoint].reader is none  // Dropping a reader closes its stream.

    @pipes[checkpoint].reader = none
  }
}

fn Reader.open(found: Found) -> Reader {
  match Exec.open_stream(found.path, :reads) {
    :ok(stream) => Reader { stream, stat: found.stat }
    :failed(reason) => fail io.error(found.path, reason)
  }
}

// It's refused if it's another checkpoint's pipe, since each would get some of its lines.
fn Pipes.find_again(self, checkpoint: Size) -> Found {
  found = find(@pipes[checkpoint].path)
  for index, other in @pipes {
    if index != checkpoint and other.is_reading(found.stat) and other.has_name() {
      fail OpenError.named_twice(found.path.display())
    }
  }

  found
}

fn Pipe.is_reading(self, stat: io.Stat) -> Bool {
  @reader is some(reader) and reader.stat.is_same_file(stat)
}

// Its path still leads to the pipe that's being read.
fn Pipe.has_name(self) -> Bool {
  stat = io.stat(@path) catch _ { none }  // Reopening reports the cause.
  stat is some(found) and @is_reading(found)
}

// Moves to the pipe that has the name now. Whatever is in the old one is lost, so call this only
// right after finding it empty. Until there's a new pipe the old one stays open, since a writer may
// still have it.
fn Pipes.follow_name(edit self, checkpoint: Size) -> Input {
  if not @pipes[checkpoint].has_lost_name { return :nothing }
  reopened = @reopen(checkpoint) else return :nothing
  @pipes[checkpoint].reader = reopened
  :hung_up
}

// The old reader is still open during this, so the pipe keeps its contents, and a writer never
// finds it without a reader. One broken checkpoint mustn't stop the race, so it only warns.
fn Pipes.reopen(edit self, checkpoint: Size) -> Reader? {
  @pipes[checkpoint].has_lost_name = false  // If this fails, the next check asks for another try.
  reader = Reader.open(@find_again(checkpoint)) catch e {
    if @is_abandoned { return none }  // It won't be tried again, and the start reports the cause.
    if not replace(edit @pipes[checkpoint].has_warned, true) {
      Log.line("marathon: {e}. It will be tried again every second")
    }

    return none
  }

  @pipes[checkpoint].has_warned = false
  reader
}
