// Keeps the log's lines until standard error has room for them, so that nothing waits for a paused
// terminal or a pipe that nobody reads.
import exec { Exec }
import net
import system { LogLevel, LogRecord }
import tasks

// Once this much is waiting, new lines are dropped.
const max_unsent_bytes = 1 << 20

const retry_interval = 100ms

// How long the last lines may delay the program's end.
const last_wait = 1s

pub port Unsent {
  // Writes what there's room for, and returns true if nothing is left.
  send() -> Bool
}

// It has no stream if the program has no standard error.
pub shared type Outbox { stream: net.ConnId?, unsent: List<u8> = [] }

pub fn Outbox.new() -> Outbox {
  Outbox { stream: if Exec.standard_stream(:error) is :ok(stream) { stream } else { none } }
}

pub Outbox is Log {
  fn line(edit self, line: LogLine) {
    if @unsent.size < max_unsent_bytes { @unsent.extend("{line}\n") }
    _ = @send()
  }

  fn record(edit self, record: LogRecord) { @line(record.text()) }
  fn is_enabled(self, _level: LogLevel) -> Bool { true }
}

pub Outbox is Unsent {
  fn send(edit self) -> Bool {
    if @unsent.is_empty() { return true }
    if @stream is some(stream) and Net.write_some(stream, @unsent) is :sent(count) {
      @unsent.remove_range(0, count)
    } else {
      @unsent.clear()  // Nobody is left to read it.
    }

    @unsent.is_empty()
  }
}

// Runs `work`, and sends the lines that have been put off, meanwhile and for a moment afterward.
pub fn keep_sending<E>(work: fn() fails E) {
  tasks.cancel_when(work, () => {
    while tasks.sleep(retry_interval) is :woke { _ = Unsent.send() }
  }) catch e {
    send_last_lines()
    fail e
  }

  send_last_lines()
}

fn send_last_lines() {
  tasks.uncanceled(last_wait, () => {
    while not Unsent.send() and tasks.sleep(retry_interval) is :woke {}
  })
}
