// Drives src/pipes on real named pipes, a call at a time, so that a writer can act at the worst
// moment.
import exec { Exec }
import file_details
import io
import net
import tasks
import /src/pipes { Pipes }
import /src/session { Input }

fn connect() -> net.Conn {
  :ok(writer) = Exec.open_stream("mat", :writes) else panic("the pipe has no reader")
  writer
}

fn send(writer: net.Conn, text: Str) {
  if Net.write(writer, text) is not :sent { panic("couldn't write {text}") }
}

fn replace_pipe() {
  file_details.make_pipe("new", 0o600)
  io.rename("new", "mat")
}

// Plays one round, and panics unless it reads what's expected.
fn expect_round(edit inputs: Pipes, expected: Input) {
  inputs.wait([0], 10ms)
  found = inputs.read(0, max_bytes: 4)
  if found != expected { panic("read {found}, and not {expected}") }
}

fn main() {
  var inputs = Pipes.new()
  inputs.open(pipes.find_all(["mat"]))
  old_writer = connect()

  // A stop reads without waiting, and takes :nothing to mean that the pipe is empty.
  for word in ["a", "b"] {
    send(old_writer, word)
    if inputs.read(0, max_bytes: 4) != :bytes(word.bytes) { panic("{word} wasn't read at once") }
    expect_round(edit inputs, :nothing)
  }

  // The pipe was empty at its last read. It's written to and replaced while the merger is busy.
  send(old_writer, "one two ")
  replace_pipe()
  for word in ["one ", "two "] {
    _ = tasks.sleep(1100ms)  // Each round then checks the name.
    expect_round(edit inputs, :bytes(word.bytes))
  }

  // The old writer is still there, but its part of a line mustn't join the new pipe's first.
  expect_round(edit inputs, :hung_up)
  send(connect(), "new ")
  expect_round(edit inputs, :bytes("new ".bytes))

  // A writer that leaves is reported once, or the merger would spin.
  expect_round(edit inputs, :hung_up)
  expect_round(edit inputs, :nothing)

  // The name is taken by an ordinary file as a writer leaves, and is later a pipe again.
  send(connect(), "last")
  io.save("file", "")
  io.rename("file", "mat")
  expect_round(edit inputs, :bytes("last".bytes))
  expect_round(edit inputs, :hung_up)
  replace_pipe()
  _ = tasks.sleep(1100ms)
  expect_round(edit inputs, :hung_up)
  send(connect(), "back")
  expect_round(edit inputs, :bytes("back".bytes))

  // A writer finds out that a closed pipe has no reader.
  inputs.close(0)
  if Exec.open_stream("mat", :writes) is :ok(_) { panic("a closed pipe let a writer in") }
}
