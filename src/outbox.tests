import exec { FakeExec }
import system

with Exec = FakeExec.new()

// The fake has no standard error. Any stream will do, since the tests answer its writes.
fn any_stream() -> net.ConnId {
  Exec.standard_input = exec.Script {}
  :ok(stream) = Exec.standard_stream(:input) else panic("the fake has an input")
  stream
}

// Sets how many bytes each of the next writes takes.
fn allow(counts: [Int]) {
  for count in counts { Net.write_some.answer_next(:sent(count)) }
}

fn offered() -> List<Text> {
  Net.write_some.calls.map(call => call.args.bytes.utf8_lossy())
}

test "what's left of a line is sent before the next, and the last ones are sent at the end" {
  allow([2, 0, 3, 3])
  with Log, Unsent = Outbox { stream: any_stream() } {
    keep_sending(() => {
      Log.line("one")
      Log.line("two")
    })
  }

  expect offered() == ["one\n", "e\ntwo\n", "e\ntwo\n", "wo\n"]
}

test "a line is dropped whole once too much is waiting, and later ones are sent again" {
  allow([0, max_unsent_bytes + 4, 5])
  unsent = List.filled(max_unsent_bytes - 1, u8('\n'))
  with Log = Outbox { stream: any_stream(), unsent } {
    for word in ["kept", "lost", "next"] { Log.line(system.unquoted_line(word)) }
  }

  expect offered().map(text => copy text.trim()) == ["kept", "kept", "next"]
}
