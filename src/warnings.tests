import system { FakeLog }
import ./helpers { at, now_at }
import ./ledger { Arrival, Entry, LateReason }
import ./lines { Reading }

fn late(checkpoint: Str, reason: LateReason) -> Late {
  arrival = Arrival { checkpoint, reading: Reading { time: at(3600), bib: 7 }, received: at(0) }
  Late { entry: Entry { number: 1, arrival }, reason }
}

test "each checkpoint's trouble is logged once a minute" with Log = FakeLog.new() {
  output = Output {
    late: [late("half", :clock_ahead), late("half", :clock_ahead), late("finish", :clock_ahead)],
  }

  var warnings = Warnings.new()
  for (second, total) in [(0, 2), (59, 2), (60, 4)] {
    warnings.log(output, now_at(second).steady)
    expect Log.lines.size == total
  }

  expect Log.lines[0]
    == "marathon: half: its clock says {at(3600)}, and this machine's says {at(0)}"
}

test "a repeat gets no warning, and doesn't put off another" with Log = FakeLog.new() {
  var warnings = Warnings.new()
  warnings.log(Output { late: [late("half", :repeat), late("half", :too_late)] }, now_at(0).steady)
  expect Log.lines == ["marathon: half: a reading from {at(3600)} came too late for the feed"]
}
