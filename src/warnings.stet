// Tells the timekeeper about a checkpoint's trouble while there's still time to mend it.
import ./events { Output }
import ./ledger { Arrival, Late }

// A flood of bad lines mustn't become a flood of warnings.
const repeat_after = 1m

// When each checkpoint was last warned about, for each reason.
pub type Warnings { last_given: Map<(Text, Text), MonotonicTime> = Map() }

pub fn Warnings.new() -> Warnings { Warnings {} }

pub fn Warnings.log(edit self, output: Output, now: MonotonicTime) {
  for late in output.late {
    name = late.entry.arrival.checkpoint
    if @allow(name, late.reason.name, now) and explain(late) is some(trouble) {
      Log.line("marathon: {name}: {trouble}")
    }
  }

  for line in output.scraps {
    reason = line.scrap.reason.name
    if @allow(line.checkpoint, reason, now) {
      Log.line("marathon: {line.checkpoint}: a line went to the scraps file as {reason}")
    }
  }
}

// Returns false if that warning was given too recently, and otherwise counts it as given now.
fn Warnings.allow(edit self, checkpoint: Str, reason: Str, now: MonotonicTime) -> Bool {
  key: (Text, Text) = (checkpoint, reason)
  if @last_given.get(key) is some(last) and now - last < repeat_after { return false }
  @last_given[key] = now
  true
}

fn explain(late: Late) -> LogLine? {
  match late.reason {
    :repeat => none  // Every working mat gives these.
    :too_late => "a reading from {late.entry.time()} came too late for the feed"
    :clock_ahead | :clock_behind | :still_ahead => {
      Arrival { reading, received, stamp, .. } = late.entry.arrival
      if stamp is some(sent) {
        "its clock says {sent}, corrected to {reading.time}, and this machine's says {received}"
      } else {
        "its clock says {reading.time}, and this machine's says {received}"
      }
    }
  }
}
