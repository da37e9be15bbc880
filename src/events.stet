// What the journal records, and the lines that follow from it. An event holds a decision and not
// the settings behind it, so a replay gives the same lines under any options and at any time.
import ./ledger { Arrival, Entry, Late, LateReason, Ledger }
import ./lines { Scrap }

pub type Event =
  | course(List<Text>)  // A run has begun, with these checkpoints.
  | reading(Arrival, refusal: LateReason?)
  | scrap(ReceivedScrap)
  | publish(through: Moment)
  | give_up  // The race was finished, so what's still held goes to the late file.

pub data ReceivedScrap { checkpoint: Text, scrap: Scrap, received: Moment }

// What some events add to the race's files and its results.
pub data Output {
  courses: List<List<Text>> = [],
  feed: List<Entry> = [],
  late: List<Late> = [],
  scraps: List<ReceivedScrap> = [],
}

// Both a running merger and a replay change the ledger only through here.
pub fn Event.apply(self, edit ledger: Ledger, edit output: Output) {
  match self {
    :course(names) => output.courses.push(names)
    :reading(arrival, refusal) => if ledger.admit(arrival, refusal) is some(late) {
      output.late.push(late)
    }
    :scrap(scrap) => output.scraps.push(scrap)
    :publish(through) => output.feed.append(ledger.publish(through))
    :give_up => output.late.append(ledger.give_up())
  }
}

pub type OutputFile = feed | late | scraps

pub fn Output.text(self, file: OutputFile) -> Text {
  lines = match file {
    :feed => @feed.map(entry => "{describe(entry)}\n")
    :late => @late.map(late_line)
    :scraps => @scraps.map(scrap_line)
  }

  lines.join("")
}

fn describe(entry: Entry) -> Text {
  "{entry.time()} {entry.arrival.checkpoint} {entry.arrival.reading.bib} #{entry.number}"
}

fn late_line(late: Late) -> Text {
  "{describe(late.entry)} {late.reason.name} received={late.entry.arrival.received}\n"
}

fn scrap_line(line: ReceivedScrap) -> Text {
  "{line.received} {line.checkpoint} {line.scrap.reason.name} {escape(line.scrap.bytes)}\n"
}

// A scrap can be any bytes, and the timekeeper will look at it in a terminal.
fn escape(bytes: [u8]) -> Text {
  var text = ""
  for byte in bytes {
    if byte is ' '..='~' and byte != '\\' { text.push(byte) } else { text.add("\\x{byte.hex(2)}") }
  }

  text
}
