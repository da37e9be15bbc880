// What the journal records, and the lines that follow from it. Those depend on nothing but the
// events, so a replay gives the same lines under any options and at any time.
import ./clocks { Correction, Tolerance }
import ./ledger { Arrival, Entry, Late, LateReason, Ledger, Turns }
import ./lines { Scrap }
import ./spans { Span }

pub type Event =
  | course(List<Text>)  // A run has begun, with these checkpoints.
  | reading(Arrival, clock_fault: LateReason?)
  | scrap(ReceivedScrap)
  | publish(through: Moment)
  | give_up  // The race was finished, so what's still held goes to the late file.
  | correction(Correction)
  | tolerance(Tolerance)  // This run's, for the results to judge a corrected reading by.
  | once_within(Span?)    // What makes a reading a repeat from now on. With none, nothing does.

pub data ReceivedScrap { checkpoint: Text, scrap: Scrap, received: Moment }

// What some events add to the race's files and its results.
pub data Output {
  courses: List<List<Text>> = [],
  feed: List<Entry> = [],
  late: List<Late> = [],
  scraps: List<ReceivedScrap> = [],
}

// How many times a reading is in the feed, late or held, all told.
pub spec fn copies(entry: Entry, ledger: Ledger, output: Output) -> Int {
  output.feed.count_of(entry)
    + output.late.count(late => late.entry == entry)
    + ledger.held.items().count_of(entry)
}

// Time doesn't run backward in these lines, or from a feed that ended at `start`. With them, it
// ends at `end`.
pub spec fn continues_feed(start: Moment?, feed: [Entry], end: Moment?) -> Bool {
  (every i in 1..feed.size { feed[i - 1].time() <= feed[i].time() })
    and (if start is some(time) and feed.first() is some(first) { time <= first.time() })
    and end == if feed.last() is some(last) { last.time() } else { start }
}

pub fn Event.apply(self, edit ledger: Ledger, edit output: Output) {
  // A reading gets the next number and one place to be. No other is lost or repeated.
  claim ledger.count == old ledger.count + if self is :reading(_, _) { 1 } else { 0 }
  claim every entry: Entry {
    copies(entry, ledger, output)
      == copies(entry, old ledger, old output)
        + if self is :reading(arrival, _) and entry == Entry { number: ledger.count, arrival } {
          1
        } else {
          0
        }
  }

  // No line is taken back.
  claim (old output).feed.is_prefix_of(output.feed) and (old output).late.is_prefix_of(output.late)

  // Time doesn't run backward.
  claim every start: Moment? {
    if continues_feed(start, (old output).feed, old ledger.published) {
      continues_feed(start, output.feed, ledger.published)
    }
  }

  // Repeats are judged by the lines that the feed was given, and by the last span that was
  // recorded.
  claim ledger.announced.lines
    == (old ledger).announced.lines + output.feed[(old output).feed.size..]
  claim ledger.once_within == if self is :once_within(span) { span } else { old ledger.once_within }

  // A correction gives no line, and changes no reading that's held. No event forgets one.
  claim (old ledger).clocks.corrections.is_prefix_of(ledger.clocks.corrections)
  claim if self is :correction(correction) {
    ledger.clocks.corrections.has(correction)
      and identical(output, old output)
      and identical(ledger.held, old ledger.held)
      and ledger.published == old ledger.published
  }

  match self {
    :course(names) => {
      ledger.add_checkpoints(names)
      output.courses.push(names)
    }
    :reading(arrival, fault) => if ledger.admit(arrival, fault) is some(late) {
      output.late.push(late)
    }
    :scrap(scrap) => output.scraps.push(scrap)
    :publish(through) => {
      Turns { feed, repeats } = ledger.publish(through)
      output.feed.append(feed)
      output.late.append(repeats)
    }
    :give_up => output.late.append(ledger.give_up())
    :correction(correction) => ledger.correct(correction)
    :tolerance(tolerance) => ledger.set_tolerance(tolerance)
    :once_within(span) => ledger.set_once_within(span)
  }
}

pub type OutputFile = feed | late | scraps

pub fn Output.text(self, file: OutputFile) -> Text {
  lines = match file {
    :feed => @feed.map(entry => "{describe(entry)}{line_end(entry)}")
    :late => @late.map(late_line)
    :scraps => @scraps.map(scrap_line)
  }

  lines.join("")
}

fn describe(entry: Entry) -> Text {
  "{entry.time()} {entry.arrival.checkpoint} {entry.arrival.reading.bib} #{entry.number}"
}

fn late_line(late: Late) -> Text {
  entry = late.entry
  "{describe(entry)} {late.reason.name} received={entry.arrival.received}{line_end(entry)}"
}

fn line_end(entry: Entry) -> Text {
  if entry.arrival.stamp is some(stamp) { " stamp={stamp}\n" } else { "\n" }
}

fn scrap_line(line: ReceivedScrap) -> Text {
  "{line.received} {line.checkpoint} {line.scrap.reason.name} {escape(line.scrap.bytes)}\n"
}

// A scrap can be any bytes, and the timekeeper will look at it in a terminal.
fn escape(bytes: [u8]) -> Text {
  var text = ""
  for byte in bytes {
    if byte is ' '..='~' and byte != '\\' { text.push(byte) } else { text.add("\\x{byte.hex(2)}") }
  }

  text
}
