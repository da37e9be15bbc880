// Turns the bytes from one checkpoint's pipe into messages. A line is "TIME BIB" for a reading, or
// just "TIME" for a heartbeat.
import time

// This is many times the longest real line. It bounds what a writer that never ends a line costs.
pub const max_line_bytes = 1024

const date_bytes = "2027-03-01".size

pub type Bib = Int where 0 <= it
pub data Reading { time: Moment, bib: Bib }

// Text that isn't a reading. It's kept, since the timekeeper may be able to make it out.
pub data Scrap { reason: ScrapReason, bytes: List<u8> }
pub type ScrapReason = cut_off | unreadable | too_long

pub type Message =
  | reading(Reading)
  | heartbeat(Moment)  // The checkpoint has sent all its readings from before this time.
  | scrap(Scrap)

pub type Splitter {
  unfinished: List<u8> = [],
  is_skipping: Bool = false,  // The line was too long, and has already been reported.
}
  claim @unfinished.size <= max_line_bytes

pub fn Splitter.new() -> Splitter { Splitter {} }

// Returns the messages of the lines that this chunk completes.
pub fn Splitter.push(edit self, chunk: [u8]) -> List<Message> {
  var messages = List<Message>(), rest = chunk
  loop {
    (piece, after) = rest.cut('\n')
    if @extend(piece) is some(scrap) { messages.push(:scrap(scrap)) }
    rest = after else return messages
    messages.append(parse_line(@unfinished))
    self = Splitter {}
  }
}

// Call this when the writer has gone. An unfinished line is never a reading, however whole it
// looks, since its bib may lack digits.
pub fn Splitter.hang_up(edit self) -> Scrap? {
  bytes = replace(edit self, Splitter {}).unfinished
  if bytes.trim().is_empty() { none } else { Scrap { reason: :cut_off, bytes } }
}

// Adds to the unfinished line, and returns its beginning if that makes it too long.
fn Splitter.extend(edit self, piece: [u8]) -> Scrap? {
  if @is_skipping { return none }
  room = max_line_bytes - @unfinished.size
  @unfinished.extend(piece.first_items(room))
  if piece.size <= room { return none }
  @is_skipping = true
  Scrap { reason: :too_long, bytes: replace(edit @unfinished, []) }
}

// A pipe doesn't show where one writer stopped if the next has already opened it, so a line may
// begin with what the last writer left. The real line starts at the last date.
fn parse_line(untrimmed: [u8]) -> List<Message> {
  line = untrimmed.trim()
  if line.is_empty() { return [] }
  if line.find_last('T') is some(date_end) and date_end >= date_bytes {
    start = date_end - date_bytes
    if parse_message(line[start..]) is some(message) {
      if start == 0 { return [message] }
      return [:scrap(Scrap { reason: :cut_off, bytes: line[..start] }), message]
    }
  }

  [:scrap(Scrap { reason: :unreadable, bytes: line })]
}

fn parse_message(line: [u8]) -> Message? {
  (stamp, rest) = line.cut(' ')
  moment = try time.parse(stamp)
  digits = rest else return :heartbeat(moment)
  number = try digits.trim().parse_digits(10)
  :reading(Reading { time: moment, bib: try Bib.of(number) })
}
