// Turns the bytes from one checkpoint's pipe into messages. A line is "TIME BIB" for a reading, or
// just "TIME" for a heartbeat.
import time

// This is many times the longest real line. It bounds what a writer that never ends a line costs.
pub const max_line_bytes = 1024

const date_bytes = "2027-03-01".size

pub type Bib = Int where 0 <= it
pub data Reading { time: Moment, bib: Bib }

// Text that isn't a reading. It's kept, since the timekeeper may be able to make it out.
pub data Scrap { reason: ScrapReason, bytes: List<u8> }
pub type ScrapReason = cut_off | unreadable | too_long

pub type Message =
  | reading(Reading)
  | heartbeat(Moment)  // The checkpoint has sent all its readings from before this time.
  | scrap(Scrap)

pub type Splitter {
  unfinished: List<u8> = [],  // the line so far, or its end if it's too long
  is_too_long: Bool = false,  // If so, it has already been reported.
}
  claim @unfinished.size <= max_line_bytes

pub fn Splitter.new() -> Splitter { Splitter {} }

// Returns the messages of the lines that this chunk completes.
pub fn Splitter.push(edit self, chunk: [u8]) -> List<Message> {
  var messages = List<Message>(), rest = chunk
  loop {
    (piece, after) = rest.cut('\n')
    if @extend(piece) is some(scrap) { messages.push(:scrap(scrap)) }
    rest = after else return messages
    for message in take parse_line(@unfinished) {
      if not (@is_too_long and message is :scrap(_)) { messages.push(message) }
    }

    self = Splitter {}
  }
}

// Call this when the writer has gone. An unfinished line is never a reading, however whole it
// looks, since its bib may lack digits.
pub fn Splitter.hang_up(edit self) -> Scrap? {
  Splitter { unfinished, is_too_long } = replace(edit self, Splitter {})
  if is_too_long or unfinished.trim().is_empty() { return none }
  Scrap { reason: :cut_off, bytes: unfinished }
}

// Adds to the unfinished line, and returns its beginning if that makes it too long. Its end is
// still kept, since that may be the next writer's whole line.
fn Splitter.extend(edit self, piece: [u8]) -> Scrap? {
  @unfinished.extend(piece)
  excess = @unfinished.size - max_line_bytes
  if excess <= 0 { return none }
  scrap = Scrap { reason: :too_long, bytes: @unfinished[..max_line_bytes] }
  @unfinished.remove_range(0, excess)
  if replace(edit @is_too_long, true) { none } else { scrap }
}

// A pipe doesn't show where one writer stopped if the next has already opened it, so a line may
// begin with what the last writer left. The real line starts at the last date.
fn parse_line(untrimmed: [u8]) -> List<Message> {
  line = untrimmed.trim()
  if line.is_empty() { return [] }
  if find_last_date(line) is some(start) and parse_message(line[start..]) is some(message) {
    if start == 0 { return [message] }
    return [:scrap(Scrap { reason: :cut_off, bytes: line[..start] }), message]
  }

  [:scrap(Scrap { reason: :unreadable, bytes: line })]
}

// Nothing else in a whole line has a date's two dashes.
fn find_last_date(line: [u8]) -> Size? {
  for start in reverse 0..line.size {
    if line[start..] is [_, _, _, _, '-', _, _, '-', ..] { return start }
  }

  none
}

fn parse_message(line: [u8]) -> Message? {
  // The date may be followed by a space, which is part of the time.
  (time_of_day, rest) = (try line.slice(date_bytes + 1, line.size)).cut(' ')
  moment = try time.parse(line[..date_bytes + 1 + time_of_day.size])
  digits = rest else return :heartbeat(moment)
  number = try digits.trim().parse_digits(10)
  :reading(Reading { time: moment, bib: try Bib.of(number) })
}
