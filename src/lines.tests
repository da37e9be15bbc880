const stamp = "2027-03-01T09:00:05.250Z"
const line = "2027-03-01T09:00:05.250Z 1042"

fn moment() -> Moment { Moment.from_ms(1_803_891_605_250) }
fn reading() -> Message { :reading(Reading { time: moment(), bib: 1042 }) }
fn scrap(reason: ScrapReason, bytes: [u8]) -> Message { :scrap(Scrap { reason, bytes }) }

fn split(bytes: [u8]) -> List<Message> {
  var splitter = Splitter.new()
  splitter.push(bytes)
}

test "a line is a reading or a heartbeat, and blank ones are skipped" {
  expect split("{line}\n\n \r\n{stamp}\r\n") == [reading(), :heartbeat(moment())]
  expect split("2027-03-01T10:00:05.25+01:00  01042\n") == [reading()]
}

test "a time may be in lower case, or have a space as `date --rfc-3339` prints it" {
  time = each("2027-03-01t09:00:05.250z", "2027-03-01 09:00:05.250000000+00:00")
  expect split("{time} 1042\n{time}\n") == [reading(), :heartbeat(moment())]
}

test "any other line is kept as a scrap" {
  text = each(
    "hello",
    "1042",
    "09:00:05 1042",
    "2027-02-30T09:00:05Z 1042",
    "2027-03-01T09:00:05 1042",
    "2027-03-01T09:00:05Z -1",
    "2027-03-01T09:00:05Z 10 42",
    "2027-03-01T09:00:05Z 9223372036854775808",
  )
  expect split("{text}\n{line}\n") == [scrap(:unreadable, text), reading()]
}

test "wherever a writer vanishes, its part of a line is no reading" {
  part = line[..each(1..=line.size)]
  var splitter = Splitter.new()
  expect splitter.push(part).is_empty()
  expect splitter.hang_up() == Scrap { reason: :cut_off, bytes: part.bytes }
  expect splitter.hang_up() is none
  expect splitter.push("{line}\n") == [reading()]
}

test "the next writer's line survives, even if no hang-up was seen between them" {
  part = "2027-03-01T09:00:01.000Z 777"[..each(1..=28)]
  expect split("{part}{line}\n") == [scrap(:cut_off, part), reading()]
  expect split("{part}{stamp}\n") == [scrap(:cut_off, part), :heartbeat(moment())]
}

test "the end of a line whose start was lost is no reading" {
  expect split("{line[each(1..line.size)..]}\n") is [:scrap(_)]
}

test "a line that's too long is reported once, and the next is read" {
  longest = "x".repeat(max_line_bytes)
  expect split("{longest}\n") == [scrap(:unreadable, longest)]
  expect split("{longest.repeat(3)}\n{line}\n") == [scrap(:too_long, longest), reading()]
}

test "the next writer's line survives, however much the writers before it left unfinished" {
  parts = "2027-03-01T09:00:01.000Z 777".repeat(each(36, 37, 200))
  expect split("{parts}{line}\n")
    == [scrap(:too_long, "{parts}{line}".first_bytes(max_line_bytes)), reading()]
}

test "a writer that vanishes in a line that's too long doesn't cost the next its first" {
  var splitter = Splitter.new()
  expect splitter.push("x".repeat(max_line_bytes + 1)).size == 1
  expect splitter.hang_up() is none
  expect splitter.push("{line}\n") == [reading()]
}

// A writer sends a line, or only some of one. The merger may or may not see that it has left.
type LinePrefix = Int where 0 <= it <= 56

table Separator | text: Str {
  upper         | "T"
  lower         | "t"
  space         | " "
}

table TimeOfDay | text: Str {
  utc           | "09:00:05.250Z"
  lower         | "09:00:05.250z"
  east          | "10:00:05.25+01:00"
  west          | "04:00:05.250000000-05:00"
}

data Writer {
  separator: Separator,
  time: TimeOfDay,
  bib: Bib,
  vanishes_after: LinePrefix?,
  is_seen_to_leave: Bool,
}

test "however writers vanish, the readings are exactly the whole lines" (writers: List<Writer>) {
  var splitter = Splitter.new(), messages = List<Message>(), whole = List<Message>()
  for writer in writers {
    text = "2027-03-01{writer.separator.text}{writer.time.text} {writer.bib}"
    if writer.vanishes_after is some(size) {
      messages.append(splitter.push(text.first_bytes(size)))
    } else {
      messages.append(splitter.push("{text}\n"))
      whole.push(:reading(Reading { time: moment(), bib: writer.bib }))
    }

    if writer.is_seen_to_leave { _ = splitter.hang_up() }
  }

  expect messages.filter(message => message is not :scrap(_)) == whole
}

type Piece = whole_line | line_end | padding | noise(List<u8>)

test "it doesn't matter how the bytes are divided" (pieces: List<Piece>, size: u8) {
  var bytes = List<u8>()
  for piece in pieces {
    match piece {
      :whole_line => bytes.extend("{line}\n")
      :line_end => bytes.push('\n')
      :padding => bytes.grow_by(500, 'x')
      :noise(noise) => bytes.extend(noise)
    }
  }

  var splitter = Splitter.new(), messages = List<Message>()
  for chunk in bytes.chunks(Int(size) + 1) { messages.append(splitter.push(chunk)) }
  expect messages == split(bytes)
}
