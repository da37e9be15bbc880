// The race's durable record: a file of frames, each holding one batch of events.
//
// A frame is a marker, the payload's size, a checksum and the payload. Each is synced before the
// next is written, so a crash can only tear the last one.
import bytes { Bytes }
import crc
import io
import ./events { Event }

data Payload { events: List<Event> }

Payload is Bytes { is_saved = true }

// A batch's events read back as they were written.
claim every payload: Payload { bytes.try_decode<Payload>(bytes.encode(payload)) == payload }

const marker = "MRG1"
const header_bytes = 12

// The journal has a fault that no crash could have caused, so it mustn't be cut there.
pub data Damaged { file: Text, offset: Int }

pub Damaged is Shown {
  fn text(self) -> LogLine {
    "{@file} is damaged at byte {@offset}, and has been left as it is"
  }
}

pub fn path_in(folder: Path) -> Path { "{folder}/journal" }

pub fn check_exists(folder: Path) {
  if not io.exists(path_in(folder)) { fail io.error(path_in(folder), :missing) }
}

pub fn append(edit journal: io.Appender, take batch: List<Event>) {
  claim if succeeds {
    journal.synced_size == journal.size and journal.size > old journal.size
  }

  payload = bytes.encode(Payload { events: batch })
  var frame = copy marker.bytes
  frame.put_be32(u32(payload.size))
  frame.put_be32(checksum(journal.size, payload))
  frame.extend(payload)
  journal.add(frame)
  journal.sync()
}

// Passes each batch to `handle`, and returns where the last whole frame ends.
pub fn replay<E>(file: io.File, handle: fn(take List<Event>) fails E | io.Error | Damaged) -> Size {
  var offset: Size = 0
  while read_frame(file, offset) is some(payload) {
    batch = bytes.try_decode<Payload>(payload) else fail Damaged { file: file.name, offset }
    handle(batch.events)
    offset += header_bytes + payload.size
  }

  if has_frame_after(file, offset) { fail Damaged { file: file.name, offset } }
  offset
}

// It covers the offset too, so that a frame in a stale block of the disk doesn't pass.
fn checksum(offset: Size, payload: [u8]) -> u32 {
  crc.crc32(crc.crc32(0, u64(offset).be_bytes()), payload)
}

// Returns the payload, or none if no whole frame starts there.
fn read_frame(file: io.File, offset: Size) -> List<u8>? {
  header = try file.read_exact(offset, header_bytes)
  if not header.starts_with(marker) { return none }
  size = Int(try header.be32(4))
  if size > file.size() - offset - header_bytes { return none }
  payload = try file.read_exact(offset + header_bytes, size)
  if header.be32(8) == checksum(offset, payload) { payload } else { none }
}

fn has_frame_after(file: io.File, offset: Size) -> Bool {
  var rest = List<u8>()
  file.read_with(at: offset, chunk => rest.extend(chunk))
  for skipped in 1..rest.size {
    if rest[skipped..].starts_with(marker) and read_frame(file, offset + skipped) is not none {
      return true
    }
  }

  false
}
