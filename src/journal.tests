import system { FakeDisk }
import ./helpers { at, reading_event }

with Fs, Disk, FileInfo, FileControl = FakeDisk.new()

fn first_batch() -> List<Event> { [reading_event("10k", bib: 7, second: 5), :publish(at(5))] }
fn second_batch() -> List<Event> { [reading_event("half", bib: 8, second: 6)] }

// Writes both batches, and returns where the first one ends.
fn write_journal() -> Size {
  var journal = io.open_appender("journal")
  append(edit journal, first_batch())
  first_end = journal.size
  append(edit journal, second_batch())
  first_end
}

fn read_journal() -> (List<Event>, Size) {
  var history = List<Event>()
  end = replay(io.open("journal"), batch => history.extend(batch))
  (history, end)
}

test "events read back as they were written" {
  _ = write_journal()
  expect read_journal() == (first_batch() + second_batch(), Fs.files["journal"].size)
}

test "a last frame that's cut short or garbled anywhere is left out" {
  first_end = write_journal()
  whole = copy Fs.files["journal"]
  for offset in first_end..whole.size {
    Fs.files["journal"] = whole[..offset]
    expect read_journal() == (first_batch(), first_end)

    var garbled = copy whole
    garbled[offset] ^= 0x40
    Fs.files["journal"] = garbled
    expect read_journal() == (first_batch(), first_end)
  }
}

test "damage before a good frame is reported, and not taken for a torn end" {
  first_end = write_journal()
  whole = copy Fs.files["journal"]
  for offset in 0..first_end {
    var garbled = copy whole
    garbled[offset] ^= 0x40
    Fs.files["journal"] = garbled
    expect read_journal() fails Damaged { offset: 0, .. }
  }
}

test "a whole last frame that can't be understood, as from a later release, isn't cut off" {
  _ = write_journal()
  edit journal = Fs.files["journal"]
  end = journal.size
  journal.extend(marker)
  journal.put_be32(2)
  journal.put_be32(checksum(end, [0xff, 0xff]))
  journal.extend([0xff, 0xff])
  expect read_journal() fails Damaged { .. }
}

test "a stale copy of a frame isn't replayed" {
  first_end = write_journal()
  whole = copy Fs.files["journal"]
  Fs.files["journal"] = whole + whole[..first_end]
  expect read_journal() == (first_batch() + second_batch(), whole.size)
}
