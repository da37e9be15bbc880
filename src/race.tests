import file_details
import system { FakeDisk, FakeLog }
import tasks
import ./derived { NotJournaled }
import ./events { Event }
import ./helpers { at, correction, reading_event, record }
import ./journal { Damaged }
import ./recovery { InUse }

with Fs, Disk, FileInfo, FileControl = FakeDisk.new(), Log = FakeLog.new()

// Reading 1 is published, 3 is late and 2 is still held.
fn morning() -> List<Event> {
  [
    reading_event("start", bib: 1, second: 5),
    reading_event("start", bib: 2, second: 9),
    :publish(at(5)),
    reading_event("half", bib: 3, second: 4),
  ]
}

fn contents(name: Str) -> Text { io.read_text("race/{name}") }

fn numbers(name: Str) -> List<Int> {
  contents(name).lines().map(line => {
    line.words().get(3)?.trim_prefix("#").to_int() else panic("a line has a number")
  })
}

test "a second run carries on where the first stopped" {
  record(morning())
  record([reading_event("half", bib: 4, second: 3), :publish(at(9))])
  expect numbers("feed") == [1, 2] and numbers("late") == [3, 4]
}

test "a correction outlasts a power cut, and changes no line, even one that's still held" {
  given = correction("start", 1h)
  record(morning() + [:correction(given)])
  Disk.restart(each(0..8))
  record([:publish(at(9))])
  expect Race.open("race").1.clocks.corrections == [given]
  expect contents("feed") == "{at(5)} start 1 #1\n{at(9)} start 2 #2\n" and numbers("late") == [3]
}

test "a feed that's torn, garbled or missing is put back" {
  record(morning() + [:publish(at(9))])
  whole = contents("feed")
  for size in 0..whole.size {
    Fs.files["race/feed"] = whole.bytes[..size] + List.filled(size % 2, u8(0))
    record([])
    expect contents("feed") == whole
  }

  io.remove("race/feed")
  record([])
  expect contents("feed") == whole
}

// The fake disk also lists files that have no name, even once they're closed.
fn named_files() -> Map<Text, List<u8>> {
  var files = copy Fs.files
  files.retain((name, _) => not name.starts_with("\0"))
  files
}

test "a journal that has lost what the feed shows is refused, and nothing is cut" {
  record(morning() + [:publish(at(9))])
  _ = Fs.files["race/journal"].pop()
  before = named_files()
  expect record([]) fails NotJournaled { .. }
  expect named_files() == before
}

test "a stop that comes while the race is being opened isn't a failure" {
  record(morning())
  expect tasks.limit_waits(0s, () => Race.open("race")).1.count == 3
}

test "a second merger is kept out" {
  _first = Race.open("race")
  expect record([]) fails InUse { .. }
}

test "a start waits for a command that has the race open under the folder's lock" {
  record(morning())
  (_, count) = tasks.all(
    () => {
      lock = FolderLock.acquire("race", wait: 0s) else panic("nobody else has it")
      _opened = Race.open_existing("race", held: lock, _ => {})
      _ = tasks.sleep(9s)
    },
    () => {
      _ = tasks.sleep(1s)
      Race.open("race").1.count
    },
  )

  expect count == 3
}

test "whenever the power fails, each journaled reading comes out once, and no line is taken back" {
  Disk.power_loss_after = each(0..30)
  record(morning()) catch _ {}
  seen = Fs.files.get("race/feed") else []
  shown = copy seen
  Disk.restart(each(0..8))

  record([:publish(at(100))])
  (_, ledger) = Race.open("race")
  expect (numbers("feed") + numbers("late")).sorted() == List.filled_by(ledger.count, i => i + 1)
  expect contents("feed").starts_with(shown)
}

test "a batch that a killed run never synced is made durable before its lines are shown" {
  record(morning())
  written = copy Fs.files["race/journal"]
  io.remove_tree("race")

  // The killed run got as far as writing the journal, which is still only in the system's cache.
  io.make_folders("race")
  io.open_to_write("race/journal").write_at(0, written)

  record([])
  io.sync("race/feed")
  expect numbers("feed") == [1]
  Disk.restart(each(0..8))

  record([:publish(at(9))])
  expect numbers("feed") == [1, 2] and numbers("late") == [3]
}

test "a torn end of the journal is cut off, so that the batches after it can be read" {
  record(morning())
  Fs.files["race/journal"].extend("MRG1 torn")
  record([:publish(at(9))])
  record([])
  expect numbers("feed") == [1, 2] and numbers("late") == [3]
}

fn has_file_with(bytes: [u8]) -> Bool { Fs.files.any((_, found) => found == bytes) }

test "a last batch that has been damaged isn't thrown away unnoticed" {
  record(morning()[..1])
  whole_size = Fs.files["race/journal"].size
  record(morning()[1..2])
  Fs.files["race/journal"][whole_size + 20] ^= 1
  damaged = copy Fs.files["race/journal"][whole_size..]
  record([])
  expect has_file_with(damaged) and Log.lines.size == 1
}

test "a file that's named journal, and isn't one, isn't thrown away unnoticed" {
  io.make_folders("race")
  io.save("race/journal", "Dear diary")
  record([])
  expect has_file_with("Dear diary") and Log.lines.size == 1
}

type Damage = flip(position: Size, mask: u8) | shorten(bytes: u8) | extend(List<u8>)

test "however the journal is damaged, no start destroys a byte of it" (starts: List<List<Damage>>) {
  record(morning()[..2])
  var set_aside = List<List<u8>>()
  for damages in starts {
    var before = copy Fs.files["race/journal"]
    for damage in damages {
      match damage {
        :flip(position, mask) => if before.size > 0 { before[position % before.size] ^= mask }
        :shorten(bytes) => before.truncate(max(before.size - Int(bytes), 0))
        :extend(bytes) => before.extend(bytes)
      }
    }

    Fs.files["race/journal"] = before
    record([]) catch Damaged(_) {}
    rest = before.strip_prefix(Fs.files["race/journal"]) else panic("the journal was changed")
    if not rest.is_empty() { set_aside.push(rest) }
    expect set_aside.all(bytes => has_file_with(bytes)) and Log.lines.size == set_aside.size
  }
}

test "a batch whose sync failed, and that couldn't be cut off, costs no later reading" {
  record(morning()[..1])
  var (race, ledger) = Race.open("race")
  Disk.failing_syncs = 1
  Disk.truncate_and_reopen.answer_next(:failed(:other))
  expect race.commit(Batch.of(morning()[1..2], edit ledger)) fails io.Error { .. }
  _ = take race
  Disk.lose_added_bytes()

  record(morning()[2..])
  Disk.restart(each(0..8))
  record([:publish(at(9))])
  expect numbers("feed") == [1, 2] and numbers("late") == [3]
}

fn sync_race() {
  var (race, _) = Race.open("race")
  race.sync_files()
}

test "files whose sync failed are saved by the next run" {
  record(morning())
  var (race, _) = Race.open("race")
  Disk.syncs_before_failure = each(0..6)
  expect race.sync_files() fails io.Error { .. }
  Disk.syncs_before_failure = none
  _ = take race

  sync_race()
  Disk.restart(each(0..8))
  expect numbers("feed") == [1] and numbers("late") == [3]
}

test "a feed that syncs is never replaced, since the announcer would see it twice" {
  record(morning())
  followed = io.open("race/feed")
  sync_race()
  sync_race()
  record([:publish(at(9))])
  expect followed.read_all() == contents("feed").bytes
}

// Opens a race whose feed has reading 1, lets `spoil` act, and publishes reading 2.
fn publish_after<E>(spoil: fn() fails E) -> Race {
  record(morning())
  var (race, ledger) = Race.open("race")
  spoil()
  race.commit(Batch.of([:publish(at(9))], edit ledger))
  race.mend_files()
  race
}

test "a new line doesn't hide that the feed was cut, even just as it's written" {
  is_just_before_write = each(false, true)
  _ = publish_after(() => {
    feed = io.open_to_write("race/feed")
    size = feed.size()
    feed.resize(0)
    if is_just_before_write { Disk.size.answer_next(:ok(size)) }
  })

  expect numbers("feed") == [1, 2] and not contents("feed").has('\0') and Log.lines.size == 1
}

test "an editor that's still writing can't spoil a feed that has been put back" {
  record(morning())
  var (race, _) = Race.open("race")
  whole = contents("feed")
  editor = io.open_to_write("race/feed")
  editor.resize(0)
  race.mend_files()
  editor.add("edited")
  expect contents("feed") == whole
}

test "a feed that can't be put back gets one warning, and the race goes on until it can be" {
  var race = publish_after(() => {
    io.remove("race/feed")
    io.make_folders("race/feed/photos")
  })

  race.mend_files()
  expect Log.lines.size == 1 and Log.lines[0].contains("can't be put back")
  expect race.sync_files() fails io.Error { reason: :not_empty, .. }
  io.remove("race/feed/photos")
  race.mend_files()
  expect numbers("feed") == [1, 2] and Log.lines.size == 2
}

test "a feed that was a link from the start is left as one" {
  io.make_folders("race")
  io.save("race/shown", "")
  file_details.make_symlink("shown", at: "race/feed")
  _ = publish_after(() => {})
  expect numbers("shown") == [1, 2] and Log.lines.is_empty()
}

test "a long feed is put back whole, with an earlier run's lines" {
  readings = List.filled_by(4000, bib => reading_event("start", bib, second: 1))
  var (race, ledger) = Race.open("race")
  race.commit(Batch.of(readings + [:publish(at(1))], edit ledger))
  _ = take race
  _ = publish_after(() => io.remove("race/feed"))
  expect numbers("feed") == List.filled_by(4002, i => i + 1)
}

test "a feed that's removed during the last sync is put back, and saved" {
  var race = publish_after(() => {})
  synced = Disk.sync_yielding.calls.size
  waited_syncs = each(1..=4)  // The marker takes two, and then each file takes one.
  _ = tasks.all(
    () => race.sync_files(),
    () => {
      while Disk.sync_yielding.calls.size < synced + waited_syncs { _ = tasks.sleep(10us) }
      io.remove("race/feed", durable: false)
    },
  )

  Disk.restart(each(0..8))
  expect numbers("feed") == [1, 2] and Log.lines.size == 1
}
