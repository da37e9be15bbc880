// A race's folder. The journal is the only record, and the other files are derived from it: a line
// is written once its event is synced, and whatever a crash left out is put back from the journal.
import crc
import io
import tasks
import ./batch { Batch }
import ./derived { DerivedFile }
import ./events { Output }
import ./journal
import ./ledger { Ledger }

pub type Race {
  pub readonly folder: Path,
  journal: io.Appender,
  files: List<DerivedFile>,
  pub readonly ledger: ProofOnly<Ledger>,  // as the journal's last batch left it
}

pub data InUse { folder: Text }

pub InUse is Shown {
  fn text(self) -> LogLine { "another merger is using {@folder}" }
}

// Creates or recovers the race, and keeps other mergers out until it's dropped.
pub fn Race.open(folder: Path) -> (Race, Ledger) {
  claim if succeeds { identical(result.0.ledger, result.1) }

  // A signal would make the copies fail, and a stop isn't a failure.
  tasks.uncanceled(forever, () => {
    io.make_folders(folder)
    Race.recover(folder, has_turn: false, _ => {})
  })
}

// Like `open`, for a race that has been run. It passes the race's output so far to `observe`.
pub fn Race.open_existing(
  folder: Path,
  has_turn: Bool = false,
  observe: fn(Output),
) -> (Race, Ledger) {
  claim if succeeds { identical(result.0.ledger, result.1) }

  check_exists(folder)
  Race.recover(folder, has_turn, observe)
}

pub fn check_exists(folder: Path) {
  if not io.exists("{folder}/journal") { fail io.error("{folder}/journal", :missing) }
}

pub const max_turn_wait = 10s

// Commands take turns to try the journal's lock. One that only needs the journal for a moment keeps
// its turn until it's done, so that a merger that's starting waits for it and isn't refused.
pub fn take_turn(folder: Path, wait: Duration) -> io.Lock? {
  io.lock("{folder}/", wait) catch io.Error { reason: :busy, .. } { return none }
}

// Replays the journal and changes nothing. Returns none if the race is open.
pub fn read_ledger(folder: Path, _turn: io.Lock) -> Ledger? {
  file = io.open("{folder}/journal")
  file.lock(wait: 0s, shared: true) catch io.Error { reason: :busy, .. } { return none }
  var ledger = Ledger.new()
  _ = journal.replay(file, history => { _ = Batch.replay(history, edit ledger) })
  ledger
}

// Returns the journal once all of it is durable. The last run may have been killed before it
// synced, or after a sync had failed. What that lost still reads back, and only a copy saves it.
fn open_journal(folder: Path, has_turn: Bool) -> io.Appender {
  claim if succeeds { io.copy_file(durable: true) returned _ }

  // It's safe to go on without a turn, since it's the journal's lock that keeps others out.
  _turn = if has_turn { none } else { take_turn(folder, max_turn_wait) }
  path: Path = "{folder}/journal"
  {
    _lock = io.open_appender(path, wait: 0s)
    io.copy_file(path, path)
    io.open_appender(path, wait: 0s)
  } catch io.Error { reason: :busy, .. } {
    fail InUse { folder: folder.display() }
  }
}

fn Race.recover(folder: Path, has_turn: Bool, observe: fn(Output)) -> (Race, Ledger) {
  claim if succeeds { identical(result.0.ledger, result.1) }

  // Nobody sees a line that a power cut could take back.
  claim before io.File.write_at(_, _, _) { open_journal returned _ } except [observe]

  var log = open_journal(folder, has_turn)
  var files = derived.open_all(folder), ledger = Ledger.new()
  end = journal.replay(log.file, history => {
    batch = Batch.replay(history, edit ledger)
    for edit file in files { file.restore(batch.output) }
    observe(batch.output)
  })

  for file in files { file.check_end() }
  set_aside_unread(folder, edit log, end)
  (Race { folder, journal: log, files, ledger: proof_only(ledger) }, ledger)
}

// Moves what follows the journal's last good batch to a file of its own. It's usually a write that
// a crash tore, but that can't be told from damage to readings that were journaled.
fn set_aside_unread(folder: Path, edit log: io.Appender, end: Size) {
  var unread = List<u8>()
  log.file.read_with(at: end, chunk => unread.extend(chunk))
  if unread.is_empty() { return }

  // The checksum keeps it from replacing other bytes that were set aside from the same place.
  path: Path = "{folder}/journal.unread-{end}-{crc.crc32(0, unread).hex(8)}"
  io.save(path, unread)
  Log.line("marathon: the journal's last {unread.size} bytes can't be read, and are now in {path}")
  log.cut_to(end)
}

// A commit needs a spare file descriptor. This fails if there's none, but unlike a failed commit,
// it leaves the Race usable. The only way to find out is to open a file.
pub fn Race.check_can_commit(self) { _ = io.open("{@folder}/journal") }

// After a failure, drop the Race and open it again.
pub fn Race.commit(edit self, batch: Batch) {
  // Each batch follows on from the last, so a replay starts it where the run did.
  proved require identical(batch.before, @ledger)
  claim if succeeds { identical(@ledger, batch.after) }

  // Nobody sees a line that a crash could take back.
  claim before DerivedFile.add(_, output) {
    identical(output, batch.output)
      and any journal.append(_, history) returned _ { identical(history, batch.events) }
  }

  claim never uses files except [journal.append, DerivedFile.add]

  // Every file is given its lines.
  claim if succeeds and not batch.events.is_empty() {
    journal.append.calls.size == 1 and DerivedFile.add.calls.size == @files.size
  }

  if batch.events.is_empty() { return }
  journal.append(edit @journal, batch.events)
  @ledger = proof_only(batch.after)
  for edit file in @files { file.add(batch.output) }
}

// Puts back each derived file that has been removed, replaced or changed in length.
pub fn Race.mend_files(edit self) {
  for edit file in @files { file.mend(@folder) }
}

// Makes the derived files whole and durable, so that they can be used without another run.
pub fn Race.sync_files(edit self) { derived.sync_all(@folder, edit @files) }
