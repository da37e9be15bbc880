// Reads a race back from its journal, however the last run ended.
import crc
import io
import ./batch { Batch }
import ./derived { DerivedFile }
import ./events { Output }
import ./folder_lock { FolderLock }
import ./journal
import ./ledger { Ledger }

const max_lock_wait = 10s

pub data InUse { folder: Text }

pub InUse is Shown {
  fn text(self) -> LogLine { "another merger is using {@folder}" }
}

// Replays the journal and changes nothing. Returns none if the race is open.
pub fn read_ledger(lock: FolderLock) -> Ledger? {
  file = io.open(journal.path_in(lock.folder))
  file.lock(wait: 0s, shared: true) catch io.Error { reason: :busy, .. } { return none }
  var ledger = Ledger.new()
  _ = journal.replay(file, history => { _ = Batch.of(history, edit ledger) })
  ledger
}

// Returns the journal, which is locked, the derived files with all its lines, and the ledger that
// it leaves. Each batch's output is also passed to `observe`.
pub fn recover(
  folder: Path,
  held: read FolderLock?,
  observe: fn(Output),
) -> (io.Appender, List<DerivedFile>, Ledger) {
  // Nobody sees a line that a power cut could take back.
  claim before io.File.write_at(_, _, _) { open_journal returned _ } except [observe]

  var log = open_journal(folder, held)
  var files = derived.open_all(folder), ledger = Ledger.new()
  end = journal.replay(log.file, history => {
    batch = Batch.of(history, edit ledger)
    for edit file in files { file.restore(batch.output) }
    observe(batch.output)
  })

  for file in files { file.check_end() }
  set_aside_unread(folder, edit log, end)
  (log, files, ledger)
}

// Returns the journal once all of it is durable. The last run may have been killed before it
// synced, or after a sync had failed. What that lost still reads back, and only a copy saves it.
fn open_journal(folder: Path, held: read FolderLock?) -> io.Appender {
  claim if succeeds { io.copy_file(durable: true) returned _ }

  // It's safe to go on without the folder's lock, since it's the journal's that keeps others out.
  _folder_lock = if held is none { FolderLock.acquire(folder, max_lock_wait) } else { none }
  path = journal.path_in(folder)
  {
    _journal_lock = io.open_appender(path, wait: 0s)
    io.copy_file(path, path)
    io.open_appender(path, wait: 0s)
  } catch io.Error { reason: :busy, .. } {
    fail InUse { folder: folder.display() }
  }
}

// Moves what follows the journal's last good batch to a file of its own. It's usually a write that
// a crash tore, but that can't be told from damage to readings that were journaled.
fn set_aside_unread(folder: Path, edit log: io.Appender, end: Size) {
  var unread = List<u8>()
  log.file.read_with(at: end, chunk => unread.extend(chunk))
  if unread.is_empty() { return }

  // The checksum keeps it from replacing other bytes that were set aside from the same place.
  path: Path = "{folder}/journal.unread-{end}-{crc.crc32(0, unread).hex(8)}"
  io.save(path, unread)
  Log.line("marathon: the journal's last {unread.size} bytes can't be read, and are now in {path}")
  log.cut_to(end)
}
