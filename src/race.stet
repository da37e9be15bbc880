// A race's folder. The journal is the only record, and the other files are derived from it: a line
// is written once its event is synced, and whatever a crash left out is put back from the journal.
import crc
import io
import tasks
import ./batch { Batch }
import ./events { Output, OutputFile }
import ./journal
import ./ledger { Ledger }

pub type Race {
  folder: Path,
  journal: io.Appender,
  files: List<DerivedFile>,
  pub readonly ledger: ProofOnly<Ledger>,  // as the journal's last batch left it
}

pub data InUse { folder: Text }

pub InUse is Shown {
  fn text(self) -> LogLine { "another merger is using {@folder}" }
}

// No crash causes this. The journal has been replaced or has lost its end, or the file was edited.
pub data NotJournaled { file: Text }

pub NotJournaled is Shown {
  fn text(self) -> LogLine {
    "{@file} has lines that aren't in the journal. Move it away to have it rebuilt"
  }
}

// Creates or recovers the race, and keeps other mergers out until it's dropped.
pub fn Race.open(folder: Path) -> (Race, Ledger) {
  claim if succeeds { identical(result.0.ledger, result.1) }

  // A signal would make the copies fail, and a stop isn't a failure.
  tasks.uncanceled(forever, () => {
    io.make_folders(folder)
    Race.recover(folder, _ => {})
  })
}

// Like `open`, for a race that has been run. It passes the race's output so far to `observe`.
pub fn Race.open_existing(folder: Path, observe: fn(Output)) -> (Race, Ledger) {
  claim if succeeds { identical(result.0.ledger, result.1) }

  if not io.exists("{folder}/journal") { fail io.error("{folder}/journal", :missing) }
  Race.recover(folder, observe)
}

// Returns the journal once all of it is durable. The last run may have been killed before it
// synced, or after a sync had failed. What that lost still reads back, and only a copy saves it.
fn open_journal(folder: Path) -> io.Appender {
  claim if succeeds { io.copy_file(durable: true) returned _ }

  path: Path = "{folder}/journal"
  {
    _lock = io.open_appender(path, wait: 0s)
    io.copy_file(path, path)
    io.open_appender(path, wait: 0s)
  } catch io.Error { reason: :busy, .. } {
    fail InUse { folder: folder.display() }
  }
}

fn Race.recover(folder: Path, observe: fn(Output)) -> (Race, Ledger) {
  claim if succeeds { identical(result.0.ledger, result.1) }

  // Nobody sees a line that a power cut could take back.
  claim before io.File.write_at(_, _, _) { open_journal returned _ } except [observe]

  var log = open_journal(folder)
  mend_failed_sync(folder)

  var files = OutputFile.all.map(kind => DerivedFile.open(folder, kind)), ledger = Ledger.new()
  end = journal.replay(log.file, history => {
    batch = Batch.replay(history, edit ledger)
    for edit file in files { file.restore(batch.output) }
    observe(batch.output)
  })

  for file in files { file.check_end() }
  set_aside_unread(folder, edit log, end)
  (Race { folder, journal: log, files, ledger: proof_only(ledger) }, ledger)
}

// Moves what follows the journal's last good batch to a file of its own. It's usually a write that
// a crash tore, but that can't be told from damage to readings that were journaled.
fn set_aside_unread(folder: Path, edit log: io.Appender, end: Size) {
  var unread = List<u8>()
  log.file.read_with(at: end, chunk => unread.extend(chunk))
  if unread.is_empty() { return }

  // The checksum keeps it from replacing other bytes that were set aside from the same place.
  path: Path = "{folder}/journal.unread-{end}-{crc.crc32(0, unread).hex(8)}"
  io.save(path, unread)
  Log.line("marathon: the journal's last {unread.size} bytes can't be read, and are now in {path}")
  log.cut_to(end)
}

// After a failure, drop the Race and open it again.
pub fn Race.commit(edit self, batch: Batch) {
  // Each batch follows on from the last, so a replay starts it where the run did.
  proved require identical(batch.before, @ledger)
  claim if succeeds { identical(@ledger, batch.after) }

  // Nobody sees a line that a crash could take back.
  claim before DerivedFile.add(_, output) {
    identical(output, batch.output)
      and any journal.append(_, history) returned _ { identical(history, batch.events) }
  }

  claim never uses files except [journal.append, DerivedFile.add]

  // Every file is given its lines.
  claim if succeeds and not batch.events.is_empty() {
    journal.append.calls.size == 1 and DerivedFile.add.calls.size == @files.size
  }

  if batch.events.is_empty() { return }
  journal.append(edit @journal, batch.events)
  @ledger = proof_only(batch.after)
  for edit file in @files { file.add(batch.output) }
}

// Makes the derived files durable, so that they can be used without another run.
pub fn Race.sync_files(self) {
  io.save(sync_marker(@folder), "")
  for file in @files { file.file.sync() }
  io.remove(sync_marker(@folder))
}

// This file is left behind unless a sync of the derived files is seen to succeed.
fn sync_marker(folder: Path) -> Path { "{folder}/syncing" }

// Like the journal, the derived files can't be trusted after a failed sync. But whoever follows the
// feed sees a copy from its start, so they aren't copied every time.
fn mend_failed_sync(folder: Path) {
  if not io.exists(sync_marker(folder)) { return }
  for kind in OutputFile.all {
    path: Path = "{folder}/{kind.name}"
    io.copy_file(path, path) catch io.Error { reason: :missing, .. } {}
  }

  io.remove(sync_marker(folder))
}

// `end` is how much of the file is known to match the journal.
type DerivedFile { kind: OutputFile, file: io.File, end: Size = 0 }

fn DerivedFile.open(folder: Path, kind: OutputFile) -> DerivedFile {
  DerivedFile { kind, file: io.open_to_write("{folder}/{kind.name}") }
}

fn DerivedFile.add(edit self, output: Output) { @write(output.text(@kind)) }

// Like `add`, for lines that may already be there. A torn line is completed in place and never cut
// off, so that someone who is following the file sees each byte once.
fn DerivedFile.restore(edit self, output: Output) {
  lines = output.text(@kind)
  if @file.read_exact(@end, lines.size) is some(found) and found == lines.bytes {
    @end += lines.size
  } else {
    @write(lines)
  }
}

fn DerivedFile.write(edit self, lines: Str) {
  if lines.is_empty() { return }
  @file.write_at(@end, lines)
  @end += lines.size
}

fn DerivedFile.check_end(self) {
  if @file.size() > @end { fail NotJournaled { file: @file.name } }
}
