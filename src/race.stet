// A race's folder. The journal is the only record, and the other files are derived from it: a line
// is written once its event is synced, and whatever a crash left out is put back from the journal.
import crc
import io
import tasks
import ./batch { Batch }
import ./events { Output, OutputFile }
import ./journal
import ./ledger { Ledger }
import ./spare { Spare }

pub type Race {
  pub readonly folder: Path,
  journal: io.Appender,
  files: List<DerivedFile>,
  pub readonly ledger: ProofOnly<Ledger>,  // as the journal's last batch left it
}

pub data InUse { folder: Text }

pub InUse is Shown {
  fn text(self) -> LogLine { "another merger is using {@folder}" }
}

// No crash causes this. The journal has been replaced or has lost its end, or the file was edited.
pub data NotJournaled { file: Text }

pub NotJournaled is Shown {
  fn text(self) -> LogLine {
    "{@file} has lines that aren't in the journal. Move it away to have it rebuilt"
  }
}

// Creates or recovers the race, and keeps other mergers out until it's dropped.
pub fn Race.open(folder: Path) -> (Race, Ledger) {
  claim if succeeds { identical(result.0.ledger, result.1) }

  // A signal would make the copies fail, and a stop isn't a failure.
  tasks.uncanceled(forever, () => {
    io.make_folders(folder)
    Race.recover(folder, has_turn: false, _ => {})
  })
}

// Like `open`, for a race that has been run. It passes the race's output so far to `observe`.
pub fn Race.open_existing(
  folder: Path,
  has_turn: Bool = false,
  observe: fn(Output),
) -> (Race, Ledger) {
  claim if succeeds { identical(result.0.ledger, result.1) }

  check_exists(folder)
  Race.recover(folder, has_turn, observe)
}

pub fn check_exists(folder: Path) {
  if not io.exists("{folder}/journal") { fail io.error("{folder}/journal", :missing) }
}

pub const max_turn_wait = 10s

// Commands take turns to try the journal's lock. One that only needs the journal for a moment keeps
// its turn until it's done, so that a merger that's starting waits for it and isn't refused.
pub fn take_turn(folder: Path, wait: Duration) -> io.Lock? {
  io.lock("{folder}/", wait) catch io.Error { reason: :busy, .. } { return none }
}

// Replays the journal and changes nothing. Returns none if the race is open.
pub fn read_ledger(folder: Path, _turn: io.Lock) -> Ledger? {
  file = io.open("{folder}/journal")
  file.lock(wait: 0s, shared: true) catch io.Error { reason: :busy, .. } { return none }
  var ledger = Ledger.new()
  _ = journal.replay(file, history => { _ = Batch.replay(history, edit ledger) })
  ledger
}

// Returns the journal once all of it is durable. The last run may have been killed before it
// synced, or after a sync had failed. What that lost still reads back, and only a copy saves it.
fn open_journal(folder: Path, has_turn: Bool) -> io.Appender {
  claim if succeeds { io.copy_file(durable: true) returned _ }

  // It's safe to go on without a turn, since it's the journal's lock that keeps others out.
  _turn = if has_turn { none } else { take_turn(folder, max_turn_wait) }
  path: Path = "{folder}/journal"
  {
    _lock = io.open_appender(path, wait: 0s)
    io.copy_file(path, path)
    io.open_appender(path, wait: 0s)
  } catch io.Error { reason: :busy, .. } {
    fail InUse { folder: folder.display() }
  }
}

fn Race.recover(folder: Path, has_turn: Bool, observe: fn(Output)) -> (Race, Ledger) {
  claim if succeeds { identical(result.0.ledger, result.1) }

  // Nobody sees a line that a power cut could take back.
  claim before io.File.write_at(_, _, _) { open_journal returned _ } except [observe]

  var log = open_journal(folder, has_turn)
  mend_failed_sync(folder)

  var files = OutputFile.all.map(kind => DerivedFile.open(folder, kind)), ledger = Ledger.new()
  end = journal.replay(log.file, history => {
    batch = Batch.replay(history, edit ledger)
    for edit file in files { file.restore(batch.output) }
    observe(batch.output)
  })

  for file in files { file.check_end() }
  set_aside_unread(folder, edit log, end)
  (Race { folder, journal: log, files, ledger: proof_only(ledger) }, ledger)
}

// Moves what follows the journal's last good batch to a file of its own. It's usually a write that
// a crash tore, but that can't be told from damage to readings that were journaled.
fn set_aside_unread(folder: Path, edit log: io.Appender, end: Size) {
  var unread = List<u8>()
  log.file.read_with(at: end, chunk => unread.extend(chunk))
  if unread.is_empty() { return }

  // The checksum keeps it from replacing other bytes that were set aside from the same place.
  path: Path = "{folder}/journal.unread-{end}-{crc.crc32(0, unread).hex(8)}"
  io.save(path, unread)
  Log.line("marathon: the journal's last {unread.size} bytes can't be read, and are now in {path}")
  log.cut_to(end)
}

// A commit needs a spare file descriptor. This fails if there's none, but unlike a failed commit,
// it leaves the Race usable. The only way to find out is to open a file.
pub fn Race.check_can_commit(self) { _ = io.open("{@folder}/journal") }

// After a failure, drop the Race and open it again.
pub fn Race.commit(edit self, batch: Batch) {
  // Each batch follows on from the last, so a replay starts it where the run did.
  proved require identical(batch.before, @ledger)
  claim if succeeds { identical(@ledger, batch.after) }

  // Nobody sees a line that a crash could take back.
  claim before DerivedFile.add(_, output) {
    identical(output, batch.output)
      and any journal.append(_, history) returned _ { identical(history, batch.events) }
  }

  claim never uses files except [journal.append, DerivedFile.add]

  // Every file is given its lines.
  claim if succeeds and not batch.events.is_empty() {
    journal.append.calls.size == 1 and DerivedFile.add.calls.size == @files.size
  }

  if batch.events.is_empty() { return }
  journal.append(edit @journal, batch.events)
  @ledger = proof_only(batch.after)
  for edit file in @files { file.add(batch.output) }
}

// Puts back each derived file that has been removed, replaced or changed in length. One that can't
// be put back mustn't stop the race, so it only warns.
pub fn Race.mend_files(edit self) {
  for edit file in @files {
    if file.is_intact(@folder) { continue }
    file.put_back(@folder) catch e {
      if not replace(edit file.has_warned, true) {
        Log.line("marathon: {file.kind.name} can't be put back yet: {e}")
      }
    }
  }
}

// Makes the derived files whole and durable, so that they can be used without another run.
pub fn Race.sync_files(edit self) {
  io.save(sync_marker(@folder), "")

  // A sync is slow, so a file may be spoiled during one.
  loop {
    for edit file in @files {
      if not file.is_intact(@folder) { file.put_back(@folder) }
      file.file.sync() catch e {
        if file.is_intact(@folder) { fail e }
      }
    }

    if @files.all(file => file.is_intact(@folder)) { break }
  }

  io.remove(sync_marker(@folder))
}

// This file is left behind unless a sync of the derived files is seen to succeed.
fn sync_marker(folder: Path) -> Path { "{folder}/syncing" }

// Like the journal, the derived files can't be trusted after a failed sync. But whoever follows the
// feed sees a copy from its start, so they aren't copied every time.
fn mend_failed_sync(folder: Path) {
  if not io.exists(sync_marker(folder)) { return }
  for kind in OutputFile.all {
    path: Path = "{folder}/{kind.name}"
    io.copy_file(path, path) catch io.Error { reason: :missing, .. } {}
  }

  io.remove(sync_marker(folder))
}

type DerivedFile {
  kind: OutputFile,
  file: io.File,
  spare: Spare,
  is_linked: Bool,            // Its name was already a symbolic link when it was opened.
  end: Size = 0,              // how much of the file is known to match the journal
  was_resized: Bool = false,  // A write found that someone else had changed its length.
  has_warned: Bool = false,   // The timekeeper has been told that it can't be put back.
}

fn DerivedFile.open(folder: Path, kind: OutputFile) -> DerivedFile {
  path: Path = "{folder}/{kind.name}"
  file = io.open_to_write(path)
  is_linked = io.stat_no_follow(path)?.kind == :link
  DerivedFile { kind, file, spare: Spare.new(folder), is_linked }
}

fn DerivedFile.add(edit self, output: Output) {
  lines = output.text(@kind)
  if lines.is_empty() { return }
  @spare.add(lines)

  // A write would give it the right length again, and so hide the change.
  if @file.size() != @end { @was_resized = true }
  if @was_resized { @end += lines.size } else { @write(lines) }
}

// Like `add`, for lines that may already be there. A torn line is completed in place and never cut
// off, so that someone who is following the file sees each byte once.
fn DerivedFile.restore(edit self, output: Output) {
  lines = output.text(@kind)
  if lines.is_empty() { return }
  @spare.add(lines)
  if @file.read_exact(@end, lines.size) is some(found) and found == lines.bytes {
    @end += lines.size
  } else {
    @write(lines)
  }
}

fn DerivedFile.write(edit self, lines: Str) {
  @file.write_at(@end, lines)

  // If the file was cut just before that write, there's now a gap of zero bytes in front of it.
  if @end > 0 and @file.read_exact(@end - 1, 1) is not some(['\n']) { @was_resized = true }
  @end += lines.size
}

fn DerivedFile.check_end(self) {
  if @file.size() > @end { fail NotJournaled { file: @file.name } }
}

// It still has its name, and nobody else has changed its length.
fn DerivedFile.is_intact(self, folder: Path) -> Bool {
  path: Path = "{folder}/{@kind.name}"

  // A new link isn't followed, since it may lead where this program isn't allowed to look.
  named = (if @is_linked { io.stat(path) } else { io.stat_no_follow(path) }) catch _ { none }
  own = @file.stat()
  named is some(found) and found.is_same_file(own) and own.size == @end and not @was_resized
}

// The name is given to a new file. Whatever has it now may be another file's link, or may still be
// open in an editor, so nothing is written there.
fn DerivedFile.put_back(edit self, folder: Path) {
  path: Path = "{folder}/{@kind.name}"
  draft: Path = "{folder}/.{@kind.name}.putting-back"
  found = io.stat_no_follow(path)?.kind
  if found == :folder { io.remove(path, durable: false) }  // This fails unless it's empty.

  io.remove(draft, durable: false)
  file = io.create_new(draft, replacing: if found == :file { path } else { none })
  {
    @spare.copy_to(file)
    io.rename(draft, path, durable: false)
  } catch e {
    io.remove(draft, durable: false)  // If the disk is full, the journal needs the room.
    fail e
  }

  // It's closed by hand, since dropping a file that has lost its name prints a complaint.
  replace(edit @file, io.File.of(file.into_handle(), path.display())).close() catch _ {}
  (@is_linked, @was_resized, @has_warned) = (false, false, false)
  Log.line("marathon: {path} was removed or changed, and has been put back")
}
