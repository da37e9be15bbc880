// The feed, late and scraps files. They only ever have the lines that follow from the journal, and
// one that someone else spoils is put back.
import io
import ./events { Output, OutputFile }
import ./spare { Spare }

pub type DerivedFile {
  kind: OutputFile,
  file: io.File,
  spare: Spare,
  is_linked: Bool,            // Its name was already a symbolic link when it was opened.
  end: Size = 0,              // how much of the file is known to match the journal
  was_resized: Bool = false,  // A write found that someone else had changed its length.
  has_warned: Bool = false,   // The timekeeper has been told that it can't be put back.
}

// No crash causes this. The journal has been replaced or has lost its end, or the file was edited.
pub data NotJournaled { file: Text }

pub NotJournaled is Shown {
  fn text(self) -> LogLine {
    "{@file} has lines that aren't in the journal. Move it away to have it rebuilt"
  }
}

// Opens or creates all three, ready to be restored from their beginnings.
pub fn open_all(folder: Path) -> List<DerivedFile> {
  mend_failed_sync(folder)
  OutputFile.all.map(kind => DerivedFile.open(folder, kind))
}

// Returns once they're all whole and durable.
pub fn sync_all(folder: Path, edit files: [DerivedFile]) {
  io.save(sync_marker(folder), "")

  // A sync is slow, so a file may be spoiled during one.
  loop {
    for edit file in files {
      if not file.is_intact(folder) { file.put_back(folder) }
      file.file.sync() catch e {
        if file.is_intact(folder) { fail e }
      }
    }

    if files.all(file => file.is_intact(folder)) { break }
  }

  io.remove(sync_marker(folder))
}

// This file is left behind unless a sync of the derived files is seen to succeed.
fn sync_marker(folder: Path) -> Path { "{folder}/syncing" }

// Like the journal, the derived files can't be trusted after a failed sync. But whoever follows the
// feed sees a copy from its start, so they aren't copied every time.
fn mend_failed_sync(folder: Path) {
  if not io.exists(sync_marker(folder)) { return }
  for kind in OutputFile.all {
    path = path_in(folder, kind)
    io.copy_file(path, path) catch io.Error { reason: :missing, .. } {}
  }

  io.remove(sync_marker(folder))
}

fn path_in(folder: Path, kind: OutputFile) -> Path { "{folder}/{kind.name}" }

fn DerivedFile.open(folder: Path, kind: OutputFile) -> DerivedFile {
  path = path_in(folder, kind)
  file = io.open_to_write(path)
  is_linked = io.stat_no_follow(path)?.kind == :link
  DerivedFile { kind, file, spare: Spare.new(folder), is_linked }
}

pub fn DerivedFile.add(edit self, output: Output) {
  lines = output.text(@kind)
  if lines.is_empty() { return }
  @spare.add(lines)

  // A write would give it the right length again, and so hide the change.
  if @file.size() != @end { @was_resized = true }
  if @was_resized { @end += lines.size } else { @write(lines) }
}

// Like `add`, for lines that may already be there. A torn line is completed in place and never cut
// off, so that someone who is following the file sees each byte once.
pub fn DerivedFile.restore(edit self, output: Output) {
  lines = output.text(@kind)
  if lines.is_empty() { return }
  @spare.add(lines)
  if @file.read_exact(@end, lines.size) is some(found) and found == lines.bytes {
    @end += lines.size
  } else {
    @write(lines)
  }
}

fn DerivedFile.write(edit self, lines: Str) {
  @file.write_at(@end, lines)

  // If the file was cut just before that write, there's now a gap of zero bytes in front of it.
  if @end > 0 and @file.read_exact(@end - 1, 1) is not some(['\n']) { @was_resized = true }
  @end += lines.size
}

pub fn DerivedFile.check_end(self) {
  if @file.size() > @end { fail NotJournaled { file: @file.name } }
}

// Puts it back if it has been spoiled. One that can't be put back mustn't stop the race, so it only
// warns.
pub fn DerivedFile.mend(edit self, folder: Path) {
  if @is_intact(folder) { return }
  @put_back(folder) catch e {
    if not replace(edit @has_warned, true) {
      Log.line("marathon: {@kind.name} can't be put back yet: {e}")
    }
  }
}

// It still has its name, and nobody else has changed its length.
fn DerivedFile.is_intact(self, folder: Path) -> Bool {
  path = path_in(folder, @kind)

  // A new link isn't followed, since it may lead where this program isn't allowed to look.
  named = (if @is_linked { io.stat(path) } else { io.stat_no_follow(path) }) catch _ { none }
  own = @file.stat()
  named is some(found) and found.is_same_file(own) and own.size == @end and not @was_resized
}

// The name is given to a new file. Whatever has it now may be another file's link, or may still be
// open in an editor, so nothing is written there.
fn DerivedFile.put_back(edit self, folder: Path) {
  path = path_in(folder, @kind)
  draft: Path = "{folder}/.{@kind.name}.putting-back"
  found = io.stat_no_follow(path)?.kind
  if found == :folder { io.remove(path, durable: false) }  // This fails unless it's empty.

  io.remove(draft, durable: false)
  file = io.create_new(draft, replacing: if found == :file { path } else { none })
  {
    @spare.copy_to(file)
    io.rename(draft, path, durable: false)
  } catch e {
    io.remove(draft, durable: false)  // If the disk is full, the journal needs the room.
    fail e
  }

  // It's closed by hand, since dropping a file that has lost its name prints a complaint.
  replace(edit @file, io.File.of(file.into_handle(), path.display())).close() catch _ {}
  (@is_linked, @was_resized, @has_warned) = (false, false, false)
  Log.line("marathon: {path} was removed or changed, and has been put back")
}
