// A race's folder. The journal is the only record, and the other files are derived from it: a line
// is written once its event is synced, and whatever a crash left out is put back from the journal.
import io
import tasks
import ./batch { Batch }
import ./derived { DerivedFile }
import ./events { Output }
import ./folder_lock { FolderLock }
import ./journal
import ./ledger { Ledger }
import ./recovery

pub type Race {
  pub readonly folder: Path,
  journal: io.Appender,
  files: List<DerivedFile>,
  pub readonly ledger: ProofOnly<Ledger>,  // as the journal's last batch left it
}

// Creates or recovers the race, and keeps other mergers out until it's dropped.
pub fn Race.open(folder: Path) -> (Race, Ledger) {
  claim if succeeds { identical(result.0.ledger, result.1) }

  // A signal would make the copies fail, and a stop isn't a failure.
  tasks.uncanceled(forever, () => {
    io.make_folders(folder)
    Race.recover(folder, held: none, _ => {})
  })
}

// Like `open`, for a race that has been run. It passes the race's output so far to `observe`. A
// caller that has the folder's lock passes it as `held`, or this would wait for it.
pub fn Race.open_existing(
  folder: Path,
  held: read FolderLock? = none,
  observe: fn(Output),
) -> (Race, Ledger) {
  claim if succeeds { identical(result.0.ledger, result.1) }

  journal.check_exists(folder)
  Race.recover(folder, held, observe)
}

fn Race.recover(folder: Path, held: read FolderLock?, observe: fn(Output)) -> (Race, Ledger) {
  claim if succeeds { identical(result.0.ledger, result.1) }

  (log, files, ledger) = recovery.recover(folder, held, observe)
  (Race { folder, journal: log, files, ledger: proof_only(ledger) }, ledger)
}

// A commit needs a spare file descriptor. This fails if there's none, but unlike a failed commit,
// it leaves the Race usable. The only way to find out is to open a file.
pub fn Race.check_can_commit(self) { _ = io.open(journal.path_in(@folder)) }

// After a failure, drop the Race and open it again.
pub fn Race.commit(edit self, batch: Batch) {
  // Each batch follows on from the last, so a replay starts it where the run did.
  proved require identical(batch.before, @ledger)
  claim if succeeds { identical(@ledger, batch.after) }

  // Nobody sees a line that a crash could take back.
  claim before DerivedFile.add(_, output) {
    identical(output, batch.output)
      and any journal.append(_, history) returned _ { identical(history, batch.events) }
  }

  claim never uses files except [journal.append, DerivedFile.add]

  // Every file is given its lines.
  claim if succeeds and not batch.events.is_empty() {
    journal.append.calls.size == 1 and DerivedFile.add.calls.size == @files.size
  }

  if batch.events.is_empty() { return }
  journal.append(edit @journal, batch.events)
  @ledger = proof_only(batch.after)
  for edit file in @files { file.add(batch.output) }
}

// Puts back each derived file that has been removed, replaced or changed in length.
pub fn Race.mend_files(edit self) {
  for edit file in @files { file.mend(@folder) }
}

// Makes the derived files whole and durable, so that they can be used without another run.
pub fn Race.sync_files(edit self) { derived.sync_all(@folder, edit @files) }
