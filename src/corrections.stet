// The commands that give and list corrections. They ask the merger if one is running, and otherwise
// use the journal themselves.
import tasks
import ./batch { Batch }
import ./clocks { Correction }
import ./folder_lock { FolderLock }
import ./journal
import ./ledger { Ledger }
import ./race { Race }
import ./recovery
import ./requests { Answer, Posted, Request }

const max_wait = 10s
const retry_interval = 10ms

pub data NoAnswer { folder: Text }

pub NoAnswer is Shown {
  fn text(self) -> LogLine {
    "the merger that's using {@folder} didn't answer in {max_wait}"
  }
}

// Returns the race's corrections. A new one is then safe in the journal, and in force. It fails
// with a Refusal, and changes nothing, if the race has no such checkpoint or number.
pub fn ask(folder: Path, request: Request) -> List<Correction> {
  journal.check_exists(folder)
  deadline = Clock.monotonic() + max_wait
  var posted: Posted? = none

  // The merger may stop or crash at any point, and another may start.
  loop {
    if FolderLock.acquire(folder, wait: 0s) is some(lock)
        and recovery.read_ledger(lock) is some(ledger) {
      withdraw(posted)
      return carry_out(lock, request, ledger)
    }

    if posted is none { posted = requests.post(folder, request) }
    answer = if posted is some(waiting) { waiting.answer() } else { none }
    if answer is not none or Clock.monotonic() >= deadline {
      withdraw(posted)
      return match take answer {
        some(:corrections(given)) => given
        some(:refused(refusal)) => fail refusal
        none => fail NoAnswer { folder: folder.display() }
      }
    }

    _ = tasks.sleep(retry_interval)
  }
}

fn withdraw(take posted: Posted?) {
  if take posted is some(waiting) { waiting.withdraw() }
}

// `found` is what the journal has. Opening the race changes its folder, so that's left until a
// correction has been accepted.
fn carry_out(lock: FolderLock, request: Request, take found: Ledger) -> List<Correction> {
  // A correction is only confirmed once it's in the journal.
  claim if succeeds and request is :correct(given) {
    any Race.commit(_, batch) returned _ { batch.events.has(:correction(given)) }
  }

  :correct(correction) = request else return found.clocks.corrections
  if found.clocks.refusal(correction, found.count) is some(refusal) { fail refusal }
  _ = take found  // It may hold a whole race's readings.

  var (opened, ledger) = Race.open_existing(lock.folder, held: lock, _ => {})
  opened.commit(Batch.of([:correction(correction)], edit ledger))
  ledger.clocks.corrections
}
