// The commands that give and list corrections.
import io
import ./batch { Batch }
import ./clocks { Correction }
import ./race { InUse, Race }

// Returns once the correction is safe in the journal, or fails with a Refusal and changes nothing.
pub fn give(folder: Path, correction: Correction) {
  race.check_exists(folder)
  turn = race.take_turn(folder, race.max_turn_wait) else fail InUse { folder: folder.display() }
  ledger = race.read_ledger(folder, turn) else fail InUse { folder: folder.display() }
  if ledger.clocks.refusal(correction, ledger.count) is some(refusal) { fail refusal }
  record(folder, correction, turn)
}

pub fn list(folder: Path) -> List<Correction> {
  race.check_exists(folder)
  turn = race.take_turn(folder, race.max_turn_wait) else fail InUse { folder: folder.display() }
  ledger = race.read_ledger(folder, turn) else fail InUse { folder: folder.display() }
  ledger.clocks.corrections
}

fn record(folder: Path, correction: Correction, _turn: io.Lock) {
  var (opened, ledger) = Race.open_existing(folder, has_turn: true, _ => {})
  opened.commit(Batch.replay([:correction(correction)], edit ledger))
}
