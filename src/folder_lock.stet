// A lock on the race's folder, which a command takes before it tries the journal's. One that only
// needs the journal for a moment holds this until it's done, so that a merger that's starting waits
// for it and isn't refused.
import io

pub type FolderLock { pub readonly folder: Path, lock: io.Lock }

// Returns none if someone else has it for all of `wait`. It's held until it's dropped.
pub fn FolderLock.acquire(folder: Path, wait: Duration) -> FolderLock? {
  lock = io.lock("{folder}/", wait) catch io.Error { reason: :busy, .. } { return none }
  FolderLock { folder, lock }
}
