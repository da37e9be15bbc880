// Times, events and journals for tests. A time is given as seconds after the gun.
import ./batch { Batch }
import ./clocks { Correction, ReadingNumber }
import ./events { Event }
import ./ledger { Arrival }
import ./lines { Bib, Reading }
import ./options { Options }
import ./pace { Now }
import ./race { Race }

pub type Mat = start | half | finish

pub const test_options = Options { wait: 10s, max_lag: 20s, max_ahead: 15s, max_age: 1h }

// The gun is at 2027-03-01T09:00:00Z, when a test's simulated clock starts.
pub fn at(second: Int) -> Moment { Moment.from_seconds(1_803_891_600 + second) }

pub fn now_at(second: Int) -> Now {
  Now { wall: at(second), steady: MonotonicTime.distant_past() + 1s * second }
}

// A reading that arrived a second after it was taken.
pub fn reading_event(checkpoint: Str, bib: Bib, second: Int) -> Event {
  reading = Reading { time: at(second), bib }
  :reading(Arrival { checkpoint, reading, received: at(second + 1) }, none)
}

// For a clock that's `error` ahead, or behind if that's negative.
pub fn correction(
  checkpoint: Str,
  error: Duration,
  from: ReadingNumber = 1,
  id: Int = 0,
) -> Correction {
  Correction {
    id,
    checkpoint,
    direction: if error < 0s { :slow } else { :fast },
    span: error.abs(),
    from,
  }
}

// Opens the race in the folder "race", and commits each event as a batch of its own.
pub fn record(history: [Event]) {
  var (opened, reached) = Race.open("race")
  for event in history { opened.commit(Batch.of([event], edit reached)) }
}
