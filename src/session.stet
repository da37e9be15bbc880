// A running merger. Each round reads a share of every pipe, publishes what's due, and commits.
import tasks
import ./merger { Merger }
import ./pace { Now }
import ./race { Race }
import ./warnings { Warnings }

pub type Input = bytes(List<u8>) | nothing | hung_up

// The checkpoints' pipes, by their positions in the course.
pub trait Inputs {
  count(self) -> Size

  // Returns when one of these pipes may have input, or after `limit`.
  wait(edit self, checkpoints: [Size], limit: Duration)

  // Never waits.
  read(edit self, checkpoint: Size, max_bytes: Size) -> Input

  // The pipe takes nothing more, and what's in it is lost.
  close(edit self, checkpoint: Size)
}

// The most that's read from one pipe before every other has had its turn.
const share_bytes = 64 << 10

// How often the waits are checked while nothing arrives.
const tick = 100ms

// Enough to empty a pipe of 1 MB, the most that Linux gives a user, twice over. A flood never
// runs dry, so there has to be a limit.
const max_closing_rounds = 32

pub fn now() -> Now { Now { wall: Clock.now(), steady: Clock.monotonic() } }

pub type Session { race: Race, pub readonly merger: Merger, warnings: Warnings }

// The merger's batch starts where the journal ends. Only a failed commit breaks this.
pub spec fn Session.is_in_step(self) -> Bool { identical(@merger.batch.before, @race.ledger) }

pub fn Session.new(take race: Race, take merger: Merger) -> Session {
  Session { race, merger, warnings: Warnings.new() }
}

// Runs until the task is canceled. Readings that are still held then stay in the journal, since
// publishing them early could make others late after a restart.
pub fn Session.run(edit self, edit inputs: any Inputs) {
  proved require @is_in_step()

  // A clean stop leaves nothing that was taken in unjournaled.
  claim if succeeds {
    identical(@race.ledger, @merger.ledger) and @merger.batch.events.is_empty()
  }

  while not tasks.is_canceled() {
    wanted = @merger.wanted(now())
    inputs.wait(wanted, tick)
    _ = @play_round(edit inputs, wanted)
  }

  tasks.uncanceled(forever, () => {
    // What's still in a pipe would be lost when it's closed.
    all = List.filled_by(inputs.count(), checkpoint => Size(checkpoint))
    for _ in 0..max_closing_rounds {
      if not @play_round(edit inputs, all) { break }
    }

    for checkpoint in all { @merger.hang_up(checkpoint, now()) }
    @commit()
    @race.sync_files()
  })
}

// Returns true if any pipe had input.
fn Session.play_round(edit self, edit inputs: any Inputs, checkpoints: [Size]) -> Bool {
  proved require @is_in_step()
  claim if succeeds { @is_in_step() }

  // The time is taken before the reads, so whatever had arrived by then gets its turn before the
  // feed moves on.
  started = now()
  var had_input = false
  for checkpoint in checkpoints {
    match inputs.read(checkpoint, share_bytes) {
      :bytes(bytes) => {
        @merger.receive(checkpoint, bytes, now())
        had_input = true
      }
      :hung_up => @merger.hang_up(checkpoint, now())
      :nothing => {}
    }
  }

  @merger.advance(started)
  @commit()
  had_input
}

fn Session.commit(edit self) {
  proved require @is_in_step()
  claim if succeeds { @is_in_step() and @merger.batch.events.is_empty() }

  batch = @merger.take_batch()
  @warnings.log(batch.output, Clock.monotonic())
  @race.commit(batch)
}
