// Ends a race: publishes the readings that are still held, and saves the final results.
import io
import ./batch { Batch }
import ./events { Output }
import ./ledger { Ledger }
import ./race { Race }
import ./results { Results }

pub data Summary { in_feed: Int = 0, late: Int = 0, scraps: Int = 0 }

fn Summary.add(edit self, output: Output) {
  @in_feed += output.feed.size
  @late += output.late.size
  @scraps += output.scraps.size
}

// A fast clock's readings whose time hasn't come go to the late file, since the race may be run
// again and the feed can't go back.
fn release_held(edit ledger: Ledger, now: Moment) -> Batch {
  claim ledger.held.size == 0

  // No clock can make a reading late that's taken after this.
  claim ledger.has_moved_past(now) == (old ledger).has_moved_past(now)

  var batch = Batch.new(ledger)
  if ledger.held.is_empty() { return batch }
  batch.record(:publish(now), edit ledger)
  batch.record(:give_up, edit ledger)
  batch
}

// It's safe to repeat, as after another run has brought in a reader's backlog.
pub fn finish(folder: Path, gun: Moment?) -> Summary {
  // The results are only saved once the journal has no reading held.
  claim before Results.csv(_, _, _) {
    any Race.commit(_, batch) returned _ { batch.after.held.size == 0 }
  }

  var results = Results.new(), summary = Summary {}
  var (race, ledger) = Race.open_existing(folder, output => {
    results.add(output)
    summary.add(output)
  })

  batch = release_held(edit ledger, Clock.now())
  results.add(batch.output)
  summary.add(batch.output)
  race.commit(batch)

  race.sync_files()
  io.save("{folder}/results.csv", results.csv(ledger.clocks, gun))
  summary
}
