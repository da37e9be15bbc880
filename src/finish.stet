// Ends a race: publishes the readings that are still held, and saves the final results.
import io
import ./events { Event, Output }
import ./merger { Batch }
import ./race { Race }
import ./results { Results }

pub data Summary { in_feed: Int = 0, late: Int = 0, scraps: Int = 0 }

fn Summary.add(edit self, output: Output) {
  @in_feed += output.feed.size
  @late += output.late.size
  @scraps += output.scraps.size
}

// It's safe to repeat, as after another run has brought in a reader's backlog.
pub fn finish(folder: Path) -> Summary {
  var results = Results.new(), summary = Summary {}
  var (race, ledger) = Race.open_existing(folder, output => {
    results.add(output)
    summary.add(output)
  })

  if ledger.held.unordered().map(entry => entry.time()).max() is some(last) {
    event = Event.publish(last)
    var output = Output {}
    event.apply(edit ledger, edit output)
    results.add(output)
    summary.add(output)
    race.commit(Batch { events: [event], output })
  }

  race.sync_files()
  io.save("{folder}/results.csv", results.csv())
  summary
}
