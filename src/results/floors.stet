// The older part of a fast clock's backlog is believed, and the rest mustn't be placed before that.
// So a bad clock's reading can't count as earlier than one that its checkpoint had already sent.
import ./sightings { Runner, Sighting }

// Moves each estimated time up to its checkpoint's floor.
pub fn raise_estimates(edit runners: [Runner], checkpoint_count: Size) {
  floors = leads_by_position(runners, checkpoint_count).map(leads => Floor.of(leads))
  for edit runner in runners {
    for edit pass in runner.passes {
      if pass.sighting.is_estimate() {
        pass.sighting.time = floors[pass.position].raise(pass.sighting.received)
      }
    }
  }
}

// A reading that was believed, though its time was later than its arrival.
data Lead { received: Moment, time: Moment }

fn leads_by_position(runners: [Runner], checkpoint_count: Size) -> List<List<Lead>> {
  var leads = List.filled(checkpoint_count, List<Lead>())
  for runner in runners {
    for pass in runner.passes {
      Sighting { time, received, .. } = pass.sighting
      if time > received { leads[pass.position].push(Lead { received, time }) }
    }
  }

  leads
}

type Floor { steps: List<Lead> }  // in order by both fields

fn Floor.of(leads: [Lead]) -> Floor {
  var steps = leads.sorted_by(lead => lead.received)
  for i in 1..steps.size { steps[i].time = max(steps[i].time, steps[i - 1].time) }
  Floor { steps }
}

fn Floor.raise(self, received: Moment) -> Moment {
  count = @steps.partition_point(step => step.received <= received)
  if count == 0 { received } else { max(received, @steps[count - 1].time) }
}
