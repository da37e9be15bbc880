// When the feed last had each bib at each checkpoint. A later run may be given any span, so this is
// kept whatever the present one's is, and nothing is forgotten.
import ./ledger { Entry }
import ./lines { Bib }
import ./pace { Span }

pub type Announced { latest: Map<Text, Map<Bib, Moment>> = Map() }

pub fn Announced.new() -> Announced { Announced {} }

pub fn Announced.add(edit self, line: Entry) {
  edit bibs = @latest.get_or_insert(line.arrival.checkpoint, Map())
  bibs[line.arrival.reading.bib] = line.time()
}

// The feed is in order, so a reading whose turn has come is nearest to its bib's latest line.
pub fn Announced.has_within(self, span: Span, entry: Entry) -> Bool {
  @latest_time(entry.arrival.checkpoint, entry.arrival.reading.bib) is some(time)
    and entry.time() - time <= span
}

fn Announced.latest_time(self, checkpoint: Str, bib: Bib) -> Moment? {
  (try @latest.get(checkpoint)).get(bib)
}
