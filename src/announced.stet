// When the feed last had each bib at each checkpoint. A later run may be given any span, so this is
// kept whatever the present one's is, and nothing is forgotten.
import ./ledger { Entry }
import ./lines { Bib }
import ./spans { Span }

pub type Announced {
  latest: Map<Text, Map<Bib, Moment>> = Map(),
  pub readonly lines: ProofOnly<List<Entry>> = proof_only([]),  // the whole feed, from every run
}
  // No line is forgotten, and none is made up.
  claim every line in @lines {
    @latest_time(line.arrival.checkpoint, line.arrival.reading.bib) is some(time)
      and line.time() <= time
  }

  claim every checkpoint: Text, bib: Bib {
    if @latest_time(checkpoint, bib) is some(time) {
      any line in @lines { is_of(line, checkpoint, bib) and line.time() == time }
    }
  }

spec fn is_of(line: Entry, checkpoint: Str, bib: Bib) -> Bool {
  line.arrival.checkpoint == checkpoint and line.arrival.reading.bib == bib
}

// The line has that bib at that checkpoint, at the same time or at most `span` earlier.
pub spec fn is_repeat_of(entry: Entry, line: Entry, span: Span) -> Bool {
  is_of(line, entry.arrival.checkpoint, entry.arrival.reading.bib)
    and 0s <= entry.time() - line.time() <= span
}

pub fn Announced.new() -> Announced { Announced {} }

pub fn Announced.add(edit self, line: Entry) {
  proved require every earlier in @lines { earlier.time() <= line.time() }
  claim @lines == old @lines + [line]

  edit bibs = @latest.get_or_insert(line.arrival.checkpoint, Map())
  bibs[line.arrival.reading.bib] = line.time()
  @lines = proof_only(@lines + [line])
}

// The feed is in order, so a reading whose turn has come is nearest to its bib's latest line.
pub fn Announced.has_within(self, span: Span, entry: Entry) -> Bool {
  proved require every line in @lines { line.time() <= entry.time() }
  claim result == any line in @lines { is_repeat_of(entry, line, span) }

  @latest_time(entry.arrival.checkpoint, entry.arrival.reading.bib) is some(time)
    and entry.time() - time <= span
}

fn Announced.latest_time(self, checkpoint: Str, bib: Bib) -> Moment? {
  (try @latest.get(checkpoint)).get(bib)
}
