// The merger's rules, with no files or pipes: bytes and the time go in, and batches come out.
import ./allowance { Allowance }
import ./batch { Batch }
import ./clocks { Correction, Tolerance }
import ./events { Event, ReceivedScrap }
import ./ledger { Arrival, Ledger }
import ./lines { Message, Reading, Splitter }
import ./options { Options }
import ./pace { Now, Pace, distant_past }

type Checkpoint { name: Text, splitter: Splitter, allowance: Allowance }

pub type Merger {
  pub readonly ledger: Ledger,
  pub readonly pace: Pace,
  pub readonly tolerance: Tolerance,
  pub readonly batch: Batch,  // what has happened since the last one was taken
  checkpoints: List<Checkpoint>,
}
  claim identical(@ledger, @batch.after)

// Begins the race's latest run, and records its course and options. `ledger` is what earlier runs
// left. The readings that it holds start their waits again.
pub fn Merger.new(names: [Text], options: Options, take ledger: Ledger, now: Now) -> Merger {
  claim identical(result.batch.before, old ledger)
  claim result.goes_by(options)

  // A run goes by its own span for repeats, or by none, whatever the last one had.
  claim result.ledger.once_within == options.once_within

  var merger = Merger.receiver(names, options, ledger, now)
  for entry in merger.ledger.held.unordered() { merger.pace.start_wait(entry.time(), now) }
  merger.record(:course(names))
  span = options.once_within
  if span != merger.ledger.once_within { merger.record(:once_within(span)) }
  merger
}

// Returns a merger that only records what its readings are judged by, and so doesn't count as a
// run. That's all that a failed start needs.
pub fn Merger.receiver(names: [Text], options: Options, take ledger: Ledger, now: Now) -> Merger {
  claim identical(result.batch.before, old ledger)
  claim result.goes_by(options)

  tolerance = options.tolerance()
  pace = Pace.new(options.wait, options.max_lag, names.size, now)
  checkpoints = names.map(name => Checkpoint {
    name,
    splitter: Splitter.new(),
    allowance: Allowance.new(now.steady),
  })

  var merger = Merger { batch: Batch.new(ledger), ledger, pace, tolerance, checkpoints }
  merger.record(:tolerance(tolerance))
  merger
}

// Returns the checkpoints whose pipes should be read now.
pub fn Merger.wanted(self, now: Now) -> List<Size> {
  claim every i, checkpoint in @checkpoints {
    result.has(i) == not checkpoint.allowance.is_spent(now.steady)
  }

  var wanted = List<Size>()
  for index, checkpoint in @checkpoints {
    if not checkpoint.allowance.is_spent(now.steady) { wanted.push(index) }
  }

  wanted
}

pub fn Merger.receive(edit self, checkpoint: Size, bytes: [u8], now: Now) {
  // Whatever one checkpoint sends, it doesn't move the feed, and it doesn't touch another's
  // allowance, unfinished line or progress.
  claim @ledger.published == old @ledger.published
  claim @leaves_others_alone(old self, checkpoint)

  // The bytes are parsed, and every message in them is handled, and no other.
  claim Splitter.push(chunk: bytes) called
  claim after Splitter.push(_, _) returned messages {
    Merger.handle.calls.size == messages.size and every message in messages {
      Merger.handle(checkpoint: checkpoint, message: message) called
    }
  }

  messages = @checkpoints[checkpoint].splitter.push(bytes)
  for index, message in messages {
    invariant Merger.handle.calls.size == index
    invariant every done in messages[..index] {
      Merger.handle(checkpoint: checkpoint, message: done) called
    }

    @handle(checkpoint, message, now)
  }
}

pub fn Merger.hang_up(edit self, checkpoint: Size, now: Now) {
  // What a writer leaves unfinished is never a reading.
  claim identical(@ledger, old @ledger) and identical(@pace, old @pace)
  claim @tolerance == old @tolerance

  // Nor does it cost another checkpoint its allowance or its unfinished line.
  claim @leaves_others_alone(old self, checkpoint)

  if @checkpoints[checkpoint].splitter.hang_up() is some(scrap) {
    @handle(checkpoint, :scrap(scrap), now)
  }
}

// The checkpoint may be one that only an earlier run named.
pub fn Merger.correct(edit self, correction: Correction) {
  claim @ledger.clocks.corrections.has(correction)

  // What it sent before no longer counts as passed. However mistaken it is, it doesn't move the
  // feed or touch another checkpoint's progress.
  claim @ledger.published == old @ledger.published
  claim if @checkpoints.any(checkpoint => checkpoint.name == correction.checkpoint) {
    any i, checkpoint in @checkpoints {
      checkpoint.name == correction.checkpoint and @pace.checkpoints.get(i)?.reached == distant_past
    }
  }

  claim every i, checkpoint in @checkpoints {
    checkpoint.name == correction.checkpoint
      or @pace.checkpoints.get(i) == (old @pace).checkpoints.get(i)
  }

  @record(:correction(correction))
  if @checkpoints.find_where(checkpoint => checkpoint.name == correction.checkpoint) is some(i) {
    @pace.forget_progress(i)
  }
}

// Publishes the readings whose turn has come.
pub fn Merger.advance(edit self, now: Now) {
  // The feed never moves to a time that would make a checkpoint's next reading late, if that one
  // is in order and arrives within the wait.
  claim if @ledger.published != old @ledger.published and @ledger.published is some(last) {
    every progress in @pace.checkpoints {
      last <= progress.reached or last <= now.wall - @pace.wait
    }
  }

  // A reading doesn't wait once every checkpoint has passed it, and its time has come.
  claim every entry in @ledger.held.items() {
    entry.time() > now.wall or any progress in @pace.checkpoints { progress.reached < entry.time() }
  }

  horizon = @pace.horizon(now)
  if @ledger.held.peek() is some(first) and first.time() <= horizon { @record(:publish(horizon)) }
}

pub fn Merger.take_batch(edit self) -> Batch { replace(edit @batch, Batch.new(@ledger)) }

spec fn Merger.goes_by(self, options: Options) -> Bool {
  (@pace.wait, @pace.max_lag) == (options.wait, options.max_lag)
    and (@tolerance.max_ahead, @tolerance.max_age) == (options.max_ahead, options.max_age)
}

spec fn Merger.leaves_others_alone(self, before: Merger, checkpoint: Size) -> Bool {
  @checkpoints.size == before.checkpoints.size
    and @pace.checkpoints.size == before.pace.checkpoints.size
    and (every i, other in @checkpoints {
      i == checkpoint or identical(other, before.checkpoints[i])
    })
    and every i, other in @pace.checkpoints {
      i == checkpoint or other == before.pace.checkpoints[i]
    }
}

fn Merger.handle(edit self, checkpoint: Size, message: Message, now: Now) {
  claim @ledger.published == old @ledger.published

  // A checkpoint is only taken to have reached a time that it has sent itself, as corrected.
  claim every i, progress in @pace.checkpoints {
    progress.reached == (old @pace).checkpoints[i].reached
      or (i == checkpoint
        and message is :reading(Reading { time, .. }) | :heartbeat(time)
        and progress.reached == (old self).corrected(checkpoint, time))
  }

  // A time from a wrong clock has no say in when anything is published.
  claim if message is :reading(Reading { time: stamp, .. }) | :heartbeat(stamp) {
    time = (old self).corrected(checkpoint, stamp)
    if time - now.wall > @tolerance.max_ahead or now.wall - time > @tolerance.max_age {
      identical(@pace, old @pace)
        and @tolerance == old @tolerance
        and identical(@ledger.held, old @ledger.held)
    }
  }

  // Every reading is recorded with its corrected time, and with the time sent if that's different.
  claim if message is :reading(sent) {
    time = (old self).corrected(checkpoint, sent.time)
    @batch.events.size == old @batch.events.size + 1
      and @batch.events.last() is some(:reading(arrival, _))
      and arrival == Arrival {
        checkpoint: @checkpoints[checkpoint].name,
        reading: Reading { time, bib: sent.bib },
        received: now.wall,
        stamp: if time == sent.time { none } else { sent.time },
      }
  }

  // A reading with a believable time isn't late unless the feed has already passed it.
  claim if message is :reading(sent) {
    time = (old self).corrected(checkpoint, sent.time)
    if now.wall - @tolerance.max_age <= time <= now.wall + @tolerance.max_ahead
        and time >= (@ledger.published else time) {
      @batch.output.late.size == old @batch.output.late.size
    }
  }

  @checkpoints[checkpoint].allowance.charge(message, now.steady)
  name = copy @checkpoints[checkpoint].name
  match message {
    :reading(sent) => {
      reading = Reading { ..sent, time: @corrected(checkpoint, sent.time) }
      if @is_usable(reading.time, now) {
        @pace.hear(checkpoint, reading.time, now)
        @pace.start_wait(reading.time, now)
      }

      stamp = if reading.time == sent.time { none } else { sent.time }
      arrival = Arrival { checkpoint: name, reading, received: now.wall, stamp }
      @record(:reading(arrival, @tolerance.clock_fault(reading.time, now.wall)))
    }
    :heartbeat(stamp) => {
      time = @corrected(checkpoint, stamp)
      if @is_usable(time, now) { @pace.hear(checkpoint, time, now) }
    }
    :scrap(scrap) => @record(:scrap(ReceivedScrap { checkpoint: name, scrap, received: now.wall }))
  }
}

// Corrects a time that has just arrived. A heartbeat is corrected as the next reading would be.
fn Merger.corrected(self, checkpoint: Size, stamp: Moment) -> Moment {
  @ledger.clocks.corrected(@checkpoints[checkpoint].name, @ledger.count + 1, stamp)
}

// A checkpoint that sends only what the feed can't use counts as quiet. Otherwise a slow clock
// would delay every reading for the rest of the race.
fn Merger.is_usable(self, time: Moment, now: Now) -> Bool {
  @tolerance.clock_fault(time, now.wall) is none and not @ledger.has_moved_past(time)
}

fn Merger.record(edit self, take event: Event) { @batch.record(event, edit @ledger) }
