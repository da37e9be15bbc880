// A running merger. Each round reads a share of every pipe, publishes what's due, and commits.
import tasks
import ./ledger { Ledger }
import ./merger { Merger }
import ./options { Options }
import ./pace { Now }
import ./race { Race }
import ./requests { Inbox, Request }
import ./warnings { Warnings }

pub type Input = bytes(List<u8>) | nothing | hung_up

// The checkpoints' pipes, by their positions in the course.
pub trait Inputs {
  count(self) -> Size

  // Returns when one of these pipes may have input, or after `limit`.
  wait(edit self, checkpoints: [Size], limit: Duration)

  // Never waits.
  read(edit self, checkpoint: Size, max_bytes: Size) -> Input

  // The pipe takes nothing more, and what's in it is lost.
  close(edit self, checkpoint: Size)
}

// The most that's read from one pipe before every other has been read.
const share_bytes = 64 << 10

// How often the waits are checked while nothing arrives.
const tick = 100ms

// How often to look for a feed, late or scraps file that has been spoiled.
const mend_interval = 250ms

// Enough to empty a pipe of 1 MB, the most that Linux gives a user, twice over. A flood never
// runs dry, so there has to be a limit.
const max_closing_reads = 32

// How long a failed start gives the writers that it has just let in, before it closes their pipes.
const time_to_send = 250ms

pub fn now() -> Now { Now { wall: Clock.now(), steady: Clock.monotonic() } }

pub type Session { race: Race, pub readonly merger: Merger, warnings: Warnings, inbox: Inbox }

// The merger's batch starts where the journal ends. Only a failed commit breaks this.
pub spec fn Session.is_in_step(self) -> Bool { identical(@merger.batch.before, @race.ledger) }

fn Session.new(take race: Race, take merger: Merger) -> Session {
  Session { inbox: Inbox.new(race.folder), race, merger, warnings: Warnings.new() }
}

// Journals the run's course and options, which `finish` goes by even if the run is then killed.
pub fn Session.begin(
  take race: Race,
  take ledger: Ledger,
  names: [Text],
  options: Options,
) -> Session {
  proved require identical(race.ledger, ledger)
  claim if succeeds {
    result.is_in_step() and result.merger.batch.events.is_empty()
  }

  claim if succeeds { result.merger.ledger.once_within == options.once_within }

  var session = Session.new(race, Merger.new(names, options, ledger, now()))
  tasks.uncanceled(forever, () => session.commit())
  session
}

// Journals what was sent to the pipes of a start that has failed, and closes them. The next run or
// `finish` publishes it.
pub fn salvage(
  take race: Race,
  take ledger: Ledger,
  names: [Text],
  options: Options,
  edit inputs: any Inputs,
) {
  proved require identical(race.ledger, ledger)

  // A failed start isn't a run, and publishes nothing.
  claim Merger.new never called and Merger.advance never called

  var session = Session.new(race, Merger.receiver(names, options, ledger, now()))
  tasks.uncanceled(forever, () => {
    _ = tasks.sleep(time_to_send)
    session.empty_and_close_all(edit inputs)
  }) catch e {
    Log.line("marathon: what was sent to the pipes may have been lost: {e}")
  }
}

// Runs until the task is canceled. Readings that are still held then stay in the journal, since
// publishing them early could make others late after a restart.
pub fn Session.run(edit self, edit inputs: any Inputs) {
  proved require @is_in_step()

  // A clean stop leaves nothing that was taken in unjournaled.
  claim if succeeds {
    identical(@race.ledger, @merger.ledger) and @merger.batch.events.is_empty()
  }

  var next_mend = Clock.monotonic()
  while not tasks.is_canceled() {
    // `merge`'s claim about the last sync needs this.
    invariant @is_in_step()

    wanted = @merger.wanted(now())
    inputs.wait(wanted, tick)

    // What was sent before a command was given is read first.
    pending = tasks.uncanceled(forever, () => @inbox.pending())
    @play_round(edit inputs, wanted)
    if pending is some(request) { tasks.uncanceled(forever, () => @answer(request)) }
    if Clock.monotonic() >= next_mend {
      tasks.uncanceled(forever, () => @race.mend_files())  // A signal would make it fail.
      next_mend = Clock.monotonic() + mend_interval
    }
  }

  tasks.uncanceled(forever, () => @stop(edit inputs))
}

fn Session.stop(edit self, edit inputs: any Inputs) {
  proved require @is_in_step()
  claim if succeeds { @is_in_step() and @merger.batch.events.is_empty() }

  // Every pipe is closed before the last sync, which may be slow.
  claim before Race.sync_files(_) {
    every checkpoint in 0..(old inputs).count() {
      Session.empty_and_close(checkpoint: checkpoint) called
    }
  }

  started = now()
  @empty_and_close_all(edit inputs)
  @merger.advance(started)
  @commit()
  @race.sync_files()
}

fn Session.empty_and_close_all(edit self, edit inputs: any Inputs) {
  proved require @is_in_step()
  claim if succeeds {
    @is_in_step() and every checkpoint in 0..(old inputs).count() {
      Session.empty_and_close(checkpoint: checkpoint) called
    }
  }

  for checkpoint in 0..inputs.count() {
    // These are for the claims that every pipe is closed before the last sync.
    invariant @is_in_step()
    invariant every done in 0..checkpoint { Session.empty_and_close(checkpoint: done) called }

    @empty_and_close(edit inputs, checkpoint)
    @commit()
  }
}

fn Session.play_round(edit self, edit inputs: any Inputs, checkpoints: [Size]) {
  proved require @is_in_step()
  claim if succeeds { @is_in_step() }

  // The time is taken before the reads, so whatever had arrived by then is read before the feed
  // moves on.
  started = now()
  for checkpoint in checkpoints { @take_in(checkpoint, inputs.read(checkpoint, share_bytes)) }
  @merger.advance(started)
  @commit()
}

fn Session.answer(edit self, request: Request) {
  proved require @is_in_step()
  claim if succeeds { @is_in_step() }

  // A correction is only confirmed once it's in the journal.
  claim before Inbox.reply(_, answered, answer) {
    if answered is :correct(correction) and answer is :corrections(_) {
      any Race.commit(_, batch) returned _ { batch.events.has(:correction(correction)) }
    }
  }

  if request is :correct(correction) {
    if @merger.ledger.clocks.refusal(correction, @merger.ledger.count) is some(refusal) {
      return @inbox.reply(request, :refused(refusal))
    }

    @merger.correct(correction)
    @commit()
  }

  @inbox.reply(request, :corrections(@merger.ledger.clocks.corrections))
}

// What's in a pipe is lost when it's closed, so that comes straight after finding it empty.
fn Session.empty_and_close(edit self, edit inputs: any Inputs, checkpoint: Size) {
  proved require @is_in_step()
  claim @is_in_step()

  var input = inputs.read(checkpoint, share_bytes)
  for _ in 1..max_closing_reads {
    if input is :nothing { break }
    @take_in(checkpoint, input)
    input = inputs.read(checkpoint, share_bytes)
  }

  inputs.close(checkpoint)
  @take_in(checkpoint, input)
  @merger.hang_up(checkpoint, now())
}

fn Session.take_in(edit self, checkpoint: Size, input: Input) {
  match input {
    :bytes(bytes) => @merger.receive(checkpoint, bytes, now())
    :hung_up => @merger.hang_up(checkpoint, now())
    :nothing => {}
  }
}

fn Session.commit(edit self) {
  proved require @is_in_step()
  claim if succeeds { @is_in_step() and @merger.batch.events.is_empty() }

  batch = @merger.take_batch()
  @warnings.log(batch.output, Clock.monotonic())
  @race.commit(batch)
}
