// Decides how far the feed may go, from the checkpoints' progress and the readings' waits.
import ./spans { Span }

// Waits are measured by the steady clock, so setting the machine's date can't shorten them.
pub data Now { wall: Moment, steady: MonotonicTime }

// This is 13,000 years before any time that a checkpoint can send.
pub const distant_past = Moment.from_seconds(-500_000_000_000)

// One reading's wait, which runs from its arrival or its own time, whichever is later.
data Wait { time: Moment, arrived: MonotonicTime }

fn Wait.has_lasted(self, length: Duration, now: Now) -> Bool {
  now.steady - @arrived >= length and @time <= now.wall - length
}

fn is_earlier(a: Wait, b: Wait) -> Bool { a.time < b.time }

type Waits {
  length: Duration,
  latest: Moment = distant_past,  // the latest time of any reading whose wait is up
  recent: Deque<Wait> = Deque(),  // those that arrived less than `length` ago, oldest first
  ahead: Heap<Wait> = Heap(),     // those that arrived before that, but are from a fast clock
}

fn Waits.start(edit self, time: Moment, now: Now) {
  // A wait can stand for those of earlier readings if it ends no later, which keeps a backlog from
  // making the queue long. A fast clock's can't, since it hasn't begun.
  if edit @recent.last() is some(last) and max(last.time, time) <= now.wall {
    if time <= last.time { return }
    if last.arrived == now.steady {
      last.time = time
      return
    }
  }

  @recent.push_back(Wait { time, arrived: now.steady })
}

fn Waits.advance(edit self, now: Now) {
  // It only moves to a reading that has had the whole of its own wait.
  claim @latest == old @latest or any wait: Wait {
    ((old @recent).has(wait) or (old @ahead).items().has(wait))
      and wait.time == @latest
      and now.steady - wait.arrived >= @length
      and wait.time <= now.wall - @length
  }

  while @recent.first() is some(wait) and now.steady - wait.arrived >= @length {
    if wait.has_lasted(@length, now) {
      @latest = max(@latest, wait.time)
    } else {
      @ahead.push(wait, is_earlier)
    }

    @recent.pop_front()
  }

  while @ahead.peek() is some(wait) and wait.has_lasted(@length, now) {
    @latest = max(@latest, wait.time)
    @ahead.pop(is_earlier)
  }
}

pub data Progress { reached: Moment, heard: MonotonicTime }

pub type Pace {
  pub readonly wait: Span,     // how long to hold a reading for a checkpoint that's quiet
  pub readonly max_lag: Span,  // how much longer to hold it for one that's sending, but is behind
  pub readonly checkpoints: List<Progress>,
  waited: Waits,
  overdue: Waits,
}

// Every checkpoint starts as if it had just been heard, so that each gets a wait to connect in.
pub fn Pace.new(wait: Span, max_lag: Span, checkpoint_count: Size, now: Now) -> Pace {
  Pace {
    wait,
    max_lag,
    checkpoints: List.filled(checkpoint_count, Progress {
      reached: distant_past,
      heard: now.steady,
    }),
    waited: Waits { length: wait },
    overdue: Waits { length: wait + max_lag },
  }
}

// Records that the checkpoint is alive, and has sent its readings from before that time.
pub fn Pace.hear(edit self, checkpoint: Size, time: Moment, now: Now) {
  require checkpoint < @checkpoints.size

  edit progress = @checkpoints[checkpoint]
  progress = Progress { reached: max(progress.reached, time), heard: now.steady }
}

// The times that the checkpoint has sent so far no longer count as passed.
pub fn Pace.forget_progress(edit self, checkpoint: Size) {
  require checkpoint < @checkpoints.size

  @checkpoints[checkpoint].reached = distant_past
}

// Starts a reading's wait. It runs from the reading's arrival, so that after an outage the first
// backlog to arrive doesn't make all the others late.
pub fn Pace.start_wait(edit self, time: Moment, now: Now) {
  @waited.start(time, now)
  @overdue.start(time, now)
}

// Returns the time up to which readings may be published now.
pub fn Pace.horizon(edit self, now: Now) -> Moment {
  require @checkpoints.size > 0
  claim @checkpoints == old @checkpoints and @wait == old @wait and @max_lag == old @max_lag

  // Whatever the others have sent, the feed only leaves a checkpoint behind at times that are a
  // whole wait ago. So no other clock can make a prompt reading late.
  claim every progress in @checkpoints { result <= progress.reached or result <= now.wall - @wait }

  // A checkpoint that's still sending gets the longer wait.
  claim every progress in @checkpoints {
    if now.steady - progress.heard < @wait {
      result <= progress.reached or result <= now.wall - @wait - @max_lag
    }
  }

  // No one clock can take the feed into the future.
  claim if result > now.wall {
    @checkpoints.size >= 2 and every progress in @checkpoints { result <= progress.reached }
  }

  // Apart from that, what every checkpoint has passed doesn't wait.
  claim (any progress in @checkpoints { progress.reached <= result })
    or (@checkpoints.size == 1 and result == now.wall)

  @waited.advance(now)
  @overdue.advance(now)

  // The merger's clock may have been set back since those waits ended.
  waited = min(@waited.latest, now.wall - @wait)
  overdue = min(@overdue.latest, now.wall - @wait - @max_lag)
  limits = @checkpoints.map(progress => {
    is_quiet = now.steady - progress.heard >= @wait
    max(progress.reached, if is_quiet { waited } else { overdue })
  })

  limit = limits.min() else panic("there's a checkpoint")

  // A run may read just one pipe, as for a backlog. If that clock is fast, no other holds it back,
  // and the checkpoints of the next run would be late.
  if @checkpoints.size == 1 { min(limit, now.wall) } else { limit }
}
