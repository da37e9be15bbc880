import ./helpers { at, correction, now_at, reading_event, test_options }
import ./spans { Span }

const start = 0
const half = 1
const finish = 2

fn three_checkpoints(once_within: Span? = none) -> Merger {
  options = Options { ..test_options, once_within }
  Merger.new(["start", "half", "finish"], options, Ledger.new(), now_at(0))
}

fn Merger.send(edit self, checkpoint: Size, bib: Int, time: Int, now: Int) {
  @receive(checkpoint, "{at(time)} {bib}\n", now_at(now))
}

// Advances to that time, and returns the bibs that are in the feed so far.
fn Merger.feed_at(edit self, now: Int) -> List<Int> {
  @advance(now_at(now))
  @batch.output.feed.map(entry => entry.arrival.reading.bib)
}

fn Merger.late(self) -> List<Text> {
  @batch.output.late.map(late => "{late.entry.arrival.reading.bib} {late.reason.name}")
}

test "readings are merged once every checkpoint has passed them" {
  var merger = three_checkpoints()
  merger.send(start, bib: 1, time: 3, now: 4)
  merger.send(half, bib: 2, time: 2, now: 4)
  expect merger.feed_at(4) == []
  merger.receive(finish, "{at(4)}\n", now_at(4))
  expect merger.feed_at(4) == [2]
  merger.send(half, bib: 3, time: 5, now: 5)
  expect merger.feed_at(5) == [2, 1]
}

test "the feed moves on without a quiet checkpoint, whose backlog is then partly late" {
  var merger = three_checkpoints()
  merger.send(start, bib: 1, time: 5, now: 5)
  expect merger.feed_at(14) == [] and merger.feed_at(15) == [1]
  merger.send(half, bib: 2, time: 4, now: 60)
  merger.send(half, bib: 3, time: 6, now: 60)
  expect merger.feed_at(70) == [1, 3] and merger.late() == ["2 too_late"]
}

test "a wildly wrong clock makes only its own readings late, even if it's first to speak" {
  var merger = three_checkpoints()
  merger.send(half, bib: 1, time: 3600, now: 0)
  merger.send(half, bib: 2, time: -1_803_891_600, now: 0)
  expect merger.feed_at(100) == []
  merger.send(start, bib: 3, time: 100, now: 101)
  merger.send(half, bib: 4, time: 102, now: 102)  // Its clock has been set.
  expect merger.feed_at(112) == [3, 4] and merger.late() == ["1 clock_ahead", "2 clock_behind"]
}

test "a fast clock doesn't let the first backlog after an outage make the next one late" {
  var merger = three_checkpoints()
  merger.send(finish, bib: 1, time: 15, now: 0)
  merger.send(start, bib: 2, time: 2, now: 12)
  expect merger.feed_at(12) == []
  merger.send(half, bib: 3, time: 1, now: 13)
  expect merger.feed_at(25) == [3, 2, 1] and merger.late() == []
}

test "a slow clock delays the feed once, and then counts as quiet" {
  var merger = three_checkpoints()
  for now in 0..100 {
    merger.send(start, bib: now, time: now, now)
    merger.send(half, bib: 1000, time: now - 600, now)
    newest = merger.feed_at(now).filter(bib => bib < 1000).last()
    if now < 30 { expect newest is none }
    if now >= 40 { expect newest == now - 10 }
  }
}

test "readings that were held at a restart wait again, and are then published" {
  var before = three_checkpoints()
  before.send(start, bib: 1, time: 5, now: 5)
  var merger = Merger.new(["start", "half"], test_options, before.ledger, now_at(500))
  expect merger.feed_at(509) == [] and merger.feed_at(510) == [1]
}

test "a fast clock that's read alone doesn't make the next run's readings late" {
  var alone = Merger.new(["start"], test_options, Ledger.new(), now_at(0))
  alone.send(start, bib: 1, time: 0, now: 0)
  alone.send(start, bib: 2, time: 15, now: 0)
  expect alone.feed_at(0) == [1]

  var merger = Merger.new(["start", "half"], test_options, alone.ledger, now_at(1))
  merger.send(half, bib: 3, time: 1, now: 1)
  expect merger.feed_at(25) == [3, 2] and merger.late() == []
}

test "each checkpoint has its own unfinished line" {
  var merger = three_checkpoints()
  merger.receive(start, "{at(1)} 10", now_at(1))
  merger.receive(half, "{at(1)} 20", now_at(1))
  merger.hang_up(half, now_at(1))
  merger.receive(start, "42\n", now_at(1))
  expect merger.feed_at(20) == [1042]
  expect merger.batch.output.scraps.map(scrap => scrap.checkpoint) == ["half"]
}

test "a checkpoint that has spent its allowance waits alone, and doesn't hold up the feed" {
  var merger = three_checkpoints()
  while merger.wanted(now_at(0)).has(half) {
    merger.receive(half, "{"x".repeat(1000)}\n", now_at(0))
    _ = merger.take_batch()
  }

  expect merger.wanted(now_at(0)) == [start, finish]
  merger.send(start, bib: 1, time: 0, now: 0)
  expect merger.feed_at(10) == [1] and merger.wanted(now_at(10)) == [start, half, finish]
}

test "a corrected checkpoint's new lines have both times, and its earlier ones stay as they were" {
  var merger = three_checkpoints()
  merger.send(finish, bib: 1, time: 1, now: 1)
  merger.correct(correction("finish", 1h))
  merger.send(finish, bib: 2, time: 3602, now: 2)
  merger.send(finish, bib: 3, time: 7200, now: 2)
  merger.correct(correction("finish", 0s))
  merger.send(finish, bib: 4, time: 3, now: 3)
  merger.advance(now_at(20))
  expect merger.batch.output.text(:feed).lines()
    == ["{at(1)} finish 1 #1", "{at(2)} finish 2 #2 stamp={at(3602)}", "{at(3)} finish 4 #4"]
  expect merger.batch.output.text(:late)
    == "{at(3600)} finish 3 #3 clock_ahead received={at(2)} stamp={at(7200)}\n"
}

test "a time that a fast clock sent before its correction no longer counts as passed" {
  var merger = three_checkpoints()
  merger.receive(finish, "{at(14)}\n", now_at(0))
  merger.correct(correction("finish", 14s))
  merger.send(start, bib: 1, time: 2, now: 2)
  merger.send(half, bib: 2, time: 2, now: 2)
  expect merger.feed_at(2) == []
  merger.send(finish, bib: 3, time: 15, now: 3)
  expect merger.feed_at(3) == [3]
  merger.receive(finish, "{at(16)}\n", now_at(3))
  expect merger.feed_at(3) == [3, 1, 2]
}

test "each reading has its own run's tolerance, or the defaults if that wasn't journaled" {
  var ledger = Ledger.new()
  _ = Batch.of([:course(["start"]), reading_event("start", bib: 1, second: 0)], edit ledger)
  for (max_age, readings) in [(1h, 2), (2h, 0), (3h, 1), (4h, 0)] {
    var merger = Merger.new(["start"], Options { ..test_options, max_age }, ledger, now_at(0))
    for bib in 0..readings { merger.send(start, bib, time: 0, now: 0) }
    ledger = merger.ledger
  }

  tolerances = [1, 2, 3, 4].map(number => ledger.clocks.tolerance(number))
  expect tolerances.map(tolerance => (tolerance.max_ahead, tolerance.max_age))
    == [(1m, 24h), (15s, 1h), (15s, 1h), (15s, 3h)]
}

test "a repeat shows how far its checkpoint has got, and that it's sending" {
  var merger = three_checkpoints(once_within: 1m)
  merger.send(start, bib: 7, time: 0, now: 0)
  expect merger.feed_at(10) == [7]

  merger.send(half, bib: 1, time: 11, now: 12)
  merger.send(finish, bib: 2, time: 13, now: 13)
  expect merger.feed_at(13) == [7]
  merger.send(start, bib: 7, time: 11, now: 13)
  expect merger.feed_at(13) == [7, 1] and merger.late() == ["7 repeat"]

  // If the start counted as quiet, bib 2 would only be held until 23.
  merger.send(start, bib: 7, time: 11, now: 20)
  expect merger.feed_at(29) == [7, 1] and merger.feed_at(30) == [7, 1, 2]
}

test "a repeat goes by the times in the feed, and not by those that were sent" {
  var merger = three_checkpoints(once_within: 5s)
  merger.send(finish, bib: 7, time: 0, now: 0)
  expect merger.feed_at(10) == [7]
  merger.correct(correction("finish", -8s))
  merger.send(finish, bib: 7, time: 0, now: 10)
  merger.correct(correction("finish", 1h))
  merger.send(finish, bib: 7, time: 3610, now: 10)
  merger.advance(now_at(20))
  expect merger.batch.output.text(:feed).lines()
    == ["{at(0)} finish 7 #1", "{at(8)} finish 7 #2 stamp={at(0)}"]
  expect merger.batch.output.text(:late)
    == "{at(10)} finish 7 #3 repeat received={at(10)} stamp={at(3610)}\n"
}

type Pause = Int where 0 <= it <= 12
type Delay = Int where 0 <= it <= 10
type ClockError = Int where -5000 <= it <= 5000

type Step =
  | pause(Pause)
  | honest(is_start: Bool, Delay)
  | wild(ClockError, is_heartbeat: Bool)
  | slightly_fast(Pause)
  | mistaken_correction(ClockError)

test "whatever one clock says, the others' prompt readings are published in good time" (
  steps: List<Step>,
) {
  var merger = three_checkpoints(), now = 0, latest = [0, 0], sent = List<(Int, Int)>()
  var corrected_by = 0
  for bib, step in steps {
    match step {
      :pause(seconds) => now += seconds
      :honest(is_start, delay) => {
        checkpoint = if is_start { start } else { half }
        latest[checkpoint] = max(latest[checkpoint], now - delay)
        merger.send(checkpoint, bib, time: latest[checkpoint], now)
        sent.push((bib, now))
      }
      :wild(error, true) => merger.receive(finish, "{at(now + error)}\n", now_at(now))
      :wild(error, false) => merger.send(finish, bib, time: now + error, now)
      :slightly_fast(error) => merger.send(finish, bib, time: now + error + corrected_by, now)
      :mistaken_correction(error) => {
        merger.correct(correction("finish", 1s * error, id: bib))
        corrected_by = error
      }
    }

    feed = merger.feed_at(now)
    expect merger.batch.output.late.all(late => late.entry.arrival.checkpoint == "finish")
    expect sent.all(((sent_bib, arrived)) => feed.has(sent_bib) or now < arrived + 30)
  }

  feed = merger.feed_at(now + 30)
  expect sent.all(((bib, _)) => feed.has(bib))
}

// A slow version of the rules for the feed in NOTES.md, with the test's options written out. All
// its times are in seconds.
data Sent { number: Int, checkpoint: Size, bib: Int, time: Int, arrived: Int }
data ModelCheckpoint { times: List<Int> = [], heard: Int }

data Model {
  checkpoints: List<ModelCheckpoint> = [],
  held: List<Sent> = [],
  this_run: List<Sent> = [],  // the readings that this run has held, even if it no longer does
  feed: List<Sent> = [],
  late: List<Text> = [],
  corrected_by: [Int; 3] = [0; 3],  // how fast each clock was last said to be
  once_within: Int? = none,
  count: Int = 0,
}

fn Model.restart(edit self, checkpoint_count: Size, once_within: Int?, now: Int) {
  @once_within = once_within
  @checkpoints = List.filled(checkpoint_count, ModelCheckpoint { heard: now })
  @this_run = @held.map(reading => Sent { ..reading, arrived: now })
}

fn Model.correct(edit self, position: Position, error: Int) {
  @corrected_by[position] = error
  if position < @checkpoints.size { @checkpoints[position].times = [] }
}

// A heartbeat has no bib.
fn Model.send(edit self, checkpoint: Size, bib: Int?, stamp: Int, now: Int) {
  time = stamp - @corrected_by[checkpoint]
  if bib is not none { @count += 1 }
  reason = if time > now + 15 {
    "clock_ahead"
  } else if time < now - 3600 {
    "clock_behind"
  } else if @feed.any(reading => time < reading.time) {
    "too_late"
  } else {
    @checkpoints[checkpoint].times.push(time)
    @checkpoints[checkpoint].heard = now
    reading = Sent { number: @count, checkpoint, bib: bib else return, time, arrived: now }
    @held.push(reading)
    @this_run.push(reading)
    return
  }

  if bib is some(runner) { @late.push("{runner} #{@count} {reason}") }
}

// The feed is in order, so a reading can't wait any longer than a later one whose wait is up.
fn Model.is_due(self, time: Int, now: Int) -> Bool {
  if @checkpoints.size == 1 and time > now { return false }
  @checkpoints.all(checkpoint => {
    wait = if now - checkpoint.heard >= 10 { 10 } else { 30 }
    checkpoint.times.any(sent => sent >= time)
      or @this_run.any(other => other.time >= time and max(other.arrived, other.time) + wait <= now)
  })
}

fn Model.is_repeat(self, reading: Sent) -> Bool {
  span = @once_within else return false
  @feed.any(line => {
    line.bib == reading.bib
      and line.checkpoint == reading.checkpoint
      and reading.time - span <= line.time <= reading.time
  })
}

// Returns the bib and the number of each line.
fn Model.feed_at(edit self, now: Int) -> List<(Int, Int)> {
  due = @held.filter(reading => @is_due(reading.time, now))
  @held.retain(reading => not due.has(reading))
  for reading in due.sorted_by(reading => reading.time) {
    if @is_repeat(reading) {
      @late.push("{reading.bib} #{reading.number} repeat")
    } else {
      @feed.push(reading)
    }
  }

  @feed.map(reading => (reading.bib, reading.number))
}

fn Merger.numbered_feed_at(edit self, now: Int) -> List<(Int, Int)> {
  @advance(now_at(now))
  @batch.output.feed.map(entry => (entry.arrival.reading.bib, entry.number))
}

fn Merger.numbered_late(self) -> List<Text> {
  @batch.output.late.map(late => {
    "{late.entry.arrival.reading.bib} #{late.entry.number} {late.reason.name}"
  })
}

type Position = Int where 0 <= it <= 2

// Most are near each other, so that they collide. The rest are on both sides of each limit.
type Choice = Int where 0 <= it <= 11
const clock_errors = [0, -1, -2, -5, -11, -25, -40, 3, 15, 16, -3600, -3601]

// There are few, so that they repeat.
type Runner = Int where 0 <= it <= 1
type SpanChoice = Int where 0 <= it <= 4
const span_seconds = [0, 1, 2, 5, 1000]

type Action =
  | pause(Pause)
  | send(Position, Runner, clock_error: Choice, is_heartbeat: Bool)
  | restart(last_checkpoint: Position, once_within: SpanChoice?)
  | correct(Position, clock_error: Choice)

test "each reading is published in the very second that the rules say" (
  actions: List<Action>,
  first_choice: SpanChoice?,
) {
  first_span = first_choice.map(choice => span_seconds[choice])
  var merger = three_checkpoints(first_span.map(Duration.from_seconds)), model = Model {}, now = 0
  var earlier_feed = List<(Int, Int)>(), earlier_late = List<Text>()
  names: List<Text> = ["start", "half", "finish"]
  model.restart(3, first_span, now)
  for id, action in actions + [:pause(12), :pause(12), :pause(12), :pause(12)] {
    match action {
      :pause(seconds) => for _ in 0..seconds {
        now += 1
        expect earlier_feed + merger.numbered_feed_at(now) == model.feed_at(now)
      }
      :send(position, bib, choice, is_heartbeat) => {
        checkpoint = position % model.checkpoints.size
        time = now + clock_errors[choice]
        line = if is_heartbeat { "{at(time)}\n" } else { "{at(time)} {bib}\n" }
        merger.receive(checkpoint, line, now_at(now))
        model.send(checkpoint, if is_heartbeat { none } else { bib }, time, now)
      }
      :restart(last, span_choice) => {
        earlier_feed.append(merger.numbered_feed_at(now))
        earlier_late.append(merger.numbered_late())
        span = span_choice.map(choice => span_seconds[choice])
        options = Options { ..test_options, once_within: span.map(Duration.from_seconds) }
        merger = Merger.new(names[..last + 1], options, merger.ledger, now_at(now))
        model.restart(last + 1, span, now)
      }
      :correct(position, choice) => {
        merger.correct(correction(names[position], 1s * clock_errors[choice], id: id))
        model.correct(position, clock_errors[choice])
      }
    }

    expect earlier_feed + merger.numbered_feed_at(now) == model.feed_at(now)
    expect earlier_late + merger.numbered_late() == model.late
  }

  expect merger.ledger.held.is_empty()
}
