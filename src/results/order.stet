// Chooses a runner's times, when their readings can't all be in the order of the course. Here
// `readings` has a list of times for each checkpoint, and a choice has a cell for each.

pub fn is_from(time: Moment, earliest: Moment?) -> Bool { time >= (earliest else time) }

// Each time is one of its checkpoint's, and isn't before the gun or an earlier checkpoint's.
pub spec fn is_in_order(cells: [Moment?], readings: [List<Moment>], gun: Moment?) -> Bool {
  cells.size == readings.size and every i, cell in cells {
    if cell is some(time) {
      readings[i].has(time) and (if gun is some(fired) { fired <= time }) and every j in 0..i {
        if cells[j] is some(earlier) { earlier <= time }
      }
    }
  }
}

pub spec fn filled(cells: [Moment?]) -> Int { cells.count(cell => cell is not none) }

// Among equal choices, it goes along the course, preferring a time to an empty cell, and then the
// earliest time.
pub fn keep_most(readings: [List<Moment>], gun: Moment?) -> List<Moment?> {
  claim is_in_order(result, readings, gun)
  claim every other: [Moment?] {
    if is_in_order(other, readings, gun) { filled(other) <= filled(result) }
  }

  stretches = stretches_to_finish(readings)
  var cells = List<Moment?>(), earliest = gun, wanted: Int = readings.size
  while not stretches[0].allows(wanted, gun) {
    invariant every count: Int {
      if count > wanted { not can_fill(readings, 0, count, gun) }
    }

    wanted -= 1
  }

  spec most = wanted
  prove every other: [Moment?] {
    if is_in_order(other, readings, gun) { filled(other) <= most }
  } by {
    choice_can_fill(other, readings, gun, 0, gun)
  }

  for position, times in readings {
    invariant is_in_order(cells, readings[..position], gun)
    invariant filled(cells) + wanted == most and can_fill(readings, position, wanted, earliest)
    invariant if gun is some(fired) { earliest is some(last) and fired <= last }
    invariant every cell in cells {
      if cell is some(time) { earliest is some(last) and time <= last }
    }

    first = times.filter(time => is_from(time, earliest)).min()
    if first is some(time) and stretches[position + 1].allows(wanted - 1, time) {
      cells.push(time)
      earliest = time
      wanted -= 1
    } else {
      cells.push(none)
    }
  }

  cells
}

// The course from some checkpoint to the finish. `deadlines[n]` is the latest time from which n + 1
// of its checkpoints can have times in order.
type Stretch { deadlines: List<Moment?> = [] }

fn Stretch.allows(self, count: Int, earliest: Moment?) -> Bool {
  count <= 0
    or (count <= @deadlines.size
      and @deadlines[count - 1] is some(deadline)
      and is_from(deadline, earliest))
}

// Returns the stretch that begins one checkpoint sooner, where the runner was read at `times`.
fn Stretch.extended(self, times: [Moment]) -> Stretch {
  claim result.deadlines.size == @deadlines.size + 1
  claim every count: Int, earliest: Moment? {
    result.allows(count, earliest)
      == (@allows(count, earliest)
        or any time in times { is_from(time, earliest) and @allows(count - 1, time) })
  }

  Stretch { deadlines: List.filled_by(@deadlines.size + 1, n => @deadline_with(times, n)) }
}

fn Stretch.deadline_with(self, times: [Moment], n: Size) -> Moment? {
  var deadline = if n < @deadlines.size { @deadlines[n] } else { none }
  for time in times {
    if is_from(time, deadline) and @allows(n, time) { deadline = time }
  }

  deadline
}

// Returns one that begins at each checkpoint, and then an empty one.
fn stretches_to_finish(readings: [List<Moment>]) -> List<Stretch> {
  claim result.size == readings.size + 1
  claim every position, stretch in result { stretch.describes(readings, position) }

  var stretches = List.filled(readings.size + 1, Stretch {})
  for position, times in reverse readings {
    invariant stretches.size == readings.size + 1
    invariant every done in position..=readings.size { stretches[done].describes(readings, done) }

    stretches[position] = stretches[position + 1].extended(times)
  }

  stretches
}

spec fn Stretch.describes(self, readings: [List<Moment>], position: Int) -> Bool {
  @deadlines.size == readings.size - position and every count: Int, earliest: Moment? {
    @allows(count, earliest) == can_fill(readings, position, count, earliest)
  }
}

// At least `count` checkpoints from `position` on can have times in order, none before `earliest`.
spec fn can_fill(readings: [List<Moment>], position: Int, count: Int, earliest: Moment?) -> Bool {
  if count <= 0 { return true }
  if position < 0 or position >= readings.size { return false }
  can_fill(readings, position + 1, count, earliest) or any time in readings[position] {
    is_from(time, earliest) and can_fill(readings, position + 1, count - 1, time)
  }
}

proof fn choice_can_fill(
  cells: [Moment?],
  readings: [List<Moment>],
  gun: Moment?,
  position: Size,
  earliest: Moment?,
) {
  require is_in_order(cells, readings, gun) and position <= cells.size
  require every i in position..cells.size {
    if cells[i] is some(time) { is_from(time, earliest) }
  }

  claim can_fill(readings, position, filled(cells[position..]), earliest)

  if position < cells.size {
    choice_can_fill(cells, readings, gun, position + 1, cells[position] else earliest)
  }
}
