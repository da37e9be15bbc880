// Works out the checkpoints and their order, from the pipes that each run named.

pub type Course {
  runs: List<List<Text>> = [],  // each run's checkpoints
  heard: Set<Text> = Set(),     // the checkpoints that have readings
}

pub fn Course.new() -> Course { Course {} }

pub fn Course.add_run(edit self, take names: List<Text>) { @runs.push(names) }
pub fn Course.add_reading(edit self, checkpoint: Str) { @heard.add(checkpoint) }

// Returns their names, from the start to the finish.
pub fn Course.checkpoints(self) -> List<Text> {
  var course = List<Text>()
  for names in @runs {
    course = merge_courses(course, names.filter(name => not @is_mistyped(name)))
  }

  course
}

// It has no readings, and a later run had another pipe in its place. That takes a run as large as
// any that named it, since a dead start or finish mustn't give way to the checkpoint next to it.
fn Course.is_mistyped(self, name: Str) -> Bool {
  if @heard.has(name) { return false }
  last = @runs.find_last_where(names => names.has(name)) else panic("a run named it")
  pipes = @runs[last + 1..].map(names => names.size).max() else return false
  @runs.all(names => names.size <= pipes or not names.has(name))
}

// The latest run gives the order. A checkpoint that it left out stays after the one that it
// followed, so that a run to upload one reader's backlog doesn't move the finish.
fn merge_courses(known: [Text], latest: [Text]) -> List<Text> {
  var course = copy latest, position: Size = 0
  for name in known {
    if not course.has(name) { course.insert(position, name) }
    position = (course.find(name) else panic("it was just added")) + 1
  }

  course
}
