// How a command reaches a running merger: through two files in the race's folder, which work
// wherever the journal does. A request only stands while its command has the file locked, so
// commands go one at a time, and one that has given up or been killed leaves nothing to act on.
import bytes { Bytes }
import io
import ./clocks { Correction, Refusal }

pub type Request = list(id: Int) | correct(Correction)
pub type Answer = corrections(List<Correction>) | refused(Refusal)

data Reply { request: Request, answer: Answer }

pub Request is Bytes
Reply is Bytes

fn request_path(folder: Path) -> Path { "{folder}/.request" }
fn answer_path(folder: Path) -> Path { "{folder}/.answer" }

fn last_reply(folder: Path) -> Reply? {
  saved = io.read(answer_path(folder)) catch io.Error { reason: :missing, .. } { return none }
  bytes.try_decode<Reply>(saved)
}

fn try_lock(file: io.File, shared: Bool) -> Bool {
  file.lock(wait: 0s, shared) catch io.Error { reason: :busy, .. } { return false }
  true
}

// The name is only removed by someone who has the lock, so ask this after taking it.
fn is_request_file(folder: Path, file: io.File) -> Bool {
  io.stat(request_path(folder)) is some(named) and named.is_same_file(file.stat())
}

// The command's end.
pub type Posted { folder: Path, request: Request, file: io.File }

// Returns none if another request is in the way, and then it's worth trying again.
pub fn post(folder: Path, request: Request) -> Posted? {
  file = io.open_to_write(request_path(folder), durable: false)
  if not try_lock(file, shared: false) or not is_request_file(folder, file) { return none }

  // A merger may be reading what a killed command left, so that isn't written over.
  if file.size() > 0 {
    io.remove(request_path(folder), durable: false)
    return none
  }

  file.add(bytes.encode(request))
  Posted { folder, request, file }
}

pub fn Posted.answer(self) -> Answer? {
  reply = try last_reply(@folder)
  if reply.request == @request { reply.answer } else { none }
}

// A failure here is harmless, since it only leaves files that will be ignored.
pub fn Posted.withdraw(take self) {
  {
    // The request is emptied first, so that it isn't answered again. Its name goes last, since that
    // lets the next command in.
    @file.resize(0)
    io.remove(answer_path(@folder), durable: false)
    io.remove(request_path(@folder), durable: false)
  } catch _ {}

  (take @file).close() catch _ {}
}

// The merger's end. Trouble with these files mustn't stop the race, so it only warns.
pub type Inbox { folder: Path, has_warned: Bool = false }

pub fn Inbox.new(folder: Path) -> Inbox { Inbox { folder } }

// Returns the request that a command is waiting on, unless it has been answered.
pub fn Inbox.pending(edit self) -> Request? {
  find_pending(@folder) catch e {
    @warn(e)
    none
  }
}

pub fn Inbox.reply(edit self, request: Request, answer: Answer) {
  reply = bytes.encode(Reply { request, answer })
  io.save(answer_path(@folder), reply, durable: false) catch e { return @warn(e) }
  @has_warned = false
}

fn Inbox.warn(edit self, error: io.Error) {
  if not replace(edit @has_warned, true) {
    Log.line("marathon: a command can't be answered: {error}")
  }
}

fn find_pending(folder: Path) -> Request? {
  path = request_path(folder)
  if io.stat(path)?.kind != :file { return none }

  // This is read first, since a command empties its request before it removes the answer.
  answered = last_reply(folder)?.request
  file = io.open(path) catch io.Error { reason: :missing, .. } { return none }
  if try_lock(file, shared: true) {
    if is_request_file(folder, file) { io.remove(path, durable: false) }
    return none
  }

  request = try bytes.try_decode<Request>(file.read_all())
  if answered == request { none } else { request }
}
