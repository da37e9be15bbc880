import system { FakeDisk, FakeLog }
import ./helpers { correction }

with Fs, Disk, FileInfo, FileControl = FakeDisk.new(), Log = FakeLog.new()

fn post_first(request: Request) -> Posted {
  io.make_folders("race")
  post("race", request) else panic("nothing is in the way")
}

test "a request is answered once, even by another merger, and keeps the next one out" {
  var inbox = Inbox.new("race"), next_inbox = Inbox.new("race")
  posted = post_first(:list(1))
  expect post("race", :list(2)) is none
  expect inbox.pending() == :list(1) and posted.answer() is none
  inbox.reply(:list(1), :corrections([]))
  expect posted.answer() == :corrections([]) and next_inbox.pending() is none
}

test "an answer to a command that gave up isn't taken for the next one's" {
  var inbox = Inbox.new("race")
  post_first(:list(1)).withdraw()
  posted = post_first(:list(2))
  inbox.reply(:list(1), :corrections([]))
  expect posted.answer() is none and inbox.pending() == :list(2)
}

test "a request that's only partly written is never read" (request: Request) {
  whole = bytes.encode(request)
  for size in 0..whole.size { expect bytes.try_decode<Request>(whole[..size]) is none }
}

test "an answer that can't be saved gets one warning, and is tried again" {
  var inbox = Inbox.new("race")
  request: Request = :correct(correction("finish", 1h))
  _posted = post_first(request)
  io.make_folders("race/.answer")
  inbox.reply(request, :corrections([]))
  expect inbox.pending() is none and Log.lines.size == 1
  io.remove("race/.answer")
  expect inbox.pending() == request
}
