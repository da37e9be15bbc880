# Marathon checkpoint merger
This program is for the timekeeper of a road race, and runs on Linux. Each checkpoint has a reader, which writes the bib and the time of every runner who crosses its mat into a named pipe. The merger reads all the pipes, and gives the announcer one feed in time order. After the race, it works out the results.

It holds each reading until the other checkpoints have passed that moment, and after a set wait it moves on without any that are quiet. A reading that can't go in the feed goes in a late file with the reason, and still counts in the results. Readings are saved in a journal as they come in, so the merger can carry on after a crash.

Read [Limits](#limits) before race day. NOTES.md has the finer rules.

## An example
Build the program in this folder, and move to an empty one:

    stet release -o out/marathon
    PATH="$PWD/out:$PATH"
    cd "$(mktemp -d)"

These commands play a race that began three hours ago. Two runners start and finish, and the reader at half only sends its line once the feed has moved on.

```sh
gun=$(date -u +%FT%TZ -d '-3 hours')
reading() { echo "$(date -u +%FT%TZ -d "$gun + $1 minutes") $2"; }

mkfifo start half finish
marathon run race start half finish --wait 1s &
(reading 0 7; reading 0 42) > start
(reading 130 42; reading 135 7) > finish
until grep -q 'finish 7' race/feed; do sleep 1; done
reading 65 42 > half
kill $!; wait $!

marathon finish race --gun "$gun"
cut -d ' ' -f 2-4 race/feed
cut -d ' ' -f 2-5 race/late
cut -d , -f 1-3,7 race/results.csv
```

The merger says that it has started, warns of the late reading, and says that it has stopped. The last four commands then print this, with the times of day cut out:

```text
in the feed: 4, late: 1, scraps: 0
start 7 #1
start 42 #2
finish 42 #3
finish 7 #4
half 42 #5 too_late
place,bib,elapsed,notes
1,42,2:10:00.000,half too_late
2,7,2:15:00.000,
```

## Running a race
1. **Set this machine's clock,** since the checkpoints' clocks are judged by it.
2. **Start the merger** with `marathon run race start half finish`. Name a folder for the race, and then the pipes in course order, with the finish last. A checkpoint has its pipe's name, and missing pipes are created. If a name is refused, readers that were waiting to write are still waiting.
3. **Have each reader write to its pipe.** It sends a line of `TIME BIB` for each runner, as in `2026-10-04T10:10:00.250Z 42`. The time is in RFC 3339, and may have a space in place of its T. A line with only a time is a heartbeat, which saves the feed from waiting for a checkpoint that has no runners.
4. **Have the announcer follow the feed** with `tail -F race/feed`.
5. **Watch the merger's warnings,** which go to standard error. If one shows that a clock is wrong, [correct it](#correcting-a-clock). Warnings are put off while standard error is paused or full.
6. **Stop the merger** with Ctrl-C or SIGTERM. After a stop or a crash, the same command carries on. That's also how to bring in a backlog, which is the readings that a reader couldn't send at the time.
7. **Save the results** with `marathon finish race --gun 2026-10-04T08:00:00Z`. This first publishes the readings that are still held, up to the present moment. You can run it again, as after a backlog or a correction.
8. **Check race/results.csv.** Its header should end with the finish and then `notes`. Look at each row that has a note, and at any leader with an empty cell.

`--gun` says when the race began, so that earlier readings give no time or place. Without it, a runner who warms up across the mats can be timed and placed by the warm-up. It only changes results.csv.

The race's folder has these files. If you remove or save over feed, late or scraps during a run, the merger warns and puts it back.

| File | What it has |
|-|-|
| feed | Each line is `TIME CHECKPOINT BIB #NUMBER`. Readings are numbered as they're journaled. If the time was corrected, a line here or in late ends with `stamp=TIME`, which is the time that was sent. |
| late | Its lines are like the feed's, with a reason and the time of arrival. The reason is `too_late`, `clock_ahead`, `clock_behind`, `still_ahead` or `repeat`. |
| scraps | It has the lines that were `cut_off`, `unreadable` or `too_long`, to be made out by hand. |
| results.csv | It gives each runner's place, elapsed time and time at each checkpoint. The notes name any late or `corrected` reading that was used, other than a `repeat`, and any checkpoint whose readings were `before_gun` or `out_of_order`. |
| journal | This is the record that the others are rebuilt from, so it's the one to back up. |

`run` has these options, which take a span of time such as `500ms`, `10s` or `2h`.

| Option | Default | What it sets |
|-|-|-|
| `--wait` | 10s | A reading is held this long for a quiet checkpoint. |
| `--max-lag` | 1m | It's held this much longer for one that's sending, but is behind. |
| `--max-ahead` | 1m | A time that's further ahead of this machine's clock is taken for a bad clock's, and is late as `clock_ahead`. |
| `--max-age` | 24h | So is a time that's further behind, as `clock_behind`. Raise it to replay an old race. |
| `--once-within` | none | Once a bib is announced at a checkpoint, another reading of it there within this span is a `repeat`. |

## Announcing each crossing once
A mat reads a chip several times as the runner crosses it, and a reader that reconnects sends its lines again. `--once-within 5s` suits a mat: a reading isn't announced if the feed already has that bib at that checkpoint, at the same time or up to five seconds earlier. The span counts from the announced line, so a runner who stays on the mat is announced again once it has gone by. Keep it shorter than a lap, if the course crosses a mat twice. With `0s`, only the very same time is a repeat, and without the option nothing is.

A repeat goes to the late file, with no warning, and `finish` includes it in its count of late lines. It still counts in the results, unless it's a copy of an earlier line. To see just the readings that had trouble, run `grep -v ' repeat ' race/late`. A line that's sent again after the feed has moved past its time is `too_late`, as it is without the option.

Give the option to every run. Lines from earlier runs count, whether or not they had it, and `finish` treats the readings that are still held as the latest run would have.

## Correcting a clock
A clock that's badly wrong shows in the late file. Take a reading that was sent as the runner passed, and not in a backlog, and compare its time with when it was received:

    $ grep ' finish ' race/late | tail -n 1
    2026-10-04T11:20:00.250Z finish 1 #1 clock_ahead received=2026-10-04T10:20:01.000Z

That time is an hour later than it was received, less a moment on the way, so the clock is an hour fast. A slow clock's times are earlier, and its lines say `too_late` or `clock_behind`. A backlog looks like that too, so check that the gap is the same on several lines. If a line has a `stamp=`, compare that time, since corrections don't add up. A clock that's only seconds out may have no late lines, and then you have to compare the reader with this machine.

    $ marathon correct race finish --fast 1h
    finish fast 1:00:00.000 from #1

Use `--slow` for a clock that's behind. It works during a run or after it, and once that line is printed, the correction is safe and in force. New readings are corrected as they arrive, and those already journaled keep their times in the feed and the late file. The results use corrected times for all of them, so run `finish` again if you already have, with its `--gun`.

If a clock went wrong partway, as when its reader rebooted, add `--from N` with the number of its first wrong reading. Only the latest correction that covers a reading applies, and `--fast 0s` undoes them. `marathon corrections race` lists them in the order given. Both commands exit with 1 if a running merger hasn't answered in ten seconds, and the list then shows whether it took the correction.

## How the results are decided
Places go by the order of finishing, and a tie shares a place. The elapsed time is from the first checkpoint to the last. A missed checkpoint leaves an empty cell, and doesn't cost the place.

A reading is *believed* if its corrected time was within `--max-ahead` and `--max-age` of when it arrived. It then counts at its own time, even if it was too late for the feed. Any other reading is a bad clock's. That only fills an empty cell, and counts from when it was received.

With `--gun`, a reading whose time is at or after the gun is never too old to be believed, so a backlog can be sent the next day. It's noted `too_late`, or `corrected` if it was, though the late file says `clock_behind`.

If a runner's believed readings can't give every checkpoint a time in order, the runner keeps times at as many checkpoints as possible, and the others are noted `out_of_order`. So a finisher who was read at half keeps their place if the start missed them and they walk across it afterward.

Only the first copy of a line counts, whatever is corrected. A copy has the same checkpoint, bib and time as sent. There's one exception: a line that wasn't believed can be mended by sending it again, under a larger `--max-age` if it was `clock_behind`, or a larger `--max-ahead` if it was `clock_ahead`.

## Limits
### Wrong results
- **The finish can move, with no warning.** A stray word among the pipes, a new checkpoint in a run that leaves out others, or pipes in the wrong order can each make another checkpoint the finish. Check the header of results.csv. To mend it, make a short run that names every pipe in course order, and run `finish` again. Name any stray word too, somewhere between the start and the finish, where it only adds an empty column.
- **A second `finish` without `--gun` replaces good results,** since the gun time isn't remembered. Give it every time, and if you forget, run `finish` again with it.
- **On a course with laps, a runner who misses a mat can win by an earlier lap,** with no note. Look up each leader who has an empty cell in the feed, and mend the row by hand after the last `finish`.
- **One reading against one can cost a place,** since the earlier checkpoint then keeps its time. A runner who was only read at the finish and later at the start has no place, and a fast mat just before the finish can do the same. Check each row that's noted `finish out_of_order`, and correct the mat's clock or mend the row by hand.

### Bad clocks
- **Until a bad clock is corrected, times and places may be wrong,** in other rows too. Its warm-up can win, even with `--gun`. Its backlog places a chip by its last read, and not its first. A clock that's about a day slow can swap places, and a bad start clock can show a start after the finish. So while any row is noted `clock_ahead` or `clock_behind`, do whichever of these fits, and run `finish` again:
  - If that checkpoint's clock was wrong, correct it.
  - If it was right and the backlog was older than `--max-age`, give `finish` the `--gun`. Nothing else tells that from a slow clock.
  - If the times were right and the note stays, as for a warm-up in an old backlog, or when this machine's clock was wrong, send the lines again to a run with a larger `--max-age` or `--max-ahead`.
- **A wrong clock isn't always noticed.** A bad clock's heartbeats get no warning, so the first sign of it is the first runner. A clock that's slow by less than `--max-age` looks like a backlog, so a finish in the wrong time zone may leave nobody with a place. The part of a fast clock's backlog that's older than its error is believed, with no note. Compare each reader's clock with this machine's before the gun, and correct any that differs.

### Readings that miss the feed
These readings are in the late file, and count in the results.
- **A fast clock's backlog can make another checkpoint's backlog late,** since it can look current. So can a backlog that has a mistaken correction. Correct the clock before its backlog is sent, or give that run a `--wait` that's long enough for all the backlogs to arrive.
- **A run of only fast clocks can make the next run's readings late,** since it can take the feed up to `--max-ahead` into the future. Name every pipe in every run, or wait that long before the next one.
- **Resending a large race can count as a flood.** A checkpoint may send 500,000 lines at once, and 2,000 a second after that. Beyond that its reader is made to wait, and the live readings behind those lines can be too late. Have it resend only what's missing, or leave that until after the race.

### Lost or false readings
- **A second merger, or a second writer on one pipe, loses readings.** A merger for another folder takes some of the lines with no warning, and two writers tear each other's. Stop any rehearsal's merger before the race, and give each pipe one writer at a time. If it has happened, have the readers send their lines again.
- **A crash can lose what wasn't journaled yet,** and a stop can lose a line that's written just as its pipe closes. A pipe gives its writer no receipt, so have the readers send their last lines again after a restart.
- **A writer must begin with a whole line, or a torn bib may be published.** A pipe doesn't show where writers change. So if one vanishes inside a bib, and the next begins with a bare newline, that part of a bib can be taken for a runner's. Set the readers to send nothing before their first line, and check the results for bibs that weren't issued.
- **A reader's message that ends in `TIME BIB` is taken for a runner.** Keep the readers' messages out of the pipes. The message's first words go to scraps as `cut_off`, so look there, and mend that bib's row by hand.

## What's proved
`stet prove` shows that these hold for every input. They're about what the merger decides, given the options, the time and the readings. They rely on the jobs around those decisions, such as reading lines and writing files, which are [only tested](#whats-only-tested).

**Every reading comes out once, and in order.**
- Each reading that the merger has taken in is in exactly one place: it has gone to the feed, it has gone to the late file, or it's still held. It's unchanged, and has its own number.
- No reading goes to the feed after one with a later time.
- No reading is skipped on its way to the journal, or journaled twice. A clean stop has journaled every reading that it took in, and `finish` leaves none held.
- A new line is only written once the journal has it safely on disk. After a crash, the journal is made safe before any line is restored from it.
- Going through the journal's records again sends the same readings to the same files, and leaves the same ones held. A record decodes as it was encoded.

**A crossing is announced once.**
- With `--once-within`, no reading goes to the feed if that already has its bib at that checkpoint, at the same time or at most the span earlier. That covers the lines of every earlier run.
- Every other reading that's due goes to the feed, and without the option they all do. A repeat goes to the late file, and doesn't move the feed.
- A run starts with the span that it's given, or with none, and only a change that's journaled alters that.

**One clock can't make the others late.** The times here are the corrected ones.
- No other clock in the same run can make a reading late, if that's within `--max-ahead` and `--max-age`, is in order and is read within `--wait` of its own time. That's because a running merger only moves the feed past a checkpoint to times that are a whole wait ago.
- A reading within `--max-ahead` and `--max-age` is held for the feed, unless the feed has already passed it. A time beyond them is never held, starts no wait, and doesn't count toward how far its checkpoint has got.
- A run only takes the feed past this machine's clock if it has two or more checkpoints, and all of them have passed that time. `finish` never does.
- A reading's wait only counts as up once the whole of it has gone by since both its arrival and its time.
- When the merger checks what's due, it stops holding every reading that all the checkpoints and this machine's clock have passed.

**A correction changes just what it should.**
- A time is moved by exactly the latest correction that covers its reading, and not at all if none does.
- A correction adds no line to the feed or the late file, changes no held reading, and doesn't move the feed. The merger forgets how far that checkpoint had got, and not how far any other had.
- A correction is only confirmed once the journal has it safely on disk, whether or not a merger is running. It's never dropped from the list.
- In the results, a reading has the same corrected time, and is believed or not in the same way, whether the correction was given before or after it arrived.

**One pipe doesn't disturb another.**
- Nothing that a checkpoint sends, and no closing of its pipe, changes how much another may send, how far it has got, or its unfinished line. Only a checkpoint that's over its own limit on lines is left off the list to be read.
- Every line that's understood as a reading is recorded with its bib, its corrected time and the time that was sent. Closing a pipe never turns an unfinished line into a reading.
- A start opens no pipe until its check of the names has passed.
- A stop doesn't wait for the journal between its last read of a pipe and closing it. It closes the pipe before it saves the files for the last time.

**The results have every runner, with times that are in order.**
- Every runner in the feed and late readings that the results are given has a row.
- Each row has a choice of the runner's believed times that's in the order of the course, with none before the gun. No other such choice covers more checkpoints.
- With `--gun`, a reading whose corrected time is between the gun and its arrival is believed, however old it was.
- With `--gun`, no row has a time from before it, or is placed by one. For a bad clock's reading, that's the time that it counts at.

## What's only tested
`stet test --scripts` runs the tests. Those in src/ use generated races and a simulated machine, and the scripts in test/ use the built program and real pipes.

**The files**
- The text of each line, the journal's layout, and reading the journal back are only tested. Every proved rule relies on those after a stop or a crash.
- The files have each reading exactly once after simulated kills, power cuts and disk faults, and after real kills among several writers. No start destroys a byte of a damaged journal.
- A file that's removed, replaced or changed in length during a run or a stop is put back, with a warning.

**The feed**
- Each option, and the right time, reaches the rule that it's for. The journal has each run's `--max-ahead` and `--max-age`, which the proofs about the results rely on.
- Every reading's wait is started, the merger keeps checking what's due, and held readings come out when their wait is up and not before. The feed is compared with a plain model of the rules, second by second, and across restarts.
- A stall of the machine makes no prompt reading late.
- A crossing is still announced once after kills, power cuts and disk faults. `finish` uses the latest run's span, and a repeat still shows how far its checkpoint has got.

**The pipes**
- Lines are understood rightly, including torn ones, and pipes can be reopened, replaced and swapped.
- The limit on a checkpoint's lines is used up and earned back at the right rates. A flood can't keep the other pipes from being read, or quickly fill the disk.
- A start refuses the names that it should, and then leaves waiting writers waiting. One that runs out of open files at any step keeps what they sent.
- A stop empties and closes every pipe, even a full one of 1 MB, and keeps all that it read.
- Readings keep flowing after each kind of warning, while standard error is a paused terminal, or a pipe or socket that nobody reads.

**Corrections**
- A correction reaches a running merger, and is applied to the right checkpoint and readings.
- Corrections that are given at once, or while the merger is killed, each count once. One that gave up on a paused merger has no effect.
- Times and places are as if the clocks had been set, whenever the corrections were given, if no line is a copy of another. A journal from before there were corrections can be corrected.

**The results**
- Places, notes and the text of results.csv are only tested. So are passing every reading and the gun time to the results, finding a runner's believed times, choosing between equally good ones, and filling the other cells from bad clocks.
- Nobody's time or place is changed by `--once-within`, or by sending lines again under the same options, even with bad clocks, corrections and a gun time. Only a larger limit mends a line.
- With `--gun`, the readings from after it still count, and no delay in sending those of a right or corrected clock changes a time or a place.
- Restarts that leave out pipes don't change the results, even if a checkpoint has sent nothing. Nor does a mistyped name, once it's corrected by a run with at least as many pipes as every run that had it.
- A bad clock's finishers keep their order if its error is steady, its reader sends one line for each runner, oldest first, and its readings aren't on both sides of `--max-age`.

## What's checked as it runs
The journal's checksums are checked whenever it's read, and feed, late and scraps are compared with it at every start. Indexes and arithmetic that the compiler couldn't prove safe are checked too. It isn't proved that those never fail. If one does, the merger ends, and is recovered as after any crash.

## Speed and memory
On a 4-core machine, a whole race of 60,000 runners and 20 checkpoints, dumped at once, was journaled in under a second and took 290 MB of memory. A correction took under 0.1 s while that was running, and about 2 s once it had stopped. With each crossing read four times and `--once-within 5s`, it was read in 3 s and took 1.2 GB. With or without the option, the merger remembers every bib that the feed has at each checkpoint, at about 35 bytes each.

## The code
src/main.stet has the commands. A run is started by start.stet, and session.stet is its loop, which passes bytes from pipes.stet to merger.stet. That has the rules, with no files or clock of its own, and its decisions are the events in events.stet. race.stet journals each batch of events before derived.stet writes its lines, and recovery.stet reads the batches back. finish.stet gives all the readings to results.stet, whose steps are in src/results/.
