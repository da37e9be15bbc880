# Marathon checkpoint merger
Reads each checkpoint's named pipe, journals the readings, and merges them into one feed in time order. Readings that can't go in the feed go in a late file with the reason, and both count in the final results.

## Running it
Build it with `stet release -o out/marathon`. Name a folder for the race, and then the pipes in course order. Missing pipes are created, and a checkpoint has its pipe's name.

    out/marathon run race start half finish --wait 2s --once-within 5s &
    sleep 1
    echo "$(date -u +%FT%T.%3NZ) 1042" > start
    sleep 3
    echo "$(date -u +%FT%T.%3NZ -d '-1 minute') 77" > half
    echo "$(date -u +%FT%T.%3NZ) 1042" > finish
    kill $!; wait
    out/marathon finish race
    cat race/feed race/late race/results.csv

The announcer follows the feed with `tail -F race/feed`. If you remove or save over the feed, late or scraps file during a run, the merger warns and puts it back. Ctrl-C or SIGTERM stops the merger, and after a stop or a crash the same command carries on. A start that's refused for a pipe's name leaves waiting writers waiting, and one that fails otherwise keeps what they've sent, if the disk allows. Warnings go to standard error, and are put off while that's paused or full. `finish` publishes the readings that are still held, up to the present moment, and saves the results.

Give `finish` the gun time in RFC 3339, as in `finish race --gun 2026-10-04T08:00:00Z`, so that readings from before it give no time or place. Without it, a runner who warms up across the mats can be timed and placed by the warm-up. It only changes results.csv and isn't remembered, so give it each time.

A reader writes a line of `TIME BIB` for each runner, with the time in RFC 3339, which may have a space in place of its T. A line with only the time is a heartbeat, which saves the feed from waiting for a checkpoint that has no runners.

| File | What it has |
|-|-|
| feed | `TIME CHECKPOINT BIB #NUMBER`. Readings are numbered as they're journaled. If the time was corrected, a line here or in late ends with `stamp=TIME`, the time sent |
| late | The same, and then `too_late`, `clock_ahead`, `clock_behind`, `still_ahead` or `repeat`, and when it was received |
| scraps | Lines that were `cut_off`, `unreadable` or `too_long`, to be made out by hand |
| results.csv | Each runner's place, elapsed time and time at each checkpoint, with notes on any late or `corrected` reading that was used, other than for being a `repeat`, and on a checkpoint whose readings were `before_gun` or `out_of_order` |
| journal | The record that the others are rebuilt from. It's the one to back up |

| Option | Default | What it sets |
|-|-|-|
| `--wait` | 10s | How long a reading is held for a quiet checkpoint |
| `--max-lag` | 1m | How much longer it's held for one that's sending, but is behind |
| `--max-ahead` | 1m | How far a time may be ahead of this machine's clock before it counts as a bad clock's |
| `--max-age` | 24h | How far it may be behind. Raise it to replay an old race |
| `--once-within` | none | How long after a bib is announced at a checkpoint another reading of it there is a repeat |

**Set this machine's clock before the race,** since the checkpoints' clocks are judged by it. NOTES.md has the finer rules.

There are two limits to know of:
- **A writer must begin with a whole line, or a torn bib may be published.** A pipe doesn't show where writers change. So if one vanishes inside a bib, and the next begins with a bare newline, that part of a bib can be taken for a runner's.
- **A checkpoint that's first named in a run of its own becomes the finish,** until a run names every pipe in order. A short run is enough to mend that.

## How the results are decided
If a runner's believed readings can't give every checkpoint a time in order, the runner keeps times at as many checkpoints as possible, and the others are noted `out_of_order`. So a finisher who was read at half keeps their place if the start missed them and they walk across it afterward.

**One reading against one can still cost a place,** since the earlier checkpoint then keeps its time. A runner who was only read at the finish and later at the start has no place, and a fast mat just before the finish can do the same. Check each row that's noted `finish out_of_order`.

Only the first copy of a line counts, whatever is corrected. A copy has the same checkpoint, bib and time as sent. There's one exception: a line that wasn't believed can be mended by sending it again, under a larger `--max-age` if it was `clock_behind`, or a larger `--max-ahead` if it was `clock_ahead`.

With `--gun`, a reading whose time is at or after the gun is never too old for the results, so a backlog can be sent the next day. It counts at its own time, noted `too_late`, or `corrected` if it was, though the late file says `clock_behind`. Without the gun, nothing tells a backlog that's older than `--max-age` from a slow clock. A bad clock's reading only fills an empty cell, and counts from when it was received.

**While any row is noted `clock_ahead` or `clock_behind`, times and places may be wrong,** in other rows too. Do whichever of these fits, and run `finish` again, until no such note is left:
- If that checkpoint's clock was wrong, correct it, as "Correcting a clock" shows.
- If it was right and the backlog was old, give `finish` the `--gun`.
- If the times were right and the note stays, as for a warm-up in an old backlog, or when this machine's clock was wrong, send the lines again to a run with a larger `--max-age` or `--max-ahead`.

## Announcing each crossing once
A mat reads a chip several times as the runner crosses it, and a reader that reconnects sends its lines again. `--once-within 5s` suits a mat: a reading isn't announced if the feed already has that bib at that checkpoint, at the same time or up to five seconds earlier. The span counts from the announced line, so a runner who stays on the mat is announced again once it has gone by. Keep it shorter than a lap, if the course crosses a mat twice. With `0s`, only the very same time is a repeat, and without the option nothing is.

A repeat goes to the late file, with no warning, and `finish` includes it in its count of late lines. It still counts in the results, unless it's a copy of an earlier line. To see just the readings that had trouble, run `grep -v ' repeat ' race/late`. A line that's sent again after the feed has moved past its time is `too_late`, as it is without the option.

Give the option to every run. Lines from earlier runs count, whether or not they had it, and `finish` treats the readings that are still held as the latest run would have.

## Correcting a clock
A clock that's badly wrong shows in the late file. Take a reading that was sent as the runner passed, and not in a backlog, and compare its time with when it was received:

    $ grep ' finish ' race/late | tail -n 1
    2026-10-04T11:20:00.250Z finish 1 #1 clock_ahead received=2026-10-04T10:20:01.000Z

That time is an hour later than it was received, less a moment on the way, so the clock is an hour fast. A slow clock's times are earlier, and its lines say `too_late` or `clock_behind`. A backlog looks like that too, so check that the gap is the same on several lines. If a line has a `stamp=`, compare that time, since corrections don't add up. A clock that's only seconds out may have no late lines, and then you have to compare the reader with this machine.

    $ out/marathon correct race finish --fast 1h
    finish fast 1:00:00.000 from #1

Use `--slow` for a clock that's behind. It works during a run or after it, and once that line is printed, the correction is safe and in force. New readings are corrected as they arrive, and those already journaled keep their times in the feed and the late file. The results use corrected times for all of them, so run `finish` again if you already have.

If a clock went wrong partway, as when its reader rebooted, add `--from N` with the number of its first wrong reading. Only the latest correction that covers a reading applies, and `--fast 0s` undoes them. `out/marathon corrections race` lists them in the order given. Both commands exit with 1 if a running merger hasn't answered in ten seconds, and the list then shows whether it took the correction.

## What's proved
The journal is written in batches, and every line of the feed and the late file comes from one, whether in a run, in `finish` or in a recovery. A reading's *turn* is when it stops being held, to be announced or judged a repeat. A checkpoint's *progress* is the latest time that it's taken to have passed.

**Exactly once, and in order**
- After each batch, every reading that was held or has arrived is in exactly one place: given to the feed, given to the late file, or still held. It's unchanged, and has its own number.
- No reading is given to the feed after one with a later time.
- Replaying a batch from the same starting point gives the same readings to the same files, and leaves the same ones held. A batch decodes as it was encoded.
- Neither a run nor `finish` skips a batch that has a reading, or journals it twice. A clean stop has journaled every reading that it took in, and `finish` leaves none held.
- A new line is only written once its batch has been synced to the journal. A recovery makes a durable copy of the journal before it restores any line.

These proofs stop short of the bytes on disk. Turning readings into text, the journal's layout, and repairing the files or putting them back are only tested. So is reading the journal back, which every rule here relies on after a stop or a crash.

**Repeats**
- While a span is in force, no reading is given to the feed if that already has its bib at that checkpoint, at the same time or at most that span earlier. That covers every line that the journal has given the feed, under any span or none.
- Every other reading whose turn comes is given to the feed, and with no span they all are. A repeat is given to the late file, and doesn't move the feed.
- A run starts with the span that it's passed, or with none, and only a journaled change of span alters that.

That the option is passed in, that `finish` gets the latest run's span, and that a repeat shows its checkpoint's progress are only tested.

**Clocks**
- A running merger only moves the feed past a checkpoint to times that are a whole wait ago, whatever the others send or are corrected by. A reading within `--max-ahead` and `--max-age` is held for the feed unless the feed has already passed it. So no other clock in the same run can make a reading late, if it's in order and is read within `--wait` of its own time. That doesn't cover an older backlog.
- A run only takes the feed past this machine's clock if it has two or more checkpoints, and all of them have passed that time. A checkpoint that it left out can then be too late in the next run.
- `finish` never takes the feed past this machine's clock. It doesn't wait for anyone, though, so a reading that was taken before it and is sent after it may be too late.
- A time beyond `--max-ahead` or `--max-age` is never held for the feed, starts no wait, and doesn't count as its checkpoint's progress.
- A reading's wait only counts as up once the whole of it has gone by since both its arrival and its time. That each reading's wait is started, and that the feed keeps to the waits, is only tested.
- When the merger checks what's due, every reading that all the checkpoints and this machine's clock have passed gets its turn.

A checkpoint's times here are its corrected ones. These proofs take the options and the time as they're passed in. That the right ones are passed, and that every round checks what's due, is only tested.

**Corrections**
- A time is moved by exactly the latest correction that covers its reading, and not at all if none does. That the right checkpoint and number are passed in is only tested.
- A correction adds no line to the feed or the late file, changes no held reading, and doesn't move the feed. It resets its own checkpoint's progress, and no other's. It's never dropped from the list of corrections.
- A correction is only confirmed once it has been synced to the journal, whether or not a merger is running. The messages between `correct` and a running merger are only tested.
- In the results, a reading has the same corrected time, and is believed or not in the same way, whether the correction was given before or after it arrived. That relies on the journal having its run's `--max-ahead` and `--max-age`, which is only tested.

**Pipes and results**
- Each checkpoint has an allowance of lines, to limit a flood. What one sends doesn't touch another's allowance, progress or unfinished line, and neither does its hanging up. Only a checkpoint that has spent its own allowance is left off the list to be read. How an allowance is spent and earned back, and that each pipe on the list is read, are only tested.
- Every reading that's parsed is recorded with its bib, its corrected time and the time that was sent, and a hang-up never makes one. The parsing is only tested.
- A start opens no pipe until its check of the names has passed. What that check refuses is only tested.
- A stop doesn't wait for the journal between its last read of a pipe and closing it, and closes it before the last sync. That it does so for every pipe, empties it first and keeps all that it read is only tested.
- The results have a row for every runner in the feed and late readings that they're given. That they're given all of them, and which places they get, and the CSV text, are only tested.
- Each row has a choice of the runner's believed times that's in the order of the course, with none before the gun, and no other such choice covers more checkpoints. Finding the runner's believed times, which of two equal choices is made, and how bad clocks fill the other cells are only tested.
- With a gun time, a reading whose corrected time is between the gun and its arrival is believed, however old it was. That relies on the journal having its run's options, which is only tested.
- With a gun time, no row has a time from before it, or is placed by one. A bad clock's reading counts from when it was received, though, so its warm-up can still give a place. That the gun is passed in, that later readings still count, and the notes are only tested.

## What's only tested
- That the files have each reading exactly once after a crash: with simulated kills, power cuts and disk faults, and with real kills among several writers.
- That held readings come out when their wait is up, and not before. The feed is compared with a plain model of the rules, second by second, and across restarts.
- That a stall in the middle of a round makes no prompt reading late.
- That a flood can't starve the other pipes or quickly fill the disk, and that a stop empties a full pipe of 1 MB.
- That the results' times and places are as if the clocks had been set, whenever the corrections were given, if no line is a copy of another, and that a journal from before corrections can be corrected.
- That `--once-within` changes nobody's time or place, with corrections and a gun time too, and that a crossing is still announced once after kills, power cuts and disk faults.
- That sending lines again under the same options changes nobody's time or place, with bad clocks, corrections and a gun time too, and that only a larger limit mends a line.
- That corrections which are given at once, or while the merger is killed, each count once, and that one which gave up on a paused merger has no effect.
- That a start which is refused for a name leaves waiting writers waiting, and that one which runs out of files at any step keeps what they sent.
- That each option reaches its rule, in the built program.
- Torn lines, and reopened, replaced and swapped pipes.
- That a file that's removed, replaced or changed in length during a run or a stop is put back, with a warning.
- That readings keep flowing after each kind of warning, while standard error is a paused terminal, or a pipe or socket that nobody reads.
- That no start destroys a byte of a damaged journal.
- That restarts which leave out pipes don't change the results, even if a checkpoint has sent nothing. Nor does a mistyped name, once it's corrected by a run with at least as many pipes as every run that had it.
- That with a gun time, no delay in sending a right or corrected clock's readings from after the gun changes a time or a place.
- That a bad clock's finishers keep their order, if its error is steady, its reader sends one line for each runner, oldest first, and its readings aren't on both sides of `--max-age`. Otherwise the places can be wrong while the rows have their `clock_` notes. NOTES.md has the other limits.

## What's checked as it runs
- Each batch's checksum when the journal is read, and that the feed, late and scraps files match the journal at every start.
- Indexes and arithmetic that the compiler couldn't prove safe. It isn't proved that the merger never panics, and a panic is recovered from like any crash.

On a 4-core machine, a whole race of 60,000 runners and 20 checkpoints, dumped at once, was journaled in under a second and took 290 MB of memory. A correction took under 0.1 s while that was running, and about 2 s once it had stopped. With each crossing read four times and `--once-within 5s`, it was read in 3 s and took 1.2 GB. With or without the option, the merger remembers every bib that the feed has at each checkpoint, at about 35 bytes each.
