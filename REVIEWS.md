# Reviews

## 2027-01-06, at 04d39b5
Two bugs, both in the places that are given while the finish clock is wrong and hasn't been corrected. Each happens with and without `--once-within 5s`.

### Bugs
**1. A reader with a fast clock sends its lines again, and the winner loses first place.**
- Input: the finish clock is a steady 70 s fast. Bib 1 finishes, and bib 2 finishes 8 s later. The reader then reconnects, and sends the same two lines again, oldest first.

      marathon run race start finish & sleep 1
      a="$(date -u +%FT%T.%3NZ -d '+70 sec') 1"; echo "$a" > finish; sleep 8
      b="$(date -u +%FT%T.%3NZ -d '+70 sec') 2"; echo "$b" > finish; sleep 4
      printf '%s\n' "$a" "$b" > finish
      kill $!; wait; marathon finish race; cat race/results.csv

- Right answer: bib 1 first and bib 2 second, as the program says if the lines aren't sent again. Bib 1 was first by both its stamp and its arrival. README.md, at 04d39b5, says that a bad clock's finisher is never placed ahead of an earlier one "if its error is steady and its reader sends oldest first, even if some of its readings were believed". The ticket "Announce each crossing once" says that a reader that reconnects sends its lines again.
- What it did: bib 2 is first, at the time that it was received. Bib 1 is second, 62 s behind it.

**2. In a bad clock's backlog, a chip that's read several times is placed by its last read.**
- Input: the finish clock has been reset to 1970. Bib 1 reaches the mat 0.4 s before bib 2, each is read twice, and the lines come in one write.

      marathon run race start finish & sleep 1
      printf '1970-01-01T02:00:00.%s\n' '000Z 1' '400Z 2' '500Z 2' '600Z 1' > backlog
      cat backlog > finish
      kill $!; wait; marathon finish race; cat race/results.csv

- Right answer: bib 1 first, by the same promise in README.md. NOTES.md does say that a runner's last reading counts here, but also that this is fair if the reader sends oldest first and its clock isn't set back, and both hold. The same ticket says that a mat reads a chip several times in one crossing, so any close finish can be affected.
- What it did: bib 2 is first and bib 1 second, both noted `finish clock_behind`.

### Gaps for the owner to decide
Each follows from a rule in README.md or NOTES.md, and was seen in the built program.
- **A missed start mat can cost a place.** A runner was read at half and finish, and then walked across the start mat. Both good times became `out_of_order`, and the runner had no place.
- **A bad clock's warm-up can win, even with `--gun`.** The finish was an hour fast, and sent bib 1's warm-up after the gun, then bib 2's finish, and then bib 1's. Bib 1 was first.
- **`correct --from N` also moves good lines that are sent again.** After `--fast 8s --from 3`, the reader resent its correct reading #2. That runner's result became 8 s faster, and the crossing was announced twice despite `--once-within 5s`.
- **A stray word on the command line becomes the finish.** After `run race start finish 5s`, and then the right `run race start finish`, nobody had a place, and there was no warning. It took `run race start 5s finish` to mend it.
- **So does a new checkpoint in a partial run,** even if it isn't alone there. After `start half finish`, either `run race 10k` or `run race start 10k` left nobody with a place.
- **A fast clock's backlog can make another's late, despite rule 4.** With `--wait 1s`, a start that was an hour fast sent an hour-old reading. Two seconds later, the finish's ten-minute-old reading was `too_late`, and the runner had no place. With a right clock at the start, it was announced and placed.
- **Two fast clocks can make the next run's readings late.** A run read only two pipes, both 50 s fast. In the next run, a third checkpoint's prompt reading was `too_late`.
- **A large race's resends can count as a flood.** A finish sent 60,000 runners, read four times each, and soon resent them all twice. Its writer was held for 96 s, and the live finisher behind those lines was `too_late`.
- **A second merger on the same pipes takes readings with no warning.** A rehearsal's took 53 of 100.
- **A torn bib can be announced.** One writer left `TIME 10`, and the next began with a newline. Bib 10 was in the feed and the results.

### Also tried, with no bug found
- 40 random races of four runs each on real pipes, with ties, lines out of order, changing spans, stops and kills. Every reading came out once, the feed was in order, and the repeats and the results' times matched a separate model.
- 4.8 million readings on 20 pipes, then a correction, a kill and `finish`. The counts were right.
- Odd lines: CR, tabs, a byte-order mark, NUL, a leap second, nanoseconds, the years 0000 and 9999, and the largest bib. Corrections of thousands of years, and undoing them. A hang-up under `nohup`.
- The journal removed, replaced or cut during a run, and the folder moved. The merger exits with 1 at its next write. A feed that's cut between runs is repaired, and a journal that has lost published readings is refused.
- A folder, journal or feed that's reached through a link. One that leads out of the race's folder is refused. `finish` does follow a results.csv that's linked to the journal, and writes over it, but no real user would make that link.

## 2027-01-06, second review, at 7d2bc9d
Three more bugs. This review looked at starts that fail, slow clocks, dead checkpoints and long use. The code hasn't changed since the review above, so its two bugs stand.

### Bugs
**1. A start that's refused throws away the readings of writers that were waiting for it.**
- Input: the merger is down, and the start's reader is waiting to send 100 readings. The timekeeper mistypes the last pipe's path, and then gives the right command.

      mats="start 5k 10k 15k 20k half 25k 30k 35k 40k"; mkfifo $mats finish
      lines=$(seq 100 | sed "s/^/$(date -u +%FT%TZ) /")
      (echo "$lines" > start && echo sent) & sleep 1
      marathon run race $mats typo/finish
      marathon run race $mats finish & sleep 1
      kill $!; wait; marathon finish race

- Right answer: `in the feed: 100`, as it is without the mistyped command. SPEC.md has readings journaled as they come in, and NOTES.md only allows a loss in a crash or in the last instant of a stop.
- What it did: the writer said `sent`, and the race had `in the feed: 0, late: 0, scraps: 0`, in 20 tries of 20. The only complaint was that `typo/finish` doesn't exist. With just `start half` before the typo, the writer was killed by SIGPIPE instead. So was a `cat`, also when the last name was a plain file.

**2. In a backlog that straddles `--max-age`, the first finishers are placed last.**
- Input: the finish clock is a steady 23:59:57 slow, as when it has yesterday's date. Bib 1 finishes 4 s before bib 2, and the reader then sends one line for each, oldest first.

      marathon run race start finish & sleep 1
      a="$(date -u +%FT%T.%3NZ -d '-86397 sec') 1"; sleep 4
      b="$(date -u +%FT%T.%3NZ -d '-86397 sec') 2"
      printf '%s\n' "$a" "$b" > finish
      kill $!; wait; marathon finish race; cat race/results.csv

- Right answer: bib 1 first. README.md, even as the last review narrowed it, says that a bad clock's finisher is never placed ahead of an earlier one "if its error is steady and its reader sends one line for each runner, oldest first, even if some of its readings were believed".
- What it did: bib 2 is first, with no note, and bib 1 is second, noted `finish clock_behind`. Correcting the clock mends that.
- It also happens with a right clock, whose backlog is uploaded the next day. Two runners had starts from 27 hours ago, and their finishes were 24:50 and 23:00 old. The 4:00 runner was first, and the 2:10 runner second, in 27:00. Then there's no error to correct, and the backlog has to be sent again under a larger `--max-age`.

**3. Two runs of one pipe each drop a dead start or finish from the course.**
- Input: the start's reader sends nothing all day. Afterward the timekeeper runs `start` alone for its backlog, gets nothing, and then runs `half` alone.

      marathon run race start half finish & sleep 1
      echo "$(date -u +%FT%TZ -d '-65 min') 1" > half; echo "$(date -u +%FT%TZ) 1" > finish
      kill $!; wait
      for pipe in start half; do marathon run race $pipe & sleep 1; kill $!; wait; done
      marathon finish race; cat race/results.csv

- Right answer: an empty start and no elapsed time, as before those two runs. README.md says that restarts which leave out pipes don't change the results. NOTES.md's rule for a mistyped name can be read to allow this, but no name was mistyped, and no later run had three pipes.
- What it did: the start's column is gone, and bib 1's elapsed time is 1:05:00.000, with no note or warning. With a dead finish, and runs of `finish` and then `half`, a runner who was last seen at half is placed first. Another run that names every pipe brings the column back.

### More gaps for the owner to decide
Each follows from a rule in README.md or NOTES.md, and was seen in the built program.
- **On a course with laps, a missed mat can win the race.** README.md allows for crossing a mat twice. With `half` on the second lap, a 4:00 runner who missed it was timed by the first lap, and beat a 2:10 runner, with no note.
- **A second `finish` forgets the gun.** It replaced the right results with ones that a five-minute warm-up won, and printed the same line. README.md has the timekeeper run `finish` again after a correction.
- **A bad start clock lets a warm-up across the finish win, without `--gun`.** The winner's row showed a finish before its start, though the runner also had a later finish. NOTES.md's rule that a time isn't before one at an earlier checkpoint doesn't give this exception.
- **A mat that's seconds fast can take the winner's place away.** A 42k time that was 10 s after the runner's finish made the finish `out_of_order`, and the next runner was first. There was no warning.
- **Naming two pipes in the wrong order for an upload moves the finish.** After `start half finish`, `run race finish half` left the finisher with no place, and no warning.
- **A reader's message can be taken for a runner.** `ERROR bad checksum: TIME 1043` and `# TIME 5` were both announced and placed. Their first words became `cut_off` scraps.
- **A bad clock's heartbeats get no warning.** Ones that were an hour fast or slow left no trace, so the timekeeper only learns of it from the first runner.
- **Two writers at once on a pipe lose readings.** Two backlogs of 30,000 lines, each sent by `cat`, left 23 bibs out of the feed and the late file, with torn lines in scraps. One torn line was taken for a reading from the year 0127.

### Also tried, with no bug found
- The pipes' folder removed or swapped during a run, a pipe's link retargeted, removed or left dangling, pipes inside the race's folder, and `.` as the folder.
- Floods of zeros, random bytes, blank lines, junk and heartbeats. Another pipe's reading was announced on time in each. The feed, late and scraps piped back in made no false reading.
- 215,000 reconnections with 20 pipes open. Memory and open files stayed level.
- 24 stops under a busy writer. None lost a line at about 700 a second. At full speed, 7 of 18 lost up to four writes, which NOTES.md allows.
- A journal that reaches the limit on file size, and five copies of a journal made during a run. Each recovered to an unbroken beginning of the feed.
- Standard error closed or sent to a file, spans from a microsecond to thousands of years, times that differ by microseconds, and near misses of a time or a bib.
- A pipe given as `<(command)` is read, but is named `63`, and the merger uses a whole core once the command has ended. README.md only offers named pipes.
