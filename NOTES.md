# Notes

## Open questions
None.

## Rules that must always hold
1. Every journaled reading is in the feed or the late file exactly once, even after a crash. A file that's put back has the same lines, in the same order.
2. The announcer never sees time run backward.
3. A reading is held until the other checkpoints have passed its time or the wait is up, and no checkpoint can hold it forever.
4. One checkpoint's clock can't make the others' readings late, whether it's wildly wrong or was corrected by mistake. If its times look believable, that only covers readings which are in order and are read within the wait.
5. Every pipe keeps being read, however another checkpoint floods its own, and whether or not anyone reads the warnings.
6. A writer that vanishes mid-line never produces a false reading, or costs the next writer a true one, if that one begins with a whole line.
7. A start that's refused for its pipes' names costs no reading.
8. With `--once-within`, the announcer is never given a bib again at one checkpoint within SPAN, and every other reading whose turn comes is announced.
9. A confirmed correction survives a crash, and no correction changes, repeats or removes a line of the feed or the late file.
10. Every runner who was read has a row in the results, even if the readings came late or were before the gun.
11. Each runner keeps believed times at as many checkpoints as can be in order. With a gun time, no time or place comes from before it.
12. Nobody's time or place depends on `--once-within`, on whether a line was sent again under the same options, or on whether a correction was given before or after the readings that it covers.

## Other rules
**The feed**
- Readings with the same time go in the order that they arrived. A reading is too late only if it's before the feed's last one.
- A checkpoint has passed a time once it has sent that time or a later one, since its latest correction.
- A reading's wait starts when it arrives, or at its own time if that's later. It's cut short only when a later reading's wait is up. A restart begins the waits again.
- A run with only one pipe holds a reading until this machine's clock has reached it, since there's no other checkpoint to hold a fast clock back.
- A checkpoint is quiet if it has sent nothing that the feed could use for a whole wait.
- This machine's clock is the right one. If it's wrong, readings go to the late file as clock faults, and none is lost. A reading is judged by the options of the run that received it: once for the feed, and again for the results if a correction has changed its time.
- A clock that's slow by less than `--max-age` looks like a backlog. It can delay the feed by `--max-lag`, and its readings then count as `too_late`, at the times that it gave. So a finish in the wrong time zone may leave nobody with a place, until it's corrected.
- A line that's sent twice is two readings in the feed and the late file.
- `finish` doesn't wait for any checkpoint, and never takes the feed past this machine's clock. A held reading whose time hasn't come goes to the late file as `still_ahead`, and counts in the results at the time that it gave.

**Repeats**
- A reading is a repeat if, when its turn comes, the feed has that bib at that checkpoint at the same time or at most SPAN earlier. That goes by the times that the feed shows, whichever run wrote them and whatever has been corrected since.
- The SPAN is that of the run in which the turn comes, even if an earlier run received the reading. `finish` uses the latest run's, or none if that had none. A run counts once it has said that it's started.
- A repeat goes to the late file as `repeat`, with no warning. In the results it counts as it would have in the feed, with no note.
- A repeat is held like any reading, and shows that its checkpoint is sending and how far it has got. It doesn't move the feed, so it makes no other reading too late.
- A reading that's too late, is from a bad clock or is `still_ahead` never has a turn. It keeps that reason even if it was sent before, and makes no other a repeat.

**Corrections**
- A reading or a heartbeat is corrected before any other rule judges it, so a time in these notes is a corrected one.
- Every correction is listed as it was given, and makes its checkpoint's earlier times stop counting as passed, even if it repeats the last. It doesn't change whether the checkpoint is quiet, or any held reading's wait.
- Any checkpoint that a run has named can be corrected, even if the present run leaves it out.
- A mistaken correction can make an old backlog look current. That's published when its wait is up, so another checkpoint that's further behind than `--wait` and `--max-lag` can be too late for the feed.
- A negative SPAN is a bad command line. A `--from` beyond the race's next number also exits with 2, and changes nothing.
- A correction publishes nothing. With no merger running, it opens the race as a start does, so it copies the journal, and is refused if a start would be.
- A start or `finish` waits up to ten seconds for a `correct` or `corrections` that has the journal open. Those two wait as long for `finish`, and for each other.
- A `correct` that gives up or is killed takes its request back, unless the merger had already begun on it. `corrections` shows which.
- While they wait for a merger, the race's folder has files named `.request` and `.answer`. Any that a kill leaves behind are ignored.

**The pipes**
- A line without its newline is never a reading.
- A pipe may only have one writer at a time.
- A line of over 1,024 bytes is a scrap, and only that much of it is kept. As with any line, a whole reading at its end counts, since it's taken for the next writer's.
- Nothing else may read the pipes. A merger for another folder, such as a rehearsal's that was left running, would take some of the readings.
- A checkpoint may send 500,000 lines at once, and 2,000 a second after that. Beyond that its writer is made to wait, and nothing is dropped.
- A pipe that's removed or replaced is picked up within about a second, once the old one has been emptied. A line that was unfinished there is a scrap. A name that leads to another checkpoint's pipe isn't followed, and gets a warning.
- A start checks every name, and creates the missing pipes, before it opens any. So one that's refused for a bad path, a plain file or a pipe named twice leaves waiting writers waiting.
- A start that then can't open a pipe, as for its permissions or the limit on open files, gives the writers that it let in a quarter of a second. It journals what they sent as a stop does, if the disk allows, and leaves it held. It doesn't count as a run for the course or for `--once-within`, so a checkpoint that only it named has no column until a run names it.
- A stop reads what's in each pipe, up to 2 MB, and closes it at once, so that a writer finds no reader. A pipe gives its writer no receipt, so a line that's written in the instant between the two can be lost, and so can whatever a crash finds unjournaled.

**The files**
- One merger uses a race's folder at a time, and `finish` needs it stopped.
- A failing disk ends the merger with exit code 1. A bad command line is 2, and a stop by signal is 0.
- Each start, and `finish`, replaces the journal with a copy, so the disk needs room for one.
- If a stop or `finish` fails or is killed during its last sync, it leaves a file named `syncing`. The next start then replaces feed, late and scraps with copies, and `tail -F` shows them again from the top.
- If feed, late or scraps is removed, replaced or changed in length during a run, there's a warning, and within two seconds its name holds its own lines again. It's a new file, so `tail -F` shows it again from the top, and what was saved there is lost.
- If one can't be put back, as when a folder with files in it has its name, the merger warns once, carries on and keeps trying. A stop that still can't put it back exits with 1.
- While a race is open, the disk needs room for a spare copy of feed, late and scraps.
- Other edits to feed, late or scraps are overwritten at the next start. If one then has more than the journal accounts for, or the journal is damaged before its last batch, the merger refuses to start.
- Anything unreadable after the journal's last good batch is moved to a file named `journal.unread-…`, with a warning. After a crash, that's a batch that was never journaled. Otherwise it's damage, and its readings are missing from the results.

**Warnings**
- While standard error is paused or full, a running merger keeps up to 1 MB of warnings for it, and drops any more. If its reader has gone, they're all dropped.
- A stop waits up to a second for them to be read, and then exits as usual. The message of a failure that ends the merger does wait to be read, once the pipes are closed.

**The results**
- The last checkpoint is the finish. Places go by the order of finishing, and a tie shares a place. A missed checkpoint leaves an empty cell, and doesn't cost the place.
- A runner keeps believed times at as many checkpoints as can be in order, whether they were in the feed or too late for it. Among equal choices, going along the course, a time is preferred to an empty cell, and then the earliest time. A checkpoint that's left out is noted `CHECKPOINT out_of_order TIME`, with its latest time.
- A copy mends a line only if the copy is believed, and the limit that the first broke was larger in its run than for every earlier copy. It then counts in place of the first. Each is judged with the correction that covers its own number.
- A journal from before corrections doesn't have its runs' options, so they're taken for the defaults. A line that was mended there by `--max-age` stays mended, but one that was mended by `--max-ahead` has to be sent again.
- With `--gun`, a reading from before the gun gives no time or place, and puts no other out of order. One at exactly the gun counts. A bad clock's reading is judged by the time that it counts at, and not by its stamp.
- With `--gun`, a reading whose time is at or after the gun is believed in the results however old it was. One that's stamped before the gun and beyond `--max-age` is still a bad clock's, so a warm-up in an old backlog can fill an empty cell.
- If all of a runner's readings at a checkpoint are before the gun, it's a missed checkpoint, and the notes say `CHECKPOINT before_gun TIME`, with the latest of them.
- A gun time that can't be read, or is later than this machine's clock, is a bad command line, and nothing is changed.
- A bad clock's reading only fills a cell that the believed ones left empty, and not with a time before the runner's believed one at an earlier checkpoint. It counts at the time that it was received, or at the latest believed time that its checkpoint had sent by then, if that's later. That can cost the runner places, and give them to runners who were timed by a good clock.
- A bad clock's readings that were received together are placed in the order of that clock's times. If a runner has several among them, the last counts. That's fair among them if the reader sends one line for each runner, oldest first, and its clock isn't set back within one backlog. But their times are too late, and a warm-up across the finish that's received after the start counts as a finish, so check each row that has such a note against the late file.
- The part of a fast clock's backlog that's older than its error looks believable, and counts at its wrong times, with no note, until the clock is corrected.
- Only a reading that's used is noted as `corrected`. The time in a `before_gun` or `out_of_order` note is the corrected one.
- The latest run gives the order of the course. A checkpoint that it left out stays after the one that it used to follow.
- A checkpoint that has no readings is taken for a mistyped name, and dropped from the course, if a run after the last that named it has at least as many pipes as every run that named it. So a name that's mistyped again in a smaller run is back in the course until the next full one.
