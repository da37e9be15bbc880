# Notes

## Open questions
None.

## Rules that must always hold
1. Every journaled reading is in the feed or the late file exactly once, even after a crash. A file that's put back has the same lines, in the same order.
2. The announcer never sees time run backward.
3. A reading is held until the other checkpoints have passed its time or the wait is up, and no checkpoint can hold it forever.
4. One checkpoint's clock can't make the others' readings late, whether it's wildly wrong or was corrected by mistake. If its times look believable, that only covers readings which are in order and are read within the wait.
5. Every pipe keeps being read, however another checkpoint floods its own, and whether or not anyone reads the warnings.
6. A writer that vanishes mid-line never produces a false reading, or costs the next writer a true one, if that one begins with a whole line.
7. A start that's refused for its pipes' names costs no reading.
8. With `--once-within`, the announcer is never given a bib again at one checkpoint within SPAN, and every other reading whose turn comes is announced.
9. A confirmed correction survives a crash, and no correction changes, repeats or removes a line of the feed or the late file.
10. Every runner who was read has a row in the results, even if the readings came late or were before the gun.
11. Each runner keeps believed times at as many checkpoints as can be in order. With a gun time, no time or place comes from before it.
12. Nobody's time or place depends on `--once-within`, on whether a line was sent again under the same options, or on whether a correction was given before or after the readings that it covers.

## Other rules
**The feed**
- Readings with the same time go in the order that they arrived. A reading is too late only if it's before the feed's last one.
- A checkpoint has passed a time once it has sent that time or a later one, since its latest correction. It's quiet if it has sent nothing that the feed could use for a whole wait.
- A reading's wait starts when it arrives, or at its own time if that's later. It's cut short only when a later reading's wait is up. A restart begins the waits again.
- A run with only one pipe holds a reading until this machine's clock has reached it, since there's no other checkpoint to hold a fast clock back.
- A reading is judged by the options of the run that received it: once for the feed, and again for the results if a correction has changed its time.
- `finish` doesn't wait for any checkpoint, so a reading that's sent after it may be too late. A held reading whose time hasn't come goes to the late file as `still_ahead`, and counts in the results at the time that it gave.

**Repeats**
- A repeat is held like any reading, and is only judged when its turn comes, which is when it would be announced. So a reading that's late for another reason keeps that reason, and makes no other a repeat.
- That goes by the times that the feed shows, whatever has been corrected since, and by the SPAN of the run in which the turn comes, even if an earlier run received the reading. A run counts once it has said that it's started.
- A repeat shows that its checkpoint is sending.

**Corrections**
- A reading or a heartbeat is corrected before any other rule judges it, so a time in these notes, or in a note in the results, is a corrected one.
- Every correction is listed, and makes its checkpoint's earlier times stop counting as passed, even if it repeats the last. It doesn't change whether the checkpoint is quiet, or any held reading's wait.
- Any checkpoint that a run has named can be corrected, even if the present run leaves it out. Another name, a SPAN that's negative or isn't whole milliseconds, or a `--from` beyond the race's next number exits with 2, and changes nothing.
- With no merger running, a correction opens the race as a start does, so it copies the journal, and is refused if a start would be.
- A start or `finish` waits up to ten seconds for a `correct` or `corrections` that has the journal open. Those two wait as long for `finish`, and for each other.
- A `correct` that gives up or is killed takes its request back, unless the merger had already begun on it.
- While they wait for a merger, the race's folder has files named `.request` and `.answer`. Any that a kill leaves behind are ignored.

**The pipes**
- A line without its newline is never a reading. A line of over 1,024 bytes is a scrap, and only that much of it is kept. As with any line, a whole reading at its end counts, since it's taken for the next writer's.
- A pipe that's removed or replaced is picked up within about a second, once the old one has been emptied. A line that was unfinished there is a scrap. A name that leads to another checkpoint's pipe isn't followed, and gets a warning.
- A start is refused for a bad path, a plain file or a pipe that's named twice.
- A start that then can't open a pipe, as for its permissions or the limit on open files, gives the writers that it let in a quarter of a second. It journals what they sent as a stop does, if the disk allows, and leaves it held. It doesn't count as a run for the course or for `--once-within`, so a checkpoint that only it named has no column until a run names it.
- A stop reads what's in each pipe, up to 2 MB, and closes it at once, so that a writer finds no reader.

**The files**
- One merger uses a race's folder at a time, and `finish` needs it stopped.
- A failing disk ends the merger with exit code 1. A bad command line is 2, and a stop by signal is 0.
- The disk needs room for a copy of the journal, which each start and `finish` replaces it with, and for a spare copy of feed, late and scraps while the race is open.
- If a stop or `finish` fails or is killed during its last sync, it leaves a file named `syncing`. The next start then replaces feed, late and scraps with copies, and `tail -F` shows them again from the top.
- If feed, late or scraps is removed, replaced or changed in length during a run, it's put back within two seconds. It's a new file, so `tail -F` shows it again from the top, and what was saved there is lost.
- If one can't be put back, as when a folder with files in it has its name, the merger warns once, carries on and keeps trying. A stop that still can't put it back exits with 1.
- Other edits to feed, late or scraps are overwritten at the next start. If one then has more than the journal accounts for, or the journal is damaged before its last batch, the merger refuses to start.
- Anything unreadable after the journal's last good batch is moved to a file named `journal.unread-…`, with a warning. After a crash, that's a batch that was never journaled. Otherwise it's damage, and its readings are missing from the results.

**Warnings**
- While standard error is paused or full, a running merger keeps up to 1 MB of warnings for it, and drops any more. If its reader has gone, they're all dropped.
- A stop waits up to a second for them to be read, and then exits as usual. The message of a failure that ends the merger does wait to be read, once the pipes are closed.

**The results**
- Among equal choices of a runner's times, going along the course, a time is preferred to an empty cell, and then the earliest time.
- A checkpoint whose readings give the runner no time is noted `CHECKPOINT before_gun TIME` if they're all before the gun, and otherwise `CHECKPOINT out_of_order TIME`, with the latest of them.
- A reading from before the gun puts no other out of order, and one at exactly the gun counts. One that's both before the gun and beyond `--max-age` is still a bad clock's, so a warm-up in an old backlog can fill an empty cell.
- A gun time that can't be read, or is later than this machine's clock, is a bad command line, and nothing is changed.
- A copy mends a line only if the copy is believed, and the limit that the first broke was larger in its run than for every earlier copy. It then counts in place of the first. Each is judged with the correction that covers its own number.
- A journal from before corrections doesn't have its runs' options, so they're taken for the defaults. A line that was mended there by `--max-age` stays mended, but one that was mended by `--max-ahead` has to be sent again.
- A bad clock's reading doesn't fill a cell with a time before the runner's believed one at an earlier checkpoint. It counts at the latest believed time that its checkpoint had already sent, if that's later than its own arrival.
- A bad clock's readings that were received together are placed in the order of that clock's times.
- The latest run gives the order of the course. A checkpoint that it left out stays after the one that it used to follow.
- A checkpoint that has no readings is taken for a mistyped name, and dropped from the course, if a run after the last that named it has at least as many pipes as every run that named it. So a name that's mistyped again in a smaller run is back in the course until the next full one.
