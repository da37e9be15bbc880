# Reviews

## 2027-01-06, at 04d39b5
Two bugs, both in the places that are given while the finish clock is wrong and hasn't been corrected. Each happens with and without `--once-within 5s`.

### Bugs
**1. A reader with a fast clock sends its lines again, and the winner loses first place.**
- Input: the finish clock is a steady 70 s fast. Bib 1 finishes, and bib 2 finishes 8 s later. The reader then reconnects, and sends the same two lines again, oldest first.

      marathon run race start finish & sleep 1
      a="$(date -u +%FT%T.%3NZ -d '+70 sec') 1"; echo "$a" > finish; sleep 8
      b="$(date -u +%FT%T.%3NZ -d '+70 sec') 2"; echo "$b" > finish; sleep 4
      printf '%s\n' "$a" "$b" > finish
      kill $!; wait; marathon finish race; cat race/results.csv

- Right answer: bib 1 first and bib 2 second, as the program says if the lines aren't sent again. Bib 1 was first by both its stamp and its arrival. README.md, at 04d39b5, says that a bad clock's finisher is never placed ahead of an earlier one "if its error is steady and its reader sends oldest first, even if some of its readings were believed". The ticket "Announce each crossing once" says that a reader that reconnects sends its lines again.
- What it did: bib 2 is first, at the time that it was received. Bib 1 is second, 62 s behind it.

**2. In a bad clock's backlog, a chip that's read several times is placed by its last read.**
- Input: the finish clock has been reset to 1970. Bib 1 reaches the mat 0.4 s before bib 2, each is read twice, and the lines come in one write.

      marathon run race start finish & sleep 1
      printf '1970-01-01T02:00:00.%s\n' '000Z 1' '400Z 2' '500Z 2' '600Z 1' > backlog
      cat backlog > finish
      kill $!; wait; marathon finish race; cat race/results.csv

- Right answer: bib 1 first, by the same promise in README.md. NOTES.md does say that a runner's last reading counts here, but also that this is fair if the reader sends oldest first and its clock isn't set back, and both hold. The same ticket says that a mat reads a chip several times in one crossing, so any close finish can be affected.
- What it did: bib 2 is first and bib 1 second, both noted `finish clock_behind`.

### Gaps for the owner to decide
Each follows from a rule in README.md or NOTES.md, and was seen in the built program.
- **A missed start mat can cost a place.** A runner was read at half and finish, and then walked across the start mat. Both good times became `out_of_order`, and the runner had no place.
- **A bad clock's warm-up can win, even with `--gun`.** The finish was an hour fast, and sent bib 1's warm-up after the gun, then bib 2's finish, and then bib 1's. Bib 1 was first.
- **`correct --from N` also moves good lines that are sent again.** After `--fast 8s --from 3`, the reader resent its correct reading #2. That runner's result became 8 s faster, and the crossing was announced twice despite `--once-within 5s`.
- **A stray word on the command line becomes the finish.** After `run race start finish 5s`, and then the right `run race start finish`, nobody had a place, and there was no warning. It took `run race start 5s finish` to mend it.
- **So does a new checkpoint in a partial run,** even if it isn't alone there. After `start half finish`, either `run race 10k` or `run race start 10k` left nobody with a place.
- **A fast clock's backlog can make another's late, despite rule 4.** With `--wait 1s`, a start that was an hour fast sent an hour-old reading. Two seconds later, the finish's ten-minute-old reading was `too_late`, and the runner had no place. With a right clock at the start, it was announced and placed.
- **Two fast clocks can make the next run's readings late.** A run read only two pipes, both 50 s fast. In the next run, a third checkpoint's prompt reading was `too_late`.
- **A large race's resends can count as a flood.** A finish sent 60,000 runners, read four times each, and soon resent them all twice. Its writer was held for 96 s, and the live finisher behind those lines was `too_late`.
- **A second merger on the same pipes takes readings with no warning.** A rehearsal's took 53 of 100.
- **A torn bib can be announced.** One writer left `TIME 10`, and the next began with a newline. Bib 10 was in the feed and the results.

### Also tried, with no bug found
- 40 random races of four runs each on real pipes, with ties, lines out of order, changing spans, stops and kills. Every reading came out once, the feed was in order, and the repeats and the results' times matched a separate model.
- 4.8 million readings on 20 pipes, then a correction, a kill and `finish`. The counts were right.
- Odd lines: CR, tabs, a byte-order mark, NUL, a leap second, nanoseconds, the years 0000 and 9999, and the largest bib. Corrections of thousands of years, and undoing them. A hang-up under `nohup`.
- The journal removed, replaced or cut during a run, and the folder moved. The merger exits with 1 at its next write. A feed that's cut between runs is repaired, and a journal that has lost published readings is refused.
- A folder, journal or feed that's reached through a link. One that leads out of the race's folder is refused. `finish` does follow a results.csv that's linked to the journal, and writes over it, but no real user would make that link.
