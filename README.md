# Marathon checkpoint merger
Reads each checkpoint's named pipe, journals the readings, and merges them into one feed in time order. Readings that can't go in the feed go in a late file with the reason, and both count in the final results.

## Running it
Build it with `stet release -o out/marathon`. Name a folder for the race, and then the pipes in course order. Missing pipes are created, and a checkpoint has its pipe's name.

    out/marathon run race start half finish --wait 2s &
    sleep 1
    echo "$(date -u +%FT%T.%3NZ) 1042" > start
    sleep 3
    echo "$(date -u +%FT%T.%3NZ -d '-1 minute') 77" > half
    echo "$(date -u +%FT%T.%3NZ) 1042" > finish
    kill $!; wait
    out/marathon finish race
    cat race/feed race/late race/results.csv

The announcer follows the feed with `tail -F race/feed`. Ctrl-C or SIGTERM stops the merger, and after a stop or a crash the same command carries on. `finish` publishes the readings that are still held, up to the present moment, and saves the results.

A reader writes a line of `TIME BIB` for each runner, with the time in RFC 3339. A line with only the time is a heartbeat, which saves the feed from waiting for a checkpoint that has no runners.

| File | What it has |
|-|-|
| feed | `TIME CHECKPOINT BIB #NUMBER`. Readings are numbered as they're journaled |
| late | The same, and then `too_late`, `clock_ahead`, `clock_behind` or `still_ahead`, and when it was received |
| scraps | Lines that were `cut_off`, `unreadable` or `too_long`, to be made out by hand |
| results.csv | Each runner's place, elapsed time and time at each checkpoint, with notes on any late reading that was used |
| journal | The record that the others are rebuilt from. It's the one to back up |

| Option | Default | What it sets |
|-|-|-|
| `--wait` | 10s | How long a reading is held for a quiet checkpoint |
| `--max-lag` | 1m | How much longer it's held for one that's sending, but is behind |
| `--max-ahead` | 1m | How far a time may be ahead of this machine's clock before it counts as a bad clock's |
| `--max-age` | 24h | How far it may be behind. Raise it to replay an old race |

**Set this machine's clock before the race,** since the checkpoints' clocks are judged by it. NOTES.md has the finer rules.

## What's proved
- In memory, each reading is either returned as late or held, and a held one is given to the feed once, with none lost.
- No reading is given to the feed after one with a later time.
- A running merger only moves the feed past a checkpoint to times that are a whole wait ago, whatever the others send. So no other clock can make a reading late if it's in order and is read within the wait.
- A time beyond `--max-ahead` or `--max-age` is never held for the feed, and has no effect on when anything is published.
- A running merger writes a batch's lines only after that batch has been synced to the journal.

## What's only tested
- That the files have each reading exactly once after a crash: with simulated kills, power cuts and disk faults, and with real kills among several writers.
- That held readings come out when their wait is up, and not before.
- That a flood can't starve the other pipes or quickly fill the disk.
- Reading and writing lines, torn lines, reopened and replaced pipes, and the results.

On a 4-core machine, a whole race of 60,000 runners and 20 checkpoints, dumped at once, was journaled in under a second and took 280 MB of memory.
