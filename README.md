# sessions

A batch program for Linux that turns playback heartbeats into hourly files of viewing sessions. Unfinished sessions go into a checkpoint, so you can kill a run at any moment, run it again, and get the same files.

## Running it

Build it with `stet build -o tmp/sessions`, and put that on your PATH. Then:

    mkdir inbox
    cat > inbox/0001.jsonl <<'END'
    {"viewer":"ann","title":"dune","at":"2027-01-06T10:00:00Z","position_ms":0,"state":"playing"}
    {"viewer":"ann","title":"dune","at":"2027-01-06T10:00:10Z","position_ms":10000,"state":"paused"}
    {"viewer":"ann","title":"dune","at":"2027-01-06T10:00:40Z","position_ms":10000,"state":"playing"}
    {"viewer":"ann","title":"dune","at":"2027-01-06T10:00:41Z","position_ms":90000,"state":"playing"}
    {"viewer":"ann","title":"dune","at":"2027-01-06T10:00:51Z","position_ms":100000,"state":"playing"}
    END
    sessions run inbox viewing --until 2027-01-06T12:00:00Z
    cat viewing/hours/2027-01-06T10.jsonl
    sessions status viewing

The hour has one line:

    {"viewer":"ann","title":"dune","start":"2027-01-06T10:00:00.000Z","end":"2027-01-06T10:00:51.000Z","heartbeats":5,"watched_ms":20000,"paused_ms":30000,"seeking_ms":1000,"seeks":1,"seen_ms":20000,"seen":[[0,10000],[90000,100000]]}

`watched_ms`, `paused_ms` and `seeking_ms` add up to the session's length. `seen` lists the parts of the title that were played, and `seen_ms` is their total, so a replayed scene counts once there.

`run` reads the inbox's new `*.jsonl` files in the order of their names, and prints its counts. Run it whenever files have arrived. While heartbeats keep coming it needs no `--until`, since later ones close the earlier hours.

| Option | Default | Meaning |
|-|-|-|
| `--silence` | 30m | A session ends after this long with no heartbeat from its viewer for its title. |
| `--lateness` | 5m | How far behind the present a heartbeat may arrive. |
| `--quorum` | 3 | The present is the furthest time that this many different viewers in a row have all reached. So a wrong clock doesn't move it, and nor does a lone viewer. |
| `--until TIME` | | Your promise that the inbox has every heartbeat from before TIME. Use it at the end of the data, or in a quiet spell. It can't be taken back. |
| `--checkpoint-every LINES` | 100000, or more for a large checkpoint | How much work a kill can undo. |
| `--abandon NAME` | | Gives up on the rest of a file that a run stopped partway through, and that has since been lost. |

An output folder keeps the first three from its first run.

| In the output folder | What it has |
|-|-|
| `hours/YYYY-MM-DDTHH.jsonl` | The sessions that ended in that UTC hour. It appears once the silence and the lateness have passed after the hour's end. |
| `late/NAME` | The heartbeats of the input file NAME that came too late, as they were written. |
| `rejected/NAME` | Its lines that aren't heartbeats, with their numbers and the reasons. |
| `work/` | The checkpoint, and the files that are still growing. Leave it alone. |

Each published file appears whole and read-only, and you may move it away. An hour with no sessions has no file, so ask `status`, whose `published_before` says how far the hours are out.

The exit code is 0 on success, even with late or rejected lines, 1 for a failure and 2 for a wrong command line. It's 3 if the run stopped at a file that's still open for writing. Linux tells that only to the file's owner and root, so senders should write under another name and then rename.

## What counts as watching

Players should send a heartbeat every few seconds, and whenever they pause, resume or seek. Between two heartbeats, the position may drift from the clock by a tenth of the time, up to a second.

| The earlier one was | and the position | so the time was |
|-|-|-|
| playing | kept up with the clock | watched |
| playing | went forward, but fell behind by up to a minute | watched as far as it got, and otherwise paused |
| playing | didn't move | paused |
| paused | stayed within the drift | paused |
| either | did anything else | seeking |

## How sure it is

**Proved**
- Each millisecond of a session is counted exactly once, as watched, paused or seeking.
- A step that goes backward, starts paused, or outruns the clock by more than the drift adds nothing to what was watched or seen. Merging the seen parts keeps just the same milliseconds, each once.
- A heartbeat that has already been accepted and is still waiting changes no session if it comes again, and nor does a late one. As waiting heartbeats are joined into sessions, their number is kept.
- A heartbeat continues its session exactly when it comes before the silence is up, and no session is closed sooner than that.
- With a quorum above 1, a heartbeat moves the present only as far as another viewer has also reported. The machine's date is never read.
- An hour that's complete has no open session or waiting heartbeat in it, stays complete as sessions are closed, and gets no more lines from them. A file is published only after a checkpoint in which it's complete has been saved.
- A checkpoint decodes to what was encoded, apart from the order of its entries.

**Only tested**
- That a restart gives the same files, and so never splits a session or changes a published hour. A simulated run is killed at each of its file operations, and also meets power cuts, a failing disk and a second run. test/kills.py kills the real program on 600,000 heartbeats.
- Reading heartbeats, their order, writing sessions out, and which file each line goes to. src/model.tests compares the whole program with a slow model.

**Checked on every run:** the checksums of the checkpoint, of each file before it's published, and of an input that's resumed. The rename that publishes a file refuses to replace one.

On a four-core machine, 12 million heartbeats (1.3 GB) took 10 to 14 seconds and about 125 MB. Memory grows with the open sessions and the heartbeats that are waiting out the lateness.
