# sessions

`sessions` is a batch program for Linux that turns playback heartbeats into viewing sessions. A heartbeat says where a viewer was in a title at one moment. The program joins them up, tells watching from pausing and seeking, and publishes a file of finished sessions for each hour. Unfinished sessions go into a checkpoint, so you can kill a run at any moment, run it again, and get the same files.

## An example

Build the program, give it a folder of heartbeats (the *inbox*), and name an output folder:

    stet build -o tmp/sessions
    cd tmp && PATH="$PWD:$PATH"
    mkdir inbox
    cat > inbox/0001.jsonl <<'END'
    {"viewer":"ann","title":"dune","at":"2027-01-06T10:00:00Z","position_ms":0,"state":"playing"}
    {"viewer":"ann","title":"dune","at":"2027-01-06T10:00:10Z","position_ms":10000,"state":"paused"}
    {"viewer":"ann","title":"dune","at":"2027-01-06T10:00:40Z","position_ms":10000,"state":"playing"}
    {"viewer":"ann","title":"dune","at":"2027-01-06T10:00:41Z","position_ms":90000,"state":"playing"}
    {"viewer":"ann","title":"dune","at":"2027-01-06T10:00:51Z","position_ms":100000,"state":"playing"}
    END
    sessions run inbox viewing --until 2027-01-06T12:00:00Z
    cat viewing/hours/2027-01-06T10.jsonl

`--until` says that nothing more will come from before noon. The run prints its counts, and the hour has one session:

    {"lines":5,"accepted":5,"duplicates":0,"late":0,"rejected":0,"closed_sessions":1}
    {"viewer":"ann","title":"dune","start":"2027-01-06T10:00:00.000Z","end":"2027-01-06T10:00:51.000Z","heartbeats":5,"watched_ms":20000,"paused_ms":30000,"seeking_ms":1000,"seeks":1,"seen_ms":20000,"seen":[[0,10000],[90000,100000]]}

`watched_ms`, `paused_ms` and `seeking_ms` add up to the session's length. `seen` lists the parts of the title that were played, and `seen_ms` is their total, so a replayed scene counts once there.

## Heartbeats

Each line of an input is a JSON object of at most 16,384 bytes. Any other line is rejected, unless it's blank.

| Field | Value |
|-|-|
| `viewer`, `title` | Text that isn't empty. A session belongs to one viewer and one title. |
| `at` | An RFC 3339 time. |
| `position_ms` | How far into the title the player is, as a whole number from 0. |
| `state` | `"playing"` or `"paused"`. |
| `speed_percent` | A whole number from 25 to 400, so 150 means 1.5x. If it's missing or null, it's 100. |

Players should send a heartbeat every few seconds, and whenever they pause, resume, seek or change speed. Between two heartbeats, the position may drift from the clock by a tenth of the time, up to a second.

| The earlier one was | and the position | so the time was |
|-|-|-|
| playing | kept up with the clock | watched |
| playing | went forward, but fell behind by up to a minute | watched as far as it got, and otherwise paused |
| playing | didn't move | paused |
| paused | stayed within the drift | paused |
| either | did anything else | seeking |

A move forward while playing is judged at the earlier heartbeat's speed. So ten seconds at 2x give `"watched_ms":10000` and `"seen_ms":20000`.

## Running it

`sessions run INBOX OUT` reads the inbox's new `*.jsonl` files, and you can run it whenever some have arrived. It reads them in the byte order of their names, so numbers need leading zeros: `10.jsonl` comes before `2.jsonl`. A sender should write each file under another name, and then rename it.

The program tells the time from the heartbeats, and never from the machine's clock. The *present* is the furthest time that a *quorum* of different viewers in a row have all reached. The *cutoff* trails the present by the *lateness*, and a heartbeat from before the cutoff is *late*, and joins no session. An hour is published once the cutoff is past its end by the *silence* that ends a session.

| Option | Default | Meaning |
|-|-|-|
| `--silence` | 30m | A session ends after this long without a heartbeat. |
| `--lateness` | 5m | The cutoff is this far behind the present. |
| `--quorum` | 3 | It takes this many viewers to move the present. |
| `--horizon` | 24h | A heartbeat that's further ahead of the present is accepted, but has no part in a quorum. |
| `--until TIME` | | You promise that the inbox has every heartbeat from before TIME, and the cutoff moves up to it for good. Use it at the end of the data, or in a quiet spell. |
| `--checkpoint-every LINES` | 100000, or more for a large checkpoint | A kill can undo this much work. |
| `--abandon NAME` | | The run skips the rest of a lost file that an earlier run stopped partway through. |

An output folder keeps the first four from its first run. It has these folders:

| Folder | Contents |
|-|-|
| `hours/` | `YYYY-MM-DDTHH.jsonl` has the sessions that ended in that UTC hour. An hour with none has no file. |
| `late/` | Each file has the late heartbeats of the input of that name, as they were written. |
| `rejected/` | Each file has that input's rejected lines, with their numbers and the reasons. |
| `work/` | This has the checkpoint and the files that are still growing. Leave it alone. |

A published file appears whole and read-only, and you may move it away. `sessions status OUT` gives the cutoff as `late_before`, and says in `published_before` how far the hours are out.

The exit code is 0 for success, even with late or rejected lines, 1 for a failure, and 2 for a wrong command line. It's 3 if the run stopped at a file that's still open for writing, and so didn't apply `--until` or `--retire`. A run that can't print its counts exits 101, with its work saved.

## Several sources

If several collectors' files cover the same minutes, give each a folder in the inbox, and begin a new output folder with `--sources east,west`. Later runs needn't name them again, but may add more. An input is then known as `east/1.jsonl`.

Each source has its own cutoff, which alone decides which of its heartbeats are late. The earliest of these is the output folder's cutoff, which closes sessions and publishes hours. Sessions are joined across sources, and a heartbeat that several send counts once. A run refuses a heartbeat file at the top of the inbox, or a folder there that's neither hidden nor a source. A folder inside a source's folder is ignored.

So a source that has stopped holds back every hour. In `status`, it's the one with the earliest `late_before`, or null, that isn't retired. You have three choices:
- **Wait for it.** Nothing is lost, but the others' heartbeats wait too, at about 200 MB of memory for each million.
- **Skip its gap** by `--until`, with a time no later than the others' `late_before`. Whatever any source then sends from before that time is late.
- **Retire it** by `--retire west`. Its files in the inbox are read first, and all that it sends afterward is late, for good.

## When something goes wrong

**A collector hangs with a file open.** Every run exits 3, so neither `--until` nor `--retire` gets past it. Rename that file so that it doesn't end in `.jsonl`.

**The data has a gap that's longer than the horizon.** All later heartbeats are beyond the horizon, so runs warn of them and no more hours come out. Pass `--until` with a time near the end of the data that's waiting. The time when the data resumed won't do, once more than a horizon of data has come since.

**Clocks are wrong.** A quorum of wrong clocks is believed if it's within the horizon. So three clocks in the wrong time zone can make most heartbeats late, and `--horizon 1h` prevented that for clocks nine hours ahead. The first quorum is believed whatever it says, unless an earlier run's `--until` has set a cutoff. Only a new output folder undoes a cutoff that's too far ahead.

**An input has changed since it was read.** Runs fail until it's removed or renamed. A renamed file is read from its start, so if it had grown, heartbeats that were already counted can end up in `late/`.

**A file in `work/` is damaged.** Runs exit 1 and name it, even if you remove it, until you put its right contents back or give it up. To remake it, repeat the folder's history in a new inbox and output folder, and copy the file of that name over the damaged one. The program doesn't record that history, so keep your inputs and a log of each run. You'll need:
- every input since the first run, in the order that runs read them, with an abandoned one cut after the last line that was read;
- the same first four options, and each `--until`, added source and `--retire` after the same files as before;
- the same build, for any inputs that were read by a build from before there were speeds.

As a last resort, `--give-up hours/2027-01-06T10.jsonl` loses a file that has been reported as damaged, and still is. It's removed from `work/` and never published, and `status` lists it in `given_up`. All counts and other files are as if there had been no damage.

## What's proved and what's tested

`stet prove --thorough` checks the proofs, and `stet test --thorough --scripts` runs the tests. NOTES.md has the rules that they check, and the finer points of behavior.

These are **proved** of the heartbeats, settings and sources that the program is handed, provided that it doesn't crash or hang:
- The same heartbeats and options in the same order make the same sessions, whenever checkpoints are saved and read back.
- Each millisecond of a session is counted once, just as the table under "Heartbeats" says. A heartbeat is joined only once, however often it's sent.
- A session ends after enough silence, and only then. It's filed once, under the hour of its end, and a complete hour gets no more sessions.
- Every line that's read is counted once, unless it's blank. The output lines that are on hand at a checkpoint reach the disk before it's saved, unless their file was given up. No file is published until that checkpoint is saved.
- Heartbeats move a cutoff just as far as a quorum allows. Once there is a cutoff, no line moves it by more than the horizon.
- A heartbeat is late just when it's before its own source's cutoff, or that source is retired. It doesn't matter which of two sources' heartbeats is read first.
- `published_before` never passes an hour that the checkpoint lists as unpublished. A file is given up only if you named it, it was reported, and it has just failed its check.
- A run changes files only through the output folder that it opened.

Everything else is **only tested**, including these:
- Options take effect as you typed them, and inputs are found in order, parsed and refused as described. Output files get the right names, and no line is dropped while it waits for a checkpoint.
- A restart gives the same files, so a published file is whole and never changes. Simulated runs are killed at each file operation, and meet power cuts, failing disks and each other. The real program is killed too, but power cuts are only simulated.
- Whole runs agree with a slow model, however their sources interleave.
- A damaged file is named until it's mended or given up, and one that's given up is never published.
- Other output folders are left alone, older builds' checkpoints open, and a longer backlog takes no more memory.

Every run also checks the checksums of the checkpoint, of each file that it publishes, and of an input that it resumes.
