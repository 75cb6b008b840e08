# sessions

A batch program for Linux that turns playback heartbeats into hourly files of viewing sessions. Unfinished sessions go into a checkpoint, so you can kill a run at any moment, run it again, and get the same files.

## Running it

Build it with `stet build -o tmp/sessions`, and put that on your PATH. Then:

    mkdir inbox
    cat > inbox/0001.jsonl <<'END'
    {"viewer":"ann","title":"dune","at":"2027-01-06T10:00:00Z","position_ms":0,"state":"playing"}
    {"viewer":"ann","title":"dune","at":"2027-01-06T10:00:10Z","position_ms":10000,"state":"paused"}
    {"viewer":"ann","title":"dune","at":"2027-01-06T10:00:40Z","position_ms":10000,"state":"playing"}
    {"viewer":"ann","title":"dune","at":"2027-01-06T10:00:41Z","position_ms":90000,"state":"playing"}
    {"viewer":"ann","title":"dune","at":"2027-01-06T10:00:51Z","position_ms":100000,"state":"playing"}
    END
    sessions run inbox viewing --until 2027-01-06T12:00:00Z
    cat viewing/hours/2027-01-06T10.jsonl
    sessions status viewing

The hour has one line:

    {"viewer":"ann","title":"dune","start":"2027-01-06T10:00:00.000Z","end":"2027-01-06T10:00:51.000Z","heartbeats":5,"watched_ms":20000,"paused_ms":30000,"seeking_ms":1000,"seeks":1,"seen_ms":20000,"seen":[[0,10000],[90000,100000]]}

`watched_ms`, `paused_ms` and `seeking_ms` add up to the session's length. `seen` lists the parts of the title that were played, and `seen_ms` is their total, so a replayed scene counts once there.

`run` reads the inbox's new `*.jsonl` files in the order of their names, and prints its counts. Run it whenever files have arrived, or while they're arriving. One that comes during a run may wait for the next, but if they come in the order of their names, no later one is read before it. While heartbeats keep coming it needs no `--until`, since later ones close the earlier hours.

| Option | Default | Meaning |
|-|-|-|
| `--silence` | 30m | A session ends after this long with no heartbeat from its viewer for its title. |
| `--lateness` | 5m | How far behind the present a heartbeat may arrive. |
| `--quorum` | 3 | The present is the furthest time that this many different viewers in a row have all reached. So one wrong clock can't run away with it, and a lone viewer doesn't move it. |
| `--horizon` | 24h | How far ahead of the present a heartbeat may be, and still have a part in a quorum. It's at least 1ms. |
| `--sources NAME,...` | | Reads these folders of the inbox, each with its own present. See "Several sources". |
| `--retire NAME` | | Your promise that the inbox has all that this source will ever send. It can't be taken back. |
| `--until TIME` | | Your promise that the inbox has every heartbeat from before TIME. Use it at the end of the data, or in a quiet spell. An hour comes out once TIME is past its end by the silence. It can't be taken back. |
| `--checkpoint-every LINES` | 100000, or more for a large checkpoint | How much work a kill can undo. A checkpoint comes sooner once about 32 MB of late and rejected lines have built up. |
| `--abandon NAME` | | Gives up on the rest of a file that a run stopped partway through, and that has since been lost. |
| `--give-up NAME` | | Gives up an output file that a run has reported as damaged. See "A damaged file". It can't be taken back. |

An output folder keeps the first four from its first run, and every source that it's given.

| In the output folder | What it has |
|-|-|
| `hours/YYYY-MM-DDTHH.jsonl` | The sessions that ended in that UTC hour. It appears once the silence and the lateness have passed after the hour's end. |
| `late/NAME` | The heartbeats of the input file NAME that came too late, as they were written. |
| `rejected/NAME` | Its lines that aren't heartbeats, with their numbers and the reasons. Any line of more than 16,384 bytes, not counting its line feed, goes here, cut to its first 1,024. |
| `work/` | The checkpoint, and the files that are still growing. Leave it alone. |

Each published file appears whole and read-only, for those whom your umask lets read it, and you may move it away. An hour with no sessions has no file, so ask `status`, whose `published_before` says how far the hours are out, and whose `given_up` lists any exceptions.

A run keeps to the output folder that it began in, or exits 1, even if that's moved, replaced or relinked meanwhile. Between runs you may copy the folder, even by `cp -al`, and each copy goes on by itself.

The exit code is 0 on success, even with late or rejected lines, 1 for a failure and 2 for a wrong command line. It's 3 if the run stopped at a file that's still open for writing. Linux tells that only to the file's owner and root, so senders should write under another name and then rename.

## Several sources

If several collectors' files cover the same minutes, give each a folder in the inbox, and begin a new output folder with

    sessions run inbox viewing --sources east,west

A name is 1 to 64 lowercase ASCII letters, digits, hyphens or underscores. Each folder is read as an inbox is, and a missing one is empty. An input is then known as `east/1.jsonl`: in messages, `status` and `--abandon`, and under `late/` and `rejected/`.

- **The output folder keeps its sources,** so later runs needn't name them. `--sources` adds any new names, which start at the folder's cutoff, and removes none. A folder that was begun without sources refuses `--sources` and `--retire`.
- **Nothing is passed over.** A run refuses a heartbeat file at the top of the inbox, or a folder there that's neither hidden nor a source. A refused run exits 1, reads no heartbeats and keeps none of its options.
- **Each source has its own cutoff** and row of viewers, which alone decide which of its heartbeats are late or beyond the horizon. The folder's cutoff, which closes sessions and publishes hours, is the earliest among the sources that aren't retired. There's none until each has one. `--until` raises them all, apart from the retired ones.
- **Sessions are joined across sources.** A heartbeat that another source has had accepted is a duplicate, unless it's late in its own, and still takes part in its own source's quorum. Ties go by the sources' names, and then by arrival, and so does the choice of speed if its copies disagree.
- **A file that's still being written** stops only its own source. The run names each one and exits 3, without applying `--until` or `--retire`.

A run always reads on in the source that's furthest behind. So when every source has files for the same hours, a longer backlog takes no more memory, unless a source's cutoff isn't moving.

### A source that has stopped

The slowest source holds back every hour. If `published_before` stops moving, look at the end of `sessions status viewing`:

    "sources":[{"name":"east","late_before":"2027-01-06T15:55:00.000Z","retired":false},{"name":"west","late_before":"2027-01-06T09:55:00.000Z","retired":false}]

The one to look into isn't retired, and has the earliest `late_before`, or null. Here that's west. It may have sent nothing, be stopped at a file that's still being written, have fewer viewers than the quorum, or be beyond its horizon. You can:

| | How | What it costs |
|-|-|-|
| Wait | Keep running. The hours come out once its files arrive. | Nothing is lost, but no later hour comes out, and all that the others send meanwhile waits in memory and in the checkpoint. `waiting_heartbeats` counts it. |
| Skip the gap | `--until 2027-01-06T15:55:00Z` | Whatever any source sends afterward from before that time is late. So choose a time no later than the others' `late_before`. If west stays silent, you have to do it again. |
| Give it up | `--retire west` | Its files that are in the inbox are read first. After that its cutoff stays put, and all that it sends is late, for good. If it comes back, add it under a new name. The last source can't be retired. |

A million waiting heartbeats take about 200 MB of memory and 50 MB of checkpoint, and add about a second to every run, even one that has nothing to read. One that several sources have sent is held once for each. Both options apply only after the inbox has been read, so that run still needs the memory for all that's waiting.

## Wrong clocks and gaps

The *cutoff* is the time before which heartbeats are late, which `status` gives as `late_before`. With sources, all of this section applies to each one. A heartbeat is *beyond the horizon* if, when it's read, it's dated more than the lateness plus the horizon past the cutoff. It's accepted and waits for its time, but it neither joins a quorum's row of viewers nor breaks it. A run says on standard error how many it accepted.

After a real gap in the data that's longer than the horizon, every heartbeat is beyond it. They all wait, in memory and in the checkpoint, and no more hours come out until you pass `--until` with the time at which the data resumes. The horizon doesn't limit `--until`.

The horizon has its limits:
- **Clocks that are wrong by less** are believed. A quorum of them moves the cutoff by up to the horizon, and can do so again and again. Other heartbeats are late until they catch up.
- **The first quorum** is believed whatever it says, unless an earlier run's `--until` has set a cutoff. If it's ahead, the right heartbeats are late, and only a new output folder undoes that. If it's behind by more than the horizon, they're all beyond it, as after a gap, and `--until` gets past that.

## A damaged file

If a run says that an hour, late or rejected file in `work/` is damaged, runs exit 1 and name it, even if you remove it, until its right contents are put back or you give it up. `published_before` doesn't pass such an hour meanwhile.

### Remaking it

Repeat the folder's history in a new inbox and a new output folder. That takes:
- **Every input since the folder's first run,** with the same name and contents, including those that you've removed. Cut one that you passed to `--abandon` after the last line that was read.
- **The order in which they were read.** If a file was delayed until a later one had been read, leave it out of the new inbox until a run has read that one there too.
- **The same `--silence`, `--lateness`, `--quorum` and `--horizon`,** which `status` gives.
- **Each `--until`, added source and `--retire` that took effect,** after the same files as before, and ahead of the rest.
- **The same build,** for any inputs whose speeds were ignored by a build from before there were speeds.

No output gives that order or those options. So if you may want a remake, keep the inputs, and a log of each run's command line and of the files that it had.

Once the new folder has got at least as far as the old one, copy the file of that name over the damaged one, whether it has been published there or is still in `work/`. The next run checks it.

### Giving it up

As a last resort, name the file by where it would be published:

    sessions run inbox viewing --give-up hours/2027-01-06T10.jsonl --give-up late/east/1.jsonl

It's never published, nor are any lines that it would still get. What's left of it in `work/` is removed, so copy that first if you want it. The run goes on, and all counts and other files are as if there had been no damage. `published_before` may pass such an hour, and from then on `status` ends with the sorted names, as in `"given_up":["hours/2027-01-06T10.jsonl"]`.

A run has to have reported the file as damaged, and it has to be damaged or missing still. Naming one that's already given up does nothing. With any other name, the run exits 1, names it and gives up nothing.

## What counts as watching

Players should send a heartbeat every few seconds, and whenever they pause, resume, seek or change speed. Between two heartbeats, the position may drift from the clock by a tenth of the time, up to a second.

| The earlier one was | and the position | so the time was |
|-|-|-|
| playing | kept up with the clock | watched |
| playing | went forward, but fell behind by up to a minute | watched as far as it got, and otherwise paused |
| playing | didn't move | paused |
| paused | stayed within the drift | paused |
| either | did anything else | seeking |

### Playback speeds

A heartbeat may have `"speed_percent"`, a whole number from 25 to 400, so 150 means 1.5x. If it's missing or null, the speed is 100. With any other value, the line is rejected.

The earlier heartbeat's speed holds until the next. If it was playing and the position went forward, the distance is multiplied by 100, divided by that speed and rounded down, and the table judges the result. If that's 0, the position didn't move. Speed has no part in a move backward, or after a paused heartbeat. `watched_ms` is time on the clock, and `seen` is positions in the title, so ten seconds at 2x give `"watched_ms":10000` and `"seen_ms":20000`.

A heartbeat that differs from another only in speed is a duplicate, unless it's late. Within a source, the copy that's read first decides the speed. If several sources sent it in time, the first of them by name decides, whichever was read first, so that the files don't depend on kills or on how the sources interleave.

An output folder from before there were speeds goes on as it is, with the heartbeats that it has already read at 100. Once this build has run on any output folder, an older one can't.

## How sure it is

The numbers are those of the rules in NOTES.md. The proofs say what the program does with the heartbeats, settings and sources that it's handed, provided that it doesn't crash or hang. For every rule, these jobs are only tested:
- **Options:** that they take effect as you typed them, which includes adding and retiring sources.
- **Reading:** finding the inbox's files, reading each as its own source's, splitting it into lines, telling which are heartbeats, and reading their fields, such as the speed.
- **Restarting:** finding the place in the inbox again, and putting the output folder back in order.
- **Naming:** the output files' names, and how times are spelled.

**Proved**

1. **Checkpoints change no session.** Given the same heartbeats, additions, retirements and uses of `--until` in the same order, it doesn't matter when checkpoints are saved and read back. The same heartbeats are late or duplicates, and the same sessions are closed in the same order (src/any_schedule.stet).
2. **Each millisecond of a session is counted once,** as watched, paused or seeking, at any speed. A heartbeat is joined to a session only once, however often it comes, at whatever speeds and from whichever sources. A late one changes no session. `seen` lists no millisecond twice, and `seen_ms` is how many it lists.
3. **Skipping isn't watching.** The time between two heartbeats is counted just as the table under "What counts as watching" says, at the earlier one's speed. So a skip passes for playback only if playing at that speed could have covered it, allowing for drift and rounding. A session's line has that session's numbers, and its `seen` has just the parts that were played.
4. **Silence ends a session, and nothing else does.** A heartbeat continues its session exactly when it comes before the silence is up. A session is closed at the first checkpoint after every source that isn't retired has a cutoff at or past the end of that silence. Heartbeats are joined in time order, with ties going by source name and then by arrival. Of several copies, the first in that order gives the place and the speed. The machine's date is never read.
5. **A complete hour gets no more sessions.** An hour is complete once the folder's cutoff is past its end by the silence. By then, no open session or waiting heartbeat can end in it. A checkpoint is saved before any file is published. That an hour, late or rejected file is published only once it has all its lines is only tested.
6. **Every line that's read is accounted for.**
   - It's counted once, as accepted, duplicate, late or rejected, unless it's blank. One that's over 16,384 bytes is rejected even if it's blank, with its first 1,024 as its text.
   - An accepted heartbeat waits until it's joined into one session. Each closed session is filed once, under the hour of its end, and each late or rejected line under its input's name.
   - The lines that are on hand at a checkpoint are safely on the disk before it's saved, unless their file has been given up, and a run that succeeds ends with a checkpoint. That none is dropped while it waits for one is only tested.
   - `--abandon` gives up unread lines on purpose, and `--give-up` an output file's.
7. **Heartbeats move their source's present just as far as `--quorum` different viewers in a row have all got.** Late heartbeats, those that the same source has already sent and those beyond the horizon don't count. So with a quorum above 1, one wrong clock can't take it further than another viewer has got. With a quorum of 1 it can, and so can a wrong `--until`. `--until` and `--retire` are never applied before the inbox has been read, or in a run that reports a file as still being written.
8. **Once there's a cutoff, no line moves it by more than the horizon,** be it a source's cutoff or the folder's. A heartbeat beyond the horizon neither moves it nor has a part in a quorum.
9. **`published_before` never passes an hour that the checkpoint lists as having an unpublished file.** Once the checkpoint records that a file may be damaged, that file is never taken as published just because it's missing. The rest is only tested: that `published_before` doesn't pass an hour that could still get sessions, that the right files are recorded, and that runs name them until they're mended or given up.
10. **A heartbeat is late just when it's before its own source's cutoff, or that source is retired.** No heartbeat moves another source's cutoff. A source that's added starts at the folder's cutoff, and `--until` leaves a retired one alone. **It doesn't matter which of two sources' heartbeats is read first.** The same ones are late, as many are accepted, and the same heartbeats and speeds are left to make sessions from (src/any_interleaving.stet). That whole runs publish the same files, however their inputs interleave, is only tested.

Of rules 9 and 13, these parts are proved:
- **A run changes files only through the folder that it opened** (rule 13), and never by that folder's name. That it leaves alone the files that another folder shares by hard links is only tested.
- **A file is given up only if you named it,** the checkpoint lists it as reported, and it has just failed its check. That changes no count, and nothing that the checkpoint has on any other file (rule 9). No more lines are written to it. That it's never published, and that a kill changes none of this, is only tested.

The code that joins heartbeats into sessions is also proved never to index out of range, overflow or take heartbeats out of order, apart from counters that would have to pass 2^63.

**Only tested**
- That a restart gives the same files and the same status, and so never changes a published hour. A simulated run is killed at each of its file operations, with a quorum of 1 and of 2. After every thirteenth of those kills, the runs that recover are killed too, each one operation later, with and without a power cut. New and resumed runs also meet a failing disk, and two runs meet each other. test/kills.py kills the real program on 600,000 heartbeats, with wrong clocks and long lines among them.
- That the parts fit together, from the command line and the inbox to the published files and the totals. src/model_runs.tests compares the whole program with a slow model, to the millisecond, on generated inboxes and with runs killed at random.
- All of that with sources too. src/sources_restart.tests kills a run at each file operation while it's partway through two sources' files, and the model's sources mirror each other, tie, stall, disagree on speeds, and are added and retired.
- That heartbeats with no speed make the same files as before, and that older builds' checkpoints open, with their heartbeats at 100.
- Which runs are refused, for their sources or for a name to give up. It's proved that such a run reads no heartbeats and saves no checkpoint. That any other run that fails keeps its new sources is tested.
- That a file that arrives in order isn't overtaken (rule 12). src/batch.tests draws what each listing misses, and test/arrivals.py renames files into an inbox of 35,000 as runs start.
- That other output folders are left alone. src/other_folders.tests replaces or relinks the folder at each file operation, and src/hard_links.tests compares hard-linked copies with full ones.
- That a longer backlog takes no more memory (rule 11, test/backlog.py).
- That a run notices an input that's still being written, was overwritten as it was read, or has been replaced since.
- That a first run leaves alone any files that it finds, and that the output follows the umask.
- That a damaged file isn't lost. src/damage_restart.tests garbles, empties, removes and restores files between runs and kills, while a reader takes away what's published. It also gives files up, and kills that run at each file operation, and the slow model gives up hours.
- The count of heartbeats beyond the horizon, and that long lines don't exhaust memory (test/long_lines.py).

**Checked on every run:** the checksums of the checkpoint, of each file before it's published, and of an input that's resumed. A checkpoint is refused if it breaks what's claimed of its contents, such as that its totals add up. The rename that publishes a file refuses to replace one.

On a four-core machine, 12 million heartbeats (1.3 GB) took 10 to 14 seconds and about 125 MB. Memory grows with the open sessions and the heartbeats that are waiting out the lateness, or waiting for a slower source. A backlog of 42 million from four sources, with 255 viewers over 16 days, took 40 seconds and 43 MB.
