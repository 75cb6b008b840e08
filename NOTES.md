# Notes

## Open questions
None.

## Rules that must always hold
1. A restart changes nothing: however often a run is killed, I get the same files, with no session split.
2. No second is counted twice, even if a heartbeat is sent twice, by several sources or with different speeds. At any speed, a session's watched, paused and seeking times add up to its length.
3. What a viewer skipped by seeking never counts as watched, except where playback at the earlier heartbeat's speed could have covered the distance, allowing for drift and rounding.
4. A session ends when, and only when, its heartbeats' own times show enough silence.
5. An hour that has been published is complete, and never changes.
6. No line is lost: it's in a session, waiting in the checkpoint, a duplicate, or set aside as late or rejected. The exceptions are the rest of a file that's given up by `--abandon`, and the lines of an output file that's given up by `--give-up`.
7. One viewer's wrong clock can't end other people's sessions or make their heartbeats late, except with `--quorum 1`.
8. Once there's a cutoff, a source's or the folder's, no heartbeat moves it by more than the horizon, and those beyond the horizon don't move it at all, however many there are.
9. `status` never says that an hour is out when it was reported damaged and hasn't been published since, unless it has been given up. Giving up a file changes no other, even if that run is killed.
10. No heartbeat is late because of what another source sent, unless its source was added afterward or is retired. Nor does any published file depend on how the sources' files interleave, within a run or across runs, so long as each source's come in order, on the same side of each `--until`, addition and retirement.
11. When every source has files waiting for the same hours, memory doesn't grow with the number of those hours, however the files divide them. The exception is a source whose cutoff isn't moving, as when it has fewer viewers than the quorum.
12. A file that arrives in order is never overtaken, whenever runs happen. It arrives in order if its name comes after those of all its source's earlier files that are still unread.
13. A run changes no other output folder's files.

## Other rules

### Heartbeats and sessions
- A heartbeat's other fields are ignored, its time may have any offset, and anything finer than a millisecond is dropped. Viewers and titles are compared byte for byte.
- Blank lines are skipped and not counted, unless they're too long. A carriage return counts toward a line's length.
- A wrong `speed_percent` has even a late line rejected. It's spelled as `position_ms` is, so `150.0` passes, but `150.000` and `1.5e2` don't. A player that doesn't give its speed is taken to be at 1x, so its ten minutes at 1.25x count as none watched.
- A paused player's heartbeats keep its session open.
- A long gap can pass for playback: a viewer who's silent for 20 minutes and comes back 19½ minutes further on has watched them.
- One viewer's devices share a session for a title. If they're at different places, each heartbeat looks like a seek.
- A heartbeat that matches another in viewer, title, time, position and state is a duplicate, unless it's late. When sources disagree on its speed, the first by name that sent it in time decides, even if an `--until`, an addition or a retirement came between the copies. It takes part in a source's quorum only the first time that this source sends it.
- An hour lists its sessions by their ends, then by viewer and title. Hours are published in order.

### The cutoff
- There's a cutoff just when `status` gives a `late_before`. So the very start of the year 0000, which nothing can be before, isn't one.
- Heartbeats that overlap or are out of order by more than the lateness, as in a file that's grouped by viewer, are late. A `--lateness` as long as a file avoids that.
- Each heartbeat takes time in proportion to `--quorum`, and a lookup for each source. If the quorum is as large as the audience, one stuck clock holds up every hour.
- Even a run that fails says how many heartbeats it accepted beyond the horizon, not counting duplicates. The next run counts again those that came after the last checkpoint.

### The inbox
- An input file is known by its name, which the checkpoint keeps for good. It may be removed once it has been read. If it has changed, runs fail until it's renamed or removed.
- If an input is overwritten while it's being read, even with its size and modification time kept, that run fails, and keeps nothing of the new contents. A change to its mode or links fails the run too, and the next one goes on. One that's moved, removed or replaced is read to its end, so long as it keeps its size, its modification time and the part that has been read.
- `--until` and `--retire` don't wait for a file that arrives during the run. Files that keep arriving don't keep a run from finishing.
- A file that a run stopped partway through is finished before any other of its source. A kill may leave one in each source, and `status` gives the first source's as `reading`. If several are lost, each takes a run with `--abandon`.
- A file that's still being written holds back `--until` and `--retire` even if it's a retired source's. If its sender is another user, a run may read the part that's there, and only the next run complains.
- `--sources` and `--retire` may each be given more than once, and a run may retire a source that it adds. A run that fails or exits 3 keeps the sources that it added and the files that it gave up, unless it was refused. A wrong name for `--give-up` is such a refusal.
- Hidden files are ignored. With sources, so is any file at the top of the inbox that isn't named `*.jsonl`, and the output folder counts as a folder if it's there.

### Links
- A link in the inbox is followed only if it stays inside the inbox, and one in a source's folder only if it stays inside that. Any other link, a folder or a pipe that's named `*.jsonl` makes runs fail until it's removed. At the top of an inbox with sources, a link to a folder counts as a folder, and one that can't be followed is ignored. In the output folder, only `hours/`, `late/`, `rejected/`, `work/` and the same three in `work/` may be links, and they have to stay inside it.

### The output folder
- A run refuses an inbox that's inside the output folder, and an output folder that has published or unfinished files but no checkpoint.
- A second run on the same output folder fails at once. `status` works at any time.
- If the output folder is moved during a run, that run's messages still use the name that it was given.
- A run copies a file in `work/` that's shared by hard links before it changes or publishes it, so it needs room for that. A growing file there that's read-only is made writable again.
- A file in `work/` that's missing, or can't be read when it's checked, is treated as damaged. After one is reported, runs name all that are, and publish nothing until all are right or given up.
- A file stops counting as reported once a run finds all of them right. If it's damaged again, a run has to report that before `--give-up` takes it. If an older build reported the damage, any file that was unpublished then counts as reported.
- After a run is killed, or fails for another reason than damage, a complete file that has gone from `work/` is taken as published, since a reader may have moved it away. A file that was reported damaged is first moved to `work/released/`, so this never applies to its usual name.
