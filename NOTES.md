# Notes

## Open questions
None.

## Rules that must always hold
1. A restart changes nothing: however often a run is killed, I get the same files, with no session split.
2. No second is counted twice, even if a heartbeat is sent twice, by several sources or with different speeds. At any speed, a session's watched, paused and seeking times add up to its length.
3. What a viewer skipped by seeking never counts as watched, except where playback at the earlier heartbeat's speed could have covered the distance, allowing for drift and rounding.
4. A session ends when, and only when, its heartbeats' own times show enough silence.
5. An hour that has been published is complete, and never changes.
6. No line is lost: it's in a session, waiting in the checkpoint, a duplicate, or set aside as late or rejected. The exceptions are the rest of a file that's given up by `--abandon`, and the lines of an output file that's given up by `--give-up`.
7. One viewer's wrong clock can't end other people's sessions or make their heartbeats late, except with `--quorum 1`.
8. Once there's a cutoff, a source's or the folder's, no heartbeat moves it by more than the horizon, and those beyond the horizon don't move it at all, however many there are.
9. `status` never says that an hour is out when it was reported damaged and hasn't been published since, unless it has been given up. Giving up a file changes no other, even if that run is killed.
10. No heartbeat is late because of what another source sent, unless its source was added afterward or is retired. Nor does any published file depend on how the sources' files interleave, within a run or across runs, so long as each source's come in order, on the same side of each `--until`, addition and retirement.
11. When every source has files waiting for the same hours, memory doesn't grow with the number of those hours, however the files divide them. The exception is a source whose cutoff isn't moving, as when it has fewer viewers than the quorum.
12. A file that arrives in order is never overtaken, whenever runs happen. It arrives in order if its name comes after those of all its source's earlier files that are still unread.
13. A run changes no other output folder's files.

## Other rules

### Heartbeats and sessions
- A heartbeat's other fields are ignored, its time may have any offset, and anything finer than a millisecond is dropped. Viewers and titles are compared byte for byte.
- Blank lines aren't counted, unless they're too long. A carriage return counts toward a line's length, and the line feed doesn't. A line that's too long is cut to its first 1,024 bytes in `rejected/`.
- To judge a move forward after a playing heartbeat, the distance is multiplied by 100, divided by that heartbeat's speed and rounded down. If that's 0, the position didn't move. Speed has no part in any other move. A wrong `speed_percent` has even a late line rejected. It's spelled as `position_ms` is, so `150.0` passes, but `150.000` and `1.5e2` don't. A player that doesn't give its speed is taken to be at 1x, so its ten minutes at 1.25x count as none watched.
- A paused player's heartbeats keep its session open.
- A long gap can pass for playback: a viewer who's silent for 20 minutes and comes back 19½ minutes further on has watched them.
- One viewer's devices share a session for a title. If they're at different places, each heartbeat looks like a seek.
- Heartbeats with the same time are taken in the order of their sources' names, and then of arrival. One that matches another in viewer, title, time, position and state is a duplicate, unless it's late in its own source. The first copy in that order that wasn't late decides the speed, even if an `--until`, an addition or a retirement came between the copies. It takes part in a source's quorum only the first time that this source sends it.
- An hour lists its sessions by their ends, then by viewer and title. Hours are published in order.

### The cutoff
- There's a cutoff just when `status` gives a `late_before`. So the very start of the year 0000, which nothing can be before, isn't one.
- A heartbeat is beyond the horizon if, when it's read, it's dated more than the lateness plus the horizon past its source's cutoff. It waits for its time, and neither joins a quorum's row of viewers nor breaks it. Nor does a late one. The horizon is at least 1ms, and doesn't limit `--until`.
- Heartbeats that overlap or are out of order by more than the lateness, as in a file that's grouped by viewer, are late. A `--lateness` as long as a file avoids that.
- Each heartbeat takes time in proportion to `--quorum`, and a lookup for each source. If the quorum is as large as the audience, one stuck clock holds up every hour.
- Even a run that fails says on standard error how many heartbeats it accepted beyond the horizon, not counting duplicates. The next run counts again those that came after the last checkpoint.

### The inbox
- An input file is known by its name, which the checkpoint keeps for good. It may be removed once it has been read.
- If an input is overwritten while it's being read, even with its size and modification time kept, that run fails, and keeps nothing of the new contents. A change to its mode or links fails the run too, and the next one goes on. One that's moved, removed or replaced is read to its end, so long as it keeps its size, its modification time and the part that has been read.
- A file that arrives during a run may wait for the next one, and `--until` and `--retire` don't wait for it. Files that keep arriving don't keep a run from finishing.
- A file that a run stopped partway through is finished before any other of its source. A kill may leave one in each source, and `status` gives the first source's as `reading`. If several are lost, each takes a run with `--abandon`.
- A file that's still being written stops only its own source, but holds back `--until` and `--retire` even if that source is retired. With sources, the run names every such file. Linux tells of it only to the file's owner and root, so another user's run may read the part that's there, and only the next run complains.
- Hidden files are ignored. With sources, so is any file at the top of the inbox that isn't named `*.jsonl`, and the output folder counts as a folder if it's there.

### Sources
- A source's name is 1 to 64 lowercase ASCII letters, digits, hyphens or underscores. If its folder is missing, it's empty. A run always reads on in the source that's furthest behind.
- A source that's added starts at the output folder's cutoff, and none is ever removed. The folder has no cutoff until each source that isn't retired has one.
- `--until` and `--retire` apply after the inbox has been read, so that run still needs the memory for all that's waiting. `--retire` comes first, and `--until` raises every cutoff but a retired source's.
- `--sources` and `--retire` may each be given more than once, and a run may retire a source that it adds. It's refused if it retires an unknown source or the last one, or gives either option to a folder that was begun without sources.
- A refused run exits 1, reads no heartbeats and keeps none of its options. Any other run keeps the sources that it added and the files that it gave up, even if it fails or exits 3.

### Links
- A link in the inbox is followed only if it stays inside the inbox, and one in a source's folder only if it stays inside that. Any other link, a folder or a pipe that's named `*.jsonl` makes runs fail until it's removed. At the top of an inbox with sources, a link to a folder counts as a folder, and one that can't be followed is ignored. In the output folder, only `hours/`, `late/`, `rejected/`, `work/` and the same three in `work/` may be links, and they have to stay inside it.

### The output folder
- A run refuses an inbox that's inside the output folder, and an output folder that has published or unfinished files but no checkpoint.
- A second run on the same output folder fails at once. `status` works at any time.
- The umask decides who may read the output. A checkpoint comes early once about 32 MB of late and rejected lines have built up.
- A folder from an older build goes on as it is, with any heartbeats that were read before there were speeds at 100. Once this build has run on it, a build from before `--give-up` can't.
- If the output folder is moved, replaced or relinked during a run, that run goes on in the folder that it began in, or exits 1. Its messages still use the name that it was given.
- Between runs, the folder may be copied, even by `cp -al`, and each copy goes on by itself. A run copies a shared file in `work/` before it changes or publishes it, so it needs room for that. A growing file there that's read-only is made writable again.

### Damage
- A file in `work/` that's missing, or can't be read when it's checked, is treated as damaged. After one is reported, runs name all that are, and publish nothing until all are right or given up.
- A remade file may come from a folder that has got further, even if it has been published there.
- `--give-up` may be given more than once, and takes late and rejected files too, with the lines that they would still get. Naming one that's already given up does nothing, and any other wrong name has the run refused. `published_before` may pass an hour that's given up, and `given_up` is sorted.
- A file stops counting as reported once a run finds all of them right. If it's damaged again, a run has to report that before `--give-up` takes it. If an older build reported the damage, any file that was unpublished then counts as reported.
- After a run is killed, or fails for another reason than damage, a complete file that has gone from `work/` is taken as published, since a reader may have moved it away. A file that was reported damaged is first moved to `work/released/`, so this never applies to its usual name.
