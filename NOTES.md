# Notes

## Open questions
None.

## Rules that must always hold
1. A restart changes nothing: however often a run is killed, I get the same files, with no session split. That goes for a folder with sources too.
2. No second is counted twice, even if a heartbeat is sent twice, by several sources or with different speeds. At any speed, a session's watched, paused and seeking times add up to its length.
3. What a viewer skipped by seeking never counts as watched, except where playback at the earlier heartbeat's speed could have covered the distance, allowing for drift and rounding.
4. A session ends when, and only when, its heartbeats' own times show enough silence.
5. An hour that has been published is complete, and never changes.
6. No line is lost: it's in a session, waiting in the checkpoint, a duplicate, or set aside as late or rejected. The exceptions are the rest of a file that's given up by `--abandon`, and the lines of an output file that's given up by `--give-up`.
7. One viewer's wrong clock can't end other people's sessions or make their heartbeats late, except with `--quorum 1`.
8. Once there's a cutoff, a source's or the folder's, no heartbeat moves it by more than the horizon, and those beyond the horizon don't move it at all, however many there are.
9. `status` never says that an hour is out when it was reported damaged and hasn't been published since, unless it has been given up.
10. No heartbeat is late because of what another source sent, unless its source was added afterward or is retired.
11. How the sources' files interleave, within a run or across runs, changes no published file, so long as each source's come in order, on the same side of each `--until`, addition and retirement.
12. When every source has files waiting for the same hours, memory doesn't grow with the number of those hours, however the files divide them. The exception is a source whose cutoff isn't moving, as when it has fewer viewers than the quorum.
13. Heartbeats that give no speed make the same files as they did before there were speeds.
14. A file that arrives in order is never overtaken, whenever runs happen.
15. A run changes no other output folder's files.
16. Giving up a file changes no other, even if that run is killed.

## Other rules
- A heartbeat's other fields are ignored, its time may have any offset, and anything finer than a millisecond is dropped. Blank lines are skipped and not counted, unless they're too long. A carriage return counts toward a line's length.
- Viewers and titles are compared byte for byte.
- A paused player's heartbeats keep its session open.
- Players are taken to send a heartbeat whenever they pause, resume or seek. So a long gap can pass for playback: a viewer who's silent for 20 minutes and comes back 19½ minutes further on has watched them.
- `speed_percent` is a whole number from 25 to 400, and is 100 if it's missing or null. Any other value has its line rejected, even a late one. It's spelled as `position_ms` is, so `150.0` passes, but `150.000` and `1.5e2` don't.
- The heartbeats that an older build has read are at 100, whatever their lines said.
- A heartbeat's speed holds until the next. A move forward after a playing heartbeat is multiplied by 100, divided by that speed and rounded down before it's judged. `watched_ms` is time on the clock, and `seen` is positions in the title.
- A player that doesn't give its speed is taken to be at 1x, so its ten minutes at 1.25x count as none watched.
- One viewer's devices share a session for a title. If they're at different places, each heartbeat looks like a seek.
- A source's files, or those of an inbox without sources, continue each other in the order of their names, and their lines are roughly in time order. Heartbeats that overlap or are out of order by more than the lateness, as in a file that's grouped by viewer, are late. A `--lateness` as long as a file avoids that.
- Each heartbeat takes time in proportion to `--quorum`. If that's as large as the audience, one stuck clock holds up every hour. It also takes a lookup for each source.
- Heartbeats with the same time are taken in the order of their sources' names, and then of arrival. One that matches another in viewer, title, time, position and state is a duplicate, whatever its speed, or late if its time has passed in its own source. The first copy in that order decides the speed. So when sources disagree, it's the first by name that sent it in time, even if an `--until`, an addition or a retirement came between the copies.
- A duplicate takes part in a source's quorum only the first time that this source sends it. It's never counted among those accepted beyond the horizon.
- There's a cutoff just when `status` gives a `late_before`. So the very start of the year 0000, which nothing can be before, isn't one.
- A run that fails also says how many heartbeats it accepted beyond the horizon. The next run counts again those that came after the last checkpoint.
- An hour lists its sessions by their ends, then by viewer and title. Hours are published in order.
- An input file is known by its name, which the checkpoint keeps for good. It may be removed once it has been read. If it has changed, runs fail until it's renamed or removed.
- If an input is overwritten while it's being read, even with its size and modification time kept, that run fails, and keeps nothing of the new contents. A change to its mode or links fails the run too, and the next one goes on.
- An input that's moved, removed or replaced while it's being read is read to its end, so long as it keeps its size, its modification time and the part that has been read.
- A file arrives in order if its name comes after those of all its source's earlier files that are still unread. One that arrives during a run may wait for the next one, and so `--until` and `--retire` don't wait for it. Files that keep arriving don't keep a run from finishing.
- A file that a run stopped partway through is finished before any other of its source. Hidden files in the inbox are ignored.
- Sources are read side by side, so a kill may leave a file partway in each. `status` gives the first source's as `reading`. If several are lost, each takes a run with `--abandon`.
- A run that stops at a file that's still being written doesn't apply `--until` or `--retire`, even if that file is a retired source's. With sources, it names the later files that are still being written too.
- `--sources` and `--retire` may each be given more than once, and a run may retire a source that it adds. A run that fails or exits 3 keeps the sources that it added, unless it was refused.
- With sources, other files at the top of the inbox are ignored, and so is a link there that can't be followed. A link to a folder counts as a folder, and so does the output folder, if it's there.
- A sender that runs as another user has to rename a file when it's ready. Otherwise a run may read the part that's there, and only the next run complains.
- A link in the inbox is followed only if it stays inside the inbox, and one in a source's folder only if it stays inside that. Any other link, a folder or a pipe that's named `*.jsonl` makes runs fail until it's removed.
- A file in `work/` that's missing, or can't be read when it's checked, is treated as damaged. After one is reported, runs name all that are, and publish nothing until all are right or given up.
- A file stops counting as reported once a run finds all of them right. If it's damaged again, a run has to report that before `--give-up` takes it. If an older build reported the damage, any file that was unpublished then counts as reported.
- A run with a wrong name for `--give-up` is refused, so it keeps no new source either. Otherwise its files stay given up, even if it then fails or exits 3.
- After a run is killed, or fails for another reason than damage, a complete file that has gone from `work/` is taken as published, since a reader may have moved it away. A file that was reported damaged is first moved to `work/released/`, so this never applies to its usual name.
- If the output folder is moved, replaced or relinked during a run, that run goes on in the folder that it began in, or exits 1. Its messages still use the name that it was given.
- `hours/`, `late/`, `rejected/`, `work/` and the same three in `work/` may be links that stay inside the output folder. A run follows no other link there.
- Output folders that share files by hard links, as after `cp -al`, go on as full copies would. A run copies a shared file in `work/` before it changes or publishes it, so it needs room for that.
- A growing file in `work/` that's read-only is made writable again.
- A second run on the same output folder fails at once. `status` works at any time.
- A run refuses an inbox that's inside the output folder, and an output folder that has published or unfinished files but no checkpoint.
