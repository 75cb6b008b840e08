# Notes

## Open questions
SPEC.md is a brief, so these were decided here. The owner may want other answers.

1. **What does a heartbeat look like?** It's a line of JSON with a viewer, a title, a time, a position and whether the player is playing or paused. Players are taken to send one whenever they pause, resume or seek. Without that, a skip can't always be told from playback: a viewer who's silent for 20 minutes and comes back 19½ minutes further on has watched them. README.md gives the allowances. Counting no long gap as watched would stop that, but would lose real watching when heartbeats go missing.
2. **Is a rewatched second counted twice?** Each session gives both answers: the time spent watching, and how much of the title was seen at least once.
3. **Do players have other speeds than 1x?** They're taken not to. Faster playback looks like seeking, so ten minutes at 1.25x count as none watched. To count it, heartbeats would need to give their speed.
4. **Can a viewer's clock be wrong?** It's taken that it can. One heartbeat dated 2099 would otherwise close every session and make all later ones late, for good. So time moves only as far as the last three viewers heard from have all reached.
   - Three wrong clocks in a row still move it, and only a new output folder undoes that. A file that's sorted by the heartbeats' times puts them in a row: three viewers a year ahead, among a thousand, made every later heartbeat late.
   - So a large service should raise `--quorum`, but each heartbeat takes time in proportion. A million took 1 s at 3 or 100, 4 s at 1,000 and 40 s at 10,000. And if it's as large as the audience, one stuck clock holds up every hour.
   - The alternative is to stop the run, and ask the operator, when the present would jump by more than some limit.
5. **Which hour has a session that spans several?** The UTC hour of its last heartbeat, so that one endless session can't hold up an hour.
6. **Do files overlap in time?** They're taken to continue each other, in the order of their names. Where they overlap by more than the allowed lateness, the later file's heartbeats are late. Each file's lines are taken to be roughly in time order too: an hour's file that was grouped by viewer had 89% of its heartbeats set aside as late. A `--lateness` as long as a file avoids both.
7. **Can one viewer play one title on two devices?** They share a session. If they're at different places, each heartbeat looks like a seek, and nothing counts as watched. To tell them apart, heartbeats would need to name their device.
8. **Do senders run as another user?** Then Linux won't say that a file is still being written, and they're taken to rename it when it's ready. If they don't, a run reads the part that's there, and only the next run complains. The alternative is to wait until a file has been unchanged for some time.
9. **What's to be done about a damaged file in `work/`?** Runs fail, and the cure is to run the inputs again into a new output folder. If the file was about to be published and someone removes it, runs go on, and `status` says that its hour is out. That can't be told from a reader having taken it away.
10. **How long can a line be?** There's no limit, and a rejected line is kept whole. A file of 200 MB of zero bytes took 2.7 GB of memory, and made a rejected file of 1.2 GB.

## Rules that must always hold
1. A restart changes nothing: however often a run is killed, I get the same files, with no session split.
2. No second is counted twice, even if a heartbeat is sent twice.
3. What a viewer skipped by seeking never counts as watched.
4. A session ends when, and only when, its heartbeats' own times show enough silence.
5. An hour that has been published is complete, and never changes.
6. No line is lost: it's in a session, waiting in the checkpoint, a duplicate, or set aside as late or rejected.
7. One viewer's wrong clock can't end other people's sessions or make their heartbeats late.

## Other rules
- A heartbeat's other fields are ignored, its time may have any offset, and anything finer than a millisecond is dropped. Blank lines are skipped and not counted.
- Viewers and titles are compared byte for byte.
- A paused player's heartbeats keep its session open.
- Heartbeats with the same time are taken in the order of arrival. One that matches another in all five fields is a duplicate, or late if its time has passed.
- A heartbeat that's dated far ahead waits in the checkpoint until its time comes.
- An hour lists its sessions by their ends, then by viewer and title. Hours are published in order.
- An input file is known by its name, which the checkpoint keeps for good. It may be removed once it has been read. If it has changed, runs fail until it's renamed or removed. If its size or time changes while it's being read, that run fails, and keeps nothing of the new contents.
- A file that a run stopped partway through is finished before any other. Hidden files in the inbox are ignored.
- A run that stops at a file that's still being written doesn't apply `--until`.
- A link in the inbox is followed only if it stays inside the inbox. Any other link, a folder or a pipe that's named `*.jsonl` makes runs fail until it's removed.
- A second run on the same output folder fails at once. `status` works at any time.
- A run refuses an inbox that's inside the output folder, and an output folder that has published or unfinished files but no checkpoint.
