# Reviews

## 2027-01-07, at 597b221

I found one bug in the program, and two cures in README.md that don't work as written. All three are at the edges. I found no wrong count in a session, and no kill that changed a file.

### What I tried
- 1,600 random histories against a model that I wrote in Python, with speeds at the edges of the drift, resends, ties, wrong clocks, and sources that were added and retired. About 3,900 of the built program's runs were killed or given a disk error at a system call, while a reader took away what was published. Every hour and late file matched, and none came out twice. I tried no power cuts, and no second user.
- Odd times, JSON, speeds, positions, options and file names. Links, a pipe, a file cut short, one still being written, the output as an inbox, and three runs at once.
- Size: a million viewers, 10 million waiting heartbeats, 100,000 files, 20,000 rejected files, 200 sources, and sessions with half a million seeks. No run took more than about 20 seconds.

### Bugs
Below, "a trio at 10:00" is a heartbeat each from viewers a, b and c at that time on 2027-01-06, unless a day is given. Options are the defaults.

**1. A run that reports a damaged file forgets the source that it added, so hours come out without that source.**
1. Put trios at 10:00 and 10:40 in `in/east/1.jsonl`, and run `run in out --sources east`.
2. Keep a copy of `out/work/hours/2027-01-06T10.jsonl`, and overwrite it with `x`.
3. `run in out --sources west` exits 1 and names the damaged file. `in/west` doesn't exist yet.
4. Put the copy back, put a trio at 12:30 in `in/east/2.jsonl`, and run `run in out`.
5. Put viewer w's heartbeats at 10:41:00 and 10:41:10 in `in/west/1.jsonl`, and run `run in out`.

*Right:* NOTES.md says "A run that fails or exits 3 keeps the sources that it added, unless it was refused", and step 3 is none of the refusals. So step 4 should wait for west, and step 5 accept both heartbeats, as they do if step 2 is left out.

*It did:* after step 3, `status` lists only east. Step 4 exits 0 with no warning, and publishes hour 10 for good. Step 5 is refused, and with `--sources west` again, both heartbeats are late.

**2. README.md's way to remake a damaged hour fails if a file was delayed.**
1. Put trios at 10:20 and 11:00 in `in/2.jsonl`, and run. Then put a trio at 10:00 in `in/1.jsonl`, and run. Its three lines are late.
2. Overwrite `out/work/hours/2027-01-06T10.jsonl` with `x`, and run, which reports it.
3. As "A damaged file" says, run `run in o2`, copy `o2/work/hours/2027-01-06T10.jsonl` over the damaged file, and run `run in out`.

*Right:* the run goes on, since those were the same inputs and options. README.md doesn't ask for the order in which the files arrived, and no output gives it.

*It did:* `o2` accepts all nine lines, so its hour differs, and `out` still exits 1 with "is damaged".

**3. README.md's way past a gap fails once more than a horizon of data has come since the gap.**
1. Put trios at 10:00 on the 6th, 10:00 and 22:00 on the 8th, and 10:00 and 11:00 on the 9th in `in/1.jsonl`, and run.
2. Run with `--until 2027-01-08T10:00:00Z`, "the time at which the data resumes".
3. Put a trio at 12:00 on the 9th in `in/2.jsonl`, and run.

*Right:* by "Wrong clocks and gaps", hours come out again.

*It did:* no hour after the gap comes out, and the new heartbeats are beyond the horizon too, with the same advice. `--until 2027-01-09T11:55:00Z`, near the end of the data, does get past it.

### For the owner to decide
README.md, NOTES.md or the ticket names each of these, and I saw each. Those that could hurt most come first.

1. **Three clocks in the wrong time zone lose most of the watching.** With 3 of 1,000 viewers 9 hours ahead, in 15-minute files sorted by time, 448,650 of 480,000 heartbeats were late. The run exited 0 with nothing on standard error, and `published_before` was 8 hours past the others' last heartbeat. Should the default horizon be shorter, or such a run warn?
2. **One damaged hour can stop a folder for good.** Inputs may be removed once they're read, but are needed to remake a file. A changed byte in a growing hour was noticed only when that hour was due, after I had removed its input. No option gives up one hour, so no later one comes out. Do you want one?
3. **A source with fewer viewers than the quorum breaks rule 12,** which states no exception. With 100 viewers in east and 2 in west, and files for the same hours, 6, 24 and 96 hours took 66, 188 and 723 MB, against 33 MB with 3 in west. Neither source gets an hour out, and nothing warns of it. Is that an exception to the rule?
4. **One viewer can spoil the first quorum.** A first line dated 1970 set the cutoff there, and put 5,998 of the next 6,000 heartbeats beyond the horizon. The run warns, but it takes `--until` to go on.
5. **A change within one millisecond is dropped as a duplicate.** A heartbeat at 100 and then one at 150, with the same time and position, made the next ten seconds a seek. So did play, pause and play at one time and position. Players that stamp whole seconds would meet this more often.
6. **Between sources, the copy that's read first doesn't decide the speed,** though the ticket says that it does (the open question in NOTES.md). West sent a heartbeat at 200, and in a later run east resent it at 100. Ten seconds of watching became a seek.
7. **Some heartbeats are passed over with exit 0,** though README.md says "Nothing is passed over": those in `in/east/2027/1.jsonl`, and those behind a link `in/west` that isn't a source and leads out of the inbox. A first run that forgets `--sources` also reads nothing, and its output folder then refuses sources for good.
8. **Names are in byte order.** Of the files `1.jsonl` to `12.jsonl`, all the heartbeats of 2 to 9 were late.
9. **After a failure other than damage, a removed hour counts as out.** A run failed because a file in `hours/` was in the way. I removed that and the hour's file in `work/`. The next run exited 0, and `published_before` passed the hour, which has no file.
10. **Speed widens the gap that passes for playback.** After a heartbeat at 400, a viewer who was silent for 29 minutes and came back 115 minutes further on had seen all 115.
11. **Two devices on one title cancel each other.** Ten minutes of playing on both gave `"watched_ms":0`.
