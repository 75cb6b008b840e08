# Reviews

## 2027-01-07, at 597b221

I found one bug in the program, and two cures in README.md that don't work as written. All three are at the edges. I found no wrong count in a session, and no kill that changed a file.

### What I tried
- 1,600 random histories against a model that I wrote in Python, with speeds at the edges of the drift, resends, ties, wrong clocks, and sources that were added and retired. About 3,900 of the built program's runs were killed or given a disk error at a system call, while a reader took away what was published. Every hour and late file matched, and none came out twice. I tried no power cuts, and no second user.
- Odd times, JSON, speeds, positions, options and file names. Links, a pipe, a file cut short, one still being written, the output as an inbox, and three runs at once.
- Size: a million viewers, 10 million waiting heartbeats, 100,000 files, 20,000 rejected files, 200 sources, and sessions with half a million seeks. No run took more than about 20 seconds.

### Bugs
Below, "a trio at 10:00" is a heartbeat each from viewers a, b and c at that time on 2027-01-06, unless a day is given. Options are the defaults.

**1. A run that reports a damaged file forgets the source that it added, so hours come out without that source.**
1. Put trios at 10:00 and 10:40 in `in/east/1.jsonl`, and run `run in out --sources east`.
2. Keep a copy of `out/work/hours/2027-01-06T10.jsonl`, and overwrite it with `x`.
3. `run in out --sources west` exits 1 and names the damaged file. `in/west` doesn't exist yet.
4. Put the copy back, put a trio at 12:30 in `in/east/2.jsonl`, and run `run in out`.
5. Put viewer w's heartbeats at 10:41:00 and 10:41:10 in `in/west/1.jsonl`, and run `run in out`.

*Right:* NOTES.md says "A run that fails or exits 3 keeps the sources that it added, unless it was refused", and step 3 is none of the refusals. So step 4 should wait for west, and step 5 accept both heartbeats, as they do if step 2 is left out.

*It did:* after step 3, `status` lists only east. Step 4 exits 0 with no warning, and publishes hour 10 for good. Step 5 is refused, and with `--sources west` again, both heartbeats are late.

**2. README.md's way to remake a damaged hour fails if a file was delayed.**
1. Put trios at 10:20 and 11:00 in `in/2.jsonl`, and run. Then put a trio at 10:00 in `in/1.jsonl`, and run. Its three lines are late.
2. Overwrite `out/work/hours/2027-01-06T10.jsonl` with `x`, and run, which reports it.
3. As "A damaged file" says, run `run in o2`, copy `o2/work/hours/2027-01-06T10.jsonl` over the damaged file, and run `run in out`.

*Right:* the run goes on, since those were the same inputs and options. README.md doesn't ask for the order in which the files arrived, and no output gives it.

*It did:* `o2` accepts all nine lines, so its hour differs, and `out` still exits 1 with "is damaged".

**3. README.md's way past a gap fails once more than a horizon of data has come since the gap.**
1. Put trios at 10:00 on the 6th, 10:00 and 22:00 on the 8th, and 10:00 and 11:00 on the 9th in `in/1.jsonl`, and run.
2. Run with `--until 2027-01-08T10:00:00Z`, "the time at which the data resumes".
3. Put a trio at 12:00 on the 9th in `in/2.jsonl`, and run.

*Right:* by "Wrong clocks and gaps", hours come out again.

*It did:* no hour after the gap comes out, and the new heartbeats are beyond the horizon too, with the same advice. `--until 2027-01-09T11:55:00Z`, near the end of the data, does get past it.

### For the owner to decide
README.md, NOTES.md or the ticket names each of these, and I saw each. Those that could hurt most come first.

1. **Three clocks in the wrong time zone lose most of the watching.** With 3 of 1,000 viewers 9 hours ahead, in 15-minute files sorted by time, 448,650 of 480,000 heartbeats were late. The run exited 0 with nothing on standard error, and `published_before` was 8 hours past the others' last heartbeat. Should the default horizon be shorter, or such a run warn?
2. **One damaged hour can stop a folder for good.** Inputs may be removed once they're read, but are needed to remake a file. A changed byte in a growing hour was noticed only when that hour was due, after I had removed its input. No option gives up one hour, so no later one comes out. Do you want one?
3. **A source with fewer viewers than the quorum breaks rule 12,** which states no exception. With 100 viewers in east and 2 in west, and files for the same hours, 6, 24 and 96 hours took 66, 188 and 723 MB, against 33 MB with 3 in west. Neither source gets an hour out, and nothing warns of it. Is that an exception to the rule?
4. **One viewer can spoil the first quorum.** A first line dated 1970 set the cutoff there, and put 5,998 of the next 6,000 heartbeats beyond the horizon. The run warns, but it takes `--until` to go on.
5. **A change within one millisecond is dropped as a duplicate.** A heartbeat at 100 and then one at 150, with the same time and position, made the next ten seconds a seek. So did play, pause and play at one time and position. Players that stamp whole seconds would meet this more often.
6. **Between sources, the copy that's read first doesn't decide the speed,** though the ticket says that it does (the open question in NOTES.md). West sent a heartbeat at 200, and in a later run east resent it at 100. Ten seconds of watching became a seek.
7. **Some heartbeats are passed over with exit 0,** though README.md says "Nothing is passed over": those in `in/east/2027/1.jsonl`, and those behind a link `in/west` that isn't a source and leads out of the inbox. A first run that forgets `--sources` also reads nothing, and its output folder then refuses sources for good.
8. **Names are in byte order.** Of the files `1.jsonl` to `12.jsonl`, all the heartbeats of 2 to 9 were late.
9. **After a failure other than damage, a removed hour counts as out.** A run failed because a file in `hours/` was in the way. I removed that and the hour's file in `work/`. The next run exited 0, and `published_before` passed the hour, which has no file.
10. **Speed widens the gap that passes for playback.** After a heartbeat at 400, a viewer who was silent for 29 minutes and came back 115 minutes further on had seen all 115.
11. **Two devices on one title cancel each other.** Ten minutes of playing on both gave `"watched_ms":0`.

## 2027-01-07, at f20c677

This review looked where the one above didn't, mostly at what changes around a run while it's going. I found two ways to lose heartbeats with exit 0, and one slow refusal. The code is the same as above, so that review's findings still stand.

### What I tried
- Files arriving while a run starts. The output folder moved, removed or relinked during a run, copied with hard links, and put inside an inbox or another output folder.
- Upgrades from three older builds (6cd9e70, 8553bce and de5aedf, the last with and without sources). I killed 160 of their runs, most of them partway through a file, and finished each with this build. All gave the old build's files and totals.
- A checkpoint of 4.5 GB, which was saved and read back. Odd JSON in ignored fields, names that aren't UTF-8, a limit on file size and a full standard output.
- The order of one run's syncs and renames, by `strace`, which looked right. I cut no power, and used no second user.

### Bugs
"A trio" is as above, and options are the defaults.

**1. A run can skip a file that arrived in order and read a later one, so the skipped file's heartbeats are late.**
1. Put 35,000 files, a year of quarter hours, in `in`, named `000000.jsonl` and so on. File n has trios at 15n and 15n + 10 minutes after 10:00. Run `run in out`.
2. Write the next 96 there as `035000.jsonl.tmp` and so on.
3. Start `run in out`, and at once rename them in order: `for f in in/*.tmp; do mv $f ${f%.tmp}; done`.
4. When both have finished, run again.

*Right:* none is late, as when the same inbox is run into a new folder. The sender renamed whole files into place, in the order of their names and times, just as README.md and NOTES.md ask. With sources, rule 11 says so too.

*It did:* in 6 of 10 tries, one to five whole files' worth of heartbeats were late, and so in no session. With `--sources east`, that happened in 2 of 5. Every run exited 0 with nothing on standard error. With 3,000 to 5,000 files in the inbox and runs back to back, it happened to 1 batch in 20. This was on ext4. It happened in all of 5 tries with 1,000 files, a `sleep .002` after each `mv`, and the run under `strace -e inject=getdents64:delay_exit=10000`.

**2. If the output folder is replaced during a run, that run overwrites the new folder's checkpoint.**
1. Put a heartbeat every 10 seconds from 10:00 to 10:49:50, for each of 1,000 viewers, in `in/1.jsonl`. Start `run in out`, and suspend it 10 ms after `out/work/checkpoint` appears.
2. Start over: `mv out old`, put ann's heartbeats at 10:00:00 and 10:00:10 in `in2/1.jsonl`, and run `run in2 out`. It accepts both. Remove that input, as NOTES.md allows.
3. Let the first run continue. Then run `run in2 out --until 2027-01-06T12:00:00Z`.

*Right:* hour 10 in `out` has ann's session, by rule 6. The first run should fail or keep to the folder that it began in, since NOTES.md lets only one run use a folder at a time.

*It did:* all three runs exited 0. Hour 10 has the other inbox's 1,000 sessions and not ann's, and the totals in `status` no longer count her lines. The same happens if `out` is a link, and `ln -sfn` points it at another output folder. It needs no suspending: switching the link 0.1 s into a 2 s run changed the other folder's `--silence` from 10m to 30m. Later in a run, the usual result was a false "is damaged", and once the new folder was left failing with that on the next run too.

**3. Refusing a large inbox takes minutes.** Put 200,000 empty files named like `heartbeats-2027-01-06-000000.jsonl` at the top of `in`, as an inbox that has been used without sources would have. Run `run in out --sources east`.

*Right:* it's refused in a few seconds at most. Without `--sources`, a run reads all of those files in 7.

*It did:* it printed nothing for 130 seconds, and then one line of 7.8 MB. 30,000 files took 1.5 seconds, and 100,000 took 29.

### For the owner to decide
I saw each of these, and the review above lists none of them. Those that could hurt most come first.

1. **A mistyped `--until` ruins a folder without a word.** With 2028 for 2027, the run exited 0, `published_before` moved a year on, and all later heartbeats were late. Three clocks a year ahead at the start of a new folder did the same to all of the next 6,000. Should either warn?
2. **README.md's way to remake a damaged hour also fails after an `--until`** that made later heartbeats late. It asks for additions and retirements "at the same points", but not for `--until`. This belongs with bug 2 of the review above.
3. **A collector that hangs with a file open stops every hour,** and neither cure under "A source that has stopped" gets past it: `--until` and `--retire` both exit 3 and do nothing. A changed file in a source that's already retired fails every run, too.
4. **A copy made with hard links can change a published hour.** I ran `cp -al out snap` while hour 10 was growing, and `out` then published it with 4 sessions. A run on `snap`, as root, cut that published file to 1 session, and exited 0. Is that an exception to rule 5?
5. **Renaming a file that has grown, as the message advises, puts counted heartbeats in `late/`.** Of 360 that had been accepted, 267 came out there. Anyone who adds the late files to the hours counts them twice.
6. **A file that's grouped by viewer can lose most of its heartbeats,** with exit 0. In four 15-minute files, with 100 viewers who began 30 seconds apart, 12,206 of 21,150 were late.
7. **`--abandon` gives up a file that has been put back,** if another source is partway through one too. That run and the next say that the file "has changed since it was read", though it hasn't. With one source, the next run reads the rest of it.
8. **An older build calls a newer checkpoint "damaged",** which invites someone to remove it after a rollback. README.md has no cure for a checkpoint that really is damaged.
9. **A run that can't print its counts exits 101,** which README.md doesn't list. Its work is saved.
