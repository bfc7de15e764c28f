# Reviews

## 2027-01-08, at f921ed6
One small bug. I saw no crash, no wrong byte in a log that was heard, and no collision within the
stated drift.

### What I tried
- 5,000 random chains of one to four visits through the built program, with a separate check of the
  files, holes, counts, restarts, tails, windows and exit codes. They had up to 30 instruments, from
  at the ship to out of reach, options at their limits, and logs that grew, shrank or changed.
- A log of 4 GiB less a byte, by a tail and then a resume (identical), and one a byte longer (refused).
- A log appended to, cut, rewritten and touched during a run. Two runs into one folder, one inside
  another's, a killed run, failing writes and a full standard output.
- Folders and logs reached through links, odd option values, and lists with a byte-order mark, CR LF,
  quotes, NaN, and extra or reordered columns.
- The gaps that README.md and NOTES.md name, apart from damage that passes a checksum.

### Bug: the ship sends two requests at the same moment
- **Input:** `tmp/main example --actual-drift 15 --seed 22 --out tmp/both`
- **Right answer:** each request starts after the one before it has ended. The ship has one modem, and
  knows its own send times wherever it has drifted. SPEC.md allows arrivals to collide beyond the
  stated drift, but this is a timetable that no modem could send.
- **What it did:** lines 82 and 83 of timetable.csv have the same send time, and neither is answered.

      shelf,197.572508,0.023000,199.327198,200.340285,,32.895292,0.046420,512,0
      vent,197.572508,0.020000,203.166320,204.155925,,12.456503,0.022938,512,0

- **How often:** sends overlap for 18 of seeds 1 to 200. With the example's logs at 250,000 bytes and
  `--actual-drift 5`, they do for 1 seed in 100 (41). I saw none at 3 m/s or less. The bytes are asked
  for again, so no log is harmed.

### For the owner to decide
These look deliberate, but could hurt a user. I saw each one happen.
1. **A dead instrument can use up a live one's time.** Of those that miss their first three calls,
   the first listed gets all its tries before the next gets another. Put `lost,20000,0,1000` first
   in the example's list, with any lost.log, and run `--seed 92 --tries 2000`. In four hours `lost`
   is called 1,310 times, and `canyon` three times, so none of its log comes. `--tries 100
   --ship-time 20m` loses it too, while the default 10 tries collect it. Should they take turns?
2. **A short stop at a large site collects nothing, however often it's resumed,** since every
   instrument is called first. With 256 at a depth of 3,000 m, `--tail 100 --ship-time 20m` got no
   bytes, twice. `example --reach 100000 --ship-time 2m` doesn't even send a call.
3. **An instrument at the edge of reach is given up with hours left.** With only `vent,7900,0,500`,
   a log of 250,000 bytes and `--seed 4`, the ship leaves after 9 minutes of its 4 hours, with 41% of
   the log. With `--tries 2000` it drifts back, and has it all in 64 minutes.
4. **The newest folder may not have all that was collected.** A restarted log's old bytes, and the
   log of an instrument that's left off the list, are only in the earlier folder. The run can still
   exit with 0, and the report doesn't mention the instrument that was left off.
5. **An earlier NAME.missing that has lost its last line is believed, if other lines are left.** While
   the instrument is unheard, that hole's zeros are reported and saved as collected. Once it's
   heard, the log is called changed and fetched afresh.
6. **Two small things discard a whole run:** `touch` on a log of over 64 KiB during it (code 2,
   though no byte changed), and a name of 248 letters whose log is left unfinished (code 3).
7. **A short tail takes the log's full size on disk:** 4 GiB for the last 1,000 bytes of the largest.
8. **A NAME.log that's a link out of the site's folder is refused,** with code 2 and advice about
   package.stet that a crew can't use. README.md doesn't say so.

## 2027-01-08, a second review, at 9c954da
One rare bug, which discards a run but harms no log. The code is as the first review found it, so
that review's findings still stand.

### What I tried
- 4,000 noiseless runs replayed from timetable.csv in a sea of my own, with instruments scattered, in
  a ring, on one line or at one spot. Arrivals, ranges and the counts of packets and collisions all
  agreed, as did the time for one at a time where I worked it out (within the stated drift, for up
  to eight instruments or a still ship). 1,156 runs had collisions, all beyond the stated drift.
- Damage that passes a checksum, by searching for seeds. In a frame, it gives code 3 and saves
  nothing, as README.md says: list only `ridge`, and run `--tail 4096 --frames 64 --bit-errors 10000
  --seed 11147844447`. In a request, it can cause the collision that NOTES.md allows: `example
  --bit-errors 100000 --tries 100000 --ship-time 30h --seed 6296637585`. I didn't try a reply's head.
- 6,000 runs of up to 100 hours, with extreme options and logs of up to 40 MB. None crashed, or took
  over 2 s or 6 MB. No window overran any of 1,900 ship times, and more time never got fewer bytes.
- 400 runs interrupted, terminated, hung up on or paused, some on one core. None left timetable.csv
  without all its logs. Also closed standard streams, and too few file descriptors.
- Odd folder and instrument names, each way to write `--out`, ragged or misquoted lists, a pipe for a
  log, damaged earlier folders, one-byte changes near 64 and 128 KiB, and appends at random moments.

### Bug: adding to a log can be taken for changing it
- **Input:** a log of over 64 KiB that gets one line appended during the run. It depends on the
  moment, so this tries for about half a minute:

      mkdir tmp/site; cp example/* tmp/site; seq 20000 > tmp/site/ridge.log
      python3 -c '
      import random, subprocess, time
      log = open("tmp/site/ridge.log", "ab", 0)
      for _ in range(10000):
          run = subprocess.Popen(["tmp/main", "tmp/site"], stdout=subprocess.DEVNULL)
          time.sleep(random.uniform(0, 0.004)); log.write(b"more\n"); run.wait()'

- **Right answer:** every run exits with 0. NOTES.md says that a log is collected as it was at the
  start, without what's added later, and only stops the run if it's cut, rewritten or replaced.
- **What it did:** 7 to 12 runs in 10,000 stopped with code 2 and the message below. With `--out`, such
  a run saves nothing, for any instrument.

      timetable: tmp/site/ridge.log: it has changed since it was read

- **How often:** rarely in real use, since the script aims every append at a run of a few
  milliseconds. I saw none in 10,000 runs with no append, or in 10,000 with a log of up to 64 KiB.

### For the owner to decide
These follow the written rules, but could hurt a user. I saw each one happen.
1. **One long log keeps every instrument after the eighth waiting,** though the other seven are done.
   Take 24 instruments 100 m apart and 3,000 m deep, the first with 10 MB and the rest with 1,000 bytes
   each. After four hours, 16 have no bytes, though the 23 small logs take under 4 minutes by
   themselves. Should the next instrument take a finished one's place?
2. **In noisy water, a high `--frames` makes working instruments look dead.** With the example's logs
   at 250,000 bytes and `--bit-errors 1000`, `--frames 64` gives up all four after 65 minutes, with 22%
   of the bytes. The default 8 frames get them all. Over 100 seeds, an instrument is given up in every
   run at 64 frames, and in one at 8. Neither the report nor README.md suggests fewer frames.
3. **Bad luck gives up a long log that's coming in steadily.** With those same logs and the default
   tries, that happens for 10 seeds in 100 at `--loss 30`, and for 90 at `--loss 40`.
4. **`--resume` doesn't warn that it found nothing for an instrument.** Given another site's folder, or
   a list in which `ridge` has become `Ridge`, it spends ship time fetching those logs afresh.
