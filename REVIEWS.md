# Reviews

## 2027-01-08, at f921ed6
One small bug. I saw no crash, no wrong byte in a log that was heard, and no collision within the
stated drift.

### What I tried
- 5,000 random chains of one to four visits through the built program, with a separate check of the
  files, holes, counts, restarts, tails, windows and exit codes. They had up to 30 instruments, from
  at the ship to out of reach, options at their limits, and logs that grew, shrank or changed.
- A log of 4 GiB less a byte, by a tail and then a resume (identical), and one a byte longer (refused).
- A log appended to, cut, rewritten and touched during a run. Two runs into one folder, one inside
  another's, a killed run, failing writes and a full standard output.
- Folders and logs reached through links, odd option values, and lists with a byte-order mark, CR LF,
  quotes, NaN, and extra or reordered columns.
- The gaps that README.md and NOTES.md name, apart from damage that passes a checksum.

### Bug: the ship sends two requests at the same moment
- **Input:** `tmp/main example --actual-drift 15 --seed 22 --out tmp/both`
- **Right answer:** each request starts after the one before it has ended. The ship has one modem, and
  knows its own send times wherever it has drifted. SPEC.md allows arrivals to collide beyond the
  stated drift, but this is a timetable that no modem could send.
- **What it did:** lines 82 and 83 of timetable.csv have the same send time, and neither is answered.

      shelf,197.572508,0.023000,199.327198,200.340285,,32.895292,0.046420,512,0
      vent,197.572508,0.020000,203.166320,204.155925,,12.456503,0.022938,512,0

- **How often:** sends overlap for 18 of seeds 1 to 200. With the example's logs at 250,000 bytes and
  `--actual-drift 5`, they do for 1 seed in 100 (41). I saw none at 3 m/s or less. The bytes are asked
  for again, so no log is harmed.

### For the owner to decide
These look deliberate, but could hurt a user. I saw each one happen.
1. **A dead instrument can use up a live one's time.** Of those that miss their first three calls,
   the first listed gets all its tries before the next gets another. Put `lost,20000,0,1000` first
   in the example's list, with any lost.log, and run `--seed 92 --tries 2000`. In four hours `lost`
   is called 1,310 times, and `canyon` three times, so none of its log comes. `--tries 100
   --ship-time 20m` loses it too, while the default 10 tries collect it. Should they take turns?
2. **A short stop at a large site collects nothing, however often it's resumed,** since every
   instrument is called first. With 256 at a depth of 3,000 m, `--tail 100 --ship-time 20m` got no
   bytes, twice. `example --reach 100000 --ship-time 2m` doesn't even send a call.
3. **An instrument at the edge of reach is given up with hours left.** With only `vent,7900,0,500`,
   a log of 250,000 bytes and `--seed 4`, the ship leaves after 9 minutes of its 4 hours, with 41% of
   the log. With `--tries 2000` it drifts back, and has it all in 64 minutes.
4. **The newest folder may not have all that was collected.** A restarted log's old bytes, and the
   log of an instrument that's left off the list, are only in the earlier folder. The run can still
   exit with 0, and the report doesn't mention the instrument that was left off.
5. **An earlier NAME.missing that has lost its last line is believed, if other lines are left.** While
   the instrument is unheard, that hole's zeros are reported and saved as collected. Once it's
   heard, the log is called changed and fetched afresh.
6. **Two small things discard a whole run:** `touch` on a log of over 64 KiB during it (code 2,
   though no byte changed), and a name of 248 letters whose log is left unfinished (code 3).
7. **A short tail takes the log's full size on disk:** 4 GiB for the last 1,000 bytes of the largest.
8. **A NAME.log that's a link out of the site's folder is refused,** with code 2 and advice about
   package.stet that a crew can't use. README.md doesn't say so.
