# Notes

## Open questions
- **Does the crew know where the instruments lie?** One instrument's reply can drown a request on
  its way to another, and the ship's round trips can't say when. The planner takes the distances
  between instruments from the site's list, as exact. It is never told where the ship is.
- **What is the time saved measured against?** Against a second simulated collection that has one
  request or reply in the water at a time, and runs until it has as many bytes.
- **Who goes short when the ship time runs out?** Instruments are served eight at a time, in the
  order of the list, so the last on the list do.
- **Do the logs' bytes have to pass through the simulated sea?** They don't. The sea decides which
  frames arrive, and those ranges are copied from the originals.
- **Should the last of the ship time be used?** The collection ends at the first exchange whose
  window doesn't fit, though a shorter one might. So `example --reach 100000 --ship-time 2m` sends
  nothing. It could ask for fewer frames, try another instrument, or listen until it has to leave.
- **Should an instrument that was given up be called again?** It isn't, even if hours are left and
  the ship has drifted back within its reach. Only a larger `--tries` keeps it going.
- **Is a 32-bit checksum enough for a request or a reply's head?** About one in four billion badly
  damaged ones passes it, and can then break rule 1. A longer one would lengthen every packet.
- **May other programs put files in unfinished/ during a run?** They're taken not to. Such a file is
  moved into `--out` with the results, or removed with the drafts if the run fails.
- **Should a name of over 247 letters be refused?** It's accepted if NAME.log can be read. But
  NAME.missing is then too long for most disks, so a run with holes in that log saves nothing.

## Rules that must always hold
1. While the ship drifts no faster than stated, no packet reaches its receiver during another
   arrival, an echo, or the receiver's own transmission.
2. The older an instrument's range measurement is, the wider its margin, and the true range is
   always inside it.
3. Every byte that I'm given as collected is the byte in the instrument's log.
4. Every byte that wasn't collected is listed as missing, and a log with holes never looks whole.
5. What was lost is asked for again, until it comes, the instrument is given up or time runs out.
6. The collection never runs past the ship time.
7. No original log, and nothing from an earlier collection, is overwritten.

## Other rules
- Sound goes straight, at 1,500 m/s. Everything within `--reach` hears it, and nothing beyond does.
  An echo is a tail on every arrival, and on a modem's own transmission.
- The simulated ship goes round a circle of 300 m radius, always at its full drift.
- Each packet has a 40 ms preamble, and an instrument needs 20 ms to turn round.
- The packet format allows 256 instruments, and logs of under 4 GiB. A larger site is refused.
- A name has only letters, digits, `-` and `_`, and no two may differ just in case.
- Each instrument is called, up to three times, before any log is fetched. One that stays silent
  gets the rest of its tries after the others are done.
- An exchange has the water to itself if its instrument hasn't been measured, has missed three in a
  row, or has so old a range that the margin would cost more than waiting. So with a slow modem and
  a fast drift, little or no time is saved. If time was lost, the report says so.
- An instrument is given up for good once `--tries` such lone exchanges in a row bring nothing.
- A reply that ends after its window is dropped, and asked for again.
- The collection ends when the next exchange's window wouldn't fit in the ship time. A first call's
  window allows for the whole reach.
- The report's range is the last one measured, in a straight line from the ship.
- A packet whose receiver is out of reach only counts as in the water while it's being sent.
- The two times that are compared each end at their last byte, so they leave out later calls to
  silent instruments. If one at a time gives up with fewer bytes, no saving is reported.
- Files are drafted in the `--out` folder's unfinished/ during the run, and then moved out of it. A
  run that fails removes the drafts, but one that's killed leaves them.
- timetable.csv is saved last, so a folder without it is from a run that was cut short.
- A log is collected as it was at the start, without what's added later. One of over 64 KiB is read
  again later in the run, which stops with code 2 if it has been cut, rewritten or replaced by then.
- If damage gets past the checksum of a request or a reply's head, a frame that it moves is taken to
  fail its own. Such damage can also change a hold or a measured range, and so cause a collision.
