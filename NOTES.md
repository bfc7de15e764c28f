# Notes

## Open questions
- **Does the crew know where the instruments lie?** One instrument's reply can drown a request on
  its way to another, and the ship's round trips can't say when. The planner takes the distances
  between instruments from the site's list, as exact. It is never told where the ship is.
- **What is the time saved measured against?** Against a second simulated collection that has one
  request or reply in the water at a time, and runs until it has as many bytes.
- **Who goes short when the ship time runs out?** Instruments are served eight at a time, in the
  order of the list, so the last on the list do.

## Rules that must always hold
1. While the ship drifts no faster than stated, no packet reaches its receiver during another
   arrival, an echo, or the receiver's own transmission.
2. The older an instrument's range measurement is, the wider its margin, and the true range is
   always inside it.
3. Every byte that I'm given as collected is the byte in the instrument's log.
4. Every byte that wasn't collected is listed as missing, and a log with holes never looks whole.
5. What was lost is asked for again, until it comes, the instrument is given up or time runs out.
6. The collection never runs past the ship time.
7. No original log, and nothing from an earlier collection, is overwritten.
