# Notes

## Rules that must always hold
1. While the ship drifts no faster than stated, no packet reaches its receiver during another
   arrival, an echo, or the receiver's own transmission.
2. The older an instrument's range measurement is, the wider its margin, and the true range is
   always inside it.
3. A saved log never mixes two logs. If its instrument was heard, every byte that's given as
   collected is the byte in its present log. If it wasn't, they're just the bytes that were held.
4. Every byte that wasn't collected is listed as missing, and a log with holes never looks whole.
5. What was lost is asked for again, until it comes, the instrument is given up or time runs out.
6. The collection never runs past the ship time.
7. No original log, and no file of an earlier visit, is changed.
8. Over any chain of visits, a held byte is never asked for again or lost, unless its log is
   restarted.
9. No byte before a log's tail is ever asked for, whatever is lost. The tail is its last `--tail`
   bytes, by the size in its first reply, or all of a shorter log.
10. Adding to a log, or touching it or an earlier visit's file, never stops a run.
11. The ship's transmissions never overlap, however fast it really drifts.
12. No instrument is starved, whatever the options: a free place is filled within 100 requests, and
    silent instruments take turns.

## Other rules

### The site
- The packet format allows 256 instruments, and logs of under 4 GiB. A larger site is refused.
- A name has only letters, digits, `-` and `_`, and no two may differ just in case. One that's too
  long is refused at the start with code 2, with or without `--out`.
- The planner takes the listed positions as exact. It is never told where the ship is.
- A log is collected as it was at the start, without what's added later.
- A log of over 64 KiB is read again later in the run, and so is an unheard instrument's earlier file
  of that size, to be saved. The run stops with code 2 if the file has been cut, replaced or altered
  in any byte by the end of that. A later change isn't noticed, and doesn't reach the copy.

### The sea and the modems
- Sound goes straight, at 1,500 m/s. Everything within `--reach` hears it, and nothing beyond does.
  An echo follows every arrival, and a modem's own transmission.
- The simulated ship goes round a circle of 300 m radius, always at its full drift.
- Each packet has a 40 ms preamble, and an instrument needs 20 ms to turn round.
- Each checksum has 32 bits, so about one in four billion badly damaged packets passes it. If that's
  a request or a reply's head, a frame that the damage moves is taken to fail its own. Such damage
  can also change how long a reply waits or the range that it measures, and so cause a collision.

### Whom the ship asks, and when
- Each instrument is called, up to three times, before any log is fetched. When those that stayed
  silent take their turns, the next call goes to the one that has had the fewest, or the first listed
  on a tie, until each has had `--tries` calls in all. One that answers is fetched, and then the turns
  go on.
- The eight places are given out in the order of the list, so the list's last go short. Once an
  instrument has its log or tail, or is given up, the first heard one that's waiting takes its place,
  and is sent one of the next 100 requests.
- An exchange has the water to itself if its instrument hasn't been measured, has missed three in a
  row, or has so old a range that the margin would cost more than waiting. So with a slow modem and
  a fast drift, little or no time is saved.
- An instrument is given up once `--tries` such lone exchanges in a row bring nothing. It then waits
  for the next visit, however much time is left.
- A request that would be sent during another waits until that one and its echo are over.
- A reply that ends after its window is dropped, and asked for again.
- The collection ends at the first exchange whose window doesn't fit in the ship time, though a
  shorter one might. A first call's window allows for the whole reach.

### The report
- Its range is the last one measured, in a straight line from the ship.
- A packet whose receiver is out of reach only counts as in the water while it's being sent.
- The saving is against a second simulated collection that has one packet in the water at a time. It
  starts from the same held bytes, and runs until it has as many new bytes. If it gives up with
  fewer, no saving is reported, and if it's quicker, the report says that time was lost.
- The two times that are compared each end at their last byte, so they leave out later calls to
  silent instruments.

### Saving
- Files are drafted in the `--out` folder's unfinished/ during the run, and then moved out of it. A
  run that fails removes the drafts, but one that's killed leaves them. Anyone else's file there is
  moved or removed with them.
- timetable.csv is saved last, so a folder without it is from a run that was cut short.

### Earlier visits and tails
- In an earlier NAME.missing, ranges that touch count as one hole. Lines may end in CR LF, and the
  last needs no ending. A blank line, a space or a sign is malformed.
- Whatever an earlier NAME.partial has in its holes is ignored, and saved as zeros.
- An earlier file of 4 GiB or more, which no visit can have saved, is refused as unreadable.
- A hole that straddles the start of a tail is fetched, and its frames are counted, from there on.
- A restarted log drops all its held bytes, even if just its tail is then fetched.
- A heard log is `tail only` even if this visit's tail was all held, and `complete` if held bytes
  fill in all the rest.
