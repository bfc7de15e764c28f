# Underwater Modem Timetable

Collects the logs of seabed instruments by sound, through a simulated sea. Sound takes seconds to
get there and back, so the ship doesn't wait for each reply. It measures the round trips, and books
each request and reply where it will reach its receiver alone, with margins for drift and echoes.
It asks again for what's lost, and reports the time saved against sending one packet at a time.

## Running it
    $ stet build
    $ tmp/main example --out tmp/collected
    instrument  range (m)  collected  log size  state
    ridge           3,157      7,702     7,702  complete
    canyon          4,418      6,166     6,166  complete
    vent            4,722      9,238     9,238  complete
    shelf           1,147      4,486     4,486  complete

    124 packets, up to 10 in the water at once, 0 lost to collisions
    Ship time used: 0:01:40

    Time to collect 27,592 bytes
      by the timetable  0:01:40
      one at a time     0:06:23
      time saved        0:04:43 (74%)

A site is a folder like example/. Its instruments.csv has the columns `name,east,north,depth`, in
metres from where the ship starts, and each instrument's log is NAME.log. List the most important
instruments first. `--help` has the options, such as these:

    $ tmp/main example --ship-time 1m --loss 20     # time runs out, and the holes are listed
    $ tmp/main example --drift 0 --actual-drift 3   # with no margins, packets collide

`--out` names a new or empty folder, which gets:

| File | Contents |
|-|-|
| NAME.log | A whole log |
| NAME.partial | A log with holes, which are filled with zeros |
| NAME.missing | The holes, one `first-last` pair of offsets a line. `0-` means that the instrument was never heard |
| timetable.csv | Each exchange, in seconds: its send time, how long the reply was held, the reply's window, when it began to arrive, the range's age and the margin. Then the bytes asked for and received |

The exit code is 0 if every log is whole, 1 if bytes are missing, 2 for a bad option, site or `--out`
folder, and 3 if the results weren't written.

## How it works
A request tells its instrument how long to hold the reply, so instruments need no common clock, and
each reply measures the range again. src/windows.stet works out when a packet may be heard at each
modem, and src/timetable.stet finds room for it in the sorted intervals of src/calendar.stet and
src/overheard.stet. src/traffic.stet waits for quiet water before a new timetable or a lone
exchange. src/collector.stet chooses whom to ask for what, and src/wire.stet has the packet format.
src/sea.stet finds collisions from true positions, and sees nothing of the plan.

The simulation doesn't move the logs' bytes. Whether a frame passes its CRC depends only on which
bits were flipped, so it works from those, and saves a log by copying the collected ranges from the
original. src/crew.stet runs the baseline, the watch for collisions and the saving on other threads.
The tests keep a plain version in src/plain/, which sends and checks every byte.

With 256 deep-water instruments and 270 MB of logs, a whole collection on four cores takes about
0.3 s and 5 MB, or 0.4 s and 6 MB with `--out`. src/main.counts is a profile of such a run, to be
taken again with `stet build --profile` if the busiest code is rewritten.

## What's proved
These are about the code that the command runs. They don't say that a run ends, or can't crash.

**No packet is drowned.** In a whole collection, no packet reaches its receiver during another
arrival, an echo or the receiver's own transmission, and every reply arrives inside its window
(src/logbook.stet). That covers booked and lone exchanges, and any pattern of losses. It assumes:
- The ship keeps to the stated drift, on any course, sound takes no shortcut, the instruments lie
  where they're listed, and none answers from beyond the reach (src/truth.stet).
- Each packet is sent when it was planned, for as long, and no reply is taken for another. Damage
  that got past the checksum of a request or of a reply's head could break that.

**Margins widen with age.** A reply's window allows for the drift on both legs since its range was
measured. Of two replies of one length that go by the same measurement, the one that's asked for
and sent later never has the narrower window (src/windows.stet). Within the stated drift, the true
range stays inside a measurement's bounds.

**No hole is forgotten** (src/download.stet, src/collector.stet and src/results.stet).
- Each byte of a log is collected, under way or still to be asked for, and just one of those.
- Only a reply collects bytes: just those that it was asked for, less the frames found damaged.
  Those frames go back to be asked for again, as does all of a reply that never comes.
- A log counts as complete, and is drafted as NAME.log, exactly when it has every byte. Otherwise it
  gets a NAME.missing, and a NAME.partial if its instrument was heard. The missing ranges are just
  the bytes that weren't collected.
- What's handed over to be saved is the original from first byte to last, with zeros in just those
  ranges, provided that the file doesn't change while it's read.

**Saving harms no other file.** All that it removes is the unfinished/ folder, with whatever is in
it, and it has made that itself, after locking `--out` and finding it empty. The compiler checks
that the program otherwise only makes folders and new files, and renames files to free names.

**The sea's quick check for collisions errs on the safe side** (src/lookout.stet). It never calls an
arrival clear if a reply that it was told of overlaps it within reach, or at the ship, a request.
Nor does it call a request clear unless that was sent a set gap apart from every other.

No reply is asked for whose window ends after the ship time, and no bytes can crash the decoding of
a request, or of a reply's head.

## What's checked on every run
- Each damaged frame's flips are tried against its checksum. If damage to a log ever got past one,
  the run would stop with code 3, and save nothing.
- A log of over 64 KiB is hashed at the start, and again as it's copied. If the two differ, the run
  stops with code 2, and saves nothing.
- The sea counts each packet that's lost under another sound, and the report gives the count.
- The planner's clock never runs backward, nothing is booked during a lone exchange or for an
  instrument that hasn't been measured, and a group only changes while nothing is under way. The
  first proof rests on these checks, which would crash the run.

## What's only tested
- That the simulation meets the first proof's assumptions, and that the options reach the planner.
  Generated trips at the full stated drift have no collisions.
- That the count of collisions is right: the sea tells its quick check of every sound, the gap keeps
  requests apart at each instrument, and an estimated travel time is the exact one. Three
  `tested claim`s, in src/sea.stet and src/course.stet, compare the shortcuts with the long way.
- That a packet that fits is booked, that the latest measurement is used, and that the ship goes on
  asking until a log is whole, its instrument is given up or time runs out.
- Which frames are found damaged, and that the size that the ship hears is the original's.
- That every exchange, loss and collision is the same as in the plain version, to the microsecond.
  The few claims in src/plain/ are only tried on samples.
- The packet format, how long a packet takes to send, the exit code, and the text of the report and
  of NAME.missing.
- Writing and moving the files, that each gets its own instrument's log, and that `--out` stays
  locked meanwhile.
