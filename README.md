# Underwater Modem Timetable

Collects the logs of seabed instruments by sound, through a simulated sea. Sound takes seconds to
get there and back, so the ship doesn't wait for each reply. It measures the round trips, and books
each request and reply where it will reach its receiver alone, with margins for drift and echoes.
It asks again for what's lost, and reports the time saved against sending one packet at a time.

## Running it
    $ stet build
    $ tmp/main example --out tmp/collected
    instrument  range (m)  collected  log size  state
    ridge           3,157      7,702     7,702  complete
    canyon          4,418      6,166     6,166  complete
    vent            4,722      9,238     9,238  complete
    shelf           1,147      4,486     4,486  complete

    124 packets, up to 10 in the water at once, 0 lost to collisions
    Ship time used: 0:01:40

    Time to collect 27,592 bytes
      by the timetable  0:01:40
      one at a time     0:06:23
      time saved        0:04:43 (74%)

A site is a folder like example/. Its instruments.csv has the columns `name,east,north,depth`, in
metres from where the ship starts, and each instrument's log is NAME.log. List the most important
instruments first. `--help` has the options, such as these:

    $ tmp/main example --ship-time 1m --loss 20     # time runs out, and the holes are listed
    $ tmp/main example --drift 0 --actual-drift 3   # with no margins, packets collide

`--out` names a new or empty folder, which gets:

| File | Contents |
|-|-|
| NAME.log | A whole log |
| NAME.partial | A log with holes, which are filled with zeros |
| NAME.missing | The holes, one `first-last` pair of offsets a line. `0-` means that the instrument was never heard |
| timetable.csv | Each exchange, in seconds: its send time, how long the reply was held, the reply's window, when it began to arrive, the range's age and the margin. Then the bytes asked for and received |

The exit code is 0 if every log is whole, 1 if bytes are missing, 2 for a bad option, site or `--out`
folder, and 3 if the results weren't written.

## How it works
A request tells its instrument how long to hold the reply, so instruments need no common clock, and
each reply measures the range again. src/timetable.stet works out when a packet may be heard at
each modem, and finds room for it in the sorted intervals of src/calendar.stet and
src/overheard.stet. src/collector.stet chooses whom to ask for what, and src/wire.stet has the
packet format. src/sea.stet finds collisions from true positions, and sees nothing of the plan.

The simulation doesn't move the logs' bytes. Whether a frame passes its CRC depends only on which
bits were flipped, so it works from those, and saves a log by copying the collected ranges from the
original. src/crew.stet runs the baseline, the watch for collisions and the saving on other threads.
The tests keep a plain version in src/plain/, which sends and checks every byte.

With 256 deep-water instruments and 270 MB of logs, a whole collection on four cores takes about
0.3 s and 5 MB, or 0.4 s and 6 MB with `--out`. src/main.counts is a profile of such a run, to be
taken again with `stet build --profile` if the busiest code is rewritten.

## What's proved
- The bounds on a measured range widen with age, and contain the true range for as long as the ship
  keeps to its drift.
- No reply is asked for whose window ends after the ship time.
- No bytes can crash the decoding of a request, or of a reply's head.

The compiler also checks that saving never replaces a file. It only adds files, and removes its own
drafts.

## What's checked on every run
- Each damaged frame's flips are tried against its checksum. If damage to a log ever got past one,
  the run would stop with code 3, and save nothing.
- The sea counts each packet that's lost under another sound, and the report gives the count.

## What's only tested
- That no two packets are booked so that one's window, with its echo, overlaps the other's at its
  receiver. That includes the receiver's own transmissions.
- That the windows made from the range bounds cover the real arrivals, and that it's safe to start a
  new timetable, or to send alone, once the water is quiet. Generated trips at the full stated drift
  have no collisions.
- That a packet that fits is booked, that lost frames are asked for again until the log is whole,
  and that just the bytes that didn't come are listed as missing.
- That every exchange, loss and collision is the same as in the plain version, to the microsecond.
- The packet format, the simulated sea, the report, and the names and contents of the saved files.
