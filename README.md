# Underwater Modem Timetable

This command plans how a ship can collect the logs of seabed instruments by sound, in the short time
that it can stay. Sound takes seconds to get there and back, so waiting for each reply wastes most of
that time. The command instead lets many packets cross in the water, timed so that each reaches its
receiver alone. It asks again for what's lost, saves what it has collected, and reports the time
saved against sending one packet at a time.

**The sea and its instruments are simulated from files.** The command drives no real modem. You give
it a folder that says where the instruments lie and what their logs contain.

## Running it
Build the command, and collect the four logs of the site in example/:

    $ stet build
    $ tmp/main example --out tmp/collected
    instrument  range (m)  collected  log size  state
    ridge           3,157      7,702     7,702  complete
    canyon          4,418      6,166     6,166  complete
    vent            4,722      9,238     9,238  complete
    shelf           1,147      4,486     4,486  complete

    124 packets, up to 10 in the water at once, 0 lost to collisions
    Ship time used: 0:01:40

    Time to collect 27,592 bytes
      by the timetable  0:01:40
      one at a time     0:06:23
      time saved        0:04:43 (74%)

The report has a row for each instrument, with its distance from the ship and how many bytes of its
log were collected. The times are simulated, so the run itself takes only a moment. The logs are now
in tmp/collected, which you have to remove before you run the same command again.

A *site* is a folder like example/. Its instruments.csv has the columns `name,east,north,depth`, in
metres from where the ship starts, and each instrument's log is NAME.log. A name has at most 247
characters. List the most important instruments first, since they're served eight at a time, and as
each is done, the next takes its place. Those that don't answer the ship's first three tries wait
until the others are done, and then take turns.

`tmp/main --help` lists the options. In the first run below, time runs out while a fifth of the
packets are being lost, and the report lists the missing bytes. In the second, the ship drifts faster
than was planned for, so packets collide.

    $ tmp/main example --ship-time 1m --loss 20
    $ tmp/main example --drift 0 --actual-drift 3

The exit code is 0 if every log is whole, 1 if bytes are missing, 2 for a bad option, site, `--out`
or `--resume` folder, and 3 if the results weren't written.

## The words used here
- A *visit* is one run of the command, and its *ship time* is how long the ship can stay.
- An *exchange* is one request from the ship and the instrument's reply, each of which is a *packet*.
  The ship begins with a *call*, an exchange that just finds the instrument and its log's size.
- A *frame* is up to 64 bytes of a log, with a checksum of its own. A reply has a short *head*, which
  says what it answers, and then up to `--frames` frames. A *hole* is a stretch of a log that wasn't
  collected.
- An instrument's *range* is its distance from the ship, which each reply measures again. The *reach*
  is how far a modem can be heard, and an *echo* is how a sound rings on after it has arrived.
- A reply's *window* is the stretch of time in which the ship expects it. It's longer than the reply
  by a *margin*, which allows for how far the ship may have drifted since the range was measured.
  The *stated drift* is the fastest that the margins allow for, and `--drift` sets it.
- An exchange is *booked* if it's fitted into the timetable among others that are under way. A *lone
  exchange* has the water to itself, as it must when the range is unknown or in doubt.
- A packet is *drowned*, or lost to a collision, if it reaches its receiver during another arrival,
  an echo or the receiver's own transmission.

## What's saved
`--out` names a new or empty folder, which gets these files. Without it, nothing is saved.

| File | Contents |
|-|-|
| NAME.log | A whole log |
| NAME.partial | A log with holes, which are filled with zeros |
| NAME.missing | The holes, one `first-last` pair of offsets a line. If the instrument wasn't heard, the last is open, as in `0-` or `12-` |
| timetable.csv | Each exchange, in seconds: its send time, how long the instrument was told to wait before replying, the reply's window, when it began to arrive, the range's age and the margin. Then the bytes asked for and received |

## Going on from an earlier visit
If time runs out, a later visit can fetch just the rest:

    $ tmp/main example --ship-time 1m --out tmp/first
    $ tmp/main example --resume tmp/first --out tmp/second

`--resume` names an earlier visit's `--out` folder, which is only read. An instrument's *held* bytes
are all of its NAME.log there, or those of NAME.partial outside NAME.missing's ranges. Every
instrument is called, and then asked just for its holes and its growth, earliest first. The new
`--out` has to be outside that folder. It gets held and new bytes together, and can be resumed from
in turn. The report's `collected` includes held bytes, while its extra column `new` and the time
comparison count only this visit's.

- **A log that has changed** is restarted with nothing held, and the report says so. That's one
  that's shorter than its earlier file, or differs in any held byte. The simulation takes the
  instrument's first reply to reveal this, with no extra or longer packets. It really compares the
  two files.
- **An instrument that isn't heard** keeps its held bytes, unchecked until it's next heard. Its log
  may have grown, so it's saved as NAME.partial, and its last missing range is open.
- **Warning: an instrument that's left off the list isn't carried into the new `--out`.** Its bytes
  are then only in the earlier folder, so keep that. A visit that goes on from the new one fetches
  its log afresh.
- **The folder is refused** if it has no timetable.csv, or if a listed instrument's files can't be
  read, don't belong together or have bad ranges. The message names the folder or file at fault.

## Fetching just the end of each log
A short stop can get the latest readings of every instrument, and leave the rest for later:

    $ tmp/main example --tail 1000 --out tmp/ends
    $ tmp/main example --resume tmp/ends --out tmp/whole

`--tail BYTES` takes a whole number from 1 to 4294967295. A log's *tail* is its last BYTES bytes, by
the size in its first reply, or all of a shorter log. It's fetched earliest first, and the report's
time for one packet at a time is for the same tails.

The bytes before the tail are a hole like any other, so a later visit can resume with a longer tail,
or none. A log that has all of its tail but isn't whole is reported as `tail only`, and the run exits
with 1. With `--resume`, held bytes before the tail are kept, and holes there are left as they are.

## Limits
- A working instrument can be given up in poor water or at the edge of reach. Try more `--tries`, and
  in noise fewer `--frames`.
- Every instrument is called before any log is fetched, which can use up a short stop.
- A log can't be a link out of the site's folder.
- NAME.partial takes its log's full size on disk.
- `--resume` matches names exactly, and trusts NAME.missing while its instrument is unheard.

## What's proved, in short
The compiler proves these of the code that the command runs, on the assumptions given below:
- While the ship keeps to the stated drift, no packet is drowned, and every reply is in its window.
- The ship never plans two transmissions at once, or asks for a reply that could end after it leaves.
- A margin allows for all the drift since its range was measured.
- The ship forgets no hole, and only a log that has every byte is named as a whole one.
- It never asks for a byte that it already has, or for one before a tail, and no copy mixes two logs.
- Saving overwrites no file.

It's only tested that the simulated sea behaves as the proofs assume, that every instrument gets its
turn, that the report is right, and that each saved file really matches its original. The next three
sections give the fine print.

## What's proved, in full
The proofs don't say that a run ends, or can't crash. Nor do they prove that a saved file matches its
original. They cover which bytes count as collected and how a copy is made, but loading the logs and
getting each copy into its file are only tested.

**No packet is drowned.** In a whole collection, no packet reaches its receiver during another
arrival, an echo or the receiver's own transmission, and every reply arrives inside its window
(src/logbook.stet). That covers booked and lone exchanges, and any pattern of losses. It assumes:
- The ship keeps to the stated drift, on any course, sound takes no shortcut, the instruments lie
  where they're listed, and none answers from beyond the reach (src/truth.stet).
- The travel times between instruments are worked out correctly from those positions.
- Each packet is sent when it was planned, for as long, and no reply is taken for another. Damage
  that got past the checksum of a request or of a reply's head could break that.

**The ship never plans two transmissions at once,** however fast it really drifts and whatever it
hears (src/traffic.stet). That the simulation and timetable.csv keep to the plan is only tested.

**Margins widen with age.** A reply's window allows for the drift on both legs since its range was
measured. Until the range is measured again, asking for the same reply later, to be sent later,
never narrows its window (src/windows.stet). Within the stated drift, the true range stays inside
the margin.

**No hole is forgotten** (src/download.stet, src/collector.stet and src/results.stet).
- Each byte of a log is collected, under way, still to be asked for or skipped, and just one of
  those. A byte is skipped exactly when it's before the tail and isn't held.
- A byte counts as collected exactly when it's held, or was asked for and came in a frame that wasn't
  found damaged. Damaged frames go back to be asked for again, as does all of a reply that never comes.
- A log counts as complete exactly when it has every byte, and its missing ranges are just the bytes
  that weren't collected.
- When a log is saved, only a complete one is named NAME.log. Any other gets a NAME.missing, and a
  NAME.partial if its instrument was heard or has an earlier file.
- Copying a log gives the original from first byte to last, with zeros in place of the missing
  ranges, provided that the file doesn't change while it's read.

**A visit keeps what's held** (src/collector.stet, src/missing.stet, src/originals.stet and
src/results.stet).
- The ship starts with just the held bytes, and never asks for a byte that it has. It drops them
  only if the instrument's first reply shows a changed or shorter log, and then drops them all.
- The held bytes of a NAME.partial are just those outside the ranges read from its NAME.missing.
- A log is found to have changed exactly when it's shorter than the earlier file, or differs in a
  held byte, provided that neither file changes while it's read.
- No copy mixes two logs. A heard instrument's comes from its present log alone, and an unheard one's
  from its earlier file alone, with the same holes.

**No byte before a log's tail is asked for,** whatever is lost (src/collector.stet and
src/download.stet). The tail goes by the size in the first reply that's heard, and never moves. A log
counts as having its tail exactly when it has every byte of it.

**Saving overwrites no file, and removes only its folder of drafts** (src/results.stet). That's
unfinished/, which it makes in `--out` after locking that and finding it empty. Anyone else's file in
unfinished/ is moved or removed with the drafts. Otherwise the program only makes folders and new
files, and moves files to free names. That it moves no file from outside unfinished/ is only tested.

**The sea's quick check for collisions errs on the safe side** (src/lookout.stet), among the sounds
that it's told of. It calls a reply clear only if no request or other reply overlaps it at the ship.
It calls a request clear only if no reply from within reach overlaps it at its instrument, and it was
sent a set gap apart from every other request.

No reply is asked for whose window ends after the ship time, and no bytes can crash the decoding of
a request, or of a reply's head.

## What's checked on every run
- Each damaged frame's flips are tried against its checksum. If damage to a log ever got past one,
  the run would stop with code 3, and save nothing.
- A log or an earlier file of over 64 KiB is hashed at the start, and again as it's copied. If it has
  been cut, replaced or altered by the end of that, the run stops with code 2, and saves nothing.
- The sea counts each packet that's lost under another sound, and the report gives the count.
- The planner's clock never runs backward, nothing is booked during a lone exchange or for an
  instrument that hasn't been measured, and a group only changes while nothing is under way.
  "No packet is drowned" rests on these checks, which would crash the run.
- No request starts before all of the three latest sends. "The ship never plans two transmissions at
  once" rests on that check too.

## What's only tested
Tests check each of these, and no proof does:
- That the simulation meets the assumptions of "No packet is drowned", and that the options reach the
  planner. Generated trips at the full stated drift have no collisions.
- That the count of collisions is right: the sea tells its quick check of every sound, the gap keeps
  requests apart at each instrument, and an estimated travel time is the exact one. Three
  `tested claim`s, in src/sea.stet and src/course.stet, compare the shortcuts with the long way.
- That a packet that fits is booked, that the latest measurement is used, and that the ship goes on
  asking until it has a log or its tail, its instrument is given up or time runs out.
- That no instrument is starved: eight are served at a time, a free place is filled within 100
  requests, and silent instruments take turns. Generated sites check that from their timetables.
- That `--tail` reaches both collections, that a tail is fetched earliest first, and that its frames
  count from its own first byte.
- Which frames are found damaged, and that the size that the ship hears is the original's.
- That every exchange, loss and collision is the same, to the microsecond, as in src/plain/. That's a
  slow, plain version that sends and checks every byte. Its few claims are only tried on samples.
- The packet format, how long a packet takes to send, the exit code, and the text of the report and
  of NAME.missing.
- Reading the site's list and loading its logs, and that touching a file or adding to a log never
  stops a run.
- That every instrument's files are written and moved into `--out`, that each gets the whole copy of
  its own log and nothing else, and that `--out` stays locked meanwhile.
- That each visit of a chain starts from what the last one saved: reading the earlier folder, which
  folders are refused, and that each instrument gets its own held bytes and comparison. Generated
  chains of five visits, with tails and without, check the files, the counts and that the earlier
  folder is unchanged.

## How it works
A request tells its instrument how long to wait before replying, so instruments need no common clock.
The simulation doesn't move the logs' bytes. Whether a frame passes its checksum depends only on which
bits were flipped, so it works from those, and saves a log by copying the collected bytes from the
original.

| To see how the command | Read, in src/ |
|-|-|
| reads the options, the site and an earlier visit | main.stet, options.stet, site.stet, earlier.stet and instrument.stet |
| chooses whom to serve | rota.stet |
| asks for bytes, and keeps track of what came | collector.stet, contact.stet, download.stet and ledger.stet |
| works out when a packet may be heard at each modem | ranging.stet and windows.stet |
| finds room for a packet among sorted intervals | timetable.stet, calendar.stet and overheard.stet |
| waits for quiet water, and keeps the ship's own sends apart | traffic.stet and sends.stet |
| lays out a packet | wire.stet |
| simulates the collection, in a sea that sees nothing of the plan | voyage.stet and sea.stet |
| compares times, watches for collisions and saves, on other threads | crew.stet |
| reads a large file again, and notices if it has changed | originals.stet and fingerprint.stet |
| names and writes the saved files | saved_folder.stet, missing.stet, timetable_csv.stet and results.stet |

With 256 deep-water instruments and 270 MB of logs, a whole collection on four cores takes about
0.3 s and 5 MB, or 0.4 s and 6 MB with `--out`. src/main.counts is a profile of such a run, to be
taken again with `stet build --profile` if the busiest code is rewritten.

## Changing it
NOTES.md has the rules that a change has to keep. Check your work with `stet prove --thorough`, and
then `stet test --thorough --scripts`. A module's tests are beside it, those of the whole command are
in src/command/, and the scripts in test/ try the built command at real sizes. src/plain/, the tests'
own models and the spec functions repeat the code on purpose, so that one slip can't change both.
