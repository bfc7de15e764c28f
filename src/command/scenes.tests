// What this folder's tests share. They run the real command on a simulated machine.
import server/scenarios { CommandResult, write_file }
import /src/main

// With no drift and no noise, nothing depends on the seed.
pub const calm = "--drift 0 --loss 0 --bit-errors 0"

pub const near_log: Text = "near\n".repeat(400)
pub const far_log: Text = "far!\n".repeat(1000)

pub fn numbered(size: Size) -> Text {
  List.filled_by(100, n => "{n.zero_pad(3)}\n").join("")[..size]
}

// An instrument's row in the list, and its log.
pub data Mooring { name: Text, place: Text, log: List<u8> }

pub fn moored(name: Str, place: Str, log: [u8]) -> Mooring { Mooring { name, place, log } }

// These two are 1 and 3 seconds from the ship.
pub fn near(log: [u8]) -> Mooring { moored("near", "1200,0,900", log) }

pub fn far(log: [u8]) -> Mooring { moored("far", "0,-3600,2700", log) }

pub fn ridge(log: [u8]) -> Mooring { moored("ridge", "0,0,3000", log) }

pub fn vent(log: [u8]) -> Mooring { moored("vent", "4000,0,3000", log) }

pub fn shelf(log: [u8]) -> Mooring { moored("shelf", "0,0,1500", log) }

pub const near_and_far: List<Mooring> = [near(near_log), far(far_log)]

pub fn write_site(moorings: [Mooring]) {
  rows = moorings.map(mooring => "{mooring.name},{mooring.place}\n")
  write_file("site/instruments.csv", "name,east,north,depth\n{rows.join("")}")
  for mooring in moorings { write_file("site/{mooring.name}.log", mooring.log) }
}

pub fn with_site(moorings: [Mooring], scene: fn()) {
  scenarios.run(main.main, autostart: false, files: [], () => {
    write_site(moorings)
    scene()
  })
}

// The folder v1 is a finished visit, which has no logs until the scene writes them.
pub fn with_earlier_visit(moorings: [Mooring], scene: fn()) {
  with_site(moorings, () => {
    write_file("v1/timetable.csv", "")
    scene()
  })
}

pub fn refusal(message: Str) -> CommandResult {
  CommandResult { exit_code: 2, stderr: "timetable: {message}\n" }
}

// Returns each hole's first and last offsets. The tests read a list for themselves, so that they
// don't share a mistake with src/missing.stet.
pub fn parse_holes(list: Str) -> List<(Int, Int?)> {
  list.lines().map(hole => {
    ends = hole.split('-').map(offset => offset.to_int())
    (ends[0] else panic("a hole has a start"), ends[1])
  })
}

pub fn with_holes(log: Str, holes: Str) -> Text {
  var bytes = copy log.bytes
  for (first, last) in parse_holes(holes) {
    bytes[first..(last else panic("a hole has two offsets")) + 1].fill(0)
  }

  bytes.into_text() else panic("the logs are ASCII")
}
