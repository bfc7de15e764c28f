// All that a run knows of one instrument. The ship knows less: see contact.stet.
import ./contact { LogStatus }
import ./earlier { SavedLog }
import ./held { Held }
import ./originals { Original }
import ./places { Place }

// `saved` is what the earlier visit has of its log, if anything.
pub data Instrument { name: Text, place: Place, log: Original, saved: SavedLog? = none }

pub fn Instrument.held(self) -> Held { @saved?.held else Held.nothing() }

pub fn Instrument.log_status(self) -> LogStatus {
  LogStatus { size: @log.size(), has_changed: @saved is some(saved) and saved.is_outdated }
}
