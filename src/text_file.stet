// Reads the lists that a run starts from: instruments.csv and NAME.missing.
import io

// Unlike `io.read_text`, this doesn't fail if the file keeps being touched.
pub fn read(path: Path) -> Text {
  io.open(path).read_all().into_text() else fail io.error(path, :not_utf8)
}
