// Keeps a sheet in a JSON file.
import io
import json
import ./sheet { Sheet }

pub type SheetFile {
  path: Path,
  // What the file held when this program last read or wrote it.
  held: Sheet?,
  // A save that failed may still have reached the file.
  attempted: Sheet? = none,
}

pub type ChangedElsewhere {}

ChangedElsewhere is Shown {
  fn text(self) -> LogLine { "another program has changed the file" }
}

// Returns the file and its sheet, which is none if the file doesn't exist yet. One that breaks a
// pit's rules is refused, and so is one with an unknown field, which the next save would drop.
pub fn open(path: Path) -> (SheetFile, Sheet?) {
  bytes = io.read(path) catch io.Error { reason: :missing, .. } {
    return (SheetFile { path, held: none }, none)
  }

  sheet = json.decode_saved<Sheet>(bytes)
  (SheetFile { path, held: sheet }, sheet)
}

pub fn SheetFile.holds(self, sheet: Sheet) -> Bool {
  @attempted is none and @held is some(held) and held == sheet
}

// Replaces the whole file or none of it, and fails if that would overwrite someone else's work.
pub fn SheetFile.save(edit self, sheet: Sheet) {
  path = copy @path
  io.update(path, wait: 1s, contents => {
    if contents is some(bytes) {
      found = json.decode_saved<Sheet>(bytes) catch _ { fail ChangedElsewhere {} }
      if @held != some(found) and @attempted != some(found) { fail ChangedElsewhere {} }
      @held = found
    }

    @attempted = sheet
    to_json(sheet).into_bytes()
  })

  @held = sheet
  @attempted = none
}

pub fn to_json(sheet: Sheet) -> Text { json.pretty(json.encode(sheet)) + "\n" }
