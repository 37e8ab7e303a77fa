// Keeps a sheet in a JSON file.
import io
import json
import ./sheet { Sheet }

pub type SheetFile {
  path: Path,
  // What the file held when this program last read or wrote it.
  held: Sheet?,
  // A save that failed may still have reached the file.
  attempted: Sheet? = none,
  // False for as long as the sheet has only been looked at.
  has_tried_to_save: Bool = false,
}

pub type ChangedElsewhere {}

ChangedElsewhere is Shown {
  fn text(self) -> LogLine { "another program has changed the file" }
}

// Returns the file and its sheet, which is none if the file doesn't exist yet. One that breaks a
// pit's rules is refused, and so is one with an unknown field, which the next save would drop.
pub fn open(path: Path) -> (SheetFile, Sheet?) {
  bytes = io.read(path) catch io.Error { reason: :missing, .. } {
    return (SheetFile { path, held: none }, none)
  }

  sheet = json.decode_saved<Sheet>(bytes)
  (SheetFile { path, held: sheet }, sheet)
}

pub fn SheetFile.holds(self, sheet: Sheet) -> Bool {
  @attempted is none and @held is some(held) and held == sheet
}

// Replaces the whole file or none of it, and fails if that would overwrite someone else's work.
pub fn SheetFile.save(edit self, sheet: Sheet) {
  @has_tried_to_save = true
  path = copy @path
  io.update(path, wait: 1s, contents => {
    if contents is some(bytes) {
      found = json.decode_saved<Sheet>(bytes) catch _ { fail ChangedElsewhere {} }
      if @held != some(found) and @attempted != some(found) { fail ChangedElsewhere {} }
      @held = found
    }

    @attempted = sheet
    to_json(sheet).into_bytes()
  })

  @held = sheet
  @attempted = none
}

// Leaves the sheet in the file, or fails. Another program may have replaced or removed the file
// since the last save, so it's read again, unless the sheet was only looked at.
pub fn SheetFile.finish(edit self, sheet: Sheet) {
  if @holds(sheet) and (not @has_tried_to_save or reads_as(@path, sheet)) { return }
  @save(sheet)
}

// If the file can't be read, the save that follows says why.
fn reads_as(path: Path, sheet: Sheet) -> Bool {
  (_, found) = open(path) catch _ { return false }
  found == some(sheet)
}

pub fn to_json(sheet: Sheet) -> Text { json.pretty(json.encode(sheet)) + "\n" }
