// Keeps a sheet in a JSON file.
import io
import ./pit { Pit }
import ./sheet { Sheet }
import ./sheet_json { Stored }

pub type SheetFile {
  path: Path,
  // The sheet as it was when it was last opened or saved.
  held: Sheet?,
  // A save that failed may still have reached the file.
  attempted: Pit? = none,
  // False for as long as the sheet has only been looked at, on either ruler.
  has_recorded: Bool = false,
}

pub type ChangedElsewhere {}

ChangedElsewhere is Shown {
  fn text(self) -> LogLine { "another program has changed the file" }
}

pub fn read(path: Path) -> Sheet { sheet_json.decode(io.read(path)).sheet() }

// Returns the file and its sheet, which is none if the file doesn't exist yet.
pub fn open(path: Path) -> (SheetFile, Sheet?) {
  sheet = read(path) catch io.Error { reason: :missing, .. } {
    return (SheetFile { path, held: none }, none)
  }

  (SheetFile { path, held: sheet }, sheet)
}

pub fn SheetFile.holds(self, sheet: Sheet) -> Bool {
  @attempted is none and @held is some(held) and held == sheet
}

// Replaces the whole file or none of it, and never overwrites someone else's records. That's a
// failure, unless the ruler is all that there is to save.
pub fn SheetFile.save(edit self, sheet: Sheet) {
  if @held?.pit != some(sheet.pit) { @has_recorded = true }
  if @has_recorded { @overwrite(sheet) } else { @save_ruler(sheet) }
  @held = sheet
  @attempted = none
}

// Only the pits are compared, since another copy that has switched the ruler has recorded nothing.
fn SheetFile.overwrite(edit self, sheet: Sheet) {
  path = copy @path
  io.update(path, wait: 1s, contents => {
    if contents is some(bytes) {
      found = decode_own(bytes).sheet()
      is_ours = @held?.pit == some(found.pit) or @attempted == some(found.pit)
      if not is_ours { fail ChangedElsewhere {} }
      @held = found
    }

    @attempted = sheet.pit
    sheet_json.encode(sheet).into_bytes()
  })
}

// Leaves the records as the file lists them. If it's gone, or has other records by now, the ruler
// just isn't remembered.
fn SheetFile.save_ruler(edit self, sheet: Sheet) {
  path = copy @path
  io.update(path, wait: 1s, contents => {
    found = decode_own(contents else fail ChangedElsewhere {})
    if (copy found).sheet().pit != sheet.pit { fail ChangedElsewhere {} }
    @attempted = sheet.pit
    found.encode_with(sheet.datum).into_bytes()
  }) catch e {
    // An update can fail before it finds that the file is gone, as when its folder has gone too.
    if e is io.Error(error) and io.stat(path) is not none { fail error }
  }
}

// The file had a sheet when it was last opened or saved, so anything else is another program's.
fn decode_own(bytes: [u8]) -> Stored {
  sheet_json.decode(bytes) catch _ { fail ChangedElsewhere {} }
}

// Leaves the sheet in the file, or fails. Another program may have replaced or removed the file
// since the last save, so it's read again, unless the sheet was only looked at.
pub fn SheetFile.keep(edit self, sheet: Sheet) {
  if @holds(sheet) and (not @has_recorded or has_pit(@path, sheet.pit)) { return }
  @save(sheet)
}

// If the file can't be read, the save that follows says why.
fn has_pit(path: Path, recorded: Pit) -> Bool {
  (_, found) = open(path) catch _ { return false }
  found?.pit == some(recorded)
}
