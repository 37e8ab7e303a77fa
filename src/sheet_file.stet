// Keeps a sheet in its file, which other copies of the program may have open too.
import io
import ./pit { Pit }
import ./sheet { Sheet }
import ./sheet_json { Stored }

type Role =
  // This copy has changed no record. It saves just the ruler, and doesn't mind what becomes of the
  // file.
  | looking
  // A save has found a record changed. From then on, even after undo, this copy's sheet has to be
  // in the file.
  | recording

pub type SheetFile {
  path: Path,
  role: Role,
  // What a change is measured from: the sheet that was opened, or that a save last dealt with. The
  // file may have changed or gone since, and a copy that's looking may not have written it at all.
  baseline: Sheet?,
  // The records of a write that failed, and may have reached the file anyway.
  unconfirmed: Pit? = none,
}

pub type ChangedElsewhere {}

ChangedElsewhere is Shown {
  fn text(self) -> LogLine { "another program has changed the file" }
}

pub fn read(path: Path) -> Sheet { sheet_json.decode(io.read(path)).sheet() }

// Returns the file and its sheet, which is none if the file doesn't exist yet.
pub fn open(path: Path) -> (SheetFile, Sheet?) {
  sheet = read(path) catch io.Error { reason: :missing, .. } {
    return (SheetFile { path, role: :looking, baseline: none }, none)
  }

  (SheetFile { path, role: :looking, baseline: sheet }, sheet)
}

// Whether the sheet has a change that no save has dealt with. This doesn't look at the file.
pub fn SheetFile.is_behind(self, sheet: Sheet) -> Bool {
  baseline = @baseline else return true
  baseline != sheet or @unconfirmed is not none
}

// Does whatever this copy's role calls for, which may be nothing. If it's recording, its records
// are then in the file, or this fails. The whole file is replaced, or none of it.
pub fn SheetFile.save(edit self, sheet: Sheet) {
  if not @is_behind(sheet) and not @has_lost(sheet.pit) { return }
  if @baseline?.pit != some(sheet.pit) { @role = :recording }
  match @role {
    :looking => @remember_ruler(sheet)
    :recording => @write_sheet(sheet)
  }

  @baseline = sheet
  @unconfirmed = none
}

// Whether the file has been replaced or removed since this copy recorded in it. One that can't be
// read counts too, and the write that follows says why.
fn SheetFile.has_lost(self, recorded: Pit) -> Bool {
  if @role is :looking { return false }
  found = read(@path) catch _ { return true }
  found.pit != recorded
}

// Makes the file if it's missing, and never overwrites someone else's records.
fn SheetFile.write_sheet(edit self, sheet: Sheet) {
  path = copy @path
  io.update(path, wait: 1s, contents => {
    if contents is some(bytes) {
      found = (sheet_json.decode(bytes) catch _ { fail ChangedElsewhere {} }).sheet()
      if not @is_own(found.pit) { fail ChangedElsewhere {} }

      // What was found may be the unconfirmed write, and stays ours if this one fails too.
      @baseline = found
    }

    @unconfirmed = sheet.pit
    sheet_json.encode(sheet).into_bytes()
  })
}

// Only pits are compared, since another copy that has switched the ruler has recorded nothing.
fn SheetFile.is_own(self, found: Pit) -> Bool {
  @baseline?.pit == some(found) or @unconfirmed == some(found)
}

// This is no fault. It's just that io.update writes the file unless its function fails.
type NothingToWrite {}

// If the file is gone, or has other records by now, the ruler just isn't remembered.
fn SheetFile.remember_ruler(edit self, sheet: Sheet) {
  path = copy @path
  io.update(path, wait: 1s, contents => {
    found = stored_with(sheet.pit, contents) else fail NothingToWrite {}
    @unconfirmed = sheet.pit
    found.encode_with(sheet.datum).into_bytes()
  }) catch e {
    match e {
      NothingToWrite(_) => {}
      // An update can fail before it finds that the file is gone, as when its folder has gone too.
      io.Error(error) => if io.stat(path) is not none { fail error }
    }
  }
}

// Returns what the file says, if it's a sheet with just these records.
fn stored_with(records: Pit, contents: [u8]?) -> Stored? {
  found = sheet_json.decode(try contents) catch _ { return none }
  if (copy found).sheet().pit == records { found } else { none }
}
