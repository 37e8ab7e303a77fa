// A sheet as the text of its file.
import json
import ./measure { Datum }
import ./sheet { Sheet }

// What a file says. One that was edited by hand may list its samples in any order, so the only way
// to get at its sheet is to have them sorted.
pub type Stored { as_listed: Sheet }

// A sheet that breaks a pit's rules is refused, and so is one with an unknown field, which the next
// save would drop.
pub fn decode(bytes: [u8]) -> Stored { Stored { as_listed: json.decode_saved<Sheet>(bytes) } }

pub fn encode(sheet: Sheet) -> Text { json.pretty(json.encode(sheet)) + "\n" }

pub fn Stored.sheet(take self) -> Sheet {
  claim result.pit.has_sorted_samples()

  @as_listed.pit.sort_samples()
  @as_listed
}

// Returns the file's text with another ruler, and its records in the order that it had them.
pub fn Stored.encode_with(take self, datum: Datum) -> Text {
  @as_listed.datum = datum
  encode(@as_listed)
}
