// The keys, the forms and the layout. What they record is tested by topic, in features/.
import ./features/driver {
  Driver, Step, down, escape, opened, screen_after, select_row, sheet_after, up,
}
import ./features/pits { crusted_pit, full_sheet, half_described_pit, three_layers }

test "a new sheet asks for the pit's depth" {
  expect screen_after("").contains("Pit depth")
  expect screen_after("0\r").contains("Pit depth must be 0.1 to 500000 cm.")
  expect screen_after("120.5\r").contains("Snow pit, 120.5 cm deep")
}

test "a refused entry changes nothing, and goes back to the field to correct" {
  var driver = Driver {}
  expect driver.press("{three_layers}a10\r5\rzz\rk\r").contains("Grain shape must be one of")
  expect driver.sheet() == sheet_after(three_layers)
  expect driver.press("\x7f\x7ffc\r\r").contains("2 10–15 5 FC K")
  expect driver.press("a29\r2\r\r\r").contains("would overlap two layers")
  expect driver.press("{escape}a99\r2\r\r\r").contains("Thickness can be at most 1 cm there.")
}

test "each refusal says why, and leaves nothing to undo" {
  (keys, reason) = each(
    ("1a30\r1\rfc\rk\r", "That's all of layer 2. Edit it instead."),
    ("1a29\r2\r\r\r", "That would overlap two layers."),
    ("1a100\r1\r\r\r", "Top must be less than the pit's 100 cm."),
    ("1a40\r1\rfc\rzz\r", "Hardness must be one of"),
    ("{select_row(1, 0)}e1\r29\r\r\r", "The top layer has to reach the surface."),
    ("{select_row(1, 0)}e\r31\r\r\r", "That would leave nothing of layer 2."),
    ("{select_row(1, 2)}e\r68\r\r\r", "The bottom layer has to reach the floor."),
    ("{select_row(2, 0)}e90\r\r", "There's already a temperature there."),
    ("{select_row(2, 0)}e5\r1\r", "Temperature can't be above 0 °C"),
    ("{select_row(3, 0)}e98\r\r\r\r", "Cutter height can be at most 2 cm there."),
    ("d89.9\r", "That would leave a temperature below the floor."),
    ("d97.9\r", "That would leave a sample below the floor."),
  )

  var driver = opened("{full_sheet}a95\r\r\r30\r")
  start = driver.sheet()
  expect driver.press(keys).contains(reason) and driver.sheet() == start
  _ = driver.press(escape)
  expect driver.press("u").contains("nothing to undo")
}

test "what's typed in a form that's canceled is dropped" {
  var driver = Driver {}
  _ = driver.press("{full_sheet}{each("1e", "2e", "3e", "4a", "d")}50xuh")
  expect not driver.press(escape).contains("Esc cancel")
    and driver.sheet() == sheet_after(full_sheet)
}

test "the arrows go back to correct an answer, and on again" {
  readings = sheet_after("100\r2a10\r-5{up}\x7f\x7f20{down}\r").pit.readings
  expect readings.map(reading => "{reading.celsius} at {plain(reading.depth)}") == ["-5.00 at 20"]
}

test "on a short screen, Page Down scrolls a form to the reason for a refusal" {
  reason = "Grain shape must be one of the codes above, or ?."
  var driver = opened(half_described_pit)
  driver.session.resize((80, 10))
  refused = driver.press("a10\r5\rzz\rk\r")
  expect refused.contains("New layer") and not refused.contains(reason)
  expect driver.press("\x1b[6~").contains(reason)
}

test "accepting any record's form as it stands changes nothing, on either ruler" {
  (tab, accept) = each(("1", "e\r\r\r\r"), ("2", "e\r\r"), ("3", "e\r\r\r\r"))
  var driver = Driver {}
  _ = driver.press("{full_sheet}{each("", "h")}{tab}{up.repeat(3)}{down.repeat(each(0..4))}")
  before = driver.sheet()
  expect not driver.press(accept).contains("Esc cancel") and driver.sheet() == before
}

test "h switches between depth and height" {
  expect screen_after("120\rh").contains("Height from the floor")
  expect screen_after("120\rhh").contains("Depth from the surface")
}

test "every table gives heights once they're selected" {
  (tab, depths, heights) = each(
    ("1", "1 0–30 30 RG P", "1 70–100 30 RG P"),
    ("2", "10 -17.50", "90 -17.50"),
    ("3", "29–32 50/100", "68–71 50/100"),
    ("4", "3 31–100 69 1 mixed", "3 0–69 69 1 mixed"),
  )

  expect screen_after("{full_sheet}{tab}").contains(depths)
  expect screen_after("{full_sheet}{tab}h").contains(heights)
}

test "each tab keeps its own selection" {
  expect screen_after("{full_sheet}1{up}\x1b[C{up}{up}\x1b[De").contains("Layer 2")
}

test "x deletes the selected temperature or sample, and no other record" {
  row = each(0..3)
  start = full_sheet + each("", "h")
  before = sheet_after(start).pit
  var readings = copy before.readings, cuts = copy before.samples
  _ = readings.remove(row)
  _ = cuts.remove(row)

  fewer_readings = sheet_after("{start}{select_row(2, row)}x").pit
  expect fewer_readings.readings == readings and fewer_readings.samples == before.samples
  fewer_samples = sheet_after("{start}{select_row(3, row)}x").pit
  expect fewer_samples.samples == cuts and fewer_samples.readings == before.readings
}

test "x says Deleted only if a record was" {
  (tab, is_deleted) = each(("1", true), ("2", true), ("3", true), ("4", false))
  expect screen_after("{full_sheet}{tab}x").contains("Deleted. Press u to undo.") == is_deleted
  expect not screen_after("100\rx").contains("Deleted")
}

test "Delete does what x does" {
  expect sheet_after("{full_sheet}\x1b[3~") == sheet_after("{full_sheet}x")
}

test "e and x do nothing in an empty table" {
  var driver = Driver {}
  screen = driver.press("{three_layers}{each("2", "3")}{each("e", "x")}")
  expect driver.sheet() == sheet_after(three_layers)
  expect not screen.contains("Esc cancel") and not screen.contains("Deleted")
}

// A panic in the view would fail this too.
test "whatever is typed, undo leads back to the pit that it began with" (steps: List<Step>) {
  var driver = opened(full_sheet)
  start = driver.sheet()
  taken = steps.first_items(25)
  for step in taken { _ = driver.take_step(step) }

  _ = driver.press("u".repeat(taken.size))
  expect driver.sheet().pit == start.pit
}

test "p gives the drawing the whole width, and the arrows still select" {
  screen = screen_after("{three_layers}p{up}")
  expect screen.contains("▶2 IF") and not screen.contains("Thick")
  expect screen_after("{three_layers}p{up}p").contains("Thick")
}

test "- zooms back out, and no further than the whole pit" {
  whole = screen_after("{three_layers}p")
  expect screen_after("{three_layers}p++-") == screen_after("{three_layers}p+")
  expect screen_after("{three_layers}p+") != whole and screen_after("{three_layers}p+--") == whole
}

test "= zooms in as + does" {
  zoomed = screen_after("{crusted_pit}p++")
  expect screen_after("{crusted_pit}p==") == zoomed and screen_after("{crusted_pit}p") != zoomed
}

test "no number in a table is cut short, and a narrow screen leaves out the drawing" {
  var driver = Driver {}
  screen = driver.press("500000\re\r\rrg\rp\r3a499990.5\r9.5\r999999.9\r312345.67\r")
  expect screen.contains("499990.5–500000 312345.67/999999.9 312.3 1")
  driver.session.resize((50, 24))
  expect driver.press("1").contains("1 0–500000 500000 RG P 312.3")
  expect not driver.press("").contains("┤") and driver.press("p").contains("┤")
}

test "a screen of any size can be drawn" (columns: u8, rows: u8, step: Step) {
  var driver = Driver {}
  _ = driver.press(each(full_sheet, "0.1\r", "500000\r2a500000\r0\r3a0\r0.1\r1000000\r0.01\r"))
  driver.session.resize((Int(columns), Int(rows / 4)))
  _ = driver.take_step(step)
  _ = driver.press("p{"+".repeat(25)}")
}
