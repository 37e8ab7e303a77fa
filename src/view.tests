// The keys, the forms and the layout. What they record is tested by topic, in features/.
import ./features/driver {
  Driver, Step, down, escape, opened, screen_after, select_row, sheet_after, up,
}
import ./features/pits {
  crusted_pit, four_temperatures, full_sheet, half_described_pit, three_layers, two_samples,
}

test "a new sheet asks for the pit's depth" {
  expect screen_after("").contains("Pit depth")
  expect screen_after("0\r").contains("Pit depth must be 0.1 to 500000 cm.")
  expect screen_after("120.5\r").contains("Snow pit, 120.5 cm deep")
}

test "h switches between depth and height" {
  expect screen_after("120\rh").contains("Height from the floor")
  expect screen_after("120\rhh").contains("Depth from the surface")
}

test "a refused entry changes nothing, and goes back to the field to correct" {
  var driver = Driver {}
  expect driver.press("{three_layers}a10\r5\rzz\rk\r").contains("Grain shape must be one of")
  expect driver.sheet() == sheet_after(three_layers)
  expect driver.press("\x7f\x7ffc\r\r").contains("2 10–15 5 FC K")
  expect driver.press("a29\r2\r\r\r").contains("would overlap two layers")
  expect driver.press("{escape}a99\r2\r\r\r").contains("Thickness can be at most 1 cm there.")
}

test "temperatures are listed from the surface down, with the steep ones marked" {
  screen = screen_after(three_layers + four_temperatures)
  expect screen.contains("0 -20.00 25.0 ! steep") and screen.contains("10 -17.50 10.0 ! steep")
  expect screen.contains("30 -15.50 5.8\n") and screen.contains("or more at 0–30 cm")
  expect screen_after("{three_layers}{four_temperatures}h").contains("or more at 70–100 cm")
}

test "every steep zone is listed, on either ruler" {
  start = "{three_layers}{four_temperatures}a40\r-15\ra45\r-14\ra100\r-13\r"
  expect screen_after(start).contains("or more at 0–30, 40–45, 90–100 cm\n")
  expect screen_after("{start}h").contains("or more at 70–100, 55–60, 0–10 cm\n")
}

test "a Steep line that has no room for every zone shows that it's cut short" {
  zigzag = List.filled_by(20, i => "a{5 * i}\r-{1 + i / 2}\r").join("")
  expect screen_after("100\r2{zigzag}")
    .lines()
    .any(line => line.starts_with("Steep !") and line.ends_with("35–40, 45–50 cm and 4 more"))
}

test "a layer has the temperature at its middle, and is marked only if a steep zone enters it" {
  screen = screen_after("{three_layers}{four_temperatures}1")
  expect screen.contains("1 0–30 30 RG P -17.0!")
  expect screen.contains("2 30–31 1 IF I -15.5") and not screen.contains("-15.5!")
}

test "a temperature can be moved or deleted, but not put on top of another" {
  start = three_layers + four_temperatures
  expect screen_after("{start}e40\r\r").contains("40 -15.50 7.0")
  expect sheet_after("{start}x").pit.readings.map(reading => reading.depth) == [0, 10, 90]
  expect screen_after("{start}e10\r\r").contains("already a temperature there")
  expect sheet_after("{start}e10\r\r") == sheet_after(start)
}

test "a temperature that snow can't have is refused" {
  expect screen_after("100\r2a5\r12\r").contains("Check the sign")
  expect screen_after("100\r2a5\r-300\r").contains("absolute zero")
  expect screen_after("100\r2a101\r-3\r").contains("Depth can be at most the pit's 100 cm.")
}

test "a straddling sample is called mixed, and gives no layer its density" {
  var driver = Driver {}
  screen = driver.press(three_layers + two_samples)
  expect screen.contains("10–13 30/100 300.0 1") and screen.contains("29–32 50/100 500.0 mixed 1–3")
  expect screen.contains("500.0 kg/m³, mixed from layers 1–3, so it's no layer's density.")
  expect screen.contains("2 layers: #2, 3")

  layers = driver.press("1")
  expect layers.contains("1 0–30 30 RG P 300.0") and layers.contains("2 30–31 1 IF I –")
  expect not layers.contains("500.0")
  expect driver.press("4").contains("2 30–31 1 1 mixed sample")
}

test "moving a boundary through a sample puts its layer back on the list" {
  var driver = Driver {}
  screen = driver.press("{three_layers}{two_samples}1{up}{up}e\r12\r\r\r")
  expect screen.contains("1 0–12 12 RG P –") and screen.contains("3 layers: #1, 2, 3")
  expect driver.press("3").contains("10–13 30/100 300.0 mixed 1–2")
}

test "the list of layers to sample offers a place in the middle of each" {
  var driver = Driver {}
  screen = driver.press("{three_layers}{two_samples}{each("", "h")}4{down}\r\r\r\r25\r")
  expect screen.contains("250.0 kg/m³, from layer 3.") and screen.contains("1 layer: #2")
  expect driver.sheet().pit.samples[2].span.top == 64
  expect driver.press("a\r1\r10\r9\r").contains("Every layer has a sample.")
}

test "a sample can be corrected or deleted" {
  start = three_layers + two_samples
  expect screen_after("{start}e31\r\r\r\r").contains("31–34 50/100 500.0 3")
  expect sheet_after("{start}x").pit.samples.size == 1
  expect sheet_after("{start}4x") == sheet_after(start)
}

test "a sample that can't be snow is refused" {
  expect screen_after("100\r3a0\r3\r100\r100.01\r").contains("denser than water")
  expect screen_after("100\r3a0\r3\r100\r0\r").contains("Mass must be more than 0.")
  expect screen_after("100\r3a0\r3\r0\r30\r").contains("Volume must be")
}

test "the water is called partial until all of the wall has a density" {
  var driver = Driver {}
  expect driver.press(three_layers).contains("Water not known until there's a sample")
  expect driver.press(two_samples)
    .contains("102 mm so far (68 cm unknown, 6 cm sampled, 26 cm inferred)")
  expect driver.press("a60\r\r\r25.01\r").contains("Water 272.1 mm (9 cm sampled, 91 cm inferred)")
}

// Returns the finding with this title, once the keys are typed and the screen has this size.
fn finding_after(keys: Str, title: Str, columns: Int, rows: Int = 24) -> Text {
  var driver = Driver {}
  _ = driver.press(keys)
  driver.session.resize((columns, rows))
  screen = driver.press("")
  screen.lines().filter_map(line => line.strip_prefix("{title} "))[0]
}

test "a long To sample line has whole numbers, and counts the rest" {
  (columns, ending) = each((80, "13, 14 and 11 more"), (79, "13 and 12 more"))
  expect finding_after("200\r" + "a\r8\rrg\rp\r".repeat(25), "To sample", columns)
    == "25 layers: #1, 2, 3, 4, 5, 6, 7, 8, 9, 10, 11, 12, {ending}"
}

test "a long Steep line has whole zones and counts the rest, or else is cut at a space" {
  (ruler, columns, zones) = each(
    ("", 80, "0–10, 20–30, 40–50, 60–70, 80–90 cm and 5 more"),
    ("h", 80, "190–200, 170–180, 150–160, 130–140 cm and 6 more"),
    ("h", 45, "190–200,…"),
  )

  stairs = List.filled_by(21, i => "a{10 * i}\r{-30.0 + 1.5 * F64((i + 1) / 2)}\r").join("")
  expect finding_after("200\r2{stairs}{ruler}", "Steep", columns) == "! 10 °C/m or more at {zones}"
}

test "a long Water line is cut at a space" {
  (columns, ending) = each((80, " 100.2 cm sampled, 180.3 cm…"), (50, "…"))
  expect finding_after("400\ra\r280.5\rrg\rp\r3a0\r100.2\r100\r38\r", "Water", columns)
    == "1065.9 mm so far (119.5 cm unknown,{ending}"
}

test "a finding that fills its row keeps its last digit, however short the screen is" {
  expect finding_after("120\r" + "a\r10\rrg\rp\r".repeat(12), "To sample", 60, rows: each(5..=10))
    == "12 layers: #1, 2, 3, 4, 5, 6, 7, 8, 9, 10, 11, 12"
}

test "p gives the drawing the whole width, and the arrows still select" {
  screen = screen_after("{three_layers}p{up}")
  expect screen.contains("▶2 IF") and not screen.contains("Thick")
  expect screen_after("{three_layers}p{up}p").contains("Thick")
}

test "every table gives heights once they're selected" {
  (tab, depths, heights) = each(
    ("1", "1 0–30 30 RG P", "1 70–100 30 RG P"),
    ("2", "10 -17.50", "90 -17.50"),
    ("3", "29–32 50/100", "68–71 50/100"),
    ("4", "3 31–100 69 1 mixed", "3 0–69 69 1 mixed"),
  )

  expect screen_after("{full_sheet}{tab}").contains(depths)
  expect screen_after("{full_sheet}{tab}h").contains(heights)
}

test "accepting any record's form as it stands changes nothing, on either ruler" {
  (tab, accept) = each(("1", "e\r\r\r\r"), ("2", "e\r\r"), ("3", "e\r\r\r\r"))
  var driver = Driver {}
  _ = driver.press("{full_sheet}{each("", "h")}{tab}{up.repeat(3)}{down.repeat(each(0..4))}")
  before = driver.sheet()
  expect not driver.press(accept).contains("Esc cancel") and driver.sheet() == before
}

test "x deletes the selected temperature or sample, and no other record" {
  row = each(0..3)
  start = full_sheet + each("", "h")
  before = sheet_after(start).pit
  var readings = copy before.readings, cuts = copy before.samples
  _ = readings.remove(row)
  _ = cuts.remove(row)

  fewer_readings = sheet_after("{start}{select_row(2, row)}x").pit
  expect fewer_readings.readings == readings and fewer_readings.samples == before.samples
  fewer_samples = sheet_after("{start}{select_row(3, row)}x").pit
  expect fewer_samples.samples == cuts and fewer_samples.readings == before.readings
}

test "each refusal says why, and leaves nothing to undo" {
  (keys, reason) = each(
    ("1a30\r1\rfc\rk\r", "That's all of layer 2. Edit it instead."),
    ("1a29\r2\r\r\r", "That would overlap two layers."),
    ("1a100\r1\r\r\r", "Top must be less than the pit's 100 cm."),
    ("1a40\r1\rfc\rzz\r", "Hardness must be one of"),
    ("{select_row(1, 0)}e1\r29\r\r\r", "The top layer has to reach the surface."),
    ("{select_row(1, 0)}e\r31\r\r\r", "That would leave nothing of layer 2."),
    ("{select_row(1, 2)}e\r68\r\r\r", "The bottom layer has to reach the floor."),
    ("{select_row(2, 0)}e90\r\r", "There's already a temperature there."),
    ("{select_row(2, 0)}e5\r1\r", "Temperature can't be above 0 °C"),
    ("{select_row(3, 0)}e98\r\r\r\r", "Cutter height can be at most 2 cm there."),
    ("d89.9\r", "That would leave a temperature below the floor."),
    ("d97.9\r", "That would leave a sample below the floor."),
  )

  var driver = opened("{full_sheet}a95\r\r\r30\r")
  start = driver.sheet()
  expect driver.press(keys).contains(reason) and driver.sheet() == start
  _ = driver.press(escape)
  expect driver.press("u").contains("nothing to undo")
}

test "what's typed in a form that's canceled is dropped" {
  var driver = Driver {}
  _ = driver.press("{full_sheet}{each("1e", "2e", "3e", "4a", "d")}50xuh")
  expect not driver.press(escape).contains("Esc cancel")
    and driver.sheet() == sheet_after(full_sheet)
}

test "the arrows go back to correct an answer, and on again" {
  readings = sheet_after("100\r2a10\r-5{up}\x7f\x7f20{down}\r").pit.readings
  expect readings.map(reading => "{reading.celsius} at {plain(reading.depth)}") == ["-5.00 at 20"]
}

test "on a short screen, Page Down scrolls a form to the reason for a refusal" {
  reason = "Grain shape must be one of the codes above, or ?."
  var driver = opened(half_described_pit)
  driver.session.resize((80, 10))
  refused = driver.press("a10\r5\rzz\rk\r")
  expect refused.contains("New layer") and not refused.contains(reason)
  expect driver.press("\x1b[6~").contains(reason)
}

test "Delete does what x does" {
  expect sheet_after("{full_sheet}\x1b[3~") == sheet_after("{full_sheet}x")
}

test "e and x do nothing in an empty table" {
  var driver = Driver {}
  screen = driver.press("{three_layers}{each("2", "3")}{each("e", "x")}")
  expect driver.sheet() == sheet_after(three_layers)
  expect not screen.contains("Esc cancel") and not screen.contains("Deleted")
}

// A panic in the view would fail this too.
test "whatever is typed, undo leads back to the pit that it began with" (steps: List<Step>) {
  var driver = opened(full_sheet)
  start = driver.sheet()
  taken = steps.first_items(25)
  for step in taken { _ = driver.take_step(step) }

  _ = driver.press("u".repeat(taken.size))
  expect driver.sheet().pit == start.pit
}

test "a screen of any size can be drawn" (columns: u8, rows: u8, step: Step) {
  var driver = Driver {}
  _ = driver.press(each(full_sheet, "0.1\r", "500000\r2a500000\r0\r3a0\r0.1\r1000000\r0.01\r"))
  driver.session.resize((Int(columns), Int(rows / 4)))
  _ = driver.take_step(step)
  _ = driver.press("p{"+".repeat(25)}")
}

test "no number in a table is cut short, and a narrow screen leaves out the drawing" {
  var driver = Driver {}
  screen = driver.press("500000\re\r\rrg\rp\r3a499990.5\r9.5\r999999.9\r312345.67\r")
  expect screen.contains("499990.5–500000 312345.67/999999.9 312.3 1")
  driver.session.resize((50, 24))
  expect driver.press("1").contains("1 0–500000 500000 RG P 312.3")
  expect not driver.press("").contains("┤") and driver.press("p").contains("┤")
}

test "- zooms back out, and no further than the whole pit" {
  whole = screen_after("{three_layers}p")
  expect screen_after("{three_layers}p++-") == screen_after("{three_layers}p+")
  expect screen_after("{three_layers}p+") != whole and screen_after("{three_layers}p+--") == whole
}

test "= zooms in as + does" {
  zoomed = screen_after("{crusted_pit}p++")
  expect screen_after("{crusted_pit}p==") == zoomed and screen_after("{crusted_pit}p") != zoomed
}

test "each tab keeps its own selection" {
  expect screen_after("{full_sheet}1{up}\x1b[C{up}{up}\x1b[De").contains("Layer 2")
}
