// Snow that nobody has described has no density, and stays blank until a layer is entered over it.
import ./driver { Driver, down, escape, opened, screen_after, select_row, sheet_after }
import ./pits { half_described_pit }

// A 200 cm pit that's still one blank layer, with 3 cm of light snow sampled at the surface.
const blank_but_sampled = "200\r3a0\r3\r100\r10\r1"

test "a sample says nothing about the rest of a blank layer" {
  var driver = Driver {}
  screen = driver.press(blank_but_sampled + each("", "e\r\r\rp\ru"))
  expect screen.contains("Water 3 mm so far (197 cm unknown, 3 cm sampled, 0 cm inferred)\n")
  expect screen.contains("To sample 1 layer: #1\n") and screen.contains("1 0–200 200 ? ? –\n")
  expect driver.press("3").contains("0–3 10/100 100.0 1\n")
  expect driver.press("4").contains("1 0–200 200 not described\n")
  expect driver.press("x").contains("once it has a description and a sample of its own.\n")
}

test "a hardness or a grain shape is enough for a layer to take its samples' density" {
  (keys, snow) = each(("e\r\r\rp\r", "? P"), ("e\r\r\rp\rue\r\rrg\r\r", "RG ?"))
  screen = screen_after(blank_but_sampled + keys)
  expect screen.contains("1 0–200 200 {snow} 100.0\n") and screen.contains("To sample none\n")
  expect screen.contains("Water 200 mm (3 cm sampled, 197 cm inferred)\n")
}

test "the blank snow below the described layers is unknown, apart from what was sampled" {
  screen = screen_after("200\ra\r30\rrg\rp\r3a10\r3\r100\r35\ra31\r\r\r20\r")
  expect screen.contains("Water 111 mm so far (167 cm unknown, 6 cm sampled, 27 cm inferred)\n")
  expect screen.contains("To sample 1 layer: #2\n")
}

test "describing the bottom of a blank layer leaves its top blank, on either ruler" {
  (ruler, edge) = each(("", "60"), ("h", "0"))
  var driver = opened(half_described_pit + ruler)
  screen = driver.press("{down}e{edge}\r40\rdh\rf\r")
  expect driver.layers() == "0–30 RG P, 30–60 ? ?, 60–100 DH F"
  expect screen.contains("Water 170 mm so far (30 cm unknown, 6 cm sampled, 64 cm inferred)\n")
  expect screen.contains("To sample 1 layer: #2\n") and screen.contains("▶3 DH")

  _ = driver.press("u")
  expect driver.sheet() == sheet_after(half_described_pit + ruler)
}

test "describing the top of a blank layer leaves the rest blank, down to the floor" {
  var driver = opened(half_described_pit)
  screen = driver.press("{down}e\r20\rfc\r4f\r")
  expect driver.layers() == "0–30 RG P, 30–50 FC 4F, 50–100 ? ?"
  expect screen.contains("Water 96 mm so far (67 cm unknown, 6 cm sampled, 27 cm inferred)\n")
  expect screen.contains("To sample 2 layers: #2, 3\n")
}

const blank_on_top = "100\ra30\r30\rrg\rp\ra\r\rdh\rf\r"

test "a layer can't be moved so far that a described neighbour would cover blank snow" {
  var driver = opened(blank_on_top)
  screen = driver.press("{down}e5\r5\r\r\r")
  expect driver.layers() == "0–30 ? ?, 30–60 RG P, 60–100 DH F"
  expect screen.contains("That would stretch layer 3 over blank snow.")

  _ = driver.press("{escape}e20\r30\r\r\r")
  expect driver.layers() == "0–20 ? ?, 20–50 RG P, 50–100 DH F"
}

// Its second layer is blank, from 30 to 60 cm.
const blank_between = "{half_described_pit}1a60\r40\rdh\rf\r"

test "a layer can be edited over all of a blank neighbour, and no further" {
  var driver = opened(blank_between)
  expect driver.press("e\r61\r\r\r").contains("That would leave nothing of layer 2.")
  expect driver.sheet() == sheet_after(blank_between)

  screen = driver.press("{escape}e\r60\r\r\r")
  expect driver.layers() == "0–60 RG P, 60–100 DH F"
  expect screen.contains("Water 260 mm (6 cm sampled, 94 cm inferred)\n")
  expect screen.contains("To sample none\n")
}

test "a blank layer that's above a described one can't be deleted either" {
  (start, row) = each((blank_between, 1), (blank_on_top, 0))
  var driver = opened(start)
  screen = driver.press("{select_row(1, row)}x")
  expect driver.sheet() == sheet_after(start)
  expect screen.contains(
    "Blank snow can't join a described layer. Describe it, or edit one over it.\n"
  )
}

// It was dug to 100 cm, described and sampled, and then dug to 200.
const newly_dug_pit = "100\ra\r\rrg\rp\r3a10\r3\r100\r30\rd200\r"

test "deleting newly dug snow is refused, and adds no water" {
  var driver = opened(newly_dug_pit)
  screen = driver.press("{down}x")
  expect screen.contains("Water 300 mm so far (100 cm unknown, 3 cm sampled, 97 cm inferred)\n")
  expect screen.contains(
    "Blank snow can't join a described layer. Describe it, or raise the floor (d).\n"
  )
  expect driver.sheet() == sheet_after(newly_dug_pit)
    and driver.press("u").contains("nothing to undo")
}

test "d takes the digging back, unless it would pass a temperature" {
  var driver = opened(newly_dug_pit)
  expect driver.press("d99\r").contains("That would leave nothing of layer 2.")
  screen = driver.press("{escape}{down}d100\r")
  expect driver.layers() == "0–100 RG P" and screen.contains("To sample none\n")
  expect screen.contains("Water 300 mm (3 cm sampled, 97 cm inferred)\n")

  _ = driver.press("u")
  expect driver.sheet() == sheet_after(newly_dug_pit)
  expect driver.press("2a150\r-5\rd100\r").contains("would leave a temperature below the floor")
  expect driver.sheet().pit.depth == 200
}
