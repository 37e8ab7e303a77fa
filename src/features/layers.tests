// Adding, editing and deleting layers, and digging.
import ./driver { Driver, screen_after, select_row, sheet_after, up }
import ./pits { three_layers }

test "each new layer starts where the last one ended" {
  screen = screen_after(three_layers)
  expect ["1 0–30 30 RG P", "2 30–31 1 IF I", "3 31–100 69 DH 4F"].all(row => screen.contains(row))
  expect screen_after("{three_layers}h").contains("1 70–100 30 RG P")
}

test "a wall that's entered from the floor up is the same pit" {
  from_floor = sheet_after("100\rha\r69\rdh\r4f\ra\r1\rif\ri\ra\r\rrg\rp\r")
  expect from_floor.pit == sheet_after(three_layers).pit
}

test "editing a layer moves its boundary, and keeps the answers that are left empty" {
  screen = screen_after("{three_layers}{up}e\r2.5\r\r?\r")
  expect screen.contains("2 30–32.5 2.5 IF ?") and screen.contains("3 32.5–100 67.5 DH 4F")
}

test "deleting says which layer took the place, and can be undone" {
  expect screen_after("{three_layers}{up}x").contains("Layer 1 now covers 0–31 cm.")
  expect sheet_after("{three_layers}xxxuu") == sheet_after(three_layers)
  expect screen_after("100\ru").contains("nothing to undo")
}

test "x on the top layer gives its place to the next, which keeps its description" {
  screen = screen_after("{three_layers}{select_row(1, 0)}x")
  expect screen.contains("1 0–31 31 IF I") and screen.contains("2 31–100 69 DH 4F")
}

test "the only layer can't be deleted" {
  var driver = Driver {}
  expect driver.press("100\rx").contains("A pit needs at least one layer.\n")
  expect driver.press("u").contains("There's nothing to undo.\n")
}

test "d moves the floor" {
  expect screen_after("{three_layers}d120\r").contains("4 100–120 20 ? ?")
  expect screen_after("{three_layers}d31\r").contains("That would leave nothing of layer 3.")
}

test "newly dug snow needs a sample, even below a sampled layer that isn't described yet" {
  var driver = Driver {}
  dug = driver.press("100\r3a10\r3\r100\r30\rd200\r")
  expect dug.contains("Water 9 mm so far (197 cm unknown, 3 cm sampled, 0 cm inferred)")
  expect dug.contains("To sample 2 layers: #1, 2")

  screen = driver.press("1e\r\rrg\rp\r")
  expect screen.contains("Water 300 mm so far (100 cm unknown, 3 cm sampled, 97 cm inferred)")
  expect screen.contains("To sample 1 layer: #2")
}

test "digging stretches a blank last layer, until that has a sample of its own" {
  var driver = Driver {}
  _ = driver.press("100\ra\r30\rrg\rp\r3a29\r3\r100\r30\rd120\r")
  expect driver.layers() == "0–30 RG P, 30–120 ? ?"

  screen = driver.press("a50\r\r\r20\rd150\r")
  expect driver.layers() == "0–30 RG P, 30–120 ? ?, 120–150 ? ?"
  expect screen.contains("Water 15 mm so far (144 cm unknown, 6 cm sampled, 0 cm inferred)\n")
  expect screen.contains("To sample 3 layers: #1, 2, 3\n")
}
