// Recording samples, and what they say about the layers and the water.
import ./driver { Driver, down, screen_after, sheet_after, up }
import ./pits { three_layers, two_samples }

test "a straddling sample is called mixed, and gives no layer its density" {
  var driver = Driver {}
  screen = driver.press(three_layers + two_samples)
  expect screen.contains("10–13 30/100 300.0 1") and screen.contains("29–32 50/100 500.0 mixed 1–3")
  expect screen.contains("500.0 kg/m³, mixed from layers 1–3, so it's no layer's density.")
  expect screen.contains("2 layers: #2, 3")

  layers = driver.press("1")
  expect layers.contains("1 0–30 30 RG P 300.0") and layers.contains("2 30–31 1 IF I –")
  expect not layers.contains("500.0")
  expect driver.press("4").contains("2 30–31 1 1 mixed sample")
}

test "moving a boundary through a sample puts its layer back on the list" {
  var driver = Driver {}
  screen = driver.press("{three_layers}{two_samples}1{up}{up}e\r12\r\r\r")
  expect screen.contains("1 0–12 12 RG P –") and screen.contains("3 layers: #1, 2, 3")
  expect driver.press("3").contains("10–13 30/100 300.0 mixed 1–2")
}

test "the list of layers to sample offers a place in the middle of each" {
  var driver = Driver {}
  screen = driver.press("{three_layers}{two_samples}{each("", "h")}4{down}\r\r\r\r25\r")
  expect screen.contains("250.0 kg/m³, from layer 3.") and screen.contains("1 layer: #2")
  expect driver.sheet().pit.samples[2].span.top == 64
  expect driver.press("a\r1\r10\r9\r").contains("Every layer has a sample.")
}

test "a sample can be corrected or deleted" {
  start = three_layers + two_samples
  expect screen_after("{start}e31\r\r\r\r").contains("31–34 50/100 500.0 3")
  expect sheet_after("{start}x").pit.samples.size == 1
  expect sheet_after("{start}4x") == sheet_after(start)
}

test "a sample that can't be snow is refused" {
  expect screen_after("100\r3a0\r3\r100\r100.01\r").contains("denser than water")
  expect screen_after("100\r3a0\r3\r100\r0\r").contains("Mass must be more than 0.")
  expect screen_after("100\r3a0\r3\r0\r30\r").contains("Volume must be")
}

test "the water is called partial until all of the wall has a density" {
  var driver = Driver {}
  expect driver.press(three_layers).contains("Water not known until there's a sample")
  expect driver.press(two_samples)
    .contains("102 mm so far (68 cm unknown, 6 cm sampled, 26 cm inferred)")
  expect driver.press("a60\r\r\r25.01\r").contains("Water 272.1 mm (9 cm sampled, 91 cm inferred)")
}
