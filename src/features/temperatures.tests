// Recording temperatures, and marking the steep changes.
import ./driver { screen_after, sheet_after }
import ./pits { four_temperatures, three_layers }

test "temperatures are listed from the surface down, with the steep ones marked" {
  screen = screen_after(three_layers + four_temperatures)
  expect screen.contains("0 -20.00 25.0 ! steep") and screen.contains("10 -17.50 10.0 ! steep")
  expect screen.contains("30 -15.50 5.8\n") and screen.contains("or more at 0–30 cm")
  expect screen_after("{three_layers}{four_temperatures}h").contains("or more at 70–100 cm")
}

test "every steep zone is listed, on either ruler" {
  start = "{three_layers}{four_temperatures}a40\r-15\ra45\r-14\ra100\r-13\r"
  expect screen_after(start).contains("or more at 0–30, 40–45, 90–100 cm\n")
  expect screen_after("{start}h").contains("or more at 70–100, 55–60, 0–10 cm\n")
}

test "a layer has the temperature at its middle, and is marked only if a steep zone enters it" {
  screen = screen_after("{three_layers}{four_temperatures}1")
  expect screen.contains("1 0–30 30 RG P -17.0!")
  expect screen.contains("2 30–31 1 IF I -15.5") and not screen.contains("-15.5!")
}

test "a temperature can be moved or deleted, but not put on top of another" {
  start = three_layers + four_temperatures
  expect screen_after("{start}e40\r\r").contains("40 -15.50 7.0")
  expect sheet_after("{start}x").pit.readings.map(reading => reading.depth) == [0, 10, 90]
  expect screen_after("{start}e10\r\r").contains("already a temperature there")
  expect sheet_after("{start}e10\r\r") == sheet_after(start)
}

test "a temperature that snow can't have is refused" {
  expect screen_after("100\r2a5\r12\r").contains("Check the sign")
  expect screen_after("100\r2a5\r-300\r").contains("absolute zero")
  expect screen_after("100\r2a101\r-3\r").contains("Depth can be at most the pit's 100 cm.")
}
