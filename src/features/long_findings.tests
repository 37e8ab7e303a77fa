// Findings that don't fit their row.
import ./driver { Driver, screen_after }

// Returns the finding with this title, once the keys are typed and the screen has this size.
fn finding_after(keys: Str, title: Str, columns: Int, rows: Int = 24) -> Text {
  var driver = Driver {}
  _ = driver.press(keys)
  driver.session.resize((columns, rows))
  screen = driver.press("")
  screen.lines().filter_map(line => line.strip_prefix("{title} "))[0]
}

test "a long To sample line has whole numbers, and counts the rest" {
  (columns, ending) = each((80, "13, 14 and 11 more"), (79, "13 and 12 more"))
  expect finding_after("200\r" + "a\r8\rrg\rp\r".repeat(25), "To sample", columns)
    == "25 layers: #1, 2, 3, 4, 5, 6, 7, 8, 9, 10, 11, 12, {ending}"
}

test "a Steep line that has no room for every zone shows that it's cut short" {
  zigzag = List.filled_by(20, i => "a{5 * i}\r-{1 + i / 2}\r").join("")
  expect screen_after("100\r2{zigzag}")
    .lines()
    .any(line => line.starts_with("Steep !") and line.ends_with("35–40, 45–50 cm and 4 more"))
}

test "a long Steep line has whole zones and counts the rest, or else is cut at a space" {
  (ruler, columns, zones) = each(
    ("", 80, "0–10, 20–30, 40–50, 60–70, 80–90 cm and 5 more"),
    ("h", 80, "190–200, 170–180, 150–160, 130–140 cm and 6 more"),
    ("h", 45, "190–200,…"),
  )

  stairs = List.filled_by(21, i => "a{10 * i}\r{-30.0 + 1.5 * F64((i + 1) / 2)}\r").join("")
  expect finding_after("200\r2{stairs}{ruler}", "Steep", columns) == "! 10 °C/m or more at {zones}"
}

test "a long Water line is cut at a space" {
  (columns, ending) = each((80, " 100.2 cm sampled, 180.3 cm…"), (50, "…"))
  expect finding_after("400\ra\r280.5\rrg\rp\r3a0\r100.2\r100\r38\r", "Water", columns)
    == "1065.9 mm so far (119.5 cm unknown,{ending}"
}

test "a finding that fills its row keeps its last digit, however short the screen is" {
  expect finding_after("120\r" + "a\r10\rrg\rp\r".repeat(12), "To sample", 60, rows: each(5..=10))
    == "12 layers: #1, 2, 3, 4, 5, 6, 7, 8, 9, 10, 11, 12"
}
