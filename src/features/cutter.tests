// What --cutter leaves off the list of layers to sample, and what a new sample is offered.
import server/scenarios { HostProcess, becomes_true }
import ../measure { Thickness }
import ./driver { Answer, Step, down, opened, up }
import ./machine { on_machine, press, quit, record, saved, start, words_on }
import ./pits { crusted_pit, full_sheet, three_layers }

// Types the keys, and waits for the To sample line to say just this.
fn expect_list(program: HostProcess, keys: Str, finding: Str) {
  program.type_text(keys)
  expect becomes_true(5s, () => words_on(program).contains("To sample {finding}\n"))
}

// Types the keys, and waits for the Needed table to have just these rows.
fn expect_needed(program: HostProcess, keys: Str, rows: [Str]) {
  program.type_text(keys)
  expect becomes_true(5s, () => {
    shown = words_on(program)
      .lines()
      .filter(line => line.ends_with(" nothing") or line.ends_with(" mixed sample"))
      .map(line => Text(line))
    shown.size == rows.size and rows.all(row => shown.any(line => line.ends_with(" {row}")))
  })
}

test "a cutter leaves thinner layers off the list on either ruler, and the water as it was"
    with scenarios {
  water = "79.1 mm so far (38 cm unknown, 6 cm sampled, 16 cm inferred)"
  on_machine(() => {
    record(crusted_pit)
    press(start(), "", water)
    program = start("--cutter 3")
    press(program, "", water)
    expect_list(program, "", "3 layers: #3, 5, 6")
    expect_needed(program, "4", [
      "3 21–24 3 1 mixed sample",
      "5 26.9–58 31.1 nothing",
      "6 58–60 2 nothing",
    ])
    expect_needed(program, "h", [
      "3 36–39 3 1 mixed sample",
      "5 2–33.1 31.1 nothing",
      "6 0–2 2 nothing",
    ])
    expect_list(program, "", "3 layers: #3, 5, 6")
  })
}

test "a layer that's as thick as the cutter is listed, and so is a blank one of any thickness"
    with scenarios {
  (options, finding) = each(
    ("--cutter 3.1", "2 layers: #5, 6"),
    ("--cutter 1", "5 layers: #2, 3, 4, 5, 6"),
    ("", "5 layers: #2, 3, 4, 5, 6"),
    ("--cutter 0.1", "5 layers: #2, 3, 4, 5, 6"),
    ("--cutter 500000", "1 layer: #6"),
  )

  on_machine(() => {
    record(crusted_pit)
    expect_list(start(options), "", finding)
  })
}

test "with a cutter, the list follows each entry, deletion and undo" with scenarios {
  on_machine(() => {
    record(crusted_pit + each("", "h"))
    program = start("--cutter 3")
    edge = if saved()?.datum == some(:floor) { "33" } else { "" }
    expect_list(program, "{down.repeat(3)}e{edge}\r3\r\r\r", "4 layers: #3, 4, 5, 6")
    expect_list(program, "u", "3 layers: #3, 5, 6")
    expect_list(program, "{down.repeat(2)}e\r\rif\r\r", "2 layers: #3, 5")

    // Layer 4 takes the place of the one below it.
    expect_list(program, "{up}x", "2 layers: #3, 4")
    expect_list(program, "u", "2 layers: #3, 5")
  })
}

test "a long list counts just the layers that the cutter fits in, in a new file too"
    with scenarios {
  finding = "30 layers: #2, 4, 6, 8, 10, 12, 14, 16, 18, 20, 22, 24 and 18 more"
  on_machine(() => {
    program = start("--cutter 3")
    expect_list(program, "300\r" + "a\r1\rif\ri\ra\r9\rrg\rp\r".repeat(30), finding)
    expect quit(program) == 0
    expect_list(start("--cutter 3"), "", finding)
  })
}

test "To sample doesn't say none while a layer that's left off has unknown snow" {
  var driver = opened("{three_layers}3a10\r3\r100\r30\ra60\r\r\r25\r", 3)
  unknown = driver.press("4")
  expect unknown.contains("(1 cm unknown,")
  expect unknown.contains("To sample only layers that are thinner than the cutter\n")
  expect unknown.contains("What's left is too thin for the cutter.\n")

  // A mixed sample takes all of the crust, which still has no sample of its own.
  mixed = driver.press("a29\r\r\r50\r")
  expect mixed.contains("To sample none\n") and not mixed.contains("unknown")
  expect mixed.contains("What's left is too thin for the cutter.\n")

  own = driver.press("a30\r1\r10\r9\r")
  expect own.contains("To sample none\n") and own.contains("Every layer has a sample.\n")
}

test "a sample that's smaller than the cutter can be recorded in a layer that's left off"
    with scenarios {
  on_machine(() => {
    record(crusted_pit)
    program = start("--cutter 3")
    press(program, "3a24.5\r2\r50\r20\r", "400.0 kg/m³, from layer 4.")
    press(program, "1", "Thick")
    expect words_on(program).contains("4 24–26.9 2.9 MF K 400.0\n")
    expect_list(program, "", "3 layers: #3, 5, 6")
  })
}

// Types the keys, and waits for a new sample's form to offer just these.
fn expect_offers(program: HostProcess, keys: Str, offers: [Str]) {
  press(program, keys, "New sample")
  expect becomes_true(5s, () => offers.all(offer => words_on(program).contains("│ {offer} │")))
}

test "a sample from the Needed table is saved, and the cutter isn't" with scenarios {
  on_machine(() => {
    record(crusted_pit)
    program = start("--cutter 3")
    press(program, "4a", "New sample")
    expect ["Top 21 ", "Cutter height 3 ", "Volume 100 "].all(
      offer => words_on(program).contains(offer)
    )
    expect_list(program, "\r\r\r28\r", "2 layers: #5, 6")
    expect quit(program) == 0
    expect_list(start(), "", "4 layers: #2, 4, 5, 6")
  })
}

test "my own cutter is offered after I've borrowed another" with scenarios {
  on_machine(() => {
    record(crusted_pit)
    program = start("--cutter 3")
    expect_offers(program, "3a24.5\r2\r50\r20\r4a", ["Top 21", "Cutter height 3", "Volume 100"])
    expect_list(program, "\r\r\r28\r1", "2 layers: #5, 6")
    expect becomes_true(5s, () => words_on(program).contains("3 21–24 3 FC 4F 280.0\n"))
  })
}

test "a cutter that has taken no sample is offered with no volume" with scenarios {
  on_machine(() => {
    record(crusted_pit)
    expect_offers(start("--cutter 2"), "4a", ["Top 21.5", "Cutter height 2", "Volume"])
  })
}

test "a sample that takes what's offered has the cutter's height, and needs its volume" {
  var driver = opened(full_sheet, 2)
  expect driver.press("3a50\r\r\r10\r").contains("Volume is needed.")
  expect driver.press("50\r\r").contains("50–52 10/50 200.0 3")
}

test "typing another height keeps the volume that was offered" {
  var driver = opened(crusted_pit, 3)
  screen = driver.press("3a40\r6\r\r25\r")
  expect screen.contains("40–46 25/100 250.0 5\n") and screen.contains("250.0 kg/m³, from layer 5.")
  expect screen.contains("To sample 2 layers: #3, 6\n")
}

test "a layer that's thinner than the offered height is offered its own edge" with scenarios {
  on_machine(() => {
    record(crusted_pit)
    program = start()
    expect_offers(program, "4a", ["Top 20", "Cutter height 3", "Volume 100"])
    expect_offers(program, "\x1bha", ["Bottom 39"])
  })
}

test "an offered sample that would pass the floor is refused" with scenarios {
  on_machine(() => {
    record(crusted_pit)
    program = start("--cutter 3")
    expect_offers(program, "4{down}{down}a", ["Top 58"])
    press(program, "\r\r\r20\r", "Cutter height can be at most 2 cm there.")
  })
}

// Types a height and a volume wherever the step would take the ones that are offered.
fn Step.with_typed_cutter(self) -> Step {
  :fill(opens, top, height, volume, mass) = self else return self
  typed_height = if height is :offered { Answer.small } else { height }
  typed_volume = if volume is :offered { Answer.floor } else { volume }
  :fill(opens, top, typed_height, typed_volume, mass)
}

test "outside the Needed table, a cutter changes just the To sample line and a new sample's offer" (
  height: Thickness,
  steps: List<Step>,
) {
  var without = opened(full_sheet), driver = opened(full_sheet, height)
  for drawn in steps.first_items(15) {
    // These two keys can lead to the Needed table.
    if ["4", "\x1b[C"].has(drawn.keys()) { continue }
    adds_sample = drawn.keys() == "a" and driver.stage is :recording(app) and app.tab is :samples
    step = if adds_sample { drawn.with_typed_cutter() } else { drawn }
    expected = without.take_step(step)
    screen = driver.take_step(step)
    expect screen.lines().filter(line => not line.starts_with("To sample "))
      == expected.lines().filter(line => not line.starts_with("To sample "))
    expect driver.sheet() == without.sheet()
  }
}
