// The command line, and the terminal that the program needs. See features/ for the rest.
import server/scenarios { HostProcess, becomes_true, read_file, run_command, write_file }
import ./features/driver { down, up }
import ./features/machine { on_machine, press, quit, record, saved, start, words_on }
import ./features/pits { crusted_pit }

test "Esc cancels a form even if the next key arrives with it" with scenarios {
  on_machine(() => {
    program = start()
    press(program, "100\r3a10\r3\r100\r30\re", "Esc cancel")
    program.type_text("\x1ba50\r\r\r25\rq")
    expect program.wait_for_exit(1s) == 0
    sheet = saved() else panic("it exited with 0")
    expect sheet.pit.samples.map(sample => sample.mass) == [30, 25]
  })
}

test "a file that isn't a sheet is left alone" with scenarios {
  on_machine(() => {
    write_file("pit.json", "shopping list")
    result = run_command("pit.json")
    expect result.exit_code == 1 and result.stderr.contains("can't open the sheet")
    expect read_file("pit.json") == "shopping list"
  })
}

test "it says so if there's no terminal" with scenarios {
  on_machine(() => {
    result = run_command("pit.json")
    expect result.exit_code == 1 and result.stderr.contains("can't use the terminal")
    expect read_file("pit.json") is none
  })
}

test "a wrong option exits with 2 and only says why, before the file is looked at" with scenarios {
  mistakes = [
    ("--csv water", "--csv has to be one of"),
    ("--csv grid --step 0", "--step must be more than 0 and at most 500000"),
    ("--csv grid --step 0.25", "--step has to be a number with at most 1 decimal"),
    ("--csv grid --step -5", "--step must be more than 0 and at most 500000"),
    ("--csv grid --step 500000.1", "--step must be more than 0 and at most 500000"),
    ("--csv grid --step ten", "--step has to be a number"),
    ("--csv layers --step 5", "--step needs --csv grid"),
    ("--step 10", "--step needs --csv grid"),
    ("--csv grid --from top", "--from has to be one of"),
    ("--from floor", "--from needs --csv"),
    ("--cutter 0", "--cutter must be more than 0 and at most 500000"),
    ("--cutter -3", "--cutter must be more than 0 and at most 500000"),
    ("--cutter 500000.1", "--cutter must be more than 0 and at most 500000"),
    ("--cutter 0.25", "--cutter has to be a number with at most 1 decimal"),
    ("--cutter wide", "--cutter has to be a number"),
    ("--cutter 3 --csv layers", "--cutter can't be used with --csv"),
  ]

  on_machine(() => {
    record(crusted_pit)
    write_file("list.txt", "shopping list")
    for name in ["pit.json", "list.txt", "missing.json"] {
      before = read_file(name)
      for (options, reason) in mistakes {
        result = run_command("{options} {name}")
        expect result.exit_code == 2 and result.stdout.is_empty() and result.stderr.contains(reason)
        expect read_file(name) == before
      }
    }
  })
}

test "a command line with no FILE exits with 2, and prints nothing" with scenarios {
  on_machine(() => {
    result = run_command(each("--csv layers", ""))
    expect result.exit_code == 2 and result.stdout.is_empty()
  })
}

test "the help shows how to print a table" with scenarios {
  on_machine(() => {
    result = run_command("--help")
    expect result.exit_code == 0 and result.stdout.contains("snowpit --csv grid --step 5 pit.json")
    expect result.stdout.contains("layers, grid, temps, samples")
  })
}

// Types the keys, and waits for the To sample line to say just this.
fn expect_list(program: HostProcess, keys: Str, finding: Str) {
  program.type_text(keys)
  expect becomes_true(5s, () => words_on(program).contains("To sample {finding}\n"))
}

// Types the keys, and waits for the Needed table to have just these rows.
fn expect_needed(program: HostProcess, keys: Str, rows: [Str]) {
  program.type_text(keys)
  expect becomes_true(5s, () => {
    shown = words_on(program)
      .lines()
      .filter(line => line.ends_with(" nothing") or line.ends_with(" mixed sample"))
      .map(line => Text(line))
    shown.size == rows.size and rows.all(row => shown.any(line => line.ends_with(" {row}")))
  })
}

test "a cutter leaves thinner layers off the list on either ruler, and the water as it was"
    with scenarios {
  water = "79.1 mm so far (38 cm unknown, 6 cm sampled, 16 cm inferred)"
  on_machine(() => {
    record(crusted_pit)
    press(start(), "", water)
    program = start("--cutter 3")
    press(program, "", water)
    expect_list(program, "", "3 layers: #3, 5, 6")
    expect_needed(program, "4", [
      "3 21–24 3 1 mixed sample",
      "5 26.9–58 31.1 nothing",
      "6 58–60 2 nothing",
    ])
    expect_needed(program, "h", [
      "3 36–39 3 1 mixed sample",
      "5 2–33.1 31.1 nothing",
      "6 0–2 2 nothing",
    ])
    expect_list(program, "", "3 layers: #3, 5, 6")
  })
}

test "a layer that's as thick as the cutter is listed, and so is a blank one of any thickness"
    with scenarios {
  (options, finding) = each(
    ("--cutter 3.1", "2 layers: #5, 6"),
    ("--cutter 1", "5 layers: #2, 3, 4, 5, 6"),
    ("", "5 layers: #2, 3, 4, 5, 6"),
    ("--cutter 0.1", "5 layers: #2, 3, 4, 5, 6"),
    ("--cutter 500000", "1 layer: #6"),
  )

  on_machine(() => {
    record(crusted_pit)
    expect_list(start(options), "", finding)
  })
}

test "a sample from the Needed table is saved, and the cutter isn't" with scenarios {
  on_machine(() => {
    record(crusted_pit)
    program = start("--cutter 3")
    press(program, "4a", "New sample")
    expect ["Top 21 ", "Cutter height 3 ", "Volume 100 "].all(
      offer => words_on(program).contains(offer)
    )
    expect_list(program, "\r\r\r28\r", "2 layers: #5, 6")
    expect quit(program) == 0
    expect_list(start(), "", "4 layers: #2, 4, 5, 6")
  })
}

test "with a cutter, the list follows each entry, deletion and undo" with scenarios {
  on_machine(() => {
    record(crusted_pit + each("", "h"))
    program = start("--cutter 3")
    edge = if saved()?.datum == some(:floor) { "33" } else { "" }
    expect_list(program, "{down.repeat(3)}e{edge}\r3\r\r\r", "4 layers: #3, 4, 5, 6")
    expect_list(program, "u", "3 layers: #3, 5, 6")
    expect_list(program, "{down.repeat(2)}e\r\rif\r\r", "2 layers: #3, 5")

    // Layer 4 takes the place of the one below it.
    expect_list(program, "{up}x", "2 layers: #3, 4")
    expect_list(program, "u", "2 layers: #3, 5")
  })
}

test "a sample that's smaller than the cutter can be recorded in a layer that's left off"
    with scenarios {
  on_machine(() => {
    record(crusted_pit)
    program = start("--cutter 3")
    press(program, "3a24.5\r2\r50\r20\r", "400.0 kg/m³, from layer 4.")
    press(program, "1", "Thick")
    expect words_on(program).contains("4 24–26.9 2.9 MF K 400.0\n")
    expect_list(program, "", "3 layers: #3, 5, 6")
  })
}

test "a long list counts just the layers that the cutter fits in, in a new file too"
    with scenarios {
  finding = "30 layers: #2, 4, 6, 8, 10, 12, 14, 16, 18, 20, 22, 24 and 18 more"
  on_machine(() => {
    program = start("--cutter 3")
    expect_list(program, "300\r" + "a\r1\rif\ri\ra\r9\rrg\rp\r".repeat(30), finding)
    expect quit(program) == 0
    expect_list(start("--cutter 3"), "", finding)
  })
}

test "the help describes the cutter" with scenarios {
  on_machine(() => {
    help = run_command("--help").stdout
    expect help.contains("--cutter CM") and help.contains("your cutter's height")
  })
}

// Types the keys, and waits for a new sample's form to offer just these.
fn expect_offers(program: HostProcess, keys: Str, offers: [Str]) {
  press(program, keys, "New sample")
  expect becomes_true(5s, () => offers.all(offer => words_on(program).contains("│ {offer} │")))
}

test "my own cutter is offered after I've borrowed another" with scenarios {
  on_machine(() => {
    record(crusted_pit)
    program = start("--cutter 3")
    expect_offers(program, "3a24.5\r2\r50\r20\r4a", ["Top 21", "Cutter height 3", "Volume 100"])
    expect_list(program, "\r\r\r28\r1", "2 layers: #5, 6")
    expect becomes_true(5s, () => words_on(program).contains("3 21–24 3 FC 4F 280.0\n"))
  })
}

test "a cutter that has taken no sample is offered with no volume" with scenarios {
  on_machine(() => {
    record(crusted_pit)
    expect_offers(start("--cutter 2"), "4a", ["Top 21.5", "Cutter height 2", "Volume"])
  })
}

test "a layer that's thinner than the offered height is offered its own edge" with scenarios {
  on_machine(() => {
    record(crusted_pit)
    program = start()
    expect_offers(program, "4a", ["Top 20", "Cutter height 3", "Volume 100"])
    expect_offers(program, "\x1bha", ["Bottom 39"])
  })
}

test "an offered sample that would pass the floor is refused" with scenarios {
  on_machine(() => {
    record(crusted_pit)
    program = start("--cutter 3")
    expect_offers(program, "4{down}{down}a", ["Top 58"])
    press(program, "\r\r\r20\r", "Cutter height can be at most 2 cm there.")
  })
}
