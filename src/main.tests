// The command line, and the terminal that the program needs. See features/ for the rest.
import json
import sim
import server/scenarios {
  CommandResult, HostProcess, becomes_true, read_file, run_command, write_file,
}
import ./sheet { Sheet }
import ./features/driver { down, up }
import ./features/machine { on_machine, press, quit, record, saved, start, start_looking, words_on }
import ./features/pits { crusted_pit }

test "Esc cancels a form even if the next key arrives with it" with scenarios {
  on_machine(() => {
    program = start()
    press(program, "100\r3a10\r3\r100\r30\re", "Esc cancel")
    program.type_text("\x1ba50\r\r\r25\rq")
    expect program.wait_for_exit(1s) == 0
    sheet = saved() else panic("it exited with 0")
    expect sheet.pit.samples.map(sample => sample.mass) == [30, 25]
  })
}

test "a file that isn't a sheet is left alone" with scenarios {
  on_machine(() => {
    write_file("pit.json", "shopping list")
    result = run_command("pit.json")
    expect result.exit_code == 1 and result.stderr.contains("can't open the sheet")
    expect read_file("pit.json") == "shopping list"
  })
}

test "it says so if there's no terminal" with scenarios {
  on_machine(() => {
    result = run_command("pit.json")
    expect result.exit_code == 1 and result.stderr.contains("can't use the terminal")
    expect read_file("pit.json") is none
  })
}

// Its last layer is blank, and its second sample reaches from the first layer to the third.
const partly_known_pit = "45\ra\r20\rrg\rp\ra\r1\rif\ri\ra\r14\rdh\r?\r"
  + "2a0\r-25\ra10\r-23.5\ra30\r-22.5\r"
  + "3a5\r3\r100\r35\ra19\r3\r100\r42\ra25\r3\r100\r25\ra36\r3\r100\r20\r"

// Expects that pit.json prints just these lines, and is left as it was.
fn expect_table(options: Str, lines: [Str]) {
  before = read_file("pit.json")
  expect run_command("{options} pit.json") == CommandResult { stdout: lines.join("\n") + "\n" }
  expect read_file("pit.json") == before
}

const profile_columns =
  "celsius,steep,density_kg_m3,sampled_cm,mixed_cm,inferred_cm,unknown_cm,water_mm"

const layers_header = "layer,top_depth_cm,bottom_depth_cm,grain,hardness,{profile_columns}"
const grid_header = "top_depth_cm,bottom_depth_cm,{profile_columns}"

test "the layers are printed with their profile, and what isn't known is empty" with scenarios {
  on_machine(() => {
    record(partly_known_pit)
    press(start(), "", "117.6 mm so far (7 cm unknown, 12 cm sampled, 26 cm inferred)")
    expect_table("--csv layers", [
      layers_header,
      "1,0,20,RG,P,-23.5,yes,350.0,4,1,16,0,70.7",
      "2,20,21,IF,I,-23.0,no,,1,1,0,0,4.2",
      "3,21,35,DH,,-22.6,,250.0,4,1,10,0,36.7",
      "4,35,45,,,,,,3,0,0,7,6",
    ])
  })
}

test "the grid is printed in steps of 10 cm, or of the size that's asked for" with scenarios {
  on_machine(() => {
    record(partly_known_pit)
    expect_table("--csv grid", [
      grid_header,
      "0,10,-24.3,yes,350.0,3,0,7,0,35",
      "10,20,-23.3,no,357.0,1,1,9,0,35.7",
      "20,30,-22.8,no,284.0,5,2,5,0,28.4",
      "30,40,,,,3,0,5,2,18.5",
      "40,45,,,,0,0,0,5,",
    ])

    for step in ["100", "500000"] {
      expect_table("--csv grid --step {step}", [grid_header, "0,45,-22.9,yes,,12,3,26,7,117.6"])
    }

    expect run_command("--csv grid --step 0.1 pit.json").stdout.lines().size == 1 + 450
  })
}

test "from the floor, the grid's short row is at the surface" with scenarios {
  on_machine(() => {
    record(partly_known_pit)
    expect_table("--csv grid --step 20 --from floor", [
      "top_height_cm,bottom_height_cm,{profile_columns}",
      "45,40,-24.6,yes,350.0,0,0,5,0,17.5",
      "40,20,-23.3,yes,345.5,6,3,14,0,69.1",
      "20,0,,,,6,0,7,7,31",
    ])
  })
}

test "printed water is exact, where the Water line is rounded" with scenarios {
  on_machine(() => {
    record("10\ra\r5\rrg\rp\ra\r\rfc\r4f\r3a1\r3\r99\r30\ra3\r3\r100\r25.25\r")
    press(start(), "", "16.9 mm so far")
    expect_table("--csv grid --step 3.5", [
      grid_header,
      "0,3.5,,,299.4,2.5,0.5,1,0,10.479",
      "3.5,7,,,,2.5,2.5,0,1,6.439",
      "7,10,,,,0,0,0,3,",
    ])

    expect_table("--csv layers", [
      layers_header,
      "1,0,5,RG,P,,,303.0,4,2,1,0,14.393",
      "2,5,10,FC,4F,,,,1,1,0,4,2.525",
    ])
  })
}

test "temperatures are printed on the ruler that the file remembers, or the one that's asked for"
    with scenarios {
  depths = [
    "depth_cm,celsius,gradient_c_per_m,steep",
    "0,-25.00,15.0,yes",
    "10,-23.50,5.0,no",
    "30,-22.50,,",
  ]

  heights = [
    "height_cm,celsius,gradient_c_per_m,steep",
    "45,-25.00,15.0,yes",
    "35,-23.50,5.0,no",
    "15,-22.50,,",
  ]

  on_machine(() => {
    record(partly_known_pit)
    expect_table("--csv temps", depths)
    expect_table("--csv temps --from floor", heights)
    record("h")
    expect_table("--csv temps", heights)
    expect_table("--csv temps --from surface", depths)
  })
}

const samples_header = "top_depth_cm,bottom_depth_cm,volume_cm3,mass_g,density_kg_m3,layer"

test "a printed sample has its layer, or is called mixed" with scenarios {
  on_machine(() => {
    record(partly_known_pit)
    record("h")
    expect_table("--csv samples --from surface", [
      samples_header,
      "5,8,100,35,350.0,1",
      "19,22,100,42,420.0,mixed 1-3",
      "25,28,100,25,250.0,3",
      "36,39,100,20,200.0,4",
    ])
  })
}

test "samples are printed from the surface down, whatever their order in the file" with scenarios {
  sheet = """
    \{"pit": \{
      "depth_cm": 30,
      "layers": [\{"span": \{"top_depth_cm": 0, "bottom_depth_cm": 30}}],
      "samples": [
        \{"span": \{"top_depth_cm": 20, "bottom_depth_cm": 23}, "volume_cm3": 99.5, "mass_g": 30.1},
        \{"span": \{"top_depth_cm": 1, "bottom_depth_cm": 9}, "volume_cm3": 100, "mass_g": 25.25},
        \{"span": \{"top_depth_cm": 1, "bottom_depth_cm": 4}, "volume_cm3": 100, "mass_g": 10}
      ]
    }}
    """

  on_machine(() => {
    write_file("pit.json", sheet)
    expect_table("--csv samples", [
      samples_header,
      "1,9,100,25.25,252.5,1",
      "1,4,100,10,100.0,1",
      "20,23,99.5,30.1,302.5,1",
    ])
  })
}

test "a pit with nothing recorded prints no records" with scenarios {
  on_machine(() => {
    record("30\r")
    expect_table("--csv temps", ["depth_cm,celsius,gradient_c_per_m,steep"])
    expect_table("--csv samples", [samples_header])
    expect_table("--csv layers", [layers_header, "1,0,30,,,,,,0,0,0,30,"])
  })
}

test "a file that's missing or isn't a sheet prints nothing, and is left alone" with scenarios {
  contents: Text? = each(none, "", "shopping list")
  on_machine(() => {
    if contents is some(text) { write_file("pit.json", text) }
    for table in export.Table.all {
      result = run_command("--csv {table.name} pit.json")
      expect result.exit_code == 1 and result.stdout.is_empty()
      expect result.stderr.contains("can't open the sheet") and read_file("pit.json") == contents
    }
  })
}

test "a wrong option exits with 2 and only says why, before the file is looked at" with scenarios {
  mistakes = [
    ("--csv water", "--csv has to be one of"),
    ("--csv grid --step 0", "--step must be more than 0 and at most 500000"),
    ("--csv grid --step 0.25", "--step has to be a number with at most 1 decimal"),
    ("--csv grid --step -5", "--step must be more than 0 and at most 500000"),
    ("--csv grid --step 500000.1", "--step must be more than 0 and at most 500000"),
    ("--csv grid --step ten", "--step has to be a number"),
    ("--csv layers --step 5", "--step needs --csv grid"),
    ("--step 10", "--step needs --csv grid"),
    ("--csv grid --from top", "--from has to be one of"),
    ("--from floor", "--from needs --csv"),
    ("--cutter 0", "--cutter must be more than 0 and at most 500000"),
    ("--cutter -3", "--cutter must be more than 0 and at most 500000"),
    ("--cutter 500000.1", "--cutter must be more than 0 and at most 500000"),
    ("--cutter 0.25", "--cutter has to be a number with at most 1 decimal"),
    ("--cutter wide", "--cutter has to be a number"),
    ("--cutter 3 --csv layers", "--cutter can't be used with --csv"),
  ]

  on_machine(() => {
    record(crusted_pit)
    write_file("list.txt", "shopping list")
    for name in ["pit.json", "list.txt", "missing.json"] {
      before = read_file(name)
      for (options, reason) in mistakes {
        result = run_command("{options} {name}")
        expect result.exit_code == 2 and result.stdout.is_empty() and result.stderr.contains(reason)
        expect read_file(name) == before
      }
    }
  })
}

test "a command line with no FILE exits with 2, and prints nothing" with scenarios {
  on_machine(() => {
    result = run_command(each("--csv layers", ""))
    expect result.exit_code == 2 and result.stdout.is_empty()
  })
}

test "a table is printed whole while the sheet is being saved, and costs it nothing"
    with scenarios {
  last_operation = 40
  operation = each(1..=last_operation)
  header = "depth_cm,celsius,gradient_c_per_m,steep\n"
  on_machine(() => {
    program = start_looking()
    (_, paused) = sim.pause_at_file_operation(
      operation,
      1m,
      () => {
        program.type_text("2a5\r-7\r")
        scenarios.wait(1s)
      },
      _ => {
        result = run_command("--csv temps pit.json")
        expect result.exit_code == 0 and [header, header + "5,-7.00,,\n"].has(result.stdout)
      },
    )

    // So no operation was left out.
    if operation == last_operation { expect paused is none }
    expect quit(program) == 0
    expect run_command("--csv temps pit.json").stdout == header + "5,-7.00,,\n"
  })
}

test "the help shows how to print a table" with scenarios {
  on_machine(() => {
    result = run_command("--help")
    expect result.exit_code == 0 and result.stdout.contains("snowpit --csv grid --step 5 pit.json")
    expect result.stdout.contains("layers, grid, temps, samples")
  })
}

// Types the keys, and waits for the To sample line to say just this.
fn expect_list(program: HostProcess, keys: Str, finding: Str) {
  program.type_text(keys)
  expect becomes_true(5s, () => words_on(program).contains("To sample {finding}\n"))
}

// Types the keys, and waits for the Needed table to have just these rows.
fn expect_needed(program: HostProcess, keys: Str, rows: [Str]) {
  program.type_text(keys)
  expect becomes_true(5s, () => {
    shown = words_on(program)
      .lines()
      .filter(line => line.ends_with(" nothing") or line.ends_with(" mixed sample"))
      .map(line => Text(line))
    shown.size == rows.size and rows.all(row => shown.any(line => line.ends_with(" {row}")))
  })
}

test "a cutter leaves thinner layers off the list on either ruler, and the water as it was"
    with scenarios {
  water = "79.1 mm so far (38 cm unknown, 6 cm sampled, 16 cm inferred)"
  on_machine(() => {
    record(crusted_pit)
    press(start(), "", water)
    program = start("--cutter 3")
    press(program, "", water)
    expect_list(program, "", "3 layers: #3, 5, 6")
    expect_needed(program, "4", [
      "3 21–24 3 1 mixed sample",
      "5 26.9–58 31.1 nothing",
      "6 58–60 2 nothing",
    ])
    expect_needed(program, "h", [
      "3 36–39 3 1 mixed sample",
      "5 2–33.1 31.1 nothing",
      "6 0–2 2 nothing",
    ])
    expect_list(program, "", "3 layers: #3, 5, 6")
  })
}

test "a layer that's as thick as the cutter is listed, and so is a blank one of any thickness"
    with scenarios {
  (options, finding) = each(
    ("--cutter 3.1", "2 layers: #5, 6"),
    ("--cutter 1", "5 layers: #2, 3, 4, 5, 6"),
    ("", "5 layers: #2, 3, 4, 5, 6"),
    ("--cutter 0.1", "5 layers: #2, 3, 4, 5, 6"),
    ("--cutter 500000", "1 layer: #6"),
  )

  on_machine(() => {
    record(crusted_pit)
    expect_list(start(options), "", finding)
  })
}

test "a sample from the Needed table is saved, and the cutter isn't" with scenarios {
  on_machine(() => {
    record(crusted_pit)
    program = start("--cutter 3")
    press(program, "4a", "New sample")
    expect ["Top 21 ", "Cutter height 3 ", "Volume 100 "].all(
      offer => words_on(program).contains(offer)
    )
    expect_list(program, "\r\r\r28\r", "2 layers: #5, 6")
    expect quit(program) == 0
    expect_list(start(), "", "4 layers: #2, 4, 5, 6")
  })
}

test "with a cutter, the list follows each entry, deletion and undo" with scenarios {
  on_machine(() => {
    record(crusted_pit + each("", "h"))
    program = start("--cutter 3")
    edge = if saved()?.datum == some(:floor) { "33" } else { "" }
    expect_list(program, "{down.repeat(3)}e{edge}\r3\r\r\r", "4 layers: #3, 4, 5, 6")
    expect_list(program, "u", "3 layers: #3, 5, 6")
    expect_list(program, "{down.repeat(2)}e\r\rif\r\r", "2 layers: #3, 5")

    // Layer 4 takes the place of the one below it.
    expect_list(program, "{up}x", "2 layers: #3, 4")
    expect_list(program, "u", "2 layers: #3, 5")
  })
}

test "a sample that's smaller than the cutter can be recorded in a layer that's left off"
    with scenarios {
  on_machine(() => {
    record(crusted_pit)
    program = start("--cutter 3")
    press(program, "3a24.5\r2\r50\r20\r", "400.0 kg/m³, from layer 4.")
    press(program, "1", "Thick")
    expect words_on(program).contains("4 24–26.9 2.9 MF K 400.0\n")
    expect_list(program, "", "3 layers: #3, 5, 6")
  })
}

test "a long list counts just the layers that the cutter fits in, in a new file too"
    with scenarios {
  finding = "30 layers: #2, 4, 6, 8, 10, 12, 14, 16, 18, 20, 22, 24 and 18 more"
  on_machine(() => {
    program = start("--cutter 3")
    expect_list(program, "300\r" + "a\r1\rif\ri\ra\r9\rrg\rp\r".repeat(30), finding)
    expect quit(program) == 0
    expect_list(start("--cutter 3"), "", finding)
  })
}

test "the help describes the cutter" with scenarios {
  on_machine(() => {
    help = run_command("--help").stdout
    expect help.contains("--cutter CM") and help.contains("your cutter's height")
  })
}

// Types the keys, and waits for a new sample's form to offer just these.
fn expect_offers(program: HostProcess, keys: Str, offers: [Str]) {
  press(program, keys, "New sample")
  expect becomes_true(5s, () => offers.all(offer => words_on(program).contains("│ {offer} │")))
}

test "my own cutter is offered after I've borrowed another" with scenarios {
  on_machine(() => {
    record(crusted_pit)
    program = start("--cutter 3")
    expect_offers(program, "3a24.5\r2\r50\r20\r4a", ["Top 21", "Cutter height 3", "Volume 100"])
    expect_list(program, "\r\r\r28\r1", "2 layers: #5, 6")
    expect becomes_true(5s, () => words_on(program).contains("3 21–24 3 FC 4F 280.0\n"))
  })
}

test "a cutter that has taken no sample is offered with no volume" with scenarios {
  on_machine(() => {
    record(crusted_pit)
    expect_offers(start("--cutter 2"), "4a", ["Top 21.5", "Cutter height 2", "Volume"])
  })
}

test "a layer that's thinner than the offered height is offered its own edge" with scenarios {
  on_machine(() => {
    record(crusted_pit)
    program = start()
    expect_offers(program, "4a", ["Top 20", "Cutter height 3", "Volume 100"])
    expect_offers(program, "\x1bha", ["Bottom 39"])
  })
}

test "an offered sample that would pass the floor is refused" with scenarios {
  on_machine(() => {
    record(crusted_pit)
    program = start("--cutter 3")
    expect_offers(program, "4{down}{down}a", ["Top 58"])
    press(program, "\r\r\r20\r", "Cutter height can be at most 2 cm there.")
  })
}

// Records the crusted pit, and then puts a shallow sample last in its file. Returns the file's
// text.
fn write_pit_with_late_sample() -> Text {
  record(crusted_pit)
  recorded = read_file("pit.json") else panic("it was recorded")
  (start, some(end)) = recorded.cut_last(']') else panic("it has samples")
  sample = `{"span": {"top_depth_cm": 1, "bottom_depth_cm": 2}, "volume_cm3": 25, "mass_g": 5}`
  edited = "{start}, {sample}]{end}"
  write_file("pit.json", edited)
  edited
}

test "a sample that's added by hand takes its place by depth, and isn't offered as the deepest"
    with scenarios {
  on_machine(() => {
    edited = write_pit_with_late_sample()
    record("")
    expect read_file("pit.json") == edited

    program = start()
    press(program, "3a40\r\r\r20\r", "200.0 kg/m³, from layer 5.")
    shown = words_on(program)
    rows = ["1–2 5/25", "5–8 35/100", "19–22 42/100", "40–43 20/100"]
    places = rows.filter_map(row => shown.find_bytes(row))
    expect places.size == rows.size and places.is_sorted()
    expect shown.contains("128.6 mm so far (6.9 cm unknown, 10 cm sampled, 43.1 cm inferred)\n")

    press(program, "1", "Thick")
    expect words_on(program).contains("5 26.9–58 31.1 DH F 200.0\n")
    expect quit(program) == 0 and saved()?.pit.samples.size == 4
  })
}

test "switching the ruler leaves the samples in the order that the file has them" with scenarios {
  on_machine(() => {
    edited = json.decode<Sheet>(write_pit_with_late_sample())
    record("h")
    expect saved() == Sheet { ..edited, datum: :floor }
  })
}
