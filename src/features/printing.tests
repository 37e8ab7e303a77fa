// The tables that --csv prints.
import sim
import server/scenarios { CommandResult, read_file, run_command, write_file }
import ../export
import ./machine { on_machine, press, quit, record, start, start_looking }

// Its last layer is blank, and its second sample reaches from the first layer to the third.
const partly_known_pit = "45\ra\r20\rrg\rp\ra\r1\rif\ri\ra\r14\rdh\r?\r"
  + "2a0\r-25\ra10\r-23.5\ra30\r-22.5\r"
  + "3a5\r3\r100\r35\ra19\r3\r100\r42\ra25\r3\r100\r25\ra36\r3\r100\r20\r"

// Expects that pit.json prints just these lines, and is left as it was.
pub fn expect_table(options: Str, lines: [Str]) {
  before = read_file("pit.json")
  expect run_command("{options} pit.json") == CommandResult { stdout: lines.join("\n") + "\n" }
  expect read_file("pit.json") == before
}

const profile_columns =
  "celsius,steep,density_kg_m3,sampled_cm,mixed_cm,inferred_cm,unknown_cm,water_mm"

const layers_header = "layer,top_depth_cm,bottom_depth_cm,grain,hardness,{profile_columns}"
const grid_header = "top_depth_cm,bottom_depth_cm,{profile_columns}"

test "the layers are printed with their profile, and what isn't known is empty" with scenarios {
  on_machine(() => {
    record(partly_known_pit)
    press(start(), "", "117.6 mm so far (7 cm unknown, 12 cm sampled, 26 cm inferred)")
    expect_table("--csv layers", [
      layers_header,
      "1,0,20,RG,P,-23.5,yes,350.0,4,1,16,0,70.7",
      "2,20,21,IF,I,-23.0,no,,1,1,0,0,4.2",
      "3,21,35,DH,,-22.6,,250.0,4,1,10,0,36.7",
      "4,35,45,,,,,,3,0,0,7,6",
    ])
  })
}

test "the grid is printed in steps of 10 cm, or of the size that's asked for" with scenarios {
  on_machine(() => {
    record(partly_known_pit)
    expect_table("--csv grid", [
      grid_header,
      "0,10,-24.3,yes,350.0,3,0,7,0,35",
      "10,20,-23.3,no,357.0,1,1,9,0,35.7",
      "20,30,-22.8,no,284.0,5,2,5,0,28.4",
      "30,40,,,,3,0,5,2,18.5",
      "40,45,,,,0,0,0,5,",
    ])

    for step in ["100", "500000"] {
      expect_table("--csv grid --step {step}", [grid_header, "0,45,-22.9,yes,,12,3,26,7,117.6"])
    }

    expect run_command("--csv grid --step 0.1 pit.json").stdout.lines().size == 1 + 450
  })
}

test "from the floor, the grid's short row is at the surface" with scenarios {
  on_machine(() => {
    record(partly_known_pit)
    expect_table("--csv grid --step 20 --from floor", [
      "top_height_cm,bottom_height_cm,{profile_columns}",
      "45,40,-24.6,yes,350.0,0,0,5,0,17.5",
      "40,20,-23.3,yes,345.5,6,3,14,0,69.1",
      "20,0,,,,6,0,7,7,31",
    ])
  })
}

test "printed water is exact, where the Water line is rounded" with scenarios {
  on_machine(() => {
    record("10\ra\r5\rrg\rp\ra\r\rfc\r4f\r3a1\r3\r99\r30\ra3\r3\r100\r25.25\r")
    press(start(), "", "16.9 mm so far")
    expect_table("--csv grid --step 3.5", [
      grid_header,
      "0,3.5,,,299.4,2.5,0.5,1,0,10.479",
      "3.5,7,,,,2.5,2.5,0,1,6.439",
      "7,10,,,,0,0,0,3,",
    ])

    expect_table("--csv layers", [
      layers_header,
      "1,0,5,RG,P,,,303.0,4,2,1,0,14.393",
      "2,5,10,FC,4F,,,,1,1,0,4,2.525",
    ])
  })
}

test "temperatures are printed on the ruler that the file remembers, or the one that's asked for"
    with scenarios {
  depths = [
    "depth_cm,celsius,gradient_c_per_m,steep",
    "0,-25.00,15.0,yes",
    "10,-23.50,5.0,no",
    "30,-22.50,,",
  ]

  heights = [
    "height_cm,celsius,gradient_c_per_m,steep",
    "45,-25.00,15.0,yes",
    "35,-23.50,5.0,no",
    "15,-22.50,,",
  ]

  on_machine(() => {
    record(partly_known_pit)
    expect_table("--csv temps", depths)
    expect_table("--csv temps --from floor", heights)
    record("h")
    expect_table("--csv temps", heights)
    expect_table("--csv temps --from surface", depths)
  })
}

pub const samples_header = "top_depth_cm,bottom_depth_cm,volume_cm3,mass_g,density_kg_m3,layer"

test "a printed sample has its layer, or is called mixed" with scenarios {
  on_machine(() => {
    record(partly_known_pit)
    record("h")
    expect_table("--csv samples --from surface", [
      samples_header,
      "5,8,100,35,350.0,1",
      "19,22,100,42,420.0,mixed 1-3",
      "25,28,100,25,250.0,3",
      "36,39,100,20,200.0,4",
    ])
  })
}

test "a pit with nothing recorded prints no records" with scenarios {
  on_machine(() => {
    record("30\r")
    expect_table("--csv temps", ["depth_cm,celsius,gradient_c_per_m,steep"])
    expect_table("--csv samples", [samples_header])
    expect_table("--csv layers", [layers_header, "1,0,30,,,,,,0,0,0,30,"])
  })
}

test "a file that's missing or isn't a sheet prints nothing, and is left alone" with scenarios {
  contents: Text? = each(none, "", "shopping list")
  on_machine(() => {
    if contents is some(text) { write_file("pit.json", text) }
    for table in export.Table.all {
      result = run_command("--csv {table.name} pit.json")
      expect result.exit_code == 1 and result.stdout.is_empty()
      expect result.stderr.contains("can't open the sheet") and read_file("pit.json") == contents
    }
  })
}

test "a table is printed whole while the sheet is being saved, and costs it nothing"
    with scenarios {
  last_operation = 40
  operation = each(1..=last_operation)
  header = "depth_cm,celsius,gradient_c_per_m,steep\n"
  on_machine(() => {
    program = start_looking()
    (_, paused) = sim.pause_at_file_operation(
      operation,
      1m,
      () => {
        program.type_text("2a5\r-7\r")
        scenarios.wait(1s)
      },
      _ => {
        result = run_command("--csv temps pit.json")
        expect result.exit_code == 0 and [header, header + "5,-7.00,,\n"].has(result.stdout)
      },
    )

    // So no operation was left out.
    if operation == last_operation { expect paused is none }
    expect quit(program) == 0
    expect run_command("--csv temps pit.json").stdout == header + "5,-7.00,,\n"
  })
}
