// Samples are in the order of their tops, even if the file was edited to list them otherwise.
import json
import server/scenarios { read_file, write_file }
import ../measure { plain }
import ../sheet { Sheet }
import ./driver { select_row, sheet_after }
import ./machine { on_machine, press, quit, record, saved, start, words_on }
import ./pits { crusted_pit, full_sheet }
import ./printing { expect_table, samples_header }

test "moving a sample replaces the selected one" {
  (row, masses) = each((0, "31 50 30"), (1, "30 50 31"), (2, "30 31 50"))
  moved = sheet_after("{full_sheet}{select_row(3, row)}e60\r\r\r\r").pit.samples
  expect moved.map(sample => plain(sample.mass)).join(" ") == masses and moved[2].span.top == 60
}

// Records the crusted pit, and then puts a shallow sample last in its file. Returns the file's
// text.
fn write_pit_with_late_sample() -> Text {
  record(crusted_pit)
  recorded = read_file("pit.json") else panic("it was recorded")
  (start, some(end)) = recorded.cut_last(']') else panic("it has samples")
  sample = `{"span": {"top_depth_cm": 1, "bottom_depth_cm": 2}, "volume_cm3": 25, "mass_g": 5}`
  edited = "{start}, {sample}]{end}"
  write_file("pit.json", edited)
  edited
}

test "a sample that's added by hand takes its place by depth, and isn't offered as the deepest"
    with scenarios {
  on_machine(() => {
    edited = write_pit_with_late_sample()
    record("")
    expect read_file("pit.json") == edited

    program = start()
    press(program, "3a40\r\r\r20\r", "200.0 kg/m³, from layer 5.")
    shown = words_on(program)
    rows = ["1–2 5/25", "5–8 35/100", "19–22 42/100", "40–43 20/100"]
    places = rows.filter_map(row => shown.find_bytes(row))
    expect places.size == rows.size and places.is_sorted()
    expect shown.contains("128.6 mm so far (6.9 cm unknown, 10 cm sampled, 43.1 cm inferred)\n")

    press(program, "1", "Thick")
    expect words_on(program).contains("5 26.9–58 31.1 DH F 200.0\n")
    expect quit(program) == 0 and saved()?.pit.samples.size == 4
  })
}

test "switching the ruler leaves the samples in the order that the file has them" with scenarios {
  on_machine(() => {
    edited = json.decode<Sheet>(write_pit_with_late_sample())
    record("h")
    expect saved() == Sheet { ..edited, datum: :floor }
  })
}

test "samples are printed from the surface down, whatever their order in the file" with scenarios {
  sheet = """
    \{"pit": \{
      "depth_cm": 30,
      "layers": [\{"span": \{"top_depth_cm": 0, "bottom_depth_cm": 30}}],
      "samples": [
        \{"span": \{"top_depth_cm": 20, "bottom_depth_cm": 23}, "volume_cm3": 99.5, "mass_g": 30.1},
        \{"span": \{"top_depth_cm": 1, "bottom_depth_cm": 9}, "volume_cm3": 100, "mass_g": 25.25},
        \{"span": \{"top_depth_cm": 1, "bottom_depth_cm": 4}, "volume_cm3": 100, "mass_g": 10}
      ]
    }}
    """

  on_machine(() => {
    write_file("pit.json", sheet)
    expect_table("--csv samples", [
      samples_header,
      "1,9,100,25.25,252.5,1",
      "1,4,100,10,100.0,1",
      "20,23,99.5,30.1,302.5,1",
    ])
  })
}
