// Several copies of the program on one file.
import server/scenarios { becomes_true, read_file, write_file }
import ./machine {
  on_machine, press, quit, record, saved, screen, start, start_looking, start_recording,
  write_sheet,
}
import ./pits { crusted_pit }

test "of two copies that change one file at once, one saves and the other prints" with scenarios {
  on_machine(() => {
    (first, second) = (start(), start())
    press(first, "100", "Pit depth")
    press(second, "200", "Pit depth")
    first.type_text("\rq")
    second.type_text("\rq")
    first_code = first.wait_for_exit(5s)
    second_code = second.wait_for_exit(5s)
    (kept, printed, loser) = if first_code == 0 { (100, 200, second) } else { (200, 100, first) }
    expect [(some(0), some(1)), (some(1), some(0))].has((first_code, second_code))
    expect saved()?.pit.depth.units == kept * 10
    expect loser.terminal_output().contains("\"depth_cm\": {printed}")
  })
}

test "a copy that only looked at the sheet quits quietly after another changes it" with scenarios {
  on_machine(() => {
    program = start_looking()
    write_sheet(50)
    expect quit(program, "2") == 0 and saved()?.pit.depth == 50
  })
}

test "recording is still saved after a second copy looks at the heights" with scenarios {
  on_machine(() => {
    recorder = start_recording()
    looker = start()
    press(looker, "h", "Height from the floor")
    expect becomes_true(1s, () => saved()?.datum == some(:floor))

    recorder.type_text("d130\r")
    expect becomes_true(1s, () => saved()?.pit.depth == 130)
    for program in [looker, recorder] { expect quit(program) == 0 and saved()?.pit.depth == 130 }
  })
}

test "a copy saves while others switch the ruler at the same moment" with scenarios {
  position = each(0..3)
  on_machine(() => {
    write_sheet(120)
    copies = [start(), start(), start()]
    for program in copies { press(program, "", "120 cm deep") }
    for index, program in copies {
      program.type_text(if index == position { "d130\rq" } else { "hq" })
    }

    for program in copies { expect program.wait_for_exit(5s) == 0 }
    expect saved()?.pit.depth == 130
  })
}

test "h in a copy that's only looking doesn't bring back a renamed file" with scenarios {
  pause = each(0s, 5s)
  on_machine(() => {
    record(crusted_pit)
    looker = start()
    press(looker, "", "60 cm deep")
    write_file("day1.json", read_file("pit.json") else panic("it was recorded"))
    scenarios.remove_file("pit.json")
    recorder = start()
    press(recorder, "", "Pit depth")

    looker.type_text("h")
    scenarios.wait(pause)
    expect not screen(looker).contains("NOT SAVED")
    expect quit(looker) == 0 and read_file("pit.json") is none

    expect quit(recorder, "50\r2a0\r-5\r") == 0
    expect saved()?.pit.depth == 50 and saved()?.pit.readings.size == 1
  })
}
