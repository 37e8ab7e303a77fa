// What's recorded reaches the file, or NOT SAVED says how to rescue it.
import sim
import server/scenarios { HostProcess, becomes_true, read_file, write_file }
import ../measure { Datum }
import ../pit { Pit }
import ../sheet { Sheet }
import ../sheet_json
import ./machine {
  on_machine, press, quit, record, saved, screen, start, start_looking, start_recording,
  write_sheet,
}
import ./pits { half_described_pit }

test "a sheet is saved as it changes, and carries on after a power cut" with scenarios {
  on_machine(() => {
    press(start(), "120\ra\r20\rrg\rp\rh", "100–120")
    scenarios.wait(1s)
    scenarios.power_loss()

    resumed = start()
    press(resumed, "", "100–120")
    resumed.type_text("q")
    expect resumed.wait_for_exit(1s) == 0
  })
}

test "the last change is saved on quitting, and on Ctrl-C" with scenarios {
  (key, exit_code) = each(("q", 0), ("\x03", 130))
  on_machine(() => {
    program = start()
    program.type_text("120\r{key}")
    expect program.wait_for_exit(1s) == exit_code and saved()?.pit.depth == 120
  })
}

test "the last change is saved when the terminal hangs up or the program is stopped"
    with scenarios {
  is_hangup = each(false, true)
  on_machine(() => {
    program = start()
    press(program, "", "Pit depth")
    program.type_text("120\r")
    scenarios.wait(10ms)
    program.signal(if is_hangup { :hup } else { :term })
    expect becomes_true(1s, () => saved()?.pit.depth == 120)
  })
}

test "undo takes back a record and not a switch of the ruler, in the file too" with scenarios {
  on_machine(() => {
    record(half_described_pit)
    recorded = saved() else panic("it was recorded")
    program = start()
    press(program, "2a10\r-5\rhu", "Undone.")
    expect screen(program).contains("Height from the floor")
    expect screen(program).contains("Press a to add the first.")
    expect quit(program) == 0 and saved() == Sheet { ..recorded, datum: :floor }
  })
}

test "Esc on a new file's first form quits, and makes no file" with scenarios {
  on_machine(() => {
    program = start()
    press(program, "12", "Pit depth")
    program.type_text("\x1b")
    expect program.wait_for_exit(5s) == 0 and read_file("pit.json") is none
  })
}

test "a full disk is reported until there's room again" with scenarios {
  on_machine(() => {
    program = start()
    scenarios.set_disk_fault(:full)
    press(program, "120\r", "NOT SAVED")
    scenarios.set_disk_fault(:ok)
    expect becomes_true(5s, () => not screen(program).contains("NOT SAVED"))
    expect saved()?.pit.depth == 120
  })
}

test "whichever sync fails, the sheet survives a power cut or is printed" with scenarios {
  good_syncs = each(0..4)
  on_machine(() => {
    program = start_looking()
    scenarios.set_disk_fault(:error_after(good_syncs), optional: good_syncs >= 2)
    program.type_text("d130\rq")
    exit_code = program.wait_for_exit(5s)
    scenarios.power_loss()
    if good_syncs >= 2 {
      expect exit_code == 0 and saved()?.pit.depth == 130
    } else {
      expect exit_code == 1 and program.terminal_output().contains("\"depth_cm\": 130")
      expect saved()?.pit.depth == 120 or saved()?.pit.depth == 130
    }
  })
}

test "a power cut at any point in a save leaves the old sheet or the new one" with scenarios {
  last_operation = 40
  operation = each(1..=last_operation)
  on_machine(() => {
    program = start_looking()
    (_, cut) = sim.pause_at_file_operation(
      operation,
      1m,
      () => {
        program.type_text("d130\r")
        scenarios.wait(1s)
      },
      _ => scenarios.power_loss(),
    )

    // So no operation was left out.
    if operation == last_operation { expect cut is none }
    if cut is none { scenarios.power_loss() }
    expect saved()?.pit.depth == 130 or (cut is not none and saved()?.pit.depth == 120)

    resumed = start()
    expect quit(resumed, "d140\r") == 0 and saved()?.pit.depth == 140
  })
}

test "quitting puts back a file that was removed after it was saved" with scenarios {
  on_machine(() => {
    program = start_recording()
    scenarios.remove_file("pit.json")
    expect quit(program) == 0 and saved()?.pit.depth == 120
  })
}

test "a file that's removed while the sheet is idle is back before the battery dies"
    with scenarios {
  on_machine(() => {
    _ = start_recording()
    scenarios.remove_file("pit.json")
    scenarios.wait(5s)
    scenarios.power_loss()
    expect saved()?.pit.depth == 120
  })
}

test "quitting prints a sheet that another program has replaced since it was saved" with scenarios {
  on_machine(() => {
    program = start_recording()
    write_sheet(50)
    expect quit(program) == 1 and saved()?.pit.depth == 50
    expect program.terminal_output().contains("\"depth_cm\": 120")
  })
}

test "a file that's replaced while the sheet is idle is reported before the terminal closes"
    with scenarios {
  on_machine(() => {
    program = start_recording()
    write_sheet(50)
    press(program, "", "NOT SAVED")
    expect saved()?.pit.depth == 50
  })
}

test "undoing a change that couldn't be saved doesn't make the sheet count as saved"
    with scenarios {
  on_machine(() => {
    program = start_looking()
    write_sheet(50)
    press(program, "d130\r", "NOT SAVED")
    expect quit(program, "u") == 1 and saved()?.pit.depth == 50
    expect program.terminal_output().contains("\"depth_cm\": 120")
  })
}

const replaced = "another program has changed the file"

// Does as the warning says, and puts what's printed in rescued.json.
fn rescue(program: HostProcess, reason: Str) {
  press(program, "", "NOT SAVED (q prints the sheet): {reason}")
  expect quit(program) == 1
  output = program.terminal_output()
  (some(first), some(last)) =
    (output.find('{'), output.find_last('}')) else panic("nothing was printed")
  write_file("rescued.json", output[first..last + 1])
}

test "NOT SAVED says how to rescue the pit, and the printed sheet opens" with scenarios {
  on_machine(() => {
    program = start_recording()
    press(program, "a\r20\rrg\rp\r", "RG P")
    expect becomes_true(1s, () => saved()?.pit.layers.size == 2)
    recorded = saved()
    write_sheet(50)
    other = read_file("pit.json")

    rescue(program, replaced)
    expect read_file("pit.json") == other and saved("rescued.json") == recorded
    press(start(file: "rescued.json"), "", "RG P")
  })
}

test "a sheet with every kind of record is rescued from a full disk" with scenarios {
  keys = "120\ra\r20\rrg\rp\r2a5\r-7.25\r3a18\r3.5\r100\r31.25\rh"
  on_machine(() => {
    with_room = start(file: "kept.json")
    expect quit(with_room, keys) == 0 and saved("kept.json")?.pit.samples.size == 1

    program = start()
    scenarios.set_disk_fault(:full)
    program.type_text(keys)
    rescue(program, `"pit.json": `)
    expect saved("rescued.json") == saved("kept.json")
  })
}

// What may happen to an open sheet, and to its file.
type Event = dig | undo | switch_ruler | pause(tenths: u8) | remove | replace | cut_short

test "whatever happens, a sheet is soon in its file, or NOT SAVED says how to rescue it" (
  events: List<Event>,
) with scenarios {
  on_machine(() => {
    program = start_recording()

    // `foreign` is what another program last left in the file, if that's still there.
    var depth = 120, datum = Datum.surface, foreign: Text? = none
    for event in events.first_items(8) {
      match event {
        :dig => {
          depth += 1
          press(program, "d{depth}\r", "{depth} cm deep")
        }
        :undo => {
          depth = max(depth - 1, 120)
          press(program, "u", "{depth} cm deep")
        }
        :switch_ruler => {
          datum = datum.other()
          program.type_text("h")
        }
        :pause(tenths) => scenarios.wait(100ms * Int(tenths % 30))
        :remove => {
          if read_file("pit.json") is not none { scenarios.remove_file("pit.json") }
          foreign = none
        }
        :replace | :cut_short => {
          other = sheet_json.encode(Sheet { pit: Pit(50) })
          text = if event is :replace { other[..] } else { other.first_bytes(40) }
          write_file("pit.json", text)
          foreign = text
        }
      }
    }

    scenarios.wait(5s)
    expect screen(program).contains("NOT SAVED") == (foreign is not none)
    if foreign is not none {
      rescue(program, replaced)
      expect read_file("pit.json") == foreign
      expect saved("rescued.json") == Sheet { datum, pit: Pit(measure.Cm(depth)) }
    } else {
      scenarios.power_loss()
      expect saved()?.pit.depth.units == depth * 10
    }
  })
}
