// The command line, and the terminal that the program needs. See features/ for the rest.
import server/scenarios { read_file, run_command, write_file }
import ./features/machine { on_machine, press, record, saved, start }
import ./features/pits { crusted_pit }

test "Esc cancels a form even if the next key arrives with it" with scenarios {
  on_machine(() => {
    program = start()
    press(program, "100\r3a10\r3\r100\r30\re", "Esc cancel")
    program.type_text("\x1ba50\r\r\r25\rq")
    expect program.wait_for_exit(1s) == 0
    sheet = saved() else panic("it exited with 0")
    expect sheet.pit.samples.map(sample => sample.mass) == [30, 25]
  })
}

test "a file that isn't a sheet is left alone" with scenarios {
  on_machine(() => {
    write_file("pit.json", "shopping list")
    result = run_command("pit.json")
    expect result.exit_code == 1 and result.stderr.contains("can't open the sheet")
    expect read_file("pit.json") == "shopping list"
  })
}

test "it says so if there's no terminal" with scenarios {
  on_machine(() => {
    result = run_command("pit.json")
    expect result.exit_code == 1 and result.stderr.contains("can't use the terminal")
    expect read_file("pit.json") is none
  })
}

test "a wrong option exits with 2 and only says why, before the file is looked at" with scenarios {
  mistakes = [
    ("--csv water", "--csv has to be one of"),
    ("--csv grid --step 0", "--step must be more than 0 and at most 500000"),
    ("--csv grid --step 0.25", "--step has to be a number with at most 1 decimal"),
    ("--csv grid --step -5", "--step must be more than 0 and at most 500000"),
    ("--csv grid --step 500000.1", "--step must be more than 0 and at most 500000"),
    ("--csv grid --step ten", "--step has to be a number"),
    ("--csv layers --step 5", "--step needs --csv grid"),
    ("--step 10", "--step needs --csv grid"),
    ("--csv grid --from top", "--from has to be one of"),
    ("--from floor", "--from needs --csv"),
    ("--cutter 0", "--cutter must be more than 0 and at most 500000"),
    ("--cutter -3", "--cutter must be more than 0 and at most 500000"),
    ("--cutter 500000.1", "--cutter must be more than 0 and at most 500000"),
    ("--cutter 0.25", "--cutter has to be a number with at most 1 decimal"),
    ("--cutter wide", "--cutter has to be a number"),
    ("--cutter 3 --csv layers", "--cutter can't be used with --csv"),
  ]

  on_machine(() => {
    record(crusted_pit)
    write_file("list.txt", "shopping list")
    for name in ["pit.json", "list.txt", "missing.json"] {
      before = read_file(name)
      for (options, reason) in mistakes {
        result = run_command("{options} {name}")
        expect result.exit_code == 2 and result.stdout.is_empty() and result.stderr.contains(reason)
        expect read_file(name) == before
      }
    }
  })
}

test "a command line with no FILE exits with 2, and prints nothing" with scenarios {
  on_machine(() => {
    result = run_command(each("--csv layers", ""))
    expect result.exit_code == 2 and result.stdout.is_empty()
  })
}

test "the help shows how to print a table" with scenarios {
  on_machine(() => {
    result = run_command("--help")
    expect result.exit_code == 0 and result.stdout.contains("snowpit --csv grid --step 5 pit.json")
    expect result.stdout.contains("layers, grid, temps, samples")
  })
}

test "the help describes the cutter" with scenarios {
  on_machine(() => {
    help = run_command("--help").stdout
    expect help.contains("--cutter CM") and help.contains("your cutter's height")
  })
}
