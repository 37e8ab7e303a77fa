// Runs the real main on a simulated machine, where waiting takes no time.
import json
import extra/tui
import server/scenarios { HostProcess, becomes_true, read_file, start_command, write_file }
import ../main
import ../measure { Thickness }
import ../pit { Pit }
import ../sheet { Sheet }
import ../sheet_json
import ./driver { squeezed }

pub fn on_machine(scene: fn()) { scenarios.run(main.main, autostart: false, scene) }

pub fn start(options: Str = "", file: Str = "pit.json") -> HostProcess {
  start_command("{options} {file}".trim(), has_terminal: true)
}

pub fn screen(program: HostProcess) -> Text {
  var pane = tui.Pane.new(80, 24, 0)
  _ = pane.push(program.terminal_output().bytes)
  pane.frame(0).text()
}

pub fn words_on(program: HostProcess) -> Text { squeezed(screen(program)) }

// Types the keys, and waits for the screen to show the text.
pub fn press(program: HostProcess, keys: Str, expected: Str) {
  program.type_text(keys)
  expect becomes_true(5s, () => screen(program).contains(expected))
}

// Types the keys and then q, and returns the exit code.
pub fn quit(program: HostProcess, keys: Str = "") -> Int? {
  program.type_text("{keys}q")
  program.wait_for_exit(5s)
}

// Types the keys into pit.json, and quits.
pub fn record(keys: Str) { expect quit(start(), keys) == 0 }

pub fn saved(name: Str = "pit.json") -> Sheet? { json.try_decode<Sheet>(try read_file(name)) }

// Puts a blank pit in pit.json, as another program would.
pub fn write_sheet(depth: Thickness) {
  write_file("pit.json", sheet_json.encode(Sheet { pit: Pit(depth) }))
}

// Starts a copy that records a blank pit of 120 cm in a new file, and waits for its first save.
pub fn start_recording() -> HostProcess {
  program = start()
  press(program, "120\r", "120 cm deep")
  expect becomes_true(1s, () => saved()?.pit.depth == 120)
  program
}

// Starts a copy on a file that already has a blank pit of 120 cm, and waits for it to be shown.
pub fn start_looking() -> HostProcess {
  write_sheet(120)
  program = start()
  press(program, "", "120 cm deep")
  program
}
