// Types into the built program, PROGRAM, on a terminal of its own, and reads what it draws.
import exec
import net
import settings
import tasks
import extra/tui

// Opens pit.json, types each group of keys and waits for the screen to show its text, and quits.
pub fn play(steps: [(Str, Str)], cutter: Int? = none) {
  program = settings.program("PROGRAM") else panic("PROGRAM isn't set")
  options = exec.Start {
    input: :terminal,
    output: :terminal,
    rows: 24,
    columns: 80,
    input_permit: exec.any_input(),
  }

  started = if cutter is some(height) {
    // An option can't follow an interpolated program, so the shell adds it.
    line = "exec \"$PROGRAM\" --cutter {height} pit.json"
    exec.start("sh -c {exec.any_argument(line)}", options)
  } else {
    exec.start("{program} pit.json", options)
  }

  :started(child) = started else panic("it didn't start")
  terminal = Exec.stream(child, :input) else panic("it has no terminal")
  var screen = tui.Pane.new(80, 24, 0)
  for (keys, expected) in steps {
    terminal.add(keys.bytes)
    wait_for(terminal, edit screen, expected)
  }

  terminal.add("q".bytes)

  // Read to the end, since it can't end while the terminal's buffer is full.
  while tasks.limit_waits(30s, () => terminal.next()) is not none {}
  if not exec.wait_for_end(child) is :exited(0) { panic("it didn't end cleanly") }
}

// Plays the program's output on `screen`, which is a terminal emulator, until that shows `text`.
fn wait_for(terminal: net.Conn, edit screen: tui.Pane, text: Str) {
  while not screen.frame(0).text().contains(text) {
    output = tasks.limit_waits(30s, () => terminal.next()) catch _ { none }
    _ = screen.push(output else panic("it didn't show {text}, but {screen.frame(0).text()}"))
  }
}
