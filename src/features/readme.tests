// The example in README.md, run as it's shown there.
import server/scenarios { CommandResult, becomes_true, run_command }
import ./machine { on_machine, quit, screen, start }

const readme: [u8] = embed "../../README.md"

// Returns what's between each pair of fences.
fn text_blocks() -> List<Text> {
  pieces = readme.utf8_lossy().split_text("```text\n").map(piece => Text(piece.cut_text("```").0))
  copy pieces[1..]
}

fn trimmed_lines(text: Str) -> List<Text> { text.lines().map(line => Text(line.trim_end())) }

test "the README's keys give the screen and the table that it shows" with scenarios {
  [steps, picture, table] = text_blocks() else panic("README.md has three blocks")
  on_machine(() => {
    program = start()
    for step in steps.lines() { program.type_text(step.cut(' ').0.replace("⏎", "\r")) }
    expect becomes_true(5s, () => trimmed_lines(screen(program)) == trimmed_lines(picture))
    expect quit(program) == 0
    expect run_command("--csv layers pit.json") == CommandResult { stdout: table }
  })
}
