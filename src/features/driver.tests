// Runs the view with no terminal and no file.
import extra/term_ui as ui
import ../app { App, Stage }
import ../measure { Thickness, plain }
import ../sheet { Sheet }
import ../view

pub const up = "\x1b[A"
pub const down = "\x1b[B"
pub const escape = "\x1b"

// Selects a row of a table, counting from 0.
pub fn select_row(tab: Int, row: Int) -> Text { "{tab}{up.repeat(3)}{down.repeat(row)}" }

// It begins as the program does with a new file.
pub data Driver { stage: Stage = Stage.new(), session: ui.Session = ui.Session.new((80, 24)) }

// Opens the sheet that the keys record, with nothing to undo.
pub fn opened(keys: Str, cutter: Thickness? = none) -> Driver {
  Driver { stage: :recording(App(sheet_after(keys), cutter)) }
}

// Makes each run of spaces into one.
pub fn squeezed(screen: Str) -> Text {
  screen.lines().map(line => line.words().list().join(" ")).join("\n")
}

// Types the keys, and returns the squeezed text on the screen.
pub fn Driver.press(edit self, keys: Str) -> Text {
  @session.send_keys(keys, uses_alt: false)
  frame =
    @session.render((edit provider) => with ui.View = edit provider { view.show(edit @stage) })
  squeezed(frame.text())
}

pub fn Driver.sheet(self) -> Sheet {
  :recording(app) = @stage else panic("the pit has no depth yet")
  app.sheet
}

pub fn sheet_after(keys: Str) -> Sheet {
  var driver = Driver {}
  _ = driver.press(keys)
  driver.sheet()
}

pub fn screen_after(keys: Str) -> Text {
  var driver = Driver {}
  driver.press(keys)
}

pub fn Driver.layers(self) -> Text {
  rows = @sheet().pit.layers.map(layer => {
    snow = "{layer.snow.grain?.code else "?"} {layer.snow.hardness?.code else "?"}"
    "{plain(layer.span.top)}–{plain(layer.span.bottom)} {snow}"
  })

  rows.join(", ")
}

// The answers are few and close together, so that records often meet.
pub table Answer | text: Str {
  offered        | ""
  zero           | "0"
  least          | "0.1"
  small          | "3"
  boundary       | "30"
  floor          | "100"
  most           | "500000"
  cold           | "-9"
  coldest        | "-273.15"
  grain          | "fc"
  hardness       | "k"
}

pub type Step = key(u8) | fill(opens: u8, Answer, Answer, Answer, Answer)

pub fn Step.keys(self) -> Text {
  singles = ["1", "2", "3", "4", up, down, "x", "u", "h", "p", "+", "-", "\t", "\x1b[C", "\x1b[F"]
  match self {
    :key(choice) => singles[choice % singles.size]
    :fill(opens, _, _, _, _) => ["a", "e", "d"][opens % 3]
  }
}

// Takes a step, and cancels any form that it leaves open.
pub fn Driver.take_step(edit self, step: Step) -> Text {
  var screen = @press(step.keys())
  :fill(_, first, second, third, fourth) = step else return screen
  for answer in [first, second, third, fourth] {
    if screen.contains("Esc cancel") { screen = @press("{answer.text}\r") }
  }

  @press(escape)
}
