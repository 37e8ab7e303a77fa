// A Session runs the view with no terminal.

type Driver { stage: Stage = Stage.new(), session: ui.Session = ui.Session.new((80, 24)) }

// Types the keys, and returns the text on the screen.
fn Driver.press(edit self, keys: Str) -> Text {
  @session.send_keys(keys, uses_alt: false)
  frame = @session.render((edit provider) => with ui.View = edit provider { show(edit @stage) })
  frame.text()
}

fn screen_after(keys: Str) -> Text {
  var driver = Driver {}
  driver.press(keys)
}

test "a new sheet asks for the pit's depth" {
  expect screen_after("").contains("Pit depth")
  expect screen_after("0\r").contains("Pit depth must be 0.1 to 500000 cm.")
  expect screen_after("120.5\r").contains("Snow pit, 120.5 cm deep")
}

test "h switches between depth and height" {
  expect screen_after("120\rh").contains("Height from the floor")
  expect screen_after("120\rhh").contains("Depth from the surface")
}
