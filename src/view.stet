// What the screen shows, and what each key does.
import extra/term_ui as ui
import extra/tui { Style }
import ./app { App, Stage }
import ./form { Form }
import ./form_view
import ./measure { plain }

// This runs again after every key or timer, so it changes the state only inside a handler.
pub fn show(edit stage: Stage) {
  match edit stage {
    :opening(form) => if ask_for_depth(edit form) is some(app) { stage = :recording(app) }
    :recording(app) => show_sheet(edit app)
  }
}

fn ask_for_depth(edit form: Form) -> App? {
  match form_view.show(edit form) {
    :editing => {}
    :canceled => ui.quit()
    :submitted => {
      depth = form.thickness(0) catch refusal {
        form_view.show_refusal(edit form, refusal)
        return none
      }

      return App { depth }
    }
  }

  none
}

fn show_sheet(edit app: App) {
  heading(app)
  ui.spacer()
  if ui.is_pressed(:char('h'), help: "depth/height") { app.switch_datum() }
  if ui.is_pressed(:char('q'), help: "quit") { ui.quit() }
  ui.key_help()
}

fn heading(app: App) {
  ui.row(padding: (1, 0), style: Style { reverse: true }, () => {
    ui.label("Snow pit, {plain(app.depth)} cm deep", style: Style { reverse: true, bold: true })
    ui.spacer()
    ui.label("{app.datum.position_name} from the {app.datum.name}", style: Style { reverse: true })
  })
}
