// What the screen shows, and what each key does.
import extra/term_ui as ui
import extra/tui { Style }
import ./app { App, Stage, Tab }
import ./chart
import ./form { Form }
import ./form_view
import ./measure { Thickness, plain }
import ./pit { Pit }
import ./sheet { Sheet }
import ./summary
import ./tables

// The tabs need this much.
const min_table_width = 43

// The heading, the separator and the three findings need this much.
const min_rows_for_findings = 5

// This runs again after every key or timer, so it changes the state only inside a handler.
pub fn show(edit stage: Stage) {
  match edit stage {
    :opening(form, cutter) => if ask_for_depth(edit form, cutter) is some(app) {
      stage = :recording(app)
    }
    :recording(app) => show_sheet(edit app)
  }
}

fn ask_for_depth(edit form: Form, cutter: Thickness?) -> App? {
  match form_view.show(edit form) {
    :editing => {}
    :canceled => ui.quit()
    :submitted => {
      depth = form.thickness(0) catch refusal {
        form_view.show_refusal(edit form, refusal)
        return none
      }

      return App(Sheet { pit: Pit(depth) }, cutter)
    }
  }

  none
}

fn show_sheet(edit app: App) {
  // A notice lasts until the next key, which still does its own job.
  ui.intercept_keys(_ => {
    app.notice.clear()
    false
  })

  ui.with_size((_, rows) => {
    heading(app.sheet)
    body(edit app)
    ui.separator()
    summary.show(app)

    // If these had no row, the layout would say so with an ellipsis over the last finding's end.
    if rows > min_rows_for_findings {
      status_line(app)
      ui.key_help()
    }
  })

  handle_keys(edit app)
  show_open_form(edit app)
}

// If there's no room for both the drawing and the table, p switches between them.
fn body(edit app: App) {
  if app.is_chart_wide { return wide_chart(edit app) }
  ui.with_size((columns, _) => ui.row(height: :fill, gap: 1, () => {
    records = tables.of_tab(app)
    table_width = max(records.width(), min_table_width)
    has_chart = columns - table_width > chart.min_columns
    if has_chart { ui.canvas((edit frame) => chart.draw(edit frame, app)) }
    ui.column(width: if has_chart { :fixed(table_width) } else { :fill }, () => {
      shown_tab = app.tab
      tab_bar(edit app)
      row = records.show(app.selected())
      if app.tab == shown_tab { app.select(row) }
    })
  }))
}

fn wide_chart(edit app: App) {
  tab_bar(edit app)
  ui.canvas((edit frame) => chart.draw(edit frame, app))

  // There's no table to take these keys.
  if ui.is_pressed(:up) and app.selected() > 0 { app.select(app.selected() - 1) }
  if ui.is_pressed(:down) and app.selected() + 1 < app.row_count() {
    app.select(app.selected() + 1)
  }
}

fn tab_bar(edit app: App) {
  var index = Size(Int(app.tab))
  titles = Tab.all.map(tab => "{Int(tab) + 1} {tab.title}")
  ui.tabs("tabs", titles, edit index, takes_focus: false)
  app.tab = Tab.all[index]
}

fn status_line(app: App) {
  if not app.save_problem.is_empty() {
    warning = " NOT SAVED (q prints the sheet): {app.save_problem}"
    ui.label(warning, style: Style { color: :red, reverse: true })
  }

  ui.label(" {app.notice}", style: Style { color: :cyan })
}

fn handle_keys(edit app: App) {
  for index, tab in Tab.all {
    if ui.is_pressed(:char(Char('1' + u8(index)))) { app.tab = tab }
  }

  if ui.is_pressed(:char('a'), help: "add") { app.start_adding() }
  if ui.is_pressed(:char('e'), help: "edit") or ui.is_pressed(:enter) { app.start_editing() }
  if ui.is_pressed(:char('x'), help: "delete") or ui.is_pressed(:delete) { app.delete() }
  if ui.is_pressed(:char('u'), help: "undo") { app.undo() }
  if ui.is_pressed(:char('d'), help: "dig") { app.start_depth_change() }
  other_ruler = app.sheet.datum.other().position_name.lower_ascii()
  if ui.is_pressed(:char('h'), help: other_ruler) { app.switch_datum() }
  if ui.is_pressed(:char('p'), help: "profile") { app.is_chart_wide = not app.is_chart_wide }
  if ui.is_pressed(:char('+'), help: "zoom") or ui.is_pressed(:char('=')) { app.zoom_in() }
  if ui.is_pressed(:char('-')) { app.zoom_out() }
  if ui.is_pressed(:char('q'), help: "quit") { ui.quit() }
}

fn show_open_form(edit app: App) {
  edit open = app.open_form else return
  match form_view.show(edit open.form) {
    :editing => {}
    :canceled => app.open_form = none
    :submitted => {
      submitted = copy open
      app.submit(submitted.subject, submitted.form) catch refusal {
        if edit app.open_form is some(refused) {
          form_view.show_refusal(edit refused.form, refusal)
        }
      }
    }
  }
}

fn heading(sheet: Sheet) {
  ui.row(padding: (1, 0), style: Style { reverse: true }, () => {
    ui.label("Snow pit, {plain(sheet.pit.depth)} cm deep", style: Style { bold: true })
    ui.spacer()
    ui.label("{sheet.datum.position_name} from the {sheet.datum.name}")
  })
}
