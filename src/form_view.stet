// Shows a form in a dialog.
import extra/term_ui as ui
import extra/tui { Style }
import ./form { Form, Refusal }

pub type Outcome = editing | submitted | canceled

const dialog_width = 62
const label_width = 15

// Enter goes on to the next field, and submits the form from the last one.
pub fn show(edit form: Form) -> Outcome {
  var outcome = Outcome.editing
  last = form.fields.size - 1
  ui.dialog(form.title, form.title, width: :fixed(dialog_width), () => {
    var focused = 0
    for index, edit field in form.fields {
      name = input_name(index)
      if ui.has_focus(name) { focused = index }
      ui.row(() => {
        ui.label(field.label, style: Style { bold: ui.has_focus(name) }, width: :fixed(label_width))
        if ui.text_input(name, edit field.typed, placeholder: field.default) {
          if index == last { outcome = :submitted } else { ui.focus(input_name(index + 1)) }
        }
      })
    }

    ui.separator()

    // The height is fixed so that the fields don't jump as the hint changes.
    ui.column(height: :fixed(3), () => ui.text(form.fields[focused].hint))
    if form.refusal is some(refusal) {
      ui.text(refusal.message, style: Style { color: :red, bold: true })
    }

    ui.label("Enter next, then accept   ↑↓ move   Esc cancel", style: ui.theme().muted)
    if ui.is_pressed(:up) and focused > 0 { ui.focus(input_name(focused - 1)) }
    if ui.is_pressed(:down) and focused < last { ui.focus(input_name(focused + 1)) }
    if ui.is_pressed(:escape) { outcome = :canceled }
  })

  outcome
}

// Keeps the form open, and goes back to the field that has to be corrected.
pub fn show_refusal(edit form: Form, refusal: Refusal) {
  form.refusal = refusal
  ui.focus(input_name(refusal.field))
}

fn input_name(index: Int) -> Text { "field {index}" }
