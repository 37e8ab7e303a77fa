// The state of the interface, and what the user can do to it.
import ./entry
import ./form { Form }
import ./pit { Conflict, Layer, Pit }
import ./sheet { Sheet }

// What a form is for. A number is the index of the record that it edits.
pub type Subject = pit_depth | new_layer | layer(Size)

pub data OpenForm { subject: Subject, form: Form }

pub type App {
  pub readonly sheet: Sheet,
  pub readonly selected: Size = 0,
  pub open_form: OpenForm? = none,
  // What the last key did, if that isn't plain from the screen.
  pub notice: Text = "",
  earlier_pits: List<Frozen<Pit>> = [],
}

// A new sheet begins by asking how deep the pit is.
pub type Stage = opening(Form) | recording(App)

pub fn Stage.new() -> Stage { :opening(entry.depth_form(none)) }

pub fn App.new(take sheet: Sheet) -> App { App { sheet } }

pub fn App.switch_datum(edit self) { @sheet.switch_datum() }

pub fn App.select(edit self, row: Size) { @selected = row }

pub fn App.start_depth_change(edit self) {
  @open_form = OpenForm { subject: :pit_depth, form: entry.depth_form(@sheet.pit.depth) }
}

// Offers the layer after the selected one along the ruler, so that a wall can be entered in order.
pub fn App.start_adding(edit self) {
  layers = @sheet.pit.layers
  next = if @sheet.datum is :surface { @selected + 1 } else { @selected - 1 }
  span = (layers.get(next) else layers[@selected]).span
  form = entry.layer_form(@sheet, "New layer", Layer { span })
  @open_form = OpenForm { subject: :new_layer, form }
}

pub fn App.start_editing(edit self) {
  form = entry.layer_form(@sheet, "Layer {@selected + 1}", @sheet.pit.layers[@selected])
  @open_form = OpenForm { subject: :layer(@selected), form }
}

// Records what a form says and closes it, or fails with a Refusal.
pub fn App.submit(edit self, subject: Subject, form: Form) {
  claim if fails { @sheet == old @sheet }

  var changed = copy @sheet.pit
  row = apply(edit changed, @sheet, subject, form) catch Conflict(conflict) {
    fail entry.explain(conflict)
  }

  @record(changed)
  if row is some(index) { @selected = index }
  @open_form = none
}

// Returns the row of the record that was entered, if it has one.
fn apply(edit changed: Pit, sheet: Sheet, subject: Subject, form: Form) -> Size? {
  match subject {
    :pit_depth => {
      changed.set_depth(form.thickness(0))
      none
    }
    :new_layer => changed.add_layer(entry.read_layer(sheet, form))
    :layer(index) => {
      changed.change_layer(index, entry.read_layer(sheet, form))
      index
    }
  }
}

pub fn App.delete(edit self) {
  var changed = copy @sheet.pit
  heir = changed.remove_layer(@selected) catch conflict {
    @notice = entry.explain(conflict).message
    return
  }

  @record(changed)
  @selected = heir
  @notice =
    "Deleted. Layer {heir + 1} now covers {@sheet.span_text(@sheet.pit.layers[heir].span)} cm."
}

pub fn App.undo(edit self) {
  earlier = @earlier_pits.pop() else {
    @notice = "There's nothing to undo."
    return
  }

  @set_pit(earlier.into_owned())
  @notice = "Undone."
}

fn App.record(edit self, take changed: Pit) {
  if changed == @sheet.pit { return }
  @earlier_pits.push(Frozen.of(@sheet.pit))
  @set_pit(changed)
}

fn App.set_pit(edit self, take changed: Pit) {
  @sheet.pit = changed
  @selected = min(@selected, @sheet.pit.layers.size - 1)
}
