// The state of the interface, and what the user can do to it.
import ./app_changes { entered_layer, is_deleted, is_entered }
import ./changes { keeps_blank }
import ./entry
import ./form { Form }
import ./measure { Length, Span, Thickness }
import ./pit { Conflict, Layer, Pit }
import ./profile { Profile }
import ./sampling { ToSample }
import ./sheet { Sheet }
import ./window

// On a usual terminal, this much of the wall gives each millimetre a row of its own.
const closest_view: Thickness = 0.7

pub table Tab  | title: Str {
  layers       | "Layers"
  temperatures | "Temps"
  samples      | "Samples"
  to_sample    | "Needed"
}

// What a form is for. A number is the index of the record that it edits.
pub type Subject =
  | pit_depth
  | new_layer
  | layer(Size)
  | new_reading
  | reading(Size)
  | new_sample
  | sample(Size)

pub data OpenForm { subject: Subject, form: Form }

pub type App {
  pub readonly sheet: Sheet,
  pub readonly profile: Profile,
  // The height of the cutter, if it was given. It's no part of the sheet, so it isn't saved.
  pub readonly cutter: Thickness?,
  pub readonly to_sample: ToSample,
  pub tab: Tab = :layers,
  selected_rows: Map<Tab, Size> = Map(),
  magnification: Int = 1,
  // Whether the drawing takes the place of the table.
  pub is_chart_wide: Bool = false,
  pub open_form: OpenForm? = none,
  // What the last key did, if that isn't plain from the screen.
  pub notice: Text = "",
  // Why the sheet isn't in its file, for as long as saving fails.
  pub save_problem: Text = "",
  earlier_pits: List<Frozen<Pit>> = [],
}
  // What's shown is never left over from before a change.
  claim Profile.new(@sheet.pit) returns _
    and @profile == Profile.new(@sheet.pit)
    and ToSample.new(@sheet.pit, @profile, @cutter) returns _
    and @to_sample == ToSample.new(@sheet.pit, @profile, @cutter)
  // The Samples table is in the order of the tops, so its last row is the deepest sample.
  claim @sheet.pit.has_sorted_samples()
  claim every earlier in @earlier_pits { earlier.value.has_sorted_samples() }
  claim every method { @cutter == old @cutter }
  // Only undo, or a layer that's entered, can give blank snow a description.
  claim every method except [submit, undo, record, set_pit] {
    @sheet.pit == old @sheet.pit or keeps_blank(old @sheet.pit, @sheet.pit, none)
  }

// A new sheet begins by asking how deep the pit is.
pub type Stage = opening(Form, cutter: Thickness?) | recording(App)

pub fn Stage.new(cutter: Thickness? = none) -> Stage { :opening(entry.depth_form(none), cutter) }

pub fn App.new(take sheet: Sheet, cutter: Thickness? = none) -> App {
  proved require sheet.pit.has_sorted_samples()

  claim result.sheet == sheet and result.cutter == cutter

  joined = Profile(sheet.pit)
  App { to_sample: ToSample(sheet.pit, joined, cutter), profile: joined, sheet, cutter }
}

pub fn App.switch_datum(edit self) {
  claim @sheet.pit == old @sheet.pit and @sheet.datum != old @sheet.datum
  claim @history() == (old self).history()

  @sheet.switch_datum()
}

pub fn App.row_count(self) -> Size {
  match @tab {
    :layers => @sheet.pit.layers.size
    :temperatures => @sheet.pit.readings.size
    :samples => @sheet.pit.samples.size
    :to_sample => @to_sample.layers.size
  }
}

// When the selected row is deleted from the end of its table, the new last one is selected.
pub fn App.selected(self) -> Size {
  min(@selected_rows.get(@tab) else 0, max(@row_count() - 1, 0))
}

pub fn App.select(edit self, row: Size) {
  claim if row < @row_count() { @selected() == row }

  @selected_rows[@tab] = row
}

// Returns the stretch of the wall that the selected row is about. A temperature has none.
pub fn App.selected_span(self) -> Span? {
  if @row_count() == 0 { return none }
  match @tab {
    :layers => @sheet.pit.layers[@selected()].span
    :temperatures => none
    :samples => @sheet.pit.samples[@selected()].span
    :to_sample => @sheet.pit.layers[@to_sample.layers[@selected()]].span
  }
}

// Returns the depth of the selected temperature, or of the middle of any other record.
pub fn App.selected_depth(self) -> Length? {
  if @selected_span() is some(span) { return Length((span.top + span.bottom).div(2, :down)) }
  if @row_count() == 0 { none } else { @sheet.pit.readings[@selected()].depth }
}

// Returns the stretch of the wall to draw, which follows the selection.
pub fn App.visible_span(self) -> Span {
  window.around(@selected_depth() else 0, @magnification, @sheet.pit.depth)
}

pub fn App.zoom_in(edit self) {
  if @visible_span().thickness() >= closest_view * 2 { @magnification *= 2 }
}

pub fn App.zoom_out(edit self) {
  if @magnification > 1 { @magnification /= 2 }
}

pub fn App.start_depth_change(edit self) {
  @open_form = OpenForm { subject: :pit_depth, form: entry.depth_form(@sheet.pit.depth) }
}

pub fn App.start_adding(edit self) {
  (subject, form): (Subject, Form) = match @tab {
    :layers =>
      (:new_layer, entry.layer_form(@sheet, "New layer", Layer { span: @next_layer_span() }))
    :temperatures => (:new_reading, entry.reading_form(@sheet, none))
    :samples => (:new_sample, entry.new_sample_form(@sheet, @cutter, none))
    :to_sample => (:new_sample, entry.new_sample_form(@sheet, @cutter, @selected_span()))
  }

  @open_form = OpenForm { subject, form }
}

// A new layer is offered after the selected one along the ruler, so a wall can be entered in order.
fn App.next_layer_span(self) -> Span {
  layers = @sheet.pit.layers
  next = if @sheet.datum is :surface { @selected() + 1 } else { @selected() - 1 }
  (layers.get(next) else layers[@selected()]).span
}

pub fn App.start_editing(edit self) {
  claim if @row_count() > 0 {
    @open_form?.subject == some(match @tab {
      :layers => Subject.layer(@selected())
      :temperatures => :reading(@selected())
      :samples => :sample(@selected())
      :to_sample => :new_sample
    })
  }

  if @row_count() == 0 { return }
  row = @selected()
  (subject, form): (Subject, Form) = match @tab {
    :layers => (:layer(row), entry.layer_form(@sheet, "Layer {row + 1}", @sheet.pit.layers[row]))
    :temperatures => (:reading(row), entry.reading_form(@sheet, @sheet.pit.readings[row]))
    :samples => (:sample(row), entry.edit_sample_form(@sheet, @sheet.pit.samples[row]))
    :to_sample => return @start_adding()
  }

  @open_form = OpenForm { subject, form }
}

// Records what a form says and closes it, or fails with a Refusal.
pub fn App.submit(edit self, subject: Subject, form: Form) {
  claim if fails { @sheet == old @sheet }
  claim if succeeds { is_entered(old @sheet, subject, form, @sheet.pit) }
  claim if succeeds {
    keeps_blank(old @sheet.pit, @sheet.pit, entered_layer(old @sheet, subject, form))
  }

  claim @sheet.datum == old @sheet.datum
  claim @can_undo_to(old self)

  var changed = copy @sheet.pit
  row = apply(edit changed, @sheet, subject, form) catch Conflict(conflict) {
    fail entry.explain(conflict)
  }

  @record(changed)
  @open_form = none
  index = row else return
  if @tab is not :to_sample { @select(index) }
  if subject is :new_sample | :sample(_) { @notice = sample_notice(@sheet.pit, index) }
}

fn sample_notice(pit: Pit, index: Size) -> Text {
  sample = pit.samples[index]
  source = match pit.origin(sample) {
    :within(layer) => "from layer {layer + 1}"
    :straddles(first, last) =>
      "mixed from layers {first + 1}–{last + 1}, so it's no layer's density"
  }

  "{sample.density()} kg/m³, {source}."
}

// Returns the row of the record that was entered, if it has one.
fn apply(edit changed: Pit, sheet: Sheet, subject: Subject, form: Form) -> Size? {
  proved require changed == sheet.pit

  claim if succeeds { is_entered(sheet, subject, form, changed) }
  claim if sheet.pit.has_sorted_samples() { changed.has_sorted_samples() }
  claim if succeeds {
    keeps_blank(sheet.pit, changed, entered_layer(sheet, subject, form))
  }

  proof pit.layers_are_in_order(sheet.pit)

  match subject {
    :pit_depth => {
      changed.set_depth(form.thickness(0))
      none
    }
    :new_layer => changed.add_layer(entry.read_layer(sheet, form))
    :layer(index) => changed.change_layer(index, entry.read_layer(sheet, form))
    :new_reading => changed.add_reading(entry.read_reading(sheet, form))
    :reading(index) => {
      changed.remove_reading(index)
      changed.add_reading(entry.read_reading(sheet, form))
    }
    :new_sample => changed.add_sample(entry.read_sample(sheet, form))
    :sample(index) => changed.change_sample(index, entry.read_sample(sheet, form))
  }
}

pub fn App.delete(edit self) {
  claim is_deleted(old @sheet.pit, @tab, (old self).selected(), @sheet.pit)
  claim @sheet.datum == old @sheet.datum and @tab == old @tab
  claim @can_undo_to(old self)

  // Layers that are left alone keep their blank snow, since no two overlap.
  proof pit.layers_are_in_order(@sheet.pit)
  if @row_count() == 0 { return }
  var changed = copy @sheet.pit
  deleted = "Deleted. Press u to undo."
  @notice = match @tab {
    :layers => {
      heir = changed.remove_layer(@selected())
      @select(heir)
      "{deleted} Layer {heir + 1} now covers {@sheet.span_text(changed.layers[heir].span)} cm."
    }
    :temperatures => {
      changed.remove_reading(@selected())
      deleted
    }
    :samples => {
      changed.remove_sample(@selected())
      deleted
    }
    :to_sample => "A layer leaves this list once it has a description and a sample of its own."
  } catch conflict {
    entry.explain(conflict).message
  }

  @record(changed)
}

// If the pit has changed since `before`, that's one more step to undo, and otherwise it's none.
pub spec fn App.can_undo_to(self, before: App) -> Bool {
  if @sheet.pit == before.sheet.pit { return @history() == before.history() }
  @history() == before.history() + [before.sheet.pit]
}

// The pits that undo goes back through, oldest first.
pub spec fn App.history(self) -> [Pit] { @earlier_pits.map(earlier => earlier.value) }

pub fn App.undo(edit self) {
  claim if (old self).history().is_empty() {
    @sheet == old @sheet
  } else {
    @history() + [@sheet.pit] == (old self).history()
  }

  claim @sheet.datum == old @sheet.datum

  earlier = @earlier_pits.pop() else {
    @notice = "There's nothing to undo."
    return
  }

  @set_pit(earlier.into_owned())
  @notice = "Undone."
}

fn App.record(edit self, take changed: Pit) {
  proved require changed.has_sorted_samples()

  claim @sheet.pit == changed and @sheet.datum == old @sheet.datum
  claim @can_undo_to(old self)

  if changed == @sheet.pit { return }
  @earlier_pits.push(Frozen.of(@sheet.pit))
  @set_pit(changed)
}

fn App.set_pit(edit self, take changed: Pit) {
  proved require changed.has_sorted_samples()

  @sheet.pit = changed
  @profile = Profile(@sheet.pit)
  @to_sample = ToSample(@sheet.pit, @profile, @cutter)
}
