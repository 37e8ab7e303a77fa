// The findings are compared with the plain model, on a screen that's wide enough for any of them.
// Those on narrower screens are then compared with these.
import ./wall { Stretch, Wall, cm_text, every_step, rounded, tenths_text, whole }

const wide = 200

// A title, with the spaces around it.
const margin = 11

fn rows_on(columns: Int, shown: App) -> List<Text> {
  var session = ui.Session.new((columns, 3))
  frame = session.render((edit provider) => with ui.View = edit provider { show(shown) })
  frame.text().lines().map(row => Text(row.trim_end()))
}

fn finding(model: Wall, title: Str) -> Text {
  rows = rows_on(wide, model.app())
  rows.filter_map(row => row.trim().strip_prefix(title))[0].trim()
}

test "the Steep line has every run of steep snow, and no other" (model: Wall) {
  tops = every_step().filter(step => model.is_steep(step) and not model.is_steep(step - 1))
  lasts = every_step().filter(step => model.is_steep(step) and not model.is_steep(step + 1))
  zones =
    List.filled_by(tops.size, i => model.range(Stretch { top: tops[i], bottom: lasts[i] + 1 }))
  expect finding(model, "Steep")
    == if model.readings().size < 2 {
      "not known until there are two temperatures"
    } else if zones.is_empty() {
      "no change of 10 °C/m or more between the readings"
    } else {
      "! 10 °C/m or more at {zones.join(", ")} cm"
    }
}

fn check_to_sample_line(model: Wall) {
  numbers = model.listed().map(number => "{number}")
  expect finding(model, "To sample") == match numbers.size {
    0 if model.tally(whole).unknown > 0 => "only layers that are thinner than the cutter"
    0 => "none"
    1 => "1 layer: #{numbers[0]}"
    count => "{count} layers: #{numbers.join(", ")}"
  }
}

test "the To sample line has every layer that's blank or has no sample of its own" (model: Wall) {
  check_to_sample_line(Wall { ..model, cutter: none })
}

test "the To sample line leaves off just the described layers that are thinner than the cutter" (
  model: Wall,
) {
  check_to_sample_line(model)

  // With no blank layer, the list is often empty.
  check_to_sample_line(Wall { ..model, descriptions: [:both; wall.steps] })
}

test "the Water line says how much snow was counted in each way" (model: Wall) {
  tally = model.tally(whole)
  parts = "{cm_text(tally.sampled)} cm sampled, {cm_text(tally.inferred)} cm inferred"
  found = finding(model, "Water")
  if model.cuts.is_empty() {
    expect found == "not known until there's a sample"
  } else if tally.unknown == 0 {
    expect found.ends_with(" mm ({parts})")
  } else {
    expect found.ends_with(" mm so far ({cm_text(tally.unknown)} cm unknown, {parts})")
  }
}

test "the Water line's amount is what the steps hold, to a tenth of a millimetre" (model: Wall) {
  if model.cuts.is_empty() { return }

  // A step of snow at 20 kg/m³ holds 0.1 mm.
  amount = tenths_text(rounded(model.tally(whole).density_sum, 200)).without_trailing_zeros()
  expect finding(model, "Water").starts_with("{amount} mm ")
}

// Every way that a finding may be shown, with the best first.
fn allowed_forms(full: Str) -> List<Text> {
  var forms: List<Text> = [full]
  is_steep = full.starts_with("!")
  if is_steep or full.contains("#") {
    items = full.split(',').list()
    unit = if is_steep { " cm" } else { "" }
    for hidden in 1..items.size {
      forms.push("{items[..items.size - hidden].join(",")}{unit} and {hidden} more")
    }
  }

  words = full.words().list()
  for count in reverse 0..words.size { forms.push("{words[..count].join(" ")}…") }
  forms
}

fn check_every_width(model: Wall) {
  shown = model.app()
  findings = rows_on(wide, shown).map(row => allowed_forms(row[margin..]))
  for room in 1..wide - margin {
    for index, row in rows_on(margin + room, shown) {
      expect row[margin..] == findings[index].filter(form => form.char_count() <= room)[0]
    }

    if findings.all(forms => forms[0].char_count() < room) { break }
  }
}

test "at any width, a finding has whole words and numbers, and counts what it leaves out" (
  model: Wall,
) {
  check_every_width(model)
}

test "the findings of the wall with the most layers and steep zones are right at any width" {
  check_every_width(Wall {
    datum: each(measure.Datum.all),
    boundaries: every_step().map(step => wall.Edge(step)),
    chills: every_step()
      .map(step => (wall.Edge(step), wall.Chill(if step % 4 < 2 { 0 } else { 5 }))),
    cuts: [],
  })
}
