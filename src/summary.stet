// The sheet's findings, a line for each.
import extra/term_ui as ui
import extra/tui { Run, Style }
import ./app { App }
import ./measure { plain }
import ./temperature { steep_gradient }
import ./water { Water }

pub fn show(app: App) {
  water_line(app.profile.water)
  steep_line(app)
  to_sample_line(app)
}

fn water_line(water: Water) {
  if water.sampled == 0 { return line("Water", "not known until there's a sample") }
  amount = plain(water.amount.round(1, :half_up) else panic("a pit's water is far from overflow"))
  parts = "{plain(water.sampled)} cm sampled, {plain(water.inferred)} cm inferred"
  if water.unknown == 0 { return line("Water", "{amount} mm ({parts})") }
  finding = "{amount} mm so far ({plain(water.unknown)} cm unknown, {parts})"
  line("Water", finding, Style { color: :yellow })
}

fn steep_line(app: App) {
  zones = app.profile.steep_zones()
  threshold = "{plain(steep_gradient)} °C/m or more"
  if app.profile.gradients.is_empty() {
    line("Steep", "not known until there are two temperatures")
  } else if zones.is_empty() {
    line("Steep", "no change of {threshold} between the readings")
  } else {
    spans = zones.map(zone => app.sheet.span_text(zone)).join(", ")
    line("Steep", "! {threshold} at {spans} cm", Style { color: :red })
  }
}

fn to_sample_line(app: App) {
  layers = app.profile.unsampled_layers()
  if layers.is_empty() { return line("To sample", "none") }
  numbers = layers.map(index => "{index + 1}").join(", ")
  line("To sample", "{layers.size.with_noun("layer", "layers")}: #{numbers}", Style {
    color: :yellow,
  })
}

fn line(title: Str, finding: Str, style: Style = Style {}) {
  title_run = Run { text: " {title.pad_end(10)}", style: Style { bold: true } }
  ui.styled_text([title_run, Run { text: finding, style }], wraps: false)
}
