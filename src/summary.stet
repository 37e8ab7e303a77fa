// The sheet's findings, a line for each.
import extra/term_ui as ui
import extra/tui { Run, Style }
import ./app { App }
import ./measure { plain }
import ./sampling { ToSample }
import ./temperature { steep_gradient }
import ./water { Water }

// This includes the space on each side of a title.
const title_width = 11

// `room` is how many columns a finding has, after its title.
pub fn show(app: App) {
  ui.with_size(height: :fixed(3), (columns, _) => {
    room = columns - title_width
    water_line(app.profile.water, room)
    steep_line(app, room)
    to_sample_line(app.to_sample, room)
  })
}

fn water_line(water: Water, room: Int) {
  if water.sampled == 0 {
    return line("Water", "not known until there's a sample", room)
  }

  amount = plain(water.amount.round(1, :half_up) else panic("a pit's water is far from overflow"))
  parts = "{plain(water.sampled)} cm sampled, {plain(water.inferred)} cm inferred"
  if water.unknown == 0 { return line("Water", "{amount} mm ({parts})", room) }
  finding = "{amount} mm so far ({plain(water.unknown)} cm unknown, {parts})"
  line("Water", finding, room, Style { color: :yellow })
}

fn steep_line(app: App, room: Int) {
  zones = app.profile.steep_zones()
  threshold = "{plain(steep_gradient)} °C/m or more"
  if app.profile.gradients.is_empty() {
    line("Steep", "not known until there are two temperatures", room)
  } else if zones.is_empty() {
    line("Steep", "no change of {threshold} between the readings", room)
  } else {
    spans = zones.map(zone => app.sheet.span_text(zone))
    finding = list_to_fit("! {threshold} at ", spans, " cm", room)
    line("Steep", finding, room, Style { color: :red })
  }
}

fn to_sample_line(to_sample: ToSample, room: Int) {
  if to_sample.progress.is_done() { return line("To sample", "none", room) }
  numbers = to_sample.layers.map(index => "{index + 1}")
  finding = if to_sample.progress is :too_thin(_) {
    "only layers that are thinner than the cutter"
  } else {
    list_to_fit("{numbers.size.with_noun("layer", "layers")}: #", numbers, "", room)
  }

  line("To sample", finding, room, Style { color: :yellow })
}

fn line(title: Str, finding: Str, room: Int, style: Style = Style {}) {
  title_run = Run { text: " {title}".pad_end(title_width), style: Style { bold: true } }
  ui.styled_text([title_run, Run { text: cut_at_space(finding, room), style }], wraps: false)
}

// Lists as many whole items as fit, and counts the rest. If not even one fits, it lists them all,
// and leaves the line to be cut at a space.
fn list_to_fit(lead: Str, items: [Text], unit: Str, room: Int) -> Text {
  var best = "{lead}{items.join(", ")}{unit}"
  if best.char_count() <= room { return best }
  for shown in 1..items.size {
    shortened = "{lead}{items[..shown].join(", ")}{unit} and {items.size - shown} more"
    if shortened.char_count() > room { break }
    best = shortened
  }

  best
}

// The widget would cut a long line anywhere, and part of a number reads as another number.
fn cut_at_space(text: Str, room: Int) -> Text {
  if text.char_count() <= room { return text }
  var end = 0
  for at, byte in text.bytes {
    if byte != ' ' { continue }
    if text[..at].char_count() >= room { break }
    end = at
  }

  "{text[..end]}…"
}
