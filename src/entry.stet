// The form for each kind of record: what it asks, and how its answers are read.
import ./density { CubicCm, Grams, Mass, Sample, Volume, max_volume }
import ./form { Field, Form, Refusal }
import ./measure { Length, Span, Thickness, plain }
import ./pit { Conflict, Layer }
import ./sheet { Sheet }
import ./snow { Grain, Hardness, Snow }
import ./temperature { Celsius, Reading, SnowTemperature }

// Stands for a grain shape or a hardness that hasn't been recorded.
pub const unrecorded = "?"

pub fn depth_form(current: Thickness?) -> Form {
  field = Field { label: "Pit depth", hint: "In cm, from the surface to the floor." }
  depth = current else return Form { title: "New pit", fields: [field] }
  hint = "{field.hint} The floor moves, so records keep their depths and their heights change."
  Form { title: "Change the pit's depth", fields: [Field { ..field, hint, default: plain(depth) }] }
}

pub fn layer_form(sheet: Sheet, title: Str, layer: Layer) -> Form {
  Form {
    title,
    fields: [
      position_field(sheet, sheet.datum.near_edge_name, plain(sheet.near_edge(layer.span))),
      Field { label: "Thickness", hint: "In cm.", default: plain(layer.span.thickness()) },
      Field {
        label: "Grain shape",
        hint: Grain.all.map(grain => "{grain.code} {grain.title}").join(", "),
        default: layer.snow.grain?.code else unrecorded,
      },
      Field {
        label: "Hardness",
        hint: Hardness.all.map(hardness => "{hardness.code} {hardness.title}").join(", "),
        default: layer.snow.hardness?.code else unrecorded,
      },
    ],
  }
}

pub fn read_layer(sheet: Sheet, form: Form) -> Layer {
  claim if succeeds { is_where_typed(sheet, form, result.span) }

  span = read_span(sheet, form)
  grain = read_code(form, 2, Grain.all, grain => grain.code)
  hardness = read_code(form, 3, Hardness.all, hardness => hardness.code)
  Layer { span, snow: Snow { grain, hardness } }
}

pub fn reading_form(sheet: Sheet, current: Reading?) -> Form {
  position = default_from(current.map(reading => sheet.position(reading.depth)))
  Form {
    title: if current is none { "New temperature" } else { "Temperature" },
    fields: [
      position_field(sheet, sheet.datum.position_name, position),
      Field {
        label: "Temperature",
        hint: "In °C, such as -12.5.",
        default: default_from(current?.celsius),
      },
    ],
  }
}

pub fn read_reading(sheet: Sheet, form: Form) -> Reading {
  claim if succeeds {
    result.depth <= sheet.pit.depth and sheet.position(result.depth) == form.length(0)
  }

  claim if succeeds { result.celsius == form.number<Celsius>(1) }

  depth = sheet.datum.depth_at(form.length(0), sheet.pit.depth)
    else fail form.refuse(0, "can be at most the pit's {plain(sheet.pit.depth)} cm")
  number = form.number<Celsius>(1)
  if number > 0 {
    fail form.refuse(1, "can't be above 0 °C in snow. Check the sign")
  }

  celsius = SnowTemperature.of(number) else fail form.refuse(1, "can't be below absolute zero")
  Reading { depth, celsius }
}

// The answers that a sample's form offers.
data SampleDefaults { near_edge: Length?, height: Thickness?, volume: Volume?, mass: Mass? = none }

// Offers the height and the volume of the deepest sample, and a place in the middle of `layer` if
// there is one. If the cutter's height is given, only samples of that height count.
pub fn new_sample_form(sheet: Sheet, cutter: Thickness?, layer: Span?) -> Form {
  model = sheet.pit.samples.last_where(sample => {
    cutter is none or cutter == some(sample.span.thickness())
  })

  height = cutter else model.map(sample => sample.span.thickness())
  near_edge = layer.map(span => {
    spare = max(span.thickness() - (height else span.thickness()), 0)
    Length(sheet.near_edge(span) + spare.div(2, :down))
  })

  sample_form(sheet, "New sample", SampleDefaults { near_edge, height, volume: model?.volume })
}

pub fn edit_sample_form(sheet: Sheet, sample: Sample) -> Form {
  defaults = SampleDefaults {
    near_edge: sheet.near_edge(sample.span),
    height: sample.span.thickness(),
    volume: sample.volume,
    mass: sample.mass,
  }

  sample_form(sheet, "Sample", defaults)
}

fn sample_form(sheet: Sheet, title: Str, defaults: SampleDefaults) -> Form {
  Form {
    title,
    fields: [
      position_field(sheet, sheet.datum.near_edge_name, default_from(defaults.near_edge)),
      Field {
        label: "Cutter height",
        hint: "In cm: how much of the wall the sample takes in, from its top to its bottom.",
        default: default_from(defaults.height),
      },
      Field { label: "Volume", hint: "In cm³.", default: default_from(defaults.volume) },
      Field {
        label: "Mass",
        hint: "In grams, without the cutter.",
        default: default_from(defaults.mass),
      },
    ],
  }
}

pub fn read_sample(sheet: Sheet, form: Form) -> Sample {
  claim if succeeds { is_where_typed(sheet, form, result.span) }
  claim if succeeds {
    result.volume == form.number<CubicCm>(2) and result.mass == form.number<Grams>(3)
  }

  span = read_span(sheet, form)
  volume = Volume.of(form.number<CubicCm>(2))
    else fail form.refuse(2, "must be 0.1 to {plain(max_volume)} cm³")
  grams = form.number<Grams>(3)
  if grams <= 0 { fail form.refuse(3, "must be more than 0") }
  if Mass.of(grams) is some(mass) and density.is_no_denser_than_water(mass, volume) {
    return Sample { span, volume, mass }
  }

  fail form.refuse(3, "over {plain(volume)} g would be denser than water")
}

// Every conflict is about a position, which is in a form's first field.
pub fn explain(conflict: Conflict) -> Refusal {
  message = match conflict {
    :below_floor => "That would be below the floor."
    :crosses_boundary => "That would overlap two layers. Edit one to move the boundary."
    :already_described(index) => "That's all of layer {index + 1}. Edit it instead."
    :gap_at_surface => "The top layer has to reach the surface."
    :gap_at_floor => "The bottom layer has to reach the floor."
    :erases_layer(index) => "That would leave nothing of layer {index + 1}."
    :covers_blank(index) => "That would stretch layer {index + 1} over blank snow."
    :only_layer => "A pit needs at least one layer."
    :no_blank_neighbour(is_last) => {
      instead = if is_last { "raise the floor (d)" } else { "edit one over it" }
      "Blank snow can't join a described layer. Describe it, or {instead}."
    }
    :second_reading => "There's already a temperature there. Edit it instead."
    :strands_reading => "That would leave a temperature below the floor."
    :strands_sample => "That would leave a sample below the floor."
  }

  Refusal { field: 0, message }
}

fn default_from<D: Decimal>(number: D?) -> Text { number.map(known => plain(known)) else "" }

fn position_field(sheet: Sheet, label: Str, default: Str) -> Field {
  hint = "{sheet.datum.position_name} in cm from the {sheet.datum.name}."
  Field { label, hint, default }
}

// The ruler that's in use reads this span as the form's first two fields give it.
pub spec fn is_where_typed(sheet: Sheet, form: Form, span: Span) -> Bool {
  span.bottom <= sheet.pit.depth
    and form.length(0) returns near_edge
    and near_edge == sheet.near_edge(span)
    and form.thickness(1) returns thickness
    and thickness == span.bottom - span.top
}

// Reads a near edge and a thickness from the first two fields.
fn read_span(sheet: Sheet, form: Form) -> Span {
  near_edge = form.length(0)
  if near_edge >= sheet.pit.depth {
    fail form.refuse(0, "must be less than the pit's {plain(sheet.pit.depth)} cm")
  }

  sheet.datum.span_at(near_edge, form.thickness(1), sheet.pit.depth)
    else fail form.refuse(1, "can be at most {plain(sheet.pit.depth - near_edge)} cm there")
}

fn read_code<T: Plain>(form: Form, field: Size, choices: [T], code: fn(T) -> Text) -> T? {
  answer = form.answer(field)
  if answer == unrecorded { return none }
  index = choices.find_where(choice => code(choice).equals_no_case_ascii(answer))
    else fail form.refuse(field, "must be one of the codes above, or {unrecorded}")
  choices[index]
}
