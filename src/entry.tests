import ./measure { Datum }
import ./pit { Pit }

fn deepest(datum: Datum) -> Sheet { Sheet { datum, pit: Pit(measure.max_length) } }

test "any layer reads back from its form" (datum: Datum, layer: Layer) {
  deep = deepest(datum)
  expect read_layer(deep, layer_form(deep, "", layer)) == layer
}

test "any temperature reads back from its form" (datum: Datum, reading: Reading) {
  deep = deepest(datum)
  expect read_reading(deep, reading_form(deep, reading)) == reading
}

test "any sample reads back from its form" (datum: Datum, sample: Sample) {
  deep = deepest(datum)
  expect read_sample(deep, edit_sample_form(deep, sample)) == sample
}

test "a form asks for a position in the words of the ruler that's in use" {
  (datum, edge, position, hint) = each(
    (Datum.surface, "Top", "Depth", "Depth in cm from the surface."),
    (Datum.floor, "Bottom", "Height", "Height in cm from the floor."),
  )

  deep = deepest(datum)
  firsts = [
    layer_form(deep, "", deep.pit.layers[0]),
    new_sample_form(deep, none, none),
    reading_form(deep, none),
  ].map(asked => asked.fields[0])
  expect firsts.map(field => field.label).join(" ") == "{edge} {edge} {position}"
  expect firsts.all(field => field.hint == hint)
}
