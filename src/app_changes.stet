// What submitting a form or deleting a row may do to the whole pit. Only App's claims use these.
import ./app { Subject, Tab }
import ./changes
import ./entry
import ./form { Form }
import ./pit { Layer, Pit }
import ./sheet { Sheet }

// The pit has what the form says, and every record that the form wasn't about.
pub spec fn is_entered(sheet: Sheet, subject: Subject, form: Form, after: Pit) -> Bool {
  before = sheet.pit
  match subject {
    :pit_depth => form.thickness(0) returns depth
      and after.depth == depth
      and only_wall_differs(before, after)
      and changes.keeps_tops(before, after)
    :new_layer => entry.read_layer(sheet, form) returns layer
      and only_layers_differ(before, after)
      and is_cut_from(before.layers, layer, after.layers)
    :layer(index) => entry.read_layer(sheet, form) returns layer
      and only_layers_differ(before, after)
      and index < before.layers.size
      and after.layers == changes.edited(before.layers, index, layer)
    :new_reading => entry.read_reading(sheet, form) returns reading
      and only_readings_differ(before, after)
      and has_one_more(after.readings, reading, before.readings)
    :reading(index) => entry.read_reading(sheet, form) returns reading
      and only_readings_differ(before, after)
      and index < before.readings.size
      and has_one_more(after.readings, reading, before.readings.without(index))
    :new_sample => entry.read_sample(sheet, form) returns sample
      and only_samples_differ(before, after)
      and has_one_more(after.samples, sample, before.samples)
    :sample(index) => entry.read_sample(sheet, form) returns sample
      and only_samples_differ(before, after)
      and index < before.samples.size
      and has_one_more(after.samples, sample, before.samples.without(index))
  }
}

// The record in this row is gone, and no other. A layer stays if no neighbour may take its snow.
pub spec fn is_deleted(before: Pit, tab: Tab, row: Size, after: Pit) -> Bool {
  match tab {
    :layers if row < before.layers.size and changes.can_remove(before.layers, row) =>
      only_layers_differ(before, after) and changes.keeps_others(before.layers, row, after.layers)
    :temperatures if row < before.readings.size =>
      only_readings_differ(before, after) and after.readings == before.readings.without(row)
    :samples if row < before.samples.size =>
      only_samples_differ(before, after) and after.samples == before.samples.without(row)
    else => after == before
  }
}

// The layer that the user described in this form, if it's a layer's.
pub spec fn entered_layer(sheet: Sheet, subject: Subject, form: Form) -> Layer? {
  if subject is :new_layer | :layer(_) and entry.read_layer(sheet, form) returns layer {
    return layer
  }

  none
}

spec fn only_wall_differs(before: Pit, after: Pit) -> Bool {
  after.readings == before.readings and after.samples == before.samples
}

spec fn only_layers_differ(before: Pit, after: Pit) -> Bool {
  after.depth == before.depth and only_wall_differs(before, after)
}

spec fn only_readings_differ(before: Pit, after: Pit) -> Bool {
  after.depth == before.depth and after.layers == before.layers and after.samples == before.samples
}

spec fn only_samples_differ(before: Pit, after: Pit) -> Bool {
  after.depth == before.depth
    and after.layers == before.layers
    and after.readings == before.readings
}

spec fn is_cut_from(before: [Layer], layer: Layer, after: [Layer]) -> Bool {
  any i, host in before {
    host.span.contains(layer.span)
      and after == before[..i] + changes.pieces(host, layer) + before[i + 1..]
  }
}

spec fn has_one_more<T: Exact>(records: [T], added: T, others: [T]) -> Bool {
  any i, record in records {
    identical(record, added) and identical(records.without(i), others)
  }
}
