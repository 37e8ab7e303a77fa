import ./density { Mass }
import ./pit { Layer }
import ./snow { Snow }
import ./wall { Step, Stretch, Wall, whole }

fn describe(edit made: Pit, index: Size, snow: Snow) {
  _ = made.change_layer(index, Layer { ..made.layers[index], snow })
}

// Every layer is of rounded grains.
fn pit_with(depth: Length, boundaries: [Length], samples: [(Length, Length, Mass)]) -> Pit {
  var made = Pit.new(depth)
  for top in boundaries {
    _ = made.add_layer(Layer { span: Span { top, bottom: depth } })
  }

  for index in 0..made.layers.size { describe(edit made, index, Snow { grain: :rounded }) }
  for (top, bottom, mass) in samples {
    _ = made.add_sample(Sample { span: Span { top, bottom }, volume: 100, mass })
  }

  made
}

test "a metre of snow at 300 kg/m³ holds 300 mm of water" {
  expect of_pit(pit_with(100, [], [(40, 43, 30)]))
    == Water { amount: 300, sampled: 3, inferred: 97 }
}

test "a layer with no density is left out, and doesn't borrow its neighbour's" {
  expect of_pit(pit_with(100, [], [])) == Water { unknown: 100 }
  expect of_pit(pit_with(100, [20], [(0, 5, 10)]))
    == Water { amount: 20, sampled: 5, inferred: 15, unknown: 80 }
}

test "a straddling sample counts for just the snow that it took" {
  expect of_pit(pit_with(100, [50], [(45, 55, 40)]))
    == Water { amount: 40, sampled: 10, mixed: 10, unknown: 90 }
}

test "a wall that's sampled at fixed steps has a total, whatever its layers" {
  expect of_pit(pit_with(30, [7, 15, 22], [(0, 10, 10), (10, 20, 20), (20, 30, 30)]))
    == Water { amount: 60, sampled: 30, mixed: 30 }
}

test "snow that's sampled twice counts once" {
  expect of_pit(pit_with(10, [], [(0, 10, 20), (0, 10, 40)])) == Water { amount: 30, sampled: 10 }
}

test "a stretch is inferred from its layer's samples, even if they're outside it" {
  sliced = SlicedPit(pit_with(100, [50], [(0, 5, 10)]))
  expect sliced.water_in(Span { top: 40, bottom: 55 })
    == Water { amount: 10, inferred: 10, unknown: 5 }
}

test "snow is mixed if any sample that took it straddles layers, wherever a stretch ends" {
  sliced = SlicedPit(pit_with(10, [5], [(1, 4, 30), (3, 6, 30)]))
  expect sliced.water_in(Span { top: 0, bottom: 2 }).mixed == 0
  expect sliced.water_in(Span { top: 2, bottom: 3.5 }).mixed == 0.5
  expect sliced.water_in(Span { top: 0, bottom: 10 }).mixed == 3
}

test "digging adds no water, and all the new snow is unknown" (dug: Wall, lowest: Snow) {
  var made = dug.pit()
  describe(edit made, made.layers.size - 1, lowest)
  before = of_pit(made)
  extra: Cm = each(0.1, 100)
  made.set_depth(made.depth + extra)
  expect of_pit(made) == Water { ..before, unknown: before.unknown + extra }
}

// What the plain model gives, if each of its steps is a millimetre.
fn counted(model: Wall, stretch: Stretch) -> Water {
  tally = model.tally(stretch)
  Water {
    amount: Millimetres.units(tally.density_sum),
    sampled: Cm.units(tally.sampled),
    mixed: Cm.units(tally.mixed),
    inferred: Cm.units(tally.inferred),
    unknown: Cm.units(tally.unknown),
  }
}

test "the total, and any stretch's, agree with counting each millimetre" (
  model: Wall,
  one_end: Step,
  other_end: Step,
) {
  described = Wall { ..model, descriptions: [:both; wall.steps] }
  expect of_pit(described.pit(step: 0.1)) == counted(described, whole)

  made = model.pit(step: 0.1)
  expect of_pit(made) == counted(model, whole)

  stretch = Stretch { top: min(one_end, other_end), bottom: max(one_end, other_end) + 1 }
  expect SlicedPit(made).water_in(stretch.span(step: 0.1)) == counted(model, stretch)
}
