import ./density { Mass }
import ./pit { Layer }
import ./snow { Snow }
import ./wall { Wall }

fn describe(edit made: Pit, index: Size, snow: Snow) {
  _ = made.change_layer(index, Layer { ..made.layers[index], snow })
}

// Every layer is of rounded grains.
fn pit_with(depth: Length, boundaries: [Length], samples: [(Length, Length, Mass)]) -> Pit {
  var made = Pit.new(depth)
  for top in boundaries {
    _ = made.add_layer(Layer { span: Span { top, bottom: depth } })
  }

  for index in 0..made.layers.size { describe(edit made, index, Snow { grain: :rounded }) }
  for (top, bottom, mass) in samples {
    _ = made.add_sample(Sample { span: Span { top, bottom }, volume: 100, mass })
  }

  made
}

test "a metre of snow at 300 kg/m³ holds 300 mm of water" {
  expect of_pit(pit_with(100, [], [(40, 43, 30)]))
    == Water { amount: 300, sampled: 3, inferred: 97 }
}

test "a layer with no density is left out, and doesn't borrow its neighbour's" {
  expect of_pit(pit_with(100, [], [])) == Water { unknown: 100 }
  expect of_pit(pit_with(100, [20], [(0, 5, 10)]))
    == Water { amount: 20, sampled: 5, inferred: 15, unknown: 80 }
}

test "a straddling sample counts for just the snow that it took" {
  expect of_pit(pit_with(100, [50], [(45, 55, 40)]))
    == Water { amount: 40, sampled: 10, mixed: 10, unknown: 90 }
}

test "a wall that's sampled at fixed steps has a total, whatever its layers" {
  expect of_pit(pit_with(30, [7, 15, 22], [(0, 10, 10), (10, 20, 20), (20, 30, 30)]))
    == Water { amount: 60, sampled: 30, mixed: 30 }
}

test "snow that's sampled twice counts once" {
  expect of_pit(pit_with(10, [], [(0, 10, 20), (0, 10, 40)])) == Water { amount: 30, sampled: 10 }
}

test "a stretch is inferred from its layer's samples, even if they're outside it" {
  sliced = SlicedPit(pit_with(100, [50], [(0, 5, 10)]))
  expect sliced.water_in(Span { top: 40, bottom: 55 })
    == Water { amount: 10, inferred: 10, unknown: 5 }
}

test "snow is mixed if any sample that took it straddles layers, wherever a stretch ends" {
  sliced = SlicedPit(pit_with(10, [5], [(1, 4, 30), (3, 6, 30)]))
  expect sliced.water_in(Span { top: 0, bottom: 2 }).mixed == 0
  expect sliced.water_in(Span { top: 2, bottom: 3.5 }).mixed == 0.5
  expect sliced.water_in(Span { top: 0, bottom: 10 }).mixed == 3
}

test "digging adds no water, and all the new snow is unknown" (dug: Wall, lowest: Snow) {
  var made = copy dug.app().sheet.pit
  describe(edit made, made.layers.size - 1, lowest)
  before = of_pit(made)
  extra: Cm = each(0.1, 100)
  made.set_depth(made.depth + extra)
  expect of_pit(made) == Water { ..before, unknown: before.unknown + extra }
}

// The model's pit is 30 mm deep, so that boundaries and the edges of samples often meet.
const model_depth = 30
type Mark = Int where 0 <= it < model_depth
type Tenths = Int where 1 <= it <= 10_000
data Cut { first: Mark, last: Mark, tenths: Tenths }

fn Cut.marks(self) -> (Mark, Mark) { (min(@first, @last), max(@first, @last)) }

fn rounded_mean(cuts: [Cut]) -> Int {
  (F64(cuts.sum(cut => cut.tenths)) / F64(cuts.size)).round().to_int() else panic("no cuts")
}

// Looks at each millimetre by itself. A layer is blank if it has one of `blanks`.
fn model(
  boundaries: [Mark],
  blanks: [Mark],
  cuts: [Cut],
  start: Int = 0,
  end: Int = model_depth,
) -> Water {
  var water = Water {}
  for mark in start..end {
    here = cuts.filter(cut => cut.marks().0 <= mark <= cut.marks().1)
    same_layer = cuts.filter(cut => {
      not boundaries.any(top => min(mark, cut.marks().0) < top <= max(mark, cut.marks().1))
    })

    is_blank = blanks.any(blank => {
      not boundaries.any(top => min(mark, blank) < top <= max(mark, blank))
    })

    if here.any(cut => boundaries.any(top => cut.marks().0 < top <= cut.marks().1)) {
      water.mixed += 0.1
    }

    if not here.is_empty() {
      water.sampled += 0.1
      water.amount += Millimetres.units(rounded_mean(here))
    } else if not is_blank and not same_layer.is_empty() {
      water.inferred += 0.1
      water.amount += Millimetres.units(rounded_mean(same_layer))
    } else {
      water.unknown += 0.1
    }
  }

  water
}

test "the total, and any stretch's, agree with counting each millimetre" (
  boundaries: List<Mark>,
  blanks: List<Mark>,
  cuts: List<Cut>,
  one_end: Mark,
  other_end: Mark,
) {
  // In a 100 cm³ cutter, each hundredth of a gram is a tenth of a kg/m³.
  samples = cuts.map(cut => {
    (first, last) = cut.marks()
    (Length(Cm.units(first)), Length(Cm.units(last + 1)), Mass(density.Grams.units(cut.tenths)))
  })

  tops = boundaries.sorted().map(top => Length(Cm.units(top)))
  var made = pit_with(Cm.units(model_depth), tops, samples)
  expect of_pit(made) == model(boundaries, [], cuts)

  for blank in blanks {
    index = made.layers.count(layer => layer.span.bottom.units <= blank)
    describe(edit made, index, Snow {})
  }

  expect of_pit(made) == model(boundaries, blanks, cuts)

  (start, end) = (min(one_end, other_end), max(one_end, other_end) + 1)
  expect SlicedPit(made).water_in(Span { top: Cm.units(start), bottom: Cm.units(end) })
    == model(boundaries, blanks, cuts, start, end)
}
