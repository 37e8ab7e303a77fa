import ./density { CubicCm, Sample }
import ./measure { Cm, Datum }

// In centimetres. There are few of each, so that samples often share a top or a height.
type Top = Int where 0 <= it <= 4
type Height = Int where 1 <= it <= 3

// The sample that's entered nth has a volume of n cm³, so that an offer shows where it came from.
data Taken { top: Top, height: Height }

fn pit_with(taken: [Taken]) -> Pit {
  var made = Pit.new(10)
  for index, one in taken {
    span = Span { top: Cm(one.top), bottom: Cm(one.top + one.height) }
    _ = made.add_sample(Sample { span, volume: CubicCm(index + 1), mass: 0.5 })
  }

  made
}

test "a new sample is offered the deepest one's cutter, out of those that are as high as mine" (
  taken: List<Taken>,
  cutter: Height?,
  datum: Datum,
) {
  var height = if cutter is some(mine) { "{mine}" } else { "" }
  var volume = "", deepest = 0
  for index, one in taken {
    if one.top < deepest or (cutter is some(mine) and one.height != mine) { continue }
    (deepest, height, volume) = (one.top, "{one.height}", "{index + 1}")
  }

  var app = App(Sheet { datum, pit: pit_with(taken) }, cutter.map(mine => Thickness(Cm(mine))))
  for (tab, adds) in [(Tab.samples, true), (Tab.to_sample, true), (Tab.to_sample, false)] {
    app.tab = tab
    if adds { app.start_adding() } else { app.start_editing() }
    open = app.open_form.take() else panic("a form was opened")
    expect open.subject == :new_sample
    expect (open.form.answer(1), open.form.answer(2)) == (height[..], volume[..])
  }
}
