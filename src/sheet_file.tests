import json
import system { FakeDisk }
import ./measure
import ./pit { Layer, Pit }
import ./snow { Snow }
import ./wall { Wall }

with Fs, Disk, FileInfo, FileControl = FakeDisk.new()

const example = """
  \{"shown_from": "floor", "pit": \{
    "depth_cm": 50,
    "layers": [
      \{"span": \{"top_depth_cm": 0, "bottom_depth_cm": 20}, "snow": \{"grain": "rounded"}},
      \{"span": \{"top_depth_cm": 20, "bottom_depth_cm": 50}, "snow": \{"hardness": "knife"}}
    ],
    "temperatures": [\{"depth_cm": 5, "celsius": -12.25}, \{"depth_cm": 15, "celsius": -9}],
    "samples": [
      \{"span": \{"top_depth_cm": 1, "bottom_depth_cm": 4}, "volume_cm3": 100, "mass_g": 31.5}
    ]
  }}
  """

test "a sheet is the same after it's saved and opened again" {
  io.save("first.json", example)
  sheet = open("first.json").1 else panic("it was just written")
  expect sheet.datum == :floor and sheet.pit.samples[0].density() == 315

  var file = open("second.json").0
  file.save(sheet)
  expect not file.is_behind(sheet) and open("second.json").1 == sheet
}

test "any sheet is the same after it's saved and opened again" (model: Wall, described: Snow) {
  var sheet = copy model.app().sheet
  _ = sheet.pit.change_layer(0, Layer { ..sheet.pit.layers[0], snow: described })
  var file = open("pit.json").0
  file.save(sheet)
  expect open("pit.json").1 == sheet
}

test "a file that another program has filled with something else is left alone" {
  var file = open("pit.json").0
  sheet = Sheet { pit: Pit(9) }
  file.save(sheet)
  other = each("", "shopping list", example)
  io.save("pit.json", other)
  expect file.save(Sheet { pit: Pit(10) }) fails ChangedElsewhere {}
  expect file.save(sheet) fails ChangedElsewhere {}
  expect io.read_text("pit.json") == other
}

test "a file that was edited to break a rule is refused" {
  (right, wrong) = each(
    (`"top_depth_cm": 20`, `"top_depth_cm": 20.1`),
    (`"top_depth_cm": 20`, `"top_depth_cm": 19.9`),
    (`"top_depth_cm": 0`, `"top_depth_cm": 1`),
    (`"depth_cm": 50`, `"depth_cm": 51`),
    (`"depth_cm": 15`, `"depth_cm": 5`),
    (`"depth_cm": 15`, `"depth_cm": 51`),
    (`"bottom_depth_cm": 4`, `"bottom_depth_cm": 51`),
    (`"bottom_depth_cm": 4`, `"bottom_depth_cm": 1`),
    (`"bottom_depth_cm": 4`, `"bottom_depth_cm": 4.05`),
    ("-9", "9"),
    ("31.5", "315"),
    ("samples", "sample"),
  )

  io.save("pit.json", example.replace(right, wrong))
  expect open("pit.json") fails json.Error { .. }
}

// There are few tops, so that samples often share one.
type Top = Int where 0 <= it <= 4

// Each sample's volume is its place in the file, counting from 1.
fn listing(tops: [Top]) -> Text {
  samples = List.filled_by(tops.size, index => {
    span = "\{\"top_depth_cm\": {tops[index]}, \"bottom_depth_cm\": {9 - index % 3}}"
    "\{\"span\": {span}, \"volume_cm3\": {index + 1}, \"mass_g\": 1}"
  })

  wall = `"depth_cm": 9, "layers": [{"span": {"top_depth_cm": 0, "bottom_depth_cm": 9}}]`
  "\{\"pit\": \{{wall}, \"samples\": [{samples.join(", ")}]}}"
}

test "samples open in the order of their tops, and the file keeps its own until a record changes" (
  tops: List<Top>,
) {
  var places = List<Int>()
  for depth in 0..=4 {
    for index, top in tops {
      if top == depth { places.push(index + 1) }
    }
  }

  text = listing(tops)
  io.save("pit.json", text)
  var (recorder, recorded) = reopen()
  var (looker, seen) = reopen()
  expect seen.pit.samples.map(sample => sample.volume.units / 10) == places
  looker.save(seen)
  expect io.read_text("pit.json") == text

  seen.switch_datum()
  looker.save(seen)
  expect json.decode<Sheet>(io.read("pit.json"))
    == Sheet { ..json.decode<Sheet>(text), datum: :floor }

  recorded.pit.set_depth(10)
  recorder.save(recorded)
  expect json.decode<Sheet>(io.read("pit.json")) == recorded
}

test "a save that fails is made good by the next, whether or not it reached the file" {
  var file = open("pit.json").0
  simulate(
    () => for depth in 1..=3 {
      file.save(Sheet { pit: Pit(measure.Cm(depth)) }) catch io.Error(_) {}
    }
  )

  last = Sheet { pit: Pit(9) }
  file.save(last)
  expect open("pit.json").1 == last
}

// What two copies on one file may do, if only one of them records anything.
type Turn = dig | switch_ruler | recorder_quits | looker_opens | looker_switches | looker_quits

fn reopen() -> (SheetFile, Sheet) {
  (file, sheet) = open("pit.json")
  (file, sheet else panic("it's never removed"))
}

test "a copy that records nothing never costs either copy a save" (turns: List<Turn>) {
  io.save("pit.json", example)
  var (recorder, recorded) = reopen()
  var (looker, seen) = reopen()
  for turn in turns {
    match turn {
      :dig => {
        recorded.pit.set_depth(recorded.pit.depth + 1)
        recorder.save(recorded)
      }
      :switch_ruler => {
        recorded.switch_datum()
        recorder.save(recorded)
      }
      :recorder_quits => recorder.save(recorded)
      :looker_opens => { (looker, seen) = reopen() }
      :looker_switches => {
        seen.switch_datum()
        looker.save(seen)
      }
      :looker_quits => looker.save(seen)
    }

    expect reopen().1.pit == recorded.pit
  }
}

// What may become of a file while a copy is only looking at it.
type Fate = recorded_in | removed | folder_removed | started_anew | put_back | spoiled

const shared_path: Path = "pits/pit.json"

fn meet(fate: Fate, original: Sheet) {
  io.make_folders("pits")
  match fate {
    :recorded_in => {
      var deeper = copy original
      deeper.pit.set_depth(deeper.pit.depth + 1)
      io.save(shared_path, sheet_json.encode(deeper))
    }
    :removed => io.remove(shared_path)
    :folder_removed => io.remove_tree("pits")
    :started_anew => io.save(shared_path, sheet_json.encode(Sheet { pit: Pit(9) }))
    :put_back => io.save(shared_path, sheet_json.encode(original))
    :spoiled => io.save(shared_path, "shopping list")
  }
}

test "whatever becomes of its file, looking never fails, and changes nothing but its pit's ruler" (
  model: Wall,
  turns: List<(Fate, Bool)>,
) {
  var seen = copy model.app().sheet
  meet(:put_back, seen)
  var looker = open(shared_path).0
  for (fate, switches) in turns.first_items(8) {
    meet(fate, seen)
    before = copy Fs.files
    if switches { seen.switch_datum() }
    looker.save(seen)
    expect not looker.is_behind(seen) and Fs.files.size == before.size
    if fate is :put_back { expect read(shared_path) == seen } else { expect Fs.files == before }
  }
}

test "a copy that looked at an old sheet can't record over a newer one" {
  io.save("pit.json", example)
  var (looker, seen) = reopen()
  newer = sheet_json.encode(Sheet { pit: Pit(9) })
  io.save("pit.json", newer)
  seen.switch_datum()
  looker.save(seen)
  seen.pit.set_depth(60)
  expect looker.save(seen) fails ChangedElsewhere {}

  // Trying again makes no difference.
  expect looker.save(seen) fails ChangedElsewhere {}
  expect io.read_text("pit.json") == newer
}
