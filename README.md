# Snow Pit Field Sheet

This is a terminal program for people who dig a snow pit and describe its wall. You type in the layers, the temperatures and the density samples, each at its own depth. It draws them as one profile, adds up the water in the snow, marks steep temperature changes and lists the layers that still need a sample.

## Record a pit
Build the program, and start it with the name of a file that doesn't exist yet.

    stet build
    tmp/main pit.json

Then type the keys on the left, where ⏎ is Enter. In a form, Enter goes to the next field and accepts from the last, and Esc cancels. A field that you leave empty takes the dimmed value in it.

```text
100⏎               The pit is 100 cm deep.
a⏎30⏎rg⏎p⏎         The top 30 cm is rounded grains, of pencil hardness.
a⏎⏎dh⏎4f⏎          The rest is depth hoar, of four-finger hardness.
2a0⏎-25⏎           It's -25 °C at the surface.
a20⏎-21⏎           It's -21 °C at 20 cm.
3a10⏎3⏎100⏎35⏎     A sample at 10 cm is 3 cm high, and has 100 cm³ and 35 g.
a29⏎⏎⏎30⏎          Another, of 30 g, crosses the boundary at 30 cm.
4a⏎⏎⏎25⏎           The depth hoar still needs its own, which weighs 25 g.
1                  Go back to the layers.
```

On a terminal of 80 by 24, you now see this.

```text
 Snow pit, 100 cm deep                                   Depth from the surface
     Layers      °C         kg/m³     1 Layers   2 Temps   3 Samples   4 Needed
 cm       F41PKI -25    -21 0    400 # cm     Thick Snow    ~°C  kg/m³
  0┤      ████   !⠑⠢⣀       │        1 0–30      30 RG P  -22.0! 350.0
   │      ████   !   ⠑⠢⢄    │     ■  2 30–100    70 DH 4F        250.0
 20┤ 1 RG ████   !      ⠉⠢⢄ │
   │      ████   │          │
   │▶     ▒▒     │          │     ×
 40┤▶     ▒▒     │          │
   │▶     ▒▒     │          │
   │▶     ▒▒     │          │
 60┤▶     ▒▒     │          │    ■
   │▶2 DH ▒▒     │          │    ■
   │▶     ▒▒     │          │
 80┤▶     ▒▒     │          │
   │▶     ▒▒     │          │
100┤▶     ▒▒     │          │
 ! steep  ■ one layer  × mixed
────────────────────────────────────────────────────────────────────────────────
 Water     280.5 mm (9 cm sampled, 91 cm inferred)
 Steep     ! 10 °C/m or more at 0–20 cm
 To sample none

a add  e edit  x delete  u undo  d dig  h height  p profile  + zoom  q quit
```

The sheet is saved as you go. Press `q` to quit, and give the same file name next time to carry on.

| Key | What it does |
|-|-|
| `1` to `4`, or ← → | Shows the layers, the temperatures, the samples, or the layers that need a sample. |
| ↑ ↓ | Selects a row, which `▶` marks in the drawing. |
| `a`, `e`, `x` | Adds, edits or deletes a record. Enter also edits, and Delete also deletes. |
| `u` | Undoes a change. |
| `h` | Switches the ruler between depth from the surface and height from the floor. |
| `d` | Changes the pit's depth. |
| `p`, `+`, `-` | Gives the drawing the whole width, zooms in and zooms out. |

## Read the sheet
- **Layers.** A new pit is one *blank* layer, with no grain shape or hardness, and you cut the real layers from it. In the drawing, a bar's length is the hardness and its colour is the grain shape. A `+` after a layer's number means that others share its row, so zoom in.
- **Temperatures.** `~°C` is interpolated at a layer's middle. A `!` marks a *steep* change, which is 10 °C/m or more between neighbouring readings.
- **Density.** A layer's density is the mean of the samples that lie entirely inside it. Any other sample is *mixed*. A blank layer has no density until you describe it.
- **Water.** It's in mm, which is kg/m². *Sampled* snow counts at the density of the samples that took it, mixed or not. Other snow is *inferred* from its layer's density, or else it's *unknown* and is left out.
- **To sample.** This lists the layers that have no density. If you give your cutter's height in cm, as in `tmp/main --cutter 3 pit.json`, it leaves off described layers that are thinner, and new samples are offered that height.

If the screen says `NOT SAVED`, don't close the terminal. Leave any open form and press `q`, which prints the sheet. Put that text, from its first `{` to its last `}`, in a new file, and it opens as the same sheet.

## Print a table
`tmp/main --csv layers pit.json` prints the pit above as CSV. It only reads the file, so the sheet can stay open elsewhere.

```text
layer,top_depth_cm,bottom_depth_cm,grain,hardness,celsius,steep,density_kg_m3,sampled_cm,mixed_cm,inferred_cm,unknown_cm,water_mm
1,0,30,RG,P,-22.0,yes,350.0,4,1,26,0,104.5
2,30,100,DH,4F,,,250.0,5,2,65,0,176
```

An empty field isn't known. `celsius` is at the row's middle, and `mixed_cm` is the part of `sampled_cm` that a mixed sample took.

The other tables are `temps`, `samples` and `grid`, which divides the wall into steps of 10 cm. `--step 5` chooses another step, and `--from floor` or `--from surface` chooses the ruler. NOTES.md has the exact rules for each column, and for editing and saving.

## Limits
- There's no redo.
- `NOT SAVED` can be hidden on a short terminal. It can also show when no record is at risk: after another copy of the program only added to the file, or after `h` on a write-protected file.
- Once a running copy has changed a record, it writes its file anew if you move it.
- A very narrow table can cut a number.
- The drawing can put a sample's `■` on a row that's labelled with a neighbouring layer.
- Sending a table to the pit's own file, with `>` or `>>`, ruins that file.

## What's proved
The compiler proves these for every pit. The proofs start once your typing has been read as numbers and codes, and stop before anything is drawn, printed or saved.

- The layers cover the pit with no gap or overlap, and every temperature and sample is inside it. Samples are kept in the order of their tops.
- Switching the ruler changes no record, and a record goes at the position that you typed, on either ruler.
- A refused entry changes nothing. An accepted one, or a deletion, loses no other temperature, sample or described layer, though a neighbour may shrink or stretch. Undo brings back exactly the pit before.
- Apart from undo, blank snow gets a description only from a layer that you enter over it. Newly dug snow is blank.
- A sample's density is its mass over its volume, and a described layer's is the mean of its own samples, each to the nearest 0.1 kg/m³. A mixed sample has no effect on any layer's density.
- The water is what counting each millimetre once gives, by the rules above. The rows of the layers table, and of the grid at any step, add up exactly to the pit's.
- Snow counts as steep exactly where its readings differ by 10 °C/m or more.
- The list to sample has every blank layer, every layer that lacks its own sample and is no thinner than your cutter, and no other. Sampling never counts as done while any snow is unknown.
- The densities, the water, the steep snow and that list are never left over from before a change.
- Printing does nothing to any file but read it.

A file is checked against a pit's rules each time that it's opened. Some indexes and arithmetic are also checked as they run, so it isn't proved that the program never panics.

## What's only tested
- The tables, the findings, the drawing's marks for steep snow and samples, and every cell of the CSV are compared with a plain model, on generated pits. That includes the interpolated temperatures.
- What each key and option does, what a form offers and how your typing is read are tested with examples. The screen also gets random keys and sizes, and generated pits show that digging adds no water.
- Saving is tested with full and failing disks, power cuts, several copies on one file, and files that are replaced or removed.
- The example on this page is run as it's shown. The built program also opens, edits and prints a 5 km pit with 6,000 records.

## For programmers
Run `stet prove --thorough` and `stet test --thorough --scripts` to check a change.

| In src/ | What's there |
|-|-|
| measure, snow, pit, pit/, sheet | What's recorded, and how it's changed |
| temperature, density, water, section, grid, profile, sampling | What's worked out from it |
| form, entry, app | The forms, and what the user can do |
| view, form_view, tables, summary, chart, window, dots | The screen and its keys |
| main, sheet_file, sheet_json, export | The command line, saving and the CSV |
| changes, app_changes, proofs/ | What the claims allow a change to do, and the longer proofs |
| wall.tests | Generated pits, and the plain model |
| features/ | Tests of the whole program, by topic, with their helpers in driver, machine and pits |
