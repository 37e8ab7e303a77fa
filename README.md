# Snow Pit Field Sheet

A full-screen terminal form for a wall of snow. You record layers, temperatures and density samples, each at its own depths. It draws them as one profile, adds up the water, marks steep temperature changes and lists the layers that still need a sample.

    stet build
    tmp/main pit.json

The sheet is saved in that file as you go, and carries on from it next time.

```text
 Snow pit, 120 cm deep                                   Depth from the surface
     Layers      °C         kg/m³     1 Layers   2 Temps   3 Samples   4 Needed
 cm       F41PKI -31    -18 0    500 # cm      Thick Snow    ~°C  kg/m³
  0┤ 1 PP █      !⠑⠤⡀       │ ■      1 0–8         8 PP F  -29.6! 110.0
   │ 2 RG ▒▒▒▒   !  ⠘⡄      │    ■   2 8–25       17 RG P  -26.4! 362.0
 20┤ 3 IF ██████ !   ⢸      │     ×  3 25–25.5   0.5 IF I  -25.5      –
   │      ▒▒     │   ⠘⡄     │     ×  4 25.5–50  24.5 FC 4F -24.7  275.0
 40┤ 4 FC ▒▒     │    ⡇     │   ■    5 50–90      40 RG K  -23.5  422.0
   │      ▒▒     │    ⢇     │        6 90–120     30 DH 1F -20.7!     –
   │      █████  │    ⢸     │
 60┤      █████  │    ⢸     │     ■
   │ 5 RG █████  │     ⡇    │     ■
 80┤      █████  │     ⢇    │     ■
   │▶     ▒▒▒    !     ⢸    │    ×
100┤▶     ▒▒▒    !      ⢣   │
   │▶6 DH ▒▒▒    !      ⠈⡆  │
120┤▶     ▒▒▒    !       ⠘⡄ │
 ! steep  ■ one layer  × mixed
────────────────────────────────────────────────────────────────────────────────
 Water     314 mm so far (29 cm unknown, 21 cm sampled, 70 cm inferred)
 Steep     ! 10 °C/m or more at 0–20, 90–120 cm
 To sample 2 layers: #3, 6
```

## Keys
| Key | What it does |
|-|-|
| `1` to `4`, or ← → | Shows the layers, temperatures, samples, or layers that need a sample |
| ↑ ↓ | Selects a row, which `▶` marks in the drawing |
| `a`, `e` or Enter, `x` or Delete | Adds, edits, deletes |
| `u` | Undoes a change |
| `h` | Switches between depth from the surface and height from the floor |
| `d` | Digs: changes the pit's depth |
| `p`, `+`, `-` | Gives the drawing the whole width, zooms in, zooms out |
| `q` | Quits |

In a form, Enter goes to the next field and accepts from the last, and Esc cancels. A field that's left empty takes the dimmed value in it. To try it, type this into a new file, where ⏎ is Enter. It ends with 280.5 mm of water.

    100⏎                           a pit that's 100 cm deep
    a⏎30⏎rg⏎p⏎  a⏎⏎dh⏎4f⏎          30 cm of rounded grains, and then depth hoar
    2  a0⏎-25⏎  a20⏎-21⏎           two temperatures, with a steep change between them
    3  a10⏎3⏎100⏎35⏎  a29⏎⏎⏎30⏎    a sample in the top layer, and one across the boundary
    4  a⏎⏎⏎25⏎                     the sample that the depth hoar still needs

## Reading the sheet
- **Layers.** A new pit is one blank layer, and each one that you add is cut from the layer it lies in. A bar's length is its hardness, and its colour is its grain shape. `+` after a number means that other layers share that row, so zoom in. `~°C` is interpolated at the layer's middle.
- **Density.** A layer's is the mean of the samples that were cut entirely inside it. Any other sample is shown as *mixed*.
- **Water** is in mm, which is kg/m². *Sampled* snow counts at the density of the samples that took it, mixed or not. *Inferred* snow counts at its layer's density. *Unknown* snow has neither, and is left out.

## What's proved
- The layers cover the pit with no gap or overlap, and every temperature and sample is inside it. A file is checked for the same when it's opened.
- Switching between depth and height changes no record, and a position on either ruler converts back to exactly the same snow.
- A sample that straddles two layers is classed as mixed and has no effect on any layer's density. A layer needs a sample exactly when none lies entirely inside it.
- A sample's density is its mass over its volume, to the nearest 0.1 kg/m³.
- The change between neighbouring readings is classed as steep exactly when it's 10 °C/m or more, and so is each layer that such a change reaches.
- The sampled, inferred and unknown thicknesses add up to the pit's depth, and the water is never more than would fill the first two.
- A refused entry leaves the sheet as it was. Adding or editing a layer never reduces their number, and no change to the layers touches a temperature or a sample. The profile is never left over from before a change.

## What's only tested
The amount of water is compared with a model that counts each millimetre. Means of densities, interpolated temperatures, reading what you type, which layer changes are accepted, undo, saving, and everything that turns the profile into text and drawing are tested too. That includes random keys, any screen size, a full disk, a power cut, two copies on one file, and a 5 km pit with 6,000 records. Indexes and arithmetic that aren't proved safe are checked at run time.

## Files in src/
| Files | What they have |
|-|-|
| measure, snow, pit, sheet | What's recorded, and the rules that it keeps |
| temperature, density, water, profile | What's worked out from it |
| form, entry, app | Forms, and what the user can do |
| view, form_view, tables, summary, chart, window, dots | The screen and its keys |
| sheet_file, main | Opening and saving |
