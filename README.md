# Snow Pit Field Sheet

A full-screen terminal form for a wall of snow. You record layers, temperatures and density samples, each at its own depths. It draws them as one profile, adds up the water, marks steep temperature changes and lists the layers that still need a sample.

    stet build
    tmp/main pit.json

The sheet is saved in that file as you go, and carries on from it next time.

If it can't be saved, the screen says `NOT SAVED (q prints the sheet)` and why. Don't close the terminal: leave any open form, and press `q`. The printed text, from its first `{` to its last `}`, opens as the same sheet once you put it in a file.

```text
 Snow pit, 120 cm deep                                   Depth from the surface
     Layers      °C         kg/m³     1 Layers   2 Temps   3 Samples   4 Needed
 cm       F41PKI -31    -18 0    500 # cm      Thick Snow    ~°C  kg/m³
  0┤ 1 PP █      !⠑⠤⡀       │ ■      1 0–8         8 PP F  -29.6! 110.0
   │ 2 RG ▒▒▒▒   !  ⠘⡄      │    ■   2 8–25       17 RG P  -26.4! 362.0
 20┤ 3 IF ██████ !   ⢸      │     ×  3 25–25.5   0.5 IF I  -25.5      –
   │      ▒▒     │   ⠘⡄     │     ×  4 25.5–50  24.5 FC 4F -24.7  275.0
 40┤ 4 FC ▒▒     │    ⡇     │   ■    5 50–90      40 RG K  -23.5  422.0
   │      ▒▒     │    ⢇     │        6 90–120     30 DH 1F -20.7!     –
   │      █████  │    ⢸     │
 60┤      █████  │    ⢸     │     ■
   │ 5 RG █████  │     ⡇    │     ■
 80┤      █████  │     ⢇    │     ■
   │▶     ▒▒▒    !     ⢸    │    ×
100┤▶     ▒▒▒    !      ⢣   │
   │▶6 DH ▒▒▒    !      ⠈⡆  │
120┤▶     ▒▒▒    !       ⠘⡄ │
 ! steep  ■ one layer  × mixed
────────────────────────────────────────────────────────────────────────────────
 Water     314 mm so far (29 cm unknown, 21 cm sampled, 70 cm inferred)
 Steep     ! 10 °C/m or more at 0–20, 90–120 cm
 To sample 2 layers: #3, 6
```

## Keys
| Key | What it does |
|-|-|
| `1` to `4`, or ← → | Shows the layers, temperatures, samples, or layers that need a sample |
| ↑ ↓ | Selects a row, which `▶` marks in the drawing |
| `a`, `e` or Enter, `x` or Delete | Adds, edits, deletes |
| `u` | Undoes a change |
| `h` | Switches between depth from the surface and height from the floor |
| `d` | Digs: changes the pit's depth |
| `p`, `+`, `-` | Gives the drawing the whole width, zooms in, zooms out |
| `q` | Quits |

In a form, Enter goes to the next field and accepts from the last, and Esc cancels. A field that's left empty takes the dimmed value in it. To try it, type this into a new file, where ⏎ is Enter. It ends with 280.5 mm of water.

    100⏎                           a pit that's 100 cm deep
    a⏎30⏎rg⏎p⏎  a⏎⏎dh⏎4f⏎          30 cm of rounded grains, and then depth hoar
    2  a0⏎-25⏎  a20⏎-21⏎           two temperatures, with a steep change between them
    3  a10⏎3⏎100⏎35⏎  a29⏎⏎⏎30⏎    a sample in the top layer, and one across the boundary
    4  a⏎⏎⏎25⏎                     the sample that the depth hoar still needs

## Reading the sheet
- **Layers.** A new pit is one blank layer, and each one that you add is cut from the layer it lies in. A bar's length is its hardness, and its colour is its grain shape. `+` after a number means that other layers share that row, so zoom in. `~°C` is interpolated at the layer's middle.
- **Density.** A layer's is the mean of the samples that were cut entirely inside it. Any other sample is shown as *mixed*.
- **Blank layers.** A layer with neither a grain shape nor a hardness has no density, and is always listed to sample. Its samples are kept, and give it its density once you enter either.
- **Blank snow stays blank** until you enter a layer over it. If you edit a blank layer, what's left of it is blank. If you delete one, it has to join a blank neighbour. To be rid of any other, describe it, edit a neighbour to take in all of it, or raise the floor to its top with `d` if it's the last.
- **Water** is in mm, which is kg/m². *Sampled* snow counts at the density of the samples that took it, mixed or not. *Inferred* snow counts at its layer's density. *Unknown* snow has neither, and is left out.
- **Long findings.** A Steep or To sample line that doesn't fit ends `and N more`. The Temps and Needed tables have them all.

## Your cutter
    tmp/main --cutter 3 pit.json

`--cutter CM` gives your cutter's height, in tenths from 0.1 to 500000. A layer that's thinner is left off the To sample line and the Needed table, unless it's blank, since you still have to describe it. One that's exactly as thick is listed, and layers keep their numbers.

If that empties the list while some snow is still unknown, To sample says `only layers that are thinner than the cutter`, and not `none`.

A new sample's form offers your cutter's height, and the volume of the deepest sample of that height, if there is one. Without `--cutter`, it offers the deepest sample's height and volume.

The cutter is for this run only, and isn't saved. It changes no record, density or water, and you can still record a sample of any height anywhere. A bad height, or `--cutter` with `--csv`, exits with 2.

## Printing a table
`--csv` prints one table, with a header and then its rows from the surface down. It needs no terminal and never changes the file, so the sheet can stay open elsewhere.

    tmp/main --csv layers pit.json > layers.csv
    tmp/main --csv grid --step 5 --from floor pit.json > grid.csv

| Table | Its columns |
|-|-|
| `layers` | `layer`, `top_depth_cm`, `bottom_depth_cm`, `grain`, `hardness`, and then the profile columns |
| `grid` | `top_depth_cm`, `bottom_depth_cm`, and then the profile columns |
| `temps` | `depth_cm`, `celsius`, `gradient_c_per_m`, `steep` |
| `samples` | `top_depth_cm`, `bottom_depth_cm`, `volume_cm3`, `mass_g`, `density_kg_m3`, `layer` |

- **Grid.** A row is 10 cm of the wall, or what `--step CM` gives, in tenths from 0.1 to 500000. Steps start at the ruler's zero, and the row at the other end may be shorter.
- **Temps.** The gradient and `steep`, which is `yes` or `no`, are for the stretch down to the next reading. So they're empty in the last row.
- **Samples.** `layer` is a number, or `mixed 1-3` for a sample that reaches from layer 1 to layer 3.
- **Ruler.** Positions are on the ruler that the file remembers, unless `--from surface` or `--from floor` chooses one for this run. From the floor, `depth` in the headers becomes `height`. A top is always the edge nearer the surface.

The profile columns describe a row's snow:

| Column | What it says |
|-|-|
| `celsius` | The temperature at its middle, as `~°C` in the Layers table |
| `steep` | `yes` if any of it is steep, and `no` if none is and it all lies between the first and last readings. Otherwise it's empty |
| `density_kg_m3` | For a layer, what the Layers table shows. For a grid row, its water over its thickness, to the nearest 0.1 with ties going up, and empty if any of the row is unknown |
| `sampled_cm` | How much of it a sample took |
| `mixed_cm` | The part of `sampled_cm` that at least one mixed sample took. A step's edge never makes a sample mixed |
| `inferred_cm` | How much of it counts at its layer's density |
| `unknown_cm` | How much of it is neither sampled nor inferred |
| `water_mm` | The exact water in its sampled and inferred snow, which takes up to four decimal places. It's empty if the whole row is unknown |

What isn't known or recorded is an empty field, and nothing is quoted. Lengths, volumes, masses and water have no trailing zeros. Readings have two decimal places, and densities, gradients and a middle's temperature have one.

It exits with 1 if the file is missing or isn't a sheet, or if the table can't be written, and with 2 for a wrong option. The reason goes to standard error.

## What's proved
The proofs are about the records and what's worked out from them. They start once your typing has been read as numbers and codes, and stop before anything is turned into text, drawn or saved. So it's only tested that each key and option does the right job, that a form offers the right values and accepts a good answer, and that the screen and the CSV show what was worked out. The temperature at the middle of a layer or a grid row is only tested too.

- **Layers** cover the pit with no gap or overlap, and every temperature and sample is inside it.
- **Depth and height.** Switching changes no record, and a position on either ruler converts back to exactly the same snow. An accepted layer, temperature or sample is at the position that was typed, on the ruler that's in use.
- **Mixed samples.** A sample that straddles layers counts as mixed, from just the layers that it reaches. It has no effect on any layer's density.
- **To sample.** The list has every blank layer, every layer that has no sample of its own and is no thinner than your cutter, and no other. With no cutter, it's never empty while any snow is unknown. Sampling counts as done exactly when the list is empty and no snow is unknown.
- **The cutter** has no part in the densities or the water, and the rules below for entries, deleting and undo hold with any cutter.
- **Density.** A sample's is its mass over its volume, to the nearest 0.1 kg/m³. A described layer's is the mean of those figures for its own samples, rounded again, and is never lighter or heavier than all of them. A blank layer has none.
- **Water.** The amount, and the sampled, inferred and unknown thicknesses, are what counting each millimetre once gives, as "Reading the sheet" describes. The amount is exact for the rounded densities. Nothing is inferred for a blank layer, and unknown snow adds nothing. The rest averages between the lightest sample and the heaviest.
- **Steep changes.** A gradient is the change between neighbouring readings over their distance, rounded down. It's steep exactly when it's 10 °C/m or more, and a layer is steep exactly when a steep gradient reaches it. The steep zones take in all such snow, and no other.
- **Printed layers and grid.** The grid covers the pit exactly once, at any step, starting from either ruler's zero. Each row's water and thicknesses are counted as the pit's are, and each table's add up exactly to the pit's. `steep` and the density are as "Printing a table" describes. So a grid row with any unknown snow has no density, and nor has a layer that only mixed samples reach.
- **Printing** does nothing to any file but read it. That doesn't protect the pit's file if you send the output there with `>` or `>>`.
- **Entries.** A refused entry leaves the sheet as it was. An accepted one adds a record, replaces the selected one, or moves the floor. Every other temperature, sample and described layer is kept, though a layer may shrink or stretch to meet the new one. A blank layer goes only if the new layer covers it or the floor rises to its top.
- **Blank snow.** Apart from undo, it gets a description only from a layer that you enter over it. Editing a blank layer makes no neighbour grow, and each gap that's left is a blank layer.
- **Sample order.** The open sheet's samples, and the printed ones, are in the order of their tops, however the file lists them. That those with the same top keep the file's order is only tested.
- **Digging** deeper puts the new snow in a layer that has no description and no sample of its own. That the amount of water stays the same is only tested.
- **Deleting** removes the selected record and no other. A deleted layer's snow goes to a neighbour, which keeps its own description. That snow then counts as the neighbour's, so the water can change. A blank layer is deleted exactly when it has a blank neighbour, and its snow stays blank.
- **Undo.** Each entry or deletion that changes the pit adds one step, and undoing it brings back exactly the pit before. The profile is never left over from before a change.

## What's checked at run time
A file is checked when it's opened: its layers have to cover the pit, and its records have to be inside it and within their limits. Indexes and arithmetic that aren't proved safe are checked as they run, so it isn't proved that the program never panics.

## What's only tested
- **The screen.** The four tables with their interpolated temperatures, the Water, Steep and To sample lines, and the drawing's marks for steep snow and samples are compared with a plain model, on generated pits and cutters, and both rulers. So is how those lines are shortened at each width, with no part of a number and a true count of what's left out. The first three tables, the drawing and the other findings are also compared with and without a cutter, under random keys, with a new sample's height and volume typed in. The rest of the screen has examples, random keys and random screen sizes.
- **Typing.** That covers what each key does, reading numbers and codes, the wording of refusals, and that any record reads back from its own form. The height and volume that a new sample is offered are compared with a plain model, on generated samples and cutters.
- **Saving.** That covers generated sheets, a full or failing disk, a power cut at each point in a save, two copies on one file, and a file that's replaced, removed or cut short while the sheet is open. It also covers that an unsaved sheet, once printed, opens as the same sheet, and that the cutter isn't saved. Switching the ruler is tested while another copy saves, and after the file has been changed or removed, or lists its samples out of order.
- **The printed tables.** Every cell of all four is compared with the plain model, on generated pits, steps and both rulers, and the printed water and thicknesses are added up. The headers, the options, the exit codes and printing at each point in another copy's save have examples.
- **The built program** is run through a whole session, and on a 5 km pit with 6,000 records. It opens that pit's 2,000 layers with a cutter too, and edits them when they're blank and the samples are listed in reverse. It prints each of that pit's tables within 10 seconds, prints its grid at the finest step, and reports a full disk.

## Files in src/
| Files | What they have |
|-|-|
| measure, snow, pit, sheet | What's recorded, and the rules that it keeps |
| temperature, density, water, profile, section, grid | What's worked out from it |
| form, entry, app | Forms, and what the user can do |
| view, form_view, tables, summary, chart, window, dots | The screen and its keys |
| export | The tables as CSV |
| sheet_file, main | The command line, opening and saving |
| changes, proofs/ | What the claims allow an entry or a deletion to do, and the steps of the water's proof |
| wall.tests | Generated pits, and the plain model that the screen and the CSV are compared with |
