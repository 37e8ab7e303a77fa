# Notes

## Rules that must always hold
1. My layers cover the pit from the surface to the floor, with no gap and no overlap.
2. Switching between depth and height loses nothing, and a position that I type in either is the position that I get back.
3. A sample that straddles two layers is never shown or printed as either one's own, and never takes one off my list of layers to sample.
4. Nothing is made up about my snow. The water counts none of it twice, and unknown snow is never passed off as measured. Blank snow has no water inferred for it, and apart from undo it gets a description only from a layer that I enter over it.
5. Every steep temperature change is marked, and no other.
6. An entry that's refused changes nothing, and no entry silently drops another record.
7. What I've recorded is in my file when I come back, or I'm told that it isn't.
8. Only looking does no harm. Printing never changes my file, and switching the ruler never stops another copy from saving.
9. My list to sample has every blank layer, however thin, and every layer that needs a sample and that my cutter fits in. It never says `none` while any snow is unknown.
10. With `--cutter`, a new sample is never offered another cutter's height or volume, and no record, density or water depends on the option.
11. A finding never shows part of a number, and where it says `and N more`, those shown and those counted are all that there are.
12. The printed layers, and the grid at any step on either ruler, cover the pit exactly once. Their water and their sampled, inferred and unknown thicknesses add up exactly to the pit's own, before the Water line rounds it.

## Other rules
### Numbers and positions
- Lengths are in steps of 0.1 cm, temperatures 0.01 °C, masses 0.01 g and volumes 0.1 cm³. A finer number is refused, and never rounded.
- A pit's depth, `--cutter` and `--step` are each from 0.1 cm to 5 km. A cutter holds at most 1 m³. A temperature above 0 °C or below absolute zero is refused, and so is a sample that's denser than water.
- Records are listed, and layers numbered, from the surface down on either ruler. A form asks for a layer's or a sample's top when depths are shown, and its bottom when heights are.
- Grain shapes are the international classification's nine main classes, and hardness is the six steps of the hand test. Either may be `?`, for not yet recorded, and either alone makes a layer described.

### Layers and the floor
- A new layer has to lie within one existing layer, and can't be the whole of one that's described.
- Editing a described layer stretches or shrinks its neighbours. It's refused if a described neighbour would stretch over blank snow, or if it would leave a gap at the surface or the floor.
- Editing a blank layer can shrink a neighbour, but never stretches one. Each gap that's left becomes a blank layer of its own, even at the surface or the floor. If the layer moves right into a neighbour, the gap includes the part of that neighbour that it passed.
- An edited layer may take in the whole of a blank neighbour, exactly to its far edge. Any other edit that reaches a neighbour's far edge is refused, even one that moves the layer right into a blank neighbour and ends there.
- A deleted layer's place goes to the layer above, or to the one below if that's blank or there's none above. Its snow then counts as that layer's, so the water can change. Deleting a blank layer is refused unless it has a blank neighbour.
- `d` moves the floor, on either ruler. Every record keeps its depth, so its height changes. Newly dug snow is a layer of its own, unless the bottom layer has neither a description nor a sample of its own.
- The floor can't rise past a temperature, a sample's bottom or the last layer's top. It can rise to exactly that top only if the layer is blank, which then goes.

### Temperatures and samples
- There's one temperature for each depth. None is estimated above the first reading or below the last.
- A gradient is shown without its sign and rounded down, and is steep in either direction. A layer is steep if any of it is, and steep stretches that touch are listed as one zone.
- Samples may overlap, and snow that several took counts at their mean. A sample that only touches a boundary doesn't straddle it.
- Samples with the same top keep the file's order, and the deepest sample is the last.
- Without `--cutter`, a new sample's form offers the height and the volume of the deepest sample. With it, the volume is that of the deepest sample of the cutter's height, or none if there's no such sample. Any height may be typed instead, and that doesn't change the volume that's offered.
- From the Needed table, the form offers the place that puts a sample of the offered height in the middle of the layer. If it doesn't fit, that's the layer's edge.
- A blank layer's row in the Needed table ends `not described` if a sample lies entirely inside it. Any other row there counts the mixed samples that reach its layer.
- If only layers that are thinner than the cutter need a sample, the Needed table says `What's left is too thin for the cutter.` To sample then says `only layers that are thinner than the cutter`, or `none` if mixed samples took all of their snow.

### The screen
- Each finding has one row, and may use the terminal's last column. A Steep or To sample line that doesn't fit gives as many whole zones or layer numbers as it has room for, from the first, and ends ` and N more`. If there's no room for even one, or it's any other finding, it's cut at the last space that leaves room for `…`, or else is just `…`.
- The drawing's zoom follows the selected row. If the terminal is too narrow for both the drawing and a table, `p` switches between them.
- On a short terminal, an open form covers some of the findings. On 10 rows or fewer, the reason for a refusal may be below the form's edge, and Page Down scrolls to it.
- Esc cancels a form however soon the next key follows. So Alt with a key counts as Esc and then that key. Esc on a new file's first form quits, and makes no file.
- Undo lasts until you quit, and doesn't switch the ruler.

### The file
- The file holds depths on either ruler, and remembers which ruler was shown. It doesn't remember the cutter.
- A file that isn't a valid sheet is left alone, and the program exits with 1.
- A copy that has changed a record looks for it in the file every 2 seconds and at the end. It never overwrites records that another program has changed. A save that fails is tried again, and if the sheet is still unsaved at the end, it's printed and the program exits with 1.
- A copy that has changed no record is only looking. It saves a switch of the ruler, but never makes a file. If the file is gone, or has other records by then, the switch isn't remembered, and there's no warning.
- A file whose samples are out of order is only put in order once a record is changed. `h` is remembered in it, and its samples keep their order.

### Printing and the command line
- `--csv` prints what's in the file, with a header. It needs no terminal, doesn't wait for a copy that has the sheet open, and doesn't see what that copy hasn't saved.
- Positions are on the file's ruler, unless `--from` chooses one. From the floor, `depth` in the headers becomes `height`. A top is always the edge nearer the surface.
- `grid` has the columns of `layers`, without `layer`, `grain` and `hardness`. Its steps start at the ruler's zero, and the row at the other end may be shorter. A step's edge never makes a sample mixed.
- In those two tables, `steep` is `yes` if any of the row is steep, and `no` if none is and it all lies between the first and last readings. Otherwise it's empty. `water_mm` is exact, and is empty if the whole row is unknown.
- A grid row's density is its water over its thickness, to the nearest 0.1 with ties going up. It's empty if any of the row is unknown.
- `temps` has `depth_cm`, `celsius`, `gradient_c_per_m` and `steep`. The last two are for the stretch down to the next reading, so they're empty in the last row.
- `samples` has `top_depth_cm`, `bottom_depth_cm`, `volume_cm3`, `mass_g`, `density_kg_m3` and `layer`. That's a number, or `mixed 1-3` for a sample that reaches from layer 1 to layer 3.
- Nothing is quoted. Lengths, volumes, masses and water have no trailing zeros. Readings have two decimal places, and densities, gradients and a middle's temperature have one.
- A wrong command line exits with 2 before FILE is looked at. It's wrong if it names no FILE, or has `--cutter` with `--csv`, `--from` without it, or `--step` without `--csv grid`.
- Printing exits with 1, and says why on standard error, if the file is missing or the table can't be written. Part of it may have been printed. If its reader stops early, as `head` does, the program ends quietly with 141.
