# Notes

## Rules that must always hold
1. My layers cover the pit from the surface to the floor, with no gap and no overlap.
2. Switching between depth and height loses nothing, and a position that I type in either is the position that I get back.
3. A sample that straddles two layers is never shown or printed as either one's own, and never takes one off my list of layers to sample.
4. Nothing is made up about my snow. The water counts none of it twice, and unknown snow is never passed off as measured. Blank snow has no water inferred for it, and apart from undo it gets a description only from a layer that I enter over it.
5. Every steep temperature change is marked, and no other.
6. An entry that's refused changes nothing, and no entry silently drops another record.
7. What I've recorded is in my file when I come back, or I'm told that it isn't.
8. Only looking does no harm. Printing never changes my file, and switching the ruler never stops another copy from saving.
9. My list to sample has every blank layer, however thin, and every layer that needs a sample and that my cutter fits in. It never says `none` while any snow is unknown.
10. With `--cutter`, a new sample is never offered another cutter's height or volume, and no record, density or water depends on the option.
11. A finding never shows part of a number, and where it says `and N more`, those shown and those counted are all that there are.
12. The printed layers, and the grid at any step on either ruler, cover the pit exactly once. Their water and their sampled, inferred and unknown thicknesses add up exactly to the pit's own, before the Water line rounds it.

## Other rules
- Lengths are in steps of 0.1 cm, temperatures 0.01 °C, masses 0.01 g and volumes 0.1 cm³. A finer number is refused, and never rounded.
- A pit is at most 5 km deep, and a cutter holds at most 1 m³. A temperature above 0 °C or below absolute zero is refused, and so is a sample that's denser than water.
- Layers are numbered and listed from the surface down, on either ruler. A form asks for a layer's or a sample's top when depths are shown, and its bottom when heights are.
- Grain shapes are the international classification's nine main classes, and hardness is the six steps of the hand test. Either may be `?`, for not yet recorded.
- A blank layer's row in the Needed table ends `not described` if a sample lies entirely inside it. Any other row there counts the mixed samples that reach its layer.
- If only layers that are thinner than the cutter need a sample, the Needed table says `What's left is too thin for the cutter.` To sample then says `none` only if mixed samples took all of their snow, so that none of it is unknown.
- While the Needed table is shown, the drawing's `▶` and its zoom follow the selected row, so they pass over layers that the cutter leaves off.
- Without `--cutter`, a new sample's form offers the height and the volume of the deepest sample. With it, the form offers that height, and the volume of the deepest sample of that height, or no volume if there's none. Typing another height doesn't change the volume that's offered.
- From the Needed table, the form offers the place that puts a sample of the offered height in the middle of the layer. If it doesn't fit, that's the layer's edge.
- A new layer has to lie within one existing layer, and can't be the whole of one that's described.
- Editing a described layer stretches or shrinks its neighbours. It's refused if a described neighbour would stretch over blank snow.
- Editing a blank layer can shrink a neighbour, but never stretches one. Each gap that's left becomes a blank layer of its own, even at the surface or the floor. If the layer moves right into a neighbour, the gap includes the part of that neighbour that it passed.
- An edited layer may take in the whole of a blank neighbour, exactly to its far edge. Any other edit that reaches a neighbour's far edge is refused, even one that moves the layer right into a blank neighbour and ends there.
- A deleted layer's place goes to the layer above, or to the one below if that's blank or there's none above. Deleting a blank layer is refused unless it has a blank neighbour.
- `d` moves the floor, on either ruler. Every record keeps its depth, so its height changes.
- Digging deeper adds blank snow that has no density. It's a layer of its own, unless the bottom layer has neither a description nor a sample of its own.
- The floor can't rise past a temperature, a sample's bottom or the last layer's top. It can rise to exactly that top only if the layer is blank, which then goes.
- There's one temperature for each depth. None is estimated above the first reading or below the last.
- Steep is 10 °C/m or more, in either direction, between neighbouring readings.
- A gradient is shown without its sign, and rounded down. Steep stretches that touch are listed as one zone.
- Each finding has one row, and may use the terminal's last column. A Steep or To sample line that doesn't fit gives as many whole zones or layer numbers as it has room for, from the first, and ends ` and N more`. The tables still have them all.
- If there's no room for even one, or it's any other finding that doesn't fit, the full line is cut at the last space that leaves room for `…` in its place. If there's no such space, only `…` is shown.
- Samples may overlap, and snow that several took counts at their mean. A sample that only touches a boundary doesn't straddle it.
- A straddling sample counts toward the pit's water, for just the depths that it took.
- The file holds depths on either ruler, and remembers which ruler was shown. Undo lasts until you quit, and doesn't switch the ruler.
- A file that isn't a valid sheet is left alone, and the program exits with 1.
- A save that fails is shown as `NOT SAVED (q prints the sheet): ` and the reason, and is tried again. A file whose records another program has changed is never overwritten. If the sheet is still unsaved at the end, it's printed, and the program exits with 1. There's no spare file for it.
- Every 2 seconds and at the end, a sheet that was changed is looked for in its file again. If the file is gone it's written anew, and if another program has changed it, the sheet counts as unsaved. A sheet that was only looked at isn't checked.
- Switching the ruler counts as only looking. In a copy that has changed no record, it never makes a file. If the file is gone, or has other records by then, the switch just isn't remembered, and there's no warning. A copy that has changed a record still writes a missing file anew, with or without a switch.
- If the terminal is too narrow for both the drawing and a table, `p` switches between them.
- On a terminal of 10 rows or fewer, the reason for a refusal may be below the edge of its form. Page Down scrolls to it.
- On a short terminal, an open form's box covers some of the findings until it's closed.
- Esc cancels a form however soon the next key follows. So Alt with a key counts as Esc and then that key.
- `--csv` prints what's in the file. It doesn't wait for a copy that has the sheet open, and doesn't see what that copy hasn't saved.
- Samples are shown and printed in the order of their tops, even if the file was edited to list them otherwise. Those with the same top keep the file's order, and the deepest sample is the last.
- Such a file is only put in order once a record is changed. `h` saves the ruler in it, and leaves its samples as they're listed.
- A wrong command line exits with 2 before FILE is looked at. One that names no FILE is wrong, with `--csv` as without it.
- A table that can't be written exits with 1, and part of it may have been printed. If its reader stops early, as `head` does, the program ends quietly with 141.
