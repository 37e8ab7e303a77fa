# Reviews

## 2027-01-07, at 508fac7
One small bug. I found no wrong number, no panic, and no record that was lost without a warning.

### Bug: `h` in a copy that's only looking brings back a moved file, and stops another copy from saving
**Input.** pit.json is a saved pit, 100 cm deep.
1. Open it in terminal A, and record nothing.
2. Put that pit away with `mv pit.json day1.json`.
3. Start the next one in terminal B with `snowpit pit.json`. It asks for the depth.
4. In A, press `h` and then `q`.
5. In B, type `50⏎2a0⏎-5⏎`.

**Right answer.** B's 50 cm pit is saved in pit.json, as it is if A just presses `q`. NOTES.md says "Switching the ruler counts as only looking. It never stops another copy from saving".

**What it did.** A's `h` wrote the old 100 cm pit to pit.json. B showed `NOT SAVED (q prints the sheet): another program has changed the file`. After B's terminal was closed, its pit was gone, and pit.json held the old one.

It also happens when both have one pit open, B has recorded something, the file is removed, and A presses `h` before B has written it anew. The file then lacks B's record.

### For the owner to decide
These follow README.md and NOTES.md, but could hurt a user. Pit B is the one in the cutter's ticket: 60 cm deep, with layers 2, 3 and 4 at 20–21, 21–24 and 24–26.9 cm.

1. **A new sample is offered the borrowed cutter.** In pit B with `--cutter 3`, add 20 g in 50 cm³ at 24.5–26.5 cm, and press `4` and `a`. It offers a top of 21.5, a height of 2 and a volume of 50. Accepting those with 28 g from the usual cutter gives layer 3 a density of 560.0, and not 280.0. Correcting the height to 3 and keeping the top makes a mixed sample. Should the offer follow `--cutter`?
2. **Deleting newly dug snow gives it a density.** Take a 100 cm pit of RG P at 300 kg/m³, dig to 200, and press `x` on the blank layer, as if to take the digging back. The water goes from `300 mm so far` to `600 mm`, and To sample says `none`, though nobody described that snow (rule 8). The notice does say `Layer 1 now covers 0–200 cm`. Should that deletion be refused, or warn about the water?
3. **An unsaved sheet can only be rescued from the terminal's scrollback.** Closing the terminal loses it. A pit with 50 layers, 25 temperatures and 50 samples is about 950 lines, and the program won't start with its output in a file or a pipe. `NOT SAVED` also isn't shown on 5 rows, or behind a layer's form on 15 rows or fewer. Is a spare file worth having after all?
4. **Printing onto the pit's own file ruins it, without a word.** `snowpit --csv layers pit.json >> pit.json` exits with 0, and the file won't open until the table is cut off it. With `>`, the shell empties the file before the program starts. Should `>>` be refused?
5. **The drawing can put a layer's mark beside its neighbour.** In pit B at 80 by 24, a sample at 21–24 cm is layer 3's, but its `■` is also on the row labelled `2 IF`, which has no `+`. And a `×` hides any `■` in its cell. The tables are right. Should `+` mark every row that has two layers?
6. **`none` can be shown while layers have no density.** With a cutter, that happens if mixed samples took all the snow of the layers that are too thin. Their water is then at the mixed density. So is a grid row's density: with `--step 1`, pit B's ice at 20–21 cm prints as 420.0, and only `mixed_cm` says that it isn't the ice's own.

### What I tried
All of it was on the built program, with a real terminal for the screen.
- **Answers.** 150 random sessions of entries, edits, deletions, digging and undo, on both rulers and with several cutters. The three findings and every cell of the four CSV tables matched a model written for this review.
- **Typing.** Keys that arrive together, pastes, the mouse and resizing in a form, odd numbers, wrong options, and 40 runs of random keys on screens from 1 by 1 to 400 by 200.
- **Files.** Symbolic, dangling and hard links, odd names, a missing folder, files that were edited by hand, doubled or cut short, and one that's emptied or removed while it's open. Also two copies at once, a closed terminal, signals, and Ctrl-Z. A real full disk and a refused permission weren't tried.
- **Size.** In a 5 km pit with 6,000 records, a key takes about 0.05 s at most. With 70,000 it takes under 1 s, and about 0.35 s for each arrow in the Needed table.

## 2027-01-07, a second review, at be88eb5
One very small bug, which needs a file that was edited by hand. I found no wrong number, no panic, and no saved record that was lost. The first review's bug is still there.

### Bug: in a file whose samples are out of order, a new sample isn't offered the deepest one's cutter
**Input.** Pit B's samples are each 3 cm high and 100 cm³, and the deepest is at 19–22 cm.
1. In its file, add a forgotten one at the end of `samples`: `{"span": {"top_depth_cm": 1, "bottom_depth_cm": 2}, "volume_cm3": 25, "mass_g": 5}`.
2. Open it, and type `3a40⏎⏎⏎20⏎`.

**Right answer.** The form offers a height of 3 and a volume of 100, so the sample is at 40–43 cm and is 200.0 kg/m³. NOTES.md says that it "offers the height and the volume of the deepest sample", and it allows for a file that "was edited to list them otherwise".

**What it did.** It offered 1 and 25, from the shallowest sample. So it recorded 40–41 cm at 800.0 kg/m³, which became layer 5's density. The offer is on the screen, so a careful user would notice. The Samples table is out of order too: 5–8, 19–22, 1–2, 40–41.

### For the owner to decide
README.md and NOTES.md allow these, but they could hurt a user.

1. **Editing a blank layer gives undescribed snow a density, with no notice.** A 100 cm pit is RG P at 0–30 cm and blank below, with 30 g at 10–13 cm and 20 g at 70–73, each in 100 cm³. To describe the depth hoar at the bottom, select the blank layer and type `e60⏎40⏎dh⏎f⏎`. Layer 1 stretches to 60 cm, Water says `260 mm` and To sample says `none`, though nobody described 30–60 cm (rule 8). The same answers after `a` give `170 mm so far`, with 30 cm unknown. It's like the first review's case 2, but deleting at least says that a layer grew. Should the rest of a blank layer stay blank?
2. **One `u` too many loses a record for good.** In pit B, type `3a40⏎⏎⏎25⏎2a0⏎-5⏎uu`. The second `u` removes the sample while the Temps table is shown, and says only `Undone.` That's saved at once, and there's no redo. Should undo say what it took back, or be reversible?
3. **`NOT SAVED` can be shown when no record is at risk.** Record a temperature in one copy and leave it open. Open a second, record another and quit. The first says `NOT SAVED`, prints its sheet and exits with 1, though the file has all of its records. Someone who rescues that sheet into the same file loses the second temperature. Pressing just `h` and `q` in a write-protected pit also ends that way, though switching the ruler "counts as only looking". Should the warning tell these from a real loss?
4. **A narrow table cuts numbers.** In a 200 cm pit with twelve layers of 10.5 cm and steep temperatures, on 36 columns, a density of 350.0 reads `35…`. On 38 it's whole. Rule 9 covers only the findings. Should it cover the tables?

### What I tried
All of it was on the built program, with a real terminal for the screen. I didn't repeat the first review's checks of the findings, the CSV's cells or the largest pits, or go through what README.md calls proved.
- **The drawing.** About 600 screens of random pits, on both rulers, at six zooms and from 34 to 132 columns. The ruler, `▶`, the bars and their labels matched a model written for this review, and the temperature line did to within about a dot.
- **Saving.** A write-protected file and folder, an unreadable file, a limit on the file's size, a name of 255 bytes, a link that's pointed elsewhere, and a folder that's made late, renamed or removed. Each saved or said why not. A real full disk still wasn't tried.
- **Crashes and races.** After each of 60 `kill -9`s around a save, the file opened and had no fewer temperatures. In 25 races between two copies, one always saved, and the other exited with 1. An entry typed just before a hang-up was saved. While a terminal takes no output, keys wait: they're all recorded if it comes back, and dropped if it hangs up.
- **Files edited by hand.** Repeated keys, nulls, numbers that are too fine, a gap and unsorted temperatures are all refused. A byte-order mark is accepted, and `--csv` reads from a pipe.
- **Keys.** Arrows, Delete, clicks and the wheel don't reach the sheet behind a form, and a paste outside a form changes no record. Esc with the next key in the same instant cancels the form, unless the two begin an escape sequence, as with `[` or `O`.
