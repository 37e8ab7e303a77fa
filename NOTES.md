# Notes

## Open questions about the spec
- **What counts as steep?** The spec gives no number. The sheet uses the usual threshold for faceting: 10 °C/m or more, in either direction, between neighbouring readings.
- **May a straddling sample count toward the pit's water?** The sheet says yes, for just the depths that the cutter took, since that credits neither layer with it. Otherwise a pit sampled at fixed steps might have no total at all.
- **Which end moves when the pit's depth is changed?** The floor does, even while heights are shown. Every record keeps its depth, so its height changes.

## Rules that must always hold
1. My layers cover the pit from the surface to the floor, with no gap and no overlap.
2. Switching between depth and height loses nothing, and a position that I type in either is the position that I get back.
3. A sample that straddles two layers is never shown as the density of either, and never takes one off my list of layers to sample.
4. The water total counts no snow twice, and makes up nothing for snow that has no density.
5. Every steep temperature change is marked, and no other.
6. An entry that's refused changes nothing, and no entry silently drops another record.
7. What I've recorded is in my file when I come back, or I'm told that it isn't.
