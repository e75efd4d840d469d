# Notes

## Open questions about the spec
- One case slips past rules 10 and 13: `--map-file` is a link to a result, and that result is itself a
  link to a missing file. The map is written to the missing file, and the run succeeds, but the map's
  name then leads to the new result. The simple cure also refuses a map and a result that are separate
  links to one missing file, which works today. Should both be refused?

## Rules that must always hold
1. No wall is steeper than its direction allows, however tall it is, and nothing is undercut.
2. Nothing is dug outside my parcels, in a hole, or in any line's setback, not even a corner of a
   block.
3. No other pit that keeps rules 1 and 2, in the air too, is worth more.
4. All the results agree. The blocks to dig, the depth map and the total describe the same pit, which
   is the one at factor 1 in pits.csv and shells.csv, and those two describe the same pits.
5. A model that can't be read as one grid is refused, and never guessed at.
6. My input files are never overwritten, through any link or spelling of a path.
7. With `--air`, all the results are byte for byte those of the same model with its air rows deleted.
8. Each factor's pit is exactly what a plain run gives on that factor's values.
9. Each pit contains every pit of a lower factor.
10. The map in `--map-file` is byte for byte the `depth.asc` of a plain run on its factor's values.
11. The five results and the printed text are the same with that map as without it.
12. A boundary is planned only if all of its lines close.
13. A `--map-file` that's an input or one of the five results is refused, except `depth.asc` at factor 1.

## Other rules
- Walls are measured between block centers. So between any two columns, the pit's floor can drop by
  more than the angle gives over that distance, but always by less than one bench more. The excess
  doesn't add up along a wall.
- A wall's direction is the side of the pit that it stands on: N is the north wall, which rises
  toward the north. A report that gives dip directions is 180 degrees away from that.
- Outside the model is rock that can't be dug, as high as the nearest column of the model.
- A wall's limit holds in the air too: the pit is a shell that meets the limits everywhere, and what
  lies between it and the ground is dug. So where a natural cliff is steeper than the limits and the
  limits differ by direction, ore can stay put though its own cone has no rock.
- Of several pits with the same value, the smallest is chosen. If nothing pays, the pit is empty.
- A block whose center is exactly on a cone's surface is in the cone.
- Where no block is listed, the nearest column is counted in steps along x and y, whatever the
  blocks' sides, and the highest wins a tie.
- Rock outside the model is measured up to 1,000 columns from a block, along x and along y.
- A block may touch the setback, to within a millionth of a unit of length.
- The setback is measured on the map, and only protects rock. A cone may pass through the air over it.
- The grid is anchored on the model's first block. Another block's center may be off the grid by 1%
  of a side, and is then moved onto it, for the setback and in the results too.
- A block that's listed twice, or is missing between two others in its column, is refused. List a
  void with a value of 0, and don't mark it as air.
- A column that's all air is one where no block is listed, so it's taken for rock that can't be dug.
- The blocks' spacing is measured once they're on the grid, and without the air. If the block size is
  too small along both x and y, the message is about x.
- Values are rounded to four decimal places, and a half to the even side, with a note on standard
  error if any changed. A single loss, or the sum of all profits, above 4e14 is refused.
- A revenue, a cost or a tonnage is rounded before it's held to the range 0 to 1e13, so -0.00001 is 0.
  The note counts each one that changed.
- The profits that may not sum to over 4e14 at a factor are those of all the blocks, dug or not.
  Revenues, costs and tonnes may sum to more, outside pits.csv.
- Spaces around the names in `--economics` and the numbers in `--factors` and `--map-factor` are
  ignored. Two names that differ only in case are the same column. The tonnes may be in any column,
  even one of those three.
- A factor's decimal places go by its value, so 0.50000 and 5e-1 are both 0.5. The 200 factors are
  counted without repeats, and with 1.
- Input files have to be UTF-8, even in the columns that are ignored.
- Coordinates are within 1e9 of zero, and a block's side is at least 0.001.
- A grid of more than 2^30 cells is refused. So is one with more than ten million cells plus 100 for
  each listed block, since a mistyped coordinate is then the likely cause.
- A boundary's line may touch itself or another, and comes back to its first corner, to within a
  millionth of a unit of length. One that crosses itself, even at a corner, goes around twice or
  encloses nothing is refused. A boundary that leaves no block to dig gets a note on standard error.
- Rows at the end of a boundary that repeat the last closed line's last corner, to within a millionth,
  are ignored. Anywhere else, the row after a closed line starts another line, which has to close.
- Two lines are compared by the ground that they enclose, so a spur of one may cross the other.
- A block that a line runs through stays, even with a setback of 0 and my parcels on both sides.
- A run that fails while saving may leave some of the result files missing. The set is complete if
  summary.txt is there.
- The map in `--map-file` is saved first. So if it can't be written, the old results stay, and a run
  that fails later may leave the new map beside them.
- If `--map-file` is a link, the file that it leads to is replaced, unless the link has a result's own
  name. Where a result is a link, the file that it leads to counts as that result, and can't be the map.
- The map can't be written over a folder or a write-protected file, by a link that leads out of the
  `--out` folder, or by a path that has `..` after a missing folder.
