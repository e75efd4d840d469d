# Notes

## Rules that must always hold
1. No wall is steeper than its direction allows, however tall it is, and nothing is undercut.
2. Nothing is dug outside my parcels, in a hole, or in any line's setback, not even a corner of a
   block.
3. No other pit that keeps rules 1 and 2, in the air too, is worth more.
4. All the results agree. The blocks to dig, the depth map and the total describe the same pit, which
   is the one at factor 1 in pits.csv and shells.csv, and those two describe the same pits.
5. An input is never guessed at. A model that can't be read as one grid is refused, and so is a
   boundary unless all of its lines close.
6. My input files are never overwritten, through any link or spelling of a path, and the map never
   takes a result's place. So a `--map-file` that's an input or one of the five results is refused,
   except `depth.asc` at factor 1. README.md gives the one chain of links that isn't noticed.
7. With `--air`, all the results are byte for byte those of the same model with its air rows deleted.
8. Each factor's pit is exactly what a plain run gives on that factor's values, and contains every
   pit of a lower factor. Its map in `--map-file` is byte for byte that run's `depth.asc`.

## Other rules
These are the ones that neither SPEC.md nor README.md gives.

### Walls
- Walls are measured between block centers. So between any two columns, the pit's floor can drop by
  more than the angle gives over that distance, but always by less than one bench more. The excess
  doesn't add up along a wall.
- A wall's limit holds in the air too: the pit is a shell that meets the limits everywhere, and what
  lies between it and the ground is dug. So where a natural cliff is steeper than the limits and the
  limits differ by direction, ore can stay put though its own cone has no rock.
- Where no block is listed, outside the model or in a column that's all air, the rock that can't be
  dug is as high as the nearest column of the model. That's counted in steps along x and y, whatever
  the blocks' sides, and the highest wins a tie. Rock outside the model is measured up to 1,000
  columns from a block, along x and along y.

### The model
- The grid is anchored on the model's first block. Another block's center may be off the grid by 1%
  of a side, and is then moved onto it, for the setback and in the results too.
- A block that's listed twice, or is missing between two others in its column, is refused. List a
  void with a value of 0, and don't mark it as air.
- The blocks' spacing is measured once they're on the grid, and without the air. If the block size is
  too small along both x and y, the message is about x.
- A grid of more than 2^30 cells is refused. So is one with more than ten million cells plus 100 for
  each listed block, since a mistyped coordinate is then the likely cause.
- Input files have to be UTF-8, even in the columns that are ignored.
- Coordinates are within 1e9 of zero, and a block's side is at least 0.001.

### Money and factors
- Values, revenues, costs and tonnages are rounded to four decimal places, and a half to the even
  side. A note on standard error counts each one that changed. An amount is rounded before it's held
  to the range 0 to 1e13, so -0.00001 is 0.
- A single loss above 4e14 is refused. So is a model whose profits sum to more than that at any of the
  run's factors, counting all the blocks, dug or not. Revenues, costs and tonnes may sum to more,
  outside pits.csv.
- Spaces around the names in `--economics` and the numbers in `--factors` and `--map-factor` are
  ignored. Two names that differ only in case are the same column. The tonnes may be in any column,
  even one of those three.
- A factor's decimal places go by its value, so 0.50000 and 5e-1 are both 0.5. The 200 factors are
  counted without repeats, and with 1.

### The boundary
- The boundary is measured to within a millionth of a unit of length. That's how nearly a block may
  touch the setback, a line may touch itself or another, a line comes back to its first corner, and a
  row at the end repeats the last one.
- Only rows at the end of the file are taken for repeats. Anywhere else, the row after a closed line
  starts another line, which has to close. If the file has just one line, its repeats count as
  corners, so one that's a millionth off can decide a block at the very edge of the setback.
- A line that crosses itself, even at a corner, goes around twice or encloses nothing is refused. Two
  lines are compared by the ground that they enclose, so a spur of one may cross the other.
- The setback is measured on the map, and only protects rock. A cone may pass through the air over it.
- A block that a line runs through stays, even with a setback of 0 and my parcels on both sides.
- A boundary that leaves no block to dig gets a note on standard error.

### Saving
- A run that fails while saving may leave some of the result files missing. The set is complete if
  summary.txt is there.
- The map in `--map-file` is saved first, so a run that fails later may leave it beside the old
  results. If it's a link, the file that it leads to is replaced, unless the link has a result's own
  name, and the file that a result links to counts as that result. The map can't be written over a
  folder or a write-protected file, by a link that leads out of the `--out` folder, or by a path that
  has `..` after a missing folder, and then the old results stay.
