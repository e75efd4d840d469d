# Notes

## Open questions about the spec
- **How is a wall made of blocks measured?** Every bench face is vertical, so no pit could meet a
  limit at the scale of one block. We measure between block centers, as mining packages do. So
  between any two columns, the pit's floor can drop by more than the angle gives over that distance,
  but always by less than one bench more. The excess doesn't add up along a wall.
- **Which direction does a wall have?** We take the side of the pit that it stands on: the north
  wall rises toward the north. A report that gives dip directions is 180 degrees away from that.
- **What lies outside the model?** We take it to be rock that can't be dug, as high as the nearest
  column of the model. Otherwise a pit could end in a vertical wall at the model's edge.
- **Does a wall's limit hold where the wall is in the air?** We say yes: the pit is a shell that
  meets the limits everywhere, and what lies between it and the ground is dug. This only costs
  value where a natural cliff is steeper than the limits and the limits differ by direction. Ore
  can then stay put though its own cone has no rock. With limits from 35 to 60 degrees, a trial
  under a cliff of eight benches lost 0.7%. The alternative is to measure only from rock to rock.
- **Should a block size that's too small be refused?** Blocks of 20 by 20 that are given as 10 by 10
  still fit a grid, with unlisted columns between them. We accept that, and the pit is then tiny or
  empty, with no warning. The alternative is to refuse a model in which no two columns are neighbors.
- **Is the line that joins a hole or a second parcel to the boundary a property line?** We say yes,
  so it has a setback, and the blocks on it stay even if that's 0. The alternative is to accept
  several closed lines.
- **Is a block that's listed above the ground with a value of 0 air?** We say no, since rock may be
  worth 0. So it counts in the depth, and in the setback it holds back the ore under it. The
  alternative is a column that marks air.

## Rules that must always hold
1. No wall is steeper than its direction allows, however tall it is, and nothing is undercut.
2. Nothing in the setback or outside the property is dug, not even a corner of a block.
3. No other pit that keeps rules 1 and 2, in the air too, is worth more.
4. The blocks to dig, the depth map and the total all describe the same pit.
5. A model that can't be read as one grid is refused, and never guessed at.
6. My input files are never overwritten.

## Other rules
- Of several pits with the same value, the smallest is chosen. If nothing pays, the pit is empty.
- A block whose center is exactly on a cone's surface is in the cone.
- Where no block is listed, the nearest column is counted in steps along x and y, whatever the
  blocks' sides, and the highest wins a tie.
- Rock outside the model is measured up to 1,000 columns from a block, along x and along y.
- A block may touch the setback, to within a millionth of a unit of length.
- The setback is measured on the map, and only protects rock. A cone may pass through the air over it.
- The grid is anchored on the model's first block. Another block's center may be off the grid by 1%
  of a side, and is then moved onto it, for the setback and in the results too.
- A block that's listed twice, or is missing between two others in its column, is refused. List a
  void with a value of 0.
- Values are rounded to four decimal places, and a half to the even side, with a note on standard
  error if any changed. A single loss, or the sum of all profits, above 4e14 is refused.
- Input files have to be UTF-8, even in the columns that are ignored.
- Coordinates are within 1e9 of zero, and a block's side is at least 0.001.
- A grid of more than 2^30 cells is refused. So is one with more than ten million cells plus 100 for
  each listed block, since a mistyped coordinate is then the likely cause.
- A boundary is one closed line. It may touch itself, to within a millionth of a unit of length. One
  that crosses itself, even at a corner, goes around twice or encloses nothing is refused. One that
  leaves no block to dig gets a note on standard error.
- A run that fails while saving may leave some of the result files missing. The set is complete if
  summary.txt is there.
