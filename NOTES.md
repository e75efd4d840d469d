# Notes

## Open questions about the spec
- **How is a wall made of blocks measured?** Every bench face is vertical, so no pit could meet a
  limit at the scale of one block. We measure between block centers, as mining packages do. The
  depth map can therefore step by up to, but less than, one bench more than the angle gives over
  that distance. The excess doesn't add up along a wall.
- **Which direction does a wall have?** We take the side of the pit that it stands on: the north
  wall rises toward the north. A report that gives dip directions is 180 degrees away from that.
- **What lies outside the model?** We take it to be rock that can't be dug, as high as the nearest
  column of the model. Otherwise a pit could end in a vertical wall at the model's edge.
- **Does a wall's limit hold where the wall is in the air?** We say yes: the pit is a shell that
  meets the limits everywhere, and what lies between it and the ground is dug. This only costs
  value where a natural cliff is steeper than the limits and the limits differ by direction.

## Rules that must always hold
1. No wall is steeper than its direction allows, however tall it is, and nothing is undercut.
2. Nothing in the setback or outside the property is dug, not even a corner of a block.
3. No other pit that keeps rules 1 and 2 is worth more.
4. The blocks to dig, the depth map and the total all describe the same pit.
5. A model that can't be read as one grid is refused, and never guessed at.
6. My input files are never overwritten.

## Other rules
