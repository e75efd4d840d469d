# Reviews

## 2027-01-07, at 56dc822

I found three bugs. None gives a wrong pit.

### What I tried
- 24,000 random deposits: narrow ones, up to 300 levels, cliffs, holes, up to eight slope limits from
  2 to 90 degrees, and values at the limit of 4e14. None panicked or took over 3 s.
- 400 new seeds of `test/reference.py`, and 2,000 slanted boundaries, some with a hole, against its
  exact setback. All matched.
- 195 models with quotes, CRLF, line breaks in cells, exponents and air rows, each against its plain
  twin. All matched. Odd numbers, headers, slopes and boundaries by hand.
- About 60 paths for `--out`, `--map-file` and the inputs, with links, a pipe and odd names. Two runs
  into one folder. I couldn't try write-protected files, since I ran as root.
- The four deposits of `bench/`, at 15 to 70 degrees, with and without their boundary.

### Bugs, worst first
**1. The thin seam takes minutes without a boundary.**

    python3 bench/make_load.py load seam
    pit load/seam.csv --block-size 10 --slopes 25 --out results

This should take seconds. The spec asks for large models to be fast, and README.md gives 0.6 s for
this deposit. It has 60 levels, 300 by 300 columns and one slope, so it's none of the slow cases that
README.md names, and it's slower than their "twenty times". It took about two minutes, on one core,
and printed nothing meanwhile. On four cores:

| `--slopes` | No boundary | `--boundary load/property.csv --setback 50` |
|-|-|-|
| `N=38,E=45,S=50,W=42` | 2.5 s | 0.6 s, by README.md |
| 45 | 19 s | 1.1 s |
| 40 | 20 s | 0.7 s |
| 30 | 37 s | |
| 25 (nothing pays) | 108 s and 134 s, in two runs | 0.2 s, or 0.5 s with a setback of 0 |
| 15 (nothing pays) | 320 s | |

With the same deposit as revenue and costs, `--slopes 25 --factors 0.5:2:0.1` took 400 s, beside other
work. Nine of those 16 pits pay. The revenue was 12,000 × grade × density, the processing 5,000 ×
density, and the mining that of `bench/make_load.py`.

**2. A good input that's reached by a link is refused with `--out .`**

    mkdir data job; printf 'x,y,z,value\n0,0,0,5\n' > data/model.csv
    cd job; ln -s ../data/model.csv model.csv
    pit model.csv --block-size 10 --slopes 45 --out .

It should dig one block, worth 5, as it does with `--out o`. The file is readable, no result would
overwrite it, and no page rules this out. It exits with 1, for a bad input file, and prints
`pit: model.csv: access is denied`, after advice to edit package.stet. The same goes for a model or a
boundary in a linked folder, such as `data/model.csv` where `data` leads to a shared disk.

**3. An `--out` that ends in `/.` is refused.** With any good model, `--out results/.` should write to
`results`, as `results/` and `results/./` do. It exits with 3, though the folder is there, and prints
`can't write the results: (an invalid path, such as one with a name that's empty, …`. So does
`--out "$PWD/."`.

### For the owner to decide
I tried each of these, and none gives a warning unless it says so. All but the last are in README.md
or NOTES.md.
- **Two parcels that aren't closed can become one, and the ground between them is dug.** The corners
  `100,0 0,0 0,100 100,100 200,100 300,100 300,0 200,0` are two squares, 100 apart. On one level of
  10 m blocks of ore, 300 are dug. With each square closed, 200 are. Should every line have to close?
- **A column that `--air` says is all air is taken for rock.** Take 3 by 3 by 2 blocks of 10 m, all
  air but the middle two, which are worth 100 each. At 45 degrees the total is 100, though nothing
  stands over the other block. This can cost ore beside a valley that's below the model's base.
- **Ore can stay put though its cone has no rock.** Take one level of 13 by 13 blocks of 10 m, worth -1
  but for 100 in the middle. Add five blocks of -1,000 on the column 30 m south of it. With
  `--slopes N=60,E=30,S=60,W=30` the pit is empty, though that tower is outside the ore's cone. The
  spec asks for the most valuable pit. Should walls have to stand in the air?
- **The map doesn't go "wherever I say".** With `--out .` and a linked `maps` folder,
  `--map-file maps/final.asc` exits with 3. So does `new/../z.asc`, and a link into a missing folder.
- **A plain run deletes any `pits.csv` or `shells.csv` in `--out`,** even one that it didn't write.
- **A model that's cut short is planned if its last row still reads.** With a last row of `0,0,10,-10`
  for `0,0,10,-100`, over a block worth 50, the total is 40 and not 0. Should a last line with no line
  feed get a note?
