# Reviews

## 2027-01-07, at 56dc822

I found three bugs. None gives a wrong pit.

### What I tried
- 24,000 random deposits: narrow ones, up to 300 levels, cliffs, holes, up to eight slope limits from
  2 to 90 degrees, and values at the limit of 4e14. None panicked or took over 3 s.
- 400 new seeds of `test/reference.py`, and 2,000 slanted boundaries, some with a hole, against its
  exact setback. All matched.
- 195 models with quotes, CRLF, line breaks in cells, exponents and air rows, each against its plain
  twin. All matched. Odd numbers, headers, slopes and boundaries by hand.
- About 60 paths for `--out`, `--map-file` and the inputs, with links, a pipe and odd names. Two runs
  into one folder. I couldn't try write-protected files, since I ran as root.
- The four deposits of `bench/`, at 15 to 70 degrees, with and without their boundary.

### Bugs, worst first
**1. The thin seam takes minutes without a boundary.**

    python3 bench/make_load.py load seam
    pit load/seam.csv --block-size 10 --slopes 25 --out results

This should take seconds. The spec asks for large models to be fast, and README.md gives 0.6 s for
this deposit. It has 60 levels, 300 by 300 columns and one slope, so it's none of the slow cases that
README.md names, and it's slower than their "twenty times". It took about two minutes, on one core,
and printed nothing meanwhile. On four cores:

| `--slopes` | No boundary | `--boundary load/property.csv --setback 50` |
|-|-|-|
| `N=38,E=45,S=50,W=42` | 2.5 s | 0.6 s, by README.md |
| 45 | 19 s | 1.1 s |
| 40 | 20 s | 0.7 s |
| 30 | 37 s | |
| 25 (nothing pays) | 108 s and 134 s, in two runs | 0.2 s, or 0.5 s with a setback of 0 |
| 15 (nothing pays) | 320 s | |

With the same deposit as revenue and costs, `--slopes 25 --factors 0.5:2:0.1` took 400 s, beside other
work. Nine of those 16 pits pay. The revenue was 12,000 × grade × density, the processing 5,000 ×
density, and the mining that of `bench/make_load.py`.

**2. A good input that's reached by a link is refused with `--out .`**

    mkdir data job; printf 'x,y,z,value\n0,0,0,5\n' > data/model.csv
    cd job; ln -s ../data/model.csv model.csv
    pit model.csv --block-size 10 --slopes 45 --out .

It should dig one block, worth 5, as it does with `--out o`. The file is readable, no result would
overwrite it, and no page rules this out. It exits with 1, for a bad input file, and prints
`pit: model.csv: access is denied`, after advice to edit package.stet. The same goes for a model or a
boundary in a linked folder, such as `data/model.csv` where `data` leads to a shared disk.

**3. An `--out` that ends in `/.` is refused.** With any good model, `--out results/.` should write to
`results`, as `results/` and `results/./` do. It exits with 3, though the folder is there, and prints
`can't write the results: (an invalid path, such as one with a name that's empty, …`. So does
`--out "$PWD/."`.

### For the owner to decide
I tried each of these, and none gives a warning unless it says so. All but the last are in README.md
or NOTES.md.
- **Two parcels that aren't closed can become one, and the ground between them is dug.** The corners
  `100,0 0,0 0,100 100,100 200,100 300,100 300,0 200,0` are two squares, 100 apart. On one level of
  10 m blocks of ore, 300 are dug. With each square closed, 200 are. Should every line have to close?
- **A column that `--air` says is all air is taken for rock.** Take 3 by 3 by 2 blocks of 10 m, all
  air but the middle two, which are worth 100 each. At 45 degrees the total is 100, though nothing
  stands over the other block. This can cost ore beside a valley that's below the model's base.
- **Ore can stay put though its cone has no rock.** Take one level of 13 by 13 blocks of 10 m, worth -1
  but for 100 in the middle. Add five blocks of -1,000 on the column 30 m south of it. With
  `--slopes N=60,E=30,S=60,W=30` the pit is empty, though that tower is outside the ore's cone. The
  spec asks for the most valuable pit. Should walls have to stand in the air?
- **The map doesn't go "wherever I say".** With `--out .` and a linked `maps` folder,
  `--map-file maps/final.asc` exits with 3. So does `new/../z.asc`, and a link into a missing folder.
- **A plain run deletes any `pits.csv` or `shells.csv` in `--out`,** even one that it didn't write.
- **A model that's cut short is planned if its last row still reads.** With a last row of `0,0,10,-10`
  for `0,0,10,-100`, over a block worth 50, the total is 40 and not 0. Should a last line with no line
  feed get a note?

## 2027-01-07, at 54a023e

This review looked where the one above didn't. I found two more bugs, and neither gives a wrong pit.
The code hasn't changed, so those above are still open.

### What I tried
- 300 files of 5,000 to 35,000 rows, with `--economics`, up to 19 factors, tonnes, air and a map, in
  odd orders and number forms. Their walls were vertical, so that a separate planner could work in
  exact decimals. `pits.csv`, `shells.csv` and the map's rows all matched.
- About 80 timings of other large models: veins, pipes, flat seams, hills, nuggets, two deposits in one
  file, thin benches, a million levels, and slopes that change by sector. None panicked.
- Boundaries of up to 200,000 corners, 10,000 parcels or 2,300 holes, and ones that are cut short.
- About 100 more names for the map and `--out`, bad map options, a result as standard input, and a model
  that's replaced while it's read. I too ran as root, so write-protected files are still untried.

### Bugs, worst first
**1. A model of 255 levels takes minutes where 254 take a second.** This is a small ore body on a valley
floor, with a mountain in a far corner: ten million blocks, in 5 m benches.

    import sys
    print("x,y,z,value")
    for i in range(400):
        for j in range(400):
            for k in range(max(40, int(sys.argv[1]) - 2 * (i + j) // 3)):
                ore = (i - 250) ** 2 + (j - 250) ** 2 + 4 * (k - 18) ** 2 < 1200
                print(10 * i, 10 * j, 5 * k, 5 if ore else -1, sep=",")

Save that as valley.py, and then:

    python3 valley.py 255 > model.csv
    pit model.csv --block-size 10,10,5 --slopes N=38,E=45,S=50,W=42 --out results

One more bench on the mountain doesn't change the pit, so this should take seconds. The spec asks for
large models to be fast. README.md does name more than 254 levels as slow, but by "about twenty times",
and it's up to 130 times. Nothing is printed meanwhile. On four cores:

| `--slopes` | 254 levels, 420 MB | 255 levels, 2 GB |
|-|-|-|
| 45 | 1.0 s | 41 s |
| `N=38,E=45,S=50,W=42` | 1.4 s | 187 s |
| 35 | 1.6 s | 210 s |

Two deposits in one file do the same. Each had 150 by 150 by 40 blocks of 10 m, and the second was 5 km
east and 5 km north of the first. At 45 degrees, they took 2.5 s with the second 2,140 m higher, and
297 s and 4.4 GB with it 2,150 m higher.

**2. A result that's a link out of `--out` stops every run.** With any good model:

    mkdir results gis; echo old > gis/d.asc; ln -s ../gis/d.asc results/depth.asc
    pit model.csv --block-size 10 --slopes 45 --out results

It should write the results. The folder can be written, the link isn't to an input, and NOTES.md only
rules out such a link for `--map-file`. It exits with 3, and prints `can't write the results:
results/depth.asc: access is denied`, after advice to edit package.stet. It's like bug 2 above.

### For the owner to decide
I tried each of these, and none gives a warning unless it says so. The corners are on one level of 30
by 10 blocks of ore, of 10 m, with a setback of 0.
- **A boundary that's cut short can have ground outside it dug.** The closed line `100,100 0,100 0,0
  300,0 300,50 100,50 100,100` gives 200 blocks. Without its last two rows, it gives 240.
- **A missing closing row is refused in the last of two parcels, but not in the first.** The corners
  `100,0 0,0 0,100 100,100` and then the closed `200,100 300,100 300,0 200,0 200,100` give 245 blocks,
  45 of them between the parcels. The other order is refused. Both of these follow README.md, and both
  would be refused if every line had to close, as the review above asks.
- **A model that's overwritten in place while it's read gives a mix of both.** With 2,250,000 blocks
  worth 1, rewritten as 2 without shortening the file, one total was 3,566,767. A rename was safe, and
  `cp` was either safe or refused as "busy". Should a file that changed be refused?
- **A slice that's missing from the model is taken for rock that can't be dug.** Take 3 by 3 by 2 blocks
  of 10 m, worth -1 but for 100 in the lower middle. At 45 degrees the total is 95. With the east slice
  at x = 30 and not 20, it's 0, which reads as "nothing pays". Should a skipped place get a note?
- **Air that's spelled two ways is partly read as rock.** With `--air density=0`, rows with `0.0` are
  dug and counted. There's only a note if no row at all matches.
- **Two parcels that share a slanted side can be refused for rounding.** `0,0 100,0 130,100 0,100 0,0`
  and `100,0 300,0 300,66.667 120,66.667 100,0` are refused as overlapping, by a tenth of a millimeter.
  Is a millionth enough for surveys that are written to the millimeter?
- **A rerun resets the five results' permissions.** After `chmod 600`, they come back as 644, so others
  can read them. The map in `--map-file` keeps its mode.
- **A very detailed boundary is slow with a wide setback.** On the pods of `bench/`, 200,000 corners took
  3 s at a setback of 50, and 82 s at 500. With 12,000 corners it was 5 s. Are yours ever that detailed?
