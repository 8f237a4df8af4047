# Reviews

## 2027-01-08, at 791772c
One small bug, which loses a file. No wrong list, caption or map was found.

### Bug: the staff's own picture is deleted if it's named by its date
From the project's top, after `stet build`:

    tmp/main demo/config.json demo/grid.csv demo/bulletins.csv --out tmp/drill
    cp tmp/drill/map-003.png tmp/drill/map-20270108.png
    tmp/main demo/config.json demo/grid.csv demo/bulletins.csv --out tmp/drill

- **The right answer:** map-20270108.png is still there. README.md says that only "the maps and
  captions that an earlier run left there" are removed. No run wrote this file, and no real drill has
  20 million bulletins. Other names that a run doesn't write, such as map-1.png, are kept.
- **What it did:** deleted the file without a word, and exited with 0. It deletes map-2026.png too,
  though a long drill could have written that one.

### For the owner to decide
README.md or NOTES.md names each of these but the second. They use demo/config.json.
1. **A heading can deny that it's a drill.** `--heading "これは訓練ではありません NOT A DRILL"` is
   accepted, and begins every alert caption. Rule 6 then rests on the staff (NOTES.md's open question).
2. **A grid that's cut short is taken as whole.** With only the first 425 lines of demo/grid.csv,
   bulletin 3 leaves out 潮見半島 and 青葉湾岸, and gives 朝凪平野 13 s when it has 8 s. A cut inside a
   name makes a new region. A CSV file can't show that it's whole, but the command doesn't say how
   many cells and regions it read either, so staff have nothing to check.
3. **Without `--turn`, a region that still has time may never be named.** Take the cells `2,2,1,near`
   and `2,20,1,far`, the bulletin `5,estimate,0,35.4,136.1,10,8`, an end at 60 s and `--lines 1`. The
   caption has only "near", as "arrived", while "far" has 19 s.

Earlier tickets accepted these, and they're still as README.md says:
- **An arm of the cross can hide a small announced region.** With the cells `0,0,0.01,far`,
  `759,0,0.01,far` and `365,0,3,island`, and `1,estimate,0,19.646,136.68,10,7.2`, the desk announces
  "island" at 5-. The intensity panel has none of that color, and only 7 pixels of the outline.
- **Names that look alike split a region.** 霞が関 in cell 0,0, and again with か and U+3099 in cell
  0,8, is announced twice, at 3 s and 8 s, by `1,estimate,0,35.4,136.1,10,8`. U+034F, U+FFA0 and a
  variation selector do the same, and U+2800 alone makes a blank name.
- **A region named `a / b`** reads as two in the running order.

### What was tried
- About 3,100 generated drills against a new Python version: the lists, the turns, who was missed,
  the first and last millisecond of each alert cue, and the cells' colors in up to three maps each.
  They took in the poles, the date line, an epicenter on a cell, extreme coefficients, shuffled grids,
  bulletins 1 ms apart or at a turn's end, and more than 32 estimates. One differed: a cell's edge fell
  on half a pixel, and the two versions rounded it differently.
- 2,500 grids with one character changed, through the fast reader and the plain one. They agreed.
- Odd files: empty, given twice, CR line endings, repeated columns and keys, stray quotes, byte-order
  marks and unusual numbers. Headings at the limit, and with markup, control characters or bad bytes.
- The benchmark's 6 million cells from a file, a pipe and a link, and on one core, with the same
  results. 5,000 estimates on the demo's grid, and a grid a million columns wide, each took about a
  second.
- Two runs into one folder, a run that's interrupted, a grid overwritten while it's read, a full
  standard output, and links, a pipe, a folder and a Shift JIS name inside `--out`.

## 2027-01-08, at 178ac3c
This review looked where the one above didn't. It found three bugs, all about the `--out` folder, and
no wrong list, caption or map. The commands run from the project's top, after `stet build` and
`python3 bench/make_day.py tmp/day`, and each begins with no tmp/drill.

### Bug 1: two drills are mixed if the folder is put aside during a run
    tmp/main tmp/day/config.json tmp/day/grid.csv tmp/day/bulletins.csv --out tmp/drill >/dev/null &
    until [ -e tmp/drill/map-001.png ]; do :; done; mv tmp/drill tmp/old
    tmp/main demo/config.json demo/grid.csv demo/bulletins.csv --out tmp/drill; wait

- **The right answer:** tmp/drill has one drill's results. That's NOTES.md's rule 8, and README.md
  says that a run waits for another that's writing to the folder.
- **What it did:** in 20 tries of 20, tmp/drill had the demo's maps with the national drill's
  captions, and in 9 some of the national drill's maps too. The demo's run always exited with 0. The
  national one exited with 3 in 16 tries, for a map that it couldn't save, and with 0 in the other 4.
  The runs have to overlap, so this takes a script or a long drill.

### Bug 2: an input can't be read through a link that's in the `--out` folder
    mkdir tmp/drill; ln -s ../../demo/grid.csv tmp/drill/grid.csv
    tmp/main demo/config.json tmp/drill/grid.csv demo/bulletins.csv --out tmp/drill

- **The right answer:** the demo's results, as with any other `--out`, or with a copy in the link's
  place. NOTES.md refuses an input there only under a result's name. Staff would meet this with a
  folder for each drill, a link in it to one large shared grid, and `--out .`.
- **What it did:** exited with 2 and "tmp/drill/grid.csv: access is denied", though the file can be
  read, and told the user to edit package.stet. A link to a folder of inputs does the same.

### Bug 3: an interrupted drill's maps stay in the folder, as hidden files
    timeout -s INT 0.1 tmp/main tmp/day/config.json tmp/day/grid.csv tmp/day/bulletins.csv --out tmp/drill
    tmp/main demo/config.json demo/grid.csv demo/bulletins.csv --out tmp/drill; ls -A tmp/drill

- **The right answer:** only the demo's five maps and its captions. README.md says that the maps an
  earlier run left are removed, and rule 8 holds "however a run ends".
- **What it did:** in about one try of four, files such as `.map-199.png.213caa8a63d00164.saving~`
  were still there. Most were cut short, but one was the national drill's whole map. SIGTERM, SIGHUP
  and SIGKILL do the same. The harm is small, since `*.png` doesn't match them.

### For the owner to decide
These use demo/config.json, and NOTES.md gives the rules behind the first two.
1. **A region can read "arrived" while its only cell in danger still has time.** With the cells
   `2,8,0.6,wide` and `2,14,2.5,wide`, and `9,estimate,0,35.4,136.1,10,6.8`, the caption is
   "NEW wide  5-  arrived". What has arrived is intensity 4, and the 5- is 7 s away. With `--turn`,
   such a region also goes behind those that have time.
2. **A cancellation just after an end is never shown.** With an end at 2 s and a cancellation at 3 s,
   the desk is told of both, but the caption says "the alert has ended" until 7 s.
3. **An outline can hide a small region that isn't announced,** in both panels. With the cells
   `0,0,0.01,far`, `759,0,0.01,far`, `365,0,3,island` and `367,0,1,town`, and
   `1,estimate,0,20.3,136.5,10,7`, "town" has intensity 4 and no pixel. README.md warns only of the
   cross.

### What was tried
- 800 generated drills against a new Python version: the lists, and every pixel of both panels in
  the first and last maps, with the borders, outlines and cross. Each of those PNGs' checksums was
  checked. The grids were ragged, had from many pixels a cell to many cells a pixel, and varied in
  order, quoting and the softness's decimals. 262 were large enough to be read in parts. All agreed.
- The code for processors without AVX-512, by running under valgrind: 32 of those drills and the
  benchmark's gave the same bytes.
- The benchmark's cells as about 2,000 towns and as a region for each square kilometer, with a column
  of geometry that made the file 2.7 GB, with extreme coefficients, and with every cell at a rounding
  tie. 10,000 alerts on the demo's grid. None took over 6 s.
- A grid's pipe, the report's reader and the folder's lock, each stalled for 75 s. Closed standard
  streams, and failures of reading, syncing, locking, renaming and removing.
- `--out` as a link, as `.`, empty, and with odd or Shift JIS names. Mixed line endings, short and
  empty rows, spaces before quotes, columns that differ only in case, and wrong configurations.
