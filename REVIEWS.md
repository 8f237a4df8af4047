# Reviews

## 2027-01-08, at 791772c
One small bug, which loses a file. No wrong list, caption or map was found.

### Bug: the staff's own picture is deleted if it's named by its date
From the project's top, after `stet build`:

    tmp/main demo/config.json demo/grid.csv demo/bulletins.csv --out tmp/drill
    cp tmp/drill/map-003.png tmp/drill/map-20270108.png
    tmp/main demo/config.json demo/grid.csv demo/bulletins.csv --out tmp/drill

- **The right answer:** map-20270108.png is still there. README.md says that only "the maps and
  captions that an earlier run left there" are removed. No run wrote this file, and no real drill has
  20 million bulletins. Other names that a run doesn't write, such as map-1.png, are kept.
- **What it did:** deleted the file without a word, and exited with 0. It deletes map-2026.png too,
  though a long drill could have written that one.

### For the owner to decide
README.md or NOTES.md names each of these but the second. They use demo/config.json.
1. **A heading can deny that it's a drill.** `--heading "これは訓練ではありません NOT A DRILL"` is
   accepted, and begins every alert caption. Rule 6 then rests on the staff (NOTES.md's open question).
2. **A grid that's cut short is taken as whole.** With only the first 425 lines of demo/grid.csv,
   bulletin 3 leaves out 潮見半島 and 青葉湾岸, and gives 朝凪平野 13 s when it has 8 s. A cut inside a
   name makes a new region. A CSV file can't show that it's whole, but the command doesn't say how
   many cells and regions it read either, so staff have nothing to check.
3. **Without `--turn`, a region that still has time may never be named.** Take the cells `2,2,1,near`
   and `2,20,1,far`, the bulletin `5,estimate,0,35.4,136.1,10,8`, an end at 60 s and `--lines 1`. The
   caption has only "near", as "arrived", while "far" has 19 s.

Earlier tickets accepted these, and they're still as README.md says:
- **An arm of the cross can hide a small announced region.** With the cells `0,0,0.01,far`,
  `759,0,0.01,far` and `365,0,3,island`, and `1,estimate,0,19.646,136.68,10,7.2`, the desk announces
  "island" at 5-. The intensity panel has none of that color, and only 7 pixels of the outline.
- **Names that look alike split a region.** 霞が関 in cell 0,0, and again with か and U+3099 in cell
  0,8, is announced twice, at 3 s and 8 s, by `1,estimate,0,35.4,136.1,10,8`. U+034F, U+FFA0 and a
  variation selector do the same, and U+2800 alone makes a blank name.
- **A region named `a / b`** reads as two in the running order.

### What was tried
- About 3,100 generated drills against a new Python version: the lists, the turns, who was missed,
  the first and last millisecond of each alert cue, and the cells' colors in up to three maps each.
  They took in the poles, the date line, an epicenter on a cell, extreme coefficients, shuffled grids,
  bulletins 1 ms apart or at a turn's end, and more than 32 estimates. One differed: a cell's edge fell
  on half a pixel, and the two versions rounded it differently.
- 2,500 grids with one character changed, through the fast reader and the plain one. They agreed.
- Odd files: empty, given twice, CR line endings, repeated columns and keys, stray quotes, byte-order
  marks and unusual numbers. Headings at the limit, and with markup, control characters or bad bytes.
- The benchmark's 6 million cells from a file, a pipe and a link, and on one core, with the same
  results. 5,000 estimates on the demo's grid, and a grid a million columns wide, each took about a
  second.
- Two runs into one folder, a run that's interrupted, a grid overwritten while it's read, a full
  standard output, and links, a pipe, a folder and a Shift JIS name inside `--out`.
