# Notes

## Open questions
None.

## Rules that must always hold
1. A region is announced by the first bulletin that brings any of its cells to the threshold, and
   never without one. It stays listed until the alert is ended or canceled, however the estimate
   shrinks or moves. Then the list is empty.
2. When screen space is short, no region takes a line from one that was threatened more recently.
   With `--turn`, that applies only among waiting regions, and they go before all others. So once
   announcements stop, every region is named if the alert lasts long enough.
3. While any region is listed, exactly one caption is up. In every millisecond, each countdown is
   rounded down to whole seconds, so it never promises time that people don't have.
4. The desk's running order names exactly the regions that the captions show, at every moment.
5. Every cell is estimated, even one that can't change any output, and each SIMD estimate agrees with
   the plain formula within tolerance.
6. Nobody can take a caption or a map for a real alert: each says that it's a drill, and a caption
   has both 訓練 and DRILL in either language. No accepted heading lacks 訓練 or the word DRILL, or
   has one of README.md's denials.
7. Whatever heading is accepted, the captions are valid WebVTT, with one line of heading in each cue.
8. `--language` changes only the captions' words, and `--heading` only an alert cue's first line.
   `--turn` never changes a map or a list.
9. A region's name that has one of README.md's invisible characters, or only spaces and variation
   selectors, is refused however the grid's file is ordered or quoted.
10. The epicenter's cross never hides a pixel within 10 pixels, across and down, of the epicenter,
    and never leaves its panel.
11. No folder ever has results of two drills, however a run ends, and even if its folder is renamed or
    removed. A run that exits with 0 has saved all of its own in one folder.
12. A run never removes or replaces an input, or any file without the name of a finished or
    unfinished result. If it refuses a file or an option, it leaves the `--out` folder as it was.
13. The program can read no file outside the places that its command line names.

## Other rules
**The list**
- Estimates are rounded to the nearest hundredth of intensity and the nearest millisecond before
  anything is decided, so 4.496 reaches a threshold of 4.5.
- A region's countdown is to its nearest cell, even if that cell is below the threshold. It reads
  "0 s" in its last second.
- A region isn't new again if it dips below the threshold and comes back. But an estimate after an
  end or a cancellation begins a new alert.

**The captions and the turns**
- An end or a cancellation gets no caption if no region was listed, as when it follows another.
- If no bulletin ends the alert, its caption stays up until 999:00:00, and the command warns. No turn
  begins at that time or later, and there's no "missed" line.
- Without `--turn`, a region keeps its line once the shaking has arrived, even ahead of one that still
  has time.
- Whether the shaking has reached a region is judged as a turn begins, by the latest estimate, just
  as its countdown reads "arrived". A later estimate can give it time again.
- A turn has the same regions as the last if only their order differs. An estimate that reorders the
  caption during a turn adds no line to the running order.

**Headings and names**
- The spaces that are dropped from the ends of a heading or a region's name include wide spaces, tabs
  and line breaks. Line and paragraph separators and marks that change the text's direction count as
  control characters. A heading that isn't UTF-8 is refused.
- A heading may have the invisible characters that a name may not. They count toward its 40, and a
  denial that has one inside it isn't recognized.

**The maps**
- A pixel that several cells share shows their highest intensity and their earliest arrival.
- All of a drill's maps have the same view, which widens to show epicenters near the grid. One that's
  out of view, or within about 10 pixels of a panel's edge, is only given in the map's title. Maps
  don't name regions.

**The files**
- These are refused as mistakes: a cell that's given twice or is off the Earth, an origin after its
  bulletin, and a file with no rows.
- The captions are saved after the maps, even if a map can't be, and are synced to the disk. Some
  maps after the one that failed may be saved too.
- A run exits with 3 if its folder is renamed while it waits for another run. If it has begun to
  write, it finishes in the renamed folder.
- An input that's in the `--out` folder under a finished or unfinished result's name is refused, with
  exit code 2, even if it's a link or a pipe. Any other link under such a name is removed, even one
  that an input's path goes through, and what it leads to stays.
