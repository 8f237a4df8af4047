# Notes

## Open questions
None.

## Rules that must always hold
1. A region is announced by the first bulletin that brings any of its cells to the threshold, and
   never without one.
2. An announced region stays listed until the alert is ended or canceled, however the estimate
   shrinks or moves. Then the list is empty.
3. When screen space is short, no region takes a line from one that was threatened more recently.
   With `--turn`, that applies only among waiting regions (rule 12).
4. A countdown rounds down to whole seconds, so it never promises time that people don't have.
5. The SIMD estimates agree with the plain formula at every cell, within tolerance.
6. Nobody can take a caption or a map for a real alert: each says that it's a drill. No accepted
   heading has one of README.md's denials, or lacks either 訓練 or the word DRILL.
7. While any region is listed, exactly one caption is up, in either language, and its countdowns are
   right in every millisecond.
8. No folder ever has results of two drills, however a run ends, and even if its folder is renamed or
   removed. A run that exits with 0 has saved all of its own in one folder.
9. The epicenter's cross never hides a pixel within 10 pixels, across and down, of the epicenter,
   and never leaves its panel.
10. A region's name that has one of README.md's invisible characters, or only spaces and variation
    selectors, is refused however the grid's file is ordered or quoted.
11. A refused file or option leaves the `--out` folder as it was.
12. No turn leaves out a waiting region while showing one that isn't waiting, or a waiting one that
    was announced earlier. So once announcements stop, every region is named if the alert lasts long
    enough. A region is waiting from its announcement until it has been in a turn of a second or more.
13. The desk's running order names exactly the regions that the captions show, at every moment.
14. Language never changes a cue's times or regions. Neither it nor `--turn` changes a map or a list.
15. The heading never changes a cue's times or its regions' lines, a map, or the desk's report.
16. Whatever heading is accepted, the captions are valid WebVTT, with one line of heading in each cue.
17. A run never removes or replaces an input, or any file without the name of a finished or
    unfinished result.
18. The program can read no file outside the places that its command line names.

## Other rules
- The staff's coefficients belong to the formula in README.md, which has the usual Japanese form
  (Si and Midorikawa's) and one wave speed.
- No cell is skipped, even one that can't change any output. A cheaper form of the formula at each
  cell is fine while the outputs are the same.
- Estimates are rounded to the nearest hundredth of intensity and the nearest millisecond before
  anything is decided, so 4.496 reaches a threshold of 4.5.
- A region's countdown is to its nearest cell, even if that cell is below the threshold.
- A listed region shows the latest estimate, even a weaker one. It's marked NEW only until the next
  bulletin, and isn't new again if it dips below the threshold and comes back.
- Regions that were announced together are ordered by soonest arrival, then highest intensity, then
  their order in the grid's file.
- A countdown reads "0 s" in its last second, and "arrived" from then on.
- An estimate after an end or a cancellation begins a new alert. An end or a cancellation has no map.
- A caption says for 5 seconds that an alert has ended or is canceled, unless a new alert begins
  first. If no region was listed, there's no caption.
- If no bulletin ends the alert, its caption stays up until 999:00:00, and the command warns.
- A caption has one line of heading, besides the regions that `--lines` allows.
- Without `--turn`, a caption shows the newest regions and counts the rest, so a region may be on the
  desk's list and never be named on screen. A region keeps its line once the shaking has arrived,
  even ahead of one that still has time.
- Whether the shaking has reached a region is judged as a turn begins, by the latest estimate, just
  as its countdown reads "arrived". A later estimate can give it time again.
- A turn has the same regions as the last if only their order differs. An estimate that reorders the
  caption during a turn adds no line to the running order.
- No turn begins at 999:00:00 or later, and an alert that's never ended has no "missed" line.
- A caption in English has the mark 訓練 (drill) too, and one in Japanese has DRILL.
- In a heading, as in a region's name, the spaces that are dropped from its ends include wide spaces,
  tabs and line breaks. Line and paragraph separators and marks that change the text's direction
  count as control characters. A heading that isn't UTF-8 is refused.
- A heading may have the invisible characters that a name may not. They count toward its 40, and a
  denial that has one inside it isn't recognized.
- A pixel that several cells share shows their highest intensity and their earliest arrival.
- All of a drill's maps have the same view, which widens to show epicenters near the grid. One that's
  out of view, or within about 10 pixels of a panel's edge, is only given in the heading. Maps don't
  name regions.
- The captions are saved after the maps, even if a map can't be. Some later maps may be saved too.
- Maps needn't survive a power cut, so they aren't synced to the disk. The captions are.
- A run exits with 3 if its folder is renamed while it waits for another run. If it has begun to
  write, it finishes in the renamed folder.
- An input that's in the `--out` folder under a finished or unfinished result's name is refused, with
  exit code 2, even if it's a link or a pipe. Any other link under such a name is removed, even one
  that an input's path goes through, and what it leads to stays.
- Regions are the same only if their names are spelled alike, apart from spaces around them.
- These are refused before anything is written: a cell given twice or off the Earth, a region's name
  that's empty or has a control character, an origin after its bulletin, and a file with no rows.
