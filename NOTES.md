# Notes

## Open questions
SPEC.md is a short brief, so these are guesses that the owner should confirm.
- **Which formula do the staff's coefficients belong to?** It's taken to have the usual Japanese
  form (Si and Midorikawa's), giving an intensity on the JMA scale, with one wave speed.
- **Should a caption take turns among regions that don't fit?** It doesn't. It shows the newest
  and counts the rest, so a region may be on the desk's list and never be named on screen.
- **Should captions be in Japanese?** Region names are shown as given, and the few other words
  are English, apart from the mark 訓練 (drill).

## Rules that must always hold
1. A region is announced by the first bulletin that brings any of its cells to the threshold, and
   never without one.
2. An announced region stays listed until the alert is ended or canceled, however the estimate
   shrinks or moves. Then the list is empty.
3. When screen space is short, no region takes a line from one that was threatened more recently.
4. A countdown rounds down to whole seconds, so it never promises time that people don't have.
5. The SIMD estimates agree with the plain formula at every cell, within tolerance.
6. Nobody can take a caption or a map for a real alert: each says that it's a drill.
