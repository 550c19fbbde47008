# Notes

## Open questions
- SPEC.md doesn't say whether lines that are split at different markers "share that column". Here
  they don't: two adjacent lines share a column only if it, and each column to its left, ends at the
  same marker (or at a tab) in both. Otherwise one line's `=` would line up with the next one's `//`.
- SPEC.md doesn't say whether whitespace that's already in the text is padding. Here a tab is, and
  so are the spaces on a marker's padded side. Otherwise aligned text could never get narrower.

## Rules that must always hold
1. Only padding changes. My cells and markers come through intact and in order.
2. A column is as wide as the widest cell in its run of adjacent lines, plus the gap, or else the
   minimum width. So cells line up, and never overlap.
3. After any edits, my layout is the one that I'd get by aligning the whole text afresh.
4. An edit measures only the new text, and revisits only the runs that it touches.
5. I'm told of every line that an edit moved, and of no other old line.
6. An edit that fails changes nothing.
