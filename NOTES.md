# Notes

## Open questions
None.

## Rules that must always hold
1. Whatever the alignments, only padding changes. My cells and markers come through intact and in
   order.
2. A column is as wide as the widest cell in its run of adjacent lines, plus the gap, or else the
   minimum width. A decimal one also fits its run's greatest lead, its greatest tail and the gap.
3. After any edits, my layout is the one that I'd get by aligning the whole text afresh.
4. An edit measures only the new text, and revisits only the runs that it touches.
5. An edit's range holds every line that it moved, and reaches no further than that needs.
6. An edit that fails changes nothing.
7. A string that opens and closes on one line comes through byte for byte, in one cell, even after a
   quote that isn't closed, or if it opens inside a marker that isn't final. But a stray quote that
   pairs with a later one can still let a string change.
8. Aligning a text or removing lines never panics, short of running out of memory.
9. Throughout a run, right cells end at one x, and decimal cells have their anchors at one x.
10. No cell starts before its column, or comes within the gap of the next.
11. Aligning leaves no spaces at the end of a line, except for a cell's own, which rule 1 keeps.
    Those directly after a marker that counts, and is padded after, are never a cell's own.
12. Leaving those spaces off moves nothing that I can see: each cell with text is padded to its x.
13. Splitting a line takes time in proportion to its length, unless a marker is itself a flag or a
    part of a joined character.

## Other rules
- Lines that are split at different markers share no column. So the comments of `a = 1 // x` and
  `f() // y` don't line up if `=` is a marker too, and nor do a comment after a tab and one after
  spaces.
- Tabs outside closed strings are padding, and so are the spaces on a marker's padded side. Other
  whitespace is text, so a comment that's indented with no-break spaces is taken for a trailing one.
- Any other spaces that end a cell are its text, and stay. A cell of just spaces is still padded to
  its x.
- `align` doesn't skip a terminal's color codes, whose letters and digits count toward a cell's
  width. A Layout can be given a measure that skips them.
- Each edit is passed its measure, so that it can use ports. A different one gives wrong positions
  with no warning.
- A marker that's padded before doesn't split the line if its cell has only spaces before it. So a
  comment on a line of its own keeps its indentation.
- A marker that's padded after makes no split of its own if a tab follows it, even after spaces. Its
  cell ends at that tab, and so shares a column with others that do.
- A marker doesn't count if its padded side is inside a character as a person sees it. So `➡` that's
  padded after doesn't match the emoji `➡️`, which you can list as a marker of its own.
- A tab splits a line even after a final marker, and one that ends a line makes an empty last cell.
- In a string, a backslash escapes the next character.
- A quote opens a string even if a marker begins with it, so that marker never counts.
- No marker counts inside another that does, even after a string that opens and closes in it.
- If two markers have the same text and both apply, the first one listed is used. They're still
  different markers, so a split at one doesn't let the other split at the end of the line.
- A text is split into lines at line feeds, so one that ends with a line feed has an empty last
  line.
- A byte-order mark at the start of a line stays in its first cell, but doesn't count as text there.
  It's measured with that cell, and in padded text it comes before any spaces.
- A carriage return at the end of a line is kept in padded text, but isn't part of any cell.
- A line's last cell is measured and in a column, unless that column is left or the line isn't
  split.
- The end of a line matches the lines on both sides of it. So a last cell joins a column that ends
  at a tab above it, and at a marker below it, into one run.
- A carriage return anywhere else is text. If only tabs follow it, then it ends the padded line,
  where it looks like part of the line ending.
- A cell is empty if it has no text, whatever its width. So text that's 0 wide is padded to its x.
- A decimal cell with an anchor is measured twice: whole, and then up to its anchor. A bad width for
  its lead fails the call, even one that's more than the whole width.
