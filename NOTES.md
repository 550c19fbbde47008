# Notes

## Rules that must always hold
1. Only padding changes. My cells and markers come through intact and in order.
2. A column is as wide as the widest cell in its run of adjacent lines, plus the gap, or else the
   minimum width. A decimal one also fits its run's greatest lead, its greatest tail and the gap.
3. No cell starts before its column, or comes within the gap of the next. Throughout a run, right
   cells end at one x, and decimal cells have their anchors at one x.
4. Each cell with text is padded to its x, and aligning leaves no spaces at the end of a line but a
   cell's own. Those directly after a marker that counts, and is padded after, are never its own.
5. A string that opens and closes on one line comes through byte for byte, in one cell, even after a
   quote that isn't closed, or if it opens inside a marker that isn't final. README.md's limits on
   strings are the exceptions.
6. After any edits, my layout is the one that I'd get by aligning the whole text afresh.
7. An edit measures only the new text, and revisits only the runs that it touches.
8. An edit's range holds every line that it moved, and reaches no further than that needs.
9. An edit that fails changes nothing.
10. Aligning a text or removing lines never panics, short of running out of memory.
11. Splitting a line takes time in proportion to its length, unless a marker is itself a flag or a
    part of a joined character.

## Other rules
- A text is split into lines at line feeds, so one that ends with a line feed has an empty last
  line. Likewise a tab that ends a line makes an empty last cell.
- A carriage return at the end of a line is in no cell, and anywhere else it's text. If only tabs
  follow it, then it ends the padded line, where it looks like part of the line ending.
- A byte-order mark at the start of a line is in its first cell, and is measured with it, but
  doesn't count as text there.
- Whitespace other than spaces and tabs is text, so a comment that's indented with no-break spaces
  is taken for a trailing one.
- A cell is empty if it has no text, whatever its width. So text that's 0 wide is padded to its x.
- A marker that's padded after makes no split of its own if a tab follows it, even after spaces. Its
  cell ends at that tab, and so shares a column with others that do.
- A marker doesn't count if its padded side is inside a character as a person sees it. So `➡` that's
  padded after doesn't match the emoji `➡️`, which you can list as a marker of its own.
- A quote opens a string even if a marker begins with it, so that marker never counts.
- No marker counts inside another that does, even after a string that opens and closes in it.
- If two markers have the same text and both apply, the first one listed is used. They're still
  different markers, so their cells share no column, and a split at one doesn't let the other split
  at the end of the line.
- A last cell joins a column that ends at a tab above it, and at a marker below it, into one run.
- A bad width for a decimal cell's lead fails the call, even one that's more than the whole width.
