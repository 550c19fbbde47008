# Reviews

## 2027-01-06, at e8eb5fe
**No bug found.** Here ⇥ is a tab, and · is a space.

### What was tried
- A separate program that adds the package, runs README.md's examples and is released. It also tried
  a measure that uses a port and a cache, one that fails partway through an edit, and a copied
  layout.
- 20,000 random texts of up to 900 lines, with 12 edits each, against a new model in Python. They
  mixed markers, quotes, every alignment, byte-order marks, carriage returns, bad ranges, bad widths
  and four measures, one of which doesn't add up. Cells, padded text, Spans, what was measured and
  which edits failed were all the same.
- By hand: code, tables, prices, emoji, wide and joined characters, empty text, aligning twice, and
  widths, gaps and minimums of 2^32 - 1.
- A million edits in a run of up to a million lines. Scrolling took 0.8 s, and inserting or removing
  at random took about 2 s.

### Gaps for the owner to decide
Each was seen, and follows the rules as they're written, but could hurt a user. The worst are first.

1. **A stray quote lets aligning change a later string on its line, with no warning.** With the
   final marker `//`, and `"` and `'` as quotes:
   - `const SEP: &'static str = "⇥";` becomes `const SEP: &'static str = "·";`.
   - `s.replace(/"/g, "http://x")` becomes `s.replace(/"/g, "http:·//x")`.

   With just `"` as a quote, the same happens in `f('"', "http://x")` and `f(r"C:\", "⇥")`. A marker
   can do it too. With the final marker `#`, `echo $# "a⇥b"` becomes `echo $ # "a·b"`, and with `="`
   padded after, `a="x"` becomes `a="·x"`. A user would expect rule 7 in NOTES.md to cover these.
2. **Indenting tabs can come out uneven within one block.** With a minimum width of 4, take
   `if x:⇥# why`, `⇥y = 1`, an empty line and `⇥z = 2`. `y` gets six spaces and `z` gets four, which
   isn't valid Python. The indent shares a column with the text above it.
3. **One typed space brings back a line's whole tail of padding.** With left, decimal, decimal and a
   gap of 2, `Rent⇥950.00⇥·` above `Salary⇥⇥2,400.00` ends in ten spaces. This is the open question
   in NOTES.md.
4. **A centered first column drifts if its text is aligned again,** as when an editor aligns on each
   save. With center and the marker `|`, `a | x` above `bbbbbbbbb | y` gets four spaces before `a`,
   then six, and then seven. Those spaces are text the next time.
5. **A gap of 0 can join words.** With the marker `as`, even if it needs a space, `select long as c`
   becomes `select longas c`.
6. **An edit with another measure is accepted.** Lay out `é⇥x` by bytes, and insert `é⇥y` by
   characters. They're padded as `é·x` and `é··y`. README.md says that nothing checks this.
7. **Splitting or joining a long run can visit all of it, though nothing moves.** In a million lines
   whose first and last are the widest, inserting or removing a blank line in the middle takes
   23 ms. README.md's limit on typing only names a cell that becomes, or stops being, the widest.
8. **A flag as a marker is slow in a line of flags,** as README.md says. With the marker `🇯🇵`, 10,000
   in a row take 1 s, and 40,000 take 16 s.

The limits that the owner has already accepted are as README.md gives them: a string of several
lines can change, two apostrophes hide a tab between them, and `align` counts color codes.

## 2027-01-06, at 4df1f97
**No bug found.** This review looked where the one above didn't.

### What was tried
- 3,000 real Python files and 7,480 C headers, aligned at their comments. Only spaces and tabs
  changed, and no padding ended a line. 127 of the Python files parsed differently, all because a
  string of several lines changed, which is an accepted limit.
- 2,040 of those headers, aligned at tabs, matched Go's tabwriter apart from spaces at line ends.
- Widths of 78,000 characters, and of words in nine scripts, against glibc's. Only joined emoji and
  149 rare characters differed. Lines of 200,000 markers in several scripts took under 0.1 s.
- Memory. It didn't grow over ten million lines of scrolling, or 2,000 reloads of a whole text.
- Appending, indenting, double-spacing and removing a million lines, one at a time, took under 3 s
  each, as did keeping a running total. Each layout matched a fresh one.
- 5,000 random edits gave the same answers in JavaScript as in native code, with widths up to
  2^32 - 1. A measure that waits, one that calls `align`, and a table within a table all worked.

### More gaps for the owner to decide
Each was seen, and follows the rules as they're written. The worst are first.

9. **A row whose first cell is empty slips a column to the left,** if its marker is padded before.
   With the marker `|`, take `Payee|Debit|Credit`, `Rent|950.00|` and `||20.00`. The credit comes
   out under Debit, by the rule that keeps a comment's indentation. Padding after the marker puts it
   under Credit.

       Payee |Debit  |Credit
       Rent  |950.00 |
       |     |20.00

10. **A marker can change what code means, outside any string.** With `Marker { text: "=" }`,
    `a == b` becomes `a = = b`, and `x += 1` becomes `x + = 1`. `needs_space` stops those, but it's
    off by default. Even with it, the marker `#` turns the shell's `echo a\··# c` into
    `echo a\·# c`, which prints its comment.
11. **Aligning twice can differ from aligning once, even with every column left.** With the marker
    `//`, `a⇥// x` above `longer // y` becomes `a·// x`, and the next time `a······// x`. With `//`
    and `/*`, 997 of the 7,480 headers changed again, so a check that a file is already aligned would
    reject them. All of those had tabs, and none changed a third time.
12. **An empty value after a marker leaves a space at the end of its line.** With `:` padded after,
    `Note:·` stays as it is. NOTES.md's open question keeps that space as text, but it's on the
    marker's padded side, where spaces are otherwise padding. So it could go with rule 1 kept.
13. **Some ordinary amounts get the wrong anchor.** In a decimal column, `Rs.700` lines up its 700
    with the 25 of `Rs.7.25`. `120 m2` is anchored after its last 2, so it misses `120 kg`.
14. **Gap 7 adds up in an ordinary bill.** Put a wide heading above a wide total, and add each item
    between them as an editor would, by inserting an empty line and then filling it. 10,000 items
    take 3 s, and 40,000 take 49 s.
