# Reviews

## 2027-01-06, at e8eb5fe
**No bug found.** Here ⇥ is a tab, and · is a space.

### What was tried
- A separate program that adds the package, runs README.md's examples and is released. It also tried
  a measure that uses a port and a cache, one that fails partway through an edit, and a copied
  layout.
- 20,000 random texts of up to 900 lines, with 12 edits each, against a new model in Python. They
  mixed markers, quotes, every alignment, byte-order marks, carriage returns, bad ranges, bad widths
  and four measures, one of which doesn't add up. Cells, padded text, Spans, what was measured and
  which edits failed were all the same.
- By hand: code, tables, prices, emoji, wide and joined characters, empty text, aligning twice, and
  widths, gaps and minimums of 2^32 - 1.
- A million edits in a run of up to a million lines. Scrolling took 0.8 s, and inserting or removing
  at random took about 2 s.

### Gaps for the owner to decide
Each was seen, and follows the rules as they're written, but could hurt a user. The worst are first.

1. **A stray quote lets aligning change a later string on its line, with no warning.** With the
   final marker `//`, and `"` and `'` as quotes:
   - `const SEP: &'static str = "⇥";` becomes `const SEP: &'static str = "·";`.
   - `s.replace(/"/g, "http://x")` becomes `s.replace(/"/g, "http:·//x")`.

   With just `"` as a quote, the same happens in `f('"', "http://x")` and `f(r"C:\", "⇥")`. A marker
   can do it too. With the final marker `#`, `echo $# "a⇥b"` becomes `echo $ # "a·b"`, and with `="`
   padded after, `a="x"` becomes `a="·x"`. A user would expect rule 7 in NOTES.md to cover these.
2. **Indenting tabs can come out uneven within one block.** With a minimum width of 4, take
   `if x:⇥# why`, `⇥y = 1`, an empty line and `⇥z = 2`. `y` gets six spaces and `z` gets four, which
   isn't valid Python. The indent shares a column with the text above it.
3. **One typed space brings back a line's whole tail of padding.** With left, decimal, decimal and a
   gap of 2, `Rent⇥950.00⇥·` above `Salary⇥⇥2,400.00` ends in ten spaces. This is the open question
   in NOTES.md.
4. **A centered first column drifts if its text is aligned again,** as when an editor aligns on each
   save. With center and the marker `|`, `a | x` above `bbbbbbbbb | y` gets four spaces before `a`,
   then six, and then seven. Those spaces are text the next time.
5. **A gap of 0 can join words.** With the marker `as`, even if it needs a space, `select long as c`
   becomes `select longas c`.
6. **An edit with another measure is accepted.** Lay out `é⇥x` by bytes, and insert `é⇥y` by
   characters. They're padded as `é·x` and `é··y`. README.md says that nothing checks this.
7. **Splitting or joining a long run can visit all of it, though nothing moves.** In a million lines
   whose first and last are the widest, inserting or removing a blank line in the middle takes
   23 ms. README.md's limit on typing only names a cell that becomes, or stops being, the widest.
8. **A flag as a marker is slow in a line of flags,** as README.md says. With the marker `🇯🇵`, 10,000
   in a row take 1 s, and 40,000 take 16 s.

The limits that the owner has already accepted are as README.md gives them: a string of several
lines can change, two apostrophes hide a tab between them, and `align` counts color codes.
