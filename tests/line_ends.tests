// Tests that no padding is left at the end of a line.
import elastic { Alignment, Layout, Options, Span, align }
import random
import ./generators { random_options, random_source }
import ./helpers { byte_count, colon, positions }
import ./plain_split { split_plainly }

// Checks each way to get padded text.
fn check_padded(text: Str, options: Options, lines: [Str]) -> ignorable Layout {
  layout = Layout(text, options, byte_count)
  for at, line in lines { expect layout.padded_line(at) == line }
  expect layout.padded_text() == lines.join("\n")
  expect align(text, options) == lines.join("\n")
  layout
}

test "empty cells at the end of a line aren't padded, but still have an x" {
  text = "Espresso\t5.00\t\nAlmond croissant\t42.00\t*\nGift wrap\t\t"
  layout = check_padded(text, Options { gap: 2 }, [
    "Espresso          5.00",
    "Almond croissant  42.00  *",
    "Gift wrap",
  ])

  expect positions(layout, 2) == [0, 18, 25]
}

test "an empty cell with text further along its line is padded" {
  text = "Payee\tDebit\tCredit\nRent\t950.00\t\nSalary\t\t2,400.00\nCoffee\t3.5\t"
  options = Options { alignments: [:left, :decimal('.'), :decimal('.')], gap: 2 }
  layout = check_padded(text, options, [
    "Payee    Debit    Credit",
    "Rent    950.00",
    "Salary          2,400.00",
    "Coffee    3.5",
  ])

  expect layout.cells(1)[2].x == 24 and layout.cells(3)[2].x == 24
}

test "a line of nothing but tabs comes out empty" {
  layout = check_padded("\ta\n\t\t\n\tb", Options { min_width: 4 }, ["    a", "", "    b"])
  expect positions(layout, 1) == [0, 4, 8]
}

test "a line's last text keeps the spaces before it" {
  check_padded("a\t\nbbbbb\tx", Options { alignments: [:center] }, ["  a", "bbbbb x"])
}

test "an edit's range holds a line in which only an empty cell moved" {
  var layout = Layout("a\t\nbb\tx", Options {}, byte_count)
  expect positions(layout, 0) == [0, 3] and layout.padded_line(0) == "a"
  expect layout.replace(1, 2, ["bbbb\tx"], byte_count) == Span { start: 0, end: 2 }
  expect positions(layout, 0) == [0, 5] and layout.padded_line(0) == "a"
  expect layout.replace(0, 1, ["a\ty"], byte_count) == Span { start: 0, end: 1 }
  expect layout.padded_line(0) == "a    y"
}

test "a line with no text gets no spaces, whatever its alignments" {
  aligned: Alignment = each(:left, :right, :center, :decimal('.'))
  options = Options { alignments: [aligned, aligned, aligned], min_width: 9 }
  mark = each("", "\u{feff}")
  ending = each("", "\r")
  check_padded(mark + "\t".repeat(each(0..5)) + ending, options, [mark + ending])
}

test "the padding that's left off is never built" {
  // It would take four terabytes. The line is in a list so that `--thorough` doesn't damage it,
  // since text after these tabs really would need that much.
  lines: List<Text> = ["a" + "\t".repeat(1000)]
  layout = Layout.from_lines(lines, Options { min_width: 0xffff_ffff }, byte_count)
  expect layout.padded_text() == "a"
}

test "a cell's own spaces are text, even at the end of a line" {
  options = Options { markers: [colon] }
  (line, padded) = each(
    ("a ", "a "),
    ("a \t\t", "a "),
    ("a\tb \r", "a b \r"),
    ("a\t \t", "a  "),
    ("label: x \t", "label: x "),
  )

  check_padded(line, options, [padded])
}

test "a cell is empty by its text, and not by its width" {
  unseen = each("\u{200b}", "\u{feff}", "\r")
  expect align("a\t{unseen}\t") == "a {unseen}"
  expect Layout("a\t\t", Options {}, _ => 5).padded_text() == "a"
}

test "an aligned line ends in a space only if one was typed there as text" (seed: u32) {
  var rng = random.new(seed)
  sources = List.filled_by(50, _ => random_source(edit rng))
  options = random_options(edit rng)
  for at, padded in align(sources.join("\n"), options).split('\n').list() {
    ending = if sources[at].ends_with("\r") { "\r" } else { "" }
    typed = sources[at].trim_suffix(ending).trim_end_chars("\t")
    cells = split_plainly(sources[at], options).cells
    is_text = cells.join("").ends_with(" ")
    expect padded.ends_with(ending)
    expect padded.trim_suffix(ending).ends_with(" ") == (typed.ends_with(" ") and is_text)
  }
}
