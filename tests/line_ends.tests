// Tests that a line keeps its ending, and that no padding is left at its end.
import elastic { Alignment, Layout, Options, Span, align }
import unicode
import ./helpers { byte_count, check_padded, positions }

test "line endings, and text without tabs, come through as they are" {
  text = each("", "\n", "a  b \n\n", "a\r\nb\r\n", "a\rb")
  expect align(text) == text
}

test "a carriage return is kept, but isn't in a cell" {
  layout = Layout("a\tb\r\nccc\t\r\n", Options {}, unicode.display_width)
  expect layout.padded_text() == "a   b\r\nccc\r\n"
  expect layout.line_count() == 3 and layout.source(0) == "a\tb\r"
  expect layout.cells(1).map(cell => cell.text) == ["ccc", ""]
}

test "empty cells at the end of a line aren't padded, but still have an x" {
  text = "Espresso\t5.00\t\nAlmond croissant\t42.00\t*\nGift wrap\t\t"
  layout = check_padded(text, Options { gap: 2 }, [
    "Espresso          5.00",
    "Almond croissant  42.00  *",
    "Gift wrap",
  ])

  expect positions(layout, 2) == [0, 18, 25]
}

test "an empty cell with text further along its line is padded" {
  text = "Payee\tDebit\tCredit\nRent\t950.00\t\nSalary\t\t2,400.00\nCoffee\t3.5\t"
  options = Options { alignments: [:left, :decimal('.'), :decimal('.')], gap: 2 }
  layout = check_padded(text, options, [
    "Payee    Debit    Credit",
    "Rent    950.00",
    "Salary          2,400.00",
    "Coffee    3.5",
  ])

  expect layout.cells(1)[2].x == 24 and layout.cells(3)[2].x == 24
}

test "a line of nothing but tabs comes out empty" {
  layout = check_padded("\ta\n\t\t\n\tb", Options { min_width: 4 }, ["    a", "", "    b"])
  expect positions(layout, 1) == [0, 4, 8]
}

test "a line's last text keeps the spaces before it" {
  check_padded("a\t\nbbbbb\tx", Options { alignments: [:center] }, ["  a", "bbbbb x"])
}

test "an edit's range holds a line in which only an empty cell moved" {
  var layout = Layout("a\t\nbb\tx", Options {}, byte_count)
  expect positions(layout, 0) == [0, 3] and layout.padded_line(0) == "a"
  expect layout.replace(1, 2, ["bbbb\tx"], byte_count) == Span { start: 0, end: 2 }
  expect positions(layout, 0) == [0, 5] and layout.padded_line(0) == "a"
  expect layout.replace(0, 1, ["a\ty"], byte_count) == Span { start: 0, end: 1 }
  expect layout.padded_line(0) == "a    y"
}

test "no spaces come before an empty last cell, or after any last cell" {
  expect align("a\t\nb\t100", Options { alignments: [:left, :right] }) == "a\nb 100"
  expect align("a\t1\nb\t100", Options { alignments: [:left, :center] }) == "a  1\nb 100"
}

test "a line with no text gets no spaces, whatever its alignments" {
  aligned: Alignment = each(:left, :right, :center, :decimal('.'))
  options = Options { alignments: [aligned, aligned, aligned], min_width: 9 }
  mark = each("", "\u{feff}")
  ending = each("", "\r")
  check_padded(mark + "\t".repeat(each(0..5)) + ending, options, [mark + ending])
}

test "the padding that's left off is never built" {
  // It would take four terabytes. The line is in a list so that `--thorough` doesn't damage it,
  // since text after these tabs really would need that much.
  lines: List<Text> = ["a" + "\t".repeat(1000)]
  layout = Layout.from_lines(lines, Options { min_width: 0xffff_ffff }, byte_count)
  expect layout.padded_text() == "a"
}

test "a cell is empty by its text, and not by its width" {
  unseen = each("\u{200b}", "\u{feff}", "\r")
  expect align("a\t{unseen}\t") == "a {unseen}"
  expect Layout("a\t\t", Options {}, _ => 5).padded_text() == "a"
}
