// A program that uses the package: a receipt, an editor's comments and a proportional font.
import elastic { Layout, Marker, Options }
import unicode

data Purchase { name: Text, quantity: Int, price: Text }

fn receipt(purchases: [Purchase]) -> Text {
  lines = purchases.map(item => "{item.name}\tx{item.quantity}\t{item.price}")
  elastic.align(lines.join("\n"), Options { alignments: [:left, :right, :decimal('.')], gap: 2 })
}

fn print_receipt() {
  Console.print("A receipt:")
  Console.print(receipt([
    Purchase { name: "Espresso", quantity: 2, price: "5.00" },
    Purchase { name: "抹茶ラテ", quantity: 1, price: "4.80" },
    Purchase { name: "Almond croissant", quantity: 12, price: "42.00" },
  ]))
}

fn type_in_editor() {
  options = Options { markers: [Marker { text: "//", is_final: true }], quotes: ['"'], gap: 2 }
  lines = [`host = "http://a" // where to ask`, "tries = 3 // how often", "", "run() // go"]
  var layout = Layout.from_lines(lines, options, unicode.display_width)
  Console.print("\nAn editor:\n{layout.padded_text()}")

  redraw = layout.replace(1, 2, ["tries = max(3, hosts.size) // how often"], unicode.display_width)
  Console.print("\nAfter typing in line 1, it redraws:")
  for line in redraw.start..redraw.end { Console.print("{line}: {layout.padded_line(line)}") }
}

// A real program would ask its font here.
fn pixels(text: Str) -> Int {
  text.char_list().sum(c => if c is 'i' | 'l' { 3 } else if c is 'm' | 'W' { 12 } else { 7 })
}

fn place_proportional_type() {
  layout = Layout("Will\tviolin\tsolo\nWilma\tdrums\ttutti", Options { gap: 10 }, pixels)
  Console.print("\nProportional type:")
  for line in 0..layout.line_count() {
    Console.print(layout.cells(line).map(cell => "{cell.text} at {cell.x}px").join(", "))
  }
}

fn main() {
  print_receipt()
  type_in_editor()
  place_proportional_type()
}
