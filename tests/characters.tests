// Tests with the characters that a person sees, many of which are several code points.
import elastic { Layout, Marker, Options, align }
import random
import unicode
import ./generators { random_alignments }

test "wide and combining characters are aligned as a terminal shows them" {
  expect align("日本\t1\ne\u{301}\t2") == "日本 1\ne\u{301}    2"
}

test "a marker isn't padded away from the rest of its character" {
  (character, marker) = each(
    ("=\u{338}", Marker { text: "=", padding: :after }),  // This is ≠, as NFD spells it.
    ("➡\u{fe0f}", Marker { text: "➡", padding: :after }),
    ("🚶\u{200d}➡\u{fe0f}", Marker { text: "➡" }),
  )

  text = "a {character} b"
  expect align(text, Options { markers: [marker] }) == text
}

// Many of these join their neighbors: a stroke, an accent, the parts of a keycap, of a joined emoji
// and of a flag, a skin tone, two Hangul jamo, and an Arabic sign that joins what follows it.
const joining = "\u{338}\u{301}\u{fe0f}\u{20e3}\u{200d}🇯🇵🏽\u{1112}\u{1161}\u{600}"
const parts: List<Char> = "=#e1.日➡🚶{joining}".char_list()

fn random_part(edit rng: random.Rng) -> Text { "{parts[rng.below(parts.size)]}" }

fn options_with_joining_markers(edit rng: random.Rng) -> Options {
  markers = List.filled_by(rng.below(5), _ => Marker {
    text: random_part(edit rng),
    padding: if rng.below(2) == 0 { :before } else { :after },
    needs_space: rng.below(4) == 0,
  })

  Options {
    markers,
    gap: 1 + rng.below(2),
    alignments: if rng.below(2) == 0 { [] } else { random_alignments(edit rng) },
  }
}

fn random_text(edit rng: random.Rng) -> Text {
  var text = ""
  for _ in 0..rng.below(30) {
    text.add(random_part(edit rng))
    if rng.below(4) == 0 { text.push_char([' ', '\t', '\n'][rng.below(3)]) }
  }

  text
}

fn characters(text: Str) -> List<Text> {
  var found = List<Text>()
  for word in text.words() {
    for character in unicode.graphemes(word) { found.push(character) }
  }

  found
}

test "a reader sees the same characters after aligning" (seed: u32) {
  var rng = random.new(seed)
  for _ in 0..20 {
    text = random_text(edit rng)
    expect characters(align(text, options_with_joining_markers(edit rng))) == characters(text)
  }
}

test "a terminal shows each cell of a padded line at its x" (seed: u32) {
  var rng = random.new(seed)
  for _ in 0..20 {
    layout =
      Layout(random_text(edit rng), options_with_joining_markers(edit rng), unicode.display_width)
    for line in 0..layout.line_count() {
      var drawn = ""
      for cell in layout.cells(line) {
        spaces = " ".repeat(cell.x - unicode.display_width(drawn))
        if not cell.text.is_empty() { drawn.add(spaces + cell.text) }
      }

      expect layout.padded_line(line) == drawn
    }
  }
}
