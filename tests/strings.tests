// Tests that strings come through. The lines are built from their parts, so it's known where the
// strings are without splitting anything.
import elastic { Layout, Marker, Options, align }
import random

const options = Options {
  markers: [
    Marker { text: "=" },
    Marker { text: ":", padding: :after },
    Marker { text: "//", is_final: true },
  ],
  quotes: ['"', '\''],
}

const code: List<Text> = ["a", "日", " ", "  ", "\t", "=", ":", `\`]
const escapes: List<Text> = [`\\`, `\"`, `\'`, "\\\t"]

fn random_run(edit rng: random.Rng, pieces: [Text]) -> Text {
  List.filled_by(rng.below(6), _ => pieces[rng.below(pieces.size)]).join("")
}

// Returns a string that isn't closed, and the quote that would close it.
fn random_opening(edit rng: random.Rng) -> (Text, Str) {
  (quote, other) = if rng.below(2) == 0 { (`"`, "'") } else { ("'", `"`) }
  contents: List<Text> = ["a", " ", "\t", "\t", "=", ":", "//", other]
  (quote + random_run(edit rng, contents + escapes), quote)
}

// No string that starts in one of these is closed, or in a comment even opened.
fn random_ending(edit rng: random.Rng) -> Text {
  match rng.below(3) {
    0 => ""
    1 => random_opening(edit rng).0
    else => "//" + random_run(edit rng, code + [`"`, "'"])
  }
}

data Quoted { offset: Int, text: Text }

fn random_line(edit rng: random.Rng) -> (Text, List<Quoted>) {
  var source = random_run(edit rng, code), strings = List<Quoted>()
  for _ in 0..rng.below(4) {
    (opening, quote) = random_opening(edit rng)
    strings.push(Quoted { offset: source.size, text: opening + quote })
    source.add(opening + quote + random_run(edit rng, code))
  }

  (source + random_ending(edit rng) + if rng.below(4) == 0 { "\r" } else { "" }, strings)
}

test "each closed string comes through in one cell, and no other tab does" (seed: u32) {
  var rng = random.new(seed)
  lines = List.filled_by(20, _ => random_line(edit rng))
  text = lines.map(line => line.0).join("\n")
  layout = Layout(text, options, cell => cell.size)
  for at, padded in align(text, options).split('\n').list() {
    strings = lines[at].1
    var rest = padded
    for string in strings {
      expect layout.cells(at).any(cell => {
        cell.offset <= string.offset
          and string.offset + string.text.size <= cell.offset + cell.text.size
      })

      rest = rest.cut_text(string.text).1 else panic("{string} isn't in {padded}")
    }

    expect padded.count("\t") == strings.sum(string => string.text.count("\t"))
  }
}
