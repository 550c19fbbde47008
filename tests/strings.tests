// Tests that strings come through. The lines are built from their parts, so it's known where the
// strings are without splitting anything.
import elastic { Layout, Marker, Options, align }
import random
import ./helpers { byte_count, colon, comment, equals }

const usual = Options { markers: [equals, colon, comment], quotes: ['"', '\''] }

const code: List<Text> = ["a", "日", " ", "  ", "\t", "=", ":", `\`]

fn random_run(edit rng: random.Rng, pieces: [Text]) -> Text {
  List.filled_by(rng.below(6), _ => pieces[rng.below(pieces.size)]).join("")
}

// Returns a string that isn't closed. It only holds the other quote as one of `others`.
fn random_opening(edit rng: random.Rng, quote: Str, others: [Text]) -> Text {
  contents: List<Text> = ["a", " ", "\t", "\t", "=", ":", "//", `\\`, "\\\t", `\` + quote]
  quote + random_run(edit rng, contents + others)
}

data Quoted { offset: Int, text: Text }
data Sample { source: Text, strings: List<Quoted> = [] }

// Adds some closed strings, each followed by some of `between`.
fn Sample.add_strings(
  edit self,
  edit rng: random.Rng,
  quote: Str,
  others: [Text],
  between: [Text],
) {
  for _ in 0..rng.below(3) {
    text = random_opening(edit rng, quote, others) + quote
    @strings.push(Quoted { offset: @source.size, text })
    @source.add(text + random_run(edit rng, between))
  }
}

fn random_quotes(edit rng: random.Rng) -> (Text, Text) {
  if rng.below(2) == 0 { (`"`, "'") } else { ("'", `"`) }
}

fn random_line(edit rng: random.Rng) -> Sample {
  var line = Sample { source: random_run(edit rng, code) }
  for _ in 0..rng.below(4) {
    (quote, other) = random_quotes(edit rng)
    line.add_strings(edit rng, quote, [other, `\` + other], code)
  }

  match rng.below(3) {
    0 => {}
    1 => line.source.add("//" + random_run(edit rng, code + [`"`, "'"]))
    else => {
      // This quote is never closed, since it's escaped from here on. No comment starts after it.
      (stray, quote) = random_quotes(edit rng)
      line.source.add(random_opening(edit rng, stray, []))
      line.add_strings(edit rng, quote, [`\` + stray], code + ["//"])
      if rng.below(2) == 0 {
        line.source.add(random_opening(edit rng, quote, [`\` + stray]))
      }
    }
  }

  if rng.below(4) == 0 { line.source.add("\r") }
  line
}

fn check_strings(edit rng: random.Rng, options: Options) {
  lines = List.filled_by(20, _ => random_line(edit rng))
  text = lines.map(line => line.source).join("\n")
  layout = Layout(text, options, byte_count)
  for at, padded in align(text, options).split('\n').list() {
    strings = lines[at].strings
    var rest = padded
    for string in strings {
      expect layout.cells(at).any(cell => {
        cell.offset <= string.offset
          and string.offset + string.text.size <= cell.offset + cell.text.size
      })

      rest = rest.cut_text(string.text).1 else panic("{string} isn't in {padded}")
    }

    expect padded.count("\t") == strings.sum(string => string.text.count("\t"))
  }
}

test "each closed string comes through in one cell, and no other tab does" (seed: u32) {
  var rng = random.new(seed)
  check_strings(edit rng, usual)
}

// A marker that reaches into a string, over an empty one, or over that and into the next.
fn random_quoted_marker(edit rng: random.Rng) -> Marker {
  (quote, other) = random_quotes(edit rng)
  starts: List<Text> = ["a", "=", ":", `\`]
  ends: List<Text> = ["", "", "a", "=", other, quote, quote + "=", quote + quote]
  Marker {
    text: starts[rng.below(starts.size)] + quote + ends[rng.below(ends.size)],
    padding: if rng.below(2) == 0 { :before } else { :after },
    needs_space: rng.below(4) == 0,
  }
}

test "a marker that isn't final hides no string, even if it has quotes in it" (seed: u32) {
  var rng = random.new(seed)
  quoted = List.filled_by(8, _ => random_quoted_marker(edit rng))
  check_strings(edit rng, Options { ..usual, markers: usual.markers + quoted })
}
