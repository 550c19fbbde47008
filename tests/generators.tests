// The random options and lines that several files' tests draw.
import elastic { Alignment, Marker, Options }
import random

// These overlap one another and the quotes, and are few enough that a list often repeats one.
const marker_texts: List<elastic.MarkerText> = [
  "=",
  "=",
  "==",
  "=:",
  ":",
  ":",
  "= :",
  "→",
  "'",
  "='",
  `:"`,
  "=''",
  "=''=",
  `='"`,
]

// The last two join the character before them and the one after.
const pieces: List<Char> = "aé1.,  \t\t\r==:→\"'\\\u{338}\u{600}".char_list()

const alignments: List<Alignment> = [:left, :right, :center, :decimal('.'), :decimal(',')]

pub fn random_alignments(edit rng: random.Rng) -> List<Alignment> {
  List.filled_by(rng.below(6), _ => alignments[rng.below(alignments.size)])
}

pub fn random_options(edit rng: random.Rng) -> Options {
  markers = List.filled_by(rng.below(6), _ => Marker {
    text: marker_texts[rng.below(marker_texts.size)],
    padding: if rng.below(2) == 0 { :before } else { :after },
    needs_space: rng.below(2) == 0,
    is_final: rng.below(3) == 0,
  })

  quotes: List<elastic.Quote> = ['"', '\'']
  Options {
    markers,
    quotes: quotes[..rng.below(3)],
    gap: rng.below(3),
    min_width: rng.below(10),
    alignments: if rng.below(3) == 0 { [] } else { random_alignments(edit rng) },
  }
}

pub fn random_source(edit rng: random.Rng) -> Text {
  List.filled_by(rng.below(14), _ => "{pieces[rng.below(pieces.size)]}").join("")
}
