// Tests that a byte-order mark stays first on its line, and isn't taken for text.
import elastic { Options, align }
import random
import ./generators { random_options, random_source }
import ./helpers { slashes }

test "a byte-order mark doesn't make a file's first comment a trailing one" {
  text = "\u{feff}// Copyright\nusing System; // for Console"
  expect align(text, Options { markers: [slashes] }) == text
}

test "a byte-order mark stays before the spaces" {
  expect align("\u{feff}7\tx\n100\ty", Options { alignments: [:right] }) == "\u{feff}  7 x\n100 y"
}

test "a byte-order mark and line endings stay where they are" {
  expect align("\u{feff}7\tx\r\n100\tyy\r\n", Options { alignments: [:right, :right] })
    == "\u{feff}  7  x\r\n100 yy\r\n"
}

test "a byte-order mark and line endings stay" {
  expect align("\u{feff}\t\r\na\t\r\nbbb\tx\r\n") == "\u{feff}\r\na\r\nbbb x\r\n"
}

test "a text is aligned the same with a byte-order mark as without" (seed: u32) {
  var rng = random.new(seed)
  for _ in 0..20 {
    options = random_options(edit rng)
    text = List.filled_by(3, _ => random_source(edit rng)).join("\n")
    expect align("\u{feff}" + text, options) == "\u{feff}" + align(text, options)
  }
}
