// What only helps to prove the promises about splitting: a Scan's invariant, and the lemmas, with
// their terms.

part of split

// A cut at a tab or a marker never falls between the bytes of a code point.
pub proof fn cut_keeps_code_points(line: [u8], cut: Cut, markers: [Marker]) {
  require is_utf8(line) and is_at_tab_or_marker(line, cut, markers)
  claim line.is_boundary(cut.start) and line.is_boundary(cut.end)

  if cut.start < cut.end { utf8_match(line, [line[cut.end - 1]], cut.end - 1) }
}

proof fn same_strings_from(line: [u8], a: Syntax, b: Syntax, at: Int, position: Int) {
  require 0 <= at and a.quotes == b.quotes
  require every marker in a.markers { not marker.is_final }
  require every marker in b.markers { not marker.is_final }
  decreases line.size - at
  claim every a_mode: Mode, b_mode: Mode, a_end: Int, b_end: Int {
    a_mode is :after_final_marker
      or b_mode is :after_final_marker
      or is_in_string_from(line, a, at, a_mode, a_end, position)
        == is_in_string_from(line, b, at, b_mode, b_end, position)
  }

  if at < line.size {
    same_strings_from(line, a, b, at + 1, position)
    if end_of_string(line, line[at], at + 1) is some(next) {
      same_strings_from(line, a, b, next, position)
    }
  }
}

// Whether a cut is just the padding at a tab or a marker, and is outside every string and
// character.
spec fn is_harmless(line: [u8], syntax: Syntax, cut: Cut) -> Bool {
  start_of_text(line) <= cut.start
    and is_at_tab_or_marker(line, cut, syntax.markers)
    and (cut.start < cut.end or starts_character(line, cut.start))
    and every at in cut.start..=cut.end { not is_in_string(line, syntax, at) }
}

// Whether the cuts that were made before `at` are harmless and in order, and missed no tab.
spec fn are_sound_up_to(line: [u8], syntax: Syntax, cuts: [Cut], at: Int) -> Bool {
  start_of_text(line) <= at <= line.size
    and cut_only_padding(line, cuts)
    and tabs_are_cut(line, syntax, at, cuts)
    and every cut in cuts { is_harmless(line, syntax, cut) and cut.end <= at }
}

// The same for a whole line, whose last cell ends at `end`.
spec fn is_sound_split(line: [u8], syntax: Syntax, cuts: [Cut], end: Int) -> Bool {
  are_sound_up_to(line, syntax, cuts, end)
    and (end == line.size
      or (is_padding_after(syntax.markers, line, end, line.size)
        and not is_in_string(line, syntax, end)))
}

// This is why `split_line` only has to follow the rules to meet its other claims.
proof fn rules_do_no_harm(line: [u8], syntax: Syntax, cuts: [Cut], end: Int) {
  require line.size <= Size.max_items() and follows_rules(line, syntax, cuts, end)
  claim is_sound_split(line, syntax, cuts, end)

  no_harm_from(line, syntax, start_of_text(line), [], :normal, 0, cuts, end)
}

// It has a case for each of those in `split_from`.
proof fn no_harm_from(
  line: [u8],
  syntax: Syntax,
  at: Int,
  made: [Cut],
  mode: Mode,
  marker_end: Int,
  cuts: [Cut],
  end: Int,
) {
  require line.size <= Size.max_items() and are_sound_up_to(line, syntax, made, at)
  require split_from(line, syntax, at, as_specs(made), mode, marker_end)
    == SpecSplit { cuts: as_specs(cuts), end }

  // `at` isn't inside a closed string, and none that's still to come has been passed over.
  require every position in at..=line.size {
    is_in_string(line, syntax, position)
      == is_in_string_from(line, syntax, at, mode, marker_end, position)
  }

  decreases line.size - at
  claim is_sound_split(line, syntax, cuts, end)

  if at >= line.size {
    prove made == cuts  // The rules make no more.
  } else if line[at] == '\t' {
    cut = Cut { start: at, end: at + 1, stop: Stop.tab() }
    no_harm_from(line, syntax, at + 1, made + [cut], mode, marker_end, cuts, end)
  } else if mode is not :after_final_marker and any quote in syntax.quotes { quote == line[at] } {
    match end_of_string(line, line[at], at + 1) {
      some(next) => no_harm_from(line, syntax, next, made, mode, marker_end, cuts, end)
      none => no_harm_from(line, syntax, at + 1, made, :after_unclosed_quote, marker_end, cuts, end)
    }
  } else if mode is :normal
      and at >= marker_end
      and chosen_marker(line, at, syntax.markers, syntax.quotes) is some(index) {
    marker = syntax.markers[index]
    new_mode: Mode = if marker.is_final { :after_final_marker } else { :normal }
    new_end = at + marker.text.size
    if marker.padding is :before {
      start = spaces_start(line, at)
      if start > (made.last()?.end else start_of_text(line)) {
        cut = Cut { start, end: at, stop: Stop.marker(index) }
        padding_is_outside_strings(line, syntax, start, at)
        no_harm_from(line, syntax, at + 1, made + [cut], new_mode, new_end, cuts, end)
      } else {
        no_harm_from(line, syntax, at + 1, made, new_mode, new_end, cuts, end)
      }
    } else {
      next = spaces_end(line, new_end)
      if not marker.is_final {
        skipping_misses_nothing(line, syntax, at + 1, new_end, new_end)
      }

      if next == line.size
          and every earlier in as_specs(made) { earlier.stop != Stop.marker(index) } {
        prove made == cuts
      } else {
        cut = if next < line.size and line[next] == '\t' {
          Cut { start: new_end, end: next + 1, stop: Stop.tab() }
        } else {
          Cut { start: new_end, end: next, stop: Stop.marker(index) }
        }

        if not marker.is_final {
          skipping_misses_nothing(line, syntax, at + 1, new_end, cut.end)
        }

        padding_is_outside_strings(line, syntax, cut.start, cut.end)
        no_harm_from(line, syntax, cut.end, made + [cut], new_mode, new_end, cuts, end)
      }
    }
  } else {
    no_harm_from(line, syntax, at + 1, made, mode, marker_end, cuts, end)
  }
}

proof fn padding_is_outside_strings(line: [u8], syntax: Syntax, start: Int, end: Int) {
  require is_padding(line, start, end) and not is_in_string(line, syntax, end)
  claim every at in start..=end { not is_in_string(line, syntax, at) } by {
    padding_is_on_one_side(line, syntax, start_of_text(line), :normal, 0, at, end)
  }
}

// A string begins and ends with a quote, so a run of padding is all inside it or all outside.
proof fn padding_is_on_one_side(
  line: [u8],
  syntax: Syntax,
  at: Int,
  mode: Mode,
  marker_end: Int,
  start: Int,
  end: Int,
) {
  require 0 <= at and is_padding(line, start, end)
  decreases line.size - at
  claim is_in_string_from(line, syntax, at, mode, marker_end, start)
    == is_in_string_from(line, syntax, at, mode, marker_end, end)

  if at < line.size {
    padding_is_on_one_side(line, syntax, at + 1, mode, marker_end, start, end)
    padding_is_on_one_side(line, syntax, at + 1, :after_unclosed_quote, marker_end, start, end)
    if end_of_string(line, line[at], at + 1) is some(next) {
      padding_is_on_one_side(line, syntax, next, mode, marker_end, start, end)
    }

    if chosen_marker(line, at, syntax.markers, syntax.quotes) is some(index) {
      new_end = at + syntax.markers[index].text.size
      padding_is_on_one_side(line, syntax, at + 1, :normal, new_end, start, end)
    }
  }
}

// No string or marker begins with padding, so skipping that misses none. Nor does skipping the rest
// of a marker that has no quote in it.
proof fn skipping_misses_nothing(
  line: [u8],
  syntax: Syntax,
  start: Int,
  marker_end: Int,
  end: Int,
) {
  require 0 <= start <= end and is_padding(line, marker_end, end)
  require every i in start..marker_end {
    every quote in syntax.quotes { quote != line[i] }
  }

  decreases end - start
  claim every position in 0..=line.size {
    is_in_string_from(line, syntax, start, :normal, marker_end, position)
      == is_in_string_from(line, syntax, end, :normal, marker_end, position)
  }

  if start < end {
    skipping_misses_nothing(line, syntax, start + 1, marker_end, end)
  }
}

// Whether the rules, taken up from where a scan is, give what they give for the whole line.
spec fn Scan.is_on_course(self, line: [u8], syntax: Syntax) -> Bool {
  made = as_specs(@cuts)
  if @end != line.size {
    return @at == line.size and SpecSplit { cuts: made, end: @end } == split_by_rules(line, syntax)
  }

  @cell_start == (@cuts.last()?.end else start_of_text(line))
    and (@mode is not :normal or @unclosed_quotes.is_empty())
    and (every quote in @unclosed_quotes { never_closes(line, quote, @at) })
    and split_from(line, syntax, @at, made, @mode, @marker_end) == split_by_rules(line, syntax)
}

// Whether no string that this quote opens at `at` or later is closed.
spec fn never_closes(line: [u8], quote: u8, at: Int) -> Bool {
  require 0 <= at

  every later in at..line.size {
    if line[later] == quote { end_of_string(line, quote, later + 1) is none }
  }
}

// A search that skips an escaped quote goes on from just where a search from that quote would
// start.
proof fn quote_stays_unclosed(line: [u8], quote: u8, at: Int) {
  require 0 <= at and end_of_string(line, quote, at) is none
  decreases line.size + 1 - at
  claim never_closes(line, quote, at)

  if at < line.size {
    quote_stays_unclosed(line, quote, if line[at] == '\\' { at + 2 } else { at + 1 })
  }
}
