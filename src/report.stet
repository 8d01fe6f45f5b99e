// Words an estimate for a person to read.
import unicode
import ./advice { Advice }
import ./estimate { Estimate, Interpretation, Sizing }
import ./histogram { Histogram }
import ./landmarks { NoPeak }
import ./matching
import ./peaks { Ploidy }
import ./warnings { Warning }

// An expected size, and the position of the column that matches it.
data Comparison { expected: Int, matched: Int? }

pub fn write(
  input: Histogram,
  outcome: Estimate,
  word_length: Int,
  target_depth: Int,
  ploidy: Ploidy = 2,
  expected_size: Int? = none,
) -> Text {
  // A size that's too small for a plant never comes with "not needed".
  claim before describe(advised, _) {
    if outcome is :sized(Sizing { found, .. }) and every one in found { one.size < 5e7 } {
      advised is not :enough | :match_is_enough(_)
    }
  }

  // Nor does a column whose word depth is under the target, unless a match reaches it.
  claim before describe(advised, _) {
    if advised is :enough {
      outcome is :sized(Sizing { found, .. })
        and every one in found { one.depth >= F64(target_depth) }
    }
  }

  claim before describe(advised, _) {
    if advised is :match_is_enough(at) {
      outcome is :sized(Sizing { found, .. })
        and expected_size is some(expected)
        and matching_column(found, expected) == at
        and found[at].depth >= F64(target_depth)
    }
  }

  // A peak that may not be the plant's never comes with an amount of reads to buy.
  claim if warn_of(warning: :too_small) called
      or warn_of(warning: :deeper_peak) called
      or warn_of(warning: :misread_repeats) called {
    extra_reads never called
  }

  // If the matching column falls short, no other column's depth decides the reads to buy.
  claim before extra_reads(factor) {
    if outcome is :sized(Sizing { found, .. })
        and expected_size is some(expected)
        and matching_column(found, expected) is some(at)
        and found[at].depth < F64(target_depth) {
      identical(factor, F64(target_depth) / found[at].depth)
    }
  }

  // If it reaches the target, there are no reads to buy.
  claim before extra_reads(_) {
    if outcome is :sized(Sizing { found, .. })
        and expected_size is some(expected)
        and matching_column(found, expected) is some(at) {
      not (found[at].depth >= F64(target_depth))
    }
  }

  // The table and the warnings are the estimate's own, whatever size is expected.
  claim before with_size(_, shown, warned, shown_ploidy, _) {
    outcome is :sized(sizing)
      and identical(shown, sizing)
      and shown_ploidy == ploidy
      and warned == warnings.find(input, sizing.marks, sizing.found, word_length, ploidy)
  }

  claim before with_size(_, _, _, _, compared) { compared?.expected == expected_size }

  (paragraphs, verdict) = match outcome {
    :no_size(reason) => (without_size(input, reason), advice.without_size(reason))
    :sized(sizing) => {
      Sizing { marks, found, .. } = sizing
      doubts = warnings.find(input, marks, found, word_length, ploidy)
      comparison = expected_size.map(expected => Comparison {
        expected,
        matched: matching_column(found, expected),
      })

      (
        with_size(input, sizing, doubts, ploidy, comparison),
        advice.with_size(found, doubts, F64(target_depth), comparison?.matched),
      )
    }
  }

  paragraphs.join("\n\n") + "\n\nMore sequencing: {describe(verdict, target_depth)}.\n"
}

fn describe(verdict: Advice, target_depth: Int) -> Text {
  target = "the target word depth of {target_depth}x"
  match verdict {
    :enough => "not needed. The reads reach {target}"
    :match_is_enough(at) => "not needed. Interpretation {at + 1} reaches {target}"
    :more(factor) => "needed. It takes {extra_reads(factor)} to reach {target}"
    :depends(factor) => """
      it depends on the interpretation. At the lowest depth, it takes
      {extra_reads(factor)} to reach {target}
      """
    :more_to_find_peak => "needed, to bring the genome's peak clear of the errors"
    :check_sample => "unknown. The peak may not be the plant's own, so check the sample first"
    :count_again => "unknown. Count the words again, and keep the whole histogram"
  }
}

// Rounds up to a whole percent, but not for a float's last digit.
fn extra_reads(factor: F64) -> Text {
  "{((factor - 1.0) * 100.0).round_to(9).ceil().to_fixed(0)}% more reads"
}

fn without_size(input: Histogram, reason: NoPeak) -> List<Text> {
  ["No size is given: {explain(reason)}.", "Word occurrences: {input.total.with_commas()}"]
}

table explain(reason: NoPeak) -> Str {
  :no_valley(_)  => "there is no valley after the error spike"
  :no_spike      => "the histogram has no error spike, and so no valley after one"
  :minor_peak(_) => "the peak after the valley is too small to be the genome's"
  :cut_off       => "the histogram stops in the middle of its main peak"
}

fn with_size(
  input: Histogram,
  sizing: Sizing,
  doubts: [Warning],
  ploidy: Ploidy,
  comparison: Comparison?,
) -> List<Text> {
  // An expected size adds one paragraph between the table and the warnings, and changes neither.
  spec table_at = if sizing.found.size > 1 { 1 } else { 0 }
  spec warnings_at = table_at + if comparison is none { 1 } else { 2 }
  claim result.size == warnings_at + doubts.size
  claim result[table_at] == figures(sizing, ploidy)
  claim every at, warning in doubts {
    result[warnings_at + at] == warning_paragraph(warning, input, ploidy)
  }

  columns = sizing.found.size
  var paragraphs = List<Text>()
  if columns > 1 and ploidy > 2 {
    paragraphs.push("""
      More than one depth fits about as well, and the histogram can't choose between
      these interpretations.
      """)
  } else if columns > 1 {
    paragraphs.push("""
      Halving the depth fits about as well or better, and the histogram can't choose between
      these interpretations. An inbred line points to the one whose copies differ least.
      """)
  }

  paragraphs.push(figures(sizing, ploidy))
  if comparison is some(compared) { paragraphs.push(compared.paragraph(columns)) }
  for warning in doubts {
    invariant every shown: Warning {
      if warn_of(warning: shown) called { doubts.has(shown) }
    }

    paragraphs.push(warning_paragraph(warning, input, ploidy))
  }

  paragraphs
}

fn matching_column(found: [Interpretation], expected: Int) -> Int? {
  matching.find(found.map(printed_size), expected)
}

fn Comparison.paragraph(self, columns: Int) -> Text {
  subject: Text = match @matched {
    none => "Nothing here"
    some(_) if columns == 1 => "The estimate"
    some(at) => "Interpretation {at + 1}"
  }

  "{subject} matches the expected size of {@expected.with_commas()}."
}

fn warning_paragraph(warning: Warning, input: Histogram, ploidy: Ploidy) -> Text {
  "Warning: {warn_of(warning, input, ploidy)}"
}

fn warn_of(warning: Warning, input: Histogram, ploidy: Ploidy) -> Text {
  assumption = if ploidy == 2 { "be diploid" } else { "have {ploidy} chromosome sets" }
  match warning {
    :capped => """
      the histogram seems capped at {input.last_row().depth.with_commas()}, so the size and the repeated
      share may be too low, and the differing bases too high. Check that the file is whole, or
      count the words again with a higher cap.
      """
    :poor_fit => """
      the peaks fit poorly, so don't rely on these figures. The plant may not
      {assumption}, or the sample may be contaminated.
      """
    :duplicated => """
      an interpretation has most of the genome duplicated. The plant may be a
      polyploid, whose size then counts more than one set, or the sample may be contaminated.
      """
    :misread_repeats => """
      some repeats are so deep that their misreadings could make the tallest peak.
      If they do, the size is several times too high and the depth too low. Look for a deeper peak.
      """
    :deeper_peak => """
      a deeper peak holds more of the reads than the tallest, and was counted as repeats.
      If it's the plant's own and the tallest is a contaminant's, the size is several times too high.
      """
    :too_small => """
      this is too small for a flowering plant, so the peak may be the chloroplast's or a
      contaminant's. If it is, the plant needs far more sequencing.
      """
  }
}

// A table with a column for each interpretation.
fn figures(sizing: Sizing, ploidy: Ploidy) -> Text {
  Sizing { marks, tail_above, found } = sizing
  var rows: List<List<Text>> = [
    row("Genome size (bases)", found, one => printed_size(one).with_commas()),
    row("Repeated share", found, one => percent(one.repeated_share, 1)),
    row("Bases differing between copies", found, one => {
      one.differing_bases.map(share => percent(share, 2)) else "too many to tell"
    }),
    row("Word depth", found, one => "{one.depth.to_fixed(1)}x"),
    row("  per chromosome copy", found, one => "{(one.depth / F64(ploidy)).to_fixed(1)}x"),
    row("Misfit", found, one => percent(F64(one.misfit) / 10_000.0, 2)),
    [],
    row("Word occurrences", found, one => one.ledger.total.with_commas()),
    row("  errors (valley at {marks.valley})", found, one => one.ledger.errors.with_commas()),
    row("  fitted peaks", found, one => one.ledger.peaks.with_commas()),
    row("  high tail (above {tail_above})", found, one => one.ledger.tail.with_commas()),
  ]

  if ploidy > 2 {
    rows.insert(
      1,
      row("  all {ploidy} sets", found, one => "{i128(printed_size(one)) * ploidy}".with_commas()),
    )
  }

  if found.size > 1 {
    rows.insert(0, [""] + List.filled_by(found.size, index => "Interpretation {index + 1}"))
  }

  unicode.format_table(rows, [:left] + List.filled(found.size, unicode.Align.right)).trim_end()
}

fn printed_size(one: Interpretation) -> Int {
  one.size.to_fixed(0).to_int()
    else panic("the word depth is above 1, so the size is below the total")
}

fn row(label: Text, found: [Interpretation], cell: fn(Interpretation) -> Text) -> List<Text> {
  [label] + found.map(cell)
}

fn percent(share: F64, places: Int) -> Text { "{(share * 100.0).to_fixed(places)}%" }
