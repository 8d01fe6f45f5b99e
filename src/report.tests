// Most of these tests make up their interpretations, to reach mixtures that a fit seldom gives.
import ./ledger
import ./samples

fn sized(found: List<Interpretation>) -> Estimate {
  marks = landmarks.Landmarks { spike: 1, valley: 3, summit: 10, fitted_end: 45 }
  :sized(Sizing { marks, tail_above: 45, found })
}

fn sample() -> Histogram { histogram.parse("1 1000\n10 500\n50 4") }

fn made_up(depth: F64, misfit: Int = 100) -> Interpretation {
  Interpretation {
    size: 5.2e9 / depth,
    repeated_share: depth / 100.0,
    differing_bases: if depth < 40.0 { depth / 1000.0 } else { none },
    depth,
    makeup: :ordinary,
    is_mostly_paired: false,
    misfit,
    ledger: ledger.divide(sample(), 45, row => if row.depth == 1 { 1000.0 - depth } else { 0.0 }),
  }
}

fn report_of(found: List<Interpretation>) -> Text { write(sample(), sized(found), 21, 30) }

test "each of three interpretations has its own figures in its own column" {
  expect report_of([made_up(10.0, 501), made_up(20.0, 502), made_up(40.0, 603)]) == """
    Halving the depth fits about as well or better, and the histogram can't choose between
    these interpretations. An inbred line points to the one whose copies differ least.

                                    Interpretation 1  Interpretation 2  Interpretation 3
    Genome size (bases)                  520,000,000       260,000,000       130,000,000
    Repeated share                             10.0%             20.0%             40.0%
    Bases differing between copies             1.00%             2.00%  too many to tell
    Word depth                                 10.0x             20.0x             40.0x
      per chromosome copy                       5.0x             10.0x             20.0x
    Misfit                                     5.01%             5.02%             6.03%

    Word occurrences                           6,200             6,200             6,200
      errors (valley at 3)                       990               980               960
      fitted peaks                             5,010             5,020             5,040
      high tail (above 45)                       200               200               200

    Warning: the peaks fit poorly, so don't rely on these figures. The plant may not
    be diploid, or the sample may be contaminated.

    More sequencing: it depends on the interpretation. At the lowest depth, it takes
    200% more reads to reach the target word depth of 30x.

    """
}

test "the poor fit is warned of only if every interpretation's misfit is above 5%" {
  (first, second) = (each(500, 501), each(500, 501))
  shown = report_of([made_up(20.0, first), made_up(40.0, second)])
  expect shown.contains("the peaks fit poorly") == (first == 501 and second == 501)
}

test "the extra reads are rounded up, so that they do reach the target" {
  expect report_of([made_up(29.9)]).contains("It takes 1% more reads")
}

type Tenths = Int where 280 <= it <= 320
type Depths = List<Tenths> where 1 <= it.size <= 3

test "\"not needed\" is never printed with a depth that falls short" (depths: Depths) {
  shown = report_of(depths.map(tenths => made_up(F64(tenths) / 10.0)))
  expect depths.all(tenths => shown.contains(" {tenths / 10}.{tenths % 10}x"))
  expect shown.contains("not needed") == depths.all(tenths => tenths >= 300)
}

type Millions = Int where 1 <= it <= 100
data Column { millions: Millions, depth: Tenths, fits_poorly: Bool, is_mostly_paired: Bool }
type Columns = List<Column> where 1 <= it.size <= 3

fn Column.interpretation(self) -> Interpretation {
  Interpretation {
    ..made_up(F64(@depth) / 10.0, if @fits_poorly { 900 } else { 100 }),
    size: 1e6 * F64(@millions),
    is_mostly_paired: @is_mostly_paired,
  }
}

test "the last line is firm only as far as the warnings above it allow" (columns: Columns) {
  found = columns.map(column => column.interpretation())

  // These rows add no warning, or that of a cap, a deeper peak or misread repeats.
  for rows in ["50 4", "50 17", "200 50\n1000 1", "1500 4"] {
    shown = write(histogram.parse("1 1000\n10 500\n{rows}"), sized(found), 21, 30)
    is_too_small = shown.contains("too small for a flowering plant")
    is_doubted = is_too_small or shown.contains("a deeper peak")
    expect is_doubted == (is_too_small or not rows.starts_with("50 "))

    is_enough = not is_too_small and columns.all(column => column.depth >= 300)
    expect shown.contains("not needed") == is_enough
    expect shown.contains("% more reads") == (not is_enough and not is_doubted)
    expect shown.ends_with("check the sample first.\n") == (not is_enough and is_doubted)
  }
}

test "a polyploid's report has a row for all its sets, and its own wording" {
  expect write(sample(), sized([made_up(30.0, 501), made_up(60.0, 502)]), 21, 60, 4) == """
    More than one depth fits about as well, and the histogram can't choose between
    these interpretations.

                                    Interpretation 1  Interpretation 2
    Genome size (bases)                  173,333,333        86,666,667
      all 4 sets                         693,333,332       346,666,668
    Repeated share                             30.0%             60.0%
    Bases differing between copies             3.00%  too many to tell
    Word depth                                 30.0x             60.0x
      per chromosome copy                       7.5x             15.0x
    Misfit                                     5.01%             5.02%

    Word occurrences                           6,200             6,200
      errors (valley at 3)                       970               940
      fitted peaks                             5,030             5,060
      high tail (above 45)                       200               200

    Warning: the peaks fit poorly, so don't rely on these figures. The plant may not
    have 4 chromosome sets, or the sample may be contaminated.

    More sequencing: it depends on the interpretation. At the lowest depth, it takes
    100% more reads to reach the target word depth of 60x.

    """
}

test "a column is matched by its size as it's printed" {
  (size, subject) = each((79_999_999.6, "The estimate"), (79_999_999.4, "Nothing here"))
  found: List<Interpretation> = [Interpretation { ..made_up(20.0), size }]
  expect write(sample(), sized(found), 21, 30, expected_size: 100_000_000)
    .contains("\n\n{subject} matches the expected size of 100,000,000.\n\n")
}

// The columns have 520, 260 and 130 million bases.
test "the advice goes by the matching column, or with none by the lowest depth" {
  (millions, verdict) = each(
    (520, "needed. It takes 200% more"),
    (260, "needed. It takes 50% more"),
    (130, "not needed. Interpretation 3 reaches the target word depth of 30x.\n"),
    (900, "it depends on the interpretation. At the lowest depth, it takes\n200% more"),
  )

  found = [10.0, 20.0, 40.0].map(depth => made_up(depth))
  expect write(sample(), sized(found), 21, 30, expected_size: millions * 1_000_000)
    .contains("More sequencing: {verdict}")
}

test "an expected size adds one paragraph, and changes no more than the advice" (
  columns: Columns,
  expected: Millions,
  ploidy: Ploidy,
) {
  outcome = sized(columns.map(column => column.interpretation()))
  for rows in ["50 4", "50 17", "200 50\n1000 1", "1500 4"] {
    input = histogram.parse("1 1000\n10 500\n{rows}")
    plain = write(input, outcome, 21, 30, ploidy)
    for millions in [expected] + columns.map(column => column.millions) {
      shown = write(input, outcome, 21, 30, ploidy, millions * 1_000_000)
      var paragraphs = shown.cut_text("More sequencing").0.split_text("\n\n").list()
      table_end = paragraphs.find_where(one => one.contains("high tail")) else panic("no table")
      expect paragraphs.remove(table_end + 1).contains("matches the expected size")
      expect paragraphs.join("\n\n") == plain.cut_text("More sequencing").0
      matched = matching.find(columns.map(column => Int(column.millions)), millions)
      if matched is some(at) and columns[at].depth >= 300 and plain.contains("it depends") {
        expect shown.contains(": not needed. Interpretation {at + 1} reaches the target")
        expect not shown.contains("% more reads")
        continue
      }

      for verdict in ["not needed", "The reads reach", "% more reads", "check the sample"] {
        expect shown.contains(verdict) == plain.contains(verdict)
      }
    }
  }
}

// Returns none if the histogram gets a size.
fn report_without_size(text: Str, ploidy: Ploidy) -> Text? {
  input = histogram.parse(text)
  _ = landmarks.find(input, ploidy) catch reason {
    return write(input, :no_size(reason), 21, 30, ploidy)
  }

  none
}

type AmpleDepth = Int where 40 <= it <= 100
type RepeatedPercent = Int where 60 <= it <= 85
type Places = Int where 10 <= it <= 70

test "a well-read plant whose repeats cost it a size isn't told to sequence more" (
  depth: AmpleDepth,
  repeated: RepeatedPercent,
  places: Places,
  ploidy: Ploidy,
) {
  text = samples.misread(F64(depth), F64(repeated) / 100.0, [places, 60], error_rate: 0.01)
  shown = report_without_size(text, ploidy) else return
  expect shown.contains("More sequencing: unknown")
}

// The valley is at 3, and the high tail is beyond 27 for a diploid and 40 for a triploid.
test "a minor peak needs 50 million words from the valley up to the high tail" {
  (ploidy, last) = each((2, 27), (3, 40))
  peak = "1 9000000000\n2 900\n3 1\n4 1\n5 15000000\n6 19999997\n7 15000000\n"
  (depth, verdict) = each((last, "check the sample first"), (last + 1, "clear of the errors"))
  shown = report_without_size("{peak}{depth} 1", ploidy) else panic("expected no size")
  expect shown.contains("too small to be the genome's") and shown.ends_with("{verdict}.\n")
}

type ThinTenths = Int where 1 <= it <= 15
type ChloroplastPercent = Int where 0 <= it <= 15

test "a thin plant is told to sequence more, with or without a chloroplast's peak" (
  depth: ThinTenths,
  chloroplast: ChloroplastPercent,
  ploidy: Ploidy,
) {
  text = samples.skim(F64(depth) / 10.0, F64(chloroplast) / 100.0)
  shown = report_without_size(text, ploidy) else panic("expected no size")
  expect shown.contains("More sequencing: needed")
}

// As a counter writes it when it piles all the deeper words in its last row.
fn capped_at(cap: Int, whole: Str) -> Text {
  input = histogram.parse(whole)
  lines = List.filled_by(cap - 1, at => "{at + 1} {input.words_at(at + 1)}\n")
  lines.join("") + "{cap} {input.words_between(cap, Int.max_value())}\n"
}

type Cap = Int where 10 <= it <= 255
type DeepDepth = Int where 100 <= it <= 1000
type DifferingPercent = Int where 0 <= it <= 50

test "a deep sample whose cap costs it a size is told to count again" (
  cap: Cap,
  depth: DeepDepth,
  differing: DifferingPercent,
  ploidy: Ploidy,
) {
  whole = samples.duplicated(F64(depth), share: 0.3, differing: F64(differing) / 100.0)
  shown = report_without_size(capped_at(cap, whole), ploidy) else return
  expect shown.contains("More sequencing: unknown. Count the words again")
}

test "with no valley, a new count takes a last row of over 16 words and a quarter of the total" {
  (text, verdict) = each(
    ("1 5099\n100 17", "unknown. Count the words again"),
    ("1 5100\n100 17", "needed"),
    ("1 900\n100 16", "needed"),
    ("1 900\n255 36000000000000000", "unknown. Count the words again"),
  )

  shown = report_without_size(text, 2) else panic("expected no size")
  expect shown.contains("there is no valley") and shown.contains("More sequencing: {verdict}")
}
