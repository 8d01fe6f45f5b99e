// These tests run the real main on a simulated machine.
import server/scenarios { CommandResult, run_command, start_command }
import ./accuracy
import ./samples
import ./command/inputs
import ./command/runs { check_column, figures_in, report_for, with_tool }

test "the histogram comes from a file or from standard input" with scenarios {
  with_tool(() => {
    from_file = run_command("shallow")
    expect from_file.stdout.contains("10,834")
    expect run_command("", input: "1 9000\n2 800\n3 70\n4 6\n") == from_file
    expect run_command("-", input: "\u{feff}1 9000\n2 800\n3 70\n4 6") == from_file
  })
}

// 300 million bases, 2% of which differ, read at 40x in words of 31 bases.
const reversed_crlf: Str = embed "cases/reversed_crlf.histo"

test "a named file may have a comment, tabs, CRLF and reversed rows" with scenarios {
  stdout = """
    Halving the depth fits about as well or better, and the histogram can't choose between
    these interpretations. An inbred line points to the one whose copies differ least.

                                    Interpretation 1  Interpretation 2
    Genome size (bases)                  599,991,721       299,995,862
    Repeated share                             53.5%              0.0%
    Bases differing between copies             0.00%             2.00%
    Word depth                                 20.0x             40.0x
      per chromosome copy                      10.0x             20.0x
    Misfit                                     0.02%             0.02%

    Word occurrences                  12,300,000,049    12,300,000,049
      errors (valley at 4)               300,017,541       300,017,541
      fitted peaks                    11,999,982,508    11,999,982,508
      high tail (above 90)                         0                 0

    More sequencing: it depends on the interpretation. At the lowest depth, it takes
    50% more reads to reach the target word depth of 30x.

    """

  with_tool(() => {
    scenarios.write_file("plant.histo", reversed_crlf)
    expect run_command("-k 31 plant.histo") == CommandResult { stdout }
  })
}

fn refusal(message: Str) -> CommandResult {
  CommandResult { exit_code: 2, stderr: "genome-size: {message}\n" }
}

test "input that can't be used exits with 2, and prints no report" with scenarios {
  with_tool(() => {
    expect run_command("x") == refusal("\"x\": no such file or folder")
    expect run_command("", input: "") == refusal("the histogram has no words")
    expect run_command("", input: "1 5\n2 x\n")
      == refusal("line 2: expected two whole numbers: times seen, and how many words")
  })
}

test "a repeated depth is refused by its line, before a later damaged line" with scenarios {
  with_tool(() => {
    expect run_command("", input: "# two runs\n1 900\n2 80\n\n1 700\n2 x\n")
      == refusal("line 5: an earlier line has the same number of times seen")
  })
}

test "lost output exits with 3" with scenarios {
  with_tool(() => {
    process = start_command("shallow")
    process.close_output()
    expect process.wait_for_exit(1m) == 3
  })
}

test "the word length turns differing words into differing bases" with scenarios {
  with_tool(() => {
    expect report_for(inputs.outbred(), "-k 31").contains("between copies 0.72%")
    expect run_command("-k 0 shallow").exit_code == 2
  })
}

test "a capped histogram and a polyploid's each get a warning" with scenarios {
  with_tool(() => {
    expect report_for(inputs.outbred() + "10001 5000\n").contains("seems capped at 10,001")
    expect report_for(samples.ideal(50.0, [4e7, 4e7, 1e8])).contains("the peaks fit poorly")
    expect report_for(samples.ideal(20.0, [6e7, 3e7, 2e7, 1e8])).contains("may be a polyploid")
  })
}

test "more sequencing is needed below the target depth, and not at it" with scenarios {
  with_tool(() => {
    expect report_for(inputs.outbred(), "--target-depth 40").contains("sequencing: not needed")
    expect report_for(inputs.outbred(), "--target-depth 41").contains(": needed. It takes 3% more")
    expect report_for(inputs.outbred(), "--target-depth 44").contains(": needed. It takes 10% more")
    expect report_for(samples.ideal(7.5, [4e7, 8e7])).contains(": needed. It takes 100% more")
  })
}

test "the advice covers both interpretations" with scenarios {
  input = samples.ideal(20.0, [1e8, 5e7])
  with_tool(() => {
    expect report_for(input, "--target-depth 20").contains("sequencing: not needed")
    expect report_for(input).contains("on the interpretation. At the lowest depth, it takes 50%")
    expect report_for(input, "--target-depth 60").contains(": needed. It takes 200% more")
  })
}

test "very deep repeats get a warning, which depends on the word length" with scenarios {
  input = inputs.outbred() + "8000 700000\n9000 1\n"
  with_tool(() => {
    expect report_for(input, "-k 31").contains("their misreadings could make the tallest peak")
    expect not report_for(input).contains("Warning")
  })
}

test "a tetraploid keeps its own depth beside the halved one, with a warning" with scenarios {
  with_tool(() => {
    shown = report_for(samples.ideal(15.0, [1.5e7, 1.1e7, 1.5e7, 8e7]))
    expect shown.contains("Word depth 29.9x 58.0x")
    expect shown.contains("The plant may be a polyploid")
  })
}

// A triploid that's read at 90x.
const undeclared_triploid: Str = embed "cases/undeclared_triploid.histo"

test "a triploid without --ploidy gets two warnings, in order" with scenarios {
  stdout = """
    Halving the depth fits about as well or better, and the histogram can't choose between
    these interpretations. An inbred line points to the one whose copies differ least.

                                    Interpretation 1  Interpretation 2  Interpretation 3
    Genome size (bases)                  279,647,925       153,806,328        79,929,365
    Repeated share                             91.5%              8.0%             30.4%
    Bases differing between copies             0.41%             0.79%  too many to tell
    Word depth                                 45.1x             81.9x            156.0x
      per chromosome copy                      22.6x             41.0x             78.0x
    Misfit                                    17.66%            24.01%            31.43%

    Word occurrences                  12,899,999,597    12,899,999,597    12,899,999,597
      errors (valley at 6)               299,997,151       299,999,670       427,790,020
      fitted peaks                    12,600,002,446    12,599,999,927    12,472,209,577
      high tail (above 400)                        0                 0                 0

    Warning: the peaks fit poorly, so don't rely on these figures. The plant may not
    be diploid, or the sample may be contaminated.

    Warning: an interpretation has most of the genome duplicated. The plant may be a
    polyploid, whose size then counts more than one set, or the sample may be contaminated.

    More sequencing: not needed. The reads reach the target word depth of 30x.

    """

  with_tool(() => {
    expect run_command("", input: undeclared_triploid) == CommandResult { stdout }
  })
}

// The contaminant has a thirteenth of the reads, at a sixth of the plant's depth.
test "a contaminant that makes the tallest peak is warned of" with scenarios {
  input = samples.ideal(10.0, [5e7, 0.0, 0.0, 0.0, 0.0, 1e8])
  with_tool(() => {
    expect report_for(input).contains("the tallest is a contaminant's")
  })
}

test "a chloroplast that's taken for the genome is warned of" with scenarios {
  with_tool(() => {
    expect report_for(samples.skim(0.5, 0.2)).contains("chloroplast")
  })
}

test "a chloroplast's depth isn't said to be enough" with scenarios {
  stdout = """
    Halving the depth fits about as well or better, and the histogram can't choose between
    these interpretations. An inbred line points to the one whose copies differ least.

                                    Interpretation 1  Interpretation 2
    Genome size (bases)                      129,991            64,995
    Repeated share                              0.0%              0.0%
    Bases differing between copies             0.00%  too many to tell
    Word depth                                480.0x            960.0x
      per chromosome copy                     240.0x            480.0x
    Misfit                                     0.01%             0.01%

    Word occurrences                     312,395,691       312,395,691
      errors (valley at 10)              249,999,994       249,999,994
      fitted peaks                        62,395,697        62,395,697
      high tail (above 2155)                       0                 0

    Warning: this is too small for a flowering plant, so the peak may be the chloroplast's or a
    contaminant's. If it is, the plant needs far more sequencing.

    More sequencing: unknown. The peak may not be the plant's own, so check the sample first.

    """

  with_tool(() => {
    expect run_command("", input: inputs.chloroplast) == CommandResult { stdout }
  })
}

test "a contaminant's depth isn't used to ask for more reads" with scenarios {
  stdout = """
    Halving the depth fits about as well or better, and the histogram can't choose between
    these interpretations. An inbred line points to the one whose copies differ least.

                                    Interpretation 1  Interpretation 2
    Genome size (bases)                3,245,961,048     1,629,759,501
    Repeated share                             92.3%             99.9%
    Bases differing between copies             0.00%             0.79%
    Word depth                                 10.0x             19.9x
      per chromosome copy                       5.0x              9.9x
    Misfit                                     0.29%             0.88%

    Word occurrences                  34,969,136,183    34,969,136,183
      errors (valley at 4)             2,470,493,427     2,470,177,028
      fitted peaks                     2,575,088,233     2,575,404,632
      high tail (above 40)            29,923,554,523    29,923,554,523

    Warning: a deeper peak holds more of the reads than the tallest, and was counted as repeats.
    If it's the plant's own and the tallest is a contaminant's, the size is several times too high.

    More sequencing: unknown. The peak may not be the plant's own, so check the sample first.

    """

  with_tool(() => {
    expect run_command("", input: inputs.contaminated) == CommandResult { stdout }
  })
}

test "with misread repeats, the depth can be enough but isn't said to fall short" with scenarios {
  (arguments, verdict) = each(
    ("--ploidy 2", "not needed. The reads reach the target word depth of 30x"),
    ("--target-depth 40", "not needed. The reads reach the target word depth of 40x"),
    (
      "--target-depth 41",
      "unknown. The peak may not be the plant's own, so check the sample first",
    ),
  )

  stdout = """
    Genome size (bases)                400,027,160
    Repeated share                           75.0%
    Bases differing between copies           1.06%
    Word depth                               40.0x
      per chromosome copy                    20.0x
    Misfit                                   0.08%

    Word occurrences                16,444,453,487
      errors (valley at 6)             444,488,043
      fitted peaks                   3,999,956,444
      high tail (above 175)         12,000,009,000

    Warning: some repeats are so deep that their misreadings could make the tallest peak.
    If they do, the size is several times too high and the depth too low. Look for a deeper peak.

    More sequencing: {verdict}.

    """

  input = inputs.outbred() + "8000 1500000\n9000 1\n"
  with_tool(() => {
    expect run_command(arguments, input: input) == CommandResult { stdout }
  })
}

fn has_one_figure(report: Str, label: Str, expected: F64, margin: F64) -> Bool {
  figures_in(report, label) is [figure] and (figure - expected).abs() <= margin
}

test "an inbred line's few differing words aren't taken for its first peak" with scenarios {
  with_tool(() => {
    CommandResult { exit_code, stdout, .. } = run_command("--inbred", input: inputs.inbred)
    expect exit_code == 0 and not stdout.contains("Warning")
    expect has_one_figure(stdout, "Genome size (bases)", 5e8, margin: 5e6)
    expect has_one_figure(stdout, "Word depth", 36.0, margin: 0.36)
    expect has_one_figure(stdout, "Bases differing between copies", 0.05, margin: 0.01)
    expect stdout.contains("More sequencing: not needed")
  })
}

test "an inbred line loses the interpretation whose copies differ greatly" with scenarios {
  with_tool(() => {
    shown = report_for(samples.ideal(20.0, [1e8, 5e7]), "--inbred")
    expect shown.starts_with("Genome size") and shown.contains("Word depth 20.0x per")
  })
}

type Millions = Int where 0 <= it <= 100

test "with --inbred, no histogram's copies are shown to differ by over 0.1%" (
  peaks: [Millions; 4],
  word_length: Positive,
) with scenarios {
  input = samples.ideal(15.0, peaks.map(millions => 1e6 * F64(millions) + 1e4))
  with_tool(() => {
    run = run_command("--inbred -k {word_length}", input: input)
    expect figures_in(run.stdout, "Bases differing between copies").all(percent => percent <= 0.1)
  })
}

test "an outbred plant that's said to be inbred keeps the bound at any word length" with scenarios {
  word_length = each(1, 21, 31, 127, 5000, Int.max_value())
  input = each(inputs.outbred(), samples.ideal(20.0, [1e8]), "1 20\n12 208\n13 343\n14 1\n15 1\n")
  with_tool(() => {
    run = run_command("--inbred -k {word_length}", input: input)
    expect figures_in(run.stdout, "Bases differing between copies").all(percent => percent <= 0.1)
  })
}

// A billion bases, 80% of them in pairs, read at 20x.
const duplicated_inbred: Str = embed "cases/duplicated_inbred.histo"

test "a heavily duplicated line that's said to be inbred gets its whole size" with scenarios {
  with_tool(() => {
    CommandResult { exit_code, stdout, .. } = run_command("--inbred", input: duplicated_inbred)
    expect exit_code == 0
    expect has_one_figure(stdout, "Genome size (bases)", 1e9, margin: 1e7)
    expect has_one_figure(stdout, "Word depth", 20.0, margin: 0.2)
    expect has_one_figure(stdout, "Repeated share", 80.0, margin: 1.0)
    expect stdout.count("Warning") == 1 and stdout.contains("most of the genome duplicated")
    expect stdout.contains("More sequencing: needed. It takes 50% more reads")
  })
}

test "without --inbred, a duplicated line passes for a plant of half the size" with scenarios {
  stdout = """
    Genome size (bases)                500,028,617
    Repeated share                            0.0%
    Bases differing between copies           1.06%
    Word depth                               40.0x
      per chromosome copy                    20.0x
    Misfit                                   0.08%

    Word occurrences                22,469,135,877
      errors (valley at 6)           2,469,377,551
      fitted peaks                  19,999,758,326
      high tail (above 175)                      0

    More sequencing: not needed. The reads reach the target word depth of 30x.

    """

  with_tool(() => {
    expect run_command("", input: duplicated_inbred) == CommandResult { stdout }
  })
}

test "a ploidy outside 2 to 6 is refused" with scenarios {
  ploidy = each("7", "1", "0", "-4", "3.5", "four")
  with_tool(() => {
    run = run_command("--ploidy {ploidy}", input: inputs.no_valley)
    expect run.exit_code == 2 and run.stdout == "" and run.stderr.contains("--ploidy")
  })
}

test "an inbred polyploid is to be sized with --inbred alone" with scenarios {
  ploidy = each(3..=6)
  with_tool(() => {
    run = run_command("--ploidy {ploidy} --inbred", input: inputs.no_valley)
    expect run.exit_code == 2 and run.stdout == ""
    expect run.stderr.contains("an inbred polyploid, such as wheat, with --inbred alone")
  })
}

test "a ploidy of 2 is the default, with or without --inbred" with scenarios {
  arguments = each("", "--inbred")
  with_tool(() => {
    expect run_command("--ploidy 2 {arguments}", input: inputs.inbred)
      == run_command(arguments, input: inputs.inbred)
  })
}

test "the target is 15x for each set, and one that's given isn't scaled" with scenarios {
  plant = samples.Chromosomes { ploidy: 3, within_pairs: 0.01, between_pairs: 0.01 }
  input = plant.histogram(copy_depth: 14.0)
  with_tool(() => {
    expect not report_for(input, "--ploidy 3").contains("not needed")
    expect report_for(input, "--ploidy 3 --target-depth 30")
      .ends_with("not needed. The reads reach the target word depth of 30x.")
  })
}

const tetraploid: Str = embed "cases/tetraploid.histo"
const triploid: Str = embed "cases/triploid.histo"
const hexaploid: Str = embed "cases/hexaploid.histo"
const hybrid: Str = embed "cases/hybrid.histo"

// The shares are percentages.
data Figures { ploidy: F64, size: F64, repeated: F64, differing: F64, depth: F64 }

// Expects a report with no warning, whose last column has the plant's figures, and returns it.
fn check_polyploid(input: Str, plant: Figures, columns: Int, options: Str = "") -> Text {
  CommandResult { exit_code, stdout, .. } =
    run_command("--ploidy {plant.ploidy} {options}", input: input)
  expect exit_code == 0 and not stdout.contains("Warning")
  expect figures_in(stdout, "Word depth").size == columns

  at = check_column(stdout, plant.size, plant.depth, within: 0.01)
  expect at == columns - 1
  size = figures_in(stdout, "Genome size (bases)")[at]
  expect figures_in(stdout, "  all {plant.ploidy} sets")[at] == plant.ploidy * size
  expect (figures_in(stdout, "Repeated share")[at] - plant.repeated).abs() <= 3.0
  differing = figures_in(stdout, "Bases differing between copies")[at]
  expect accuracy.is_within(0.2, differing, plant.differing)
  stdout
}

test "a tetraploid gets one set's size, and has enough reads at 80x" with scenarios {
  plant = Figures { ploidy: 4.0, size: 8e8, repeated: 40.0, differing: 1.5, depth: 80.0 }
  with_tool(() => {
    shown = check_polyploid(tetraploid, plant, columns: 1)
    expect shown.ends_with("not needed. The reads reach the target word depth of 60x.\n")
  })
}

test "a triploid at 36x needs more reads" with scenarios {
  plant = Figures { ploidy: 3.0, size: 5e8, repeated: 30.0, differing: 1.0, depth: 36.0 }
  with_tool(() => {
    shown = check_polyploid(triploid, plant, columns: 1)
    expect shown.contains("sequencing: needed.") and shown.ends_with("word depth of 45x.\n")
  })
}

test "a hexaploid at 108x falls short of a target of 120x" with scenarios {
  plant = Figures { ploidy: 6.0, size: 4.5e8, repeated: 30.0, differing: 2.0, depth: 108.0 }
  with_tool(() => {
    shown = check_polyploid(hexaploid, plant, columns: 1, options: "--target-depth 120")
    expect shown.contains("sequencing: needed.") and shown.ends_with("word depth of 120x.\n")
  })
}

test "a hybrid is shown at its own depth and at half of it" with scenarios {
  plant = Figures { ploidy: 4.0, size: 6e8, repeated: 30.0, differing: 2.5, depth: 64.0 }
  with_tool(() => {
    shown = check_polyploid(hybrid, plant, columns: 2)
    expect (figures_in(shown, "Word depth")[0] - 32.0).abs() <= 0.32
    expect shown.contains("sequencing: it depends") and shown.ends_with("word depth of 60x.\n")
  })
}

test "a cap among a polyploid's own peaks doesn't make them the high tail" with scenarios {
  input = tetraploid.lines()[..each(50, 100)].join("\n")
  with_tool(() => {
    shown = report_for(input, "--ploidy 4")
    expect shown.contains("80.0x per") and shown.contains("high tail (above 121) 0")
    expect shown.contains("seems capped")
  })
}

test "a polyploid's peak at an absurd depth is no crash" with scenarios {
  depth = each(100_000_000_000_000_000, 4_000_000_000_000_000_000)
  input = "1 900\n6 500\n8 500\n{depth} 1\n{depth + 1} 1\n"
  with_tool(() => {
    expect report_for(input, "--ploidy 3").contains("may not have 3 chromosome sets")
  })
}

// 480 million bases, read at 24x.
const two_columns: Str = embed "cases/two_columns.histo"

test "an expected size picks the column that's within a fifth of it, if any" with scenarios {
  (size, subject, extra) = each(
    ("599,694,345", "Interpretation 2", 25),
    ("599,694,346", "Nothing here", 150),
    ("799,825,715", "Interpretation 1", 150),
    ("799,825,714", "Nothing here", 150),
    ("1", "Nothing here", 150),
    ("9,223,372,036,854,775,807", "Nothing here", 150),
  )

  stdout = """
    Halving the depth fits about as well or better, and the histogram can't choose between
    these interpretations. An inbred line points to the one whose copies differ least.

                                    Interpretation 1  Interpretation 2
    Genome size (bases)                  959,790,858       479,755,476
    Repeated share                             63.9%             28.6%
    Bases differing between copies             0.00%             2.57%
    Word depth                                 12.0x             24.0x
      per chromosome copy                       6.0x             12.0x
    Misfit                                     0.01%             0.06%

    Word occurrences                  12,268,579,404    12,268,579,404
      errors (valley at 3)               750,329,535       750,317,631
      fitted peaks                    10,763,318,176    10,763,330,080
      high tail (above 54)               754,931,693       754,931,693

    {subject} matches the expected size of {size}.

    More sequencing: needed. It takes {extra}% more reads to reach the target word depth of 30x.

    """

  digits = size.replace(",", "")
  with_tool(() => {
    expect run_command("--expected-size {digits}", input: two_columns) == CommandResult { stdout }
  })
}

const capped_inbred: Str = embed "cases/capped_inbred.histo"

test "a lone column's match comes between the table and the warnings" with scenarios {
  stdout = """
    Genome size (bases)                691,268,945
    Repeated share                           34.2%
    Bases differing between copies           0.00%
    Word depth                               25.0x
      per chromosome copy                    12.5x
    Misfit                                   0.01%

    Word occurrences                18,421,631,267
      errors (valley at 6)           1,139,792,574
      fitted peaks                  16,622,357,281
      high tail (above 108)            659,481,412

    The estimate matches the expected size of 700,000,000.

    Warning: the histogram seems capped at 150, so the size and the repeated
    share may be too low, and the differing bases too high. Check that the file is whole, or
    count the words again with a higher cap.

    More sequencing: needed. It takes 20% more reads to reach the target word depth of 30x.

    """

  with_tool(() => {
    run = run_command("--inbred --expected-size 700000000", input: capped_inbred)
    expect run == CommandResult { stdout }
  })
}

test "an expected size that isn't a whole number from 1 to 2^63 - 1 is refused" with scenarios {
  size = each("0", "-5", "9223372036854775808", "1.5", "5e8", "500M", "5,000", "5_000", "0x10", "")
  with_tool(() => {
    run = run_command("--expected-size {size}", input: inputs.no_valley)
    expect run.exit_code == 2 and run.stdout == "" and run.stderr.contains("--expected-size")
  })
}

const shallow_hexaploid: Str = embed "cases/shallow_hexaploid.histo"

test "a polyploid is matched by one set's size, and buys reads by that column" with scenarios {
  stdout = """
    More than one depth fits about as well, and the histogram can't choose between
    these interpretations.

                                    Interpretation 1  Interpretation 2  Interpretation 3
    Genome size (bases)                1,064,680,978       483,133,764       149,582,632
      all 6 sets                       6,388,085,868     2,898,802,584       897,495,792
    Repeated share                             86.4%             29.8%              8.6%
    Bases differing between copies             2.34%             1.19%             5.53%
    Word depth                                  8.4x             17.6x             48.7x
      per chromosome copy                       1.4x              2.9x              8.1x
    Misfit                                     0.65%             0.02%             0.36%

    Word occurrences                   9,586,074,988     9,586,074,988     9,586,074,988
      errors (valley at 11)              648,611,398     1,069,176,431     2,293,921,668
      fitted peaks                     8,937,463,590     8,516,898,557     7,292,153,320
      high tail (above 175)                        0                 0                 0

    Interpretation 2 matches the expected size of 500,000,000.

    More sequencing: needed. It takes 412% more reads to reach the target word depth of 90x.

    """

  with_tool(() => {
    run = run_command("--ploidy 6 --expected-size 500000000", input: shallow_hexaploid)
    expect run == CommandResult { stdout }
  })
}

// 500 million bases, read at 45x.
const deep_match: Str = embed "cases/deep_match.histo"

test "a match that reaches the target needs no more reads" with scenarios {
  stdout = """
    Halving the depth fits about as well or better, and the histogram can't choose between
    these interpretations. An inbred line points to the one whose copies differ least.

                                    Interpretation 1  Interpretation 2
    Genome size (bases)                  999,978,448       499,986,609
    Repeated share                             68.9%             20.0%
    Bases differing between copies             0.00%             2.00%
    Word depth                                 22.5x             45.0x
      per chromosome copy                      11.3x             22.5x
    Misfit                                     0.01%             0.01%

    Word occurrences                  23,965,398,815    23,965,398,815
      errors (valley at 5)             1,465,440,999     1,465,440,995
      fitted peaks                    21,966,430,934    21,966,430,938
      high tail (above 99)               533,526,882       533,526,882

    Interpretation 2 matches the expected size of 500,000,000.

    More sequencing: not needed. Interpretation 2 reaches the target word depth of 30x.

    """

  with_tool(() => {
    expect run_command("--expected-size 500000000", input: deep_match) == CommandResult { stdout }
  })
}

test "a polyploid's match that reaches the target that's given needs no more reads" with scenarios {
  with_tool(() => {
    shown = report_for(shallow_hexaploid, "--ploidy 6 --target-depth 48 --expected-size 150000000")
    expect shown.contains("Interpretation 3 matches")
    expect shown.ends_with(": not needed. Interpretation 3 reaches the target word depth of 48x.")
  })
}

test "a match is measured against the target that's given" with scenarios {
  (target, verdict) = each(
    (12, "not needed. The reads reach"),
    (24, "not needed. Interpretation 2 reaches the target word depth of 24x."),
    (36, "needed. It takes 50% more"),
  )

  with_tool(() => {
    expect report_for(two_columns, "--expected-size 500000000 --target-depth {target} -k 31")
      .contains("More sequencing: {verdict}")
  })
}

test "a match doesn't make a doubtful peak the plant's own" with scenarios {
  (input, size) = each((inputs.chloroplast, 130_000), (inputs.contaminated, 1_600_000_000))
  with_tool(() => {
    shown = report_for(input, "--expected-size {size}")
    expect shown.contains(" matches the expected size") and not shown.contains("Nothing here")
    expect shown.ends_with("so check the sample first.")
  })
}
