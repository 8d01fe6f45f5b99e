// A diploid's columns, from a clean plant to a histogram that no depth fits.
import server/scenarios { CommandResult, run_command }
import ../samples
import ./inputs
import ./runs { check_column, figures_in, report_for, with_tool }

test "a clear histogram gets one column of figures" with scenarios {
  stdout = """
    Genome size (bases)               125,007,669
    Repeated share                          20.0%
    Bases differing between copies          1.06%
    Word depth                              40.0x
      per chromosome copy                   20.0x
    Misfit                                  0.08%

    Word occurrences                5,444,444,487
      errors (valley at 6)            444,488,043
      fitted peaks                  3,999,956,444
      high tail (above 175)         1,000,000,000

    More sequencing: not needed. The reads reach the target word depth of 30x.

    """

  input = inputs.outbred() + "1000000000 1\n"  // This adds 25 million repeated bases.
  with_tool(() => {
    expect run_command("", input: input) == CommandResult { stdout }
  })
}

test "both interpretations are shown when half the depth fits as well" with scenarios {
  with_tool(() => {
    shown = report_for(samples.ideal(20.0, [1e8, 5e7]))
    expect shown.starts_with("Halving the depth fits about as well")
    expect shown.contains("Interpretation 1 Interpretation 2 Genome size")
    expect shown.contains("share 50.0% 0.0% Bases differing between copies 0.00% 3.25%")
    expect shown.contains("Word depth 20.0x 40.0x")
  })
}

// 100 million bases, read at 48x, and a small contaminant at under 10x.
const slightly_contaminated: Str = embed "../cases/slightly_contaminated.histo"

test "a small, shallow contaminant adds no column of four times the size" with scenarios {
  stdout = """
    Genome size (bases)               100,755,582
    Repeated share                           0.2%
    Bases differing between copies          1.70%
    Word depth                              47.8x
      per chromosome copy                   23.9x
    Misfit                                  2.01%

    Word occurrences                5,119,200,062
      errors (valley at 4)            300,384,270
      fitted peaks                  4,818,815,792
      high tail (above 108)                     0

    More sequencing: not needed. The reads reach the target word depth of 30x.

    """

  with_tool(() => {
    expect run_command("", input: slightly_contaminated) == CommandResult { stdout }
  })
}

// Each has 100 million bases, 4% of which differ, and was read at 40x. A twentieth of the first was
// read at only 24x. 85% of the second was duplicated before both its chromosome copies changed.
const uneven: Str = embed "../cases/uneven.histo"
const duplicated_then_changed: Str = embed "../cases/duplicated_then_changed.histo"

fn check_true_column_matches(input: Str) {
  run = run_command("--expected-size 100000000", input: input)
  expect run.exit_code == 0
  _ = check_column(run.stdout, 1e8, 40.0, within: 0.03)
  expect run.stdout.contains("Interpretation 2 matches the expected size")
}

test "an unevenly read diploid gets its true column" with scenarios {
  with_tool(() => check_true_column_matches(uneven))
}

test "a duplicated diploid whose copies have both changed gets its true column" with scenarios {
  with_tool(() => check_true_column_matches(duplicated_then_changed))
}

// 100 million bases, 2% of which differ, read unevenly at 40x.
const uneven_close_copies: Str = embed "../cases/uneven_close_copies.histo"

test "an uneven diploid with 2% differing keeps its true column and a warning" with scenarios {
  stdout = """
    Halving the depth fits about as well or better, and the histogram can't choose between
    these interpretations. An inbred line points to the one whose copies differ least.

                                    Interpretation 1  Interpretation 2
    Genome size (bases)                  196,293,363        98,739,214
    Repeated share                             64.2%              0.1%
    Bases differing between copies             0.03%             2.11%
    Word depth                                 20.0x             39.7x
      per chromosome copy                      10.0x             19.9x
    Misfit                                     0.72%             2.04%

    Word occurrences                   4,219,999,966     4,219,999,966
      errors (valley at 4)               299,984,908       300,144,260
      fitted peaks                     3,920,015,058     3,919,855,706
      high tail (above 90)                         0                 0

    Warning: an interpretation has most of the genome duplicated. The plant may be a
    polyploid, whose size then counts more than one set, or the sample may be contaminated.

    More sequencing: it depends on the interpretation. At the lowest depth, it takes
    50% more reads to reach the target word depth of 30x.

    """

  with_tool(() => {
    expect run_command("", input: uneven_close_copies) == CommandResult { stdout }
  })
}

// 100 million bases, 69% of them in pairs and 1.1% differing, read at 24x.
const duplicated: Str = embed "../cases/duplicated.histo"

test "a diploid that's 69% duplicated gets its true column beside the halved one" with scenarios {
  with_tool(() => {
    CommandResult { exit_code, stdout, .. } = run_command("", input: duplicated)
    expect exit_code == 0
    expect figures_in(stdout, "Genome size (bases)") is [_, size] and (size - 1e8).abs() <= 1e6
    expect figures_in(stdout, "Word depth") == [12.0, 24.0]
    expect figures_in(stdout, "Repeated share") is [_, share] and (share - 69.0).abs() <= 1.0
  })
}

// 500 million bases, 77% of them in pairs and 0.6% differing, read at 70x.
const duplicated_deep: Str = embed "../cases/duplicated_deep.histo"

test "a diploid whose tallest peak holds its duplicated words gets its true column" with scenarios {
  with_tool(() => {
    run = run_command("", input: duplicated_deep)
    expect run.exit_code == 0
    _ = check_column(run.stdout, 5e8, 70.0, within: 0.02)
  })
}

test "a tallest peak of duplicated words is warned of as such, and not as a poor fit"
    with scenarios {
  (depth, share, differing) = each((70.0, 0.77, 0.12), (55.0, 0.82, 0.13), (55.0, 0.9, 0.15))
  with_tool(() => {
    shown = run_command("", input: samples.duplicated(depth, share, differing)).stdout
    _ = check_column(shown, 1e8, depth, within: 0.01)
    expect shown.contains("most of the genome duplicated") and not shown.contains("fit poorly")
  })
}

test "a peak that fits poorly at every depth is shown at all three" with scenarios {
  with_tool(() => {
    shown = report_for("1 20\n12 208\n13 343\n14 1\n15 1\n")
    expect shown.contains("Interpretation 1 Interpretation 2 Interpretation 3 Genome size")
    expect shown.contains("Word depth 12.7x 25.5x 48.6x")
    expect shown.contains("the peaks fit poorly")
  })
}

test "a peak at an absurd depth is a poor fit, and not a crash" with scenarios {
  depth = each(10, 15, 22) * 10_000_000_000_000_000
  input = "1 900\n{depth} 20\n{depth + 1} 20\n{depth + 2} 1\n"
  arguments = each("", "--inbred")
  with_tool(() => {
    expect report_for(input, arguments).contains("the peaks fit poorly")
  })
}
