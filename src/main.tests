// These tests run the real main on a simulated machine.
import server/scenarios { CommandResult, run_command, start_command }
import ./samples
import ./command/inputs
import ./command/runs { report_for, with_tool }

test "the histogram comes from a file or from standard input" with scenarios {
  with_tool(() => {
    from_file = run_command("shallow")
    expect from_file.stdout.contains("10,834")
    expect run_command("", input: "1 9000\n2 800\n3 70\n4 6\n") == from_file
    expect run_command("-", input: "\u{feff}1 9000\n2 800\n3 70\n4 6") == from_file
  })
}

// 300 million bases, 2% of which differ, read at 40x in words of 31 bases.
const reversed_crlf: Str = embed "cases/reversed_crlf.histo"

test "a named file may have a comment, tabs, CRLF and reversed rows" with scenarios {
  stdout = """
    Halving the depth fits about as well or better, and the histogram can't choose between
    these interpretations. An inbred line points to the one whose copies differ least.

                                    Interpretation 1  Interpretation 2
    Genome size (bases)                  599,991,721       299,995,862
    Repeated share                             53.5%              0.0%
    Bases differing between copies             0.00%             2.00%
    Word depth                                 20.0x             40.0x
      per chromosome copy                      10.0x             20.0x
    Misfit                                     0.02%             0.02%

    Word occurrences                  12,300,000,049    12,300,000,049
      errors (valley at 4)               300,017,541       300,017,541
      fitted peaks                    11,999,982,508    11,999,982,508
      high tail (above 90)                         0                 0

    More sequencing: it depends on the interpretation. At the lowest depth, it takes
    50% more reads to reach the target word depth of 30x.

    """

  with_tool(() => {
    scenarios.write_file("plant.histo", reversed_crlf)
    expect run_command("-k 31 plant.histo") == CommandResult { stdout }
  })
}

fn refusal(message: Str) -> CommandResult {
  CommandResult { exit_code: 2, stderr: "genome-size: {message}\n" }
}

test "input that can't be used exits with 2, and prints no report" with scenarios {
  with_tool(() => {
    expect run_command("x") == refusal("\"x\": no such file or folder")
    expect run_command("", input: "") == refusal("the histogram has no words")
    expect run_command("", input: "1 5\n2 x\n")
      == refusal("line 2: expected two whole numbers: times seen, and how many words")
  })
}

test "a repeated depth is refused by its line, before a later damaged line" with scenarios {
  with_tool(() => {
    expect run_command("", input: "# two runs\n1 900\n2 80\n\n1 700\n2 x\n")
      == refusal("line 5: an earlier line has the same number of times seen")
  })
}

test "lost output exits with 3" with scenarios {
  with_tool(() => {
    process = start_command("shallow")
    process.close_output()
    expect process.wait_for_exit(1m) == 3
  })
}

test "the word length turns differing words into differing bases" with scenarios {
  with_tool(() => {
    expect report_for(inputs.outbred(), "-k 31").contains("between copies 0.72%")
    expect run_command("-k 0 shallow").exit_code == 2
  })
}

test "a capped histogram and a polyploid's each get a warning" with scenarios {
  with_tool(() => {
    expect report_for(inputs.outbred() + "10001 5000\n").contains("seems capped at 10,001")
    expect report_for(samples.ideal(50.0, [4e7, 4e7, 1e8])).contains("the peaks fit poorly")
    expect report_for(samples.ideal(20.0, [6e7, 3e7, 2e7, 1e8])).contains("may be a polyploid")
  })
}

test "more sequencing is needed below the target depth, and not at it" with scenarios {
  with_tool(() => {
    expect report_for(inputs.outbred(), "--target-depth 40").contains("sequencing: not needed")
    expect report_for(inputs.outbred(), "--target-depth 41").contains(": needed. It takes 3% more")
    expect report_for(inputs.outbred(), "--target-depth 44").contains(": needed. It takes 10% more")
    expect report_for(samples.ideal(7.5, [4e7, 8e7])).contains(": needed. It takes 100% more")
  })
}

test "the advice covers both interpretations" with scenarios {
  input = samples.ideal(20.0, [1e8, 5e7])
  with_tool(() => {
    expect report_for(input, "--target-depth 20").contains("sequencing: not needed")
    expect report_for(input).contains("on the interpretation. At the lowest depth, it takes 50%")
    expect report_for(input, "--target-depth 60").contains(": needed. It takes 200% more")
  })
}

test "very deep repeats get a warning, which depends on the word length" with scenarios {
  input = inputs.outbred() + "8000 700000\n9000 1\n"
  with_tool(() => {
    expect report_for(input, "-k 31").contains("their misreadings could make the tallest peak")
    expect not report_for(input).contains("Warning")
  })
}

test "a tetraploid keeps its own depth beside the halved one, with a warning" with scenarios {
  with_tool(() => {
    shown = report_for(samples.ideal(15.0, [1.5e7, 1.1e7, 1.5e7, 8e7]))
    expect shown.contains("Word depth 29.9x 58.0x")
    expect shown.contains("The plant may be a polyploid")
  })
}

// A triploid that's read at 90x.
const undeclared_triploid: Str = embed "cases/undeclared_triploid.histo"

test "a triploid without --ploidy gets two warnings, in order" with scenarios {
  stdout = """
    Halving the depth fits about as well or better, and the histogram can't choose between
    these interpretations. An inbred line points to the one whose copies differ least.

                                    Interpretation 1  Interpretation 2  Interpretation 3
    Genome size (bases)                  279,647,925       153,806,328        79,929,365
    Repeated share                             91.5%              8.0%             30.4%
    Bases differing between copies             0.41%             0.79%  too many to tell
    Word depth                                 45.1x             81.9x            156.0x
      per chromosome copy                      22.6x             41.0x             78.0x
    Misfit                                    17.66%            24.01%            31.43%

    Word occurrences                  12,899,999,597    12,899,999,597    12,899,999,597
      errors (valley at 6)               299,997,151       299,999,670       427,790,020
      fitted peaks                    12,600,002,446    12,599,999,927    12,472,209,577
      high tail (above 400)                        0                 0                 0

    Warning: the peaks fit poorly, so don't rely on these figures. The plant may not
    be diploid, or the sample may be contaminated.

    Warning: an interpretation has most of the genome duplicated. The plant may be a
    polyploid, whose size then counts more than one set, or the sample may be contaminated.

    More sequencing: not needed. The reads reach the target word depth of 30x.

    """

  with_tool(() => {
    expect run_command("", input: undeclared_triploid) == CommandResult { stdout }
  })
}

// The contaminant has a thirteenth of the reads, at a sixth of the plant's depth.
test "a contaminant that makes the tallest peak is warned of" with scenarios {
  input = samples.ideal(10.0, [5e7, 0.0, 0.0, 0.0, 0.0, 1e8])
  with_tool(() => {
    expect report_for(input).contains("the tallest is a contaminant's")
  })
}

test "a chloroplast that's taken for the genome is warned of" with scenarios {
  with_tool(() => {
    expect report_for(samples.skim(0.5, 0.2)).contains("chloroplast")
  })
}

test "a chloroplast's depth isn't said to be enough" with scenarios {
  stdout = """
    Halving the depth fits about as well or better, and the histogram can't choose between
    these interpretations. An inbred line points to the one whose copies differ least.

                                    Interpretation 1  Interpretation 2
    Genome size (bases)                      129,991            64,995
    Repeated share                              0.0%              0.0%
    Bases differing between copies             0.00%  too many to tell
    Word depth                                480.0x            960.0x
      per chromosome copy                     240.0x            480.0x
    Misfit                                     0.01%             0.01%

    Word occurrences                     312,395,691       312,395,691
      errors (valley at 10)              249,999,994       249,999,994
      fitted peaks                        62,395,697        62,395,697
      high tail (above 2155)                       0                 0

    Warning: this is too small for a flowering plant, so the peak may be the chloroplast's or a
    contaminant's. If it is, the plant needs far more sequencing.

    More sequencing: unknown. The peak may not be the plant's own, so check the sample first.

    """

  with_tool(() => {
    expect run_command("", input: inputs.chloroplast) == CommandResult { stdout }
  })
}

test "a contaminant's depth isn't used to ask for more reads" with scenarios {
  stdout = """
    Halving the depth fits about as well or better, and the histogram can't choose between
    these interpretations. An inbred line points to the one whose copies differ least.

                                    Interpretation 1  Interpretation 2
    Genome size (bases)                3,245,961,048     1,629,759,501
    Repeated share                             92.3%             99.9%
    Bases differing between copies             0.00%             0.79%
    Word depth                                 10.0x             19.9x
      per chromosome copy                       5.0x              9.9x
    Misfit                                     0.29%             0.88%

    Word occurrences                  34,969,136,183    34,969,136,183
      errors (valley at 4)             2,470,493,427     2,470,177,028
      fitted peaks                     2,575,088,233     2,575,404,632
      high tail (above 40)            29,923,554,523    29,923,554,523

    Warning: a deeper peak holds more of the reads than the tallest, and was counted as repeats.
    If it's the plant's own and the tallest is a contaminant's, the size is several times too high.

    More sequencing: unknown. The peak may not be the plant's own, so check the sample first.

    """

  with_tool(() => {
    expect run_command("", input: inputs.contaminated) == CommandResult { stdout }
  })
}

test "with misread repeats, the depth can be enough but isn't said to fall short" with scenarios {
  (arguments, verdict) = each(
    ("--ploidy 2", "not needed. The reads reach the target word depth of 30x"),
    ("--target-depth 40", "not needed. The reads reach the target word depth of 40x"),
    (
      "--target-depth 41",
      "unknown. The peak may not be the plant's own, so check the sample first",
    ),
  )

  stdout = """
    Genome size (bases)                400,027,160
    Repeated share                           75.0%
    Bases differing between copies           1.06%
    Word depth                               40.0x
      per chromosome copy                    20.0x
    Misfit                                   0.08%

    Word occurrences                16,444,453,487
      errors (valley at 6)             444,488,043
      fitted peaks                   3,999,956,444
      high tail (above 175)         12,000,009,000

    Warning: some repeats are so deep that their misreadings could make the tallest peak.
    If they do, the size is several times too high and the depth too low. Look for a deeper peak.

    More sequencing: {verdict}.

    """

  input = inputs.outbred() + "8000 1500000\n9000 1\n"
  with_tool(() => {
    expect run_command(arguments, input: input) == CommandResult { stdout }
  })
}

test "a ploidy outside 2 to 6 is refused" with scenarios {
  ploidy = each("7", "1", "0", "-4", "3.5", "four")
  with_tool(() => {
    run = run_command("--ploidy {ploidy}", input: inputs.no_valley)
    expect run.exit_code == 2 and run.stdout == "" and run.stderr.contains("--ploidy")
  })
}

test "an inbred polyploid is to be sized with --inbred alone" with scenarios {
  ploidy = each(3..=6)
  with_tool(() => {
    run = run_command("--ploidy {ploidy} --inbred", input: inputs.no_valley)
    expect run.exit_code == 2 and run.stdout == ""
    expect run.stderr.contains("an inbred polyploid, such as wheat, with --inbred alone")
  })
}

test "a ploidy of 2 is the default, with or without --inbred" with scenarios {
  arguments = each("", "--inbred")
  with_tool(() => {
    expect run_command("--ploidy 2 {arguments}", input: inputs.inbred)
      == run_command(arguments, input: inputs.inbred)
  })
}

// 480 million bases, read at 24x.
const two_columns: Str = embed "cases/two_columns.histo"

test "an expected size picks the column that's within a fifth of it, if any" with scenarios {
  (size, subject, extra) = each(
    ("599,694,345", "Interpretation 2", 25),
    ("599,694,346", "Nothing here", 150),
    ("799,825,715", "Interpretation 1", 150),
    ("799,825,714", "Nothing here", 150),
    ("1", "Nothing here", 150),
    ("9,223,372,036,854,775,807", "Nothing here", 150),
  )

  stdout = """
    Halving the depth fits about as well or better, and the histogram can't choose between
    these interpretations. An inbred line points to the one whose copies differ least.

                                    Interpretation 1  Interpretation 2
    Genome size (bases)                  959,790,858       479,755,476
    Repeated share                             63.9%             28.6%
    Bases differing between copies             0.00%             2.57%
    Word depth                                 12.0x             24.0x
      per chromosome copy                       6.0x             12.0x
    Misfit                                     0.01%             0.06%

    Word occurrences                  12,268,579,404    12,268,579,404
      errors (valley at 3)               750,329,535       750,317,631
      fitted peaks                    10,763,318,176    10,763,330,080
      high tail (above 54)               754,931,693       754,931,693

    {subject} matches the expected size of {size}.

    More sequencing: needed. It takes {extra}% more reads to reach the target word depth of 30x.

    """

  digits = size.replace(",", "")
  with_tool(() => {
    expect run_command("--expected-size {digits}", input: two_columns) == CommandResult { stdout }
  })
}

const capped_inbred: Str = embed "cases/capped_inbred.histo"

test "a lone column's match comes between the table and the warnings" with scenarios {
  stdout = """
    Genome size (bases)                691,268,945
    Repeated share                           34.2%
    Bases differing between copies           0.00%
    Word depth                               25.0x
      per chromosome copy                    12.5x
    Misfit                                   0.01%

    Word occurrences                18,421,631,267
      errors (valley at 6)           1,139,792,574
      fitted peaks                  16,622,357,281
      high tail (above 108)            659,481,412

    The estimate matches the expected size of 700,000,000.

    Warning: the histogram seems capped at 150, so the size and the repeated
    share may be too low, and the differing bases too high. Check that the file is whole, or
    count the words again with a higher cap.

    More sequencing: needed. It takes 20% more reads to reach the target word depth of 30x.

    """

  with_tool(() => {
    run = run_command("--inbred --expected-size 700000000", input: capped_inbred)
    expect run == CommandResult { stdout }
  })
}

test "an expected size that isn't a whole number from 1 to 2^63 - 1 is refused" with scenarios {
  size = each("0", "-5", "9223372036854775808", "1.5", "5e8", "500M", "5,000", "5_000", "0x10", "")
  with_tool(() => {
    run = run_command("--expected-size {size}", input: inputs.no_valley)
    expect run.exit_code == 2 and run.stdout == "" and run.stderr.contains("--expected-size")
  })
}

const shallow_hexaploid: Str = embed "cases/shallow_hexaploid.histo"

test "a polyploid is matched by one set's size, and buys reads by that column" with scenarios {
  stdout = """
    More than one depth fits about as well, and the histogram can't choose between
    these interpretations.

                                    Interpretation 1  Interpretation 2  Interpretation 3
    Genome size (bases)                1,064,680,978       483,133,764       149,582,632
      all 6 sets                       6,388,085,868     2,898,802,584       897,495,792
    Repeated share                             86.4%             29.8%              8.6%
    Bases differing between copies             2.34%             1.19%             5.53%
    Word depth                                  8.4x             17.6x             48.7x
      per chromosome copy                       1.4x              2.9x              8.1x
    Misfit                                     0.65%             0.02%             0.36%

    Word occurrences                   9,586,074,988     9,586,074,988     9,586,074,988
      errors (valley at 11)              648,611,398     1,069,176,431     2,293,921,668
      fitted peaks                     8,937,463,590     8,516,898,557     7,292,153,320
      high tail (above 175)                        0                 0                 0

    Interpretation 2 matches the expected size of 500,000,000.

    More sequencing: needed. It takes 412% more reads to reach the target word depth of 90x.

    """

  with_tool(() => {
    run = run_command("--ploidy 6 --expected-size 500000000", input: shallow_hexaploid)
    expect run == CommandResult { stdout }
  })
}

// 500 million bases, read at 45x.
const deep_match: Str = embed "cases/deep_match.histo"

test "a match that reaches the target needs no more reads" with scenarios {
  stdout = """
    Halving the depth fits about as well or better, and the histogram can't choose between
    these interpretations. An inbred line points to the one whose copies differ least.

                                    Interpretation 1  Interpretation 2
    Genome size (bases)                  999,978,448       499,986,609
    Repeated share                             68.9%             20.0%
    Bases differing between copies             0.00%             2.00%
    Word depth                                 22.5x             45.0x
      per chromosome copy                      11.3x             22.5x
    Misfit                                     0.01%             0.01%

    Word occurrences                  23,965,398,815    23,965,398,815
      errors (valley at 5)             1,465,440,999     1,465,440,995
      fitted peaks                    21,966,430,934    21,966,430,938
      high tail (above 99)               533,526,882       533,526,882

    Interpretation 2 matches the expected size of 500,000,000.

    More sequencing: not needed. Interpretation 2 reaches the target word depth of 30x.

    """

  with_tool(() => {
    expect run_command("--expected-size 500000000", input: deep_match) == CommandResult { stdout }
  })
}

test "a polyploid's match that reaches the target that's given needs no more reads" with scenarios {
  with_tool(() => {
    shown = report_for(shallow_hexaploid, "--ploidy 6 --target-depth 48 --expected-size 150000000")
    expect shown.contains("Interpretation 3 matches")
    expect shown.ends_with(": not needed. Interpretation 3 reaches the target word depth of 48x.")
  })
}

test "a match is measured against the target that's given" with scenarios {
  (target, verdict) = each(
    (12, "not needed. The reads reach"),
    (24, "not needed. Interpretation 2 reaches the target word depth of 24x."),
    (36, "needed. It takes 50% more"),
  )

  with_tool(() => {
    expect report_for(two_columns, "--expected-size 500000000 --target-depth {target} -k 31")
      .contains("More sequencing: {verdict}")
  })
}

test "a match doesn't make a doubtful peak the plant's own" with scenarios {
  (input, size) = each((inputs.chloroplast, 130_000), (inputs.contaminated, 1_600_000_000))
  with_tool(() => {
    shown = report_for(input, "--expected-size {size}")
    expect shown.contains(" matches the expected size") and not shown.contains("Nothing here")
    expect shown.ends_with("so check the sample first.")
  })
}
