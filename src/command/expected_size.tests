// Which column matches --expected-size, and how that changes the advice.
import server/scenarios { CommandResult, run_command }
import ./inputs
import ./runs { report_for, with_tool }

// 480 million bases, read at 24x.
const two_columns: Str = embed "../cases/two_columns.histo"

test "an expected size picks the column that's within a fifth of it, if any" with scenarios {
  (size, subject, extra) = each(
    ("599,694,345", "Interpretation 2", 25),
    ("599,694,346", "Nothing here", 150),
    ("799,825,715", "Interpretation 1", 150),
    ("799,825,714", "Nothing here", 150),
    ("1", "Nothing here", 150),
    ("9,223,372,036,854,775,807", "Nothing here", 150),
  )

  stdout = """
    Halving the depth fits about as well or better, and the histogram can't choose between
    these interpretations. An inbred line points to the one whose copies differ least.

                                    Interpretation 1  Interpretation 2
    Genome size (bases)                  959,790,858       479,755,476
    Repeated share                             63.9%             28.6%
    Bases differing between copies             0.00%             2.57%
    Word depth                                 12.0x             24.0x
      per chromosome copy                       6.0x             12.0x
    Misfit                                     0.01%             0.06%

    Word occurrences                  12,268,579,404    12,268,579,404
      errors (valley at 3)               750,329,535       750,317,631
      fitted peaks                    10,763,318,176    10,763,330,080
      high tail (above 54)               754,931,693       754,931,693

    {subject} matches the expected size of {size}.

    More sequencing: needed. It takes {extra}% more reads to reach the target word depth of 30x.

    """

  digits = size.replace(",", "")
  with_tool(() => {
    expect run_command("--expected-size {digits}", input: two_columns) == CommandResult { stdout }
  })
}

const capped_inbred: Str = embed "../cases/capped_inbred.histo"

test "a lone column's match comes between the table and the warnings" with scenarios {
  stdout = """
    Genome size (bases)                691,268,945
    Repeated share                           34.2%
    Bases differing between copies           0.00%
    Word depth                               25.0x
      per chromosome copy                    12.5x
    Misfit                                   0.01%

    Word occurrences                18,421,631,267
      errors (valley at 6)           1,139,792,574
      fitted peaks                  16,622,357,281
      high tail (above 108)            659,481,412

    The estimate matches the expected size of 700,000,000.

    Warning: the histogram seems capped at 150, so the size and the repeated
    share may be too low, and the differing bases too high. Check that the file is whole, or
    count the words again with a higher cap.

    More sequencing: needed. It takes 20% more reads to reach the target word depth of 30x.

    """

  with_tool(() => {
    run = run_command("--inbred --expected-size 700000000", input: capped_inbred)
    expect run == CommandResult { stdout }
  })
}

const shallow_hexaploid: Str = embed "../cases/shallow_hexaploid.histo"

test "a polyploid is matched by one set's size, and buys reads by that column" with scenarios {
  stdout = """
    More than one depth fits about as well, and the histogram can't choose between
    these interpretations.

                                    Interpretation 1  Interpretation 2  Interpretation 3
    Genome size (bases)                1,064,680,978       483,133,764       149,582,632
      all 6 sets                       6,388,085,868     2,898,802,584       897,495,792
    Repeated share                             86.4%             29.8%              8.6%
    Bases differing between copies             2.34%             1.19%             5.53%
    Word depth                                  8.4x             17.6x             48.7x
      per chromosome copy                       1.4x              2.9x              8.1x
    Misfit                                     0.65%             0.02%             0.36%

    Word occurrences                   9,586,074,988     9,586,074,988     9,586,074,988
      errors (valley at 11)              648,611,398     1,069,176,431     2,293,921,668
      fitted peaks                     8,937,463,590     8,516,898,557     7,292,153,320
      high tail (above 175)                        0                 0                 0

    Interpretation 2 matches the expected size of 500,000,000.

    More sequencing: needed. It takes 412% more reads to reach the target word depth of 90x.

    """

  with_tool(() => {
    run = run_command("--ploidy 6 --expected-size 500000000", input: shallow_hexaploid)
    expect run == CommandResult { stdout }
  })
}

// 500 million bases, read at 45x.
const deep_match: Str = embed "../cases/deep_match.histo"

test "a match that reaches the target needs no more reads" with scenarios {
  stdout = """
    Halving the depth fits about as well or better, and the histogram can't choose between
    these interpretations. An inbred line points to the one whose copies differ least.

                                    Interpretation 1  Interpretation 2
    Genome size (bases)                  999,978,448       499,986,609
    Repeated share                             68.9%             20.0%
    Bases differing between copies             0.00%             2.00%
    Word depth                                 22.5x             45.0x
      per chromosome copy                      11.3x             22.5x
    Misfit                                     0.01%             0.01%

    Word occurrences                  23,965,398,815    23,965,398,815
      errors (valley at 5)             1,465,440,999     1,465,440,995
      fitted peaks                    21,966,430,934    21,966,430,938
      high tail (above 99)               533,526,882       533,526,882

    Interpretation 2 matches the expected size of 500,000,000.

    More sequencing: not needed. Interpretation 2 reaches the target word depth of 30x.

    """

  with_tool(() => {
    expect run_command("--expected-size 500000000", input: deep_match) == CommandResult { stdout }
  })
}

test "a polyploid's match that reaches the target that's given needs no more reads" with scenarios {
  with_tool(() => {
    shown = report_for(shallow_hexaploid, "--ploidy 6 --target-depth 48 --expected-size 150000000")
    expect shown.contains("Interpretation 3 matches")
    expect shown.ends_with(": not needed. Interpretation 3 reaches the target word depth of 48x.")
  })
}

test "a match is measured against the target that's given" with scenarios {
  (target, verdict) = each(
    (12, "not needed. The reads reach"),
    (24, "not needed. Interpretation 2 reaches the target word depth of 24x."),
    (36, "needed. It takes 50% more"),
  )

  with_tool(() => {
    expect report_for(two_columns, "--expected-size 500000000 --target-depth {target} -k 31")
      .contains("More sequencing: {verdict}")
  })
}

test "a match doesn't make a doubtful peak the plant's own" with scenarios {
  (input, size) = each((inputs.chloroplast, 130_000), (inputs.contaminated, 1_600_000_000))
  with_tool(() => {
    shown = report_for(input, "--expected-size {size}")
    expect shown.contains(" matches the expected size") and not shown.contains("Nothing here")
    expect shown.ends_with("so check the sample first.")
  })
}
