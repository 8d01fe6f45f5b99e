// The warnings that go with a size, and whether more sequencing is needed.
import server/scenarios { CommandResult, run_command }
import ../samples
import ./inputs
import ./runs { report_for, with_tool }

test "a capped histogram and a polyploid's each get a warning" with scenarios {
  with_tool(() => {
    expect report_for(inputs.outbred() + "10001 5000\n").contains("seems capped at 10,001")
    expect report_for(samples.ideal(50.0, [4e7, 4e7, 1e8])).contains("the peaks fit poorly")
    expect report_for(samples.ideal(20.0, [6e7, 3e7, 2e7, 1e8])).contains("may be a polyploid")
  })
}

test "a tetraploid keeps its own depth beside the halved one, with a warning" with scenarios {
  with_tool(() => {
    shown = report_for(samples.ideal(15.0, [1.5e7, 1.1e7, 1.5e7, 8e7]))
    expect shown.contains("Word depth 29.9x 58.0x")
    expect shown.contains("The plant may be a polyploid")
  })
}

// A triploid that's read at 90x.
const undeclared_triploid: Str = embed "../cases/undeclared_triploid.histo"

test "a triploid without --ploidy gets two warnings, in order" with scenarios {
  stdout = """
    Halving the depth fits about as well or better, and the histogram can't choose between
    these interpretations. An inbred line points to the one whose copies differ least.

                                    Interpretation 1  Interpretation 2  Interpretation 3
    Genome size (bases)                  279,647,925       153,806,328        79,929,365
    Repeated share                             91.5%              8.0%             30.4%
    Bases differing between copies             0.41%             0.79%  too many to tell
    Word depth                                 45.1x             81.9x            156.0x
      per chromosome copy                      22.6x             41.0x             78.0x
    Misfit                                    17.66%            24.01%            31.43%

    Word occurrences                  12,899,999,597    12,899,999,597    12,899,999,597
      errors (valley at 6)               299,997,151       299,999,670       427,790,020
      fitted peaks                    12,600,002,446    12,599,999,927    12,472,209,577
      high tail (above 400)                        0                 0                 0

    Warning: the peaks fit poorly, so don't rely on these figures. The plant may not
    be diploid, or the sample may be contaminated.

    Warning: an interpretation has most of the genome duplicated. The plant may be a
    polyploid, whose size then counts more than one set, or the sample may be contaminated.

    More sequencing: not needed. The reads reach the target word depth of 30x.

    """

  with_tool(() => {
    expect run_command("", input: undeclared_triploid) == CommandResult { stdout }
  })
}

test "very deep repeats get a warning, which depends on the word length" with scenarios {
  input = inputs.outbred() + "8000 700000\n9000 1\n"
  with_tool(() => {
    expect report_for(input, "-k 31").contains("their misreadings could make the tallest peak")
    expect not report_for(input).contains("Warning")
  })
}

// The contaminant has a thirteenth of the reads, at a sixth of the plant's depth.
test "a contaminant that makes the tallest peak is warned of" with scenarios {
  input = samples.ideal(10.0, [5e7, 0.0, 0.0, 0.0, 0.0, 1e8])
  with_tool(() => {
    expect report_for(input).contains("the tallest is a contaminant's")
  })
}

test "a chloroplast that's taken for the genome is warned of" with scenarios {
  with_tool(() => {
    expect report_for(samples.skim(0.5, 0.2)).contains("chloroplast")
  })
}

test "more sequencing is needed below the target depth, and not at it" with scenarios {
  with_tool(() => {
    expect report_for(inputs.outbred(), "--target-depth 40").contains("sequencing: not needed")
    expect report_for(inputs.outbred(), "--target-depth 41").contains(": needed. It takes 3% more")
    expect report_for(inputs.outbred(), "--target-depth 44").contains(": needed. It takes 10% more")
    expect report_for(samples.ideal(7.5, [4e7, 8e7])).contains(": needed. It takes 100% more")
  })
}

test "the advice covers both interpretations" with scenarios {
  input = samples.ideal(20.0, [1e8, 5e7])
  with_tool(() => {
    expect report_for(input, "--target-depth 20").contains("sequencing: not needed")
    expect report_for(input).contains("on the interpretation. At the lowest depth, it takes 50%")
    expect report_for(input, "--target-depth 60").contains(": needed. It takes 200% more")
  })
}

test "a chloroplast's depth isn't said to be enough" with scenarios {
  stdout = """
    Halving the depth fits about as well or better, and the histogram can't choose between
    these interpretations. An inbred line points to the one whose copies differ least.

                                    Interpretation 1  Interpretation 2
    Genome size (bases)                      129,991            64,995
    Repeated share                              0.0%              0.0%
    Bases differing between copies             0.00%  too many to tell
    Word depth                                480.0x            960.0x
      per chromosome copy                     240.0x            480.0x
    Misfit                                     0.01%             0.01%

    Word occurrences                     312,395,691       312,395,691
      errors (valley at 10)              249,999,994       249,999,994
      fitted peaks                        62,395,697        62,395,697
      high tail (above 2155)                       0                 0

    Warning: this is too small for a flowering plant, so the peak may be the chloroplast's or a
    contaminant's. If it is, the plant needs far more sequencing.

    More sequencing: unknown. The peak may not be the plant's own, so check the sample first.

    """

  with_tool(() => {
    expect run_command("", input: inputs.chloroplast) == CommandResult { stdout }
  })
}

test "a contaminant's depth isn't used to ask for more reads" with scenarios {
  stdout = """
    Halving the depth fits about as well or better, and the histogram can't choose between
    these interpretations. An inbred line points to the one whose copies differ least.

                                    Interpretation 1  Interpretation 2
    Genome size (bases)                3,245,961,048     1,629,759,501
    Repeated share                             92.3%             99.9%
    Bases differing between copies             0.00%             0.79%
    Word depth                                 10.0x             19.9x
      per chromosome copy                       5.0x              9.9x
    Misfit                                     0.29%             0.88%

    Word occurrences                  34,969,136,183    34,969,136,183
      errors (valley at 4)             2,470,493,427     2,470,177,028
      fitted peaks                     2,575,088,233     2,575,404,632
      high tail (above 40)            29,923,554,523    29,923,554,523

    Warning: a deeper peak holds more of the reads than the tallest, and was counted as repeats.
    If it's the plant's own and the tallest is a contaminant's, the size is several times too high.

    More sequencing: unknown. The peak may not be the plant's own, so check the sample first.

    """

  with_tool(() => {
    expect run_command("", input: inputs.contaminated) == CommandResult { stdout }
  })
}

test "with misread repeats, the depth can be enough but isn't said to fall short" with scenarios {
  (arguments, verdict) = each(
    ("--ploidy 2", "not needed. The reads reach the target word depth of 30x"),
    ("--target-depth 40", "not needed. The reads reach the target word depth of 40x"),
    (
      "--target-depth 41",
      "unknown. The peak may not be the plant's own, so check the sample first",
    ),
  )

  stdout = """
    Genome size (bases)                400,027,160
    Repeated share                           75.0%
    Bases differing between copies           1.06%
    Word depth                               40.0x
      per chromosome copy                    20.0x
    Misfit                                   0.08%

    Word occurrences                16,444,453,487
      errors (valley at 6)             444,488,043
      fitted peaks                   3,999,956,444
      high tail (above 175)         12,000,009,000

    Warning: some repeats are so deep that their misreadings could make the tallest peak.
    If they do, the size is several times too high and the depth too low. Look for a deeper peak.

    More sequencing: {verdict}.

    """

  input = inputs.outbred() + "8000 1500000\n9000 1\n"
  with_tool(() => {
    expect run_command(arguments, input: input) == CommandResult { stdout }
  })
}
