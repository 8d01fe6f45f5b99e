// The command's input, options and exit codes. The tests of its reports are in command/.
import server/scenarios { CommandResult, run_command, start_command }
import ./command/inputs
import ./command/runs { report_for, with_tool }

fn refusal(message: Str) -> CommandResult {
  CommandResult { exit_code: 2, stderr: "genome-size: {message}\n" }
}

test "the histogram comes from a file or from standard input" with scenarios {
  with_tool(() => {
    from_file = run_command("shallow")
    expect from_file.stdout.contains("10,834")
    expect run_command("", input: "1 9000\n2 800\n3 70\n4 6\n") == from_file
    expect run_command("-", input: "\u{feff}1 9000\n2 800\n3 70\n4 6") == from_file
  })
}

// 300 million bases, 2% of which differ, read at 40x in words of 31 bases.
const reversed_crlf: Str = embed "cases/reversed_crlf.histo"

test "a named file may have a comment, tabs, CRLF and reversed rows" with scenarios {
  stdout = """
    Halving the depth fits about as well or better, and the histogram can't choose between
    these interpretations. An inbred line points to the one whose copies differ least.

                                    Interpretation 1  Interpretation 2
    Genome size (bases)                  599,991,721       299,995,862
    Repeated share                             53.5%              0.0%
    Bases differing between copies             0.00%             2.00%
    Word depth                                 20.0x             40.0x
      per chromosome copy                      10.0x             20.0x
    Misfit                                     0.02%             0.02%

    Word occurrences                  12,300,000,049    12,300,000,049
      errors (valley at 4)               300,017,541       300,017,541
      fitted peaks                    11,999,982,508    11,999,982,508
      high tail (above 90)                         0                 0

    More sequencing: it depends on the interpretation. At the lowest depth, it takes
    50% more reads to reach the target word depth of 30x.

    """

  with_tool(() => {
    scenarios.write_file("plant.histo", reversed_crlf)
    expect run_command("-k 31 plant.histo") == CommandResult { stdout }
  })
}

test "input that can't be used exits with 2, and prints no report" with scenarios {
  with_tool(() => {
    expect run_command("x") == refusal("\"x\": no such file or folder")
    expect run_command("", input: "") == refusal("the histogram has no words")
    expect run_command("", input: "1 5\n2 x\n")
      == refusal("line 2: expected two whole numbers: times seen, and how many words")
  })
}

test "a repeated depth is refused by its line, before a later damaged line" with scenarios {
  with_tool(() => {
    expect run_command("", input: "# two runs\n1 900\n2 80\n\n1 700\n2 x\n")
      == refusal("line 5: an earlier line has the same number of times seen")
  })
}

test "lost output exits with 3" with scenarios {
  with_tool(() => {
    process = start_command("shallow")
    process.close_output()
    expect process.wait_for_exit(1m) == 3
  })
}

test "the word length turns differing words into differing bases" with scenarios {
  with_tool(() => {
    expect report_for(inputs.outbred(), "-k 31").contains("between copies 0.72%")
    expect run_command("-k 0 shallow").exit_code == 2
  })
}

test "a ploidy outside 2 to 6 is refused" with scenarios {
  ploidy = each("7", "1", "0", "-4", "3.5", "four")
  with_tool(() => {
    run = run_command("--ploidy {ploidy}", input: inputs.no_valley)
    expect run.exit_code == 2 and run.stdout == "" and run.stderr.contains("--ploidy")
  })
}

test "an inbred polyploid is to be sized with --inbred alone" with scenarios {
  ploidy = each(3..=6)
  with_tool(() => {
    run = run_command("--ploidy {ploidy} --inbred", input: inputs.no_valley)
    expect run.exit_code == 2 and run.stdout == ""
    expect run.stderr.contains("an inbred polyploid, such as wheat, with --inbred alone")
  })
}

test "a ploidy of 2 is the default, with or without --inbred" with scenarios {
  arguments = each("", "--inbred")
  with_tool(() => {
    expect run_command("--ploidy 2 {arguments}", input: inputs.inbred)
      == run_command(arguments, input: inputs.inbred)
  })
}

test "an expected size that isn't a whole number from 1 to 2^63 - 1 is refused" with scenarios {
  size = each("0", "-5", "9223372036854775808", "1.5", "5e8", "500M", "5,000", "5_000", "0x10", "")
  with_tool(() => {
    run = run_command("--expected-size {size}", input: inputs.no_valley)
    expect run.exit_code == 2 and run.stdout == "" and run.stderr.contains("--expected-size")
  })
}
