// These tests run the real main on a simulated machine.
import server/scenarios { CommandResult, run_command, start_command }
import ./samples

fn with_tool(scene: fn()) {
  scenarios.run(main, autostart: false, files: [("shallow", "1 9000\n2 800\n3 70\n4 6\n")], scene)
}

test "the histogram comes from a file or from standard input" with scenarios {
  with_tool(() => {
    from_file = run_command("shallow")
    expect from_file.stdout.contains("10,834")
    expect run_command("", input: "1 9000\n2 800\n3 70\n4 6\n") == from_file
    expect run_command("-", input: "\u{feff}1 9000\n2 800\n3 70\n4 6") == from_file
  })
}

fn refusal(message: Str) -> CommandResult {
  CommandResult { exit_code: 2, stderr: "genome-size: {message}\n" }
}

test "input that can't be used exits with 2, and prints no report" with scenarios {
  with_tool(() => {
    expect run_command("x") == refusal("\"x\": no such file or folder")
    expect run_command("", input: "") == refusal("the histogram has no words")
    expect run_command("", input: "1 5\n2 x\n")
      == refusal("line 2: expected two whole numbers: times seen, and how many words")
  })
}

test "lost output exits with 3" with scenarios {
  with_tool(() => {
    process = start_command("shallow")
    process.close_output()
    expect process.wait_for_exit(1m) == 3
  })
}

test "with no valley, no size is given" with scenarios {
  stdout = """
    No size is given: there is no valley after the error spike.

    Word occurrences: 10,834

    More sequencing: needed, to bring the genome's peak clear of the errors.

    """

  with_tool(() => {
    expect run_command("shallow") == CommandResult { exit_code: 1, stdout }
  })
}

// 100 million unique bases, with a fifth of the words differing, at a word depth of 40.
fn outbred() -> Text { samples.ideal(20.0, [4e7, 8e7]) }

// The report of a run that gives a size, with single spaces between its words.
fn report_for(input: Str, arguments: Str = "") -> Text {
  run = run_command(arguments, input: input)
  expect run.exit_code == 0 and run.stderr == ""
  run.stdout.words().list().join(" ")
}

test "a clear histogram gets one column of figures" with scenarios {
  stdout = """
    Genome size (bases)               125,007,669
    Repeated share                          20.0%
    Bases differing between copies          1.06%
    Word depth                              40.0x
      per chromosome copy                   20.0x
    Misfit                                  0.08%

    Word occurrences                5,444,444,487
      errors (valley at 6)            444,488,043
      fitted peaks                  3,999,956,444
      high tail (above 175)         1,000,000,000

    More sequencing: not needed. The reads reach the target word depth of 30x.

    """

  input = outbred() + "1000000000 1\n"  // This adds 25 million repeated bases.
  with_tool(() => {
    expect run_command("", input: input) == CommandResult { stdout }
  })
}

test "both interpretations are shown when half the depth fits as well" with scenarios {
  with_tool(() => {
    shown = report_for(samples.ideal(20.0, [1e8, 5e7]))
    expect shown.starts_with("Halving the depth fits about as well")
    expect shown.contains("Interpretation 1 Interpretation 2 Genome size")
    expect shown.contains("share 50.0% 0.0% Bases differing between copies 0.00% 3.25%")
    expect shown.contains("Word depth 20.0x 40.0x")
  })
}

test "the word length turns differing words into differing bases" with scenarios {
  with_tool(() => {
    expect report_for(outbred(), "-k 31").contains("between copies 0.72%")
    expect run_command("-k 0 shallow").exit_code == 2
  })
}

test "a capped histogram and a polyploid's each get a warning" with scenarios {
  with_tool(() => {
    expect report_for(outbred() + "10001 5000\n").contains("seems capped at 10,001")
    expect report_for(samples.ideal(50.0, [4e7, 4e7, 1e8])).contains("the peaks fit poorly")
    expect report_for(samples.ideal(20.0, [6e7, 3e7, 2e7, 1e8])).contains("may be a polyploid")
  })
}

test "more sequencing is needed below the target depth, and not at it" with scenarios {
  with_tool(() => {
    expect report_for(outbred(), "--target-depth 40").contains("sequencing: not needed")
    expect report_for(outbred(), "--target-depth 41").contains(": needed. It takes 3% more")
    expect report_for(outbred(), "--target-depth 44").contains(": needed. It takes 10% more")
    expect report_for(samples.ideal(7.5, [4e7, 8e7])).contains(": needed. It takes 100% more")
  })
}

test "the advice covers both interpretations" with scenarios {
  input = samples.ideal(20.0, [1e8, 5e7])
  with_tool(() => {
    expect report_for(input, "--target-depth 20").contains("sequencing: not needed")
    expect report_for(input).contains("on the interpretation. At the lowest depth, it takes 50%")
    expect report_for(input, "--target-depth 60").contains(": needed. It takes 200% more")
  })
}

test "each other reason for giving no size has its own message and advice" with scenarios {
  (input, reason, verdict) = each(
    ("7 5\n8 400\n9 900\n10 500\n11 5", "has no error spike", "unknown"),
    ("1 900\n8 400\n9 900\n10 800\n11 700", "stops in the middle", "unknown"),
    ("1 900000\n8 400\n9 900\n10 500\n11 5", "too small to be the genome's", "needed"),
  )

  with_tool(() => {
    run = run_command("", input: input)
    expect run.exit_code == 1 and not run.stdout.contains("Genome size")
    expect run.stdout.contains(reason) and run.stdout.contains("More sequencing: {verdict}")
  })
}

test "a peak at an absurd depth is a poor fit, and not a crash" with scenarios {
  depth = each(10, 15, 22) * 10_000_000_000_000_000
  input = "1 900\n{depth} 20\n{depth + 1} 20\n{depth + 2} 1\n"
  with_tool(() => { expect report_for(input).contains("the peaks fit poorly") })
}

test "a peak that fits poorly at every depth is shown at all three" with scenarios {
  with_tool(() => {
    shown = report_for("1 20\n12 208\n13 343\n14 1\n15 1\n")
    expect shown.contains("Interpretation 1 Interpretation 2 Interpretation 3 Genome size")
    expect shown.contains("Word depth 12.7x 25.5x 48.6x")
    expect shown.contains("the peaks fit poorly")
  })
}

test "very deep repeats get a warning, which depends on the word length" with scenarios {
  input = outbred() + "8000 700000\n9000 1\n"
  with_tool(() => {
    expect report_for(input, "-k 31").contains("their misreadings could make the tallest peak")
    expect not report_for(input).contains("Warning")
  })
}

test "a tetraploid keeps its own depth beside the halved one, with a warning" with scenarios {
  with_tool(() => {
    shown = report_for(samples.ideal(15.0, [1.5e7, 1.1e7, 1.5e7, 8e7]))
    expect shown.contains("Word depth 29.9x 58.0x")
    expect shown.contains("The plant may be a polyploid")
  })
}

// The contaminant has a thirteenth of the reads, at a sixth of the plant's depth.
test "a contaminant that makes the tallest peak is warned of" with scenarios {
  input = samples.ideal(10.0, [5e7, 0.0, 0.0, 0.0, 0.0, 1e8])
  with_tool(() => {
    expect report_for(input).contains("the tallest is a contaminant's")
  })
}

test "a chloroplast that's taken for the genome is warned of" with scenarios {
  with_tool(() => {
    expect report_for(samples.skim(0.5, 0.2)).contains("chloroplast")
  })
}
