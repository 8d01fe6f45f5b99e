// The reasons for giving no size, and the advice that goes with each.
import server/scenarios { CommandResult, run_command }
import ./inputs
import ./runs { with_tool }

test "with no valley, no size is given" with scenarios {
  stdout = """
    No size is given: there is no valley after the error spike.

    Word occurrences: 10,834

    More sequencing: needed, to bring the genome's peak clear of the errors.

    """

  with_tool(() => {
    expect run_command("shallow") == CommandResult { exit_code: 1, stdout }
  })
}

test "no option changes the report on a histogram with no valley" with scenarios {
  stdout = """
    No size is given: there is no valley after the error spike.

    Word occurrences: 1,081

    More sequencing: needed, to bring the genome's peak clear of the errors.

    """

  arguments = each("--inbred", "--ploidy 5", "--expected-size 500000000")
  with_tool(() => {
    run = run_command(arguments, input: inputs.no_valley)
    expect run == CommandResult { exit_code: 1, stdout }
  })
}

// An inbred line that's read at 450x, with all its own words in the last row.
const piled_at_cap: Str = embed "../cases/piled_at_cap.histo"

test "with no valley, a large pile at the cap calls for a new count" with scenarios {
  (input, total, verdict) = each(
    (
      piled_at_cap,
      "34,350,000,252",
      "unknown. Count the words again, and keep the whole histogram",
    ),
    (
      "1 12000\n2 480\n3 15\n255 17\n",
      "17,340",
      "needed, to bring the genome's peak clear of the errors",
    ),
  )

  stdout = """
    No size is given: there is no valley after the error spike.

    Word occurrences: {total}

    More sequencing: {verdict}.

    """

  arguments = each("", "--inbred", "--ploidy 6")
  with_tool(() => {
    expect run_command(arguments, input: input) == CommandResult { exit_code: 1, stdout }
  })
}

test "rows that alternate, and end in a pile at the cap, are to be counted again" with scenarios {
  stdout = """
    No size is given: there is no valley after the error spike.

    Word occurrences: 109,968

    More sequencing: unknown. Count the words again, and keep the whole histogram.

    """

  input = "1 900\n2 9\n6 500\n8 500\n10 5\n255 400\n"
  with_tool(() => {
    expect run_command("", input: input) == CommandResult { exit_code: 1, stdout }
  })
}

test "no spike, a cut-off peak and a minor peak each have their own message and advice"
    with scenarios {
  (input, reason, verdict) = each(
    ("7 5\n8 400\n9 900\n10 500\n11 5", "has no error spike", "unknown"),
    ("1 900\n8 400\n9 900\n10 800\n11 700", "stops in the middle", "unknown"),
    ("1 900000\n8 400\n9 900\n10 500\n11 5", "too small to be the genome's", "needed"),
  )

  with_tool(() => {
    run = run_command("", input: input)
    expect run.exit_code == 1 and not run.stdout.contains("Genome size")
    expect run.stdout.contains(reason) and run.stdout.contains("More sequencing: {verdict}")
  })
}

test "no spike, a cut-off peak and a minor peak get the same report with --inbred" with scenarios {
  input = each(
    "7 5\n8 400\n9 900\n10 500\n11 5",
    "1 900\n8 400\n9 900\n10 800\n11 700",
    "1 900000\n8 400\n9 900\n10 500\n11 5",
  )

  with_tool(() => {
    run = run_command("--inbred", input: input)
    expect run.exit_code == 1 and run == run_command("", input: input)
  })
}

// 100 million bases, read at 40x.
const clean: Str = embed "../cases/clean.histo"

test "a histogram that starts at depth 25 has no spike" with scenarios {
  stdout = """
    No size is given: the histogram has no error spike, and so no valley after one.

    Word occurrences: 3,393,226,331

    More sequencing: unknown. Count the words again, and keep the whole histogram.

    """

  input = clean.lines()[24..].join("\n")
  with_tool(() => {
    expect run_command("", input: input) == CommandResult { exit_code: 1, stdout }
  })
}

test "a histogram that ends at depth 42 stops in its main peak" with scenarios {
  stdout = """
    No size is given: the histogram stops in the middle of its main peak.

    Word occurrences: 3,014,778,848

    More sequencing: unknown. Count the words again, and keep the whole histogram.

    """

  input = clean.lines()[..42].join("\n")
  with_tool(() => {
    expect run_command("", input: input) == CommandResult { exit_code: 1, stdout }
  })
}

// 500 million bases that are mostly repeats, read at 60x.
const repetitive: Str = embed "../cases/repetitive.histo"

test "a minor peak with a plant's worth of words doesn't call for more reads" with scenarios {
  stdout = """
    No size is given: the peak after the valley is too small to be the genome's.

    Word occurrences: 36,341,495,247

    More sequencing: unknown. The peak may not be the plant's own, so check the sample first.

    """

  arguments = each("", "--inbred", "--ploidy 3", "--expected-size 500000000")
  with_tool(() => {
    expect run_command(arguments, input: repetitive) == CommandResult { exit_code: 1, stdout }
  })
}
