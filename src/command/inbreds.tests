// What the command reports with --inbred.
import server/scenarios { CommandResult, run_command }
import ../samples
import ./inputs
import ./runs { figures_in, report_for, with_tool }

fn has_one_figure(report: Str, label: Str, expected: F64, margin: F64) -> Bool {
  figures_in(report, label) is [figure] and (figure - expected).abs() <= margin
}

test "an inbred line's few differing words aren't taken for its first peak" with scenarios {
  with_tool(() => {
    CommandResult { exit_code, stdout, .. } = run_command("--inbred", input: inputs.inbred)
    expect exit_code == 0 and not stdout.contains("Warning")
    expect has_one_figure(stdout, "Genome size (bases)", 5e8, margin: 5e6)
    expect has_one_figure(stdout, "Word depth", 36.0, margin: 0.36)
    expect has_one_figure(stdout, "Bases differing between copies", 0.05, margin: 0.01)
    expect stdout.contains("More sequencing: not needed")
  })
}

test "an inbred line loses the interpretation whose copies differ greatly" with scenarios {
  with_tool(() => {
    shown = report_for(samples.ideal(20.0, [1e8, 5e7]), "--inbred")
    expect shown.starts_with("Genome size") and shown.contains("Word depth 20.0x per")
  })
}

// A billion bases, 80% of them in pairs, read at 20x.
const duplicated_inbred: Str = embed "../cases/duplicated_inbred.histo"

test "a heavily duplicated line that's said to be inbred gets its whole size" with scenarios {
  with_tool(() => {
    CommandResult { exit_code, stdout, .. } = run_command("--inbred", input: duplicated_inbred)
    expect exit_code == 0
    expect has_one_figure(stdout, "Genome size (bases)", 1e9, margin: 1e7)
    expect has_one_figure(stdout, "Word depth", 20.0, margin: 0.2)
    expect has_one_figure(stdout, "Repeated share", 80.0, margin: 1.0)
    expect stdout.count("Warning") == 1 and stdout.contains("most of the genome duplicated")
    expect stdout.contains("More sequencing: needed. It takes 50% more reads")
  })
}

test "without --inbred, a duplicated line passes for a plant of half the size" with scenarios {
  stdout = """
    Genome size (bases)                500,028,617
    Repeated share                            0.0%
    Bases differing between copies           1.06%
    Word depth                               40.0x
      per chromosome copy                    20.0x
    Misfit                                   0.08%

    Word occurrences                22,469,135,877
      errors (valley at 6)           2,469,377,551
      fitted peaks                  19,999,758,326
      high tail (above 175)                      0

    More sequencing: not needed. The reads reach the target word depth of 30x.

    """

  with_tool(() => {
    expect run_command("", input: duplicated_inbred) == CommandResult { stdout }
  })
}

type Millions = Int where 0 <= it <= 100
type WordLength = Int where it >= 1

test "with --inbred, no histogram's copies are shown to differ by over 0.1%" (
  peaks: [Millions; 4],
  word_length: WordLength,
) with scenarios {
  input = samples.ideal(15.0, peaks.map(millions => 1e6 * F64(millions) + 1e4))
  with_tool(() => {
    run = run_command("--inbred -k {word_length}", input: input)
    expect figures_in(run.stdout, "Bases differing between copies").all(percent => percent <= 0.1)
  })
}

test "an outbred plant that's said to be inbred keeps the bound at any word length" with scenarios {
  word_length = each(1, 21, 31, 127, 5000, Int.max_value())
  input = each(inputs.outbred(), samples.ideal(20.0, [1e8]), "1 20\n12 208\n13 343\n14 1\n15 1\n")
  with_tool(() => {
    run = run_command("--inbred -k {word_length}", input: input)
    expect figures_in(run.stdout, "Bases differing between copies").all(percent => percent <= 0.1)
  })
}
