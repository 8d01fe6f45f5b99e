// What the command reports with a ploidy above 2.
import server/scenarios { CommandResult, run_command }
import ../accuracy
import ../samples
import ./runs { check_column, figures_in, report_for, with_tool }

const tetraploid: Str = embed "../cases/tetraploid.histo"
const triploid: Str = embed "../cases/triploid.histo"
const hexaploid: Str = embed "../cases/hexaploid.histo"
const hybrid: Str = embed "../cases/hybrid.histo"

// The shares are percentages.
data Figures { ploidy: F64, size: F64, repeated: F64, differing: F64, depth: F64 }

// Expects a report with no warning, whose last column has the plant's figures, and returns it.
fn check_polyploid(input: Str, plant: Figures, columns: Int, options: Str = "") -> Text {
  CommandResult { exit_code, stdout, .. } =
    run_command("--ploidy {plant.ploidy} {options}", input: input)
  expect exit_code == 0 and not stdout.contains("Warning")
  expect figures_in(stdout, "Word depth").size == columns

  at = check_column(stdout, plant.size, plant.depth, within: 0.01)
  expect at == columns - 1
  size = figures_in(stdout, "Genome size (bases)")[at]
  expect figures_in(stdout, "  all {plant.ploidy} sets")[at] == plant.ploidy * size
  expect (figures_in(stdout, "Repeated share")[at] - plant.repeated).abs() <= 3.0
  differing = figures_in(stdout, "Bases differing between copies")[at]
  expect accuracy.is_within(0.2, differing, plant.differing)
  stdout
}

test "a tetraploid gets one set's size, and has enough reads at 80x" with scenarios {
  plant = Figures { ploidy: 4.0, size: 8e8, repeated: 40.0, differing: 1.5, depth: 80.0 }
  with_tool(() => {
    shown = check_polyploid(tetraploid, plant, columns: 1)
    expect shown.ends_with("not needed. The reads reach the target word depth of 60x.\n")
  })
}

test "a triploid at 36x needs more reads" with scenarios {
  plant = Figures { ploidy: 3.0, size: 5e8, repeated: 30.0, differing: 1.0, depth: 36.0 }
  with_tool(() => {
    shown = check_polyploid(triploid, plant, columns: 1)
    expect shown.contains("sequencing: needed.") and shown.ends_with("word depth of 45x.\n")
  })
}

test "a hexaploid at 108x falls short of a target of 120x" with scenarios {
  plant = Figures { ploidy: 6.0, size: 4.5e8, repeated: 30.0, differing: 2.0, depth: 108.0 }
  with_tool(() => {
    shown = check_polyploid(hexaploid, plant, columns: 1, options: "--target-depth 120")
    expect shown.contains("sequencing: needed.") and shown.ends_with("word depth of 120x.\n")
  })
}

test "a hybrid is shown at its own depth and at half of it" with scenarios {
  plant = Figures { ploidy: 4.0, size: 6e8, repeated: 30.0, differing: 2.5, depth: 64.0 }
  with_tool(() => {
    shown = check_polyploid(hybrid, plant, columns: 2)
    expect (figures_in(shown, "Word depth")[0] - 32.0).abs() <= 0.32
    expect shown.contains("sequencing: it depends") and shown.ends_with("word depth of 60x.\n")
  })
}

test "the target is 15x for each set, and one that's given isn't scaled" with scenarios {
  plant = samples.Chromosomes { ploidy: 3, within_pairs: 0.01, between_pairs: 0.01 }
  input = plant.histogram(copy_depth: 14.0)
  with_tool(() => {
    expect not report_for(input, "--ploidy 3").contains("not needed")
    expect report_for(input, "--ploidy 3 --target-depth 30")
      .ends_with("not needed. The reads reach the target word depth of 30x.")
  })
}

test "a cap among a polyploid's own peaks doesn't make them the high tail" with scenarios {
  input = tetraploid.lines()[..each(50, 100)].join("\n")
  with_tool(() => {
    shown = report_for(input, "--ploidy 4")
    expect shown.contains("80.0x per") and shown.contains("high tail (above 121) 0")
    expect shown.contains("seems capped")
  })
}

test "a polyploid's peak at an absurd depth is no crash" with scenarios {
  depth = each(100_000_000_000_000_000, 4_000_000_000_000_000_000)
  input = "1 900\n6 500\n8 500\n{depth} 1\n{depth + 1} 1\n"
  with_tool(() => {
    expect report_for(input, "--ploidy 3").contains("may not have 3 chromosome sets")
  })
}
