// Helpers that run the real main on a simulated machine, and read its report.
import server/scenarios { run_command }
import ../accuracy
import ../main

pub fn with_tool(scene: fn()) {
  scenarios.run(
    main.main,
    autostart: false,
    files: [("shallow", "1 9000\n2 800\n3 70\n4 6\n")],
    scene,
  )
}

// The report of a run that gives a size, with single spaces between its words.
pub fn report_for(input: Str, arguments: Str = "") -> Text {
  run = run_command(arguments, input: input)
  expect run.exit_code == 0 and run.stderr == ""
  run.stdout.words().list().join(" ")
}

// The figures in a row of a report, one for each column.
pub fn figures_in(report: Str, label: Str) -> List<F64> {
  row = report.lines().first_where(line => line.starts_with(label)) else panic("no row for {label}")
  row.trim_prefix(label).words().map(cell => {
    cell.replace(",", "").trim_chars(ascii_set("x%")).to_float() else panic("{cell} is no number")
  })
}

// Expects a column that's close to this size and depth, and returns its position.
pub fn check_column(shown: Str, size: F64, depth: F64, within: F64) -> Int {
  (sizes, depths) = (figures_in(shown, "Genome size (bases)"), figures_in(shown, "Word depth"))
  columns = List.filled_by(sizes.size, at => accuracy.Column { size: sizes[at], depth: depths[at] })
  accuracy.check_columns(columns, size, depth, within)
}
