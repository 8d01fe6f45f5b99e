// The command line. This is the only module that reads or prints.
import cli
import io
import system
import ./estimate
import ./histogram
import ./peaks { Ploidy }
import ./report

const default_depth_per_set = 15

type Positive = Int where it >= 1

// Estimates a plant's genome size from a histogram of DNA word (k-mer) counts. Each line of FILE,
// or of standard input, has a number of times seen, and how many distinct words were seen that
// often.
data Options {
  file: cli.FileOrDash?,
  word_length: Positive = 21,  // the length of the words that were counted
  ploidy: Ploidy = 2,  // how many chromosome sets the plant has
  target_depth: Positive?,  // the word depth that counts as enough (15 times the ploidy by default)
  inbred: Bool,  // the plant's chromosome copies differ in at most 0.1% of bases
  expected_size: Positive?,  // the rough size of one chromosome set in bases, if you know it
}
  where ploidy == 2 or not inbred,
    "--inbred can't go with --ploidy above 2. Size an inbred polyploid, such as wheat, with --inbred alone"

Options is cli.Cli { file as "FILE", word_length as "-k --word-length" }

fn Options.target(self) -> Int {
  claim if @target_depth is some(given) { result == given } else { result == 15 * @ploidy }

  @target_depth else (default_depth_per_set * @ploidy)
}

const exit_no_size: u8 = 1
const exit_bad_input: u8 = 2
const exit_output_lost: u8 = 3

fn report_error(exit_code: u8, message: Str) -> u8 {
  io.report(exit_code, "genome-size: {system.unquoted_line(message)}")
}

// Only for main's claim.
fn report_on(input: histogram.Histogram, options: Options) -> Text {
  outcome = estimate.from_histogram(input, options.word_length, options.inbred, options.ploidy)
  report.write(
    input,
    outcome,
    options.word_length,
    options.target(),
    options.ploidy,
    options.expected_size,
  )
}

fn main() -> u8 {
  // All that's printed is one report, on the whole input, once that has been accepted.
  claim before histogram.parse(text) {
    any io.Reader.read_all returned whole { text == whole.utf8_lossy().trim_prefix("\u{feff}") }
  }

  claim after histogram.parse(_) returned _ { io.write_stdout called }
  claim before io.write_stdout(printed) {
    not io.write_stdout called
      and last histogram.parse(_) returned parsed
      and last cli.read<Options>(_, _, _, _, _) returned given
      and printed == report_on(parsed, given).bytes
  }

  claim never uses Stdout except [io.write_stdout, cli.read, cli.report]  // cli prints the help.

  options = cli.read<Options>("genome-size") catch e { return cli.report(e) }
  bytes = io.reader_or_stdin(options.file?.path()).read_all() catch e {
    return report_error(exit_bad_input, "{e}")
  }

  input = histogram.parse(bytes.utf8_lossy().trim_prefix("\u{feff}")) catch e {
    return report_error(exit_bad_input, e.message())
  }

  outcome = estimate.from_histogram(input, options.word_length, options.inbred, options.ploidy)
  text = report.write(
    input,
    outcome,
    options.word_length,
    options.target(),
    options.ploidy,
    options.expected_size,
  )
  io.write_stdout(text) catch e {
    return report_error(exit_output_lost, "the output is incomplete: {e}")
  }

  if outcome is :no_size(_) { exit_no_size } else { 0 }
}
