// Turns a histogram into what a sequencing center wants to know.
import ./depths
import ./fit { Fit, Makeup, Window }
import ./histogram { Histogram, Row }
import ./landmarks { Landmarks, NoPeak }
import ./ledger { Ledger }
import ./misfits { Misfit }
import ./peaks { Ploidy, min_shared_words }
import ./readings

// The share of bases in which an inbred line's copies may differ.
const max_inbred_differing = 0.001

pub data Interpretation {
  size: F64,  // Bases in one set of chromosomes.
  repeated_share: F64,
  differing_bases: F64?,  // As a share. It's none if the copies differ too much to measure.
  depth: F64,             // How often a word that's once on each chromosome copy was seen.
  makeup: Makeup,
  is_mostly_paired: Bool,  // More of its bases are in two places than in one.
  misfit: Misfit,
  ledger: Ledger,
}

pub type Interpretations = List<Interpretation> where not it.is_empty()

pub data Sizing {
  marks: Landmarks,
  tail_above: Int,  // The high tail is everything deeper than this.
  found: Interpretations,
}

pub type Estimate = no_size(NoPeak) | sized(Sizing)

pub spec fn adds_up_to(parts: Ledger, total: Int) -> Bool {
  parts.errors + parts.peaks + parts.tail == total and parts.total == total
}

spec fn describes(one: Interpretation, fitted: Fit, ploidy: Ploidy) -> Bool {
  one.misfit == fitted.misfit
    and one.makeup == fitted.makeup
    and identical(one.depth, (F64(ploidy) * fitted.curve.peaks.copy_depth).round_to(1))
}

// Beyond 1.5 times the depth, if any row could be that deep.
spec fn is_well_past(end: Int, depth: F64) -> Bool {
  beyond = (1.5 * depth + 1.0).floor().to_int() else return true
  end >= beyond
}

pub fn from_histogram(
  input: Histogram,
  word_length: Int,
  is_inbred: Bool = false,
  ploidy: Ploidy = 2,
) -> Estimate {
  claim if result is :sized(sizing) { landmarks.is_valley(input, sizing.marks) }
  claim (result is :sized(_)) == (landmarks.find(input, ploidy) succeeds)
  claim if result is :sized(Sizing { tail_above, found, .. }) {
    not found.is_empty() and every one in found {
      adds_up_to(one.ledger, input.total)
        and one.ledger.tail
          == input.rows.sum(row => if row.depth > tail_above { row.depth * row.words } else { 0 })
    }
  }

  // Each plausible fit has an interpretation, and no other fit has one.
  claim if ploidy == 2 and result is :sized(Sizing { marks, found, .. }) {
    allowed = max_differing_words(word_length, is_inbred)
    tried = depths.candidates(Window(input, marks, allowed), marks.summit, is_inbred)
    plausible = tried.list().filter(fitted => depths.is_plausible(fitted, tried.rivals, is_inbred))
    found.size == plausible.size and every at, one in found { describes(one, plausible[at], 2) }
  }

  claim if ploidy > 2 and result is :sized(Sizing { found, .. }) {
    marks = landmarks.find(input, ploidy)
    window = Window(input, marks, max_differing_words(word_length, is_inbred), ploidy)
    chosen = readings.choose(readings.candidates(window, marks.summit, word_length), word_length)
    found.size == chosen.size and every at, one in found { describes(one, chosen[at], ploidy) }
  }

  // An inbred line's copies never differ by more than 0.1%, apart from a float's rounding.
  claim if is_inbred and result is :sized(Sizing { found, .. }) {
    every one in found { one.differing_bases is some(share) and share <= 0.001000001 }
  }

  // A polyploid's high tail starts beyond 1.5 times each word depth.
  claim if ploidy > 2 and result is :sized(Sizing { tail_above, found, .. }) {
    every one in found { is_well_past(tail_above, one.depth) }
  }

  marks = landmarks.find(input, ploidy) catch reason { return :no_size(reason) }
  window = Window(input, marks, max_differing_words(word_length, is_inbred), ploidy)
  fits = if ploidy == 2 {
    depths.keep_plausible(depths.candidates(window, marks.summit, is_inbred), is_inbred)
  } else {
    readings.choose(readings.candidates(window, marks.summit, word_length), word_length)
  }

  tail_above = if ploidy == 2 {
    marks.fitted_end
  } else {
    past_own_peaks(marks.fitted_end, fits, ploidy)
  }

  found = fits.map(fitted => interpret(input, marks, tail_above, fitted, word_length, ploidy))
  if is_inbred and not found.all(one => one.could_be_inbred()) { panic("a fit left its bounds") }
  :sized(Sizing { marks, tail_above, found })
}

// A cap may end the fitted range among a polyploid's own peaks, but they're never the high tail.
fn past_own_peaks(fitted_end: Int, fits: [Fit], ploidy: Ploidy) -> Int {
  claim every fitted in fits {
    is_well_past(result, (F64(ploidy) * fitted.curve.peaks.copy_depth).round_to(1))
  }

  var end = fitted_end
  for fitted in fits {
    beyond = (1.5 * printed_depth(fitted, ploidy) + 1.0).floor().to_int() else Int.max_value()
    end = max(end, beyond)
  }

  end
}

// Rounded as it's printed, so that a depth shown as 30.0 never misses a target of 30.
fn printed_depth(fitted: Fit, ploidy: Ploidy) -> F64 {
  (F64(ploidy) * fitted.curve.peaks.copy_depth).round_to(1)
}

// However long the words are, an inbred line's copies share enough of them to be measured.
fn max_differing_words(word_length: Int, is_inbred: Bool) -> F64 {
  if not is_inbred { return 1.0 }
  1.0 - max((1.0 - max_inbred_differing).pow(F64(word_length)), min_shared_words)
}

fn Interpretation.could_be_inbred(self) -> Bool {
  @differing_bases is some(share) and share <= max_inbred_differing + 1e-12
}

fn interpret(
  input: Histogram,
  marks: Landmarks,
  tail_above: Int,
  fitted: Fit,
  word_length: Int,
  ploidy: Ploidy,
) -> Interpretation {
  parts = ledger.divide(input, tail_above, row => expected_errors(row, marks, fitted))
  depth = F64(ploidy) * fitted.curve.peaks.copy_depth
  size = F64(parts.peaks + parts.tail) / depth
  Interpretation {
    size,
    // In a genome with no repeats, noise may put the fitted length a little above the counted one.
    repeated_share: max(1.0 - fitted.curve.genome.unique_length / size, 0.0),
    differing_bases: fitted.curve.genome.differing_bases(word_length),
    depth: printed_depth(fitted, ploidy),
    makeup: fitted.makeup,
    is_mostly_paired: fitted.curve.genome.is_mostly_paired(),
    misfit: fitted.misfit,
    ledger: parts,
  }
}

// Only the spike's foot was fitted, so before the valley the errors are whatever the peaks leave.
fn expected_errors(row: Row, marks: Landmarks, fitted: Fit) -> F64 {
  if row.depth < marks.valley {
    return F64(row.words) - fitted.curve.peaks.words_at(F64(row.depth))
  }

  if row.depth < marks.summit { fitted.curve.spike.words_at(F64(row.depth)) } else { 0.0 }
}
