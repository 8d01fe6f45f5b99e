// Decides which depths explain a histogram. Peaks at 40 and 80 may be words with one and two
// copies, at a depth of 40 each, or words with two and four copies at a depth of 20.
import ./fit { Fit, Window }

// Two searches with this leeway, a factor of two apart, leave no depth between them untried.
const search_leeway = 1.42
const rival_leeway = 1.05

// Returns the best fit, and any at half or twice its depth that's about as good, shallowest first.
// Twice the depth is tried because the best fit may itself be the halved one.
pub fn plausible_fits(window: Window, summit: Int) -> List<Fit> {
  as_two_copies = window.fit_near(F64(summit) / 2.0, search_leeway)
  as_one_copy = window.fit_near(F64(summit), search_leeway)
  best = if as_one_copy.misfit < as_two_copies.misfit { as_one_copy } else { as_two_copies }

  halved = window.fit_near(best.curve.peaks.copy_depth / 2.0, rival_leeway)
  doubled = window.fit_near(best.curve.peaks.copy_depth * 2.0, rival_leeway)
  keep_plausible([halved, best, doubled])
}

fn keep_plausible(fits: [Fit; 3]) -> List<Fit> {
  claim not result.is_empty()

  // A fit is dropped only if another one is clearly better.
  claim every candidate in fits {
    if every other in fits { 4 * candidate.misfit <= 5 * other.misfit + 400 } {
      any kept in result { identical(kept, candidate) }
    }
  }

  claim every kept in result {
    every other in fits { 4 * kept.misfit <= 5 * other.misfit + 400 }
  }

  least = min(fits[0].misfit, min(fits[1].misfit, fits[2].misfit))
  fits.filter(candidate => is_about_as_good(candidate.misfit, least))
}

// With millions of words, a test of significance would tell any two fits apart by flaws that the
// model has anyway. So the margin is a quarter of the best misfit, and one percentage point more.
fn is_about_as_good(misfit: fit.Misfit, best: fit.Misfit) -> Bool {
  misfit <= best + best / 4 + 100
}
