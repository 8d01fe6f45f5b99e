// Decides which depths explain a histogram. Peaks at 40 and 80 may be words with one and two
// copies, at a depth of 40 each, or words with two and four copies at a depth of 20.
import ./fit { Fit, Window }

// Two searches with this leeway, a factor of two apart, leave no depth between them untried.
const search_leeway = 1.42
const rival_leeway = 1.05

// The best fit near the summit, between the fits at half and twice its depth. Twice the depth is
// tried because the best fit may itself be the halved one.
pub fn candidates(window: Window, summit: Int) -> [Fit; 3] {
  spec middle = result[1].curve.peaks.copy_depth
  claim identical(result[0], window.fit_near(middle / 2.0, rival_leeway))
  claim identical(result[2], window.fit_near(middle * 2.0, rival_leeway))
  claim result[1].misfit <= window.fit_near(F64(summit) / 2.0, search_leeway).misfit
  claim result[1].misfit <= window.fit_near(F64(summit), search_leeway).misfit

  as_two_copies = window.fit_near(F64(summit) / 2.0, search_leeway)
  as_one_copy = window.fit_near(F64(summit), search_leeway)
  best = if as_one_copy.misfit < as_two_copies.misfit { as_one_copy } else { as_two_copies }

  halved = window.fit_near(best.curve.peaks.copy_depth / 2.0, rival_leeway)
  doubled = window.fit_near(best.curve.peaks.copy_depth * 2.0, rival_leeway)
  [halved, best, doubled]
}

// A fit is ruled out only if another one is clearly better.
pub spec fn is_plausible(candidate: Fit, fits: [Fit]) -> Bool {
  every other in fits { 4 * candidate.misfit <= 5 * other.misfit + 400 }
}

pub fn keep_plausible(fits: [Fit; 3]) -> List<Fit> {
  claim not result.is_empty()
  claim identical(result, fits.filter(candidate => is_plausible(candidate, fits)))

  least = min(fits[0].misfit, min(fits[1].misfit, fits[2].misfit))
  fits.filter(candidate => is_about_as_good(candidate.misfit, least))
}

// With millions of words, a test of significance would tell any two fits apart by flaws that the
// model has anyway. So the margin is a quarter of the best misfit, and one percentage point more.
fn is_about_as_good(misfit: fit.Misfit, best: fit.Misfit) -> Bool {
  misfit <= best + best / 4 + 100
}
