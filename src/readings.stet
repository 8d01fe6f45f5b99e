// Decides which depths explain a polyploid's histogram. Its tallest peak may hold the words that
// are on any number of its copies, and each number is a reading.
import ./fit { Fit, Makeup, Window, duplicated_leeway, rival_leeway }
import ./misfits { is_about_as_good, is_clearly_better, is_unbeatable }

// Neighboring readings, of five and six copies, are a factor of 1.2 apart.
const same_depth_leeway = 1.1

// These are shares of bases that differ.
const max_lookalike_differing = 0.001
const max_polyploid_differing = 0.05

// A fit for each reading and for half the best depth. Two of them may end at the same depth.
pub fn candidates(window: Window, summit: Int, word_length: Int) -> List<Fit> {
  var fits = fit_readings(window, summit, :ordinary)

  // Often not even a perfect fit would be clearly better, so a duplicated one isn't worth trying.
  // A fit whose copies are alike doesn't settle that, since it may be a duplicated one's lookalike.
  can_be_beaten = fits.all(one => {
    not is_unbeatable(one.misfit) or differs_at_most(one, max_lookalike_differing, word_length)
  })

  if can_be_beaten { fits.append(fit_readings(window, summit, :duplicated)) }

  best = best_of(fits, word_length)
  half = best.curve.peaks.copy_depth / 2.0
  fits.push(window.fit_near(half, rival_leeway))
  if is_unbeatable(best.misfit) { return fits }

  // As for a diploid, a duplicated genome at half the depth has to beat even a duplicated best fit.
  duplicated = window.fit_near(half, duplicated_leeway, :duplicated)
  if is_clearly_better(duplicated.misfit, than: best.misfit) { fits.push(duplicated) }
  fits
}

// Wide peaks merge into one whose top is between them, so each search reaches to the next.
fn fit_readings(window: Window, summit: Int, makeup: Makeup) -> List<Fit> {
  List.filled_by(window.ploidy, index => {
    copies = F64(index + 1)
    window.fit_near(F64(summit) / copies, (copies + 0.5) / copies, makeup)
  })
}

fn best_of(tried: [Fit], word_length: Int) -> Fit {
  without_lookalikes(tried, word_length).min_by(one => one.misfit) else panic("the deepest stays")
}

// The fits that get a column, in order of depth. Lookalikes go first, so that they rule nothing
// out.
pub fn choose(tried: [Fit], word_length: Int) -> List<Fit> {
  spec others = without_lookalikes(tried, word_length)
  claim every one in result {
    others.any(other => identical(other, one)) and is_plausible(one, others)
  }

  claim every one in others {
    if is_plausible(one, others) { is_covered(one, result) }
  }

  rivals = without_lookalikes(tried, word_length)
  distinct = keep_distinct(rivals.filter(one => is_plausible(one, rivals)))
  distinct.sorted_by(one => one.curve.peaks.copy_depth)
}

// The fit is there, or another at about its depth is.
spec fn is_covered(one: Fit, fits: [Fit]) -> Bool {
  any other in fits { identical(other, one) or is_multiple(other, 1, one) }
}

fn without_lookalikes(tried: [Fit], word_length: Int) -> List<Fit> {
  tried.filter(one => not tried.any(plant => is_lookalike(one, plant, tried, word_length)))
}

fn fits_about_as_well(one: Fit, tried: [Fit]) -> Bool {
  tried.all(other => is_about_as_good(one.misfit, other.misfit))
}

// A duplicated genome can match any histogram, so it has to be clearly better than every ordinary
// one. Even then the best of those stays, since the extra peaks may be a contaminant's.
fn is_plausible(one: Fit, tried: [Fit]) -> Bool {
  ordinary = tried.filter(other => other.makeup is :ordinary)
  match one.makeup {
    :ordinary => fits_about_as_well(one, tried) or ordinary.all(other => one.misfit <= other.misfit)
    :duplicated => fits_about_as_well(one, tried)
      and ordinary.all(other => is_clearly_better(one.misfit, than: other.misfit))
  }
}

// Keeps the best fit at each depth.
fn keep_distinct(fits: [Fit]) -> List<Fit> {
  claim every one in fits { is_covered(one, result) }
  claim every one in result { fits.any(other => identical(other, one)) }
  claim every at, one in result {
    every earlier in result[..at] { not is_multiple(earlier, 1, one) }
  }

  var kept = List<Fit>()
  for one in fits.sorted_by(one => one.misfit) {
    if not kept.any(better => is_multiple(better, 1, one)) { kept.push(one) }
  }

  kept
}

// Whether the first fit is at about `times` the depth of the second.
fn is_multiple(first: Fit, times: Int, second: Fit) -> Bool {
  ratio = first.curve.peaks.copy_depth / (F64(times) * second.curve.peaks.copy_depth)
  1.0 / same_depth_leeway <= ratio <= same_depth_leeway
}

// A plant with N sets also looks like one of N times its size, whose copies are alike.
fn is_lookalike(one: Fit, plant: Fit, tried: [Fit], word_length: Int) -> Bool {
  is_multiple(plant, one.curve.genome.ploidy, one)
    and fits_about_as_well(plant, tried)
    and differs_at_most(one, max_lookalike_differing, word_length)
    and differs_at_most(plant, max_polyploid_differing, word_length)
}

fn differs_at_most(one: Fit, limit: F64, word_length: Int) -> Bool {
  one.curve.genome.differing_bases(word_length) is some(share) and share <= limit
}
