// Decides which depths explain a diploid's histogram. Peaks at 40 and 80 may be words with one and
// two copies, at a depth of 40 each, or words with two and four copies at a depth of 20.
import ./fit { Fit, Window, duplicated_leeway, rival_leeway }
import ./misfits { Misfit, is_clearly_better, is_unbeatable, usual_margin }
import ./peaks { Genome }

// Two searches with this leeway, a factor of two apart, leave no depth between them untried.
const search_leeway = 1.42

// An inbred line's tallest peak is of words in one to four places, if a tenth of it is unique. When
// the first two peaks are wide, they merge into one whose top is between them.
const inbred_summit_places = [1.0, 1.5, 2.0, 3.0, 4.0]

// At half its depth, an inbred line's differing words pass for unique ones. With words of 21 bases,
// they make a share of about 2% at most.
const min_inbred_unique_share = 0.05

// Between these shares of its bases in two places, a genome is just past the two thirds that an
// ordinary fit allows. That fit then has wrong figures, even if no other is clearly better.
const min_paired_share = 0.68
const max_borderline_share = 0.75

// At half its depth, an outbred plant can have that share too, but with hardly any differing words.
const min_outbred_differing = 0.1

// Three percentage points of misfit. Uneven reading alone can cost the true depth just over two.
const deeper_margin = 300

// Reading the summit as four copies can halve a contaminated sample's misfit. A genome that really
// is duplicated gains far more than this factor.
const min_four_copy_gain = 4

// The best fit near the summit, and the fits at half and twice its depth. Twice the depth is tried
// because the best fit may itself be the halved one.
data UsualFits { halved: Fit, best: Fit, doubled: Fit }

fn UsualFits.list(self) -> List<Fit> { [@halved, @best, @doubled] }

type Rivals = List<Fit> where not it.is_empty()

// The fits that may get a column. Only the rivals can rule one out. If the shallowest fit is of a
// duplicated genome, it's a bystander instead, since its extra peak may be a contaminant's.
pub data Candidates { bystander: Fit? = none, rivals: Rivals }

// In order of depth.
pub fn Candidates.list(self) -> List<Fit> {
  if @bystander is some(shallowest) { [shallowest] + @rivals } else { @rivals }
}

// There are always three. If the summit is read as four copies, that fit comes first, with the two
// usual ones that are next in depth.
pub fn candidates(window: Window, summit: Int, is_inbred: Bool = false) -> Candidates {
  spec three = around_best(window, summit, is_inbred).list()
  spec chosen = result.list()
  claim identical(chosen, three)
    or (not is_inbred
      and chosen[0].makeup is :duplicated
      and (every one in three { 4 * chosen[0].misfit < one.misfit })
      and (identical(chosen[1..], three[..2]) or identical(chosen[1..], three[1..])))
  claim (result.bystander is not none) == (chosen[0].makeup is :duplicated)

  usual = around_best(window, summit, is_inbred)
  UsualFits { halved, best, doubled } = usual
  if not is_inbred and four_copy_fit(window, summit, usual) is some(as_four_copies) {
    is_halved_deeper =
      halved.curve.peaks.copy_depth > search_leeway * as_four_copies.curve.peaks.copy_depth
    Candidates {
      bystander: as_four_copies,
      rivals: if is_halved_deeper { [halved, best] } else { [best, doubled] },
    }
  } else if halved.makeup is :duplicated {
    Candidates { bystander: halved, rivals: [best, doubled] }
  } else {
    Candidates { rivals: [halved, best, doubled] }
  }
}

// A duplicated genome's summit may hold the words with four copies, and those with three can pull
// the best fit so far off that half its depth misses the true one. So that reading gets its own
// search. Returns none unless it earns a place.
fn four_copy_fit(window: Window, summit: Int, usual: UsualFits) -> Fit? {
  if usual.list().any(one => is_unbeatable(one.misfit)) { return none }
  found = window.fit_near(F64(summit) / 4.0, search_leeway, :duplicated)
  if earns_a_place(found, usual) { found } else { none }
}

fn earns_a_place(as_four_copies: Fit, usual: UsualFits) -> Bool {
  is_far_better = usual.list().all(one => {
    is_clearly_better(as_four_copies.misfit, than: one.misfit)
      and one.misfit > min_four_copy_gain * as_four_copies.misfit
  })

  is_far_better and is_paired_and_outbred(as_four_copies.curve.genome)
}

fn around_best(window: Window, summit: Int, is_inbred: Bool) -> UsualFits {
  spec middle = result.best.curve.peaks.copy_depth
  claim is_fit_near(result.halved, window, middle / 2.0)
  claim is_fit_near(result.doubled, window, middle * 2.0)
  claim result.best.misfit <= window.fit_near(F64(summit) / 2.0, search_leeway).misfit
  claim is_inbred or result.best.misfit <= window.fit_near(F64(summit), search_leeway).misfit

  best = if is_inbred { best_inbred_fit(window, summit) } else { best_fit(window, summit) }

  // A duplicated inbred line at half the depth fits every histogram as well as the best fit does.
  // So there it has to beat that too, as it does if there's a peak which the best fit leaves out.
  half = best.curve.peaks.copy_depth / 2.0
  halved = window.fit_near(half, rival_leeway)
  twice = best.curve.peaks.copy_depth * 2.0
  doubled = window.fit_near(twice, rival_leeway)
  UsualFits {
    halved: or_duplicated(window, halved, half, min(halved.misfit, best.misfit)),
    best,
    doubled: or_duplicated(window, doubled, twice, doubled.misfit),
  }
}

fn best_fit(window: Window, summit: Int) -> Fit {
  as_two_copies = window.fit_near(F64(summit) / 2.0, search_leeway)
  as_one_copy = window.fit_near(F64(summit), search_leeway)
  ordinary = if as_one_copy.misfit < as_two_copies.misfit { as_one_copy } else { as_two_copies }
  or_duplicated(window, ordinary, ordinary.curve.peaks.copy_depth, ordinary.misfit)
}

// An inbred line has hardly any one-copy words, so a peak before the summit holds its unique ones.
// A lower depth has more peaks to fit with, so it's taken only if it's clearly better, and its
// first peak is more than a few differing words or the skewed side of the next.
fn best_inbred_fit(window: Window, summit: Int) -> Fit {
  var best = window.fit_near(F64(summit) / 2.0, search_leeway)
  for places in inbred_summit_places {
    duplicated = window.fit_near(F64(summit) / (2.0 * places), search_leeway, :duplicated)
    if duplicated.curve.genome.unique_share() < min_inbred_unique_share { continue }
    if is_clearly_better(duplicated.misfit, than: best.misfit) { best = duplicated }
  }

  best
}

// The ordinary fit near a depth, or a duplicated one that's better.
spec fn is_fit_near(found: Fit, window: Window, copy_depth: F64) -> Bool {
  ordinary = window.fit_near(copy_depth, rival_leeway)
  duplicated = window.fit_near(copy_depth, duplicated_leeway, :duplicated)
  identical(found, ordinary) or (identical(found, duplicated) and found.misfit < ordinary.misfit)
}

// Takes the genome to be mostly duplicated only if that's clearly better than the misfit `to_beat`.
// A borderline one only has to halve it.
fn or_duplicated(window: Window, take ordinary: Fit, copy_depth: F64, to_beat: Misfit) -> Fit {
  duplicated = window.fit_near(copy_depth, duplicated_leeway, :duplicated)
  if is_borderline(duplicated.curve.genome) and 2 * duplicated.misfit < to_beat {
    return duplicated
  }

  if is_clearly_better(duplicated.misfit, than: to_beat) { duplicated } else { ordinary }
}

fn is_borderline(genome: Genome) -> Bool {
  is_paired_and_outbred(genome) and genome.paired_share() <= max_borderline_share
}

fn is_paired_and_outbred(genome: Genome) -> Bool {
  genome.paired_share() >= min_paired_share and genome.differing >= min_outbred_differing
}

// No rival is clearly better. The margin is one point, or three for an ordinary fit against a
// shallower rival, unless the plant is inbred.
pub spec fn is_plausible(candidate: Fit, rivals: [Fit], is_inbred: Bool) -> Bool {
  every other in rivals {
    4 * candidate.misfit <= 5 * other.misfit + 400
      or (not is_inbred
        and candidate.makeup is :ordinary
        and candidate.curve.peaks.copy_depth > other.curve.peaks.copy_depth
        and 4 * candidate.misfit <= 5 * other.misfit + 1200)
  }
}

pub fn keep_plausible(tried: Candidates, is_inbred: Bool = false) -> List<Fit> {
  claim not result.is_empty()
  claim identical(result, tried.list().filter(one => is_plausible(one, tried.rivals, is_inbred)))

  // Nothing rules out the rival with the least misfit.
  spec least = tried.rivals.find_min_by(one => one.misfit) else 0
  prove every other in tried.rivals { tried.rivals[least].misfit <= other.misfit }

  tried.list().filter(one => not tried.rivals.any(rival => rules_out(rival, one, is_inbred)))
}

// A lower depth has spare peaks, which soak up what the model lacks, such as uneven reading or a
// family whose copies have all changed. So it has to win by more against an ordinary outbred plant.
fn rules_out(rival: Fit, candidate: Fit, is_inbred: Bool) -> Bool {
  is_deeper = candidate.curve.peaks.copy_depth > rival.curve.peaks.copy_depth
  is_favored = is_deeper and candidate.makeup is :ordinary and not is_inbred
  margin = if is_favored { deeper_margin } else { usual_margin }
  is_clearly_better(rival.misfit, than: candidate.misfit, margin: margin)
}
