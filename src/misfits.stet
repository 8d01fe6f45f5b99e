// Compares fits by their misfit. With millions of words, a test of significance would tell any two
// apart by flaws that the model has anyway. So they have to differ by a margin.

// How many in 10,000 of the words past the valley a curve puts at the wrong depth.
pub type Misfit = Int where 0 <= it <= 10_000

// One percentage point.
pub const usual_margin = 100

// This allows a quarter of the best misfit, and the margin more.
pub fn is_about_as_good(misfit: Misfit, best: Misfit, margin: Int = usual_margin) -> Bool {
  misfit <= best + best / 4 + margin
}

pub fn is_clearly_better(misfit: Misfit, than: Misfit, margin: Int = usual_margin) -> Bool {
  not is_about_as_good(than, misfit, margin)
}

// Not even a perfect fit would be clearly better, so there's no use in searching for one that is.
pub fn is_unbeatable(misfit: Misfit) -> Bool { is_about_as_good(misfit, best: 0) }
