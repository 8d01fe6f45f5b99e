// Decides whether more sequencing is needed.
import ./estimate { Estimate }
import ./warnings { Warning }

// A minor peak with this many distinct words may be a well-read plant's, or a thin plant's repeats.
const min_plant_words = 50_000_000

// A factor says how many times the present reads would reach the target. It's for the matching
// column's depth if there is one, and otherwise for the lowest.
pub type Advice =
  | enough
  | match_is_enough(at: Int)  // Another column falls short.
  | more(factor: F64)
  | depends(factor: F64)  // Some of the interpretations reach the target.
  | more_to_find_peak
  | check_sample  // The peak may not be the plant's own.
  | unknown       // The fault is in the histogram, and may not be in the reads.

// `matched` is the position of the column that matches the expected size.
pub fn advise(
  outcome: Estimate,
  doubts: [Warning],
  target_depth: F64,
  matched: Int? = none,
) -> Advice {
  require if matched is some(at) { outcome is :sized(_, all) and 0 <= at < all.size }

  spec is_too_small = doubts.has(:too_small)
  spec is_doubted = is_too_small or doubts.has(:deeper_peak) or doubts.has(:misread_repeats)
  claim (result is :enough)
    == (outcome is :sized(_, all)
      and not all.is_empty()
      and not is_too_small
      and every one in all { one.depth >= target_depth })
  claim (result is :depends(_))
    == (outcome is :sized(_, all)
      and not is_doubted
      and 0 < all.count(one => one.depth >= target_depth) < all.size
      and matched is none)
  claim (result is :match_is_enough(_))
    == (outcome is :sized(_, all)
      and not is_doubted
      and matched is some(at)
      and all[at].depth >= target_depth
      and not every one in all { one.depth >= target_depth })
  claim if result is :match_is_enough(at) { matched == at }
  claim if outcome is :sized(_, _) {
    (result is :check_sample) == (is_doubted and result is not :enough)
  }

  claim if result is :check_sample { outcome is :sized(_, _) | :no_size(:minor_peak(_)) }
  claim if outcome is :sized(_, all) and not is_doubted and matched is some(at) {
    if all[at].depth < target_depth {
      result is :more(factor) and identical(factor, target_depth / all[at].depth)
    }
  }

  claim if outcome is :no_size(:minor_peak(words)) {
    if words >= 50_000_000 { result is :check_sample } else { result is :more_to_find_peak }
  }

  claim if outcome is :no_size(:no_valley(is_piled_at_cap)) {
    if is_piled_at_cap { result is :unknown } else { result is :more_to_find_peak }
  }

  match outcome {
    :no_size(:minor_peak(words)) if words >= min_plant_words => :check_sample
    :no_size(:no_valley(is_piled_at_cap)) if is_piled_at_cap => :unknown
    :no_size(:no_valley(_) | :minor_peak(_)) => :more_to_find_peak
    :no_size(:no_spike | :cut_off) => :unknown
    :sized(_, found) => {
      if doubts.has(:too_small) { return :check_sample }
      if found.all(one => one.depth >= target_depth) { return :enough }

      // With these, the true depth can only be higher. So it can be enough, but not fall short.
      if doubts.has(:deeper_peak) or doubts.has(:misread_repeats) { return :check_sample }

      if matched is some(at) {
        if found[at].depth >= target_depth { return :match_is_enough(at) }
        return :more(target_depth / found[at].depth)
      }

      shallowest = found.min_by(one => one.depth) else panic("one of them falls short")
      factor = target_depth / shallowest.depth
      if found.any(one => one.depth >= target_depth) { :depends(factor) } else { :more(factor) }
    }
  }
}
