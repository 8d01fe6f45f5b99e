// Decides whether more sequencing is needed.
import ./estimate { Interpretations }
import ./landmarks { NoPeak }
import ./warnings { Warning }

// A minor peak with this many distinct words may be a well-read plant's, or a thin plant's repeats.
const min_plant_words = 50_000_000

// A factor says how many times the present reads would reach the target. It's for the matching
// column's depth if there is one, and otherwise for the lowest.
pub type Advice =
  | enough
  | match_is_enough(at: Int)  // Another column falls short.
  | more(factor: F64)
  | depends(factor: F64)  // Some of the interpretations reach the target.
  | more_to_find_peak
  | check_sample  // The peak may not be the plant's own.
  | count_again   // The fault is in the histogram, and may not be in the reads.

pub fn without_size(reason: NoPeak) -> Advice {
  claim result is :more_to_find_peak | :check_sample | :count_again
  claim if result is :check_sample { reason is :minor_peak(_) }
  claim if reason is :minor_peak(words) {
    if words >= 50_000_000 { result is :check_sample } else { result is :more_to_find_peak }
  }

  claim if reason is :no_valley(is_piled_at_cap) {
    if is_piled_at_cap { result is :count_again } else { result is :more_to_find_peak }
  }

  match reason {
    :minor_peak(words) if words >= min_plant_words => :check_sample
    :no_valley(is_piled_at_cap) if is_piled_at_cap => :count_again
    :no_valley(_) | :minor_peak(_) => :more_to_find_peak
    :no_spike | :cut_off => :count_again
  }
}

// `matched` is the position of the column that matches the expected size.
pub fn with_size(
  found: Interpretations,
  doubts: [Warning],
  target_depth: F64,
  matched: Int?,
) -> Advice {
  require if matched is some(at) { 0 <= at < found.size }

  spec is_too_small = doubts.has(:too_small)
  spec is_doubted = is_too_small or doubts.has(:deeper_peak) or doubts.has(:misread_repeats)
  spec all_reach_target = every one in found { one.depth >= target_depth }
  claim (result is :enough) == (not is_too_small and all_reach_target)
  claim (result is :check_sample) == (is_doubted and result is not :enough)
  claim (result is :match_is_enough(_))
    == (not is_doubted
      and matched is some(at)
      and found[at].depth >= target_depth
      and not all_reach_target)
  claim if result is :match_is_enough(at) { matched == at }
  claim if not is_doubted and matched is some(at) and found[at].depth < target_depth {
    result is :more(factor) and identical(factor, target_depth / found[at].depth)
  }

  claim (result is :depends(_))
    == (not is_doubted
      and 0 < found.count(one => one.depth >= target_depth) < found.size
      and matched is none)

  if doubts.has(:too_small) { return :check_sample }
  if found.all(one => one.depth >= target_depth) { return :enough }

  // With these, the true depth can only be higher. So it can be enough, but not fall short.
  if doubts.has(:deeper_peak) or doubts.has(:misread_repeats) { return :check_sample }

  if matched is some(at) {
    if found[at].depth >= target_depth { return :match_is_enough(at) }
    return :more(target_depth / found[at].depth)
  }

  shallowest = found.min_by(one => one.depth) else panic("one of them falls short")
  factor = target_depth / shallowest.depth
  if found.any(one => one.depth >= target_depth) { :depends(factor) } else { :more(factor) }
}
