// Decides whether more sequencing is needed.
import ./estimate { Estimate }

// A factor says how many times the present reads would reach the target at the lowest depth.
pub type Advice =
  | enough
  | more(factor: F64)
  | depends(factor: F64)  // Some of the interpretations reach the target.
  | more_to_find_peak
  | unknown  // The fault is in the histogram, and may not be in the reads.

pub fn advise(outcome: Estimate, target_depth: F64) -> Advice {
  claim (result is :enough)
    == (outcome is :sized(_, all)
      and not all.is_empty()
      and every one in all { one.depth >= target_depth })
  claim (result is :depends(_))
    == (outcome is :sized(_, all) and 0 < all.count(one => one.depth >= target_depth) < all.size)

  match outcome {
    :no_size(:no_valley | :minor_peak) => :more_to_find_peak
    :no_size(:no_spike | :cut_off) => :unknown
    :sized(_, found) => {
      if found.all(one => one.depth >= target_depth) { return :enough }
      shallowest = found.min_by(one => one.depth) else panic("one of them falls short")
      factor = target_depth / shallowest.depth
      if found.any(one => one.depth >= target_depth) { :depends(factor) } else { :more(factor) }
    }
  }
}
