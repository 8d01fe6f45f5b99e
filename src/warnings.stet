// Decides which doubts go with a size.
import ./estimate { Interpretation }
import ./histogram { Histogram }
import ./landmarks

// A twentieth of the words at the wrong depth.
const poor_misfit = 500

pub type Warning = capped | poor_fit

pub fn find(input: Histogram, found: [Interpretation]) -> List<Warning> {
  claim result.has(:capped) == (input.last_row().words > 16)
  claim result.has(:poor_fit) == (not any one in found { one.misfit <= 500 })

  var doubts = List<Warning>()
  if landmarks.is_capped(input) { doubts.push(:capped) }
  if found.all(one => one.misfit > poor_misfit) { doubts.push(:poor_fit) }
  doubts
}
