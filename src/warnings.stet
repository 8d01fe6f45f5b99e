// Decides which doubts go with a size.
import ./estimate { Interpretation }
import ./histogram { Histogram }
import ./landmarks { Landmarks }

// A twentieth of the words at the wrong depth.
const poor_misfit = 500

// If at most 2% of bases are misread, a word is at least this many times as deep as any one
// misreading of it.
const min_misreading_ratio = 150

pub type Warning = capped | poor_fit | duplicated | misread_repeats

pub fn find(
  input: Histogram,
  marks: Landmarks,
  found: [Interpretation],
  word_length: Int,
) -> List<Warning> {
  claim result.has(:capped) == (input.last_row().words > 16)
  claim result.has(:poor_fit) == (not any one in found { one.misfit <= 500 })
  claim result.has(:duplicated) == (any one in found { one.makeup is :duplicated })

  var doubts = List<Warning>()
  if landmarks.is_capped(input) { doubts.push(:capped) }
  if found.all(one => one.misfit > poor_misfit) { doubts.push(:poor_fit) }
  if found.any(one => one.makeup is :duplicated) { doubts.push(:duplicated) }
  if may_be_misread_repeats(input, marks, word_length) { doubts.push(:misread_repeats) }
  doubts
}

// A word has three misreadings for each of its bases. Those of a repeat with many identical copies
// are seen so often that they form a peak, which fits as well as the genome's and may be taller.
// So this asks whether the very deep words could account for half of the words around the summit.
// The genome's own peak may be further on in the fitted range, so that isn't counted.
fn may_be_misread_repeats(input: Histogram, marks: Landmarks, word_length: Int) -> Bool {
  very_deep = marks.summit.checked_mul(min_misreading_ratio) else return false
  misreadings = 3.0 * F64(word_length) * F64(input.words_between(very_deep, Int.max_value()))
  misreadings >= F64(input.words_between(marks.valley, marks.summit * 3 / 2)) / 2.0
}
