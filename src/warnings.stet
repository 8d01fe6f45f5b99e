// Decides which doubts go with a size.
import ./estimate { Interpretation }
import ./histogram { Histogram }
import ./landmarks { Landmarks }
import ./misfits { is_clearly_better }
import ./peaks { Ploidy }

// A twentieth of the words at the wrong depth.
const poor_misfit = 500

// A whole histogram trails off into a few scattered words.
const max_trailing_words = 16

// The smallest genome that's known in a flowering plant has about 60 million bases.
const min_plant_size = 5e7

// If at most 2% of bases are misread, a word is at least this many times as deep as any one
// misreading of it.
const min_misreading_ratio = 150

pub type Warning = capped | poor_fit | duplicated | misread_repeats | deeper_peak | too_small

pub fn find(
  input: Histogram,
  marks: Landmarks,
  found: [Interpretation],
  word_length: Int,
  ploidy: Ploidy = 2,
) -> List<Warning> {
  spec last = input.last_row().depth
  claim result.has(:capped) == (input.words_between(last - max(last.isqrt() / 5, 1), last) > 16)
  claim if input.last_row().words > 16 { result.has(:capped) }
  claim result.has(:poor_fit) == (not any one in found { one.misfit <= 500 })
  claim result.has(:duplicated)
    == ((any one in found { one.makeup is :duplicated }) or every one in found {
      one.is_mostly_paired or any other in found { 4 * one.misfit > 5 * other.misfit + 400 }
    })

  claim result.has(:too_small) == (every one in found { one.size < 5e7 })

  var doubts = List<Warning>()
  if ends_abruptly(input) { doubts.push(:capped) }
  if found.all(one => one.misfit > poor_misfit) { doubts.push(:poor_fit) }
  if seems_duplicated(found) { doubts.push(:duplicated) }
  if may_be_misread_repeats(input, marks, word_length) {
    doubts.push(:misread_repeats)
  } else if has_deeper_peak(input, marks, found, ploidy) {
    doubts.push(:deeper_peak)
  }

  if found.all(one => one.size < min_plant_size) { doubts.push(:too_small) }
  doubts
}

// The last row alone can't tell, since its count may have been cut, or the tail may be thin. So
// this pools a fifth of the narrowest standard deviation that a peak there can have.
fn ends_abruptly(input: Histogram) -> Bool {
  last = input.last_row().depth
  input.words_between(last - max(last.isqrt() / 5, 1), last) > max_trailing_words
}

// An outbred plant looks mostly paired at half its depth. That's no cause for doubt while its true
// depth fits about as well, but a small stray peak is enough to make that fit clearly worse.
fn seems_duplicated(found: [Interpretation]) -> Bool {
  found.any(one => one.makeup is :duplicated)
    or found.all(one => one.is_mostly_paired or is_clearly_beaten(one, found))
}

fn is_clearly_beaten(one: Interpretation, found: [Interpretation]) -> Bool {
  found.any(other => is_clearly_better(other.misfit, than: one.misfit))
}

// A word has three misreadings for each of its bases. Those of a repeat with many identical copies
// are seen so often that they form a peak, which fits as well as the genome's and may be taller.
// So this asks whether the very deep words could account for half of the words around the summit.
// The genome's own peak may be further on in the fitted range, so that isn't counted.
fn may_be_misread_repeats(input: Histogram, marks: Landmarks, word_length: Int) -> Bool {
  very_deep = marks.summit.checked_mul(min_misreading_ratio) else return false
  misreadings = 3.0 * F64(word_length) * F64(input.words_between(very_deep, Int.max_value()))
  misreadings >= F64(input.words_between(marks.valley, marks.summit * 3 / 2)) / 2.0
}

// If another organism makes the tallest peak, the plant's own passes for repeats, and that fits
// well. But repeats have far fewer words with each doubling of the depth. So this looks for a
// doubling that has nearly as many as the one before it, and more occurrences than the tallest
// peak. It needs a tenth of that peak's words too, which a chloroplast or a satellite lacks.
fn has_deeper_peak(
  input: Histogram,
  marks: Landmarks,
  found: [Interpretation],
  ploidy: Ploidy,
) -> Bool {
  // The first doubling starts past twice the summit's depth, where the two-copy peak may be.
  var last = marks.summit.checked_mul(5) else return false

  // A polyploid's own peaks reach to its word depth, so it starts a quarter past that too.
  if ploidy > 2 {
    for one in found {
      past_own_peaks = (2.5 * one.depth).ceil().to_int() else return false
      last = max(last, past_own_peaks)
    }
  }

  tallest_end = marks.summit * 3 / 2
  tallest_words = input.words_between(marks.valley, tallest_end)
  tallest_occurrences = input.occurrences_between(marks.valley, tallest_end)
  while last / 2 < input.last_row().depth {
    words = input.words_between(last / 2 + 1, last)
    words_before = input.words_between(max(last / 4, tallest_end) + 1, last / 2)
    if stands_out(words, words_before, ploidy)
        and words >= tallest_words.ceil_div(10)
        and input.occurrences_between(last / 2 + 1, last) > tallest_occurrences {
      return true
    }

    last = last.checked_add(last / 5) else break
  }

  false
}

// A polyploid's tallest peak may hold so few of its reads that ordinary repeats have more. So there
// a doubling needs half as many words again as the one before it.
fn stands_out(words: Int, words_before: Int, ploidy: Ploidy) -> Bool {
  if ploidy == 2 {
    words >= words_before - words_before / 10
  } else {
    words - words_before >= words_before / 2
  }
}
