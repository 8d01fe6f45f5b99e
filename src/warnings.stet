// Decides which doubts go with a size.
import ./estimate { Interpretation }
import ./histogram { Histogram }
import ./landmarks { Landmarks }
import ./misfits { is_clearly_better }
import ./peaks { Ploidy }

// A twentieth of the words at the wrong depth.
const poor_misfit = 500

// A whole histogram trails off into a few scattered words.
const max_trailing_words = 16

// The smallest genome that's known in a flowering plant has about 60 million bases.
const min_plant_size = 5e7

// If at most 2% of bases are misread, a word is at least this many times as deep as any one
// misreading of it.
const min_misreading_ratio = 150

// A deeper peak is sought in doublings, which are ranges from a depth to twice that depth. The
// first starts a quarter past the plant's own peaks. Its two-copy peak may be at twice the summit's
// depth, so the first doubling runs from 2.5 to 5 times the summit's. A polyploid's own peaks reach
// to its word depth, so there it runs from 1.25 to 2.5 times that, if that's deeper.
const first_end_in_summits = 5
const first_end_in_word_depths = 2.5

// Each doubling that's tried is a fifth deeper than the last. They overlap so that a peak which one
// of them cuts in two lies inside another.
const doubling_step_divisor = 5

pub type Warning = capped | poor_fit | duplicated | misread_repeats | deeper_peak | too_small

pub fn find(
  input: Histogram,
  marks: Landmarks,
  found: [Interpretation],
  word_length: Int,
  ploidy: Ploidy = 2,
) -> List<Warning> {
  spec last = input.last_row().depth
  claim result.has(:capped) == (input.words_between(last - max(last.isqrt() / 5, 1), last) > 16)
  claim if input.last_row().words > 16 { result.has(:capped) }
  claim result.has(:poor_fit) == (not any one in found { one.misfit <= 500 })
  claim result.has(:duplicated)
    == ((any one in found { one.makeup is :duplicated }) or every one in found {
      one.is_mostly_paired or any other in found { 4 * one.misfit > 5 * other.misfit + 400 }
    })

  claim result.has(:too_small) == (every one in found { one.size < 5e7 })

  var doubts = List<Warning>()
  if seems_capped(input) { doubts.push(:capped) }
  if found.all(one => one.misfit > poor_misfit) { doubts.push(:poor_fit) }
  if seems_duplicated(found) { doubts.push(:duplicated) }
  if may_be_misread_repeats(input, marks, word_length) {
    doubts.push(:misread_repeats)
  } else if has_deeper_peak(input, marks, found, ploidy) {
    doubts.push(:deeper_peak)
  }

  if found.all(one => one.size < min_plant_size) { doubts.push(:too_small) }
  doubts
}

// Whether deeper words may be missing. This only brings a warning, so it's wider than
// `landmarks.is_capped`, which changes the figures and goes by the last row alone. That row's count
// may have been cut, or the tail may be thin. So this pools a fifth of the narrowest standard
// deviation that a peak there can have.
fn seems_capped(input: Histogram) -> Bool {
  last = input.last_row().depth
  input.words_between(last - max(last.isqrt() / 5, 1), last) > max_trailing_words
}

// An outbred plant looks mostly paired at half its depth. That's no cause for doubt while its true
// depth fits about as well, but a small stray peak is enough to make that fit clearly worse.
fn seems_duplicated(found: [Interpretation]) -> Bool {
  found.any(one => one.makeup is :duplicated)
    or found.all(one => one.is_mostly_paired or is_clearly_beaten(one, found))
}

fn is_clearly_beaten(one: Interpretation, found: [Interpretation]) -> Bool {
  found.any(other => is_clearly_better(other.misfit, than: one.misfit))
}

// A word has three misreadings for each of its bases. Those of a repeat with many identical copies
// are seen so often that they form a peak, which fits as well as the genome's and may be taller.
// So this asks whether the very deep words could account for half of the words around the summit.
// The genome's own peak may be further on in the fitted range, so that isn't counted.
fn may_be_misread_repeats(input: Histogram, marks: Landmarks, word_length: Int) -> Bool {
  very_deep = marks.summit.checked_mul(min_misreading_ratio) else return false
  misreadings = 3.0 * F64(word_length) * F64(input.words_between(very_deep, Int.max_value()))
  misreadings >= F64(input.words_between(marks.valley, marks.summit * 3 / 2)) / 2.0
}

// If another organism makes the tallest peak, the plant's own passes for repeats, and that fits
// well. But repeats have far fewer words with each doubling of the depth. So this looks for a
// doubling that has nearly as many as the one before it, and more occurrences than the tallest
// peak. It needs a tenth of that peak's words too, which a chloroplast or a satellite lacks.
fn has_deeper_peak(
  input: Histogram,
  marks: Landmarks,
  found: [Interpretation],
  ploidy: Ploidy,
) -> Bool {
  var last = first_doubling_end(marks, found, ploidy) else return false
  tallest_end = marks.summit * 3 / 2
  tallest_words = input.words_between(marks.valley, tallest_end)
  tallest_occurrences = input.occurrences_between(marks.valley, tallest_end)
  while last / 2 < input.last_row().depth {
    words = input.words_between(last / 2 + 1, last)
    words_before = input.words_between(max(last / 4, tallest_end) + 1, last / 2)
    if stands_out(words, words_before, ploidy)
        and words >= tallest_words.ceil_div(10)
        and input.occurrences_between(last / 2 + 1, last) > tallest_occurrences {
      return true
    }

    last = last.checked_add(last / doubling_step_divisor) else break
  }

  false
}

// Returns none if it's deeper than any row can be.
fn first_doubling_end(marks: Landmarks, found: [Interpretation], ploidy: Ploidy) -> Int? {
  var end = try marks.summit.checked_mul(first_end_in_summits)
  if ploidy > 2 {
    for one in found {
      end = max(end, try (first_end_in_word_depths * one.depth).ceil().to_int())
    }
  }

  end
}

// A polyploid's tallest peak may hold so few of its reads that ordinary repeats have more. So there
// a doubling needs half as many words again as the one before it.
fn stands_out(words: Int, words_before: Int, ploidy: Ploidy) -> Bool {
  if ploidy == 2 {
    words >= words_before - words_before / 10
  } else {
    words - words_before >= words_before / 2
  }
}
