# Notes

## Open questions about the spec
None.

## Rules that must always hold
1. The word occurrences given to errors, fitted peaks and the high tail add up exactly to my input's total.
2. If there's no valley after the error spike, I'm given no size.
3. If half the depth fits about as well, I'm shown both interpretations, unless `--inbred` or rule 9 rules one out. One that needs a mostly duplicated genome has to fit clearly better, since it can match any histogram. The exceptions, both near 70% duplicated, are under "Other rules".
4. I'm never told "not needed" when every size that I'm shown is too small for a plant, or while my matching column's word depth, or with no match any column's, is under the target. Unless I set it, the target is 15 times my ploidy.
5. Outside the cases that README.md lists under "Where the figures can be wrong", one interpretation's size, repeated share, difference between the copies and depth are close to my plant's real ones, if I gave its true ploidy.
6. A histogram with a damaged line, no words or too large a total is refused, with the line at fault if there is one, and is never partly used. One that only seems cut short is used, with a warning.
7. If I say that my plant is inbred, I'm never shown copies that differ by more than 0.1%.
8. I'm never given an amount of reads to buy when my matching column reaches the target, or when a warning says that the peak may not be my plant's (a size too small, a deeper peak or misread repeats).
9. With a ploidy N above 2, I'm shown, once each, every reading of the tallest peak as 1 to N copies that fits about as well. The exception is one with at most 0.1% differing, if one at N times its depth fits about as well with at most 5% differing.
10. With a ploidy above 2, every column's high tail starts beyond 1.5 times its word depth.
11. My expected size never changes the table or a warning, or a report with no size.

## Other rules
### The histogram and its parts
- Rows may come in any order. A missing depth has no words, and depth 0 is ignored.
- The spike's top may be at depth 1, 2 or 3, or in the first row if the histogram starts deeper and its tallest peak is at least four times as deep as that. Otherwise such a histogram has no spike.
- The peak is too small to be the genome's if the spike has over five times the peaks' occurrences, or over half of them at depth 4 and deeper.
- A histogram whose deepest words number more than 16 is taken to be capped. That row counts as tail at its stated depth. If the cap comes before the tallest peak that's shown has fallen by half, no size is given.
- The high tail is everything deeper than 2.25 times the ploidy times the tallest peak's top, which is 4.5 times for a diploid. If a cap comes within 1.5 times a polyploid's word depth, rule 10 wins, and the last row counts as fitted peaks.
- Before the valley, errors are the words that the peaks don't explain. From there to the tallest peak, they're the fitted foot of the spike.

### Columns
- "About as well" is a misfit of at most 1.25 times the best one, plus one percentage point. A fit is "clearly better" than one that doesn't do about as well.
- With `--inbred`, a peak before the tallest is taken for the words that are in one place only if that fits clearly better, and it holds at least 5% of the bases that are in up to four places. A smaller one at half the depth, if it fits clearly better, gets a column beside the other.
- With a ploidy above 2, fits within 10% of each other's depth are one reading, and the best is shown. "N times its depth" has the same leeway. A reading that's left out rules out no other.
- A mostly duplicated fit may have more repeats of one copy number than unique words. It's shown only if it's clearly better, and then there's a warning.
  - At half the best depth, it has to be clearly better than the best fit too, and is shown beside that and never in its place. A polyploid's is shown beside the best other reading, unless they're at the same depth.
  - Without `--inbred`, a diploid's tallest peak is also read as words in two places. That's shown beside the best fit if it's clearly better than each other fit, with under a quarter of its misfit, and has 68% or more of its bases in two places and a tenth or more of its words differing.
  - Two fits needn't be clearly better. One is a polyploid's with up to 70% of its bases in two places. The other is a diploid's with 68% to 75% of all its bases in two places, and a tenth or more of its words differing, if it has under half the misfit.
- The differing bases are "too many to tell" if the least alike copies share under 1% of their words.

### Warnings
- That of a cap is given if the last depth and the one before it have more than 16 words together. From a last depth of 100, that reaches back by a fifth of its square root.
- That of misread repeats is given if the words at 150 times the tallest peak's depth or more, with three misreadings for each base, come to at least half of the words from the valley to 1.5 times its depth.
- Failing that, the one of a deeper peak is given if a doubling of the depth, from 2.5 times the tallest peak's or beyond, has nine tenths of the words of the doubling before it (leaving out the tallest peak's), a tenth of the tallest peak's words, and more occurrences than that peak. For a polyploid, it also has to start from 1.25 times every column's word depth, and needs 1.5 times the words of the doubling before it.
