# genome-size

Before you assemble a plant's genome, you need to know how large it is and whether you have enough
reads. This command estimates the genome's size, its repeated share and how much its chromosome
copies differ, and says whether more sequencing is needed.

Its input is a histogram of how many short DNA words (k-mers) were seen once, twice and so on in the
reads. Reading errors make a spike of rarely seen words. After that comes a valley, and then the
genome's own peaks, which the command fits. **It has been tried only on simulated data, and never on
real reads.**

## Running it
Build it with `stet release -o out/genome-size`, and give it a histogram:

    $ out/genome-size examples/plant.histo
    Genome size (bases)                479,889,765
    Repeated share                           35.0%
    Bases differing between copies           0.80%
    Word depth                               24.0x
      per chromosome copy                    12.0x
    Misfit                                   0.05%

    Word occurrences                15,120,491,209
      errors (valley at 6)           3,601,140,565
      fitted peaks                  11,092,507,786
      high tail (above 103)            426,842,858

    More sequencing: needed. It takes 25% more reads to reach the target word depth of 30x.

Each line of the histogram has two whole numbers: a number of times seen, and how many distinct words
were seen that often, as Jellyfish and KMC write them. Count a word and its reverse complement as
one. Blank lines and lines that start with `#` are skipped. With no file, or `-`, it reads standard
input.

| Option | Default | |
|-|-|-|
| `-k`, `--word-length N` | 21 | The length of the words that were counted. |
| `--ploidy N` | 2 | How many chromosome sets the plant has, from 2 to 6. |
| `--target-depth N` | 15 times the ploidy | The word depth that counts as enough. One that you give isn't scaled. |
| `--inbred` | | The plant's chromosome copies differ in at most 0.1% of bases. It's refused with a ploidy above 2. |
| `--expected-size N` | | The rough size of one chromosome set, in bases: a whole number from 1 to 2^63 - 1. |

It exits with 0 if it gives a size, 1 if it gives none, 2 for bad input or options, and 3 if its
output was lost.

### Inbred lines
A heavily duplicated inbred line has the very histogram of an outbred plant of half the size, so say
which yours is with `--inbred`. Then only interpretations whose copies differ in at most 0.1% of bases
are weighed or shown. The first peak holds the words that are in one place, even when a later peak is
taller, and a few differing words at half its depth aren't taken for it. The report's form, the
warnings, the reasons for giving no size and the exit codes are the same.

### Polyploids
Give `--ploidy 3` for a banana, 4 for a potato or 6 for a sweet potato. The command doesn't guess it.
**Size a polyploid whose copies are alike with `--inbred` alone,** and likewise an inbred one, such as
wheat. With a ploidy N above 2:
- The size and the repeated share are still one set's, and a row such as `all 4 sets` has N times the
  size. The differing bases are the average over every two copies. The copies may differ equally, or
  come in closer pairs, as a hybrid's do, with an odd one standing alone.
- The tallest peak may hold the words that are on any number of copies, from 1 to N. Each such reading
  that fits about as well gets a column, as does half the best depth. So a hybrid with close pairs
  usually has a second column, at half its depth.
- A polyploid also looks like a plant of N times its size whose copies are alike. So a reading with at
  most 0.1% differing is left out, if one at N times its depth fits about as well with at most 5%.

### A size that you already know
If you have a rough size, as from flow cytometry, give it with `--expected-size 500000000`. It's for
one chromosome set, whatever the ploidy, and works with all the other options. A column matches if
its printed size is from 80% to 120% of yours, inclusive. If several are, the nearest in bases
matches, or the first on a tie. One of these sentences follows the table, before any warning. The
second is for a lone column.

    Interpretation 2 matches the expected size of 500,000,000.
    The estimate matches the expected size of 500,000,000.
    Nothing here matches the expected size of 500,000,000.

The advice on more sequencing then goes by the matching column, so a wrong size can get a wrong "not
needed". Your size never changes the table, a warning, the exit code or a report with no size.

## Reading the report
### The table
- **Genome size** is for one set of chromosomes. It's the occurrences in the fitted peaks and the high
  tail, divided by the word depth. The high tail holds the words that were seen too often to be fitted.
- **Repeated share** is the part of that size whose words are in more than one place.
- **Bases differing between copies** is the plant's heterozygosity. It's **"too many to tell"** when
  the copies would share almost no words, which leaves nothing to measure it by. With words of 21
  bases, that takes about a fifth of the bases differing. A plant whose copies are alike can get such a
  column too, since its lone peak could also be that of words on just one copy.
- **Word depth** is how often a word that's once on each chromosome copy was read without an error.
  It's lower than the depth in bases. The negative binomial peaks are at multiples of one copy's
  depth, which is the word depth divided by the ploidy.
- **Misfit** is the share of the words from the valley to the tail that the fit puts at a wrong depth.
- **Each column is an interpretation,** and they're in order of depth, lowest first. Two columns mean
  that halving the depth fits about as well, or better. That's usual for an inbred line, which looks
  just like a plant of half the size whose copies differ greatly. For a diploid, twice the depth is
  tried too, so a poor fit can have three.
- **The lower misfit needn't be the true column.** Uneven reading favors the lower depth, so without
  `--inbred` a diploid's higher depth stays until its misfit is over 1.25 times the lower one's, plus
  three points.

### Warnings
They're printed in this order. The last three mean that the peak may not be the plant's own, and only
those affect the advice.

| The warning of | What it means |
|-|-|
| A cap | The histogram ends while it still has many words, so the counter had a cap or the file was cut. The size and the repeated share may be too low, and the differing bases too high. Check the file, or count again with a higher cap. |
| A poor fit | Every column's misfit is above 5%, so don't rely on the figures. The ploidy may be wrong, or the sample may be contaminated. |
| A duplicated genome | An interpretation has most of the genome in more than one place. That may be true. Or the plant is a polyploid whose size counts more than one set, or the sample is contaminated. |
| Misread repeats | Some repeats are so deep that their misreadings could make the tallest peak. If they do, the size is several times too high and the depth too low. |
| A deeper peak | A deeper peak holds more of the reads than the tallest, and was counted as repeats. If the tallest is a contaminant's, the size is several times too high. It isn't given along with that of misread repeats. |
| A size too small | Every size, for one set, is under 50 million bases, which is too small for a flowering plant. The peak may be the chloroplast's or a contaminant's, and then the plant needs far more sequencing. |

### More sequencing
With a size, the advice is the first of these that applies. Each depth is compared with the target as
it's printed, to one decimal place.
1. With the warning of a size too small, it's "unknown", and you're told to check the sample.
2. If every column reaches the target, it's "not needed".
3. With the warning of a deeper peak or of misread repeats, the true depth may be higher. So it's
   "unknown", and you're told to check the sample.
4. If a column matches your expected size, it's "not needed" if that column reaches the target.
   Otherwise it's "needed", and the reads to buy go by that column's depth.
5. If some column reaches the target, it's "it depends", and the reads to buy go by the lowest depth.
6. Otherwise it's "needed", and the reads to buy go by the lowest depth.

### When there's no size
| The reason | The advice |
|-|-|
| There's no valley. | More sequencing is "needed". But if the deepest row has over 16 words and over a quarter of the occurrences, the genome may be piled up at the counter's cap. Then it's "unknown", and you're told to count the words again. |
| The peak is too small to be the genome's. | More sequencing is "needed". But if the rows from the valley up to the high tail hold at least 50 million distinct words, that may be a well-read plant with many repeats, or a thin plant's repeats. Then it's "unknown", and you're told to check the sample. |
| The histogram has no error spike, or stops in the middle of its main peak. | It's "unknown", and you're told to count the words again. |

## Where the figures can be wrong
The cases that you're likeliest to meet come first. All but the first were seen on simulated data.

### Other DNA in the sample
- **Chloroplast and mitochondrial words** can't be told from repeats, so they add to the size unless you
  remove their reads first.
- **A contaminant** at half the plant's depth or more adds to the size, and can double the differing
  bases, with no warning. One at a quarter of that depth or less can pass for the plant's first
  peak, and make the size two or more times too high. Then there's a warning, which a heavily
  duplicated plant gets too. There may be none if the chromosome copies differ by over 3%.
- **A plant that's 60% or more repeats, with 15% to 25% of the reads from a shallower contaminant,**
  got 2 to 7 times its size with no warning, though its copies differed by only 1% or 2%.
- **A plant read at 1.5x, with a contaminant of 70 million bases at 40x,** got figures for the
  contaminant, and "not needed", with no warning.

### How the plant was read and counted
- **A histogram that's capped or cut short** gives a size that's too low. There's a warning, unless
  it ends where the words are already few and scattered. A small whole one can get that warning too.
- **A word depth under 25 with wide peaks** can give a size up to 15% too high. Under 15, a heavily
  duplicated plant's can be 50% too high.
- **An unevenly read diploid** gets a column within 3% of its size and depth if at most a twentieth of
  it was read thinly, at 60% of the depth or more. That's for 30x to 60x, up to 5% differing and up to
  50% repeats. Beyond that it can get only two or four times its size, not always with a warning. So
  can one whose repeats differ between the chromosome copies much less than the rest does.
- **Noisy reads,** with 5% or 6% of bases misread, may get no size at any depth. At 1,000x with 3%
  misread, a plant with no repeats got 160 times its size, with no warning.

### Repeats and duplicated genomes
- **Repeats with about 30 or more nearly identical copies** have misreadings that recur, and pass for
  the genome's words, so the errors come out too low. If they form the tallest peak, the size is 4 to
  40 times too high, with a warning that a polyploid sometimes lacks. Short of that there may be none:
  the size can be 20% too high, the repeated share several points too low, and the differing bases
  double. They can also act as a contaminant does, or leave the plant with no size.
- **Repeats can bring a warning though the figures are right.** A diploid can get that of a deeper peak
  from 50% repeats, and then no amount of reads to buy. A polyploid can get that of a duplicated genome
  if more bases are in two places than in one, that of a deeper peak if its repeats mostly have one copy
  number, or that of misread repeats, from about 25 copies in a hexaploid.
- **A diploid that's 60% to 90% duplicated** gets a column within 5% of its size and depth, at 30x to
  70x with 0.5% to 4% differing. Under 40x, very wide peaks, with a variance of 2.5 times their mean or
  more, can put it 9% off, or rarely lose it. If its chromosome copies differ by several percent, the
  repeated share can be 12 points too low, and the differing bases a third too high, with no warning.
- **A diploid that's mostly in three places** can get a third of its size and a wrong "not needed",
  with the warning of a poor fit. That was seen at 88% tripled, with 0.2% differing.

### Inbred lines and `--inbred`
With `--inbred`, a clean line that's up to 90% duplicated, read at 20x or more, gets one column, with
its size and depth within 3%.
- **A diploid can get a spare column of half its size,** mostly if its copies hardly differ.
- **Without `--inbred`, a line with more duplicated words than unique ones** is taken for an outbred
  plant of half the size, with no second column or warning. Its depth comes out double, so it may be
  told that it needs no more sequencing when it does.
- **An outbred plant gets twice its size and half its depth with `--inbred`,** since the words that are
  on one chromosome copy are taken for the unique ones. So it may be told to buy reads that it doesn't
  need. It usually gets the warning of a duplicated genome, but not if its copies differ by over about
  3%. If they differ by under about 0.3%, its true size may be shown too, or alone, with 0.10% differing.
- **Even with `--inbred`,** a line gets half its size and twice its depth if its unique words are few
  enough to be differing ones: from 98% duplicated, or from 90% with words of 100 bases. A second column
  can appear from 95% duplicated, with words of over 80 bases, or with very wide or skewed peaks. Very
  wide peaks near 20x can put the size 6% off, and a shallower contaminant can pass for the first peak.

### Polyploids and `--ploidy`
A clean plant with N sets that's up to 70% repeats of two to four copies, with chromosome copies that
differ by up to 3%, read at 15x a copy or more, usually gets a column with its size and depth within 3%.
- **A wrong N gives wrong figures, and not always a warning.** If the copies differ by 1.5%, it usually
  gives the size of all the sets together and one copy's depth, with 0.00% differing and the warning of
  a deeper peak or of a duplicated genome. If they differ by 0.3%, the size is often about right with a
  misfit of over 3%, but columns ranged from a third of the size to twelve times it. Twice the true
  ploidy fits well, with no warning. One column then has the right size, but too few differing bases,
  and the row for all the sets and the default target are double.
- **A polyploid whose copies are alike** (0.1% or less) loses its column if its repeats pass for the
  peaks of copies that differ. Then it gets one Nth of its size and N times its depth, mostly with no
  warning, and may be told that it needs no more sequencing. That was seen in triploids from 60%
  repeats, and with words of 31 bases in triploids from 43% and in a tetraploid at 68%. Size it with
  `--inbred` alone.
- **A polyploid whose copies group in other ways,** such as three close ones and a distant one, can
  get up to N times its size, not always with a warning. So can one whose histogram is capped below
  its word depth. A shallower contaminant can make it tens of times too high, with a warning.
- **A polyploid that's counted with a minimum depth of 10 to 20** can get a size 10% to 15% too low,
  with no warning.
- **A polyploid with wide peaks, at under 15x a copy,** can rarely lose its true column, not always with
  a warning.

## Where more reads are asked for wrongly
A size that's too high brings too large an order. Besides that:
- **With no match, the lowest depth decides,** even if its column is false. A thin hexaploid that needed
  88% more reads was told 1537%. Give `--expected-size` if you can.
- **A well-read plant whose peak is "too small"** is still told "needed" if that has under 50 million
  distinct words. A thin plant whose repeats have that many is only told to check the sample.
- **A histogram that ends before its peak** is still told "needed" if its last row has at most a quarter
  of the occurrences, as when the counter dropped the deeper words or the file was cut.
- **Reads that were counted twice, or rows in steps of two or more,** get "no valley" and "needed".

## What's proved
Each of these holds for every run that finishes. They're about the figures that the command works
out. **That those are close to your plant's isn't proved,** and the sections above have cases where
they aren't. Nor is the wording. That the report shows every figure, warning and piece of advice, each
in its place, is only tested.
- **Input.** A histogram is accepted exactly when each line is skipped or has two whole numbers, no
  depth is given twice, and the total of word occurrences is from 1 to 2^63 - 1, with no number above
  that. A refusal names the first line at fault, if there is one. Each line of an accepted histogram
  counts once, at its own depth. Which lines are skipped is only tested.
- **Sums.** In every column, errors, fitted peaks and the high tail add up exactly to the input's
  total. The high tail is exactly the rows beyond the depth in its label. With a ploidy above 2,
  that's beyond 1.5 times every column's word depth. A diploid's boundary, the split between errors
  and peaks, and working out the size from them are only tested.
- **Valley.** A size is given only if the counts fall and then rise again, each by over four standard
  deviations of counting noise. One odd row doesn't count as a rise. That the fall starts at the
  error spike, that a real valley is found, and the other reasons for giving no size are only tested.
- **A diploid's columns.** Three fits are compared: the best one found, one for half its depth and one
  for twice its depth. Without `--inbred`, one of the last two may give way to a mostly duplicated fit
  with under a quarter of each one's misfit, which then comes first. The columns are exactly those
  whose misfit is at most 1.25 times each other's, plus one point, and there's at least one. Against a
  lower depth that's three points, unless the fit is mostly duplicated or you gave `--inbred`. If the
  first fit is mostly duplicated, it rules out none. Finding the fits and measuring their misfit are
  only tested, so a depth that would fit well can still be missed.
- **A polyploid's columns.** Each column is a fit that was tried and passed the rules for a column.
  Each fit that passes is shown, or another at the same depth is. Those rules, what counts as the same
  depth, which fits are tried, their order, and that none is shown twice are only tested.
- **Inbred lines.** With `--inbred`, no column's copies differ by more than 0.1%, give or take a
  billionth for rounding. That's checked on every call, and a run that broke it would stop with no
  report. That none does, and which peak is taken for the unique words, are only tested.
- **"Not needed".** You're never told that with no size, when every size is under 50 million bases, or
  while your matching column's word depth is under the target, or with no match, while any column's
  is. Unless you set it, the target is 15 times the ploidy.
- **Reads to buy.** You're never given an amount when your matching column reaches the target, or
  along with the warning of a size too small, a deeper peak or misread repeats. If the match falls
  short, any amount comes from the target divided by that column's depth. Other amounts, and rounding,
  are only tested.
- **Which advice.** With a size, the choice among the first five steps under "More sequencing" is proved,
  and the sixth is only tested. That the choice is made from the report's own warnings, target and match
  is only tested, beyond the two rules above.
- **Advice with no size.** With no valley, or a peak that's too small, the advice is as "When there's no
  size" gives it, and so is the test for a pile at the cap. Which of a small peak's words are counted,
  and that the advice is given that test's answer, are only tested. So is the advice for the other
  reasons.
- **Expected size.** There's a match exactly when a column's size is within a fifth of yours, and it's
  the nearest, or the first on a tie. Your size adds one paragraph between the table and the warnings,
  and changes neither. That the sizes compared are the printed ones, and that a report with no size
  stays the same, are only tested.
- **Warnings.** A report with a size has each of these exactly when its condition holds. The warnings
  of misread repeats and of a deeper peak are only tested.
  - That of a cap is given if over 16 words are at or just before the last depth.
  - Those of a poor fit and of a size too small have the conditions that are given under "Warnings".
  - That of a duplicated genome is given if a column was fitted as one, or if every column that fits
    about as well as the best is judged to have more bases in two places than in one. That judgment is
    only tested.
- **Output.** Apart from its help, the command writes to standard output only once, after the whole
  input is accepted, and what it writes is the report on that input with your options.

## What's only tested
Besides the parts named above, the exit codes and the accuracy of the figures are only tested. On
simulated reads of twelve made-up plants, one of the interpretations has the size and depth within 3%,
the repeated share within 3 points and the differing bases within 0.2 points. Seven of those plants
are over 60% repeats, with up to 700 copies. Generated histograms with sharp peaks cover plants that
are up to 95% duplicated, contaminated, or thinly or unevenly read, and files that lack their first or
last rows or are capped. With `--inbred`, they cover lines read at 20x to 100x with up to 90% of their
bases in two, three or four places, and there are simulated reads of three more lines. With
`--ploidy`, they cover 3 to 6 sets read at 15x to 25x a copy, and there are simulated reads of four
polyploids. The row for all the sets, and the refusal of bad options, are only tested too.

Indexes, integer overflow and the bounds of the fit's parameters are checked at run time.

`stet prove` checks the proofs, and `stet test --scripts` runs the tests. A module's tests are beside
it in src/, and those of whole reports are in src/command/, by topic.
