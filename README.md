# genome-size

Estimates a diploid plant's genome size, its repeated share, how much its two chromosome copies
differ and whether it needs more sequencing, from a histogram of short DNA words (k-mers).

## Running it
Build it with `stet release -o out/genome-size`.

    $ out/genome-size examples/plant.histo
    Genome size (bases)                479,889,765
    Repeated share                           35.0%
    Bases differing between copies           0.80%
    Word depth                               24.0x
      per chromosome copy                    12.0x
    Misfit                                   0.05%

    Word occurrences                15,120,491,209
      errors (valley at 6)           3,601,140,565
      fitted peaks                  11,092,507,786
      high tail (above 103)            426,842,858

    More sequencing: needed. It takes 25% more reads to reach the target word depth of 30x.

Each line of the histogram has two whole numbers: a number of times seen, and how many distinct words
were seen that often, as Jellyfish and KMC write them. Count a word and its reverse complement as
one. Blank lines and lines that start with `#` are skipped. With no file, or `-`, it reads standard
input.

| Option | Default | |
|-|-|-|
| `-k`, `--word-length N` | 21 | The length of the words that were counted. |
| `--target-depth N` | 30 | The word depth that counts as enough. |

It exits with 0 if it gives a size, 1 if it gives none, 2 for bad input or options, and 3 if its
output was lost.

## Reading the report
- **Genome size** is for one set of chromosomes: the occurrences in the fitted peaks and the high
  tail, divided by the word depth.
- **Repeated share** is the part of that size whose words are in more than one place.
- **Word depth** is how often a word that's once on each chromosome copy was read without an error.
  It's lower than the depth in bases. The negative binomial peaks are at multiples of half of it.
- **Misfit** is the share of the words from the valley to the tail that the fit puts at a wrong depth.
- **Two columns** mean that halving the depth fits about as well. That's usual for an inbred line,
  which looks just like a plant of half the size whose copies differ greatly.

Chloroplast and mitochondrial words can't be told from repeats, so they add to the size unless you
remove their reads first.

## What's proved
For every run that finishes:
- Errors, fitted peaks and the high tail add up exactly to the total of the rows that were read,
  whatever the fit, and the tail is exactly the rows beyond the fitted range.
- A size is given only if the counts fall to a valley and rise again. Looking up a depth's count, and
  telling a real valley from noise, are only tested.
- Of the fits at the best depth, half of it and twice it, those that are about as good as the best of
  the three are kept, and no others. Finding the fits and measuring their misfit are only tested.
- The advice is "not needed" exactly when there's a size and every interpretation reaches the target.

## What's only tested
Reading the file, printing the report, and the accuracy of the figures. On simulated reads of five
made-up plants, one of the interpretations has the size and depth within 3%, the repeated share
within 3 points and the differing bases within 0.2 points. It hasn't been tried on real reads.
Indexes and integer overflow are checked at run time.
