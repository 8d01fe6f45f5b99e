# Reviews
Each review describes the program at the commit that it names. README.md has the limits that remain.

## 2027-01-08, at 3ac5d50
I tried about 10,000 generated plants with 2 to 6 sets (thin, deep, capped, duplicated, with wide
peaks and long words), simulated reads of 16 more, and the gaps that README.md names. No real reads.
I found nothing wrong with 1,000 odd shapes (no panic, 5 s at most), the edges of `--expected-size`,
bad options, CRLF, reversed or doubled files, a link, a full disk, or a report piped back in.

Below, `h 81@20` writes a histogram with 81 million words in a Poisson peak at 20x:

    h() { awk -v peaks="$*" 'BEGIN { n = split(peaks, p, /[ @]/)
      for (d = 1; d <= 5000; d++) { f += log(d); w = 0
        for (i = 1; i < n; i += 2) w += 1e6 * p[i] * exp(d * log(p[i+1]) - p[i+1] - f)
        if (w >= 0.5) printf "%d %.0f\n", d, w } }'; }

### Bugs, worst first
1. **A duplicated diploid can still get only twice its size, sometimes with no warning.**
   `h 3000@0.1 81@20 19.4@40 16.5@60 7.7@80 | tmp/main` is a plant of 100 million bases at 40x. 85% of
   it was duplicated, and then both chromosome copies changed, until they differed by 4%.
   - Right: a column near 100 million and 40x, by rule 5 of NOTES.md. README.md lists no such case.
   - Got: one column of 200,091,434 at 20.0x, 0.00% differing, no warning, and "needed. It takes 50%
     more reads". With `--expected-size 100000000`, "Nothing here matches".
   - It's a band about two points wide: 72% duplicated at 1.5% differing, 75% at 2% (`h 3000@0.1
     47.3@20 21.8@40 15.1@60 16@80`), 80% at 3%. Those get the warning of a deeper peak. Simulated
     reads of 60 million bases (76%, 2%, 40x) gave only 119,885,391 at 20.0x.
2. **A well-read plant with many repeats gets no size, and is told to sequence more.**
   `h 4725@0.2 75@60 473@2 7.5@600 315@6.1 5@1800 210@12.1 3.33@3600 | tmp/main` is 500 million bases
   at 60x, with 85% in families of 10, 30 and 60 copies, and 1% of bases misread.
   - Right: about 500 million, and "not needed". There's a clear valley, and a peak at twice the
     target. README.md allows this failure only from a hundred copies.
   - Got: exit 1, "the peak after the valley is too small to be the genome's", and "needed, to bring
     the genome's peak clear of the errors". Simulated reads of 55 million bases at 40x, with up to 70
     copies, gave the same. So did generated plants at 200x, so buying reads needn't help.
3. **Repeats of far fewer than a hundred copies can make the size 4 to 40 times too high.**
   `h 22000@0.34 350@100 315@10 5@3000 | tmp/main` is 500 million bases at 100x, with 30% in families
   of 30, and 1% misread.
   - Right: a column near 500 million, by rule 5. README.md's exception starts at a hundred copies. It
     also promises 3% for a clean polyploid with up to 70% repeats.
   - Got: 5,313,093,414 and 2,666,844,030, with the warning of misread repeats. Simulated reads agree.
   - Of 1,500 generated polyploids with up to 70% repeats of up to 70 copies, 81 had no column within
     4%, and six of those had no warning. One was a tetraploid at 60x (`-k 25`, 2% differing, 30% in
     families of 50, 1% misread, variance 1.5 times the mean). It got 4.3 and 8.2 times its size, and
     "680% more reads".
4. **A deep sample that's capped at 255, as KMC does by default, is told to sequence more.**
   `h 3000@0.4 130@450 | awk '$1<255; $1>=255 {n+=$2} END {print 255, n}' | tmp/main` is an inbred
   line of 130 million bases at 450x, all of whose words are in the last row.
   - Right: "unknown. Count the words again", as it gets at 280x to 360x. Rule 6 promises a warning
     for a histogram that seems cut short.
   - Got: "no valley" and "needed, to bring the genome's peak clear of the errors", with no word of
     the cap. `head -8 examples/plant.histo` gets the same.
5. **A diploid that's mostly in three places gets a third of its size, and a wrong "not needed".**
   `h 3000@0.1 23.2@12.5 57.5@25 0.9@50 16.5@62.5 129.3@75 | tmp/main` is 500 million bases at 25x,
   88% tripled, with 0.2% differing.
   - Right: a column near 500 million and 25x, which falls short. README.md says that the true size
     is shown from about 0.1% differing.
   - Got: 161,554,817 at 73.3x and 79,409,523 at 147.7x, the warning of a poor fit, and "not needed".
6. **The differing bases are a third too high in a duplicated diploid whose copies differ greatly.**
   `h 3000@0.1 104@20 22.6@40 11.6@60 4.1@80 | tmp/main` is as in 1, with 70% duplicated and 5%
   differing. Right: about 5%, by rule 5. Got: 6.87% in the true column, with no warning. Simulated
   reads gave 6.48%.

### Known gaps that could hurt a user, for the owner to decide
README.md or NOTES.md names each of these, and I saw each one.
- **A match that reaches the target still gets another column's reads to buy.** A plant at 40x is told
  "Interpretation 2 matches", and then "it depends ... 50% more reads". The ticket says that with a
  match, the reads go by that column's depth. This is NOTES.md's first open question.
- **A wrong "not needed", with no warning:**
  - An inbred line at 25x that's 80% duplicated gets half its size without `--inbred`. Given its true
    size, it's told "Nothing here matches", and still "not needed". At 98.5%, `--inbred` doesn't help.
  - A triploid at 24x whose copies are alike (65% repeats, `-k 31`) gets a third of its size.
  - A plant at 1.5x with a contaminant of 70 million bases at 40x gets the contaminant's figures.
- **Reads to buy that aren't needed, with no warning:**
  - A plant at 40x with 65% repeats, and a fifth of its reads from a shallower contaminant, gets 1.7
    to 6.5 times its size, and up to "290% more reads".
  - An outbred plant at 40x with 3.5% differing gets twice its size with `--inbred`, and "50% more".
  - A triploid at 45x with `--ploidy 6` is told "500% more".
- **A wrong size, with no warning:** 28% too low when a cap at 10,000 drops a family of 500 copies,
  10% too high with a contaminant at half the depth, and 7% too high with a chloroplast.
- **A wrong figure, with a warning:** a tetraploid with three close copies and a distant one gets four
  times its size, as it does with the wrong `--ploidy`. With half its bases in families of 300, a
  diploid's differing bases nearly double.
- NOTES.md's second open question: its two examples get a size 3% too high, with a warning. That's
  small for a user, but the gate fails if it draws one.

## 2027-01-08, a second review, at 89a5816
The review above varied the plant, so I varied how it's read and counted. I tried about 6,000
generated histograms and simulated reads of 120 plants. One of those had 60 million bases, and the
rest 2 million or fewer. No real reads. I found no panic, and no bug with duplicate reads,
overlapping pairs, words of 17 to 63 bases at 15x a copy, or a cap of 255 at 120x to 400x. A
polyploid whose copies are alike gets its size with `--inbred` alone. `h` is as above.

### Bugs, worst first
1. **An outbred diploid that's read a little unevenly gets only twice its size, at times unwarned.**
   `h 3000@0.1 109.4@20 40.3@40 5.8@12 2.1@24 | tmp/main` is a clean plant of 100 million bases at 40x,
   with no repeats and 4% differing. A twentieth of it was read at 60% of that depth, as by GC bias.
   - Right: a column near 100 million and 40x, by rule 5 of NOTES.md. Read evenly, it gets one
     (`h 3000@0.1 115.2@20 42.4@40`). README.md names skewed peaks only with `--inbred`.
   - Got: one column of 196,811,037 at 19.9x, 0.04% differing, no warning, and "needed. It takes 51%
     more reads". With `--expected-size 100000000`, "Nothing here matches".
   - It isn't a narrow band. I saw it from 30x to 60x, and from 2% to 5% differing. At 2% there's the
     warning of a duplicated genome. With a fifth of the plant at half the depth, 1% is enough, and at
     2% it's told "200% more reads" (`h 3000@0.1 55.4@20 52.3@40 13.8@10 13.1@20`).
   - Simulated reads of 60 million bases (40x, 3% differing, 30% repeats) gave only 117,116,285 at
     20.5x, no warning, and "47% more reads". There the bias was smooth: each 5,000 bases were read in
     proportion to exp(-0.1 z^2), for a standard normal z.
2. **A polyploid whose histogram lacks its first rows gets a size 10% to 15% too low, unwarned.**
   `h 9000@0.1 164@15 4.4@30 15.5@45 31.2@60 33.4@75 14.9@90 | awk '$1>=15' | tmp/main --ploidy 6` is
   100 million bases at 90x with 3% differing, counted with a minimum of 15. It starts on the top of
   the one-copy peak, and has no errors left.
   - Right: no size and "Count the words again", since there's no error spike, or else 100 million, as
     the whole file gets. It passes NOTES.md's test for a spike in the first row, but breaks rule 5.
   - Got: 90,080,394, a misfit of 0.06%, "valley at 30", and no warning. Simulated reads came out 14%
     too low. A minimum of 10 does the same at 60x.
3. **The same reads counted twice, or a histogram in steps of two, are told to sequence more.**
   `h 3000@0.1 38@20 81@40` is 100 million bases at 40x, and gets "not needed". Pipe it through
   `awk '{print 2*$1, $2}'`, as if the counter was given each file twice.
   - Right: "unknown. Count the words again", or a size. The peak is far clear of the errors.
   - Got: "no valley" and "needed, to bring the genome's peak clear of the errors". So do rows pooled
     in twos or threes, as by Jellyfish's `--increment`, even at 200x. No amount of reads would help.
4. **Noisy reads that reach the target are told to sequence more, however deep they are.**
   `h 9300@0.85 418500@0.018 13000000@0.0004 100@40 | tmp/main -k 31` is 100 million bases with no
   repeats, at a word depth of 40x, with 6% of bases misread, as in uncorrected long reads.
   - Right: 100 million and "not needed", or at least no advice to buy reads. There's a clear valley.
     NOTES.md allows no size here, but README.md sets no limit on misread bases.
   - Got: "too small to be the genome's" and "needed". Simulated reads gave that at 40x and 100x. With
     5% misread they got their size at 40x and lost it at 100x, so buying reads makes it worse.
5. **A very deep, noisy sample with no repeats gets 160 times its size, unwarned.** Few will have one.
   `h 2394@5.15 5103@10.3 189000@0.106 38@500 81@1000 | tmp/main` is 100 million bases at 1,000x, with
   1% differing and 3% misread.
   - Right: 100 million and "not needed", by rule 5, or a warning and no amount to buy.
   - Got: 16,012,451,341 at 10.3x, no warning, and "192% more reads". Simulated reads agree.
6. **A thinly read polyploid with wide peaks can lose its true column.** I generated a hexaploid of 500
   million bases at 48x, with 1% differing, 0.3% misread, and a variance of three times the mean. It
   had 10%, 5%, 5% and 10% of its bases in families of 2, 3, 5 and 12.
   - Right: a column near 500 million. README.md's limit for wide peaks is 15% too high, under 25x.
   - Got: four columns, from 3,066 million to 6,441 million, with the warning of a deeper peak.
   - It's rare: 5 of 1,000 generated polyploids at under 15x a copy had no column within 15%, three
     of them with no warning. Three tries with simulated reads didn't show it.

### More known gaps that could hurt a user, for the owner to decide
Each of these follows a rule in README.md or NOTES.md, and I saw each one.
- **The reads to buy can be 17 times too many.** A hexaploid of 100 million bases at 48x, with peaks as
  wide as in 6, needs 88% more. It also gets a column of 866 million, and the lowest depth decides, so
  it's told "needed. It takes 1537% more reads", with no warning.
- **A clean diploid with ordinary repeats is told to check its sample,** and gets no amount to buy.
  `h 3000@0.1 30@20 7@40 4.67@60 3.5@80 2.8@100 2.33@120 | tmp/main --inbred` has the right figures,
  but the warning of a deeper peak. I saw that from 50% repeats. README.md lists it only for polyploids.
- **A whole histogram can be called capped:** 6 of 40 small simulated plants were.
