# Reviews

## 2027-01-08, at 3ac5d50
I tried about 10,000 generated plants with 2 to 6 sets (thin, deep, capped, duplicated, with wide
peaks and long words), simulated reads of 16 more, and the gaps that README.md names. No real reads.
I found nothing wrong with 1,000 odd shapes (no panic, 5 s at most), the edges of `--expected-size`,
bad options, CRLF, reversed or doubled files, a link, a full disk, or a report piped back in.

Below, `h 81@20` writes a histogram with 81 million words in a Poisson peak at 20x:

    h() { awk -v peaks="$*" 'BEGIN { n = split(peaks, p, /[ @]/)
      for (d = 1; d <= 5000; d++) { f += log(d); w = 0
        for (i = 1; i < n; i += 2) w += 1e6 * p[i] * exp(d * log(p[i+1]) - p[i+1] - f)
        if (w >= 0.5) printf "%d %.0f\n", d, w } }'; }

### Bugs, worst first
1. **A duplicated diploid can still get only twice its size, sometimes with no warning.**
   `h 3000@0.1 81@20 19.4@40 16.5@60 7.7@80 | tmp/main` is a plant of 100 million bases at 40x. 85% of
   it was duplicated, and then both chromosome copies changed, until they differed by 4%.
   - Right: a column near 100 million and 40x, by rule 5 of NOTES.md. README.md lists no such case.
   - Got: one column of 200,091,434 at 20.0x, 0.00% differing, no warning, and "needed. It takes 50%
     more reads". With `--expected-size 100000000`, "Nothing here matches".
   - It's a band about two points wide: 72% duplicated at 1.5% differing, 75% at 2% (`h 3000@0.1
     47.3@20 21.8@40 15.1@60 16@80`), 80% at 3%. Those get the warning of a deeper peak. Simulated
     reads of 60 million bases (76%, 2%, 40x) gave only 119,885,391 at 20.0x.
2. **A well-read plant with many repeats gets no size, and is told to sequence more.**
   `h 4725@0.2 75@60 473@2 7.5@600 315@6.1 5@1800 210@12.1 3.33@3600 | tmp/main` is 500 million bases
   at 60x, with 85% in families of 10, 30 and 60 copies, and 1% of bases misread.
   - Right: about 500 million, and "not needed". There's a clear valley, and a peak at twice the
     target. README.md allows this failure only from a hundred copies.
   - Got: exit 1, "the peak after the valley is too small to be the genome's", and "needed, to bring
     the genome's peak clear of the errors". Simulated reads of 55 million bases at 40x, with up to 70
     copies, gave the same. So did generated plants at 200x, so buying reads needn't help.
3. **Repeats of far fewer than a hundred copies can make the size 4 to 40 times too high.**
   `h 22000@0.34 350@100 315@10 5@3000 | tmp/main` is 500 million bases at 100x, with 30% in families
   of 30, and 1% misread.
   - Right: a column near 500 million, by rule 5. README.md's exception starts at a hundred copies. It
     also promises 3% for a clean polyploid with up to 70% repeats.
   - Got: 5,313,093,414 and 2,666,844,030, with the warning of misread repeats. Simulated reads agree.
   - Of 1,500 generated polyploids with up to 70% repeats of up to 70 copies, 81 had no column within
     4%, and six of those had no warning. One was a tetraploid at 60x (`-k 25`, 2% differing, 30% in
     families of 50, 1% misread, variance 1.5 times the mean). It got 4.3 and 8.2 times its size, and
     "680% more reads".
4. **A deep sample that's capped at 255, as KMC does by default, is told to sequence more.**
   `h 3000@0.4 130@450 | awk '$1<255; $1>=255 {n+=$2} END {print 255, n}' | tmp/main` is an inbred
   line of 130 million bases at 450x, all of whose words are in the last row.
   - Right: "unknown. Count the words again", as it gets at 280x to 360x. Rule 6 promises a warning
     for a histogram that seems cut short.
   - Got: "no valley" and "needed, to bring the genome's peak clear of the errors", with no word of
     the cap. `head -8 examples/plant.histo` gets the same.
5. **A diploid that's mostly in three places gets a third of its size, and a wrong "not needed".**
   `h 3000@0.1 23.2@12.5 57.5@25 0.9@50 16.5@62.5 129.3@75 | tmp/main` is 500 million bases at 25x,
   88% tripled, with 0.2% differing.
   - Right: a column near 500 million and 25x, which falls short. README.md says that the true size
     is shown from about 0.1% differing.
   - Got: 161,554,817 at 73.3x and 79,409,523 at 147.7x, the warning of a poor fit, and "not needed".
6. **The differing bases are a third too high in a duplicated diploid whose copies differ greatly.**
   `h 3000@0.1 104@20 22.6@40 11.6@60 4.1@80 | tmp/main` is as in 1, with 70% duplicated and 5%
   differing. Right: about 5%, by rule 5. Got: 6.87% in the true column, with no warning. Simulated
   reads gave 6.48%.

### Known gaps that could hurt a user, for the owner to decide
README.md or NOTES.md names each of these, and I saw each one.
- **A match that reaches the target still gets another column's reads to buy.** A plant at 40x is told
  "Interpretation 2 matches", and then "it depends ... 50% more reads". The ticket says that with a
  match, the reads go by that column's depth. This is NOTES.md's first open question.
- **A wrong "not needed", with no warning:**
  - An inbred line at 25x that's 80% duplicated gets half its size without `--inbred`. Given its true
    size, it's told "Nothing here matches", and still "not needed". At 98.5%, `--inbred` doesn't help.
  - A triploid at 24x whose copies are alike (65% repeats, `-k 31`) gets a third of its size.
  - A plant at 1.5x with a contaminant of 70 million bases at 40x gets the contaminant's figures.
- **Reads to buy that aren't needed, with no warning:**
  - A plant at 40x with 65% repeats, and a fifth of its reads from a shallower contaminant, gets 1.7
    to 6.5 times its size, and up to "290% more reads".
  - An outbred plant at 40x with 3.5% differing gets twice its size with `--inbred`, and "50% more".
  - A triploid at 45x with `--ploidy 6` is told "500% more".
- **A wrong size, with no warning:** 28% too low when a cap at 10,000 drops a family of 500 copies,
  10% too high with a contaminant at half the depth, and 7% too high with a chloroplast.
- **A wrong figure, with a warning:** a tetraploid with three close copies and a distant one gets four
  times its size, as it does with the wrong `--ploidy`. With half its bases in families of 300, a
  diploid's differing bases nearly double.
- NOTES.md's second open question: its two examples get a size 3% too high, with a warning. That's
  small for a user, but the gate fails if it draws one.
