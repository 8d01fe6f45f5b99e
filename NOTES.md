# Notes

## Rules that must always hold
1. The word occurrences given to errors, fitted peaks and the high tail add up exactly to my input's total.
2. If there's no valley after the error spike, I'm given no size.
3. If half the depth fits about as well, I'm shown both interpretations.
4. I'm never told that I've sequenced enough while an interpretation that I'm shown falls short.
5. The size, repeated share, difference between the copies and depth are close to my plant's real ones.
6. A damaged histogram is refused with the line at fault, and is never partly used.
