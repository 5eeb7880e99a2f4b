# Notes

## Open questions about the spec
None so far.

## Rules that must always hold
1. No seed is lost or counted twice, and the order or splitting of my lines never changes the
   answer (P2, P4).
2. A line that can't be true, or that breaks the format, is refused by its number, and a good line
   never is (P3).
3. I'm never given a fit when my data have no finite one, nor told that they're separated when they
   have one (P1).
4. The line that's printed is the most likely one, with its own errors and deviance (R5 to R7, P5).
5. I'm never given bounds that my data don't support, and bounds always hold the half-life
   (R10 to R12, P6).
6. A run prints either the whole report or one line of error, and never both.

## Other rules that a user would notice
