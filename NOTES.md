# Notes

## Open questions about the spec
- **Is R5's stop meant in exact arithmetic?** When the decline takes a tiny part of the time span
  (0, 0.001 and 0.002, with one more time at 20000), the slope in x is near 10^7, and rounding alone
  keeps a step above 1e-10. In exact arithmetic those fits converge, so they do here: a step counts
  as zero once the gradient is smaller than its own rounding error. That can come some steps early,
  so a rare lot that exact arithmetic would give up on at step 100 gets its true fit. One is
  `9627.628,8,0`, `9627.631,73,72`, `9627.632,59,1` and `20000,1000000,0`. To match exact arithmetic
  there, the fit would need wider numbers, and would then refuse that lot.
- **Which wins when R5 and R6 disagree?** With some 10^9 seeds and a poor fit, R5 stops more than
  1e-8 standard errors from the maximum, which R6 forbids. R5 still decides whether the fit
  converges. If its answer is more than half of R6's limit away, one Newton step corrects it.
- **Should `nonconvergence` be so easy to meet?** R5 overshoots forever on some data that do have a
  maximum, such as an ordinary lot with one late survivor: 98, 80, 40, 5 and 1 of 100 at times 0,
  10, 20, 30 and 200. It can even fail on two times, which a line fits exactly, such as `0,12,1` and
  `1,271,270`. The program follows R5 and fails there. Newton's method would fit them.

## Rules that must always hold
1. No seed is lost or counted twice, and the order or splitting of my lines never changes the
   answer (P2, P4).
2. A line that can't be true, or that breaks the format, is refused by its number, and a good line
   never is (P3).
3. I'm never given a fit when my data have no finite one, nor told that they're separated when they
   have one (P1).
4. The line that's printed is the most likely one, with its own errors and deviance (R5 to R7, P5).
5. I'm never given bounds that my data don't support, and bounds always hold the half-life
   (R10 to R12, P6).
6. A run prints either the whole report or one line of error, and never both.
7. No line is too long to read: memory use grows only with the number of data lines.

## Other rules that a user would notice
- A carriage return counts as a line end only just before a line feed. Anywhere else in a data line
  it's `malformed`, even as the last byte of the input. So is a byte-order mark.
- A comment may hold any bytes, ASCII or not.
- A number with any count of digits is `range` or `count` if it's too large, and not `malformed`.
- `--help` and `--conf=95` are `usage` errors.
- If standard input can't be read, or standard output can't be written, the error is `input` or
  `output`, followed by the reason, and the exit code is 1.
