# Notes

## Rules that must always hold
1. No seed is lost or counted twice, and the order or splitting of my lines never changes the
   answer (P2, P4).
2. A line that can't be true, or that breaks the format, is refused by its number, and a good line
   never is (P3).
3. If my data have a finite fit, I get it, and if they have none, I never get one (P1, R5).
4. The line that's printed is the most likely one, with its own errors, deviance and bounds
   (R5 to R7, R10, P5).
5. I'm never given bounds that my data don't support, and bounds always hold the half-life
   (R10 to R12, P6).
6. A run prints either the whole report or one line of error, and never both.
7. No line is too long to read: memory use grows only with the number of data lines.

## Other rules that a user would notice
- A carriage return counts as a line end only just before a line feed. Anywhere else in a data line
  it's `malformed`, even as the last byte of the input. So is a byte-order mark.
- A comment may hold any bytes, ASCII or not.
- A number with any count of digits is `range` or `count` if it's too large, and not `malformed`.
- `--help` and `--conf=95` are `usage` errors.
- If standard input can't be read, or standard output can't be written, the error is `input` or
  `output`, followed by the reason, and the exit code is 1.
