# Notes

## Rules that must always hold
1. Each seed counts once, in its own lot, and every lot is listed once. The order or splitting of my
   lines never changes the answer (P2, P4, P8).
2. A line that can't be true, or that breaks the format, is refused by its number in my file,
   counting line feeds, and a good line never is (P3, P10). The one row of headings that `--header`
   skips needn't keep the format (R20). But wherever it is, a carriage return that isn't just before
   a line feed means that I get no report (R22, P12).
3. If my data have a finite fit, alone or shared, I get it, and if they have none, I never get one.
   The line that's printed is the most likely one, with its own errors, deviance and bounds (R5 to
   R7, R10, R16 to R18, P1, P5, P7).
4. I'm never given bounds that my data don't support, and bounds always hold their time, be it the
   half-life or a standard's (R10 to R13, R19, P6).
5. A run prints either the whole report or one line of error, and never both.
6. No line is too long to read: memory use grows only with the number of data lines.
7. A lot fitted by itself gets the same numbers with `--lots` as without, to the last digit (P7).
8. An export with `--header` gets exactly the report that I get without it by deleting its row of
   headings (R20, P9).
9. Putting a byte-order mark at the start of a line that has none never changes the report or the
   error (R21, P11).

## Other rules that a user would notice
- A comment may hold any bytes that R22 allows, ASCII or not.
- Quotes mean nothing, so a line break inside a quoted heading ends the row.
- If standard input can't be read, or standard output can't be written, the error is `input` or
  `output`, followed by the reason, and the exit code is 1.
