# Seed viability probit fitter

Fits the decline in a seed lot's germination by probit maximum likelihood, and prints its half-life
with Fieller bounds. It reads lines of `time,tested,germinated` from standard input.

    $ stet build
    $ printf '0,100,90\n10,100,50\n20,100,10\n' | tmp/main --conf 95
    trend falling
    intercept 1.281552 se 0.148930
    slope -0.12815516 se 0.01208741
    deviance 0.000 df 1
    half-life 10.000
    interval bounded 8.646 11.354

`--conf` is 90, 95 (the default) or 99. When the data can't bound the half-life, the interval is
`outside L U` or `all`. SPEC.md has the format, the method and the errors, and NOTES.md has what
was decided where the spec is silent.

## What's proved
These are claims in src/records.stet, about whole numbers.
- A time, a number tested and a number germinated are accepted, unchanged, exactly when they're
  within the limits (P3). Reading them from text is only tested.
- Merging up to 10,000 records keeps each time's totals of tested and germinated, and gives exactly
  the input's times, in strictly increasing order (P2).
- The test for a finite fit says yes exactly when some germinated seed is earlier than a failed one,
  and some failed seed is earlier than a germinated one (P1).

The compiler also checks that the program reaches only its arguments and the standard streams.

## What's only tested
- Parsing, the error messages and exit codes, and how the command joins the proved parts together.
- All floating-point work: the normal distribution, the fit, the interval and rounding.
  test/reference.py compares the built program with the spec's method in 60-digit arithmetic, on
  ordinary and extreme lots.
- Shuffling or splitting lines changes nothing (P4), swapping germinated with failed mirrors the fit
  (P5), and bounds hold the half-life (P6), all on generated lots.
- The largest input, very long lines and streams that fail, in test/limits.sh.

That each printed number is finite is checked on every run.
