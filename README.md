# Seed viability probit fitter

Fits the decline in a seed lot's germination by probit maximum likelihood, and prints its half-life
with Fieller bounds. It reads lines of `time,tested,germinated` from standard input.

    $ stet build
    $ printf '0,100,90\n10,100,50\n20,100,10\n' | tmp/main --conf 95
    trend falling
    intercept 1.281552 se 0.148930
    slope -0.12815516 se 0.01208741
    deviance 0.000 df 1
    half-life 10.000
    interval bounded 8.646 11.354

`--conf` is 90, 95 (the default) or 99. When the data can't bound the half-life, the interval is
`outside L U` or `all`. SPEC.md has the format, the model and the errors, and NOTES.md has what
was decided where the spec is silent.

The maximum is found by Newton's method, however poor the fit, so look at the deviance. The error
`nonconvergence` is only a last resort, and any input that gets it shows a bug.

## What's proved
**Reading** (src/input.stet, src/line.stet and src/field.stet, against the spec's grammar as
src/grammar.stet states it)
- An input is accepted exactly when the spec allows it, and each data line gets the values that it
  spells, however the input arrives in pieces. That covers line ends, skipped lines, the limits (P3)
  and the 10,000 data lines.
- Otherwise the error has the number of the first bad line, and the spec's word for it.

**Merging, and whether there's a fit** (src/records.stet, src/probit.stet)
- Merging keeps each time's totals of tested and germinated, and gives exactly the input's times, in
  strictly increasing order (P2). The fit is always given its times in that order.
- The test for a finite fit says yes exactly when some germinated seed is earlier than a failed one,
  and some failed seed is earlier than a germinated one (P1).
- Shuffling or splitting the data lines, within the limit of 10,000, leaves the merged totals
  unchanged, and the fit depends on nothing else (P4). That the printed text is then the same is
  only tested.

**The command** (src/main.stet)
- The error is `empty`, `times` or `separated` exactly when the lines that were read call for it.
  Those errors, a bad line and `usage` have the spec's exit codes, and `usage` reads no input.
- Data that have a finite fit end in a report, in `nonconvergence` or in a failed write. The error is
  `nonconvergence` exactly when the search gives up. That it never does is only tested.
- A run either writes one report and exits with 0, or reports one error and doesn't exit with 0.
  After an error, standard output is empty, unless it was that write that failed. The report is made
  from the fit of the lines that were read, at the confidence that the arguments name. Its trend is
  `none` exactly when the interval that was worked out isn't bounded.
- The program doesn't panic, unless its input has more than 2^63 lines or the check below fails.
  Running out of memory isn't covered, and nor is how long a run takes.

The compiler also checks that the program reaches only its arguments and the standard streams, and
that adding a byte to a line allocates no memory.

## What's checked on every run
That each number of the report is finite. If one isn't, that's a bug: the program panics, with exit
code 101, and prints no report. No input is known to cause that, but it isn't proved that none does.

## What's only tested
- The value of every floating-point number: the normal distribution, the fit, the interval and
  rounding. So is the report's layout. test/reference.py compares the built program's whole report
  with that of the true maximum in 60-digit arithmetic, on 600 ordinary and extreme lots. It needs
  only Python's standard library. Other tests pin the tolerances of R5 to R12.
- That every lot with a finite fit gets it, to R6's accuracy. Generated lots with stray seeds, very
  unequal samples and tight clusters of times are compared with a maximum found by bisection.
- Swapping germinated with failed mirrors the fit (P5), and bounds hold the half-life (P6), on
  generated lots.
- That an error's message reaches standard error unchanged, through the library's escaping.
- That the parser as a whole needs no more memory for long lines, or for many skipped ones.
- The largest input, very long lines and streams that fail, in test/limits.sh.
