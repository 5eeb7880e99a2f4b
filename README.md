# Seed viability probit fitter

Fits the decline in a seed lot's germination by probit maximum likelihood, and prints its half-life
with Fieller bounds. It reads lines of `time,tested,germinated` from standard input.

    $ stet build
    $ printf '0,100,90\n10,100,50\n20,100,10\n' | tmp/main --conf 95
    trend falling
    intercept 1.281552 se 0.148930
    slope -0.12815516 se 0.01208741
    deviance 0.000 df 1
    half-life 10.000
    interval bounded 8.646 11.354

`--conf` is 90, 95 (the default) or 99. When the data can't bound the half-life, the interval is
`outside L U` or `all`. SPEC.md has the format, the model and the errors, and NOTES.md has what
was decided where the spec is silent.

`--standard S` adds the time at which viability falls to S %, with its interval. `--lots` reads
lines of `lot,time,tested,germinated`, and fits all the lots with one shared slope, so that a lot
with few tests still gets its times. Options come in any order.

    $ printf 'A,0,100,90\nA,10,100,50\nA,20,100,10\nB,0,50,50\nB,200,50,0\nC,5,20,20\n' |
        tmp/main --lots --standard 85
    trend falling
    slope -0.12815516 se 0.01208741
    deviance 0.000 df 2
    lot A deviance 0.000 intercept 1.281552 se 0.148930 half-life 10.000 interval bounded 8.646 11.354 standard 85 time 1.913 interval bounded -0.430 3.683
    lot B deviance 0.000 undetermined
    lot C all-germinated

A lot's name is 1 to 32 ASCII letters, digits, `-`, `_`, `.` or `/`, and case matters. With or without
`--lots`, a line that starts with `#`, after any spaces or tabs, is a comment. So a lot called `#12`
isn't listed, and a row that starts with a spreadsheet's `#VALUE!` is dropped, both with no warning:
they can't be told from tests that you commented out. Rename the lot, or mend the cell.

A lot's own deviance shows how far its tests lie from its fitted line, but not which lot is at fault.
A lot with a long span of times can set the shared rate, so a large deviance is a reason to check
every lot's lines. Type `2020` for `20` in one lot, and that lot can fit well while a good one gets
the large deviance.

A lot is `undetermined` when its tests say almost nothing of where its line lies, as when the whole
decline falls between two of them.

`--header` takes a spreadsheet's export with its row of headings, with or without `--lots`. It skips
the first line that isn't blank or a comment, whatever its wording, and an error's line number is
still the one in your file. If that line has the form of a data line, such as `0,100,90`, it's read
as data. So you must delete headings in that form yourself: with `--lots`, `Lot,2026,100,28` counts as
a test of a lot named `Lot`. In a file without headings, a first test that breaks the format is
skipped with no warning, so give `--header` only for a file that has headings.

One byte-order mark at the very start of any line is ignored, so exports can be joined and sorted.
A second mark, part of one, or one later in the line is ordinary bytes, which break a test's format.
Lines end in LF or CRLF. A line with a carriage return anywhere else is refused by its number, even
if it's a comment or headings. Before you join files, see that each ends in a line end, or a comment
on its last line will swallow the next file's first line.

The maximum is found by Newton's method, however poor the fit, so look at the deviance. The error
`nonconvergence` is only a last resort, and any input that gets it shows a bug.

## What's proved
The proofs cover what the program reads and decides. Its floating-point numbers are only tested, and
so is printing the report: that each lot gets one line, with the right words and numbers.

**Reading** (src/input.stet, src/line_content.stet, src/field.stet and src/name.stet, against the spec's
grammar as src/grammar.stet states it)
- An input is accepted exactly when the spec allows it, and each data line gets the values that it
  spells, however the input arrives in pieces. That covers line ends, skipped lines, lots' names,
  the row of headings, the limits (P3) and the 10,000 data lines.
- Otherwise the error has the number of the first bad line, and the spec's word for it (P10).
- With `--header`, an input with a row of headings gives the same data lines as it does without the
  option and that row, or the same error one line further down (P9).
- Adding `--header` changes nothing in how an input is read, unless the input is `malformed` without
  it.
- Putting a byte-order mark at the start of a line that has none gives the same data lines, or the
  same error on the same line (P11).
- An input with a carriage return that isn't just before a line feed is always refused (P12).

**Merging, and whether there's a fit** (src/records.stet, src/single.stet)
- Merging keeps each time's totals of tested and germinated, and gives exactly the input's times, in
  strictly increasing order (P2). The fit is always given its times in that order.
- The test for a finite fit says yes exactly when some germinated seed is earlier than a failed one,
  and some failed seed is earlier than a germinated one (P1).
- Shuffling or splitting the data lines, within the limit of 10,000, leaves the merged totals
  unchanged, and the fit depends on nothing else (P4).

**Collections** (src/collection.stet, src/joint.stet)
- The fit lists every lot of the input once, in byte order of name. Each lot's totals are the merge
  of its own lines, and of no others. Shuffling or splitting the lines leaves those totals unchanged,
  and the fit depends on nothing else (P8). That each lot's numbers then come from its own totals
  is only tested.
- A lot is `all-germinated` or `none-germinated` exactly when its seeds call for that, and the
  degrees of freedom are R18's.
- The error is `times` or `separated` exactly when R15 says so of the data lines (P7).
- A lot by itself gets exactly the fit, or the error, that it gets without `--lots` (P7).

**The command** (src/main.stet, src/options.stet)
- A command line is accepted exactly when the spec allows it, and each option gets the value that
  follows it, or its default.
- The error is `empty`, `times` or `separated` exactly when the lines that were read call for it.
  Those errors, a bad line and `usage` have the spec's exit codes, and `usage` reads no input.
- Data that have a finite fit end in a report, in `nonconvergence` or in a failed write. The error is
  `nonconvergence` exactly when the search gives up. That it never does is only tested.
- A run either writes one report and exits with 0, or reports one error and doesn't exit with 0.
  After an error, standard output is empty, unless it was that write that failed.
- The code that makes the report is given the fit of your lines, and your options. That it then
  gives a time for your `--standard` is only tested.
- Each interval that's worked out, for any lot or standard, is bounded exactly when the trend isn't
  `none`. That the trend itself is right (R11) is only tested.
- The program doesn't panic, unless its input has more than 2^63 lines or the check below fails.
  Running out of memory isn't covered, and nor is how long a run takes.

The compiler also checks that the program reaches only its arguments and the standard streams, and
that adding a byte to a line allocates no memory.

## What's checked on every run
That each number of the report is finite. If one isn't, that's a bug: the program panics, with exit
code 101, and prints no report. No input is known to cause that, but it isn't proved that none does.

## What's only tested
- The value of every floating-point number: the normal distribution, the fit, the interval and
  rounding. So is the report's layout. test/reference.py compares the built program's whole report
  with that of the true maximum in 60-digit arithmetic, on 600 ordinary and extreme lots and 300
  collections, half of them with a standard. It needs only Python's standard library. Other tests
  pin the tolerances of R5 to R12, and where a lot becomes `undetermined`.
- That every lot or collection with a finite fit gets it, to R6's accuracy. Generated ones with stray
  seeds, very unequal samples and tight clusters of times are checked by bisection.
- Swapping germinated with failed mirrors the fit (P5), and bounds hold their time (P6), on
  generated lots and collections.
- That an error's message reaches standard error unchanged, through the library's escaping.
- That the parser as a whole needs no more memory for long lines, or for many skipped ones.
- The largest inputs, very long lines and streams that fail, in test/limits.sh.
