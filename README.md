# Seed viability probit fitter

A seed bank tests samples of a seed lot after various times in storage. This program fits the
decline in germination, and tells you when the lot falls to 50 % viability, or to your own standard
for regenerating it. It gives bounds on those times, and says so when your data can't bound them.
The fit is by probit maximum likelihood, and the bounds are Fieller's.

## What you give it
The program reads one line for each germination test from standard input, in any order. A line is
`time,tested,germinated`, so `10,100,50` says that 50 of 100 seeds germinated at time 10.

Times may be in any one unit, such as years, and the answers are in that unit. A time is 0 to 20000,
with up to three decimals. A test has 1 to 1,000,000 seeds, and there may be up to 10,000 tests.
Blank lines are skipped, and so are comments, which start with `#` after any spaces or tabs.

These options may come in any order.

| Option | What it does |
|-|-|
| `--standard 85` | It adds the time at which viability falls to 85 %. A standard is 1 to 99. |
| `--conf 90` | It sets the confidence of the bounds to 90, 95 or 99 %. The default is 95. |
| `--lots` | It fits a collection, in which each line is `lot,time,tested,germinated`. |
| `--header` | It skips the row of headings, which is the first line that isn't blank or a comment. |

## Fitting one lot
Build the program once with `stet build`, which writes it to tmp/main.

    $ printf '0,100,90\n10,100,50\n20,100,10\n' | tmp/main --standard 85
    trend falling
    intercept 1.281552 se 0.148930
    slope -0.12815516 se 0.01208741
    deviance 0.000 df 1
    half-life 10.000
    interval bounded 8.646 11.354
    standard 85 time 1.913 interval bounded -0.430 3.683

This lot falls to 50 % at time 10, and with 95 % confidence between 8.646 and 11.354. It falls to
85 % at time 1.913. For tests that are in a file, run `tmp/main --standard 85 < tests.csv`.

## Fitting a collection
With `--lots`, all the lots are taken to decline at one shared rate, each from its own starting
level, so that a lot with few tests still gets its times. A lot's name is 1 to 32 ASCII letters,
digits, `-`, `_`, `.` or `/`, and case matters.

    $ printf '%s\n' A,0,100,90 A,10,100,50 A,20,100,10 B,0,100,95 B,10,100,70 B,20,100,22 \
        C,0,50,50 C,200,50,0 D,5,20,20 | tmp/main --lots --standard 85
    trend falling
    slope -0.12546353 se 0.00865834
    deviance 0.335 df 4
    lot A deviance 0.050 intercept 1.254635 se 0.122318 half-life 10.000 interval bounded 8.638 11.362 standard 85 time 1.739 interval bounded -0.190 3.360
    lot B deviance 0.285 intercept 1.740617 se 0.139096 half-life 13.873 interval bounded 12.499 15.301 standard 85 time 5.613 interval bounded 3.809 7.162
    lot C deviance 0.000 undetermined
    lot D all-germinated

The first three lines are about the whole collection, and then each lot has a line. Lot C is
`undetermined`, because its whole decline falls between two distant tests, which say almost nothing
of where its line lies. A lot that's `all-germinated` or `none-germinated` is left out of the fit.

## Reading the report
- The **trend** is `falling` or `rising` if the data show a change at your confidence, and otherwise
  it's `none`.
- The **intercept** and **slope** give the fitted line on the probit scale, where 0 is 50 %. Each is
  followed by its standard error, `se`.
- The **half-life** is the time at which fitted viability is 50 %, and a **standard's time** is when
  it's at that standard. Either is `none` if the line is flat, and may lie beyond your tests. On a
  falling line, a negative time means that fitted viability was already below that level at time 0.
- The **deviance** measures how far your tests lie from the fitted line, and **df** is its degrees
  of freedom. In a good fit, the deviance is about the size of df, or less. If it's several times
  df, the line describes your tests badly. With `df 0`, there are too few times to check the line.
- An **interval** holds the times that your data can't rule out, at your confidence.
  - `bounded L U` means that the time is between L and U. You get it whenever there's a trend.
  - `outside L U` means that the time is at most L or at least U. The data rule out only the times
    in between, so don't read L and U as limits on the lot's life.
  - `all` means that the data rule out no time at all.

If the program can't report, it prints one line of error instead. A bad line is named by its number
in your file, as in `error: count line 4`. The error `times` means that no lot was tested at two
different times. The error `separated` means that no line fits best, as when every seed germinates
up to some time and none does after it. An unknown option is a `usage` error, and that includes
`--help` and `--conf=95`. SPEC.md has the whole format, the model and all the errors, and NOTES.md
has what was decided where the spec is silent.

## Warnings
These mistakes in the input change the answer, and the program doesn't tell you of them.
- **A row that starts with `#` is dropped,** since it can't be told from a test that you commented
  out. That includes a lot called `#12` and a spreadsheet's `#VALUE!`. Rename the lot, or mend the
  cell.
- **Give `--header` only for a file that has headings.** Otherwise, a first test that breaks the
  format is taken for the headings, and skipped.
- **Headings in the form of a data line count as a test,** even with `--header`, so delete them
  yourself. With `--lots`, `Lot,2026,100,28` is a test of a lot named `Lot`.
- **A file that's cut short in its last number is read as whole.** If `20,100,10` is cut to
  `20,100,1`, one seed germinated.
- **An export that's given twice counts twice.** The bounds get narrower, and a trend can appear
  that your tests don't support.
- **Before you join files, see that each ends in a line end.** Otherwise, a comment on its last line
  swallows the next file's first line.

A report can look surer than it is.
- **You get the most likely line however poorly it fits,** and the bounds aren't widened for a poor
  fit. So always look at the deviance.
- **A lot's deviance doesn't show which lot is at fault.** A lot with a long span of times can set
  the shared rate. Type `2020` for `20` in one lot, and that lot can fit well while a good one gets
  the large deviance. So a large deviance is a reason to check every lot's lines.
- **A huge bound has few true digits.** When a trend is only just significant, a bound may be
  printed as 51924498920.415 where the true one is 51926186732.956.

Bytes that you can't see can get a line refused.
- **Lines must end in LF or CRLF.** A line with a carriage return anywhere else is refused, even if
  it's a comment or the headings.
- **Only one byte-order mark at the very start of a line is ignored.** That lets you join and sort
  exports. A second mark, part of one, or one later in the line breaks a test's format.

Two failures show a bug in the program, and no input is known to cause either.
- **The error `nonconvergence`** means that the search for the most likely line gave up.
- **A panic, with exit code 101 and no report,** stops any number that isn't finite from being
  printed. That is checked on every run.

## What's proved
`stet prove` shows that these hold for every input.
- Your options and lines are accepted exactly when the spec allows them, with the values that you
  wrote. Otherwise you get `usage`, or the first bad line's number and the spec's word for its
  fault.
- With `--header`, an export gives the same data as it does once its headings are deleted, and a
  file that has no `malformed` line is read as it is without the option.
- Putting a byte-order mark at the start of a line that has none changes nothing. A carriage return
  that isn't just before a line feed is always refused.
- Each seed counts once in its own lot's totals, and the fit lists every lot once. Shuffling or
  splitting your lines, within the limit of 10,000, doesn't change the fit.
- You get `empty`, `times` or `separated` exactly when your lines call for it. In the fit, df is the
  spec's, and a lot is `all-germinated` or `none-germinated` exactly when its seeds call for that.
- A lot by itself gets the same fit, or the same error, with `--lots` as without.
- Each interval that's worked out is bounded exactly when the trend isn't `none`.
- A run writes one report and exits with 0, or gives one error and another exit code. After an
  error, standard output is empty, unless writing to it is what failed.
- The program reaches only its arguments and the standard streams. It doesn't panic, unless a number
  of the report isn't finite or the input has more than 2^63 lines. Running out of memory isn't
  covered.

## What's only tested
None of these is proved. `stet test --scripts` tries them on examples and on generated data.
- Every floating-point number has the right value, the trend is right, and the right lots are
  `undetermined`. test/reference.py compares whole reports on 600 lots and 300 collections with the
  true maximum, in 60-digit arithmetic.
- The search finds the most likely line whenever there is one, even on data that are made to be
  hard.
- Each lot's numbers come from its own totals, bounds hold their time, and swapping germinated with
  failed mirrors the fit.
- The report is printed with the right words, layout and rounding, with a line for each lot and a
  time for your standard. An error's message reaches standard error unchanged.
- Long lines and skipped lines take no more memory, the largest inputs take a few seconds at most,
  and a stream that fails gets its error.
