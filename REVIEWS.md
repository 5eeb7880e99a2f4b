# Reviews

## 2027-01-06, of commit e40c048
**No bug found.**

### What I tried
- 90,000 generated lots and collections, with stray seeds, times a thousandth apart, up to billions
  of seeds, and tiny samples with many ties. None panicked or got `nonconvergence`. I compared 6,000
  with test/reference.py, and 200 more on both sides of R19's edge. All agreed.
- Slopes on both sides of R10's edge, alone and in a collection. Each interval had the right form.
- 5,000 collections with germinated and failed swapped, and also shuffled under a row of headings
  with a byte-order mark and CRLF. No digit changed.
- 160 hard collections of up to 10,000 lines, each in under half a second. A 200 MB row of headings,
  and 200 MB of comments, each took under 1 MB of memory.
- Numbers just past the limits, odd bytes and arguments, closed streams, and a report as input.

### For the owner to decide
SPEC.md allows each of these, but each could hurt a user. The first four exit with 0 and no warning.

1. **`--header` can lose the first test of a file that has no headings.** The lines `0,100,99`,
   `10,100,50` and `20,100,30` have half-life 13.383, bounded by 11.897 and 15.008. With a byte-order
   mark before them, as a spreadsheet's UTF-8 export may have, the first line is skipped (R20). The
   half-life is then 10.000, bounded by -1.658 and 13.499. A typo such as `0,100,9O` does the same.
   With `--lots`, a lot with only that line isn't listed. Should a mark before a data line be refused?
2. **A row that starts with `#` is a comment, even where it was meant as data.** With `--lots`, the
   lines `A,0,100,90`, `A,10,100,50`, `#12,0,100,95` and `#12,10,100,20` get a report on A alone. A
   spreadsheet's error cell, as in `#VALUE!,100,99`, is dropped too. Should such rows be refused?
3. **Headings in the form of a data line count as a test**, which is NOTES.md's open question. With
   `--header`, `5,100,28` above SPEC.md's first example moves its half-life from 10.000 to 6.807.
4. **A huge bound at the edge of significance has few true digits.** `0,952232,480716` and
   `10,914199,460204` get the upper bound 51924498920.415, where the reference has 51926186732.956.
   That's within R6's accuracy, and unlikely to change a decision.
5. **Some ordinary exports are refused, even with `--header`.** A line break inside a quoted heading,
   or a byte-order mark on a comment or blank line above the headings, gets `malformed line 2`. An
   empty row, `,,`, is `malformed`. A file whose lines end in CR alone is `empty`.

## 2027-01-06, of commit 0021a88
**No bug found.** This review looked where the one above didn't.

### What I tried
- Larger collections than the five lots that test/reference.py draws: 699 of 12, 100 or 3,800 lots,
  with every standard from 1 to 99, against a new 45-digit reference. All agreed, to R6's accuracy.
- 20,000 lots made of extreme times and counts. The 15,252 with a fit were fitted again with `--lots`
  beside a copy, a mirror image and a lot with one time, none of which should move the line. None
  panicked or got `nonconvergence`. In 14 nearly flat lots with millions of seeds, the copy moved the
  half-life, as from 1.000 to 0.993. Each has `interval all`, and is well within R6's accuracy.
- Two collections of 10,000 lines built to slow the search for the slope. Each took under 0.4 s.
- Input a byte at a time, a slow reader of a 900 KB report, non-blocking pipes, a terminal, and
  stopping and resuming the program. No byte changed. A terminal that hangs up, a socket that's reset
  and an output file that reaches its size limit each get their error and exit code 1.
- Files cut short, joined and given twice, UTF-16, semicolons, and the past tickets against SPEC.md.

### For the owner to decide
These go on from the list above. SPEC.md allows each, and each exits with 0 and no warning.

6. **One mistyped time can spoil every lot, and the deviances then point at the wrong lot.** With
   `--lots --standard 85`, the lines `A,0,100,90`, `A,10,100,50`, `A,20,100,10`, `B,0,100,95` and
   `B,20,100,22` give A the time 1.691, and B 5.314. Type the year `2020` for B's `20`, and they get
   -841.892 and 523.340. The good lot's deviance is 144.138, and the bad lot's is 0.025, since its long
   span sets the shared rate. Should README.md warn of that, where it explains a lot's deviance?
7. **A file that's cut short inside its last number is read as whole.** SPEC.md's first example
   without its last two bytes ends in `20,100,1`, and its half-life is 8.911, not 10.000. That's the
   price of letting the last line end be missing.
8. **The same export given twice counts as twice the seeds.** `0,50,40` and `10,50,32` have
   `trend none`. Given twice, they have `trend falling` and `bounded 11.419 60.095`, with the same
   deviance and df. R1 requires that, but should the report say how many lines or seeds it counted?
9. **A comment or the row of headings can swallow the next test.** Take point 1's lines, and put
   `# note` before them, or `t,n,y` with `--header`, ended by CR alone. The first test is lost, and the
   half-life is 10.000, not 13.383. A test is also lost when files are joined, and the first ends in a
   comment with no line end.

**More on point 3.** The exception in R20 that allows it is the programmer's, from commit 7968152.
The ticket says to skip the row, with no exception, and that it may hold digits. So if you meant
that, point 3 is a bug. With `--lots --header`, the headings `Lot,2026,100,28` are reported as a lot
named `Lot`. Numbered columns, `0,1,2,3`, get `error: count line 1`.
