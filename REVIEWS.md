# Reviews

## 2027-01-06, of commit e40c048
**No bug found.**

### What I tried
- 90,000 generated lots and collections, with stray seeds, times a thousandth apart, up to billions
  of seeds, and tiny samples with many ties. None panicked or got `nonconvergence`. I compared 6,000
  with test/reference.py, and 200 more on both sides of R19's edge. All agreed.
- Slopes on both sides of R10's edge, alone and in a collection. Each interval had the right form.
- 5,000 collections with germinated and failed swapped, and also shuffled under a row of headings
  with a byte-order mark and CRLF. No digit changed.
- 160 hard collections of up to 10,000 lines, each in under half a second. A 200 MB row of headings,
  and 200 MB of comments, each took under 1 MB of memory.
- Numbers just past the limits, odd bytes and arguments, closed streams, and a report as input.

### For the owner to decide
SPEC.md allows each of these, but each could hurt a user. The first four exit with 0 and no warning.

1. **`--header` can lose the first test of a file that has no headings.** The lines `0,100,99`,
   `10,100,50` and `20,100,30` have half-life 13.383, bounded by 11.897 and 15.008. With a byte-order
   mark before them, as a spreadsheet's UTF-8 export may have, the first line is skipped (R20). The
   half-life is then 10.000, bounded by -1.658 and 13.499. A typo such as `0,100,9O` does the same.
   With `--lots`, a lot with only that line isn't listed. Should a mark before a data line be refused?
2. **A row that starts with `#` is a comment, even where it was meant as data.** With `--lots`, the
   lines `A,0,100,90`, `A,10,100,50`, `#12,0,100,95` and `#12,10,100,20` get a report on A alone. A
   spreadsheet's error cell, as in `#VALUE!,100,99`, is dropped too. Should such rows be refused?
3. **Headings in the form of a data line count as a test**, which is NOTES.md's open question. With
   `--header`, `5,100,28` above SPEC.md's first example moves its half-life from 10.000 to 6.807.
4. **A huge bound at the edge of significance has few true digits.** `0,952232,480716` and
   `10,914199,460204` get the upper bound 51924498920.415, where the reference has 51926186732.956.
   That's within R6's accuracy, and unlikely to change a decision.
5. **Some ordinary exports are refused, even with `--header`.** A line break inside a quoted heading,
   or a byte-order mark on a comment or blank line above the headings, gets `malformed line 2`. An
   empty row, `,,`, is `malformed`. A file whose lines end in CR alone is `empty`.
