// The spec's promises about the whole report, tried on generated lots and collections.
import random
import ./fieller { Confidence, Standard }
import ./helpers { data_line }
import ./input { Format, Layout }
import ./main { answer_to }
import ./options { Options }
import ./records { Entry }
import ./samples { Label, LabeledSamples, Samples, entries_in_lot, entries_of }

// The report for these data lines, or the word for why they have no fit. Without `--lots`, the
// names are left out. With `--header`, a row of headings comes first.
fn printed_for(entries: [Entry], asked: Options) -> Text {
  var text = ""
  if asked.format.has_header { text.add("Years at 5 °C,Seeds sown,Germinated\n") }
  for entry in entries {
    if asked.format.layout is :named_lots { text.add("{entry.lot},") }
    text.add("{data_line(entry.record)}\n")
  }

  answer_to(text, asked)
}

// A printed number as a count of its last digit, or none for any other word.
fn last_digits(word: Str) -> Int? { word.replace(".", "").to_int() }

test "P4 and P8: shuffling and splitting lines leaves the output unchanged" (
  lines: LabeledSamples,
  asked: Options,
  seed: u32,
) {
  entries = entries_of(lines)
  var rng = random.new(seed), pieces = List<Entry>()
  for entry in entries {
    line = entry.record
    tested = rng.below(line.tested)
    fewest = max(0, tested - (line.tested - line.germinated))
    germinated = fewest + rng.below(min(tested, line.germinated) - fewest + 1)
    if tested > 0 {
      pieces.push(Entry { ..entry, record: records.check(line.time, tested, germinated) })
    }

    rest = records.check(line.time, line.tested - tested, line.germinated - germinated)
    pieces.push(Entry { ..entry, record: rest })
  }

  rng.shuffle(edit pieces)
  either = Options { ..asked, format: Format { ..asked.format, layout: each(Layout.all) } }
  expect printed_for(pieces, either) == printed_for(entries, either)
}

// P5 allows one unit of the last digit, but the arithmetic is symmetric, so nothing differs.
test "P5: swapping germinated with failed negates the line and keeps the rest" (
  lines: LabeledSamples,
  confidence: Confidence,
) {
  entries = entries_of(lines)
  swapped = entries.map(entry => {
    line = entry.record
    Entry { ..entry, record: records.check(line.time, line.tested, line.tested - line.germinated) }
  })

  asked = Options { confidence, format: Format { layout: each(Layout.all) } }
  original = printed_for(entries, asked)
  mirrored = printed_for(swapped, asked)
  before = original.words().list()
  after = mirrored.words().list()
  expect after.size == before.size
  for i, word in before {
    if i > 0 and before[i - 1] is "intercept" | "slope" {
      expect last_digits(after[i]) == -(last_digits(word) else panic("it should be a number"))
    } else {
      expect after[i] == match word {
        "falling" => "rising"
        "rising" => "falling"
        "all-germinated" => "none-germinated"
        "none-germinated" => "all-germinated"
        else => word
      }
    }
  }
}

// Each interval is bounded just when there's a trend, and then holds the time that comes before it.
fn expect_supported_bounds(printed: Str) {
  words = printed.words().list()
  for at, word in words {
    if word != "interval" { continue }

    expect (words[at + 1] == "bounded") == (words[1] != "none")
    if words[at + 1] == "bounded" {
      numbers = [words[at + 2], words[at - 1], words[at + 3]].filter_map(each => last_digits(each))
      expect numbers.size == 3 and numbers.is_sorted()
      expect words[at - 2] is "half-life" | "time"
      expect at + 4 == words.size or words[at + 4] is "standard" | "lot"
    }
  }
}

test "P6: all bounds need a trend, and hold their time" (
  lines: LabeledSamples,
  confidence: Confidence,
  standard: Standard,
) {
  asked = Options {
    confidence,
    standard: each(none, some(standard)),
    format: Format { layout: each(Layout.all) },
  }

  expect_supported_bounds(printed_for(entries_of(lines), asked))
}

test "P7: a lot by itself prints the same numbers with --lots as without" (
  lines: Samples,
  confidence: Confidence,
  standard: Standard,
) {
  entries = entries_in_lot("A", lines)
  alone = printed_for(entries, Options { confidence, standard })
  expected = match alone.lines() {
    [trend, intercept, slope, deviance, half_life, interval, at_standard] => {
      own = deviance.cut_text(" df ").0
      "{trend}\n{slope}\n{deviance}\nlot A {own} {intercept} {half_life} {interval} {at_standard}\n"
    }
    else => alone
  }

  expect printed_for(entries, Options {
    confidence,
    standard,
    format: Format { layout: :named_lots },
  }) == expected
}

test "P8: every lot has one line, in order of name" (lines: LabeledSamples, asked: Options) {
  printed = printed_for(entries_of(lines), Options {
    ..asked,
    format: Format { ..asked.format, layout: :named_lots },
  })

  if printed is "times" | "separated" { return }

  expected =
    [Label.digits, :upper, :longer, :lower].filter(label => lines.any(line => line.label == label))
  listed = printed.lines()[3..]
  expect listed.size == expected.size
  for at, label in expected { expect listed[at].starts_with("lot {label.text} ") }
}

test "P9: an export gets the same report as its data lines alone" (
  lines: LabeledSamples,
  asked: Options,
) {
  entries = entries_of(lines)
  expect printed_for(entries, Options {
    ..asked,
    format: Format { ..asked.format, has_header: true },
  })
    == printed_for(entries, Options {
      ..asked,
      format: Format { ..asked.format, has_header: false },
    })
}
