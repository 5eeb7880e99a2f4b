// The lots and collections that are generated for promises.tests.
import ./records { Entry }

// There are few times, so that lines often share one, and they lie in tight clusters that are far
// apart.
pub table Sowing | ticks: Int {
  start          | 0
  next_tick      | 1
  early          | 1500
  middle         | 10_000
  late           | 25_250
  nearly_last    | 19_999_998
  last           | 20_000_000
}

pub type Percent = Int where 0 <= it <= 100
pub data Sample { sowing: Sowing, tested: records.Tested, percent: Percent }
pub type Samples = List<Sample> where 2 <= it.size <= 12

fn Sample.record(self) -> records.Record {
  records.check(@sowing.ticks, @tested, @tested * @percent / 100)
}

pub fn entries_in_lot(name: Str, lines: Samples) -> List<Entry> {
  lines.map(sample => Entry { lot: name, record: sample.record() })
}

// Two of the names differ only in case, and one starts with another.
pub table Label | text: Str {
  upper         | "A"
  lower         | "a"
  longer        | "A.1"
  digits        | "10"
}

pub data Labeled { label: Label, sample: Sample }
pub type LabeledSamples = List<Labeled> where 2 <= it.size <= 12

pub fn entries_of(lines: LabeledSamples) -> List<Entry> {
  lines.map(line => Entry { lot: line.label.text, record: line.sample.record() })
}
