import csv
import io
import random
import system { FakeDisk }
import ./source { Source }
import ./key

with Fs, Disk, FileInfo, FileControl = FakeDisk.new()

data Record { line: Size, values: List<List<u8>> }

fn encoded(text: Str, dialect: Dialect, layout: Layout, rules: [Normalization]) -> List<Record> {
  io.save("in", text)
  var input = Source.open("in", "in", dialect, text.size + 1, system.no_limit), block = Block.new()
  var encoder = Encoder.new(dialect, layout, rules), batches = [Batch.new()]
  expect input.next_block(edit block)
  progress = encoder.encode(block, false, edit batches)
  expect progress.lines == text.count("\n")
  batches[0].records.map(record => {
    bytes = batches[0].keys[record.key_start..record.key_start + record.key_size]
    Record {
      line: record.line,
      values: key.values(bytes).map(value => dialect.undouble(key.unescaped(value))),
    }
  })
}

// The plain version: the library reads each row, and each value is normalized by itself.
fn plainly(text: Str, dialect: Dialect, layout: Layout, rules: [Normalization]) -> List<Record> {
  var reader = csv.reader(text, dialect.delimiter), records = List<Record>()
  while reader.next() {
    var values = List.filled(rules.size, List<u8>())
    for field, rule in rules {
      rule.apply(reader.row[layout.columns[field]], edit values[field])
    }

    records.push(Record { line: reader.line, values })
  }

  records
}

const common: List<Text> = [
  "",
  "7",
  "-12.50",
  "0.0400",
  "100",
  "-0.0",
  "+1",
  "007",
  ".5",
  "9.995",
  "1.2.3",
  " 4.10\t",
  " ",
  "Paid",
  "@AZ[`az\{",
  "Straße",
  "ΐ",
  "1".repeat(63),
  "1".repeat(64),
  "Long".repeat(40),
]

// A tile that has one of these is handled differently, so some files have none.
const rare: List<Text> = ["a,B", "5\" Pipe", "1\n2", "\r", "\u{0}", "A\u{1}\u{2}", "X".repeat(9000)]

fn random_text(edit rng: random.Rng, dialect: Dialect, width: Size) -> Text {
  delimiter = "{Char(dialect.delimiter)}"
  (quoting, oddity, returns) = (rng.float().powi(4), rng.float().powi(12), rng.float().round())
  var text = ""
  for _ in 0..=rng.below(120) {
    for column in 0..width {
      choices = if rng.chance(oddity / 8.0) { rare } else { common }
      value = choices[rng.below(choices.size)]
      needs_quotes = [delimiter, `"`, "\n", "\r"].any(special => value.contains(special))
      if column > 0 { text += delimiter }
      text += if needs_quotes or rng.chance(quoting) {
        `"` + value.replace(`"`, `""`) + `"`
      } else {
        value
      }
    }

    text += if rng.chance(returns * 0.9) { "\r\n" } else { "\n" }
    if rng.chance(oddity) {
      text += if rng.chance(0.5) { "\r\n" } else { "\n" }
    }
  }

  text
}

fn random_rule(edit rng: random.Rng) -> Normalization {
  if rng.chance(0.5) { return Normalization {} }
  places: Size? = if rng.chance(0.5) { rng.below(3) } else { none }
  Normalization {
    trims: rng.chance(0.5),
    ignores_case: rng.chance(0.5),
    is_number: rng.chance(0.5),
    places,
  }
}

test "keys have the values that the plain version reads" (seed: u64) {
  var rng = random.new(seed)
  dialect = Dialect { delimiter: ",,\t.\u{1}"[rng.below(5)] }
  width = 2 + rng.below(6)
  var columns = List.filled_by(width, column => column)
  if rng.chance(0.3) { rng.shuffle(edit columns) }
  if rng.chance(0.5) { columns.remove(rng.below(width)) }
  rules = columns.map(_ => random_rule(edit rng))
  layout = Layout { width, columns: columns.map(column => Size(column)) }
  text = random_text(edit rng, dialect, width)
  expect encoded(text, dialect, layout, rules) == plainly(text, dialect, layout, rules)
}

test "a short row and a long one don't pass for two of the right width" {
  layout = Layout { width: 2, columns: [0] }
  expect encoded("{"1,2\n".repeat(3000)}3\n4,5,6\n", Dialect {}, layout, [
    Normalization {},
  ]) fails Malformed { line: 3001, .. }
}

test "a block that's only checked has the lines or the flaw that encoding it finds" (seed: u64) {
  var rng = random.new(seed), block = Block.new(), batches = [Batch.new()]
  layout = Layout { width: 1 + rng.below(4), columns: [0] }
  var text = random_text(edit rng, Dialect {}, layout.width).into_bytes()
  for _ in 0..rng.below(3) { text.insert(rng.below(text.size), ",\"\r\n"[rng.below(4)]) }
  io.save("in", text)
  var input = Source.open("in", "in", Dialect {}, 1 + rng.below(2 * text.size), system.no_limit)
  var encoder = Encoder.new(Dialect {}, layout, [Normalization {}])

  // A flaw that stops the reading gets to neither.
  while (input.next_block(edit block) catch Malformed(_) { false }) {
    progress = encoder.encode(block, false, edit batches) catch expected {
      expect full_rows.check(block, Dialect {}, layout.width) fails Malformed(found)
        and found == expected
      continue
    }

    expect full_rows.check(block, Dialect {}, layout.width) == progress.lines
  }
}
