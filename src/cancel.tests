import random
import system { FakeDisk }
import ./damage { BadInput }
import ./delimited { Dialect }
import ./helpers
import ./key
import ./leftovers { Leftovers }
import ./schema { Rules }

with Fs, Disk, FileInfo, FileControl = FakeDisk.new()

const headless = Format { dialect: Dialect {}, has_header: false }

fn save(name: Str, lines: [Text]) { io.save("./{name}", lines.join("\n")) }

// Cancels the files a and b, which have one column, in small blocks. Returns the signed count and
// the line of each leftover.
fn cancel_files(core_count: Size) -> List<(Int, Int)> {
  sources: List<Source> = [
    Source.open("a", "a", Dialect {}, 64, system.no_limit),
    Source.open("b", "b", Dialect {}, 64, system.no_limit),
  ]

  totals = run(sources, headless, Schema.new(["1"], ["1"], Rules {}), core_count)
  helpers.listed(Leftovers.new(totals.shards)).map(((_, count, line)) => (count, line))
}

test "copies cancel across blocks, after the shorter file has ended" {
  ids = List.filled_by(200, id => "{id}")
  save("a", ids.repeat(3))
  save("b", ids.reversed().repeat(2))
  expect cancel_files(each(1, 3)).map(leftover => leftover.0) == List.filled(200, 1)
}

test "lines are counted across blocks, and inside quotes" {
  save("a", List.filled_by(100, id => "\"{id}\n\""))
  save("b", [])
  expect cancel_files(2) == List.filled_by(100, id => (1, 1 + 2 * id))
}

test "however the cores take turns, the leftovers and their lines are those of one core" {
  save("a", List.filled_by(150, line => "{line * line % 23}"))
  save("b", List.filled_by(120, line => "{line * 7 % 19}"))
  expected = cancel_files(1)
  simulate(only: [], () => { expect cancel_files(3) == expected })
}

test "however the cores take turns, the flaw that's reported is the first in counting order" {
  ids = List.filled_by(100, id => id.zero_pad(3))
  save("a", ids[..70] + ["1,2"] + ids)
  save("b", ids[..50] + ["1,2"] + ids[..20] + ["1\""])
  simulate(only: [], () => {
    expect cancel_files(3) fails BadInput { file: "b", line: 51, .. }
  })
}

test "if the disk fails, the run fails or still counts every record" {
  save("a", List.filled_by(100, id => "{id}"))
  save("b", List.filled_by(99, id => "{id}"))
  simulate(() => {
    left = cancel_files(2) catch _ { return }
    expect left == [(1, 100)]
  })
}

test "a flaw on any line is refused, even if both files have it" {
  (line, flaw) = (each(0..40), each("1,2", "1\"", "\"1\"2", "1\r2", "\"1"))
  ids = List.filled_by(40, id => id.zero_pad(5))
  for name in ["a", "b"] { save(name, ids[..line] + [flaw] + ids[line + 1..]) }
  expect cancel_files(each(1, 3)) fails BadInput(bad) and bad.line == line + 1
}

// These would make different records look alike if a key lost its boundaries or its escapes.
const awkward: List<Text> = [
  "",
  "a",
  "a,",
  ",a",
  "\"",
  "\"\"",
  "\n",
  "\u{0}",
  "a\u{0}",
  "\u{1}\u{2}",
]

// How many more copies the old file has of a record, and the line of its last copy in each file.
data Copies { surplus: Int = 0, last_lines: [Int; 2] = [0, 0] }

// Returns a file with a header, and notes each of its records.
fn random_file(
  edit rng: random.Rng,
  dialect: Dialect,
  columns: [Size],
  side: Side,
  edit noted: Map<List<Text>, Copies>,
) -> List<Text> {
  choices = awkward.filter(value => dialect.has_quoting or not (value.has(',') or value.has('\n')))
  var lines: List<Text> = [columns.map(column => "f{column}").join(",")]
  var line = 2
  ending = "\r".repeat(rng.below(2))
  for _ in 0..rng.below(200) {
    record = List.filled_by(2, _ => choices[rng.below(choices.size)])
    edit copies = noted.get_or_insert(record, Copies {})
    copies.surplus += side.sign
    copies.last_lines[Int(side)] = line
    line += 1 + record.sum(value => value.count("\n"))
    written = columns.map(column => {
      value = record[column]
      is_plain = not value.has(',') and not value.has('"') and not value.has('\n')
      if not dialect.has_quoting or (is_plain and rng.chance(0.8)) { return copy value }
      `"` + value.replace(`"`, `""`) + `"`
    })

    lines.push(written.join(","))
  }

  lines[..lines.size - 1].map(text => text + ending) + lines.last_items(1)
}

// The proofs begin at the keys and end at the shards. This covers the way there, from the files.
test "each record's spare copies are left, at its last line, whatever the spelling, blocks and cores" (
  seed: u64,
) {
  var rng = random.new(seed), noted = Map<List<Text>, Copies>()
  dialect = Dialect { has_quoting: rng.chance(0.7) }
  save("a", random_file(edit rng, dialect, [0, 1], :old_file, edit noted))
  save("b", random_file(edit rng, dialect, [1, 0], :new_file, edit noted))
  noted.retain((_, copies) => copies.surplus != 0)
  expected = Map.of_pairs(noted.map((record, copies) => {
    (copy record, (copies.surplus, copies.last_lines[Int(copies.surplus < 0)]))
  }))

  sources: List<Source> = [
    Source.open("a", "a", dialect, 1 + rng.below(300), system.no_limit),
    Source.open("b", "b", dialect, 1 + rng.below(300), system.no_limit),
  ]

  fields = Schema.new(["f0", "f1"], ["f1", "f0"], Rules {})
  totals = run(sources, Format { dialect, has_header: true }, fields, 1 + rng.below(4))
  left = helpers.listed(Leftovers.new(totals.shards))
  expect left.size == expected.size
    and expected == Map.of(
      left,
      ((bytes, count, line)) => (
        key.values(bytes).map(value => dialect.undouble(key.unescaped(value)).utf8_lossy()),
        (count, line),
      ),
    )
}
