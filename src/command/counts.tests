// The report accounts for every record, and its counts and ranking are those of the slow model.
import random
import server/scenarios { CommandResult }
import ../main { migdiff }
import ../model
import ./read_report { rows_under, warns }

test "the report ranks the fields, and accounts for every record" with scenarios {
  old_text = "id,plan,tax\n1,a,5\n2,a,6\n2,a,6\n2,a,6\n3,a,7\n4,b,1\n5,d,0\n"
  new_text = "id,plan,tax\n5,d,0\n4,c,1\n3,a,8\n2,a,7\n2,a,7\n1,a,6\n8,x,\n9,y,\n9,z,\n"
  expected = """
                  old  new
    records         7    9
    matched         1    1
    near matches    5    5
    unexplained     1    3

    field  near matches  alone
    tax               4      4
    plan              1      1
    id                0      2

    Some leftovers could be paired in more than one way, so the wrong field may be blamed.
    If a field tells records apart and shouldn't change, name it with --anchor.

    Different only in tax:
      old line 2, new line 7: "5" -> "6"
        id="1" plan="a"
      old line 5, new line 6 (2 times): "6" -> "7"
        id="2" plan="a"
      and 1 more

    Different only in plan:
      old line 7, new line 3: "b" -> "c"
        id="4" tax="1"

    Only in the old file:
      line 5: id="2" plan="a" tax="6"

    Only in the new file:
      line 8: id="8" plan="x" tax=""
      line 9: id="9" plan="y" tax=""
      and 1 more

    """
  expect migdiff(old_text, new_text, "-n 2") == CommandResult { exit_code: 1, stdout: expected }
}

test "files with only a header are the same" with scenarios {
  old_text = "id,plan\n"
  new_text = "plan,id\n"
  expected = """
                  old  new
    records         0    0
    matched         0    0
    near matches    0    0
    unexplained     0    0

    The records are the same.

    """
  expect migdiff(old_text, new_text) == CommandResult { exit_code: 0, stdout: expected }
}

test "records with one field have no near matches" with scenarios {
  expect migdiff("x\n1\n", "x\n2\n").stdout.contains("unexplained     1    1\n")
}

// How a value may be written, and what it means under `forgiving`.
const spellings: List<(Text, Text)> = [
  ("1.5", "number"),
  (" +01.499", "number"),
  ("\"a,\n\"\"b\"", "text"),
  ("\" A,\n\"\"B\"", "text"),
  ("", "empty"),
  ("\" \"", "empty"),
]

const forgiving = "--trim * --ignore-case * --round *=2"

// Returns a file of random records, with their copies scattered, and what those records mean.
fn random_file(edit rng: random.Rng, columns: [Size]) -> (Text, List<List<Text>>) {
  var rows = List<(Text, List<Text>)>()
  for _ in 0..rng.below(12) {
    cells = List.filled_by(columns.size, _ => spellings[rng.below(spellings.size)])
    row = (columns.map(column => cells[column].0).join(","), cells.map(cell => cell.1))
    for _ in 0..=rng.below(3) { rows.push(row) }
  }

  rng.shuffle(edit rows)
  header = columns.map(column => "f{column}").join(",")
  (header + rows.map(row => "\n{row.0}").join(""), rows.map(row => row.1))
}

test "every count in the report agrees with the plain version" (seed: u64) with scenarios {
  var rng = random.new(seed)
  orders: List<List<Size>> = [[2, 0, 1], [2, 0, 3, 1], [4, 2, 0, 3, 1]]
  columns = orders[rng.below(3)]
  (old_text, olds) = random_file(edit rng, columns.sorted())
  (new_text, news) = random_file(edit rng, columns)
  max_fields = [1, 1, 2, 3, 8][rng.below(5)]
  anchors = List.filled_by(rng.below(2), _ => Size(rng.below(columns.size)))
  expected = model.compare(olds, news, columns.size, max_fields, anchors)

  var flags = copy forgiving
  if max_fields > 1 { flags.add(" --max-fields {max_fields}") }
  for anchor in anchors { flags.add(" --anchor f{anchor}") }
  outcome = migdiff(old_text, new_text, flags)

  output = outcome.stdout
  pairs = expected.ranking.sum(blame => blame.pairs)
  expect outcome.exit_code == if olds.sorted() == news.sorted() { 0 } else { 1 }
  expect rows_under(output, "new") == [
    ("records", [olds.size, news.size]),
    ("matched", [expected.matched, expected.matched]),
    ("near matches", [pairs, pairs]),
    ("unexplained", [expected.old_unexplained, expected.new_unexplained]),
  ]

  expect rows_under(output, "alone") == expected.ranking.map(blame => {
    (blame.fields.map(field => "f{field}").join(" + "), [blame.pairs, blame.alone].list())
  })

  is_contested = expected.ranking.any(blame => blame.pairs < blame.alone)
  expect warns(output) == (anchors.is_empty() and is_contested)

  expect rows_under(output, "differs in")
    == expected.differs_in(columns.size).map(((field, count)) => ("f{field}", [count].list()))
}
