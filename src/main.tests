// These tests run the real main on a simulated machine.
import random
import shlex
import server/scenarios { CommandResult, run_command }
import ./model
import ./command/read_report { rows_under, warns }

// Runs `migdiff a b` with these options, on two files.
pub fn migdiff(old_text: [u8], new_text: [u8], flags: Str = "") -> CommandResult {
  var outcome = CommandResult {}
  scenarios.run(main, autostart: false, files: [("a", old_text), ("b", new_text)], () => {
    outcome = run_command("a b {flags}")
  })

  outcome
}

pub fn trouble(message: Str) -> CommandResult {
  CommandResult { exit_code: 2, stderr: "migdiff: {message}\n" }
}

table Same     | old_text: Str     | new_text: Str                   | flags: Str {
  row_order    | "x,y\n1,2\n3,4\n" | "x,y\n3,4\n1,2\n"               | ""
  column_order | "x,y\n1,2\n"      | "y,x\n2,1\n"                    | ""
  spelling     | "x,y\n1,\n\n"     | "\u{feff}\"x\",y\r\n\"1\",\"\"" | ""
  ignored      | "x,run\n1,5\n"    | "x\n1\n"                        | "--ignore run"
  tabs         | "5\"\t1\n"        | "5\"\t2\n"                      | "-d tab --no-quotes --no-header -i 2"
  normalized   | "x,y\n A,1.0\n"   | "y,x\n1 ,a\n"                   | "--trim * --ignore-case x --number y"
  rounded      | "x,y\n1.4,1.26\n" | "x,y\n1,1.3\n"                  | "--round x=0 --round *=1"
  equals_sign  | "vat=20%\n1.26\n" | "vat=20%\n1.3\n"                | "--round vat=20%=1"
  no_records   | "x\n"             | "x"                             | ""
}

test "files with the same records exit with 0" with scenarios {
  pair = each(Same.all)
  expect migdiff(pair.old_text, pair.new_text, pair.flags).exit_code == 0
}

// Each option forgives the difference between its two values. `after` follows the field's name.
table Forgiving | option: Str     | after: Str | old_value: Str | new_value: Str {
  ignored       | "--ignore"      | ""         | "1"            | "2"
  trimmed       | "--trim"        | ""         | "1"            | " 1"
  caseless      | "--ignore-case" | ""         | "a"            | "A"
  number        | "--number"      | ""         | "1"            | "1.0"
  rounded       | "--round"       | "=1"       | "1.26"         | "1.3"
}

const name_parts: List<Text> = ["", "a", "1", "=", "=2", "-", ",", " ", "\"", "\n", "é"]

test "each option can name any field, and applies to no other" (seed: u64) with scenarios {
  var rng = random.new(seed)
  name = List.filled_by(3, _ => name_parts[rng.below(name_parts.size)]).join("")
  rule = Forgiving.all[rng.below(Forgiving.all.size)]
  flag = shlex.join(["{rule.option}={name}{rule.after}"])
  header = "\"{name.replace(`"`, `""`)}\",other\n"
  (before, after) = (rule.old_value, rule.new_value)
  expect migdiff("{header}{before},x", "{header}{after},x", flag).exit_code == 0
  expect migdiff("{header}x,{before}", "{header}x,{after}", flag).exit_code == 1
}

table Different  | old_text: Str      | new_text: Str      | flags: Str {
  extra_copy     | "x\n1\n1\n1\n"     | "x\n1\n1\n"        | ""
  moved_boundary | "x,y\n\"a,b\",c\n" | "x,y\na,\"b,c\"\n" | ""
  swapped_names  | "x,y\n1,2\n"       | "y,x\n1,2\n"       | ""
  empty_value    | "x\n1\n"           | "x\n1\n\n"         | ""
  first_line     | "1,2\n"            | ""                 | "--no-header"
  other_field    | "x,y\n1,1.0\n"     | "x,y\n1,1\n"       | "--number x"
  plain_quotes   | "x\n\"1\"\n"       | "x\n1\n"           | "--no-quotes"
}

test "files with different records exit with 1" with scenarios {
  pair = each(Different.all)
  expect migdiff(pair.old_text, pair.new_text, pair.flags).exit_code == 1
}

table Damage | text: Str           | message: Str {
  empty      | ""                  | "b: line 1: there's no header"
  short_row  | "x,y\n\"1\n\",2\n3" | "b: line 4: found 1 field, but line 1 has 2"
  long_row   | "x,y\n1,2,3\n"      | "b: line 2: found 3 fields, but line 1 has 2"
  cut_off    | "x,y\n1,\"2"        | "b: line 2: a quote in the record that starts here is never closed"
  lost_field | "x\n1\n"            | "the new file has no field named \"y\" (to leave it out, use --ignore)"
}

test "damaged input gets no verdict" with scenarios {
  damage = each(Damage.all)
  expect migdiff("x,y\n1,2\n", damage.text) == trouble(damage.message)
}

test "two empty files get no verdict" with scenarios {
  expect migdiff("", "", "--no-header") == trouble("both files are empty")
}

test "there's a verdict just if some input has a line, however it's given" with scenarios {
  blank: List<Text> = ["", "\u{feff}"]
  texts = blank + ["\n", "\u{feff}\r\n", "x"]
  (old_text, new_text) = (texts[each(0..texts.size)], texts[each(0..texts.size)])
  flags = each("", "--no-quotes --trim *", "--anchor 1 -n 0")
  scenarios.run(main, autostart: false, files: [("a", old_text), ("b", new_text)], () => {
    for (names, input) in [("a b", ""), ("- b", old_text[..]), ("a -", new_text[..])] {
      outcome = run_command("{names} --no-header {flags}", input: input)
      if blank.has(old_text) and blank.has(new_text) {
        expect outcome == trouble("both files are empty")
        expect run_command("{names} {flags}", input: input).exit_code == 2
      } else {
        expect outcome.exit_code <= 1 and outcome.stdout.contains("records")
      }
    }
  })
}

test "files with only a header are the same" with scenarios {
  old_text = "id,plan\n"
  new_text = "plan,id\n"
  expected = """
                  old  new
    records         0    0
    matched         0    0
    near matches    0    0
    unexplained     0    0

    The records are the same.

    """
  expect migdiff(old_text, new_text) == CommandResult { exit_code: 0, stdout: expected }
}

test "one file may be standard input, and a wrong command line is refused" with scenarios {
  scenarios.run(main, autostart: false, files: [("a", "x\n1\n")], () => {
    expect run_command("a -", input: "x\n1\n").exit_code == 0
    expect run_command("a b") == trouble("b: no such file or folder")
    expect run_command("- -").stderr.contains("only one file can be standard input")
    expect run_command("a a -d ab").stderr.contains("one ASCII character")
  })
}

test "--round needs a field and a number of places" with scenarios {
  outcome = migdiff("x\n", "x\n", "--round {each("x", "2", "x=", "x=-1", "x=1.5", "x=2=y")}")
  expect outcome.exit_code == 2 and outcome.stderr.starts_with("migdiff: --round")
}

test "--max-record needs a whole number, 1 or more" with scenarios {
  outcome =
    migdiff("id\n1\n", "id\n1\n", "--max-record={each("0", "00", "-1", "1.5", "1e3", "1M", "")}")
  expect outcome.exit_code == 2
    and outcome.stdout == ""
    and outcome.stderr.starts_with("migdiff: --max-record")
}

test "--max-fields needs a whole number from 1 to 8" with scenarios {
  count = each("0", "9", "-1", "+2", "1.5", "two", "", "9".repeat(30))
  outcome = migdiff("account,amount\nA1,5\n", "account,amount\nA1,5\n", "--max-fields={count}")
  expect outcome.exit_code == 2
    and outcome.stdout == ""
    and outcome.stderr.starts_with("migdiff: --max-fields")
}

test "--max-record may be any size" with scenarios {
  limit = each("1", "010", "{1 << 36}", "{1 << 40}", "{1 << 44}", "9".repeat(30))
  expect migdiff("id\n1\n", "id\n1\n", "--max-record {limit}").exit_code == 0
}

test "a quote that's left open within the limit is refused as never closed" with scenarios {
  expect migdiff(
    "id,item\n1,pipe\n2,bolt\n",
    "id,item\n1,\"12 inch pipe\n2,bolt\n",
    "--max-record 1",
  ) == trouble("b: line 2: a quote in the record that starts here is never closed")
}

test "a file that's cut off in its last value shows as a difference" with scenarios {
  expected = """
                  old  new
    records         2    2
    matched         1    1
    near matches    1    1
    unexplained     0    0

    field   near matches  alone
    amount             1      1

    Different only in amount:
      old line 3, new line 3: "123" -> "12"
        id="2"

    """
  expect migdiff("id,amount\n1,5\n2,123\n", "id,amount\n1,5\n2,12", "--max-record 1")
    == CommandResult { exit_code: 1, stdout: expected }
}

test "the report ranks the fields, and accounts for every record" with scenarios {
  old_text = "id,plan,tax\n1,a,5\n2,a,6\n2,a,6\n2,a,6\n3,a,7\n4,b,1\n5,d,0\n"
  new_text = "id,plan,tax\n5,d,0\n4,c,1\n3,a,8\n2,a,7\n2,a,7\n1,a,6\n8,x,\n9,y,\n9,z,\n"
  expected = """
                  old  new
    records         7    9
    matched         1    1
    near matches    5    5
    unexplained     1    3

    field  near matches  alone
    tax               4      4
    plan              1      1
    id                0      2

    Some leftovers could be paired in more than one way, so the wrong field may be blamed.
    If a field tells records apart and shouldn't change, name it with --anchor.

    Different only in tax:
      old line 2, new line 7: "5" -> "6"
        id="1" plan="a"
      old line 5, new line 6 (2 times): "6" -> "7"
        id="2" plan="a"
      and 1 more

    Different only in plan:
      old line 7, new line 3: "b" -> "c"
        id="4" tax="1"

    Only in the old file:
      line 5: id="2" plan="a" tax="6"

    Only in the new file:
      line 8: id="8" plan="x" tax=""
      line 9: id="9" plan="y" tax=""
      and 1 more

    """
  expect migdiff(old_text, new_text, "-n 2") == CommandResult { exit_code: 1, stdout: expected }
}

test "a leftover is shown by its last copy, in the file that has more" with scenarios {
  expect migdiff("x\n1\n1\n1\n", "x\n1\n").stdout.contains("line 4 (2 times)")
  expect migdiff("x\n1\n", "x\n1\n1\n1\n").stdout.contains("line 4 (2 times)")
}

test "one empty file has no records, under --no-header" with scenarios {
  old_text = ""
  new_text = "a,1\nb,2\na,1\n"
  expected = """
                  old  new
    records         0    3
    matched         0    0
    near matches    0    0
    unexplained     0    3

    Only in the new file:
      line 2: 1="b" 2="2"
      line 3 (2 times): 1="a" 2="1"

    """
  expect migdiff(old_text, new_text, "--no-header")
    == CommandResult { exit_code: 1, stdout: expected }
}

test "a leftover stands at its last copy's line, even if an earlier copy was the spare one"
    with scenarios {
  old_text = "plan,account\nbasic,A\npro,A\nbasic,A\n"
  new_text = "plan,account\r\n\"basic\",\"A\"\r\n\"team\",\"A\"\r\n\"pro\",\"B\"\r\n"
  expected = """
                  old  new
    records         3    3
    matched         1    1
    near matches    1    1
    unexplained     1    1

    field    near matches  alone
    plan                1      1
    account             0      1

    Some leftovers could be paired in more than one way, so the wrong field may be blamed.
    If a field tells records apart and shouldn't change, name it with --anchor.

    Different only in plan:
      old line 3, new line 3: "pro" -> "team"
        account="A"

    Only in the old file:
      line 4: plan="basic" account="A"

    Only in the new file:
      line 4: plan="pro" account="B"

    """
  expect migdiff(old_text, new_text) == CommandResult { exit_code: 1, stdout: expected }
}

test "all of a leftover's copies are paired by its last line" with scenarios {
  old_text = "plan,account\nbasic,A\npro,A\nbasic,A\n"
  new_text = "plan,account\nteam,A\nteam,A\nbasic,B\n"
  expected = """
                  old  new
    records         3    3
    matched         0    0
    near matches    3    3
    unexplained     0    0

    field    near matches  alone
    plan                2      2
    account             1      1

    Different only in plan:
      old line 3, new line 3: "pro" -> "team"
        account="A"
      old line 4, new line 3: "basic" -> "team"
        account="A"

    Different only in account:
      old line 4, new line 4: "A" -> "B"
        plan="basic"

    """
  expect migdiff(old_text, new_text) == CommandResult { exit_code: 1, stdout: expected }
}

test "line endings don't change the near matches, though a duplicate's copies are blocks apart"
    with scenarios {
  filler = List.filled_by(28_000, id => "x,{100_001 + id}\n").join("")
  old_text = "plan,account\nbasic,A\npro,A\n{filler}basic,A\n"
  new_text = "plan,account\nbasic,A\nteam,A\npro,B\n{filler}"
  outcome = migdiff(old_text, new_text)
  expect outcome == migdiff(old_text, new_text.replace("\n", "\r\n"))
  expect rows_under(outcome.stdout, "new").has(("near matches", [1, 1]))
  expect outcome.stdout.contains("Only in the old file:\n  line 28004: ")
}

test "records with one field have no near matches" with scenarios {
  expect migdiff("x\n1\n", "x\n2\n").stdout.contains("unexplained     1    1\n")
}

test "--shorten needs a whole number, 1 or more" with scenarios {
  limit = each("0", "00", "-1", "+2", "2.5", "1e3", " 2", "two", "")
  outcome = migdiff("id\n1\n", "id\n1\n", shlex.join(["--shorten={limit}"]))
  expect outcome.exit_code == 2
    and outcome.stdout == ""
    and outcome.stderr.starts_with("migdiff: --shorten")
}

// How a value may be written, and what it means under `forgiving`.
const spellings: List<(Text, Text)> = [
  ("1.5", "number"),
  (" +01.499", "number"),
  ("\"a,\n\"\"b\"", "text"),
  ("\" A,\n\"\"B\"", "text"),
  ("", "empty"),
  ("\" \"", "empty"),
]

const forgiving = "--trim * --ignore-case * --round *=2"

// Returns a file of random records, with their copies scattered, and what those records mean.
fn random_file(edit rng: random.Rng, columns: [Size]) -> (Text, List<List<Text>>) {
  var rows = List<(Text, List<Text>)>()
  for _ in 0..rng.below(12) {
    cells = List.filled_by(columns.size, _ => spellings[rng.below(spellings.size)])
    row = (columns.map(column => cells[column].0).join(","), cells.map(cell => cell.1))
    for _ in 0..=rng.below(3) { rows.push(row) }
  }

  rng.shuffle(edit rows)
  header = columns.map(column => "f{column}").join(",")
  (header + rows.map(row => "\n{row.0}").join(""), rows.map(row => row.1))
}

test "every count in the report agrees with the plain version" (seed: u64) with scenarios {
  var rng = random.new(seed)
  orders: List<List<Size>> = [[2, 0, 1], [2, 0, 3, 1], [4, 2, 0, 3, 1]]
  columns = orders[rng.below(3)]
  (old_text, olds) = random_file(edit rng, columns.sorted())
  (new_text, news) = random_file(edit rng, columns)
  max_fields = [1, 1, 2, 3, 8][rng.below(5)]
  anchors = List.filled_by(rng.below(2), _ => Size(rng.below(columns.size)))
  expected = model.compare(olds, news, columns.size, max_fields, anchors)

  var flags = copy forgiving
  if max_fields > 1 { flags.add(" --max-fields {max_fields}") }
  for anchor in anchors { flags.add(" --anchor f{anchor}") }
  outcome = migdiff(old_text, new_text, flags)

  output = outcome.stdout
  pairs = expected.ranking.sum(blame => blame.pairs)
  expect outcome.exit_code == if olds.sorted() == news.sorted() { 0 } else { 1 }
  expect rows_under(output, "new") == [
    ("records", [olds.size, news.size]),
    ("matched", [expected.matched, expected.matched]),
    ("near matches", [pairs, pairs]),
    ("unexplained", [expected.old_unexplained, expected.new_unexplained]),
  ]

  expect rows_under(output, "alone") == expected.ranking.map(blame => {
    (blame.fields.map(field => "f{field}").join(" + "), [blame.pairs, blame.alone].list())
  })

  is_contested = expected.ranking.any(blame => blame.pairs < blame.alone)
  expect warns(output) == (anchors.is_empty() and is_contested)

  expect rows_under(output, "differs in")
    == expected.differs_in(columns.size).map(((field, count)) => ("f{field}", [count].list()))
}
