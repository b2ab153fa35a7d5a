// These tests run the real main on a simulated machine, and check its verdict. Those in command/ do
// the same through `migdiff`, with a file for each group of rules.
import server/scenarios { CommandResult, run_command }

// Runs `migdiff a b` with these options, on two files.
pub fn migdiff(old_text: [u8], new_text: [u8], flags: Str = "") -> CommandResult {
  var outcome = CommandResult {}
  scenarios.run(main, autostart: false, files: [("a", old_text), ("b", new_text)], () => {
    outcome = run_command("a b {flags}")
  })

  outcome
}

pub fn trouble(message: Str) -> CommandResult {
  CommandResult { exit_code: 2, stderr: "migdiff: {message}\n" }
}

table Same     | old_text: Str     | new_text: Str                   | flags: Str {
  row_order    | "x,y\n1,2\n3,4\n" | "x,y\n3,4\n1,2\n"               | ""
  column_order | "x,y\n1,2\n"      | "y,x\n2,1\n"                    | ""
  spelling     | "x,y\n1,\n\n"     | "\u{feff}\"x\",y\r\n\"1\",\"\"" | ""
  ignored      | "x,run\n1,5\n"    | "x\n1\n"                        | "--ignore run"
  tabs         | "5\"\t1\n"        | "5\"\t2\n"                      | "-d tab --no-quotes --no-header -i 2"
  normalized   | "x,y\n A,1.0\n"   | "y,x\n1 ,a\n"                   | "--trim * --ignore-case x --number y"
  rounded      | "x,y\n1.4,1.26\n" | "x,y\n1,1.3\n"                  | "--round x=0 --round *=1"
  equals_sign  | "vat=20%\n1.26\n" | "vat=20%\n1.3\n"                | "--round vat=20%=1"
  no_records   | "x\n"             | "x"                             | ""
}

test "files with the same records exit with 0" with scenarios {
  pair = each(Same.all)
  expect migdiff(pair.old_text, pair.new_text, pair.flags).exit_code == 0
}

table Different  | old_text: Str      | new_text: Str      | flags: Str {
  extra_copy     | "x\n1\n1\n1\n"     | "x\n1\n1\n"        | ""
  moved_boundary | "x,y\n\"a,b\",c\n" | "x,y\na,\"b,c\"\n" | ""
  swapped_names  | "x,y\n1,2\n"       | "y,x\n1,2\n"       | ""
  empty_value    | "x\n1\n"           | "x\n1\n\n"         | ""
  first_line     | "1,2\n"            | ""                 | "--no-header"
  other_field    | "x,y\n1,1.0\n"     | "x,y\n1,1\n"       | "--number x"
  plain_quotes   | "x\n\"1\"\n"       | "x\n1\n"           | "--no-quotes"
}

test "files with different records exit with 1" with scenarios {
  pair = each(Different.all)
  expect migdiff(pair.old_text, pair.new_text, pair.flags).exit_code == 1
}

test "one file may be standard input, and a wrong command line is refused" with scenarios {
  scenarios.run(main, autostart: false, files: [("a", "x\n1\n")], () => {
    expect run_command("a -", input: "x\n1\n").exit_code == 0
    expect run_command("a b") == trouble("b: no such file or folder")
    expect run_command("- -").stderr.contains("only one file can be standard input")
    expect run_command("a a -d ab").stderr.contains("one ASCII character")
  })
}

test "there's a verdict just if some input has a line, however it's given" with scenarios {
  blank: List<Text> = ["", "\u{feff}"]
  texts = blank + ["\n", "\u{feff}\r\n", "x"]
  (old_text, new_text) = (texts[each(0..texts.size)], texts[each(0..texts.size)])
  flags = each("", "--no-quotes --trim *", "--anchor 1 -n 0")
  scenarios.run(main, autostart: false, files: [("a", old_text), ("b", new_text)], () => {
    for (names, input) in [("a b", ""), ("- b", old_text[..]), ("a -", new_text[..])] {
      outcome = run_command("{names} --no-header {flags}", input: input)
      if blank.has(old_text) and blank.has(new_text) {
        expect outcome == trouble("both files are empty")
        expect run_command("{names} {flags}", input: input).exit_code == 2
      } else {
        expect outcome.exit_code <= 1 and outcome.stdout.contains("records")
      }
    }
  })
}

test "standard input may be TSV with a byte-order mark, CR LF and plain quotes" with scenarios {
  old_text = "id\titem\n1\t12\" pipe\n2\t\"nut\"\n"
  new_text = "\u{feff}item\tid\r\nnut\t2\r\n12\" pipe\t1"
  expected = `
                  old  new
    records         2    2
    matched         1    1
    near matches    1    1
    unexplained     0    0

    field  near matches  alone
    item              1      1

    Different only in item:
      old line 3, new line 2: """nut""" -> "nut"
        id="2"

    `
  scenarios.run(main, autostart: false, files: [("a", old_text)], () => {
    expect run_command("a - -d tab --no-quotes", input: new_text)
      == CommandResult { exit_code: 1, stdout: expected }
  })
}
