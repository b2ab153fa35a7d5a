// How files are read, and which are too damaged or too empty to get a verdict.
import server/scenarios { CommandResult }
import ../main { migdiff, trouble }

table Damage | text: Str           | message: Str {
  empty      | ""                  | "b: line 1: there's no header"
  short_row  | "x,y\n\"1\n\",2\n3" | "b: line 4: found 1 field, but line 1 has 2"
  long_row   | "x,y\n1,2,3\n"      | "b: line 2: found 3 fields, but line 1 has 2"
  cut_off    | "x,y\n1,\"2"        | "b: line 2: a quote in the record that starts here is never closed"
  lost_field | "x\n1\n"            | "the new file has no field named \"y\" (to leave it out, use --ignore)"
}

test "damaged input gets no verdict" with scenarios {
  damage = each(Damage.all)
  expect migdiff("x,y\n1,2\n", damage.text) == trouble(damage.message)
}

test "a quote that's left open within the limit is refused as never closed" with scenarios {
  expect migdiff(
    "id,item\n1,pipe\n2,bolt\n",
    "id,item\n1,\"12 inch pipe\n2,bolt\n",
    "--max-record 1",
  ) == trouble("b: line 2: a quote in the record that starts here is never closed")
}

test "a file that's cut off in its last value shows as a difference" with scenarios {
  expected = """
                  old  new
    records         2    2
    matched         1    1
    near matches    1    1
    unexplained     0    0

    field   near matches  alone
    amount             1      1

    Different only in amount:
      old line 3, new line 3: "123" -> "12"
        id="2"

    """
  expect migdiff("id,amount\n1,5\n2,123\n", "id,amount\n1,5\n2,12", "--max-record 1")
    == CommandResult { exit_code: 1, stdout: expected }
}

test "two empty files get no verdict" with scenarios {
  expect migdiff("", "", "--no-header") == trouble("both files are empty")
}

test "one empty file has no records, under --no-header" with scenarios {
  old_text = ""
  new_text = "a,1\nb,2\na,1\n"
  expected = """
                  old  new
    records         0    3
    matched         0    0
    near matches    0    0
    unexplained     0    3

    Only in the new file:
      line 2: 1="b" 2="2"
      line 3 (2 times): 1="a" 2="1"

    """
  expect migdiff(old_text, new_text, "--no-header")
    == CommandResult { exit_code: 1, stdout: expected }
}

test "blank lines are skipped, but they and quoted line breaks count as lines" with scenarios {
  old_text = "id,memo,tax\n\n1,\"a\nb\",5\n2,c,6\n\n2,c,6\n2,c,6\n"
  new_text = "id,memo,tax\n2,c,7\n1,\"a\nb\",5\n2,c,7\n"
  expected = """
                  old  new
    records         4    3
    matched         1    1
    near matches    2    2
    unexplained     1    0

    field  near matches  alone
    tax               2      2

    Different only in tax:
      old line 8, new line 5 (2 times): "6" -> "7"
        id="2" memo="c"

    Only in the old file:
      line 8: id="2" memo="c" tax="6"

    """
  expect migdiff(old_text, new_text) == CommandResult { exit_code: 1, stdout: expected }
}

test "in a file of one column, a blank line is a record" with scenarios {
  old_text = "code\na\n\nb\n\n"
  new_text = "code\nb\n\"\"\na\n"
  expected = """
                  old  new
    records         4    3
    matched         3    3
    near matches    0    0
    unexplained     1    0

    Only in the old file:
      line 5: code=""

    """
  expect migdiff(old_text, new_text) == CommandResult { exit_code: 1, stdout: expected }
}

test "a flaw's line counts blank lines and quoted line breaks" with scenarios {
  expect migdiff("id,memo\n1,\"a\nb\"\n2,c\n", "id,memo\n1,\"a\nb\"\n\n2,c,d\n")
    == trouble("b: line 5: found 3 fields, but line 1 has 2")
}

test "a carriage return in mid-line gets no verdict" with scenarios {
  expect migdiff("id,memo\n1,a\n", "id,memo\n1,a\rb\n")
    == trouble("b: line 2: a carriage return has no line feed after it")
}
