// Duplicates count, and all of a leftover's copies stand at the line of its last one.
import server/scenarios { CommandResult }
import ../main { migdiff }
import ./read_report { rows_under }

test "a leftover is shown by its last copy, in the file that has more" with scenarios {
  expect migdiff("x\n1\n1\n1\n", "x\n1\n").stdout.contains("line 4 (2 times)")
  expect migdiff("x\n1\n", "x\n1\n1\n1\n").stdout.contains("line 4 (2 times)")
}

test "a leftover stands at its last copy's line, even if an earlier copy was the spare one"
    with scenarios {
  old_text = "plan,account\nbasic,A\npro,A\nbasic,A\n"
  new_text = "plan,account\r\n\"basic\",\"A\"\r\n\"team\",\"A\"\r\n\"pro\",\"B\"\r\n"
  expected = """
                  old  new
    records         3    3
    matched         1    1
    near matches    1    1
    unexplained     1    1

    field    near matches  alone
    plan                1      1
    account             0      1

    Some leftovers could be paired in more than one way, so the wrong field may be blamed.
    If a field tells records apart and shouldn't change, name it with --anchor.

    Different only in plan:
      old line 3, new line 3: "pro" -> "team"
        account="A"

    Only in the old file:
      line 4: plan="basic" account="A"

    Only in the new file:
      line 4: plan="pro" account="B"

    """
  expect migdiff(old_text, new_text) == CommandResult { exit_code: 1, stdout: expected }
}

test "all of a leftover's copies are paired by its last line" with scenarios {
  old_text = "plan,account\nbasic,A\npro,A\nbasic,A\n"
  new_text = "plan,account\nteam,A\nteam,A\nbasic,B\n"
  expected = """
                  old  new
    records         3    3
    matched         0    0
    near matches    3    3
    unexplained     0    0

    field    near matches  alone
    plan                2      2
    account             1      1

    Different only in plan:
      old line 3, new line 3: "pro" -> "team"
        account="A"
      old line 4, new line 3: "basic" -> "team"
        account="A"

    Different only in account:
      old line 4, new line 4: "A" -> "B"
        plan="basic"

    """
  expect migdiff(old_text, new_text) == CommandResult { exit_code: 1, stdout: expected }
}

test "line endings don't change the near matches, though a duplicate's copies are blocks apart"
    with scenarios {
  filler = List.filled_by(28_000, id => "x,{100_001 + id}\n").join("")
  old_text = "plan,account\nbasic,A\npro,A\n{filler}basic,A\n"
  new_text = "plan,account\nbasic,A\nteam,A\npro,B\n{filler}"
  outcome = migdiff(old_text, new_text)
  expect outcome == migdiff(old_text, new_text.replace("\n", "\r\n"))
  expect rows_under(outcome.stdout, "new").has(("near matches", [1, 1]))
  expect outcome.stdout.contains("Only in the old file:\n  line 28004: ")
}
