// An anchor is never blamed. Without one, the report warns if the wrong field may be.
import random
import server/scenarios { CommandResult }
import ../main { migdiff, trouble }
import ./read_report { rows_under, warns }

test "an anchor takes no blame, and doesn't affect which records cancel" with scenarios {
  expected = """
                  old  new
    records         3    3
    matched         1    1
    near matches    1    1
    unexplained     1    1

    field   near matches  alone
    amount             1      1

    """
  outcome = migdiff(
    "*,amount\nA,1\nA,2\nB,3\n",
    "amount,*\n1,a\n3,a\n2,c\n",
    "--anchor * --anchor * --ignore-case * -n 0",
  )
  expect outcome == CommandResult { exit_code: 1, stdout: expected }
}

test "an anchor keeps one customer's charge from being paired with another's" with scenarios {
  old_text = "account,sku,quantity,amount\nA1,bolt,5,50\nB2,bolt,4,40\nC3,nut,1,2\n"
  new_text = "account,sku,quantity,amount\nb2,bolt,3,30\na1,bolt,4,40\nd4,nut,1,2\n"
  expected = """
                  old  new
    records         3    3
    matched         0    0
    near matches    2    2
    unexplained     1    1

    field              near matches  alone
    quantity + amount             2      2

    field     differs in
    quantity           2
    amount             2

    Different only in quantity + amount:
      old line 2, new line 3:
        quantity: "5" -> "4"
        amount: "50" -> "40"
        account="a1" sku="bolt"
      old line 3, new line 2:
        quantity: "4" -> "3"
        amount: "40" -> "30"
        account="b2" sku="bolt"

    Only in the old file:
      line 4: account="c3" sku="nut" quantity="1" amount="2"

    Only in the new file:
      line 4: account="d4" sku="nut" quantity="1" amount="2"

    """
  expect migdiff(old_text, new_text, "--max-fields 2 --anchor account --ignore-case account")
    == CommandResult { exit_code: 1, stdout: expected }
}

test "an anchor has to name a field that's compared" with scenarios {
  text = "account,amount\nA1,5\n"
  ignored = trouble(`the field named "account" is ignored, so it can't be an anchor`)
  expect migdiff(text, text, "--anchor account --ignore account") == ignored
  expect migdiff("1", "", "--anchor account --ignore account --no-header") == ignored

  name = each("Account", "*")
  expect migdiff(text, text, "--anchor {name}")
    == trouble("neither file has a field named \"{name}\"")
}

test "the report warns if a field lost a near match to another" with scenarios {
  old_text = "account,plan,month\n1,pro,3\n2,pro,4\n3,team,5\n"
  new_text = "account,plan,month\n3,team,5\n1,pro,4\n"
  expected = """
                  old  new
    records         3    2
    matched         1    1
    near matches    1    1
    unexplained     1    0

    field    near matches  alone
    account             1      1
    month               0      1

    Some leftovers could be paired in more than one way, so the wrong field may be blamed.
    If a field tells records apart and shouldn't change, name it with --anchor.

    Different only in account:
      old line 3, new line 3: "2" -> "1"
        plan="pro" month="4"

    Only in the old file:
      line 2: account="1" plan="pro" month="3"

    """
  expect migdiff(old_text, new_text) == CommandResult { exit_code: 1, stdout: expected }
}

test "there's no warning once there's an anchor" with scenarios {
  old_text = "account,plan,month\n1,pro,3\n1,team,4\n"
  new_text = "account,plan,month\n1,pro,4\n"
  expected = """
                  old  new
    records         2    1
    matched         0    0
    near matches    1    1
    unexplained     1    0

    field  near matches  alone
    plan              1      1
    month             0      1

    """
  expect migdiff(old_text, new_text, "--anchor account --examples 0")
    == CommandResult { exit_code: 1, stdout: expected }
}

test "the warning comes after the last table, even with no examples" with scenarios {
  old_text = "id,plan,tax,total\n1,pro,8,108\n2,pro,5,55\n3,team,5,55\n"
  new_text = "id,plan,tax,total\n1,pro,9,109\n2,team,5,55\n"
  expected = """
                  old  new
    records         3    2
    matched         0    0
    near matches    2    2
    unexplained     1    0

    field        near matches  alone
    id                      1      1
    tax + total             1      1
    plan                    0      1

    field  differs in
    id              1
    tax             1
    total           1

    Some leftovers could be paired in more than one way, so the wrong field may be blamed.
    If a field tells records apart and shouldn't change, name it with --anchor.

    """
  expect migdiff(old_text, new_text, "--max-fields 2 --examples 0")
    == CommandResult { exit_code: 1, stdout: expected }
}

test "if records are only lost or changed in one field, no other is blamed without a warning" (
  seed: u64,
) with scenarios {
  var rng = random.new(seed), old_text = "0,-,-\n", new_text = "0,-,-\n"
  changed = 1 + rng.below(2)
  for account in 1..=rng.below(60) {
    var values = [account, rng.below(3), rng.below(3)]
    old_text.add(values.map(value => "{value}").join(",") + "\n")
    if rng.chance(0.3) { continue }
    if rng.chance(0.3) { values[changed] = rng.below(3) }
    new_text.add(values.map(value => "{value}").join(",") + "\n")
  }

  output = migdiff(old_text, new_text, "--no-header -n {rng.below(2)}").stdout
  for (field, counts) in rows_under(output, "alone") {
    expect field == "{changed + 1}" or counts[0] == 0 or warns(output)
  }
}
