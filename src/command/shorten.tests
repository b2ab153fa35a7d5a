// --shorten cuts long values, shows no two alike and changes nothing else.
import random
import server/scenarios { CommandResult }
import ../legible
import ../main { migdiff, trouble }
import ./drawn_text { in_quotes, random_text }
import ./read_report { expect_legible, lift_values }

test "--shorten cuts a long value that a near match shares" with scenarios {
  old_text = """
    account,tax,memo
    A1,8.25,Renewal of the annual support contract
    A2,1.00,Seats added in December

    """
  new_text = """
    account,tax,memo
    A2,1.00,Seats added in December
    A1,8.26,Renewal of the annual support contract

    """
  expected = """
                  old  new
    records         2    2
    matched         1    1
    near matches    1    1
    unexplained     0    0

    field  near matches  alone
    tax               1      1

    Different only in tax:
      old line 2, new line 3: "8.25" -> "8.26"
        account="A1" memo="Renewal of"...

    """
  expect migdiff(old_text, new_text, "--shorten 10")
    == CommandResult { exit_code: 1, stdout: expected }
}

test "--shorten cuts unexplained records' values, but no name and no value that fits"
    with scenarios {
  old_text = "customer_reference,description\nabcde,fghijk\nlm...,\n"
  new_text = "customer_reference,description\nnopq,rstuvwxyz\n"
  expected = """
                  old  new
    records         2    1
    matched         0    0
    near matches    0    0
    unexplained     2    1

    Only in the old file:
      line 2: customer_reference="abcde" description="fghij"...
      line 3: customer_reference="lm..." description=""

    Only in the new file:
      line 2: customer_reference="nopq" description="rstuv"...

    """
  expect migdiff(old_text, new_text, "--shorten 5")
    == CommandResult { exit_code: 1, stdout: expected }
}

test "--shorten cuts the changed values of a field or a set" with scenarios {
  old_text = """
    id,plan,note,memo
    1,enterprise,Paid by card,Quarterly storage
    2,pro,Overdue since May,Transfer

    """
  new_text = """
    id,plan,note,memo
    2,pro,Written off in June,Transfer
    1,legacy-gold,Sent by post,Quarterly storage

    """
  expected = """
                  old  new
    records         2    2
    matched         0    0
    near matches    2    2
    unexplained     0    0

    field        near matches  alone
    note                    1      1
    plan + note             1      1

    field  differs in
    note            2
    plan            1

    Different only in note:
      old line 3, new line 2: "Overdu"... -> "Writte"...
        id="2" plan="pro" memo="Transf"...

    Different only in plan + note:
      old line 2, new line 3:
        plan: "enterp"... -> "legacy"...
        note: "Paid b"... -> "Sent b"...
        id="1" memo="Quarte"...

    """
  expect migdiff(old_text, new_text, "--shorten 6 --max-fields 2 --anchor id")
    == CommandResult { exit_code: 1, stdout: expected }
}

test "--shorten counts characters before they're escaped or doubled" with scenarios {
  old_text = "id,name\n1,Zoë Müller\n2,東京都港区\n3,\"12\"\" pipe\"\n4,AB\u{a0}Inc\n5,\"x\ny\"\n6,😀😁😂😃\n"
  new_text = "id,name\n"
  expected = `
                  old  new
    records         6    0
    matched         0    0
    near matches    0    0
    unexplained     6    0

    Only in the old file:
      line 2: id="1" name="Zoë"...
      line 3: id="2" name="東京都"...
      line 4: id="3" name="12"""...
      line 5: id="4" name="AB\u{a0}"...
      line 6: id="5" name="x\u{a}y"
      line 8: id="6" name="😀😁😂"...

    `
  expect migdiff(old_text, new_text, "--shorten 3 --examples 9")
    == CommandResult { exit_code: 1, stdout: expected }
}

test "--shorten counts characters after normalization" with scenarios {
  old_text = "id,amount,plan,city\n1,+0001.5000,ENTERPRISE,   Oslo   \n"
  new_text = "id,amount,plan,city\n1,123456.70,Enterprise,Oslo\n"
  expected = """
                  old  new
    records         1    1
    matched         0    0
    near matches    1    1
    unexplained     0    0

    field   near matches  alone
    amount             1      1

    Different only in amount:
      old line 2, new line 2: "1.5" -> "1234"...
        id="1" plan="ente"... city="Oslo"

    """
  expect migdiff(old_text, new_text, "--shorten 4 --number amount --ignore-case plan --trim city")
    == CommandResult { exit_code: 1, stdout: expected }
}

test "--shorten may be any size" with scenarios {
  old_text = "id,memo\n1,Renewal of the annual support contract\n"
  new_text = "id,memo\n2,Renewal of the annual support contract\n"
  expected = """
                  old  new
    records         1    1
    matched         0    0
    near matches    1    1
    unexplained     0    0

    field  near matches  alone
    id                1      1

    Different only in id:
      old line 2, new line 2: "1" -> "2"
        memo="Renewal of the annual support contract"

    """
  limit = each("038", "{1 << 56}", "{1 << 60}", "100000000000000000000")
  expect migdiff(old_text, new_text, "--shorten {limit}")
    == CommandResult { exit_code: 1, stdout: expected }
}

test "--shorten leaves error messages whole" with scenarios {
  expect migdiff("id,description\n", "id\n", "--shorten 1")
    == trouble(`the new file has no field named "description" (to leave it out, use --ignore)`)
}

test "--shorten keeps enough to tell apart any two values that are shown" with scenarios {
  old_text = """
    id,memo,note
    1,Renewal for 2026 of support,Paid by card
    2,Seats added in May,Paid by check
    3,Seats added in March,Paid by card

    """
  new_text = """
    id,memo,note
    1,Renewal for 2027 of support,Paid by card
    4,Seats added in June,Renewal due

    """
  expected = """
                  old  new
    records         3    2
    matched         0    0
    near matches    1    1
    unexplained     2    1

    field  near matches  alone
    memo              1      1

    Different only in memo:
      old line 2, new line 2: "Renewal for 2026"... -> "Renewal for 2027"...
        id="1" note="Paid by ca"...

    Only in the old file:
      line 3: id="2" memo="Seats added in M"... note="Paid by ch"...
      and 1 more

    Only in the new file:
      line 3: id="4" memo="Seats added in J"... note="Renewal d"...

    """
  expect migdiff(old_text, new_text, "--shorten 5 -n 1")
    == CommandResult { exit_code: 1, stdout: expected }
}

// Returns records of three of those values each, with no header.
fn file_of(edit rng: random.Rng, values: [List<u8>], has_quoting: Bool) -> List<u8> {
  var text = List<u8>()
  for _ in 0..rng.below(10) {
    for after in [",", ",", "\n"] {
      value = values[rng.below(values.size)]
      text.extend(concat([if has_quoting { in_quotes(value) } else { copy value }, after]))
    }
  }

  text
}

test "--shorten changes only how values are shown, and never shows two alike" (
  seed: u64,
  has_quoting: Bool,
) with scenarios {
  var rng = random.new(seed)
  starts = List.filled_by(2, _ => random_text(edit rng))
  pool = List
    .filled_by(5, _ => starts[rng.below(2)] + random_text(edit rng))
    .map(value => if has_quoting { copy value } else { value.replace("\n", "").replace("\r", "") })
  old_text = file_of(edit rng, pool, has_quoting)
  new_text = file_of(edit rng, pool, has_quoting)
  limit = 1 + rng.below(12)
  var flags = "--no-header --max-fields {1 + rng.below(2)} -n {rng.below(4)}"
  if not has_quoting { flags.add(" --no-quotes") }

  whole = migdiff(old_text, new_text, flags)
  short = migdiff(old_text, new_text, "{flags} --shorten {limit}")
  if old_text.is_empty() and new_text.is_empty() {
    expect whole == trouble("both files are empty") and short == whole
    return
  }

  (whole_frame, whole_values) = lift_values(whole.stdout)
  (short_frame, short_values) = lift_values(short.stdout)
  expect short.exit_code == whole.exit_code and short.stderr == "" and short_frame == whole_frame
  expect_legible(short.stdout, [])

  // Each value is shown in one way, and no other value is shown in that way.
  for at, shown in short_values {
    expect short_values.find(shown) == whole_values.find(whole_values[at])
  }

  values = whole_values.map(shown => legible.read_back(shown[1..shown.size - 1]).replace(`""`, `"`))
  for at, value in values {
    kept = legible.shortened(value, values, limit)
    expect legible.read_back(short_values[at])
      == concat([in_quotes(kept), if kept == value { "" } else { "..." }])
  }
}
