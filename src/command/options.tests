// What the options that name a field apply to, and which values the others accept.
import random
import shlex
import server/scenarios { CommandResult }
import ../main { migdiff }

// Each option forgives the difference between its two values. `after` follows the field's name.
table Forgiving | option: Str     | after: Str | old_value: Str | new_value: Str {
  ignored       | "--ignore"      | ""         | "1"            | "2"
  trimmed       | "--trim"        | ""         | "1"            | " 1"
  caseless      | "--ignore-case" | ""         | "a"            | "A"
  number        | "--number"      | ""         | "1"            | "1.0"
  rounded       | "--round"       | "=1"       | "1.26"         | "1.3"
}

const name_parts: List<Text> = ["", "a", "1", "=", "=2", "-", ",", " ", "\"", "\n", "é"]

test "each option can name any field, and applies to no other" (seed: u64) with scenarios {
  var rng = random.new(seed)
  name = List.filled_by(3, _ => name_parts[rng.below(name_parts.size)]).join("")
  rule = Forgiving.all[rng.below(Forgiving.all.size)]
  flag = shlex.join(["{rule.option}={name}{rule.after}"])
  header = "\"{name.replace(`"`, `""`)}\",other\n"
  (before, after) = (rule.old_value, rule.new_value)
  expect migdiff("{header}{before},x", "{header}{after},x", flag).exit_code == 0
  expect migdiff("{header}x,{before}", "{header}x,{after}", flag).exit_code == 1
}

test "--round needs a field and a number of places" with scenarios {
  outcome = migdiff("x\n", "x\n", "--round {each("x", "2", "x=", "x=-1", "x=1.5", "x=2=y")}")
  expect outcome.exit_code == 2 and outcome.stderr.starts_with("migdiff: --round")
}

test "--max-record needs a whole number, 1 or more" with scenarios {
  outcome =
    migdiff("id\n1\n", "id\n1\n", "--max-record={each("0", "00", "-1", "1.5", "1e3", "1M", "")}")
  expect outcome.exit_code == 2
    and outcome.stdout == ""
    and outcome.stderr.starts_with("migdiff: --max-record")
}

test "--max-record may be any size" with scenarios {
  limit = each("1", "010", "{1 << 36}", "{1 << 40}", "{1 << 44}", "9".repeat(30))
  expect migdiff("id\n1\n", "id\n1\n", "--max-record {limit}").exit_code == 0
}

test "--max-fields needs a whole number from 1 to 8" with scenarios {
  count = each("0", "9", "-1", "+2", "1.5", "two", "", "9".repeat(30))
  outcome = migdiff("account,amount\nA1,5\n", "account,amount\nA1,5\n", "--max-fields={count}")
  expect outcome.exit_code == 2
    and outcome.stdout == ""
    and outcome.stderr.starts_with("migdiff: --max-fields")
}

test "--shorten needs a whole number, 1 or more" with scenarios {
  limit = each("0", "00", "-1", "+2", "2.5", "1e3", " 2", "two", "")
  outcome = migdiff("id\n1\n", "id\n1\n", shlex.join(["--shorten={limit}"]))
  expect outcome.exit_code == 2
    and outcome.stdout == ""
    and outcome.stderr.starts_with("migdiff: --shorten")
}

test "--round takes halves away from zero, prefers a field's own places and leaves 1e3 as text"
    with scenarios {
  old_text = "id,amount,rate\n1,2.675,0.12345\n2,-0.005,1\n3,1.004,1\n4,1e3,1\n5,7,0.1231\n"
  new_text = "id,amount,rate\n1,2.68,0.1235\n2,-0.01,1.00004\n3,1.005,1\n4,1000,1\n5,7,0.1232\n"
  expected = """
                  old  new
    records         5    5
    matched         2    2
    near matches    3    3
    unexplained     0    0

    field   near matches  alone
    amount             2      2
    rate               1      1

    Different only in amount:
      old line 4, new line 4: "1" -> "1.01"
        id="3" rate="1"
      old line 5, new line 5: "1e3" -> "1000"
        id="4" rate="1"

    Different only in rate:
      old line 6, new line 6: "0.1231" -> "0.1232"
        id="5" amount="7"

    """
  expect migdiff(old_text, new_text, "--round rate=4 --round *=2")
    == CommandResult { exit_code: 1, stdout: expected }
}

test "an ignored field may come twice, case is folded by Unicode, and tabs are trimmed"
    with scenarios {
  old_text = "run;street;run;no\n1;Hauptstraße;2; 7\n"
  new_text = "no;street\n7\t;HAUPTSTRASSE\n"
  expected = """
                  old  new
    records         1    1
    matched         1    1
    near matches    0    0
    unexplained     0    0

    The records are the same.

    """
  expect migdiff(old_text, new_text, "-d ';' -i run --ignore-case street --trim *")
    == CommandResult { exit_code: 0, stdout: expected }
}
