// What the options that name a field apply to, and which values the others accept.
import random
import shlex
import server/scenarios
import ../main { migdiff }

// Each option forgives the difference between its two values. `after` follows the field's name.
table Forgiving | option: Str     | after: Str | old_value: Str | new_value: Str {
  ignored       | "--ignore"      | ""         | "1"            | "2"
  trimmed       | "--trim"        | ""         | "1"            | " 1"
  caseless      | "--ignore-case" | ""         | "a"            | "A"
  number        | "--number"      | ""         | "1"            | "1.0"
  rounded       | "--round"       | "=1"       | "1.26"         | "1.3"
}

const name_parts: List<Text> = ["", "a", "1", "=", "=2", "-", ",", " ", "\"", "\n", "é"]

test "each option can name any field, and applies to no other" (seed: u64) with scenarios {
  var rng = random.new(seed)
  name = List.filled_by(3, _ => name_parts[rng.below(name_parts.size)]).join("")
  rule = Forgiving.all[rng.below(Forgiving.all.size)]
  flag = shlex.join(["{rule.option}={name}{rule.after}"])
  header = "\"{name.replace(`"`, `""`)}\",other\n"
  (before, after) = (rule.old_value, rule.new_value)
  expect migdiff("{header}{before},x", "{header}{after},x", flag).exit_code == 0
  expect migdiff("{header}x,{before}", "{header}x,{after}", flag).exit_code == 1
}

test "--round needs a field and a number of places" with scenarios {
  outcome = migdiff("x\n", "x\n", "--round {each("x", "2", "x=", "x=-1", "x=1.5", "x=2=y")}")
  expect outcome.exit_code == 2 and outcome.stderr.starts_with("migdiff: --round")
}

test "--max-record needs a whole number, 1 or more" with scenarios {
  outcome =
    migdiff("id\n1\n", "id\n1\n", "--max-record={each("0", "00", "-1", "1.5", "1e3", "1M", "")}")
  expect outcome.exit_code == 2
    and outcome.stdout == ""
    and outcome.stderr.starts_with("migdiff: --max-record")
}

test "--max-record may be any size" with scenarios {
  limit = each("1", "010", "{1 << 36}", "{1 << 40}", "{1 << 44}", "9".repeat(30))
  expect migdiff("id\n1\n", "id\n1\n", "--max-record {limit}").exit_code == 0
}

test "--max-fields needs a whole number from 1 to 8" with scenarios {
  count = each("0", "9", "-1", "+2", "1.5", "two", "", "9".repeat(30))
  outcome = migdiff("account,amount\nA1,5\n", "account,amount\nA1,5\n", "--max-fields={count}")
  expect outcome.exit_code == 2
    and outcome.stdout == ""
    and outcome.stderr.starts_with("migdiff: --max-fields")
}

test "--shorten needs a whole number, 1 or more" with scenarios {
  limit = each("0", "00", "-1", "+2", "2.5", "1e3", " 2", "two", "")
  outcome = migdiff("id\n1\n", "id\n1\n", shlex.join(["--shorten={limit}"]))
  expect outcome.exit_code == 2
    and outcome.stdout == ""
    and outcome.stderr.starts_with("migdiff: --shorten")
}
