// Nothing in a value or a name is hidden, and no two values are printed as the same text.
import random
import shlex
import system
import server/scenarios { CommandResult }
import ../main { migdiff, trouble }
import ./drawn_text { in_quotes, random_text }
import ./read_report { expect_legible }

test "an example shows a difference that can't be seen" with scenarios {
  old_text = "id,name\n1,Acme Inc\n2,Zoë\n3,AB12\n4,coop\n5,1 000\n"
  new_text =
    "id,name\n1,Acme\u{a0}Inc\n2,Zoe\u{308}\n3,AB12\u{200b}\n4,co\u{ad}op\n5,1\u{202f}000\n"
  expected = `
                  old  new
    records         5    5
    matched         0    0
    near matches    5    5
    unexplained     0    0

    field  near matches  alone
    name              5      5

    Different only in name:
      old line 2, new line 2: "Acme Inc" -> "Acme\u{a0}Inc"
        id="1"
      old line 3, new line 3: "Zoë" -> "Zoe\u{308}"
        id="2"
      old line 4, new line 4: "AB12" -> "AB12\u{200b}"
        id="3"
      old line 5, new line 5: "coop" -> "co\u{ad}op"
        id="4"
      old line 6, new line 6: "1 000" -> "1\u{202f}000"
        id="5"

    `
  expect migdiff(old_text, new_text, "-n 9") == CommandResult { exit_code: 1, stdout: expected }
}

test "a field's name is escaped and lined up in the report, but not in an option" with scenarios {
  old_text = "item,unit\u{a0}price\nbolt\u{3000}M4,1.50\n\u{feff}nut,2\n"
  new_text = "item,unit\u{a0}price\nbolt\u{3000}M4,1.60\n"
  expected = `
                  old  new
    records         2    1
    matched         0    0
    near matches    1    1
    unexplained     1    0

    field            near matches  alone
    unit\u{a0}price             1      1

    Different only in unit\u{a0}price:
      old line 2, new line 2: "1.5" -> "1.6"
        item="bolt\u{3000}M4"

    Only in the old file:
      line 3: item="\u{feff}nut" unit\u{a0}price="2"

    `
  expect migdiff(old_text, new_text, "--number unit\u{a0}price")
    == CommandResult { exit_code: 1, stdout: expected }
}

test "names and values are escaped in a set's examples" with scenarios {
  old_text = "id,name,unit\u{a0}price\n1,Acme Inc,5\n2,Bolt Co,7\n"
  new_text = "id,name,unit\u{a0}price\n2,Bolt\u{a0}Co,8\n1,Acme\u{a0}Inc,\"5\"\"\"\n"
  expected = `
                  old  new
    records         2    2
    matched         0    0
    near matches    2    2
    unexplained     0    0

    field                   near matches  alone
    name + unit\u{a0}price             2      2

    field            differs in
    name                      2
    unit\u{a0}price           2

    Different only in name + unit\u{a0}price:
      old line 2, new line 3:
        name: "Acme Inc" -> "Acme\u{a0}Inc"
        unit\u{a0}price: "5" -> "5"""
        id="1"
      and 1 more

    `
  expect migdiff(old_text, new_text, "--max-fields 2 -n 1")
    == CommandResult { exit_code: 1, stdout: expected }
}

test "an error shows what can't be seen in a field's name" with scenarios {
  expect migdiff("id,unit price\n1,2\n", "id,unit\u{a0}price\n1,2\n")
    == trouble(`the old file has no field named "unit\u{a0}price" (to leave it out, use --ignore)`)
}

// The last old name starts with a Cyrillic letter.
test "letters of any script are shown as they are, even if they look alike" with scenarios {
  outcome = migdiff("name\nहिंदी\n東京 café\n❤\u{fe0f}\nаb\n", "name\nab\n", "-n 9")
  expected = `
                  old  new
    records         4    1
    matched         0    0
    near matches    0    0
    unexplained     4    1

    Only in the old file:
      line 2: name="हिंदी"
      line 3: name="東京 café"
      line 4: name="❤\u{fe0f}"
      line 5: name="аb"

    Only in the new file:
      line 2: name="ab"

    `
  expect outcome == CommandResult { exit_code: 1, stdout: expected }
}

test "text that looks like an escape can be told from one" with scenarios {
  outcome = migdiff("id,code\n1,{`a\u{a0}`}\n2, b \n", "id,code\n1,a\u{a0}\n2,b\n", "--trim *")
  expected = `
                  old  new
    records         2    2
    matched         1    1
    near matches    1    1
    unexplained     0    0

    field  near matches  alone
    code              1      1

    Different only in code:
      old line 2, new line 2: "a\u{5c}u{a0}" -> "a\u{a0}"
        id="1"

    `
  expect outcome == CommandResult { exit_code: 1, stdout: expected }
}

test "any value or name can be read back from the report, with nothing hidden" (seed: u64)
    with scenarios {
  var rng = random.new(seed)
  (name, before) = (random_text(edit rng), random_text(edit rng))
  (from, to) = (in_quotes(before), in_quotes(before + random_text(edit rng)))
  header = concat([in_quotes(name), ",id\n"])
  outcome = migdiff(concat([header, from, ",1\n", from, ",2\n"]), concat([header, to, ",1\n"]))
  expect_legible(outcome.stdout, [
    concat(["alone\n", name, "  "]),
    concat(["Different only in ", name, ":\n"]),
    concat([": ", from, " -> ", to, "\n"]),
    concat([": ", name, "=", from, " id=\"2\"\n"]),
  ])
}

test "any name can be read back from each error that gives it, with nothing hidden" (seed: u64)
    with scenarios {
  var rng = random.new(seed)
  name = random_text(edit rng).replace("\u{0}", "0")  // An argument can't have that byte.
  (field, argument) = (in_quotes(name), system.decode_file_name(name))
  outcomes = [
    migdiff("id", concat(["id,", field])),
    migdiff(concat([field, ",", field]), field),
    migdiff("id", "id", shlex.join(["--ignore={argument}"])),
    migdiff("id", "id", shlex.join(["--anchor={argument}", "--ignore={argument}"])),
  ]

  for outcome in outcomes {
    expect_legible(outcome.stderr, [concat([`named "`, name, `"`])])
  }
}
