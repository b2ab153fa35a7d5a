# migdiff

When you replace a system, such as one for billing, the new one should produce the same records as the old. migdiff checks that. It compares two CSV files, even if they're huge, their records are in different orders and there's no key to join them by. If they differ, it says which fields are responsible and shows examples.

## Comparing two files

Build the program, and give it the old file and then the new one. Each file needs a header, since columns are matched by name.

This example uses the files in demo/, and runs from the project's top folder. Its options forgive three harmless changes: `--ignore run` leaves out a column that only the new system writes, `--ignore-case plan` lets `pro` equal `PRO`, and `--number amount` lets `49.00` equal `49`.

```
stet build -o tmp/migdiff
tmp/migdiff demo/old.csv demo/new.csv --ignore run --ignore-case plan --number amount
```

It prints this report:

```
              old  new
records         8    7
matched         4    4
near matches    3    3
unexplained     1    0

field  near matches  alone
tax               2      2
plan              1      1

Different only in tax:
  old line 4, new line 5: "15.68" -> "15.67"
    customer="Cyd" plan="team" period="2026-12" amount="190"
  old line 8, new line 3: "4.13" -> "4.12"
    customer="Eve" plan="pro" period="2026-12" amount="50"

Different only in plan:
  old line 9, new line 2: "basic" -> "starter"
    customer="Fay" period="2026-12" amount="9.5" tax="0.78"

Only in the old file:
  line 7: customer="Dev" plan="sms" period="2026-12" amount="0.1" tax="0.01"
```

The first table accounts for every record:

- A record is *matched* if the other file has an equal one. The two *cancel*, and duplicates count, so three copies against two leave one. Records that don't cancel are *leftovers*.
- A *near match* is an old leftover and a new one that differ in just one field. No leftover is in more than one.
- The other leftovers are *unexplained*. They're missing, extra or different in several fields.

The second table is the *ranking* of the fields, by their near matches. Here the tax is the main trouble. *Alone* is how many near matches a field would have if no other field took any, which is how many more records would match if you ignored it. Examples come after the tables.

The exit code is 0 if the records are the same, 1 if they differ, and 2 on trouble, such as input that's damaged or changes while it's read, or two empty inputs. Any other code is a crash, and no verdict.

## Options

| Option | Effect |
|-|-|
| `-i`, `--ignore FIELD` | Leaves the field out. It needn't be in both files. |
| `--trim FIELD` | Drops ASCII white space around each value. |
| `--ignore-case FIELD` | Compares by Unicode case folding. |
| `--number FIELD` | Compares as exact decimals, so `+01.50` equals `1.5`. |
| `--round FIELD=PLACES` | The same, after rounding, with halves going away from zero. |
| `--max-fields N` | Lets a near match differ in up to N fields, from 1 (the default) to 8. |
| `--anchor FIELD` | Never pairs two records that differ in this field, once it's normalized. It needn't be unique. |
| `-d`, `--delimiter CHAR` | Another delimiter, such as `';'` or `tab`. |
| `--no-header` | The first line is a record, and fields are named 1, 2, 3 and so on. |
| `--no-quotes` | A quote is an ordinary character, as in most TSV. |
| `--max-record MIB` | The largest record to accept, as a whole number of MiB (16 by default). |
| `-n`, `--examples N` | Examples to show of each kind of difference (3 by default). |
| `--shorten N` | Shows only the first N characters of a value in the examples, or more if two would look alike. |

Repeat an option for each field. The options `--trim`, `--ignore-case`, `--number` and `--round` *normalize* values before they're compared, and in those four, `'*'` means every field.

## Keeping unrelated records apart

**Unrelated records can be paired as a near match, even with no options.** If one account's record is missing and another's has the wrong month, the two may differ only in the account, which then takes the blame. So if a field tells records apart and shouldn't change, name it with `--anchor`. With `--anchor account`, a near match never differs in the account, though two charges to one account can still be paired. An anchor doesn't affect which records cancel. It can't be an ignored field, and `*` is an ordinary name here.

If there's no anchor, and a line of the ranking has fewer near matches than *alone*, the report warns of that after its last table. But unrelated records can be paired even without this warning.

## Records that differ in several fields

With `--max-fields N`, a near match may differ in up to N fields, as long as it agrees in at least one. Leftovers are paired in rounds: first those that differ in one field, then in exactly two, and so on. Each round has only the copies that earlier ones left, so raising N only adds near matches. A set's *alone* is how many it would have if no other set of its round took any, and the largest chooses first.

```
field                 near matches  alone
tax + total                      2      2
plan                             1      1
amount + tax + total             1      1

field   differs in
tax              3
total            3
plan             1
amount           1

Different only in tax + total:
  old line 2, new line 5:
    tax: "8.25" -> "8.26"
    total: "108.25" -> "108.26"
    account="A1" plan="pro" amount="100"
```

The second table counts the near matches that differ in each field, whatever set they're in.

The more fields are free to differ, the likelier it is that unrelated records are paired, so use an anchor if you can. The search can also be slow, as [Limits](#limits) describes.

## Shortening long values

With `--shorten N`, a value of more than N characters is shown as its first N, with three dots after the closing quote. N is a whole number, 1 or more. With `--shorten 10`:

```
  old line 2, new line 3: "8.25" -> "8.26"
    account="A1" memo="Renewal of"...
```

Values are still compared in full, so the counts, the ranking, the choice of examples and the exit code stay the same. Field names and error messages aren't shortened. A character is one Unicode code point, or one byte that isn't UTF-8. They're counted after normalization, and before they're escaped or their quotes are doubled.

**Two different values are never shown as the same text.** If any two in the report would be cut alike, in whatever example or field, each is kept through the character where they first differ. So a value looks the same throughout a report, and values that differ only near their ends stay long. This is `--shorten 10` too:

```
  old line 2, new line 2: "Renewal for 2026"... -> "Renewal for 2027"...
```

## What's proved, and what's tested

The proofs cover counting the records, pairing the leftovers, the report's first table and the exit code. They start from each record's *key*, which is its compared values once they're normalized, and a *leftover* is a key that one file has more copies of. Getting the keys from the files and the settings from the options is mostly only tested, and so is printing. A proof is about runs that finish, so none rules out a panic or a hang.

### Proved

| Rule | Where |
|-|-|
| A comparison exits with 0 if every key was counted as often for the old file as for the new, and otherwise with 1. If it fails, it exits with 2. No report is written unless counting succeeded. | `main`, `comparison` |
| Records cancel only if their keys are the same, and never just because their hashes are. They cancel copy for copy, in any order, so three against two leave exactly one. | `tally`, `arena`, `Leftovers.new` |
| Every copy of a leftover is in exactly one near match, or stays unexplained. | `explain.run` |
| A near match is an old record and a new one that agree in every field but those that it's reported under. If that's one field, they differ in it. If it's several, a check at run time makes sure that they differ in each. The near matches that are kept as examples are among these. | `comparison`, `explain`, `groups`, `pairing`, `key` |
| A near match never differs in an anchor, in more fields than the limit, or in every field. | `Comparison.new` |
| On each side, records = matched + near matches + unexplained, and the unexplained count is as many copies as are really left. The ranking's *near matches* column is right too. Its *alone* column and the *differs in* table are only tested. | `comparison` |
| A key can't confuse two records, whatever bytes their values have: two keys differ in a field just if the values do. That relies on escaping two special bytes, and finding the values that have them is only tested. | `key` |
| Given values that were cut from their rows correctly, escaping them, joining them into keys and sorting those into batches for the cores loses, repeats and garbles nothing. | `Pieces.escape`, `Keys.join`, `Keys.deal` |
| Under `--number` or `--round`, two plain decimals of any length are equal just if they're the same number after any rounding, with halves going away from zero. This too takes values that were cut and trimmed correctly. | `decimals`, `numeral`, `Pieces.spell_numbers` |
| Files are read in blocks, and whatever a file has in it, no block grows past the limit on a record's size plus a line ending. This bounds one block, and not the program's memory. | `Source.peek_block`, `Source.fill` |

### Only tested

- **From the files to the keys.** That's reading and splitting CSV, noticing damage, a failed read, a file that changes or one pipe given twice, matching columns and options to fields, passing on the anchors and `--max-fields`, unquoting, trimming, folding case, and running the proved steps above on the right values in the right order. Keys are compared with what the library's CSV reader finds, and what's left with a plain map of counts, over many blocks and cores.
- **That a leftover stands at its last copy's line,** whatever the quoting, line endings, blocks and cores (src/cancel.tests, src/tally.tests).
- **Which records are too long,** and that the limit is the one that `--max-record` gives. Drawn records are tried around small limits (src/source.tests), and test/max_record.sh tries exactly the limit and one byte more, from a file and from a pipe.
- **That each batch of keys is counted once, and for the right file,** and which flaw is reported. Simulations have the cores take their turns in many orders, and make the disk fail.
- **That the search misses nothing.** A search that found no near matches would satisfy the proofs. So that is compared with plain versions, as are *alone*, the order of the turns, the ranking, which examples are shown and their lines (src/groups.tests, src/explain.tests). The search for sets is compared with trying every pair, even when hashes collide (src/suspects.tests).
- **That raising `--max-fields` only adds near matches.** Drawn records are explained with each limit from 1 to 8 (src/explain.tests).
- **The report's text.** The whole command, and when it warns, is compared with a slow model (src/model.tests), and test/large.sh runs two million records through the built program. test/several_fields.sh plants sets of fields in a million, and slow/several_fields.sh in 10 million.
- **That nothing is hidden, and no two values are printed alike.** Every Unicode character is tried against a list that's written out (src/display.tests), and drawn values and names are read back from the report and from errors.
- **That `--shorten` cuts in the right place, shows no two values alike and changes nothing else.** Cuts are compared with a plain version (src/shortening.tests), and drawn files' reports with and without the option (src/command/shorten.tests). test/shorten.sh tries values of 16 MiB, and 200,000 examples.
- **That one program can feed both pipes.** test/pipes.sh fills them in drawn orders, on several numbers of cores, and expects the report that files give. It also damages one while the other is silent.
- **Memory.** test/memory.sh fails if the built program's peak grows with two files of the same records in the same order, or goes over a fixed bound while it refuses a large damaged file. test/uneven.sh fails if it goes over 0.5 GB, on 4 cores or 16, for files that cancel but have long records, tiny ones or runs of copies. test/several_fields.sh fails if `--max-fields 4` more than doubles it. All three need GNU time for that. Keeping the files in step, the table's reuse of space and the limits on waiting blocks have tests of their own.

### Checked at run time

These panic, and so give no verdict: a batch that reaches the wrong shard, shards that counted more or fewer records than were read, an empty key, a near match that agrees in one of its set's fields, a set's suspects out of order, an address that doesn't fit in its slot, and any index or arithmetic that the compiler couldn't prove safe.

## The fine print

### Inputs

The inputs are CSV, or other delimited text such as TSV. Each is read once, so it can be a pipe, or `-` for standard input. A last line needs no line ending, so a file that's cut off in its last value can show as a difference (`"123" -> "12"`) and not as damage.

A record that's longer than `--max-record` stops the run with exit code 2, and the rest of it isn't read. The usual cause is a quote that's never closed. A record's size is its bytes as written, including ignored fields, without its line ending or a byte-order mark. The header is a record too, and one of exactly the limit is accepted.

One program may feed both inputs, as in `tee p | migdiff p -`, and may open and fill the pipes in any order. A file beside a slow pipe, and two pipes that both keep flowing, stay in step. But if one of two pipes sends nothing for a quarter of a second, it's *silent*, and its writer may be waiting for room in the other. So for each quarter of a second that it stays silent, the other may get four times as far ahead. **Records that are read while the other pipe is silent are unmatched, and take memory,** up to all of that input: its size as written, or about 32 bytes more for each record than its compared values. Two pipes use two threads, even on one core.

### Examples in the report

A leftover record with several copies stands at the line of its *last* one, in the file that has more of it. All its leftover copies are paired, ordered and shown by that line.

Examples show values after normalization, in quotes, with their own quotes doubled. In values and field names, a character that can't be seen is written as an escape, as in `"Acme Inc" -> "Acme\u{a0}Inc"`. That goes for control characters, line and paragraph separators, every space but the plain one, whatever Unicode calls default ignorable, and the combining accents U+0300 to U+036F. A byte that isn't UTF-8 is written like `\x{ff}`, and a backslash that would look like the start of an escape as `\u{5c}`. Options take a field's real name.

NOTES.md has the rest of the rules, such as how ties are settled.

## Time and memory

The program counts records in one hash table, which holds only those that haven't met a partner yet, and the files are read in step. So memory depends on how many records differ, and on how far apart partners are. These runs compare two cached files of 10 million billing records (1.1 GB each), on four cores with AVX-512:

| The new file | Time | Peak memory |
|-|-:|-:|
| Same order, 1% differ | 0.40 s | 53 MB |
| Shuffled, 1% differ | 0.49 s | 0.57 GB |
| Shuffled, a third differ in one field | 0.65 s | 0.94 GB |
| Shuffled, all differ in four fields | 0.63 s | 2.7 GB |

With only AVX2 they take about a third longer. `bench/make.sh FOLDER` writes these files, and `bench/time.sh tmp/migdiff FOLDER` times them. Two identical files of that size take 12 MB.

`--max-fields 4` adds little if few records differ. These runs use the shuffled records of test/records.awk, on a slower machine than the one above:

| The new file | By default | With `--max-fields 4` |
|-|-:|-:|
| 10 million records of 12 fields, 3% differ in up to four | 1.0 s, 0.55 GB | 1.4 s, 0.55 GB |
| A million records of 60 fields, 3% differ in up to four | 0.2 s, 0.12 GB | 0.7 s, 0.13 GB |
| 10 million records of 12 fields, all differ in the same four | 1.4 s, 1.7 GB | 17 s, 2.9 GB |

Each later round takes four bytes for each field of each leftover, and about 32 more for the leftover.

`--shorten` sorts the long values in the examples, which takes time only if there are very many. A report of a million records a side, with 12 fields each, took 6 s with `--shorten 4`, and 2 s without.

Two kinds of input get less from this design. All copies of a record are counted on one core, and a record of many megabytes takes about six times its size while it's encoded. Only a few of those are worked on at a time, and their space isn't kept. A file of 100 million rows of about 10 bytes, with a value of 8 MiB in every millionth, took 0.16 GB to compare with itself on 4 cores, and 0.28 GB with `STET_CORES=16`.

Refusing a record that's over the default limit takes about 30 MB from a file and 50 MB from a pipe, however large the file is. One that's within the limit is split into fields first, so a line of 16 MiB of commas can take 0.5 GB to refuse, and up to 2 GB if it's the first.

## Limits

**The search for sets of fields can be slow, even on small files,** since it skips no near match. It's slow if the fields have few values, or if only one or two tell the records apart and the rest are nearly always the same. Time and memory then grow with the number of sets times the number of leftovers, and that can happen even if few leftovers are near each other.

- A million records of an id and 59 constant fields, of which 3% differed in four random fields, took 23 s and 0.9 GB with `--max-fields 4`. With an anchor on the id, they took 0.9 s. Only one difference in 15 included the id, and the cost grows with that share.
- 20,000 records of an id and 59 constant fields, each with a new id and three other changes, took 60 s and 5 GB with `--max-fields 4`. Anchoring an id that changed is no cure, since those records then can't be paired.
- 8,000 records a side, each with its own id and 5 of 1,000 other fields filled, took 83 s with `--max-fields 8` to find 46 near matches, and 0.4 s with `--max-fields 4`.

So lower `--max-fields`, or anchor a field that tells records apart and hasn't changed. Values that are crafted to have equal hashes can slow the search too, but can't change its answer.

**Two different values can still look the same in the report.** Letters that merely look alike, such as a Latin and a Cyrillic a, aren't escaped. Composed and decomposed Japanese or Korean text can look alike too, with no escape to say why the values differ.

## Where things are

`main` runs the command, and `options` declares its command line. The rest of src/ is here in the order that a record passes through it:

- **Reading.** `inputs` opens the file of each `side`, and `source` cuts it into blocks. `tile` splits their rows, and `full_rows` finds the records among those. `marks` has the rules of quoting, `delimited` finds where one is broken, and `damage` words any flaw. `pipes` waits for the first rows of two pipes at once, and a `lead` says how far one input may get ahead of the other.
- **Keys.** `schema` chooses the fields, and `encode` joins `pieces` of each row into a `key`. Values that vector code can't handle go to `normalize` and `numeral`. `padded` copies, compares and hashes keys.
- **Canceling.** `cancel` runs the jobs that `schedule` gives each core. A `batch` of keys goes to one shard of the table, which is a `tally` and its `arena`.
- **Explaining.** `explain` takes the `leftovers`. `screen` chooses ranges of fields to rule out together, `rehash` omits those ranges and then single fields, `groups` confirms what it finds, and `pairing` makes each group's near matches. In later rounds, `suspects` says which sets to omit, and from which leftovers. It splits those by their `fingerprints`, along the branches of a `family` of sets. `leeway` says which sets may be blamed.
- **The report.** `comparison` has the verdict and the counts, and `report` words them, with the examples that a `shortlist` kept. `value` reads their values back from the keys, a `draft` holds the text until `shortening` says where to cut the long ones, and `display` escapes values and names.

`cells`, `counting` and `decimals` define terms for claims, and aren't compiled. Each file in src/proofs/ has the lemmas of the module with its name. proofs/found/ has the proofs that took `stet prove` a long search.

A module's own tests are beside it, as in src/source.tests. src/model.tests and src/legible.tests are the slow, plain versions of the comparison and of how text is shown. These files test the whole command, on a simulated machine:

| File in src/ | What it checks |
|-|-|
| main.tests | The verdict and the exit code, and standard input |
| command/format.tests | Blank lines, and damaged or empty files |
| command/options.tests | Normalization, and the values that options accept |
| command/counts.tests | The counts and the ranking, against the slow model |
| command/copies.tests | Duplicates and their lines |
| command/anchors.tests | `--anchor`, and the warning about the wrong field |
| command/several_fields.tests | `--max-fields` |
| command/escapes.tests | Characters that can't be seen |
| command/shorten.tests | `--shorten` |

The other two files in src/command/ are their helpers. The scripts in test/ try the built program on real pipes and large files, and run it through test/helpers.sh. slow/ has a script that takes too long for every change, and bench/ has the benchmark. To check a change, run `stet prove --thorough` and then `stet test --thorough --scripts`.
