# migdiff

Compares the output of an old system with that of its replacement, when the records come in any order and have no key. Equal records cancel, copy for copy. The leftovers are then matched with one field omitted at a time, and the report ranks the fields that are responsible.

```
$ stet build -o tmp/migdiff
$ tmp/migdiff demo/old.csv demo/new.csv --ignore run --ignore-case plan --number amount
              old  new
records         8    7
matched         4    4
near matches    3    3
unexplained     1    0

field  near matches  alone
tax               2      2
plan              1      1

Different only in tax:
  old line 4, new line 5: "15.68" -> "15.67"
    customer="Cyd" plan="team" period="2026-12" amount="190"
  old line 8, new line 3: "4.13" -> "4.12"
    customer="Eve" plan="pro" period="2026-12" amount="50"

Different only in plan:
  old line 9, new line 2: "basic" -> "starter"
    customer="Fay" period="2026-12" amount="9.5" tax="0.78"

Only in the old file:
  line 7: customer="Dev" plan="sms" period="2026-12" amount="0.1" tax="0.01"
```

A *near match* is an old record and a new one that differ in just one field. *Alone* is how many near matches a field would have if no other field took any, which is how many more records would match if you ignored it. A record that differs in two fields stays *unexplained*, so ignore the top field and run again to find the next cause.

The exit code is 0 if the records are the same, 1 if they differ, and 2 on trouble, such as damaged input.

## Options

The inputs are CSV files with a header, and their columns are matched by name. Each is read once, so it can be a pipe, or `-` for standard input.

| Option | Effect |
|-|-|
| `-i`, `--ignore FIELD` | Leaves the field out. It needn't be in both files. |
| `--trim FIELD` | Drops ASCII white space around each value. |
| `--ignore-case FIELD` | Compares by Unicode case folding. |
| `--number FIELD` | Compares as exact decimals, so `+01.50` equals `1.5`. |
| `--round FIELD=PLACES` | The same, after rounding, with halves going away from zero. |
| `-d`, `--delimiter CHAR` | Another delimiter, such as `';'` or `tab`. |
| `--no-header` | The first line is a record, and fields are named 1, 2, 3 and so on. |
| `--no-quotes` | A quote is an ordinary character, as in most TSV. |
| `-n`, `--examples N` | Examples to show of each kind of difference (3 by default). |

Repeat an option for each field. In the four that normalize, `'*'` means every field.

## Time and memory

The table holds only records that haven't met a partner yet, and the files are read in step. So memory depends on how many records differ, and on how far apart partners are. These runs compare two cached files of 10 million billing records (1.1 GB each), on four cores with AVX-512:

| The new file | Time | Peak memory |
|-|-:|-:|
| Same order, 1% differ | 0.40 s | 53 MB |
| Shuffled, 1% differ | 0.49 s | 0.57 GB |
| Shuffled, a third differ in one field | 0.65 s | 0.94 GB |
| Shuffled, all differ in four fields | 0.63 s | 2.7 GB |

With only AVX2 they take about a third longer. `bench/make.sh FOLDER` writes these files, and `bench/time.sh tmp/migdiff FOLDER` times them. Two identical files of that size take 12 MB.

Two kinds of input get less from this design. All copies of a record are counted on one core, and a single record of many megabytes is held several times over while it's encoded.

## What's proved, and what's tested

**Proved** (src/pairing.stet): when a field takes its turn at pairing, each copy that it's given goes into exactly one near match or stays unpaired, so none is used twice or lost in that turn. It only pairs two records that were put in one group. Passing the unpaired copies from one field's turn to the next is only tested.

**Only tested:** all the rest. That includes canceling and counting duplicates, that the search groups the right records, that no possible near match is left among the unexplained, normalization, reading CSV, and printing the report. The table and the search are compared with plain versions while their hashes are forced to collide. Keys are compared with what the library's CSV reader finds, the ranking and its examples with a plain version (src/explain.tests), and the whole command with a slow model (src/model.tests). A simulation has the cores take their turns in many orders. test/large.sh runs two million records through the built program.

**Checked at run time:** every match of hashes is confirmed by comparing the bytes. Indexes and arithmetic that the compiler couldn't prove safe are checked too.

## Where things are

In the order that a record passes through src/:

- **Reading.** `source` cuts a file into blocks, `tile` splits their rows, and `delimited` describes any flaw.
- **Keys.** `schema` chooses the fields, and `encode` joins `pieces` of each row into a `key`. Values that vector code can't handle go to `normalize` and `numeral`.
- **Canceling.** `cancel` runs the jobs that `schedule` gives each core. A `batch` of keys goes to one shard of the table, which is a `tally` and its `arena`.
- **Explaining.** `explain` takes the `leftovers`. `screen` chooses ranges of fields to rule out together, `rehash` omits those ranges and then single fields, `groups` confirms what it finds, and `pairing` makes the near matches.
- **The report.** `report` words the result, with the examples that a `shortlist` kept.
