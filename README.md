# migdiff

Compares the output of an old system with that of its replacement, when the records come in any order and have no key. Equal records cancel, copy for copy. The leftovers are then matched with one field omitted at a time, and the report ranks the fields that are responsible.

```
$ stet build -o tmp/migdiff
$ tmp/migdiff demo/old.csv demo/new.csv --ignore run --ignore-case plan --number amount
              old  new
records         8    7
matched         4    4
near matches    3    3
unexplained     1    0

field  near matches  alone
tax               2      2
plan              1      1

Different only in tax:
  old line 4, new line 5: "15.68" -> "15.67"
    customer="Cyd" plan="team" period="2026-12" amount="190"
  old line 8, new line 3: "4.13" -> "4.12"
    customer="Eve" plan="pro" period="2026-12" amount="50"

Different only in plan:
  old line 9, new line 2: "basic" -> "starter"
    customer="Fay" period="2026-12" amount="9.5" tax="0.78"

Only in the old file:
  line 7: customer="Dev" plan="sms" period="2026-12" amount="0.1" tax="0.01"
```

A *near match* is an old record and a new one that differ in just one field. *Alone* is how many near matches a field would have if no other field took any, which is how many more records would match if you ignored it. A record that differs in two fields stays *unexplained*, so ignore the top field and run again to find the next cause.

The exit code is 0 if the records are the same, 1 if they differ, and 2 on trouble, such as damaged input.

## Options

The inputs are CSV files with a header, and their columns are matched by name. Each is read once, so it can be a pipe, or `-` for standard input.

| Option | Effect |
|-|-|
| `-i`, `--ignore FIELD` | Leaves the field out. It needn't be in both files. |
| `--trim FIELD` | Drops ASCII white space around each value. |
| `--ignore-case FIELD` | Compares by Unicode case folding. |
| `--number FIELD` | Compares as exact decimals, so `+01.50` equals `1.5`. |
| `--round FIELD=PLACES` | The same, after rounding, with halves going away from zero. |
| `-d`, `--delimiter CHAR` | Another delimiter, such as `';'` or `tab`. |
| `--no-header` | The first line is a record, and fields are named 1, 2, 3 and so on. |
| `--no-quotes` | A quote is an ordinary character, as in most TSV. |
| `-n`, `--examples N` | Examples to show of each kind of difference (3 by default). |

Repeat an option for each field. In the four that normalize, `'*'` means every field.

## Time and memory

The table holds only records that haven't met a partner yet, and the files are read in step. So memory depends on how many records differ, and on how far apart partners are. These runs used four cores and cached files, with 10 million invoices (740 MB) in the old one:

| The new file | Time | Peak memory |
|-|-:|-:|
| Same order, 0.6% differ | 1 s | 37 MB |
| Shuffled, 0.6% differ | 2 s | 0.8 GB |
| Shuffled, all differ | 5 to 7 s | 4.5 GB |

With 80 million invoices in the same order, of which 4,800 differed, it took 19 MB.

## What's proved, and what's tested

**Proved** (src/explain.stet, src/pairing.stet): each copy of each leftover goes into exactly one near match or stays unexplained, so none is used twice or lost. A field is only blamed for two records that the search put in one group for that field.

**Only tested:** all the rest. That includes canceling and counting duplicates, that the search groups the right records, that no possible near match is left among the unexplained, normalization, reading CSV, and printing the report. The table and the search are compared with plain versions while their hashes are forced to collide. The CSV scanner is compared with the library's reader, and the whole command with a slow model (src/model.tests). test/large.sh runs two million records through the built program.

**Checked at run time:** every match of hashes is confirmed by comparing the bytes. Indexes and arithmetic that the compiler couldn't prove safe are checked too.

## Where things are

In the order that a record passes through src/: `source` cuts a file into blocks, `delimited` splits them, and `schema`, `normalize` and `key` turn a row into a key. `cancel` runs those keys through the table, which is `tally` and its `arena`. `explain` finds near matches with `rehash` and `pairing`, and `report` words the result.
