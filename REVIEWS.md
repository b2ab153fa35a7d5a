# Reviews

## 2027-01-09, at 3e186e2

One bug: a hang. No wrong count, false verdict or panic was found, apart from the known gaps below.

### Bugs

**1. It hangs for good when one program feeds both pipes.** That's how you'd run an old system and a new one on the same input, without storing their outputs.

```
mkfifo p q
seq 100000 | tee p | migdiff p -             # a
seq 3 | tee p q >/dev/null & migdiff p q     # b
```

- *The right answer* to both is "The records are the same", and exit code 0. README.md says that an input can be a pipe and that the files are read in step, and these are two different pipes.
- *What it did:* it printed nothing and never exited. A run like (a) had used no processor time when it was stopped after 58 s. (a) works with `seq 10000` and hangs from `seq 20000`, so a small trial passes. It also hangs as `migdiff - p`, and with a `sed` on each branch. (b) hangs on six bytes.
- For comparison, `cmp` finishes (a), though `diff` doesn't, and `diff` finishes (b).

### For the owner to decide

README.md or NOTES.md names each of these gaps. Each was tried, and could hurt a user.

1. **`--shorten` may shorten nothing on the ticket's own kind of file.** Take 1,000 invoices whose tax changed, with memos of the same 3,000 characters of terms and then `Ref A0`, `Ref A1` and so on. The report is the same 9,481 bytes with `--shorten 10` as without it, though no memo changed. The ticket asks for `memo="Payment is"...`, which only `-n 1` gives. This is the open question in NOTES.md. Must rule 8 cover values in different examples, or just the two sides of an arrow?
2. **The slow search can exhaust memory on a small file.** Take an id and 59 constant fields, where every new record has a new id and three other changes in random fields. With `--max-fields 4`, 20,000 records (2.5 MB) took 57 s and 5 GB. 50,000 were stopped after 154 s, at 11 GB. README.md's figure is far milder, and its advice to anchor the id is no help when the id changed. Should there be a limit or a warning?
3. **Two exports that fail can pass as the same.** `migdiff --no-header <(zcat no1.gz) <(zcat no2.gz)`, where neither file exists, exits with 0. Should two empty inputs be trouble?
4. **Input that's cut short or changed can get a verdict,** despite rule 6. Each of these exited with 1, and blamed the records:
   - A file that's cut off in its last value, which showed as `"123" -> "12"`.
   - `{ read banner; migdiff - NEW; } < OLD`, with OLD truncated at a line's end during the run. 100,000 records were "only in the new file".
   - A byte that's overwritten during the run, if the modification time is then put back.
5. **Different values can look alike.** Besides a Latin and a Cyrillic a, composed and decomposed Japanese or Korean text shows as `"が" -> "が"` or `"한" -> "한"`, with no escape to say why.

### What was tried

- **About 11,900 drawn pairs of files, against a separate model** that was written from README.md and NOTES.md. They mixed every normalization, odd delimiters, quoting, line endings, bytes that aren't UTF-8, long values, duplicates, anchors and `--max-fields`. Counts, exit codes, examples' values and lines, and `--shorten` all agreed, as did the ranking in the 7,200 where no leftover had a copy. Reports were the same from a pipe, and on one to four cores. The model had to learn that `--trim` keeps a vertical tab, which is a fair reading.
- **About 11,000 files that were cut or edited,** mostly near the edges of blocks, against a separate parser. Just the malformed ones were refused.
- **Files in use:** truncated, appended to, overwritten, renamed over and deleted, through a link. Also closed and non-blocking input, a full disk, a folder, its own report as input, and the edges of the numeric options.
- **Size:** 4.8 GB of long memos (2 s, 39 MB), a record of 300 MB, 200,000 columns, three million records that differ only in an id, millions of duplicates, and sparse or yes/no columns with `--max-fields 8`. Only the case above took more than 11 s.

## 2027-01-09, a second review, at 8ce0888

Two bugs: a slow search, and near matches that depend on line endings. No false verdict, wrong *matched* count or panic was found. The code hasn't changed since the review above, so its findings are still open. The gap that's likeliest to mislead a user is the first one under "For the owner to decide".

### Bugs

**1. `--max-fields 8` takes minutes on a small sparse file in which hardly any leftovers are near each other.** Each record here has an id, and uses 5 of 1,000 products.

```
cat > usage.py <<'END'
import random, sys
rows, first = int(sys.argv[1]), int(sys.argv[2]); random.seed(first)
print("id", *(f"p{c}" for c in range(1000)), sep=",")
for id in range(first, first + rows):
    used = random.sample(range(1000), 5)
    print(id, *(random.randrange(1, 10**5) if c in used else "" for c in range(1000)), sep=",")
END
python3 usage.py 8000 1 > old.csv; python3 usage.py 8000 100001 > new.csv   # 8 MB each
migdiff old.csv new.csv --max-fields 8
```

- *The right answer* is 46 near matches, in seconds. A plain C loop over every field of all 64 million pairs finds just those 46 in 14 s, on one core. README.md warns of fields that are nearly always the same, but only because "many leftovers are within a few fields of each other", and here they aren't.
- *What it did:* it gave that answer after 115 s, using one core of four. With 2,000 records it took 16 s to find one near match, and the loop took 0.8 s. `--anchor id` avoids it, if the ids are meant to stay the same.

**2. With a duplicate, line endings or quoting can change the near matches and the ranking.** This takes a file of over 256 KiB, and a duplicate that competes with another leftover. It's rare: 300,000 drawn billing records didn't show it.

```
{ printf 'plan,account\nbasic,A\npro,A\n'; seq -f 'x,%g' 100001 128000; echo basic,A; } > old.csv
{ printf 'plan,account\nbasic,A\nteam,A\npro,B\n'; seq -f 'x,%g' 100001 128000; } > new.csv
migdiff old.csv new.csv
sed 's/$/\r/' new.csv > crlf.csv; migdiff old.csv crlf.csv
```

- *The right answer* is the same counts both times. NOTES.md says that quoting, LF and CR LF "make no difference". It lets a duplicate be *shown* with any copy's line, but that's all.
- *What it did:* the first run has 2 near matches, and nothing unexplained. The second has 1, leaves a record unexplained on each side, and gives `account` none. Quoting every value of new.csv does the same as CR LF.

### For the owner to decide

1. **With no options, the report can put all the blame on an id that never changed.** Take 300,000 records of a unique `account`, a `plan` (3 values), a `month` (12) and an `amount` (4). In the new file 1% have the wrong month, and another 1% are missing. The ranking is below, and it has no example for `month`. Those under `account` pair strangers, as in `"59" -> "24889"`.

   ```
   field    near matches  alone
   account         3,075  3,075
   month               0  3,075
   ```

   That follows NOTES.md, since a tie goes to the earlier column. If 0.1% of the new records are extra too, `account` wins outright. `--anchor account` gives the true answer, but README.md warns of unrelated pairs only in its section on `--max-fields`. Should it warn of them by default too, or should the report?
2. **A few large records make memory grow with the file, though everything cancels.** README.md gives 0.4 GB for a single large record, "while it's encoded", and rule 5 says that memory doesn't follow the files' size. These runs compare a file with itself. Its rows are like `123,ok`, and every millionth has a value of 8 MiB. The peak levels off, but only at gigabytes, and more cores raise it. Is that acceptable?

   | Rows | File | Peak on 4 cores | With `STET_CORES=16` |
   |-:|-:|-:|-:|
   | 1 million | 18 MB | 0.1 GB | 0.2 GB |
   | 10 million | 184 MB | 1.9 GB | 2.8 GB |
   | 100 million | 1.9 GB | 2.5 GB | 9.1 GB |
   | 200 million | 4.0 GB | 2.6 GB | 10.6 GB |

3. **All of a duplicate's copies are paired as if they were on one line.** NOTES.md says that earlier lines are paired first, but not what that means for copies. Under the header `plan,account`, take the old records `basic,A`, `pro,A`, `basic,A`, and the new ones `team,A`, `team,A`, `basic,B`. Lines 2 and 4 are paired, and line 3 is unexplained. Going by lines would explain all three. Should NOTES.md say that copies go together?

### What was tried

- **About 800 larger pairs of files, against a separate model that tries every set of fields.** They had up to 60,000 records, skewed and few-valued fields, keys of about 4 KiB, and up to 5,000 copies of a record, with anchors and `--max-fields` up to 8. Copies were next to each other. The *matched* count and the whole ranking agreed, and reports were the same for `STET_CORES` from 1 to 40. Eight reports were also the same without AVX-512, under valgrind.
- **The line in each error,** for 1,500 files with one planted flaw, among quoted line breaks and blank lines, from files and pipes. All were right.
- **Every Unicode character under `--ignore-case`,** against Python's folding, upper, lower and title case. Only the dotless ı stayed apart from its capital, as Unicode's folding says.
- **Trouble from outside:** too little memory, too few open files, a limit on file size, signals, closed output, UTF-16 and gzip. None gave a verdict's exit code. A non-blocking output pipe and typed input worked.
- **Odd arguments:** fields that are empty or start with a dash, file names that aren't UTF-8 or look like options, broken links, and one open file under two names.
