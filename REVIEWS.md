# Reviews

## 2027-01-09, at 3e186e2

One bug: a hang. No wrong count, false verdict or panic was found, apart from the known gaps below.

### Bugs

**1. It hangs for good when one program feeds both pipes.** That's how you'd run an old system and a new one on the same input, without storing their outputs.

```
mkfifo p q
seq 100000 | tee p | migdiff p -             # a
seq 3 | tee p q >/dev/null & migdiff p q     # b
```

- *The right answer* to both is "The records are the same", and exit code 0. README.md says that an input can be a pipe and that the files are read in step, and these are two different pipes.
- *What it did:* it printed nothing and never exited. A run like (a) had used no processor time when it was stopped after 58 s. (a) works with `seq 10000` and hangs from `seq 20000`, so a small trial passes. It also hangs as `migdiff - p`, and with a `sed` on each branch. (b) hangs on six bytes.
- For comparison, `cmp` finishes (a), though `diff` doesn't, and `diff` finishes (b).

### For the owner to decide

README.md or NOTES.md names each of these gaps. Each was tried, and could hurt a user.

1. **`--shorten` may shorten nothing on the ticket's own kind of file.** Take 1,000 invoices whose tax changed, with memos of the same 3,000 characters of terms and then `Ref A0`, `Ref A1` and so on. The report is the same 9,481 bytes with `--shorten 10` as without it, though no memo changed. The ticket asks for `memo="Payment is"...`, which only `-n 1` gives. This is the open question in NOTES.md. Must rule 8 cover values in different examples, or just the two sides of an arrow?
2. **The slow search can exhaust memory on a small file.** Take an id and 59 constant fields, where every new record has a new id and three other changes in random fields. With `--max-fields 4`, 20,000 records (2.5 MB) took 57 s and 5 GB. 50,000 were stopped after 154 s, at 11 GB. README.md's figure is far milder, and its advice to anchor the id is no help when the id changed. Should there be a limit or a warning?
3. **Two exports that fail can pass as the same.** `migdiff --no-header <(zcat no1.gz) <(zcat no2.gz)`, where neither file exists, exits with 0. Should two empty inputs be trouble?
4. **Input that's cut short or changed can get a verdict,** despite rule 6. Each of these exited with 1, and blamed the records:
   - A file that's cut off in its last value, which showed as `"123" -> "12"`.
   - `{ read banner; migdiff - NEW; } < OLD`, with OLD truncated at a line's end during the run. 100,000 records were "only in the new file".
   - A byte that's overwritten during the run, if the modification time is then put back.
5. **Different values can look alike.** Besides a Latin and a Cyrillic a, composed and decomposed Japanese or Korean text shows as `"が" -> "が"` or `"한" -> "한"`, with no escape to say why.

### What was tried

- **About 11,900 drawn pairs of files, against a separate model** that was written from README.md and NOTES.md. They mixed every normalization, odd delimiters, quoting, line endings, bytes that aren't UTF-8, long values, duplicates, anchors and `--max-fields`. Counts, exit codes, examples' values and lines, and `--shorten` all agreed, as did the ranking in the 7,200 where no leftover had a copy. Reports were the same from a pipe, and on one to four cores. The model had to learn that `--trim` keeps a vertical tab, which is a fair reading.
- **About 11,000 files that were cut or edited,** mostly near the edges of blocks, against a separate parser. Just the malformed ones were refused.
- **Files in use:** truncated, appended to, overwritten, renamed over and deleted, through a link. Also closed and non-blocking input, a full disk, a folder, its own report as input, and the edges of the numeric options.
- **Size:** 4.8 GB of long memos (2 s, 39 MB), a record of 300 MB, 200,000 columns, three million records that differ only in an id, millions of duplicates, and sparse or yes/no columns with `--max-fields 8`. Only the case above took more than 11 s.
