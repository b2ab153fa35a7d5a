# Notes

## Rules that must always hold
1. Two records cancel only if every compared field agrees under the normalization that I asked for. An equal hash is never enough.
2. Duplicates count: three copies against two leave exactly one, in whatever order they come.
3. Each leftover is used in at most one near match over all rounds, and every other is reported as unexplained. So on each side, records = matched + near matches + unexplained.
4. A near match is one old record and one new record that differ in every field that it's reported under, in no other, and never in an anchor. They agree in at least one compared field.
5. Memory follows the records that are still unmatched, and not the size of the files, even if some records are very long. However a file is damaged, what it takes besides to refuse a record follows the limit on a record's size.
6. Input that is damaged, can't be read or changes while it's read never gets a verdict.
7. Two values that differ are never printed as the same text, even under `--shorten`. No space separator but the plain space, no default ignorable character and no accent from U+0300 to U+036F reaches the report unescaped.
8. Raising `--max-fields` only adds near matches. It never undoes or changes one, and none is skipped to save time.
9. `--shorten` changes only how values are shown, and never the counts, the ranking, the choice of examples or the exit code.
10. One program feeding both pipes never hangs the comparison, in whatever order it opens and fills them.
11. The same records on the same lines give the same report, on any number of cores, from files or pipes, however those are timed. Quoting, LF or CR LF at the end of a row, and a byte-order mark make no difference, though line breaks inside quotes are compared as they are.

## Other rules that a user would notice
- Nothing is spilled to disk, so two files in unrelated orders need memory for about half of one file's records.
- A field that's in only one file, or twice in one, is an error unless it's ignored. So is an option that names no field, and so is ignoring every field.
- A row of the wrong width, a misplaced or unclosed quote, or a carriage return in mid-line outside quotes stops the run, with the file and line. A file that's cut short but is still valid CSV can't be told from a complete one.
- A record that's too long and has another flaw may be refused for either. The message for one that's too long says that a quote may be unclosed, even under `--no-quotes`.
- `--max-record`, `--max-fields` and `--shorten` take digits only, with no sign. `--max-record` and `--shorten` have no highest value.
- A file counts as changed if its size or modification time does before its end has been read, so even `touch` stops the run. Renaming another file over it doesn't. A change that keeps both isn't noticed, and nor is one to a file on standard input that another program has already read from.
- The two inputs may be the same file, but not the same pipe, under any names.
- If both inputs are damaged, the flaw that's reported doesn't depend on timing, except that one in a pipe is reported without waiting for the other pipe if that's silent.
- A blank line is skipped, except in a file with one column, where it's a record with an empty value. The first line always sets the width.
- A file is empty if it has no bytes, or only a byte-order mark. One empty file is an error, except with `--no-header`, where it has no records.
- Values needn't be UTF-8. In one that isn't, `--ignore-case` folds only ASCII letters.
- Trimming comes before the other normalizations. Under `--number` or `--round`, a value that isn't a plain decimal (such as `1e3`, `1,000` or an empty one) is compared as text.
- Rounding isn't a tolerance: at two places, 1.004 and 1.005 differ. A field's own `--round` overrides that for `*`, and if it has two, the later one counts.
- If only one field is compared, there are no near matches, since two different records have nothing in common. An anchor counts as a field that they have in common, and `--max-fields` may be more than there are fields.
- The field or set with the largest *alone* chooses first, even where more pairs were possible. Ties go by the old file's column order, comparing first fields, then second, and so on. Among equal candidates, those with earlier lines are paired first.
- The ranking's ties are in the order of their turns, so an earlier round's come first. It lists a single field that got no near match but could have, though never an anchor, or a set of several that got none. Only the lines that it lists can bring the warning about the wrong field.
- The `differs in` table is printed even with `-n 0`. Its ties are in column order, and it leaves out fields that no near match differs in.
- Names in a set aren't quoted, so a field that's called `a + b` is ranked under the same label as the set of `a` and `b`.
- A field's name is escaped in an error just as it is in the report, so a tab or a line break in it is `\u{9}` or `\u{a}`. A file's name isn't escaped in that way.
- When `--shorten` tells two values apart, it keeps the character that has their first differing byte, or the whole of a value that ends by then. Values that aren't shown don't count, so one may be longer under a higher `-n`.
