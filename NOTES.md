# Notes

## Open questions
- SPEC.md names no record format. The command reads CSV, and other delimited text such as TSV.
- SPEC.md doesn't say which field gets a leftover that has near matches in several. Fields choose in turn, starting with the one that could explain the most by itself. That favors one common cause, and doesn't always make the greatest possible number of pairs.
- "Memory devoted to unmatched records" is taken to include records whose partner hasn't been read yet. Nothing is spilled to disk, so two files in unrelated orders need memory for about half of one file's records.

## Rules that must always hold
1. Two records cancel only if every compared field agrees under the normalization that I asked for. An equal hash is never enough.
2. Duplicates count: three copies against two leave exactly one, in whatever order they come.
3. Each leftover is used in at most one near match, and every other leftover is reported as unexplained.
4. A near match is one old record and one new record that differ in the blamed field and in no other.
5. Memory follows the records that are still unmatched, and not the size of the files.
6. Input that is damaged or can't be read never gets a verdict.
