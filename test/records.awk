# Prints `rows` records of `width` fields, visiting them in steps of `stride`, which has to be
# coprime to `rows`. Five fields are unique, so no record is within four fields of another's partner.
# The rest are constant or have few values.
#
# With `faults` as "some", 3% of records differ in one to four random fields, but never in f1. With
# "all", every record differs in the same four. The file `planted` gets a line for each, with the
# fields written as the report writes them.
function pick(count) { return int(rand() * count) }

function change(record,    values, changed, label, count, field) {
  split(record, values, ",")
  for (count = pick(4); count >= 0; count--) changed[2 + pick(width - 1)] = 1
  record = values[1]
  for (field = 2; field <= width; field++) {
    record = record "," values[field]
    if (field in changed) {
      record = record "x"
      label = label (label ? " + " : "") "f" field
    }
  }
  print label > "planted"
  return record
}

BEGIN {
  srand(1)
  for (field = 1; field <= width; field++) printf "f%d%s", field, field < width ? "," : "\n"
  for (kind = 0; kind < 997; kind++) {
    for (field = 6; field <= width; field++) rest[kind] = rest[kind] "," pick(field % 4 + 1)
  }

  for (visited = 0; visited < rows; visited++) {
    id = (id + stride) % rows
    mark = faults == "all" ? "x" : ""
    record = sprintf("%d,%d%s,%d%s,%d%s,%d%s", id, id + 1, mark, id + 2, mark, id + 3, mark, \
      id + 4, mark) rest[id % 997]
    if (faults == "all") print "f2 + f3 + f4 + f5" > "planted"
    print (faults == "some" && id % 100 < 3 ? change(record) : record)
  }
}
