# Writes an old and a new export, in an order and a shape that are drawn from `seed`. They go to the
# files or pipes that `old` and `new` name, and each is opened when its first row is ready.
function pick(choices,    list, count) {
  count = split(choices, list, " ")
  return list[1 + int(rand() * count)]
}

function repeated(text, size) {
  while (length(text) < size) text = text text
  return substr(text, 1, size)
}

# Writes the next `count` rows of one side, and closes it after its last.
function write(side, count,    id, memo) {
  if (done[side] == rows) return
  if (done[side] == 0) printf "%s", (side == 1 ? "id,plan,memo" : "plan,id,memo") ending[side] > name[side]
  for (; count > 0 && done[side] < rows; count--) {
    id = ++done[side]
    if (id % keeps_one_in[side] != 0) continue
    memo = id % 40000 == 0 ? long_memo[side] : short_memo[side]
    if (side == 1) printf "%d,%d,%s%s", id % ids, id % 3, memo, ending[side] > name[side]
    else printf "%d,\"%d\",%s%s", id % 3 + (id % 1000 == 0), id % ids, memo, ending[side] > name[side]
  }

  if (done[side] == rows) close(name[side])
}

BEGIN {
  srand(seed)
  rows = 100000
  ids = pick("100000 7001")
  name[1] = old
  name[2] = new
  for (side = 1; side <= 2; side++) {
    burst[side] = pick("1 3 30000 100000")
    keeps_one_in[side] = pick("1 1 1 10 200000")
    ending[side] = pick("\\n \\r\\n") == "\\n" ? "\n" : "\r\n"
    short_memo[side] = repeated("m", pick("0 60 200"))
    long_memo[side] = repeated("m", pick("0 3000000"))
  }

  for (side = pick("1 2"); done[1] < rows || done[2] < rows; side = 3 - side) write(side, burst[side])
}
