# Prints `rows` invoices, visiting them in steps of `stride`, which has to be coprime to `rows`.
# With `faults`, three invoices in every `faults` get another tax, one gets another plan, one gets
# both, and one is lost.
BEGIN {
  print "account,customer,period,plan,quantity,amount,tax,currency"
  split("basic pro team enterprise", plans, " ")
  for (visited = 0; visited < rows; visited++) {
    id = (id + stride) % rows
    plan = plans[id % 4 + 1]
    cents = id * 37 % 500000
    tax = int(cents / 12)
    if (faults) {
      fault = id % faults
      if (fault <= 2 || fault == 4) tax++
      if (fault == 3 || fault == 4) plan = "legacy"
      if (fault == 5) continue
    }
    printf "AC%09d,\"Customer %d, Inc.\",2026-%02d-01,%s,%d,%d.%02d,%d.%02d,USD\n", \
      id, id % 99991, id % 12 + 1, plan, id % 40, cents / 100, cents % 100, tax / 100, tax % 100
  }
}
