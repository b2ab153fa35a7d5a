# Prints about `rows` billing records, of which 1% come twice, with no header. The same `rows` gives
# the same records each time. With `is_new`, they're spelled as the new system does, and `faults` is
# "tax" for a third with the tax a cent off, or "few" for 1% that differ or are missing.
function pick(count) { return int(rand() * count) }
function money(cents) { return sprintf("%d.%02d%s", cents / 100, cents % 100, is_new ? "00" : "") }

BEGIN {
  srand(1)
  split("Ann Bartholomew Chen Dmitri Eve Fatima Gus Hiroshi Ines Jo Kwame Lucia Max Nadia Omar " \
    "Priya Quinn Rosalind Sam Zoë", given)
  split("Abbott Brown Castellanos Diaz Evans Fitzgerald Gupta Ho Ivanov Jones Kim Lindqvist Moore " \
    "Nakamura Okafor Patel Rossi Smith Tran Müller", family)
  split("BASIC PRO TEAM ENTERPRISE SMS DATA", plans)
  split("USD EUR GBP", currencies)
  split("paid open overdue void", statuses)
  for (row = 0; row < rows; row++) {
    account = pick(rows / 4)
    first = given[account % 20 + 1]
    last = family[int(account / 20) % 20 + 1]
    name = pick(5) ? first " " last : "\"" last ", " first "\""
    month = pick(11) + 1
    day = pick(28) + 1
    plan = plans[pick(6) + 1]
    region = pick(40)
    quantity = pick(200) + 1
    cents = pick(500000)
    tax = int(cents * 0.0825)
    status = statuses[pick(4) + 1]
    copies = pick(100) ? 1 : 2
    fault = pick(1200)
    if (faults == "tax" && fault < 400) tax++
    if (faults == "few") {
      if (fault < 4 || fault == 8) tax++
      if (fault == 4 || fault == 5 || fault == 9) quantity++
      if (fault == 6 || fault == 8) plan = "LEGACY"
      if (fault == 7 || fault == 9) status = "disputed"
      if (fault == 10 || fault == 11) copies--
    }

    second = int(row * 3600 / rows)
    while (copies-- > 0) {
      printf "AC%08d,%s,2026-%02d-%02d,2026-%02d-%02d,%s,R%02d,%s,%d,%s,%s,%s,2027-01-%sT02:%02d:%02dZ\n", \
        account, name, month, day, month + 1, day, plan, region, currencies[region % 3 + 1], \
        quantity, money(cents), money(tax), is_new ? toupper(status) : status, \
        is_new ? "08" : "05", second / 60, second % 60
    }
  }
}
