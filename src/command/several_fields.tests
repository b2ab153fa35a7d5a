// With --max-fields, leftovers are paired in rounds, and sets of fields are blamed.
import server/scenarios { CommandResult }
import ../main { migdiff }

test "records that differ in several fields are explained by sets of them" with scenarios {
  old_text = """
    account,plan,amount,tax,total
    A1,pro,100.00,8.25,108.25
    A2,team,200.00,16.50,216.50
    A3,basic,10.00,0.83,10.83
    A4,pro,50.00,4.13,54.13
    A5,sms,1.00,0.08,1.08
    A6,free,0.00,0.00,0.00
    A7,max,400.00,33.00,433.00

    """
  new_text = """
    account,total,tax,amount,plan
    A4,54.12,4.12,50,pro
    A3,10.83,0.83,10,legacy
    A2,194.85,14.85,180,team
    A1,108.26,8.26,100,pro
    A6,0.00,0.00,0,free
    A7,324.75,24.75,300,ultra

    """
  expected = """
                  old  new
    records         7    6
    matched         1    1
    near matches    4    4
    unexplained     2    1

    field                 near matches  alone
    tax + total                      2      2
    plan                             1      1
    amount + tax + total             1      1

    field   differs in
    tax              3
    total            3
    plan             1
    amount           1

    Different only in tax + total:
      old line 2, new line 5:
        tax: "8.25" -> "8.26"
        total: "108.25" -> "108.26"
        account="A1" plan="pro" amount="100"
      old line 5, new line 2:
        tax: "4.13" -> "4.12"
        total: "54.13" -> "54.12"
        account="A4" plan="pro" amount="50"

    Different only in plan:
      old line 4, new line 3: "basic" -> "legacy"
        account="A3" amount="10" tax="0.83" total="10.83"

    Different only in amount + tax + total:
      old line 3, new line 4:
        amount: "200" -> "180"
        tax: "16.50" -> "14.85"
        total: "216.50" -> "194.85"
        account="A2" plan="team"

    Only in the old file:
      line 6: account="A5" plan="sms" amount="1" tax="0.08" total="1.08"
      line 8: account="A7" plan="max" amount="400" tax="33.00" total="433.00"

    Only in the new file:
      line 7: account="A7" plan="ultra" amount="300" tax="24.75" total="324.75"

    """
  expect migdiff(old_text, new_text, "--max-fields 3 --number amount")
    == CommandResult { exit_code: 1, stdout: expected }
}

test "a round's strongest set chooses first, and ties go by column order" with scenarios {
  old_text = "a,b,c,d\n1,1,1,1\n2,2,2,2\n3,3,3,3\n4,4,4,4\n5,5,5,5\n6,6,6,6\n"
  new_text = """
    a,b,c,d
    1,1,x,x
    x,1,1,1
    y,y,2,2
    2,2,y,y
    3,3,z,z
    3,3,w,w
    4,v,v,4
    v,4,4,v
    q,q,5,5
    6,6,r,r

    """
  expected = """
                  old  new
    records         6   10
    matched         0    0
    near matches    6    6
    unexplained     0    4

    field  near matches  alone
    c + d             3      3
    a                 1      1
    a + b             1      2
    a + d             1      1

    field  differs in
    d               4
    a               3
    c               3
    b               1

    Some leftovers could be paired in more than one way, so the wrong field may be blamed.
    If a field tells records apart and shouldn't change, name it with --anchor.

    Different only in c + d:
      old line 3, new line 5:
        c: "2" -> "y"
        d: "2" -> "y"
        a="2" b="2"
      old line 4, new line 6:
        c: "3" -> "z"
        d: "3" -> "z"
        a="3" b="3"
      old line 7, new line 11:
        c: "6" -> "r"
        d: "6" -> "r"
        a="6" b="6"

    Different only in a:
      old line 2, new line 3: "1" -> "x"
        b="1" c="1" d="1"

    Different only in a + b:
      old line 6, new line 10:
        a: "5" -> "q"
        b: "5" -> "q"
        c="5" d="5"

    Different only in a + d:
      old line 5, new line 9:
        a: "4" -> "v"
        d: "4" -> "v"
        b="4" c="4"

    Only in the new file:
      line 2: a="1" b="1" c="x" d="x"
      line 4: a="y" b="y" c="2" d="2"
      line 7: a="3" b="3" c="w" d="w"
      and 1 more

    """
  expect migdiff(old_text, new_text, "--max-fields 2")
    == CommandResult { exit_code: 1, stdout: expected }
}

test "a record's copies can be paired in different rounds" with scenarios {
  old_text = """
    id,amount,tax,total
    7,10,1,11
    7,10,1,11
    7,10,1,11
    7,10,1,11
    7,10,1,11
    7,10,1,11
    8,20,2,22

    """
  new_text = """
    id,amount,tax,total
    7,30,3,33
    7,10,2,12
    7,10,1,11
    7,10,1,99
    7,10,2,12
    8,20,2,22

    """
  expected = """
                  old  new
    records         7    6
    matched         2    2
    near matches    4    4
    unexplained     1    0

    field                 near matches  alone
    tax + total                      2      2
    total                            1      1
    amount + tax + total             1      1

    field   differs in
    total            4
    tax              3
    amount           1

    """
  expect migdiff(old_text, new_text, "--max-fields 3 -n 0")
    == CommandResult { exit_code: 1, stdout: expected }
}

test "a near match agrees in some compared field, however many may differ" with scenarios {
  old_text = "run,a,b,c\nrun,d,e,f\n"
  new_text = "run,x,y,z\nrun,d,p,q\n"
  expected = """
                  old  new
    records         2    2
    matched         0    0
    near matches    1    1
    unexplained     1    1

    field  near matches  alone
    3 + 4             1      1

    field  differs in
    3               1
    4               1

    Different only in 3 + 4:
      old line 2, new line 2:
        3: "e" -> "p"
        4: "f" -> "q"
        2="d"

    Only in the old file:
      line 1: 2="a" 3="b" 4="c"

    Only in the new file:
      line 1: 2="x" 3="y" 4="z"

    """
  expect migdiff(old_text, new_text, "--max-fields 8 --no-header --ignore 1")
    == CommandResult { exit_code: 1, stdout: expected }
}

test "a set that got no near match isn't listed, and copies are counted before the colon"
    with scenarios {
  expected = """
                  old  new
    records         2    3
    matched         0    0
    near matches    2    2
    unexplained     0    1

    field  near matches  alone
    b + c             2      2

    field  differs in
    b               2
    c               2

    Different only in b + c:
      old line 3, new line 4 (2 times):
        b: "1" -> "y"
        c: "1" -> "y"
        a="1"

    Only in the new file:
      line 2: a="x" b="x" c="1"

    """
  expect migdiff("a,b,c\n1,1,1\n1,1,1\n", "a,b,c\nx,x,1\n1,y,y\n1,y,y\n", "--max-fields 2")
    == CommandResult { exit_code: 1, stdout: expected }
}

test "the report is the same as ever if no near match differs in several fields" with scenarios {
  (old_text, new_text) = ("a,b,c\n1,1,1\n2,2,2\n", "a,b,c\n1,1,x\n3,3,3\n")
  expect migdiff(old_text, new_text, "--max-fields {each(1, 2, 8)}") == migdiff(old_text, new_text)
}

test "a set that isn't listed brings no warning" with scenarios {
  old_text = "a,b,c\n1,1,1\n"
  new_text = "a,b,c\n1,y,y\nx,x,1\n"
  expected = """
                  old  new
    records         1    2
    matched         0    0
    near matches    1    1
    unexplained     0    1

    field  near matches  alone
    a + b             1      1

    field  differs in
    a               1
    b               1

    """
  expect migdiff(old_text, new_text, "--max-fields 2 -n 0")
    == CommandResult { exit_code: 1, stdout: expected }
}
