// Tests the list of finishers whom a missing chip time may have cost a prize.
import server/scenarios
import ./helpers { awards_for, open_by_chip, printed, with_tool }

test "finishers whom a missing chip time may have cost a prize are listed" with scenarios {
  rules = open_by_chip + """
    category "Men" for men age groups 30-39, 40-49 places 1 clock chip
    category "Veteran" for men aged 45+ places 1 clock gun
    precedence "Veteran" over "Open" over "Men"
    one award among "Veteran", "Open", "Men"
    """
  rows = """
    1,Al,M,1990-01-01,35:05,
    2,Bo,M,1990-01-01,35:30,35:00
    3,Cy,M,1990-01-01,35:40,35:02
    4,Ed,M,1980-01-01,44:00,
    5,Hu,M,1985-01-01,41:00,40:50
    16,Dina,F,1990-01-01,35:01,
    """
  with_tool(() => {
    expect awards_for(rules, rows) == printed("""
      10K, 2027-05-16: 6 finishers

      Open: 1 place by chip time
        1st  35:00  #2  Bo

      Men 30-39: 1 place by chip time
          -  35:00  #2  Bo  gives up 1st to keep 1st in Open (one award, line 6)
        1st  35:02  #3  Cy  passed down: moves up from 2nd

      Men 40-49: 1 place by chip time
        1st  40:50  #5  Hu

      Veteran: 1 place by gun time
        1st  44:00  #4  Ed

      No chip time, which may have cost a prize, with gun times
        35:01  #16  Dina  Open
        35:05  #1   Al    Open, Men 30-39
      """)
  })
}

test "a tie that's lost for want of a chip time is listed, between the other lists" with scenarios {
  rules =
    `category "Men" for men where "division" is not "elite" places 1 clock gun break ties by chip`
  rows = """
    1,Al,M,1990-01-01,35:00,,
    2,Bo,M,1990-01-01,35:00,34:58,
    3,Cy,M,1990-01-01,35:01,,
    4,Ed,,1990-01-01,36:00,,
    """
  with_tool(() => {
    expect awards_for(rules, rows, more_headings: ",division") == printed("""
      10K, 2027-05-16: 4 finishers

      Men: 1 place by gun time, ties broken by chip time
        1st  35:00  #2  Bo  tie broken by chip time 34:58

      Left out of some categories by a blank cell, with gun times
        36:00  #4  Ed  no gender

      No chip time, which may have cost a prize, with gun times
        35:00  #1  Al  Men

      No finisher has these values, so check their spelling
        "elite" in "division" (line 2)
      """)
  })
}

test "a lesser prize doesn't keep a runner with no chip time off the list" with scenarios {
  rules = open_by_chip + """
    category "Men" for men places 1 clock chip
    precedence "Open" over "Men"
    one award among "Open", "Men"
    """
  with_tool(() => {
    expect awards_for(rules, "1,Al,M,,35:05,\n2,Bo,M,,35:30,35:00") == printed("""
      10K, 2027-05-16: 2 finishers

      Open: 1 place by chip time
        1st  35:00  #2  Bo

      Men: 1 place by chip time
          -  35:00  #2  Bo  gives up 1st to keep 1st in Open (one award, line 5)
        1st  35:05  #1  Al  passed down: moves up from 2nd; no chip time, so timed from the gun

      No chip time, which may have cost a prize, with gun times
        35:05  #1  Al  Open
      """)
  })
}
