// Tests how the command lays out a category, and explains its prizes.
import server/scenarios
import ./helpers { awards_for, open, printed, with_tool }

test "each category is won on its own clock, by those who are eligible" with scenarios {
  rules = open + `category "Forties" for women aged 40-49 places 3 clock chip`
  rows = """
    1,Ann,F,1987-05-16,40:00,39:58.5
    2,Bea,F,1980-01-01,41:00,39:00
    3,Cal,M,1980-01-01,35:00,35:00
    4,Dee,F,1987-05-17,42:00,38:00
    5,Eve,F,1980-01-01,DNF,
    """
  with_tool(() => {
    expect awards_for(rules, rows) == printed("""
      10K, 2027-05-16: 4 finishers

      Open: 2 places by gun time
        1st  35:00  #3  Cal
        2nd  40:00  #1  Ann

      Forties: 3 places by chip time
        1st  39:00    #2  Bea
        2nd  39:58.5  #1  Ann
        No eligible finisher is left for 1 place.
      """)
  })
}

test "a tie for the last place takes an extra prize" with scenarios {
  with_tool(() => {
    expect awards_for(open, "10,Ann,,,40:00,\n9,Bea,,,40:00,\n3,Cal,,,35:00,") == printed("""
      10K, 2027-05-16: 3 finishers

      Open: 2 places by gun time
        1st  35:00  #3   Cal
        2nd  40:00  #9   Bea
        2nd  40:00  #10  Ann
        The tie takes 1 extra prize.
      """)
  })
}

test "a passed-down prize is explained on both runners' lines" with scenarios {
  rules = """
    category "Masters" for everyone aged 40+ places 2 clock gun
    {open}precedence "Open" over "Masters"
    one award among "Open", "Masters"
    """
  rows = """
    1,Ann,F,2000-01-01,35:00,
    2,Bea,F,1980-01-01,36:00,
    3,Cat,F,1980-01-01,37:00,
    4,Dee,F,1980-01-01,38:00,
    5,Eve,F,1980-01-01,39:00,
    """
  with_tool(() => {
    expect awards_for(rules, rows) == printed("""
      10K, 2027-05-16: 5 finishers

      Masters: 2 places by gun time
          -  36:00  #2  Bea  gives up 1st to keep 2nd in Open (one award, line 5)
        1st  37:00  #3  Cat  passed down: moves up from 2nd
        2nd  38:00  #4  Dee  passed down: moves up from 3rd

      Open: 2 places by gun time
        1st  35:00  #1  Ann
        2nd  36:00  #2  Bea
      """)
  })
}

test "a prize passes down from a runner who tied, to two who tie" with scenarios {
  rules = """
    category "Overall" for everyone places 1 clock gun
    category "Masters" for everyone aged 40+ places 1 clock chip
    precedence "Overall" over "Masters"
    one award among "Overall", "Masters"
    """
  rows = """
    10,Al,M,1980-01-01,35:00,34:58
    9,Bo,M,1990-01-01,35:00,34:59
    4,Di,F,1980-01-01,36:05,35:50
    3,Cy,M,1980-01-01,36:00,35:50
    5,Ed,M,1980-01-01,37:00,36:50
    """
  with_tool(() => {
    expect awards_for(rules, rows) == printed("""
      10K, 2027-05-16: 5 finishers

      Overall: 1 place by gun time
        1st  35:00  #9   Bo
        1st  35:00  #10  Al
        The tie takes 1 extra prize.

      Masters: 1 place by chip time
          -  34:58  #10  Al  gives up 1st to keep 1st in Overall (one award, line 5)
        1st  35:50  #3   Cy  passed down: moves up from 2nd
        1st  35:50  #4   Di  passed down: moves up from 2nd
        The tie takes 1 extra prize.
      """)
  })
}

test "a broken tie and a missing chip time are pointed out" with scenarios {
  rules = `category "Open" for everyone places 2 clock chip break ties by gun`
  with_tool(() => {
    expect awards_for(rules, "1,Ann,,,40:09,40:00\n2,Bea,,,40:05,40:00\n3,Cal,,,35:00,")
      == printed("""
        10K, 2027-05-16: 3 finishers

        Open: 2 places by chip time, ties broken by gun time
          1st  35:00  #3  Cal  no chip time, so timed from the gun
          2nd  40:00  #2  Bea  tie broken by gun time 40:05
        """)
  })
}

test "text from the files can't drive the terminal or forge a line" with scenarios {
  with_tool(() => {
    shown = awards_for(open.replace("Open", "\u{1b}[2J"), "1,\"A\u{1b}[2J\n1st\",,,40:00,").stdout
    expect shown.lines().size == 5 and not shown.has('\u{1b}')
    expect awards_for(open, "1,A,\"a\nb\",,40:00,").stderr.lines().size == 1
  })
}
