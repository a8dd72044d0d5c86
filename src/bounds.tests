// Tests the limits on times and ages.
import server/scenarios
import ./helpers {
  awards_for, awards_from, complaints, full_header, open, open_by_chip, printed, rejected,
  with_tool,
}

test "each row beyond the bounds is reported, even by a thousandth of a second or a day" {
  rows = """
    1,A,,,25:59.999,,
    2,A,,,26:00,25:59.999,
    3,A,,1926-05-16,26:00,,
    4,A,,1926-05-17,26:00,0:26:00.0,
    5,A,,1900-01-01,1:02,DNF,
    6,A,,1900-01-01,,,
    """
  expect complaints(full_header + rows) == []
  expect complaints(full_header + rows, "fastest time 26:00 oldest age 100") == [
    "2: the gun time 25:59.999 is below the rules' fastest time, 26:00",
    "3: the chip time 25:59.999 is below the rules' fastest time, 26:00",
    "4: the birth date 1926-05-16 gives an age of 101, above the rules' oldest age, 100",
  ]
}

test "the limits themselves pass, as do blank cells and those who didn't finish" with scenarios {
  rules = "oldest age 100\n{open_by_chip}fastest time 26:00\n"
  rows = """
    1,Al,M,1926-05-17,26:00,26:00,,DQ
    2,Bo,M,1900-01-01,1:02,1:02,DQ,
    3,Cy,M,,35:00,34:50,OK,
    """
  with_tool(() => {
    expect awards_for(rules, rows, more_headings: ",status,team") == printed("""
      10K, 2027-05-16: 2 finishers

      Open: 1 place by chip time
        1st  26:00  #1  Al
      """)
  })
}

// The fastest time.

test "an hour and two minutes that's written as 1:02 doesn't win" with scenarios {
  rows = "1,Al,M,1990-01-01,1:02:10,1:02\n2,Bo,M,1990-01-01,35:00,35:00\n"
  with_tool(() => {
    expect awards_for("fastest time 26:00\n" + open_by_chip, rows)
      == rejected("results:2: the chip time 1:02 is below the rules' fastest time, 26:00")
  })
}

test "a gun time that's too fast is blamed, and not the chip time that's longer than it" {
  expect complaints(full_header + "1,A,,,1:02,1:01:50,", "fastest time 26:00")
    == ["2: the gun time 1:02 is below the rules' fastest time, 26:00"]
}

// The slowest time.

test "a finisher's time on either clock has to be under 24 hours, or within the slowest time" {
  rows = """
    1,A,,,23:59:59.999,23:59:59.999,
    2,A,,,1440:00,,
    3,A,,,35:42,35:40:00,
    4,A,,,35:42:00,,DQ
    """
  expect complaints(full_header + rows) == [
    "3: the gun time 1440:00 is 24 hours or more, and the rules give no `slowest time`",
    "4: the chip time 35:40:00 is 24 hours or more, and the rules give no `slowest time`",
  ]
  expect complaints(full_header + rows, "slowest time 23:59:59.998") == [
    "2: the gun time 23:59:59.999 is above the rules' slowest time, 23:59:59.998",
    "3: the gun time 1440:00 is above the rules' slowest time, 23:59:59.998",
    "4: the chip time 35:40:00 is above the rules' slowest time, 23:59:59.998",
  ]
}

test "minutes that a spreadsheet saved as hours don't lose to a slower runner" with scenarios {
  rows = "1,Al,M,1990-01-01,35:42:00,\n2,Bo,M,1990-01-01,1:02:10,1:02:05"
  with_tool(() => {
    expect awards_for(open, rows) == rejected(
      "results:2: the gun time 35:42:00 is 24 hours or more, and the rules give no `slowest time`"
    )
  })
}

test "a slowest time replaces the limit of 24 hours, and passes itself" with scenarios {
  rules = "category \"Open\" for everyone places 4 clock gun\nslowest time 30:00:00"
  rows = """
    007,Al,M,1990-01-01,30:00:00,30:00:00,
    70,Bo,M,1990-01-01,24:00:00,23:59:58,
    A7,Cy,M,1990-01-01,25:00:00,,
    A07,Di,F,1990-01-01,26:00:00,,
    8,Ed,M,1990-01-01,35:42:00,,DQ
    """
  with_tool(() => {
    expect awards_for(rules, rows, ",status") == printed("""
      10K, 2027-05-16: 4 finishers

      Open: 4 places by gun time
        1st  24:00:00  #70   Bo
        2nd  25:00:00  #A7   Cy
        3rd  26:00:00  #A07  Di
        4th  30:00:00  #007  Al
      """)
  })
}

test "a slowest time below the fastest stops all awards, at the later line" with scenarios {
  rules = "slowest time 20:00\n{open}fastest time 26:00"
  with_tool(() => {
    expect awards_for(rules, "1,Al,M,1980-01-01,35:00,34:58")
      == rejected("rules:4: the slowest time, 20:00, is below the fastest time, 26:00")
  })
}

// The oldest age.

test "a runner who is older than the oldest age doesn't compete" with scenarios {
  rows = "1,Al,M,1926-05-16,50:00,50:00\n2,Bo,M,1990-01-01,35:00,35:00\n"
  with_tool(() => {
    expect awards_for(open_by_chip + "oldest age 100\n", rows) == rejected(
      "results:2: the birth date 1926-05-16 gives an age of 101, above the rules' oldest age, 100"
    )
  })
}

test "the oldest age applies to a column of ages" with scenarios {
  rules = """
    category "Open" for everyone places 1 clock gun
    column age is "Age"
    oldest age 100
    """
  file = """
    bib,name,gender,Age,gun,chip
    1,Al,M,100,35:00,34:58
    2,Bo,M,127,36:00,35:58
    """
  with_tool(() => {
    expect awards_from(rules, file)
      == rejected("results:3: the age 127 is above the rules' oldest age, 100")
  })
}
