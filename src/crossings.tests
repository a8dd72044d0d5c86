// Tests reading results files under `keep first finish`.
import server/scenarios
import ./helpers {
  awards_for, awards_from, complaints, header, keep_first_line, open, printed, read_finishers,
  rejected, with_tool,
}

// The rules test two more columns, so that rows can differ in those.
const local_rules = """
  keep first finish
  category "Local" for everyone where "town" is "Easton" where "club" is "AC" places 1 clock gun
  """

fn file_of(rows: [Str]) -> Text { "{header},club,town\n" + rows.join("\n") }

fn read(rows: [Str]) -> List<Finisher> { read_finishers(file_of(rows), local_rules) }

fn rejections(rows: [Str]) -> List<Text> { complaints(file_of(rows), local_rules) }

// Which row is kept.

test "a runner who is read several times counts once, by their first finish" with scenarios {
  rows = """
    1,Al,M,1990-01-01,1:02:10,1:02:05
    2,Bo,M,1990-01-01,36:00,35:58
    1,Al,M,1990-01-01,35:00,34:55
    2,Bo,M,1990-01-01,36:00,35:58
    3,Cy,M,1990-01-01,37:00,36:50
    1,Al,M,1990-01-01,35:40,35:35
    """
  with_tool(() => {
    expect awards_for(keep_first_line + open, rows) == printed("""
      10K, 2027-05-16: 3 finishers

      Open: 2 places by gun time
        1st  35:00  #1  Al
        2nd  36:00  #2  Bo
      """)
  })
}

test "nothing is borrowed from a dropped row, even for the lists" with scenarios {
  rules = """
    category "Open" for everyone places 1 clock chip
    category "Local" for everyone where "city" is "Easton" places 1 clock gun
    keep first finish
    """
  rows = """
    1,Al,M,1990-01-01,35:20,34:40,Easton
    1,Al,M,1990-01-01,35:05,,
    2,Bo,M,1990-01-01,35:10,34:50,Riverside
    """
  with_tool(() => {
    expect awards_for(rules, rows, ",city") == printed("""
      10K, 2027-05-16: 2 finishers

      Open: 1 place by chip time
        1st  34:50  #2  Bo

      Local: 1 place by gun time
        No eligible finisher is left for 1 place.

      No chip time, which may have cost a prize, with gun times
        35:05  #1  Al  Open

      No finisher has these values, so check their spelling
        "Easton" in "city" (line 3)
      """)
  })
}

test "with no gun, the lowest chip time is kept, and names are compared whole" with scenarios {
  rules = """
    no column gun
    keep first finish
    column name is "First", "Last"
    column chip is "Net"
    category "Women" for women places 3 clock chip
    """
  file = """
    Bib,First,Last,Gender,Born,Net
    7,Ada Mae,Okafor,F,1990-01-01,38:10.5
    8,June,Park,F,1980-01-01,38:10.4
    7,Ada,Mae Okafor,F,1990-01-01,38:10.25
    """
  with_tool(() => {
    expect awards_from(rules, file) == printed("""
      10K, 2027-05-16: 2 finishers

      Women: 3 places by chip time
        1st  38:10.25  #7  Ada Mae Okafor
        2nd  38:10.4   #8  June Park
        No eligible finisher is left for 1 place.
      """)
  })
}

test "of any two of a runner's rows, the earlier is kept in either order, unless they disagree" {
  // These have one gun time, and no two of them say the same.
  tied = [
    "1,Al,,,35:00,34:00,,",
    "1,Al,F,,35:00,35:00,,",
    "1,Al,F,,35:00,,,",
    "1,Al,M,2000-01-01,35:00,,,",
    "1,Al,X,2000-01-01,35:00,,,",
    "1,Al,,2027-01-01,35:00,,,",
    "1,Al,,1990-01-01,35:00,,AC,Easton",
    "1,Al,,,35:00,,AC,Easton",
    "1,Al,,,35:00,,,easton",
    "1,Al,,,35:00,,AC,Massy",
    "1,Al,,,35:00,,AC,",
  ]
  (before, after) = ("1,Al,,,34:59.999,,,", "1,Al,F,2027-01-01,35:00.001,30:00,AC,Easton")
  row = each(tied)
  for other in tied { expect disagree([row, other]) == (other != row) }
  for (earlier, later) in [(before, row), (row, after), (before, after)] {
    for rows in [[earlier, later], [later, earlier]] {
      if differ_in(2, earlier, later) or differ_in(3, earlier, later) {
        expect disagree(rows)
      } else {
        expect read(rows) == read([earlier])
      }
    }
  }

  for same in [before, row, after] { expect read([same, same]) == read([same]) }
}

fn disagree(rows: [Str]) -> Bool { rejections(rows) is [only] and only.contains("disagree") }

fn differ_in(column: Int, a: Str, b: Str) -> Bool {
  (one, other) = (a.split(',').list()[column], b.split(',').list()[column])
  one != "" and other != "" and one != other
}

// Rows that disagree.

test "a runner's rows are compared by gender and age on race day, and a blank agrees with any" {
  rows = ["1,Al,,,36:00,,,", "1,Al,F,1987-05-16,35:00,,,", "1,Al,female,1986-05-17,37:00,,,"]
  expect read(rows) == read([rows[1]])
  (cells, subject) = each(("X,", "gender"), ("F,1987-05-17", "age"), (",2027-01-01", "age"))
  expect rejections([rows[0], rows[1], rows[2], "1,Al,{cells},38:00,,,"])
    == ["5: bib 1 is on line 3 and line 5, which disagree about the {subject}"]
}

test "a father and son with one bib and one name don't become one runner" with scenarios {
  rules = keep_first_line + `category "Men" for men age groups 0-39, 40+ places 1 clock gun`
  rows = """
    1,Al Ray,M,,34:00,
    1,Al Ray,M,2000-01-01,35:00,
    1,Al Ray,M,1960-01-01,45:00,
    2,Bo,M,1960-01-01,50:00,
    """
  with_tool(() => {
    expect awards_for(rules, rows)
      == rejected("results:4: bib 1 is on line 3 and line 4, which disagree about the age")
  })
}

test "rows with the lowest time are told what they differ in, if only by a blank" {
  (row, subject) = each(
    ("1,Al,M,1990-01-01,35:00,,AC,Easton", "the chip time"),
    ("1,Al,,1990-01-01,35:00,35:00,AC,Easton", "the gender"),
    ("1,Al,M,,35:00,35:00,AC,Easton", "the age"),
    ("1,Al,M,1990-01-01,35:00,35:00,,Easton", `"club"`),
  )
  (full, later) = ("1,Al,M,1990-01-01,35:00,35:00,AC,Easton", "1,Al,M,1990-01-01,36:00,,,")
  expected: List<Text> = ["4: bib 1 is on line 3 and line 4, which disagree about {subject}"]
  expect rejections([later, full, row]) == expected and rejections([later, row, full]) == expected

  // An earlier finish leaves the tie with nothing to decide, even if it's below them in the file.
  earlier = "1,Al,,,34:59.999,,,"
  expect read([full, row, earlier]) == read([earlier])
}

test "two mats that give one gun time and two chip times are rejected in either order"
    with scenarios {
  (mat, backup) = ("1,Al,,,35:00,34:40", "1,Al,,,35:00,")
  rows = each("{mat}\n{backup}", "{backup}\n{mat}") + "\n2,Bo,,,35:10,34:50"
  with_tool(() => {
    expect awards_for(keep_first_line + `category "Open" for everyone places 1 clock chip`, rows)
      == rejected("results:3: bib 1 is on line 2 and line 3, which disagree about the chip time")
  })
}

test "tied rows that contradict each other are rejected, whatever else the rules test"
    with scenarios {
  local = `category "Local" for everyone where "city" is "Riverside" places 1 clock gun`
  (unrelated, cells) = each(
    ("", `"city"`),
    (`category "A" for everyone where "club" is "A" places 1 clock gun `, `"club", "city"`),
  )
  rows = """
    1,Al,M,1990-01-01,35:00,34:55,Riverside,A
    1,Al,M,1990-01-01,35:00,34:55,Easton,B
    2,Bo,M,1990-01-01,36:00,35:55,Riverside,C
    """
  with_tool(() => {
    expect awards_for(keep_first_line + unrelated + local, rows, ",city,club")
      == rejected("results:3: bib 1 is on line 2 and line 3, which disagree about {cells}")
  })
}

test "tied rows may differ in spelling, in untested cells, or at a later time" with scenarios {
  rules =
    keep_first_line + `category "Local" for women where "city" is "Riverside" places 2 clock chip`
  rows = """
    1,Ada,,,41:00,40:50,Easton,main
    1,Ada,F,1990-01-01,41:00,40:55,,backup
    1,Ada,F,1990-01-01,35:00,34:55,Riverside,main
    2,Bea,F,1990-01-01,36:00,35:55,Riverside,main
    1,Ada,female,1990-01-01,35:00.0,34:55,RIVERSIDE,backup
    """
  with_tool(() => {
    expect awards_for(rules, rows, ",city,mat") == printed("""
      10K, 2027-05-16: 2 finishers

      Local: 2 places by chip time
        1st  34:55  #1  Ada
        2nd  35:55  #2  Bea
      """)
  })
}

test "rows that disagree are reported among the other mistakes, in the order of their lines" {
  rows = [
    "1,Al,M,,35:00,,,", ",,,,30:00,,,", "1,Al,F,,36:00,,,", "1,Bo,F,,37:00,,,", "1,Al,X,,38:00,,,",
  ]
  expected: List<Text> = [
    "3: the bib is blank",
    "4: bib 1 is on line 2 and line 4, which disagree about the gender",
    "5: bib 1 is also on line 2",
    "6: bib 1 is on line 2 and line 6, which disagree about the gender",
  ]
  expect rejections(rows) == expected
  expect rejections([rows.join("\n"), "2,\"Cy"]) == expected + ["7: a quote isn't closed"]
}

// Rows that are never dropped.

const early = "1,Al Lee,,,35:00,,,"
const late = "1,Al Lee,,,36:00,,,"

test "a bib can't come again with another name, with no finish, or unasked" with scenarios {
  (rules, row) = each(
    (keep_first_line, "1,Bo,M,1990-01-01,36:00,35:55"),
    (keep_first_line, "1,Al,M,1990-01-01,DQ,"),
    ("", "1,Al,M,1990-01-01,41:00,40:55"),
  )
  with_tool(() => {
    expect awards_for(rules + open, "1,Al,M,1990-01-01,35:00,34:55\n{row}")
      == rejected("results:3: bib 1 is also on line 2")
  })
}

test "names have to be exactly the same, and the message cites the bib's first row" {
  name = each("al lee", "Al  Lee", "Al Lee\u{200b}", "")
  expect rejections([late, early, "1,{name},,,37:00,,,"]) == ["4: bib 1 is also on line 2"]
}

test "runners with one name and different bibs both count" {
  expect read([early, "10,Al Lee,,,36:00,,,"]).size == 2
}

test "a row with no finish is never dropped, wherever it is" {
  no_finish = each("1,Al Lee,,,DNF,,,", "1,Al Lee,,,37:00,DQ,,", "1,Al Lee,,,,,,")
  expect rejections([late, early, no_finish]) == ["4: bib 1 is also on line 2"]
  expect rejections([late, no_finish, early]) == ["3: bib 1 is also on line 2"]
  expect rejections([no_finish, early]) == ["3: bib 1 is also on line 2"]
  expect rejections([no_finish, no_finish]) == ["3: bib 1 is also on line 2"]
}

test "a bad row rejects the file, even if it would have been dropped" with scenarios {
  rows = "1,Al,M,1990-01-01,35:00,34:55\n1,Al,M,1990-02-30,41:00,40:55"
  with_tool(() => {
    expect awards_for(keep_first_line + open, rows) == rejected(
      `results:3: the birth date is "1990-02-30", but should be a date such as 1985-03-27`
    )
  })
}

test "a DQ under another heading isn't dropped with its row" {
  expect rejections([early, "1,Al Lee,,,36:00,,DQ,"])
    == [`3: the column "club" says "DQ", so head it "status", or add a "status" column`]
}

test "a bad row's bib only counts as repeated if the names differ" {
  (bad, message) = ("1,Al Lee,Q,,37:00,,,", `2: the gender is "Q", but should be F, M, X or blank`)
  expect rejections([bad, early]) == [message]
  expect rejections([bad, "1,Bo,,,35:00,,,"]) == [message, "3: bib 1 is also on line 2"]
}
