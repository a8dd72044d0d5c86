// These tests read results files under `keep first finish`.
import ./helpers { complaints, header, read_finishers }

// The rules test two more columns, so that rows can differ in those.
const local_rules = """
  keep first finish
  category "Local" for everyone where "town" is "Easton" where "club" is "AC" places 1 clock gun
  """

fn file_of(rows: [Str]) -> Text { "{header},club,town\n" + rows.join("\n") }

fn read(rows: [Str]) -> List<Finisher> { read_finishers(file_of(rows), local_rules) }

fn rejections(rows: [Str]) -> List<Text> { complaints(file_of(rows), local_rules) }

test "of any two of a runner's rows, the first to finish is kept in either order, unless they disagree" {
  by_time = [
    "1,Al,,,34:59.999,,,",
    "1,Al,,,35:00,34:00,,",
    "1,Al,F,,35:00,35:00,,",
    "1,Al,F,,35:00,,,",
    "1,Al,M,2000-01-01,35:00,,,",
    "1,Al,X,2000-01-01,35:00,,,",
    "1,Al,,2027-01-01,35:00,,,",
    "1,Al,,1990-01-01,35:00,,AC,Easton",
    "1,Al,,,35:00,,AC,Easton",
    "1,Al,,,35:00,,,easton",
    "1,Al,,,35:00,,AC,Massy",
    "1,Al,,,35:00,,AC,",
    "1,Al,F,2027-01-01,35:00.001,30:00,AC,Easton",
  ]
  for i, kept in by_time {
    for dropped in by_time[i..] {
      is_tied = kept != dropped and kept.contains(",35:00,") and dropped.contains(",35:00,")
      for rows in [[kept, dropped], [dropped, kept]] {
        if is_tied or differ_in(2, kept, dropped) or differ_in(3, kept, dropped) {
          expect rejections(rows) is [only] and only.contains("disagree")
        } else {
          expect read(rows) == read([kept])
        }
      }
    }
  }
}

fn differ_in(column: Int, a: Str, b: Str) -> Bool {
  (one, other) = (a.split(',').list()[column], b.split(',').list()[column])
  one != "" and other != "" and one != other
}

test "a runner's rows are compared by gender and age on race day, and a blank agrees with any" {
  rows = ["1,Al,,,36:00,,,", "1,Al,F,1987-05-16,35:00,,,", "1,Al,female,1986-05-17,37:00,,,"]
  expect read(rows) == read([rows[1]])
  (cells, subject) = each(("X,", "gender"), ("F,1987-05-17", "age"), (",2027-01-01", "age"))
  expect rejections([rows[0], rows[1], rows[2], "1,Al,{cells},38:00,,,"])
    == ["5: bib 1 is on line 3 and line 5, which disagree about the {subject}"]
}

test "rows with the lowest time are told what they differ in, if only by a blank" {
  (row, subject) = each(
    ("1,Al,M,1990-01-01,35:00,,AC,Easton", "the chip time"),
    ("1,Al,,1990-01-01,35:00,35:00,AC,Easton", "the gender"),
    ("1,Al,M,,35:00,35:00,AC,Easton", "the age"),
    ("1,Al,M,1990-01-01,35:00,35:00,,Easton", `"club"`),
  )
  (full, later) = ("1,Al,M,1990-01-01,35:00,35:00,AC,Easton", "1,Al,M,1990-01-01,36:00,,,")
  expected: List<Text> = ["4: bib 1 is on line 3 and line 4, which disagree about {subject}"]
  expect rejections([later, full, row]) == expected and rejections([later, row, full]) == expected

  // An earlier finish leaves the tie with nothing to decide, even if it's below them in the file.
  earlier = "1,Al,,,34:59.999,,,"
  expect read([full, row, earlier]) == read([earlier])
}

test "rows that disagree are reported among the other mistakes, in the order of their lines" {
  rows = [
    "1,Al,M,,35:00,,,", ",,,,30:00,,,", "1,Al,F,,36:00,,,", "1,Bo,F,,37:00,,,", "1,Al,X,,38:00,,,",
  ]
  expected: List<Text> = [
    "3: the bib is blank",
    "4: bib 1 is on line 2 and line 4, which disagree about the gender",
    "5: bib 1 is also on line 2",
    "6: bib 1 is on line 2 and line 6, which disagree about the gender",
  ]
  expect rejections(rows) == expected
  expect rejections([rows.join("\n"), "2,\"Cy"]) == expected + ["7: a quote isn't closed"]
}

const early = "1,Al Lee,,,35:00,,,"
const late = "1,Al Lee,,,36:00,,,"

test "names have to be exactly the same, and the message cites the bib's first row" {
  name = each("al lee", "Al  Lee", "Al Lee\u{200b}", "")
  expect rejections([late, early, "1,{name},,,37:00,,,"]) == ["4: bib 1 is also on line 2"]
}

test "runners with one name and different bibs both count" {
  expect read([early, "10,Al Lee,,,36:00,,,"]).size == 2
}

test "a row with no finish is never dropped, wherever it is" {
  no_finish = each("1,Al Lee,,,DNF,,,", "1,Al Lee,,,37:00,DQ,,", "1,Al Lee,,,,,,")
  expect rejections([late, early, no_finish]) == ["4: bib 1 is also on line 2"]
  expect rejections([late, no_finish, early]) == ["3: bib 1 is also on line 2"]
  expect rejections([no_finish, early]) == ["3: bib 1 is also on line 2"]
  expect rejections([no_finish, no_finish]) == ["3: bib 1 is also on line 2"]
}

test "a DQ under another heading isn't dropped with its row" {
  expect rejections([early, "1,Al Lee,,,36:00,,DQ,"])
    == [`3: the column "club" says "DQ", so head it "status", or add a "status" column`]
}

test "a bad row's bib only counts as repeated if the names differ" {
  (bad, message) = ("1,Al Lee,Q,,37:00,,,", `2: the gender is "Q", but should be F, M, X or blank`)
  expect rejections([bad, early]) == [message]
  expect rejections([bad, "1,Bo,,,35:00,,,"]) == [message, "3: bib 1 is also on line 2"]
}
