// Tests reading one row of a results file.
import server/scenarios
import ./helpers {
  awards_for, bibs, complaints, full_header, open_by_chip, read_finishers, rejected, with_tool,
}

test "a gender, a birth date and a chip time may be blank" {
  expect read_finishers(full_header + "7,Ann,,,0:01,,")
    == [Finisher { bib: "7", name: "Ann", gender: none, age: none, gun: 1000, chip: none }]
}

test "a gender has several spellings, in any case" {
  (spellings, gender) = each(
    ("F f W w Female WOMAN", Gender.woman),
    ("M m Male MAN", Gender.man),
    ("X x NB Nonbinary NON-BINARY", Gender.nonbinary),
  )
  for spelling in spellings.words() {
    expect read_finishers("{full_header}7,Ann,{spelling},,30:00,,")[0].gender == gender
  }
}

test "a runner can be born on race day, cross the start at the gun, and have any finisher's status" {
  expect bibs("{full_header}7,Ann,F,2027-05-16,30:00,30:00,{each("", "ok", "OK", "Finished")}")
    == ["7"]
}

// Runners who didn't finish.

test "any of the words for no finish will do, in any of three columns" {
  word = each("DNF", "dns", "Dq", "DSQ")
  expect bibs(
    full_header + "7,A,,," + each("{word},30:00,OK", "30:00,{word},OK", "30:00,30:00,{word}")
  ) == []
}

test "runners who didn't finish are left out, and so are empty rows" {
  row = each("1,A,F,,30:00,30:00,DQ", "1,A,F,,dnf,,", "1,A,F,,0:00,0:00,DNS", "1,A,F,,,,", ",,,,,,")
  expect bibs("{full_header}{row}\n2,B,M,,40:00,,OK") == ["2"]
}

// A status under another heading.

const no_status = "bib,name,gender,born,gun,chip,Result,,\n"

test "a runner who is disqualified under another heading doesn't win" with scenarios {
  rows = "1,Al,M,1990-01-01,30:00,30:00,DQ\n2,Bo,M,1990-01-01,35:00,35:00,\n"
  with_tool(() => {
    expect awards_for(open_by_chip, rows, more_headings: ",result") == rejected(
      `results:2: the column "result" says "DQ", so head it "status", or add a "status" column`
    )
  })
}

test "with no status column, a word for no finish is rejected, and its column is named" {
  word = each("DNF", "dns", "Dq", "DSQ")
  (row, column) = each(
    ("7,A,,,30:00,,?,,", `the column "result"`),
    ("7,A,?,,30:00,,,,", `the column "gender"`),
    ("7,A,,?,30:00,,,,", `the column "born"`),
    ("7,A,,,30:00,,,,\" ?\u{200b}\"", "column 9"),
  )
  expect complaints(no_status + row.replace("?", word))
    == ["2: {column} says \"{word}\", so head it \"status\", or add a \"status\" column"]
}

test "DQ may be a bib, a name, part of a cell, or on the row of someone who didn't finish" {
  expect bibs(no_status + "DQ,DQ,,,30:00,,DQ Racing,,\n2,B,,,DNF,,DQ,,\n3,C,,,,,DNS,,") == ["DQ"]
}

test "with a status column, DQ means nothing in another" {
  expect bibs("bib,name,gender,born,gun,chip,team,Status\n7,A,,,30:00,,DQ,") == ["7"]
}
