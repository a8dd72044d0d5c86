// Tests reading a results file through the lines that describe it.
import server/scenarios { run_command, write_file }
import ./finishers { Finisher }
import ./helpers {
  awards_from, complaints, header, printed, race, read_finishers, rejected, with_tool,
}

fn names(file: Str, lines: Str) -> List<Text> {
  read_finishers(file, lines).map(runner => runner.name)
}

test "a timer's file is read with its own headings, names and dates" with scenarios {
  rules = """
    column bib is "Bib #"
    column name is "First Name", "Last Name"
    column gender is "Sex"
    column born is "DOB"
    column gun is "Gun Time"
    column chip is "net time"
    dates month first
    category "Overall" for women places 1 clock gun
    category "Masters" for women aged 40+ places 1 clock chip
    precedence "Overall" over "Masters"
    one award among "Overall", "Masters"
    """
  file = """
    Place,Bib #,Last Name,First Name,Sex,DOB,Gun Time,Net Time
    1,11,Reyes,Marta,F,9/30/1985,36:15,36:13
    2,12,Hale,Tess,F,6/5/1987,37:00,36:50
    3,13,Park,June,F,05-16-1987,38:20,38:11
    4,14,Dunn,Carol,F,1980-07-19,41:02,40:20
    """
  with_tool(() => {
    expect awards_from(rules, file) == printed("""
      10K, 2027-05-16: 4 finishers

      Overall: 1 place by gun time
        1st  36:15  #11  Marta Reyes

      Masters: 1 place by chip time
          -  36:13  #11  Marta Reyes  gives up 1st to keep 1st in Overall (one award, line 12)
        1st  38:11  #13  June Park    passed down: moves up from 2nd
      """)
  })
}

// Headings.

test "each column is read from its own heading, and no longer from the standard one" {
  (column, separator) = (each(0..7), each(",", ";", "\t", "|"))
  (standard, row) = ("{header},status", "7,Ann,F,1985-03-27,38:10,38:05,OK")
  name = standard.split(',').list()[column]
  file = "{standard.replace(name, "THEIR\u{a0} own")},{name}\n{row},DQ".replace(",", separator)
  expect read_finishers(file, "column {name} is \"Their Own\"")
    == read_finishers("{standard}\n{row}")
}

test "a missing heading is named as the rules spell it" {
  expect complaints("bib;name;gender;born;time", `column bib is "Bib #" column gun is "Time"`)
    == [`1: the first row has no heading for "Bib #", "chip"`]
}

test "a heading may have any separator in it, or take two lines" {
  (separator, inner) = (each(",", ";", "\t", "|"), each(",", ";", "\t", "|", "\n"))
  file = "{header}\n7,Ann,,,30:00,".replace(",", separator).replace("name", "\"Last{inner}First\"")
  expect names(file, "column name is \"Last{inner.replace("\n", " ")}First\"") == ["Ann"]
}

test "such a heading doesn't let stray quotes join the headings to a row" {
  (separator, inner) = (each(",", ";", "\t", "|"), each(",", ";", "\t", "|", "\n"))
  joined = """
    {header},"city
    1,Ann",F,,30:00,,Easton
    2,Bea,F,,31:00,,"Easton
    3,Cat",F,,29:00,,Easton
    """
  file = joined.replace(",", separator).replace("name", "\"Last{inner}First\"")
  expect complaints(file, "column name is \"Last{inner.replace("\n", " ")}First\"")
    == ["1: a quote in the headings isn't closed until a line that looks like a runner's row"]
}

// The status.

test "a status under the heading that the rules give is a status" {
  file = "{header},Result,Team\n1,Al,,,30:00,,DQ,\n2,Bo,,,31:00,,,DQ"
  expect names(file, `column status is "Result"`) == ["Bo"]
}

test "a status column that the rules name has to be there" with scenarios {
  rules = """
    category "Open" for everyone places 1 clock gun
    column status is "outcome"
    """
  file = """
    bib,name,gender,born,gun,chip,status
    1,Al,M,1990-01-01,35:00,34:58,
    """
  with_tool(() => {
    expect awards_from(rules, file)
      == rejected(`results:1: the first row has no heading for "outcome"`)
  })
}

test "a column that's merely headed as the status is an ordinary one" with scenarios {
  rules = """
    category "Members" for everyone places 2 clock gun
      where "Status" is "member"
      where "Sex" is "female"
    column status is "Result"
    column gender is "Sex"
    column name is "First", "Middle", "Last"
    no column born
    no column chip
    """
  file = """
    Bib,First,Middle,Last,Sex,Status,Gun,Result
    1,Ada,,Okafor,F,Member,35:00,DQ
    2,Bea,,Lund,W,Member,36:00,
    3,Cat,,Ross,F,Guest,37:00,OK
    4,Dan,,Moss,M,Member,38:00,
    5,Eve,DQ,Ng,F,Member,39:00,
    """
  with_tool(() => {
    expect awards_from(rules, file) == printed("""
      10K, 2027-05-16: 4 finishers

      Members: 2 places by gun time
        1st  36:00  #2  Bea Lund
        2nd  39:00  #5  Eve DQ Ng
      """)
  })
}

test "with no status column, only the bib and the name may be DQ, whatever their headings" {
  lines = `column bib is "Nr" column name is "Runner"`
  expect complaints(
    "{header},Nr,Runner\n,,,,30:00,,DQ,DQ\n,DQ,,,30:00,,2,Bo\nDQ,,,,30:00,,3,Cy",
    lines,
  )
    == [
      `3: the column "name" says "DQ", so head it "status", or add a "status" column`,
      `4: the column "bib" says "DQ", so head it "status", or add a "status" column`,
    ]
}

// A name in several parts.

test "a name's parts are joined in the order written, without the blank ones" {
  file = """
    bib,gender,born,gun,chip,last,first,middle
    1,,,30:00,, Lee , Ann ,Mary  Jo
    2,,,30:00,,Fox,Bo,{each("", " ", "\u{200b}")}
    3,,,30:00,,Ng\u{200d},,
    4,,,30:00,,DNF,DQ,DNS
    5,,,30:00,,,,
    """
  expect names(file, `column name is "First", "Middle", "Last"`)
    == ["Ann Mary  Jo Lee", "Bo Fox", "Ng\u{200d}", "DQ DNS DNF", ""]
}

test "a file needs every part of the name" {
  expect complaints(header, `column name is "Name", "Surname"`)
    == [`1: the first row has no heading for "Surname"`]
}

// Ages and birth dates.

const by_years = `column age is "Years"`

fn aged(cell: Str) -> Text { "bib,name,gender,gun,chip,years\n7,Ann,F,30:00,,{cell}" }

test "an age has up to three digits, and zero is blank" {
  (cell, age) = each(("1", 1), (" 40 ", 40), ("040", 40), ("999", 999))
  expect read_finishers(aged(cell), by_years)[0].age == age
  expect read_finishers(aged(each("", "0", "00", "000")), by_years)[0].age is none
}

test "any other age rejects a finisher's row, and nobody else's" {
  cell = each("1000", "0040", "0000", "-1", "+4", "40.0", "4 0", "40-49", "٤", "1985-03-27")
  expect complaints(aged(cell) + "\n8,Bea,F,DNF,,{cell}", by_years)
    == ["2: the age is \"{cell}\", but should be one to three digits, or blank"]
}

test "a DQ for an age may be a status under the wrong heading" {
  expect complaints(aged("DQ"), by_years)
    == [`2: the age column "years" says "DQ", so head it "status", or add a "status" column`]
}

test "a file's age or its birth date is read, and never both" {
  expect read_finishers("{header},age\n7,Ann,F,?,30:00,,30", `column age is "Age"`)[0].age == 30
  expect read_finishers("{header},age\n7,Ann,F,1985-03-27,30:00,,?")[0].age == 42
  expect read_finishers("{header},age\n7,Ann,F,,30:00,,30")[0].age is none
}

test "a birth date with its year last is checked as any other is" {
  file = "{header}\n1,A,,3/27/85,30:00,\n2,B,,5/17/2027,30:00,\n3,C,,5/16/1926,30:00,"
  expect complaints(file, "dates month first oldest age 100") == [
    `2: the birth date is "3/27/85", but should be a date such as 1985-03-27 or 3/27/1985`,
    "3: the birth date 2027-05-17 is after race day",
    "4: the birth date 1926-05-16 gives an age of 101, above the rules' oldest age, 100",
  ]
}

// Columns that the file doesn't give.

test "a column that the file doesn't give isn't needed, or read if it's there" {
  file = each(
    "bib,name,gun\n7,Ann,0:01",
    "{header}\n7,Ann,?,?,0:01,?",
    "{header},status\n7,Ann,F,1985-03-27,0:01,DNF,",
  )
  expect read_finishers(file, "no column gender no column born no column chip")
    == [Finisher { bib: "7", name: "Ann", gender: none, age: none, gun: 1000, chip: none }]
}

test "with no status column, a DNF in a column that isn't read still keeps a runner from winning" {
  expect complaints("{header}\n7,Ann,,,30:00,DNF", "no column chip")
    == [`2: the column "chip" says "DNF", so head it "status", or add a "status" column`]
}

test "with one clock, a finisher needs its time, and a row with no status or time didn't finish" {
  (clock, other) = each(("gun", "chip"), ("chip", "gun"))
  lines = "no column {other} fastest time 26:00"
  start = "bib,name,gender,born,{clock},{other},status\n1,Al,,,30:00,1:00,\n2,Bo,,,,30:00,\n"
  expect names(start, lines) == ["Al"]
  expect complaints(start + "3,Cy,,,,30:00,OK\n4,Di,,,25:59,,", lines) == [
    "4: the {clock} time is \"\", but should be a time such as 38:10 or 1:02:03.4",
    "5: the {clock} time 25:59 is below the rules' fastest time, 26:00",
  ]
}

// Lines that clash.

test "one heading can't give both times" with scenarios {
  rules = """
    category "Open" for everyone places 1 clock gun
    column gun is "elapsed"
    column chip is "elapsed"
    """
  with_tool(() => {
    write_file("rules", race + rules)
    expect run_command(each("rules", "rules missing"))
      == rejected("rules:4: the heading \"elapsed\" is already used for `gun`")
  })
}

// This takes no notice of the lines' order.
fn has_mistake(rules: [ColumnRule]) -> Bool {
  stated = Map.of(rules, rule => (rule.column, rule.headings))
  var in_use = rules.flat_map(rule => rule.headings)
  for column in [Column.bib, :name, :gender, :gun, :chip, :status] {
    if not stated.has(column) { in_use.push(column.name) }
  }

  if not stated.has(:born) and not stated.has(:age) { in_use.push("born") }
  absent = rules.filter(rule => rule.headings.is_empty()).map(rule => rule.column)
  stated.size < rules.size
    or (stated.has(:age) and stated.has(:born) and not absent.has(:born))
    or Set.of(in_use).size < in_use.size
    or (absent.has(:gun) and absent.has(:chip))
}

test "any three lines, in any order, are refused exactly if they have a mistake" {
  var choices =
    [Column.gender, :born, :gun, :chip].map(column => ColumnRule { column, headings: [], line: 1 })
  for column in [Column.name, :born, :age, :gun, :chip, :status] {
    for heading in ["age", "born", "gun", "chip", "status"] {
      choices.push(ColumnRule { column, headings: [heading], line: 1 })
    }
  }

  for a in choices {
    for b in choices {
      for c in choices {
        if has_mistake([a, b, c]) {
          expect check([a, b, c]) fails _
        } else {
          expect check([a, b, c]) succeeds
        }
      }
    }
  }
}
