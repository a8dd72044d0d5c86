// Tests the command line, the exit codes, and what is printed when a file is rejected.
import server/scenarios { CommandResult, run_command, start_command, write_file }
import ./helpers { awards_for, awards_from, open, open_by_chip, printed, race, rejected, with_tool }

test "a mistake in either file stops all awards" with scenarios {
  with_tool(() => {
    expect awards_for("category", "") == rejected(
      "rules:2: expected a category's name in double quotes, but found the end of the file"
    )
    expect awards_for(open, "1,Ann,,,40:00,\n1,Bea,,,41:00,\n,Cal,,,42:00,")
      == rejected("results:3: bib 1 is also on line 2\nresults:4: the bib is blank")
  })
}

test "rules can be checked before there are any results" with scenarios {
  women = `category "Women" for women age groups 0-39, 40+ places 1 clock chip `
  with_tool(() => {
    write_file("rules", race + women + open + `precedence "Open" over "Women"`)
    expect run_command("rules") == printed("""
      10K, 2027-05-16: the rules are valid

      Categories, in the order that they're decided
        Open: 2 places by gun time
        Women 0-39: 1 place by chip time
        Women 40+: 1 place by chip time
      """)
  })
}

test "a circle is named before the results are even read" with scenarios {
  with_tool(() => {
    write_file(
      "rules",
      race + open + open.replace("Open", "B") + `precedence "Open" over "B" over "Open"`,
    )
    expect run_command("rules missing") == rejected(
      `rules:4: precedence goes in a circle: "Open" over "B" (line 4), "B" over "Open" (line 4)`
    )
  })
}

test "a missing file or argument exits with 2" with scenarios {
  with_tool(() => {
    expect run_command("x y")
      == CommandResult { exit_code: 2, stderr: "awards: \"x\": no such file or folder\n" }
    expect run_command("").exit_code == 2
    expect run_command("--help").stdout.contains("usage")
  })
}

test "a reader that goes away ends the tool with 141" with scenarios {
  with_tool(() => {
    _ = awards_for(open, "")
    process = start_command("rules results")
    process.close_output()
    expect process.wait_for_exit(1m) == 141
  })
}

// Changes one byte of a file, or cuts the file off there.
fn damage(intact: [u8], position: u16, new_byte: u8?) -> List<u8> {
  var bytes = copy intact
  index = Int(position) % bytes.size
  if new_byte is some(byte) { bytes[index] = byte } else { bytes.truncate(index) }
  bytes
}

const example_rules: [u8] = embed "../example/riverside.rules"
const example_results: [u8] = embed "../example/riverside.csv"

test "a damaged file gets a report or a message, and never both" (
  is_in_rules: Bool,
  position: u16,
  new_byte: u8?,
) with scenarios {
  with_tool(() => {
    write_file("rules", example_rules)
    write_file("results", example_results)
    (name, intact) = if is_in_rules {
      ("rules", example_rules)
    } else {
      ("results", example_results)
    }

    damaged = damage(intact, position, new_byte)
    write_file(name, damaged)

    run = run_command("rules results")
    if damaged.utf8() is none { expect run.exit_code == 2 } else { expect run.exit_code is 0 | 1 }
    expect run.stdout.is_empty() == (run.exit_code != 0)
    expect run.stderr.is_empty() == (run.exit_code == 0)
  })
}

test "a runner who is disqualified under another heading doesn't win" with scenarios {
  rows = "1,Al,M,1990-01-01,30:00,30:00,DQ\n2,Bo,M,1990-01-01,35:00,35:00,\n"
  with_tool(() => {
    expect awards_for(open_by_chip, rows, more_headings: ",result") == rejected(
      `results:2: the column "result" says "DQ", so head it "status", or add a "status" column`
    )
  })
}

test "a stray quote in the headings doesn't leave a race with no finishers" with scenarios {
  row = "1,Al\",M,1990-01-01,35:05,35:00,\"a, b\"\n"
  with_tool(() => {
    expect awards_for(open_by_chip, row, more_headings: ",\"note") == rejected(
      "results:1: the headings take several lines and no row follows, so look for a stray quote"
    )
  })
}

const keep_first = "keep first finish\n"

test "a runner who is read several times counts once, by their first finish" with scenarios {
  rows = """
    1,Al,M,1990-01-01,1:02:10,1:02:05
    2,Bo,M,1990-01-01,36:00,35:58
    1,Al,M,1990-01-01,35:00,34:55
    2,Bo,M,1990-01-01,36:00,35:58
    3,Cy,M,1990-01-01,37:00,36:50
    1,Al,M,1990-01-01,35:40,35:35
    """
  with_tool(() => {
    expect awards_for(keep_first + open, rows) == printed("""
      10K, 2027-05-16: 3 finishers

      Open: 2 places by gun time
        1st  35:00  #1  Al
        2nd  36:00  #2  Bo
      """)
  })
}

test "nothing is borrowed from a dropped row, even for the lists" with scenarios {
  rules = """
    category "Open" for everyone places 1 clock chip
    category "Local" for everyone where "city" is "Easton" places 1 clock gun
    keep first finish
    """
  rows = """
    1,Al,M,1990-01-01,35:20,34:40,Easton
    1,Al,M,1990-01-01,35:05,,
    2,Bo,M,1990-01-01,35:10,34:50,Riverside
    """
  with_tool(() => {
    expect awards_for(rules, rows, ",city") == printed("""
      10K, 2027-05-16: 2 finishers

      Open: 1 place by chip time
        1st  34:50  #2  Bo

      Local: 1 place by gun time
        No eligible finisher is left for 1 place.

      No chip time, which may have cost a prize, with gun times
        35:05  #1  Al  Open

      No finisher has these values, so check their spelling
        "Easton" in "city" (line 3)
      """)
  })
}

test "with no gun, the lowest chip time is kept, and names are compared whole" with scenarios {
  rules = """
    no column gun
    keep first finish
    column name is "First", "Last"
    column chip is "Net"
    category "Women" for women places 3 clock chip
    """
  file = """
    Bib,First,Last,Gender,Born,Net
    7,Ada Mae,Okafor,F,1990-01-01,38:10.5
    8,June,Park,F,1980-01-01,38:10.4
    7,Ada,Mae Okafor,F,1990-01-01,38:10.25
    """
  with_tool(() => {
    expect awards_from(rules, file) == printed("""
      10K, 2027-05-16: 2 finishers

      Women: 3 places by chip time
        1st  38:10.25  #7  Ada Mae Okafor
        2nd  38:10.4   #8  June Park
        No eligible finisher is left for 1 place.
      """)
  })
}

test "a bib can't come again with another name, with no finish, or unasked" with scenarios {
  (rules, row) = each(
    (keep_first, "1,Bo,M,1990-01-01,36:00,35:55"),
    (keep_first, "1,Al,M,1990-01-01,DQ,"),
    ("", "1,Al,M,1990-01-01,41:00,40:55"),
  )
  with_tool(() => {
    expect awards_for(rules + open, "1,Al,M,1990-01-01,35:00,34:55\n{row}")
      == rejected("results:3: bib 1 is also on line 2")
  })
}

test "a bad row rejects the file, even if it would have been dropped" with scenarios {
  rows = "1,Al,M,1990-01-01,35:00,34:55\n1,Al,M,1990-02-30,41:00,40:55"
  with_tool(() => {
    expect awards_for(keep_first + open, rows) == rejected(
      `results:3: the birth date is "1990-02-30", but should be a date such as 1985-03-27`
    )
  })
}

test "`keep first finish` can't be given twice" with scenarios {
  with_tool(() => {
    write_file("rules", race + keep_first + open + keep_first)
    expect run_command("rules") == rejected("rules:4: the rules already have `keep first finish`")
  })
}

test "two mats that give one gun time and two chip times are rejected in either order"
    with scenarios {
  (mat, backup) = ("1,Al,,,35:00,34:40", "1,Al,,,35:00,")
  rows = each("{mat}\n{backup}", "{backup}\n{mat}") + "\n2,Bo,,,35:10,34:50"
  with_tool(() => {
    expect awards_for(keep_first + `category "Open" for everyone places 1 clock chip`, rows)
      == rejected("results:3: bib 1 is on line 2 and line 3, which disagree about the chip time")
  })
}

test "a father and son with one bib and one name don't become one runner" with scenarios {
  rules = keep_first + `category "Men" for men age groups 0-39, 40+ places 1 clock gun`
  rows = """
    1,Al Ray,M,,34:00,
    1,Al Ray,M,2000-01-01,35:00,
    1,Al Ray,M,1960-01-01,45:00,
    2,Bo,M,1960-01-01,50:00,
    """
  with_tool(() => {
    expect awards_for(rules, rows)
      == rejected("results:4: bib 1 is on line 3 and line 4, which disagree about the age")
  })
}

test "tied rows that contradict each other are rejected, whatever else the rules test"
    with scenarios {
  local = `category "Local" for everyone where "city" is "Riverside" places 1 clock gun`
  (unrelated, cells) = each(
    ("", `"city"`),
    (`category "A" for everyone where "club" is "A" places 1 clock gun `, `"club", "city"`),
  )
  rows = """
    1,Al,M,1990-01-01,35:00,34:55,Riverside,A
    1,Al,M,1990-01-01,35:00,34:55,Easton,B
    2,Bo,M,1990-01-01,36:00,35:55,Riverside,C
    """
  with_tool(() => {
    expect awards_for(keep_first + unrelated + local, rows, ",city,club")
      == rejected("results:3: bib 1 is on line 2 and line 3, which disagree about {cells}")
  })
}

test "tied rows may differ in spelling, in untested cells, or at a later time" with scenarios {
  rules = keep_first + `category "Local" for women where "city" is "Riverside" places 2 clock chip`
  rows = """
    1,Ada,,,41:00,40:50,Easton,main
    1,Ada,F,1990-01-01,41:00,40:55,,backup
    1,Ada,F,1990-01-01,35:00,34:55,Riverside,main
    2,Bea,F,1990-01-01,36:00,35:55,Riverside,main
    1,Ada,female,1990-01-01,35:00.0,34:55,RIVERSIDE,backup
    """
  with_tool(() => {
    expect awards_for(rules, rows, ",city,mat") == printed("""
      10K, 2027-05-16: 2 finishers

      Local: 2 places by chip time
        1st  34:55  #1  Ada
        2nd  35:55  #2  Bea
      """)
  })
}

test "a bib that's written two ways can't win twice, or in spite of a DQ" with scenarios {
  (rules, first, bib, times) = each(
    (keep_first, "7", "007", "35:20,35:15"),
    ("", "7", "007", "35:20,35:15"),
    ("", "A7", "a7", "DQ,"),
  )
  rows = """
    {first},Al,M,1990-01-01,35:00,34:55
    2,Bo,M,1990-01-01,36:00,35:55
    {bib},Al,M,1990-01-01,{times}
    """
  with_tool(() => {
    expect awards_for(rules + open, rows) == rejected(
      "results:4: bib {bib} is also on line 2, but for case, invisible characters or leading zeros"
    )
  })
}
