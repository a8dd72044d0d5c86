import time { Date }
import server/scenarios { run_command, write_file }
import ./finishers { age_on }
import ./helpers { awards_for, header, printed, rejected, with_tool }

fn admits(eligibility: Eligibility, gender: Gender?, born: Str) -> Bool {
  race_day = Date.of(2027, 5, 16) else panic("that's a date")
  age = Date.parse(born).map(date => age_on(race_day, date))
  eligibility.admits(Finisher { bib: "1", name: "Ann", gender, age, gun: 1, chip: none })
}

test "women in their forties on race day" {
  forties = Eligibility { gender: :woman, ages: Ages { youngest: 40, oldest: 49 } }
  expect admits(forties, :woman, each("1987-05-16", "1977-05-17"))
  expect not admits(forties, :woman, each("1987-05-17", "1977-05-16"))
  expect not admits(forties, each(:man, :nonbinary), "1980-01-01")
}

test "someone born on February 29 is still in the younger group on February 28" with scenarios {
  rules = """
    race "Test" on 2027-02-28
    category "Women" for women age groups 30-34, 35-39 places 1 clock gun
    """
  rows = "1,Ada,F,1992-02-29,40:00,39:58\n2,Bea,F,1992-02-28,41:00,40:58"
  with_tool(() => {
    write_file("rules", rules)
    write_file("results", "{header}\n{rows}".replace(",", "\t"))
    expect run_command("rules results") == printed("""
      Test, 2027-02-28: 2 finishers

      Women 30-34: 1 place by gun time
        1st  40:00  #1  Ada

      Women 35-39: 1 place by gun time
        1st  41:00  #2  Bea
      """)
  })
}

test "a blank gender or birth date only matters to a category that asks for it" {
  expect admits(Eligibility {}, none, "")
  expect not admits(Eligibility { gender: :man }, none, "1980-01-01")
  expect not admits(Eligibility { ages: Ages { youngest: 0, oldest: none } }, :man, "")
}

test "categories overlap unless their genders or ages keep them apart" {
  forties = Eligibility { gender: :woman, ages: Ages { youngest: 40, oldest: 49 } }
  expect forties.overlaps(
    each(Eligibility {}, Eligibility { ages: Ages { youngest: 49, oldest: none } })
  )
  expect not forties.overlaps(Eligibility { ages: Ages { youngest: 50, oldest: none } })
  expect not forties.overlaps(Eligibility { gender: :man })
}

fn quoted(text: Str) -> Quoted { Quoted { key: text, written: text, line: 1 } }

fn from(cities: [Text], is_negated: Bool = false) -> Eligibility {
  values = cities.map(city => quoted(city))
  Eligibility { conditions: [Condition { column: quoted("city"), values, is_negated }] }
}

test "conditions on one column can keep categories apart" {
  expect not from(["a", "b"]).overlaps(each(from(["c"]), from(["a", "b", "c"], true)))
  expect from(["a", "b"]).overlaps(each(from(["b", "c"]), from(["a"], true)))
  expect not from(["a"], true).overlaps(from(["a"]))
  expect from(["a"], true).overlaps(from(["b"], true))
}

fn both(a: Eligibility, b: Eligibility) -> Eligibility {
  Eligibility { conditions: a.conditions + b.conditions }
}

test "it can take several conditions together to keep categories apart" {
  neither = both(from(["a"], true), from(["b"], true))
  expect not from(["a", "b"]).overlaps(neither) and not neither.overlaps(from(["a", "b"]))
  expect from(["a", "b", "c"]).overlaps(neither)
}

test "a category that contradicts itself overlaps nothing" {
  expect not both(from(["a"]), each(from(["b"]), from(["a"], true))).overlaps(Eligibility {})
}

// What a `where` compares, through the whole command.

test "a category can test other columns, which the file then has to have" with scenarios {
  rules = """
    category "Local" for everyone places 3 clock gun
      where "City" is "Évry" or "Massy"
      where "Division" is not "wheelchair"
    """
  with_tool(() => {
    expect awards_for(rules, "")
      == rejected(`results:1: the first row has no heading for "city", "division"`)
    write_file(
      "results",
      """
        bib,name,gender,born,gun,chip,city,division
        1,Ann,,,25:00,,Massy,Wheelchair
        2,Bea,,,35:00,,Paris,
        3,Cat,,,36:00,, ÉVRY ,
        4,Dee,,,37:00,,Massy,run
        5,Eve,,,38:00,,,
        """,
    )
    expect run_command("rules results") == printed("""
      10K, 2027-05-16: 5 finishers

      Local: 3 places by gun time
        1st  36:00  #3  Cat
        2nd  37:00  #4  Dee
        No eligible finisher is left for 1 place.
      """)
  })
}

test "a man can't win a category that excludes M by being written as male" with scenarios {
  rules = `category "Women+" for everyone where "gender" is not "M" places 1 clock gun`
  with_tool(() => {
    expect awards_for(rules, "1,Bob,male,,30:00,\n2,Ann,F,,35:00,") == printed("""
      10K, 2027-05-16: 2 finishers

      Women+: 1 place by gun time
        1st  35:00  #2  Ann
      """)
  })
}

const spellings: List<(Text, Text)> = [
  ("women", "F w Female WOMAN"),
  ("men", "M male Man"),
  ("nonbinary", "X nb Nonbinary NON-BINARY"),
]

test "a `where` on the gender agrees with `for`, however each file spells it" with scenarios {
  (who, own) = each(spellings)
  rows = spellings.flat_map(((_, words)) => words.words().map(word => "{word},,{word},,30:00,"))
  with_tool(() => {
    by_for = awards_for("category \"A\" for {who} places 20 clock gun", rows.join("\n"))
    for word in own.words() {
      rules = "category \"A\" for everyone where \"Gender\" is \"{word}\" places 20 clock gun"
      expect awards_for(rules, rows.join("\n")) == by_for
    }

    expect by_for.stdout.count("1st") == own.words().count()
  })
}

test "a gender's spellings follow it to its heading, and leave the old one" with scenarios {
  rules = """
    category "A" for everyone where "sex" is "female" places 2 clock gun
    category "B" for everyone where "gender" is "female" places 1 clock gun
    column gender is "Sex"
    """
  rows = "1,Ann,F,,35:00,,W\n2,Bea,female,,36:00,,F"
  with_tool(() => {
    expect awards_for(rules, rows, more_headings: ",Sex") == printed("""
      10K, 2027-05-16: 2 finishers

      A: 2 places by gun time
        1st  35:00  #1  Ann
        2nd  36:00  #2  Bea

      B: 1 place by gun time
        1st  36:00  #2  Bea
      """)
  })
}

test "a `where` may test a column that's otherwise unread, as text" with scenarios {
  (column, clock) = each(("gender", "gun"), ("born", "gun"), ("gun", "chip"), ("chip", "gun"))
  rules = """
    no column {column}
    category "A" for everyone where "{column}" is "F" places 1 clock {clock}
    """
  var al: List<Text> = ["1", "Al", "", "", "35:00", "35:00"]
  var bo: List<Text> = ["2", "Bo", "", "", "36:00", "36:00"]
  position = header.split(',').list().find(column) else panic("that's a standard heading")
  (al[position], bo[position]) = ("female", "f")
  with_tool(() => {
    expect awards_for(rules, "{al.join(",")}\n{bo.join(",")}") == printed("""
      10K, 2027-05-16: 2 finishers

      A: 1 place by {clock} time
        1st  36:00  #2  Bo
      """)
  })
}
