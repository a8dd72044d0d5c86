// Tests the list of finishers whom a blank cell left out.
import server/scenarios
import ./helpers { awards_for, awards_from, printed, with_tool }

test "finishers whom a blank cell may have cost a prize are listed" with scenarios {
  rules = `category "Forties" for women aged 40-49 places 1 clock gun`
  rows = """
    1,Ann,F,,35:00,
    2,Bob,M,,34:00,
    3,Cam,,1980-01-01,33:00,
    4,Dee,,2000-01-01,32:00,
    5,Eli,,,31:00,
    6,Fay,F,1980-01-01,40:00,
    """
  with_tool(() => {
    expect awards_for(rules, rows) == printed("""
      10K, 2027-05-16: 6 finishers

      Forties: 1 place by gun time
        1st  40:00  #6  Fay

      Left out of some categories by a blank cell, with gun times
        31:00  #5  Eli  no gender or birth date
        33:00  #3  Cam  no gender
        35:00  #1  Ann  no birth date
      """)
  })
}

test "a blank age is listed as an age" with scenarios {
  rules = `category "Masters" for men aged 40+ places 1 clock gun column age is "Age"`
  with_tool(() => {
    shown = awards_for(rules, "1,Al,M,,35:00,,0\n2,Bo,,,36:00,,", more_headings: ",age").stdout
    expect shown.ends_with(
      "gun times\n  35:00  #1  Al  no age\n  36:00  #2  Bo  no gender or age\n"
    )
  })
}

test "a gender that the file doesn't give isn't listed as blank" with scenarios {
  rules = """
    column bib is "Nr"
    column name is "Teilnehmer"
    column born is "Geboren"
    column gun is "Brutto"
    column chip is "Netto"
    no column gender
    dates day first
    category "Masters" for everyone aged 40+ places 1 clock gun
    """
  file = """
    Nr;Teilnehmer;Geboren;Brutto;Netto
    1;Al;05.06.1987;35:00;34:58
    2;Bo;6.5.1987;36:00;35:58
    3;Cy;;34:00;33:58
    """
  with_tool(() => {
    expect awards_from(rules, file) == printed("""
      10K, 2027-05-16: 3 finishers

      Masters: 1 place by gun time
        1st  36:00  #2  Bo

      Left out of some categories by a blank cell, with gun times
        34:00  #3  Cy  no birth date
      """)
  })
}

test "a birth date that the file doesn't give isn't listed as blank" with scenarios {
  rules = `category "Men" for men places 1 clock gun no column born`
  with_tool(() => {
    expect awards_for(rules, "1,Al,,,35:00,").stdout.ends_with("  35:00  #1  Al  no gender\n")
  })
}

test "with no gun, those whom a blank cell left out are listed by chip time" with scenarios {
  rules = """
    category "Men" for men age groups 0-19, 20+ places 1 clock chip
    column age is "Age"
    column chip is "Time"
    no column gun
    """
  file = """
    Bib,Name,Gender,Age,Time
    1,Al,M,0,31:00
    2,Bo,M,19,33:00
    3,Cy,M,20,32:00
    4,Di,,,30:00
    5,Ed,M,18,
    """
  with_tool(() => {
    expect awards_from(rules, file) == printed("""
      10K, 2027-05-16: 4 finishers

      Men 0-19: 1 place by chip time
        1st  33:00  #2  Bo

      Men 20+: 1 place by chip time
        1st  32:00  #3  Cy

      Left out of some categories by a blank cell, with chip times
        30:00  #4  Di  no gender or age
        31:00  #1  Al  no age
      """)
  })
}

test "a blank gender or age that fails a `where` is listed, and no other blank" with scenarios {
  rules = """
    column gender is "Sex"
    column age is "Age"
    category "Local" for everyone where "Sex" is "F" or "X" where "city" is "Easton"
      places 1 clock gun
    category "Juniors" for men where "Age" is "17" or "18" places 1 clock gun
    """
  file = """
    Bib,Name,Sex,Age,Gun,Chip,City
    1,Ann,,30,35:00,34:58,Easton
    2,Bea,F,30,36:00,35:58,Easton
    3,Cam,X,18,37:00,36:58,Easton
    4,Dee,,30,34:00,33:58,Riverside
    5,Ed,M,0,33:00,32:58,Easton
    6,Flo,F,30,32:00,31:58,
    7,Gus,M,17,38:00,37:58,Easton
    8,Ida,F,,39:00,38:58,Riverside
    """
  with_tool(() => {
    expect awards_from(rules, file) == printed("""
      10K, 2027-05-16: 8 finishers

      Local: 1 place by gun time
        1st  36:00  #2  Bea

      Juniors: 1 place by gun time
        1st  38:00  #7  Gus

      Left out of some categories by a blank cell, with gun times
        33:00  #5  Ed   no age
        35:00  #1  Ann  no gender
      """)
  })
}

test "a `where` compares a zero age as text, and whoever it keeps out has no age" with scenarios {
  rules = """
    column age is "Age"
    category "Open" for everyone where "Age" is not "0" places 2 clock gun
    """
  file = """
    bib|name|gender|Age|gun|chip
    1|Al|M|0|30:00|29:58
    2|Bo|M||31:00|30:58
    3|Cy|M|25|32:00|31:58
    """
  with_tool(() => {
    expect awards_from(rules, file) == printed("""
      10K, 2027-05-16: 3 finishers

      Open: 2 places by gun time
        1st  31:00  #2  Bo
        2nd  32:00  #3  Cy

      Left out of some categories by a blank cell, with gun times
        30:00  #1  Al  no age
      """)
  })
}

// Each clause, the column that it tests, and the cells there that pass it.
const clauses: List<(Text, Text, List<Text>)> = [
  ("for everyone", "Sex", ["F", "M", ""]),
  ("for women", "Sex", ["F"]),
  (`where "sex" is "female" or "X"`, "Sex", ["F"]),
  (`where "Sex" is "M"`, "Sex", ["M"]),
  (`where "Sex" is not "M"`, "Sex", ["F", ""]),
  (`where "DOB" is "1990-01-01"`, "DOB", ["1990-01-01"]),
  (`where "DOB" is not "1990-01-01"`, "DOB", ["2027-01-01", ""]),
  (`where "Years" is "37"`, "Years", ["37"]),
  (`where "Years" is not "0"`, "Years", ["37", ""]),
  (`where "gender" is "F"`, "gender", ["F"]),
]

// Everyone ties, so each eligible runner wins, and bibs give the order of the rows.
test "exactly those who fail only their blank gender, birth date or age are listed" with scenarios {
  (age_line, age_heading) = each(
    (`column born is "DOB"`, "DOB"),
    (`column age is "Years"`, "Years"),
    ("no column born", ""),
  )
  headings: List<Text> = ["Sex", "DOB", "Years", "gender"]
  var people = List<List<Text>>()
  for sex in ["F", "M", ""] {
    for born in ["1990-01-01", "2027-01-01", ""] {
      for years in ["37", "0", ""] { people += [[sex, born, years, "F"], [sex, born, years, ""]] }
    }
  }

  rows = List.filled_by(people.size, bib => "{bib},Al,30:00,,{people[bib].join(",")}")
  file = "bib,name,gun,chip,{headings.join(",")}\n{rows.join("\n")}"
  tests = [clauses[each(0..2)], clauses[each(2..6)], clauses[each(5..clauses.size)]]
  var winners = List<Text>(), listed = List<Text>()
  for bib, cells in people {
    failed = tests.filter_map(((_, heading, passing)) => {
      cell = cells[headings.find(heading) else panic("the file has that column")]
      if passing.has(cell) { none } else { (heading, cell) }
    })

    if failed.is_empty() {
      winners.push("#{bib}")
    } else if failed.all(
      ((heading, cell)) => (heading == "Sex" or heading == age_heading) and cell is "" | "0"
    ) {
      listed.push("#{bib}")
    }
  }

  category = "category \"A\" {tests.map(test => test.0).join(" ")} places 1 clock gun"
  with_tool(() => {
    run = awards_from("column gender is \"Sex\" {age_line} {category}", file)
    (awarded, rest) = run.stdout.cut_text("Left out")
    expect run.exit_code == 0 and bibs_in(awarded) == winners and bibs_in(rest else "") == listed
  })
}

fn bibs_in(text: Str) -> List<Text> {
  text.words().filter(word => word.starts_with("#")).map(word => copy word)
}
