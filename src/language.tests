import random
import unicode
import server/scenarios { run_command, write_file }
import ./helpers { keep_first_line, open, race, rejected, rules_complaint, with_tool }

const women = "category \"Women\" for women age groups 0-39, 40+ places 3 clock chip\n"

// The race, and categories.

test "a file needs a race and a category" {
  expect rules_complaint("") == "1: expected `race`, but found the end of the file"
  expect rules_complaint(race) == "2: expected `category`, but found the end of the file"
  expect rules_complaint("race \"10K\non") == "1: a quote isn't closed"
  expect rules_complaint("race \" \"") == "1: the race's name can't be blank"
  expect rules_complaint("race \"10K\" on 2027-02-30")
    == "1: expected a date such as 2027-05-16, but found `2027-02-30`"
}

test "a word that starts no statement is told which ones there are" {
  expect rules_complaint("{race}prize")
    == "2: expected `category`, `precedence`, `one award among`, `column`, `no column`, `dates`, "
      + "`keep first finish`, `fastest time`, `slowest time` or `oldest age`, but found `prize`"
}

test "a statement that's given twice is reported after its keywords, and before its value" {
  (keywords, value) = each(
    ("dates", "day first"),
    ("keep first finish", ""),
    ("fastest time", "26:00"),
    ("slowest time", "26:00"),
    ("oldest age", "100"),
  )
  once = "{race}{keywords} {value}\n"
  expect rules_complaint("{once}{keywords} oops") == "3: the rules already have `{keywords}`"
  if keywords.cut_last(' ') is (start, some(last)) {
    expect rules_complaint("{once}{start} oops") == "3: expected `{last}`, but found `oops`"
  }
}

test "the race's own date has only one form" {
  expect rules_complaint("race \"10K\" on 05-16-2027 dates month first {open}")
    == "1: expected a date such as 2027-05-16, but found `05-16-2027`"
}

test "a category's clauses come in any order, with comments between" {
  rules = parse("""
    # Our awards
    race "Riverside 10K" on 2027-05-16
    category "Forties"
      clock chip  # not the gun
      for women aged 40-49
      break ties by gun
      places 3
    category "Seniors #1" for everyone aged 60+ places 1 clock gun
    """)
  expect rules.race == "Riverside 10K" and "{rules.race_day}" == "2027-05-16"
  expect rules.categories == [
    Category {
      name: "Forties",
      line: 3,
      eligibility: Eligibility { gender: :woman, ages: Ages { youngest: 40, oldest: 49 } },
      places: 3,
      clock: :chip,
      tie_clock: :gun,
    },
    Category {
      name: "Seniors #1",
      line: 8,
      eligibility: Eligibility { ages: Ages { youngest: 60, oldest: none } },
      places: 1,
      clock: :gun,
    },
  ]
}

test "a mistake in a category is named, with its line" {
  (clauses, expected) = each(
    ("places 1 clock gun", "2: \"A\" needs a line such as `for everyone`"),
    ("for men clock gun", "2: \"A\" needs a line such as `places 3`"),
    ("for men places 1", "2: \"A\" needs a line such as `clock gun`"),
    ("places 0", "3: a category needs at least 1 place"),
    ("places three", "3: expected a number of places, but found `three`"),
    ("places 1\nplaces 2", "4: this category already has `places`"),
    ("clock watch", "3: expected `gun` or `chip`, but found `watch`"),
    ("for ladies", "3: expected `everyone`, `women`, `men` or `nonbinary`, but found `ladies`"),
    ("age groups 30-40, 40-49", "3: the age groups 30-40 and 40-49 overlap"),
    (
      "for men aged 40+ age groups 0-9 places 1 clock gun",
      "2: \"A\" can't have both `aged` and `age groups`",
    ),
    ("for men aged 49-40", "3: the ages 49-40 run backward"),
    ("for men aged 40 to 49", "3: expected `-` or `+`, as in 40-49 or 60+, but found `to`"),
    (
      "for men places 1 clock gun break ties by gun",
      "2: \"A\" can't break ties by the clock that they're tied on",
    ),
  )
  expect rules_complaint("{race}category \"A\"\n{clauses}") == expected
}

test "a misspelled clause is reported, and not the clause that it leaves missing" {
  expect rules_complaint("{race}category \"A\"\nplases 3").ends_with("but found `plases`")
}

test "two categories can't have the same name, in any case" {
  expect rules_complaint(race + open + open.replace("Open", "OPEN"))
    == "3: there's already a category named \"OPEN\""
}

test "age groups are the same as categories that are written out" {
  expect parse(race + women) == parse(
    race
      + `category "Women 0-39" for women aged 0-39 places 3 clock chip `
      + `category "Women 40+" for women aged 40+ places 3 clock chip`
  )
}

test "an age group can't take another category's name" {
  expect rules_complaint(race + open.replace("Open", "Women 40+") + women)
    == `3: there's already a category named "Women 40+"`
}

// Precedences and one-award rules.

test "a precedence may mention a later category, in any case" {
  rules =
    parse(race + "precedence \"masters\" over \"Open\"\n" + open + open.replace("Open", "Masters"))
  expect rules.precedences == [Precedence { higher: 1, lower: 0, line: 2 }]
}

test "a precedence needs two categories that exist" {
  expect rules_complaint(race + open + `precedence "Open"`)
    == "3: expected `over`, but found the end of the file"
  expect rules_complaint(race + open + `precedence "Open" over "Opne"`)
    == "3: there's no category named \"Opne\""
}

test "a one-award rule needs two different categories" {
  both = race + open + open.replace("Open", "Masters")
  expect parse(both + `one award among "Masters", "Open"`).one_awards
    == [OneAward { members: Set.of([0, 1]), line: 4 }]
  expect rules_complaint(both + `one award among "Masters" "Open"`)
    == "4: expected a comma and another category, but found `\"Open\"`"
  expect rules_complaint(both + `one award among "Open", "Open"`)
    == `4: "Open" is already in this rule`
}

test "a rule can mention all of the age groups, or just one" {
  rules = parse(
    race + open + women + `precedence "Open" over "Women" one award among "Open", "Women 40+"`
  )
  expect rules.precedences.map(rule => (rule.higher, rule.lower)) == [(0, 1), (0, 2)]
  expect rules.one_awards[0].members == Set.of([0, 2])
}

// Limits on times and ages.

test "a fastest time and an oldest age may stand wherever a precedence may" {
  var statements: List<Text> = [
    open,
    women,
    `precedence "Open" over "Women"`,
    `one award among "Open", "Women"`,
  ]
  expect parse(race + statements.join(" ")).bounds
    == Bounds { fastest_time: none, oldest_age: none }
  statements.insert(each(0..=4), "fastest time 1:02:03.4# A comment\n")
  statements.insert(each(0..=5), "oldest age 100")
  expect parse(race + statements.join(" ")).bounds
    == Bounds { fastest_time: 3_723_400, oldest_age: 100 }
}

test "a slowest time may stand wherever a precedence may" {
  var statements: List<Text> = [open, women, `precedence "Open" over "Women"`]
  statements.insert(each(0..=3), "slowest time 30:00:00.5")
  expect parse(race + statements.join(" ")).bounds == Bounds { slowest_time: 108_000_500 }
}

test "a slowest time may equal the fastest, but not be below it, whichever comes first" {
  lines = each("fastest time 26:00\nslowest time ?\n", "slowest time ?\nfastest time 26:00\n")
  expect parse(race + lines.replace("?", "0:26:00") + open) succeeds
  expect rules_complaint(race + lines.replace("?", "25:59.999") + open)
    == "3: the slowest time, 25:59.999, is below the fastest time, 26:00"
}

test "a limit on times or ages can't be given twice, even if it's the same" {
  (keywords, value) =
    each(("fastest time", "26:00"), ("slowest time", "26:00"), ("oldest age", "0"))
  expect rules_complaint("{race}{keywords} {value}\n{open}{keywords} {value}")
    == "4: the rules already have `{keywords}`"
}

test "a fastest or slowest time is written as in the results" {
  time = each("26", "26:0", "26:60", "0:00", "-26:00", "26:00.1234", "26:00min", `"26:00"`)
  expect rules_complaint("{race}{each("fastest", "slowest")} time {time}\n{open}")
    == "2: expected a time such as 38:10 or 1:02:03.4, but found `{time}`"
}

test "an oldest age is a whole number" {
  expect rules_complaint("{race}oldest age -1\n{open}")
    == "2: expected an age such as 100, but found `-1`"
  expect rules_complaint("{race}oldest age 99.5\n{open}")
    .ends_with("or `oldest age`, but found `.5`")
}

// Lines about the results file.

test "a mistake in a line about a column is named" {
  (lines, expected) = each(
    (
      `column club is "Team"`,
      "3: expected one of `bib`, `name`, `gender`, `born`, `age`, `gun`, `chip`, `status`, but found `club`",
    ),
    (`column bib "Nr"`, "3: expected `is`, but found `\"Nr\"`"),
    (`column bib is " "`, "3: a column's heading can't be blank"),
    (
      "column bib is \"Nr\"\ncolumn bib is \"Nr\"",
      "4: the rules already have a line about the column `bib`",
    ),
    (
      "column chip is \"net time\"\ncolumn gun is \"Net  Time\"",
      "4: the heading \"Net  Time\" is already used for `chip`",
    ),
    (`column gun is "A", "B"`, "3: only `name` may have several headings"),
    (`column name is "A", "B", "A"`, "3: the heading \"A\" is already used for `name`"),
    (
      "column age is \"A\"\ncolumn born is \"B\"",
      "4: the rules can't have both `column age` and `column born`",
    ),
    (
      "column born is \"B\"\ncolumn age is \"A\"",
      "4: the rules can't have both `column age` and `column born`",
    ),
    ("no column age", "3: expected one of `gender`, `born`, `gun`, `chip`, but found `age`"),
    ("no column born\nno column born", "4: the rules already have a line about the column `born`"),
    (
      "no column chip\ncolumn chip is \"Net\"",
      "4: the rules already have a line about the column `chip`",
    ),
    (
      "no column chip\nno column gun",
      "4: the rules can't have both `no column gun` and `no column chip`",
    ),
    (`column gun is "Chip"`, "3: the heading \"Chip\" is already used for `chip`"),
    (`column gun is "status"`, "3: the heading \"status\" is already used for `status`"),
  )
  expect rules_complaint(race + open + lines) == expected
}

test "a standard heading is free once its column has left it, on any line" {
  (a, b) = each(
    (`column gun is "chip"`, `column chip is "gun"`),
    (`column bib is "status"`, `column status is "Result"`),
    (`column bib is "born"`, `column age is "Age"`),
    (`column gun is "chip"`, "no column chip"),
    (`column age is "born"`, "no column born"),
    (`column bib is "Bib"`, ""),
    (`column born is "age"`, ""),
  )
  expect rules_complaint(race + each("{a} {open} {b}", "{b} {open} {a}")) == "accepted"
}

test "dates have the month or the day first, and that's only said once" {
  expect parse("{race}dates month first {open}").columns.date_order == :month_first
  expect parse("{race}{open}dates day first").columns.date_order == :day_first
  expect rules_complaint("{race}dates year first")
    == "2: expected `month` or `day`, but found `year`"
  expect rules_complaint("{race}dates day {open}") == "2: expected `first`, but found `category`"
  expect rules_complaint("{race}dates day first\n{open}dates {each("day", "month")} first")
    == "4: the rules already have `dates`"
}

test "`keep first finish` may stand wherever a precedence may" {
  var statements: List<Text> = [open, women, `precedence "Open" over "Women"`, "dates day first"]
  expect not parse(race + statements.join(" ")).keeps_first_finish
  statements.insert(each(0..=4), "keep first finish")
  expect parse(race + statements.join(" ")).keeps_first_finish
}

test "`keep first finish` needs all three words" {
  expect rules_complaint("{race}keep last finish") == "2: expected `first`, but found `last`"
  expect rules_complaint("{race}keep first {open}") == "2: expected `finish`, but found `category`"
}

test "`keep first finish` can't be given twice" with scenarios {
  with_tool(() => {
    write_file("rules", race + keep_first_line + open + keep_first_line)
    expect run_command("rules") == rejected("rules:4: the rules already have `keep first finish`")
  })
}

// Line breaks, spaces and invisible characters.

test "a byte-order mark and Windows line endings are accepted" {
  expect rules_complaint("\u{feff}" + (race + open).replace("\n", "\r\n")) == "accepted"
}

test "a comment ends with its line, even if that's a lone CR" {
  source = race + open + open.replace("Open", "B") + "# One each\none award among \"Open\", \"B\""
  expect parse(source.replace("\n", "\r")).one_awards
    == [OneAward { members: Set.of([0, 1]), line: 5 }]
}

const example: [u8] = embed "../example/riverside.rules"

// These are the line breaks of Unicode's line breaking algorithm.
const line_endings: List<Text> = [
  "\n",
  "\r\n",
  "\r",
  "\u{b}",
  "\u{c}",
  "\u{85}",
  "\u{2028}",
  "\u{2029}",
]

test "rules and their lines are the same, however each line ends" (seed: u64) {
  var rng = random.new(seed), source = ""
  plain = example.utf8() else panic("the example is text")
  for line in plain.lines() {
    // The space keeps one line's CR apart from the next one's LF.
    comment = ["", "#", "# category \"Old"][rng.below(3)]
    source += " {line}{comment}{line_endings[rng.below(line_endings.size)]}"
  }

  expect parse(source) == parse(plain)
  expect rules_complaint(source + "oops") == rules_complaint(plain + "oops")
  for ending in line_endings {
    expect rules_complaint(source + "category \"A{ending}\"")
      == rules_complaint(plain + "category \"A\n\"")
  }
}

test "rules that were pasted from a web page may be indented with no-break spaces" {
  expect rules_complaint("{race}category \"A\"\n\u{a0}\u{a0}for everyone places 1 clock gun")
    == "accepted"
}

test "anything that shows as blank or not at all may come between words" {
  plain = race + open.replace("everyone", "women aged 40 - 49") + "# The end"
  for code in 0..=0xffff {
    c = Char.of(u32(code)) else continue
    if line_endings.has("{c}") or not (c.is_space() or unicode.is_default_ignorable(c)) { continue }
    expect parse(plain.replace(" ", " {c}").replace("\n", "{c}\n{c}")) == parse(plain)
  }
}

// How a `where` was spelled is only kept to be shown.
fn without_spellings(take rules: Rules) -> Rules {
  for edit category in rules.categories {
    for edit condition in category.eligibility.conditions {
      condition.column.written = ""
      for edit value in condition.values { value.written = "" }
    }
  }

  rules
}

test "names and values that look the same are the same" {
  source = race
    + `category "Best Local" for everyone where "home town" is "St Ives" places 1 clock gun `
    + open
  rules = parse(source + `precedence "Best Local" over "Open"`)
  gap = each("\u{a0}", "  ", "\u{200b} ")
  disguised = source.replace("home ", "home{gap}").replace("St ", "\u{feff}St{gap}")
  disguised_rules = parse(disguised + "precedence \"Best{gap}Local\" over \"Op\u{ad}en\"")
  expect without_spellings(disguised_rules) == without_spellings(rules)
  expect rules_complaint(source.replace("St Ives", gap)) == "2: a value can't be blank"
}
