import server/scenarios { run_command, write_file }
import ./helpers { awards_for, race, rejected, rules_complaint, with_tool }
import ./language

// The categories A to D are on line 1, so `statements` begins on line 2.
fn four_categories(statements: Str) -> Text {
  var source = `race "10K" on 2027-05-16`
  for name in ["A", "B", "C", "D"] {
    source += " category \"{name}\" for everyone places 1 clock gun"
  }

  "{source}\n{statements}"
}

test "precedence sets the order, whatever order the categories are written in" {
  rules = four_categories(`precedence "D" over "B" over "C" precedence "C" over "A"`)
  expect Plan(language.parse(rules)).order == [3, 1, 2, 0]
}

test "a circle is named without the categories that only lead to it" {
  rules = four_categories("""
    precedence "A" over "C"
    precedence "C" over "D" over "B"
    precedence "B" over "C"
    """)
  expect rules_complaint(rules)
    == "3: precedence goes in a circle: "
      + `"C" over "D" (line 3), "D" over "B" (line 3), "B" over "C" (line 4)`
}

test "a circle of three stops all awards" with scenarios {
  rules = """
    category "A" for everyone places 1 clock gun
    category "B" for everyone places 1 clock gun
    category "C" for everyone places 1 clock gun
    precedence "A" over "B" over "C"
    precedence "C" over "A"
    """
  with_tool(() => {
    expect awards_for(rules, "1,Al,M,1980-01-01,35:00,34:58") == rejected(
      "rules:5: precedence goes in a circle: "
        + `"A" over "B" (line 5), "B" over "C" (line 5), "C" over "A" (line 6)`
    )
  })
}

test "a category over itself is a circle" {
  expect rules_complaint(four_categories(`precedence "A" over "A"`))
    == `2: precedence goes in a circle: "A" over "A" (line 2)`
}

const women = "category \"W\" for women age groups 0-39, 40+ places 1 clock gun\n"

test "a circle through an age group names just that group" {
  expect rules_complaint(
    four_categories(women + "precedence \"A\" over \"W\"\nprecedence \"W 40+\" over \"A\"")
  ) == `3: precedence goes in a circle: "A" over "W 40+" (line 3), "W 40+" over "A" (line 4)`
  expect rules_complaint(four_categories(women + `precedence "W" over "W 0-39"`))
    == `3: precedence goes in a circle: "W 0-39" over "W 0-39" (line 3)`
}

test "one age group can be over a category that's over another" {
  rules = four_categories(women + `precedence "W 40+" over "A" over "W 0-39"`)
  expect Plan(language.parse(rules)).order.filter(category => category is 0 | 4 | 5) == [5, 0, 4]
}

test "rivals need a precedence between them, which may pass through other categories" {
  rivals = `one award among "A", "B" `
  expect rules_complaint(
    four_categories(rivals + `precedence "A" over "C" precedence "B" over "C"`)
  ) == `2: a runner could win both "A" and "B", so say which takes precedence`
  expect rules_complaint(four_categories(rivals + `precedence "B" over "C" over "A"`)) == "accepted"
}

test "rivals with no precedence stop all awards" with scenarios {
  rules = """
    category "Overall" for everyone places 1 clock gun
    category "Masters" for everyone aged 40+ places 1 clock gun
    one award among "Overall", "Masters"
    """
  with_tool(() => {
    expect awards_for(rules, "1,Al,M,1980-01-01,35:00,34:58") == rejected(
      `rules:4: a runner could win both "Overall" and "Masters", so say which takes precedence`
    )
  })
}

test "rivals that nobody could win both of need no precedence" {
  rules = four_categories("""
    category "Women" for women places 1 clock gun
    category "Men" for men places 1 clock gun
    one award among "Women", "Men"
    """)
  expect rules_complaint(rules) == "accepted"
}

// A set of categories holds a circle if each of its members is over one of them.
fn has_circle(precedences: [Precedence]) -> Bool {
  var left: List<Int> = [0, 1, 2, 3]
  for _ in 0..4 {
    left =
      left.filter(each => precedences.any(rule => rule.higher == each and left.has(rule.lower)))
  }

  not left.is_empty()
}

fn written(rule: Precedence) -> Text {
  names = ["A", "B", "C", "D"]
  "precedence \"{names[rule.higher]}\" over \"{names[rule.lower]}\""
}

test "among four categories, every circle is named truly, and nothing else is rejected" {
  var pairs = List<Precedence>()
  for higher in 0..4 {
    for lower in 0..4 {
      if higher != lower {
        pairs.push(Precedence { higher, lower, line: 2 + pairs.size })
      }
    }
  }

  for chosen in 0..(1 << pairs.size) {
    precedences = pairs.filter(rule => ((chosen >> (rule.line - 2)) & 1) == 1)
    lines = pairs.map(rule => if precedences.has(rule) { written(rule) } else { "" })
    source = four_categories(lines.join("\n"))
    (rules, message) = (language.parse(source), rules_complaint(source))
    expect (message != "accepted") == has_circle(precedences)
    (_, some(named)) = message.cut_text("circle: ") else continue

    steps = named.split(',').map(text => {
      precedences.first_where(rule => describe(rules, rule) == text.trim())
        else panic("the circle has a step that isn't in the rules")
    })

    for i, step in steps { expect step.lower == steps[(i + 1) % steps.size].higher }
  }
}

test "a category can't need what the file doesn't give, whichever line comes first" {
  (column, clauses, need) = each(
    ("gender", "for women clock gun", "a gender"),
    ("born", "for everyone aged 0+ clock gun", "a birth date or an age"),
    ("chip", "for everyone clock chip", "a chip time"),
    ("chip", "for everyone clock gun break ties by chip", "a chip time"),
  )
  (a, b) = ("no column {column}", "category \"E\" places 1 {clauses}")
  expect rules_complaint(four_categories(each("{a} {b}", "{b} {a}")))
    == "2: \"E\" needs {need}, which the rules say the file doesn't give"
}

test "ties can't be broken by a clock that the file doesn't give" with scenarios {
  rules = """
    category "Sprinters" for everyone places 1 clock chip break ties by gun
    no column gun
    """
  with_tool(() => {
    write_file("rules", race + rules)
    expect run_command(each("rules", "rules missing")) == rejected(
      `rules:2: "Sprinters" needs a gun time, which the rules say the file doesn't give`
    )
  })
}

test "age groups need a birth date or an age" {
  groups = `no column born category "E" for everyone age groups 0-39, 40+ places 1 clock gun `
  expect rules_complaint(four_categories(groups))
    .starts_with(`2: "E 0-39" needs a birth date or an age`)
  expect rules_complaint(four_categories(groups + `column age is "Age"`)) == "accepted"
}

test "two spellings of a gender don't keep rivals apart, under any heading" {
  rivals = `category "E" for everyone where "sex" is "F" places 1 clock gun `
    + `category "F" for everyone where "sex" is "woman" places 1 clock gun one award among "E", "F" `
  expect rules_complaint(four_categories(rivals)) == "accepted"
  expect rules_complaint(four_categories(rivals + `column gender is "Sex"`))
    .contains("could win both")
}
