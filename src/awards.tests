import ./language
import ./results

// Ann is the fastest, and Dee the slowest.
const rows = """
  bib,name,gender,born,gun,chip
  Ann,,F,1980-01-01,31:00,
  Bea,,F,1980-01-01,32:00,
  Cat,,F,1980-01-01,33:00,
  Dee,,F,1980-01-01,34:00,
  """

// Lists the winners of A, B and C, which have one place each and are open to everyone.
fn winners(statements: Str) -> List<Text> {
  var source = `race "10K" on 2027-05-16 `
  for name in ["A", "B", "C"] {
    source += "category \"{name}\" for everyone places 1 clock gun\n"
  }

  plan = Plan(language.parse(source + statements))
  decide(plan, results.read(rows, plan.rules))
    .sorted_by(outcome => outcome.category)
    .map(outcome => outcome.winners.keys().join(" "))
}

test "without a one-award rule, a runner takes every prize" {
  expect winners(`precedence "A" over "B" over "C"`) == ["Ann", "Ann", "Ann"]
}

test "a runner keeps the prize that takes precedence, and the other passes down" {
  expect winners(`precedence "B" over "A" one award among "A", "B"`) == ["Bea", "Ann", "Ann"]
}

test "a prize passes down again when the next runner also has a better one" {
  expect winners(`precedence "C" over "A" over "B" one award among "A", "B", "C"`)
    == ["Bea", "Cat", "Ann"]
}

test "a prize that was passed down doesn't stop its first winner from taking another" {
  expect winners(
    `precedence "A" over "B" over "C" one award among "A", "B" one award among "B", "C"`
  ) == ["Ann", "Bea", "Ann"]
}
