// Decides who wins each category.
import ./finishers { Field }
import ./language { Rules }
import ./ranking { Podium }

// `category` is a position in the rules' list of categories.
pub data Outcome { category: Int, winners: Podium }

pub fn decide(rules: Rules, field: Field) -> List<Outcome> {
  var outcomes = List<Outcome>()
  for index, category in rules.categories {
    contenders =
      field.finishers.filter(runner => category.eligibility.admits(runner, rules.race_day))
    outcomes.push(Outcome { category: index, winners: ranking.podium(contenders, category) })
  }

  outcomes
}
