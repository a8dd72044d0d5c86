// Decides who wins each category.
import ./finishers { Field }
import ./plan { Plan }
import ./ranking { Podium }

// `category` is a position in the rules' list of categories.
pub data Outcome { category: Int, winners: Podium }

pub fn decide(plan: Plan, field: Field) -> List<Outcome> {
  var outcomes = List<Outcome>()
  for index in plan.order {
    category = plan.rules.categories[index]
    contenders =
      field.finishers.filter(runner => category.eligibility.admits(runner, plan.rules.race_day))
    outcomes.push(Outcome { category: index, winners: ranking.podium(contenders, category) })
  }

  outcomes
}
