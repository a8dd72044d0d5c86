// Decides who wins each category.
import ./finishers { Field, Finisher }
import ./plan { Plan, is_ranked, no_category_comes_twice }
import ./ranking { Podium, place_among }
import ./rules { Rules }

// `category` is a position in the rules' list of categories.
pub data Outcome { category: Int, winners: Podium }

// Categories are decided from the highest precedence down, so an award is never taken back. The
// outcomes are in that order.
pub fn decide(plan: Plan, field: Field) -> List<Outcome> {
  claim result.map(outcome => outcome.category) == plan.order
  claim are_fair(plan.rules, field, result)
  claim never panics
  claim terminates

  proof no_category_comes_twice(plan)
  var outcomes = List<Outcome>()
  for category in plan.order {
    outcomes.push(decide_category(plan.rules, field, outcomes, category))
  }

  outcomes
}

// What a runner would complain of, said without the rule for placing them.

pub proof fn only_the_eligible_win(plan: Plan, field: Field) {
  claim every outcome in decide(plan, field) {
    every bib, _ in outcome.winners {
      any runner in field.finishers {
        runner.bib == bib and is_eligible(plan.rules, outcome.category, runner)
      }
    }
  }
}

pub proof fn nobody_wins_two_rivals(plan: Plan, field: Field) {
  claim every i, outcome in decide(plan, field) {
    every bib, _ in outcome.winners {
      not holds_rival_award(plan.rules, decide(plan, field)[..i], outcome.category, bib)
    }
  }
}

// A chip time is the shorter, so it must never count where a category asks for the gun.
pub proof fn no_chip_time_passes_for_a_gun_time(plan: Plan, runner: Finisher) {
  require runner.fits(plan.rules.columns)

  claim every category in plan.rules.categories {
    (category.clock != :gun or (runner.gun is some(gun) and category.mark(runner).0 == gun))
      and (category.tie_clock != :gun
        or (runner.gun is some(gun) and category.mark(runner).1 == gun))
  }
}

// This covers ties too, since `runner` needn't be strictly faster.
pub proof fn nobody_loses_to_a_slower_runner(
  plan: Plan,
  field: Field,
  i: Int,
  runner: Finisher,
  winner: Finisher,
) {
  spec outcomes = decide(plan, field)

  require 0 <= i < outcomes.size
  require field.finishers.has(runner), field.finishers.has(winner)
  require is_eligible(plan.rules, outcomes[i].category, runner), outcomes[i].winners.has(winner.bib)
  require plan.rules.categories[outcomes[i].category].mark(runner)
    <= plan.rules.categories[outcomes[i].category].mark(winner)

  claim outcomes[i].winners.has(runner.bib)
    or holds_rival_award(plan.rules, outcomes[..i], outcomes[i].category, runner.bib)

  spec index = outcomes[i].category
  spec category = plan.rules.categories[index]
  spec contenders = contenders_for(plan.rules, field, outcomes[..i], index)
  if not holds_rival_award(plan.rules, outcomes[..i], index, runner.bib) {
    prove is_fair(plan.rules, field, outcomes[..i], outcomes[i])
    prove contenders.has(runner)
    prove every each in field.finishers {
      if each.bib == winner.bib { each.gun == winner.gun and each.chip == winner.chip }
    }

    prove every each in contenders {
      if each.bib == winner.bib { category.mark(each) == category.mark(winner) }
    }

    ranking.podium_has_no_gaps(outcomes[i].winners, contenders, category, runner, winner)
  }
}

// The award that a runner holds in place of one that they're eligible for takes precedence over it.
pub proof fn the_kept_prize_takes_precedence(
  plan: Plan,
  field: Field,
  kept: Int,
  lost: Int,
  runner: Finisher,
) {
  spec outcomes = decide(plan, field)

  require 0 <= kept < lost < outcomes.size
  require plan.rules.are_rivals(outcomes[kept].category, outcomes[lost].category)
  require field.finishers.has(runner), outcomes[kept].winners.has(runner.bib)
  require is_eligible(plan.rules, outcomes[lost].category, runner)

  claim plan.rules.takes_precedence(outcomes[kept].category, outcomes[lost].category)

  only_the_eligible_win(plan, field)
  prove is_eligible(plan.rules, outcomes[kept].category, runner)
  prove outcomes[kept].category == plan.order[kept] and outcomes[lost].category == plan.order[lost]
  prove is_ranked(plan.rules, plan.order[kept], plan.order[lost])
}

pub spec fn is_eligible(rules: Rules, category: Int, runner: Finisher) -> Bool {
  rules.categories.get(category) is some(found) and found.eligibility.admits(runner)
}

fn decide_category(rules: Rules, field: Field, earlier: [Outcome], index: Int) -> Outcome {
  require 0 <= index < rules.categories.size
  claim result.category == index
  claim is_fair(rules, field, earlier, result)

  category = rules.categories[index]
  rivals = rivals_among(rules, earlier, index)
  contenders = field.finishers.filter(runner => {
    category.eligibility.admits(runner) and not rivals.any(i => earlier[i].winners.has(runner.bib))
  })

  prove every runner in field.finishers {
    rivals.any(i => earlier[i].winners.has(runner.bib))
      == holds_rival_award(rules, earlier, index, runner.bib)
  }

  prove identical(contenders[..], contenders_for(rules, field, earlier, index))
  Outcome { category: index, winners: ranking.podium(contenders, category) }
}

// Returns the positions of the outcomes whose categories share a one-award rule with this one.
pub fn rivals_among(rules: Rules, outcomes: [Outcome], category: Int) -> List<Int> {
  claim every i in result {
    0 <= i < outcomes.size and rules.are_rivals(outcomes[i].category, category)
  }

  claim every i, outcome in outcomes {
    if rules.are_rivals(outcome.category, category) { result.has(i) }
  }

  var rivals = List<Int>()
  for i, outcome in outcomes {
    if rules.one_award_line(outcome.category, category) is not none { rivals.push(i) }
  }

  rivals
}

pub spec fn holds_rival_award(rules: Rules, earlier: [Outcome], category: Int, bib: Text) -> Bool {
  any outcome in earlier {
    rules.are_rivals(outcome.category, category) and outcome.winners.has(bib)
  }
}

// The eligible finishers who are still free to take this category's prize.
pub spec fn contenders_for(
  rules: Rules,
  field: Field,
  earlier: [Outcome],
  category: Int,
) -> [Finisher] {
  if not (0 <= category < rules.categories.size) { return [] }
  field.finishers.filter(runner => {
    rules.categories[category].eligibility.admits(runner)
      and not holds_rival_award(rules, earlier, category, runner.bib)
  })
}

// The winners are exactly the contenders who place high enough, and each has the right place.
pub spec fn is_fair(rules: Rules, field: Field, earlier: [Outcome], outcome: Outcome) -> Bool {
  category = rules.categories.get(outcome.category) else return false
  ranking.is_podium(
    outcome.winners,
    contenders_for(rules, field, earlier, outcome.category),
    category,
  )
}

// Each category is decided once, and fairly.
pub spec fn are_fair(rules: Rules, field: Field, outcomes: [Outcome]) -> Bool {
  outcomes.size == rules.categories.size
    and outcomes.all_distinct(outcome => outcome.category)
    and every i, outcome in outcomes { is_fair(rules, field, outcomes[..i], outcome) }
}
