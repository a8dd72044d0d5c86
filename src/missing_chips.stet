// Finds the prizes that a missing chip time may have cost. Nothing here changes who wins.
import ./awards { Outcome, are_fair, holds_rival_award, is_eligible }
import ./finishers { Field, Finisher }
import ./ranking { Podium }
import ./rules { Rules }

// `categories` has positions in the rules' list of categories, in that list's order.
pub data Loss { runner: Finisher, categories: List<Int> }

pub fn possible_losses(rules: Rules, field: Field, outcomes: [Outcome]) -> List<Loss> {
  proved require are_fair(rules, field, outcomes)
  claim every loss in result { is_true(loss, rules, field, outcomes) }
  claim every runner in field.finishers {
    every category in 0..rules.categories.size {
      if may_have_lost(runner, category, rules, field, outcomes) {
        any loss in result { loss.runner.bib == runner.bib }
      }
    }
  }

  claim result.all_distinct(loss => loss.runner.bib)
  claim never panics

  if field.finishers.all(runner => runner.chip is not none) { return [] }
  at_risk = bibs_by_category(rules, field, outcomes)
  field.finishers
    .filter(runner => runner.chip is none and at_risk.any(bibs => bibs.has(runner.bib)))
    .map(runner => Loss { runner, categories: categories_with(runner.bib, at_risk) })
}

fn categories_with(bib: Text, at_risk: [Set<Text>]) -> List<Int> {
  claim every category in result { 0 <= category < at_risk.size }
  claim every category, bibs in at_risk { result.has(category) == bibs.has(bib) }
  claim every i in 1..result.size { result[i - 1] < result[i] }

  var categories = List<Int>()
  for category, bibs in at_risk {
    if bibs.has(bib) { categories.push(category) }
  }

  categories
}

fn bibs_by_category(rules: Rules, field: Field, outcomes: [Outcome]) -> List<Set<Text>> {
  proved require are_fair(rules, field, outcomes)
  claim result.size == rules.categories.size
  claim every category, bibs in result {
    every runner in field.finishers {
      bibs.has(runner.bib) == may_have_lost(runner, category, rules, field, outcomes)
    }
  }

  claim never panics

  var at_risk = List.filled(rules.categories.size, Set<Text>())
  for i, outcome in outcomes {
    invariant every category, bibs in at_risk {
      every runner in field.finishers {
        bibs.has(runner.bib) == may_have_lost(runner, category, rules, field, outcomes[..i])
      }
    }

    at_risk[outcome.category] = bibs_at_risk(rules, field, outcomes[..i], outcome)
  }

  at_risk
}

fn bibs_at_risk(rules: Rules, field: Field, earlier: [Outcome], outcome: Outcome) -> Set<Text> {
  proved require 0 <= outcome.category < rules.categories.size
  claim every runner in field.finishers {
    result.has(runner.bib) == is_at_risk(runner, rules, field, earlier, outcome)
  }

  claim never panics

  category = rules.categories[outcome.category]
  rivals = awards.rivals_among(rules, earlier, outcome.category)
  tying_times = if category.tie_clock == :chip {
    gun_times(outcome.winners, field)
  } else {
    Set<Int>()
  }

  var bibs = Set<Text>()
  for at, runner in field.finishers {
    invariant every j, each in field.finishers {
      bibs.has(each.bib) == (j < at and is_at_risk(each, rules, field, earlier, outcome))
    }

    if runner.chip is none
        and (category.clock == :chip or tying_times.has(runner.time_on(:gun)))
        and category.eligibility.admits(runner)
        and not outcome.winners.has(runner.bib)
        and not rivals.any(i => earlier[i].winners.has(runner.bib)) {
      bibs.add(runner.bib)
    }
  }

  bibs
}

fn gun_times(winners: Podium, field: Field) -> Set<Int> {
  claim every time: Int {
    result.has(time)
      == any winner in field.finishers { winners.has(winner.bib) and winner.time_on(:gun) == time }
  }

  Set.of(
    field.finishers
      .filter(runner => winners.has(runner.bib))
      .map(runner => Int(runner.time_on(:gun)))
  )
}

// A loss is a finisher's, and has just the categories that they may have lost, in order.
spec fn is_true(loss: Loss, rules: Rules, field: Field, outcomes: [Outcome]) -> Bool {
  field.finishers.has(loss.runner)
    and not loss.categories.is_empty()
    and (every category in loss.categories { 0 <= category < rules.categories.size })
    and (every i in 1..loss.categories.size { loss.categories[i - 1] < loss.categories[i] })
    and every category in 0..rules.categories.size {
      loss.categories.has(category) == may_have_lost(loss.runner, category, rules, field, outcomes)
    }
}

spec fn may_have_lost(
  runner: Finisher,
  category: Int,
  rules: Rules,
  field: Field,
  outcomes: [Outcome],
) -> Bool {
  any i, outcome in outcomes {
    outcome.category == category and is_at_risk(runner, rules, field, outcomes[..i], outcome)
  }
}

// Only an earlier award is a rival, since the runner would have given up a later one to win this.
spec fn is_at_risk(
  runner: Finisher,
  rules: Rules,
  field: Field,
  earlier: [Outcome],
  outcome: Outcome,
) -> Bool {
  category = rules.categories.get(outcome.category) else return false
  ties_a_winner = any winner in field.finishers {
    outcome.winners.has(winner.bib) and winner.time_on(:gun) == runner.time_on(:gun)
  }

  runner.chip is none
    and is_eligible(rules, outcome.category, runner)
    and not outcome.winners.has(runner.bib)
    and not holds_rival_award(rules, earlier, outcome.category, runner.bib)
    and (category.clock == :chip or (category.tie_clock == :chip and ties_a_winner))
}
