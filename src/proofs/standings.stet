// Lemmas for the claims in standings.stet.
part of standings

proof fn wins_or_holds_a_rival(
  rules: Rules,
  field: Field,
  earlier: [Outcome],
  outcome: Outcome,
  runner: Finisher,
) {
  require is_fair(rules, field, earlier, outcome)
  require field.finishers.has(runner), is_eligible(rules, outcome.category, runner)

  spec contenders = contenders_for(rules, field, earlier, outcome.category)
  claim if outcome.winners.has(runner.bib) {
    not holds_rival_award(rules, earlier, outcome.category, runner.bib)
      and outcome.winners.get(runner.bib)
        == place_among(contenders, runner, rules.categories[outcome.category])
  } else {
    holds_rival_award(rules, earlier, outcome.category, runner.bib)
      or not is_in_reach(runner, rules, field, earlier, outcome)
  }

  prove every each in contenders {
    if each.bib == runner.bib { each.gun == runner.gun and each.chip == runner.chip }
  }

  prove every each in contenders {
    if each.bib == runner.bib {
      rules.categories[outcome.category].mark(each)
        == rules.categories[outcome.category].mark(runner)
    }
  }
}

proof fn ranks_the_eligible(
  rules: Rules,
  field: Field,
  index: Int,
  eligible: [Finisher],
  ranked: Ranking,
  runner: Finisher,
) {
  require 0 <= index < rules.categories.size

  spec category = rules.categories[index]

  require is_permutation(eligible, eligible_for(rules, field, index)),
    ranked.is_of(eligible, category)

  claim 1 + ranked.marks.count(other => other < category.mark(runner))
    == place_among(eligible_for(rules, field, index), runner, category)
  claim (any other in ranked.marks {
    other.0 == category.mark(runner).0 and other.1 != category.mark(runner).1
  }) == has_broken_tie(eligible_for(rules, field, index), runner, category)
}

proof fn place_is_right(
  rules: Rules,
  field: Field,
  earlier: [Outcome],
  outcome: Outcome,
  eligible: [Finisher],
  ranked: Ranking,
  runner: Finisher,
) {
  require is_fair(rules, field, earlier, outcome)

  spec category = rules.categories[outcome.category]

  require is_permutation(eligible, eligible_for(rules, field, outcome.category))
  require ranked.is_of(eligible.filter(each => outcome.winners.has(each.bib)), category)

  spec contenders = contenders_for(rules, field, earlier, outcome.category)
  spec place = 1 + ranked.marks.count(other => other < category.mark(runner))
  claim if is_in_reach(runner, rules, field, earlier, outcome) {
    place == place_among(contenders, runner, category)
  } else {
    place > category.places
  }

  ranking.winners_give_the_same_place(outcome.winners, contenders, category, runner)
  prove place
    == 1 + eligible.count(
      each => outcome.winners.has(each.bib) and category.mark(each) < category.mark(runner)
    )
  prove place
    == 1 + eligible_for(rules, field, outcome.category)
      .count(each => outcome.winners.has(each.bib) and category.mark(each) < category.mark(runner))
  prove every bib, _ in outcome.winners {
    not holds_rival_award(rules, earlier, outcome.category, bib)
  }

  prove place
    == 1 + contenders.count(
      each => outcome.winners.has(each.bib) and category.mark(each) < category.mark(runner)
    )
}

proof fn true_rows_list_the_winners(
  rows: [Standing],
  rules: Rules,
  field: Field,
  earlier: [Outcome],
  outcome: Outcome,
) {
  require is_fair(rules, field, earlier, outcome), is_complete(rows, rules, field, earlier, outcome)
  require every row in rows { is_true(row, rules, field, earlier, outcome) }

  claim lists_the_winners(rows, outcome.winners)

  prove every bib, _ in outcome.winners {
    any runner in field.finishers {
      runner.bib == bib
        and is_eligible(rules, outcome.category, runner)
        and is_in_reach(runner, rules, field, earlier, outcome)
    }
  }
}
