// Works out why each prize went where it did. Nothing here changes who wins.
part proofs/standings

import ./awards { Outcome, contenders_for, holds_rival_award, is_eligible, is_fair }
import ./categories { Category }
import ./finishers { Field, Finisher }
import ./ranking { Podium, Ranking, place_among }
import ./rules { Rules }

// The award that a runner keeps, and the line of the one-award rule that made them choose.
pub data Kept { category: Int, place: Int, line: Int }

pub type Verdict =
  | won(place_among_eligible: Int)  // That's a later place than theirs if the prize passed down.
  | gave_up(Kept)

// `place` is the one that the runner won or gave up.
pub data Standing { runner: Finisher, place: Int, verdict: Verdict, had_tie_broken: Bool }

// Lists a category's winners and those who gave up its prizes, fastest first. `earlier` has the
// outcomes that were decided before this one.
pub fn of(rules: Rules, field: Field, earlier: [Outcome], outcome: Outcome) -> List<Standing> {
  proved require is_fair(rules, field, earlier, outcome)
  claim every row in result { is_true(row, rules, field, earlier, outcome) }

  claim is_complete(result, rules, field, earlier, outcome)
  claim lists_the_winners(result, outcome.winners)
  claim result.all_distinct(row => row.runner.bib)
  claim every i in 1..result.size { result[i - 1].place <= result[i].place }
  claim never panics

  category = rules.categories[outcome.category]
  eligible = eligible_in_order(rules, field, outcome.category)
  among_eligible = Ranking(eligible, category)
  among_winners = Ranking(eligible.filter(runner => outcome.winners.has(runner.bib)), category)
  rivals = awards.rivals_among(rules, earlier, outcome.category)

  spec contenders = contenders_for(rules, field, earlier, outcome.category)
  var standings = List<Standing>()
  for i, runner in eligible {
    invariant standings.size == i
    invariant every j, row in standings { identical(row.runner, eligible[j]) }
    invariant every row in standings { is_true(row, rules, field, earlier, outcome) }

    mark = category.mark(runner)
    place = among_winners.place(mark)
    proof place_is_right(rules, field, earlier, outcome, eligible, among_winners, runner)
    if place > category.places {
      prove every each in eligible[i..] {
        not is_in_reach(each, rules, field, earlier, outcome)
      } by {
        ranking.faster_places_higher(contenders, category, runner, each)
      }

      break
    }

    prove field.finishers.has(runner) and is_eligible(rules, outcome.category, runner)
    proof wins_or_holds_a_rival(rules, field, earlier, outcome, runner)
    proof ranks_the_eligible(rules, field, outcome.category, eligible, among_eligible, runner)
    verdict: Verdict = if outcome.winners.has(runner.bib) {
      :won(among_eligible.place(mark))
    } else {
      kept = find_kept(rules, earlier, rivals, outcome.category, runner.bib)
        else panic("a runner is only passed over for holding a rival award")
      :gave_up(kept)
    }

    had_tie_broken = category.tie_clock is not none and among_eligible.has_broken_tie(mark)
    row = Standing { runner, place, verdict, had_tie_broken }
    prove is_true(row, rules, field, earlier, outcome)
    standings.push(row)
  }

  prove standings.size <= eligible.size
  prove every j, row in standings { identical(row.runner, eligible[j]) }
  prove every each in eligible[standings.size..] {
    not is_in_reach(each, rules, field, earlier, outcome)
  }

  prove every i in 1..standings.size { standings[i - 1].place <= standings[i].place } by {
    ranking.faster_places_higher(contenders, category, eligible[i - 1], eligible[i])
  }

  proof true_rows_list_the_winners(standings, rules, field, earlier, outcome)
  standings
}

fn eligible_in_order(rules: Rules, field: Field, index: Int) -> List<Finisher> {
  require 0 <= index < rules.categories.size
  claim is_permutation(result, eligible_for(rules, field, index))
  claim result.all_distinct(runner => runner.bib)
  claim every i in 0..result.size {
    every j in 0..i {
      rules.categories[index].mark(result[j]) <= rules.categories[index].mark(result[i])
    }
  }

  // The field is in order of bibs as text, and shorter ones first puts 9 before 10.
  category = rules.categories[index]
  field.finishers
    .filter(runner => category.eligibility.admits(runner))
    .sorted_by(runner => (category.mark(runner), runner.bib.size))
}

fn find_kept(rules: Rules, earlier: [Outcome], rivals: [Int], given_up: Int, bib: Str) -> Kept? {
  proved require every i in rivals {
    0 <= i < earlier.size and rules.are_rivals(earlier[i].category, given_up)
  }

  claim (result is not none) == any i in rivals { earlier[i].winners.has(bib) }
  claim if result is some(kept) { is_held(kept, bib, rules, earlier, given_up) }
  claim never panics

  for i in rivals {
    rival = earlier[i]
    place = rival.winners.get(bib) else continue
    line = rules.one_award_line(rival.category, given_up) else panic("rivals share a rule")
    return Kept { category: rival.category, place, line }
  }

  none
}

// Every winner has a row that says they won, with their place, and nobody else does.
pub spec fn lists_the_winners(rows: [Standing], winners: Podium) -> Bool {
  (every bib, place in winners {
    any row in rows {
      row.runner.bib == bib and row.place == place and row.verdict is :won(_)
    }
  })
    and every row in rows {
      if row.verdict is :won(_) { winners.get(row.runner.bib) == row.place }
    }
}

// Nobody is left out who won, or who would have but for another award.
pub spec fn is_complete(
  rows: [Standing],
  rules: Rules,
  field: Field,
  earlier: [Outcome],
  outcome: Outcome,
) -> Bool {
  every runner in field.finishers {
    if is_eligible(rules, outcome.category, runner)
        and is_in_reach(runner, rules, field, earlier, outcome) {
      any row in rows { row.runner.bib == runner.bib }
    }
  }
}

// Whether all that a row says is so.
pub spec fn is_true(
  row: Standing,
  rules: Rules,
  field: Field,
  earlier: [Outcome],
  outcome: Outcome,
) -> Bool {
  category = rules.categories.get(outcome.category) else return false
  (runner, eligible) = (row.runner, eligible_for(rules, field, outcome.category))
  contenders = contenders_for(rules, field, earlier, outcome.category)
  field.finishers.has(runner)
    and is_eligible(rules, outcome.category, runner)
    and row.place == place_among(contenders, runner, category)
    and row.place <= category.places
    and row.had_tie_broken == has_broken_tie(eligible, runner, category)
    and match row.verdict {
      :won(was) => outcome.winners.get(runner.bib) == row.place
        and was == place_among(eligible, runner, category)
      :gave_up(kept) => not outcome.winners.has(runner.bib)
        and is_held(kept, runner.bib, rules, earlier, outcome.category)
    }
}

// Whether this runner won that place, and the rule on that line makes it a rival of `given_up`.
pub spec fn is_held(kept: Kept, bib: Str, rules: Rules, earlier: [Outcome], given_up: Int) -> Bool {
  rules.has_one_award_rule(kept.category, given_up, kept.line) and any rival in earlier {
    rival.category == kept.category and rival.winners.get(bib) == kept.place
  }
}

spec fn has_broken_tie(runners: [Finisher], runner: Finisher, category: Category) -> Bool {
  any other in runners {
    category.mark(other).0 == category.mark(runner).0
      and category.mark(other).1 != category.mark(runner).1
  }
}

// Whether this runner is fast enough for a prize, if they're free to take it.
pub spec fn is_in_reach(
  runner: Finisher,
  rules: Rules,
  field: Field,
  earlier: [Outcome],
  outcome: Outcome,
) -> Bool {
  category = rules.categories.get(outcome.category) else return false
  place_among(contenders_for(rules, field, earlier, outcome.category), runner, category)
    <= category.places
}

spec fn eligible_for(rules: Rules, field: Field, category: Int) -> [Finisher] {
  if not (0 <= category < rules.categories.size) { return [] }
  field.finishers.filter(runner => rules.categories[category].eligibility.admits(runner))
}
