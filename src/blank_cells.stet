// Finds the finishers whom a blank cell may have cost a prize. Nothing here changes who wins.
import ./finishers { Field, Finisher }
import ./rules { Rules }

// Those whom only a blank gender, birth date or age keeps out of some category.
pub fn left_out(rules: Rules, field: Field) -> List<Finisher> {
  claim result.all_distinct(runner => runner.bib)
  claim every runner in result { field.finishers.has(runner) }
  claim every runner in field.finishers {
    (any listed in result { listed.bib == runner.bib }) == any category in rules.categories {
      category.eligibility.fails_only_blanks(runner, rules.columns)
    }
  }

  field.finishers.filter(runner => {
    rules.categories.any(
      category => category.eligibility.refuses_for_a_blank(runner, rules.columns)
    )
  })
}
