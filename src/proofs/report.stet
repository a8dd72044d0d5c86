// What the claims in report.stet mean by a section that shows its winners, and their lemmas.
part of report

// The section has the category's name, and a row for each winner with their place. No other row has
// a place, and nobody has two rows.
spec fn shows(section: Section, rules: Rules, field: Field, outcome: Outcome) -> Bool {
  category = rules.categories.get(outcome.category) else return false
  (category.name.bytes + ": ".bytes).is_prefix_of(section.heading.bytes)
    and shows_winners(section.rows, field, outcome.winners)
}

spec fn shows_winners(rows: [List<Text>], field: Field, winners: Podium) -> Bool {
  (every bib, place in winners {
    any cells in rows { has_bib(cells, bib) and has_place(cells, place) }
  })
    and (every cells in rows {
      any runner in field.finishers {
        has_bib(cells, runner.bib)
          and cells[4] == runner.name
          and if winners.get(runner.bib) is some(place) {
            has_place(cells, place)
          } else {
            cells[1] == "-"
          }
      }
    })
    and rows.all_distinct(cells => cells.get(3))
}

// Everyone who won, or would have but for a rival award, has a row with the time that counted.
spec fn shows_all_in_reach(
  rows: [List<Text>],
  rules: Rules,
  field: Field,
  earlier: [Outcome],
  outcome: Outcome,
) -> Bool {
  category = rules.categories.get(outcome.category) else return false
  every runner in field.finishers {
    if is_eligible(rules, outcome.category, runner)
        and is_in_reach(runner, rules, field, earlier, outcome) {
      any cells in rows {
        has_bib(cells, runner.bib) and has_time(cells, runner, category)
      }
    }
  }
}

spec fn has_time(cells: [Text], runner: Finisher, category: Category) -> Bool {
  cells.size == 6 and cells[2] == race_time.format(runner.time_on(category.clock))
}

spec fn has_bib(cells: [Text], bib: Text) -> Bool {
  cells.size == 6 and cells[3].bytes == ['#'] + bib.bytes
}

spec fn has_place(cells: [Text], place: Int) -> Bool {
  cells.size == 6 and is_ordinal(cells[1], place)
}

spec fn is_ordinal(text: Text, place: Int) -> Bool {
  any suffix in ["st", "nd", "rd", "th"] { text.bytes == signed_decimal(place) + suffix.bytes }
}

spec fn shows_standing(cells: [Text], row: Standing) -> Bool {
  has_bib(cells, row.runner.bib)
    and cells[4] == row.runner.name
    and if row.verdict is :won(_) { has_place(cells, row.place) } else { cells[1] == "-" }
}

proof fn rows_show_the_winners(
  rows: [List<Text>],
  listed: [Standing],
  field: Field,
  winners: Podium,
) {
  require rows.size == listed.size, every i, row in listed { shows_standing(rows[i], row) }
  require standings.lists_the_winners(listed, winners), listed.all_distinct(row => row.runner.bib)
  require every row in listed { field.finishers.has(row.runner) }

  claim shows_winners(rows, field, winners)
}

proof fn rows_show_all_in_reach(
  rows: [List<Text>],
  listed: [Standing],
  rules: Rules,
  field: Field,
  earlier: [Outcome],
  outcome: Outcome,
) {
  require 0 <= outcome.category < rules.categories.size

  spec category = rules.categories[outcome.category]

  require rows.size == listed.size, is_complete(listed, rules, field, earlier, outcome)
  require every row in listed { field.finishers.has(row.runner) }
  require every i, row in listed {
    has_bib(rows[i], row.runner.bib) and has_time(rows[i], row.runner, category)
  }

  claim shows_all_in_reach(rows, rules, field, earlier, outcome)
}
