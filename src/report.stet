// Lays out the awards for the director to read.
import printf
import unicode
import ./awards { Outcome, is_fair }
import ./categories { Category }
import ./finishers { Field }
import ./plan { Plan }
import ./race_time
import ./rules { Rules }
import ./standings { Standing }

pub fn show_plan(plan: Plan) -> Text {
  var text = line("{plan.rules.race}, {plan.rules.race_day}: the rules are valid")
  text += "\nCategories, in the order that they're decided\n"
  for index in plan.order { text += line("  {heading(plan.rules.categories[index])}") }
  text
}

// Categories are shown in the order that the rules list them.
pub fn show_awards(rules: Rules, field: Field, outcomes: [Outcome]) -> Text {
  proved require every i, outcome in outcomes { is_fair(rules, field, outcomes[..i], outcome) }

  finishers = field.finishers.size.with_noun("finisher", "finishers")
  title = line("{rules.race}, {rules.race_day}: {finishers}")
  var sections: List<Text> = List.filled(rules.categories.size, "")
  for i, outcome in outcomes {
    rows = standings.of(rules, field, outcomes[..i], outcome)
    sections[outcome.category] = show_category(rules, rules.categories[outcome.category], rows)
  }

  title + "\n" + sections.join("\n") + show_left_out(rules, field)
}

// A blank cell may have cost someone a prize, so the director is told before the ceremony.
fn show_left_out(rules: Rules, field: Field) -> Text {
  left_out = field.finishers.filter(runner => {
    rules.categories.any(
      category => category.eligibility.refuses_for_a_blank(runner, rules.race_day)
    )
  })

  if left_out.is_empty() { return "" }

  var cells = List<List<Text>>()
  for runner in left_out.sorted_by(runner => (runner.gun, runner.bib.size)) {
    blank = match (runner.gender, runner.born) {
      (none, none) => "no gender or birth date"
      (none, _) => "no gender"
      else => "no birth date"
    }

    cells.push(["", race_time.format(runner.gun), "#{runner.bib}", runner.name, blank])
  }

  "\nLeft out of some categories by a blank cell, with gun times\n"
    + unicode.format_table(cells, [])
}

fn show_category(rules: Rules, category: Category, rows: [Standing]) -> Text {
  cells = rows.map(row => show_standing(rules, category, row))
  prizes = rows.count(row => row.verdict is :won(_))
  line(heading(category)) + unicode.format_table(cells, [:left, :right]) + footer(category, prizes)
}

// The first cell is empty, to indent the table.
fn show_standing(rules: Rules, category: Category, row: Standing) -> List<Text> {
  [
    "",
    if row.verdict is :won(_) { ordinal(row.place) } else { "-" },
    race_time.format(row.runner.time_on(category.clock)),
    "#{row.runner.bib}",
    row.runner.name,
    remarks(rules, category, row).join("; "),
  ]
}

fn remarks(rules: Rules, category: Category, row: Standing) -> List<Text> {
  var said = List<Text>()
  match row.verdict {
    :won(was) => if was != row.place { said.push("passed down: moves up from {ordinal(was)}") }
    :gave_up(kept) => {
      award = "{ordinal(kept.place)} in {rules.categories[kept.category].name}"
      said.push("gives up {ordinal(row.place)} to keep {award} (one award, line {kept.line})")
    }
  }

  tie_clock = if row.had_tie_broken { category.tie_clock } else { none }
  if tie_clock is some(clock) {
    said.push("tie broken by {clock.name} time {race_time.format(row.runner.time_on(clock))}")
  }

  if row.runner.chip is none and (category.clock == :chip or tie_clock == :chip) {
    said.push("no chip time, so timed from the gun")
  }

  said
}

fn heading(category: Category) -> Text {
  places = category.places.with_noun("place", "places")
  ties = if category.tie_clock is some(clock) { ", ties broken by {clock.name} time" } else { "" }
  "{category.name}: {places} by {category.clock.name} time{ties}"
}

// Says why a category didn't give as many prizes as it has places.
fn footer(category: Category, prizes: Int) -> Text {
  if prizes < category.places {
    unfilled = (category.places - prizes).with_noun("place", "places")
    line("  No eligible finisher is left for {unfilled}.")
  } else if prizes > category.places {
    line("  The tie takes {(prizes - category.places).with_noun("extra prize", "extra prizes")}.")
  } else {
    ""
  }
}

// Names come from files that other people wrote, and mustn't be able to drive the terminal.
fn line(text: Str) -> Text { printf.replace_control_chars(text) + "\n" }

fn ordinal(place: Int) -> Text {
  if place % 100 is 11..=13 { return "{place}th" }
  match place % 10 {
    1 => "{place}st"
    2 => "{place}nd"
    3 => "{place}rd"
    else => "{place}th"
  }
}

expect [1, 2, 3, 4, 11, 12, 13, 21, 102, 111].map(place => ordinal(place)).join(" ")
  == "1st 2nd 3rd 4th 11th 12th 13th 21st 102nd 111th"
