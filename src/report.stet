// Lays out the awards for the director to read.
part proofs/report

import printf
import unicode
import ./awards { Outcome, are_fair, is_eligible, is_fair }
import ./blank_cells
import ./categories { Category }
import ./columns { Columns }
import ./finishers { Field, Finisher, RaceClock }
import ./missing_chips
import ./plan { Plan }
import ./race_time
import ./ranking { Podium }
import ./rules { Rules }
import ./spelling
import ./standings { Standing, is_complete, is_in_reach }

pub fn show_plan(plan: Plan) -> Text {
  var text = line("{plan.rules.race}, {plan.rules.race_day}: the rules are valid")
  text += "\nCategories, in the order that they're decided\n"
  for index in plan.order { text += line("  {heading(plan.rules.categories[index])}") }
  text
}

// One category's part of the report, before its columns are lined up.
data Section { heading: Text = "", rows: List<List<Text>> = [], footer: Text = "" }

pub fn show_awards(rules: Rules, field: Field, outcomes: [Outcome]) -> Text {
  proved require are_fair(rules, field, outcomes)
  claim never panics

  finishers = field.finishers.size.with_noun("finisher", "finishers")
  title = line("{rules.race}, {rules.race_day}: {finishers}")
  shown = sections(rules, field, outcomes).map(section => {
    line(section.heading) + unicode.format_table(section.rows, [:left, :right]) + section.footer
  })

  title
    + "\n"
    + shown.join("\n")
    + show_left_out(rules, field)
    + show_missing_chips(rules, field, outcomes)
    + show_unmatched_values(rules, field)
}

// Categories are shown in the order that the rules list them.
fn sections(rules: Rules, field: Field, outcomes: [Outcome]) -> List<Section> {
  proved require are_fair(rules, field, outcomes)
  claim result.size == rules.categories.size
  claim every outcome in outcomes { shows(result[outcome.category], rules, field, outcome) }
  claim every i, outcome in outcomes {
    shows_all_in_reach(result[outcome.category].rows, rules, field, outcomes[..i], outcome)
  }

  claim never panics

  var all = List.filled(rules.categories.size, Section {})
  for i, outcome in outcomes {
    invariant every each in outcomes[..i] {
      0 <= each.category < all.size and shows(all[each.category], rules, field, each)
    }

    invariant every j in 0..i {
      shows_all_in_reach(all[outcomes[j].category].rows, rules, field, outcomes[..j], outcomes[j])
    }

    all[outcome.category] = section_for(rules, field, outcomes[..i], outcome)
  }

  all
}

fn section_for(rules: Rules, field: Field, earlier: [Outcome], outcome: Outcome) -> Section {
  proved require is_fair(rules, field, earlier, outcome)
  proved require every each in earlier { 0 <= each.category < rules.categories.size }
  claim shows(result, rules, field, outcome)
  claim shows_all_in_reach(result.rows, rules, field, earlier, outcome)
  claim never panics

  category = rules.categories[outcome.category]
  listed = standings.of(rules, field, earlier, outcome)
  prove every row in listed {
    if row.verdict is :gave_up(kept) { 0 <= kept.category < rules.categories.size }
  }

  rows = listed.map(row => show_standing(rules, category, row))
  prove rows.size == listed.size
  prove every i, row in listed { shows_standing(rows[i], row) }
  proof rows_show_the_winners(rows, listed, field, outcome.winners)
  proof rows_show_all_in_reach(rows, listed, rules, field, earlier, outcome)
  Section { heading: heading(category), rows, footer: footer(category, outcome.winners.size) }
}

// The first cell is empty, to indent the table.
fn show_standing(rules: Rules, category: Category, row: Standing) -> List<Text> {
  claim shows_standing(result, row)
  claim has_time(result, row.runner, category)

  [
    "",
    if row.verdict is :won(_) { ordinal(row.place) } else { "-" },
    race_time.format(row.runner.time_on(category.clock)),
    "#{row.runner.bib}",
    row.runner.name,
    remarks(rules, category, row).join("; "),
  ]
}

fn remarks(rules: Rules, category: Category, row: Standing) -> List<Text> {
  var said = List<Text>()
  match row.verdict {
    :won(was) => if was != row.place { said.push("passed down: moves up from {ordinal(was)}") }
    :gave_up(kept) => {
      award = "{ordinal(kept.place)} in {rules.categories[kept.category].name}"
      said.push("gives up {ordinal(row.place)} to keep {award} (one award, line {kept.line})")
    }
  }

  tie_clock = if row.had_tie_broken { category.tie_clock } else { none }
  if tie_clock is some(clock) {
    said.push("tie broken by {clock.name} time {race_time.format(row.runner.time_on(clock))}")
  }

  if row.runner.chip is none and (category.clock == :chip or tie_clock == :chip) {
    said.push("no chip time, so timed from the gun")
  }

  said
}

fn heading(category: Category) -> Text {
  places = category.places.with_noun("place", "places")
  ties = if category.tie_clock is some(clock) { ", ties broken by {clock.name} time" } else { "" }
  "{category.name}: {places} by {category.clock.name} time{ties}"
}

// Says why a category didn't give as many prizes as it has places.
fn footer(category: Category, prizes: Int) -> Text {
  if prizes < category.places {
    unfilled = (category.places - prizes).with_noun("place", "places")
    line("  No eligible finisher is left for {unfilled}.")
  } else if prizes > category.places {
    line("  The tie takes {(prizes - category.places).with_noun("extra prize", "extra prizes")}.")
  } else {
    ""
  }
}

// A blank cell may have cost someone a prize, so the director is told before the ceremony.
fn show_left_out(rules: Rules, field: Field) -> Text {
  notes = blank_cells.left_out(rules, field)
    .map(runner => { (runner, describe_blanks(runner, rules.columns)) })

  clock: RaceClock = if rules.columns.has(:gun) { :gun } else { :chip }
  show_runners("Left out of some categories by a blank cell", clock, notes)
}

fn describe_blanks(runner: Finisher, columns: Columns) -> Text {
  var blanks = List<Text>()
  if runner.gender is none and columns.has(:gender) { blanks.push("gender") }
  if runner.age is none and columns.has(:born) { blanks.push("birth date") }
  if runner.age is none and columns.has(:age) { blanks.push("age") }
  "no " + blanks.join(" or ")
}

fn show_missing_chips(rules: Rules, field: Field, outcomes: [Outcome]) -> Text {
  proved require are_fair(rules, field, outcomes)

  notes = missing_chips.possible_losses(rules, field, outcomes).map(loss => {
    (loss.runner, loss.categories.map(category => rules.categories[category].name).join(", "))
  })

  show_runners("No chip time, which may have cost a prize", :gun, notes)
}

// The runners come in the field's order, so sorting by a bib's size puts those who tie in order of
// bib.
fn show_runners(title: Str, clock: RaceClock, take notes: List<(Finisher, Text)>) -> Text {
  notes.sort_by(((runner, _)) => (runner.time_on(clock), runner.bib.size))
  var cells = List<List<Text>>()
  for (runner, note) in notes {
    cells.push(["", race_time.format(runner.time_on(clock)), "#{runner.bib}", runner.name, note])
  }

  show_list("{title}, with {clock.name} times", unicode.format_table(cells, []))
}

// These aren't rejected, since a race may truly have nobody in a division.
fn show_unmatched_values(rules: Rules, field: Field) -> Text {
  lines = spelling.unmatched_values(rules, field).map(each => {
    line("  \"{each.value.written}\" in \"{each.column.written}\" (line {each.value.line})")
  })

  show_list("No finisher has these values, so check their spelling", lines.join(""))
}

fn show_list(title: Str, lines: Str) -> Text {
  if lines.is_empty() { "" } else { "\n{title}\n{lines}" }
}

// Names come from files that other people wrote, and mustn't be able to drive the terminal.
fn line(text: Str) -> Text { printf.replace_control_chars(text) + "\n" }

fn ordinal(place: Int) -> Text {
  claim is_ordinal(result, place)

  if place % 100 is 11..=13 { return "{place}th" }
  match place % 10 {
    1 => "{place}st"
    2 => "{place}nd"
    3 => "{place}rd"
    else => "{place}th"
  }
}

expect [1, 2, 3, 4, 11, 12, 13, 21, 102, 111].map(place => ordinal(place)).join(" ")
  == "1st 2nd 3rd 4th 11th 12th 13th 21st 102nd 111th"
