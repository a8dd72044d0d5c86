// Lays out the awards for the director to read.
import printf
import unicode
import ./awards { Outcome }
import ./categories { Category }
import ./finishers { Field, Finisher }
import ./race_time
import ./rules { Rules }

// Categories are shown in the order that the rules list them.
pub fn show_awards(rules: Rules, field: Field, outcomes: [Outcome]) -> Text {
  finishers = field.finishers.size.with_noun("finisher", "finishers")
  var text = line("{rules.race}, {rules.race_day}: {finishers}")
  for outcome in outcomes.sorted_by(outcome => outcome.category) {
    text += "\n" + show_category(rules.categories[outcome.category], field, outcome)
  }

  text
}

fn show_category(category: Category, field: Field, outcome: Outcome) -> Text {
  var rows = List<List<Text>>()
  winners = field.finishers.filter(runner => outcome.winners.has(runner.bib))
  for runner in winners.sorted_by(runner => (category.mark(runner), runner.bib.size)) {
    place = outcome.winners.get(runner.bib) else panic("a winner has a place")
    rows.push([
      "",
      ordinal(place),
      race_time.format(runner.time_on(category.clock)),
      "#{runner.bib}",
      runner.name,
    ])
  }

  line(heading(category))
    + unicode.format_table(rows, [:left, :right])
    + footer(category, rows.size)
}

fn heading(category: Category) -> Text {
  places = category.places.with_noun("place", "places")
  ties = if category.tie_clock is some(clock) { ", ties broken by {clock.name} time" } else { "" }
  "{category.name}: {places} by {category.clock.name} time{ties}"
}

// Says why a category didn't give as many prizes as it has places.
fn footer(category: Category, prizes: Int) -> Text {
  if prizes < category.places {
    unfilled = (category.places - prizes).with_noun("place", "places")
    line("  No eligible finisher is left for {unfilled}.")
  } else if prizes > category.places {
    line("  The tie takes {(prizes - category.places).with_noun("extra prize", "extra prizes")}.")
  } else {
    ""
  }
}

// Names come from files that other people wrote, and mustn't be able to drive the terminal.
fn line(text: Str) -> Text { printf.replace_control_chars(text) + "\n" }

fn ordinal(place: Int) -> Text {
  if place % 100 is 11..=13 { return "{place}th" }
  match place % 10 {
    1 => "{place}st"
    2 => "{place}nd"
    3 => "{place}rd"
    else => "{place}th"
  }
}

expect [1, 2, 3, 4, 11, 12, 13, 21, 102, 111].map(place => ordinal(place)).join(" ")
  == "1st 2nd 3rd 4th 11th 12th 13th 21st 102nd 111th"
