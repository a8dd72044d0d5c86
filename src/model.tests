// Compares the whole program with a plain reading of SPEC.md, on small races that are full of ties.
// The model calls none of the program's code.
import random
import server/scenarios { run_command, write_file }
import ./main

// These are the days on each side of a birthday that matters, for a race on 2027-05-16.
table Birth         | date: Str    | age: Int {
  turns_40_tomorrow | "1987-05-17" | 39
  turns_40_today    | "1987-05-16" | 40
  turns_50_tomorrow | "1977-05-17" | 49
  turns_50_today    | "1977-05-16" | 50
}

table Who  | words: Str          | genders: Str | youngest: Int | oldest: Int {
  everyone | "everyone"          | "FM"         | 0             | 99
  women    | "women"             | "F"          | 0             | 99
  men      | "men"               | "M"          | 0             | 99
  masters  | "everyone aged 40+" | "FM"         | 40            | 99
  forties  | "women aged 40-49"  | "F"          | 40            | 49
}

data Entrant { bib: Int, gender: Text, birth: Birth, gun: Int, chip: Int?, is_disqualified: Bool }
data Prize { name: Text, who: Who, places: Int, is_by_chip: Bool, breaks_ties: Bool }

// `prizes` is in order of precedence, and each of `limits` is a one-award rule's names.
data Race { prizes: List<Prize>, limits: List<List<Text>>, entrants: List<Entrant> }

fn make_race(edit rng: random.Rng) -> Race {
  prizes = List.filled_by(4, i => Prize {
    name: "P{i}",
    who: Who.all[rng.below(5)],
    places: 1 + rng.below(3),
    is_by_chip: rng.below(2) == 0,
    breaks_ties: rng.below(2) == 0,
  })

  limits = List.filled_by(3, _ => prizes.map(prize => prize.name).filter(_ => rng.below(3) > 0))
  entrants = List.filled_by(rng.below(14), bib => Entrant {
    bib,
    gender: if rng.below(3) == 0 { "M" } else { "F" },
    birth: Birth.all[rng.below(4)],
    gun: 34 + rng.below(5),
    chip: if rng.below(6) == 0 { none } else { 30 + rng.below(5) },
    is_disqualified: rng.below(8) == 0,
  })

  Race { prizes, limits: limits.filter(names => names.size > 1), entrants }
}

fn shuffled_lines(take lines: List<Text>, edit rng: random.Rng) -> Text {
  rng.shuffle(edit lines)
  lines.join("\n")
}

fn rules_file(race: Race, edit rng: random.Rng) -> Text {
  var lines = List<Text>()
  for i, prize in race.prizes {
    (clock, other) = if prize.is_by_chip { ("chip", "gun") } else { ("gun", "chip") }
    ties = if prize.breaks_ties { "break ties by {other}" } else { "" }
    lines.push(
      "category \"{prize.name}\" for {prize.who.words} places {prize.places} clock {clock} {ties}"
    )
    if i > 0 {
      lines.push("precedence \"{race.prizes[i - 1].name}\" over \"{prize.name}\"")
    }
  }

  for names in race.limits { lines.push("one award among \"{names.join("\", \"")}\"") }
  "race \"10K\" on 2027-05-16\n" + shuffled_lines(lines, edit rng)
}

fn results_file(race: Race, edit rng: random.Rng) -> Text {
  rows = race.entrants.map(entrant => {
    chip = if entrant.chip is some(minutes) { "{minutes}:00" } else { "" }
    status = if entrant.is_disqualified { "DQ" } else { "" }
    "{entrant.bib},R,{entrant.gender},{entrant.birth.date},{entrant.gun}:00,{chip},{status}"
  })

  "bib,name,gender,born,gun,chip,status\n" + shuffled_lines(rows, edit rng)
}

fn score(entrant: Entrant, prize: Prize) -> Int {
  chip = entrant.chip else entrant.gun
  (first, second) = if prize.is_by_chip { (chip, entrant.gun) } else { (entrant.gun, chip) }
  100 * first + if prize.breaks_ties { second } else { 0 }
}

// `kept` names the award that a runner keeps in place of this one, as in "2nd in P0".
data Line { prize: Text, bib: Int, place: Int, kept: Text?, moves_up_from: Int? }

// Calls the runners up in order of time, as an announcer would, until each prize's places are gone.
fn announce(race: Race) -> List<Line> {
  var lines = List<Line>()
  for prize in race.prizes {
    eligible = race.entrants.filter(entrant => {
      not entrant.is_disqualified
        and prize.who.genders.contains(entrant.gender)
        and prize.who.youngest <= entrant.birth.age <= prize.who.oldest
    })

    var given = 0, called = 0
    for time in 0..4000 {
      if given >= prize.places { break }
      (place, rank) = (given + 1, called + 1)
      for entrant in eligible {
        if score(entrant, prize) != time { continue }
        called += 1
        kept = rival_award(race, lines, prize, entrant.bib)
        if kept is none { given += 1 }
        moves_up_from: Int? = if kept is none and rank != place { rank } else { none }
        lines.push(Line { prize: prize.name, bib: entrant.bib, place, kept, moves_up_from })
      }
    }
  }

  lines
}

fn rival_award(race: Race, lines: [Line], prize: Prize, bib: Int) -> Text? {
  held = try lines.first_where(line => {
    line.bib == bib
      and line.kept is none
      and race.limits.any(names => names.has(line.prize) and names.has(prize.name))
  })

  "{["1st", "2nd", "3rd"][held.place - 1]} in {held.prize}"
}

fn leading_number(text: Str) -> Int {
  text[..text.skip(0, ascii_set("0123456789"))].to_int() else panic("expected a number")
}

fn read_report(report: Str) -> List<Line> {
  var lines = List<Line>(), prize = ""
  for text in report.lines() {
    if text.starts_with("P") { prize = text[..2] }
    (_, some(from_bib)) = text.cut('#') else continue
    given_up = text.cut_text("gives up ").1
    lines.push(Line {
      prize,
      bib: leading_number(from_bib),
      place: leading_number(given_up else text.trim()),
      kept: text.cut_text("to keep ").1.map(rest => copy rest.cut_text(" (").0),
      moves_up_from: text.cut_text("moves up from ").1.map(rest => leading_number(rest)),
    })
  }

  lines.sorted_by(line => line.prize[..])
}

test "the report matches the model, however the rows are shuffled" (seed: u64) with scenarios {
  var rng = random.new(seed)
  race = make_race(edit rng)
  files = [
    ("rules", rules_file(race, edit rng)),
    ("results", results_file(race, edit rng)),
    ("shuffled", results_file(race, edit rng)),
  ]
  scenarios.run(main.main, autostart: false, () => {
    for (name, text) in files { write_file(name, text) }
    run = run_command("rules results")
    expect run.exit_code == 0 and read_report(run.stdout) == announce(race)
    expect run_command("rules shuffled") == run
  })
}
