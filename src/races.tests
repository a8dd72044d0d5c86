// Makes up small races for model_checks.tests, and writes their two files. Everything is drawn from
// a few values, so that ties and overlaps are common. This calls none of the program's code.
import random { Rng }

// These are the days on each side of a birthday that matters, for a race on 2027-05-16.
pub table Birth     | date: Str    | age: Int {
  turns_40_tomorrow | "1987-05-17" | 39
  turns_40_today    | "1987-05-16" | 40
  turns_50_tomorrow | "1977-05-17" | 49
  turns_50_today    | "1977-05-16" | 50
}

pub table Band | words: Str | youngest: Int | oldest: Int {
  young        | "0-39"     | 0             | 39
  forties      | "40-49"    | 40            | 49
  senior       | "50+"      | 50            | 99
  masters      | "40+"      | 40            | 99
}

// Some of these are the same time written in two ways, and others differ by less than a second.
pub table Time | written: Str   | shown: Str     | millis: Int {
  first        | "59:58.9"      | "59:58.9"      | 3_598_900
  whole        | "59:59"        | "59:59"        | 3_599_000
  whole_padded | "0:59:59.000"  | "59:59"        | 3_599_000
  thousandth   | "59:59.001"    | "59:59.001"    | 3_599_001
  hundredths   | "59:59.09"     | "59:59.09"     | 3_599_090
  tenth        | "59:59.10"     | "59:59.1"      | 3_599_100
  hour         | "1:00:00"      | "1:00:00"      | 3_600_000
  sixty        | "60:00"        | "1:00:00"      | 3_600_000
  almost_a_day | "23:59:59.999" | "23:59:59.999" | 86_399_999
  day          | "1440:00"      | "24:00:00"     | 86_400_000
  hours        | "35:42:00"     | "35:42:00"     | 128_520_000
}

const slow_times: List<Time> = [:almost_a_day, :day, :hours]

pub const genders: List<Text> = ["F", "M", "X", ""]
pub const cities: List<Text> = ["Easton", "EASTON", "Massy", "St Ives", ""]
pub const clubs: List<Text> = ["Harriers", "Striders", ""]

// Nobody has the first two, and the others only belong in one of the columns.
const misspellings: List<Text> = ["Eastno", "EASTNO", "Massy", "Harriers"]

pub data Person { gender: Text, birth: Birth?, city: Text, club: Text }
pub data Entrant { bib: Int, name: Text, person: Person, gun: Time, chip: Time?, status: Text }

pub data Where { column: Text, values: List<Text>, is_negated: Bool }

// `gender` is blank if the prize is for everyone.
pub data Prize {
  name: Text,
  gender: Text,
  aged: Band?,
  groups: List<Band>,
  wheres: List<Where>,
  places: Int,
  is_by_chip: Bool,
  breaks_ties: Bool,
}

pub type Statement =
  | category(Prize)
  | precedence(List<Text>)
  | one_award(List<Text>)
  | fastest(Time)
  | slowest(Time)
  | oldest(Int)
  | column(Text, List<Text>)  // With no headings, this is `no column`.
  | dates(Text)
  | keep_first
  | blank

// Each statement has a line of its own, and the first is on line 2.
pub data Race { statements: List<Statement>, entrants: List<Entrant>, status_heading: Text }

fn stated_headings(statements: [Statement], column: Str) -> List<Text>? {
  for statement in statements {
    if statement is :column(name, headings) and name == column { return headings }
  }

  none
}

fn lacks(statements: [Statement], column: Str) -> Bool { statements.has(:column(column, [])) }

// There are none if the file doesn't give this column.
pub fn Race.headings(self, column: Str) -> List<Text> {
  if stated_headings(@statements, column) is some(stated) { return stated }
  match column {
    "name" => ["Name"]
    "gender" => ["GENDER"]
    "born" if stated_headings(@statements, "age") is not none => []
    "age" => []
    "status" => [@status_heading]
    else => [column]
  }
}

// The same runners and prizes, with each rule on the same line.
pub fn Race.in_standard_form(self) -> Race {
  statements =
    @statements.map(each => if each is :column(_, _) | :dates(_) { Statement.blank } else { each })
  Race { ..self, statements }
}

fn different(cells: [Text]) -> List<Text> { Set.of(cells.map(cell => cell.lower_ascii())).keys() }

// Everyone who could enter. The rules can't know that nobody has a misspelled value.
pub fn every_person() -> List<Person> {
  (any_city, any_club) = (different(cities + misspellings), different(clubs + misspellings))
  var people = List<Person>()
  for gender in genders {
    for birth in Birth.all {
      for city in any_city {
        for club in any_club { people.push(Person { gender, birth, city, club }) }
      }
    }
  }

  people
}

fn pick<T: Copy>(edit rng: Rng, choices: [T]) -> T { choices[rng.below(choices.size)] }

fn one_in(edit rng: Rng, n: Int) -> Bool { rng.below(n) == 0 }

fn make_entrant(edit rng: Rng, bib: Int) -> Entrant {
  gun = pick(edit rng, Time.all.filter(time => not slow_times.has(time)))
  chip = pick(edit rng, Time.all.filter(time => time.millis <= gun.millis))
  Entrant {
    bib,
    name: pick(edit rng, ["Ann", "Zoë Lee", "Lee, Ann", "Bo; Jr", "Cy \"Ace\" Fox", "A|B"]),
    person: Person {
      gender: if one_in(edit rng, 2) { "F" } else { pick(edit rng, genders) },
      birth: if one_in(edit rng, 8) { none } else { pick(edit rng, Birth.all) },
      city: pick(edit rng, cities),
      club: pick(edit rng, clubs),
    },
    gun,
    chip: if one_in(edit rng, 6) { none } else { chip },
    status: if one_in(edit rng, 8) { "DQ" } else { "" },
  }
}

fn make_where(edit rng: Rng) -> Where {
  (column, cells) = if one_in(edit rng, 3) { ("club", clubs) } else { ("city", cities) }
  values = List.filled_by(1 + rng.below(2), _ => {
    pick(edit rng, if one_in(edit rng, 5) { misspellings[..] } else { cells[..cells.size - 1] })
  })

  Where {
    column: if one_in(edit rng, 3) { column.upper_ascii() } else { column },
    values,
    is_negated: one_in(edit rng, 2),
  }
}

fn make_prize(edit rng: Rng, name: Str) -> Prize {
  groupings: List<List<Band>> = [[:young, :forties, :senior], [:masters, :young], [:young, :senior]]
  groups: List<Band> = if one_in(edit rng, 3) { pick(edit rng, groupings) } else { [] }
  Prize {
    name,
    gender: if one_in(edit rng, 2) { "" } else { pick(edit rng, genders) },
    aged: if groups.is_empty() and one_in(edit rng, 3) { pick(edit rng, Band.all) } else { none },
    groups,
    wheres: List.filled_by(pick(edit rng, [0, 0, 0, 1, 2]), _ => make_where(edit rng)),
    places: 1 + rng.below(3),
    is_by_chip: one_in(edit rng, 2),
    breaks_ties: one_in(edit rng, 2),
  }
}

// A rule may name all of a prize's age groups, or just one.
fn mention(edit rng: Rng, prize: Prize) -> Text {
  if prize.groups.is_empty() or one_in(edit rng, 2) { return prize.name }
  "{prize.name} {pick(edit rng, prize.groups).words}"
}

// Draws the lines that describe a timer's file.
pub fn make_description(edit rng: Rng) -> List<Statement> {
  choices: List<List<List<Statement>>> = [
    [[], [:column("bib", ["Bib #"])]],
    [[], [:column("name", ["Last, First"])], [:column("name", ["First", "Middle", "Name"])]],
    [[], [:column("gender", ["M|F"])], [:column("gender", [])]],
    [
      [],
      [:column("born", ["DOB"])],
      [:column("born", [])],
      [:column("age", ["Age"])],
      [:column("age", ["born"]), :column("born", [])],
    ],
    [[], [:dates("month")], [:dates("day")]],
    [
      [],
      [:column("gun", ["chip"]), :column("chip", ["gun"])],
      [:column("gun", []), :column("chip", ["Net Time"])],
      [:column("chip", [])],
    ],
    [[], [:column("status", ["Outcome"])]],
  ]
  choices.flat_map(each => pick(edit rng, each))
}

fn Prize.fitted_to(take self, description: [Statement]) -> Prize {
  if lacks(description, "gender") { @gender = "" }
  if lacks_ages(description) { (@aged, @groups) = (none, []) }
  if lacks(description, "gun") { (@is_by_chip, @breaks_ties) = (true, false) }
  if lacks(description, "chip") { (@is_by_chip, @breaks_ties) = (false, false) }
  self
}

fn Entrant.fitted_to(take self, description: [Statement]) -> Entrant {
  if lacks(description, "gender") { @person.gender = "" }
  if lacks_ages(description) { @person.birth = none }
  if lacks(description, "gun") { @chip = @chip else @gun }
  if lacks(description, "chip") { @chip = none }
  self
}

fn lacks_ages(description: [Statement]) -> Bool {
  lacks(description, "born") and stated_headings(description, "age") is none
}

// The precedences follow the prizes' numbers, so they branch and join. Only the occasional stray
// one can close a circle.
pub fn make_race(edit rng: Rng, description: [Statement]) -> Race {
  prizes = List.filled_by(4, i => make_prize(edit rng, "P{i}").fitted_to(description))
  var statements = prizes.map(prize => Statement.category(prize)) + description
  for _ in 0..3 {
    chain = prizes.filter(_ => one_in(edit rng, 2)).map(prize => mention(edit rng, prize))
    if chain.size > 1 { statements.push(:precedence(chain)) }
    rivals = prizes.filter(_ => not one_in(edit rng, 3)).map(prize => mention(edit rng, prize))
    if rivals.size > 1 { statements.push(:one_award(rivals)) }
  }

  if one_in(edit rng, 3) {
    stray = List.filled_by(2, _ => pick(edit rng, prizes))
    statements.push(:precedence(stray.map(prize => mention(edit rng, prize))))
  }

  // One of each pair just lets everyone through.
  if one_in(edit rng, 6) {
    statements.push(:fastest(pick(edit rng, [Time.first, Time.whole])))
  }

  if one_in(edit rng, 6) { statements.push(:oldest(pick(edit rng, [50, 49]))) }
  if one_in(edit rng, 3) {
    statements.push(:slowest(pick(edit rng, slow_times + [Time.hour])))
  }

  rng.shuffle(edit statements)
  var entrants =
    List.filled_by(rng.below(30), bib => make_entrant(edit rng, bib).fitted_to(description))
  if one_in(edit rng, 4) and edit entrants.last() is some(last) {
    last.gun = pick(edit rng, slow_times)
    if lacks(description, "gun") or (last.chip is not none and one_in(edit rng, 2)) {
      last.chip = last.gun
    }
  }

  names_status = stated_headings(description, "status") is not none
  Race {
    statements,
    entrants,
    status_heading: if one_in(edit rng, 12) and not names_status { "result" } else { "status" },
  }
}

// The time that says which of a runner's rows came first.
pub fn Race.finish(self, row: Entrant) -> Int {
  if lacks(@statements, "gun") and row.chip is some(chip) { chip.millis } else { row.gun.millis }
}

// Gives some finishers more rows, with everything drawn anew but the bib and the name. In most
// races, all or nearly all of those are then made to agree. Now and then one more row takes a bib,
// whatever its own name and status.
pub fn Race.add_repeats(edit self, edit rng: Rng) {
  percent_careless = pick(edit rng, [0, 0, 5, 100])
  for first in @entrants.filter(entrant => entrant.status == "") {
    var earliest = copy first
    for _ in 0..rng.below(4) {
      var again = make_entrant(edit rng, first.bib).fitted_to(@statements)
      if rng.below(100) >= percent_careless {
        if again.person.gender != "" { again.person.gender = first.person.gender }
        if again.person.birth is not none { again.person.birth = first.person.birth }
        if @finish(again) == @finish(earliest) { again = Entrant { ..earliest, gun: again.gun } }
      }

      if @finish(again) < @finish(earliest) { earliest = again }
      @entrants.push(Entrant { ..again, name: first.name, status: "" })
    }
  }

  if one_in(edit rng, 6) {
    bib = rng.below(5)
    @entrants.push(make_entrant(edit rng, bib).fitted_to(@statements))
  }
}

fn quoted(names: [Text], between: Str) -> Text { names.map(name => "\"{name}\"").join(between) }

table who(gender: Str) -> Str {
  "F"  => "women"
  "M"  => "men"
  "X"  => "nonbinary"
  else => "everyone"
}

fn category_line(prize: Prize) -> Text {
  var line = "category \"{prize.name}\" for {who(prize.gender)}"
  if prize.aged is some(band) { line += " aged {band.words}" }
  if not prize.groups.is_empty() {
    line += " age groups " + prize.groups.map(band => "{band.words}").join(", ")
  }

  for each in prize.wheres {
    verb = if each.is_negated { "is not" } else { "is" }
    line += " where \"{each.column}\" {verb} {quoted(each.values, " or ")}"
  }

  (clock, other) = if prize.is_by_chip { ("chip", "gun") } else { ("gun", "chip") }
  line += " places {prize.places} clock {clock}"
  if prize.breaks_ties { line += " break ties by {other}" }
  line
}

pub fn rules_file(race: Race) -> Text {
  lines = race.statements.map(statement => match statement {
    :category(prize) => category_line(prize)
    :precedence(names) => "precedence " + quoted(names, " over ")
    :one_award(names) => "one award among " + quoted(names, ", ")
    :fastest(time) => "fastest time {time.written}"
    :slowest(time) => "slowest time {time.written}"
    :oldest(age) => "oldest age {age}"
    :column(name, []) => "no column {name}"
    :column(name, headings) => "column {name} is " + quoted(headings, ", ")
    :dates(first) => "dates {first} first"
    :keep_first => "keep first finish"
    :blank => ""
  })

  "race \"10K\" on 2027-05-16\n" + lines.join("\n")
}

fn write_date(race: Race, birth: Birth, edit rng: Rng) -> Text {
  [year, padded, day] = birth.date.split('-').list() else panic("a date has three parts")
  (month, gap) = (padded[rng.below(2)..], pick(edit rng, ["/", ".", "-"]))
  if one_in(edit rng, 4) { return birth.date }
  if race.statements.has(:dates("month")) { return [month, day, year].join(gap) }
  if race.statements.has(:dates("day")) { return [day, month, year].join(gap) }
  birth.date
}

const value_columns: List<Text> = ["bib", "gender", "born", "age", "gun", "chip", "status"]

fn value_of(race: Race, entrant: Entrant, column: Str, edit rng: Rng) -> Text {
  match (column, entrant.person.birth) {
    ("bib", _) => "{entrant.bib}"
    ("gender", _) => entrant.person.gender
    ("born", some(birth)) => write_date(race, birth, edit rng)
    ("born", none) => ""
    ("age", some(birth)) => birth.age.zero_pad(2 + rng.below(2))
    ("age", none) => "0".repeat(rng.below(4))
    ("gun", _) => entrant.gun.written
    ("chip", _) => if entrant.chip is some(chip) { chip.written } else { "" }
    else => entrant.status
  }
}

fn cells_of(race: Race, entrant: Entrant, edit rng: Rng) -> List<Text> {
  (first, last) = entrant.name.cut(' ')
  name: List<Text> = if race.headings("name").size == 1 {
    [entrant.name]
  } else {
    [first, "", last else ""]
  }

  given = value_columns.filter(column => not race.headings(column).is_empty())
  values = given.map(column => value_of(race, entrant, column, edit rng))
  name
    + values.map(text => disguise(text, false, edit rng))
    + [entrant.person.city, entrant.person.club].map(text => disguise(text, true, edit rng))
}

const separators: List<Text> = [",", ";", "\t", "|"]

fn write_cell(text: Str, separator: Str, edit rng: Rng) -> Text {
  needs_quotes = text.contains(separator) or text.has('"') or text.has('\n')
  cell = if needs_quotes or one_in(edit rng, 8) { "\"{text.replace("\"", "\"\"")}\"" } else { text }
  if one_in(edit rng, 8) { " {cell}  " } else { cell }
}

const invisibles: List<Text> = ["\u{feff}", "\u{200b}", "\u{200e}", "\u{ad}", "\u{2060}"]

// Sometimes returns another text that looks the same. Only words are changed in the middle.
fn disguise(text: Str, is_words: Bool, edit rng: Rng) -> Text {
  if not one_in(edit rng, 6) { return text }
  unseen = pick(edit rng, invisibles)
  middle: Text = if is_words {
    text.replace("t", "t{unseen}").replace(" ", pick(edit rng, ["\u{a0}", "  ", " {unseen} "]))
  } else {
    text
  }

  pick(edit rng, ["{unseen}{middle}", "{middle} {unseen}", "{unseen}\u{a0}{middle}{unseen}"])
}

// Each call puts the rows and columns in another order, and picks its own separator, line ending,
// quotes, spaces, invisible characters and empty rows.
pub fn results_file(race: Race, edit rng: Rng) -> Text {
  separator = pick(edit rng, separators)
  headings = race.headings("name")
    + value_columns.flat_map(column => race.headings(column))
    + ["City", "club"]

  // An extra column is full of another separator, to mislead a guess.
  decoy = pick(edit rng, separators.filter(each => each != separator))
  var rows = race.entrants.map(entrant => {
    cells_of(race, entrant, edit rng)
      + [pick(edit rng, ["y{decoy}n", "y{decoy}n", "y{decoy}n", "two\nlines"])]
  })

  rng.shuffle(edit rows)
  rows.insert(0, headings.map(text => disguise(text, true, edit rng)) + ["notes{decoy}".repeat(12)])

  var columns = List.filled_by(headings.size + 1, i => i), lines = List<Text>()
  rng.shuffle(edit columns)
  for row in rows {
    if one_in(edit rng, 10) {
      lines.push(" {separator}".repeat(rng.below(12)) + disguise(" ", false, edit rng))
    }

    lines.push(columns.map(i => write_cell(row[i], separator, edit rng)).join(separator))
  }

  ending = pick(edit rng, ["\n", "\r\n"])
  lines.join(ending) + pick(edit rng, ["", ending])
}
