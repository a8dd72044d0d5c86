// A slow, plain reading of SPEC.md and README.md, which says what the command should print for a
// race. It calls none of the program's code. model_checks.tests compares the two.
import ./races { Band, Entrant, Person, Prize, Race, Time }

// A prize, or one of its age groups.
pub data Contest { name: Text, prize: Prize, band: Band? }

// These are in the order that they're written.
pub fn contests_of(race: Race) -> List<Contest> {
  var contests = List<Contest>()
  for statement in race.statements {
    :category(prize) = statement else continue
    if prize.groups.is_empty() {
      contests.push(Contest { name: prize.name, prize, band: prize.aged })
    }

    for band in prize.groups {
      contests.push(Contest { name: "{prize.name} {band.words}", prize, band })
    }
  }

  contests
}

fn Contest.is_among(self, names: [Text]) -> Bool { names.has(@name) or names.has(@prize.name) }

fn Contest.is_open_to(self, person: Person) -> Bool {
  is_of_age = @band is not some(band)
    or (person.birth is some(birth) and band.youngest <= birth.age <= band.oldest)
  is_of_age
    and (@prize.gender == "" or @prize.gender == person.gender)
    and @prize.wheres.all(each => {
      each.values.any(value => has_value(person, each.column, value)) != each.is_negated
    })
}

fn has_value(person: Person, column: Str, value: Str) -> Bool {
  cell = if column.lower_ascii() == "city" { person.city } else { person.club }
  value.lower_ascii() == cell.lower_ascii()
}

// The line of the first one-award rule that names both.
pub fn one_award_line(race: Race, a: Contest, b: Contest) -> Int? {
  2 + try race.statements.find_where(statement => {
    statement is :one_award(names) and a.is_among(names) and b.is_among(names)
  })
}

pub data Step { higher: Text, lower: Text, line: Int }

// Each pair of contests that a precedence names directly.
pub fn steps_of(race: Race) -> List<Step> {
  contests = contests_of(race)
  var steps = List<Step>()
  for i, statement in race.statements {
    :precedence(names) = statement else continue
    for k in 1..names.size {
      for higher in contests.filter(each => each.is_among([names[k - 1]])) {
        for lower in contests.filter(each => each.is_among([names[k]])) {
          steps.push(Step { higher: higher.name, lower: lower.name, line: i + 2 })
        }
      }
    }
  }

  steps
}

// Each pair of names whose first takes precedence, directly or through others.
pub fn ranked_pairs(race: Race) -> Set<(Text, Text)> {
  var pairs = Set.of(steps_of(race).map(step => (step.higher, step.lower)))
  names = contests_of(race).map(contest => contest.name)
  for middle in names {
    for higher in names.filter(name => pairs.has((name, middle))) {
      for lower in names.filter(name => pairs.has((middle, name))) { pairs.add((higher, lower)) }
    }
  }

  pairs
}

fn has_circle(race: Race) -> Bool { ranked_pairs(race).any(((higher, lower)) => higher == lower) }

// The rivals that one person could win both of, with no precedence between them, each way around.
pub fn unranked_rivals(race: Race) -> List<(Contest, Contest)> {
  (contests, ranked, people) = (contests_of(race), ranked_pairs(race), races.every_person())
  var pairs = List<(Contest, Contest)>()
  for a in contests {
    for b in contests {
      if a == b or ranked.has((a.name, b.name)) or ranked.has((b.name, a.name)) { continue }
      if one_award_line(race, a, b) is none { continue }
      if people.any(person => a.is_open_to(person) and b.is_open_to(person)) { pairs.push((a, b)) }
    }
  }

  pairs
}

pub type Verdict = valid | circle | unranked_rivals

// The results aren't read unless the rules are valid.
pub fn judge_rules(race: Race) -> Verdict {
  if has_circle(race) { return :circle }
  if unranked_rivals(race).is_empty() { :valid } else { :unranked_rivals }
}

// Any order that respects precedence has to give the same winners. This takes the last one written
// that it can, so that it isn't the program's.
fn in_order_of_precedence(race: Race) -> List<Contest> {
  ranked = ranked_pairs(race)
  var waiting = contests_of(race), ordered = List<Contest>()
  while not waiting.is_empty() {
    next = waiting.find_last_where(
      each => waiting.all(other => not ranked.has((other.name, each.name)))
    ) else panic("there's no circle")
    ordered.push(waiting.remove(next))
  }

  ordered
}

fn finishers_of(race: Race) -> List<Entrant> {
  race.entrants.filter(entrant => entrant.status == "")
}

// The time that counts, and then the time on the other clock.
fn times(entrant: Entrant, prize: Prize) -> (Time, Time) {
  chip = entrant.chip else entrant.gun
  if prize.is_by_chip { (chip, entrant.gun) } else { (entrant.gun, chip) }
}

fn score(entrant: Entrant, prize: Prize) -> (Int, Int) {
  (time, other) = times(entrant, prize)
  (time.millis, if prize.breaks_ties { other.millis } else { 0 })
}

// `rank` is the place that the runner would have had if nobody had given up a prize.
data Call { contest: Contest, entrant: Entrant, place: Int, rank: Int, is_won: Bool }

// Calls the runners up in order of time, as an announcer would, until each contest's places are
// gone.
fn announce(race: Race, contests: [Contest]) -> List<Call> {
  var calls = List<Call>()
  for contest in contests {
    var waiting = finishers_of(race).filter(entrant => contest.is_open_to(entrant.person))
    var given = 0, called = 0
    while given < contest.prize.places {
      best = waiting.map(entrant => score(entrant, contest.prize)).min() else break
      (place, rank) = (given + 1, called + 1)
      for entrant in waiting.filter(each => score(each, contest.prize) == best) {
        is_won = rival_awards(race, calls, contest, entrant).is_empty()
        called += 1
        if is_won { given += 1 }
        calls.push(Call { contest, entrant, place, rank, is_won })
      }

      waiting.retain(entrant => score(entrant, contest.prize) != best)
    }
  }

  calls
}

fn rival_awards(race: Race, calls: [Call], contest: Contest, entrant: Entrant) -> List<Call> {
  calls.filter(call => {
    call.is_won
      and call.entrant.bib == entrant.bib
      and one_award_line(race, call.contest, contest) is not none
  })
}

// No race has more than 30 runners.
fn ordinal(place: Int) -> Text {
  match place {
    1 | 21 => "{place}st"
    2 | 22 => "{place}nd"
    3 | 23 => "{place}rd"
    else => "{place}th"
  }
}

fn counted(n: Int, noun: Str) -> Text {
  if n == 1 { "1 {noun}" } else { "{n} {noun}s" }
}

fn clocks(prize: Prize) -> (Text, Text) {
  if prize.is_by_chip { ("chip", "gun") } else { ("gun", "chip") }
}

fn call_line(race: Race, calls: [Call], call: Call) -> Text {
  (contest, prize, entrant) = (call.contest, call.contest.prize, call.entrant)
  (time, other_time) = times(entrant, prize)
  var remarks = List<Text>()
  if not call.is_won {
    kept = rival_awards(race, calls, contest, entrant)[0]
    line = one_award_line(race, kept.contest, contest) else panic("rivals share a rule")
    award = "{ordinal(kept.place)} in {kept.contest.name}"
    remarks.push("gives up {ordinal(call.place)} to keep {award} (one award, line {line})")
  } else if call.rank != call.place {
    remarks.push("passed down: moves up from {ordinal(call.rank)}")
  }

  had_tie_broken = finishers_of(race).any(other => {
    contest.is_open_to(other.person)
      and times(other, prize).0.millis == time.millis
      and score(other, prize) != score(entrant, prize)
  })

  if had_tie_broken {
    remarks.push("tie broken by {clocks(prize).1} time {other_time.shown}")
  }

  if entrant.chip is none and (prize.is_by_chip or had_tie_broken) {
    remarks.push("no chip time, so timed from the gun")
  }

  place = if call.is_won { ordinal(call.place) } else { "-" }
  "{place} {time.shown} #{entrant.bib} {entrant.name} {remarks.join("; ")}"
}

fn contest_lines(race: Race, calls: [Call], contest: Contest) -> List<Text> {
  (places, (clock, other)) = (contest.prize.places, clocks(contest.prize))
  ties = if contest.prize.breaks_ties { ", ties broken by {other} time" } else { "" }
  var lines: List<Text> = ["", "{contest.name}: {counted(places, "place")} by {clock} time{ties}"]
  own = calls.filter(call => call.contest == contest)
  for call in own { lines.push(call_line(race, calls, call)) }

  extra = own.count(call => call.is_won) - places
  if extra < 0 {
    lines.push("No eligible finisher is left for {counted(-extra, "place")}.")
  }

  if extra > 0 { lines.push("The tie takes {counted(extra, "extra prize")}.") }
  lines
}

// Whether some way of filling in the blanks would let this person in.
fn is_kept_out_by_a_blank(person: Person, contest: Contest) -> Bool {
  not contest.is_open_to(person) and races.genders.any(gender => races.Birth.all.any(birth => {
    contest.is_open_to(Person {
      ..person,
      gender: if person.gender == "" { gender } else { person.gender },
      birth: person.birth else birth,
    })
  }))
}

fn left_out_lines(race: Race) -> List<Text> {
  clock = if race.headings("gun").is_empty() { "chip" } else { "gun" }
  timed = finishers_of(race).map(each => {
    (each, if clock == "gun" { each.gun } else { each.chip else panic("a finisher has a time") })
  })

  var lines: List<Text> = ["", "Left out of some categories by a blank cell, with {clock} times"]
  for (entrant, time) in timed.sorted_by(each => each.1.millis) {
    if not contests_of(race).any(contest => is_kept_out_by_a_blank(entrant.person, contest)) {
      continue
    }

    var blanks = List<Text>()
    if entrant.person.gender == "" { blanks.push("gender") }
    if entrant.person.birth is none { blanks += ["born", "age"] }
    blanks.retain(column => not race.headings(column).is_empty())
    said = blanks.join(" or ").replace("born", "birth date")
    lines.push("{time.shown} #{entrant.bib} {entrant.name} no {said}")
  }

  if lines.size > 2 { lines } else { [] }
}

fn may_have_lost_by_chip(race: Race, calls: [Call], contest: Contest, entrant: Entrant) -> Bool {
  if entrant.chip is not none or not contest.is_open_to(entrant.person) { return false }
  winners = calls.filter(call => call.is_won and call.contest == contest).map(call => call.entrant)
  if winners.has(entrant) { return false }

  // An award that they'd have given up for this one is no reason for their not winning it.
  for held in rival_awards(race, calls, contest, entrant) {
    if ranked_pairs(race).has((held.contest.name, contest.name)) { return false }
  }

  contest.prize.is_by_chip
    or (contest.prize.breaks_ties
      and winners.any(winner => winner.gun.millis == entrant.gun.millis))
}

fn no_chip_lines(race: Race, calls: [Call]) -> List<Text> {
  var lines: List<Text> = ["", "No chip time, which may have cost a prize, with gun times"]
  for entrant in finishers_of(race).sorted_by(each => each.gun.millis) {
    lost = contests_of(race).filter(contest => may_have_lost_by_chip(race, calls, contest, entrant))
    if lost.is_empty() { continue }
    names = lost.map(contest => contest.name).join(", ")
    lines.push("{entrant.gun.shown} #{entrant.bib} {entrant.name} {names}")
  }

  if lines.size > 2 { lines } else { [] }
}

fn unmatched_value_lines(race: Race) -> List<Text> {
  var lines: List<Text> = ["", "No finisher has these values, so check their spelling"]
  for i, statement in race.statements {
    :category(prize) = statement else continue
    for each in prize.wheres {
      for value in each.values {
        start = "\"{value}\" in \"{each.column}\""
        if lines.any(line => line.lower_ascii().starts_with(start.lower_ascii())) { continue }
        if finishers_of(race).any(entrant => has_value(entrant.person, each.column, value)) {
          continue
        }

        lines.push("{start} (line {i + 2})")
      }
    }
  }

  if lines.size > 2 { lines } else { [] }
}

// `decided` is the order that the program lists. It only settles which of several kept awards is
// shown.
pub fn expected_report(race: Race, decided: [Text]) -> Text {
  calls = announce(race, in_order_of_precedence(race))
    .sorted_by(call => decided.find(call.contest.name) else panic("every category is listed"))
  var lines: List<Text> = ["10K, 2027-05-16: {counted(finishers_of(race).size, "finisher")}"]
  for contest in contests_of(race) { lines += contest_lines(race, calls, contest) }
  (lines + left_out_lines(race) + no_chip_lines(race, calls) + unmatched_value_lines(race)).join(
    "\n"
  )
}

fn slowest_time(race: Race) -> Time {
  for statement in race.statements {
    if statement is :slowest(limit) { return limit }
  }

  :almost_a_day
}

// A word of the message that this entrant's row is rejected with, if it is.
fn objection(race: Race, entrant: Entrant) -> Text? {
  if entrant.status != "" {
    return if race.status_heading == "status" { none } else { "\"{race.status_heading}\"" }
  }

  is_too_fast = race.statements.any(statement => {
    statement is :fastest(limit)
      and [entrant.gun, entrant.chip else entrant.gun].any(time => time.millis < limit.millis)
  })

  // A chip time is never the longer, and a gun time is read first.
  if entrant.gun.millis > slowest_time(race).millis { return "slowest" }

  is_too_old = race.statements.any(statement => {
    statement is :oldest(limit) and entrant.person.birth is some(birth) and birth.age > limit
  })

  if is_too_fast { "fastest" } else if is_too_old { "oldest" } else { none }
}

pub fn objections(race: Race) -> List<Text> {
  race.entrants.filter_map(entrant => objection(race, entrant))
}

// Whether two rows share a bib that only the director can settle.
pub fn has_disputed_bib(race: Race) -> Bool {
  race.entrants.group_by(entrant => entrant.bib).any((_, rows) => {
    rows.size > 1 and rows.any(row => {
      row.name != rows[0].name or (row.status != "" and race.status_heading == "status")
    })
  })
}

fn are_two_people(a: Person, b: Person) -> Bool {
  (a.gender != "" and b.gender != "" and a.gender != b.gender)
    or (a.birth is some(one) and b.birth is some(other) and one.age != other.age)
}

// Those of a runner's rows that have their lowest time.
pub fn first_rows(race: Race, rows: [Entrant]) -> List<Entrant> {
  rows.filter(row => rows.all(other => race.finish(row) <= race.finish(other)))
}

// All that a row says that could decide a prize, besides the time that it finished in.
fn deciding_cells(race: Race, row: Entrant) -> List<Text> {
  var cells: List<Text> = [row.person.gender]
  cells.push(if row.chip is some(chip) { chip.shown } else { "" })
  cells.push(if row.person.birth is some(birth) { "{birth.age}" } else { "" })
  for each in contests_of(race).flat_map(contest => contest.prize.wheres) {
    cells.push(if each.column.lower_ascii() == "city" { row.person.city } else { row.person.club })
  }

  cells.map(cell => cell.lower_ascii())
}

// A bad row has its own message, and isn't compared.
pub fn disagreeing_bibs(race: Race) -> Set<Text> {
  good_rows = finishers_of(race).filter(row => objection(race, row) is none)
  var bibs = Set<Text>()
  for bib, rows in good_rows.group_by(row => row.bib) {
    if rows.any(a => rows.any(b => are_two_people(a.person, b.person))) { bibs.add("{bib}") }
    if Set.of(first_rows(race, rows).map(row => deciding_cells(race, row))).size > 1 {
      bibs.add("{bib}")
    }
  }

  bibs
}

// What the director would have left, deleting rows by hand.
pub fn without_repeats(race: Race) -> Race {
  entrants =
    race.entrants.group_by(entrant => entrant.bib).map((_, rows) => { first_rows(race, rows)[0] })

  Race { ..race, entrants: entrants.sorted_by(entrant => entrant.bib) }
}
