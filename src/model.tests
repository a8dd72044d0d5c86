// Compares the whole program with a plain reading of SPEC.md, on small races that are full of ties.
// The model calls none of the program's code.
import random
import server/scenarios { CommandResult, run_command, write_file }
import ./main
import ./races { Band, Entrant, Person, Prize, Race, Statement, Time }

// A prize, or one of its age groups.
data Contest { name: Text, prize: Prize, band: Band? }

// These are in the order that they're written.
fn contests_of(race: Race) -> List<Contest> {
  var contests = List<Contest>()
  for statement in race.statements {
    :category(prize) = statement else continue
    if prize.groups.is_empty() {
      contests.push(Contest { name: prize.name, prize, band: prize.aged })
    }

    for band in prize.groups {
      contests.push(Contest { name: "{prize.name} {band.words}", prize, band })
    }
  }

  contests
}

fn Contest.is_among(self, names: [Text]) -> Bool { names.has(@name) or names.has(@prize.name) }

fn Contest.is_open_to(self, person: Person) -> Bool {
  is_of_age = @band is not some(band)
    or (person.birth is some(birth) and band.youngest <= birth.age <= band.oldest)
  is_of_age
    and (@prize.gender == "" or @prize.gender == person.gender)
    and @prize.wheres.all(each => {
      each.values.any(value => has_value(person, each.column, value)) != each.is_negated
    })
}

fn has_value(person: Person, column: Str, value: Str) -> Bool {
  cell = if column.lower_ascii() == "city" { person.city } else { person.club }
  value.lower_ascii() == cell.lower_ascii()
}

// The line of the first one-award rule that names both.
fn one_award_line(race: Race, a: Contest, b: Contest) -> Int? {
  2 + try race.statements.find_where(statement => {
    statement is :one_award(names) and a.is_among(names) and b.is_among(names)
  })
}

data Step { higher: Text, lower: Text, line: Int }

// Each pair of contests that a precedence names directly.
fn steps_of(race: Race) -> List<Step> {
  contests = contests_of(race)
  var steps = List<Step>()
  for i, statement in race.statements {
    :precedence(names) = statement else continue
    for k in 1..names.size {
      for higher in contests.filter(each => each.is_among([names[k - 1]])) {
        for lower in contests.filter(each => each.is_among([names[k]])) {
          steps.push(Step { higher: higher.name, lower: lower.name, line: i + 2 })
        }
      }
    }
  }

  steps
}

// Each pair of names whose first takes precedence, directly or through others.
fn ranked_pairs(race: Race) -> Set<(Text, Text)> {
  var pairs = Set.of(steps_of(race).map(step => (step.higher, step.lower)))
  names = contests_of(race).map(contest => contest.name)
  for middle in names {
    for higher in names.filter(name => pairs.has((name, middle))) {
      for lower in names.filter(name => pairs.has((middle, name))) { pairs.add((higher, lower)) }
    }
  }

  pairs
}

fn has_circle(race: Race) -> Bool { ranked_pairs(race).any(((higher, lower)) => higher == lower) }

// The rivals that one person could win both of, with no precedence between them, each way around.
fn unranked_rivals(race: Race) -> List<(Contest, Contest)> {
  (contests, ranked, people) = (contests_of(race), ranked_pairs(race), races.every_person())
  var pairs = List<(Contest, Contest)>()
  for a in contests {
    for b in contests {
      if a == b or ranked.has((a.name, b.name)) or ranked.has((b.name, a.name)) { continue }
      if one_award_line(race, a, b) is none { continue }
      if people.any(person => a.is_open_to(person) and b.is_open_to(person)) { pairs.push((a, b)) }
    }
  }

  pairs
}

// Any order that respects precedence has to give the same winners. This takes the last one written
// that it can, so that it isn't the program's.
fn in_order_of_precedence(race: Race) -> List<Contest> {
  ranked = ranked_pairs(race)
  var waiting = contests_of(race), ordered = List<Contest>()
  while not waiting.is_empty() {
    next = waiting.find_last_where(
      each => waiting.all(other => not ranked.has((other.name, each.name)))
    ) else panic("there's no circle")
    ordered.push(waiting.remove(next))
  }

  ordered
}

fn finishers_of(race: Race) -> List<Entrant> {
  race.entrants.filter(entrant => entrant.status == "")
}

// The time that counts, and then the time on the other clock.
fn times(entrant: Entrant, prize: Prize) -> (Time, Time) {
  chip = entrant.chip else entrant.gun
  if prize.is_by_chip { (chip, entrant.gun) } else { (entrant.gun, chip) }
}

fn score(entrant: Entrant, prize: Prize) -> (Int, Int) {
  (time, other) = times(entrant, prize)
  (time.millis, if prize.breaks_ties { other.millis } else { 0 })
}

// `rank` is the place that the runner would have had if nobody had given up a prize.
data Call { contest: Contest, entrant: Entrant, place: Int, rank: Int, is_won: Bool }

// Calls the runners up in order of time, as an announcer would, until each contest's places are
// gone.
fn announce(race: Race, contests: [Contest]) -> List<Call> {
  var calls = List<Call>()
  for contest in contests {
    var waiting = finishers_of(race).filter(entrant => contest.is_open_to(entrant.person))
    var given = 0, called = 0
    while given < contest.prize.places {
      best = waiting.map(entrant => score(entrant, contest.prize)).min() else break
      (place, rank) = (given + 1, called + 1)
      for entrant in waiting.filter(each => score(each, contest.prize) == best) {
        is_won = rival_awards(race, calls, contest, entrant).is_empty()
        called += 1
        if is_won { given += 1 }
        calls.push(Call { contest, entrant, place, rank, is_won })
      }

      waiting.retain(entrant => score(entrant, contest.prize) != best)
    }
  }

  calls
}

fn rival_awards(race: Race, calls: [Call], contest: Contest, entrant: Entrant) -> List<Call> {
  calls.filter(call => {
    call.is_won
      and call.entrant.bib == entrant.bib
      and one_award_line(race, call.contest, contest) is not none
  })
}

// No race has more than 30 runners.
fn ordinal(place: Int) -> Text {
  match place {
    1 | 21 => "{place}st"
    2 | 22 => "{place}nd"
    3 | 23 => "{place}rd"
    else => "{place}th"
  }
}

fn counted(n: Int, noun: Str) -> Text {
  if n == 1 { "1 {noun}" } else { "{n} {noun}s" }
}

fn clocks(prize: Prize) -> (Text, Text) {
  if prize.is_by_chip { ("chip", "gun") } else { ("gun", "chip") }
}

fn call_line(race: Race, calls: [Call], call: Call) -> Text {
  (contest, prize, entrant) = (call.contest, call.contest.prize, call.entrant)
  (time, other_time) = times(entrant, prize)
  var remarks = List<Text>()
  if not call.is_won {
    kept = rival_awards(race, calls, contest, entrant)[0]
    line = one_award_line(race, kept.contest, contest) else panic("rivals share a rule")
    award = "{ordinal(kept.place)} in {kept.contest.name}"
    remarks.push("gives up {ordinal(call.place)} to keep {award} (one award, line {line})")
  } else if call.rank != call.place {
    remarks.push("passed down: moves up from {ordinal(call.rank)}")
  }

  had_tie_broken = finishers_of(race).any(other => {
    contest.is_open_to(other.person)
      and times(other, prize).0.millis == time.millis
      and score(other, prize) != score(entrant, prize)
  })

  if had_tie_broken {
    remarks.push("tie broken by {clocks(prize).1} time {other_time.shown}")
  }

  if entrant.chip is none and (prize.is_by_chip or had_tie_broken) {
    remarks.push("no chip time, so timed from the gun")
  }

  place = if call.is_won { ordinal(call.place) } else { "-" }
  "{place} {time.shown} #{entrant.bib} {entrant.name} {remarks.join("; ")}"
}

fn contest_lines(race: Race, calls: [Call], contest: Contest) -> List<Text> {
  (places, (clock, other)) = (contest.prize.places, clocks(contest.prize))
  ties = if contest.prize.breaks_ties { ", ties broken by {other} time" } else { "" }
  var lines: List<Text> = ["", "{contest.name}: {counted(places, "place")} by {clock} time{ties}"]
  own = calls.filter(call => call.contest == contest)
  for call in own { lines.push(call_line(race, calls, call)) }

  extra = own.count(call => call.is_won) - places
  if extra < 0 {
    lines.push("No eligible finisher is left for {counted(-extra, "place")}.")
  }

  if extra > 0 { lines.push("The tie takes {counted(extra, "extra prize")}.") }
  lines
}

// Whether some way of filling in the blanks would let this person in.
fn is_kept_out_by_a_blank(person: Person, contest: Contest) -> Bool {
  not contest.is_open_to(person) and races.genders.any(gender => races.Birth.all.any(birth => {
    contest.is_open_to(Person {
      ..person,
      gender: if person.gender == "" { gender } else { person.gender },
      birth: person.birth else birth,
    })
  }))
}

fn left_out_lines(race: Race) -> List<Text> {
  clock = if race.headings("gun").is_empty() { "chip" } else { "gun" }
  timed = finishers_of(race).map(each => {
    (each, if clock == "gun" { each.gun } else { each.chip else panic("a finisher has a time") })
  })

  var lines: List<Text> = ["", "Left out of some categories by a blank cell, with {clock} times"]
  for (entrant, time) in timed.sorted_by(each => each.1.millis) {
    if not contests_of(race).any(contest => is_kept_out_by_a_blank(entrant.person, contest)) {
      continue
    }

    var blanks = List<Text>()
    if entrant.person.gender == "" { blanks.push("gender") }
    if entrant.person.birth is none { blanks += ["born", "age"] }
    blanks.retain(column => not race.headings(column).is_empty())
    said = blanks.join(" or ").replace("born", "birth date")
    lines.push("{time.shown} #{entrant.bib} {entrant.name} no {said}")
  }

  if lines.size > 2 { lines } else { [] }
}

fn may_have_lost_by_chip(race: Race, calls: [Call], contest: Contest, entrant: Entrant) -> Bool {
  if entrant.chip is not none or not contest.is_open_to(entrant.person) { return false }
  winners = calls.filter(call => call.is_won and call.contest == contest).map(call => call.entrant)
  if winners.has(entrant) { return false }

  // An award that they'd have given up for this one is no reason for their not winning it.
  for held in rival_awards(race, calls, contest, entrant) {
    if ranked_pairs(race).has((held.contest.name, contest.name)) { return false }
  }

  contest.prize.is_by_chip
    or (contest.prize.breaks_ties
      and winners.any(winner => winner.gun.millis == entrant.gun.millis))
}

fn no_chip_lines(race: Race, calls: [Call]) -> List<Text> {
  var lines: List<Text> = ["", "No chip time, which may have cost a prize, with gun times"]
  for entrant in finishers_of(race).sorted_by(each => each.gun.millis) {
    lost = contests_of(race).filter(contest => may_have_lost_by_chip(race, calls, contest, entrant))
    if lost.is_empty() { continue }
    names = lost.map(contest => contest.name).join(", ")
    lines.push("{entrant.gun.shown} #{entrant.bib} {entrant.name} {names}")
  }

  if lines.size > 2 { lines } else { [] }
}

fn unmatched_value_lines(race: Race) -> List<Text> {
  var lines: List<Text> = ["", "No finisher has these values, so check their spelling"]
  for i, statement in race.statements {
    :category(prize) = statement else continue
    for each in prize.wheres {
      for value in each.values {
        start = "\"{value}\" in \"{each.column}\""
        if lines.any(line => line.lower_ascii().starts_with(start.lower_ascii())) { continue }
        if finishers_of(race).any(entrant => has_value(entrant.person, each.column, value)) {
          continue
        }

        lines.push("{start} (line {i + 2})")
      }
    }
  }

  if lines.size > 2 { lines } else { [] }
}

// `decided` is the order that the program lists. It only settles which of several kept awards is
// shown.
fn expected_report(race: Race, decided: [Text]) -> Text {
  calls = announce(race, in_order_of_precedence(race))
    .sorted_by(call => decided.find(call.contest.name) else panic("every category is listed"))
  var lines: List<Text> = ["10K, 2027-05-16: {counted(finishers_of(race).size, "finisher")}"]
  for contest in contests_of(race) { lines += contest_lines(race, calls, contest) }
  (lines + left_out_lines(race) + no_chip_lines(race, calls) + unmatched_value_lines(race)).join(
    "\n"
  )
}

// The model doesn't line up columns, which main.tests checks.
fn without_padding(report: Str) -> List<Text> {
  report.lines().map(line => line.words().list().join(" "))
}

fn expect_report(race: Race, run: CommandResult, listing: Str) {
  expect run.stderr == "" and run.exit_code == 0
  decided = listing.lines()[3..].map(line => copy line.cut(':').0.trim())
  expect decided.sorted() == contests_of(race).map(contest => contest.name).sorted()
  for step in steps_of(race) {
    expect decided[..decided.find(step.lower) else 0].has(step.higher)
  }

  expect without_padding(run.stdout) == without_padding(expected_report(race, decided))
}

// There may be several circles, and any will do if each step is true and no category comes twice.
fn expect_circle(race: Race, run: CommandResult) {
  (start, named) = run.stderr.trim().cut_text(": precedence goes in a circle: ")
  expect run.exit_code == 1 and run.stdout == "" and named is not none
  circle = (named else "").split(',').map(text => {
    steps_of(race).first_where(step => {
      text.trim() == "\"{step.higher}\" over \"{step.lower}\" (line {step.line})"
    }) else panic("the circle has a step that isn't in the rules")
  })

  for i, step in circle { expect step.lower == circle[(i + 1) % circle.size].higher }
  expect Set.of(circle.map(step => step.higher)).size == circle.size
  expect start == "rules:{circle[0].line}" and circle.all(step => step.line >= circle[0].line)
}

fn expect_unranked(race: Race, run: CommandResult) {
  messages = unranked_rivals(race).map(((a, b)) => {
    line = one_award_line(race, a, b) else panic("rivals share a rule")
    "rules:{line}: a runner could win both \"{a.name}\" and \"{b.name}\", so say which takes precedence\n"
  })

  expect run.exit_code == 1 and run.stdout == "" and messages.has(run.stderr)
}

fn slowest_time(race: Race) -> Time {
  for statement in race.statements {
    if statement is :slowest(limit) { return limit }
  }

  :almost_a_day
}

// A word of the message that this entrant's row is rejected with, if it is.
fn objection(race: Race, entrant: Entrant) -> Text? {
  if entrant.status != "" {
    return if race.status_heading == "status" { none } else { "\"{race.status_heading}\"" }
  }

  is_too_fast = race.statements.any(statement => {
    statement is :fastest(limit)
      and [entrant.gun, entrant.chip else entrant.gun].any(time => time.millis < limit.millis)
  })

  // A chip time is never the longer, and a gun time is read first.
  if entrant.gun.millis > slowest_time(race).millis { return "slowest" }

  is_too_old = race.statements.any(statement => {
    statement is :oldest(limit) and entrant.person.birth is some(birth) and birth.age > limit
  })

  if is_too_fast { "fastest" } else if is_too_old { "oldest" } else { none }
}

// The results aren't read unless the rules are valid.
fn objections(race: Race) -> List<Text> {
  words = race.entrants.filter_map(entrant => objection(race, entrant))
  if words.is_empty() or has_circle(race) or not unranked_rivals(race).is_empty() { return [] }
  words
}

fn expect_bad_rows(words: [Text], run: CommandResult) {
  expect run.exit_code == 1 and run.stdout == "" and run.stderr.lines().size == words.size
  for word in words {
    expect run.stderr.count(word) == words.count(each => each == word)
  }
}

// Usually adds just the precedences that the rivals lack, as a director would after a rejection.
fn draw_race(edit rng: random.Rng, description: [Statement] = []) -> Race {
  var race = races.make_race(edit rng, description)
  if rng.below(5) == 0 { return race }
  loop {
    pairs = unranked_rivals(race)
    (a, b) = rng.choice(pairs) else return race
    race.statements.push(:precedence([a.name, b.name]))
  }
}

// `run` read the file "rules", and results with no bad row.
fn expect_answer(race: Race, run: CommandResult) {
  if has_circle(race) {
    expect_circle(race, run)
  } else if not unranked_rivals(race).is_empty() {
    expect_unranked(race, run)
  } else {
    expect_report(race, run, run_command("rules").stdout)
  }
}

test "the command agrees with the model, however the rows are laid out" (seed: u64) with scenarios {
  var rng = random.new(seed)
  race = draw_race(edit rng)
  files = [
    ("rules", races.rules_file(race)),
    ("results", races.results_file(race, edit rng)),
    ("shuffled", races.results_file(race, edit rng)),
  ]
  scenarios.run(main.main, autostart: false, () => {
    for (name, text) in files { write_file(name, text) }
    (run, shuffled_run) = (run_command("rules results"), run_command("rules shuffled"))
    words = objections(race)
    if not words.is_empty() {
      // These messages have each file's own name and lines.
      expect_bad_rows(words, run)
      expect_bad_rows(words, shuffled_run)
      return
    }

    expect shuffled_run == run
    expect_answer(race, run)
  })
}

// Without this, a change to the generator could leave the test above with nothing hard to try.
test "the races that are drawn include each hard case" {
  var rng = random.new(1), reports = "", has_circle_through_a_group = false, has_unranked = false
  var objected = Set<Text>()
  for _ in 0..60 {
    race = draw_race(edit rng)
    if has_circle(race) {
      if ranked_pairs(race).any(((a, b)) => a == b and a.has(' ')) {
        has_circle_through_a_group = true
      }
    } else if not unranked_rivals(race).is_empty() {
      has_unranked = true
    } else if not objections(race).is_empty() {
      objected.extend(objections(race))
    } else {
      reports += expected_report(race, contests_of(race).map(contest => contest.name))
    }
  }

  expect has_circle_through_a_group and has_unranked
  expect objected.keys().sorted() == [`"result"`, "fastest", "oldest", "slowest"]
  for words in [
    "gives up", "passed down", "tie broken", "no chip time", "extra prize", "no gender",
    "cost a prize", "their spelling",
  ] {
    expect reports.count(words) >= 10
  }
}

// The list of blank cells is the only part that depends on what the file gives.
fn without_blank_cells(report: Str) -> List<Text> {
  report.trim()
    .split_text("\n\n")
    .map(each => copy each)
    .filter(each => not each.starts_with("Left out"))
}

test "a timer's file agrees with the model, and with its standard form" (seed: u64) with scenarios {
  var rng = random.new(seed)
  description = races.make_description(edit rng)
  race = draw_race(edit rng, description)
  files = [
    ("rules", races.rules_file(race)),
    ("results", races.results_file(race, edit rng)),
    ("standard_rules", races.rules_file(race.in_standard_form())),
    ("standard", races.results_file(race.in_standard_form(), edit rng)),
  ]
  scenarios.run(main.main, autostart: false, () => {
    for (name, text) in files { write_file(name, text) }
    (run, standard) = (run_command("rules results"), run_command("standard_rules standard"))
    expect run.exit_code == standard.exit_code
    expect without_blank_cells(run.stdout) == without_blank_cells(standard.stdout)
    words = objections(race)
    if words.is_empty() { expect_answer(race, run) } else { expect_bad_rows(words, run) }
  })
}

// Whether two rows share a bib that only the director can settle.
fn has_disputed_bib(race: Race) -> Bool {
  race.entrants.group_by(entrant => entrant.bib).any((_, rows) => {
    rows.size > 1 and rows.any(row => {
      row.name != rows[0].name or (row.status != "" and race.status_heading == "status")
    })
  })
}

fn are_two_people(a: Person, b: Person) -> Bool {
  (a.gender != "" and b.gender != "" and a.gender != b.gender)
    or (a.birth is some(one) and b.birth is some(other) and one.age != other.age)
}

// Those of a runner's rows that have their lowest time.
fn first_rows(race: Race, rows: [Entrant]) -> List<Entrant> {
  rows.filter(row => rows.all(other => race.finish(row) <= race.finish(other)))
}

// All that a row says that could decide a prize, besides the time that it finished in.
fn deciding_cells(race: Race, row: Entrant) -> List<Text> {
  var cells: List<Text> = [row.person.gender]
  cells.push(if row.chip is some(chip) { chip.shown } else { "" })
  cells.push(if row.person.birth is some(birth) { "{birth.age}" } else { "" })
  for each in contests_of(race).flat_map(contest => contest.prize.wheres) {
    cells.push(if each.column.lower_ascii() == "city" { row.person.city } else { row.person.club })
  }

  cells.map(cell => cell.lower_ascii())
}

// A bad row has its own message, and isn't compared. The results aren't read unless the rules are
// valid.
fn disagreeing_bibs(race: Race) -> Set<Text> {
  if has_circle(race) or not unranked_rivals(race).is_empty() { return Set() }
  good_rows = finishers_of(race).filter(row => objection(race, row) is none)
  var bibs = Set<Text>()
  for bib, rows in good_rows.group_by(row => row.bib) {
    if rows.any(a => rows.any(b => are_two_people(a.person, b.person))) { bibs.add("{bib}") }
    if Set.of(first_rows(race, rows).map(row => deciding_cells(race, row))).size > 1 {
      bibs.add("{bib}")
    }
  }

  bibs
}

fn expect_disagreements(bibs: Set<Text>, words: [Text], run: CommandResult) {
  lines = run.stderr.lines()
  named = lines.filter(line => line.contains("disagree")).map(line => copy line.words().list()[2])
  expect Set.of(named) == bibs
  others = lines.filter(line => not line.contains("disagree"))
  expect_bad_rows(words, CommandResult { ..run, stderr: others.join("\n") })
}

// What the director would have left, deleting rows by hand.
fn without_repeats(race: Race) -> Race {
  entrants =
    race.entrants.group_by(entrant => entrant.bib).map((_, rows) => { first_rows(race, rows)[0] })

  Race { ..race, entrants: entrants.sorted_by(entrant => entrant.bib) }
}

test "repeated rows agree with the model, in any order" (seed: u64) with scenarios {
  var rng = random.new(seed)
  description = races.make_description(edit rng) + [:keep_first]
  var race = draw_race(edit rng, description)
  race.add_repeats(edit rng)
  files = [
    ("rules", races.rules_file(race)),
    ("results", races.results_file(race, edit rng)),
    ("shuffled", races.results_file(race, edit rng)),
  ]
  scenarios.run(main.main, autostart: false, () => {
    for (name, text) in files { write_file(name, text) }
    (words, bibs) = (objections(race), disagreeing_bibs(race))
    has_valid_rules = not has_circle(race) and unranked_rivals(race).is_empty()
    for run in [run_command("rules results"), run_command("rules shuffled")] {
      if has_valid_rules and has_disputed_bib(race) {
        expect run.exit_code == 1 and run.stdout == "" and run.stderr.contains("is also on line")
      } else if words.is_empty() and bibs.is_empty() {
        expect_answer(without_repeats(race), run)
      } else {
        expect_disagreements(bibs, words, run)
      }
    }
  })
}

// Without this, the test above could come to draw only races that are rejected, or have no ties.
test "the repeats that are drawn include ties that are accepted, and rows that disagree" {
  var rng = random.new(1), accepted_ties = 0, disagreeing = 0
  for _ in 0..60 {
    var race = draw_race(edit rng, [:keep_first])
    race.add_repeats(edit rng)
    if has_circle(race) or not unranked_rivals(race).is_empty() { continue }
    if has_disputed_bib(race) or not objections(race).is_empty() { continue }
    if not disagreeing_bibs(race).is_empty() {
      disagreeing += 1
    } else if race.entrants
        .group_by(row => row.bib)
        .any((_, rows) => first_rows(race, rows).size > 1) {
      accepted_ties += 1
    }
  }

  expect accepted_ties >= 5 and disagreeing >= 5
}
