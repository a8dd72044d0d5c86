// Compares the whole command with model.tests, on small races that are full of ties.
import random { Rng }
import server/scenarios { CommandResult, run_command, write_file }
import ./helpers { with_tool }
import ./model
import ./races { Race, Statement }

test "the command agrees with the model, however the rows are laid out" (seed: u64) with scenarios {
  var rng = random.new(seed)
  race = draw_race(edit rng)
  with_tool(() => {
    (run, shuffled) = (run_race(race, edit rng), run_race(race, edit rng))
    expect_answer(race, run)

    // The messages for bad rows have each file's own lines.
    has_bad_rows = not model.objections(race).is_empty() and model.judge_rules(race) is :valid
    if has_bad_rows { expect_answer(race, shuffled) } else { expect shuffled == run }
  })
}

test "a timer's file agrees with the model, and with its standard form" (seed: u64) with scenarios {
  var rng = random.new(seed)
  description = races.make_description(edit rng)
  race = draw_race(edit rng, description)
  with_tool(() => {
    standard = run_race(race.in_standard_form(), edit rng)
    run = run_race(race, edit rng)
    expect_answer(race, run)
    expect run.exit_code == standard.exit_code
    expect without_blank_cells(run.stdout) == without_blank_cells(standard.stdout)
  })
}

test "repeated rows agree with the model, in any order" (seed: u64) with scenarios {
  var rng = random.new(seed)
  description = races.make_description(edit rng) + [:keep_first]
  var race = draw_race(edit rng, description)
  race.add_repeats(edit rng)
  with_tool(() => {
    for _ in 0..2 { expect_answer(race, run_race(race, edit rng)) }
  })
}

// Without this, a change to the generator could leave the tests above with nothing hard to try.
test "the races that are drawn include each hard case" {
  var rng = random.new(1), reports = "", has_circle_through_a_group = false, has_unranked = false
  var objected = Set<Text>()
  for _ in 0..60 {
    race = draw_race(edit rng)
    match model.judge_rules(race) {
      :circle => if model.ranked_pairs(race).any(((a, b)) => a == b and a.has(' ')) {
        has_circle_through_a_group = true
      }
      :unranked_rivals => has_unranked = true
      :valid => if model.objections(race).is_empty() {
        reports += model.expected_report(race, model.contests_of(race).map(contest => contest.name))
      } else {
        objected.extend(model.objections(race))
      }
    }
  }

  expect has_circle_through_a_group and has_unranked
  expect objected.keys().sorted() == [`"result"`, "fastest", "oldest", "slowest"]
  for words in [
    "gives up", "passed down", "tie broken", "no chip time", "extra prize", "no gender",
    "cost a prize", "their spelling",
  ] {
    expect reports.count(words) >= 10
  }
}

// Without this, the races with repeated rows could all come to be rejected, or to have no ties.
test "the repeats that are drawn include ties that are accepted, and rows that disagree" {
  var rng = random.new(1), accepted_ties = 0, disagreeing = 0
  for _ in 0..60 {
    var race = draw_race(edit rng, [:keep_first])
    race.add_repeats(edit rng)
    if model.judge_rules(race) is not :valid { continue }
    if model.has_disputed_bib(race) or not model.objections(race).is_empty() { continue }
    if not model.disagreeing_bibs(race).is_empty() {
      disagreeing += 1
    } else if race.entrants
        .group_by(row => row.bib)
        .any((_, rows) => model.first_rows(race, rows).size > 1) {
      accepted_ties += 1
    }
  }

  expect accepted_ties >= 5 and disagreeing >= 5
}

// Usually adds just the precedences that the rivals lack, as a director would after a rejection.
fn draw_race(edit rng: Rng, description: [Statement] = []) -> Race {
  var race = races.make_race(edit rng, description)
  if rng.below(5) == 0 { return race }
  loop {
    pairs = model.unranked_rivals(race)
    (a, b) = rng.choice(pairs) else return race
    race.statements.push(:precedence([a.name, b.name]))
  }
}

// Each call lays the results out in another way.
fn run_race(race: Race, edit rng: Rng) -> CommandResult {
  write_file("rules", races.rules_file(race))
  write_file("results", races.results_file(race, edit rng))
  run_command("rules results")
}

// The file "rules" has to be this race's still.
fn expect_answer(race: Race, run: CommandResult) {
  match model.judge_rules(race) {
    :circle => expect_circle(race, run)
    :unranked_rivals => expect_unranked(race, run)
    :valid => {
      (words, bibs) = (model.objections(race), model.disagreeing_bibs(race))
      if model.has_disputed_bib(race) {
        expect run.exit_code == 1 and run.stdout == "" and run.stderr.contains("is also on line")
      } else if words.is_empty() and bibs.is_empty() {
        expect_report(model.without_repeats(race), run, run_command("rules").stdout)
      } else {
        expect_bad_rows(words, bibs, run)
      }
    }
  }
}

// There may be several circles, and any will do if each step is true and no category comes twice.
fn expect_circle(race: Race, run: CommandResult) {
  (start, named) = run.stderr.trim().cut_text(": precedence goes in a circle: ")
  expect run.exit_code == 1 and run.stdout == "" and named is not none
  circle = (named else "").split(',').map(text => {
    model.steps_of(race).first_where(step => {
      text.trim() == "\"{step.higher}\" over \"{step.lower}\" (line {step.line})"
    }) else panic("the circle has a step that isn't in the rules")
  })

  for i, step in circle { expect step.lower == circle[(i + 1) % circle.size].higher }
  expect Set.of(circle.map(step => step.higher)).size == circle.size
  expect start == "rules:{circle[0].line}" and circle.all(step => step.line >= circle[0].line)
}

fn expect_unranked(race: Race, run: CommandResult) {
  messages = model.unranked_rivals(race).map(((a, b)) => {
    line = model.one_award_line(race, a, b) else panic("rivals share a rule")
    "rules:{line}: a runner could win both \"{a.name}\" and \"{b.name}\", so say which takes precedence\n"
  })

  expect run.exit_code == 1 and run.stdout == "" and messages.has(run.stderr)
}

// Each of `words` is in one bad row's message, and `bibs` are those whose rows disagree.
fn expect_bad_rows(words: [Text], bibs: Set<Text>, run: CommandResult) {
  expect run.exit_code == 1 and run.stdout == ""
  lines = run.stderr.lines()
  named = lines.filter(line => line.contains("disagree")).map(line => copy line.words().list()[2])
  expect Set.of(named) == bibs
  others = lines.filter(line => not line.contains("disagree"))
  expect others.size == words.size
  for word in words {
    expect others.join("\n").count(word) == words.count(each => each == word)
  }
}

fn expect_report(race: Race, run: CommandResult, listing: Str) {
  expect run.stderr == "" and run.exit_code == 0
  decided = listing.lines()[3..].map(line => copy line.cut(':').0.trim())
  expect decided.sorted() == model.contests_of(race).map(contest => contest.name).sorted()
  for step in model.steps_of(race) {
    expect decided[..decided.find(step.lower) else 0].has(step.higher)
  }

  expect without_padding(run.stdout) == without_padding(model.expected_report(race, decided))
}

// The model doesn't line up columns, which report.tests checks.
fn without_padding(report: Str) -> List<Text> {
  report.lines().map(line => line.words().list().join(" "))
}

// The list of blank cells is the only part that depends on what the file gives.
fn without_blank_cells(report: Str) -> List<Text> {
  report.trim()
    .split_text("\n\n")
    .map(each => copy each)
    .filter(each => not each.starts_with("Left out"))
}
