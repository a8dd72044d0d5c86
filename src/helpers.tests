// What the other test files share. They can try a rules file alone, or a results file.
import ./finishers { Finisher }
import ./language
import ./mistakes { Mistakes }
import ./plan { Plan }
import ./results

pub const race = "race \"10K\" on 2027-05-16\n"
pub const open = "category \"Open\" for everyone places 2 clock gun\n"

pub const header = "bib,name,gender,born,gun,chip"

fn with_lines(mistakes: Mistakes) -> List<Text> {
  mistakes.list.map(each => "{each.line}: {each.message}")
}

// The mistake that a whole rules file is rejected for, or "accepted".
pub fn rules_complaint(source: Str) -> Text {
  _ = Plan(language.parse(source)) catch e { return with_lines(e).join("\n") }
  "accepted"
}

// Reads a results file. `lines` are added to rules that have a race and one category.
pub fn read_finishers(file: Str, lines: Str = "") -> List<Finisher> {
  rules = language.parse(race + open + lines) catch _ { panic("a test's rules are valid") }
  results.read(
    file,
    rules.race_day,
    rules.tested_columns(),
    rules.bounds,
    rules.columns,
    rules.keeps_first_finish,
  ).finishers
}

pub fn bibs(file: Str) -> List<Text> { read_finishers(file).map(runner => runner.bib) }

// The mistakes that `read_finishers` fails with, if any.
pub fn complaints(file: Str, lines: Str = "") -> List<Text> {
  _ = read_finishers(file, lines) catch e { return with_lines(e) }
  []
}
