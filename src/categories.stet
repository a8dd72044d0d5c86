// An award category: who is eligible for it, and how they're compared.
import ./columns { Columns }
import ./finishers { Finisher, Gender, RaceClock }

pub type Places = Int where it >= 1

// Both ends are included. A range such as 40+ has no oldest age.
pub data Ages { youngest: Int, oldest: Int? }

pub Ages is Shown {
  fn text(self) -> Text {
    if @oldest is some(oldest) { "{@youngest}-{oldest}" } else { "{@youngest}+" }
  }
}

// A heading or a value in a `where` clause. It's compared by its key, and shown as it was written.
pub data Quoted { key: Text, written: Text, line: Int }

// A test of one column of the results file. The column's key is a `visible.key`, and the values'
// are `detail_key`s.
pub data Condition { column: Quoted, values: List<Quoted>, is_negated: Bool = false }

// A runner has to meet everything that's given.
pub data Eligibility {
  gender: Gender? = none,
  ages: Ages? = none,
  conditions: List<Condition> = [],
}

pub data Category {
  name: Text,
  line: Int,
  eligibility: Eligibility,
  places: Places,
  clock: RaceClock,
  tie_clock: RaceClock? = none,
}

// What runners are ranked by: the time that counts, and then the time that breaks a tie, if the
// category has one. Runners with equal marks tie.
pub type Mark = (Int, Int)

pub fn Category.mark(self, runner: Finisher) -> Mark {
  claim result.0 == runner.time_on(@clock)
  claim result.1 == if @tie_clock is some(clock) { runner.time_on(clock) } else { 0 }

  (runner.time_on(@clock), if @tie_clock is some(clock) { runner.time_on(clock) } else { 0 })
}

// Names something that this category is decided by, and that the file doesn't give.
pub fn Category.unmet_need(self, columns: Columns) -> Text? {
  claim (result is none) == @can_be_decided_from(columns)

  if @eligibility.gender is not none and not columns.has(:gender) { return "a gender" }
  if @eligibility.ages is not none and not columns.has(:born) and not columns.has(:age) {
    return "a birth date or an age"
  }

  for clock in RaceClock.all {
    if (@clock == clock or @tie_clock == clock) and not columns.has(clock.column) {
      return "a {clock.name} time"
    }
  }

  none
}

pub spec fn Category.can_be_decided_from(self, columns: Columns) -> Bool {
  (columns.has(:gender) or @eligibility.gender is none)
    and (columns.has(:born) or columns.has(:age) or @eligibility.ages is none)
    and (columns.has(:gun) or (@clock != :gun and @tie_clock != :gun))
    and (columns.has(:chip) or (@clock != :chip and @tie_clock != :chip))
}

pub fn Ages.has(self, age: Int) -> Bool {
  @youngest <= age and (@oldest is not some(oldest) or age <= oldest)
}

pub fn Ages.overlaps(self, other: Ages) -> Bool { @has(other.youngest) or other.has(@youngest) }

fn Condition.lists(self, key: Text) -> Bool { @values.any(value => value.key == key) }

fn Condition.admits(self, runner: Finisher) -> Bool {
  is_listed = runner.details.get(@column.key) is some(cell) and @lists(cell)
  is_listed != @is_negated
}

// Whether this tests the column that a gender or an age is read from, and the runner has none.
fn Condition.tests_a_blank(self, runner: Finisher, columns: Columns) -> Bool {
  key = @column.key
  (runner.gender is none and columns.is_headed(:gender, key))
    or (runner.age is none and (columns.is_headed(:born, key) or columns.is_headed(:age, key)))
}

fn Eligibility.allows(self, column: Quoted, value: Quoted) -> Bool {
  @conditions.all(each => each.column.key != column.key or each.lists(value.key) != each.is_negated)
}

// Whether each of this one's `is` conditions lists a value that passes every condition of both. An
// `is not` needs no such value, since a blank cell passes it.
fn Eligibility.leaves_a_value(self, other: Eligibility) -> Bool {
  @conditions.all(each => {
    each.is_negated
      or each.values.any(value => @allows(each.column, value) and other.allows(each.column, value))
  })
}

pub fn Eligibility.admits(self, runner: Finisher) -> Bool {
  claim result
    == (has_gender(runner, @gender) and has_age(runner, @ages) and has_details(runner, @conditions))

  if @gender is some(gender) and runner.gender != gender { return false }
  if @ages is some(ages) {
    age = runner.age else return false
    if not ages.has(age) { return false }
  }

  @conditions.all(condition => condition.admits(runner))
}

// Whether all that keeps this runner out is a gender, a birth date or an age that was left blank.
pub fn Eligibility.refuses_for_a_blank(self, runner: Finisher, columns: Columns) -> Bool {
  claim result == @fails_only_blanks(runner, columns)

  asks_for_a_blank = (@gender is not none and runner.gender is none)
    or (@ages is not none and runner.age is none)
    or @conditions.any(each => each.tests_a_blank(runner, columns) and not each.admits(runner))
  if not asks_for_a_blank { return false }
  answerable = Eligibility {
    gender: if runner.gender is none { none } else { @gender },
    ages: if runner.age is none { none } else { @ages },
    conditions: @conditions.filter(each => not each.tests_a_blank(runner, columns)),
  }

  answerable.admits(runner)
}

// Whether one runner could be eligible for both.
pub fn Eligibility.overlaps(self, other: Eligibility) -> Bool {
  claim every runner: Finisher {
    if @admits(runner) and other.admits(runner) { result }
  }

  if @gender is some(mine) and other.gender is some(theirs) and mine != theirs { return false }
  if @ages is some(mine) and other.ages is some(theirs) and not mine.overlaps(theirs) {
    return false
  }

  @leaves_a_value(other) and other.leaves_a_value(self)
}

// The runner isn't eligible, and each test that they fail is of their blank gender, birth date or
// age.
pub spec fn Eligibility.fails_only_blanks(self, runner: Finisher, columns: Columns) -> Bool {
  not @admits(runner)
    and (has_gender(runner, @gender) or runner.gender is none)
    and (has_age(runner, @ages) or runner.age is none)
    and every condition in @conditions {
      passes(runner, condition)
        or (runner.gender is none and columns.keys(:gender).has(condition.column.key))
        or (runner.age is none and columns.keys(:born).has(condition.column.key))
        or (runner.age is none and columns.keys(:age).has(condition.column.key))
    }
}

spec fn has_details(runner: Finisher, wanted: [Condition]) -> Bool {
  every condition in wanted { passes(runner, condition) }
}

spec fn passes(runner: Finisher, condition: Condition) -> Bool {
  if condition.is_negated {
    every value in condition.values { runner.details.get(condition.column.key) != value.key }
  } else {
    any value in condition.values { runner.details.get(condition.column.key) == value.key }
  }
}

spec fn has_gender(runner: Finisher, wanted: Gender?) -> Bool {
  wanted is none or runner.gender == wanted
}

spec fn has_age(runner: Finisher, wanted: Ages?) -> Bool {
  ages = wanted else return true
  age = runner.age else return false
  age >= ages.youngest and not (ages.oldest is some(oldest) and age > oldest)
}
