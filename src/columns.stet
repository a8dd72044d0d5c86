// What the rules say of the results file: what it gives, and under which headings.
import ./dates { DateOrder }
import ./mistakes
import ./visible

pub type Column = bib | name | gender | born | age | gun | chip | status

// A `column` line, with its headings as they were written, or a `no column` line, with none.
pub data ColumnRule { column: Column, headings: List<Text>, line: Int }

pub type Columns {
  keys_by_column: [List<Text>; 8],
  pub readonly needed: List<Text>,  // The headings that a file has to have, as they were written.
  pub readonly date_order: DateOrder?,
}

// With no rules, these are the standard columns.
pub fn Columns.new(rules: [ColumnRule] = [], date_order: DateOrder? = none) -> Columns {
  claim if rules.all_distinct(rule => rule.column) {
    every rule in rules { result.has(rule.column) != rule.headings.is_empty() }
  }

  var columns = Columns { keys_by_column: [[]; 8], needed: [], date_order }
  for column in Column.all {
    headings = headings_of(column, rules)
    columns.keys_by_column[Int(column)] = headings.map(heading => visible.key(heading))
    if column != :status or is_mentioned(:status, rules) { columns.needed += headings }
  }

  columns
}

// The column's headings, as `visible.key`s. It has none if the file doesn't give it.
pub fn Columns.keys(self, column: Column) -> [Text] { @keys_by_column[Int(column)] }

pub fn Columns.has(self, column: Column) -> Bool { not @keys(column).is_empty() }

pub fn Columns.is_headed(self, column: Column, key: Str) -> Bool {
  @keys(column).any(each => each == key)
}

fn is_mentioned(column: Column, rules: [ColumnRule]) -> Bool {
  rules.any(rule => rule.column == column)
}

fn is_given(column: Column, rules: [ColumnRule]) -> Bool {
  rules.any(rule => rule.column == column and not rule.headings.is_empty())
}

fn headings_of(column: Column, rules: [ColumnRule]) -> List<Text> {
  if rules.first_where(each => each.column == column) is some(rule) { return rule.headings }
  if column is :age or (column is :born and is_given(:age, rules)) { return [] }
  [column.name]
}

// Fails at the first rule that clashes with another, or with a standard heading. It takes all of
// them to tell, since a later line may free a standard heading for an earlier one.
pub fn check(rules: [ColumnRule]) {
  claim if succeeds { rules.all_distinct(rule => rule.column) }
  claim if succeeds { not (is_given(:age, rules) and is_given(:born, rules)) }

  var used = Map<Text, Column>()
  for column in Column.all.filter(each => not is_mentioned(each, rules)) {
    for heading in headings_of(column, rules) { used[visible.key(heading)] = column }
  }

  for i, rule in rules {
    name = rule.column.name
    if is_mentioned(rule.column, rules[..i]) {
      fail mistakes.at(rule.line, "the rules already have a line about the column `{name}`")
    }

    so_far = rules[..i + 1]
    if is_given(:age, so_far) and is_given(:born, so_far) {
      fail mistakes.at(rule.line, "the rules can't have both `column age` and `column born`")
    }

    if headings_of(:gun, so_far).is_empty() and headings_of(:chip, so_far).is_empty() {
      fail mistakes.at(rule.line, "the rules can't have both `no column gun` and `no column chip`")
    }

    for heading in rule.headings {
      key = visible.key(heading)
      if used.get(key) is some(other) {
        fail mistakes.at(rule.line, "the heading \"{heading}\" is already used for `{other.name}`")
      }

      used[key] = rule.column
    }
  }
}
