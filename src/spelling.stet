// Finds the `where` values that may be misspelled. Nothing here changes who wins.
import ./categories { Quoted }
import ./finishers { Field }
import ./rules { Rules }

pub data WhereValue { column: Quoted, value: Quoted }

// The values that no finisher has in their column, in the order written, each where it first
// appears.
pub fn unmatched_values(rules: Rules, field: Field) -> List<WhereValue> {
  claim identical(result[..], first_unmatched(where_values(rules), field))
  claim never panics

  // Each value that a category goes by is some finisher's or is listed, and never both.
  claim every category in rules.categories {
    every condition in category.eligibility.conditions {
      every value in condition.values {
        is_matched(condition.column.key, value.key, field)
          != is_among(condition.column.key, value.key, result)
      }
    }
  }

  values = where_values(rules)
  cells = cells_of(field)
  var unmatched = List<WhereValue>(), seen = Set<(Text, Text)>()
  for i, each in values {
    invariant identical(unmatched[..], first_unmatched(values[..i], field))
    invariant every key: (Text, Text) {
      seen.has(key) == any earlier in values[..i] { earlier.key() == key }
    }

    if seen.add(each.key()) and not cells.has(each.key()) { unmatched.push(each) }
  }

  unmatched
}

fn WhereValue.key(self) -> (Text, Text) { (@column.key, @value.key) }

// Each age group repeats its category's values.
fn where_values(rules: Rules) -> List<WhereValue> {
  rules.conditions().flat_map(condition => {
    condition.values.map(value => WhereValue { column: condition.column, value })
  })
}

// Each column that the rules test, paired with each thing that a finisher has there.
fn cells_of(field: Field) -> Set<(Text, Text)> {
  claim every key: (Text, Text) { result.has(key) == is_matched(key.0, key.1, field) }

  var cells = Set<(Text, Text)>()
  for runner in field.finishers {
    for column, cell in runner.details { cells.add((column, cell)) }
  }

  cells
}

spec fn is_matched(column: Text, value: Text, field: Field) -> Bool {
  any runner in field.finishers { runner.details.get(column) == value }
}

spec fn is_among(column: Text, value: Text, values: [WhereValue]) -> Bool {
  any each in values { each.column.key == column and each.value.key == value }
}

spec fn first_unmatched(values: [WhereValue], field: Field) -> [WhereValue] {
  claim every each in result { not is_matched(each.column.key, each.value.key, field) }
  claim every each in values {
    is_matched(each.column.key, each.value.key, field)
      or is_among(each.column.key, each.value.key, result)
  }

  last = values.last() else return []
  (column, value, before) = (last.column.key, last.value.key, values[..values.size - 1])
  is_listed = not is_matched(column, value, field) and not is_among(column, value, before)
  first_unmatched(before, field) + if is_listed { [last] } else { [] }
}
