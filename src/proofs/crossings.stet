// Lemmas for the claims in crossings.stet.
part of crossings

spec fn runners_of(rows: [Crossing]) -> [Finisher] { rows.map(row => row.runner) }

spec fn are_top_rows(tops: Map<Text, TopRows>, rows: [Crossing]) -> Bool {
  (every bib, top in tops { are_of_bib(top, bib, rows) }) and every row in rows {
    tops.get(row.runner.bib) is some(top) and are_as_full_and_early(top, row.runner, rows)
  }
}

spec fn are_of_bib(top: TopRows, bib: Text, rows: [Crossing]) -> Bool {
  top.with_gender < rows.size
    and top.with_age < rows.size
    and top.earliest < rows.size
    and rows[top.with_gender].runner.bib == bib
    and rows[top.with_age].runner.bib == bib
    and rows[top.earliest].runner.bib == bib
}

// The top rows give a gender and an age if this runner's row does, and a time that's no later.
spec fn are_as_full_and_early(top: TopRows, runner: Finisher, rows: [Crossing]) -> Bool {
  are_of_bib(top, runner.bib, rows)
    and (runner.gender is none or rows[top.with_gender].runner.gender is not none)
    and (runner.age is none or rows[top.with_age].runner.age is not none)
    and not is_later(rows[top.earliest].runner, runner)
}

spec fn agrees_with(runner: Finisher, top: TopRows, rows: [Crossing]) -> Bool {
  if not are_of_bib(top, runner.bib, rows) { return false }
  earliest = rows[top.earliest].runner
  (runner.gender is none or runner.gender == rows[top.with_gender].runner.gender)
    and (runner.age is none or runner.age == rows[top.with_age].runner.age)
    and (finish_time(runner) != finish_time(earliest) or say_the_same(runner, earliest))
}

// Comparing each row with its bib's top rows is as good as comparing every pair.
proof fn top_rows_are_enough(rows: [Crossing], tops: Map<Text, TopRows>) {
  require are_top_rows(tops, rows)

  claim agree(runners_of(rows)) == every row in rows {
    tops.get(row.runner.bib) is some(top) and agrees_with(row.runner, top, rows)
  }
}

// A field that's added to `Finisher` breaks this, until `say_the_same` compares it too.
proof fn tied_rows_are_the_same(a: Finisher, b: Finisher) {
  require a.bib == b.bib and a.name == b.name and (a.gun is none) == (b.gun is none)
  require not is_later(a, b) and not is_later(b, a) and say_the_same(a, b)
  claim identical(a, b)

  maps_go_by_entries()
}

pub proof fn agree_alike(rows: [Finisher], shuffled: [Finisher]) {
  require is_permutation(rows, shuffled)
  claim agree(rows) == agree(shuffled)
}

pub proof fn same_rows_are_kept(
  rows: [Finisher],
  shuffled: [Finisher],
  a: [Finisher],
  b: [Finisher],
) {
  require is_permutation(rows, shuffled)
  require every x in rows {
    every y in rows { x.bib != y.bib or x.name == y.name }
  }

  require every x in rows {
    every y in rows { (x.gun is none) == (y.gun is none) }
  }

  require agree(rows) and are_first_finishes(a, rows) and are_first_finishes(b, shuffled)
  claim is_permutation(a, b)

  permutation_has_same_items(rows, shuffled)
  prove every x in a {
    every y in b {
      if x.bib == y.bib { identical(x, y) }
    }
  } by {
    tied_rows_are_the_same(x, y)
  }

  prove every x in a { is_among(x, b) }
  prove every y in b { is_among(y, a) }
}
