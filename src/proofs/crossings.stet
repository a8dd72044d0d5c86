// Lemmas for the claims in crossings.stet.
part of crossings

spec fn are_of_bib(own: References, bib: Text, rows: [Finisher]) -> Bool {
  own.gender < rows.size
    and own.age < rows.size
    and own.first < rows.size
    and rows[own.gender].bib == bib
    and rows[own.age].bib == bib
    and rows[own.first].bib == bib
}

// The references give a gender and an age if this row does, and a time that's no later.
spec fn stand_for(own: References, row: Finisher, rows: [Finisher]) -> Bool {
  are_of_bib(own, row.bib, rows)
    and (row.gender is none or rows[own.gender].gender is not none)
    and (row.age is none or rows[own.age].age is not none)
    and not is_later(rows[own.first], row)
}

spec fn matches(row: Finisher, own: References, rows: [Finisher]) -> Bool {
  are_of_bib(own, row.bib, rows)
    and (row.gender is none or row.gender == rows[own.gender].gender)
    and (row.age is none or row.age == rows[own.age].age)
    and (finish_time(row) != finish_time(rows[own.first]) or say_the_same(row, rows[own.first]))
}

// Comparing each row with its bib's references is as good as comparing every pair.
proof fn references_are_enough(rows: [Finisher], references: Map<Text, References>) {
  require every row in rows {
    references.get(row.bib) is some(own) and stand_for(own, row, rows)
  }

  claim agree(rows) == every row in rows {
    references.get(row.bib) is some(own) and matches(row, own, rows)
  }
}

// A field that's added to `Finisher` breaks this, until `say_the_same` compares it too.
proof fn tied_rows_are_the_same(a: Finisher, b: Finisher) {
  require a.bib == b.bib and a.name == b.name and (a.gun is none) == (b.gun is none)
  require not is_later(a, b) and not is_later(b, a) and say_the_same(a, b)
  claim identical(a, b)

  maps_go_by_entries()
}

pub proof fn agree_alike(rows: [Finisher], shuffled: [Finisher]) {
  require is_permutation(rows, shuffled)
  claim agree(rows) == agree(shuffled)
}

pub proof fn same_rows_are_kept(
  rows: [Finisher],
  shuffled: [Finisher],
  a: [Finisher],
  b: [Finisher],
) {
  require is_permutation(rows, shuffled)
  require every x in rows {
    every y in rows { x.bib != y.bib or x.name == y.name }
  }

  require every x in rows {
    every y in rows { (x.gun is none) == (y.gun is none) }
  }

  require agree(rows) and are_first_finishes(a, rows) and are_first_finishes(b, shuffled)
  claim is_permutation(a, b)

  permutation_has_same_items(rows, shuffled)
  prove every x in a {
    every y in b {
      if x.bib == y.bib { identical(x, y) }
    }
  } by {
    tied_rows_are_the_same(x, y)
  }

  prove every x in a { is_among(x, b) }
  prove every y in b { is_among(y, a) }
}
