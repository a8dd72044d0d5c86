// Lemmas for the claims in crossings.stet.
part of crossings

// A field that's added to `Finisher` breaks this, until `say_the_same` compares it too.
proof fn tied_rows_are_the_same(a: Finisher, b: Finisher) {
  require a.bib == b.bib and a.name == b.name and (a.gun is none) == (b.gun is none)
  require not is_later(a, b) and not is_later(b, a) and say_the_same(a, b)
  claim identical(a, b)

  maps_go_by_entries()
}

pub proof fn agree_alike(rows: [Finisher], shuffled: [Finisher]) {
  require is_permutation(rows, shuffled)
  claim agree(rows) == agree(shuffled)

  permutation_has_same_items(rows, shuffled)
}

pub proof fn same_rows_are_kept(
  rows: [Finisher],
  shuffled: [Finisher],
  a: [Finisher],
  b: [Finisher],
) {
  require is_permutation(rows, shuffled)
  require every x in rows {
    every y in rows { x.bib != y.bib or x.name == y.name }
  }

  require every x in rows {
    every y in rows { (x.gun is none) == (y.gun is none) }
  }

  require agree(rows) and are_first_finishes(a, rows) and are_first_finishes(b, shuffled)
  claim is_permutation(a, b)

  permutation_has_same_items(rows, shuffled)
  prove every x in a {
    every y in b {
      if x.bib == y.bib { identical(x, y) }
    }
  } by {
    tied_rows_are_the_same(x, y)
  }

  prove every x in a { is_among(x, b) }
  prove every y in b { is_among(y, a) }
}
