// Lemmas for the claims in crossings.stet.
part of crossings

// This is `comes_before`, without the lists that code has to find room for.
spec fn precedes(a: Finisher, b: Finisher) -> Bool {
  if rank(a) != rank(b) { rank(a) < rank(b) } else { cells_of(a) < cells_of(b) }
}

spec fn cells_of(row: Finisher) -> [(Text, Bool, Text)] {
  row.details.entry_list().map(cell => (cell.key, cell.value.is_empty(), cell.value))
}

// A field that's added to `Finisher` breaks this, until `comes_before` compares it too.
proof fn only_the_same_rows_tie(a: Finisher, b: Finisher) {
  require a.bib == b.bib and a.name == b.name
  require not precedes(a, b) and not precedes(b, a)
  claim identical(a, b)

  maps_go_by_entries()
}

pub proof fn agree_alike(rows: [Finisher], shuffled: [Finisher]) {
  require is_permutation(rows, shuffled)
  claim agree(rows) == agree(shuffled)

  permutation_has_same_items(rows, shuffled)
}

pub proof fn same_rows_are_kept(
  rows: [Finisher],
  shuffled: [Finisher],
  a: [Finisher],
  b: [Finisher],
) {
  require is_permutation(rows, shuffled)
  require every x in rows {
    every y in rows { x.bib != y.bib or x.name == y.name }
  }

  require are_first_finishes(a, rows) and are_preferred(a, rows)
  require are_first_finishes(b, shuffled) and are_preferred(b, shuffled)
  claim is_permutation(a, b)

  permutation_has_same_items(rows, shuffled)
  prove every x in a {
    every y in b {
      if x.bib == y.bib { identical(x, y) }
    }
  } by {
    only_the_same_rows_tie(x, y)
  }

  prove every x in a { is_among(x, b) }
  prove every y in b { is_among(y, a) }
}
