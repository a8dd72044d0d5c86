// Lemmas for the claims in roster.stet.
part of roster

proof fn same_finishers(a: [Entry], b: [Entry]) {
  require is_permutation(a, b)
  claim is_permutation(finishers_in(a), finishers_in(b))

  prove every finisher in finishers_in(a) + finishers_in(b) {
    finishers_in(a).count_of(finisher) == finishers_in(b).count_of(finisher)
  } by {
    // Each list has a finisher as many times as it has their entry.
    count_finisher(a, finisher)
    count_finisher(b, finisher)
  }
}

proof fn count_finisher(entries: [Entry], finisher: Finisher) {
  claim finishers_in(entries).count_of(finisher) == entries.count_of(Entry.finished(finisher))

  if entries.size > 0 { count_finisher(entries[..entries.size - 1], finisher) }
}

proof fn finishers_have_distinct_bibs(entries: [Entry]) {
  claim if are_acceptable(entries, false) {
    finishers_in(entries).all_distinct(finisher => finisher.bib)
  }

  if entries.size > 0 { finishers_have_distinct_bibs(entries[..entries.size - 1]) }
}

proof fn accepted_alike(a: [Entry], b: [Entry], keeps_first_finish: Bool) {
  require is_permutation(a, b)
  claim are_acceptable(a, keeps_first_finish) == are_acceptable(b, keeps_first_finish)
}

proof fn each_bib_has_one_name(entries: [Entry], keeps_first_finish: Bool) {
  require are_acceptable(entries, keeps_first_finish)
  claim every a in finishers_in(entries) {
    every b in finishers_in(entries) { a.bib != b.bib or a.name == b.name }
  }

  prove every finisher in finishers_in(entries) {
    any entry in entries { identical(entry, Entry.finished(finisher)) }
  }
}

proof fn a_field_has_one_order(a: Field, b: Field) {
  require is_permutation(a.finishers, b.finishers)
  claim identical(a.finishers, b.finishers)
}
