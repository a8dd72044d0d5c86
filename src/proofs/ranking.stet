// Lemmas for the claims in ranking.stet.
part of ranking

spec fn wins(contenders: [Finisher], runner: Finisher, category: Category) -> Bool {
  place_among(contenders, runner, category) <= category.places
}

spec fn winners_ahead(contenders: [Finisher], runner: Finisher, category: Category) -> Int {
  contenders.count(
    each => wins(contenders, each, category) and category.mark(each) < category.mark(runner)
  )
}

pub proof fn faster_places_higher(
  contenders: [Finisher],
  category: Category,
  a: Finisher,
  b: Finisher,
) {
  require category.mark(a) <= category.mark(b)
  claim place_among(contenders, a, category) <= place_among(contenders, b, category)
  claim if contenders.has(a) and category.mark(a) < category.mark(b) {
    place_among(contenders, a, category) < place_among(contenders, b, category)
  }
}

// If someone ahead of this runner lost too, the same goes for them, and they have a higher place.
proof fn losers_trail_a_full_podium(contenders: [Finisher], category: Category, loser: Finisher) {
  require not wins(contenders, loser, category)
  decreases place_among(contenders, loser, category)
  claim winners_ahead(contenders, loser, category) >= category.places

  if contenders.first_where(
    each => category.mark(each) < category.mark(loser) and not wins(contenders, each, category)
  ) is some(ahead) {
    losers_trail_a_full_podium(contenders, category, ahead)
  }
}
