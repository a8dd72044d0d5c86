// Hands out the places of one category.
part proofs/ranking

import ./categories { Category, Mark }
import ./finishers { Finisher }

// The winners' places, by bib.
pub type Podium = Map<Text, Int>

// A runner's place is one more than the number of runners who beat them. So runners who tie share a
// place, and the places after it are skipped, as in 1st, 1st, 3rd.
pub spec fn place_among(runners: [Finisher], runner: Finisher, category: Category) -> Int {
  1 + runners.count(other => category.mark(other) < category.mark(runner))
}

// Ranks runners against a group, which they needn't belong to.
pub type Ranking { pub readonly marks: List<Mark> }
  claim every i in 0..@marks.size {
    every j in 0..i { @marks[j] <= @marks[i] }
  }

pub fn Ranking.new(runners: [Finisher], category: Category) -> Ranking {
  claim result.is_of(runners, category)

  Ranking { marks: runners.map(runner => category.mark(runner)).sorted() }
}

pub spec fn Ranking.is_of(self, runners: [Finisher], category: Category) -> Bool {
  is_permutation(@marks, runners.map(runner => category.mark(runner)))
}

pub fn Ranking.place(self, mark: Mark) -> Int {
  claim result == 1 + @marks.count(other => other < mark)

  1 + @marks.partition_point(other => other < mark)
}

// Whether another runner has this mark's time, but not its tie-breaking time.
pub fn Ranking.has_broken_tie(self, mark: Mark) -> Bool {
  claim result == any other in @marks { other.0 == mark.0 and other.1 != mark.1 }

  start = @marks.partition_point(other => other.0 < mark.0)
  end = @marks.partition_point(other => other.0 <= mark.0)
  start < end and (@marks[start] != mark or @marks[end - 1] != mark)
}

// The winners are exactly the contenders whose place the category gives a prize for.
pub spec fn is_podium(winners: Podium, contenders: [Finisher], category: Category) -> Bool {
  (every bib, place in winners {
    place <= category.places and any runner in contenders {
      runner.bib == bib and place == place_among(contenders, runner, category)
    }
  })
    and every runner in contenders {
      if place_among(contenders, runner, category) <= category.places { winners.has(runner.bib) }
    }
    and winners.size == prize_count(contenders, category)
    and contenders.all_distinct(runner => runner.bib)
}

// Whoever is as fast as a winner is a winner too.
pub proof fn podium_has_no_gaps(
  winners: Podium,
  contenders: [Finisher],
  category: Category,
  runner: Finisher,
  winner: Finisher,
) {
  require is_podium(winners, contenders, category)
  require contenders.has(runner), winners.has(winner.bib)
  require every each in contenders {
    if each.bib == winner.bib { category.mark(runner) <= category.mark(each) }
  }

  claim winners.has(runner.bib)
}

// The number of prizes that the category gives.
pub spec fn prize_count(contenders: [Finisher], category: Category) -> Int {
  contenders.count(runner => place_among(contenders, runner, category) <= category.places)
}

// A place only goes unfilled if every contender has won.
pub proof fn no_place_is_wasted(winners: Podium, contenders: [Finisher], category: Category) {
  require is_podium(winners, contenders, category)

  claim winners.size >= category.places or every runner in contenders { winners.has(runner.bib) }

  if contenders.first_where(runner => not wins(contenders, runner, category)) is some(loser) {
    losers_trail_a_full_podium(contenders, category, loser)
  }
}

// `last` is the slowest winner. If nobody ties with them, there are no more prizes than places.
pub proof fn only_a_tie_takes_an_extra_prize(
  winners: Podium,
  contenders: [Finisher],
  category: Category,
  last: Finisher,
) {
  require is_podium(winners, contenders, category)
  require contenders.has(last), winners.has(last.bib)
  require every runner in contenders {
    if winners.has(runner.bib) { category.mark(runner) <= category.mark(last) }
  }

  claim winners.size
    < category.places + contenders.count(runner => category.mark(runner) == category.mark(last))
}

// Up to the last place, a runner has the same place among the winners as among all the contenders.
pub proof fn winners_give_the_same_place(
  winners: Podium,
  contenders: [Finisher],
  category: Category,
  runner: Finisher,
) {
  require is_podium(winners, contenders, category)

  spec among_winners = 1 + contenders.count(
    each => winners.has(each.bib) and category.mark(each) < category.mark(runner)
  )
  claim if place_among(contenders, runner, category) <= category.places {
    among_winners == place_among(contenders, runner, category)
  } else {
    among_winners > category.places
  }

  if not wins(contenders, runner, category) {
    losers_trail_a_full_podium(contenders, category, runner)
  }
}

pub fn podium(contenders: [Finisher], category: Category) -> Podium {
  proved require contenders.all_distinct(runner => runner.bib)
  claim is_podium(result, contenders, category)

  ranking = Ranking(contenders, category)
  var winners = Podium()
  for i, runner in contenders {
    invariant every bib, place in winners {
      place <= category.places and any each in contenders {
        each.bib == bib and place == place_among(contenders, each, category)
      }
    }

    invariant every each in contenders[..i] {
      if place_among(contenders, each, category) <= category.places { winners.has(each.bib) }
    }

    invariant every bib, _ in winners {
      any each in contenders[..i] { each.bib == bib }
    }

    invariant winners.size
      == contenders[..i].count(each => place_among(contenders, each, category) <= category.places)

    place = ranking.place(category.mark(runner))
    if place <= category.places { winners[runner.bib] = place }
  }

  winners
}
