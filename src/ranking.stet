// Hands out the places of one category.
import ./categories { Category, Mark }
import ./finishers { Finisher }

// The winners' places, by bib.
pub type Podium = Map<Text, Int>

// A runner's place is one more than the number of runners who beat them. So runners who tie share a
// place, and the places after it are skipped, as in 1st, 1st, 3rd.
pub spec fn place_among(runners: [Finisher], runner: Finisher, category: Category) -> Int {
  1 + runners.count(other => category.mark(other) < category.mark(runner))
}

// Ranks runners against a group, which they needn't belong to.
pub type Ranking { pub readonly marks: List<Mark> }
  claim every i in 0..@marks.size {
    every j in 0..i { @marks[j] <= @marks[i] }
  }

pub fn Ranking.new(runners: [Finisher], category: Category) -> Ranking {
  Ranking { marks: runners.map(runner => category.mark(runner)).sorted() }
}

pub fn Ranking.place(self, mark: Mark) -> Int {
  claim result == 1 + @marks.count(other => other < mark)

  1 + @marks.partition_point(other => other < mark)
}

// The winners are exactly the contenders whose place the category gives a prize for.
pub spec fn is_podium(winners: Podium, contenders: [Finisher], category: Category) -> Bool {
  (every bib, place in winners {
    place <= category.places and any runner in contenders {
      runner.bib == bib and place == place_among(contenders, runner, category)
    }
  })
    and every runner in contenders {
      if place_among(contenders, runner, category) <= category.places { winners.has(runner.bib) }
    }
}

// Whoever is as fast as a winner is a winner too.
pub proof fn podium_has_no_gaps(
  winners: Podium,
  contenders: [Finisher],
  category: Category,
  runner: Finisher,
  winner: Finisher,
) {
  require is_podium(winners, contenders, category)
  require contenders.has(runner), winners.has(winner.bib)
  require every each in contenders {
    if each.bib == winner.bib { category.mark(runner) <= category.mark(each) }
  }

  claim winners.has(runner.bib)
}

pub fn podium(contenders: [Finisher], category: Category) -> Podium {
  claim is_podium(result, contenders, category)

  ranking = Ranking(contenders, category)
  var winners = Podium()
  for i, runner in contenders {
    invariant every bib, place in winners {
      place <= category.places and any each in contenders {
        each.bib == bib and place == place_among(contenders, each, category)
      }
    }

    invariant every each in contenders[..i] {
      if place_among(contenders, each, category) <= category.places { winners.has(each.bib) }
    }

    place = ranking.place(category.mark(runner))
    if place <= category.places { winners[runner.bib] = place }
  }

  winners
}
