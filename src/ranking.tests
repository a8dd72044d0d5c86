import ./categories { Eligibility }

const two_by_gun = Category {
  name: "Open",
  line: 1,
  eligibility: Eligibility {},
  places: 2,
  clock: :gun,
}

// Each runner is a gun time and a chip time. The result has 0 for one who wins nothing.
fn places(times: [(Int, Int)], category: Category) -> List<Int> {
  var runners = List<Finisher>()
  for i, (gun, chip) in times {
    runners.push(Finisher { bib: "{i}", name: "", gender: none, age: none, gun, chip })
  }

  winners = podium(runners, category)
  runners.map(runner => winners.get(runner.bib) else 0)
}

test "the category's clock decides" {
  times = [(30, 10), (20, 20), (25, 15)]
  expect places(times, two_by_gun) == [0, 1, 2]
  expect places(times, Category { ..two_by_gun, clock: :chip }) == [1, 0, 2]
}

test "a tie shares a place, and uses up the next" {
  expect places([(20, 20), (20, 10), (21, 5)], two_by_gun) == [1, 1, 0]
}

test "everyone who ties for the last place gets it" {
  expect places([(10, 10), (20, 20), (20, 10), (21, 5)], two_by_gun) == [1, 2, 2, 0]
}

test "the other clock can break a tie, but can't overturn a lead" {
  category = Category { ..two_by_gun, tie_clock: :chip }
  expect places([(20, 20), (20, 10), (21, 5)], category) == [2, 1, 0]
  expect places([(20, 10), (20, 10)], category) == [1, 1]
}

test "places may go unfilled" {
  expect places([(20, 20)], two_by_gun) == [1]
  expect places([], two_by_gun) == []
}
