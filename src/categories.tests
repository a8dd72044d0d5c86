import time { Date }
import ./finishers { age_on }

fn admits(eligibility: Eligibility, gender: Gender?, born: Str) -> Bool {
  race_day = Date.of(2027, 5, 16) else panic("that's a date")
  age = Date.parse(born).map(date => age_on(race_day, date))
  eligibility.admits(Finisher { bib: "1", name: "Ann", gender, age, gun: 1, chip: none })
}

test "women in their forties on race day" {
  forties = Eligibility { gender: :woman, ages: Ages { youngest: 40, oldest: 49 } }
  expect admits(forties, :woman, each("1987-05-16", "1977-05-17"))
  expect not admits(forties, :woman, each("1987-05-17", "1977-05-16"))
  expect not admits(forties, each(:man, :nonbinary), "1980-01-01")
}

test "a blank gender or birth date only matters to a category that asks for it" {
  expect admits(Eligibility {}, none, "")
  expect not admits(Eligibility { gender: :man }, none, "1980-01-01")
  expect not admits(Eligibility { ages: Ages { youngest: 0, oldest: none } }, :man, "")
}

test "categories overlap unless their genders or ages keep them apart" {
  forties = Eligibility { gender: :woman, ages: Ages { youngest: 40, oldest: 49 } }
  expect forties.overlaps(
    each(Eligibility {}, Eligibility { ages: Ages { youngest: 49, oldest: none } })
  )
  expect not forties.overlaps(Eligibility { ages: Ages { youngest: 50, oldest: none } })
  expect not forties.overlaps(Eligibility { gender: :man })
}

fn quoted(text: Str) -> Quoted { Quoted { key: text, written: text, line: 1 } }

fn from(cities: [Text], is_negated: Bool = false) -> Eligibility {
  values = cities.map(city => quoted(city))
  Eligibility { conditions: [Condition { column: quoted("city"), values, is_negated }] }
}

test "conditions on one column can keep categories apart" {
  expect not from(["a", "b"]).overlaps(each(from(["c"]), from(["a", "b", "c"], true)))
  expect from(["a", "b"]).overlaps(each(from(["b", "c"]), from(["a"], true)))
  expect not from(["a"], true).overlaps(from(["a"]))
  expect from(["a"], true).overlaps(from(["b"], true))
}

fn both(a: Eligibility, b: Eligibility) -> Eligibility {
  Eligibility { conditions: a.conditions + b.conditions }
}

test "it can take several conditions together to keep categories apart" {
  neither = both(from(["a"], true), from(["b"], true))
  expect not from(["a", "b"]).overlaps(neither) and not neither.overlaps(from(["a", "b"]))
  expect from(["a", "b", "c"]).overlaps(neither)
}

test "a category that contradicts itself overlaps nothing" {
  expect not both(from(["a"]), each(from(["b"]), from(["a"], true))).overlaps(Eligibility {})
}
