fn date(text: Str) -> Date { Date.parse(text) else panic("a test's date is valid") }

fn wearing(bib: Str) -> Finisher {
  Finisher { bib, name: "Ann", gender: none, age: none, gun: 2000, chip: none }
}

test "a birthday on race day counts, and one on the next day doesn't" {
  expect age_on(date("2027-05-16"), date("1987-05-16")) == 40
  expect age_on(date("2027-05-16"), date("1987-05-17")) == 39
  expect age_on(date("2027-01-01"), date("1986-12-31")) == 40
}

test "a February 29 birthday comes on March 1 in other years" {
  expect age_on(date("2027-02-28"), date("1988-02-29")) == 38
  expect age_on(date("2027-03-01"), date("1988-02-29")) == 39
  expect age_on(date("2028-02-29"), date("1988-02-29")) == 40
}

test "the gun time stands in for a missing chip time" {
  expect wearing("1").time_on(:chip) == 2000
  expect Finisher { ..wearing("1"), chip: 1500 }.time_on(:chip) == 1500
  expect Finisher { ..wearing("1"), chip: 1500 }.time_on(:gun) == 2000
}

test "a field forgets the order of its rows, and refuses a repeated bib" {
  expect Field.of([wearing("2"), wearing("1")]) == Field { finishers: [wearing("1"), wearing("2")] }
  expect Field.of([wearing("1"), wearing("2"), wearing("1")]) is none
}
