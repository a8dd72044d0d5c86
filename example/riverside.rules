race "Riverside 10K" on 2027-05-16

category "Overall Women"
  for women
  places 2
  clock gun

category "Masters Women"
  for women aged 40+
  places 1
  clock gun

category "Women"
  for women
  age groups 0-39, 40-49, 50+
  places 2
  clock chip

# This isn't in the one-award rule, so it can be won on top of another prize.
category "First Local"
  for everyone
  where "city" is "Riverside"
  places 1
  clock chip

precedence "Overall Women" over "Masters Women" over "Women"
one award among "Overall Women", "Masters Women", "Women"
