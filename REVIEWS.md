# Reviews

## 2027-01-07, after `keep first finish`

**No bug found.**

Tried on the built program:

- The 24 given cases, which pass.
- 12,000 drawn races with repeated rows, against a separate model of the winners. Each report was also
  the same as that of a shuffled file with the dropped rows deleted and no `keep first finish`. They mixed
  timers' columns, one clock or two, ties, leap days, overlapping one-award rules, all four separators,
  quotes, spaces and byte-order marks. A damaged copy of each rules and results file never caused a panic.
- Repeats by hand: names that differ by case, accents' encoding or an invisible character, and a DQ or a
  row with no times among them. Also a file pasted in twice, a pipe, a link, a full disk, control
  characters, and huge times and numbers.
- 60,000 runners read three times, 60,000 who all tie, one bib in 500,000 rows, and a `where` of 2,000
  values. None took a second.

### For the owner to decide

Each of these follows README.md or NOTES.md, but can give a prize to the wrong runner, with exit code 0.
The columns are `bib,name,gender,born,gun,chip`, and the rules say `keep first finish`, unless noted.

1. **Equal times don't keep the top row, as the ticket asks.** Doing so would let a shuffle change who
   wins, against SPEC.md. This is the open question in NOTES.md.
   - With `1,Al,M,,35:00,34:55`, `1,Al,M,,35:00,34:40` and `2,Bo,M,,35:00,34:50`, the ticket gives a chip
     prize to Bo. The program gives it to Al, in 34:40.
   - Rows that contradict each other are settled with no warning. With `1,Al,M,,35:00,` and then
     `1,Al,F,,35:00,`, Al wins the women's prize.
   - An unrelated category can change a winner. Al's rows have one time, and say Riverside and club A,
     then Easton and club B. He loses a category `where "city" is "Riverside"` to a slower runner, but wins
     it once a category `where "club" is "A"` is written above it.

   Rejecting tied rows that disagree would end all three.
2. **A false early read beats the real finish.** Where the start and finish share a mat, `1,Al,M,,0:04,`
   and `1,Al,M,,55:20,55:16` make Al 1st in 0:04. Without the line, the repeat would reject the file.
   `fastest time` catches it, but is optional.
3. **A file that's cut off in its last time is accepted.** Under `no column gun`, with the chip time last,
   Al finishes in 59:00 and crosses again in `1:02:10`. Cut to `1:02`, that wins. `fastest time` would
   catch this too.
4. **A bib that's written two ways is two runners.** `7,Al,M,,35:00,` and `007,Al,M,,35:20,` take 1st and
   2nd. And `A7,Al,M,,35:00,` wins in spite of `a7,Al,M,,DQ,`. An invisible character inside a bib does
   the same.
5. **Two people with one bib and one name become one.** A father and son, both Al Ray and born in 1960 and
   2000, are merged, and the father's age-group prize passes on. So are two rows with blank names, even
   if their genders and birth dates differ.
6. **A blank in the kept row passes `is not`.** With a blank division at 25:00 and `wheelchair` at
   25:00.1, that runner wins a category `where "div" is not "wheelchair"`. If another finisher has
   `wheelchair`, no list mentions it.
7. **A disqualification can be missed,** with or without the line. A runner still wins with `disqualified`
   in a column headed `result`, or `DQ` in a column headed `status` under `column status is "Result"`.
8. **With one clock, a missed read drops a runner unlisted.** Under `no column gun`, `1,Al,M,,35:00,` counts
   as not finishing, and isn't in the list of missing chip times.
9. **A birth date that stands for "unknown" counts as real.** With no `oldest age`, a runner born on
   `0001-01-01` or `1/1/1900` wins 40+.
10. **Stray quotes in the headings can still hide a runner.** This file has one finisher, Bo:

        bib,name,gender,born,gun,chip,"note
        1,Al,M,,35:00,,x",a
        2,Bo,M,,36:00,,,

One more picks no wrong winner, but isn't in README.md or NOTES.md: a file with two columns of one heading,
such as `Pace`, is rejected even if neither is read. The message doesn't say which heading.

## 2027-01-07, a second look

**One bug found.** It picks no wrong winner, but leaves out a warning that README.md promises.

### Bug: a blank gender or age that costs a prize through a `where` isn't listed

    race "T" on 2027-05-16
    category "Women and nonbinary" for everyone where "gender" is "F" or "X" places 1 clock gun

    bib,name,gender,born,gun,chip
    1,Ann,,1990-01-01,35:00,34:58
    2,Bea,F,1990-01-01,36:00,35:58
    3,Cam,X,1990-01-01,37:00,36:58

**The right answer** gives Bea the prize, and ends with:

    Left out of some categories by a blank cell, with gun times
      35:00  #1  Ann  no gender

README.md says that this list has "the finishers whom a blank gender, birth date or age kept out of a
category". Only her blank gender keeps Ann out: with `F` there, she wins. And `for` takes only one gender,
so a category for two needs a `where`.

**The program** gives Bea the prize, prints no list, and exits with 0. Ann isn't mentioned, so a director
who reads the lists before the ceremony has no cause to check her entry. With `for women` in place of
`for everyone` and the `where`, she is listed.

The list is also missing:

- With `for women where "gender" is "F"`, though `for women` alone lists her.
- With `column gender is "Sex"` and `where "Sex" is "female"`.
- For a blank age, with `column age is "Age"` and `where "Age" is "17" or "18"`.

### Also tried, with no bug found

- 10,000 drawn rules files of up to nine categories with age groups, their statements and clauses in any
  order, against a separate model. It checked the 3,649 circles that were named and the 1,853 refusals of
  rivals with no precedence. For the rest, it checked each row, remark and footer of the report, and the
  lists of blank cells and missing chip times. Its `where`s tested only a city and a club.
- 30,000 drawn CSV files with quotes, separators and line breaks in their cells, half of them damaged,
  against a separate reader. No runner was hidden, and each rejected row was cited by a line that starts one.
- By hand: a byte-order mark before quoted headings, nicknames in quotes, ditto marks, UTF-16, right-to-left
  names, curly quotes and dashes in the rules, the largest numbers, swapped or wrong arguments, a closed
  output, and the report piped back in.
- 200,000 rows with spaces around their quotes, with an unclosed quote, or all bad, and 50,000 rows of 300
  columns. None took a second. With 60,000 runners, 300 age groups took 1 second, a `where` of 20,000 bibs
  took 5, and 1,800 categories took 17. I stopped 6,000 categories after a minute, and don't count that as
  a real race.

### For the owner to decide

These are besides the ten above. Each follows README.md or NOTES.md, but can give a prize to the wrong
runner, with exit code 0 and nothing in the lists. The columns are `bib,name,gender,born,gun,chip`.

1. **Minutes that have been turned into hours lose to the slowest runners.** A spreadsheet may save `35:42`
   as `35:42:00`. Then `1,Al,M,,35:42:00,` loses to `2,Bo,M,,1:02:10,`. `fastest time` doesn't catch it,
   and the rules can't state a slowest time.
2. **A second spelling in the results gets past a `where`.** Under `where "division" is not "wheelchair"`,
   `Wheel chair` wins, so long as another finisher has `Wheelchair`. Likewise `Riverside, CA` loses a prize
   for `Riverside`, and `St. John’s` with a curly apostrophe loses one for `St. John's`.
3. **A blank cell in any other column costs a prize unlisted.** The fastest runner, with no city, is passed
   over for `where "city" is "Riverside"`.
4. **A gap between age groups leaves runners out.** With the slip `age groups 0-39, 41-49, 50+`, the
   fastest runner, who is 40, isn't in the report at all.
5. **A birth date with the race's own year wins the youngest group.** `1,Al,M,2027-03-27,35:00,` is 0 years
   old, and beats a 17-year-old in 0-19. The rules can't state a youngest age.
6. **A blank gender passes `where "gender" is not "M"`.** So `1,Al,,,35:00,` wins a prize meant for women
   and nonbinary runners.
7. **A row that isn't a runner's can win.** A last row of `Record,,,,29:10,` takes 1st, with no name.
