# Notes

There are no open questions about the spec.

## Rules that must always hold
1. Only a finisher who is eligible on race day wins a category.
2. Nobody takes two awards from categories that share a one-award rule. A runner only gives up a prize to
   keep one that takes precedence, and it passes to the next eligible finisher. Nobody else loses a prize to
   a slower runner on the category's clock.
3. Runners who tie are treated alike, and only a tie makes a category give more prizes than it has places.
4. If categories take precedence over each other in a circle, the circle is named and nothing is awarded.
5. Shuffling the rows of the results file changes neither the report nor whether the file is accepted.
6. In a file with no status column, nobody is a finisher if a whole cell of their row, other than the bib
   and the parts of the name, is DNF, DNS, DQ or DSQ.
7. No finisher is faster than the fastest time, slower than the slowest time, or older than the oldest age,
   that the rules state. If they state no slowest time, no finisher has a time of 24 hours or more.
8. A file that's read through `column`, `no column` and `dates` lines gives the same winners, places and
   times as the same runners written in the standard form. No `for`, age range, `clock` or `break ties by`
   ever goes by a gender, age or clock that those lines say the file doesn't give.
9. Each runner counts once, by the whole row of their first finish, as if their other rows had been deleted.
   Rows that have one bib, however they write it, are one runner only under `keep first finish`, and only if
   they're all good rows of finishers that agree as README.md describes. Otherwise the file is rejected, so
   two people are never merged, and no row is preferred to another with the same time.
10. The lists of blank cells, missing chip times and unmatched values have exactly what README.md describes,
    once each. None of them changes a winner.

## Other rules that a user would notice

### The rules file
- A line of the rules, and so a comment, ends at any of Unicode's line breaks, including a lone CR. Any kind
  of space or invisible character may come between the words.
- Only the first mistake in the rules is reported. A slowest time below the fastest is reported at the later
  of the two lines.
- The age groups of one category can't overlap, but may leave gaps. A category can't have both `aged` and
  `age groups`.
- Two categories of a one-award rule need no precedence if their genders, their ages or their `where` clauses
  leave nobody eligible for both. A `where` is only weighed against other `where`s, even if it tests the gender.
- Without a one-award rule, precedence changes no winner, though a circle is still rejected.
- `dates` and `oldest age` are allowed, and do nothing, if the file gives nothing for them to apply to. A
  `fastest time` of 24 hours or more with no `slowest time` is allowed too, but rejects every finisher's row.
- The heading `status` is in use until `column status` gives another, even though a file may lack it. `born`
  isn't in use under `column age`.

### What a `where` compares
- A `where` on the gender's column takes each of a gender's spellings for all of them. Any other column is
  compared as text, even a time, a status, or one headed `gender` under `no column gender`.
- A `where` compares a zero age as text, so `0` fails `is not "0"`, and differs from an empty cell in a runner's
  tied rows. A runner whom that keeps out is listed as having no age.
- In headings, categories' names and what a `where` compares, invisible characters are ignored, and any run of
  spaces is the same as one.

### The shape of the results file
- Cells may be separated by commas, semicolons, tabs or bars. The row of headings alone decides which.
- A file that ends its rows with a lone CR, or has a no-break space outside a cell's quotes, is refused with a
  message. So is one with two columns of one heading, even if neither is read, unless that heading is blank.
- Spaces around a cell are ignored, inside or outside its quotes, though outside them only plain spaces and
  tabs count. Invisible characters, such as a zero-width space or a stray byte-order mark, count as spaces
  around any cell but a name. A part of a name that has nothing else is blank.
- A row with nothing but spaces and separators is ignored, even above the headings. Any other row needs a
  cell for each heading.
- Headings of several lines look like headings plus a row if their first line has all that are needed, and a
  later one has just as many cells. A heading that a `column` line gives counts there as one cell on one line,
  even if it has a separator in it, or the file breaks it between words. For the check that a row follows
  such headings, any of Unicode's line breaks starts a line.
- Rule 5 is about the rows as they're read. If stray quotes that aren't caught have joined lines into one row,
  reordering the lines can change the answer.

### What a row says
- A gender may also be W, female, woman, male, man, NB, nonbinary or non-binary, in any case.
- Someone born on February 29 turns a year older on March 1, in a year without one.
- A time with one colon is minutes and seconds, so 75:00 is an hour and a quarter. Times are compared exactly
  as they're given, and aren't rounded up to whole seconds.
- A finisher's row is rejected for a time of zero, a chip time that's longer than the gun time, a chip time
  with no gun time in a file that gives both, or a birth date after race day.
- A blank or repeated bib is rejected even on the row of someone who didn't finish. Spaces inside a bib count,
  and so does their kind, so `A 7` and `A7` are two runners.
- A column that the rules leave unread, such as one headed `gun` under `no column gun`, is an ordinary one. So
  rule 6 covers it.

### Messages and the report
- Every bad row of the results is reported, by its first mistake, up to any place where the CSV itself is
  broken, as by a stray quote.
- A missing heading is named as its `column` line spells it, and any other in lower case.
- The message for a status under another heading names the row's first such column, by its number if its
  heading is blank.
- A repeated bib's message cites the bib's first row. Under `keep first finish`, it's given for each later
  row that can't be one runner with that first one, and any other bad row gets its own message.
- A row that disagrees with a runner's others is reported at its own line, and cites the top row that gives
  the gender or the age, or that has the lowest time. A row that has another mistake isn't compared.
- The report has the categories in the order that they're written, and tied runners by bib. It says how many
  extra prizes a tie takes.
- A runner who gives up a prize and holds several that rule it out is shown with the one decided first.
- A runner who is listed for a blank cell is shown with each of their blanks, whichever kept them out.
- Control characters in either file are printed as U+FFFD.
