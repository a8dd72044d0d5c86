# Notes

## Open questions
- **Should a `where` take a zero age for a blank?** A zero age is blank, and a blank passes `is not`. But
  `0` has always failed `where "Age" is not "0"` and passed `where "Age" is "0"`, and no winner was to
  change. So a `where` still compares it as text, and a runner whom it keeps out is listed as having no age.

## Rules that must always hold
1. Only a finisher who is eligible on race day wins a category.
2. Nobody takes two awards from categories that share a one-award rule.
3. A runner only gives up a prize to keep one that takes precedence, and it passes to the next
   eligible finisher. Nobody else loses a prize to a slower runner on the category's clock.
4. Runners who tie are treated alike, and only a tie makes a category give more prizes than it has
   places.
5. If categories take precedence over each other in a circle, the circle is named and nothing is
   awarded.
6. Shuffling the rows of the results file changes neither the report nor whether the file is accepted.
7. In a file with no status column, nobody is a finisher if a whole cell of their row, other than the
   bib and the parts of the name, is DNF, DNS, DQ or DSQ.
8. No finisher is faster than the fastest time, slower than the slowest time, or older than the oldest
   age, that the rules state. If they state no slowest time, no finisher has a time of 24 hours or more.
9. The report lists exactly the `where` values that no finisher has in their column, once each. The list
   changes no winner.
10. The report lists exactly the finishers whom a missing chip time may have cost a prize, as README.md
    describes them, once each and with all such categories. The list changes no winner.
11. A file that's read through `column`, `no column` and `dates` lines gives the same winners, places and
    times as the same runners written in the standard form.
12. No category is ever decided by a clock, gender or age that the rules say the file doesn't give. This
    is about `for`, ages, `clock` and `break ties by`, and not about `where`.
13. Nobody is counted twice, or placed by a later crossing of the line.
14. Under `keep first finish`, the kept row is used whole, and the report is exactly what it would be if
    the dropped rows had been deleted. A bad row rejects the file even if it would have been dropped.
15. A repeated bib is rejected, unless the rules say `keep first finish` and all of its rows are
    finishers' with exactly the same name. Two bibs that differ, but only by case, invisible characters or
    zeros at the very start, are always rejected.
16. No runner is made of rows that give different genders, or different ages on race day. A blank
    disagrees with nothing.
17. A runner's rows that share their lowest time have the same chip time, gender, age and cells that a
    `where` tests, as it compares them. Here a blank differs from a value. So no such row is preferred.
18. The report lists, once each, exactly the finishers who aren't eligible for some category and fail only
    its tests of their blank gender, birth date or age. The list changes no winner.

## Other rules that a user would notice
- If one runner could win two categories of a one-award rule, and neither takes precedence, the rules
  are rejected, and the director is asked to say which does.
- Everyone who ties for the last place gets its prize, and the report says how many extra that takes.
- A missing chip time is replaced by the gun time, which can't be the faster of the two.
- A runner with no chip time is listed for a prize even if they won a lesser one under the same
  one-award rule.
- A runner who is listed for a blank cell is shown with each of their blanks, whichever kept them out.
- If a `where` tests the age column, `0` and an empty cell there differ in a runner's tied rows.
- Someone born on February 29 turns a year older on March 1, in a year without one.
- A results file that isn't UTF-8, ends its rows with a lone CR, or has a no-break space outside a
  cell's quotes is refused with a message, and has to be saved again.
- Times are compared exactly as they're given, and aren't rounded up to whole seconds.
- A time with one colon is minutes and seconds, so 75:00 is an hour and a quarter.
- A finisher's row is rejected for a time of zero, a chip time that's longer than the gun time, a chip
  time with no gun time in a file that gives both, or a birth date after race day.
- The message for a status under another heading names the row's first such column, by its number if
  its heading is blank.
- A column that the rules leave unread, such as one headed `gun` under `no column gun`, is an ordinary
  one. So rule 7 covers it, and a DNF there rejects a finisher's row if there's no status column.
- A `where` may test a column that the rules otherwise leave unread, such as one headed `gender` under
  `no column gender`. It's compared as text.
- A missing heading is named as its `column` line spells it, and any other in lower case.
- The heading `status` is in use until `column status` gives another, even though a file may lack it.
  `born` isn't in use under `column age`.
- `dates` and `oldest age` are allowed, and do nothing, if the file gives nothing for them to apply to.
- A slowest time below the fastest is reported at the later of the two lines. A `fastest time` of 24
  hours or more with no `slowest time` is no mistake in the rules, though it rejects every finisher's row.
- In a name of several parts, one with nothing but spaces and invisible characters is blank.
- A blank or repeated bib is rejected even on the row of someone who didn't finish.
- Spaces inside a bib count, and so does their kind. `A 7` and `A7` are two runners.
- A repeated bib's message cites the bib's first row. Under `keep first finish`, it's given for each later
  row that can't be one runner with that first one, and any other bad row gets its own message.
- A row that disagrees with a runner's others is reported at its own line, and cites the top row that
  gives the gender or the age, or that has the lowest time. A row that has another mistake isn't compared.
- A gender may also be W, female, woman, male, man, NB, nonbinary or non-binary, in any case. A
  `where` on that column takes each of a gender's spellings for all of them. Any other column is
  compared as text, even a time or a status.
- Cells may be separated by commas, semicolons, tabs or bars. The row of headings alone decides which.
- Spaces around a cell are ignored, inside or outside its quotes, though outside them only plain
  spaces and tabs count. A row with nothing but spaces and separators is ignored, even above the
  headings. Any other row needs a cell for each heading.
- Invisible characters, such as a zero-width space or a stray byte-order mark, count as spaces around
  any cell but a name. In headings, categories' names and what `where` compares, they're ignored
  anywhere, and any run of spaces is the same as one.
- A quoted cell may have several lines. But if it also has as many separators as a whole row, it's
  taken for stray quotes that have joined two rows, and the file is rejected. So are headings of
  several lines, if the first has all that are needed and a later one has just as many cells, or if
  no row follows them. For that last check, any of Unicode's line breaks starts a line.
- Other headings of several lines are accepted. So if stray quotes join the headings to a row, and more
  of them join all the other rows to the same width, runners vanish. Rule 6 is about the rows as they're
  read, and reordering such a file's lines can change the answer.
- A heading that a `column` line gives counts as one cell on one line when headings are compared with a
  row, even if it has a separator in it, or the file breaks it between words.
- Every bad row of the results is reported, up to any place where the CSV itself is broken, as by a
  stray quote. Only a row's first mistake is reported, and only the first in the rules.
- A line of the rules, and so a comment, ends at any of Unicode's line breaks, including a lone CR.
  The rows of the results have to end in LF or CR LF.
- Any kind of space or invisible character may come between the words of the rules.
- The age groups of one category can't overlap, but may leave gaps. A category can't have both `aged`
  and `age groups`.
- Rivals need no precedence if their genders, their ages or their `where` clauses leave nobody
  eligible for both. A `where` is only weighed against other `where`s, even if it tests the gender.
- Without a one-award rule, precedence changes no winner, though a circle is still rejected.
- The report has the categories in the order that they're written, and tied runners by bib.
- A runner who gives up a prize and holds several rival awards is shown with the one decided first.
- Control characters in either file are printed as U+FFFD.
