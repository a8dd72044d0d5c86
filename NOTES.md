# Notes

## Open questions
SPEC.md leaves these open. Each has the answer that the program gives today.

- **Two categories share a one-award rule, one runner could win both, and neither takes
  precedence. Which prize is kept?** The rules are rejected, and the director is asked to say.
- **Who gets the last place when it's tied?** Everyone in the tie, so a category can give more
  prizes than it has places. The report says when it does.
- **What if the start mat missed a runner?** Their gun time stands in for their chip time, since it
  can't be the faster of the two. The report says when it does.
- **When does someone born on February 29 turn a year older?** On March 1, in a year without one.

## Rules that must always hold
1. Only a finisher who is eligible on race day wins a category.
2. Nobody takes two awards from categories that share a one-award rule.
3. A runner only gives up a prize to keep one that takes precedence, and it passes to the next
   eligible finisher. Nobody else loses a prize to a slower runner on the category's clock.
4. Runners who tie are treated alike, and only a tie makes a category give more prizes than it has
   places.
5. If categories take precedence over each other in a circle, the circle is named and nothing is
   awarded.
6. Shuffling the rows of the results file never changes who wins.
