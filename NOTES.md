# Notes

## Open questions
- Is a lost run one of "the number of runs"? Taken as no: degrees of freedom add up to one less than
  the number of runs that have a result.
- Once runs are lost, there's more than one way to split the variation. Both usual ways are printed:
  sequential sums of squares, which add up, and adjusted (Type III) ones, which the F tests use.
- Should an interaction with an empty combination be left out, and the rest analysed? Taken as no:
  the whole analysis is refused, and the message says which option leaves the interaction out.

## Rules that must always hold
1. Two treatments share a letter exactly when their comparison finds no significant difference, and
   every treatment has a letter.
2. The degrees of freedom add up to one less than the number of runs.
3. An interaction with an empty combination is refused, and the combination that's named really is
   empty.
4. Lost runs don't tilt a mean: it weighs every block, and every level of the other factors, alike.
5. No variation is lost or counted twice: the sequential sums of squares add up to the total.
6. The order of the rows doesn't change the answer.
7. I'm never shown a number that my runs can't support, and no run is dropped without my being told.
