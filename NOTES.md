# Notes

## Open questions
- Which comes first when two tied means print differently? A's results are 10000000 plus .016, .066,
  .074 and .099, and B's plus .050, .062, .065 and .078. Both means end in .06375, but rounding
  prints A's as .0637 and B's as .0638. Printing them alike would change a number that was given
  before. Taken as: they go from highest to lowest as printed, so B is first.

## Rules that must always hold
1. Two treatments share a letter exactly when their comparison finds no significant difference, and
   every treatment has a letter. A range counts as every letter from its first to its last.
2. The degrees of freedom add up to one less than the number of runs. Lost runs don't count.
3. An interaction with an empty combination is refused, and the combination that's named really is
   empty. That refuses the whole analysis, and the message says how to leave the interaction out.
4. Lost runs don't tilt a mean: it weighs every block, and every level of the other factors, alike.
5. No variation is lost or counted twice: the sequential sums of squares add up to the total.
6. The order of the rows doesn't change the answer.
7. I'm never shown a number that my runs can't support, and no run is dropped without my being told.
8. When blocks are within replicates, two runs are in one block exactly when both their replicate
   and their block label agree, whatever characters those hold.
9. When blocks are within replicates, swapping two blocks' labels in one replicate changes no number
   and no letter in the tables. That's where the command does the relabelling. With labels of their
   own, a swap can change last digits that are only rounding.
10. Blank lines change nothing but line numbers.
11. Two runs are in one whole plot exactly when their blocks, whole-plot factors and unit label all
    agree. Rules 1 and 2 hold with whole plots too.
12. More measurements never pass for more plots: entering every run twice changes no whole-plot
    term's F or p, beyond rounding.
13. Writing codes as ranges changes only the Letters column and the report's last line.
14. The line that explains ranges is printed, once, exactly when a code in the report is a range.
15. The `Crossed` line is printed, once, exactly when the analysis has two or more columns of
    blocks.

## Other rules
- A result of `N/A`, `NaN`, `.`, `*` or `-`, in either case, marks a lost run too. Anything else has
  to be a number with no decimal comma, and be 0 or from 1e-100 to 1e100 in size.
- A quoted cell may have line breaks, unless its row's cells also hold a whole row's separators.
  That's refused, since stray quotes may have joined two runs.
- If options give the last column another role, as `--whole` does too, the response is the last one
  that has none. A column that's called `block` or the like is the response only if `--response`
  names it.
- A response whose name is a number is refused as a missing header, unless `--response` names it.
- Cells are trimmed, and then levels are compared exactly, so `1` and `1.0` are two levels. A number
  is only a name: no trend is fitted. `NA` can be a level, but a blank level is refused.
- A column that's named by `--factor` or `--block` is used even if no value repeats. One called
  `blocks` is a block too, and case doesn't matter in those names.
- Otherwise, a column called `block` in which no value repeats is reported as not used.
- A mark such as `NA` that only lost runs have doesn't count as a value that repeats.
- Blocks have fixed effects, and are in no interaction. A column that only groups another's blocks
  is left out. Only runs with a result count in judging that.
- Blocks within replicates are listed by their plain names, even if two then read alike, as block
  `1` of replicate `1-1` and block `1-1` of replicate `1` do.
- In finding the leftmost `rep` or `block`, one that's ignored, a factor, the unit or the response
  is passed over. One that has a single value, or none that repeats, isn't, and then no blocks are
  relabelled.
- A block whose runs were all lost is left out. A factor's level whose runs were all lost is refused.
- A block's label repeats even if its other runs were lost, so blocks that are each down to one run
  are refused. If those rows were left out, the column can't be told from a label, and isn't used.
- Blocks come first in the analysis, then factors in the order of their columns, then interactions.
  With whole plots, that's the order on each side of `Plot error`. It's always that of the means.
- Both sequential and adjusted (Type III) sums of squares are printed. F tests use the latter.
- Results that need more than about 13 digits are accepted.
- A term that's confounded, even in some of its degrees of freedom, is refused and named. So are
  terms that together need more degrees of freedom than the runs have.
- If no degrees of freedom are left for the error, or the model fits every run exactly, the sums of
  squares and the means are printed with a note, and with no tests or letters. The exit code is 0.
  A fit counts as exact if it misses by no more than rounding, about 1e-13 of the results' range
  plus 2e-16 of their size. Each mean then shows at least three digits, if it has that many above
  the rounding.
- In `--drop` and `--means`, a colon may be part of a name. The longest name that fits wins.
- `--means` refuses factors that have an empty combination, even if their interaction was dropped.
  If all the factors together have one, the default tables end with the model's highest
  interactions instead.
- Means go from highest to lowest, and tied ones in the order of their levels. The highest has `a`.
  Two are tied if they print alike, and differ by no more than rounding could cause. Others that
  print alike keep their true order.
- After `z` come `A` to `Z`, and then `a1`, `b1` and so on, with spaces between the letters. No
  letter could be left out, but there may be a way to use fewer. Each letter goes to every
  treatment that's like all the others that have it.
- A code with no range has spaces if any of its table's letters has a number, even one that's in a
  range.
- `--alpha` is at least 1e-9, and less than 1.
- `--whole` may name a factor twice, but not one that's ignored, or the column that `--response`
  names. So the advice for a confounded whole-plot factor is to use `--ignore` in place of
  `--whole`.
- The `--unit` column is used even if it has one value, or none that repeats. To ignore it is to
  give it another role, which is refused. `NA` can be a label, and only a lost run's may be blank.
- Only runs with a result count in finding the whole plots, and whether a factor varies within one.
- The effects of `Plot error` sum to zero, counting each plot once, overall and at each level or
  combination of each whole-plot term.
- With whole plots, refusals come in this order: a term's empty combination, a factor that varies
  within no whole plot and lacks `--whole`, no DF for `Plot error`, too few runs, a confounded term.
  An empty combination in `--means` is refused last, once the model has been fitted.
- Rule 12 doesn't cover a column in which no value repeats, such as a run's number. Entering the
  runs twice makes it a factor, and the table is then refused until that column is ignored.
- With whole plots, a standard error is √(U+V). Of the weights that the results have in the mean or
  difference, A is the sum over plots of their total squared, divided by the plot's runs, and B is
  the sum of their squares, less A. U is A times the Adj MS of `Plot error`, and V is B times that
  of `Error`. If those have P and E degrees of freedom, a comparison has (U+V)²/(U²/P+V²/E), to the
  nearest whole number. A half is rounded up.
- If `Plot error` is only rounding, nothing is tested, but `Error` still shows its Adj MS, and sets
  the decimal places of the sums of squares. If both errors are lacking, the note is about `Error`.
