# Notes

## Rules that must always hold
1. Two treatments share a letter exactly when their comparison finds no significant difference, and
   every treatment has a letter.
2. A range counts as every letter from its first to its last. The line that explains ranges is
   printed, once, exactly when a code in the report has one.
3. The degrees of freedom add up to one less than the number of runs. Lost runs don't count.
4. An interaction with an empty combination is refused, and the combination that's named really is
   empty. That refuses the whole analysis, and the message says how to leave the interaction out.
5. Lost runs don't tilt a mean: it weighs every block, and every level of the other factors, alike.
6. No variation is lost or counted twice: the sequential sums of squares add up to the total.
7. The order of the rows, and any blank lines among them, change nothing but line numbers.
8. I'm never shown a number that my runs can't support, and no run is dropped without my being told.
9. When blocks are within replicates, two runs are in one block exactly when both their replicate
   and their block label agree, whatever characters those hold. Swapping two blocks' labels in one
   replicate then changes no number and no letter in the tables. Where blocks have labels of their
   own, a swap can change last digits that are only rounding.
10. The `Crossed` line is printed, once, exactly when the analysis has two or more columns of
    blocks.
11. Two runs are in one whole plot exactly when their blocks, whole-plot factors and unit label all
    agree.
12. More measurements never pass for more plots: entering every run twice changes no whole-plot
    term's F or p, beyond rounding. A column in which no value repeats, such as a run's number, then
    becomes a factor, and the table is refused until that column is ignored.

## Other rules

### Cells
- A result of `N/A`, `NaN`, `.`, `*` or `-`, in either case, marks a lost run too. Anything else has
  to be a number with no decimal comma, and be 0 or from 1e-100 to 1e100 in size.
- A quoted cell may have line breaks, unless its row's cells also hold a whole row's separators.
  That's refused, since stray quotes may have joined two runs.
- Cells are trimmed, and then levels are compared exactly, so `1` and `1.0` are two levels. A number
  is only a name: no trend is fitted. `NA` can be a level, but a blank level is refused.

### Columns and options
- A column that's called `block` or the like, or whose name is a number, is the response only if
  `--response` names it. Otherwise the first kind is passed over, and the second is refused as a
  missing header.
- A column called `blocks` is a block too, and case doesn't matter in the names of blocks.
- A column in which no value repeats is used only if `--factor`, `--block` or `--unit` names it,
  even if it's called `block`. Lost runs count in judging that, but a mark such as `NA` that only
  they have doesn't. So blocks that are each down to one run are refused, unless the lost runs' rows
  are left out, and then the column isn't used.
- The `--unit` column is used even if it has one value. To ignore it is to give it another role,
  which is refused. `NA` can be a label, and only a lost run's may be blank.
- `--whole` may name a factor twice, but not one that's ignored, or the column that `--response`
  names. So the advice for a confounded whole-plot factor is to use `--ignore` in place of
  `--whole`.
- In `--drop` and `--means`, a colon may be part of a name. The longest name that fits wins.
- `--alpha` is at least 1e-9, and less than 1.

### Blocks and whole plots
- Blocks have fixed effects, and are in no interaction. A column that only groups another's blocks
  is left out.
- Only runs with a result count in finding the blocks and the whole plots, in judging whether one
  column only groups another's blocks, and in judging whether a factor varies within a plot. So a
  block whose runs were all lost is left out. A factor's level whose runs were all lost is refused.
- Blocks within replicates are listed by their plain names, even if two then read alike, as block
  `1` of replicate `1-1` and block `1-1` of replicate `1` do.
- In finding the leftmost `rep` or `block`, one that's ignored, a factor, the unit or the response
  is passed over. One that has a single value, or none that repeats, isn't, and then no blocks are
  relabelled.

### The analysis of variance
- Blocks come first in the analysis, then factors in the order of their columns, then interactions.
  With whole plots, that's the order on each side of `Plot error`. It's always that of the means.
- Refusals come in this order: a term's empty combination, a factor that varies within no whole plot
  and lacks `--whole`, no DF for `Plot error`, terms that need more DF than the runs have, and a
  confounded term, which is named. An empty combination in `--means` is refused last.
- The effects of `Plot error` sum to zero, counting each plot once, overall and at each level or
  combination of each whole-plot term.
- An error is only rounding if the fit misses by no more than about 1e-13 of the results' range plus
  2e-16 of their size.
- When nothing is tested, the exit code is 0, and each mean shows at least three digits, if it has
  that many above the rounding. If just `Plot error` is lacking, `Error` still shows its Adj MS, and
  sets the decimal places of the sums of squares. If both are, the note is about `Error`.

### Means and letters
- `--means` refuses factors that have an empty combination, even if their interaction was dropped.
  If all the factors together have one, the default tables end with the model's highest
  interactions instead.
- Two means are tied if they print alike, and differ by no more than rounding could cause. Others
  that print alike keep their true order. Equal means can print differently when they end on a half,
  as 10000000.06375 does, and they then go from highest to lowest as printed.
- With whole plots, a standard error is √(U+V). Of the weights that the results have in the mean or
  difference, A is the sum over plots of their total squared, divided by the plot's runs, and B is
  the sum of their squares, less A. U is A times the Adj MS of `Plot error`, and V is B times that
  of `Error`. If those have P and E degrees of freedom, a comparison has (U+V)²/(U²/P+V²/E), to the
  nearest whole number. A half is rounded up.
- The highest mean has `a`. Each letter goes to every treatment that's like all the others that have
  it.
- Every code in a table has spaces between its letters if any of the table's letters has a number,
  even one that's in a range.
