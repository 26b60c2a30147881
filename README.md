# anova

Splits an experiment's variation among crossed factors and blocks, prints the adjusted treatment
means, and gives them letters that show which ones Tukey's test can't tell apart. Runs may be lost.

    $ stet build -o tmp/anova
    $ tmp/anova example.csv --means variety:nitrogen
    Response  yield
    Block     block (3 levels: I, II, III)
    Factor    variety (2 levels: Alba, Bravo)
    Factor    nitrogen (3 levels: 0, 60, 120)
    Not used  plot (no value repeats)
    Runs      16 with a result
    Lost      2 (lines 9, 15)

    Analysis of variance
    Source            DF   Seq SS   Share   Adj SS   Adj MS       F        p
    block              2   23.607    3.6%   47.327   23.664   15.28   0.0019
    variety            1  149.792   22.7%   59.456   59.456   38.39   0.0003
    nitrogen           2  452.964   68.7%  450.449  225.224  145.43  <0.0001
    variety:nitrogen   2   21.046    3.2%   21.046   10.523    6.79   0.0189
    Error              8   12.389    1.9%   12.389    1.549
    Total             15  659.798  100.0%

    Adjusted means for variety:nitrogen
    variety  nitrogen  Runs    Mean     SE  Letters
    Bravo    120          3  59.867  0.718  a
    Bravo    60           3  53.767  0.718  b
    Alba     120          2  53.134  0.911  bc
    Alba     60           3  49.267  0.718  c
    Bravo    0            2  42.990  0.911  d
    Alba     0            3  42.167  0.718  d

    Means in a table that share a letter don't differ significantly (Tukey, alpha 0.05).

## The run table
It's a CSV file, or standard input, with a header and a row for each run. Commas, tabs, semicolons
and bars all work. For a lost run, leave the result blank, write `NA`, or leave the row out.

The last column is the response. Columns called `block`, `rep` or `replicate` are blocks. A column
that has one value, or in which no value repeats, isn't used. The rest are factors, and every
interaction of them is fitted. The report begins with what was decided, and options override it.

| Option | What it does |
|-|-|
| `-r`, `--response COLUMN` | Names the column that was measured |
| `-f`, `--factor COLUMN` | Names a factor. If any are named, no other column is one |
| `-b`, `--block COLUMN` | Names a column of blocks. Use it twice for a Latin square |
| `-i`, `--ignore COLUMN` | Leaves a column out |
| `--order N` | Pools interactions of more than N factors into the error |
| `--drop A:B` | Pools that interaction, and those that contain it |
| `-m`, `--means A:B` | Prints just these means. The default is each factor, then all together |
| `-a`, `--alpha P` | Sets the significance level, which is 0.05 by default |
| `-p`, `--pairs` | Prints each comparison too |

It exits with 1 if it refuses the table, as for an interaction with an empty combination, with 2 for
a wrong option or a file that can't be read, and with 3 if output was lost.

## Reading the report
- **Seq SS** is what a term adds to those above it. These add up to the total, and **Share** is each
  one's part of it.
- **Adj SS** (Type III) is what a term adds to all the others. **Adj MS**, **F** and **p** come from
  it. If no run is missing from a balanced layout, the two kinds are equal.
- A **Mean** is a least squares mean. It weighs all blocks, and all levels of the other factors,
  alike, so a lost run doesn't tilt it.
- **Letters** come from Tukey-Kramer comparisons, in which each table of means is one family. With
  `--pairs`, a pair differs if its **Difference** is more than its **Margin**.

A thousand treatments take a second or two, and four thousand take nearly a minute.

## What's proved, and what's tested
Proved, for every run that gives an answer:
- Two treatments share a letter exactly when their comparison finds no significant difference, and
  every treatment has a letter. Working out the comparisons is only tested, and so is printing the
  letters beside the right means.
- The terms' and the error's degrees of freedom add up to one less than the number of runs, and the
  error's are never negative. That each term gets the right number is only tested.
- No fitted term and no table of means has an empty combination, and a combination that's refused
  as empty really has no run with a result. Choosing the terms, and wording the refusal, are only
  tested.

Reading the table and all of the floating-point arithmetic are only tested: against published
analyses and tables, against a separate, plain least squares on generated experiments, and by
reading the printed report back. Indexes and integer overflow are checked at run time.
