# anova

This command analyzes a factorial experiment, which is one that tries every combination of several
settings. You give it a table with a row for each run. It tells you how much of the variation in the
results belongs to each factor, to factors acting together, to blocks and to chance. It then prints
each treatment's mean, with letters that show which treatments Tukey's test can't tell apart. It
allows for runs that were lost along the way.

## Running it
The file example.csv has a field trial of two varieties at three doses of nitrogen, in three blocks.
Two of its 18 runs were lost. It begins like this:

    plot,block,variety,nitrogen,yield
    1,I,Alba,0,41.2
    2,I,Bravo,120,58.9

From the top of this project, build the command and give it that file. Here `--means` asks for just
one table of means.

    $ stet build -o tmp/anova
    $ tmp/anova example.csv --means variety:nitrogen
    Response  yield
    Block     block (3 levels: I, II, III)
    Factor    variety (2 levels: Alba, Bravo)
    Factor    nitrogen (3 levels: 0, 60, 120)
    Not used  plot (no value repeats)
    Runs      16 with a result
    Lost      2 (lines 9, 15)

    Analysis of variance
    Source            DF   Seq SS   Share   Adj SS   Adj MS       F        p
    block              2   23.607    3.6%   47.327   23.664   15.28   0.0019
    variety            1  149.792   22.7%   59.456   59.456   38.39   0.0003
    nitrogen           2  452.964   68.7%  450.449  225.224  145.43  <0.0001
    variety:nitrogen   2   21.046    3.2%   21.046   10.523    6.79   0.0189
    Error              8   12.389    1.9%   12.389    1.549
    Total             15  659.798  100.0%

    Adjusted means for variety:nitrogen
    variety  nitrogen  Runs    Mean     SE  Letters
    Bravo    120          3  59.867  0.718  a
    Bravo    60           3  53.767  0.718  b
    Alba     120          2  53.134  0.911  bc
    Alba     60           3  49.267  0.718  c
    Bravo    0            2  42.990  0.911  d
    Alba     0            3  42.167  0.718  d

    Means in a table that share a letter don't differ significantly (Tukey, alpha 0.05).

## Reading the report
The report has three parts.

**The layout** comes first. It says what the command took each column to be, and which runs were
lost. Check it before you go on, since all the rest depends on it.

**The analysis of variance** has a row for each term, which is a column of blocks, a factor or an
interaction of factors. A small **p** means that chance is unlikely to explain the term's effect.
Here `variety:nitrogen` has 0.0189, so what nitrogen does seems to depend on the variety.

- **DF** is a term's degrees of freedom, and **Error** is the variation that's left to chance.
- **Seq SS** is the sum of squares that a term adds to those above it. These add up to the total,
  and **Share** is each one's part of it.
- **Adj SS** (Type III) is what a term adds to all the others. **Adj MS**, **F** and **p** come from
  it. If no run is missing from a balanced layout, the two kinds are equal.
- If Error has no DF, or the model fits every run to within rounding, a note says that nothing is
  tested. The sums of squares and the means are still printed, with no tests or letters.

**The tables of means** list treatments from the highest mean to the lowest, and tied ones in the
order of their levels. Two treatments share a letter exactly when they don't differ significantly.
Here Alba at 120 has `bc`, so it can't be told from Bravo at 60 or Alba at 60, though those two
differ from each other.

- A **Mean** is a least squares mean. It weighs all blocks, and all levels of the other factors,
  alike, so a lost run doesn't tilt it. **SE** is its standard error.
- **Letters** come from Tukey-Kramer comparisons, in which each table of means is one family. With
  `--pairs`, a pair differs if its **Difference** is more than its **Margin**.
- A **range** such as `a-d` stands for every letter from its first to its last, so it shares a
  letter with `c` and with `b-f`. Letters run from `a` to `z`, `A` to `Z`, and then `a1`, `b1` and
  so on, so `x-A` is `xyzA`, and `Y-b1` is `Y Z a1 b1`. If there's a range, the report's last line
  explains it.
- Each unbroken stretch of four or more letters is written as a range, and a code that has one is
  spaced out. So `d e g-j` is `deghij`, and has no `f`. Codes often skip letters when treatments
  have unequal runs, when an interaction is pooled, or when a table crosses a whole-plot factor with
  another.

## Your own table, and the options
The table is a CSV file, or standard input, with a header and a row for each run. Commas, tabs,
semicolons and bars all work. For a lost run, leave the result blank, write `NA`, or leave the row
out. Outside a quoted cell, a line of only spaces and tabs is passed over, but counts in line
numbers.

Columns called `block`, `rep` or `replicate` are blocks. The last of the others that no option gives
a role is the response. A column that has one value, or in which no value repeats, isn't used. The
rest are factors, and every interaction of them is fitted. The report begins with what was decided,
and options override it.

| Option | What it does |
|-|-|
| `-r`, `--response COLUMN` | Names the column that was measured |
| `-f`, `--factor COLUMN` | Names a factor. If any are named, no other column is one |
| `-b`, `--block COLUMN` | Names a column of blocks. Use it twice for a Latin square |
| `-i`, `--ignore COLUMN` | Leaves a column out, even if `--factor` or `--block` names it |
| `-w`, `--whole FACTOR` | Marks a factor as applied to whole plots. It can be repeated |
| `-u`, `--unit COLUMN` | Names a column of whole-plot labels, which then has no other role |
| `--order N` | Pools interactions of more than N factors into the error |
| `--drop A:B` | Pools that interaction, and those that contain it |
| `-m`, `--means A:B` | Prints just these means. The default is each factor, then all together |
| `-a`, `--alpha P` | Sets the significance level, which is 0.05 by default |
| `-p`, `--pairs` | Prints each comparison too |

The command exits with 1 if it refuses the table, as for an interaction with an empty combination,
or if the options name its columns wrongly. It exits with 2 for any other wrong option or a file
that can't be read, with 3 if output was lost, and with 141 if its reader stops early, as `head`
does.

## Blocks within replicates
If one column of blocks is called `rep` or `replicate`, and another `block` or `blocks`, a block is
a replicate and a label together. So you can number the blocks from 1 in each replicate. Block 1 of
replicate 2 is listed as `2-1`, and the replicate column as not used. The names may be in any case
and either order, with or without `--block`. Of several of a kind, the leftmost is meant.

The labels are taken as written if:
- one of the two columns already only groups the other's blocks, as when blocks have labels of
  their own
- no two runs with a result have the same replicate and label. The columns are then crossed, like
  the rows and columns of a Latin square
- either column is ignored, or is named as a factor

Columns of blocks with any other names are crossed. The table can't always show which you meant. To
cross `rep` and `block`, rename one and name it by `--block`. To nest columns with other names, give
the blocks labels of their own.

Whenever the analysis has two or more columns of blocks, the report names them after the last one:

    Crossed   rep, blk (if blocks lie within replicates, give each its own label)

It means that `blk` 1 was taken to be the same block in every replicate, as a Latin square's column
is in every row. If that's so, there's nothing to do. If each replicate has its own block 1, the
tests and means are wrong for your trial: label the blocks `1-1`, `2-1` and so on, and run it again.

## Split plots and subsamples
In a split plot, some factors are applied to whole plots, and others to the runs within them. In
split-plot.csv, whole plots were watered or left dry, and three kinds of seed were sown in each.

    $ tmp/anova split-plot.csv --whole water --means water --means seed
    Response  yield
    Block     block (3 levels: 1, 2, 3)
    Factor    water (2 levels: dry, wet)
    Factor    seed (3 levels: A, B, C)
    Plots     6 whole plots (block, water)
    Runs      16 with a result
    Lost      2 (lines 6, 14)

    Analysis of variance
    Source      DF    Seq SS   Share    Adj SS    Adj MS       F        p
    block        2   20.7900    6.3%    3.1806    1.5903    0.04   0.9645
    water        1  148.3083   44.6%  203.4010  203.4010    4.71   0.1623
    Plot error   2   64.9660   19.6%   86.4278   43.2139
    seed         2   81.3748   24.5%   83.1527   41.5763  166.86  <0.0001
    water:seed   2   15.2602    4.6%   15.2602    7.6301   30.62   0.0007
    Error        6    1.4950    0.5%    1.4950    0.2492
    Total       15  332.1944  100.0%

    Adjusted means for water
    water  Runs   Mean    SE  Letters
    wet       8  42.96  2.37  a
    dry       8  35.44  2.37  a

    Adjusted means for seed
    seed  Runs   Mean    SE  Letters
    C        6  41.48  1.68  a
    B        5  40.24  1.69  b
    A        5  35.88  1.69  c

    Means in a table that share a letter don't differ significantly (Tukey, alpha 0.05).

With `--whole` or `--unit`, a whole plot is the runs that agree in every block, `--whole` factor and
unit label. Use `--unit` to tell apart plots that were treated alike. For fish that were weighed one
by one, in several tanks for each diet, that's `--whole diet --unit tank`.

The blocks, and the terms made only of `--whole` factors, are tested against **Plot error**, which
also takes any of their interactions that's dropped. The rest are tested against **Error**. Standard
errors draw on both, so each comparison has its own **DF** (Satterthwaite's), which `--pairs` shows.
Tests are approximate when plots are unequal, or when a comparison draws on both errors.

A factor that varies within no whole plot is refused unless `--whole` names it. So are whole plots
that aren't replicated. If Error has no DF, or either error is only rounding, nothing is tested.

## Limits
Results that need more than about 13 digits, such as 1 and 1.1 beside 1e13, are accepted. But their
error may pass for rounding, and the last digits of a mean or a sum of squares may be rounding too.

A term that's even partly confounded is refused. So repeated Latin squares that each have their own
rows and columns are refused.

The times below are rough, and depend on the machine. A thousand treatments take a second or two,
and four thousand take about a minute. A table of thousands of treatments whose codes skip many
letters can make a report of more than a megabyte.

The first column of blocks costs little while the treatments are few, but the two costs multiply.
With three varieties in each of 100,000 blocks, 100 varieties take about 2 seconds, but 1,000 take
about 155 seconds and 1.6 GB of memory. Each level of another column of blocks costs about as much
as a treatment, so put the column with the most blocks first.

A thousand whole plots take under a second with a few treatments. With whole plots, a thousand
treatments take a second or two, and two thousand take 5 to 15 seconds. Blocks are no longer cheap:
2,000 take 3 to 20 seconds, with two to five whole plots in each, and 4,000 of two take about 50.

## What's proved, and what's tested
Stet's compiler proves some of the rules for every input, and the others are tested on examples.
`stet prove --thorough` checks the proofs, and `stet test --thorough --scripts` runs the tests.

The proofs begin with the runs and options that were read, and end with the cells of the report's
tables. What comes before and after is only tested. They don't show that every good run table is
accepted, since only the refusals named under **Proved** are proved to be right. Nor do they rule
out a crash: indexes and integer overflow are checked at run time.

**Proved**
- **Letters.** Two rows of a table of means share a letter exactly when their comparison finds no
  significant difference, and every row has a letter. That's proved of the codes as they're written,
  past `Z` and as ranges too. A comparison is significant if its difference is more than its margin.
  A table has letters whenever the fit leaves some variation to chance. Judging that it does is only
  tested.
- **Ranges.** A range stands for just the letters that it replaces. The command chooses to explain
  ranges, once, exactly when some table has one. It's only tested that the explanation is then
  printed, and that every stretch of four or more letters becomes one range.
- **Comparisons.** Each pair of rows is judged by the difference of its own two means. The margin
  comes from that difference's standard error, and from the critical value for the chosen alpha, the
  number of means in the table and the comparison's degrees of freedom. Working out that standard
  error, those degrees of freedom and that critical value is only tested.
- **Terms.** The analysis has each block and factor, and each interaction of factors that `--order`
  and `--drop` allow, once each, and no other term but Plot error.
- **Degrees of freedom.** The DF column adds up to its total, which is one less than the number of
  runs with a result. A block or factor has one less than its number of levels, an interaction has
  the product of its factors' DF, and Error's DF is never negative. A refusal for too few runs is
  made only if the terms really need more.
- **Empty combinations.** If a term has an empty combination, the analysis is refused for that
  reason. No table of means has one either. The combination that's refused really has no run with a
  result.
- **Blocks within replicates.** When blocks are taken to be within replicates, two runs are in one
  block exactly when both their replicate and their label agree. Deciding that they are, choosing
  the two columns, naming the blocks, and leaving out a column that only groups others are only
  tested.
- **Crossed blocks.** The layout has one `Crossed` row if there are two or more columns of blocks,
  and none otherwise. Its place, its words and that the layout is printed are only tested.
- **Whole plots.** Two runs are in one whole plot exactly when they have the same level of each
  block and whole-plot factor, and the same unit label. The DF of Plot error and of the rows above
  it add up to one less than the number of plots with a result. There's no analysis if that leaves
  Plot error none, or if a factor that `--whole` doesn't name varies within no plot, and neither
  refusal is made wrongly. Which error a term's F and p use is only tested.
- **Counts of runs.** The runs with a result and the lost ones add up to the number of rows that
  were read. A table of means has each treatment once, with its own count of runs.

**Only tested**
- All of the floating-point arithmetic is only tested, which means the sums of squares, F, p, the
  means and the standard errors. Tests work out each printed number again by a separate, plain least
  squares, for fixed and generated experiments with lost runs, with whole plots and without. That
  also checks that lost runs don't tilt a mean, that the sequential sums of squares add up, and that
  a term is refused as confounded exactly when it is. The F and studentized range distributions,
  which both versions use, are checked against published tables and other integrations.
- Entering every run twice changes no whole-plot term's F or p.
- The order of the rows changes nothing, and means go from highest to lowest, with ties in the order
  of their levels.
- No letter could be spared, and large tables get a modest number of letters. It may not be the
  fewest possible.
- Swapping two blocks' labels in a replicate changes no number or letter, and blank lines change
  nothing but line numbers.
- Tests cover how the options and the table are read. That includes splitting the table into rows,
  working out the layout, telling which runs are lost, and giving each run its own row's result and
  levels.
- Tests cover how the report is written. That includes which tables it has, a treatment's levels and
  numbers in its row, the rows that `--pairs` prints, and lining up the columns. They also cover
  each refusal's words, and the exit codes.
