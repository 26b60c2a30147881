# Reviews

## 2027-01-07, of commit 2f6808b
This looked where the last review didn't. It found one bug about time, and a small one about the
order of ties. No wrong number or letter was found. The code hasn't changed since the last review,
so its slow split plot is still open too.

### Bug: a trial of varieties at several sites takes minutes with `--order 1`
It's like the slow split plot, but needs no whole plots, blocks or lost runs. Save this as sites.py.
It writes one run of each variety at each site.

    import random, sys
    V, S = map(int, sys.argv[1:]); g = random.Random(1).gauss
    sites = [g(0, 1) for _ in range(S)]
    print("variety,site,yield")
    for v in range(V):
        variety = g(100, 1)
        for s in range(S): print(f"v{v},s{s},{variety + sites[s] + g(0, 1):.2f}")

**Input.** `python3 sites.py 400 5 > trial.csv`, and then `tmp/main trial.csv --order 1`. That's
2,000 treatments and 2,000 runs. Such a table has no DF for Error without `--order` or `--drop`, so
the report itself advises them.

**Right answer.** The report within seconds. README.md says that without whole plots "a thousand
treatments take a second or two, and four thousand take about a minute".

**What it did.** It took 285 seconds, and printed 242 MB. Each of these was timed alone, with
`--order 1`:

| sites.py | Other options | Time | Report |
|-|-|-|-|
| `400 5` | | 285 s | 242 MB, with a line of 346,896 characters |
| `200 10` | | 89 s | 46 MB |
| `200 10` | `--means variety --means site` | under 1 s | 8 KB |
| `200 5` | | 30 s | 29 MB, for just a thousand treatments |
| `50 20` | | under 1 s | 738 KB |

### Small bug: tied means can be out of the order of their levels
**Input.** These five lines: `v,y`, `A,1000.03`, `A,1000.06`, `B,1000.09` and `B,1000.00`.

**Right answer.** A and then B. Both means are 1000.045, and NOTES.md says that tied ones go in the
order of their levels. With 1000 taken off each result, they do.

**What it did.** It put B first, with the right means and letters. Of 200 random ties, that happened
in none near 50.0, in 26 near 1000.00000, and in 57 near 10000000.000.

### For the owner to decide
1. **`--order` gives long codes that skip letters in small, balanced trials.** With `--order 1`,
   `sites.py 20 5` has a line of 162 characters, and `30 6` has one of 467. README.md names only
   whole plots and lost runs as causes. This bears on the open question in NOTES.md.
2. **Many blocks aren't cheap when there are many treatments too.** README.md says that the first
   column of blocks "costs little, even with 100,000 of them". With three random varieties in each
   of 100,000 blocks, 100 varieties took 3 s, and 1,000 took 159 s and 1.6 GB. Few users could have
   such a trial, so this isn't counted as a bug.
3. **`--whole` doesn't keep the last column from being the response,** though `--factor` and
   `--unit` do. Under the header `block,seed,yield,water`, with water as 0 and 50, `--whole water`
   is refused with `"water" isn't one of the factors`. The ticket allows that, but the message
   doesn't say that water was taken for the response, or that `--response yield` is the cure.

### What was tried, and held
- 600 random experiments with crossed columns of blocks, blocks within replicates, or both. They had
  incomplete blocks, blocks that were lost whole, `--drop`, `--means` and shuffled columns, and about
  half had whole plots. 486 were worked out again in exact fractions, and each term's DF, sums of
  squares and F agreed, as did every mean, SE, difference and comparison's DF. Letters matched
  `--pairs`. Swapping two labels in a replicate and reversing the rows changed no table. 97 were
  refused, each with a model that can't be fitted or for its `--means`. Six rightly had no tests,
  and 11 were passed over.
- Tukey margins, against a separate integration: 36 cases, with 2 to 150 means, 1 to 200,000 DF, and
  alpha from 1e-9 to 0.9.
- Odd text, two kinds at once: ditto marks and blank lines with CR line ends, inch marks with blank
  lines, and decimal commas under a header that has a comma too. Also R's row names, a Markdown
  table, `sep=;`, levels that start with `#`, control characters and a last column of notes. Each
  was read rightly or refused. A table with no header is accepted if its first result is blank, and
  that lost run then names the columns.
- Size: augmented designs, alpha lattices and very unequal runs took under two seconds with a
  thousand varieties, and the first two about ten with two thousand.

## 2027-01-06, of commit 4ad7875
One bug was found, and it's about time. No wrong number or letter was found.

### Bug: a large split plot takes minutes, depending on its results
Save this as gen.py. It writes a balanced split plot in three blocks, with no run lost. Its last
argument is how much the plots and the seeds vary, beside an error of 1 for each run.

    import random, sys
    W, S, spread = map(int, sys.argv[1:]); g = random.Random(1).gauss
    seeds = [g(0, spread) for _ in range(S)]
    print("block,water,seed,yield")
    for b in range(3):
        for w in range(W):
            plot = g(100, spread)
            for s in range(S): print(f"{b},w{w},s{s},{plot + seeds[s] + g(0, 1):.2f}")

**Input.** `python3 gen.py 200 10 5 > big.csv`, and then `tmp/main big.csv --whole water`. That's
2,000 treatments, 600 whole plots and 6,000 runs.

**Right answer.** The report within about a minute. README.md says that with whole plots, two
thousand treatments take "up to a minute", and those are the times that the owner accepted.

**What it did.** It took 156 seconds, where the same layout with other results takes 7. Each of
these was timed alone:

| gen.py | Other options | Time | Report |
|-|-|-|-|
| `200 10 5` | | 156 s | 127 MB, with a line of 306,906 characters |
| `200 10 1` | | 7 s | 86 KB |
| `200 10 5` | `--means water --means seed` | 2 s | 7 KB |
| `100 20 3` | | 91 s | 21 MB |
| `500 4 5` | | stopped after 270 s | nothing yet |

Split plots of a thousand treatments took 1 to 22 seconds, when run three at a time.

### For the owner to decide
README.md or NOTES.md names each of these but the last, and each could hurt a user.

1. **Codes that skip a letter still make tables wrap,** and not only in split plots. Of 30 trials of
   200 varieties with two to four runs each, 24 had a long code written in full, of up to 107
   characters. With three blocks and 5% of the runs lost, 3 of 30 did, of up to 85. A split plot of
   just 100 treatments (`gen.py 10 10 5`) has a line of 511 characters. Is `a-d f-k` wanted?
2. **Blocks within replicates are crossed, with no warning, if their column has another name.** In a
   3 by 3 lattice headed `rep,block`, the varieties had p < 0.0001. The same rows headed `rep,blk`,
   with `--block blk`, gave p = 0.1642. Should the report say when two columns are crossed?
3. **A Latin square headed `rep,block`, with two runs in each cell, is refused** as confounded. The
   advice is to ignore its only factor, though what's needed is to rename a column.
4. **`1` and `1.0` are two doses, and `NA` is a dose too.** The report lists them, but doesn't warn.
5. **One huge result hides a real error.** With 1 and 1.1, 2 and 2.1, and 1e13 twice, Error is 0,
   nothing is tested, and the means 1.05 and 2.05 print as 1 and 2. The note does mention rounding.
6. **A file cut short inside its last result is analysed as it stands.** Without the last four bytes
   of example.csv, variety's p goes from 0.0003 to 0.6288. The only sign is a missing last line
   break, which good files lack too, so this isn't counted as a bug.

### What was tried, and held
- 800 random experiments of one to three factors, with and without blocks, whole plots, `--unit` and
  `--order`, with lost runs, ties and shuffled rows. 637 were worked out again by a separate least
  squares in Python, and every DF, sum of squares, F, mean, SE and difference agreed. So did one
  Tukey p in each table. Letters matched `--pairs`, just the right codes were ranges, and the last
  line was in just the 187 reports that had one. The rest were refused, had no tests or had lost a
  whole block. Each combination that was named as empty was.
- Odd text: a byte order mark, CR and CRLF, blank lines, inch marks, decimal commas, commas inside
  a file of semicolons or tabs, repeated and blank names, short and long rows, a row of totals,
  levels such as `NaN` and `-0`, and results such as `inf`, `0x10` and `1e999`.
- Edges: results of 1e100 and 1e-100, equal results, and both ends of `--alpha`.
- Files: empty, cut short, given twice over, reached by a link, a folder, a full disk, and the report
  piped back in. Also a split plot with its rows reversed, and with every run entered twice.
- Size: a million runs, ten crossed factors, 60 factors with `--order 1`, 50,000 whole plots, and
  2,000 varieties with unequal runs. Each took under three seconds.
