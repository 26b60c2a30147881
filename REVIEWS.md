# Reviews

## 2027-01-06, of commit 4ad7875
One bug was found, and it's about time. No wrong number or letter was found.

### Bug: a large split plot takes minutes, depending on its results
Save this as gen.py. It writes a balanced split plot in three blocks, with no run lost. Its last
argument is how much the plots and the seeds vary, beside an error of 1 for each run.

    import random, sys
    W, S, spread = map(int, sys.argv[1:]); g = random.Random(1).gauss
    seeds = [g(0, spread) for _ in range(S)]
    print("block,water,seed,yield")
    for b in range(3):
        for w in range(W):
            plot = g(100, spread)
            for s in range(S): print(f"{b},w{w},s{s},{plot + seeds[s] + g(0, 1):.2f}")

**Input.** `python3 gen.py 200 10 5 > big.csv`, and then `tmp/main big.csv --whole water`. That's
2,000 treatments, 600 whole plots and 6,000 runs.

**Right answer.** The report within about a minute. README.md says that with whole plots, two
thousand treatments take "up to a minute", and those are the times that the owner accepted.

**What it did.** It took 156 seconds, where the same layout with other results takes 7. Each of
these was timed alone:

| gen.py | Other options | Time | Report |
|-|-|-|-|
| `200 10 5` | | 156 s | 127 MB, with a line of 306,906 characters |
| `200 10 1` | | 7 s | 86 KB |
| `200 10 5` | `--means water --means seed` | 2 s | 7 KB |
| `100 20 3` | | 91 s | 21 MB |
| `500 4 5` | | stopped after 270 s | nothing yet |

Split plots of a thousand treatments took 1 to 22 seconds, when run three at a time.

### For the owner to decide
README.md or NOTES.md names each of these but the last, and each could hurt a user.

1. **Codes that skip a letter still make tables wrap,** and not only in split plots. Of 30 trials of
   200 varieties with two to four runs each, 24 had a long code written in full, of up to 107
   characters. With three blocks and 5% of the runs lost, 3 of 30 did, of up to 85. A split plot of
   just 100 treatments (`gen.py 10 10 5`) has a line of 511 characters. Is `a-d f-k` wanted?
2. **Blocks within replicates are crossed, with no warning, if their column has another name.** In a
   3 by 3 lattice headed `rep,block`, the varieties had p < 0.0001. The same rows headed `rep,blk`,
   with `--block blk`, gave p = 0.1642. Should the report say when two columns are crossed?
3. **A Latin square headed `rep,block`, with two runs in each cell, is refused** as confounded. The
   advice is to ignore its only factor, though what's needed is to rename a column.
4. **`1` and `1.0` are two doses, and `NA` is a dose too.** The report lists them, but doesn't warn.
5. **One huge result hides a real error.** With 1 and 1.1, 2 and 2.1, and 1e13 twice, Error is 0,
   nothing is tested, and the means 1.05 and 2.05 print as 1 and 2. The note does mention rounding.
6. **A file cut short inside its last result is analysed as it stands.** Without the last four bytes
   of example.csv, variety's p goes from 0.0003 to 0.6288. The only sign is a missing last line
   break, which good files lack too, so this isn't counted as a bug.

### What was tried, and held
- 800 random experiments of one to three factors, with and without blocks, whole plots, `--unit` and
  `--order`, with lost runs, ties and shuffled rows. 637 were worked out again by a separate least
  squares in Python, and every DF, sum of squares, F, mean, SE and difference agreed. So did one
  Tukey p in each table. Letters matched `--pairs`, just the right codes were ranges, and the last
  line was in just the 187 reports that had one. The rest were refused, had no tests or had lost a
  whole block. Each combination that was named as empty was.
- Odd text: a byte order mark, CR and CRLF, blank lines, inch marks, decimal commas, commas inside
  a file of semicolons or tabs, repeated and blank names, short and long rows, a row of totals,
  levels such as `NaN` and `-0`, and results such as `inf`, `0x10` and `1e999`.
- Edges: results of 1e100 and 1e-100, equal results, and both ends of `--alpha`.
- Files: empty, cut short, given twice over, reached by a link, a folder, a full disk, and the report
  piped back in. Also a split plot with its rows reversed, and with every run entered twice.
- Size: a million runs, ten crossed factors, 60 factors with `--order 1`, 50,000 whole plots, and
  2,000 varieties with unequal runs. Each took under three seconds.
