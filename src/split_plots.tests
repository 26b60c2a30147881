// These tests run the real main on split plots and subsamples.
import server/scenarios
import ./command { expect_report, refusal_of, with_tool }
import ./printed_tables { Words, section }
import ./samples { Shape, as_table }
import ./split_samples { drawn_split }

const watering = """
  block,water,seed,yield
  1,dry,A,31.2  1,dry,B,34.9  1,dry,C,38.1  1,wet,A,40.3  1,wet,B,NA  1,wet,C,44.6
  2,dry,A,35.8  2,dry,B,38.4  2,dry,C,43.3  2,wet,A,37.1  2,wet,B,42.9  2,wet,C,41.2
  3,dry,A,NA  3,dry,B,32.7  3,dry,C,35.6  3,wet,A,41.9  3,wet,B,46.8  3,wet,C,46.1
  """

const tanks = """
  diet,tank,weight
  meal,T1,20.1  meal,T1,21.3  meal,T1,19.7  meal,T2,25.2  meal,T2,24.1  meal,T2,25.9
  meal,T3,22.4  meal,T3,23.3  krill,T4,27.9  krill,T4,28.8  krill,T4,27.1  krill,T5,23.0
  krill,T5,22.1  krill,T5,23.8  krill,T6,26.3  krill,T6,25.1  krill,T6,26.9  krill,T6,25.8
  """

test "prints the textbook's analysis of Yates's oats" with scenarios {
  expected = """
    Response  yield
    Block     block (6 levels: I, II, III, IV, V, VI)
    Factor    variety (3 levels: Golden, Marvellous, Victory)
    Factor    nitrogen (4 levels: 0, 0.2, 0.4, 0.6)
    Plots     18 whole plots (block, variety)
    Runs      72 with a result

    Analysis of variance
    Source            DF   Seq SS   Share   Adj SS  Adj MS      F        p
    block              5  15875.3   30.5%  15875.3  3175.1   5.28   0.0124
    variety            2   1786.4    3.4%   1786.4   893.2   1.49   0.2724
    Plot error        10   6013.3   11.6%   6013.3   601.3
    nitrogen           3  20020.5   38.5%  20020.5  6673.5  37.69  <0.0001
    variety:nitrogen   6    321.8    0.6%    321.8    53.6   0.30   0.9322
    Error             45   7968.8   15.3%   7968.8   177.1
    Total             71  51985.9  100.0%

    Adjusted means for variety
    variety     Runs    Mean    SE  Letters
    Marvellous    24  109.79  5.01  a
    Golden        24  104.50  5.01  a
    Victory       24   97.63  5.01  a

    Adjusted means for nitrogen
    nitrogen  Runs    Mean    SE  Letters
    0.6         18  123.39  3.97  a
    0.4         18  114.22  3.97  a
    0.2         18   98.89  3.97  b
    0           18   79.39  3.97  c

    Means in a table that share a letter don't differ significantly (Tukey, alpha 0.05).
    """
  with_tool(() => expect_report("--whole variety -m variety -m nitrogen", samples.oats(), expected))
}

test "each comparison in a split plot has its own degrees of freedom" with scenarios {
  expected = """
    Response  yield
    Block     block (3 levels: 1, 2, 3)
    Factor    water (2 levels: dry, wet)
    Factor    seed (3 levels: A, B, C)
    Plots     6 whole plots (block, water)
    Runs      16 with a result
    Lost      2 (lines 6, 14)

    Analysis of variance
    Source      DF    Seq SS   Share    Adj SS    Adj MS       F        p
    block        2   20.7900    6.3%    3.1806    1.5903    0.04   0.9645
    water        1  148.3083   44.6%  203.4010  203.4010    4.71   0.1623
    Plot error   2   64.9660   19.6%   86.4278   43.2139
    seed         2   81.3748   24.5%   83.1527   41.5763  166.86  <0.0001
    water:seed   2   15.2602    4.6%   15.2602    7.6301   30.62   0.0007
    Error        6    1.4950    0.5%    1.4950    0.2492
    Total       15  332.1944  100.0%

    Adjusted means for water
    water  Runs   Mean    SE  Letters
    wet       8  42.96  2.37  a
    dry       8  35.44  2.37  a

    Tukey comparisons for water
    Higher  Lower  Difference    SE  DF  Margin       p  Differ
    wet     dry          7.52  3.35   2   14.40  0.1539  no

    Adjusted means for seed
    seed  Runs   Mean    SE  Letters
    C        6  41.48  1.68  a
    B        5  40.24  1.69  b
    A        5  35.88  1.69  c

    Tukey comparisons for seed
    Higher  Lower  Difference    SE  DF  Margin        p  Differ
    C       B            1.25  0.31   6    0.96   0.0174  yes
    C       A            5.60  0.31   6    0.96  <0.0001  yes
    B       A            4.36  0.34   6    1.04  <0.0001  yes

    Adjusted means for water:seed
    water  seed  Runs   Mean    SE  Letters
    wet    B        2  45.14  2.39  abc
    wet    C        3  43.97  2.38  abc
    wet    A        3  39.77  2.38  def
    dry    C        3  39.00  2.38  ad
    dry    B        3  35.33  2.38  be
    dry    A        2  31.99  2.39  cf

    Tukey comparisons for water:seed
    Higher  Lower  Difference    SE  DF  Margin        p  Differ
    wet:B   wet:C        1.18  0.48   6    1.90   0.2680  no
    wet:B   wet:A        5.38  0.48   6    1.90   0.0002  yes
    wet:B   dry:C        6.14  3.37   2   27.98   0.5871  no
    wet:B   dry:B        9.81  3.37   2   27.98   0.3213  no
    wet:B   dry:A       13.15  3.38   2   28.05   0.2012  no
    wet:C   wet:A        4.20  0.41   6    1.62   0.0004  yes
    wet:C   dry:C        4.97  3.36   2   27.90   0.7108  no
    wet:C   dry:B        8.63  3.36   2   27.90   0.3853  no
    wet:C   dry:A       11.98  3.37   2   27.98   0.2343  no
    wet:A   dry:C        0.77  3.36   2   27.90   0.9997  no
    wet:A   dry:B        4.43  3.36   2   27.90   0.7713  no
    wet:A   dry:A        7.78  3.37   2   27.98   0.4455  no
    dry:C   dry:B        3.67  0.41   6    1.62   0.0008  yes
    dry:C   dry:A        7.01  0.48   6    1.90  <0.0001  yes
    dry:B   dry:A        3.34  0.48   6    1.90   0.0033  yes

    Means in a table that share a letter don't differ significantly (Tukey, alpha 0.05).
    """
  with_tool(() => expect_report("-w water --pairs", as_table(watering), expected))
}

test "a unit called rep isn't a block, and its labels can be used again" with scenarios {
  rows = """
    coating,heat,rep,strength
    oil,360,1,61  wax,360,1,70  oil,360,2,48  wax,360,2,55  oil,360,3,56  wax,360,3,67
    oil,380,1,83  wax,380,1,97  oil,380,2,95  wax,380,2,112  oil,400,1,88  wax,400,1,86
    oil,400,2,76  wax,400,2,77  oil,400,3,92  wax,400,3,89
    """
  expected = """
    Response  strength
    Factor    coating (2 levels: oil, wax)
    Factor    heat (3 levels: 360, 380, 400)
    Plots     8 whole plots (heat, rep)
    Runs      16 with a result

    Analysis of variance
    Source        DF    Seq SS   Share    Adj SS    Adj MS       F       p
    heat           2  3725.417   79.2%  3725.417  1862.708   15.46  0.0072
    Plot error     5   602.583   12.8%   602.583   120.517
    coating        1   182.250    3.9%   230.012   230.012  108.67  0.0001
    coating:heat   2   182.167    3.9%   182.167    91.083   43.03  0.0007
    Error          5    10.583    0.2%    10.583     2.117
    Total         15  4703.000  100.0%

    Adjusted means for coating
    coating  Runs   Mean    SE  Letters
    wax         8  84.17  2.82  a
    oil         8  76.44  2.82  b

    Adjusted means for heat
    heat  Runs   Mean    SE  Letters
    380      4  96.75  5.49  a
    400      6  84.67  4.48  a
    360      6  59.50  4.48  b

    Adjusted means for coating:heat
    coating  heat  Runs    Mean    SE  Letters
    wax      380      2  104.50  5.54  a
    oil      380      2   89.00  5.54  b
    oil      400      3   85.33  4.52  ab
    wax      400      3   84.00  4.52  ab
    wax      360      3   64.00  4.52  b
    oil      360      3   55.00  4.52  c

    Means in a table that share a letter don't differ significantly (Tukey, alpha 0.05).
    """
  with_tool(() => expect_report("--whole heat --unit rep", as_table(rows), expected))
}

test "subsamples don't count as replicates" with scenarios {
  expected = """
    Response  weight
    Factor    diet (2 levels: krill, meal)
    Plots     6 whole plots (diet, tank)
    Runs      18 with a result

    Analysis of variance
    Source      DF    Seq SS   Share   Adj SS   Adj MS     F       p
    diet         1   38.1551   32.6%  35.8456  35.8456  2.02  0.2282
    Plot error   4   70.9568   60.5%  70.9568  17.7392
    Error       12    8.0792    6.9%   8.0792   0.6733
    Total       17  117.1911  100.0%

    Adjusted means for diet
    diet   Runs   Mean    SE  Letters
    krill    10  25.64  1.34  a
    meal      8  22.76  1.52  a

    Tukey comparisons for diet
    Higher  Lower  Difference    SE  DF  Margin       p  Differ
    krill   meal         2.88  2.03   4    5.63  0.2282  no

    Means in a table that share a letter don't differ significantly (Tukey, alpha 0.05).
    """
  with_tool(() => expect_report("-w diet -u tank -p", as_table(tanks), expected))
}

test "a dropped whole-plot interaction goes into Plot error, and a lost plot is left out"
    with scenarios {
  rows = """
    block,till,cover,seed,yield
    1,none,bare,A,50.3  1,none,bare,B,52.8  1,none,rye,A,53.1  1,none,rye,B,55.8
    1,plough,bare,A,58.8  1,plough,bare,B,62.4  1,plough,rye,A,57.5  1,plough,rye,B,60.8
    2,none,bare,A,52.6  2,none,bare,B,55.6  2,none,rye,A,57.9  2,none,rye,B,59.4
    2,plough,bare,A,NA  2,plough,bare,B,NA  2,plough,rye,A,59.8  2,plough,rye,B,63.8
    3,none,bare,A,52.5  3,none,bare,B,56.9  3,none,rye,A,54.9  3,none,rye,B,58.0
    3,plough,bare,A,60.0  3,plough,bare,B,62.8  3,plough,rye,A,64.2  3,plough,rye,B,65.6
    """
  expected = """
    Response  yield
    Block     block (3 levels: 1, 2, 3)
    Factor    till (2 levels: none, plough)
    Factor    cover (2 levels: bare, rye)
    Factor    seed (2 levels: A, B)
    Plots     11 whole plots (block, till, cover)
    Runs      22 with a result
    Lost      2 (lines 14, 15)

    Analysis of variance
    Source      DF    Seq SS   Share    Adj SS    Adj MS       F        p
    block        2   34.5728    9.1%   38.7338   19.3669    3.89   0.0825
    till         1  244.8033   64.2%  223.7668  223.7668   44.97   0.0005
    cover        1   20.4043    5.4%   20.4043   20.4043    4.10   0.0893
    Plot error   6   29.8532    7.8%   29.8532    4.9755
    seed         1   47.4223   12.4%   47.7636   47.7636  102.16  <0.0001
    till:seed    1    0.0321    0.0%    0.0623    0.0623    0.13   0.7246
    cover:seed   1    0.5103    0.1%    0.5103    0.5103    1.09   0.3267
    Error        8    3.7404    1.0%    3.7404    0.4675
    Total       21  381.3386  100.0%

    Adjusted means for till
    till    Runs    Mean     SE  Letters
    plough    10  61.512  0.730  a
    none      12  54.983  0.644  b

    Adjusted means for cover:seed
    cover  seed  Runs    Mean     SE  Letters
    rye    B        6  60.567  0.673  a
    bare   B        5  58.903  0.762  ab
    rye    A        6  57.900  0.673  bc
    bare   A        5  55.621  0.762  c

    Means in a table that share a letter don't differ significantly (Tukey, alpha 0.05).
    """
  options = "-w cover -w till --drop till:cover -m till -m cover:seed"
  with_tool(() => expect_report(options, as_table(rows), expected))
}

test "--whole can name the last column" with scenarios {
  rows = """
    block,seed,yield,water
    1,A,10.1,0  1,B,12.2,0  1,A,15.3,50  1,B,18.0,50
    2,A,11.5,0  2,B,12.9,0  2,A,14.4,50  2,B,17.6,50
    3,A,9.8,0  3,B,12.4,0  3,A,16.7,50  3,B,19.1,50
    """
  expected = """
    Response  yield
    Block     block (3 levels: 1, 2, 3)
    Factor    seed (2 levels: A, B)
    Factor    water (2 levels: 0, 50)
    Plots     6 whole plots (block, water)
    Runs      12 with a result

    Analysis of variance
    Source      DF    Seq SS   Share   Adj SS   Adj MS       F       p
    block        2    0.7467    0.7%   0.7467   0.3733    0.16  0.8584
    water        1   86.4033   78.6%  86.4033  86.4033   38.18  0.0252
    Plot error   2    4.5267    4.1%   4.5267   2.2633
    seed         1   17.2800   15.7%  17.2800  17.2800  131.24  0.0003
    seed:water   1    0.4033    0.4%   0.4033   0.4033    3.06  0.1550
    Error        4    0.5267    0.5%   0.5267   0.1317
    Total       11  109.8867  100.0%

    Adjusted means for seed
    seed  Runs    Mean     SE  Letters
    B        6  15.367  0.447  a
    A        6  12.967  0.447  b

    Adjusted means for water
    water  Runs    Mean     SE  Letters
    50        6  16.850  0.614  a
    0         6  11.483  0.614  b

    Means in a table that share a letter don't differ significantly (Tukey, alpha 0.05).
    """
  with_tool(() => {
    expect_report("--whole water -m seed -m water", as_table(rows), expected)
    expect refusal_of("--whole water --response water", as_table(rows))
      .contains("isn't one of the factors")
  })
}

test "whole plots that can't be analyzed are refused, with advice" with scenarios {
  with_tool(() => {
    expect refusal_of("--whole diet --ignore tank", as_table(tanks)).contains("--unit")
    expect refusal_of("--unit tank", as_table(tanks)).ends_with("use --whole diet")
    with_gap = watering.replace("42.9", "NA").replace("46.8", "NA")
    expect refusal_of("--whole water", as_table(with_gap))
      .contains("empty combination: there's no result for water=wet, seed=B")
  })
}

test "whole plots can lie in blocks within replicates" with scenarios {
  rows = """
    rep,block,water,seed,yield
    1,1,dry,A,26.8  1,1,dry,B,27.8  1,1,wet,A,32.4  1,1,wet,B,36.5
    1,2,dry,A,31.5  1,2,dry,B,34.5  1,2,wet,A,NA  1,2,wet,B,38.7
    2,1,dry,A,27.5  2,1,dry,B,29.7  2,1,wet,A,34.2  2,1,wet,B,35.6
    2,2,dry,A,28.7  2,2,dry,B,31.3  2,2,wet,A,35.5  2,2,wet,B,37.0
    """
  expected = """
    Response  yield
    Block     block (4 levels: 1-1, 1-2, 2-1, 2-2)
    Factor    water (2 levels: dry, wet)
    Factor    seed (2 levels: A, B)
    Not used  rep (it only groups other blocks)
    Plots     8 whole plots (block, water)
    Runs      15 with a result
    Lost      1 (line 8)

    Analysis of variance
    Source      DF    Seq SS   Share    Adj SS    Adj MS       F       p
    block        3   31.6523   15.5%   32.7367   10.9122   12.69  0.0328
    water        1  150.6136   73.7%  125.8402  125.8402  146.39  0.0012
    Plot error   3    0.9214    0.5%    2.5789    0.8596
    seed         1   17.8314    8.7%   17.6152   17.6152   25.43  0.0040
    water:seed   1    0.0152    0.0%    0.0152    0.0152    0.02  0.8879
    Error        5    3.4633    1.7%    3.4633    0.6927
    Total       14  204.4973  100.0%

    Adjusted means for water
    water  Runs    Mean     SE  Letters
    wet       7  35.783  0.376  a
    dry       8  29.725  0.328  b

    Adjusted means for seed
    seed  Runs    Mean     SE  Letters
    B        8  33.888  0.314  a
    A        7  31.621  0.357  b

    Means in a table that share a letter don't differ significantly (Tukey, alpha 0.05).
    """
  with_tool(() => expect_report("-w water -m water -m seed", as_table(rows), expected))
}

// Each whole-plot term's name, degrees of freedom, and F and p if it's tested.
fn whole_plot_tests(output: Str) -> List<Words> {
  section(output.cut_text("\nPlot error").0, "Analysis").map(row => row[..2] + row[6..])
}

test "entering every run twice changes no whole-plot term's F or p" (shape: Shape, seed: u16)
    with scenarios {
  split = drawn_split(shape, seed)
  with_tool(() => {
    (once, twice) = (split.analyze(split.rows()), split.analyze(split.rows() + split.rows()))
    expect twice.exit_code == once.exit_code
    expect whole_plot_tests(twice.stdout) == whole_plot_tests(once.stdout)
  })
}
