// Columns of blocks that are crossed, and the line that says so.
import server/scenarios { run_command }
import ./command { expect_report, with_tool }
import ./samples { as_table }

test "rep and block stay crossed if no two results share both" with scenarios {
  rows = """
    rep,block,t,y
    1,1,A,10  1,2,B,14  1,3,C,NA
    2,1,B,13  2,2,C,20  2,3,A,13
    3,1,C,21  3,2,A,13  3,3,B,18
    1,3,C,19
    """
  expected = """
    Response  y
    Block     rep (3 levels: 1, 2, 3)
    Block     block (3 levels: 1, 2, 3)
    Crossed   rep, block (if blocks lie within replicates, give each its own label)
    Factor    t (3 levels: A, B, C)
    Runs      9 with a result
    Lost      1 (line 4)

    Analysis of variance
    Source  DF    Seq SS   Share   Adj SS   Adj MS      F       p
    rep      2   14.0000   11.7%  14.0000   7.0000   7.00  0.1250
    block    2    6.0000    5.0%   6.0000   3.0000   3.00  0.2500
    t        2   98.0000   81.7%  98.0000  49.0000  49.00  0.0200
    Error    2    2.0000    1.7%   2.0000   1.0000
    Total    8  120.0000  100.0%

    Adjusted means for t
    t  Runs    Mean     SE  Letters
    C     3  20.000  0.577  a
    B     3  15.000  0.577  b
    A     3  12.000  0.577  b

    Means in a table that share a letter don't differ significantly (Tukey, alpha 0.05).
    """
  with_tool(() => expect_report("", as_table(rows), expected))
}

test "columns of blocks with other names stay crossed" with scenarios {
  rows = """
    pen,rep,feed,gain
    1,I,hay,10.2  1,I,oats,13.1  2,I,rye,19.4  2,I,soy,22.0
    1,II,hay,16.3  1,II,rye,20.9  2,II,oats,11.8  2,II,soy,17.1
    1,III,hay,12.4  1,III,soy,NA  2,III,oats,14.6  2,III,rye,17.0
    """
  expected = """
    Response  gain
    Block     pen (2 levels: 1, 2)
    Block     rep (3 levels: I, II, III)
    Crossed   pen, rep (if blocks lie within replicates, give each its own label)
    Factor    feed (4 levels: hay, oats, rye, soy)
    Runs      11 with a result
    Lost      1 (line 11)

    Analysis of variance
    Source  DF  Seq SS   Share  Adj SS  Adj MS     F       p
    pen      1   15.75   10.6%    1.57    1.57  0.16  0.7125
    rep      2    9.94    6.7%    0.33    0.16  0.02  0.9840
    feed     3   82.48   55.6%   82.48   27.49  2.74  0.1777
    Error    4   40.18   27.1%   40.18   10.04
    Total   10  148.35  100.0%

    Adjusted means for feed
    feed  Runs   Mean    SE  Letters
    soy      2  20.07  2.99  a
    rye      3  19.30  1.90  a
    oats     3  13.37  1.90  a
    hay      3  12.37  2.37  a

    Means in a table that share a letter don't differ significantly (Tukey, alpha 0.05).
    """
  with_tool(() => expect_report("--block pen", as_table(rows), expected))
}

test "a lattice whose blocks are crossed with its replicates says so" with scenarios {
  rows = """
    rep,blk,variety,yield
    1,1,V1,33.4  1,1,V2,32.7  1,1,V3,30.5
    1,2,V4,27.2  1,2,V5,28.0  1,2,V6,30.1
    1,3,V7,35.3  1,3,V8,34.2  1,3,V9,38.4
    2,1,V1,33.8  2,1,V4,28.8  2,1,V7,28.7
    2,2,V2,36.5  2,2,V5,31.0  2,2,V8,29.4
    2,3,V3,31.5  2,3,V6,31.9  2,3,V9,31.9
    3,1,V1,35.8  3,1,V6,33.5  3,1,V8,30.9
    3,2,V2,29.4  3,2,V4,24.9  3,2,V9,28.5
    3,3,V3,30.3  3,3,V5,28.0  3,3,V7,27.5
    """
  expected = """
    Response  yield
    Block     rep (3 levels: 1, 2, 3)
    Block     blk (3 levels: 1, 2, 3)
    Crossed   rep, blk (if blocks lie within replicates, give each its own label)
    Factor    variety (9 levels: V1, V2, V3, V4, V5, V6, V7, V8, V9)
    Runs      27 with a result

    Analysis of variance
    Source   DF   Seq SS   Share   Adj SS  Adj MS     F       p
    rep       2   25.807    9.7%   25.807  12.903  1.88  0.1896
    blk       2   41.127   15.5%   24.764  12.382  1.80  0.2013
    variety   8  102.224   38.5%  102.224  12.778  1.86  0.1482
    Error    14   96.229   36.3%   96.229   6.873
    Total    26  265.387  100.0%

    Adjusted means for variety
    variety  Runs   Mean    SE  Letters
    V1          3  34.22  1.75  a
    V2          3  33.82  1.60  a
    V9          3  32.51  1.60  a
    V6          3  31.83  1.51  a
    V8          3  31.50  1.51  a
    V3          3  29.81  1.60  a
    V7          3  29.54  1.60  a
    V5          3  29.53  1.60  a
    V4          3  27.92  1.60  a

    Means in a table that share a letter don't differ significantly (Tukey, alpha 0.05).
    """
  with_tool(() => expect_report("--block blk", as_table(rows), expected))
}

test "a column that only groups blocks isn't named as crossed" with scenarios {
  rows = """
    rep,row,feed,col,gain
    I,1,A,1,20.0  I,1,B,2,22.9  I,1,C,3,24.6  I,1,D,4,27.8
    I,2,B,1,23.7  I,2,C,2,25.8  I,2,D,3,29.2  I,2,A,4,21.8
    II,3,C,1,26.1  II,3,D,2,27.9  II,3,A,3,22.4  II,3,B,4,25.4
    II,4,D,1,29.2  II,4,A,2,23.8  II,4,B,3,26.4  II,4,C,4,30.3
    """
  expected = """
    Response  gain
    Block     row (4 levels: 1, 2, 3, 4)
    Block     col (4 levels: 1, 2, 3, 4)
    Crossed   row, col (if blocks lie within replicates, give each its own label)
    Factor    feed (4 levels: A, B, C, D)
    Not used  rep (it only groups other blocks)
    Runs      16 with a result

    Analysis of variance
    Source  DF    Seq SS   Share   Adj SS   Adj MS      F        p
    row      3   26.5869   20.5%  26.5869   8.8623  17.00   0.0025
    col      3    5.6719    4.4%   5.6719   1.8906   3.63   0.0841
    feed     3   94.5719   72.8%  94.5719  31.5240  60.45  <0.0001
    Error    6    3.1288    2.4%   3.1288   0.5215
    Total   15  129.9594  100.0%

    Adjusted means for feed
    feed  Runs    Mean     SE  Letters
    D        4  28.525  0.361  a
    C        4  26.700  0.361  b
    B        4  24.600  0.361  c
    A        4  22.000  0.361  d

    Means in a table that share a letter don't differ significantly (Tukey, alpha 0.05).
    """
  with_tool(() => expect_report("-b col -b row", as_table(rows), expected))
}

test "the Crossed line follows two or more Block lines, and names just those" with scenarios {
  // Blocks are within replicates, `half` only groups days, and `farm` has one value.
  var input = "day,a,rep,half,block,farm,pen,y\n"
  for n in 0..64 {
    input.add("{n / 2 % 4},{n % 2},{n / 8 % 2},{n / 4 % 2},{n / 16 % 2},1,{n / 32},{n * n % 17}\n")
  }

  options = ["pen", "farm", "block", "half", "rep", "day"].map(name => "{each("-b", "-i")} {name}")
  with_tool(() => {
    ran = run_command(options.join(" "), input: input)
    lines = ran.stdout.lines()
    blocks = lines.filter_map(line => line.strip_prefix("Block     ")).map(rest => rest.cut(' ').0)
    expect ran.exit_code == 0 and ran.stdout.count("Crossed") == Int(blocks.size >= 2)
    if blocks.size >= 2 {
      expect lines[blocks.size + 1]
        == "Crossed   {blocks.join(", ")} (if blocks lie within replicates, give each its own label)"
    }
  })
}
