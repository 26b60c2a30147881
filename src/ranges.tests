// These tests run the real main on trials whose codes are long.
import server/scenarios { CommandResult, run_command }
import ./main

const alpha_line =
  "Means in a table that share a letter don't differ significantly (Tukey, alpha 0.05).\n"

const range_line = "A code such as a-d stands for every letter from a to d.\n"

fn with_tool(scene: fn()) { scenarios.run(main.main, autostart: false, scene) }

// Has a row for each word of `yields`, whose other cells are made from its position.
fn trial(header: Str, yields: Str, cells: fn(Int) -> Text) -> Text {
  var text = "{header},yield\n"
  for n, amount in yields.words().list() { text.add("{cells(n)},{amount}\n") }
  text
}

// Three blocks each have a dry and a wet whole plot, with four kinds of seed in each.
fn watering(yields: Str) -> Text {
  trial("block,water,seed", yields, n => {
    "{n / 8 + 1},{["dry", "wet"][n / 4 % 2]},{["A", "B", "C", "D"][n % 4]}"
  })
}

// Each variety has three runs, and yields one less than the variety before it.
fn ladder(varieties: Int) -> Text {
  yields = List.filled_by(3 * varieties, n => "{89 - n / 3 + n % 3}.0").join(" ")
  trial("variety", yields, n => "V{(n / 3 + 1).zero_pad(2)}")
}

fn expect_report(options: Str, input: Str, expected: Str) {
  expect run_command(options, input: input)
    == CommandResult { exit_code: 0, stdout: "{expected}\n" }
}

// The last cell of each row in the first table of means.
fn first_codes(output: Str) -> List<Text> {
  rows = output.split_text("\n\n").list()[2].lines()
  rows[2..].map(row => copy row.split_text("  ").last() else panic("a row has cells"))
}

// egij and fhkl differ significantly, but as e-j and f-l they would share five letters.
test "a table can have both ranges and long codes that skip letters" with scenarios {
  input = watering("26 31 34 38 33 34 40 40  31 34 38 41 31 34 37 39  28 31 34 38 31 34 39 41")
  with_tool(() => {
    output = run_command("-w water -m water:seed", input: input).stdout
    expect first_codes(output) == ["a-d", "aef", "a-d", "bgh", "egij", "cik", "fhkl", "djl"]
    expect output.ends_with(alpha_line + range_line)
  })
}

test "ranges aren't explained if the only long code skips a letter" with scenarios {
  input = watering("32 34 39 42 35 38 39 45  34 36 40 41 33 35 40 43  34 35 37 42 31 33 37 39")
  with_tool(() => {
    output = run_command("-w water -m water:seed", input: input).stdout
    expect first_codes(output) == ["ab", "acd", "acde", "cf", "deg", "bfg", "fg", "eg"]
    expect output.ends_with(alpha_line)
  })
}

test "ranges are explained once, whichever of the printed tables have them" with scenarios {
  input = watering("26 31 34 38 33 34 40 40  31 34 38 41 31 34 37 39  28 31 34 38 31 34 39 41")
  (tables, count) = each(
    ("-m water:seed -m water", 1),
    ("-m water -m water:seed", 1),
    ("-m water:seed -m seed:water --pairs", 1),
    ("-m water -m seed", 0),
  )
  with_tool(() => {
    output = run_command("-w water {tables}", input: input).stdout
    expect output.count(range_line) == count
    expect output.ends_with(alpha_line + range_line.repeat(count))
  })
}

test "a level's name or a minus sign isn't taken for a code" with scenarios {
  with_tool(() => {
    output = run_command("", input: "b-e,y\na-d,-1\na-d,-2\nabcd,-3\nabcd,-4\n").stdout
    expect output.contains("\na-d ") and output.contains("\nabcd ")
    expect output.ends_with(alpha_line)
  })
}

test "a variety trial in blocks gets ranges" with scenarios {
  yields = """
    49.4 49.1 50.5 47.1 48.9 46.3 49.3 48.0 48.8 46.5 47.0 45.9 45.1 45.5
    50.3 50.8 51.5 50.5 49.6 51.8 49.3 48.2 48.6 47.5 47.2 46.8 48.8 46.4
    52.8 52.9 53.8 51.2 50.4 53.1 48.7 49.4 50.1 51.3 47.7 45.8 48.5 46.9
    """
  input = trial("block,variety", yields, n => "{n / 14 + 1},V{(n % 14 + 1).zero_pad(2)}")
  expected = """
    Response  yield
    Block     block (3 levels: 1, 2, 3)
    Factor    variety (14 levels: V01, V02, V03, ..., V12, V13, V14)
    Runs      42 with a result

    Analysis of variance
    Source   DF   Seq SS   Share   Adj SS  Adj MS      F        p
    block     2   44.503   22.1%   44.503  22.252  15.49  <0.0001
    variety  13  119.212   59.3%  119.212   9.170   6.38  <0.0001
    Error    26   37.343   18.6%   37.343   1.436
    Total    41  201.058  100.0%

    Adjusted means for variety
    variety  Runs    Mean     SE  Letters
    V03         3  51.933  0.692  a
    V02         3  50.933  0.692  ab
    V01         3  50.833  0.692  abc
    V06         3  50.400  0.692  abc
    V05         3  49.633  0.692  a-d
    V04         3  49.600  0.692  a-d
    V09         3  49.167  0.692  a-d
    V07         3  49.100  0.692  a-d
    V08         3  48.533  0.692  a-d
    V10         3  48.433  0.692  a-d
    V13         3  47.467  0.692  bcd
    V11         3  47.300  0.692  cd
    V14         3  46.267  0.692  d
    V12         3  46.167  0.692  d

    Means in a table that share a letter don't differ significantly (Tukey, alpha 0.05).
    A code such as a-d stands for every letter from a to d.
    """
  with_tool(() => expect_report("", input, expected))
}

test "codes of up to three letters need no explaining" with scenarios {
  expected = """
    Response  yield
    Factor    variety (7 levels: V01, V02, V03, V04, V05, V06, V07)
    Runs      21 with a result

    Analysis of variance
    Source   DF  Seq SS   Share  Adj SS  Adj MS      F        p
    variety   6  84.000   85.7%  84.000  14.000  14.00  <0.0001
    Error    14  14.000   14.3%  14.000   1.000
    Total    20  98.000  100.0%

    Adjusted means for variety
    variety  Runs    Mean     SE  Letters
    V01         3  90.000  0.577  a
    V02         3  89.000  0.577  ab
    V03         3  88.000  0.577  abc
    V04         3  87.000  0.577  bcd
    V05         3  86.000  0.577  cde
    V06         3  85.000  0.577  de
    V07         3  84.000  0.577  e

    Means in a table that share a letter don't differ significantly (Tukey, alpha 0.05).
    """
  with_tool(() => expect_report("", ladder(7), expected))
}

test "the explanation follows the comparisons and the chosen alpha" with scenarios {
  expected = """
    Response  yield
    Factor    variety (7 levels: V01, V02, V03, V04, V05, V06, V07)
    Runs      21 with a result

    Analysis of variance
    Source   DF  Seq SS   Share  Adj SS  Adj MS      F        p
    variety   6  84.000   85.7%  84.000  14.000  14.00  <0.0001
    Error    14  14.000   14.3%  14.000   1.000
    Total    20  98.000  100.0%

    Adjusted means for variety
    variety  Runs    Mean     SE  Letters
    V01         3  90.000  0.577  a
    V02         3  89.000  0.577  ab
    V03         3  88.000  0.577  abc
    V04         3  87.000  0.577  a-d
    V05         3  86.000  0.577  bcd
    V06         3  85.000  0.577  cd
    V07         3  84.000  0.577  d

    Tukey comparisons for variety
    Higher  Lower  Difference     SE  Margin        p  Differ
    V01     V02         1.000  0.816   3.513   0.8733  no
    V01     V03         2.000  0.816   3.513   0.2486  no
    V01     V04         3.000  0.816   3.513   0.0314  no
    V01     V05         4.000  0.816   3.513   0.0034  yes
    V01     V06         5.000  0.816   3.513   0.0004  yes
    V01     V07         6.000  0.816   3.513  <0.0001  yes
    V02     V03         1.000  0.816   3.513   0.8733  no
    V02     V04         2.000  0.816   3.513   0.2486  no
    V02     V05         3.000  0.816   3.513   0.0314  no
    V02     V06         4.000  0.816   3.513   0.0034  yes
    V02     V07         5.000  0.816   3.513   0.0004  yes
    V03     V04         1.000  0.816   3.513   0.8733  no
    V03     V05         2.000  0.816   3.513   0.2486  no
    V03     V06         3.000  0.816   3.513   0.0314  no
    V03     V07         4.000  0.816   3.513   0.0034  yes
    V04     V05         1.000  0.816   3.513   0.8733  no
    V04     V06         2.000  0.816   3.513   0.2486  no
    V04     V07         3.000  0.816   3.513   0.0314  no
    V05     V06         1.000  0.816   3.513   0.8733  no
    V05     V07         2.000  0.816   3.513   0.2486  no
    V06     V07         1.000  0.816   3.513   0.8733  no

    Means in a table that share a letter don't differ significantly (Tukey, alpha 0.01).
    A code such as a-d stands for every letter from a to d.
    """
  with_tool(() => expect_report("--alpha 0.01 --pairs", ladder(7), expected))
}

test "with a run lost, only the last of three tables has ranges" with scenarios {
  yields = """
    50.1 51.9 50.1 51.2 49.0 51.5 50.2 49.8 47.8 49.9 48.1 47.8 46.7 NA 46.5 47.3 46.2 47.0
    51.4 50.7 52.5 52.1 49.6 52.2 50.1 50.8 50.2 52.3 49.2 51.1 50.1 48.2 47.1 49.3 45.5 47.8
    53.6 54.4 52.4 51.2 53.5 52.8 51.5 52.2 48.7 50.0 48.6 52.4 48.4 49.9 48.4 50.1 48.5 49.3
    """
  input = trial("block,variety,spray", yields, n => {
    "{n / 18 + 1},V{n / 2 % 9 + 1},{["no", "yes"][n % 2]}"
  })

  expected = """
    Response  yield
    Block     block (3 levels: 1, 2, 3)
    Factor    variety (9 levels: V1, V2, V3, V4, V5, V6, V7, V8, V9)
    Factor    spray (2 levels: no, yes)
    Runs      53 with a result
    Lost      1 (line 15)

    Analysis of variance
    Source         DF   Seq SS   Share   Adj SS  Adj MS      F        p
    block           2   34.912   15.7%   37.373  18.686  16.87  <0.0001
    variety         8  130.954   58.8%  130.319  16.290  14.70  <0.0001
    spray           1   13.359    6.0%   12.737  12.737  11.50   0.0018
    variety:spray   8    6.809    3.1%    6.809   0.851   0.77   0.6327
    Error          33   36.559   16.4%   36.559   1.108
    Total          52  222.592  100.0%

    Adjusted means for variety
    variety  Runs    Mean     SE  Letters
    V1          6  52.017  0.430  a
    V2          6  51.583  0.430  ab
    V3          6  51.433  0.430  abc
    V4          6  50.767  0.430  abc
    V5          6  49.817  0.430  bcd
    V6          6  49.533  0.430  cd
    V7          5  48.451  0.483  de
    V8          6  48.117  0.430  de
    V9          6  47.383  0.430  e

    Adjusted means for spray
    spray  Runs    Mean     SE  Letters
    yes      26  50.393  0.208  a
    no       27  49.407  0.203  b

    Adjusted means for variety:spray
    variety  spray  Runs    Mean     SE  Letters
    V1       yes       3  52.333  0.608  a
    V3       yes       3  52.167  0.608  a
    V1       no        3  51.700  0.608  ab
    V2       no        3  51.667  0.608  ab
    V2       yes       3  51.500  0.608  abc
    V4       yes       3  50.933  0.608  a-d
    V5       yes       3  50.733  0.608  a-d
    V3       no        3  50.700  0.608  a-d
    V4       no        3  50.600  0.608  a-d
    V6       yes       3  50.433  0.608  a-e
    V5       no        3  48.900  0.608  b-f
    V8       yes       3  48.900  0.608  b-f
    V6       no        3  48.633  0.608  b-f
    V7       yes       2  48.503  0.752  b-f
    V7       no        3  48.400  0.608  c-f
    V9       yes       3  48.033  0.608  def
    V8       no        3  47.333  0.608  ef
    V9       no        3  46.733  0.608  f

    Means in a table that share a letter don't differ significantly (Tukey, alpha 0.05).
    A code such as a-d stands for every letter from a to d.
    """
  with_tool(() => expect_report("", input, expected))
}

test "a range can run from small letters into capitals" with scenarios {
  expected = """
    Response  yield
    Factor    variety (32 levels: V01, V02, V03, ..., V30, V31, V32)
    Runs      96 with a result

    Analysis of variance
    Source   DF    Seq SS   Share    Adj SS   Adj MS       F        p
    variety  31  8184.000   99.2%  8184.000  264.000  264.00  <0.0001
    Error    64    64.000    0.8%    64.000    1.000
    Total    95  8248.000  100.0%

    Adjusted means for variety
    variety  Runs    Mean     SE  Letters
    V01         3  90.000  0.577  a
    V02         3  89.000  0.577  ab
    V03         3  88.000  0.577  abc
    V04         3  87.000  0.577  a-d
    V05         3  86.000  0.577  b-e
    V06         3  85.000  0.577  c-f
    V07         3  84.000  0.577  d-g
    V08         3  83.000  0.577  e-h
    V09         3  82.000  0.577  f-i
    V10         3  81.000  0.577  g-j
    V11         3  80.000  0.577  h-k
    V12         3  79.000  0.577  i-l
    V13         3  78.000  0.577  j-m
    V14         3  77.000  0.577  k-n
    V15         3  76.000  0.577  l-o
    V16         3  75.000  0.577  m-p
    V17         3  74.000  0.577  n-q
    V18         3  73.000  0.577  o-r
    V19         3  72.000  0.577  p-s
    V20         3  71.000  0.577  q-t
    V21         3  70.000  0.577  r-u
    V22         3  69.000  0.577  s-v
    V23         3  68.000  0.577  t-w
    V24         3  67.000  0.577  u-x
    V25         3  66.000  0.577  v-y
    V26         3  65.000  0.577  w-z
    V27         3  64.000  0.577  x-A
    V28         3  63.000  0.577  y-B
    V29         3  62.000  0.577  z-C
    V30         3  61.000  0.577  ABC
    V31         3  60.000  0.577  BC
    V32         3  59.000  0.577  C

    Means in a table that share a letter don't differ significantly (Tukey, alpha 0.05).
    A code such as a-d stands for every letter from a to d.
    """
  with_tool(() => expect_report("", ladder(32), expected))
}

test "a range can run into letters with numbers, and short codes keep their spaces" with scenarios {
  expected = """
    Response  yield
    Factor    variety (58 levels: V01, V02, V03, ..., V56, V57, V58)
    Runs      174 with a result

    Analysis of variance
    Source    DF     Seq SS   Share     Adj SS   Adj MS       F        p
    variety   57  48763.500   99.8%  48763.500  855.500  855.50  <0.0001
    Error    116    116.000    0.2%    116.000    1.000
    Total    173  48879.500  100.0%

    Adjusted means for variety
    variety  Runs    Mean     SE  Letters
    V01         3  90.000  0.577  a
    V02         3  89.000  0.577  a b
    V03         3  88.000  0.577  a b c
    V04         3  87.000  0.577  a-d
    V05         3  86.000  0.577  b-e
    V06         3  85.000  0.577  c-f
    V07         3  84.000  0.577  d-g
    V08         3  83.000  0.577  e-h
    V09         3  82.000  0.577  f-i
    V10         3  81.000  0.577  g-j
    V11         3  80.000  0.577  h-k
    V12         3  79.000  0.577  i-l
    V13         3  78.000  0.577  j-m
    V14         3  77.000  0.577  k-n
    V15         3  76.000  0.577  l-o
    V16         3  75.000  0.577  m-p
    V17         3  74.000  0.577  n-q
    V18         3  73.000  0.577  o-r
    V19         3  72.000  0.577  p-s
    V20         3  71.000  0.577  q-t
    V21         3  70.000  0.577  r-u
    V22         3  69.000  0.577  s-v
    V23         3  68.000  0.577  t-w
    V24         3  67.000  0.577  u-x
    V25         3  66.000  0.577  v-y
    V26         3  65.000  0.577  w-z
    V27         3  64.000  0.577  x-A
    V28         3  63.000  0.577  y-B
    V29         3  62.000  0.577  z-C
    V30         3  61.000  0.577  A-D
    V31         3  60.000  0.577  B-E
    V32         3  59.000  0.577  C-F
    V33         3  58.000  0.577  D-G
    V34         3  57.000  0.577  E-H
    V35         3  56.000  0.577  F-I
    V36         3  55.000  0.577  G-J
    V37         3  54.000  0.577  H-K
    V38         3  53.000  0.577  I-L
    V39         3  52.000  0.577  J-M
    V40         3  51.000  0.577  K-N
    V41         3  50.000  0.577  L-O
    V42         3  49.000  0.577  M-P
    V43         3  48.000  0.577  N-Q
    V44         3  47.000  0.577  O-R
    V45         3  46.000  0.577  P-S
    V46         3  45.000  0.577  Q-T
    V47         3  44.000  0.577  R-U
    V48         3  43.000  0.577  S-V
    V49         3  42.000  0.577  T-W
    V50         3  41.000  0.577  U-X
    V51         3  40.000  0.577  V-Y
    V52         3  39.000  0.577  W-Z
    V53         3  38.000  0.577  X-a1
    V54         3  37.000  0.577  Y-b1
    V55         3  36.000  0.577  Z-c1
    V56         3  35.000  0.577  a1 b1 c1
    V57         3  34.000  0.577  b1 c1
    V58         3  33.000  0.577  c1

    Means in a table that share a letter don't differ significantly (Tukey, alpha 0.05).
    A code such as a-d stands for every letter from a to d.
    """
  with_tool(() => expect_report("", ladder(58), expected))
}

test "in a split plot, only the first of two tables has ranges" with scenarios {
  yields = """
    33.8 36.6 36.2 36.7 34.9 33.9 34.4 31.9 31.9 31.5 32.3 33.6 31.7 31.6
    44.3 43.0 42.7 40.0 40.8 40.2 41.8 41.1 41.1 41.0 38.7 39.5 39.9 37.5
    41.5 39.6 40.8 39.4 39.8 38.7 39.0 36.0 39.8 38.5 36.3 35.3 35.7 35.8
    44.7 41.9 42.2 44.2 42.6 40.3 40.5 39.4 39.3 41.0 39.1 40.0 38.5 36.3
    40.5 36.9 36.1 37.9 36.3 35.7 36.7 32.9 34.6 32.6 31.8 31.9 33.4 31.5
    38.6 40.8 39.8 37.1 40.2 36.9 35.5 36.1 36.7 36.9 35.8 33.8 33.2 31.8
    """
  input = trial("block,water,seed", yields, n => {
    "{n / 28 + 1},{["dry", "wet"][n / 14 % 2]},S{(n % 14 + 1).zero_pad(2)}"
  })

  expected = """
    Response  yield
    Block     block (3 levels: 1, 2, 3)
    Factor    water (2 levels: dry, wet)
    Factor    seed (14 levels: S01, S02, S03, ..., S12, S13, S14)
    Plots     6 whole plots (block, water)
    Runs      84 with a result

    Analysis of variance
    Source      DF    Seq SS   Share   Adj SS   Adj MS      F        p
    block        2   197.035   19.4%  197.035   98.518   1.60   0.3849
    water        1   300.208   29.6%  300.208  300.208   4.87   0.1581
    Plot error   2   123.298   12.2%  123.298   61.649
    seed        13   298.556   29.4%  298.556   22.966  15.50  <0.0001
    water:seed  13    18.242    1.8%   18.242    1.403   0.95   0.5134
    Error       52    77.033    7.6%   77.033    1.481
    Total       83  1014.372  100.0%

    Adjusted means for seed
    seed  Runs    Mean     SE  Letters
    S01      6  40.567  0.981  a
    S02      6  39.800  0.981  ab
    S03      6  39.633  0.981  abc
    S04      6  39.217  0.981  a-d
    S05      6  39.100  0.981  a-d
    S07      6  37.983  0.981  b-e
    S06      6  37.617  0.981  b-f
    S09      6  37.233  0.981  c-f
    S10      6  36.917  0.981  def
    S08      6  36.233  0.981  efg
    S12      6  35.683  0.981  efg
    S11      6  35.667  0.981  efg
    S13      6  35.400  0.981  fg
    S14      6  34.083  0.981  g

    Adjusted means for water
    water  Runs   Mean    SE  Letters
    wet      42  39.40  1.21  a
    dry      42  35.62  1.21  a

    Means in a table that share a letter don't differ significantly (Tukey, alpha 0.05).
    A code such as a-d stands for every letter from a to d.
    """
  with_tool(() => expect_report("--whole water --means seed --means water", input, expected))
}
