// These tests run the real main on trials whose codes are long.
import server/scenarios { run_command }
import ./command { expect_report, with_tool }
import ./printed_tables { section }

const alpha_line =
  "Means in a table that share a letter don't differ significantly (Tukey, alpha 0.05).\n"

const range_line = "A code such as a-d stands for every letter from a to d.\n"

// Has a row for each word of `yields`, whose other cells are made from its position.
fn trial(header: Str, yields: Str, cells: fn(Int) -> Text) -> Text {
  var text = "{header},yield\n"
  for n, amount in yields.words().list() { text.add("{cells(n)},{amount}\n") }
  text
}

// Three blocks each have a dry and a wet whole plot, with four kinds of seed in each.
fn watering(yields: Str) -> Text {
  trial("block,water,seed", yields, n => {
    "{n / 8 + 1},{["dry", "wet"][n / 4 % 2]},{["A", "B", "C", "D"][n % 4]}"
  })
}

// Each variety has three runs, and yields one less than the variety before it.
fn ladder(varieties: Int) -> Text {
  yields = List.filled_by(3 * varieties, n => "{89 - n / 3 + n % 3}.0").join(" ")
  trial("variety", yields, n => "V{(n / 3 + 1).zero_pad(2)}")
}

fn codes_in(output: Str) -> List<Text> {
  section(output, "Adjusted means").map(row => row[row.size - 1])
}

// egij and fhkl differ significantly, but as e-j and f-l they would share five letters.
test "a table can have both ranges and long codes that skip letters" with scenarios {
  input = watering("26 31 34 38 33 34 40 40  31 34 38 41 31 34 37 39  28 31 34 38 31 34 39 41")
  with_tool(() => {
    output = run_command("-w water -m water:seed", input: input).stdout
    expect codes_in(output) == ["a-d", "aef", "a-d", "bgh", "egij", "cik", "fhkl", "djl"]
    expect output.ends_with(alpha_line + range_line)
  })
}

test "ranges aren't explained if no code has four letters in a row" with scenarios {
  input = watering("32 34 39 42 35 38 39 45  34 36 40 41 33 35 40 43  34 35 37 42 31 33 37 39")
  with_tool(() => {
    output = run_command("-w water -m water:seed", input: input).stdout
    expect codes_in(output) == ["ab", "acd", "acde", "cf", "deg", "bfg", "fg", "eg"]
    expect output.ends_with(alpha_line)
  })
}

test "ranges are explained once, whichever of the printed tables have them" with scenarios {
  input = watering("26 31 34 38 33 34 40 40  31 34 38 41 31 34 37 39  28 31 34 38 31 34 39 41")
  (tables, count) = each(
    ("-m water:seed -m water", 1),
    ("-m water -m water:seed", 1),
    ("-m water:seed -m seed:water --pairs", 1),
    ("-m water -m seed", 0),
  )
  with_tool(() => {
    output = run_command("-w water {tables}", input: input).stdout
    expect output.count(range_line) == count
    expect output.ends_with(alpha_line + range_line.repeat(count))
  })
}

test "a level's name or a minus sign isn't taken for a code" with scenarios {
  with_tool(() => {
    output = run_command("", input: "b-e,y\na-d,-1\na-d,-2\nabcd,-3\nabcd,-4\n").stdout
    expect output.contains("\na-d ") and output.contains("\nabcd ")
    expect output.ends_with(alpha_line)
  })
}

test "a variety trial in blocks gets ranges" with scenarios {
  yields = """
    49.4 49.1 50.5 47.1 48.9 46.3 49.3 48.0 48.8 46.5 47.0 45.9 45.1 45.5
    50.3 50.8 51.5 50.5 49.6 51.8 49.3 48.2 48.6 47.5 47.2 46.8 48.8 46.4
    52.8 52.9 53.8 51.2 50.4 53.1 48.7 49.4 50.1 51.3 47.7 45.8 48.5 46.9
    """
  input = trial("block,variety", yields, n => "{n / 14 + 1},V{(n % 14 + 1).zero_pad(2)}")
  expected = """
    Response  yield
    Block     block (3 levels: 1, 2, 3)
    Factor    variety (14 levels: V01, V02, V03, ..., V12, V13, V14)
    Runs      42 with a result

    Analysis of variance
    Source   DF   Seq SS   Share   Adj SS  Adj MS      F        p
    block     2   44.503   22.1%   44.503  22.252  15.49  <0.0001
    variety  13  119.212   59.3%  119.212   9.170   6.38  <0.0001
    Error    26   37.343   18.6%   37.343   1.436
    Total    41  201.058  100.0%

    Adjusted means for variety
    variety  Runs    Mean     SE  Letters
    V03         3  51.933  0.692  a
    V02         3  50.933  0.692  ab
    V01         3  50.833  0.692  abc
    V06         3  50.400  0.692  abc
    V05         3  49.633  0.692  a-d
    V04         3  49.600  0.692  a-d
    V09         3  49.167  0.692  a-d
    V07         3  49.100  0.692  a-d
    V08         3  48.533  0.692  a-d
    V10         3  48.433  0.692  a-d
    V13         3  47.467  0.692  bcd
    V11         3  47.300  0.692  cd
    V14         3  46.267  0.692  d
    V12         3  46.167  0.692  d

    Means in a table that share a letter don't differ significantly (Tukey, alpha 0.05).
    A code such as a-d stands for every letter from a to d.
    """
  with_tool(() => expect_report("", input, expected))
}

test "codes of up to three letters need no explaining" with scenarios {
  expected = """
    Response  yield
    Factor    variety (7 levels: V01, V02, V03, V04, V05, V06, V07)
    Runs      21 with a result

    Analysis of variance
    Source   DF  Seq SS   Share  Adj SS  Adj MS      F        p
    variety   6  84.000   85.7%  84.000  14.000  14.00  <0.0001
    Error    14  14.000   14.3%  14.000   1.000
    Total    20  98.000  100.0%

    Adjusted means for variety
    variety  Runs    Mean     SE  Letters
    V01         3  90.000  0.577  a
    V02         3  89.000  0.577  ab
    V03         3  88.000  0.577  abc
    V04         3  87.000  0.577  bcd
    V05         3  86.000  0.577  cde
    V06         3  85.000  0.577  de
    V07         3  84.000  0.577  e

    Means in a table that share a letter don't differ significantly (Tukey, alpha 0.05).
    """
  with_tool(() => expect_report("", ladder(7), expected))
}

test "the line that explains ranges comes after the comparisons and the chosen alpha"
    with scenarios {
  expected = """
    Response  yield
    Factor    variety (7 levels: V01, V02, V03, V04, V05, V06, V07)
    Runs      21 with a result

    Analysis of variance
    Source   DF  Seq SS   Share  Adj SS  Adj MS      F        p
    variety   6  84.000   85.7%  84.000  14.000  14.00  <0.0001
    Error    14  14.000   14.3%  14.000   1.000
    Total    20  98.000  100.0%

    Adjusted means for variety
    variety  Runs    Mean     SE  Letters
    V01         3  90.000  0.577  a
    V02         3  89.000  0.577  ab
    V03         3  88.000  0.577  abc
    V04         3  87.000  0.577  a-d
    V05         3  86.000  0.577  bcd
    V06         3  85.000  0.577  cd
    V07         3  84.000  0.577  d

    Tukey comparisons for variety
    Higher  Lower  Difference     SE  Margin        p  Differ
    V01     V02         1.000  0.816   3.513   0.8733  no
    V01     V03         2.000  0.816   3.513   0.2486  no
    V01     V04         3.000  0.816   3.513   0.0314  no
    V01     V05         4.000  0.816   3.513   0.0034  yes
    V01     V06         5.000  0.816   3.513   0.0004  yes
    V01     V07         6.000  0.816   3.513  <0.0001  yes
    V02     V03         1.000  0.816   3.513   0.8733  no
    V02     V04         2.000  0.816   3.513   0.2486  no
    V02     V05         3.000  0.816   3.513   0.0314  no
    V02     V06         4.000  0.816   3.513   0.0034  yes
    V02     V07         5.000  0.816   3.513   0.0004  yes
    V03     V04         1.000  0.816   3.513   0.8733  no
    V03     V05         2.000  0.816   3.513   0.2486  no
    V03     V06         3.000  0.816   3.513   0.0314  no
    V03     V07         4.000  0.816   3.513   0.0034  yes
    V04     V05         1.000  0.816   3.513   0.8733  no
    V04     V06         2.000  0.816   3.513   0.2486  no
    V04     V07         3.000  0.816   3.513   0.0314  no
    V05     V06         1.000  0.816   3.513   0.8733  no
    V05     V07         2.000  0.816   3.513   0.2486  no
    V06     V07         1.000  0.816   3.513   0.8733  no

    Means in a table that share a letter don't differ significantly (Tukey, alpha 0.01).
    A code such as a-d stands for every letter from a to d.
    """
  with_tool(() => expect_report("--alpha 0.01 --pairs", ladder(7), expected))
}

test "with a run lost, only the last of three tables has ranges" with scenarios {
  yields = """
    50.1 51.9 50.1 51.2 49.0 51.5 50.2 49.8 47.8 49.9 48.1 47.8 46.7 NA 46.5 47.3 46.2 47.0
    51.4 50.7 52.5 52.1 49.6 52.2 50.1 50.8 50.2 52.3 49.2 51.1 50.1 48.2 47.1 49.3 45.5 47.8
    53.6 54.4 52.4 51.2 53.5 52.8 51.5 52.2 48.7 50.0 48.6 52.4 48.4 49.9 48.4 50.1 48.5 49.3
    """
  input = trial("block,variety,spray", yields, n => {
    "{n / 18 + 1},V{n / 2 % 9 + 1},{["no", "yes"][n % 2]}"
  })

  expected = """
    Response  yield
    Block     block (3 levels: 1, 2, 3)
    Factor    variety (9 levels: V1, V2, V3, V4, V5, V6, V7, V8, V9)
    Factor    spray (2 levels: no, yes)
    Runs      53 with a result
    Lost      1 (line 15)

    Analysis of variance
    Source         DF   Seq SS   Share   Adj SS  Adj MS      F        p
    block           2   34.912   15.7%   37.373  18.686  16.87  <0.0001
    variety         8  130.954   58.8%  130.319  16.290  14.70  <0.0001
    spray           1   13.359    6.0%   12.737  12.737  11.50   0.0018
    variety:spray   8    6.809    3.1%    6.809   0.851   0.77   0.6327
    Error          33   36.559   16.4%   36.559   1.108
    Total          52  222.592  100.0%

    Adjusted means for variety
    variety  Runs    Mean     SE  Letters
    V1          6  52.017  0.430  a
    V2          6  51.583  0.430  ab
    V3          6  51.433  0.430  abc
    V4          6  50.767  0.430  abc
    V5          6  49.817  0.430  bcd
    V6          6  49.533  0.430  cd
    V7          5  48.451  0.483  de
    V8          6  48.117  0.430  de
    V9          6  47.383  0.430  e

    Adjusted means for spray
    spray  Runs    Mean     SE  Letters
    yes      26  50.393  0.208  a
    no       27  49.407  0.203  b

    Adjusted means for variety:spray
    variety  spray  Runs    Mean     SE  Letters
    V1       yes       3  52.333  0.608  a
    V3       yes       3  52.167  0.608  a
    V1       no        3  51.700  0.608  ab
    V2       no        3  51.667  0.608  ab
    V2       yes       3  51.500  0.608  abc
    V4       yes       3  50.933  0.608  a-d
    V5       yes       3  50.733  0.608  a-d
    V3       no        3  50.700  0.608  a-d
    V4       no        3  50.600  0.608  a-d
    V6       yes       3  50.433  0.608  a-e
    V5       no        3  48.900  0.608  b-f
    V8       yes       3  48.900  0.608  b-f
    V6       no        3  48.633  0.608  b-f
    V7       yes       2  48.503  0.752  b-f
    V7       no        3  48.400  0.608  c-f
    V9       yes       3  48.033  0.608  def
    V8       no        3  47.333  0.608  ef
    V9       no        3  46.733  0.608  f

    Means in a table that share a letter don't differ significantly (Tukey, alpha 0.05).
    A code such as a-d stands for every letter from a to d.
    """
  with_tool(() => expect_report("", input, expected))
}

test "a range can run from small letters into capitals" with scenarios {
  expected = """
    Response  yield
    Factor    variety (32 levels: V01, V02, V03, ..., V30, V31, V32)
    Runs      96 with a result

    Analysis of variance
    Source   DF    Seq SS   Share    Adj SS   Adj MS       F        p
    variety  31  8184.000   99.2%  8184.000  264.000  264.00  <0.0001
    Error    64    64.000    0.8%    64.000    1.000
    Total    95  8248.000  100.0%

    Adjusted means for variety
    variety  Runs    Mean     SE  Letters
    V01         3  90.000  0.577  a
    V02         3  89.000  0.577  ab
    V03         3  88.000  0.577  abc
    V04         3  87.000  0.577  a-d
    V05         3  86.000  0.577  b-e
    V06         3  85.000  0.577  c-f
    V07         3  84.000  0.577  d-g
    V08         3  83.000  0.577  e-h
    V09         3  82.000  0.577  f-i
    V10         3  81.000  0.577  g-j
    V11         3  80.000  0.577  h-k
    V12         3  79.000  0.577  i-l
    V13         3  78.000  0.577  j-m
    V14         3  77.000  0.577  k-n
    V15         3  76.000  0.577  l-o
    V16         3  75.000  0.577  m-p
    V17         3  74.000  0.577  n-q
    V18         3  73.000  0.577  o-r
    V19         3  72.000  0.577  p-s
    V20         3  71.000  0.577  q-t
    V21         3  70.000  0.577  r-u
    V22         3  69.000  0.577  s-v
    V23         3  68.000  0.577  t-w
    V24         3  67.000  0.577  u-x
    V25         3  66.000  0.577  v-y
    V26         3  65.000  0.577  w-z
    V27         3  64.000  0.577  x-A
    V28         3  63.000  0.577  y-B
    V29         3  62.000  0.577  z-C
    V30         3  61.000  0.577  ABC
    V31         3  60.000  0.577  BC
    V32         3  59.000  0.577  C

    Means in a table that share a letter don't differ significantly (Tukey, alpha 0.05).
    A code such as a-d stands for every letter from a to d.
    """
  with_tool(() => expect_report("", ladder(32), expected))
}

test "a range can run into letters with numbers, and short codes keep their spaces" with scenarios {
  expected = """
    Response  yield
    Factor    variety (58 levels: V01, V02, V03, ..., V56, V57, V58)
    Runs      174 with a result

    Analysis of variance
    Source    DF     Seq SS   Share     Adj SS   Adj MS       F        p
    variety   57  48763.500   99.8%  48763.500  855.500  855.50  <0.0001
    Error    116    116.000    0.2%    116.000    1.000
    Total    173  48879.500  100.0%

    Adjusted means for variety
    variety  Runs    Mean     SE  Letters
    V01         3  90.000  0.577  a
    V02         3  89.000  0.577  a b
    V03         3  88.000  0.577  a b c
    V04         3  87.000  0.577  a-d
    V05         3  86.000  0.577  b-e
    V06         3  85.000  0.577  c-f
    V07         3  84.000  0.577  d-g
    V08         3  83.000  0.577  e-h
    V09         3  82.000  0.577  f-i
    V10         3  81.000  0.577  g-j
    V11         3  80.000  0.577  h-k
    V12         3  79.000  0.577  i-l
    V13         3  78.000  0.577  j-m
    V14         3  77.000  0.577  k-n
    V15         3  76.000  0.577  l-o
    V16         3  75.000  0.577  m-p
    V17         3  74.000  0.577  n-q
    V18         3  73.000  0.577  o-r
    V19         3  72.000  0.577  p-s
    V20         3  71.000  0.577  q-t
    V21         3  70.000  0.577  r-u
    V22         3  69.000  0.577  s-v
    V23         3  68.000  0.577  t-w
    V24         3  67.000  0.577  u-x
    V25         3  66.000  0.577  v-y
    V26         3  65.000  0.577  w-z
    V27         3  64.000  0.577  x-A
    V28         3  63.000  0.577  y-B
    V29         3  62.000  0.577  z-C
    V30         3  61.000  0.577  A-D
    V31         3  60.000  0.577  B-E
    V32         3  59.000  0.577  C-F
    V33         3  58.000  0.577  D-G
    V34         3  57.000  0.577  E-H
    V35         3  56.000  0.577  F-I
    V36         3  55.000  0.577  G-J
    V37         3  54.000  0.577  H-K
    V38         3  53.000  0.577  I-L
    V39         3  52.000  0.577  J-M
    V40         3  51.000  0.577  K-N
    V41         3  50.000  0.577  L-O
    V42         3  49.000  0.577  M-P
    V43         3  48.000  0.577  N-Q
    V44         3  47.000  0.577  O-R
    V45         3  46.000  0.577  P-S
    V46         3  45.000  0.577  Q-T
    V47         3  44.000  0.577  R-U
    V48         3  43.000  0.577  S-V
    V49         3  42.000  0.577  T-W
    V50         3  41.000  0.577  U-X
    V51         3  40.000  0.577  V-Y
    V52         3  39.000  0.577  W-Z
    V53         3  38.000  0.577  X-a1
    V54         3  37.000  0.577  Y-b1
    V55         3  36.000  0.577  Z-c1
    V56         3  35.000  0.577  a1 b1 c1
    V57         3  34.000  0.577  b1 c1
    V58         3  33.000  0.577  c1

    Means in a table that share a letter don't differ significantly (Tukey, alpha 0.05).
    A code such as a-d stands for every letter from a to d.
    """
  with_tool(() => expect_report("", ladder(58), expected))
}

test "in a split plot, only the first of two tables has ranges" with scenarios {
  yields = """
    33.8 36.6 36.2 36.7 34.9 33.9 34.4 31.9 31.9 31.5 32.3 33.6 31.7 31.6
    44.3 43.0 42.7 40.0 40.8 40.2 41.8 41.1 41.1 41.0 38.7 39.5 39.9 37.5
    41.5 39.6 40.8 39.4 39.8 38.7 39.0 36.0 39.8 38.5 36.3 35.3 35.7 35.8
    44.7 41.9 42.2 44.2 42.6 40.3 40.5 39.4 39.3 41.0 39.1 40.0 38.5 36.3
    40.5 36.9 36.1 37.9 36.3 35.7 36.7 32.9 34.6 32.6 31.8 31.9 33.4 31.5
    38.6 40.8 39.8 37.1 40.2 36.9 35.5 36.1 36.7 36.9 35.8 33.8 33.2 31.8
    """
  input = trial("block,water,seed", yields, n => {
    "{n / 28 + 1},{["dry", "wet"][n / 14 % 2]},S{(n % 14 + 1).zero_pad(2)}"
  })

  expected = """
    Response  yield
    Block     block (3 levels: 1, 2, 3)
    Factor    water (2 levels: dry, wet)
    Factor    seed (14 levels: S01, S02, S03, ..., S12, S13, S14)
    Plots     6 whole plots (block, water)
    Runs      84 with a result

    Analysis of variance
    Source      DF    Seq SS   Share   Adj SS   Adj MS      F        p
    block        2   197.035   19.4%  197.035   98.518   1.60   0.3849
    water        1   300.208   29.6%  300.208  300.208   4.87   0.1581
    Plot error   2   123.298   12.2%  123.298   61.649
    seed        13   298.556   29.4%  298.556   22.966  15.50  <0.0001
    water:seed  13    18.242    1.8%   18.242    1.403   0.95   0.5134
    Error       52    77.033    7.6%   77.033    1.481
    Total       83  1014.372  100.0%

    Adjusted means for seed
    seed  Runs    Mean     SE  Letters
    S01      6  40.567  0.981  a
    S02      6  39.800  0.981  ab
    S03      6  39.633  0.981  abc
    S04      6  39.217  0.981  a-d
    S05      6  39.100  0.981  a-d
    S07      6  37.983  0.981  b-e
    S06      6  37.617  0.981  b-f
    S09      6  37.233  0.981  c-f
    S10      6  36.917  0.981  def
    S08      6  36.233  0.981  efg
    S12      6  35.683  0.981  efg
    S11      6  35.667  0.981  efg
    S13      6  35.400  0.981  fg
    S14      6  34.083  0.981  g

    Adjusted means for water
    water  Runs   Mean    SE  Letters
    wet      42  39.40  1.21  a
    dry      42  35.62  1.21  a

    Means in a table that share a letter don't differ significantly (Tukey, alpha 0.05).
    A code such as a-d stands for every letter from a to d.
    """
  with_tool(() => expect_report("--whole water --means seed --means water", input, expected))
}

// Four blocks each have a dry and a wet whole plot, with five kinds of seed in each.
fn five_seeds(yields: Str) -> Text {
  trial("block,water,seed", yields, n => {
    "{n / 10 + 1},{["dry", "wet"][n / 5 % 2]},{["A", "B", "C", "D", "E"][n % 5]}"
  })
}

test "a code's only range may follow single letters" with scenarios {
  yields = """
    38.5 38.1 35.6 41.3 42.2 39.1 45.2 45.2 48.4 49.8
    46.9 46.7 43.0 50.3 52.4 38.7 44.4 44.1 47.1 48.3
    44.7 44.2 39.3 49.3 50.9 41.5 44.0 45.3 46.5 51.2
    43.6 42.2 39.1 46.1 45.7 35.4 40.4 41.4 42.8 45.1
    """
  expected = """
    Response  yield
    Block     block (4 levels: 1, 2, 3, 4)
    Factor    water (2 levels: dry, wet)
    Factor    seed (5 levels: A, B, C, D, E)
    Plots     8 whole plots (block, water)
    Runs      40 with a result

    Analysis of variance
    Source      DF    Seq SS   Share    Adj SS   Adj MS      F        p
    block        3  136.8020   19.4%  136.8020  45.6007   0.95   0.5150
    water        1    0.3610    0.1%    0.3610   0.3610   0.01   0.9362
    Plot error   3  143.3850   20.4%  143.3850  47.7950
    seed         4  310.2500   44.0%  310.2500  77.5625  89.55  <0.0001
    water:seed   4   92.7540   13.2%   92.7540  23.1885  26.77  <0.0001
    Error       24   20.7880    3.0%   20.7880   0.8662
    Total       39  704.3400  100.0%

    Adjusted means for water:seed
    water  seed  Runs   Mean    SE  Letters
    wet    E        4  48.60  1.60  abc
    dry    E        4  47.80  1.60  adef
    dry    D        4  46.75  1.60  adef
    wet    D        4  46.20  1.60  dgh
    wet    C        4  44.00  1.60  d e g-j
    wet    B        4  43.50  1.60  eij
    dry    A        4  43.43  1.60  bgik
    dry    B        4  42.80  1.60  bgik
    dry    C        4  39.25  1.60  chjl
    wet    A        4  38.68  1.60  fkl

    Means in a table that share a letter don't differ significantly (Tukey, alpha 0.05).
    A code such as a-d stands for every letter from a to d.
    """
  with_tool(() => expect_report("-w water -m water:seed", five_seeds(yields), expected))
}

test "a code may have two ranges" with scenarios {
  yields = """
    37.1 41.0 39.2 32.4 42.9 42.4 45.2 39.1 46.7 50.6
    38.0 43.0 42.1 36.5 45.0 39.3 41.8 36.8 41.1 47.8
    38.9 43.5 42.2 36.6 46.1 38.8 41.8 35.2 43.7 48.9
    37.0 39.1 39.6 32.7 41.0 40.5 41.3 39.2 43.7 50.4
    """
  expected = """
    Response  yield
    Block     block (4 levels: 1, 2, 3, 4)
    Factor    water (2 levels: dry, wet)
    Factor    seed (5 levels: A, B, C, D, E)
    Plots     8 whole plots (block, water)
    Runs      40 with a result

    Analysis of variance
    Source      DF    Seq SS   Share    Adj SS   Adj MS       F        p
    block        3    9.1450    1.3%    9.1450   3.0483    0.12   0.9402
    water        1   91.2040   12.7%   91.2040  91.2040    3.70   0.1503
    Plot error   3   74.0460   10.3%   74.0460  24.6820
    seed         4  342.8315   47.9%  342.8315  85.7079  102.91  <0.0001
    water:seed   4  178.8435   25.0%  178.8435  44.7109   53.68  <0.0001
    Error       24   19.9890    2.8%   19.9890   0.8329
    Total       39  716.0590  100.0%

    Adjusted means for water:seed
    water  seed  Runs   Mean    SE  Letters
    wet    E        4  49.43  1.18  ab
    wet    D        4  43.80  1.18  c-f
    dry    E        4  43.75  1.18  acgh
    wet    B        4  42.53  1.18  c-f
    dry    B        4  41.65  1.18  a-d g-j
    dry    C        4  40.78  1.18  bdij
    wet    A        4  40.25  1.18  gikl
    dry    A        4  37.75  1.18  ekm
    wet    C        4  37.58  1.18  hjmn
    dry    D        4  34.55  1.18  fln

    Means in a table that share a letter don't differ significantly (Tukey, alpha 0.05).
    A code such as a-d stands for every letter from a to d.
    """
  with_tool(() => expect_report("-w water -m water:seed", five_seeds(yields), expected))
}

test "varieties with two to four runs each get short codes" with scenarios {
  varieties = """
    56.74 55.16 52.49; 49.79 50.35; 47.13 47.28 45.81 47.12; 49.78 50.42; 40.08 42.53 40.63;
    49.72 49.57 48.94; 54.80 55.61; 49.38 50.58; 54.14 54.07 55.78 55.74; 47.09 47.00 47.71 46.25;
    50.99 50.92 50.20; 54.58 56.29 55.90 55.84; 54.12 56.71; 53.03 51.07 52.29 51.23;
    45.11 44.13 42.64 42.11; 43.06 41.87 43.60; 49.07 49.95 48.63 48.16; 53.24 49.58;
    46.28 43.15 44.02 44.96; 53.47 54.10 56.28 54.54; 45.66 47.73 43.93; 48.44 46.94;
    50.42 52.40 52.46; 41.99 40.32 41.00 38.94; 58.24 58.36 58.31; 46.67 47.83 48.94; 48.97 48.51;
    55.22 54.68 53.57 54.76; 43.34 43.48 44.01 45.08; 44.96 42.88 42.88; 59.27 56.74; 41.17 40.96;
    57.92 58.52 58.50 60.83; 52.88 54.67; 48.99 50.11 48.56; 58.14 56.75 57.72; 57.24 55.82 54.20;
    51.08 50.90; 50.29 51.71 50.97; 49.45 48.13 48.00 49.13; 53.96 52.77 54.03; 54.39 53.57 54.69;
    52.55 52.52 50.85; 50.09 49.79 50.03 50.49; 42.50 42.00 42.24; 49.36 48.96 48.29;
    54.04 51.85 55.27; 52.75 51.33 51.05; 44.67 42.17 45.61; 42.33 41.22 43.69; 52.04 50.42 50.85;
    61.78 61.05 61.32 59.19; 54.70 54.35 55.84 55.20; 47.13 45.93 47.36; 48.60 48.49 47.44;
    43.66 44.60; 45.50 44.49 45.43 45.90; 44.09 45.63; 48.45 47.62 47.10 49.15; 46.36 48.01 46.63;
    49.09 48.60 47.24; 47.05 48.70 47.68 46.95; 56.72 55.20; 54.92 54.26 54.23; 56.53 54.78;
    55.05 53.23; 49.12 47.55 49.26 49.40; 53.95 51.91 51.37; 44.98 45.61 46.60; 54.74 54.64;
    53.81 52.57; 59.31 59.87 57.68; 49.99 51.05 52.17; 53.49 54.10 54.22; 54.43 53.85 52.42;
    53.71 52.99; 58.13 57.59; 43.36 42.95; 46.44 46.56 46.09 46.82; 51.24 52.44 49.93;
    58.93 60.17 59.29 58.62; 50.82 51.04 53.03 51.91; 52.22 51.01; 61.26 62.69; 47.03 47.88;
    49.11 47.36 48.92; 52.36 51.08 51.14; 49.95 50.77 50.46; 46.63 48.58 49.02; 47.22 46.16;
    48.08 47.40 46.79 48.48; 50.26 50.07; 47.24 45.39; 47.44 47.15 44.18; 53.38 53.62; 55.95 52.73;
    55.85 54.46 54.47 55.80; 47.81 48.44 47.40 50.28; 47.78 48.64; 50.96 52.23; 45.98 47.13 45.11;
    40.82 41.56 39.12; 50.21 51.03 51.32; 47.37 46.17 47.83; 38.43 40.10 40.79; 56.05 56.73 56.35;
    49.76 51.85 49.48 50.60; 56.84 55.63 54.38; 53.59 52.52 55.27 53.17; 43.99 46.12;
    46.18 43.86 43.27; 36.50 38.06 38.72 37.25; 59.61 58.31 59.11 58.50; 50.17 47.72; 52.84 52.98;
    51.87 51.00; 51.90 53.09 50.27; 43.53 46.89 46.50; 54.57 56.15 54.68; 50.08 49.96 49.20;
    43.82 44.01 42.97 43.63; 54.14 54.21 55.63; 40.80 40.68 42.67; 53.76 53.07 56.16;
    55.42 55.53 54.75 54.50; 43.40 43.62 41.46 43.52; 51.08 51.46; 49.81 49.54 51.64 50.80;
    37.29 38.45 37.24; 59.35 57.15
    """
  var input = "variety,yield\n"
  for n, yields in varieties.split(';').list() {
    for amount in yields.words() { input.add("V{(n + 1).zero_pad(3)},{amount}\n") }
  }

  expected = """
    Response  yield
    Factor    variety (130 levels: V001, V002, V003, ..., V128, V129, V130)
    Runs      387 with a result

    Analysis of variance
    Source    DF     Seq SS   Share     Adj SS  Adj MS      F        p
    variety  129  10254.207   97.5%  10254.207  79.490  76.73  <0.0001
    Error    257    266.254    2.5%    266.254   1.036
    Total    386  10520.460  100.0%

    Adjusted means for variety
    variety  Runs    Mean     SE  Letters
    V084        2  61.975  0.720  a
    V052        4  60.835  0.509  a b
    V081        4  59.253  0.509  a b c
    V072        3  58.953  0.588  a-e
    V033        4  58.943  0.509  a-d
    V113        4  58.883  0.509  a-d
    V025        3  58.303  0.588  a-f
    V130        2  58.250  0.720  a-g
    V031        2  58.005  0.720  a-h
    V077        2  57.860  0.720  a-i
    V036        3  57.537  0.588  b-h
    V106        3  56.377  0.588  c-j
    V063        2  55.960  0.720  c-n
    V037        3  55.753  0.588  d-l
    V065        2  55.655  0.720  c-q
    V012        4  55.653  0.509  e-k
    V108        3  55.617  0.588  d-m
    V013        2  55.415  0.720  c-s
    V007        2  55.205  0.720  d-v
    V097        4  55.145  0.509  f-o
    V119        3  55.133  0.588  f-s
    V125        4  55.050  0.509  f-p
    V053        4  55.023  0.509  f-p
    V009        4  54.933  0.509  f-r
    V001        3  54.797  0.588  f-u
    V070        2  54.690  0.720  f-z
    V122        3  54.660  0.588  f-w
    V020        4  54.598  0.509  g-t
    V028        4  54.558  0.509  g-u
    V064        3  54.470  0.588  g-x
    V096        2  54.340  0.720  f-C
    V124        3  54.330  0.588  g-y
    V042        3  54.217  0.588  g-A
    V066        2  54.140  0.720  f-C
    V074        3  53.937  0.588  h-B
    V034        2  53.775  0.720  g-E
    V047        3  53.720  0.588  i-C
    V109        4  53.638  0.509  j-C
    V041        3  53.587  0.588  j-C
    V075        3  53.567  0.588  j-D
    V095        2  53.500  0.720  h-F
    V076        2  53.350  0.720  i-G
    V071        2  53.190  0.720  j-H
    V115        2  52.910  0.720  j-I
    V068        3  52.410  0.588  k-J
    V043        3  51.973  0.588  m-L
    V014        4  51.905  0.509  p-K
    V023        3  51.760  0.588  o-N
    V117        3  51.753  0.588  o-N
    V048        3  51.710  0.588  o-N
    V082        4  51.700  0.509  s-M
    V083        2  51.615  0.720  l-P
    V100        2  51.595  0.720  l-P
    V087        3  51.527  0.588  q-O
    V116        2  51.435  0.720  n-Q
    V018        2  51.410  0.720  n-Q
    V127        2  51.270  0.720  o-R
    V080        3  51.203  0.588  t-O
    V051        3  51.103  0.588  u-P
    V073        3  51.070  0.588  v-Q
    V038        2  50.990  0.720  r-T
    V039        3  50.990  0.588  w-Q
    V103        3  50.853  0.588  x-Q S
    V011        3  50.703  0.588  y-T
    V128        4  50.448  0.509  C-T
    V107        4  50.423  0.509  C-T
    V088        3  50.393  0.588  B-U
    V092        2  50.165  0.720  z-V
    V004        2  50.100  0.720  A-V
    V044        4  50.100  0.509  D-U
    V002        2  50.070  0.720  A-V
    V008        2  49.980  0.720  B-V
    V120        3  49.747  0.588  E-V
    V006        3  49.410  0.588  F-W
    V035        3  49.220  0.588  G-X
    V017        4  48.953  0.509  J-Y
    V114        2  48.945  0.720  F-a1
    V046        3  48.870  0.588  I-Z
    V067        4  48.833  0.509  K-Y
    V027        2  48.740  0.720  H-a1
    V040        4  48.678  0.509  L-Z
    V098        4  48.483  0.509  M-a1
    V086        3  48.463  0.588  K-a1
    V061        3  48.310  0.588  L-a1
    V099        2  48.210  0.720  K-d1
    V055        3  48.177  0.588  N-b1
    V059        4  48.080  0.509  O-b1
    V089        3  48.077  0.588  N-c1
    V026        3  47.813  0.588  O-d1
    V022        2  47.690  0.720  N-e1
    V091        4  47.688  0.509  P-c1
    V062        4  47.595  0.509  Q-d1
    V085        2  47.455  0.720  O-f1
    V104        3  47.123  0.588  R T-e1
    V010        4  47.013  0.509  U-e1
    V060        3  47.000  0.588  T-f1
    V003        4  46.835  0.509  V-e1
    V054        3  46.807  0.588  U-g1
    V090        2  46.690  0.720  S-h1
    V079        4  46.478  0.509  V-g1
    V093        2  46.315  0.720  U-j1
    V094        3  46.257  0.588  V-h1
    V101        3  46.073  0.588  V-i1
    V021        3  45.773  0.588  W-j1
    V069        3  45.730  0.588  W-j1
    V118        3  45.640  0.588  X-j1
    V057        4  45.330  0.509  a1-j1
    V110        2  45.055  0.720  Y-l1
    V058        2  44.860  0.720  Z-l1
    V019        4  44.603  0.509  c1-k1
    V111        3  44.437  0.588  c1-l1
    V049        3  44.150  0.588  d1-m1
    V056        2  44.130  0.720  b1-n1
    V029        4  43.978  0.509  e1-m1
    V121        4  43.608  0.509  f1-n1
    V030        3  43.573  0.588  e1-n1
    V015        4  43.498  0.509  g1-n1
    V078        2  43.155  0.720  e1-o1
    V126        4  43.000  0.509  h1-o1
    V016        3  42.843  0.588  h1-o1
    V050        3  42.413  0.588  i1-o1
    V045        3  42.247  0.588  j1-o1
    V123        3  41.383  0.588  k1-p1
    V005        3  41.080  0.588  l1-q1
    V032        2  41.065  0.720  k1-q1
    V024        4  40.563  0.509  n1-q1
    V102        3  40.500  0.588  m1-q1
    V105        3  39.773  0.588  o1 p1 q1
    V129        3  37.660  0.588  p1 q1
    V112        4  37.633  0.509  q1

    Means in a table that share a letter don't differ significantly (Tukey, alpha 0.05).
    A code such as a-d stands for every letter from a to d.
    """
  with_tool(() => expect_report("", input, expected))
}
