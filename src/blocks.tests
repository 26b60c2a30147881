// Blocks within replicates. Crossed columns of blocks are tested in crossed_blocks.tests.
import random
import server/scenarios { run_command }
import ./command { expect_report, refusal_of, with_tool }
import ./samples { as_table }

test "of nested blocks only the inner ones are kept, and of crossed blocks both" {
  nested = "rep,block,a,y\n1,1,p,1\n1,1,q,2\n1,2,p,4\n1,2,q,3\n2,3,p,5\n2,3,q,9\n"
  expect factor_names(nested) == ["block", "a"]
  expect read(nested).unused == [("rep", :outer_block)]
  shared_labels = nested.replace("2,3,", "2,1,")
  expect factor_names(shared_labels) == ["block", "a"]
  expect factor_names(shared_labels.replace("rep", "day"), Roles { blocks: ["day"] })
    == ["day", "block", "a"]
  expect factor_names(nested.replace("1,2,", "1,1,")) == ["rep", "a"]
}

test "two runs are in one block exactly when their replicate and their label agree" (
  drawn: List<Plot>,
) {
  // Whatever a replicate and a label are joined by, two different pairs of these read alike.
  joint = each("-", "", " ", ",", "\"", "\\", "\u{0}", "é")
  cells = ["1", "1{joint}1", "1{joint}1{joint}1", "NA"].map(cell => cell.replace("\"", "\"\""))
  plots = drawn.first_items(20) + nested_plots
  var text = "rep,block,a,y\n"
  for n, plot in plots {
    result = if plot.is_lost { "" } else { "{n}" }
    text.add("\"{cells[plot.replicate % 4]}\",\"{cells[plot.label % 4]}\",{n % 2},{result}\n")
  }

  found = read(text)
  expect found.factors.map(factor => factor.name) == ["block", "a"]
  pairs = plots.filter(plot => not plot.is_lost).map(plot => (plot.replicate % 4, plot.label % 4))
  expect found.factors[0].levels.size == Set.of(pairs).size
  for i, run in found.runs {
    for j, other in found.runs {
      expect (run.levels[0] == other.levels[0]) == (pairs[i] == pairs[j])
    }
  }
}

test "blocks within replicates are read as if they were relabelled by hand" (
  drawn: List<Plot>,
  seed: u16,
) {
  (replicate, block) = each(("rep", "block"), ("Replicate", "BLOCKS"))
  roles = Roles { blocks: if seed % 2 == 0 { ["day"] } else { [block, "day", replicate] } }
  var rng = random.new(u64(seed)), order = [0, 1, 2, 3, 4, 5]
  rng.shuffle(edit order)

  header: List<Text> = [replicate, block, "day", "plot", "a", "site"]
  var written = "{order.map(k => header[k]).join(",")},y\n", by_hand = copy written
  for n, plot in drawn.first_items(30) + nested_plots {
    (outer, label) = (9 + Int(plot.replicate % 3), 9 + Int(plot.label % 3))

    // A third column of blocks goes with the replicates, the labels, the blocks or none of them.
    day = [outer, label, 3 * outer + label, rng.below(3)][seed / 2 % 4]
    var cells = [outer, label, day, n, n % 2, 0].map(cell => "{cell}")
    result = if plot.is_lost { "NA" } else { "{n}" }
    written.add("{order.map(k => cells[k]).join(",")},{result}\n")
    cells[1] = "{outer}-{label}"
    by_hand.add("{order.map(k => cells[k]).join(",")},{result}\n")
  }

  expect outcome(written, roles) == outcome(by_hand, roles)
  expect read(written, roles).unused.has((replicate, :outer_block))
}

const field_book = "rep,block,a,y\n1,1,p,1\n1,1,q,2\n1,2,p,4\n2,1,q,3\n2,2,p,5\n"

// Such as "rep 1 2, block 1 2".
fn blocks_of(text: Str, roles: Roles = Roles {}) -> Text {
  blocks = read(text, roles).factors.filter(factor => factor.is_block)
  blocks.map(factor => "{factor.name} {factor.levels.sorted().join(" ")}").join(", ")
}

test "labels are taken as written unless both columns are blocks" {
  expect blocks_of(field_book) == "block 1-1 1-2 2-1 2-2"
  (one, other) = each(("rep", "block"), ("block", "rep"))
  roles = each(Roles { ignored: [one] }, Roles { factors: [one] }, Roles { response: one })
  expect blocks_of(field_book, roles) == "{other} 1 2"
}

test "only runs with a result decide whether blocks are within replicates" {
  expect blocks_of(field_book.replace("q,2", "q,NA")) == "rep 1 2, block 1 2"
  expect blocks_of(field_book.replace("p,4", "p,NA").replace("q,3", "q,NA")) == "rep 1 2"
}

test "labels are taken as written if one column only groups the other's blocks" {
  rows = "1,1,p,1\n1,1,q,2\n1,2,p,4\n2,3,q,3\n"
  expect blocks_of("rep,block,a,y\n{rows}") == "block 1 2 3"
  expect blocks_of("block,rep,a,y\n{rows}") == "rep 1 2 3"
  expect blocks_of(field_book.replace("\n2,", "\n1,")) == "block 1 2"
}

test "a blank replicate or label is refused, unless the run was lost" {
  (cells, name) = each((",1", "rep"), ("1,", "block"), (",", "rep"))
  expect problem("{field_book}{cells},q,6\n")
    == "line 7: {name} is blank. Fill it in, or use --ignore"
  expect blocks_of("{field_book}{cells},q,NA\n") == blocks_of(field_book)
}

test "of several columns of replicates or of blocks, the leftmost is meant" {
  text = "replicate,blocks,rep,block,a,y\n"
    + "1,1,A,u,p,1\n1,1,B,v,q,2\n1,2,A,u,p,4\n2,1,A,v,q,3\n2,2,B,u,p,5\n1,2,B,u,q,6\n"
  expect blocks_of(text) == "blocks 1-1 1-2 2-1 2-2, rep A B, block u v"
  expect blocks_of(text, Roles { ignored: ["blocks"] }) == "rep A B, block 1-u 1-v 2-u 2-v"
  expect blocks_of(text.replace("\n2,", "\n1,")) == "blocks 1 2, rep A B, block u v"
}

test "two blocks whose names read alike are still two" {
  expect blocks_of("rep,block,a,y\n1,1,p,1\n1,1,q,2\n1,1-1,p,4\n1-1,1,q,3\n")
    == "block 1-1 1-1-1 1-1-1"
}

test "a lattice whose blocks are numbered from 1 in each replicate has nine blocks" with scenarios {
  rows = """
    rep,block,variety,yield
    1,1,A,44.3  1,1,B,46.6  1,1,C,40.7
    1,2,D,38.7  1,2,E,34.9  1,2,F,34.0
    1,3,G,38.0  1,3,H,34.2  1,3,I,33.7
    2,1,A,39.1  2,1,D,40.4  2,1,G,44.3
    2,2,B,45.5  2,2,E,39.3  2,2,H,41.0
    2,3,C,28.6  2,3,F,29.0  2,3,I,30.4
    3,1,A,42.5  3,1,E,44.4  3,1,I,44.6
    3,2,B,43.0  3,2,F,38.5  3,2,G,45.5
    3,3,C,35.7  3,3,D,41.5  3,3,H,38.6
    """
  expected = """
    Response  yield
    Block     block (9 levels: 1-1, 1-2, 1-3, 2-1, 2-2, 2-3, 3-1, 3-2, 3-3)
    Factor    variety (9 levels: A, B, C, D, E, F, G, H, I)
    Not used  rep (it only groups other blocks)
    Runs      27 with a result

    Analysis of variance
    Source   DF    Seq SS   Share    Adj SS   Adj MS      F        p
    block     8  566.4407   82.2%  346.3219  43.2902  45.96  <0.0001
    variety   8  113.4085   16.5%  113.4085  14.1761  15.05   0.0001
    Error    10    9.4181    1.4%    9.4181   0.9418
    Total    26  689.2674  100.0%

    Adjusted means for variety
    variety  Runs    Mean     SE  Letters
    G           3  43.650  0.647  a
    B           3  41.961  0.647  ab
    D           3  40.911  0.647  abc
    H           3  38.750  0.647  bcd
    I           3  38.594  0.647  bcd
    A           3  38.233  0.647  cd
    E           3  37.683  0.647  cd
    F           3  36.750  0.647  d
    C           3  35.800  0.647  d

    Means in a table that share a letter don't differ significantly (Tukey, alpha 0.05).
    """
  with_tool(() => expect_report("", as_table(rows), expected))
}

test "blocks are within replicates in either order, and when options name them" with scenarios {
  rows = """
    Block,Replicate,feed,gain
    1,I,hay,10.2  1,I,oats,13.1  2,I,rye,19.4  2,I,soy,22.0
    1,II,hay,16.3  1,II,rye,20.9  2,II,oats,11.8  2,II,soy,17.1
    1,III,hay,12.4  1,III,soy,NA  2,III,oats,14.6  2,III,rye,17.0
    """
  expected = """
    Response  gain
    Block     Block (6 levels: I-1, I-2, II-1, II-2, III-1, III-2)
    Factor    feed (4 levels: hay, oats, rye, soy)
    Not used  Replicate (it only groups other blocks)
    Runs      11 with a result
    Lost      1 (line 11)

    Analysis of variance
    Source  DF     Seq SS   Share    Adj SS    Adj MS       F       p
    Block    5  113.25909   76.3%  42.62333   8.52467  126.29  0.0079
    feed     3   34.95500   23.6%  34.95500  11.65167  172.62  0.0058
    Error    2    0.13500    0.1%   0.13500   0.06750
    Total   10  148.34909  100.0%

    Adjusted means for feed
    feed  Runs    Mean     SE  Letters
    soy      2  20.142  0.247  a
    rye      3  17.342  0.181  b
    oats     3  15.042  0.181  c
    hay      3  12.442  0.196  d

    Means in a table that share a letter don't differ significantly (Tukey, alpha 0.05).
    """
  with_tool(() => expect_report("--block Replicate --block Block", as_table(rows), expected))
}

test "an interaction may be confounded with blocks within replicates" with scenarios {
  rows = """
    rep,block,N,P,yield
    1,1,0,0,20  1,1,1,1,29  1,2,0,1,31  1,2,1,0,34
    2,1,0,1,25  2,1,1,0,27  2,2,0,0,15  2,2,1,1,23
    """
  with_tool(() => {
    expect refusal_of("", as_table(rows))
      == "N:P is confounded: these runs can't tell its effect from those of the blocks and other "
        + "terms. To leave it out, use --drop N:P"
  })
}

test "blocks that have labels of their own keep them" with scenarios {
  rows = """
    rep,block,feed,gain
    I,1,hay,10.2  I,1,oats,13.1  I,2,rye,19.4  I,2,soy,22.0
    II,3,hay,16.3  II,3,rye,20.9  II,4,oats,11.8  II,4,soy,17.1
    III,5,hay,12.4  III,5,soy,20.1  III,6,oats,14.6  III,6,rye,17.0
    """
  expected = """
    Response  gain
    Block     block (6 levels: 1, 2, 3, 4, 5, 6)
    Factor    feed (4 levels: hay, oats, rye, soy)
    Not used  rep (it only groups other blocks)
    Runs      12 with a result

    Analysis of variance
    Source  DF     Seq SS   Share    Adj SS    Adj MS       F       p
    block    5   99.85417   60.7%  42.82500   8.56500  190.33  0.0006
    feed     3   64.60000   39.2%  64.60000  21.53333  478.52  0.0002
    Error    3    0.13500    0.1%   0.13500   0.04500
    Total   11  164.58917  100.0%

    Adjusted means for feed
    feed  Runs    Mean     SE  Letters
    soy      3  20.142  0.144  a
    rye      3  17.342  0.144  b
    oats     3  15.042  0.144  c
    hay      3  12.442  0.144  d

    Means in a table that share a letter don't differ significantly (Tukey, alpha 0.05).
    """
  with_tool(() => expect_report("", as_table(rows), expected))
}

// Checks a lattice's report against the one it has when one replicate's labels 0 and 1 are swapped.
// Varieties are so far apart that the report has more digits than the fit, and any rounding shows.
fn check_swap(seed: u16) {
  var rng = random.new(u64(seed))
  var written = "rep,block,day,variety,y\n", swapped = copy written
  chosen = rng.below(3)
  for n in 0..27 {
    (replicate, variety) = (n / 9, n % 9)
    label = (variety + replicate * (variety / 3)) % 3
    other = if replicate == chosen { [1, 0, 2][label] } else { label }
    result = if n == seed % 32 { "NA" } else { "{variety}00000{rng.below(10)}.{rng.below(10)}" }
    rest = "{if seed % 2 == 0 { 0 } else { rng.below(2) }},{variety},{result}\n"
    written.add("{replicate},{label},{rest}")
    swapped.add("{replicate},{other},{rest}")
  }

  var lines = written.lines()
  rng.shuffle(edit lines[1..])
  expected = run_command("--pairs -b day", input: written)
  expect expected.stdout.contains("Tukey comparisons")
  expect run_command("--pairs -b day", input: swapped) == expected
  expect run_command("--pairs -b day", input: lines.join("\n")).stdout.cut_text("\n\n").1
    == expected.stdout.cut_text("\n\n").1
}

test "swapping two labels in a replicate changes no digit, and nor does the order of the rows" (
  seed: u16,
) with scenarios {
  with_tool(() => check_swap(seed))
}

test "swapping the labels of two blocks that differ only in their units changes no digit" (seed: u8)
    with scenarios {
  var rng = random.new(u64(seed))
  var written = "rep,block,pen,a,y\n", swapped = copy written
  results = List.filled_by(6, n => "{n % 2}00000000{rng.below(10)}.{n}")
  for n in 0..24 {
    rest = "{if n % 6 < 2 { 0 } else { rng.below(3) }},{n % 2},{results[n % 6]}\n"
    written.add("{n / 12},{n / 6 % 2},{rest}")
    swapped.add("{n / 12},{if n < 12 { 1 - n / 6 } else { n / 6 % 2 }},{rest}")
  }

  with_tool(() => {
    expected = run_command("-u pen", input: written)
    expect expected.exit_code == 0 and run_command("-u pen", input: swapped) == expected
  })
}
