import random
import ./report
import ./sheet { BadTable }

pub fn problem(text: Str, roles: Roles = Roles {}) -> Text {
  _ = read(text, roles) catch e { return e.message }
  "accepted"
}

pub fn factor_names(text: Str, roles: Roles = Roles {}) -> List<Text> {
  read(text, roles).factors.map(factor => factor.name)
}

pub const trial = "id,dose,Block,site,y\n1,10,I,x,1.5\n2,5,I,x,NA\n3,10,II,x,3\n4,5,II,x,-4e1\n"

test "the layout is worked out from the table" {
  expect read(trial) == Experiment {
    response: "y",
    factors: [
      Factor { name: "Block", levels: ["I", "II"], is_block: true },
      Factor { name: "dose", levels: ["5", "10"], is_block: false },
    ],
    runs: [
      Run { levels: [0, 1], response: 1.5 },
      Run { levels: [1, 1], response: 3.0 },
      Run { levels: [1, 0], response: -40.0 },
    ],
    lost_lines: [3],
    unused: [("id", :label), ("site", :constant)],
  }
}

test "a block that was lost whole is forgotten, but a level isn't" {
  found = read("block,a,y\n1,p,1\n1,q,2\n1,r,\n2,p,\n2,q,\n2,r,\n3,p,4\n3,q,6\n3,r,\n")
  expect found.factors[0].levels == ["1", "3"]
  expect found.factors[1].levels == ["p", "q", "r"]
}

test "a column of blocks is a label only if lost runs don't repeat its values either" {
  expect read("block,a,y\n1,p,1\n2,p,2\n3,q,3\n,q,\n,q,\n").unused == [("block", :label)]
  expect factor_names("block,a,y\n1,p,1\n2,p,2\n3,q,3\n2,q,\n") == ["block", "a"]
}

test "of nested blocks only the inner ones are kept, and of crossed blocks both" {
  nested = "rep,block,a,y\n1,1,p,1\n1,1,q,2\n1,2,p,4\n1,2,q,3\n2,3,p,5\n2,3,q,9\n"
  expect factor_names(nested) == ["block", "a"]
  expect read(nested).unused == [("rep", :outer_block)]
  shared_labels = nested.replace("2,3,", "2,1,")
  expect factor_names(shared_labels) == ["block", "a"]
  expect factor_names(shared_labels.replace("rep", "day"), Roles { blocks: ["day"] })
    == ["day", "block", "a"]
  expect factor_names(nested.replace("1,2,", "1,1,")) == ["rep", "a"]
}

test "a bad table is refused" {
  expect problem("") == "the table needs a header, and then a row for each run"
  expect problem("a,y\n") == "the table needs a header, and then a row for each run"
  expect problem("a,y\np,1\np,x\n") == "line 3: the response, y, is \"x\", which isn't a number"
  expect problem("a,y\np,inf\n") == "line 2: the response, y, is \"inf\", which isn't a number"
  expect problem("a,y\np,2e100\n").starts_with("line 2: 2e100 is out of range")
  expect problem("a,y\np,-1e-101\n").starts_with("line 2: -1e-101 is out of range")
  expect problem("a,y\np,1\n,2\np,3\n") == "line 3: a is blank. Fill it in, or use --ignore"
  expect problem("a,y\np,\nq,\n") == "no run has a result for the response, y"
  expect problem("a,y\np,1\nq,2\n").starts_with("no column is a factor")
  expect problem("a,y\np,1\nq,2,3\n").starts_with("line 3: ")
  expect problem("a, a,y\np,p,1\n").starts_with("line 1: ")
  expect read([0xff]) fails BadTable { message: "the table isn't UTF-8 text" }
}

test "a second measurement doesn't become a factor when two runs are lost" {
  expect factor_names("a,height,y\np,11,1\np,12,2\np,NA,NA\nq,13,4\nq,15,6\nq,NA,NA\n") == ["a"]
}

test "marking runs as lost is the same as leaving their rows out" (pattern: u8) {
  mark = each("", "NA", "n/a", "NaN", ".", "*", "-")
  var marked = "plot,block,a,height,y\n", left_out = copy marked
  for n in 0..12 {
    // The first two blocks stay whole, so that the layout shows. One level is a mark as well.
    (block, level) = (n / 2, if n % 2 == 0 { "+" } else { "-" })
    if n >= 4 and (pattern >> (n - 4)) & 1 == 1 {
      marked.add("{mark},{block},{level},{mark},{mark}\n")
    } else {
      row = "{n},{block},{level},{n}.5,{n * n % 7}\n"
      marked.add(row)
      left_out.add(row)
    }
  }

  expect Experiment { ..read(marked), lost_lines: [] } == read(left_out)
}

test "a level that looks like a mark is repeated by its lost runs" {
  expect factor_names("a,y\n-,1\n-,-\n+,2\n") == ["a"]
}

data Plot { replicate: u8, label: u8, is_lost: Bool }

// With these among them, neither column only groups the other, and a block has two results.
const nested_plots: List<Plot> = [(0, 0), (0, 0), (0, 1), (1, 0)].map(((replicate, label)) => Plot {
  replicate: u8(replicate),
  label: u8(label),
  is_lost: false,
})

test "two runs are in one block exactly when their replicate and their label agree" (
  drawn: List<Plot>,
) {
  // Whatever a replicate and a label are joined by, two different pairs of these read alike.
  joint = each("-", "", " ", ",", "\"", "\\", "\u{0}", "é")
  cells = ["1", "1{joint}1", "1{joint}1{joint}1", "NA"].map(cell => cell.replace("\"", "\"\""))
  plots = drawn.first_items(20) + nested_plots
  var text = "rep,block,a,y\n"
  for n, plot in plots {
    result = if plot.is_lost { "" } else { "{n}" }
    text.add("\"{cells[plot.replicate % 4]}\",\"{cells[plot.label % 4]}\",{n % 2},{result}\n")
  }

  found = read(text)
  expect found.factors.map(factor => factor.name) == ["block", "a"]
  pairs = plots.filter(plot => not plot.is_lost).map(plot => (plot.replicate % 4, plot.label % 4))
  expect found.factors[0].levels.size == Set.of(pairs).size
  for i, run in found.runs {
    for j, other in found.runs {
      expect (run.levels[0] == other.levels[0]) == (pairs[i] == pairs[j])
    }
  }
}

// The layout as it's printed, and each run's levels and result. Or else the refusal.
pub fn outcome(text: Str, roles: Roles = Roles {}) -> Text {
  found = read(text, roles) catch e { return e.message }
  var lines = report.layout(found)
  for run in found.runs {
    for k, factor in found.factors { lines.add("{factor.levels[run.levels[k]]},") }
    lines.add("{run.response}\n")
  }

  lines
}

test "blocks within replicates are read as if they were relabelled by hand" (
  drawn: List<Plot>,
  seed: u16,
) {
  (replicate, block) = each(("rep", "block"), ("Replicate", "BLOCKS"))
  roles = Roles { blocks: if seed % 2 == 0 { ["day"] } else { [block, "day", replicate] } }
  var rng = random.new(u64(seed)), order = [0, 1, 2, 3, 4, 5]
  rng.shuffle(edit order)

  header: List<Text> = [replicate, block, "day", "plot", "a", "site"]
  var written = "{order.map(k => header[k]).join(",")},y\n", by_hand = copy written
  for n, plot in drawn.first_items(30) + nested_plots {
    (outer, label) = (9 + Int(plot.replicate % 3), 9 + Int(plot.label % 3))

    // A third column of blocks goes with the replicates, the labels, the blocks or none of them.
    day = [outer, label, 3 * outer + label, rng.below(3)][seed / 2 % 4]
    var cells = [outer, label, day, n, n % 2, 0].map(cell => "{cell}")
    result = if plot.is_lost { "NA" } else { "{n}" }
    written.add("{order.map(k => cells[k]).join(",")},{result}\n")
    cells[1] = "{outer}-{label}"
    by_hand.add("{order.map(k => cells[k]).join(",")},{result}\n")
  }

  expect outcome(written, roles) == outcome(by_hand, roles)
  expect read(written, roles).unused.has((replicate, :outer_block))
}

const field_book = "rep,block,a,y\n1,1,p,1\n1,1,q,2\n1,2,p,4\n2,1,q,3\n2,2,p,5\n"

// Such as "rep 1 2, block 1 2".
fn blocks_of(text: Str, roles: Roles = Roles {}) -> Text {
  blocks = read(text, roles).factors.filter(factor => factor.is_block)
  blocks.map(factor => "{factor.name} {factor.levels.sorted().join(" ")}").join(", ")
}

test "labels are taken as written unless both columns are blocks" {
  expect blocks_of(field_book) == "block 1-1 1-2 2-1 2-2"
  (one, other) = each(("rep", "block"), ("block", "rep"))
  roles = each(Roles { ignored: [one] }, Roles { factors: [one] }, Roles { response: one })
  expect blocks_of(field_book, roles) == "{other} 1 2"
}

test "only runs with a result decide whether blocks are within replicates" {
  expect blocks_of(field_book.replace("q,2", "q,NA")) == "rep 1 2, block 1 2"
  expect blocks_of(field_book.replace("p,4", "p,NA").replace("q,3", "q,NA")) == "rep 1 2"
}

test "labels are taken as written if one column only groups the other's blocks" {
  rows = "1,1,p,1\n1,1,q,2\n1,2,p,4\n2,3,q,3\n"
  expect blocks_of("rep,block,a,y\n{rows}") == "block 1 2 3"
  expect blocks_of("block,rep,a,y\n{rows}") == "rep 1 2 3"
  expect blocks_of(field_book.replace("\n2,", "\n1,")) == "block 1 2"
}

test "a blank replicate or label is refused, unless the run was lost" {
  (cells, name) = each((",1", "rep"), ("1,", "block"), (",", "rep"))
  expect problem("{field_book}{cells},q,6\n")
    == "line 7: {name} is blank. Fill it in, or use --ignore"
  expect blocks_of("{field_book}{cells},q,NA\n") == blocks_of(field_book)
}

test "of several columns of replicates or of blocks, the leftmost is meant" {
  text = "replicate,blocks,rep,block,a,y\n"
    + "1,1,A,u,p,1\n1,1,B,v,q,2\n1,2,A,u,p,4\n2,1,A,v,q,3\n2,2,B,u,p,5\n1,2,B,u,q,6\n"
  expect blocks_of(text) == "blocks 1-1 1-2 2-1 2-2, rep A B, block u v"
  expect blocks_of(text, Roles { ignored: ["blocks"] }) == "rep A B, block 1-u 1-v 2-u 2-v"
  expect blocks_of(text.replace("\n2,", "\n1,")) == "blocks 1 2, rep A B, block u v"
}

test "two blocks whose names read alike are still two" {
  expect blocks_of("rep,block,a,y\n1,1,p,1\n1,1,q,2\n1,1-1,p,4\n1-1,1,q,3\n")
    == "block 1-1 1-1-1 1-1-1"
}
