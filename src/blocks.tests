// Blocks within replicates, and crossed columns of blocks.
import random

test "of nested blocks only the inner ones are kept, and of crossed blocks both" {
  nested = "rep,block,a,y\n1,1,p,1\n1,1,q,2\n1,2,p,4\n1,2,q,3\n2,3,p,5\n2,3,q,9\n"
  expect factor_names(nested) == ["block", "a"]
  expect read(nested).unused == [("rep", :outer_block)]
  shared_labels = nested.replace("2,3,", "2,1,")
  expect factor_names(shared_labels) == ["block", "a"]
  expect factor_names(shared_labels.replace("rep", "day"), Roles { blocks: ["day"] })
    == ["day", "block", "a"]
  expect factor_names(nested.replace("1,2,", "1,1,")) == ["rep", "a"]
}

test "two runs are in one block exactly when their replicate and their label agree" (
  drawn: List<Plot>,
) {
  // Whatever a replicate and a label are joined by, two different pairs of these read alike.
  joint = each("-", "", " ", ",", "\"", "\\", "\u{0}", "é")
  cells = ["1", "1{joint}1", "1{joint}1{joint}1", "NA"].map(cell => cell.replace("\"", "\"\""))
  plots = drawn.first_items(20) + nested_plots
  var text = "rep,block,a,y\n"
  for n, plot in plots {
    result = if plot.is_lost { "" } else { "{n}" }
    text.add("\"{cells[plot.replicate % 4]}\",\"{cells[plot.label % 4]}\",{n % 2},{result}\n")
  }

  found = read(text)
  expect found.factors.map(factor => factor.name) == ["block", "a"]
  pairs = plots.filter(plot => not plot.is_lost).map(plot => (plot.replicate % 4, plot.label % 4))
  expect found.factors[0].levels.size == Set.of(pairs).size
  for i, run in found.runs {
    for j, other in found.runs {
      expect (run.levels[0] == other.levels[0]) == (pairs[i] == pairs[j])
    }
  }
}

test "blocks within replicates are read as if they were relabelled by hand" (
  drawn: List<Plot>,
  seed: u16,
) {
  (replicate, block) = each(("rep", "block"), ("Replicate", "BLOCKS"))
  roles = Roles { blocks: if seed % 2 == 0 { ["day"] } else { [block, "day", replicate] } }
  var rng = random.new(u64(seed)), order = [0, 1, 2, 3, 4, 5]
  rng.shuffle(edit order)

  header: List<Text> = [replicate, block, "day", "plot", "a", "site"]
  var written = "{order.map(k => header[k]).join(",")},y\n", by_hand = copy written
  for n, plot in drawn.first_items(30) + nested_plots {
    (outer, label) = (9 + Int(plot.replicate % 3), 9 + Int(plot.label % 3))

    // A third column of blocks goes with the replicates, the labels, the blocks or none of them.
    day = [outer, label, 3 * outer + label, rng.below(3)][seed / 2 % 4]
    var cells = [outer, label, day, n, n % 2, 0].map(cell => "{cell}")
    result = if plot.is_lost { "NA" } else { "{n}" }
    written.add("{order.map(k => cells[k]).join(",")},{result}\n")
    cells[1] = "{outer}-{label}"
    by_hand.add("{order.map(k => cells[k]).join(",")},{result}\n")
  }

  expect outcome(written, roles) == outcome(by_hand, roles)
  expect read(written, roles).unused.has((replicate, :outer_block))
}

const field_book = "rep,block,a,y\n1,1,p,1\n1,1,q,2\n1,2,p,4\n2,1,q,3\n2,2,p,5\n"

// Such as "rep 1 2, block 1 2".
fn blocks_of(text: Str, roles: Roles = Roles {}) -> Text {
  blocks = read(text, roles).factors.filter(factor => factor.is_block)
  blocks.map(factor => "{factor.name} {factor.levels.sorted().join(" ")}").join(", ")
}

test "labels are taken as written unless both columns are blocks" {
  expect blocks_of(field_book) == "block 1-1 1-2 2-1 2-2"
  (one, other) = each(("rep", "block"), ("block", "rep"))
  roles = each(Roles { ignored: [one] }, Roles { factors: [one] }, Roles { response: one })
  expect blocks_of(field_book, roles) == "{other} 1 2"
}

test "only runs with a result decide whether blocks are within replicates" {
  expect blocks_of(field_book.replace("q,2", "q,NA")) == "rep 1 2, block 1 2"
  expect blocks_of(field_book.replace("p,4", "p,NA").replace("q,3", "q,NA")) == "rep 1 2"
}

test "labels are taken as written if one column only groups the other's blocks" {
  rows = "1,1,p,1\n1,1,q,2\n1,2,p,4\n2,3,q,3\n"
  expect blocks_of("rep,block,a,y\n{rows}") == "block 1 2 3"
  expect blocks_of("block,rep,a,y\n{rows}") == "rep 1 2 3"
  expect blocks_of(field_book.replace("\n2,", "\n1,")) == "block 1 2"
}

test "a blank replicate or label is refused, unless the run was lost" {
  (cells, name) = each((",1", "rep"), ("1,", "block"), (",", "rep"))
  expect problem("{field_book}{cells},q,6\n")
    == "line 7: {name} is blank. Fill it in, or use --ignore"
  expect blocks_of("{field_book}{cells},q,NA\n") == blocks_of(field_book)
}

test "of several columns of replicates or of blocks, the leftmost is meant" {
  text = "replicate,blocks,rep,block,a,y\n"
    + "1,1,A,u,p,1\n1,1,B,v,q,2\n1,2,A,u,p,4\n2,1,A,v,q,3\n2,2,B,u,p,5\n1,2,B,u,q,6\n"
  expect blocks_of(text) == "blocks 1-1 1-2 2-1 2-2, rep A B, block u v"
  expect blocks_of(text, Roles { ignored: ["blocks"] }) == "rep A B, block 1-u 1-v 2-u 2-v"
  expect blocks_of(text.replace("\n2,", "\n1,")) == "blocks 1 2, rep A B, block u v"
}

test "two blocks whose names read alike are still two" {
  expect blocks_of("rep,block,a,y\n1,1,p,1\n1,1,q,2\n1,1-1,p,4\n1-1,1,q,3\n")
    == "block 1-1 1-1-1 1-1-1"
}
