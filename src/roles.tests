// Which column is the response, and what the options make of the others.
import random
import ./experiment { Factor, factor_names, outcome, problem, read, trial }
import ./sheet { BadTable }

test "options override what would be worked out" {
  expect factor_names(trial, Roles { ignored: ["Block"] }) == ["dose"]
  expect factor_names(trial, Roles { factors: ["id"] }) == ["Block", "id"]
  expect factor_names(trial, Roles { factors: ["Block"], blocks: ["dose"] }) == ["dose", "Block"]
  expect read(trial, Roles { response: "id", ignored: ["y"] }).response == "id"
  expect read("y,a\n1,p\n2,p\n3,q\n", Roles { factors: ["a"] }).response == "y"
}

test "each name for a block is understood" {
  name = each("block", "BLOCKS", "Rep", "replicate")
  expect read("a,{name},y\np,1,1\nq,1,2\np,2,4\nq,2,3\n").factors[0]
    == Factor { name, levels: ["1", "2"], is_block: true }
}

test "options that don't fit the table are refused" {
  expect problem("a,y\np,1\n", Roles { blocks: ["b"] })
    == "there's no column \"b\": the table has a, y"
  expect problem(trial, Roles { response: "y", ignored: ["y"] }) == "the options name y twice"
  expect problem("a,y\np,1\n", Roles { factors: ["a", "y"] })
    == "no column is left to be the response"
}

test "a table with no header doesn't lose its first run" {
  expect problem("p,10\np,2\np,4\nq,3\nq,5\n").starts_with("the first row looks like a run")
}

test "a result is taken for the response's name only on request" (digits: i16, exponent: i8) {
  first = each("{digits}", "{digits}.5", "{digits}e{exponent / 2}")
  (text, roles) = each(
    ("r,{first}\np,2\np,4\nq,3\n", Roles {}),
    ("{first};p\n2;p\n4;p\n3;q\n", Roles { factors: ["p"] }),
  )
  expect read(text, roles) fails BadTable { .. }
  expect read(text, Roles { ..roles, response: first }).runs.size == 3
}

test "a last column of blocks isn't the response" {
  expect read("a,y,block\np,1.1,1\np,2,2\nq,3,1\nq,5,2\n").response == "y"
}

test "a column that has a role keeps it, wherever it stands" (seed: u8) {
  block = each("block", "Blocks", "REP", "replicate")
  var columns: List<List<Text>> = [
    [block, "1", "1", "2", "2"],
    ["day", "1", "2", "2", "1"],
    ["dose", "5", "9", "5", "9"],
    ["rain", "0", "0", "3", "4"],
    ["y", "1.5", "2", "3", "5"],
  ]
  roles = Roles { factors: ["dose"], blocks: ["day"], ignored: ["rain"] }
  var rng = random.new(u64(seed))
  rng.shuffle(edit columns)
  lines = List.filled_by(5, line => columns.map(column => column[line]).join(","))
  found = read(lines.join("\n"), roles)
  expect found.response == "y" and found.unused == [("rain", :ignored)]
  expect found.factors.size == 3
  expect found.factors.all(factor => factor.is_block == (factor.name != "dose"))
}

test "the response is the last column that no option gives a role" {
  var roles = Roles {}, response: Text = "y"
  for name in ["p", "q", "r"] {
    match each("none", "factor", "block", "ignore", "whole", "unit") {
      "factor" => roles.factors.push(name)
      "block" => roles.blocks.push(name)
      "ignore" => roles.ignored.push(name)
      "whole" => roles.whole.push(name)
      "unit" if roles.unit is none => roles.unit = name
      else => response = name
    }
  }

  var text = "a,y,p,q,r,block\n"
  for n in 0..32 {
    text.add("{n % 2},{n},{n / 2 % 2},{n / 4 % 2},{n / 8 % 2},{n / 16}\n")
  }

  expect outcome(text, roles) == outcome(text, Roles { ..roles, response })
}
