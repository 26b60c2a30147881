// Which columns are used, and what lost runs have to do with that.
import server/scenarios
import ./command { refusal_of, with_tool }

test "a block that was lost whole is forgotten, but a level isn't" {
  found = read("block,a,y\n1,p,1\n1,q,2\n1,r,\n2,p,\n2,q,\n2,r,\n3,p,4\n3,q,6\n3,r,\n")
  expect found.factors[0].levels == ["1", "3"]
  expect found.factors[1].levels == ["p", "q", "r"]
}

test "a column of blocks is a label only if lost runs don't repeat its values either" {
  expect read("block,a,y\n1,p,1\n2,p,2\n3,q,3\n,q,\n,q,\n").unused == [("block", :label)]
  expect factor_names("block,a,y\n1,p,1\n2,p,2\n3,q,3\n2,q,\n") == ["block", "a"]
}

test "a second measurement doesn't become a factor when two runs are lost" {
  expect factor_names("a,height,y\np,11,1\np,12,2\np,NA,NA\nq,13,4\nq,15,6\nq,NA,NA\n") == ["a"]
}

test "marking runs as lost is the same as leaving their rows out" (pattern: u8) {
  mark = each("", "NA", "n/a", "NaN", ".", "*", "-")
  var marked = "plot,block,a,height,y\n", left_out = copy marked
  for n in 0..12 {
    // The first two blocks stay whole, so that the layout shows. One level is a mark as well.
    (block, level) = (n / 2, if n % 2 == 0 { "+" } else { "-" })
    if n >= 4 and (pattern >> (n - 4)) & 1 == 1 {
      marked.add("{mark},{block},{level},{mark},{mark}\n")
    } else {
      row = "{n},{block},{level},{n}.5,{n * n % 7}\n"
      marked.add(row)
      left_out.add(row)
    }
  }

  expect Experiment { ..read(marked), lost_lines: [] } == read(left_out)
}

test "a level that looks like a mark is repeated by its lost runs" {
  expect factor_names("a,y\n-,1\n-,-\n+,2\n") == ["a"]
}

test "blocks that are each down to one run are refused, and not taken for labels" with scenarios {
  // To compare p with q here would be to compare blocks 1 and 3 with block 2.
  input = "block,a,y\n1,p,1\n1,q,\n2,p,\n2,q,90\n3,p,2\n3,q,\n"
  with_tool(() => {
    expect refusal_of("", input)
      == "the terms need 3 degrees of freedom, but the runs have only 2. "
        + "Leave some out with --order, --drop or --ignore"
  })
}
