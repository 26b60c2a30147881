import ./report
import ./sheet { BadTable }

pub fn problem(text: Str, roles: Roles = Roles {}) -> Text {
  _ = read(text, roles) catch e { return e.message }
  "accepted"
}

pub fn factor_names(text: Str, roles: Roles = Roles {}) -> List<Text> {
  read(text, roles).factors.map(factor => factor.name)
}

pub const trial = "id,dose,Block,site,y\n1,10,I,x,1.5\n2,5,I,x,NA\n3,10,II,x,3\n4,5,II,x,-4e1\n"

test "the layout is worked out from the table" {
  expect read(trial) == Experiment {
    response: "y",
    factors: [
      Factor { name: "Block", levels: ["I", "II"], is_block: true },
      Factor { name: "dose", levels: ["5", "10"], is_block: false },
    ],
    runs: [
      Run { levels: [0, 1], response: 1.5 },
      Run { levels: [1, 1], response: 3.0 },
      Run { levels: [1, 0], response: -40.0 },
    ],
    lost_lines: [3],
    unused: [("id", :label), ("site", :constant)],
  }
}

test "a bad table is refused" {
  expect problem("") == "the table needs a header, and then a row for each run"
  expect problem("a,y\n") == "the table needs a header, and then a row for each run"
  expect problem("a,y\np,1\np,x\n") == "line 3: the response, y, is \"x\", which isn't a number"
  expect problem("a,y\np,inf\n") == "line 2: the response, y, is \"inf\", which isn't a number"
  expect problem("a,y\np,2e100\n").starts_with("line 2: 2e100 is out of range")
  expect problem("a,y\np,-1e-101\n").starts_with("line 2: -1e-101 is out of range")
  expect problem("a,y\np,1\n,2\np,3\n") == "line 3: a is blank. Fill it in, or use --ignore"
  expect problem("a,y\np,\nq,\n") == "no run has a result for the response, y"
  expect problem("a,y\np,1\nq,2\n").starts_with("no column is a factor")
  expect problem("a,y\np,1\nq,2,3\n").starts_with("line 3: ")
  expect problem("a, a,y\np,p,1\n").starts_with("line 1: ")
  expect read([0xff]) fails BadTable { message: "the table isn't UTF-8 text" }
}

data Plot { replicate: u8, label: u8, is_lost: Bool }

// With these among them, neither column only groups the other, and a block has two results.
const nested_plots: List<Plot> = [(0, 0), (0, 0), (0, 1), (1, 0)].map(((replicate, label)) => Plot {
  replicate: u8(replicate),
  label: u8(label),
  is_lost: false,
})

// The layout as it's printed, and each run's levels and result. Or else the refusal.
pub fn outcome(text: Str, roles: Roles = Roles {}) -> Text {
  found = read(text, roles) catch e { return e.message }
  var lines = report.layout(found)
  for run in found.runs {
    for k, factor in found.factors { lines.add("{factor.levels[run.levels[k]]},") }
    lines.add("{run.response}\n")
  }

  lines
}
