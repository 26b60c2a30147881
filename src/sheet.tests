// Separators, quotes, blank lines, and what counts as a result.
import server/scenarios
import ./command { expect_report, refusal_of, with_tool }
import ./experiment { Experiment, Factor, Run, problem, read }
import ./roles { Roles }

test "a spreadsheet's separators, spaces, blank rows and blank columns make no difference" {
  plain = read("a,y\np,1\np,2\nq,3\n")
  expect read("a\ty\r\np\t1\r\np\t2\r\nq\t3") == plain
  expect read("\u{feff}a; y;\np ; 1;\n;;\np;2;\n\"q\";3;\n") == plain
  expect read(",a,y\n1,p,1\n2,p,2\n3,q,3\n").unused == [("column 1", :label)]
}

test "each mark for a lost run is understood" {
  mark = each("", "NA", "n/a", "NaN", ".", "*", "-")
  expect read("a,y\np,1\np,{mark}\nq,3\n").lost_lines == [3]
}

test "a lost run's line counts blank lines, and those inside quotes" {
  expect read("a,y\n\n\"p\nq\",1\n,\nr,2\nr,NA\n").lost_lines == [7]
}

test "results at the ends of the range are accepted" {
  expect read("a,y\np,1e100\np,-1e-100\nq,-1e100\n").runs.map(run => run.response)
    == [1e100, -1e-100, -1e100]
}

test "a result that's too small for a float isn't taken for 0" {
  expect problem("a,y\np,1e-400\n").starts_with("line 2: 1e-400 is out of range")
  zero = each("0", "-0.00", "0e-400", "0E5")
  expect read("a,y\np,{zero}\np,1\nq,2\n").runs[0].response == 0.0
}

test "ditto marks don't join two runs into one" {
  expect problem("a,note,y\np,wet,1\np,\",2\nq,\",30\nq,dry,31\n", Roles { ignored: ["note"] })
    .starts_with("line 3: a quote joins this row to the next")
}

// A quote at the start of one cell, and another at the end of one.
data QuotePair { opened: u8, closed: u8 }

test "wherever quotes stray, each run that was typed is counted, or the table is refused" (
  first: QuotePair,
  second: QuotePair?,
) {
  separator = each(",", "\t", ";", "|")
  var cells = "p u 1 p v 2 q u NA q v 4 p u 5 q v 6".words().map(word => copy word)
  for pair in [some(first), second].filter_map(pair => pair) {
    cells[Int(pair.opened) % 18].insert(0, "\"")
    cells[Int(pair.closed) % 18].add("\"")
  }

  var text = ["a", "note", "y"].join(separator)
  for row in cells.chunks(3) { text.add("\n{row.join(separator)}") }
  found = read(text, Roles { ignored: ["note"] }) catch _ { return }
  expect found.runs.size + found.lost_lines.size == 6
}

test "a quoted note may have separators, or line breaks" {
  note = each("wet, cold, late", "wet\ncold\nlate", "wet, cold\nand late")
  expect read("a,note,y\np,\"{note}\",1\np,,2\nq,,3\n", Roles { ignored: ["note"] }).runs.size == 3
}

// It goes before this line of a table, and has a tab for each true and a space for each false.
data BlankLine { before: u8, tabs: List<Bool> }

test "blank lines change nothing but line numbers" (blanks: List<BlankLine>, has_bom: Bool) {
  separator = each(",", "\t", ";", "|")
  ending = each("\n", "\r\n")

  // Only the blank lines inside their quotes tell the two levels apart.
  levels = ["p\"{ending}{ending}q", "p\"{ending} {ending}q"]
  cells = levels.map(level => "\"{level.replace("\"", "\"\"")}\"")
  rows = ["a,y", "{cells[0]},1", "{cells[1]},2", "{cells[0]},NA", "{cells[1]},4"]
  var lines = List<Text>()
  for n in 0..=rows.size {
    for blank in blanks.filter(blank => Int(blank.before) % (rows.size + 1) == n) {
      lines.push(blank.tabs.map(is_tab => if is_tab { "\t" } else { " " }).join(""))
    }

    if rows.get(n) is some(row) { lines.push(row.replace(",", separator)) }
  }

  text = "{if has_bom { "\u{feff}" } else { "" }}{lines.join(ending)}"
  lost_line = text.cut_text("NA").0.count("\n") - 1
  expect read(text) == Experiment {
    response: "y",
    factors: [Factor { name: "a", levels: copy levels[..], is_block: false }],
    runs: [
      Run { levels: [0], response: 1.0 },
      Run { levels: [1], response: 2.0 },
      Run { levels: [1], response: 4.0 },
    ],
    lost_lines: [lost_line],
    unused: [],
  }

  expect problem(text.replace("{separator}NA", ""))
    == "line {lost_line}: a row has a different number of cells than the header"
}

test "no number of blank lines hides the separator" {
  blanks = each("\n", " \r\n").repeat(100_000)
  expect read("{blanks}a;y\n{blanks}p;1\np;2\nq;3\n") == read("a,y\np,1\np,2\nq,3\n")
}

test "a short row is refused if it has anything but spaces and tabs" {
  row = each(" p ", " , ", "\"\"", "\" \"", "\u{a0}", "\u{c}", "\u{feff}")
  expect problem("a,b,y\np,u,1\n \n{row}\n")
    == "line 4: a row has a different number of cells than the header"
}

test "a line of only spaces and tabs is passed over, but is counted" with scenarios {
  expected = """
    Response  y
    Factor    a (2 levels: x, z)
    Runs      4 with a result
    Lost      1 (line 7)

    Analysis of variance
    Source  DF   Seq SS   Share   Adj SS   Adj MS      F       p
    a        1  16.0000   94.1%  16.0000  16.0000  32.00  0.0299
    Error    2   1.0000    5.9%   1.0000   0.5000
    Total    3  17.0000  100.0%

    Adjusted means for a
    a  Runs   Mean     SE  Letters
    z     2  5.500  0.500  a
    x     2  1.500  0.500  b

    Means in a table that share a letter don't differ significantly (Tukey, alpha 0.05).
    """
  with_tool(() => {
    expect_report("", " \na,y\nx,1\nx,2\n   \nz,5\nz,NA\nz,6\n \t ", expected)
    expect refusal_of("", "a,y\nx,1\nx,2\n  \nz,5\n z \nz,6\n")
      == "line 6: a row has a different number of cells than the header"
  })
}

test "a spreadsheet's file is read, whose response isn't its last column" with scenarios {
  lines = """
    \u{feff}plot;site;yield;dose;note;Rep;
    1;North;31.4;0;;I;
    2;North; 35.9 ;40;wet;I;
    3;North;41.2;120;;I;
    4;North;29.8;0;;II;
    5;North;n/a;40;eaten;II;
    6;North;38.7;120;;II;
    7;North;33.0;0;wet;III;
    8;North;38.1;40;;III;
    9;North;41.9;120;;III;
    """
  expected = """
    Response  yield
    Block     Rep (3 levels: I, II, III)
    Factor    dose (3 levels: 0, 40, 120)
    Not used  plot (no value repeats)
    Not used  site (it has one value)
    Not used  note (as asked)
    Runs      8 with a result
    Lost      1 (line 6)

    Analysis of variance
    Source  DF    Seq SS   Share    Adj SS   Adj MS       F       p
    Rep      2   14.0417    9.9%   12.5625   6.2813   29.56  0.0106
    dose     2  126.9808   89.6%  126.9808  63.4904  298.78  0.0004
    Error    3    0.6375    0.5%    0.6375   0.2125
    Total    7  141.6600  100.0%

    Adjusted means for dose
    dose  Runs    Mean     SE  Letters
    120      3  40.600  0.266  a
    40       2  36.125  0.352  b
    0        3  31.400  0.266  c

    Means in a table that share a letter don't differ significantly (Tukey, alpha 0.05).
    """
  with_tool(() => {
    scenarios.write_file("trial.csv", "{lines}\n".replace("\n", "\r\n"))
    expect_report("trial.csv -r yield -i note", "", expected)
  })
}
