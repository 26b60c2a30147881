// These tests run the real main on a simulated machine.
import tasks
import server/scenarios { CommandResult, run_command, start_command }
import ./command { expect_report, refusal_of, with_tool }
import ./samples { as_table }

const small =
  "plot,block,dose,yield\n1,I,5,4\n2,I,10,7\n3,II,5,5\n4,II,10,9\n5,III,5,7\n6,III,10,\n"

const example: Str = embed "../example.csv"

test "the report begins with the layout" with scenarios {
  layout = """
    Response  yield
    Block     block (3 levels: I, II, III)
    Factor    dose (2 levels: 5, 10)
    Not used  plot (no value repeats)
    Runs      5 with a result
    Lost      1 (line 7)
    """
  with_tool(files: [("small", small)], () => {
    expect run_command("small").stdout.starts_with(layout)
    expect run_command("", input: small) == run_command("small")
    expect run_command("-", input: small) == run_command("small")
  })
}

test "a long list of lost runs is shortened, but they're all counted" with scenarios {
  with_tool(() => {
    expect run_command("", input: "a,y\np,1\np,2\nq,4\n" + "q,NA\n".repeat(13)).stdout
      .contains("Lost      13 (lines 5, 6, 7, ..., 15, 16, 17)\n")
  })
}

test "the options give each column its role" with scenarios {
  layout = """
    Response  yield
    Block     K (2 levels: 0, 1)
    Factor    N (2 levels: 0, 1)
    Not used  block (as asked)
    Not used  P (as asked)
    Runs      24 with a result
    """
  options = each("-b K -i block -i P", "-b K -i block -f N")
  with_tool(() => {
    expect run_command(options, input: samples.peas()).stdout.starts_with(layout)
  })
}

test "each --drop and each --means is heeded" with scenarios {
  with_tool(() => {
    lines = run_command("--drop N:P --drop K:P -m K:N -m P", input: samples.peas()).stdout
      .lines()
      .map(line => copy line)
    start = lines.find("Analysis of variance") else panic("there's no analysis")
    expect lines[start + 2..start + 9].map(line => line.words().list()[..2].join(" "))
      == ["block 5", "N 1", "P 1", "K 1", "N:K 1", "Error 14", "Total 23"]
    expect lines.filter(line => line.starts_with("Adjusted"))
      == ["Adjusted means for N:K", "Adjusted means for P"]
  })
}

test "a column's name can't send control codes to the terminal" with scenarios {
  with_tool(() => {
    ran = run_command("--pairs", input: "a\u{1b}[2J,y\np,1\np,2\nq\u{1b}[H,4\n")
    expect ran.exit_code == 0 and not ran.stdout.contains("\u{1b}")
  })
}

test "prints the textbook's analysis of battery life" with scenarios {
  expected = """
    Analysis of variance
    Source                DF   Seq SS   Share   Adj SS   Adj MS      F        p
    material               2  10683.7   13.8%  10683.7   5341.9   7.91   0.0020
    temperature            2  39118.7   50.4%  39118.7  19559.4  28.97  <0.0001
    material:temperature   4   9613.8   12.4%   9613.8   2403.4   3.56   0.0186
    Error                 27  18230.8   23.5%  18230.8    675.2
    Total                 35  77647.0  100.0%
    """
  with_tool(() => {
    expect run_command("", input: samples.batteries()).stdout.contains(expected)
  })
}

// The numbers were checked against the normal equations, solved by mpmath to 30 digits.
test "prints the README's example, in which two runs were lost" with scenarios {
  expected = """
    Response  yield
    Block     block (3 levels: I, II, III)
    Factor    variety (2 levels: Alba, Bravo)
    Factor    nitrogen (3 levels: 0, 60, 120)
    Not used  plot (no value repeats)
    Runs      16 with a result
    Lost      2 (lines 9, 15)

    Analysis of variance
    Source            DF   Seq SS   Share   Adj SS   Adj MS       F        p
    block              2   23.607    3.6%   47.327   23.664   15.28   0.0019
    variety            1  149.792   22.7%   59.456   59.456   38.39   0.0003
    nitrogen           2  452.964   68.7%  450.449  225.224  145.43  <0.0001
    variety:nitrogen   2   21.046    3.2%   21.046   10.523    6.79   0.0189
    Error              8   12.389    1.9%   12.389    1.549
    Total             15  659.798  100.0%

    Adjusted means for variety:nitrogen
    variety  nitrogen  Runs    Mean     SE  Letters
    Bravo    120          3  59.867  0.718  a
    Bravo    60           3  53.767  0.718  b
    Alba     120          2  53.134  0.911  bc
    Alba     60           3  49.267  0.718  c
    Bravo    0            2  42.990  0.911  d
    Alba     0            3  42.167  0.718  d

    Means in a table that share a letter don't differ significantly (Tukey, alpha 0.05).
    """
  with_tool(() => expect_report("--means variety:nitrogen", example, expected))
}

test "prints the means that are asked for, or else the usual ones" with scenarios {
  expected = """
    Adjusted means for material
    material  Runs    Mean    SE  Letters
    3           12  125.08  7.50  a
    2           12  108.33  7.50  ab
    1           12   83.17  7.50  b
    """
  with_tool(() => {
    usual = run_command("", input: samples.batteries()).stdout
    expect usual.contains(expected) and usual.count("Adjusted means") == 3
    asked = run_command("--means material", input: samples.batteries()).stdout
    expect asked.contains(expected) and asked.count("Adjusted means") == 1
  })
}

test "prints each comparison on request" with scenarios {
  expected = """
    Tukey comparisons for material
    Higher  Lower  Difference     SE  Margin       p  Differ
    3       2           16.75  10.61   26.30  0.2718  no
    3       1           41.92  10.61   26.30  0.0014  yes
    2       1           25.17  10.61   26.30  0.0628  no
    """
  with_tool(() => {
    expect run_command("--pairs", input: samples.batteries()).stdout.contains(expected)
    lenient = run_command("--alpha 0.1 --means material", input: samples.batteries()).stdout
    expect lenient.contains("108.33  7.50  a\n") and lenient.ends_with("(Tukey, alpha 0.1).\n")
  })
}

test "each kind of mistake has its exit code" with scenarios {
  with_tool(files: [("small", small)], () => {
    expect refusal_of("small -r block", "")
      == "line 2: the response, block, is \"I\", which isn't a number"
    expect run_command("x")
      == CommandResult { exit_code: 2, stderr: "anova: \"x\": no such file or folder\n" }
    expect run_command("--wrong").exit_code == 2
    expect run_command("small --alpha {each("0", "9e-10", "1", "-0.05", "nan")}").exit_code == 2
    expect run_command("--help").stdout.contains("usage")
  })
}

test "a damaged table is analyzed or refused, with no panic or hang" (position: u16, byte: u8?) {
  var input = copy small.bytes
  index = Int(position) % input.size
  if byte is some(new_byte) { input[index] = new_byte } else { input.truncate(index) }
  options = Options {
    file: none,
    response: none,
    factors: [],
    blocks: [],
    ignored: [],
    whole: [],
    unit: none,
    order: none,
    dropped: [],
    tables: [],
    pairs: true,
  }

  _ = tasks.isolated(
    limits: tasks.Limits { cpu: :total(10s), memory: 1 << 28 },
    () => analyze(input, options).size catch _ { 0 },
  )
}

test "a reader that goes away ends the tool with 141" with scenarios {
  with_tool(files: [("small", small)], () => {
    process = start_command("small")
    process.close_output()
    expect process.wait_for_exit(1m) == 141
  })
}

test "a line of only spaces and tabs is passed over, but is counted" with scenarios {
  expected = """
    Response  y
    Factor    a (2 levels: x, z)
    Runs      4 with a result
    Lost      1 (line 7)

    Analysis of variance
    Source  DF   Seq SS   Share   Adj SS   Adj MS      F       p
    a        1  16.0000   94.1%  16.0000  16.0000  32.00  0.0299
    Error    2   1.0000    5.9%   1.0000   0.5000
    Total    3  17.0000  100.0%

    Adjusted means for a
    a  Runs   Mean     SE  Letters
    z     2  5.500  0.500  a
    x     2  1.500  0.500  b

    Means in a table that share a letter don't differ significantly (Tukey, alpha 0.05).
    """
  with_tool(() => {
    expect_report("", " \na,y\nx,1\nx,2\n   \nz,5\nz,NA\nz,6\n \t ", expected)
    expect refusal_of("", "a,y\nx,1\nx,2\n  \nz,5\n z \nz,6\n")
      == "line 6: a row has a different number of cells than the header"
  })
}

test "a spreadsheet's file is read, whose response isn't its last column" with scenarios {
  lines = """
    \u{feff}plot;site;yield;dose;note;Rep;
    1;North;31.4;0;;I;
    2;North; 35.9 ;40;wet;I;
    3;North;41.2;120;;I;
    4;North;29.8;0;;II;
    5;North;n/a;40;eaten;II;
    6;North;38.7;120;;II;
    7;North;33.0;0;wet;III;
    8;North;38.1;40;;III;
    9;North;41.9;120;;III;
    """
  expected = """
    Response  yield
    Block     Rep (3 levels: I, II, III)
    Factor    dose (3 levels: 0, 40, 120)
    Not used  plot (no value repeats)
    Not used  site (it has one value)
    Not used  note (as asked)
    Runs      8 with a result
    Lost      1 (line 6)

    Analysis of variance
    Source  DF    Seq SS   Share    Adj SS   Adj MS       F       p
    Rep      2   14.0417    9.9%   12.5625   6.2813   29.56  0.0106
    dose     2  126.9808   89.6%  126.9808  63.4904  298.78  0.0004
    Error    3    0.6375    0.5%    0.6375   0.2125
    Total    7  141.6600  100.0%

    Adjusted means for dose
    dose  Runs    Mean     SE  Letters
    120      3  40.600  0.266  a
    40       2  36.125  0.352  b
    0        3  31.400  0.266  c

    Means in a table that share a letter don't differ significantly (Tukey, alpha 0.05).
    """
  with_tool(() => {
    scenarios.write_file("trial.csv", "{lines}\n".replace("\n", "\r\n"))
    expect_report("trial.csv -r yield -i note", "", expected)
  })
}
