// These tests run the real main on a simulated machine, to try its options and exit codes, and its
// reports of known examples.
import tasks
import server/scenarios { CommandResult, run_command, start_command }
import ./command { expect_report, refusal_of, with_tool }
import ./samples

const small =
  "plot,block,dose,yield\n1,I,5,4\n2,I,10,7\n3,II,5,5\n4,II,10,9\n5,III,5,7\n6,III,10,\n"

const example: Str = embed "../example.csv"

test "the report begins with the layout" with scenarios {
  layout = """
    Response  yield
    Block     block (3 levels: I, II, III)
    Factor    dose (2 levels: 5, 10)
    Not used  plot (no value repeats)
    Runs      5 with a result
    Lost      1 (line 7)
    """
  with_tool(files: [("small", small)], () => {
    expect run_command("small").stdout.starts_with(layout)
    expect run_command("", input: small) == run_command("small")
    expect run_command("-", input: small) == run_command("small")
  })
}

test "a long list of lost runs is shortened, but they're all counted" with scenarios {
  with_tool(() => {
    expect run_command("", input: "a,y\np,1\np,2\nq,4\n" + "q,NA\n".repeat(13)).stdout
      .contains("Lost      13 (lines 5, 6, 7, ..., 15, 16, 17)\n")
  })
}

test "the options give each column its role" with scenarios {
  layout = """
    Response  yield
    Block     K (2 levels: 0, 1)
    Factor    N (2 levels: 0, 1)
    Not used  block (as asked)
    Not used  P (as asked)
    Runs      24 with a result
    """
  options = each("-b K -i block -i P", "-b K -i block -f N")
  with_tool(() => {
    expect run_command(options, input: samples.peas()).stdout.starts_with(layout)
  })
}

test "each --drop and each --means is heeded" with scenarios {
  with_tool(() => {
    lines = run_command("--drop N:P --drop K:P -m K:N -m P", input: samples.peas()).stdout
      .lines()
      .map(line => copy line)
    start = lines.find("Analysis of variance") else panic("there's no analysis")
    expect lines[start + 2..start + 9].map(line => line.words().list()[..2].join(" "))
      == ["block 5", "N 1", "P 1", "K 1", "N:K 1", "Error 14", "Total 23"]
    expect lines.filter(line => line.starts_with("Adjusted"))
      == ["Adjusted means for N:K", "Adjusted means for P"]
  })
}

test "a column's name can't send control codes to the terminal" with scenarios {
  with_tool(() => {
    ran = run_command("--pairs", input: "a\u{1b}[2J,y\np,1\np,2\nq\u{1b}[H,4\n")
    expect ran.exit_code == 0 and not ran.stdout.contains("\u{1b}")
  })
}

test "prints the textbook's analysis of battery life" with scenarios {
  expected = """
    Analysis of variance
    Source                DF   Seq SS   Share   Adj SS   Adj MS      F        p
    material               2  10683.7   13.8%  10683.7   5341.9   7.91   0.0020
    temperature            2  39118.7   50.4%  39118.7  19559.4  28.97  <0.0001
    material:temperature   4   9613.8   12.4%   9613.8   2403.4   3.56   0.0186
    Error                 27  18230.8   23.5%  18230.8    675.2
    Total                 35  77647.0  100.0%
    """
  with_tool(() => {
    expect run_command("", input: samples.batteries()).stdout.contains(expected)
  })
}

// The numbers were checked against the normal equations, solved by mpmath to 30 digits.
test "prints the README's example, in which two runs were lost" with scenarios {
  expected = """
    Response  yield
    Block     block (3 levels: I, II, III)
    Factor    variety (2 levels: Alba, Bravo)
    Factor    nitrogen (3 levels: 0, 60, 120)
    Not used  plot (no value repeats)
    Runs      16 with a result
    Lost      2 (lines 9, 15)

    Analysis of variance
    Source            DF   Seq SS   Share   Adj SS   Adj MS       F        p
    block              2   23.607    3.6%   47.327   23.664   15.28   0.0019
    variety            1  149.792   22.7%   59.456   59.456   38.39   0.0003
    nitrogen           2  452.964   68.7%  450.449  225.224  145.43  <0.0001
    variety:nitrogen   2   21.046    3.2%   21.046   10.523    6.79   0.0189
    Error              8   12.389    1.9%   12.389    1.549
    Total             15  659.798  100.0%

    Adjusted means for variety:nitrogen
    variety  nitrogen  Runs    Mean     SE  Letters
    Bravo    120          3  59.867  0.718  a
    Bravo    60           3  53.767  0.718  b
    Alba     120          2  53.134  0.911  bc
    Alba     60           3  49.267  0.718  c
    Bravo    0            2  42.990  0.911  d
    Alba     0            3  42.167  0.718  d

    Means in a table that share a letter don't differ significantly (Tukey, alpha 0.05).
    """
  with_tool(() => expect_report("--means variety:nitrogen", example, expected))
}

test "prints the means that are asked for, or else the usual ones" with scenarios {
  expected = """
    Adjusted means for material
    material  Runs    Mean    SE  Letters
    3           12  125.08  7.50  a
    2           12  108.33  7.50  ab
    1           12   83.17  7.50  b
    """
  with_tool(() => {
    usual = run_command("", input: samples.batteries()).stdout
    expect usual.contains(expected) and usual.count("Adjusted means") == 3
    asked = run_command("--means material", input: samples.batteries()).stdout
    expect asked.contains(expected) and asked.count("Adjusted means") == 1
  })
}

test "prints each comparison on request" with scenarios {
  expected = """
    Tukey comparisons for material
    Higher  Lower  Difference     SE  Margin       p  Differ
    3       2           16.75  10.61   26.30  0.2718  no
    3       1           41.92  10.61   26.30  0.0014  yes
    2       1           25.17  10.61   26.30  0.0628  no
    """
  with_tool(() => {
    expect run_command("--pairs", input: samples.batteries()).stdout.contains(expected)
    lenient = run_command("--alpha 0.1 --means material", input: samples.batteries()).stdout
    expect lenient.contains("108.33  7.50  a\n") and lenient.ends_with("(Tukey, alpha 0.1).\n")
  })
}

test "each kind of mistake has its exit code" with scenarios {
  with_tool(files: [("small", small)], () => {
    expect refusal_of("small -r block", "")
      == "line 2: the response, block, is \"I\", which isn't a number"
    expect run_command("x")
      == CommandResult { exit_code: 2, stderr: "anova: \"x\": no such file or folder\n" }
    expect run_command("--wrong").exit_code == 2
    expect run_command("small --alpha {each("0", "9e-10", "1", "-0.05", "nan")}").exit_code == 2
    expect run_command("--help").stdout.contains("usage")
  })
}

test "a damaged table is analyzed or refused, with no panic or hang" (position: u16, byte: u8?) {
  var input = copy small.bytes
  index = Int(position) % input.size
  if byte is some(new_byte) { input[index] = new_byte } else { input.truncate(index) }
  options = Options {
    file: none,
    response: none,
    factors: [],
    blocks: [],
    ignored: [],
    whole: [],
    unit: none,
    order: none,
    dropped: [],
    tables: [],
    pairs: true,
  }

  _ = tasks.isolated(
    limits: tasks.Limits { cpu: :total(10s), memory: 1 << 28 },
    () => analyze(input, options).size catch _ { 0 },
  )
}

test "a reader that goes away ends the tool with 141" with scenarios {
  with_tool(files: [("small", small)], () => {
    process = start_command("small")
    process.close_output()
    expect process.wait_for_exit(1m) == 141
  })
}
