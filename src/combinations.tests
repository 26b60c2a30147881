// Empty combinations, as the command refuses them or works around them.
import server/scenarios { run_command }
import ./command { expect_report, refusal_of, with_tool }
import ./printed_tables { Words }
import ./samples { as_table }

test "an interaction with an empty combination is refused, unless it's left out" with scenarios {
  input = "a,b,y\np,u,1\np,u,2\np,v,4\nq,u,6\nq,v,NA\n"
  with_tool(() => {
    expect refusal_of("", input)
      == "the interaction a:b has an empty combination: there's no result for a=q, b=v. "
        + "To leave the interaction out, use --drop a:b"
    expect run_command("--drop a:b", input: input).exit_code == 0
    expect run_command("--order 1", input: input) == run_command("--drop b:a", input: input)
    expect refusal_of("--drop a:b --means a:b", input)
      == "the means of a:b have an empty combination: there's no result for a=q, b=v"
  })
}

// Both runs of N=1, P=1, K=1 were lost.
const fertilizers = """
  N,P,K,yield
  0,0,0,20.1  0,0,0,21.3  1,0,0,27.4  1,0,0,26.2
  0,1,0,23.5  0,1,0,22.4  1,1,0,33.0  1,1,0,34.6
  0,0,1,21.9  0,0,1,20.6  1,0,1,28.8  1,0,1,27.5
  0,1,1,24.9  0,1,1,23.3  1,1,1,NA  1,1,1,NA
  """

test "if a treatment was lost whole, the last table is the highest interaction that's left"
    with scenarios {
  expected = """
    Response  yield
    Factor    N (2 levels: 0, 1)
    Factor    P (2 levels: 0, 1)
    Factor    K (2 levels: 0, 1)
    Runs      14 with a result
    Lost      2 (lines 16, 17)

    Analysis of variance
    Source  DF    Seq SS   Share    Adj SS    Adj MS       F        p
    N        1  184.3810   70.8%  224.0352  224.0352  303.59  <0.0001
    P        1   54.9453   21.1%   66.0352   66.0352   89.48  <0.0001
    K        1    0.7411    0.3%    3.1008    3.1008    4.20   0.0706
    N:P      1   13.7602    5.3%   13.7602   13.7602   18.65   0.0019
    Error    9    6.6417    2.5%    6.6417    0.7380
    Total   13  260.4693  100.0%

    Adjusted means for N
    N  Runs    Mean     SE  Letters
    1     6  30.892  0.392  a
    0     8  22.250  0.304  b

    Adjusted means for P
    P  Runs    Mean     SE  Letters
    1     6  28.917  0.392  a
    0     8  24.225  0.304  b

    Adjusted means for K
    K  Runs    Mean     SE  Letters
    1     6  27.079  0.392  a
    0     8  26.063  0.304  a

    Adjusted means for N:P
    N  P  Runs    Mean     SE  Letters
    1  1     2  34.308  0.656  a
    1  0     4  27.475  0.430  b
    0  1     4  23.525  0.430  c
    0  0     4  20.975  0.430  d

    Means in a table that share a letter don't differ significantly (Tukey, alpha 0.05).
    """
  with_tool(() => expect_report("--drop N:K --drop K:P", as_table(fertilizers), expected))
}

test "--means is refused for a treatment that was lost whole, though --order pools its term"
    with scenarios {
  with_tool(() => {
    expect refusal_of("--order 2 --means K:N:P", as_table(fertilizers))
      == "the means of N:P:K have an empty combination: there's no result for N=1, P=1, K=1"
  })
}

// Each treatment has two rows, and each bit of `kept` says whether a row has a result.
fn check_gaps(kept: u32, order: Int) {
  names: List<Text> = ["a", "b", "c"]
  var text = "a,b,c,y\n", treatments = List<Words>(), completed = List<Words>(), lost = List<Int>()
  for n in 0..24 {
    cells: Words = ["a=p{n % 2}", "b=q{n / 2 % 3}", "c=r{n / 6 % 2}"]
    is_kept = n == 0 or (kept >> n) & 1 == 1
    text.add(
      "{cells.map(cell => copy cell[2..]).join(",")},{if is_kept { "{n * n % 17}" } else { "" }}\n"
    )
    treatments.push(cells)
    if is_kept { completed.push(cells) } else { lost.push(n + 2) }
  }

  // The empty combinations of the terms that are asked for, as a refusal would name them.
  var empty = Set<Text>()
  for bits in 1..8 {
    factors = List.filled_by(3, k => k).filter(k => (bits >> k) & 1 == 1)
    if factors.size > order { continue }
    for cells in treatments {
      if completed.any(run => factors.all(k => run[k] == cells[k])) { continue }
      levels = factors.map(k => cells[k]).join(", ")
      empty.add(
        if factors.size == 1 {
          "anova: every run at {levels} was lost"
        } else {
          "anova: the interaction {factors.map(k => names[k]).join(":")} has an empty combination: there's no result for {levels}"
        }
      )
    }
  }

  ran = run_command("--order {order}", input: text)
  if not empty.is_empty() {
    expect ran.exit_code == 1 and ran.stdout == "" and empty.has(ran.stderr.cut('.').0)
  } else if ran.exit_code != 0 {
    expect order < 3 and (ran.stderr.contains("is confounded") or ran.stderr.contains("have only"))
  } else {
    expect ran.stdout.contains("\nRuns      {completed.size} with a result\n")
    expect ran.stdout.contains("\nLost ") == not lost.is_empty()
    if 2 <= lost.size <= 12 {
      expect ran.stdout.contains(
        "\nLost      {lost.size} (lines {lost.map(line => "{line}").join(", ")})\n"
      )
    }
  }
}

test "a refusal names a combination that's empty in the table, and lost runs are listed"
    with scenarios {
  kept = each(
    u32(0xff_ffff),
    0xff_f000,
    0xf7_fbdf,
    0x7f_f7ff,
    0x3f_f3ff,
    0x55_5555,
    0x3c_f3cf,
    0x0f_0f0f,
  )
  order = each(1..=3)
  with_tool(() => check_gaps(kept, order))
}

test "whichever runs are lost, they're listed, or a combination that's empty is named" (
  kept: u32,
  order: u8,
) with scenarios {
  with_tool(() => check_gaps(kept *% 0x9e37_79b9, 1 + Int(order % 3)))
}
