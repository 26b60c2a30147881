// What's printed when an error is lacking, so that nothing can be tested.
import server/scenarios { run_command }
import ./command { expect_report, with_tool }
import ./printed_tables { number, section }
import ./samples { as_table }

test "with nothing left to chance, the variation is split but not tested" with scenarios {
  expected = "Source DF Seq SS Share Adj SS Adj MS a 1 16.0000 61.5% 16.0000 16.0000 b"
  with_tool(() => {
    unreplicated = run_command("", input: "a,b,y\np,u,1\np,v,3\nq,u,4\nq,v,8\n").stdout
    expect unreplicated.words().list().join(" ").contains(expected)
    expect unreplicated.contains("no degrees of freedom are left")
    expect run_command("", input: "a,y\np,2\np,2\nq,2\n").stdout.contains("fits every run exactly")
  })
}

test "with nothing left to chance, means have no errors, letters or comparisons" with scenarios {
  expected = """
    Analysis of variance
    Source  DF   Seq SS   Share   Adj SS   Adj MS
    a        1  16.0000   61.5%  16.0000  16.0000
    b        1   9.0000   34.6%   9.0000   9.0000
    a:b      1   1.0000    3.8%   1.0000   1.0000
    Error    0   0.0000    0.0%   0.0000
    Total    3  26.0000  100.0%

    Nothing is tested, since no degrees of freedom are left to measure chance.
    To free some, pool the highest interactions into the error with --order or --drop.

    Adjusted means for a
    a  Runs   Mean
    q     2  6.000
    p     2  2.000

    Adjusted means for b
    b  Runs   Mean
    v     2  5.500
    u     2  2.500

    Adjusted means for a:b
    a  b  Runs   Mean
    q  v     1  8.000
    q  u     1  4.000
    p  v     1  3.000
    p  u     1  1.000
    """
  with_tool(() => {
    ran = run_command("--pairs", input: "a,b,y\np,u,1\np,v,3\nq,u,4\nq,v,8\nq,v,NA\n")
    expect ran.exit_code == 0 and ran.stdout.ends_with("\n\n{expected}\n")
  })
}

test "with one run of each treatment, --pairs prints no comparisons" with scenarios {
  rows = """
    heat,time,strength
    150,10,41  150,20,47  180,10,52  180,20,61  210,10,55  210,20,54
    """
  expected = """
    Response  strength
    Factor    heat (3 levels: 150, 180, 210)
    Factor    time (2 levels: 10, 20)
    Runs      6 with a result

    Analysis of variance
    Source     DF   Seq SS   Share   Adj SS  Adj MS
    heat        2  180.333   75.3%  180.333  90.167
    time        1   32.667   13.6%   32.667  32.667
    heat:time   2   26.333   11.0%   26.333  13.167
    Error       0    0.000    0.0%    0.000
    Total       5  239.333  100.0%

    Nothing is tested, since no degrees of freedom are left to measure chance.
    To free some, pool the highest interactions into the error with --order or --drop.

    Adjusted means for heat
    heat  Runs   Mean
    180      2  56.50
    210      2  54.50
    150      2  44.00

    Adjusted means for time
    time  Runs   Mean
    20       3  54.00
    10       3  49.33

    Adjusted means for heat:time
    heat  time  Runs   Mean
    180   20       1  61.00
    210   10       1  55.00
    210   20       1  54.00
    180   10       1  52.00
    150   20       1  47.00
    150   10       1  41.00
    """
  with_tool(() => expect_report("--pairs", as_table(rows), expected))
}

test "a fit that's exact with a run lost isn't tested, and its means are still adjusted"
    with scenarios {
  rows = """
    block,feed,gain
    1,hay,10  1,oats,13  2,hay,12  2,oats,15  3,hay,17  3,oats,NA
    """
  expected = """
    Response  gain
    Block     block (3 levels: 1, 2, 3)
    Factor    feed (2 levels: hay, oats)
    Runs      5 with a result
    Lost      1 (line 7)

    Analysis of variance
    Source  DF   Seq SS   Share   Adj SS   Adj MS
    block    2  20.2000   69.2%  28.0000  14.0000
    feed     1   9.0000   30.8%   9.0000   9.0000
    Error    1   0.0000    0.0%   0.0000
    Total    4  29.2000  100.0%

    Nothing is tested, since the model fits every run exactly, or to within rounding.

    Adjusted means for feed
    feed  Runs    Mean
    oats     2  16.000
    hay      3  13.000
    """
  with_tool(() => expect_report("", as_table(rows), expected))
}

test "a fit isn't called just exact when a huge mean hides the error" with scenarios {
  with_tool(() => {
    expect run_command("", input: "a,y\np,1\np,1.1\nq,1e13\nq,1e13\n").stdout
      .contains("fits every run exactly, or to within rounding.\n")
  })
}

test "with nothing left to chance, a small mean isn't shown as 0" with scenarios {
  input =
    each("a,b,y\np,u,0.012\np,v,0.3\nq,u,40.4\nq,v,9000\n", "a,y\np,0.012\np,0.012\nq,0.012\n")
  with_tool(() => {
    expect run_command("", input: input).stdout.ends_with(" 0.0120\n")
  })
}

test "a mean that's 0 but for rounding adds no digits" with scenarios {
  input = "a,b,y\np,u,0.1\np,v,0.2\np,w,-0.3\nq,u,1\nq,v,2\nq,w,6\n"
  with_tool(() => {
    expect run_command("-m a", input: input).stdout.ends_with(" 0.000\n")
  })
}

data Measured { digits: i8, exponent: u8 }

test "a mean with no standard error has three digits, in any units" (
  first: Measured,
  second: Measured?,
  units: i8,
) with scenarios {
  written = [first, second else first].map(measured => {
    "{measured.digits}e{Int(measured.exponent % 7) + Int(units) / 2}"
  })

  input = "a,y\n0,{written[0]}\n0,{written[0]}\n1,{written[1]}\n"
  with_tool(() => {
    rows = section(run_command("", input: input).stdout, "Adjusted means").sorted()
    for level, result in written {
      expect number(rows[level][2]).is_near(number(result), 1e-3 * number(result).abs())
    }
  })
}

test "nothing is tested if Plot error is only rounding" with scenarios {
  expected = """
    Analysis of variance
    Source      DF   Seq SS   Share   Adj SS   Adj MS
    a            1  0.37500   78.9%  0.33333  0.33333
    Plot error   2  0.00000    0.0%  0.00000  0.00000
    Error        2  0.10000   21.1%  0.10000  0.05000
    Total        5  0.47500  100.0%

    Nothing is tested, since Plot error is only rounding: the terms fit every whole plot exactly.

    Adjusted means for a
    a  Runs   Mean
    q     3  0.800
    p     3  0.300
    """
  rows = "a,pen,y p,1,0.1 p,1,0.5 p,2,0.3 q,1,0.7 q,1,0.9 q,2,0.8"
  with_tool(() => {
    ran = run_command("-w a -u pen -p", input: as_table(rows))
    expect ran.exit_code == 0 and ran.stdout.ends_with("\n\n{expected}\n")
  })
}

test "nothing is tested if the tanks of each diet have the same mean" with scenarios {
  rows = """
    diet,tank,weight
    meal,T1,20  meal,T1,22  meal,T2,19  meal,T2,23
    krill,T3,25  krill,T3,27  krill,T4,24  krill,T4,28
    """
  expected = """
    Response  weight
    Factor    diet (2 levels: krill, meal)
    Plots     4 whole plots (diet, tank)
    Runs      8 with a result

    Analysis of variance
    Source      DF  Seq SS   Share  Adj SS  Adj MS
    diet         1  50.000   71.4%  50.000  50.000
    Plot error   2   0.000    0.0%   0.000   0.000
    Error        4  20.000   28.6%  20.000   5.000
    Total        7  70.000  100.0%

    Nothing is tested, since Plot error is only rounding: the terms fit every whole plot exactly.

    Adjusted means for diet
    diet   Runs   Mean
    krill     4  26.00
    meal      4  21.00
    """
  with_tool(() => expect_report("-w diet -u tank", as_table(rows), expected))
}

test "nothing is tested if Error is lacking, even though the plots vary" with scenarios {
  (copies, why) = each((1, "no degrees of freedom are left"), (2, "the model fits every run"))
  rows = "a,pen,y" + " p,1,1 p,2,3 q,3,7 q,4,8".repeat(copies)
  with_tool(() => {
    ran = run_command("-w a -u pen -p", input: as_table(rows))
    expect ran.exit_code == 0 and ran.stdout.contains("Nothing is tested, since {why}")
    expect ran.stdout.contains("Adj MS\n") and ran.stdout.contains("Mean\n")
    expect not ran.stdout.contains("Tukey")
  })
}
