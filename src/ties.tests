// The order of the means in a table, and of tied ones most of all.
import random
import server/scenarios { run_command }
import ./command { expect_report, with_tool }
import ./experiment { Run }
import ./means { summary }
import ./plain { terms_up_to }
import ./printed_tables { number, section }
import ./samples { Shape, Trial, as_table, rows_of, table_of }

test "tied means are in the order of their levels" {
  expect summary("a,y\nr,0.1\nr,0.5\nq,0.3\nq,0.3\ns,0.2\ns,0.4\np,0.3\n", [0])
    == "a=p 0.300 (1); a=q 0.300 (2); a=r 0.300 (2); a=s 0.300 (2)"
}

test "one huge mean doesn't make ties of small ones that differ" {
  expect summary("a,y\np,1\np,1.01\nq,1e9\nq,1e9\nr,1.03\nr,1.04\n", [0])
    == "a=q 1000000000.000 (2); a=r 1.035 (2); a=p 1.005 (2)"
}

test "tied means near 1000 are in the order of their levels" with scenarios {
  expected = """
    Response  y
    Factor    v (2 levels: A, B)
    Runs      4 with a result

    Analysis of variance
    Source  DF    Seq SS   Share    Adj SS    Adj MS     F       p
    v        1  0.000000    0.0%  0.000000  0.000000  0.00  1.0000
    Error    2  0.004500  100.0%  0.004500  0.002250
    Total    3  0.004500  100.0%

    Adjusted means for v
    v  Runs       Mean      SE  Letters
    A     2  1000.0450  0.0335  a
    B     2  1000.0450  0.0335  a

    Means in a table that share a letter don't differ significantly (Tukey, alpha 0.05).
    """
  rows = "v,y A,1000.03 A,1000.06 B,1000.09 B,1000.00"
  with_tool(() => expect_report("", as_table(rows), expected))
}

test "tied means near 10000000 go by their levels, below one that's a last digit higher"
    with scenarios {
  expected = """
    Response  y
    Factor    v (3 levels: A, B, C)
    Runs      6 with a result

    Analysis of variance
    Source  DF     Seq SS   Share     Adj SS     Adj MS     F       p
    v        2  0.0000003    0.0%  0.0000003  0.0000002  0.00  0.9994
    Error    3  0.0009045  100.0%  0.0009045  0.0003015
    Total    5  0.0009048  100.0%

    Adjusted means for v
    v  Runs           Mean      SE  Letters
    C     2  10000000.0355  0.0123  a
    A     2  10000000.0350  0.0123  a
    B     2  10000000.0350  0.0123  a

    Means in a table that share a letter don't differ significantly (Tukey, alpha 0.05).
    """
  rows =
    "v,y A,10000000.030 A,10000000.040 B,10000000.024 B,10000000.046 C,10000000.018 C,10000000.053"
  with_tool(() => expect_report("", as_table(rows), expected))
}

test "means that print differently aren't tied, even beside a huge one in an exact fit"
    with scenarios {
  with_tool(() => {
    output = run_command("", input: as_table("a,y p,0.3 p,0.3 q,1e9 q,1e9 r,0.32 r,0.32")).stdout
    expect output.words().list().join(" ").ends_with("r 2 0.320 p 2 0.300")
  })
}

// Both means end in .06375, and rounding leaves them on either side of it.
test "tied means that print differently go from highest to lowest" with scenarios {
  var input = "v,y\n"
  for n, digits in [16, 66, 74, 99, 50, 62, 65, 78] {
    input.add("{["A", "B"][n / 4]},10000000.0{digits}\n")
  }

  with_tool(() => {
    expect run_command("", input: input).stdout
      .contains("B     4  10000000.0638  0.0130  a\nA     4  10000000.0637  0.0130  a\n")
  })
}

// The results come in pairs around 0 or 1, so many means are tied. They're written in thousandths,
// with an offset that gives them up to 13 digits. The true means come from the results without it.
test "means go from highest to lowest, and ties by their levels, however large the results" (
  shape: Shape,
  trials: List<Trial>,
  seed: u8,
  power: u8,
) with scenarios {
  var found = samples.covered(shape, trials, seed), rng = random.new(u64(seed))
  found.runs = found.runs.flat_map(run => {
    (middle, spread) = (F64(rng.below(2)), F64(rng.below(50)))
    pair: List<Run> = [
      Run { ..run, response: middle + spread },
      Run { ..run, response: middle - spread },
    ]
    pair
  })

  (offset, sign) = (9 * 10.pow(Int(power % 10)), if power % 3 == 0 { -1.0 } else { 1.0 })
  rows = rows_of(found, (_, value) => (sign * F64(offset) + value / 1000.0).to_fixed(3))
  order = 1 + Int(seed % 3)
  with_tool(() => {
    ran = run_command("--order {order} --means a:b", input: table_of(found, rows))
    if ran.exit_code == 1 {
      expect ran.stderr.contains("is confounded") or ran.stderr.contains("the runs have only")
      return
    }

    first = Int(shape.blocks is not none)
    means = section(ran.stdout, "Adjusted means").map(row => {
      levels = row[..2].map(word => word.to_int() else panic("levels are numbered"))
      weights = plain.weights_of_mean(found, terms_up_to(found, order), [first, first + 1], levels)
      (levels, number(row[3]), plain.dot(weights, found.runs.map(run => run.response)) / 1000.0)
    })

    expect means.size == shape.a * shape.b
    for index, (levels, printed, mean) in means {
      for (later_levels, later_printed, later_mean) in means[index + 1..] {
        expect printed >= later_printed and mean > later_mean - 1e-13 * F64(offset) - 1e-12
        if printed == later_printed and mean.is_near(later_mean, 1e-12) {
          expect levels < later_levels
        }
      }
    }
  })
}
