// These tests read the printed report, as a user would, and check that its parts agree.
import random
import server/scenarios { run_command }
import ./command { with_tool }
import ./experiment
import ./printed_codes { shared_letters }
import ./printed_tables { number, section }
import ./samples { Shape, Trial, rows_of, table_of }

// Loses some of the extra runs, and checks the report. Returns the verdicts that it has on pairs of
// treatments, which are none if the model is refused or nothing can be tested.
fn check_report(shape: Shape, trials: [Trial], seed: u8) -> Set<Text> {
  found = samples.covered(shape, trials, seed)
  rows = rows_of(found, (index, value) => {
    if index < min(trials.size, 30) and index % 7 == 3 { "NA" } else { "{value}" }
  })

  completed = rows.count(row => not row.ends_with("NA"))
  ran = run_command("--pairs --alpha 0.6 --order {1 + seed % 3}", input: table_of(found, rows))
  if ran.exit_code == 1 {
    expect ran.stderr.contains("is confounded") or ran.stderr.contains("the runs have only")
    return Set()
  }

  expect ran.exit_code == 0
  sources = section(ran.stdout, "Analysis of variance")
  expect sources[..sources.size - 1].sum(row => row[1].to_int() else panic("df")) == completed - 1
  expect sources[sources.size - 1][..2] == ["Total", "{completed - 1}"]
  if ran.stdout.contains("Nothing is tested") { return Set() }

  var codes = Map<Text, Text>()
  for row in section(ran.stdout, "Adjusted means") {
    codes[row[..row.size - 4].join(":")] = row[row.size - 1]
  }

  comparisons = section(ran.stdout, "Tukey comparisons")
  expect codes.size == shape.a * shape.b * (shape.c else 1)
  expect comparisons.size == codes.size * (codes.size - 1) / 2
  for row in comparisons {
    (some(first), some(second)) = (codes.get(row[0]), codes.get(row[1])) else panic("no such mean")
    is_shared = shared_letters(first, second).size > 0
    expect is_shared == (row[6] == "no")
    if row[5] != "0.6000" {
      expect is_shared == (row[5] != "<0.0001" and number(row[5]) > 0.6)
    }
  }

  Set.of(comparisons.map(row => row[6]))
}

test "the printed letters match the comparisons, and the degrees of freedom add up" (
  shape: Shape,
  trials: List<Trial>,
  seed: u8,
) with scenarios {
  with_tool(() => { _ = check_report(shape, trials, seed) })
}

// Generated experiments are often too small for any pair to differ.
test "the printed letters match the comparisons where some pairs differ and some don't"
    with scenarios {
  seed = u8(each(0..3))
  var rng = random.new(u64(seed)), trials = List<Trial>()
  for _ in 0..30 {
    (block, a, b) = (u8(rng.below(3)), u8(rng.below(3)), u8(rng.below(3)))
    trials.push(Trial { block, a, b, c: 0, response: 50 * a + 40 * b + u8(rng.below(30)) })
  }

  with_tool(() => {
    expect check_report(Shape { blocks: 3, a: 3, b: 3, c: none }, trials, seed).size == 2
  })
}

test "the units of the response change no test and no letter" with scenarios {
  found = experiment.read(samples.batteries())
  exponent = each(-100, -9, 12, 97)
  with_tool(() => {
    usual = run_command("", input: table_of(found, rows_of(found, (_, y) => "{y}"))).stdout
    scaled =
      run_command("", input: table_of(found, rows_of(found, (_, y) => "{y}e{exponent}"))).stdout
    expect section(scaled, "Analysis")[..3].map(row => copy row[6..])
      == section(usual, "Analysis")[..3].map(row => copy row[6..])

    expected = section(usual, "Adjusted means")
    expect section(scaled, "Adjusted means").size == 9
    for index, row in section(scaled, "Adjusted means") {
      expect row[..3] == expected[index][..3] and row[5] == expected[index][5]
      expect (number(row[3]) / F64(10).powi(exponent)).is_near(number(expected[index][3]), 0.051)
    }
  })
}
