// These tests run the real main on trials whose codes are long.
import server/scenarios { CommandResult, run_command }
import ./main

const alpha_line =
  "Means in a table that share a letter don't differ significantly (Tukey, alpha 0.05).\n"

const range_line = "A code such as a-d stands for every letter from a to d.\n"

fn with_tool(scene: fn()) { scenarios.run(main.main, autostart: false, scene) }

// Three blocks each have a dry and a wet whole plot, with four kinds of seed in each.
fn watering(yields: Str) -> Text {
  var text = "block,water,seed,yield\n"
  for n, amount in yields.words().list() {
    text.add("{n / 8 + 1},{["dry", "wet"][n / 4 % 2]},{["A", "B", "C", "D"][n % 4]},{amount}\n")
  }

  text
}

// The last cell of each row in the first table of means.
fn first_codes(output: Str) -> List<Text> {
  rows = output.split_text("\n\n").list()[2].lines()
  rows[2..].map(row => copy row.split_text("  ").last() else panic("a row has cells"))
}

// egij and fhkl differ significantly, but as e-j and f-l they would share five letters.
test "a table can have both ranges and long codes that skip letters" with scenarios {
  input = watering("26 31 34 38 33 34 40 40  31 34 38 41 31 34 37 39  28 31 34 38 31 34 39 41")
  with_tool(() => {
    output = run_command("-w water -m water:seed", input: input).stdout
    expect first_codes(output) == ["a-d", "aef", "a-d", "bgh", "egij", "cik", "fhkl", "djl"]
    expect output.ends_with(alpha_line + range_line)
  })
}

test "ranges aren't explained if the only long code skips a letter" with scenarios {
  input = watering("32 34 39 42 35 38 39 45  34 36 40 41 33 35 40 43  34 35 37 42 31 33 37 39")
  with_tool(() => {
    output = run_command("-w water -m water:seed", input: input).stdout
    expect first_codes(output) == ["ab", "acd", "acde", "cf", "deg", "bfg", "fg", "eg"]
    expect output.ends_with(alpha_line)
  })
}

test "ranges are explained once, whichever of the printed tables have them" with scenarios {
  input = watering("26 31 34 38 33 34 40 40  31 34 38 41 31 34 37 39  28 31 34 38 31 34 39 41")
  (tables, count) = each(
    ("-m water:seed -m water", 1),
    ("-m water -m water:seed", 1),
    ("-m water:seed -m seed:water --pairs", 1),
    ("-m water -m seed", 0),
  )
  with_tool(() => {
    output = run_command("-w water {tables}", input: input).stdout
    expect output.count(range_line) == count
    expect output.ends_with(alpha_line + range_line.repeat(count))
  })
}

test "a level's name or a minus sign isn't taken for a code" with scenarios {
  with_tool(() => {
    output = run_command("", input: "b-e,y\na-d,-1\na-d,-2\nabcd,-3\nabcd,-4\n").stdout
    expect output.contains("\na-d ") and output.contains("\nabcd ")
    expect output.ends_with(alpha_line)
  })
}
