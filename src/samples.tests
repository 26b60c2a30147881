// Experiments that several modules' tests use.
import random
import ./experiment { Experiment, Factor, Run }

pub type Count = Int where 2 <= it <= 3

// One row of a generated table. Its levels are taken modulo the numbers of levels.
pub data Trial { block: u8, a: u8, b: u8, c: u8, response: u8 }

pub data Shape { blocks: Count?, a: Count, b: Count, c: Count? }

// Makes a line of each word, so that a test can show a block's runs side by side.
pub fn as_table(rows: Str) -> Text { rows.words().list().join("\n") + "\n" }

fn numbered(name: Str, count: Int, is_block: Bool) -> Factor {
  Factor { name, levels: List.filled_by(count, level => "{level}"), is_block }
}

// Has just these runs, so some combinations are often empty.
pub fn scattered(shape: Shape, trials: [Trial]) -> Experiment {
  var factors = [numbered("a", shape.a, false), numbered("b", shape.b, false)].map(each => each)
  if shape.blocks is some(count) { factors.insert(0, numbered("block", count, true)) }
  if shape.c is some(count) { factors.push(numbered("c", count, false)) }
  runs = trials.map(trial => {
    var levels: List<Int> = [Int(trial.a) % shape.a, Int(trial.b) % shape.b]
    if shape.blocks is some(count) { levels.insert(0, Int(trial.block) % count) }
    if shape.c is some(count) { levels.push(Int(trial.c) % count) }
    Run { levels, response: F64(trial.response) }
  })

  Experiment { response: "y", factors, runs, lost_lines: [], unused: [] }
}

// Has each treatment once, in blocks that vary, and then these runs too.
pub fn covered(shape: Shape, trials: [Trial], seed: u8) -> Experiment {
  var rng = random.new(u64(seed)), all = copy trials.first_items(30)
  for n in 0..shape.a * shape.b * (shape.c else 1) {
    all.push(Trial {
      block: u8(if n < 3 { n } else { rng.below(6) }),
      a: u8(n % shape.a),
      b: u8(n / shape.a % shape.b),
      c: u8(n / shape.a / shape.b),
      response: u8(rng.below(256)),
    })
  }

  scattered(shape, all)
}

pub fn rows_of(found: Experiment, result: fn(Int, F64) -> Text) -> List<Text> {
  List.filled_by(found.runs.size, index => {
    run = found.runs[index]
    (run.levels.map(level => "{level}") + [result(index, run.response)]).join(",")
  })
}

pub fn table_of(found: Experiment, rows: [Text]) -> Text {
  header = (found.factors.map(factor => factor.name) + ["y"]).join(",")
  "{header}\n{rows.join("\n")}\n"
}

// Battery life in hours, from Montgomery's Design and Analysis of Experiments.
pub fn batteries() -> Text {
  lives = [
    130, 155, 74, 180, 34, 40, 80, 75, 20, 70, 82, 58,
    150, 188, 159, 126, 136, 122, 106, 115, 25, 70, 58, 45,
    138, 110, 168, 160, 174, 120, 150, 139, 96, 104, 82, 60,
  ]
  var text = "material,temperature,life\n"
  for n, life in lives { text.add("{n / 12 + 1},{15 + n / 4 % 3 * 55},{life}\n") }
  text
}

// Yates's peas, which R calls npk. N:P:K is confounded with the blocks.
pub fn peas() -> Text {
  plots = """
    011 49.5 110 62.8 000 46.8 101 57.0 100 59.8 111 58.5 001 55.5 010 56.0
    010 62.8 111 55.8 100 69.5 001 55.0 100 62.0 111 48.8 001 45.5 010 44.2
    110 52.0 000 51.5 101 49.8 011 48.8 101 57.2 110 59.0 011 53.2 000 56.0
    """.words()
    .list()
  var text = "block,N,P,K,yield\n"
  for n in 0..24 {
    doses = plots[2 * n]
    text.add("{n / 4 + 1},{doses[..1]},{doses[1..2]},{doses[2..]},{plots[2 * n + 1]}\n")
  }

  text
}

// Yates's oats. Each block has a whole plot of each variety, which is split among four doses.
pub fn oats() -> Text {
  yields = [
    111, 130, 157, 174, 117, 114, 161, 141, 105, 140, 118, 156,
    61, 91, 97, 100, 70, 108, 126, 149, 96, 124, 121, 144,
    68, 64, 112, 86, 60, 102, 89, 96, 89, 129, 132, 124,
    74, 89, 81, 122, 64, 103, 132, 133, 70, 89, 104, 117,
    62, 90, 100, 116, 80, 82, 94, 126, 63, 70, 109, 99,
    53, 74, 118, 113, 89, 82, 86, 104, 97, 99, 119, 121,
  ]
  (blocks, varieties) = (["I", "II", "III", "IV", "V", "VI"], ["Victory", "Golden", "Marvellous"])
  doses = ["0", "0.2", "0.4", "0.6"]
  var text = "block,variety,nitrogen,yield\n"
  for n, amount in yields {
    text.add("{blocks[n / 12]},{varieties[n / 4 % 3]},{doses[n % 4]},{amount}\n")
  }

  text
}
