// Experiments that several modules' tests use.
import ./experiment { Experiment, Factor, Run }

pub type Count = Int where 2 <= it <= 3

// One row of a generated table. Its levels are taken modulo the numbers of levels.
pub data Trial { block: u8, a: u8, b: u8, c: u8, response: u8 }

pub data Shape { blocks: Count?, a: Count, b: Count, c: Count? }

fn numbered(name: Str, count: Int, is_block: Bool) -> Factor {
  Factor { name, levels: List.filled_by(count, level => "{level}"), is_block }
}

// Has just these runs, so some combinations are often empty.
pub fn scattered(shape: Shape, trials: [Trial]) -> Experiment {
  var factors = [numbered("a", shape.a, false), numbered("b", shape.b, false)].map(each => each)
  if shape.blocks is some(count) { factors.insert(0, numbered("block", count, true)) }
  if shape.c is some(count) { factors.push(numbered("c", count, false)) }
  runs = trials.map(trial => {
    var levels: List<Int> = [Int(trial.a) % shape.a, Int(trial.b) % shape.b]
    if shape.blocks is some(count) { levels.insert(0, Int(trial.block) % count) }
    if shape.c is some(count) { levels.push(Int(trial.c) % count) }
    Run { levels, response: F64(trial.response) }
  })

  Experiment { response: "y", factors, runs, lost_lines: [], unused: [] }
}
