// Which runs are in one whole plot, and what --whole and --unit may name.

const tanks =
  "diet,block,salt,y,tank\n" + "p,1,u,1,A\np,1,v,2,A\np,1,u,4,B\nq,1,u,3,A\nq,2,v,5,A\nq,2,u,NA,B\n"

fn plots_line(text: Str, roles: Roles) -> Text {
  outcome(text, roles).cut_text("\nRuns ").0.cut_text("\nPlots     ").1 else "none"
}

test "the layout counts the whole plots that have a result, and lists their columns" {
  expect plots_line(tanks, Roles { response: "y" }) == "none"
  expect plots_line(tanks, Roles { unit: "tank" }) == "3 whole plots (block, tank)"
  expect plots_line(tanks, Roles { response: "y", factors: ["diet"], whole: ["diet", "diet"] })
    == "3 whole plots (block, diet)"
  expect plots_line(tanks, Roles { whole: ["salt", "diet"], unit: "tank" })
    == "5 whole plots (block, diet, salt, tank)"
}

test "the unit has no other role, whatever it's called" {
  unit = each("tank", "rep", "Blocks")
  found = read(tanks.replace("tank", unit), Roles { unit })
  expect found.response == "y" and found.unused.is_empty()
  expect found.factors.map(factor => factor.name) == ["block", "diet", "salt"]
  expect found.factors[0].levels == ["1", "2"]
}

test "giving the unit another role is refused" {
  roles = each(
    Roles { response: "tank" },
    Roles { factors: ["tank"] },
    Roles { blocks: ["tank"] },
    Roles { ignored: ["tank"] },
  )
  expect problem(tanks, Roles { ..roles, unit: "tank" }) == "the options name tank twice"
  expect problem(tanks, Roles { unit: "pen" }).starts_with("there's no column \"pen\"")
}

test "only a factor can be applied to whole plots" {
  (text, roles, name) = each(
    (trial, Roles {}, each("id", "Block", "site", "nothing")),
    (trial, Roles { response: "y" }, "y"),
    (tanks[..], Roles { unit: "tank", ignored: ["salt"] }, each("tank", "salt")),
  )
  expect problem(text, Roles { ..roles, whole: [name] })
    == "\"{name}\" isn't one of the factors, so --whole can't name it"
}

test "a blank unit label is refused, unless the run was lost" {
  roles = Roles { unit: "tank" }
  expect problem("{tanks}q,2,u,6, \n", roles)
    == "line 8: tank is blank. Fill in its whole plot's label"
  expect plots_line("{tanks}q,2,u,NA,\n", roles) == plots_line(tanks, roles)
}

data Subplot { place: Plot, water: Bool, unit: u8 }

test "two runs are in one whole plot exactly when their blocks, whole-plot factors and unit agree" (
  drawn: List<Subplot>,
) {
  (has_whole, has_unit) = each((true, false), (false, true), (true, true))
  all = drawn.first_items(20)
    + nested_plots.map(place => Subplot { place, water: place.label == 0, unit: 0 })
  cells = ["1", "1-1", "1.0", "NA"]
  var text = "rep,block,water,tank,seed,y\n", keys = List<List<u8>>()
  for n, run in all {
    (replicate, label, unit) = (run.place.replicate % 2, run.place.label % 2, run.unit % 4)
    water: u8 = if run.water { 1 } else { 0 }
    text.add([replicate, label, water, unit].map(k => cells[k]).join(","))
    text.add(",{n % 2},{if run.place.is_lost { "" } else { "{n}" }}\n")
    if not run.place.is_lost {
      keys.push([
        replicate,
        label,
        if has_whole { water } else { 0 },
        if has_unit { unit } else { 0 },
      ])
    }
  }

  var roles = Roles {}
  if has_whole { roles.whole = ["water"] }
  if has_unit { roles.unit = "tank" }
  found = read(text, roles)
  expect found.plots?.count == Set.of(keys).size
  for i, run in found.runs {
    for j, other in found.runs { expect (run.plot == other.plot) == (keys[i] == keys[j]) }
  }
}
