// These tests run the real main on a simulated machine.
import tasks
import server/scenarios { CommandResult, run_command, start_command }

const small =
  "plot,block,dose,yield\n1,I,5,4\n2,I,10,7\n3,II,5,5\n4,II,10,9\n5,III,5,7\n6,III,10,\n"

fn with_tool(scene: fn()) {
  scenarios.run(main, autostart: false, files: [("small", small)], scene)
}

fn refusal(message: Str) -> CommandResult {
  CommandResult { exit_code: 1, stderr: "anova: {message}\n" }
}

test "the report begins with the layout" with scenarios {
  layout = """
    Response  yield
    Block     block (3 levels: I, II, III)
    Factor    dose (2 levels: 5, 10)
    Not used  plot (no value repeats)
    Runs      5 with a result
    Lost      1 (line 7)
    """
  with_tool(() => {
    expect run_command("small").stdout.starts_with(layout)
    expect run_command("", input: small) == run_command("small")
    expect run_command("-", input: small) == run_command("small")
  })
}

test "an interaction with an empty combination is refused, unless it's left out" with scenarios {
  input = "a,b,y\np,u,1\np,u,2\np,v,4\nq,u,6\nq,v,NA\n"
  with_tool(() => {
    expect run_command("", input: input) == refusal(
      "the interaction a:b has an empty combination: there's no result for a=q, b=v. "
        + "To leave the interaction out, use --drop a:b"
    )
    expect run_command("--drop a:b", input: input).exit_code == 0
    expect run_command("--order 1", input: input) == run_command("--drop b:a", input: input)
  })
}

test "each kind of mistake has its exit code" with scenarios {
  with_tool(() => {
    expect run_command("small -r block")
      == refusal("line 2: the response, block, is \"I\", which isn't a number")
    expect run_command("x")
      == CommandResult { exit_code: 2, stderr: "anova: \"x\": no such file or folder\n" }
    expect run_command("--wrong").exit_code == 2
    expect run_command("--help").stdout.contains("usage")
  })
}

test "a damaged table is analyzed or refused, with no panic or hang" (position: u16, byte: u8?) {
  var input = copy small.bytes
  index = Int(position) % input.size
  if byte is some(new_byte) { input[index] = new_byte } else { input.truncate(index) }
  options = Options {
    file: none,
    response: none,
    factors: [],
    blocks: [],
    ignored: [],
    order: none,
    dropped: [],
  }

  _ = tasks.isolated(
    limits: tasks.Limits { cpu: :total(10s), memory: 1 << 28 },
    () => analyze(input, options).size catch _ { 0 },
  )
}

test "a reader that goes away ends the tool with 141" with scenarios {
  with_tool(() => {
    process = start_command("small")
    process.close_output()
    expect process.wait_for_exit(1m) == 141
  })
}
