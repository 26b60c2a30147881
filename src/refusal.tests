// What the command says of a confounded term, and whether its advice can be followed.
import shlex
import server/scenarios { run_command }
import ./command { refusal_of, with_tool }
import ./samples { as_table }

test "a confounded interaction is named" with scenarios {
  with_tool(() => {
    expect refusal_of("", samples.peas())
      == "N:P:K is confounded: these runs can't tell its effect from those of the blocks and other "
        + "terms. To leave it out, use --drop N:P:K"
    expect run_command("--drop N:P:K", input: samples.peas()).exit_code == 0
  })
}

test "a factor that only changes between blocks is refused" with scenarios {
  with_tool(() => {
    expect refusal_of("", "block,a,y\n1,p,1\n1,p,2\n2,q,4\n2,q,7\n")
      == "a is confounded: these runs can't tell its effect from those of the blocks and other "
        + "terms. To leave it out, use --ignore a"
  })
}

test "a whole-plot factor that only changes between blocks is refused" with scenarios {
  rows = """
    block,water,pen,seed,yield
    1,dry,1,A,31  1,dry,1,B,34  1,dry,2,A,30  1,dry,2,B,35
    2,wet,1,A,40  2,wet,1,B,44  2,wet,2,A,42  2,wet,2,B,45
    """
  with_tool(() => {
    expect refusal_of("-w water -u pen", as_table(rows))
      .contains("--ignore water in place of --whole water")
  })
}

test "the advice for a confounded whole-plot factor can be followed" with scenarios {
  rows = "block,a,pen,b,y 1,p,1,u,1 1,p,1,v,3 1,p,2,u,2 1,p,2,v,9 2,q,1,u,4 2,q,1,v,5 2,q,2,v,7"
  with_tool(() => {
    expect refusal_of("-u pen --whole a", as_table(rows))
      .ends_with("use --ignore a in place of --whole a")
    expect run_command("-u pen --ignore a", input: as_table(rows)).stdout.contains("\nPlot error ")
  })
}

test "the option that a refusal suggests is accepted" with scenarios {
  rows = "p,u,1\np,u,2\np,v,4\nq,u,6\n"
  between_blocks = "block,a,b,y\n1,p,u,1\n1,p,v,2\n2,q,u,4\n2,q,v,7\n2,q,v,8\n"
  (options, input) = each(("--drop N:P:b", "N:P,b,y\n{rows}"), ("-f a -f b -i a", between_blocks))
  with_tool(() => { expect run_command(options, input: input).stderr == "" })
}

test "the option that a refusal suggests is quoted for the shell" with scenarios {
  with_tool(() => {
    expect run_command("", input: "seed rate,b,y\np,u,1\np,u,2\np,v,4\nq,u,6\n").stderr
      .ends_with("use --drop 'seed rate:b'\n")
  })
}

test "following a refusal's advice gets an analysis, whatever the columns are called"
    with scenarios {
  name = each("a", "seed rate", "N:P", "b:c", "dose (mg)", "it's $5", "-x")
  options = each("", "-f b --factor={shlex.quote(name)}")
  rows = each(
    "1,p,u,1\n1,p,u,2\n1,p,v,4\n1,q,u,6\n",           // A combination is empty.
    "1,p,u,1\n1,p,v,2\n2,q,u,4\n2,q,v,7\n2,q,v,8\n",  // The factor is confounded.
    "1,p,u,1\n2,p,v,2\n2,q,u,4\n1,q,v,7\n1,q,v,8\n",  // The interaction is.
  )
  input = "block,{name},b,y\n{rows}"
  with_tool(() => {
    refused = run_command(options, input: input)
    advice = refused.stderr.trim().cut_text(", use ").1 else panic("there's no advice")
    expect run_command("{options} {advice}", input: input).stdout.contains("Analysis of variance")
  })
}
