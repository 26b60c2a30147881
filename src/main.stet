// The command: reads the options and the run table, and prints the report.
import cli
import io
import system
import ./codes
import ./experiment { Experiment }
import ./fit { Fit }
import ./means { Means }
import ./model { Model }
import ./refusal { Refusal }
import ./report
import ./roles { Roles }
import ./sheet { BadTable }
import ./term_names
import ./tukey { Alpha, Tukey }

type Order = Int where it >= 1

// Prints the analysis of variance of a factorial experiment, and its adjusted treatment means with
// Tukey letters. FILE is a CSV table with a header and a row for each run. With no FILE, it reads
// standard input.
data Options {
  file: cli.FileOrDash?,
  response: Text?,      // the column that was measured (default: the last with no other role)
  factors: List<Text>,  // a column that's a factor (default: all the others)
  blocks: List<Text>,   // a column of blocks, besides any called block, rep or replicate
  ignored: List<Text>,  // a column to leave out
  whole: List<Text>,    // a factor that was applied to whole plots
  unit: Text?,          // a column of whole-plot labels, such as tanks
  order: Order?,        // pool interactions of more than N factors into the error
  dropped: List<Text>,  // pool this interaction, and those that contain it, into the error
  tables: List<Text>,   // print the means of just this factor or combination of factors
  alpha: Alpha = 0.05,  // the significance level for each table of means
  pairs: Bool,          // also print each comparison
}

Options is cli.Cli {
  file as "FILE",
  response as "-r --response COLUMN",
  factors as "-f --factor COLUMN",
  blocks as "-b --block COLUMN",
  ignored as "-i --ignore COLUMN"

  whole as "-w --whole FACTOR"
  unit as "-u --unit COLUMN"
  order as "--order N"
  dropped as "--drop A:B"
  tables as "-m --means A:B"
  alpha as "-a --alpha P"
  pairs as "-p --pairs"
}

spec fn any_code_is_a_range() -> Bool {
  any Tukey.new(_, _, _) returned tested {
    any code in tested.codes { code.bytes.has('-') }
  }
}

fn full_report(found: Experiment, options: Options) -> Text {
  // No refusal is swallowed, and the model that's printed is the one that was chosen.
  claim if succeeds {
    Model.new never failed and Fit.new never failed and Means.new never failed
  }

  claim before report.variance(_, printed, _) {
    last Model.new returned chosen and identical(printed, chosen)
  }

  // The model is of these runs, and no limit or dropped interaction is added to the user's.
  claim before Model.new(given, scope) {
    identical(given, found)
      and scope.highest_order == options.order
      and scope.dropped.size == options.dropped.size
  }

  // Tukey's test gets the degrees of freedom that the terms leave of the runs that have a result,
  // and Plot error has its own share of them.
  claim before Tukey.new(_, errors, alpha) {
    identical(alpha, options.alpha)
      and last Model.new returned chosen
      and errors.plots?.df == chosen.plot_df
      and chosen.terms.sum(term => term.df) + (chosen.plot_df else 0) + errors.runs.df
        == found.runs.size - 1
  }

  // Ranges are explained exactly when one of the tables has a code that's a range.
  claim before report.legend(_, explains_ranges) { explains_ranges == any_code_is_a_range() }
  claim report.legend.calls.size <= 1
  claim if succeeds { not any_code_is_a_range() or report.legend called }

  dropped = options.dropped.map(name => term_names.parse_interaction(found, name))
  asked = options.tables.map(name => term_names.parse_factors(found, name))
  chosen = Model(found, model.Scope { highest_order: options.order, dropped })
  fit = Fit(found, chosen)

  var sections: List<Text> = [report.layout(found), report.variance(found, chosen, fit)]
  tables = if asked.is_empty() { means.usual_tables(found, chosen) } else { asked }
  var has_range = false
  for factors in tables {
    invariant has_range == any_code_is_a_range()
    invariant if has_range { fit.errors() is not none }

    adjusted = Means(found, fit, factors)
    tested = fit.errors().map(errors => Tukey(adjusted.treatments, errors, options.alpha))
    sections.push(report.adjusted_means(found, fit, adjusted, tested))
    if tested is some(shown) and codes.any_has_range(shown.codes) { has_range = true }
    if options.pairs and tested is some(comparisons) {
      sections.push(report.pairs(found, fit, adjusted, comparisons))
    }
  }

  if fit.errors() is not none { sections.push(report.legend(options.alpha, has_range)) }
  sections.join("\n")
}

fn analyze(input: [u8], options: Options) -> Text {
  // The report is of just the runs that were read, and a refusal is passed on.
  claim before full_report(given, _) {
    last experiment.read returned whole and identical(given, whole)
  }

  claim if succeeds { full_report never failed and full_report returned result }

  roles = Roles {
    response: options.response,
    factors: options.factors,
    blocks: options.blocks,
    ignored: options.ignored,
    whole: options.whole,
    unit: options.unit,
  }

  found = experiment.read(input, roles)
  full_report(found, options) catch Refusal(refusal) {
    fail BadTable { message: refusal.explain(found) }
  }
}

fn report_error(exit_code: u8, message: Str) -> u8 {
  io.report(exit_code, "anova: {system.unquoted_line(message)}")
}

fn main() -> u8 {
  options = cli.read<Options>("anova") catch e { return cli.report(e) }
  input = io.reader_or_stdin(options.file?.path()).read_all() catch e {
    return report_error(2, "{e}")
  }

  output = analyze(input, options) catch e { return report_error(1, e.message) }
  io.with_stdout(printer => printer(output)) catch e {
    return report_error(3, "the output is incomplete: {e.text()}")
  }

  0
}
