// thin FILE
//
// Reads the description of a sample apple tree, and prints how to thin it.
import cli
import io
import system
import ./plan
import ./report
import ./tree

// Chooses which young apples to pull off a tree, for the most valuable crop.
data Options {
  file: cli.FileOrDash,  // the tree's description in JSON, or - for standard input
}

Options is cli.Cli { file as "FILE" }

// Prints the message on standard error, with any control characters escaped, and returns the code.
fn report_error(exit_code: u8, message: Str) -> u8 {
  io.report(exit_code, "thin: {system.unquoted_line(message)}")
}

fn main() -> u8 {
  // The report is of the plan that was chosen for the tree that was read.
  claim before report.write(sample, chosen, least) {
    (any tree.parse returned parsed { identical(parsed, sample) })
      and chosen == plan.choose(sample).best
      and least == plan.choose(sample).least
  }

  // All of it is printed, and nothing else, or the exit code says otherwise.
  claim every report.write returned output { result != 0 or io.printed() == output }

  // Only --help succeeds without a report.
  claim if result == 0 { report.write called or cli.report called }

  options = cli.read<Options>("thin") catch e { return cli.report(e) }
  input = io.reader_or_stdin(options.file.path()).read_all() catch e {
    return report_error(2, "{e}")
  }

  text = input.utf8() else return report_error(1, "the description isn't UTF-8 text")
  sample = tree.parse(text) catch e { return report_error(1, e.message) }
  planned = plan.choose(sample) catch e {
    name = sample.branches[e.limb].name
    return report_error(
      1,
      "with the fixed counts, no thinning was found that keeps branch \"{name}\" within its max_load_kg",
    )
  }

  output = report.write(sample, planned.best, planned.least)
  io.with_stdout(add => add(output)) catch e {
    return report_error(3, "the output is incomplete: {e}")
  }

  0
}
