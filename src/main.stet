// testpack DESCRIPTION FOLDER
import cli
import error
import io
import ./access
import ./output
import ./pack { Pack }
import ./plan { GroupPlan }
import ./syntax/mistakes
import ./syntax/parser

// Builds the test inputs that DESCRIPTION asks for, and saves them in a new FOLDER.
data Options {
  description: cli.File,
  folder: cli.File,
  seed: Int?,  // use this seed in place of the description's
}

Options is cli.Cli { description as "DESCRIPTION", folder as "FOLDER" }

fn run(options: Options) {
  var description = parser.parse(io.read_text(options.description.path()))
  if options.seed is some(seed) { description.seed = seed }

  plans = plan.plan_groups(description)
  print_summary(output.save(options.folder.path(), description, plans), plans)
}

fn print_summary(pack: Pack, plans: [GroupPlan]) {
  for at, group in pack.description.groups {
    points = group.points.with_noun("point", "points")
    Console.print(
      "group {group.name} ({points}): {pack.tests_in(at).size.with_noun("test", "tests")}"
    )
    for case, problem in plans[at].skipped {
      Console.print("  without case {case}, as {problem.message().replace("\n", "\n  ")}")
    }
  }

  repeats = pack.tests.values().sum(test => test.origins.size - 1).with_noun("repeat", "repeats")
  Console.print("wrote {pack.tests.size.with_noun("input", "inputs")}, and left out {repeats}")
}

fn report(exit_code: u8, message: Str) -> u8 {
  io.print_error("testpack: {message}")
  exit_code
}

fn main() -> u8 {
  options = cli.read<Options>("testpack") catch e { return cli.report(e) }
  run(options) catch failure {
    return match failure {
      mistakes.Mistake(mistake) => report(1, mistake.message)
      plan.Refusal(refusal) => report(1, refusal.message)
      access.Problem(problem) =>
        report(2, "{options.folder.path()}: can't keep who may enter it, as {problem.reason}")
      io.Error(e) => report(2, "{e}")
      error.Error(e) => report(2, e.operator_message())
    }
  }

  0
}
