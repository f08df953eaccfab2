// The command line of glean.
import cli
import io
import system
import ./learn
import ./learner { Refusal }
import ./sample { BadMark }

// Learns the fixed text around marked values, and pulls the same values from other notices.
type Command =
  // learn a recipe from a folder of notices with values marked as {{name=value}}
  | learn(samples: cli.File, LearnOptions)

data LearnOptions {
  out: cli.File,  // where to save the recipe
}

Command is cli.Cli
LearnOptions is cli.Cli { out as "-o --out RECIPE" }

// Prints the message on standard error, with any control characters escaped, and returns the code.
fn report_error(exit_code: u8, message: Str) -> u8 {
  io.report(exit_code, "glean: {system.unquoted_line(message)}")
}

fn main() -> u8 {
  command = cli.read<Command>("glean") catch e { return cli.report(e) }
  match command {
    :learn(samples, options) => run_learn(samples.path(), options.out.path())
  }
}

fn run_learn(samples: Path, recipe: Path) -> u8 {
  summary = learn.run(samples, recipe) catch e {
    return match e {
      BadMark(mark) => report_error(1, "{mark}")
      Refusal(refusal) => report_error(1, "{refusal}")
      learn.RecipeAmongSamples(_) => report_error(2, "the recipe can't be saved among the samples")
      io.Error(error) => report_error(2, "{error}")
    }
  }

  Console.print(summary)
  0
}
