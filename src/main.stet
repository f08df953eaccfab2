// The command line of glean.
import cli
import io
import json
import system
import ./allowance { Allowance, BadAllowance }
import ./extract
import ./items { BadItems }
import ./learn
import ./recipe { Recipe }
import ./refusal { Refusal }
import ./sample { BadMark }
import ./sheet { SheetStyle }

// Learns the fixed text around marked values, and pulls the same values from other notices.
type Command =
  // learn a recipe from a folder of notices with values marked as {{name=value}}
  | learn(samples: cli.File, LearnOptions)
  // apply a recipe to every file in a folder of notices
  | extract(recipe: cli.File, backlog: cli.File, ExtractOptions)

data LearnOptions {
  out: cli.File,      // where to save the recipe
  allow: List<Text>,  // allow these characters too, in the field NAME or a column such as item.name
}

data ExtractOptions {
  out: cli.File,  // a new or empty folder, for records.csv, any items.csv, review.csv and review/
  spreadsheet: Bool,  // mark the sheets as UTF-8, and put a ' before what could run as a formula
}

Command is cli.Cli
LearnOptions is cli.Cli { out as "-o --out RECIPE", allow as "--allow NAME=CHARACTERS" }
ExtractOptions is cli.Cli { out as "-o --out FOLDER" }

// Prints the message on standard error, with any control characters escaped, and returns the code.
fn report_error(exit_code: u8, message: Str) -> u8 {
  io.report(exit_code, "glean: {system.unquoted_line(message)}")
}

fn main() -> u8 {
  exit_code = run()

  // A print doesn't say if it failed, and the runtime would exit with 101 for that.
  if Stdout.flush() is :failed(_) { return report_error(2, "couldn't write to standard output") }
  exit_code
}

fn run() -> u8 {
  command = cli.read<Command>("glean", prints_help: false) catch e { return cli.report(e) }
  match command {
    :learn(samples, options) => run_learn(samples.path(), options.out.path(), options.allow)
    :extract(recipe, backlog, options) => {
      style: SheetStyle = if options.spreadsheet { :spreadsheet } else { :exact }
      run_extract(recipe.path(), backlog.path(), options.out.path(), style)
    }
  }
}

fn run_learn(samples: Path, recipe: Path, allow: [Text]) -> u8 {
  summary = learn.run(samples, recipe, allow.map(argument => Allowance.parse(argument))) catch e {
    return match e {
      BadMark(mark) => report_error(1, "{mark}")
      BadItems(problem) => report_error(1, "{problem}")
      Refusal(refusal) => report_error(1, "{refusal}")
      BadAllowance(problem) => report_error(2, "{problem}")
      learn.OutputProblem(:among_samples) => {
        report_error(2, "the recipe can't be saved among the samples")
      }
      learn.OutputProblem(:not_a_recipe) => {
        report_error(2, "-o names something that isn't a recipe, so it's left as it is")
      }
      io.Error(error) => report_error(2, "{error}")
    }
  }

  Console.print(summary)
  0
}

fn run_extract(recipe_file: Path, backlog: Path, out: Path, style: SheetStyle) -> u8 {
  (counts, has_list) = {
    recipe = Recipe.from_json(io.read(recipe_file))
    (extract.run(recipe, backlog, out, style), recipe.list is not none)
  } catch e {
    return report_error(2, match e {
      json.Error(error) => "the recipe is invalid: {error}"
      extract.OutputProblem(:inside_backlog) => "the output folder can't be inside the backlog"
      extract.OutputProblem(:not_empty) => "the output folder isn't empty"
      io.Error(error) => "{error}"
    })
  }

  var records = counts.records.with_noun("record", "records")
  if has_list {
    records.add(" with {counts.items.with_noun("item", "items")}")
  }

  Console.print("{records}, {counts.set_aside.with_commas()} set aside for review")

  var unread = List<Text>()
  if counts.unreadable > 0 { unread.push(counts.unreadable.with_noun("file", "files")) }
  if counts.lost_folders > 0 {
    unread.push(counts.lost_folders.with_noun("folder", "folders"))
  }

  if unread.is_empty() { return 0 }
  report_error(1, "couldn't read {unread.join(" and ")}: see review.csv")
}
