// The wirecheck command. Only this module reads or prints anything.
import cli
import io
import system
import ./pipeline { Pipeline }

// Checks how the jobs of a build pipeline are wired together, under each of its triggers.
data Options { command: Command }

type Command =
  | plan(file: cli.FileOrDash)  // list the jobs that run under each trigger

Options is cli.Cli { command as "COMMAND" }

// Why a pipeline couldn't be checked.
data Refusal { message: Text }

const exit_clean: u8 = 0
const exit_trouble: u8 = 2

fn load(file: cli.FileOrDash) -> Pipeline {
  bytes = io.reader_or_stdin(file.path()).read_all() catch e { fail Refusal { message: "{e}" } }
  text = bytes.utf8() else fail Refusal { message: "{file.text()}: it isn't UTF-8 text" }
  pipeline.read(text) catch mistake {
    fail Refusal { message: "{file.text()}:{mistake.line}: {mistake.message}" }
  }
}

fn plan(file: cli.FileOrDash) -> u8 {
  loaded = load(file)
  for name, trigger in loaded.triggers {
    Console.print("on {name}:")
    for job in loaded.jobs {
      state = if job.is_selected(trigger) { "runs   " } else { "skipped" }
      Console.print("  {state}  {job.name}")
    }
  }

  exit_clean
}

fn run(options: Options) -> u8 {
  match options.command {
    :plan(file) => plan(file)
  }
}

fn main() -> u8 {
  options = cli.read<Options>("wirecheck") catch e { return cli.report(e) }
  run(options) catch refusal {
    io.report(exit_trouble, "wirecheck: {system.unquoted_line(refusal.message)}")
  }
}
