// The wirecheck command. Only this module reads or prints anything.
import cli
import io
import printf
import system { Stdout }
import ./findings { Finding, is_true }
import ./pipeline { Pipeline }
import ./report { Report }
import ./schedule { Task }
import ./source { Trigger }

// Checks how the jobs of a build pipeline are wired together, under each of its triggers.
data Options { command: Command }

type Command =
  | check(file: cli.FileOrDash)  // report what goes wrong under each trigger
  | plan(file: cli.FileOrDash)   // list the jobs that run under each trigger

Options is cli.Cli { command as "COMMAND" }

// Why a pipeline couldn't be checked, or the result couldn't be shown.
data Refusal { message: Text }

const exit_clean: u8 = 0
const exit_findings: u8 = 1
const exit_trouble: u8 = 2

fn load(file: cli.FileOrDash) -> Pipeline {
  bytes = io.reader_or_stdin(file.path()).read_all() catch e { fail Refusal { message: "{e}" } }
  text = bytes.utf8() else fail Refusal { message: "{file.text()}: it isn't UTF-8 text" }
  pipeline.read(text) catch mistake {
    fail Refusal { message: "{file.text()}:{mistake.line}: {mistake.message}" }
  }
}

spec fn is_sound_under(loaded: Pipeline, trigger: Trigger) -> Bool {
  opaque

  any tasks: List<Task> {
    loaded.has_tasks(trigger, tasks)
      and every finding: Finding { not is_true(finding, tasks, loaded.repository) }
  }
}

spec fn goes_wrong_under(loaded: Pipeline, trigger: Trigger) -> Bool {
  opaque

  any tasks: List<Task> {
    loaded.has_tasks(trigger, tasks)
      and any finding: Finding { is_true(finding, tasks, loaded.repository) }
  }
}

fn check(loaded: Pipeline, file_name: Str) -> u8 {
  claim match result {
    0 => every _, trigger in loaded.triggers { is_sound_under(loaded, trigger) }
    1 => any _, trigger in loaded.triggers { goes_wrong_under(loaded, trigger) }
    else => false
  }

  var count = 0, unchecked = List.filled_by<Size>(loaded.jobs.size, job => job)
  for _, trigger in loaded.triggers {
    outcome = Report(loaded, trigger)
    unchecked.retain(job => not outcome.selects(job))
    lines = outcome.finding_lines(file_name)
    for line in lines { Console.print(line) }
    count += lines.size
  }

  // These aren't findings, since nothing goes wrong under any trigger. But one may be missing.
  for at in unchecked {
    job = loaded.jobs[at]
    Console.print(
      "{file_name}:{job.line}: note: {job.name} is skipped under every trigger, so it wasn't checked"
    )
  }

  checked = "{loaded.jobs.size.with_noun("job")} under {loaded.triggers.size.with_noun("trigger")}"
  Console.print("checked {checked}: {count.with_noun("finding")}")
  if count == 0 { exit_clean } else { exit_findings }
}

fn plan(loaded: Pipeline) -> u8 {
  for _, trigger in loaded.triggers {
    for line in report.plan_lines(loaded, trigger) { Console.print(line) }
  }

  exit_clean
}

fn run(options: Options) -> u8 {
  exit_code = match options.command {
    :check(file) => check(load(file), printf.replace_control_chars(file.text()))
    :plan(file) => plan(load(file))
  }

  if Stdout.flush() is :failed(_) { fail Refusal { message: "the output couldn't be written" } }
  exit_code
}

fn main() -> u8 {
  options = cli.read<Options>("wirecheck") catch e { return cli.report(e) }
  run(options) catch refusal {
    io.report(exit_trouble, "wirecheck: {system.unquoted_line(refusal.message)}")
  }
}
