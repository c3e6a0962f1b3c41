// These tests run the real main on a simulated machine, and check what it reads and prints. The
// folder rules/ has a file of such tests for each group of rules.
import server/scenarios { CommandResult, run_command }

// Runs a command on a machine where the file `ci` holds this pipeline.
pub fn wirecheck(arguments: Str, pipeline: Str) -> CommandResult {
  var outcome = CommandResult {}
  scenarios.run(main, autostart: false, files: [("ci", pipeline)], () => {
    outcome = run_command(arguments)
  })

  outcome
}

// Runs a command on a machine whose standard input has this pipeline.
pub fn piped(arguments: Str, pipeline: Str) -> CommandResult {
  var outcome = CommandResult {}
  scenarios.run(main, autostart: false, () => { outcome = run_command(arguments, input: pipeline) })
  outcome
}

pub fn printed(lines: Str) -> CommandResult { CommandResult { stdout: "{lines}\n" } }

pub fn found(lines: Str) -> CommandResult { CommandResult { exit_code: 1, stdout: "{lines}\n" } }

pub fn refused(message: Str) -> CommandResult {
  CommandResult { exit_code: 2, stderr: "wirecheck: {message}\n" }
}

test "plan lists the jobs under each trigger" with scenarios {
  pipeline = """
    # Comments and blank lines are ignored.
    trigger push branch=main

    trigger nightly  # So is this.
    job build
    job lint
    """

  expect wirecheck("plan ci", pipeline) == printed("""
    on push:
      runs     build
      runs     lint
    on nightly:
      runs     build
      runs     lint
    """)
}

test "standard input is read, with a byte-order mark and Windows line endings" with scenarios {
  scenarios.run(main, autostart: false, () => {
    expect run_command("plan -", input: "\u{feff}trigger t\r\njob a\r\n")
      == printed("on t:\n  runs     a")
    expect run_command("plan -", input: [0xff]) == refused("-: it isn't UTF-8 text")
    expect run_command("plan gone") == refused(`"gone": no such file or folder`)
  })
}

test "a sound pipeline has no findings" with scenarios {
  expect wirecheck("check ci", "trigger t\njob a\njob b\nneeds a")
    == printed("checked 2 jobs under 1 trigger: 0 findings")
}

test "a finding names four jobs, and counts the rest" with scenarios {
  expect wirecheck("check ci", "trigger t\njob a\nmatrix n = 1 2 3 4 5 6\noutput x") == found("""
    ci:2: on t: competing producers: x is made by a[n=1], a[n=2], a[n=3], a[n=4] and 2 more
    checked 6 jobs under 1 trigger: 1 finding
    """)
}

const readme: Str = embed "../README.md"
const short_example: Str = embed "../examples/short.ci"

// Returns the lines as README.md shows them.
fn indented(text: Str) -> Text {
  text.lines().map(line => if line.is_empty() { "\n" } else { "    {line}\n" }).join("")
}

test "README.md's pipeline runs as it's shown" with scenarios {
  scenarios.run(main, autostart: false, files: [("examples/short.ci", short_example)], () => {
    outcome = run_command("check examples/short.ci")
    expect outcome.exit_code == 1
    expect readme.contains(indented(short_example)) and readme.contains(indented(outcome.stdout))
  })
}

const example: Str = embed "../examples/release.ci"

test "the longer example goes wrong at night and on release day" with scenarios {
  expect wirecheck("check ci", example) == found("""
    ci:11: on nightly: competing producers: dist/app-linux-x64 is made by build[os=linux,arch=x64], fuzz
    ci:28: on release: waits on a skipped job: announce needs manual (skipped)
    ci:32: on release: missing input: publish reads dist/manual.pdf, which comes from manual (skipped)
    ci:32: on release: early deployment: publish can start without test[os=windows,arch=x64] (not waited for)
    checked 10 jobs under 3 triggers: 4 findings
    """)
}

test "wherever a file is cut short, it's refused or has a job to check under a trigger" {
  for end in 0..=example.size {
    loaded = pipeline.read(example[..end]) catch _ { continue }
    expect not loaded.jobs.is_empty() and not loaded.triggers.is_empty()
  }
}

test "the pipeline file's own name can't break or fake a line of the report" with scenarios {
  pipeline = "trigger t\njob a\ninput x\njob b\nwhen trigger != t"
  scenarios.run(main, autostart: false, files: [("a\n\u{1b}[8m", pipeline)], () => {
    expect run_command("check 'a\n\u{1b}[8m'") == found("""
      a\u{fffd}\u{fffd}[8m:2: on t: missing input: a reads x, which no other job makes
      a\u{fffd}\u{fffd}[8m:4: note: b is skipped under every trigger, so it wasn't checked
      checked 2 jobs under 1 trigger: 1 finding
      """)
  })
}
