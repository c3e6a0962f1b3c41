// These tests run the real main on a simulated machine.
import server/scenarios { CommandResult, run_command }

// Runs a command on a machine where the file `ci` holds this pipeline.
fn wirecheck(arguments: Str, pipeline: Str) -> CommandResult {
  var outcome = CommandResult {}
  scenarios.run(main, autostart: false, files: [("ci", pipeline)], () => {
    outcome = run_command(arguments)
  })

  outcome
}

fn printed(lines: Str) -> CommandResult { CommandResult { stdout: "{lines}\n" } }

fn refused(message: Str) -> CommandResult {
  CommandResult { exit_code: 2, stderr: "wirecheck: {message}\n" }
}

test "plan lists the jobs under each trigger" with scenarios {
  pipeline = """
    # Comments and blank lines are ignored.
    trigger push branch=main

    trigger nightly  # So is this.
    job build
    job lint
    """

  expect wirecheck("plan ci", pipeline) == printed("""
    on push:
      runs     build
      runs     lint
    on nightly:
      runs     build
      runs     lint
    """)
}

test "standard input is read, with a byte-order mark and Windows line endings" with scenarios {
  scenarios.run(main, autostart: false, () => {
    expect run_command("plan -", input: "\u{feff}trigger t\r\njob a\r\n")
      == printed("on t:\n  runs     a")
    expect run_command("plan -", input: [0xff]) == refused("-: it isn't UTF-8 text")
    expect run_command("plan gone") == refused(`"gone": no such file or folder`)
  })
}

test "a malformed file is refused" with scenarios {
  (pipeline, message) = each(
    ("", "1: no trigger is listed"),
    ("trigger t\ntrigger t", "2: there's already a trigger named t"),
    ("trigger t a=1 a=2", "1: a already has a value"),
    ("trigger t trigger=u", "1: trigger already has a value"),
    ("trigger t branch", "1: expected `=` at the end of the line"),
    ("trigger t\njob a\njob a", "3: a is already defined, on line 2"),
    ("trigger t\njob a b", "2: expected the end of the line, but found `b`"),
    ("trigger t\njob a\n  ouptut x", "3: `ouptut` isn't a keyword"),
  )

  expect wirecheck("plan ci", pipeline) == refused("ci:{message}")
}

test "a job is skipped unless all of its conditions hold" with scenarios {
  pipeline = """
    trigger push branch=main
    trigger release tag=v1.2
    job build
      when branch != ""
    job publish
      when tag matches v*
      when trigger != push
    job preview
      when trigger == release
      when tag matches *-rc*
    """

  expect wirecheck("plan ci", pipeline) == printed("""
    on push:
      runs     build
      skipped  publish
      skipped  preview
    on release:
      skipped  build
      runs     publish
      skipped  preview
    """)
}

test "a misplaced or misspelled condition is refused" with scenarios {
  (pipeline, message) = each(
    ("job a\ntrigger t\nwhen trigger == t", "3: `when` has to be under a job"),
    ("trigger t branch=main\njob a\nwhen not brnach == main", "3: no trigger sets brnach"),
    ("trigger nightly\njob a\nwhen trigger != nighty", "3: there's no trigger named nighty"),
  )

  expect wirecheck("plan ci", pipeline) == refused("ci:{message}")
}
