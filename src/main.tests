// These tests run the real main on a simulated machine, and check what it reads and prints. The
// folder rules/ has a file of such tests for each group of rules.
import server/scenarios { CommandResult, run_command }

// Runs a command on a machine where the file `ci` holds this pipeline.
pub fn wirecheck(arguments: Str, pipeline: Str) -> CommandResult {
  var outcome = CommandResult {}
  scenarios.run(main, autostart: false, files: [("ci", pipeline)], () => {
    outcome = run_command(arguments)
  })

  outcome
}

// Runs a command on a machine whose standard input has this pipeline.
pub fn piped(arguments: Str, pipeline: Str) -> CommandResult {
  var outcome = CommandResult {}
  scenarios.run(main, autostart: false, () => { outcome = run_command(arguments, input: pipeline) })
  outcome
}

pub fn printed(lines: Str) -> CommandResult { CommandResult { stdout: "{lines}\n" } }

pub fn found(lines: Str) -> CommandResult { CommandResult { exit_code: 1, stdout: "{lines}\n" } }

pub fn refused(message: Str) -> CommandResult {
  CommandResult { exit_code: 2, stderr: "wirecheck: {message}\n" }
}

test "plan lists the jobs under each trigger" with scenarios {
  pipeline = """
    # Comments and blank lines are ignored.
    trigger push branch=main

    trigger nightly  # So is this.
    job build
    job lint
    """

  expect wirecheck("plan ci", pipeline) == printed("""
    on push:
      runs     build
      runs     lint
    on nightly:
      runs     build
      runs     lint
    """)
}

test "standard input is read, with a byte-order mark and Windows line endings" with scenarios {
  scenarios.run(main, autostart: false, () => {
    expect run_command("plan -", input: "\u{feff}trigger t\r\njob a\r\n")
      == printed("on t:\n  runs     a")
    expect run_command("plan -", input: [0xff]) == refused("-: it isn't UTF-8 text")
    expect run_command("plan gone") == refused(`"gone": no such file or folder`)
  })
}

test "a sound pipeline has no findings" with scenarios {
  expect wirecheck("check ci", "trigger t\njob a\njob b\nneeds a")
    == printed("checked 2 jobs under 1 trigger: 0 findings")
}

test "`*` reads the whole workspace, and making a file in a folder doesn't make the folder"
    with scenarios {
  pipeline = """
    trigger push
    repository src
    job build
      matrix os = linux mac
      output dist/\{os}
    job image
      input *
    job publish
      needs build
      input dist/linux/app dist/mac/app dist
    """

  expect wirecheck("check ci", pipeline) == found("""
    ci:6: on push: missing input: image reads *, which comes from build[os=linux] (not waited for), build[os=mac] (not waited for)
    ci:8: on push: missing input: publish reads dist, which no other job makes
    checked 4 jobs under 1 trigger: 2 findings
    """)
}

test "a wildcard doesn't hide a competing producer" with scenarios {
  pipeline = "trigger push\njob site\n  output dist/*.tar\njob pack\n  output dist/app.tar\n"
  expect wirecheck("{each("check", "plan")} ci", pipeline)
    == refused("ci:3: `dist/*.tar` has a wildcard, so name the files or their folder instead")
}

test "`*` and `?` are ordinary characters in a name that gets them from a variable" with scenarios {
  pipeline = """
    trigger t any=*
    job site
      matrix mark = ?
      output dist/\{any}.tar log\{mark}  # Why not *?
    job pack
      output dist/app.tar logs
    job ship
      needs site pack
      input dist/\{any}.tar log? dist/a\{any} dist/a*
    """

  expect wirecheck("check ci", pipeline) == found("""
    ci:7: on t: missing input: ship reads dist/a*, which no other job makes
    checked 3 jobs under 1 trigger: 1 finding
    """)
}

test "a modified name is read once, from any job that makes part of it, and is never made"
    with scenarios {
  pipeline = """
    trigger t
    template signing
      modifies dist key-\{trigger}
    job build
      output dist/app
    job sign
      extends signing
      needs build
      input ./dist key-t notes
      modifies log
    job publish
      needs sign
      input dist/app log
    """

  expect wirecheck("check ci", pipeline) == found("""
    ci:6: on t: missing input: sign reads key-t, which no other job makes
    ci:6: on t: missing input: sign reads notes, which no other job makes
    ci:6: on t: missing input: sign reads log, which no other job makes
    ci:11: on t: missing input: publish reads log, which no other job makes
    checked 3 jobs under 1 trigger: 4 findings
    """)
}

test "a name can be both a missing input and an unordered change" with scenarios {
  pipeline = "trigger push\njob sign\n  modifies app\njob publish\n  input app\n"
  expect wirecheck("check ci", pipeline) == found("""
    ci:2: on push: missing input: sign reads app, which no other job makes
    ci:4: on push: missing input: publish reads app, which no other job makes
    ci:4: on push: unordered change: publish reads app, which is modified by sign
    checked 2 jobs under 1 trigger: 3 findings
    """)
}

test "a change is unordered only under a trigger where both jobs run and neither waits"
    with scenarios {
  pipeline = """
    trigger push
    trigger nightly
    trigger release
    repository src
    job format
      when trigger != release
      modifies src
    job review
      when trigger == push
      after format
    job build
      after review
      input src/main.c
    """

  expect wirecheck("check ci", pipeline) == found("""
    ci:11: on nightly: unordered change: build reads src/main.c, which is modified by format
    checked 3 jobs under 3 triggers: 1 finding
    """)
}

test "a wildcard is refused in what a job modifies" with scenarios {
  pipeline =
    "trigger push\njob build\n  output dist\njob sign\n  needs build\n  modifies dist/*.whl\n"
  expect wirecheck("{each("check", "plan")} ci", pipeline)
    == refused("ci:6: `dist/*.whl` has a wildcard, so name the files or their folder instead")
}

test "wheels can be built from checked-in files, signed in place and gathered" with scenarios {
  pipeline = """
    trigger push
    trigger release tag=v1
    repository pyproject.toml src/
    job wheel
      matrix os = linux mac
      when os == linux or tag == v1
      input pyproject.toml src/pkg/main.py
      output dist/pkg-\{os}.whl
    job sign
      matrix os = linux mac
      when tag == v1
      needs wheel[os=\{os}]
      modifies dist/pkg-\{os}.whl
    job sums
      after wheel sign
      input dist/*
      output dist/SUMS
    job seal
      needs sums
      input dist/SUMS
      output dist/SUMS.sig
    """

  expect wirecheck("check ci", pipeline) == printed("checked 6 jobs under 2 triggers: 0 findings")
}

test "a pattern needs one supplier that finishes first, and none that races" with scenarios {
  pipeline = """
    trigger push
    trigger release tag=v1
    job test
      matrix os = linux mac windows
      when tag == ""
      output cov/\{os}.xml cov/\{os}.log
    job coverage
      after test[os=linux]
      input ./cov//*.xml
    job logs
      after test
      input cov/?.log
    """

  expect wirecheck("check ci", pipeline) == found("""
    ci:7: on push: missing input: coverage reads cov/*.xml, which comes from test[os=mac] (not waited for), test[os=windows] (not waited for)
    ci:10: on push: missing input: logs reads cov/?.log, which no other job makes
    ci:7: on release: missing input: coverage reads cov/*.xml, which comes from test[os=linux] (skipped), test[os=mac] (skipped), test[os=windows] (skipped)
    ci:10: on release: missing input: logs reads cov/?.log, which no other job makes
    checked 5 jobs under 2 triggers: 4 findings
    """)
}

test "unordered changes come last, and two racing modifiers get one each" with scenarios {
  pipeline = """
    trigger push
    job build
      output dist/app
    job sign
      needs build
      modifies dist
    job strip
      needs build
      input dist/app
      modifies dist/app
    job test
      needs build
      input dist/a*
    job publish
      needs sign strip
      tested-by test
      input dist/app
    """

  expect wirecheck("check ci", pipeline) == found("""
    ci:14: on push: early deployment: publish can start without test (not waited for)
    ci:4: on push: unordered change: sign reads dist, which is modified by strip
    ci:7: on push: unordered change: strip reads dist/app, which is modified by sign
    ci:11: on push: unordered change: test reads dist/a*, which is modified by sign, strip
    checked 5 jobs under 1 trigger: 4 findings
    """)
}

test "a blocked job's pattern only needs a supplier that runs" with scenarios {
  pipeline = """
    trigger push name=*
    trigger release name=v1
    job build
      output dist/v1.tar site/
    job approve
      when name == v1
    job publish
      needs approve
      input dist/\{name}.tar site/*.html
    """

  expect wirecheck("check ci", pipeline) == found("""
    ci:7: on push: waits on a skipped job: publish needs approve (skipped)
    ci:7: on push: missing input: publish reads dist/*.tar, which no other job makes
    ci:7: on release: missing input: publish reads dist/v1.tar, which comes from build (not waited for)
    ci:7: on release: missing input: publish reads site/*.html, which comes from build (not waited for)
    checked 3 jobs under 2 triggers: 4 findings
    """)
}

test "a pattern isn't merged with a name that's printed alike" with scenarios {
  pipeline = """
    trigger t any=*
    job build
      output a.tar
    job sign
      input *.tar ./*.tar \{any}.tar
      modifies \{any}.tar
    """

  expect wirecheck("check ci", pipeline) == found("""
    ci:4: on t: missing input: sign reads *.tar, which comes from build (not waited for)
    ci:4: on t: missing input: sign reads *.tar, which no other job makes
    checked 2 jobs under 1 trigger: 2 findings
    """)
}

test "`**` is refused in an input" with scenarios {
  pipeline =
    "trigger push\njob build\n  output dist\njob publish\n  needs build\n  input dist/**/*.whl\n"
  expect wirecheck("{each("check", "plan")} ci", pipeline)
    == refused("ci:6: `dist/**/*.whl` has the wildcard `**`, so name the folder instead")
}

test "a job can do without an optional input whose maker is skipped" with scenarios {
  pipeline = """
    trigger push
    trigger nightly
    repository src
    job warm
      when trigger == nightly
      output cache/
    job build
      after warm
      input src
      optional-input cache/deps
      output dist/app
    """

  expect wirecheck("check ci", pipeline) == printed("checked 2 jobs under 2 triggers: 0 findings")
}

test "an optional input can have no maker, and can come from a template" with scenarios {
  pipeline = """
    trigger push branch=main
    template cached
      optional-input cache/\{os}-\{branch}/ timings/*.json
    job test
      extends cached
      matrix os = linux mac
      optional-input .env
      output cov/\{os}.xml
    """

  expect wirecheck("check ci", pipeline) == printed("checked 2 jobs under 1 trigger: 0 findings")
}

test "an optional input's maker can wait for its reader" with scenarios {
  pipeline = """
    trigger push
    repository src
    job lint
      optional-input *
    job build
      needs lint
      input src
      output dist
    """

  expect wirecheck("check ci", pipeline) == printed("checked 2 jobs under 1 trigger: 0 findings")
}

test "an optional input isn't missed when its reader or its maker is blocked" with scenarios {
  pipeline = """
    trigger push
    trigger release
    job fetch
      when trigger == push
      output texts.po
    job docs
      needs fetch
      optional-input theme.css
      input texts.po
      output manual.pdf
    job publish
      after docs
      optional-input manual.pdf
    """

  expect wirecheck("check ci", pipeline) == found("""
    ci:6: on release: waits on a skipped job: docs needs fetch (skipped)
    ci:6: on release: missing input: docs reads texts.po, which comes from fetch (skipped)
    checked 3 jobs under 2 triggers: 2 findings
    """)
}

test "a required name stays required, whatever is optional beside it" with scenarios {
  pipeline = """
    trigger push
    template lenient
      optional-input ./keys//\{os}.pem notes.txt cache
    job sign
      extends lenient
      matrix os = linux
      input keys/linux.pem cache/index
      modifies notes.txt
    """

  expect wirecheck("check ci", pipeline) == found("""
    ci:4: on push: missing input: sign[os=linux] reads keys/linux.pem, which no other job makes
    ci:4: on push: missing input: sign[os=linux] reads cache/index, which no other job makes
    ci:4: on push: missing input: sign[os=linux] reads notes.txt, which no other job makes
    checked 1 job under 1 trigger: 3 findings
    """)
}

test "an optional input can get an unordered change, after the job's other names" with scenarios {
  pipeline = """
    trigger push
    repository src docs
    job format
      modifies src docs
    job site
      optional-input docs/*.md
      input src/api.py
    """

  expect wirecheck("check ci", pipeline) == found("""
    ci:5: on push: unordered change: site reads src/api.py, which is modified by format
    ci:5: on push: unordered change: site reads docs/*.md, which is modified by format
    checked 2 jobs under 1 trigger: 2 findings
    """)
}

test "a name that's both optional and required counts once, in its required place" with scenarios {
  pipeline = """
    trigger t any=*
    repository src
    template lenient
      optional-input src/z src/c ./src/*.h src/*.c src//a src/z/
    job format
      modifies src
    job build
      extends lenient
      modifies src/c
      input src/a src/*.h src/\{any}.c
    """

  // The pattern src/*.c stays optional, since the required name only looks like it.
  expect wirecheck("check ci", pipeline) == found("""
    ci:5: on t: unordered change: format reads src, which is modified by build
    ci:7: on t: unordered change: build reads src/a, which is modified by format
    ci:7: on t: unordered change: build reads src/*.h, which is modified by format
    ci:7: on t: unordered change: build reads src/*.c, which is modified by format
    ci:7: on t: unordered change: build reads src/c, which is modified by format
    ci:7: on t: unordered change: build reads src/z, which is modified by format
    ci:7: on t: unordered change: build reads src/*.c, which is modified by format
    checked 2 jobs under 1 trigger: 7 findings
    """)
}

test "an optional input can't be read while another job is making it" with scenarios {
  name = each("cache/deps", "cache", "cache/deps/index", "cache/*", "*")
  pipeline = """
    trigger push
    trigger nightly
    job warm
      when trigger == nightly
      output cache/deps
    job build
      optional-input {name}
      output cache/own
    """

  expect wirecheck("check ci", pipeline) == found("""
    ci:6: on nightly: unordered change: build reads {name}, which is made by warm
    checked 2 jobs under 2 triggers: 1 finding
    """)
}

test "an optional input gets one finding, which names its racing modifiers or else its makers"
    with scenarios {
  pipeline = """
    trigger t
    job warm
      matrix os = linux mac bsd
      output cache/\{os}
    job trim
      needs warm
      modifies cache/mac
    job build
      after warm[os=linux]
      optional-input cache cache/*s* cache/linux
    """

  expect wirecheck("check ci", pipeline) == found("""
    ci:8: on t: unordered change: build reads cache, which is modified by trim
    ci:8: on t: unordered change: build reads cache/*s*, which is made by warm[os=bsd]
    checked 5 jobs under 1 trigger: 2 findings
    """)
}

test "a required name that races with its maker is only a missing input" with scenarios {
  pipeline = """
    trigger t
    template strict
      input cache
    job warm
      output cache
    job build
      extends strict
      optional-input cache/ cache/deps
    """

  expect wirecheck("check ci", pipeline) == found("""
    ci:6: on t: missing input: build reads cache, which comes from warm (not waited for)
    ci:6: on t: unordered change: build reads cache/deps, which is made by warm
    checked 2 jobs under 1 trigger: 2 findings
    """)
}

test "an optional input changes nothing in the plan" with scenarios {
  pipeline = """
    trigger push
    trigger nightly
    job warm
      when trigger == nightly
      output cache
    job build
      after warm
      optional-input cache/deps
    """

  expect wirecheck("plan ci", pipeline) == printed("""
    on push:
      skipped  warm
      runs     build
    on nightly:
      runs     warm
      runs     build
    """)
}

test "a finding names four jobs, and counts the rest" with scenarios {
  expect wirecheck("check ci", "trigger t\njob a\nmatrix n = 1 2 3 4 5 6\noutput x") == found("""
    ci:2: on t: competing producers: x is made by a[n=1], a[n=2], a[n=3], a[n=4] and 2 more
    checked 6 jobs under 1 trigger: 1 finding
    """)
}

const example: Str = embed "../examples/release.ci"

test "the example has the findings that README.md shows" with scenarios {
  expect wirecheck("check ci", example) == found("""
    ci:11: on nightly: competing producers: dist/app-linux-x64 is made by build[os=linux,arch=x64], fuzz
    ci:28: on release: waits on a skipped job: announce needs manual (skipped)
    ci:32: on release: missing input: publish reads dist/manual.pdf, which comes from manual (skipped)
    ci:32: on release: early deployment: publish can start without test[os=windows,arch=x64] (not waited for)
    checked 10 jobs under 3 triggers: 4 findings
    """)
}

test "wherever a file is cut short, it's refused or has a job to check under a trigger" {
  for end in 0..=example.size {
    loaded = pipeline.read(example[..end]) catch _ { continue }
    expect not loaded.jobs.is_empty() and not loaded.triggers.is_empty()
  }
}

test "the pipeline file's own name can't break or fake a line of the report" with scenarios {
  pipeline = "trigger t\njob a\ninput x\njob b\nwhen trigger != t"
  scenarios.run(main, autostart: false, files: [("a\n\u{1b}[8m", pipeline)], () => {
    expect run_command("check 'a\n\u{1b}[8m'") == found("""
      a\u{fffd}\u{fffd}[8m:2: on t: missing input: a reads x, which no other job makes
      a\u{fffd}\u{fffd}[8m:4: note: b is skipped under every trigger, so it wasn't checked
      checked 2 jobs under 1 trigger: 1 finding
      """)
  })
}
