// These tests run the real main on a simulated machine.
import server/scenarios { CommandResult, run_command }

// Runs a command on a machine where the file `ci` holds this pipeline.
fn wirecheck(arguments: Str, pipeline: Str) -> CommandResult {
  var outcome = CommandResult {}
  scenarios.run(main, autostart: false, files: [("ci", pipeline)], () => {
    outcome = run_command(arguments)
  })

  outcome
}

fn printed(lines: Str) -> CommandResult { CommandResult { stdout: "{lines}\n" } }

fn found(lines: Str) -> CommandResult { CommandResult { exit_code: 1, stdout: "{lines}\n" } }

fn refused(message: Str) -> CommandResult {
  CommandResult { exit_code: 2, stderr: "wirecheck: {message}\n" }
}

test "plan lists the jobs under each trigger" with scenarios {
  pipeline = """
    # Comments and blank lines are ignored.
    trigger push branch=main

    trigger nightly  # So is this.
    job build
    job lint
    """

  expect wirecheck("plan ci", pipeline) == printed("""
    on push:
      runs     build
      runs     lint
    on nightly:
      runs     build
      runs     lint
    """)
}

test "standard input is read, with a byte-order mark and Windows line endings" with scenarios {
  scenarios.run(main, autostart: false, () => {
    expect run_command("plan -", input: "\u{feff}trigger t\r\njob a\r\n")
      == printed("on t:\n  runs     a")
    expect run_command("plan -", input: [0xff]) == refused("-: it isn't UTF-8 text")
    expect run_command("plan gone") == refused(`"gone": no such file or folder`)
  })
}

test "a malformed file is refused" with scenarios {
  (pipeline, message) = each(
    ("", "1: no trigger is listed, and no job"),
    ("job a", "1: no trigger is listed"),
    ("trigger t\ntrigger t", "2: there's already a trigger named t"),
    ("trigger t a=1 a=2", "1: a already has a value"),
    ("trigger t trigger=u", "1: trigger already has a value"),
    ("trigger t branch", "1: expected `=` at the end of the line"),
    ("trigger t\njob a\njob a", "3: a is already defined, on line 2"),
    ("trigger t\njob a b", "2: expected the end of the line, but found `b`"),
    ("trigger t\njob a\n  ouptut x", "3: `ouptut` isn't a keyword"),
  )

  expect wirecheck("plan ci", pipeline) == refused("ci:{message}")
}

test "a file with no jobs is refused" with scenarios {
  pipeline = each("trigger push", "trigger push\ntemplate build\n  output app\n")
  expect wirecheck("{each("check", "plan")} ci", pipeline) == refused("ci:1: no job is listed")
}

test "a line break that could hide the lines after it is refused" with scenarios {
  ending = each("\r", "\u{b}", "\u{c}", "\u{85}", "\u{2028}", "\u{2029}")
  (lines, number) = each(
    ("# c{ending}job a{ending}input x{ending}", 2),
    ("job a # c{ending}input x\n", 2),
    ("job a\noutput x {ending}input y\n", 3),
  )

  expect wirecheck("check ci", "trigger t\n{lines}")
    == refused("ci:{number}: a line has to end with LF or CR LF")
}

test "a name or a keyword isn't cut short at a character that it can't have" with scenarios {
  (lines, message) = each(
    (
      "job ship\ntested-by test-c# test-java\nneeds test-c#\njob test-c#\njob test-java",
      "3: expected a job's name, but found `test-c#`",
    ),
    ("job a\noutput:app\njob b\noutput app", "3: expected a keyword, but found `output:app`"),
    ("job a\noutput: x\njob b\noutput: y", "3: expected a keyword, but found `output:`"),
    (
      "job a\nwhen tag matches:v*\ninput x",
      "3: expected `==`, `!=` or `matches`, but found `matches:v*`",
    ),
  )

  expect wirecheck("check ci", "trigger t tag=v1\n{lines}") == refused("ci:{message}")
}

test "a pasted character that can't be seen doesn't hide a competing producer" with scenarios {
  (files, code) = each(("log\u{a0}app", "00A0"), ("app\u{a0}", "00A0"), ("app\u{200b}", "200B"))
  expect wirecheck("check ci", "trigger t\njob a\noutput {files}\njob b\noutput app")
    == refused("ci:3: U+{code} can't be seen, so it's only allowed in quotes")
}

test "curly quotes don't hide a competing producer" with scenarios {
  pipeline = "trigger push\njob a\n  output “my app”\njob b\n  output \"my app\"\n"
  expect wirecheck("{each("check", "plan")} ci", pipeline)
    == refused("ci:3: “ is a curly quote, so it's only allowed inside straight quotes")
}

test "a curly quote is allowed in straight quotes and in a comment" with scenarios {
  pipeline = """
    trigger push
    template not-on-windows
      when os != windows
    job build
      matrix os = linux windows
      extends not-on-windows
      output "Ann’s app-\{os}"  # “curly” is fine here
    job docs
      matrix os = linux
      extends not-on-windows
      after build
      input "Ann’s app-\{os}"
    """

  expect wirecheck("check ci", pipeline) == printed("""
    ci:4: note: build[os=windows] is skipped under every trigger, so it wasn't checked
    checked 3 jobs under 1 trigger: 0 findings
    """)
}

test "a job is skipped unless all of its conditions hold" with scenarios {
  pipeline = """
    trigger push branch=main
    trigger release tag=v1.2
    job build
      when branch != ""
    job publish
      when tag matches v*
      when trigger != push
    job preview
      when trigger == release
      when tag matches *-rc*
    """

  expect wirecheck("plan ci", pipeline) == printed("""
    on push:
      runs     build
      skipped  publish
      skipped  preview
    on release:
      skipped  build
      runs     publish
      skipped  preview
    """)
}

test "a misplaced or misspelled condition is refused" with scenarios {
  (pipeline, message) = each(
    ("job a\ntrigger t\nwhen trigger == t", "3: `when` has to be under a job or a template"),
    (
      "trigger t branch=main\njob a\nwhen not brnach == main",
      "3: no trigger sets brnach, and it isn't an axis of a",
    ),
    ("trigger nightly\njob a\nwhen trigger != nighty", "3: there's no trigger named nighty"),
  )

  expect wirecheck("plan ci", pipeline) == refused("ci:{message}")
}

test "a regular expression in a condition doesn't hide a skipped maker" with scenarios {
  pattern = each("v[0-9]*", `^v\d+\\$`, "v1|v2")
  pipeline = """
    trigger push branch=main
    trigger release tag=v1
    job build
      when not tag matches "{pattern}"
      output app
    job publish
      when tag != ""
      after build
      input app
    """

  expect wirecheck("{each("check", "plan")} ci", pipeline) == refused(
    "ci:4: only `*` and `?` are special in a pattern, so `{pattern}` matches no value that tag is given"
  )
}

test "a wildcard after `!=` is refused, on the line of its template" with scenarios {
  pipeline = """
    trigger push branch=main
    trigger release tag=v1
    template not-on-tags
      when tag != v*
    job build
      extends not-on-tags
      output app
    """

  expect wirecheck("{each("check", "plan")} ci", pipeline) == refused(
    "ci:4: `*` and `?` are only special after `matches`, so `v*` equals no value that tag is given"
  )
}

test "those marks are ordinary characters if a trigger's value has them" with scenarios {
  pipeline = """
    trigger push message=fix
    trigger typo message="typo [skip ci]"
    trigger odd message=what?
    job build
      when not message matches "*[skip ci]*"
      when message != what?
    """

  expect wirecheck("plan ci", pipeline) == printed("""
    on push:
      runs     build
    on typo:
      skipped  build
    on odd:
      skipped  build
    """)
}

test "needing a skipped job blocks a job and those that need it, but `after` doesn't"
    with scenarios {
  pipeline = """
    trigger push
    trigger release
    job announce
      needs publish
    job publish
      needs build build
    job build
      when trigger == push
    job docs
      after build publish
    job preview
      when trigger == push
      needs build
    """

  expect wirecheck("check ci", pipeline) == found("""
    ci:5: on release: waits on a skipped job: publish needs build (skipped)
    ci:3: on release: waits on a skipped job: announce needs publish (blocked)
    checked 5 jobs under 2 triggers: 2 findings
    """)
  expect wirecheck("plan ci", pipeline).stdout.ends_with("""
    on release:
      skipped  build
      blocked  publish
      blocked  announce
      runs     docs
      skipped  preview

    """)
}

test "a sound pipeline has no findings" with scenarios {
  expect wirecheck("check ci", "trigger t\njob a\njob b\nneeds a")
    == printed("checked 2 jobs under 1 trigger: 0 findings")
}

test "a wait that can never be met is refused" with scenarios {
  (jobs, message) = each(
    ("job a\nneeds", "3: expected a job's name at the end of the line"),
    ("job a\nafter b", "3: there's no job named b"),
    ("job a\nneeds a", "2: jobs wait for each other in a circle: a -> a"),
    ("job a\nneeds b\njob b\nafter a", "2: jobs wait for each other in a circle: a -> b -> a"),
  )

  expect wirecheck("check ci", "trigger t\n{jobs}") == refused("ci:{message}")
}

test "a deployment has to wait for each test, through jobs that run" with scenarios {
  pipeline = """
    trigger push
    trigger hotfix
    job unit
    job browser
      when trigger != hotfix
    job review
      when trigger != hotfix
      needs unit
    job staging
      after review browser
      tested-by unit browser
    job production
      needs review
      tested-by unit browser
    """

  expect wirecheck("check ci", pipeline) == found("""
    ci:12: on push: early deployment: production can start without browser (not waited for)
    ci:12: on hotfix: waits on a skipped job: production needs review (skipped)
    ci:9: on hotfix: early deployment: staging can start without unit (not waited for), browser (skipped)
    checked 5 jobs under 2 triggers: 3 findings
    """)
}

test "a test that waits for its deployment doesn't protect it" with scenarios {
  expect wirecheck("check ci", "trigger t\njob ship\ntested-by smoke\njob smoke\nneeds ship")
    == found("""
      ci:2: on t: early deployment: ship can start without smoke (not waited for)
      checked 2 jobs under 1 trigger: 1 finding
      """)
}

test "the release job fails only on release day" with scenarios {
  wait = each("after", "needs")
  pipeline = """
    trigger push branch=main
    trigger release tag=v1
    job build
      when branch != ""
      output dist/app
    job publish
      {wait} build
      input dist/app
    """

  missing =
    "ci:6: on release: missing input: publish reads dist/app, which comes from build (skipped)"
  expect wirecheck("check ci", pipeline) == found(
    if wait == "after" {
      "{missing}\nchecked 2 jobs under 2 triggers: 1 finding"
    } else {
      """
        ci:6: on release: waits on a skipped job: publish needs build (skipped)
        {missing}
        checked 2 jobs under 2 triggers: 2 findings
        """
    }
  )
}

test "an input has to be made by another job that's sure to finish first" with scenarios {
  pipeline = """
    trigger t
    job fetch
      output sources
    job build
      needs fetch
      output app
    job docs
      output manual
    job pack
      needs build
      input sources app manual license ./license archive
      output archive
    """

  expect wirecheck("check ci", pipeline) == found("""
    ci:9: on t: missing input: pack reads manual, which comes from docs (not waited for)
    ci:9: on t: missing input: pack reads license, which no other job makes
    ci:9: on t: missing input: pack reads archive, which no other job makes
    checked 4 jobs under 1 trigger: 3 findings
    """)
}

test "a file's name can depend on the trigger" with scenarios {
  pipeline = """
    trigger push
    trigger release tag=v1
    job build
      output "dist/my app\{tag}.tar"
    job publish
      needs build
      input "./dist/my app.tar"
    """

  expect wirecheck("check ci", pipeline) == found("""
    ci:5: on release: missing input: publish reads dist/my app.tar, which no other job makes
    checked 2 jobs under 2 triggers: 1 finding
    """)
}

test "a malformed file name is refused" with scenarios {
  (name, message) = each(
    (`app-{tga}`, "no trigger sets tga, and it isn't an axis of a"),
    (`app-{tag`, "the braces in `app-\{tag` have to enclose a variable"),
    (`tag}`, "the braces in `tag}` have to enclose a variable"),
    (`{}`, "the braces in `\{}` have to enclose a variable"),
    ("a, b", "expected a file's name, but found `, b`"),
  )

  expect wirecheck("check ci", "trigger t tag=v1\njob a\ninput {name}")
    == refused("ci:3: {message}")
}

test "producers compete only under a trigger that runs more than one, in any order" with scenarios {
  pipeline = """
    trigger push
    trigger nightly
    trigger release
    job quick
      when trigger != release
      output app app
    job full
      when trigger != push
      after quick
      output ./app
    """

  expect wirecheck("check ci", pipeline) == found("""
    ci:4: on nightly: competing producers: app is made by quick, full
    checked 2 jobs under 3 triggers: 1 finding
    """)
}

test "a producer that's skipped or blocked isn't named among those that compete" with scenarios {
  pipeline = """
    trigger t
    job off
      when trigger != t
      output app
    job stuck
      needs off
      output app
    job build
      after stuck
      matrix n = 1 2 3 4
      output app
    """

  expect wirecheck("check ci", pipeline) == found("""
    ci:5: on t: waits on a skipped job: stuck needs off (skipped)
    ci:8: on t: competing producers: app is made by build[n=1], build[n=2], build[n=3], build[n=4]
    ci:2: note: off is skipped under every trigger, so it wasn't checked
    checked 6 jobs under 1 trigger: 2 findings
    """)
}

test "a folder competes with a file that another job makes in it" with scenarios {
  pipeline = """
    trigger push
    trigger release tag=v1
    job site
      output dist/ dist/index.html
    job pack
      when tag == v1
      output ./dist/pkg/app.tar
    job logs
      output dist2/log dist/../log
    """

  expect wirecheck("check ci", pipeline) == found("""
    ci:3: on release: competing producers: dist/pkg/app.tar is made by site, pack
    checked 3 jobs under 2 triggers: 1 finding
    """)
}

test "each name that a running job lists is contested once, by each of its makers once"
    with scenarios {
  pipeline = """
    trigger t
    job pack
      output dist/pkg/app dist/pkg
    job site
      output dist dist/pkg/app
    job mirror
      output dist
    job off
      when trigger != t
      output dist/unused
    """

  expect wirecheck("check ci", pipeline) == found("""
    ci:2: on t: competing producers: dist/pkg/app is made by pack, site, mirror
    ci:2: on t: competing producers: dist/pkg is made by pack, site, mirror
    ci:4: on t: competing producers: dist is made by site, mirror
    ci:8: note: off is skipped under every trigger, so it wasn't checked
    checked 4 jobs under 1 trigger: 3 findings
    """)
}

test "an input can come from the job that makes its folder" with scenarios {
  pipeline = """
    trigger push branch=main
    trigger release tag=v1
    job codegen
      when branch != ""
      output gen/
    job build
      after codegen
      input gen/api/client.py
    """

  expect wirecheck("check ci", pipeline) == found("""
    ci:6: on release: missing input: build reads gen/api/client.py, which comes from codegen (skipped)
    checked 2 jobs under 2 triggers: 1 finding
    """)
}

test "`.` is refused as the maker of a folder" with scenarios {
  pipeline = """
    trigger push
    job build
      matrix os = linux mac
      output dist/\{os}
    job stamp
      output .
    job publish
      needs build stamp
      input dist/linux/app dist/mac/app dist
    """

  expect wirecheck("check ci", pipeline) == refused_as_too_wide("6: `.`")
}

test "a folder outside the workspace, or one named `...`, holds only its own files" with scenarios {
  pipeline = """
    trigger t
    job wide
      output ... ../up /opt
    job narrow
      output a /a ../a ../../a .../a ../up/a /opt/a
    """

  expect wirecheck("check ci", pipeline) == found("""
    ci:2: on t: competing producers: .../a is made by wide, narrow
    ci:2: on t: competing producers: ../up/a is made by wide, narrow
    ci:2: on t: competing producers: /opt/a is made by wide, narrow
    checked 2 jobs under 1 trigger: 3 findings
    """)
}

fn refused_as_too_wide(subject: Str) -> CommandResult {
  refused("ci:{subject} could hold any file, so name the files or folders instead")
}

test "`.` doesn't hide a race or a competing producer" with scenarios {
  (lines, subject) = each(
    ("repository src .\njob format\n  modifies .\njob test\n  input src\n", "2: `.`"),
    ("job build\n  output dist/app\njob image\n  input .\nrepository .\n", "5: `.`"),
    ("repository src\njob unpack\n  output ./\njob build\n  input src\n  output dist\n", "4: `./`"),
    ("template unused\n  input src/../..\njob build\n  output dist\n", "3: `src/../..`"),
    ("job build\n  output dist \"\"\n", "3: `\"\"`"),
  )

  expect wirecheck("{each("check", "plan")} ci", "trigger push\n{lines}")
    == refused_as_too_wide(subject)
}

test "a name is refused if a variable makes it `.` for a job that isn't skipped" with scenarios {
  (pipeline, subject) = each(
    (
      "trigger push\nrepository docs\njob format\n  matrix dir = docs .\n  modifies \{dir}\n",
      "5: `\{dir}` is `.` for format[dir=.] on push, and",
    ),
    (
      "trigger release tag=v1\ntrigger nightly\njob pack\n  input notes.txt\n  output \{tag}\n",
      "5: `\{tag}` is `.` for pack on nightly, and",
    ),
    (
      "trigger t up=..\ntemplate wide\ninput a */\{up}/\{up}\njob image\nextends wide",
      "3: `*/\{up}/\{up}` is `..` for image on t, and",
    ),
    (
      "trigger t dir=''\njob off\nwhen trigger != t\njob blocked\nneeds off\noutput \{dir}/",
      "6: `\{dir}/` is `/` for blocked on t, and",
    ),
    (
      "trigger release tag=v1\ntrigger nightly\njob pack\n  optional-input \{tag}\n  output app.tar\n",
      "4: `\{tag}` is `.` for pack on nightly, and",
    ),
  )

  expect wirecheck("{each("check", "plan")} ci", pipeline) == refused_as_too_wide(subject)
}

test "a name can be empty while its job is skipped, or lead out of the workspace" with scenarios {
  pipeline = """
    trigger release tag=v1
    trigger nightly
    repository ./src /opt/sdk
    job pack
      when tag != ""
      input src /opt/sdk/bin
      output \{tag} ../cache
    job publish
      when tag != ""
      needs pack
      input \{tag} ../cache/index
    """

  expect wirecheck("check ci", pipeline) == printed("checked 2 jobs under 2 triggers: 0 findings")
}

test "a name with a variable is only judged for the jobs that have it" with scenarios {
  pipeline = """
    trigger t
    template unused
      output \{dir}/..
    job format
      matrix dir = docs . ..
      exclude dir=.
      when dir != ..
      output \{dir}
    """

  expect wirecheck("check ci", pipeline) == printed("""
    ci:4: note: format[dir=..] is skipped under every trigger, so it wasn't checked
    checked 2 jobs under 1 trigger: 0 findings
    """)
}

test "`*` reads the whole workspace, and making a file in a folder doesn't make the folder"
    with scenarios {
  pipeline = """
    trigger push
    repository src
    job build
      matrix os = linux mac
      output dist/\{os}
    job image
      input *
    job publish
      needs build
      input dist/linux/app dist/mac/app dist
    """

  expect wirecheck("check ci", pipeline) == found("""
    ci:6: on push: missing input: image reads *, which comes from build[os=linux] (not waited for), build[os=mac] (not waited for)
    ci:8: on push: missing input: publish reads dist, which no other job makes
    checked 4 jobs under 1 trigger: 2 findings
    """)
}

test "a name outside the workspace is taken never to lead back in" with scenarios {
  pipeline = """
    trigger push
    repository src ../sdk /opt
    job format
      modifies src
    job scan
      {each("input", "optional-input")} ../* /*
    """

  expect wirecheck("check ci", pipeline) == printed("checked 2 jobs under 1 trigger: 0 findings")
}

test "a wildcard doesn't hide a competing producer" with scenarios {
  pipeline = "trigger push\njob site\n  output dist/*.tar\njob pack\n  output dist/app.tar\n"
  expect wirecheck("{each("check", "plan")} ci", pipeline)
    == refused("ci:3: `dist/*.tar` has a wildcard, so name the files or their folder instead")
}

test "`*` and `?` are ordinary characters in a name that gets them from a variable" with scenarios {
  pipeline = """
    trigger t any=*
    job site
      matrix mark = ?
      output dist/\{any}.tar log\{mark}  # Why not *?
    job pack
      output dist/app.tar logs
    job ship
      needs site pack
      input dist/\{any}.tar log? dist/a\{any} dist/a*
    """

  expect wirecheck("check ci", pipeline) == found("""
    ci:7: on t: missing input: ship reads dist/a*, which no other job makes
    checked 3 jobs under 1 trigger: 1 finding
    """)
}

test "a checked-in file passes, unless another job would make it" with scenarios {
  pipeline = """
    trigger push
    trigger release tag=v1
    repository src
    job codegen
      when tag == ""
      output src/api.py
    job build
      after codegen
      input src/api.py src/main.py
    job lint
      input src
    """

  expect wirecheck("check ci", pipeline) == found("""
    ci:10: on push: missing input: lint reads src, which comes from codegen (not waited for)
    ci:7: on release: missing input: build reads src/api.py, which comes from codegen (skipped)
    ci:10: on release: missing input: lint reads src, which comes from codegen (skipped)
    checked 3 jobs under 2 triggers: 3 findings
    """)
}

test "an input passes if it holds a checked-in name, but not if it only begins alike"
    with scenarios {
  pipeline = """
    repository ./docs//index.md
    trigger t
    job site
      input docs src/a doc src2 other
      output docs/out
    repository src/
    """

  expect wirecheck("check ci", pipeline) == found("""
    ci:3: on t: missing input: site reads doc, which no other job makes
    ci:3: on t: missing input: site reads src2, which no other job makes
    ci:3: on t: missing input: site reads other, which no other job makes
    checked 1 job under 1 trigger: 3 findings
    """)
}

test "a checked-in folder doesn't hide a skipped maker whose output has a variable" with scenarios {
  pipeline = """
    trigger push branch=main
    trigger release tag=v1
    repository docs
    job api
      when branch == main
      output docs/\{branch}/api.html
    job publish
      after api
      input docs/main/api.html
    """

  expect wirecheck("check ci", pipeline) == found("""
    ci:7: on release: missing input: publish reads docs/main/api.html, which comes from api (skipped)
    checked 2 jobs under 2 triggers: 1 finding
    """)
}

test "a skipped job doesn't stand for a checked-in folder because a variable is empty"
    with scenarios {
  pipeline = """
    trigger push branch=main
    trigger release tag=v1
    repository docs
    job notes
      when tag != ""
      output docs/\{tag}
    job lint
      input docs/index.md
    """

  expect wirecheck("check ci", pipeline) == printed("checked 2 jobs under 2 triggers: 0 findings")
}

test "a skipped job's name with an empty variable counts for an input that has one too"
    with scenarios {
  pipeline = """
    trigger push branch=main
    trigger release tag=v1
    repository docs
    job api
      when branch == main
      output docs/\{branch}
    job publish
      after api
      input docs/index.md docs/\{branch}/api.html
    job mirror
      after api
      input docs/main/api.html
    """

  expect wirecheck("check ci", pipeline) == found("""
    ci:7: on release: missing input: publish reads docs/api.html, which comes from api (skipped)
    ci:10: on release: missing input: mirror reads docs/main/api.html, which comes from api (skipped)
    checked 3 jobs under 2 triggers: 2 findings
    """)
}

test "one required spelling with an empty variable is enough, and an optional one isn't"
    with scenarios {
  pipeline = """
    trigger push tag="" actor=""
    trigger release tag=v1
    repository docs
    job notes
      when tag != ""
      output docs/\{tag}
    job lint
      matrix lang = ""
      input docs/a docs/\{actor}a docs/b docs/c docs/\{lang}d
      modifies docs/b\{actor}
      optional-input docs/\{actor}c
    """

  expect wirecheck("check ci", pipeline) == found("""
    ci:7: on push: missing input: lint[lang=""] reads docs/a, which comes from notes (skipped)
    ci:7: on push: missing input: lint[lang=""] reads docs/b, which comes from notes (skipped)
    checked 2 jobs under 2 triggers: 2 findings
    """)
}

test "one stray file doesn't stand in for a folder whose maker is skipped" with scenarios {
  pipeline = """
    trigger push branch=main
    trigger release tag=v1
    repository site/.gitkeep
    job build
      when branch == main
      output dist site
    job notes
      when tag != ""
      output dist/notes.txt site/notes.html
    job publish
      after build notes
      input site site/*.html
      modifies dist
    """

  expect wirecheck("check ci", pipeline) == found("""
    ci:10: on release: missing input: publish reads site, which comes from build (skipped)
    ci:10: on release: missing input: publish reads dist, which comes from build (skipped)
    checked 3 jobs under 2 triggers: 2 findings
    """)
}

test "a folder's makers are only listed by themselves if its suppliers aren't at fault"
    with scenarios {
  pipeline = """
    trigger push
    trigger release
    repository dist/.gitkeep
    job build
      when trigger == push
      output dist
    job notes
      when trigger == release
      output dist/notes.txt
    job racing
      after build
      input dist
    job blocked
      needs build
      input dist
    """

  expect wirecheck("check ci", pipeline) == found("""
    ci:13: on release: waits on a skipped job: blocked needs build (skipped)
    ci:10: on release: missing input: racing reads dist, which comes from notes (not waited for)
    ci:13: on release: missing input: blocked reads dist, which comes from build (skipped)
    checked 4 jobs under 2 triggers: 3 findings
    """)
}

test "a malformed `repository` line is refused" with scenarios {
  (lines, message) = each(
    ("repository", "3: expected a file's name at the end of the line"),
    (`repository src v{tag}`, "3: variables aren't filled in here: `v\{tag}`"),
    ("repository src\ninput src", "4: `input` has to be under a job or a template"),
  )

  expect wirecheck("check ci", "trigger t tag=v1\njob a\n{lines}") == refused("ci:{message}")
}

test "a modified name is read once, from any job that makes part of it, and is never made"
    with scenarios {
  pipeline = """
    trigger t
    template signing
      modifies dist key-\{trigger}
    job build
      output dist/app
    job sign
      extends signing
      needs build
      input ./dist key-t notes
      modifies log
    job publish
      needs sign
      input dist/app log
    """

  expect wirecheck("check ci", pipeline) == found("""
    ci:6: on t: missing input: sign reads key-t, which no other job makes
    ci:6: on t: missing input: sign reads notes, which no other job makes
    ci:6: on t: missing input: sign reads log, which no other job makes
    ci:11: on t: missing input: publish reads log, which no other job makes
    checked 3 jobs under 1 trigger: 4 findings
    """)
}

test "a name can be both a missing input and an unordered change" with scenarios {
  pipeline = "trigger push\njob sign\n  modifies app\njob publish\n  input app\n"
  expect wirecheck("check ci", pipeline) == found("""
    ci:2: on push: missing input: sign reads app, which no other job makes
    ci:4: on push: missing input: publish reads app, which no other job makes
    ci:4: on push: unordered change: publish reads app, which is modified by sign
    checked 2 jobs under 1 trigger: 3 findings
    """)
}

test "a change is unordered only under a trigger where both jobs run and neither waits"
    with scenarios {
  pipeline = """
    trigger push
    trigger nightly
    trigger release
    repository src
    job format
      when trigger != release
      modifies src
    job review
      when trigger == push
      after format
    job build
      after review
      input src/main.c
    """

  expect wirecheck("check ci", pipeline) == found("""
    ci:11: on nightly: unordered change: build reads src/main.c, which is modified by format
    checked 3 jobs under 3 triggers: 1 finding
    """)
}

test "a wildcard is refused in what a job modifies" with scenarios {
  pipeline =
    "trigger push\njob build\n  output dist\njob sign\n  needs build\n  modifies dist/*.whl\n"
  expect wirecheck("{each("check", "plan")} ci", pipeline)
    == refused("ci:6: `dist/*.whl` has a wildcard, so name the files or their folder instead")
}

test "wheels can be built from checked-in files, signed in place and gathered" with scenarios {
  pipeline = """
    trigger push
    trigger release tag=v1
    repository pyproject.toml src/
    job wheel
      matrix os = linux mac
      when os == linux or tag == v1
      input pyproject.toml src/pkg/main.py
      output dist/pkg-\{os}.whl
    job sign
      matrix os = linux mac
      when tag == v1
      needs wheel[os=\{os}]
      modifies dist/pkg-\{os}.whl
    job sums
      after wheel sign
      input dist/*
      output dist/SUMS
    job seal
      needs sums
      input dist/SUMS
      output dist/SUMS.sig
    """

  expect wirecheck("check ci", pipeline) == printed("checked 6 jobs under 2 triggers: 0 findings")
}

test "a pattern needs one supplier that finishes first, and none that races" with scenarios {
  pipeline = """
    trigger push
    trigger release tag=v1
    job test
      matrix os = linux mac windows
      when tag == ""
      output cov/\{os}.xml cov/\{os}.log
    job coverage
      after test[os=linux]
      input ./cov//*.xml
    job logs
      after test
      input cov/?.log
    """

  expect wirecheck("check ci", pipeline) == found("""
    ci:7: on push: missing input: coverage reads cov/*.xml, which comes from test[os=mac] (not waited for), test[os=windows] (not waited for)
    ci:10: on push: missing input: logs reads cov/?.log, which no other job makes
    ci:7: on release: missing input: coverage reads cov/*.xml, which comes from test[os=linux] (skipped), test[os=mac] (skipped), test[os=windows] (skipped)
    ci:10: on release: missing input: logs reads cov/?.log, which no other job makes
    checked 5 jobs under 2 triggers: 4 findings
    """)
}

test "unordered changes come last, and two racing modifiers get one each" with scenarios {
  pipeline = """
    trigger push
    job build
      output dist/app
    job sign
      needs build
      modifies dist
    job strip
      needs build
      input dist/app
      modifies dist/app
    job test
      needs build
      input dist/a*
    job publish
      needs sign strip
      tested-by test
      input dist/app
    """

  expect wirecheck("check ci", pipeline) == found("""
    ci:14: on push: early deployment: publish can start without test (not waited for)
    ci:4: on push: unordered change: sign reads dist, which is modified by strip
    ci:7: on push: unordered change: strip reads dist/app, which is modified by sign
    ci:11: on push: unordered change: test reads dist/a*, which is modified by sign, strip
    checked 5 jobs under 1 trigger: 4 findings
    """)
}

test "a blocked job's pattern only needs a supplier that runs" with scenarios {
  pipeline = """
    trigger push name=*
    trigger release name=v1
    job build
      output dist/v1.tar site/
    job approve
      when name == v1
    job publish
      needs approve
      input dist/\{name}.tar site/*.html
    """

  expect wirecheck("check ci", pipeline) == found("""
    ci:7: on push: waits on a skipped job: publish needs approve (skipped)
    ci:7: on push: missing input: publish reads dist/*.tar, which no other job makes
    ci:7: on release: missing input: publish reads dist/v1.tar, which comes from build (not waited for)
    ci:7: on release: missing input: publish reads site/*.html, which comes from build (not waited for)
    checked 3 jobs under 2 triggers: 4 findings
    """)
}

test "a pattern isn't merged with a name that's printed alike" with scenarios {
  pipeline = """
    trigger t any=*
    job build
      output a.tar
    job sign
      input *.tar ./*.tar \{any}.tar
      modifies \{any}.tar
    """

  expect wirecheck("check ci", pipeline) == found("""
    ci:4: on t: missing input: sign reads *.tar, which comes from build (not waited for)
    ci:4: on t: missing input: sign reads *.tar, which no other job makes
    checked 2 jobs under 1 trigger: 2 findings
    """)
}

test "`**` is refused in an input" with scenarios {
  pipeline =
    "trigger push\njob build\n  output dist\njob publish\n  needs build\n  input dist/**/*.whl\n"
  expect wirecheck("{each("check", "plan")} ci", pipeline)
    == refused("ci:6: `dist/**/*.whl` has the wildcard `**`, so name the folder instead")
}

test "a job can do without an optional input whose maker is skipped" with scenarios {
  pipeline = """
    trigger push
    trigger nightly
    repository src
    job warm
      when trigger == nightly
      output cache/
    job build
      after warm
      input src
      optional-input cache/deps
      output dist/app
    """

  expect wirecheck("check ci", pipeline) == printed("checked 2 jobs under 2 triggers: 0 findings")
}

test "an optional input can have no maker, and can come from a template" with scenarios {
  pipeline = """
    trigger push branch=main
    template cached
      optional-input cache/\{os}-\{branch}/ timings/*.json
    job test
      extends cached
      matrix os = linux mac
      optional-input .env
      output cov/\{os}.xml
    """

  expect wirecheck("check ci", pipeline) == printed("checked 2 jobs under 1 trigger: 0 findings")
}

test "an optional input's maker can wait for its reader" with scenarios {
  pipeline = """
    trigger push
    repository src
    job lint
      optional-input *
    job build
      needs lint
      input src
      output dist
    """

  expect wirecheck("check ci", pipeline) == printed("checked 2 jobs under 1 trigger: 0 findings")
}

test "an optional input isn't missed when its reader or its maker is blocked" with scenarios {
  pipeline = """
    trigger push
    trigger release
    job fetch
      when trigger == push
      output texts.po
    job docs
      needs fetch
      optional-input theme.css
      input texts.po
      output manual.pdf
    job publish
      after docs
      optional-input manual.pdf
    """

  expect wirecheck("check ci", pipeline) == found("""
    ci:6: on release: waits on a skipped job: docs needs fetch (skipped)
    ci:6: on release: missing input: docs reads texts.po, which comes from fetch (skipped)
    checked 3 jobs under 2 triggers: 2 findings
    """)
}

test "a required name stays required, whatever is optional beside it" with scenarios {
  pipeline = """
    trigger push
    template lenient
      optional-input ./keys//\{os}.pem notes.txt cache
    job sign
      extends lenient
      matrix os = linux
      input keys/linux.pem cache/index
      modifies notes.txt
    """

  expect wirecheck("check ci", pipeline) == found("""
    ci:4: on push: missing input: sign[os=linux] reads keys/linux.pem, which no other job makes
    ci:4: on push: missing input: sign[os=linux] reads cache/index, which no other job makes
    ci:4: on push: missing input: sign[os=linux] reads notes.txt, which no other job makes
    checked 1 job under 1 trigger: 3 findings
    """)
}

test "an optional input can get an unordered change, after the job's other names" with scenarios {
  pipeline = """
    trigger push
    repository src docs
    job format
      modifies src docs
    job site
      optional-input docs/*.md
      input src/api.py
    """

  expect wirecheck("check ci", pipeline) == found("""
    ci:5: on push: unordered change: site reads src/api.py, which is modified by format
    ci:5: on push: unordered change: site reads docs/*.md, which is modified by format
    checked 2 jobs under 1 trigger: 2 findings
    """)
}

test "a name that's both optional and required counts once, in its required place" with scenarios {
  pipeline = """
    trigger t any=*
    repository src
    template lenient
      optional-input src/z src/c ./src/*.h src/*.c src//a src/z/
    job format
      modifies src
    job build
      extends lenient
      modifies src/c
      input src/a src/*.h src/\{any}.c
    """

  // The pattern src/*.c stays optional, since the required name only looks like it.
  expect wirecheck("check ci", pipeline) == found("""
    ci:5: on t: unordered change: format reads src, which is modified by build
    ci:7: on t: unordered change: build reads src/a, which is modified by format
    ci:7: on t: unordered change: build reads src/*.h, which is modified by format
    ci:7: on t: unordered change: build reads src/*.c, which is modified by format
    ci:7: on t: unordered change: build reads src/c, which is modified by format
    ci:7: on t: unordered change: build reads src/z, which is modified by format
    ci:7: on t: unordered change: build reads src/*.c, which is modified by format
    checked 2 jobs under 1 trigger: 7 findings
    """)
}

test "an optional input can't be read while another job is making it" with scenarios {
  name = each("cache/deps", "cache", "cache/deps/index", "cache/*", "*")
  pipeline = """
    trigger push
    trigger nightly
    job warm
      when trigger == nightly
      output cache/deps
    job build
      optional-input {name}
      output cache/own
    """

  expect wirecheck("check ci", pipeline) == found("""
    ci:6: on nightly: unordered change: build reads {name}, which is made by warm
    checked 2 jobs under 2 triggers: 1 finding
    """)
}

test "an optional input gets one finding, which names its racing modifiers or else its makers"
    with scenarios {
  pipeline = """
    trigger t
    job warm
      matrix os = linux mac bsd
      output cache/\{os}
    job trim
      needs warm
      modifies cache/mac
    job build
      after warm[os=linux]
      optional-input cache cache/*s* cache/linux
    """

  expect wirecheck("check ci", pipeline) == found("""
    ci:8: on t: unordered change: build reads cache, which is modified by trim
    ci:8: on t: unordered change: build reads cache/*s*, which is made by warm[os=bsd]
    checked 5 jobs under 1 trigger: 2 findings
    """)
}

test "a required name that races with its maker is only a missing input" with scenarios {
  pipeline = """
    trigger t
    template strict
      input cache
    job warm
      output cache
    job build
      extends strict
      optional-input cache/ cache/deps
    """

  expect wirecheck("check ci", pipeline) == found("""
    ci:6: on t: missing input: build reads cache, which comes from warm (not waited for)
    ci:6: on t: unordered change: build reads cache/deps, which is made by warm
    checked 2 jobs under 1 trigger: 2 findings
    """)
}

test "an optional input changes nothing in the plan" with scenarios {
  pipeline = """
    trigger push
    trigger nightly
    job warm
      when trigger == nightly
      output cache
    job build
      after warm
      optional-input cache/deps
    """

  expect wirecheck("plan ci", pipeline) == printed("""
    on push:
      skipped  warm
      runs     build
    on nightly:
      runs     warm
      runs     build
    """)
}

test "a matrix makes a job for each platform, which its conditions and files can use"
    with scenarios {
  pipeline = """
    trigger push
    job build
      matrix os = linux mac linux
      matrix arch = x64 arm
      exclude os=mac arch=x64
      when os != mac
      output app-\{os}
    job pack
      needs build
    """

  expect wirecheck("plan ci", pipeline) == printed("""
    on push:
      runs     build[os=linux,arch=x64]
      runs     build[os=linux,arch=arm]
      skipped  build[os=mac,arch=arm]
      blocked  pack
    """)
  expect wirecheck("check ci", pipeline) == found("""
    ci:8: on push: waits on a skipped job: pack needs build[os=mac,arch=arm] (skipped)
    ci:2: on push: competing producers: app-linux is made by build[os=linux,arch=x64], build[os=linux,arch=arm]
    ci:2: note: build[os=mac,arch=arm] is skipped under every trigger, so it wasn't checked
    checked 4 jobs under 1 trigger: 2 findings
    """)
}

test "a misspelled platform in a condition is refused" with scenarios {
  (condition, value) = each(
    ("os != linus", "linus"),
    ("os == linux or not os == 'mac os'", `"mac os"`),
    ("os != ''", `""`),
    ("os == arm", "arm"),
  )

  pipeline = """
    trigger push
    job build
      matrix os = linux mac
      when {condition}
      output app-\{os}
    job other
      matrix arch = arm
    """

  expect wirecheck("{each("check", "plan")} ci", pipeline)
    == refused("ci:4: no `matrix` line gives os the value {value}")
}

test "a condition can name a platform from any `matrix` line, and other values aren't checked"
    with scenarios {
  pipeline = """
    trigger push branch=main
    template unused
      matrix os = haiku
      when os != linus
    template replaced
      matrix os = bsd
    job build
      extends replaced
      matrix os = linux
      when os != haiku and os != bsd and os != windows
      when not os matches linus and branch != mian
    job later
      matrix os = windows
    """

  expect wirecheck("check ci", pipeline) == printed("checked 2 jobs under 1 trigger: 0 findings")
}

test "values with punctuation in them don't give two combinations one name" with scenarios {
  pipeline = """
    trigger t
    job a
      matrix x = "1,y=2" 1
      matrix y = 3 "2,y=3"
    """

  expect wirecheck("plan ci", pipeline) == printed("""
    on t:
      runs     a[x="1,y=2",y=3]
      runs     a[x="1,y=2",y="2,y=3"]
      runs     a[x=1,y=3]
      runs     a[x=1,y="2,y=3"]
    """)
}

test "a finding names four jobs, and counts the rest" with scenarios {
  expect wirecheck("check ci", "trigger t\njob a\nmatrix n = 1 2 3 4 5 6\noutput x") == found("""
    ci:2: on t: competing producers: x is made by a[n=1], a[n=2], a[n=3], a[n=4] and 2 more
    checked 6 jobs under 1 trigger: 1 finding
    """)
}

test "every value of every exclusion counts, and so does every condition" with scenarios {
  pipeline = """
    trigger t
    job a
      matrix x = 0 1
      matrix y = 0 1
      matrix z = 0 1
      exclude x=0 y=0 z=0
      exclude x=0 y=1 z=1
      exclude x=1 y=0 z=1
      when x == 1
      when y == 1
      when z == 1
    """

  expect wirecheck("plan ci", pipeline) == printed("""
    on t:
      skipped  a[x=0,y=0,z=1]
      skipped  a[x=0,y=1,z=0]
      skipped  a[x=1,y=0,z=0]
      skipped  a[x=1,y=1,z=0]
      runs     a[x=1,y=1,z=1]
    """)
}

test "a malformed matrix is refused" with scenarios {
  (lines, message) = each(
    ("matrix arch =", "4: expected a value at the end of the line"),
    ("matrix os = bsd", "4: a already has an axis named os"),
    ("matrix tag = v2", "4: tag is already a trigger's variable"),
    ("exclude", "4: expected name=value at the end of the line"),
    ("exclude arch=arm", "4: a has no axis named arch"),
    ("exclude os=linus", "4: a has no os named linus"),
    ("exclude os=linux os=mac", "4: os already has a value"),
    ("exclude os=linux\nexclude os=mac", "2: every combination of a is excluded"),
  )

  expect wirecheck("check ci", "trigger t tag=v1\njob a\nmatrix os = linux mac\n{lines}")
    == refused("ci:{message}")
}

test "a matrix of more than 250,000 combinations is refused" with scenarios {
  axes = List.filled_by(20, n => "  matrix f{n} = on off\n").join("")
  expect wirecheck("{each("check", "plan")} ci", "trigger push\njob build\n{axes}")
    == refused("ci:2: the matrix of build grows past the limit of 250,000 combinations")
}

test "a reference can choose platforms, by name or to match its own" with scenarios {
  pipeline = """
    trigger push
    job build
      matrix os = linux mac
      matrix arch = x64 arm
      output app-\{os}-\{arch}
    job test
      matrix system = linux mac
      needs build[os=\{system}]
      input app-\{system}-x64 app-\{system}-arm app-mac-arm
    job deploy
      needs test[system=linux] build[arch=x64, os=mac]
      input app-linux-arm app-mac-x64
      tested-by test
    """

  expect wirecheck("check ci", pipeline) == found("""
    ci:6: on push: missing input: test[system=linux] reads app-mac-arm, which comes from build[os=mac,arch=arm] (not waited for)
    ci:10: on push: early deployment: deploy can start without test[system=mac] (not waited for)
    checked 7 jobs under 1 trigger: 2 findings
    """)
}

test "a reference that matches no combination is refused" with scenarios {
  (reference, message) = each(
    (`a[os={system}]`, "there's no combination a[os=mac]"),
    ("a[os=linus]", "there's no combination a[os=linus]"),
    ("a[arch=arm]", "a has no axis named arch"),
    (`a[os={tag}]`, "b has no axis named tag"),
    ("a[os=linux", "expected `]` at the end of the line"),
  )

  pipeline = """
    trigger t tag=linux
    job a
      matrix os = linux mac
      exclude os=mac
    job b
      matrix system = linux mac
      {each("needs", "after", "tested-by")} {reference}
    """

  expect wirecheck("check ci", pipeline) == refused("ci:7: {message}")
}

test "a job has every kind of line from its templates, as well as its own" with scenarios {
  pipeline = """
    trigger push
    trigger nightly
    trigger release
    job deploy
      extends shipping
      when trigger != nightly
      input notes
    template shipping
      extends platforms
      when trigger != push
      needs sign
      after build
      tested-by unit
      input app key
      output app
    template platforms
      matrix os = linux mac
      exclude os=mac
    job build
      output app
    job sign
    job unit
    """

  expect wirecheck("check ci", pipeline) == found("""
    ci:4: on release: missing input: deploy[os=linux] reads key, which no other job makes
    ci:4: on release: missing input: deploy[os=linux] reads notes, which no other job makes
    ci:19: on release: competing producers: app is made by build, deploy[os=linux]
    ci:4: on release: early deployment: deploy[os=linux] can start without unit (not waited for)
    checked 4 jobs under 3 triggers: 4 findings
    """)
}

test "the last line for an axis wins, and a shared template counts once" with scenarios {
  pipeline = """
    trigger t
    template base
      matrix os = linux mac
      exclude os=mac
    template on-bsd
      extends base
      matrix os = bsd
    template on-windows
      matrix os = windows
    template plain
      extends base
    job a
      extends on-bsd plain
    job b
      extends on-bsd on-windows
    job c
      matrix os = mac haiku
      extends base
    """

  expect wirecheck("plan ci", pipeline) == printed("""
    on t:
      runs     a[os=bsd]
      runs     b[os=windows]
      runs     c[os=haiku]
    """)
}

test "a template that's missing or extends itself is refused" with scenarios {
  (blocks, message) = each(
    ("job a\nextends b\njob b", "3: there's no template named b"),
    ("template a\nextends b", "3: there's no template named b"),
    ("template a\njob b\nneeds a", "4: there's no job named a"),
    (
      "template a\nextends b\ntemplate b\nextends a",
      "2: templates extend each other in a circle: a -> b -> a",
    ),
  )

  expect wirecheck("check ci", "trigger t\n{blocks}") == refused("ci:{message}")
}

test "a name that's misspelled anywhere in a job or its template is refused" with scenarios {
  heading = each("job ship", "job ship\nextends lines\ntemplate lines")

  // Each @ ends a name that has to be known.
  marked = """
    trigger push branch=main
    trigger nightly
    trigger release tag=v1
    template one
    template two
    template three
    job build
      matrix os = linux mac
      matrix arch = x64 arm
      matrix mode = fast small
    {heading}
      extends one@ two@ three@
      matrix system = linux mac
      matrix chip = x64 arm
      matrix size = fast small
      exclude system@=mac@ chip@=x64@ size@=fast@
      exclude size@=small@ system@=mac@
      exclude chip@=arm@ size@=small@
      when trigger@ == nightly@ or trigger@ != push@ or trigger@ == release@
      when branch@ == main and tag@ != v1 and system@ matches l*
      when not (tag@ == v1 or (not chip@ == arm@ and not (trigger@ == push@)))
      when size@ != small@ or system@ == linux@
      needs build@ build@[os@=linux@] build@[os@=\{system@}, arch@=\{chip@}, mode@=\{size@}]
      after build@ build@[os@=linux@] build@[os@=\{system@}, arch@=\{chip@}, mode@=\{size@}]
      tested-by build@ build@[os@=linux@] build@[os@=\{system@}, arch@=\{chip@}, mode@=\{size@}]
      input \{tag@} \{system@} \{trigger@}-\{branch@}-\{chip@}
      optional-input \{tag@} \{system@} \{trigger@}-\{branch@}-\{chip@}
      output \{tag@} \{system@} \{trigger@}-\{branch@}-\{chip@}
      modifies \{tag@} \{system@} \{trigger@}-\{branch@}-\{chip@}
    """

  scenarios.run(main, autostart: false, () => {
    expect run_command("plan -", input: marked.replace("@", "")).exit_code == 0

    pieces = marked.split('@').list()
    for at in 1..pieces.size {
      before = pieces[..at].join("")
      outcome = run_command("check -", input: "{before}_typo{pieces[at..].join("")}")
      expect outcome.exit_code == 2 and outcome.stdout == ""
      expect outcome.stderr.starts_with("wirecheck: -:{before.lines().size}: ")
      expect outcome.stderr.contains("_typo")
    }
  })
}

test "a job that no trigger selects gets a note, which doesn't fail the check" with scenarios {
  expect wirecheck("check ci", "trigger t event=tag\njob a\nwhen event == tga\ninput x")
    == printed("""
      ci:2: note: a is skipped under every trigger, so it wasn't checked
      checked 1 job under 1 trigger: 0 findings
      """)
}

const example: Str = embed "../examples/release.ci"

test "the example has the findings that README.md shows" with scenarios {
  expect wirecheck("check ci", example) == found("""
    ci:11: on nightly: competing producers: dist/app-linux-x64 is made by build[os=linux,arch=x64], fuzz
    ci:28: on release: waits on a skipped job: announce needs manual (skipped)
    ci:32: on release: missing input: publish reads dist/manual.pdf, which comes from manual (skipped)
    ci:32: on release: early deployment: publish can start without test[os=windows,arch=x64] (not waited for)
    checked 10 jobs under 3 triggers: 4 findings
    """)
}

test "wherever a file is cut short, it's refused or has a job to check under a trigger" {
  for end in 0..=example.size {
    loaded = pipeline.read(example[..end]) catch _ { continue }
    expect not loaded.jobs.is_empty() and not loaded.triggers.is_empty()
  }
}

test "the pipeline file's own name can't break or fake a line of the report" with scenarios {
  pipeline = "trigger t\njob a\ninput x\njob b\nwhen trigger != t"
  scenarios.run(main, autostart: false, files: [("a\n\u{1b}[8m", pipeline)], () => {
    expect run_command("check 'a\n\u{1b}[8m'") == found("""
      a\u{fffd}\u{fffd}[8m:2: on t: missing input: a reads x, which no other job makes
      a\u{fffd}\u{fffd}[8m:4: note: b is skipped under every trigger, so it wasn't checked
      checked 2 jobs under 1 trigger: 1 finding
      """)
  })
}
