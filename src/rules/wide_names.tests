// Names that could hold any file, such as `.`, and names outside the workspace.
import server/scenarios { CommandResult }
import /src/main { found, printed, refused, wirecheck }

fn refused_as_too_wide(subject: Str) -> CommandResult {
  refused("ci:{subject} could hold any file, so name the files or folders instead")
}

test "`.` is refused as an output" with scenarios {
  expect wirecheck("check ci", "trigger push\njob stamp\n  output .\n")
    == refused_as_too_wide("3: `.`")
}

test "`.` doesn't hide a race or a competing producer" with scenarios {
  (lines, subject) = each(
    ("repository src .\njob format\n  modifies .\njob test\n  input src\n", "2: `.`"),
    ("job build\n  output dist/app\njob image\n  input .\nrepository .\n", "5: `.`"),
    ("repository src\njob unpack\n  output ./\njob build\n  input src\n  output dist\n", "4: `./`"),
    ("template unused\n  input src/../..\njob build\n  output dist\n", "3: `src/../..`"),
    ("job build\n  output dist \"\"\n", "3: `\"\"`"),
  )

  expect wirecheck("{each("check", "plan")} ci", "trigger push\n{lines}")
    == refused_as_too_wide(subject)
}

test "a name is refused if a variable makes it `.` for a job that isn't skipped" with scenarios {
  (pipeline, subject) = each(
    (
      "trigger push\nrepository docs\njob format\n  matrix dir = docs .\n  modifies \{dir}\n",
      "5: `\{dir}` is `.` for format[dir=.] on push, and",
    ),
    (
      "trigger release tag=v1\ntrigger nightly\njob pack\n  input notes.txt\n  output \{tag}\n",
      "5: `\{tag}` is `.` for pack on nightly, and",
    ),
    (
      "trigger t up=..\ntemplate wide\ninput a */\{up}/\{up}\njob image\nextends wide",
      "3: `*/\{up}/\{up}` is `..` for image on t, and",
    ),
    (
      "trigger t dir=''\njob off\nwhen trigger != t\njob blocked\nneeds off\noutput \{dir}/",
      "6: `\{dir}/` is `/` for blocked on t, and",
    ),
    (
      "trigger release tag=v1\ntrigger nightly\njob pack\n  optional-input \{tag}\n  output app.tar\n",
      "4: `\{tag}` is `.` for pack on nightly, and",
    ),
  )

  expect wirecheck("{each("check", "plan")} ci", pipeline) == refused_as_too_wide(subject)
}

test "a name can be empty while its job is skipped, or lead out of the workspace" with scenarios {
  pipeline = """
    trigger release tag=v1
    trigger nightly
    repository ./src /opt/sdk
    job pack
      when tag != ""
      input src /opt/sdk/bin
      output \{tag} ../cache
    job publish
      when tag != ""
      needs pack
      input \{tag} ../cache/index
    """

  expect wirecheck("check ci", pipeline) == printed("checked 2 jobs under 2 triggers: 0 findings")
}

test "a name with a variable is only judged for the jobs that have it" with scenarios {
  pipeline = """
    trigger t
    template unused
      output \{dir}/..
    job format
      matrix dir = docs . ..
      exclude dir=.
      when dir != ..
      output \{dir}
    """

  expect wirecheck("check ci", pipeline) == printed("""
    ci:4: note: format[dir=..] is skipped under every trigger, so it wasn't checked
    checked 2 jobs under 1 trigger: 0 findings
    """)
}

test "a folder outside the workspace, or one named `...`, holds only its own files" with scenarios {
  pipeline = """
    trigger t
    job wide
      output ... ../up /opt
    job narrow
      output a /a ../a ../../a .../a ../up/a /opt/a
    """

  expect wirecheck("check ci", pipeline) == found("""
    ci:2: on t: competing producers: .../a is made by wide, narrow
    ci:2: on t: competing producers: ../up/a is made by wide, narrow
    ci:2: on t: competing producers: /opt/a is made by wide, narrow
    checked 2 jobs under 1 trigger: 3 findings
    """)
}

test "a name outside the workspace is taken never to lead back in" with scenarios {
  pipeline = """
    trigger push
    repository src ../sdk /opt
    job format
      modifies src
    job scan
      {each("input", "optional-input")} ../* /*
    """

  expect wirecheck("check ci", pipeline) == printed("checked 2 jobs under 1 trigger: 0 findings")
}
