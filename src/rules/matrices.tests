// How a matrix is expanded, and how a reference chooses among its combinations.
import server/scenarios
import /src/main { found, printed, refused, wirecheck }

test "a matrix makes a job for each platform, which its conditions and files can use"
    with scenarios {
  pipeline = """
    trigger push
    job build
      matrix os = linux mac linux
      matrix arch = x64 arm
      exclude os=mac arch=x64
      when os != mac
      output app-\{os}
    job pack
      needs build
    """

  expect wirecheck("plan ci", pipeline) == printed("""
    on push:
      runs     build[os=linux,arch=x64]
      runs     build[os=linux,arch=arm]
      skipped  build[os=mac,arch=arm]
      blocked  pack
    """)
  expect wirecheck("check ci", pipeline) == found("""
    ci:8: on push: waits on a skipped job: pack needs build[os=mac,arch=arm] (skipped)
    ci:2: on push: competing producers: app-linux is made by build[os=linux,arch=x64], build[os=linux,arch=arm]
    ci:2: note: build[os=mac,arch=arm] is skipped under every trigger, so it wasn't checked
    checked 4 jobs under 1 trigger: 2 findings
    """)
}

test "every value of every exclusion counts, and so does every condition" with scenarios {
  pipeline = """
    trigger t
    job a
      matrix x = 0 1
      matrix y = 0 1
      matrix z = 0 1
      exclude x=0 y=0 z=0
      exclude x=0 y=1 z=1
      exclude x=1 y=0 z=1
      when x == 1
      when y == 1
      when z == 1
    """

  expect wirecheck("plan ci", pipeline) == printed("""
    on t:
      skipped  a[x=0,y=0,z=1]
      skipped  a[x=0,y=1,z=0]
      skipped  a[x=1,y=0,z=0]
      skipped  a[x=1,y=1,z=0]
      runs     a[x=1,y=1,z=1]
    """)
}

test "values with punctuation in them don't give two combinations one name" with scenarios {
  pipeline = """
    trigger t
    job a
      matrix x = "1,y=2" 1
      matrix y = 3 "2,y=3"
    """

  expect wirecheck("plan ci", pipeline) == printed("""
    on t:
      runs     a[x="1,y=2",y=3]
      runs     a[x="1,y=2",y="2,y=3"]
      runs     a[x=1,y=3]
      runs     a[x=1,y="2,y=3"]
    """)
}

test "a malformed matrix is refused" with scenarios {
  (lines, message) = each(
    ("matrix arch =", "4: expected a value at the end of the line"),
    ("matrix os = bsd", "4: a already has an axis named os"),
    ("matrix tag = v2", "4: tag is already a trigger's variable"),
    ("exclude", "4: expected name=value at the end of the line"),
    ("exclude arch=arm", "4: a has no axis named arch"),
    ("exclude os=linus", "4: a has no os named linus"),
    ("exclude os=linux os=mac", "4: os already has a value"),
    ("exclude os=linux\nexclude os=mac", "2: every combination of a is excluded"),
  )

  expect wirecheck("check ci", "trigger t tag=v1\njob a\nmatrix os = linux mac\n{lines}")
    == refused("ci:{message}")
}

test "a matrix of more than 250,000 combinations is refused" with scenarios {
  axes = List.filled_by(20, n => "  matrix f{n} = on off\n").join("")
  expect wirecheck("{each("check", "plan")} ci", "trigger push\njob build\n{axes}")
    == refused("ci:2: the matrix of build grows past the limit of 250,000 combinations")
}

test "a reference can choose platforms, by name or to match its own" with scenarios {
  pipeline = """
    trigger push
    job build
      matrix os = linux mac
      matrix arch = x64 arm
      output app-\{os}-\{arch}
    job test
      matrix system = linux mac
      needs build[os=\{system}]
      input app-\{system}-x64 app-\{system}-arm app-mac-arm
    job deploy
      needs test[system=linux] build[arch=x64, os=mac]
      input app-linux-arm app-mac-x64
      tested-by test
    """

  expect wirecheck("check ci", pipeline) == found("""
    ci:6: on push: missing input: test[system=linux] reads app-mac-arm, which comes from build[os=mac,arch=arm] (not waited for)
    ci:10: on push: early deployment: deploy can start without test[system=mac] (not waited for)
    checked 7 jobs under 1 trigger: 2 findings
    """)
}

test "a reference that matches no combination is refused" with scenarios {
  (reference, message) = each(
    (`a[os={system}]`, "there's no combination a[os=mac]"),
    ("a[os=linus]", "there's no combination a[os=linus]"),
    ("a[arch=arm]", "a has no axis named arch"),
    (`a[os={tag}]`, "b has no axis named tag"),
    ("a[os=linux", "expected `]` at the end of the line"),
  )

  pipeline = """
    trigger t tag=linux
    job a
      matrix os = linux mac
      exclude os=mac
    job b
      matrix system = linux mac
      {each("needs", "after", "tested-by")} {reference}
    """

  expect wirecheck("check ci", pipeline) == refused("ci:7: {message}")
}
