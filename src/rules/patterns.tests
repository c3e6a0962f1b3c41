// Inputs with wildcards, and where a wildcard is refused or is an ordinary character.
import server/scenarios
import /src/main { found, printed, refused, wirecheck }

test "a pattern needs one supplier that finishes first, and none that races" with scenarios {
  pipeline = """
    trigger push
    trigger release tag=v1
    job test
      matrix os = linux mac windows
      when tag == ""
      output cov/\{os}.xml cov/\{os}.log
    job coverage
      after test[os=linux]
      input ./cov//*.xml
    job logs
      after test
      input cov/?.log
    """

  expect wirecheck("check ci", pipeline) == found("""
    ci:7: on push: missing input: coverage reads cov/*.xml, which comes from test[os=mac] (not waited for), test[os=windows] (not waited for)
    ci:10: on push: missing input: logs reads cov/?.log, which no other job makes
    ci:7: on release: missing input: coverage reads cov/*.xml, which comes from test[os=linux] (skipped), test[os=mac] (skipped), test[os=windows] (skipped)
    ci:10: on release: missing input: logs reads cov/?.log, which no other job makes
    checked 5 jobs under 2 triggers: 4 findings
    """)
}

test "a blocked job's pattern only needs a supplier that runs" with scenarios {
  pipeline = """
    trigger push name=*
    trigger release name=v1
    job build
      output dist/v1.tar site/
    job approve
      when name == v1
    job publish
      needs approve
      input dist/\{name}.tar site/*.html
    """

  expect wirecheck("check ci", pipeline) == found("""
    ci:7: on push: waits on a skipped job: publish needs approve (skipped)
    ci:7: on push: missing input: publish reads dist/*.tar, which no other job makes
    ci:7: on release: missing input: publish reads dist/v1.tar, which comes from build (not waited for)
    ci:7: on release: missing input: publish reads site/*.html, which comes from build (not waited for)
    checked 3 jobs under 2 triggers: 4 findings
    """)
}

test "`*` reads the whole workspace" with scenarios {
  pipeline = """
    trigger push
    repository src
    job build
      matrix os = linux mac
      output dist/\{os}
    job image
      input *
    """

  expect wirecheck("check ci", pipeline) == found("""
    ci:6: on push: missing input: image reads *, which comes from build[os=linux] (not waited for), build[os=mac] (not waited for)
    checked 3 jobs under 1 trigger: 1 finding
    """)
}

test "wheels can be built from checked-in files, signed in place and gathered" with scenarios {
  pipeline = """
    trigger push
    trigger release tag=v1
    repository pyproject.toml src/
    job wheel
      matrix os = linux mac
      when os == linux or tag == v1
      input pyproject.toml src/pkg/main.py
      output dist/pkg-\{os}.whl
    job sign
      matrix os = linux mac
      when tag == v1
      needs wheel[os=\{os}]
      modifies dist/pkg-\{os}.whl
    job sums
      after wheel sign
      input dist/*
      output dist/SUMS
    job seal
      needs sums
      input dist/SUMS
      output dist/SUMS.sig
    """

  expect wirecheck("check ci", pipeline) == printed("checked 6 jobs under 2 triggers: 0 findings")
}

test "a pattern isn't merged with a name that's printed alike" with scenarios {
  pipeline = """
    trigger t any=*
    job build
      output a.tar
    job sign
      input *.tar ./*.tar \{any}.tar
      modifies \{any}.tar
    """

  expect wirecheck("check ci", pipeline) == found("""
    ci:4: on t: missing input: sign reads *.tar, which comes from build (not waited for)
    ci:4: on t: missing input: sign reads *.tar, which no other job makes
    checked 2 jobs under 1 trigger: 2 findings
    """)
}

test "`*` and `?` are ordinary characters in a name that gets them from a variable" with scenarios {
  pipeline = """
    trigger t any=*
    job site
      matrix mark = ?
      output dist/\{any}.tar log\{mark}  # Why not *?
    job pack
      output dist/app.tar logs
    job ship
      needs site pack
      input dist/\{any}.tar log? dist/a\{any} dist/a*
    """

  expect wirecheck("check ci", pipeline) == found("""
    ci:7: on t: missing input: ship reads dist/a*, which no other job makes
    checked 3 jobs under 1 trigger: 1 finding
    """)
}

test "a wildcard doesn't hide a competing producer" with scenarios {
  pipeline = "trigger push\njob site\n  output dist/*.tar\njob pack\n  output dist/app.tar\n"
  expect wirecheck("{each("check", "plan")} ci", pipeline)
    == refused("ci:3: `dist/*.tar` has a wildcard, so name the files or their folder instead")
}

test "a wildcard is refused in what a job modifies" with scenarios {
  pipeline =
    "trigger push\njob build\n  output dist\njob sign\n  needs build\n  modifies dist/*.whl\n"
  expect wirecheck("{each("check", "plan")} ci", pipeline)
    == refused("ci:6: `dist/*.whl` has a wildcard, so name the files or their folder instead")
}

test "`**` is refused in an input" with scenarios {
  pipeline =
    "trigger push\njob build\n  output dist\njob publish\n  needs build\n  input dist/**/*.whl\n"
  expect wirecheck("{each("check", "plan")} ci", pipeline)
    == refused("ci:6: `dist/**/*.whl` has the wildcard `**`, so name the folder instead")
}
