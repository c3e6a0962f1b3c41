// Files that a job rewrites in place, and the jobs that race with it.
import server/scenarios
import /src/main { found, wirecheck }

test "a modified name is read once, from any job that makes part of it, and is never made"
    with scenarios {
  pipeline = """
    trigger t
    template signing
      modifies dist key-\{trigger}
    job build
      output dist/app
    job sign
      extends signing
      needs build
      input ./dist key-t notes
      modifies log
    job publish
      needs sign
      input dist/app log
    """

  expect wirecheck("check ci", pipeline) == found("""
    ci:6: on t: missing input: sign reads key-t, which no other job makes
    ci:6: on t: missing input: sign reads notes, which no other job makes
    ci:6: on t: missing input: sign reads log, which no other job makes
    ci:11: on t: missing input: publish reads log, which no other job makes
    checked 3 jobs under 1 trigger: 4 findings
    """)
}

test "a name can be both a missing input and an unordered change" with scenarios {
  pipeline = "trigger push\njob sign\n  modifies app\njob publish\n  input app\n"
  expect wirecheck("check ci", pipeline) == found("""
    ci:2: on push: missing input: sign reads app, which no other job makes
    ci:4: on push: missing input: publish reads app, which no other job makes
    ci:4: on push: unordered change: publish reads app, which is modified by sign
    checked 2 jobs under 1 trigger: 3 findings
    """)
}

test "a change is unordered only under a trigger where both jobs run and neither waits"
    with scenarios {
  pipeline = """
    trigger push
    trigger nightly
    trigger release
    repository src
    job format
      when trigger != release
      modifies src
    job review
      when trigger == push
      after format
    job build
      after review
      input src/main.c
    """

  expect wirecheck("check ci", pipeline) == found("""
    ci:11: on nightly: unordered change: build reads src/main.c, which is modified by format
    checked 3 jobs under 3 triggers: 1 finding
    """)
}

test "unordered changes come last, and two racing modifiers get one each" with scenarios {
  pipeline = """
    trigger push
    job build
      output dist/app
    job sign
      needs build
      modifies dist
    job strip
      needs build
      input dist/app
      modifies dist/app
    job test
      needs build
      input dist/a*
    job publish
      needs sign strip
      tested-by test
      input dist/app
    """

  expect wirecheck("check ci", pipeline) == found("""
    ci:14: on push: early deployment: publish can start without test (not waited for)
    ci:4: on push: unordered change: sign reads dist, which is modified by strip
    ci:7: on push: unordered change: strip reads dist/app, which is modified by sign
    ci:11: on push: unordered change: test reads dist/a*, which is modified by sign, strip
    checked 5 jobs under 1 trigger: 4 findings
    """)
}
