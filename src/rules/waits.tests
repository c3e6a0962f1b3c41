// Jobs that wait on skipped jobs, and deployments that can start before their tests finish.
import server/scenarios
import /src/main { found, piped, refused, wirecheck }

test "needing a skipped job blocks a job and those that need it, but `after` doesn't"
    with scenarios {
  pipeline = """
    trigger push
    trigger release
    job announce
      needs publish
    job publish
      needs build build
    job build
      when trigger == push
    job docs
      after build publish
    job preview
      when trigger == push
      needs build
    """

  expect wirecheck("check ci", pipeline) == found("""
    ci:5: on release: waits on a skipped job: publish needs build (skipped)
    ci:3: on release: waits on a skipped job: announce needs publish (blocked)
    checked 5 jobs under 2 triggers: 2 findings
    """)
  expect wirecheck("plan ci", pipeline).stdout.ends_with("""
    on release:
      skipped  build
      blocked  publish
      blocked  announce
      runs     docs
      skipped  preview

    """)
}

test "a wait that can never be met is refused" with scenarios {
  (jobs, message) = each(
    ("job a\nneeds", "3: expected a job's name at the end of the line"),
    ("job a\nafter b", "3: there's no job named b"),
    ("job a\nneeds a", "2: jobs wait for each other in a circle: a -> a"),
    ("job a\nneeds b\njob b\nafter a", "2: jobs wait for each other in a circle: a -> b -> a"),
  )

  expect wirecheck("check ci", "trigger t\n{jobs}") == refused("ci:{message}")
}

test "a deployment has to wait for each test, through jobs that run" with scenarios {
  pipeline = """
    trigger push
    trigger hotfix
    job unit
    job browser
      when trigger != hotfix
    job review
      when trigger != hotfix
      needs unit
    job staging
      after review browser
      tested-by unit browser
    job production
      needs review
      tested-by unit browser
    """

  expect wirecheck("check ci", pipeline) == found("""
    ci:12: on push: early deployment: production can start without browser (not waited for)
    ci:12: on hotfix: waits on a skipped job: production needs review (skipped)
    ci:9: on hotfix: early deployment: staging can start without unit (not waited for), browser (skipped)
    checked 5 jobs under 2 triggers: 3 findings
    """)
}

test "a test that waits for its deployment doesn't protect it" with scenarios {
  expect wirecheck("check ci", "trigger t\njob ship\ntested-by smoke\njob smoke\nneeds ship")
    == found("""
      ci:2: on t: early deployment: ship can start without smoke (not waited for)
      checked 2 jobs under 1 trigger: 1 finding
      """)
}

test "a deployment's finding names four tests, and counts the rest" with scenarios {
  pipeline = """
    trigger push
    job test
      matrix n = 1 2 3 4 5 6 7
    job deploy
      needs test[n=1]
      tested-by test
    """

  expect wirecheck("check ci", pipeline) == found("""
    ci:4: on push: early deployment: deploy can start without test[n=2] (not waited for), test[n=3] (not waited for), test[n=4] (not waited for), test[n=5] (not waited for) and 2 more
    checked 8 jobs under 1 trigger: 1 finding
    """)
}

test "a skipped job breaks the chain to both an input and a test" with scenarios {
  pipeline = """
    trigger push
    trigger hotfix
    job unit
      output report.xml
    job review
      when trigger != hotfix
      needs unit
    job deploy
      after review
      input report.xml
      tested-by unit
    """

  expect piped("check -", pipeline.replace("\n", "\r\n")) == found("""
    -:8: on hotfix: missing input: deploy reads report.xml, which comes from unit (not waited for)
    -:8: on hotfix: early deployment: deploy can start without unit (not waited for)
    checked 3 jobs under 2 triggers: 2 findings
    """)
}

test "a circle is refused even if no trigger runs all of it" with scenarios {
  pipeline = """
    trigger push
    trigger nightly
    job build
      when trigger == push
      after warm
    job warm
      when trigger == nightly
      after build
    """

  expect wirecheck("check ci", pipeline)
    == refused("ci:3: jobs wait for each other in a circle: build -> warm -> build")
}
