// Running jobs that make the same file.
import server/scenarios
import /src/main { found, wirecheck }

test "producers compete only under a trigger that runs more than one, in any order" with scenarios {
  pipeline = """
    trigger push
    trigger nightly
    trigger release
    job quick
      when trigger != release
      output app app
    job full
      when trigger != push
      after quick
      output ./app
    """

  expect wirecheck("check ci", pipeline) == found("""
    ci:4: on nightly: competing producers: app is made by quick, full
    checked 2 jobs under 3 triggers: 1 finding
    """)
}

test "a producer that's skipped or blocked isn't named among those that compete" with scenarios {
  pipeline = """
    trigger t
    job off
      when trigger != t
      output app
    job stuck
      needs off
      output app
    job build
      after stuck
      matrix n = 1 2 3 4
      output app
    """

  expect wirecheck("check ci", pipeline) == found("""
    ci:5: on t: waits on a skipped job: stuck needs off (skipped)
    ci:8: on t: competing producers: app is made by build[n=1], build[n=2], build[n=3], build[n=4]
    ci:2: note: off is skipped under every trigger, so it wasn't checked
    checked 6 jobs under 1 trigger: 2 findings
    """)
}

test "a folder competes with a file that another job makes in it" with scenarios {
  pipeline = """
    trigger push
    trigger release tag=v1
    job site
      output dist/ dist/index.html
    job pack
      when tag == v1
      output ./dist/pkg/app.tar
    job logs
      output dist2/log dist/../log
    """

  expect wirecheck("check ci", pipeline) == found("""
    ci:3: on release: competing producers: dist/pkg/app.tar is made by site, pack
    checked 3 jobs under 2 triggers: 1 finding
    """)
}

test "each name that a running job lists is contested once, by each of its makers once"
    with scenarios {
  pipeline = """
    trigger t
    job pack
      output dist/pkg/app dist/pkg
    job site
      output dist dist/pkg/app
    job mirror
      output dist
    job off
      when trigger != t
      output dist/unused
    """

  expect wirecheck("check ci", pipeline) == found("""
    ci:2: on t: competing producers: dist/pkg/app is made by pack, site, mirror
    ci:2: on t: competing producers: dist/pkg is made by pack, site, mirror
    ci:4: on t: competing producers: dist is made by site, mirror
    ci:8: note: off is skipped under every trigger, so it wasn't checked
    checked 4 jobs under 1 trigger: 3 findings
    """)
}

test "findings follow the first job to list each name, even if it's skipped" with scenarios {
  pipeline = """
    trigger push
    trigger nightly
    job docs
      when trigger == nightly
      output site
    job quick
      output app site
    job full
      output app site
    """

  expect wirecheck("check ci", pipeline) == found("""
    ci:6: on push: competing producers: site is made by quick, full
    ci:6: on push: competing producers: app is made by quick, full
    ci:3: on nightly: competing producers: site is made by docs, quick, full
    ci:6: on nightly: competing producers: app is made by quick, full
    checked 3 jobs under 2 triggers: 4 findings
    """)
}
