// When a required name is supplied, by another job or by the repository.
import server/scenarios
import /src/main { found, wirecheck }

test "the release job fails only on release day" with scenarios {
  wait = each("after", "needs")
  pipeline = """
    trigger push branch=main
    trigger release tag=v1
    job build
      when branch != ""
      output dist/app
    job publish
      {wait} build
      input dist/app
    """

  missing =
    "ci:6: on release: missing input: publish reads dist/app, which comes from build (skipped)"
  expect wirecheck("check ci", pipeline) == found(
    if wait == "after" {
      "{missing}\nchecked 2 jobs under 2 triggers: 1 finding"
    } else {
      """
        ci:6: on release: waits on a skipped job: publish needs build (skipped)
        {missing}
        checked 2 jobs under 2 triggers: 2 findings
        """
    }
  )
}

test "an input has to be made by another job that's sure to finish first" with scenarios {
  pipeline = """
    trigger t
    job fetch
      output sources
    job build
      needs fetch
      output app
    job docs
      output manual
    job pack
      needs build
      input sources app manual license ./license archive
      output archive
    """

  expect wirecheck("check ci", pipeline) == found("""
    ci:9: on t: missing input: pack reads manual, which comes from docs (not waited for)
    ci:9: on t: missing input: pack reads license, which no other job makes
    ci:9: on t: missing input: pack reads archive, which no other job makes
    checked 4 jobs under 1 trigger: 3 findings
    """)
}

test "a file's name can depend on the trigger" with scenarios {
  pipeline = """
    trigger push
    trigger release tag=v1
    job build
      output "dist/my app\{tag}.tar"
    job publish
      needs build
      input "./dist/my app.tar"
    """

  expect wirecheck("check ci", pipeline) == found("""
    ci:5: on release: missing input: publish reads dist/my app.tar, which no other job makes
    checked 2 jobs under 2 triggers: 1 finding
    """)
}

test "an input can come from the job that makes its folder" with scenarios {
  pipeline = """
    trigger push branch=main
    trigger release tag=v1
    job codegen
      when branch != ""
      output gen/
    job build
      after codegen
      input gen/api/client.py
    """

  expect wirecheck("check ci", pipeline) == found("""
    ci:6: on release: missing input: build reads gen/api/client.py, which comes from codegen (skipped)
    checked 2 jobs under 2 triggers: 1 finding
    """)
}

test "making a file in a folder doesn't make the folder" with scenarios {
  pipeline = """
    trigger push
    repository src
    job build
      matrix os = linux mac
      output dist/\{os}
    job publish
      needs build
      input dist/linux/app dist/mac/app dist
    """

  expect wirecheck("check ci", pipeline) == found("""
    ci:6: on push: missing input: publish reads dist, which no other job makes
    checked 3 jobs under 1 trigger: 1 finding
    """)
}

test "a checked-in file passes, unless another job would make it" with scenarios {
  pipeline = """
    trigger push
    trigger release tag=v1
    repository src
    job codegen
      when tag == ""
      output src/api.py
    job build
      after codegen
      input src/api.py src/main.py
    job lint
      input src
    """

  expect wirecheck("check ci", pipeline) == found("""
    ci:10: on push: missing input: lint reads src, which comes from codegen (not waited for)
    ci:7: on release: missing input: build reads src/api.py, which comes from codegen (skipped)
    ci:10: on release: missing input: lint reads src, which comes from codegen (skipped)
    checked 3 jobs under 2 triggers: 3 findings
    """)
}

test "an input passes if it holds a checked-in name, but not if it only begins alike"
    with scenarios {
  pipeline = """
    repository ./docs//index.md
    trigger t
    job site
      input docs src/a doc src2 other
      output docs/out
    repository src/
    """

  expect wirecheck("check ci", pipeline) == found("""
    ci:3: on t: missing input: site reads doc, which no other job makes
    ci:3: on t: missing input: site reads src2, which no other job makes
    ci:3: on t: missing input: site reads other, which no other job makes
    checked 1 job under 1 trigger: 3 findings
    """)
}

test "one stray file doesn't stand in for a folder whose maker is skipped" with scenarios {
  pipeline = """
    trigger push branch=main
    trigger release tag=v1
    repository site/.gitkeep
    job build
      when branch == main
      output dist site
    job notes
      when tag != ""
      output dist/notes.txt site/notes.html
    job publish
      after build notes
      input site site/*.html
      modifies dist
    """

  expect wirecheck("check ci", pipeline) == found("""
    ci:10: on release: missing input: publish reads site, which comes from build (skipped)
    ci:10: on release: missing input: publish reads dist, which comes from build (skipped)
    checked 3 jobs under 2 triggers: 2 findings
    """)
}

test "a folder's makers are only listed by themselves if its suppliers aren't at fault"
    with scenarios {
  pipeline = """
    trigger push
    trigger release
    repository dist/.gitkeep
    job build
      when trigger == push
      output dist
    job notes
      when trigger == release
      output dist/notes.txt
    job racing
      after build
      input dist
    job blocked
      needs build
      input dist
    """

  expect wirecheck("check ci", pipeline) == found("""
    ci:13: on release: waits on a skipped job: blocked needs build (skipped)
    ci:10: on release: missing input: racing reads dist, which comes from notes (not waited for)
    ci:13: on release: missing input: blocked reads dist, which comes from build (skipped)
    checked 4 jobs under 2 triggers: 3 findings
    """)
}

test "a stray supplier is blamed if it races, and the folder's maker if it doesn't" with scenarios {
  pipeline = """
    trigger push branch=main
    trigger release tag=v1
    repository dist/.gitkeep
    job build
      when branch == main
      output dist
    job notes
      when tag != ""
      output dist/\{tag}.txt
    job scan
      after build
      input dist
    job publish
      needs build
      input dist
    """

  expect wirecheck("check ci", pipeline) == found("""
    ci:13: on release: waits on a skipped job: publish needs build (skipped)
    ci:10: on release: missing input: scan reads dist, which comes from notes (not waited for)
    ci:13: on release: missing input: publish reads dist, which comes from build (skipped)
    checked 4 jobs under 2 triggers: 3 findings
    """)
}
