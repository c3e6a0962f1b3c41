// Which names a skipped job counts for.
import server/scenarios
import /src/main { found, printed, wirecheck }

test "a checked-in folder doesn't hide a skipped maker whose output has a variable" with scenarios {
  pipeline = """
    trigger push branch=main
    trigger release tag=v1
    repository docs
    job api
      when branch == main
      output docs/\{branch}/api.html
    job publish
      after api
      input docs/main/api.html
    """

  expect wirecheck("check ci", pipeline) == found("""
    ci:7: on release: missing input: publish reads docs/main/api.html, which comes from api (skipped)
    checked 2 jobs under 2 triggers: 1 finding
    """)
}

test "a skipped job doesn't stand for a checked-in folder because a variable is empty"
    with scenarios {
  pipeline = """
    trigger push branch=main
    trigger release tag=v1
    repository docs
    job notes
      when tag != ""
      output docs/\{tag}
    job lint
      input docs/index.md
    """

  expect wirecheck("check ci", pipeline) == printed("checked 2 jobs under 2 triggers: 0 findings")
}

test "a skipped job's name with an empty variable counts for an input that has one too"
    with scenarios {
  pipeline = """
    trigger push branch=main
    trigger release tag=v1
    repository docs
    job api
      when branch == main
      output docs/\{branch}
    job publish
      after api
      input docs/index.md docs/\{branch}/api.html
    job mirror
      after api
      input docs/main/api.html
    """

  expect wirecheck("check ci", pipeline) == found("""
    ci:7: on release: missing input: publish reads docs/api.html, which comes from api (skipped)
    ci:10: on release: missing input: mirror reads docs/main/api.html, which comes from api (skipped)
    checked 3 jobs under 2 triggers: 2 findings
    """)
}

test "one required spelling with an empty variable is enough, and an optional one isn't"
    with scenarios {
  pipeline = """
    trigger push tag="" actor=""
    trigger release tag=v1
    repository docs
    job notes
      when tag != ""
      output docs/\{tag}
    job lint
      matrix lang = ""
      input docs/a docs/\{actor}a docs/b docs/c docs/\{lang}d
      modifies docs/b\{actor}
      optional-input docs/\{actor}c
    """

  expect wirecheck("check ci", pipeline) == found("""
    ci:7: on push: missing input: lint[lang=""] reads docs/a, which comes from notes (skipped)
    ci:7: on push: missing input: lint[lang=""] reads docs/b, which comes from notes (skipped)
    checked 2 jobs under 2 triggers: 2 findings
    """)
}
