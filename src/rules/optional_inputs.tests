// Files that a job can do without.
import server/scenarios
import /src/main { found, printed, wirecheck }

test "a job can do without an optional input whose maker is skipped" with scenarios {
  pipeline = """
    trigger push
    trigger nightly
    repository src
    job warm
      when trigger == nightly
      output cache/
    job build
      after warm
      input src
      optional-input cache/deps
      output dist/app
    """

  expect wirecheck("check ci", pipeline) == printed("checked 2 jobs under 2 triggers: 0 findings")
}

test "an optional input can have no maker, and can come from a template" with scenarios {
  pipeline = """
    trigger push branch=main
    template cached
      optional-input cache/\{os}-\{branch}/ timings/*.json
    job test
      extends cached
      matrix os = linux mac
      optional-input .env
      output cov/\{os}.xml
    """

  expect wirecheck("check ci", pipeline) == printed("checked 2 jobs under 1 trigger: 0 findings")
}

test "an optional input's maker can wait for its reader" with scenarios {
  pipeline = """
    trigger push
    repository src
    job lint
      optional-input *
    job build
      needs lint
      input src
      output dist
    """

  expect wirecheck("check ci", pipeline) == printed("checked 2 jobs under 1 trigger: 0 findings")
}

test "an optional input isn't missed when its reader or its maker is blocked" with scenarios {
  pipeline = """
    trigger push
    trigger release
    job fetch
      when trigger == push
      output texts.po
    job docs
      needs fetch
      optional-input theme.css
      input texts.po
      output manual.pdf
    job publish
      after docs
      optional-input manual.pdf
    """

  expect wirecheck("check ci", pipeline) == found("""
    ci:6: on release: waits on a skipped job: docs needs fetch (skipped)
    ci:6: on release: missing input: docs reads texts.po, which comes from fetch (skipped)
    checked 3 jobs under 2 triggers: 2 findings
    """)
}

test "an optional input changes nothing in the plan" with scenarios {
  pipeline = """
    trigger push
    trigger nightly
    job warm
      when trigger == nightly
      output cache
    job build
      after warm
      optional-input cache/deps
    """

  expect wirecheck("plan ci", pipeline) == printed("""
    on push:
      skipped  warm
      runs     build
    on nightly:
      runs     warm
      runs     build
    """)
}

test "a required name stays required, whatever is optional beside it" with scenarios {
  pipeline = """
    trigger push
    template lenient
      optional-input ./keys//\{os}.pem notes.txt cache
    job sign
      extends lenient
      matrix os = linux
      input keys/linux.pem cache/index
      modifies notes.txt
    """

  expect wirecheck("check ci", pipeline) == found("""
    ci:4: on push: missing input: sign[os=linux] reads keys/linux.pem, which no other job makes
    ci:4: on push: missing input: sign[os=linux] reads cache/index, which no other job makes
    ci:4: on push: missing input: sign[os=linux] reads notes.txt, which no other job makes
    checked 1 job under 1 trigger: 3 findings
    """)
}

test "a name that's both optional and required counts once, in its required place" with scenarios {
  pipeline = """
    trigger t any=*
    repository src
    template lenient
      optional-input src/z src/c ./src/*.h src/*.c src//a src/z/
    job format
      modifies src
    job build
      extends lenient
      modifies src/c
      input src/a src/*.h src/\{any}.c
    """

  // The pattern src/*.c stays optional, since the required name only looks like it.
  expect wirecheck("check ci", pipeline) == found("""
    ci:5: on t: unordered change: format reads src, which is modified by build
    ci:7: on t: unordered change: build reads src/a, which is modified by format
    ci:7: on t: unordered change: build reads src/*.h, which is modified by format
    ci:7: on t: unordered change: build reads src/*.c, which is modified by format
    ci:7: on t: unordered change: build reads src/c, which is modified by format
    ci:7: on t: unordered change: build reads src/z, which is modified by format
    ci:7: on t: unordered change: build reads src/*.c, which is modified by format
    checked 2 jobs under 1 trigger: 7 findings
    """)
}

test "an optional input can get an unordered change, after the job's other names" with scenarios {
  pipeline = """
    trigger push
    repository src docs
    job format
      modifies src docs
    job site
      optional-input docs/*.md
      input src/api.py
    """

  expect wirecheck("check ci", pipeline) == found("""
    ci:5: on push: unordered change: site reads src/api.py, which is modified by format
    ci:5: on push: unordered change: site reads docs/*.md, which is modified by format
    checked 2 jobs under 1 trigger: 2 findings
    """)
}

test "an optional input can't be read while another job is making it" with scenarios {
  name = each("cache/deps", "cache", "cache/deps/index", "cache/*", "*")
  pipeline = """
    trigger push
    trigger nightly
    job warm
      when trigger == nightly
      output cache/deps
    job build
      optional-input {name}
      output cache/own
    """

  expect wirecheck("check ci", pipeline) == found("""
    ci:6: on nightly: unordered change: build reads {name}, which is made by warm
    checked 2 jobs under 2 triggers: 1 finding
    """)
}

test "an optional input gets one finding, which names its racing modifiers or else its makers"
    with scenarios {
  pipeline = """
    trigger t
    job warm
      matrix os = linux mac bsd
      output cache/\{os}
    job trim
      needs warm
      modifies cache/mac
    job build
      after warm[os=linux]
      optional-input cache cache/*s* cache/linux
    """

  expect wirecheck("check ci", pipeline) == found("""
    ci:8: on t: unordered change: build reads cache, which is modified by trim
    ci:8: on t: unordered change: build reads cache/*s*, which is made by warm[os=bsd]
    checked 5 jobs under 1 trigger: 2 findings
    """)
}

test "a required name that races with its maker is only a missing input" with scenarios {
  pipeline = """
    trigger t
    template strict
      input cache
    job warm
      output cache
    job build
      extends strict
      optional-input cache/ cache/deps
    """

  expect wirecheck("check ci", pipeline) == found("""
    ci:6: on t: missing input: build reads cache, which comes from warm (not waited for)
    ci:6: on t: unordered change: build reads cache/deps, which is made by warm
    checked 2 jobs under 1 trigger: 2 findings
    """)
}

test "a modifier is only blamed for the optional inputs that it overlaps" with scenarios {
  pipeline = """
    trigger push
    job warm
      matrix os = linux mac
      output cache/\{os}
    job trim
      needs warm[os=mac]
      modifies cache/mac
    job build
      optional-input cache cache/linux
    """

  expect wirecheck("check ci", pipeline) == found("""
    ci:8: on push: unordered change: build reads cache, which is modified by trim
    ci:8: on push: unordered change: build reads cache/linux, which is made by warm[os=linux]
    checked 4 jobs under 1 trigger: 2 findings
    """)
}
