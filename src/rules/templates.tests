// Which lines a job gets from its templates.
import server/scenarios
import /src/main { found, printed, refused, wirecheck }

test "a job has every kind of line from its templates, as well as its own" with scenarios {
  pipeline = """
    trigger push
    trigger nightly
    trigger release
    job deploy
      extends shipping
      when trigger != nightly
      input notes
    template shipping
      extends platforms
      when trigger != push
      needs sign
      after build
      tested-by unit
      input app key
      output app
    template platforms
      matrix os = linux mac
      exclude os=mac
    job build
      output app
    job sign
    job unit
    """

  expect wirecheck("check ci", pipeline) == found("""
    ci:4: on release: missing input: deploy[os=linux] reads key, which no other job makes
    ci:4: on release: missing input: deploy[os=linux] reads notes, which no other job makes
    ci:19: on release: competing producers: app is made by build, deploy[os=linux]
    ci:4: on release: early deployment: deploy[os=linux] can start without unit (not waited for)
    checked 4 jobs under 3 triggers: 4 findings
    """)
}

test "the last line for an axis wins, and a shared template counts once" with scenarios {
  pipeline = """
    trigger t
    template base
      matrix os = linux mac
      exclude os=mac
    template on-bsd
      extends base
      matrix os = bsd
    template on-windows
      matrix os = windows
    template plain
      extends base
    job a
      extends on-bsd plain
    job b
      extends on-bsd on-windows
    job c
      matrix os = mac haiku
      extends base
    """

  expect wirecheck("plan ci", pipeline) == printed("""
    on t:
      runs     a[os=bsd]
      runs     b[os=windows]
      runs     c[os=haiku]
    """)
}

test "a template that's missing or extends itself is refused" with scenarios {
  (blocks, message) = each(
    ("job a\nextends b\njob b", "3: there's no template named b"),
    ("template a\nextends b", "3: there's no template named b"),
    ("template a\njob b\nneeds a", "4: there's no job named a"),
    (
      "template a\nextends b\ntemplate b\nextends a",
      "2: templates extend each other in a circle: a -> b -> a",
    ),
  )

  expect wirecheck("check ci", "trigger t\n{blocks}") == refused("ci:{message}")
}

test "a template's exclusion applies to the job's own axis, and its other axes stay"
    with scenarios {
  pipeline = """
    trigger push
    trigger release tag=v1
    template base
      matrix os = linux mac
      matrix py = 3.9 "3.13 beta"
      exclude os=mac py=3.9
    job build
      extends base
      matrix os = mac windows
      when os != windows or tag != ""
    job test
      matrix os = mac windows
      needs build[os=\{os}]
    """

  expect wirecheck("plan ci", pipeline) == printed("""
    on push:
      runs     build[os=mac,py="3.13 beta"]
      skipped  build[os=windows,py=3.9]
      skipped  build[os=windows,py="3.13 beta"]
      runs     test[os=mac]
      blocked  test[os=windows]
    on release:
      runs     build[os=mac,py="3.13 beta"]
      runs     build[os=windows,py=3.9]
      runs     build[os=windows,py="3.13 beta"]
      runs     test[os=mac]
      runs     test[os=windows]
    """)
}
