// Which jobs a `when` line skips, and which conditions are refused.
import server/scenarios
import /src/main { printed, refused, wirecheck }

test "a job is skipped unless all of its conditions hold" with scenarios {
  pipeline = """
    trigger push branch=main
    trigger release tag=v1.2
    job build
      when branch != ""
    job publish
      when tag matches v*
      when trigger != push
    job preview
      when trigger == release
      when tag matches *-rc*
    """

  expect wirecheck("plan ci", pipeline) == printed("""
    on push:
      runs     build
      skipped  publish
      skipped  preview
    on release:
      skipped  build
      runs     publish
      skipped  preview
    """)
}

test "a job that no trigger selects gets a note, which doesn't fail the check" with scenarios {
  expect wirecheck("check ci", "trigger t event=tag\njob a\nwhen event == tga\ninput x")
    == printed("""
      ci:2: note: a is skipped under every trigger, so it wasn't checked
      checked 1 job under 1 trigger: 0 findings
      """)
}

test "a misplaced or misspelled condition is refused" with scenarios {
  (pipeline, message) = each(
    ("job a\ntrigger t\nwhen trigger == t", "3: `when` has to be under a job or a template"),
    (
      "trigger t branch=main\njob a\nwhen not brnach == main",
      "3: no trigger sets brnach, and it isn't an axis of a",
    ),
    ("trigger nightly\njob a\nwhen trigger != nighty", "3: there's no trigger named nighty"),
  )

  expect wirecheck("plan ci", pipeline) == refused("ci:{message}")
}

test "a misspelled platform in a condition is refused" with scenarios {
  (condition, value) = each(
    ("os != linus", "linus"),
    ("os == linux or not os == 'mac os'", `"mac os"`),
    ("os != ''", `""`),
    ("os == arm", "arm"),
  )

  pipeline = """
    trigger push
    job build
      matrix os = linux mac
      when {condition}
      output app-\{os}
    job other
      matrix arch = arm
    """

  expect wirecheck("{each("check", "plan")} ci", pipeline)
    == refused("ci:4: no `matrix` line gives os the value {value}")
}

test "a condition can name a platform from any `matrix` line, and other values aren't checked"
    with scenarios {
  pipeline = """
    trigger push branch=main
    template unused
      matrix os = haiku
      when os != linus
    template replaced
      matrix os = bsd
    job build
      extends replaced
      matrix os = linux
      when os != haiku and os != bsd and os != windows
      when not os matches linus and branch != mian
    job later
      matrix os = windows
    """

  expect wirecheck("check ci", pipeline) == printed("checked 2 jobs under 1 trigger: 0 findings")
}

test "a regular expression in a condition doesn't hide a skipped maker" with scenarios {
  pattern = each("v[0-9]*", `^v\d+\\$`, "v1|v2")
  pipeline = """
    trigger push branch=main
    trigger release tag=v1
    job build
      when not tag matches "{pattern}"
      output app
    job publish
      when tag != ""
      after build
      input app
    """

  expect wirecheck("{each("check", "plan")} ci", pipeline) == refused(
    "ci:4: only `*` and `?` are special in a pattern, so `{pattern}` matches no value that tag is given"
  )
}

test "a wildcard after `!=` is refused, on the line of its template" with scenarios {
  pipeline = """
    trigger push branch=main
    trigger release tag=v1
    template not-on-tags
      when tag != v*
    job build
      extends not-on-tags
      output app
    """

  expect wirecheck("{each("check", "plan")} ci", pipeline) == refused(
    "ci:4: `*` and `?` are only special after `matches`, so `v*` equals no value that tag is given"
  )
}

test "those marks are ordinary characters if a trigger's value has them" with scenarios {
  pipeline = """
    trigger push message=fix
    trigger typo message="typo [skip ci]"
    trigger odd message=what?
    job build
      when not message matches "*[skip ci]*"
      when message != what?
    """

  expect wirecheck("plan ci", pipeline) == printed("""
    on push:
      runs     build
    on typo:
      skipped  build
    on odd:
      skipped  build
    """)
}

test "`not` binds tightest and `or` loosest, unless there are parentheses" with scenarios {
  pipeline = """
    trigger push branch=main
    trigger pr branch=wip/x
    trigger release tag=v1
    job sign
      when tag == v1 or branch == main and trigger == pr
    job docs
      when not branch matches wip/* and tag == ""
    job bench
      when (tag == v1 or branch == main) and trigger != release
    """

  expect wirecheck("plan ci", pipeline) == printed("""
    on push:
      skipped  sign
      runs     docs
      runs     bench
    on pr:
      skipped  sign
      skipped  docs
      skipped  bench
    on release:
      runs     sign
      skipped  docs
      skipped  bench
    """)
}
