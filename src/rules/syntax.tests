// How a pipeline file is read, and which lines and characters are refused.
import server/scenarios
import /src/main { piped, printed, refused, wirecheck }
import /src/marks

test "a malformed file is refused" with scenarios {
  (pipeline, message) = each(
    ("", "1: no trigger is listed, and no job"),
    ("job a", "1: no trigger is listed"),
    ("trigger t\ntrigger t", "2: there's already a trigger named t"),
    ("trigger t a=1 a=2", "1: a already has a value"),
    ("trigger t trigger=u", "1: trigger already has a value"),
    ("trigger t branch", "1: expected `=` at the end of the line"),
    ("trigger t\njob a\njob a", "3: a is already defined, on line 2"),
    ("trigger t\njob a b", "2: expected the end of the line, but found `b`"),
    ("trigger t\njob a\n  ouptut x", "3: `ouptut` isn't a keyword"),
  )

  expect wirecheck("plan ci", pipeline) == refused("ci:{message}")
}

test "a file with no jobs is refused" with scenarios {
  pipeline = each("trigger push", "trigger push\ntemplate build\n  output app\n")
  expect wirecheck("{each("check", "plan")} ci", pipeline) == refused("ci:1: no job is listed")
}

test "a line break that could hide the lines after it is refused" with scenarios {
  ending = each("\r", "\u{b}", "\u{c}", "\u{85}", "\u{2028}", "\u{2029}")
  (lines, number) = each(
    ("# c{ending}job a{ending}input x{ending}", 2),
    ("job a # c{ending}input x\n", 2),
    ("job a\noutput x {ending}input y\n", 3),
  )

  expect wirecheck("check ci", "trigger t\n{lines}")
    == refused("ci:{number}: a line has to end with LF or CR LF")
}

test "a name or a keyword isn't cut short at a character that it can't have" with scenarios {
  (lines, message) = each(
    (
      "job ship\ntested-by test-c# test-java\nneeds test-c#\njob test-c#\njob test-java",
      "3: expected a job's name, but found `test-c#`",
    ),
    ("job a\noutput:app\njob b\noutput app", "3: expected a keyword, but found `output:app`"),
    ("job a\noutput: x\njob b\noutput: y", "3: expected a keyword, but found `output:`"),
    (
      "job a\nwhen tag matches:v*\ninput x",
      "3: expected `==`, `!=` or `matches`, but found `matches:v*`",
    ),
  )

  expect wirecheck("check ci", "trigger t tag=v1\n{lines}") == refused("ci:{message}")
}

test "a pasted character that can't be seen doesn't hide a competing producer" with scenarios {
  (files, code) = each(("log\u{a0}app", "00A0"), ("app\u{a0}", "00A0"), ("app\u{200b}", "200B"))
  expect wirecheck("check ci", "trigger t\njob a\noutput {files}\njob b\noutput app")
    == refused("ci:3: U+{code} can't be seen, so it's only allowed in quotes")
}

test "curly quotes don't hide a competing producer" with scenarios {
  pipeline = "trigger push\njob a\n  output “my app”\njob b\n  output \"my app\"\n"
  expect wirecheck("{each("check", "plan")} ci", pipeline)
    == refused("ci:3: “ is a curly quote, so it's only allowed inside straight quotes")
}

test "a curly quote is allowed in straight quotes and in a comment" with scenarios {
  pipeline = """
    trigger push
    template not-on-windows
      when os != windows
    job build
      matrix os = linux windows
      extends not-on-windows
      output "Ann’s app-\{os}"  # “curly” is fine here
    job docs
      matrix os = linux
      extends not-on-windows
      after build
      input "Ann’s app-\{os}"
    """

  expect wirecheck("check ci", pipeline) == printed("""
    ci:4: note: build[os=windows] is skipped under every trigger, so it wasn't checked
    checked 3 jobs under 1 trigger: 0 findings
    """)
}

test "a malformed file name is refused" with scenarios {
  (name, message) = each(
    (`app-{tga}`, "no trigger sets tga, and it isn't an axis of a"),
    (`app-{tag`, "the braces in `app-\{tag` have to enclose a variable"),
    (`tag}`, "the braces in `tag}` have to enclose a variable"),
    (`{}`, "the braces in `\{}` have to enclose a variable"),
    ("a, b", "expected a file's name, but found `, b`"),
  )

  expect wirecheck("check ci", "trigger t tag=v1\njob a\ninput {name}")
    == refused("ci:3: {message}")
}

test "a malformed `repository` line is refused" with scenarios {
  (lines, message) = each(
    ("repository", "3: expected a file's name at the end of the line"),
    (`repository src v{tag}`, "3: variables aren't filled in here: `v\{tag}`"),
    ("repository src\ninput src", "4: `input` has to be under a job or a template"),
  )

  expect wirecheck("check ci", "trigger t tag=v1\njob a\n{lines}") == refused("ci:{message}")
}

test "a name that's misspelled anywhere in a job or its template is refused" with scenarios {
  heading = each("job ship", "job ship\nextends lines\ntemplate lines")

  // Each @ ends a name that has to be known.
  marked = """
    trigger push branch=main
    trigger nightly
    trigger release tag=v1
    template one
    template two
    template three
    job build
      matrix os = linux mac
      matrix arch = x64 arm
      matrix mode = fast small
    {heading}
      extends one@ two@ three@
      matrix system = linux mac
      matrix chip = x64 arm
      matrix size = fast small
      exclude system@=mac@ chip@=x64@ size@=fast@
      exclude size@=small@ system@=mac@
      exclude chip@=arm@ size@=small@
      when trigger@ == nightly@ or trigger@ != push@ or trigger@ == release@
      when branch@ == main and tag@ != v1 and system@ matches l*
      when not (tag@ == v1 or (not chip@ == arm@ and not (trigger@ == push@)))
      when size@ != small@ or system@ == linux@
      needs build@ build@[os@=linux@] build@[os@=\{system@}, arch@=\{chip@}, mode@=\{size@}]
      after build@ build@[os@=linux@] build@[os@=\{system@}, arch@=\{chip@}, mode@=\{size@}]
      tested-by build@ build@[os@=linux@] build@[os@=\{system@}, arch@=\{chip@}, mode@=\{size@}]
      input \{tag@} \{system@} \{trigger@}-\{branch@}-\{chip@}
      optional-input \{tag@} \{system@} \{trigger@}-\{branch@}-\{chip@}
      output \{tag@} \{system@} \{trigger@}-\{branch@}-\{chip@}
      modifies \{tag@} \{system@} \{trigger@}-\{branch@}-\{chip@}
    """

  expect piped("plan -", marked.replace("@", "")).exit_code == 0
  for filled in marks.fill_each(marked, "_typo") {
    outcome = piped("check -", filled.text)
    expect outcome.exit_code == 2 and outcome.stdout == ""
    expect outcome.stderr.starts_with("wirecheck: -:{filled.line}: ")
    expect outcome.stderr.contains("_typo")
  }
}
