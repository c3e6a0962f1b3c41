import ./sequences { joined_rows }
import ./variables { Variables }
import ./words { Mistake }

fn holds(text: Str) -> Bool {
  var line = Line(1, text)
  condition = parse(edit line)
  line.expect_done()
  axes = Variables.of_pairs([("notes", "a b")])
  trigger = Variables.of_pairs([("branch", "release/1.x")])
  condition.holds(Scope { axes, trigger })
}

test "a comparison is of the whole value" {
  expect holds("branch == release/1.x") and not holds("branch == release")
  expect holds("branch!=main") and not holds("branch != release/1.x")
  expect holds("branch matches rel*/?.x") and not holds("branch matches rel")
  expect holds("notes == 'a b'")
}

test "a variable that isn't set is empty" {
  expect holds("tag == ''") and holds("tag != v1") and not holds("tag matches v*")
}

test "not binds tighter than and, which binds tighter than or" (a: Bool, b: Bool, c: Bool) {
  (x, y, z) = (comparison_that_is(a), comparison_that_is(b), comparison_that_is(c))
  expect holds("{x} or {y} and {z}") == (a or (b and c))
  expect holds("not {x} and {y} or {z}") == (((not a) and b) or c)
  expect holds("not ({x} or {y}) and {z}") == ((not (a or b)) and c)
}

fn comparison_that_is(truth: Bool) -> Str {
  if truth { "notes != x" } else { "notes == x" }
}

test "a malformed condition is refused" {
  (text, message) = each(
    ("branch = main", "expected `==`, `!=` or `matches`, but found `= main`"),
    ("branch == main and", "expected a variable at the end of the line"),
    ("(branch == main", "expected `)` at the end of the line"),
    ("a == b && c == d", "expected the end of the line, but found `&& c == d`"),
  )

  expect holds(text) fails Mistake { line: 1, message }
}

test "deep nesting is refused before the stack overflows" {
  expect holds("(".repeat(400) + "tag != v1" + ")".repeat(400))
  expect holds("(".repeat(100_000)) fails Mistake {
    line: 1,
    message: "the condition is nested too deeply",
  }
}

test "a backslash in a pattern stands for itself" {
  expect matches(`CORP\ann`, `CORP\*`) and matches(`src\win`, `src\win`)
  expect not matches("srcwin", `src\win`)
}

fn matches(value: Str, pattern: Str) -> Bool {
  var line = Line(1, "x matches '{pattern}'")
  variables = Variables.of_pairs([("x", value)])
  parse(edit line).holds(Scope { axes: Variables(), trigger: variables })
}

// README.md's rule: * is any text, ? is any one character, and all others stand for themselves.
fn model_matches(value: [Char], pattern: [Char]) -> Bool {
  first = pattern.first() else return value.is_empty()
  if first == '*' and model_matches(value, pattern[1..]) { return true }
  next = value.first() else return false
  if first == '*' { return model_matches(value[1..], pattern) }
  (first == '?' or first == next) and model_matches(value[1..], pattern[1..])
}

test "only * and ? are special in a pattern" {
  for other in `\/.[]()!^$+|-,#aAé`.chars {
    texts = [""] + joined_rows(["*", "?", "a", "{other}"], 3)
    for pattern in texts {
      for value in texts {
        expect matches(value, pattern) == model_matches(value.char_list(), pattern.char_list())
      }
    }
  }
}
