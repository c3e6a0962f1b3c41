import ./marks { mistake_in }
import ./pipeline

// Each @ is a place where a line can give a value to `tag`, or to another variable.
const marked_values = """
  trigger push branch=@
  trigger release tag=@
  trigger nightly tag=@
  template unused
    matrix tag = plain @
    matrix os = @
  """

// Gives the value at one of the marks, or at none if that's 0. The condition is on line 8.
fn refusal_of(condition: Str, value: Str, mark: Int) -> Mistake? {
  values = marks.fill(marked_values, mark, "'{value}'", elsewhere: "plain").text
  mistake_in("{values}\njob build\nwhen {condition}", pipeline.read)
}

test "a mark that a CI service would treat as special is refused, unless the variable's value has it" {
  (operator, special) = each(("==", "*?"), ("!=", "*?"), ("matches", `[]^$|\`))
  (mark, is_given) = each((0, false), (1, false), (2, true), (3, true), (4, true), (5, false))
  context = each("@", "not @", "trigger == push or (branch != main and not @)")

  // These are all of ASCII's marks that a value in single quotes can have.
  for c in (`!"#$%&()*+,-./:;<=>?@[\]^_|~` + "`").chars {
    for value in ["{c}", "{c}v", "v{c}1", "v1{c}"] {
      mistake = refusal_of(context.replace("@", "tag {operator} '{value}'"), value, mark)
      if special.contains("{c}") and not is_given {
        expect mistake is some(it) and it.line == 8 and it.message.contains("`{value}`")
      } else {
        expect mistake is none
      }
    }
  }
}

test "a pattern with such a mark has to match the given value, and any other value has to equal it" {
  mark = each(2, 4)
  expect refusal_of("tag matches '*[rc?]'", "v1 [rc2]", mark) is none
  expect refusal_of("tag matches '*[rc?]'", "v1 [rc]", mark) is not none
  expect refusal_of("tag == v*", "v**", mark) is not none
  expect refusal_of("tag == v* or tag != w*", "v*", mark) is not none
}

test "a pattern for an axis or the trigger's name is checked too, but only in a job" {
  lines = "matrix os = linux mac\nwhen {each("os matches linux|mac", "trigger matches ^push")}"
  expect pipeline.read("trigger push\njob a\n{lines}") fails Mistake { line: 4, .. }
  expect pipeline.read("trigger push\njob a\ntemplate unused\n{lines}").jobs.size == 1
}
